// The model's numbers as the vector code sees them, a strip at a time.

import ./columns { Lanes, lanes }
import ./model { Stream, always_rotates, kept, passed_on }

// Where a piece of work begins in the model: its first reading, its first row, and the column
// that's in lane 0 of its first strip. The methods count readings, rows and strips from there.
pub spec data Corner { stream: Stream, reading: Int, row: Int, column: Int }

pub spec fn Corner.cosine(self, t: Int, i: Int) -> F64 { @stream.cosine(@reading + t, @row + i) }

pub spec fn Corner.sine(self, t: Int, i: Int) -> F64 { @stream.sine(@reading + t, @row + i) }

pub spec fn Corner.entries(self, t: Int, i: Int, strip: Int) -> Lanes {
  opaque

  claim every k in 0..lanes {
    identical(result[k], @stream.entry(@reading + t, @row + i, @column + strip * lanes + k))
  }

  (u, row, column) = (@reading + t, @row + i, @column + strip * lanes)
  vector_of(k => @stream.entry(u, row, column + k))
}

pub spec fn Corner.left(self, t: Int, i: Int, strip: Int) -> Lanes {
  opaque

  claim every k in 0..lanes {
    identical(result[k], @stream.left(@reading + t, @row + i, @column + strip * lanes + k))
  }

  (u, row, column) = (@reading + t, @row + i, @column + strip * lanes)
  vector_of(k => @stream.left(u, row, column + k))
}

pub spec fn kept_lanes(cosine: F64, sine: F64, entries: Lanes, numbers: Lanes) -> Lanes {
  opaque

  claim every k in 0..lanes {
    identical(result[k], kept(cosine, sine, entries[k], numbers[k]))
  }

  vector_of(k => kept(cosine, sine, entries[k], numbers[k]))
}

pub spec fn passed_lanes(cosine: F64, sine: F64, entries: Lanes, numbers: Lanes) -> Lanes {
  opaque

  claim every k in 0..lanes {
    identical(result[k], passed_on(cosine, sine, entries[k], numbers[k]))
  }

  vector_of(k => passed_on(cosine, sine, entries[k], numbers[k]))
}

spec fn vector_of(f: fn(Int) -> F64) -> Lanes { [f(0), f(1), f(2), f(3), f(4), f(5), f(6), f(7)] }

// Whether that many readings, rows and strips are in the stream, and to the right of the diagonal.
pub spec fn Corner.spans(self, count: Int, rows: Int, strips: Int) -> Bool {
  @stream.stays_finite()
    and 0 <= @reading <= @stream.readings.size - count
    and 0 <= @row <= @column - rows
    and @column + strips * lanes <= @stream.field_count + 1
}

// Whether row `i` takes a strip of reading `t` by one plain rotation.
pub spec fn Corner.rotates(self, t: Int, i: Int, strip: Int) -> Bool {
  (cosine, sine) = (@cosine(t, i), @sine(t, i))
  (entries, numbers) = (@entries(t, i, strip), @left(t, i, strip))
  identical(@entries(t + 1, i, strip), kept_lanes(cosine, sine, entries, numbers))
    and identical(@left(t, i + 1, strip), passed_lanes(cosine, sine, entries, numbers))
}

pub proof fn strip_rotates(at: Corner, t: Int, i: Int, strip: Int) {
  require t >= 0, i >= 0, strip >= 0, at.spans(t + 1, i + 1, strip + 1)

  claim at.rotates(t, i, strip)

  spec (cosine, sine) = (at.cosine(t, i), at.sine(t, i))
  spec (entries, numbers) = (at.entries(t, i, strip), at.left(t, i, strip))
  prove every k in 0..lanes {
    identical(at.entries(t + 1, i, strip)[k], kept_lanes(cosine, sine, entries, numbers)[k])
      and identical(at.left(t, i + 1, strip)[k], passed_lanes(cosine, sine, entries, numbers)[k])
  } by {
    always_rotates(at.stream, at.reading + t, at.row + i, at.column + strip * lanes + k)
  }
}

pub spec fn Corner.from_strip(self, strip: Int) -> Corner {
  Corner { ..self, column: @column + strip * lanes }
}

pub proof fn from_strip_agrees(at: Corner, from: Int, t: Int, i: Int, strip: Int) {
  claim identical(at.from_strip(from).entries(t, i, strip), at.entries(t, i, from + strip))
  claim identical(at.from_strip(from).left(t, i, strip), at.left(t, i, from + strip))
}
