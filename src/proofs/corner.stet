// The model's numbers as the vector code sees them, a strip at a time.

import ../columns { Lanes, lanes }
import ./model { Stream, always_rotates, cosine_between, kept, passed_on }

// Where a piece of work begins in the model: its first reading, its first row, and the column
// that's in lane 0 of its first strip. The methods count readings, rows and strips from there. Only
// the first `width` lanes of the first strip are in use.
pub spec data Corner { stream: Stream, reading: Int, row: Int, column: Int, width: Int = lanes }

pub spec fn Corner.cosine(self, t: Int, i: Int) -> F64 { @stream.cosine(@reading + t, @row + i) }

pub spec fn Corner.sine(self, t: Int, i: Int) -> F64 { @stream.sine(@reading + t, @row + i) }

pub spec fn Corner.has_started(self, t: Int) -> Bool { @stream.has_started(@reading + t, @row) }

pub spec fn Corner.squares(self, t: Int) -> F64 { @stream.squares(@reading + t, @row) }

pub spec fn Corner.lost(self, t: Int) -> F64 { @stream.lost(@reading + t, @row) }

pub spec fn Corner.pivot(self, t: Int) -> F64 { @stream.pivot(@reading + t, @row) }

pub spec fn Corner.lead(self, t: Int) -> F64 { @stream.left(@reading + t, @row, @row) }

pub spec fn Corner.cosines(self, t: Int, i: Int) -> F64 { @stream.cosines(@reading + t, @row + i) }

// Whether two vectors of the first strip are the same in the lanes that matter.
pub spec fn Corner.agrees(self, lane: Int, a: Lanes, b: Lanes) -> Bool {
  every k in 0..lanes {
    if lane <= k < @width { identical(a[k], b[k]) }
  }
}

pub spec fn Corner.entries(self, t: Int, i: Int, strip: Int) -> Lanes {
  opaque

  claim every k in 0..lanes {
    identical(result[k], @stream.entry(@reading + t, @row + i, @column + strip * lanes + k))
  }

  (u, row, column) = (@reading + t, @row + i, @column + strip * lanes)
  vector_of(k => @stream.entry(u, row, column + k))
}

pub spec fn Corner.left(self, t: Int, i: Int, strip: Int) -> Lanes {
  opaque

  claim every k in 0..lanes {
    identical(result[k], @stream.left(@reading + t, @row + i, @column + strip * lanes + k))
  }

  (u, row, column) = (@reading + t, @row + i, @column + strip * lanes)
  vector_of(k => @stream.left(u, row, column + k))
}

pub spec fn kept_lanes(cosine: F64, sine: F64, entries: Lanes, numbers: Lanes) -> Lanes {
  opaque

  claim every k in 0..lanes {
    identical(result[k], kept(cosine, sine, entries[k], numbers[k]))
  }

  vector_of(k => kept(cosine, sine, entries[k], numbers[k]))
}

pub spec fn passed_lanes(cosine: F64, sine: F64, entries: Lanes, numbers: Lanes) -> Lanes {
  opaque

  claim every k in 0..lanes {
    identical(result[k], passed_on(cosine, sine, entries[k], numbers[k]))
  }

  vector_of(k => passed_on(cosine, sine, entries[k], numbers[k]))
}

spec fn vector_of(f: fn(Int) -> F64) -> Lanes { [f(0), f(1), f(2), f(3), f(4), f(5), f(6), f(7)] }

// Whether that many readings, rows and strips are in the stream, and to the right of the diagonal.
pub spec fn Corner.spans(self, count: Int, rows: Int, strips: Int) -> Bool {
  @stream.stays_finite()
    and 0 <= @reading <= @stream.readings.size - count
    and 0 <= @row <= @column - rows
    and @column + strips * lanes <= @stream.field_count + 1
}

// Whether row `i` takes a strip of reading `t` by one plain rotation.
pub spec fn Corner.rotates(self, t: Int, i: Int, strip: Int) -> Bool {
  (cosine, sine) = (@cosine(t, i), @sine(t, i))
  (entries, numbers) = (@entries(t, i, strip), @left(t, i, strip))
  identical(@entries(t + 1, i, strip), kept_lanes(cosine, sine, entries, numbers))
    and identical(@left(t, i + 1, strip), passed_lanes(cosine, sine, entries, numbers))
}

pub proof fn strip_rotates(at: Corner, t: Int, i: Int, strip: Int) {
  require t >= 0, i >= 0, strip >= 0, at.spans(t + 1, i + 1, strip + 1)

  claim at.rotates(t, i, strip)

  // This is where it matters that nothing overflows, since the row may not have started.
  spec (cosine, sine) = (at.cosine(t, i), at.sine(t, i))
  spec (entries, numbers) = (at.entries(t, i, strip), at.left(t, i, strip))
  prove every k in 0..lanes {
    identical(at.entries(t + 1, i, strip)[k], kept(cosine, sine, entries[k], numbers[k]))
      and identical(at.left(t, i + 1, strip)[k], passed_on(cosine, sine, entries[k], numbers[k]))
  } by {
    always_rotates(at.stream, at.reading + t, at.row + i, at.column + strip * lanes + k)
  }
}

pub spec fn Corner.from_strip(self, strip: Int) -> Corner {
  Corner { ..self, column: @column + strip * lanes }
}

// What the first row does with reading `t`, once it has started.
pub spec fn Corner.takes(self, t: Int) -> Bool {
  square = @lead(t) * @lead(t)
  identical(@squares(t + 1), @squares(t) + square)
    and identical(@lost(t + 1), @lost(t) + (square - (@squares(t + 1) - @squares(t))))
    and identical(@pivot(t + 1), (@squares(t + 1) + @lost(t + 1)).sqrt())
    and identical(@cosine(t, 0), cosine_between(@pivot(t), @pivot(t + 1)))
    and identical(@sine(t, 0), @lead(t) * (1.0 / @pivot(t + 1)))
    and identical(@cosines(t, 1), @cosines(t, 0) * @cosine(t, 0))
}

pub proof fn started_row_takes(at: Corner, t: Int) {
  require at.reading >= 0, at.row >= 0, t >= 0, at.has_started(t + 1)

  claim at.takes(t)
}

// Whether the first row's rotation of reading `t` takes two vectors to the model's next ones.
pub spec fn Corner.folds(self, t: Int, lane: Int, entries: Lanes, numbers: Lanes) -> Bool {
  (cosine, sine) = (@cosine(t, 0), @sine(t, 0))
  @agrees(lane, kept_lanes(cosine, sine, entries, numbers), @entries(t + 1, 0, 0))
    and @agrees(lane, passed_lanes(cosine, sine, entries, numbers), @left(t, 1, 0))
}

pub proof fn started_row_rotates(at: Corner, t: Int, lane: Int, entries: Lanes, numbers: Lanes) {
  require at.reading >= 0, at.row >= 0, t >= 0, at.has_started(t + 1)
  require at.agrees(lane, entries, at.entries(t, 0, 0)), at.agrees(lane, numbers, at.left(t, 0, 0))

  claim at.folds(t, lane, entries, numbers)
}
