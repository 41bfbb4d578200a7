// What the vector code's claims say about the model, and the lemmas that their proofs use.

part of rotations

// Whether that many vectors hold `count` readings of each of `strips` strips.
pub spec fn has_strips(vectors: Int, strips: Int, stride: Int, count: Int) -> Bool {
  count <= stride and (strips - 1) * stride + count <= vectors
}

pub spec fn vector_at(rest: [Lanes], stride: Int, strip: Int, t: Int) -> Lanes {
  rest.get(strip * stride + t) else [0.0; lanes]
}

// Whether only the first `count` readings of the first `strips` strips differ.
pub spec fn differ_in(a: [Lanes], b: [Lanes], strips: Int, stride: Int, count: Int) -> Bool {
  differ_between(a, b, 0, strips, stride, count)
}

// Whether these are the model's rotations by row `i` of the first `count` readings.
pub spec fn Rotations.follow(self, at: Corner, i: Int, count: Int) -> Bool {
  count <= max_block and every t in 0..count {
    identical(@cosines[t], at.cosine(t, i)) and identical(@sines[t], at.sine(t, i))
  }
}

// Whether some strips have the model's entries after `t` readings.
pub spec fn has_entries(
  entries: [[Lanes; max_rows]],
  at: Corner,
  t: Int,
  rows: Int,
  from: Int,
  to: Int,
) -> Bool {
  rows <= max_rows and 0 <= from and to <= entries.size and every s in from..to {
    every i in 0..rows { identical(entries[s][i], at.entries(t, i, s)) }
  }
}

// Whether some strips have what the model leaves of `count` readings after `i` rows.
pub spec fn has_left(
  rest: [Lanes],
  stride: Int,
  at: Corner,
  count: Int,
  i: Int,
  from: Int,
  to: Int,
) -> Bool {
  every s in from..to {
    every t in 0..count { identical(vector_at(rest, stride, s, t), at.left(t, i, s)) }
  }
}

// Whether `strips` strips are as the model has them before some rows take a block of readings.
pub spec fn is_before(
  at: Corner,
  rotations: [Rotations],
  count: Int,
  entries: [[Lanes; max_rows]],
  rest: [Lanes],
  stride: Int,
  strips: Int,
) -> Bool {
  at.spans(count, rotations.size, strips)
    and (every i, row in rotations { row.follow(at, i, count) })
    and has_entries(entries, at, 0, rotations.size, 0, strips)
    and has_left(rest, stride, at, count, 0, 0, strips)
}

// The same for afterward.
pub spec fn is_after(
  at: Corner,
  rows: Int,
  count: Int,
  entries: [[Lanes; max_rows]],
  rest: [Lanes],
  stride: Int,
  strips: Int,
) -> Bool {
  has_entries(entries, at, count, rows, 0, strips)
    and has_left(rest, stride, at, count, rows, 0, strips)
}

// Whether a tile has the model's entries after `t` readings.
spec fn is_tile<rows, width>(tile: [[Lanes; width]; rows], at: Corner, t: Int) -> Bool {
  every i in 0..rows {
    every s in 0..width { identical(tile[i][s], at.entries(t, i, s)) }
  }
}

// Whether everything is as the model has it when reading `t` reaches a tile.
spec fn reaches_tile<rows, width>(
  at: Corner,
  rotations: [Rotations],
  t: Int,
  tile: [[Lanes; width]; rows],
  left: [Lanes; width],
) -> Bool {
  t >= 0
    and at.spans(t + 1, rows, width)
    and (every i, row in rotations { row.follow(at, i, t + 1) })
    and is_tile<rows, width>(tile, at, t)
    and every s in 0..width { identical(left[s], at.left(t, 0, s)) }
}

// Whether only the first `count` readings of the strips from `from` up to `to` differ.
pub spec fn differ_between(
  a: [Lanes],
  b: [Lanes],
  from: Int,
  to: Int,
  stride: Int,
  count: Int,
) -> Bool {
  a.size == b.size and every j in 0..a.size {
    identical(a[j], b[j]) or any s in from..to { is_in_strip(j, s, stride, count) }
  }
}

pub proof fn differ_from(a: [Lanes], b: [Lanes], from: Int, strips: Int, stride: Int, count: Int) {
  require a.size == b.size, 0 <= from * stride <= a.size
  require every j in 0..from * stride { identical(a[j], b[j]) }
  require differ_in(a[from * stride..], b[from * stride..], strips, stride, count)

  claim differ_between(a, b, from, from + strips, stride, count)

  prove every j in from * stride..a.size {
    identical(a[j], b[j]) or any s in from..from + strips { is_in_strip(j, s, stride, count) }
  } by {
    prove every s in 0..strips {
      is_in_strip(j - from * stride, s, stride, count) == is_in_strip(j, from + s, stride, count)
    }
  }
}

pub proof fn others_stay(a: [Lanes], b: [Lanes], from: Int, to: Int, stride: Int, count: Int) {
  require differ_between(a, b, from, to, stride, count), 0 <= count <= stride

  claim every s in 0..=a.size {
    every t in 0..stride {
      if s < from or s >= to or t >= count {
        identical(vector_at(a, stride, s, t), vector_at(b, stride, s, t))
      }
    }
  }
}

pub proof fn before_from(
  at: Corner,
  rotations: [Rotations],
  count: Int,
  entries: [[Lanes; max_rows]],
  rest: [Lanes],
  stride: Int,
  from: Int,
  strips: Int,
) {
  require 0 <= from, 0 <= strips, 0 <= stride, from * stride <= rest.size
  require at.spans(count, rotations.size, from + strips)
  require every i, row in rotations { row.follow(at, i, count) }
  require has_entries(entries, at, 0, rotations.size, from, from + strips)
  require has_left(rest, stride, at, count, 0, from, from + strips)

  claim is_before(
    at.from_strip(from),
    rotations,
    count,
    entries[from..],
    rest[from * stride..],
    stride,
    strips,
  )

  spec later = at.from_strip(from)

  prove every s in 0..strips {
    every t in 0..count {
      identical(vector_at(rest[from * stride..], stride, s, t), later.left(t, 0, s))
    }
  }
}

pub proof fn after_from(
  at: Corner,
  rows: Int,
  count: Int,
  entries: [[Lanes; max_rows]],
  rest: [Lanes],
  stride: Int,
  from: Int,
  strips: Int,
) {
  require 0 <= from <= entries.size, 0 <= stride, from * stride <= rest.size
  require is_after(
    at.from_strip(from),
    rows,
    count,
    entries[from..],
    rest[from * stride..],
    stride,
    strips,
  )

  claim has_entries(entries, at, count, rows, from, from + strips)
  claim has_left(rest, stride, at, count, rows, from, from + strips)
}

pub spec fn is_in_strip(index: Int, strip: Int, stride: Int, count: Int) -> Bool {
  strip * stride <= index < strip * stride + count
}

// Whether a pivot is that of the model's row after `t` readings.
pub spec fn Pivot.is_at(self, at: Corner, t: Int) -> Bool {
  identical(@value, at.pivot(t))
    and identical(@squares, at.squares(t))
    and identical(@lost, at.lost(t))
}

// What `find` works on.
pub spec data Work {
  pivot: Pivot,
  entries: Lanes,
  lane: Int,
  leads: [F64],
  products: [F64],
  rest: [Lanes],
}

// Whether that's as the model has it before a row takes a block, and the row starts at `start`.
pub spec fn Work.is_before(self, at: Corner, start: Int) -> Bool {
  at.reading >= 0
    and at.row >= 0
    and @leads.size == @products.size <= @rest.size
    and @pivot.is_at(at, 0)
    and at.agrees(@lane, @entries, at.entries(0, 0, 0))
    and (every t in 0..@leads.size { at.has_started(t + 1) == (t >= start) })
    and (every t in 0..@leads.size { identical(@leads[t], at.lead(t)) })
    and (every t in 0..@leads.size { identical(@products[t], at.cosines(t, 0)) })
    and every t in 0..@leads.size { at.agrees(@lane, @rest[t], at.left(t, 0, 0)) }
}

// Whether it's as the model has it once the row has taken `count` readings.
pub spec fn Work.is_after(self, at: Corner, count: Int) -> Bool {
  count <= min(@products.size, @rest.size)
    and @pivot.is_at(at, count)
    and at.agrees(@lane, @entries, at.entries(count, 0, 0))
    and (every t in 0..count { identical(@products[t], at.cosines(t, 1)) })
    and every t in 0..count { at.agrees(@lane, @rest[t], at.left(t, 1, 0)) }
}

// Whether the first `count` leads have been replaced by the strip's `lane`, and the other readings
// are as they were.
pub spec fn Work.has_led(self, before: Work, count: Int) -> Bool {
  0 <= @lane < lanes
    and 0 <= count <= @leads.size <= @rest.size
    and @leads.size == before.leads.size == @products.size == before.products.size
    and @rest.size == before.rest.size
    and (every t in 0..count { identical(@leads[t], @rest[t][@lane]) })
    and (every t in count..@leads.size { identical(@leads[t], before.leads[t]) })
    and (every t in count..@leads.size { identical(@products[t], before.products[t]) })
    and (every t in count..@rest.size { identical(@rest[t], before.rest[t]) })
    and @pivot.has_started == before.pivot.has_started
}

// How many readings have been through one of `find_in_groups`'s steps, as a pass begins.
spec fn through(step: Int, pass: Int, groups: Int) -> Int {
  max(0, min(pass - step, groups)) * lanes
}

// What rounding takes from the sum of squares when reading `t` is added.
spec fn rounding(at: Corner, t: Int) -> F64 {
  at.lead(t) * at.lead(t) - (at.squares(t + 1) - at.squares(t))
}
