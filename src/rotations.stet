// The vector code that finds one row's rotations for a block of readings, and applies them.
//
// Each number goes through the same operations, in the same order, as in the sequential
// calculation. The bits depend on that, so don't regroup any of them.

part proofs/rotations

import cpu/simd512
import ./columns { Lane, Lanes, lanes, load, store }
import ./proofs/corner {
  Corner, kept_lanes, passed_lanes, started_row_rotates, started_row_takes, strip_rotates,
}

// The most readings that are taken through one row before the next. They stay in the first cache.
pub const max_block = 256

// The most rows whose entries stay in registers while a block goes through them.
pub const max_rows = 4

pub type Block = Int where 0 <= it <= max_block

// A row's diagonal entry. The fields mean what they do in the sequential calculation's Row.
pub data Pivot { value: F64 = 0.0, squares: F64 = 0.0, lost: F64 = 0.0, has_started: Bool = false }

// One row's rotation for each reading of a block. The spare vector keeps different rows' numbers
// from competing for the same places in the cache.
pub type Rotations {
  cosines: [F64; max_block + lanes] = [0.0; max_block + lanes],
  sines: [F64; max_block + lanes] = [0.0; max_block + lanes],
}

pub fn Rotations.new() -> Rotations { Rotations {} }

// Folds a block of readings into a row's pivot, and into its entries in the strip that's next to
// the diagonal, and keeps the rotations for the other strips. It leaves that strip's `lane` in
// `leads` for the next row. The readings before `start` are passed over, as the row hadn't started.
//
// The block's strip is at the start of `rest`. Half a block of vectors is fetched from `ahead` on.
pub simd fn Rotations.find(
  edit self,
  edit pivot: Pivot,
  edit entries: Lanes,
  lane: Lane,
  start: Block,
  edit leads: [F64],
  edit products: [F64],
  edit rest: [Lanes],
  ahead: Int,
) {
  require start <= leads.size <= max_block, leads.size <= rest.size, products.size == leads.size

  spec given = Work {
    pivot: old pivot,
    entries: old entries,
    lane,
    leads: old leads,
    products: old products,
    rest: old rest,
  }

  claim Work { pivot, entries, lane, leads, products, rest }.has_led(given, leads.size)
  claim every at: Corner {
    if given.is_before(at, start) {
      @follow(at, 0, leads.size)
        and Work { pivot, entries, lane, leads, products, rest }.is_after(at, leads.size)
    }
  }

  simd512.enable()
  var done = start
  if start == 0 and leads.size >= lanes {
    done = leads.size / lanes * lanes
    @find_in_groups(edit pivot, edit entries, lane, edit leads, edit products, edit rest, ahead)
  }

  edit strip = rest[..leads.size]

  // While a row's entries are all +0, this rotation changes no bit of them or of the reading.
  spec (found, grouped) = (self, leads)
  for t in 0..start {
    invariant every u in 0..t {
      identical(@cosines[u], 1.0)
        and identical(@sines[u], 0.0)
        and identical(leads[u], strip[u][lane])
    }

    invariant if start == 0 {
      identical(self, found) and identical(leads, grouped)
    } else {
      every u in t..leads.size { identical(leads[u], grouped[u]) }
    }

    (@cosines[t], @sines[t], leads[t]) = (1.0, 0.0, strip[t][lane])
  }

  prove every at: Corner {
    if given.is_before(at, start) {
      @follow(at, 0, done)
        and Work { pivot, entries, lane, leads, products, rest: strip }.is_after(at, done)
    }
  } by {
    if given.is_before(at, start) and start > 0 {
      prove every t in 0..start {
        identical(at.cosine(t, 0), 1.0)
          and identical(at.sine(t, 0), 0.0)
          and identical(at.cosines(t, 1), at.cosines(t, 0))
          and identical(at.left(t, 1, 0), at.left(t, 0, 0))
      }
    }
  }

  var row = entries
  for t in done..strip.size {
    invariant every at: Corner {
      if given.is_before(at, start) {
        @follow(at, 0, t)
          and Work { pivot, entries: row, lane, leads, products, rest: strip }.is_after(at, t)
      }
    }

    prove every at: Corner {
      if given.is_before(at, start) { at.takes(t) and at.folds(t, lane, row, strip[t]) }
    } by {
      if given.is_before(at, start) {
        started_row_takes(at, t)
        started_row_rotates(at, t, lane, row, strip[t])
      }
    }

    (@cosines[t], @sines[t]) = pivot.rotate(leads[t])
    products[t] *= @cosines[t]
    strip[t] = rotate(@cosines[t], @sines[t], edit row, strip[t])
  }

  entries = row
  for t in done..strip.size { leads[t] = strip[t][lane] }
}

// Returns the cosine and sine that fold one number into the pivot.
inline fn Pivot.rotate(edit self, lead: F64) -> (F64, F64) {
  square = lead * lead
  sum = @squares + square
  @lost += square - (sum - @squares)
  @squares = sum

  before = replace(edit @value, (@squares + @lost).sqrt())
  inverse = 1.0 / @value
  (cosine_of(before, @value, inverse), lead * inverse)
}

// The sequential calculation says why it's exactly 1 when the pivot stays the same.
inline fn cosine_of(before: F64, after: F64, inverse: F64) -> F64 {
  if before == after { 1.0 } else { before * inverse }
}

// Does `find`'s work for the whole groups of eight readings, with one reading in each lane.
//
// A group's steps would each wait for the one before, for some 200 cycles in all. So each pass of
// the loop does every step, but for a different group, and the divider never stands idle. Until a
// group's sines are known, their places hold the terms of its running sums.
inline fn Rotations.find_in_groups(
  edit self,
  edit pivot: Pivot,
  edit entries: Lanes,
  lane: Lane,
  edit leads: [F64],
  edit products: [F64],
  edit rest: [Lanes],
  ahead: Int,
) {
  require leads.size <= max_block, leads.size <= rest.size, products.size == leads.size

  spec given = Work {
    pivot: old pivot,
    entries: old entries,
    lane,
    leads: old leads,
    products: old products,
    rest: old rest,
  }

  spec count = old leads.size / lanes * lanes
  claim Work { pivot, entries, lane, leads, products, rest }.has_led(given, count)
  claim every at: Corner {
    if given.is_before(at, 0) {
      @follow(at, 0, count)
        and Work { pivot, entries, lane, leads, products, rest }.is_after(at, count)
    }
  }

  groups = leads.size / lanes
  var squares = [pivot.squares; lanes], lost = [pivot.lost; lanes], totals = [0.0; lanes]
  var values = [pivot.value; lanes], earlier = values, row = entries
  prove every at: Corner {
    if given.is_before(at, 0) {
      every t in 0..leads.size { at.takes(t) }
    }
  } by {
    if given.is_before(at, 0) {
      prove every t in 0..leads.size { at.takes(t) } by { started_row_takes(at, t) }
    }
  }

  for pass in 0..groups + 6 {
    // These count the readings that have been through each step. The invariants say what each step
    // has left for the next.
    spec squared = through(0, pass, groups)
    spec summed = through(1, pass, groups)
    spec totaled = through(2, pass, groups)
    spec rooted = through(3, pass, groups)
    spec divided = through(4, pass, groups)
    spec rotated = through(5, pass, groups)
    spec led = through(6, pass, groups)

    invariant every t in 0..led { identical(leads[t], rest[t][lane]) }
    invariant every t in led..leads.size { identical(leads[t], given.leads[t]) }
    invariant every t in divided..leads.size { identical(products[t], given.products[t]) }
    invariant every t in rotated..rest.size { identical(rest[t], given.rest[t]) }
    invariant every at: Corner {
      if given.is_before(at, 0) {
        every t in summed..squared { identical(@sines[t], at.lead(t) * at.lead(t)) }
      }
    }

    invariant every at: Corner {
      if given.is_before(at, 0) {
        every t in totaled..summed { identical(@sines[t], rounding(at, t)) }
      }
    }

    invariant every at: Corner {
      if given.is_before(at, 0) {
        identical(squares[lanes - 1], at.squares(summed))
          and (if summed > totaled {
            every k in 0..lanes { identical(squares[k], at.squares(totaled + k + 1)) }
          })
      }
    }

    invariant every at: Corner {
      if given.is_before(at, 0) {
        identical(lost[lanes - 1], at.lost(totaled))
          and (if totaled > rooted {
            every k in 0..lanes {
              identical(totals[k], at.squares(rooted + k + 1) + at.lost(rooted + k + 1))
            }
          })
      }
    }

    invariant every at: Corner {
      if given.is_before(at, 0) {
        identical(values[lanes - 1], at.pivot(rooted))
          and (if rooted > divided {
            every k in 0..lanes {
              identical(earlier[k], at.pivot(divided + k))
                and identical(values[k], at.pivot(divided + k + 1))
            }
          })
      }
    }

    invariant every at: Corner {
      if given.is_before(at, 0) {
        @follow(at, 0, divided)
          and every t in 0..divided { identical(products[t], at.cosines(t, 1)) }
      }
    }

    invariant every at: Corner {
      if given.is_before(at, 0) {
        at.agrees(lane, row, at.entries(rotated, 0, 0))
          and every t in 0..rotated { at.agrees(lane, rest[t], at.left(t, 1, 0)) }
      }
    }

    if 4 <= pass < groups + 4 {
      first = (pass - 4) * lanes
      var inverses = [0.0; lanes]
      for k in 0..lanes { inverses[k] = 1.0 / values[k] }
      var cosines = [0.0; lanes]
      for k in 0..lanes { cosines[k] = cosine_of(earlier[k], values[k], inverses[k]) }
      store(edit @cosines, first, cosines)
      store(edit @sines, first, times(load(leads, first), inverses))
      store(edit products, first, times(load(products, first), cosines))
    }

    if 3 <= pass < groups + 3 {
      var roots = [0.0; lanes]
      for k in 0..lanes { roots[k] = totals[k].sqrt() }
      (earlier, values) = (predecessors(values, roots), roots)
    }

    if 2 <= pass < groups + 2 {
      lost = running_sums(lost, @sines, (pass - 2) * lanes)
      for k in 0..lanes { totals[k] = squares[k] + lost[k] }
    }

    if 1 <= pass < groups + 1 {
      first = (pass - 1) * lanes
      sums = running_sums(squares, @sines, first)
      before = predecessors(squares, sums)
      var errors = load(@sines, first)
      for k in 0..lanes { errors[k] -= sums[k] - before[k] }
      store(edit @sines, first, errors)
      squares = sums
    }

    if pass < groups {
      group = load(leads, pass * lanes)
      store(edit @sines, pass * lanes, times(group, group))
      if 0 < ahead < rest.size {
        for k in 0..lanes / 2 { rest.prefetch(ahead + pass * lanes / 2 + k) }
        leads.prefetch(max_block + pass * lanes)
        products.prefetch(max_block + pass * lanes)
      }
    }

    if 6 <= pass {
      first = (pass - 6) * lanes
      for t in 0..lanes { leads[first + t] = rest[first + t][lane] }
    }

    if 5 <= pass < groups + 5 {
      first = (pass - 5) * lanes
      spec before = rest
      for t in 0..lanes {
        invariant every u in 0..rest.size {
          first <= u < first + t or identical(rest[u], before[u])
        }

        invariant every at: Corner {
          if given.is_before(at, 0) {
            at.agrees(lane, row, at.entries(first + t, 0, 0))
              and every u in first..first + t { at.agrees(lane, rest[u], at.left(u, 1, 0)) }
          }
        }

        prove every at: Corner {
          if given.is_before(at, 0) { at.folds(first + t, lane, row, rest[first + t]) }
        } by {
          if given.is_before(at, 0) {
            started_row_rotates(at, first + t, lane, row, rest[first + t])
          }
        }

        rest[first + t] = rotate(@cosines[first + t], @sines[first + t], edit row, rest[first + t])
      }
    }
  }

  entries = row
  (pivot.value, pivot.squares, pivot.lost) =
    (values[lanes - 1], squares[lanes - 1], lost[lanes - 1])
}

// Carries on from the last lane of `sums`, so that lane k has had the terms up to `at + k` added.
inline fn running_sums(sums: Lanes, terms: [F64], at: Size) -> Lanes {
  require at + lanes <= terms.size

  var next = [0.0; lanes]
  for k in 0..lanes { next[k] = sums[lanes - 1] }
  for j in 0..lanes {
    term = [terms[at + j]; lanes]
    for k in 0..lanes {
      next[k] = if k >= j { next[k] + term[k] } else { next[k] }
    }
  }

  next
}

// For each lane of `group`, the number that came just before it.
inline fn predecessors(previous: Lanes, group: Lanes) -> Lanes {
  var before = [0.0; lanes]
  for k in 0..lanes {
    before[k] = if k == 0 { previous[lanes - 1] } else { group[(k + lanes - 1) % lanes] }
  }

  before
}

inline fn times(a: Lanes, b: Lanes) -> Lanes {
  var product = [0.0; lanes]
  for k in 0..lanes { product[k] = a[k] * b[k] }
  product
}

// Rotates some of a reading's numbers into a row's entries, and returns what's left of them.
inline fn rotate(cosine: F64, sine: F64, edit entries: Lanes, numbers: Lanes) -> Lanes {
  claim identical(entries, kept_lanes(cosine, sine, old entries, numbers))
  claim identical(result, passed_lanes(cosine, sine, old entries, numbers))

  // As vectors, these let the minus sign become part of an instruction.
  cosines = [cosine; lanes]
  sines = [sine; lanes]
  var left = [0.0; lanes]
  for k in 0..lanes {
    left[k] = (-sines[k]).mul_add(entries[k], cosines[k] * numbers[k])
    entries[k] = cosines[k].mul_add(entries[k], sines[k] * numbers[k])
  }

  left
}

// Applies some rows' rotations to their `entries` in each further strip, and to the first `count`
// readings of those strips, which are `stride` apart in `rest`.
pub simd fn apply(
  rotations: [Rotations],
  count: Block,
  edit entries: [[Lanes; max_rows]],
  edit rest: [Lanes],
  stride: Size,
) {
  proved require rotations.size <= max_rows, has_strips(rest.size, entries.size, stride, count)

  claim differ_in(rest, old rest, entries.size, stride, count)
  claim every at: Corner {
    if is_before(at, rotations, count, old entries, old rest, stride, entries.size) {
      is_after(at, rotations.size, count, entries, rest, stride, entries.size)
    }
  }

  simd512.enable()
  match rotations.size {
    0 => {}
    1 => apply_rows<1>(rotations, count, edit entries, edit rest, stride)
    2 => apply_rows<2>(rotations, count, edit entries, edit rest, stride)
    3 => apply_rows<3>(rotations, count, edit entries, edit rest, stride)
    else => apply_rows<4>(rotations, count, edit entries, edit rest, stride)
  }
}

inline fn apply_rows<rows>(
  rotations: [Rotations],
  count: Block,
  edit entries: [[Lanes; max_rows]],
  edit rest: [Lanes],
  stride: Size,
) {
  require rotations.size == rows
  proved require has_strips(rest.size, entries.size, stride, count)

  claim differ_in(rest, old rest, entries.size, stride, count)
  claim every at: Corner {
    if is_before(at, rotations, count, old entries, old rest, stride, entries.size) {
      is_after(at, rows, count, entries, rest, stride, entries.size)
    }
  }

  spec var done = 0
  for strip in 0..entries.size by 4 {
    invariant done == min(strip, entries.size)
    invariant every s in done..entries.size { identical(entries[s], old entries[s]) }

    spec (entries_before, rest_before) = (entries, rest)
    spec width = min(4, entries.size - strip)
    apply_first<rows>(rotations, count, edit entries[strip..], edit rest[strip * stride..], stride)
    proof differ_from(rest, rest_before, strip, width, stride, count)
    prove every at: Corner {
      if is_before(at, rotations, count, old entries, old rest, stride, entries.size) {
        is_after(at, rows, count, entries, rest, stride, strip + width)
      }
    } by {
      if is_before(at, rotations, count, old entries, old rest, stride, entries.size) {
        others_stay(rest_before, old rest, 0, strip, stride, count)
        before_from(at, rotations, count, entries_before, rest_before, stride, strip, width)
        after_from(at, rows, count, entries, rest, stride, strip, width)
      }
    }

    spec done += width
  }
}

// Does that for up to four strips.
inline fn apply_first<rows>(
  rotations: [Rotations],
  count: Block,
  edit entries: [[Lanes; max_rows]],
  edit rest: [Lanes],
  stride: Size,
) {
  require rotations.size == rows
  proved require entries.size >= 1, has_strips(rest.size, entries.size, stride, count)

  spec width = min(4, old entries.size)
  claim differ_in(rest, old rest, width, stride, count)
  claim every s in width..entries.size { identical(entries[s], old entries[s]) }
  claim every at: Corner {
    if is_before(at, rotations, count, old entries, old rest, stride, width) {
      is_after(at, rows, count, entries, rest, stride, width)
    }
  }

  match entries.size {
    1 => apply_tile<rows, 1>(rotations, count, edit entries, edit rest, stride)
    2 => apply_tile<rows, 2>(rotations, count, edit entries, edit rest, stride)
    3 => apply_tile<rows, 3>(rotations, count, edit entries, edit rest, stride)
    else => apply_tile<rows, 4>(rotations, count, edit entries, edit rest, stride)
  }
}

// Does that for the first `width` strips, whose entries stay in registers.
inline fn apply_tile<rows, width>(
  rotations: [Rotations],
  count: Block,
  edit entries: [[Lanes; max_rows]],
  edit rest: [Lanes],
  stride: Size,
) {
  require rotations.size == rows, width <= entries.size, (width - 1) * stride + count <= rest.size
  proved require count <= stride

  claim differ_in(rest, old rest, width, stride, count)
  claim every s in width..entries.size { identical(entries[s], old entries[s]) }
  claim every at: Corner {
    if is_before(at, rotations, count, old entries, old rest, stride, width) {
      is_after(at, rows, count, entries, rest, stride, width)
    }
  }

  var tile = load_tile<rows, width>(entries)
  for t in 0..count {
    invariant differ_in(rest, old rest, width, stride, t)
    invariant every at: Corner {
      if is_before(at, rotations, count, old entries, old rest, stride, width) {
        has_left(rest, stride, at, t, rows, 0, width) and is_tile<rows, width>(tile, at, t)
      }
    }

    var left = load_strips<width>(rest, stride, t)

    rotate_tile<rows, width>(rotations, t, edit tile, edit left)
    store_strips<width>(edit rest, stride, t, left)
  }

  store_tile<rows, width>(edit entries, tile)
}

inline fn rotate_tile<rows, width>(
  rotations: [Rotations],
  t: Size,
  edit tile: [[Lanes; width]; rows],
  edit left: [Lanes; width],
) {
  require rotations.size == rows, t < max_block

  claim every at: Corner {
    if reaches_tile<rows, width>(at, rotations, t, old tile, old left) {
      is_tile<rows, width>(tile, at, t + 1)
        and every s in 0..width { identical(left[s], at.left(t, rows, s)) }
    }
  }

  for row in 0..rows {
    invariant every at: Corner {
      if reaches_tile<rows, width>(at, rotations, t, old tile, old left) {
        every s in 0..width {
          identical(left[s], at.left(t, row, s))
            and every i in 0..row { identical(tile[i][s], at.entries(t + 1, i, s)) }
        }
      }
    }

    prove every at: Corner {
      if reaches_tile<rows, width>(at, rotations, t, old tile, old left) {
        every s in 0..width { at.rotates(t, row, s) }
      }
    } by {
      if reaches_tile<rows, width>(at, rotations, t, old tile, old left) {
        prove every s in 0..width { at.rotates(t, row, s) } by { strip_rotates(at, t, row, s) }
      }
    }

    rotate_strips<width>(
      rotations[row].cosines[t],
      rotations[row].sines[t],
      edit tile[row],
      edit left,
    )
  }
}

inline fn rotate_strips<width>(
  cosine: F64,
  sine: F64,
  edit entries: [Lanes; width],
  edit left: [Lanes; width],
) {
  claim every s in 0..width {
    identical(entries[s], kept_lanes(cosine, sine, old entries[s], old left[s]))
      and identical(left[s], passed_lanes(cosine, sine, old entries[s], old left[s]))
  }

  for s in 0..width { left[s] = rotate(cosine, sine, edit entries[s], left[s]) }
}

// These four copy a lane at a time, which is what keeps a tile in registers.

inline fn load_tile<rows, width>(entries: [[Lanes; max_rows]]) -> [[Lanes; width]; rows] {
  require rows <= max_rows, width <= entries.size

  claim every i in 0..rows {
    every s in 0..width { identical(result[i][s], entries[s][i]) }
  }

  var tile = [[[0.0; lanes]; width]; rows]
  for row in 0..rows {
    for s in 0..width { copy_lanes(edit tile[row][s], entries[s][row]) }
  }

  tile
}

inline fn store_tile<rows, width>(edit entries: [[Lanes; max_rows]], tile: [[Lanes; width]; rows]) {
  require rows <= max_rows, width <= entries.size

  claim every i in 0..rows {
    every s in 0..width { identical(entries[s][i], tile[i][s]) }
  }

  claim every s in width..entries.size { identical(entries[s], old entries[s]) }

  for row in 0..rows {
    for s in 0..width { copy_lanes(edit entries[s][row], tile[row][s]) }
  }
}

inline fn load_strips<width>(rest: [Lanes], stride: Size, t: Size) -> [Lanes; width] {
  require (width - 1) * stride + t < rest.size

  claim every s in 0..width { identical(result[s], vector_at(rest, stride, s, t)) }

  var left = [[0.0; lanes]; width]
  for s in 0..width { copy_lanes(edit left[s], rest[s * stride + t]) }
  left
}

inline fn store_strips<width>(edit rest: [Lanes], stride: Size, t: Size, left: [Lanes; width]) {
  require (width - 1) * stride + t < rest.size
  proved require stride >= 1

  claim every s in 0..width { identical(vector_at(rest, stride, s, t), left[s]) }
  claim every j in 0..rest.size {
    identical(rest[j], old rest[j]) or any s in 0..width { j == s * stride + t }
  }

  for s in 0..width { copy_lanes(edit rest[s * stride + t], left[s]) }
}

inline fn copy_lanes(edit to: Lanes, from: Lanes) {
  claim identical(to, from)

  for k in 0..lanes { to[k] = from[k] }
}
