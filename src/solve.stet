// Turns the columns that a token collected into coefficients, and finds those that the data can't
// determine.

import ./token { Token, height }

// A column that's shorter than this counts as zero, since the fit drops numbers that are too small
// to square.
const min_length = 1e-100

// A column's share in a dependent one is how much of that only it can supply. It's flagged if
// that's over this fraction of the terms. That's well under the tolerance, since it's safer to flag
// one too many.
const least_share = 1e-11

// A noise that's at most this fraction of the measurements gives no limit.
const least_noise = 1e-12

// A column is taken to depend on others if it differs from a combination of them by less than this
// fraction of the terms. Each reading may round the matrix by 1e-16 of itself, and all the same
// way, so a long run can't tell as much apart.
fn tolerance_after(readings: Int) -> F64 { max(1e-9, 1e-16 * F64(readings)) }

// The fit at one point in the stream of readings.
pub data Snapshot {
  fields: List<Int>,
  coefficients: List<F64?>,  // One for each of `fields`, or none where the data can't determine it.
  readings: Int,
  rank: Int,              // How many of the fields are independent.
  residual_squares: F64,  // The sum of the squares of what this fit leaves unexplained.
}

// Estimates the standard deviation of the measurement's noise, if there are readings to spare.
pub fn Snapshot.noise(self) -> F64? {
  if @readings <= @rank { return none }
  (@residual_squares / F64(i128(@readings) - @rank)).sqrt()
}

// The noise that a limit is a multiple of. It's the snapshot's, except that a stuck gauge leaves a
// noise that's only the measurements' rounding, and that counts as zero.
pub fn noise_for_limit(request: Token) -> F64? {
  claim if solve(request).noise() is some(noise) {
    identical(result, some(if noise <= 1e-12 * root_mean_square(request) { 0.0 } else { noise }))
  } else {
    result is none
  }

  noise = try solve(request).noise()
  if noise <= least_noise * root_mean_square(request) { 0.0 } else { noise }
}

// Of the measurements that were learned. Rotations don't change the sum of their squares.
fn root_mean_square(request: Token) -> F64 {
  explained = sum_of_squares(request.entries[request.starts[request.fields.size]..])
  ((explained + request.residual_squares) / F64(request.readings)).sqrt()
}

// A column that's independent of the ones before it, scaled to a length of 1.
type Independent {
  position: Int,  // Its place among the token's fields.
  start: Size,    // Where its entries are in the token. They end on the new triangle's diagonal.
  length: F64,    // Its length before it was scaled.
  distance: F64,  // From the earlier ones.

  // The most that an entry of 1 in this column's row can add to the sizes of a column's weights.
  reach: F64,

  // One over the square of its distance from the other independent columns, or 0 until
  // `inflate` has worked that out.
  inflation: F64 = 0.0,
  is_determined: Bool = true,
}

// Whether each column reaches its place on the diagonal within that many entries.
spec fn is_triangle(kept: [Independent], entry_count: Int) -> Bool {
  every j, column in kept { column.start + j < entry_count }
}

// Whether two lists have the same columns, whatever has been learned about them.
spec fn has_same_places(a: [Independent], b: [Independent]) -> Bool {
  a.size == b.size
    and every j in 0..a.size { a[j].start == b[j].start and a[j].position == b[j].position }
}

// The order in which columns are taken into the new triangle. As listed, a snapshot's columns are a
// triangle already, which saves most of the work. But if some nearly depend on each other, it
// matters which is left out, and taking the farthest first leaves the one that loses the least.
type Order = as_listed | farthest_first

pub fn solve(request: Token) -> Snapshot {
  claim result.answers(request)

  solve_in(:as_listed, request)
}

// The answer is to the request that was made, and has no more numbers than independent fields.
spec fn Snapshot.answers(self, request: Token) -> Bool {
  @fields == request.fields
    and @readings == request.readings
    and @coefficients.size == @fields.size
    and @coefficients.count(found => found is not none) <= @rank <= @fields.size
}

// Builds a new triangle from the columns, leaving out each that depends on those taken before it.
simd fn solve_in(order: Order, request: Token) -> Snapshot {
  decreases if order is :as_listed { 1 } else { 0 }

  claim result.answers(request)

  tolerance = tolerance_after(request.readings)
  var token = if order is :as_listed { copy request } else { request.padded() }
  var kept = List<Independent>(), positions = List<Int>.filled_by(token.fields.size, k => k)
  var are_rest_dependent = false  // They are once even the farthest of them is.
  kept.reserve(token.fields.size)
  for turn in 0..token.fields.size {
    invariant every position in positions { 0 <= position < token.fields.size }

    rank = kept.size
    if order is :farthest_first and not are_rest_dependent {
      farthest = find_farthest(token, turn, rank)
      token.swap_columns(turn, farthest)
      positions.swap(turn, farthest)
    }

    (start, end) = (token.starts[turn], token.starts[turn + 1])
    length = sum_of_squares(token.entries[start..end]).sqrt()
    if length < min_length { continue }
    for edit entry in token.entries[start..end] { entry /= length }

    // The column is a combination of the kept ones, plus a part that's `distance` long. Finding the
    // combination's weights would be most of a snapshot's work, and a bound on them usually shows
    // that they can't matter. The 2 is far more than rounding could take from that bound.
    distance = sum_of_squares(token.entries[start + rank..end]).sqrt()
    var bound = 1.0
    for j, other in kept { bound += other.reach * token.entries[start + j].abs() }
    if are_rest_dependent or not (distance > 2.0 * tolerance * bound) {
      weights = back_substitute(kept, token.entries, token.entries[start..start + rank])
      terms = size_of_terms(weights)
      if are_rest_dependent or distance <= tolerance * terms {
        // Later columns could have a share in the part that's dropped, and take over its effect.
        if order is :as_listed and distance > least_share {
          return solve_in(:farthest_first, request)
        }

        flag_involved(edit kept, token.entries, weights, terms)
        are_rest_dependent = order is :farthest_first
        continue
      }
    }

    reflect(edit token.entries, token.starts[turn..], rank, distance)
    position = positions[turn]
    kept.push(Independent { position, start, length, distance, reach: bound / distance })
  }

  measurements = token.entries[token.starts[token.fields.size]..]
  var coefficients = List<F64?>.filled(token.fields.size, none)
  for j, weight in back_substitute(kept, token.entries, measurements[..kept.size]) {
    invariant coefficients.count(found => found is not none) <= j

    if kept[j].is_determined { coefficients[kept[j].position] = weight / kept[j].length }
  }

  residual_squares = token.residual_squares + sum_of_squares(measurements[kept.size..])
  Snapshot {
    fields: token.fields,
    coefficients,
    readings: token.readings,
    rank: kept.size,
    residual_squares,
  }
}

// Of the columns from `first` on, returns the one that's farthest from the kept ones for its
// length.
fn find_farthest(token: Token, first: Size, rank: Size) -> Size {
  proved require token.is_padded(), first < token.fields.size, rank <= token.field_count

  claim first <= result < token.fields.size

  var farthest = first, most = 0.0
  for k in first..token.fields.size {
    column = token.entries[token.starts[k]..token.starts[k + 1]]
    beyond = sum_of_squares(column[rank..])
    whole = sum_of_squares(column[..rank]) + beyond
    if whole.sqrt() >= min_length and beyond / whole > most {
      (farthest, most) = (k, beyond / whole)
    }
  }

  farthest
}

// Adds up the lengths of a column and of the terms that make it. Rounding grows with those, as when
// a field is the difference of two large ones.
fn size_of_terms(weights: [F64]) -> F64 { 1.0 + weights.sum(weight => weight.abs()) }

// A dependent column could take over some of the coefficient of each column that it's made from, so
// those aren't determined either.
fn flag_involved(edit kept: [Independent], entries: [F64], weights: [F64], terms: F64) {
  proved require is_triangle(kept, entries.size), weights.size == kept.size
  claim has_same_places(kept, old kept)

  inflate(edit kept, entries)
  for j, edit other in kept {
    share = weights[j].abs() / other.inflation.sqrt()
    if share > least_share * terms { other.is_determined = false }
  }
}

// Brings the inflations up to date with the columns that have been kept since the last call.
fn inflate(edit kept: [Independent], entries: [F64]) {
  proved require is_triangle(kept, entries.size)
  claim has_same_places(kept, old kept)

  for rank in 0..kept.size {
    Independent { start, distance, inflation, .. } = kept[rank]
    if inflation != 0.0 { continue }

    weights = back_substitute(kept[..rank], entries, entries[start..start + rank])
    for j, weight in weights { kept[j].inflation += (weight / distance).powi(2) }
    kept[rank].inflation = distance.powi(-2)
  }
}

// Returns the weights that make `target` from the triangle's columns.
simd fn back_substitute(kept: [Independent], entries: [F64], target: [F64]) -> List<F64> {
  require target.size == kept.size
  proved require is_triangle(kept, entries.size)
  claim result.size == kept.size

  var weights = copy target
  for j, column in reverse kept {
    weight = weights[j] / entries[column.start + j]
    weights[j] = weight
    subtract(edit weights[..j], weight, entries[column.start..column.start + j])
  }

  weights
}

// Applies the Householder reflection that gathers the first column's entries from `row` on, whose
// length is given, into that row. The later columns get it too.
inline fn reflect(edit entries: [F64], starts: [Size], row: Size, length: F64) {
  proved require starts.size >= 2, starts[0] + row <= starts[1]
  proved require every start in starts[1..] {
    starts[1] <= start <= entries.size - height(starts, 0)
  }

  claim row < height(starts, 0)

  (top, end) = (starts[0] + row, starts[1])
  last = entries[top..end].find_last_where(entry => entry != 0.0) else panic("it has a length")
  if last == 0 { return }

  gathered = -length.copysign(entries[top])
  entries[top] -= gathered
  entries.edit_split(end, (edit earlier, edit later) => {
    normal = earlier[top..top + last + 1]
    scale = length * normal[0].abs()
    for start in starts[1..] {
      edit other = later[start - end + row..][..normal.size]
      var overlap = 0.0
      for i, entry in normal { overlap += entry * other[i] }
      subtract(edit other, overlap / scale, normal)
    }
  })

  entries[top] = gathered
}

inline fn subtract(edit from: [F64], times: F64, entries: [F64]) {
  require from.size == entries.size

  for i, edit entry in from { entry -= times * entries[i] }
}

fn sum_of_squares(entries: [F64]) -> F64 {
  var sum = 0.0
  for entry in entries { sum += entry * entry }
  sum
}
