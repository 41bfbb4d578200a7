// The plain way to solve for a snapshot, on whole columns and with no shortcuts. The package has to
// give its bits.

import conveyor { Snapshot }

const least_share = 1e-11
const min_length = 1e-100

// A column that's independent of the ones before it, scaled to a length of 1.
type Independent {
  position: Int,       // Its place among the fields.
  length: F64,         // Its length before it was scaled.
  entries: List<F64>,  // Down to the diagonal of the new triangle.
  inflation: F64,      // One over the square of its distance from the other independent columns.
  is_determined: Bool = true,
}

// `matrix` has every field's column, and then the measurements.
pub fn solve(matrix: [List<F64>], fields: [Int], readings: Int, residual_squares: F64) -> Snapshot {
  attempt(matrix, fields, readings, residual_squares, picks_farthest: false)
    else attempt(matrix, fields, readings, residual_squares, picks_farthest: true)
    else panic("the second attempt never gives up")
}

// Builds a new triangle from the fields' columns, leaving out each that depends on earlier ones.
// Unless it picks the farthest each time, it gives up at one that only nearly does.
fn attempt(
  matrix: [List<F64>],
  fields: [Int],
  readings: Int,
  residual_squares: F64,
  picks_farthest: Bool,
) -> Snapshot? {
  var columns = fields.map(field => matrix[field]) + [matrix[matrix.size - 1]]
  var kept = List<Independent>(), positions = List<Int>.filled_by(fields.size, k => k)
  var has_left_out = false
  for turn in 0..fields.size {
    if picks_farthest and not has_left_out {
      skipped = columns[turn..fields.size].find_max_by(other => fraction_beyond(other, kept.size))
        else panic("there's a column for this turn")
      columns.swap(turn, turn + skipped)
      positions.swap(turn, turn + skipped)
    }

    position = positions[turn]
    var column = replace(edit columns[turn], [])
    length = sum_of_squares(column).sqrt()
    if length < min_length { continue }
    for edit entry in column { entry /= length }

    // The column is a combination of the kept ones, plus a part that's `distance` long. Rounding
    // grows with the combination's terms, as when a field is the difference of two large ones.
    rank = kept.size
    weights = back_substitute(kept, column[..rank])
    distance = sum_of_squares(column[rank..]).sqrt()
    terms = 1.0 + weights.sum(weight => weight.abs())
    margin = max(1e-9, 1e-16 * F64(readings)) * terms

    if distance <= margin or (picks_farthest and has_left_out) {
      if not picks_farthest and distance > least_share { return none }
      flag_involved(edit kept, weights, terms)
      has_left_out = true
      continue
    }

    column[rank] = reflect(column, rank, distance, edit columns[turn + 1..])
    column.truncate(rank + 1)
    for j, edit other in kept { other.inflation += (weights[j] / distance).powi(2) }
    kept.push(Independent { position, length, entries: column, inflation: distance.powi(-2) })
  }

  measurements = columns[fields.size]
  var coefficients = List<F64?>.filled(fields.size, none)
  for j, weight in back_substitute(kept, measurements[..kept.size]) {
    if kept[j].is_determined { coefficients[kept[j].position] = weight / kept[j].length }
  }

  Snapshot {
    fields: copy fields,
    coefficients,
    readings,
    rank: kept.size,
    residual_squares: residual_squares + sum_of_squares(measurements[kept.size..]),
  }
}

// How much of a column's squared length is in the rows from `row` on.
fn fraction_beyond(column: [F64], row: Size) -> F64 {
  whole = sum_of_squares(column[..row]) + sum_of_squares(column[row..])
  if whole.sqrt() < min_length { 0.0 } else { sum_of_squares(column[row..]) / whole }
}

// A dependent column could take over some of the coefficient of each column that it's made from, so
// those aren't determined either. `share` is how much of it only that one column can supply. The
// limit is well under the margin, since it's safer to flag one too many.
fn flag_involved(edit kept: [Independent], weights: [F64], terms: F64) {
  for j, edit other in kept {
    share = weights[j].abs() / other.inflation.sqrt()
    if share > least_share * terms { other.is_determined = false }
  }
}

// Returns the weights that make `target` from the triangle's columns.
fn back_substitute(kept: [Independent], target: [F64]) -> List<F64> {
  var weights = copy target
  for j, column in reverse kept {
    weight = weights[j] / column.entries[j]
    weights[j] = weight
    subtract(edit weights[..j], weight, column.entries[..j])
  }

  weights
}

// Applies to the later columns the Householder reflection that gathers `column[row..]`, whose
// length is given, into its first entry. Returns that entry.
fn reflect(column: [F64], row: Size, length: F64, edit later: [List<F64>]) -> F64 {
  last = column.find_last_where(entry => entry != 0.0) else panic("the column has a length")
  if last == row { return column[row] }

  gathered = -length.copysign(column[row])
  var normal = copy column[row..last + 1]
  normal[0] -= gathered
  for edit other in later {
    var overlap = 0.0
    for i, entry in normal { overlap += entry * other[row + i] }
    subtract(edit other[row..last + 1], overlap / (length * normal[0].abs()), normal)
  }

  gathered
}

fn subtract(edit from: [F64], times: F64, entries: [F64]) {
  require from.size == entries.size

  for i, edit entry in from { entry -= times * entries[i] }
}

fn sum_of_squares(entries: [F64]) -> F64 {
  var sum = 0.0
  for entry in entries { sum += entry * entry }
  sum
}
