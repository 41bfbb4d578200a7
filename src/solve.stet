// Turns the columns that a token collected into coefficients, and finds those that the data can't
// determine.

import ./reading { tolerance }
import ./token { Token }

// A column that's shorter than this counts as zero, since the fit drops numbers that are too small
// to square.
const min_length = 1e-100

// The fit at one point in the stream of readings.
pub data Snapshot {
  fields: List<Int>,
  coefficients: List<F64?>,  // One for each of `fields`, or none where the data can't determine it.
  readings: Int,
  rank: Int,              // How many of the fields are independent.
  residual_squares: F64,  // The sum of the squares of what this fit leaves unexplained.
}

// Estimates the standard deviation of the measurement's noise, if there are readings to spare.
pub fn Snapshot.noise(self) -> F64? {
  if @readings <= @rank { return none }
  (@residual_squares / F64(@readings - @rank)).sqrt()
}

// A column that's independent of the ones before it, scaled to a length of 1.
type Independent {
  position: Int,       // Its place among the token's fields.
  length: F64,         // Its length before it was scaled.
  entries: List<F64>,  // Down to the diagonal of the new triangle.
  inflation: F64,      // One over the square of its distance from the other independent columns.
  is_determined: Bool = true,
}

// Builds a new triangle from the token's columns, leaving out each that depends on earlier ones.
pub fn solve(token: Token) -> Snapshot {
  var columns = token.columns + [token.measurements], kept = List<Independent>()
  for position in 0..token.fields.size {
    var column = replace(edit columns[position], [])
    length = sum_of_squares(column).sqrt()
    if length < min_length { continue }
    for edit entry in column { entry /= length }

    // The column is a combination of the kept ones, plus a part that's `distance` long. Rounding
    // grows with the combination's terms, as when a field is the difference of two large ones.
    rank = kept.size
    weights = back_substitute(kept, column[..rank])
    distance = sum_of_squares(column[rank..]).sqrt()
    var margin = tolerance
    for weight in weights { margin += tolerance * weight.abs() }

    if distance <= margin {
      flag_involved(edit kept, weights, margin)
      continue
    }

    column[rank] = reflect(column, rank, distance, edit columns[position + 1..])
    column.truncate(rank + 1)
    for j, edit other in kept { other.inflation += (weights[j] / distance).powi(2) }
    kept.push(Independent { position, length, entries: column, inflation: distance.powi(-2) })
  }

  measurements = columns[token.fields.size]
  var coefficients = List<F64?>.filled(token.fields.size, none)
  for j, weight in back_substitute(kept, measurements[..kept.size]) {
    if kept[j].is_determined { coefficients[kept[j].position] = weight / kept[j].length }
  }

  Snapshot {
    fields: token.fields,
    coefficients,
    readings: token.readings,
    rank: kept.size,
    residual_squares: token.residual_squares + sum_of_squares(measurements[kept.size..]),
  }
}

// A dependent column could take over some of the coefficient of each column that it's made from, so
// those aren't determined either. `share` is how much of it only that one column can supply. The
// limit is well under the margin, since it's safer to flag one too many.
fn flag_involved(edit kept: [Independent], weights: [F64], margin: F64) {
  for j, edit other in kept {
    share = weights[j].abs() / other.inflation.sqrt()
    if share > margin / 100.0 { other.is_determined = false }
  }
}

// Returns the weights that make `target` from the triangle's columns.
fn back_substitute(kept: [Independent], target: [F64]) -> List<F64> {
  var weights = copy target
  for j, column in reverse kept {
    weight = weights[j] / column.entries[j]
    weights[j] = weight
    subtract(edit weights[..j], weight, column.entries[..j])
  }

  weights
}

// Applies to the later columns the Householder reflection that gathers `column[row..]`, whose
// length is given, into its first entry. Returns that entry.
fn reflect(column: [F64], row: Size, length: F64, edit later: [List<F64>]) -> F64 {
  last = column.find_last_where(entry => entry != 0.0) else panic("the column has a length")
  if last == row { return column[row] }

  gathered = -length.copysign(column[row])
  var normal = copy column[row..last + 1]
  normal[0] -= gathered
  for edit other in later {
    var overlap = 0.0
    for i, entry in normal { overlap += entry * other[row + i] }
    subtract(edit other[row..last + 1], overlap / (length * normal[0].abs()), normal)
  }

  gathered
}

fn subtract(edit from: [F64], times: F64, entries: [F64]) {
  require from.size == entries.size

  for i, edit entry in from { entry -= times * entries[i] }
}

fn sum_of_squares(entries: [F64]) -> F64 {
  var sum = 0.0
  for entry in entries { sum += entry * entry }
  sum
}
