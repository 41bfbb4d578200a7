// Least squares in whole numbers, by determinants. It has no rotations, rounding or tolerances, so
// it checks the package's answers by another route.

pub type Small = Int where -3 <= it <= 3
pub data Sample { fields: [Small; 4], measured: Small }

// With so few values, generated fields are often zero, equal or otherwise dependent.
pub type Samples = List<Sample> where it.size <= 12

pub fn Sample.floats(self) -> List<F64> { @fields.map(field => F64(field)) }

// The measurement counts as one more column, after the fields.
const measurement = 4

fn Sample.at(self, column: Int) -> Int {
  if column == measurement { @measured } else { @fields[column] }
}

// The determinant of the sums of products of two lists of columns.
fn determinant(samples: [Sample], rows: [Int], columns: [Int]) -> Int {
  top = rows.first() else return 1
  var total = 0
  for k, column in columns {
    minor = determinant(samples, rows[1..], columns[..k] + columns[k + 1..])
    term = samples.sum(sample => sample.at(top) * sample.at(column)) * minor
    total += if k % 2 == 0 { term } else { -term }
  }

  total
}

// As many of the fields as are independent of each other.
fn basis(samples: [Sample], fields: [Int]) -> List<Int> {
  var kept = List<Int>()
  for field in fields {
    more = kept + [field]
    if determinant(samples, more, more) != 0 { kept.push(field) }
  }

  kept
}

pub fn rank(samples: [Sample], fields: [Int]) -> Int { basis(samples, fields).size }

// One field's coefficient in a fit to independent fields, by Cramer's rule.
fn cramer(samples: [Sample], kept: [Int], field: Int) -> F64 {
  swapped = kept.map(each_field => if each_field == field { measurement } else { each_field })
  F64(determinant(samples, kept, swapped)) / F64(determinant(samples, kept, kept))
}

// A coefficient is determined if the other fields can't stand in for its field.
pub fn coefficient(samples: [Sample], fields: [Int], field: Int) -> F64? {
  if rank(samples, fields.filter(other => other != field)) == rank(samples, fields) { return none }
  cramer(samples, basis(samples, fields), field)
}

pub fn residual_squares(samples: [Sample], fields: [Int]) -> F64 {
  kept = basis(samples, fields)
  all = kept + [measurement]
  F64(determinant(samples, all, all)) / F64(determinant(samples, kept, kept))
}

// The last sample's measurement minus what the others predict, if they all predict the same.
pub fn last_error(samples: [Sample]) -> F64? {
  earlier = samples[..samples.size - 1]
  last = samples[samples.size - 1]
  kept = basis(earlier, [0, 1, 2, 3])
  if rank(samples, [0, 1, 2, 3]) > kept.size { return none }

  var error = F64(last.measured)
  for field in kept { error -= F64(last.at(field)) * cramer(earlier, kept, field) }
  error
}

pub fn is_close(a: F64, b: F64) -> Bool { (a - b).abs() <= 1e-10 * (1.0 + b.abs()) }
