// Fields that all but depend on each other, as times from a distant epoch do. Whichever order
// they're listed in, a snapshot may flag them, but the numbers that it does give have to be right.

import conveyor { Fit }
import random
import ./support/exact { Sample }

fn every_order(fields: [Int]) -> List<List<Int>> {
  max_depth 5

  if fields.is_empty() { return [[]] }
  fields.flat_map(first => every_order(fields.filter(f => f != first)).map(rest => [first] + rest))
}

// Adding a multiple of field 0 to other fields changes no coefficient but its own, so exact
// arithmetic on the small numbers still gives the answer. They're only -1, 0 or 1, so that no field
// has a part in a dependence that's too slight to count.
test "a large offset never makes a coefficient wrong, in any order of the fields" (seed: u32) {
  var rng = random.new(seed), fit = Fit.new(4)
  samples = List.filled_by(3 + rng.below(2), _ => Sample {
    fields: [rng.between(-1, 1), rng.between(-1, 1), rng.between(-1, 1), rng.between(-1, 1)],
    measured: rng.between(-3, 3),
  })

  offset = each(1e3, 1e8, 3e8, 1e9)
  offsets = List.filled_by(4, field => if field > 0 and rng.chance(0.5) { offset } else { 0.0 })
  for sample in samples {
    small = sample.floats()
    _ = fit.add(List.filled_by(4, k => small[k] + offsets[k] * small[0]), F64(sample.measured))
  }

  expected = List.filled_by(4, field => exact.coefficient(samples, [0, 1, 2, 3], field))
  for order in every_order([0, 1, 2, 3]) {
    for k, found in fit.subset(order).coefficients {
      if order[k] == 0 { continue }
      if found is some(number) {
        expect expected[order[k]] is some(right) and (number - right).abs() < 1e-5
      } else {
        expect expected[order[k]] is none or offset >= 1e8
      }
    }
  }
}

// Each field is a signal of its own, of any size, plus some of the earlier fields.
fn tangled_fields(edit rng: random.Rng, field_count: Size, count: Size) -> List<List<F64>> {
  var columns = List<List<F64>>()
  for _ in 0..field_count {
    size = if rng.chance(0.3) { 1.0 } else { (10.0).pow(-13.0 * rng.float().sqrt()) }
    var column = List.filled_by(count, _ => size * rng.normal())
    for earlier in columns {
      times = if rng.chance(0.5) { rng.normal() / (10.0).pow(10.0 * rng.float()) } else { 0.0 }
      for t, edit value in column { value += times * earlier[t] }
    }

    columns.push(column)
  }

  rng.shuffle(edit columns)
  columns
}

type FieldCount = Int where 2 <= it <= 12

// The measurement is a copy of one field, so that field explains it all, even if it's flagged.
test "a field that explains everything leaves no noise" (seed: u32, field_count: FieldCount) {
  var rng = random.new(seed)
  columns = tangled_fields(edit rng, field_count, 1 + rng.below(30))
  for measurements in columns {
    var fit = Fit.new(field_count)
    for t, measured in measurements { _ = fit.add(columns.map(column => column[t]), measured) }

    length = measurements.sum(value => value * value).sqrt()
    expect fit.snapshot().residual_squares.sqrt() <= 1e-7 * length
  }
}
