import random
import ../tests/support/awkward
import ../tests/support/exact { Samples }
import ../tests/support/plain

// The matrix as whole columns, ending with the measurements.
fn Fit.matrix(self) -> List<List<F64>> {
  List.filled_by(@rows.size + 1, column => List.filled_by(@rows.size, i => {
    if column < i {
      0.0
    } else if column == i {
      @rows[i].pivot
    } else {
      @rows[i].entries[column - i - 1]
    }
  }))
}

// Compares a snapshot, and two subsets of which one is out of order, with the plain solver's.
fn expect_plain_bits(fit: Fit, seed: u32) {
  var rng = random.new(seed)
  all = List.filled_by(fit.rows.size, field => field)
  in_order = all.filter(_ => rng.chance(0.7))
  var shuffled = copy in_order
  rng.shuffle(edit shuffled)
  for fields in [all, in_order, shuffled] {
    expected = plain.solve(fit.matrix(), fields, fit.readings, fit.residual_squares)
    expect awkward.snapshot_bits(fit.subset(fields)) == awkward.snapshot_bits(expected)
  }
}

type FieldCount = Int where 1 <= it <= 30

test "snapshots have the plain solver's bits" (seed: u32, field_count: FieldCount, count: u8) {
  var fit = Fit.new(field_count)
  for one in awkward.readings(seed, field_count, count % 80) {
    _ = fit.add(one.fields, one.measured)
  }

  expect_plain_bits(fit, seed)
}

test "so do those whose fields are on the edge of depending on each other" (seed: u32) {
  var rng = random.new(seed), fit = Fit.new(8)

  // Each field is a multiple of an earlier one, or a difference of two, give or take its wobble.
  wobbles = List.filled_by(8, _ => (10.0).pow(-11.0 * rng.float().sqrt()))
  sources = List.filled_by(8, k => (rng.below(k + 1), rng.below(k + 1)))
  for _ in 0..20 {
    var fields: List<F64> = [rng.normal()]
    for k in 0..7 {
      (a, b) = sources[k]
      base = if a == b { 3.0 * fields[a] } else { (fields[a] - fields[b]) / wobbles[max(a, b) - 1] }
      fields.push(base + wobbles[k] * rng.normal())
    }

    _ = fit.add(fields, rng.normal())
  }

  expect_plain_bits(fit, seed)
}

// Makes a fit look as if it had had that many readings, and each had rounded every column the same
// way, by about half of its last digit.
fn Fit.wear(edit self, readings: Int, seed: u32) {
  var rng = random.new(seed)
  for column, entries in @matrix()[..@rows.size] {
    length = entries.sum(entry => entry * entry).sqrt()
    drift = 0.5e-16 * F64(readings) * length / F64(column + 1).sqrt()
    @rows[column].pivot += drift
    for i in 0..column {
      @rows[i].entries[column - i - 1] += if rng.chance(0.5) { drift } else { -drift }
    }
  }

  @readings = readings
}

test "the rounding of a long run never hides a dependence" (samples: Samples, seed: u32) {
  var fit = Fit.new(4)
  for sample in samples { _ = fit.add(sample.floats(), F64(sample.measured)) }
  fit.wear((10).pow(each(6, 8, 9, 11)), seed)

  snapshot = fit.snapshot()
  expect snapshot.rank == exact.rank(samples, [0, 1, 2, 3])
  for field, found in snapshot.coefficients {
    expect found is none or exact.coefficient(samples, [0, 1, 2, 3], field) is not none
  }
}

test "past ten million readings, the tolerance for a dependence grows in step with them" {
  (readings, tolerance) = each((10_000_000, 1e-9), (1_000_000_000, 1e-7))
  (fraction, rank) = each((0.999, 1), (1.001, 2))
  var fit = Fit.new(2)
  _ = fit.add([1.0, 1.0], 1.0)
  _ = fit.add([0.0, 2.0 * fraction * tolerance], 1.0)
  fit.readings = readings
  expect fit.snapshot().rank == rank
}
