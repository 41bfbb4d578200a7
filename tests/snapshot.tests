import conveyor { Fit, Snapshot }
import random
import ./support/exact { Sample, Samples, is_close }

type Field = Int where 0 <= it < 4

fn fit_of(samples: [Sample]) -> Fit {
  var fit = Fit.new(4)
  for sample in samples { _ = fit.add(sample.floats(), F64(sample.measured)) }
  fit
}

fn expect_exact(snapshot: Snapshot, samples: [Sample], fields: [Int]) {
  expect snapshot.fields == fields and snapshot.coefficients.size == fields.size
  expect snapshot.readings == samples.size
  expect snapshot.rank == exact.rank(samples, fields)
  expect is_close(snapshot.residual_squares, exact.residual_squares(samples, fields))

  for k, field in fields {
    expected = exact.coefficient(samples, fields, field)
    expect (snapshot.coefficients[k] is none) == (expected is none)
    expect is_close(snapshot.coefficients[k] else 0.0, expected else 0.0)
  }
}

fn flagged(snapshot: Snapshot) -> List<Bool> { snapshot.coefficients.map(found => found is none) }

test "a snapshot agrees with exact arithmetic" (samples: Samples) {
  expect_exact(fit_of(samples).snapshot(), samples, [0, 1, 2, 3])
}

test "a subset, in any order, agrees with exact arithmetic" (
  samples: Samples,
  wanted: List<Field>,
) {
  var fields = List<Int>()
  for field in wanted { fields.push_unique(field) }
  expect_exact(fit_of(samples).subset(fields), samples, fields)
}

test "a subset names each field at most once, and only those that exist" {
  expect Fit.new(3).subset([0, 3]) fails :unknown_field(3)
  expect Fit.new(3).subset([-1]) fails :unknown_field(-1)
  expect Fit.new(3).subset([1, 2, 1]) fails :repeated_field(1)
}

test "the noise is estimated once there's a reading to spare" {
  var fit = Fit.new(1)
  _ = fit.add([1.0], 4.0)
  expect fit.snapshot().noise() is none
  _ = fit.add([1.0], 6.0)
  expect is_close(fit.snapshot().noise() else 0.0, (2.0).sqrt())
}

test "fields that depend on each other are all flagged, whatever their units" (seed: u32) {
  var rng = random.new(seed), fit = Fit.new(5)
  units = List.filled_by(5, _ => (10.0).powi(rng.between(-90, 90)))
  for _ in 0..50 {
    (a, b, c) = (rng.normal(), rng.normal(), rng.normal())
    values = [a, c, b, 0.3 * a - 7.0 * b, 1.0]
    _ = fit.add(List.filled_by(5, k => values[k] * units[k]), 2.0 * c + a + 5.0)
  }

  snapshot = fit.snapshot()
  expect flagged(snapshot) == [true, false, true, true, false]
  expect is_close((snapshot.coefficients[1] else 0.0) * units[1], 2.0)
  expect is_close((snapshot.coefficients[4] else 0.0) * units[4], 5.0)
  expect not flagged(fit.subset([0, 1, 2, 4])).has(true)
}

test "a field that's the difference of two large ones is flagged with them" {
  // Below about 13 seconds, the two times are within one part in 10^9 of each other as well.
  (shortest, longest) = each((1, 60), (3, 12))
  var rng = random.new(1), fit = Fit.new(4)
  for i in 0..500 {
    start = 1.8e9 + 600.0 * F64(i)
    duration = F64(rng.between(shortest, longest))
    _ = fit.add([start, start + duration, duration, rng.normal()], rng.normal())
  }

  expect flagged(fit.snapshot()) == [true, true, true, false]
}

// Twenty seconds of a train running on, with Unix times. The load rises with the time and the wind,
// and the measurement follows the load alone.
fn train_arriving() -> Fit {
  var rng = random.new(1), fit = Fit.new(4)
  for i in 0..2000 {
    seconds = F64(i) / 100.0
    wind = rng.normal()
    load = seconds + 2.0 * wind + 0.5 * rng.normal()
    _ = fit.add([1.0, 1.8e9 + seconds, load, wind], 0.5 * load + 0.01 * rng.normal())
  }

  fit
}

test "a field isn't given the effect of one that's flagged" {
  expect (train_arriving().snapshot().coefficients[3] else 0.0).abs() < 0.01
}

test "what a flagged field explains isn't counted as noise" {
  expect train_arriving().snapshot().noise() is some(noise) and 0.009 < noise < 0.011
}

test "a slow drift is found from Unix times, which barely differ" {
  var fit = Fit.new(2)
  for minute in 0..60 {
    _ = fit.add([1.0, 1.8e9 + 60.0 * F64(minute)], 0.006 * F64(minute))
  }

  expect ((fit.snapshot().coefficients[1] else 0.0) / 1e-4 - 1.0).abs() < 1e-7
}

test "fields that barely differ aren't flagged because of an unrelated repeat" (seed: u32) {
  var rng = random.new(seed), fit = Fit.new(4)
  for second in 0..200 {
    celsius = rng.normal()
    _ = fit.add([1.0, 1.8e9 + F64(second), celsius, 1.8 * celsius], rng.normal())
  }

  expect flagged(fit.snapshot()) == [false, false, true, true]
}

type Extreme = Int where 0 <= it < 10
const extremes = [0.0, -0.0, 1.0, -3.0, 5e-324, 1e-160, 2e-120, -1e-100, 1e100, -1e100]

test "no accepted reading makes an answer infinite or NaN" (readings: List<[Extreme; 4]>) {
  var fit = Fit.new(3)
  for picks in readings {
    numbers = picks.map(pick => extremes[pick])
    if fit.add(numbers[..3], numbers[3]) is some(error) {
      expect error.raw.is_finite() and error.scaled.is_finite()
    }

    for snapshot in [fit.snapshot(), fit.subset([2, 0])] {
      expect snapshot.residual_squares.is_finite()
      expect snapshot.coefficients.all(found => (found else 0.0).is_finite())
    }
  }
}
