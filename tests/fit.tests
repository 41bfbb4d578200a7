import conveyor { Fit }
import random
import ./support/awkward
import ./support/exact { Samples, is_close }

test "a reading is predicted from the ones before it" {
  var fit = Fit.new(2)
  expect fit.add([1.0, 0.0], 5.0) is none
  expect fit.add([1.0, 1.0], 7.0) is none

  // The line through those two predicts 9.
  error = fit.add([1.0, 2.0], 10.0) else panic("two points make a line")
  expect is_close(error.raw, 1.0)
  expect is_close(error.scaled, 1.0 / (6.0).sqrt())
}

test "prediction errors agree with exact arithmetic" (samples: Samples) {
  var fit = Fit.new(4), residual_squares = 0.0
  for i, sample in samples {
    error = fit.add(sample.floats(), F64(sample.measured))
    expected = exact.last_error(samples[..i + 1])
    expect (error is none) == (expected is none)

    if error is some(found) and expected is some(raw) {
      expect is_close(found.raw, raw)
      expect found.raw * found.scaled >= 0.0
      residual_squares += found.scaled * found.scaled
    }

    expect is_close(residual_squares, exact.residual_squares(samples[..i + 1], [0, 1, 2, 3]))
  }
}

test "a refused reading changes nothing" {
  var fit = Fit.new(2), untouched = Fit.new(2)
  for x in [1.0, 2.0, 4.0] {
    expect fit.add([1.0, F64.nan()], 3.0) fails :missing_field
    expect fit.add([1.0, 2.0], F64.nan()) fails :missing_field
    expect fit.add([1.0], 3.0) fails :missing_field
    expect fit.add([], 3.0) fails :missing_field
    expect fit.add([1.0, 2.0, 3.0], 3.0) fails :extra_field
    expect fit.add([1.0, -1e101], 3.0) fails :too_large
    expect fit.add([1.0, 2.0], F64.infinity()) fails :too_large
    expect fit.add([1.0, x], x * x) == untouched.add([1.0, x], x * x)
  }
}

test "a field that repeats another doesn't disturb the predictions" {
  var twice = Fit.new(3), once = Fit.new(2)
  for i in 0..200 {
    celsius = 10.0 * F64(i).sin()
    measured = F64(i % 7)
    repeated = twice.add([1.0, celsius, 32.0 + 1.8 * celsius], measured)
    plain = once.add([1.0, celsius], measured)
    expect (repeated is none) == (plain is none)
    expect is_close(repeated?.raw else 0.0, plain?.raw else 0.0)
  }
}

test "a quiet spell doesn't make a sum of two fields look like a new one" {
  var fit = Fit.new(3)
  _ = fit.add([1.0, 0.0, 1.0], 2.0)
  _ = fit.add([0.0, 1.0, 1.0], 3.0)
  for _ in 0..14 { _ = fit.add([1.0, 0.0, 1.0], 2.0) }
  for _ in 0..100_000 { _ = fit.add([0.0, 0.0, 0.0], 0.0) }
  expect fit.add([1.0, 0.0, 1.0], 2.0) is some(error) and is_close(error.raw, 0.0)
}

type FieldCount = Int where 1 <= it <= 12

// Rounding that goes the same way at each such reading would pile up without limit in a long run.
test "readings whose fields are zero, or too faint to matter, move no coefficient or prediction" (
  seed: u32,
  field_count: FieldCount,
) {
  var rng = random.new(seed), disturbed = Fit.new(field_count), untouched = Fit.new(field_count)
  faint = each(0.0, 1e-40)
  for i in 0..field_count + 10 {
    fields = List.filled_by(field_count, _ => rng.normal())
    measured = rng.normal()
    expect disturbed.add(fields, measured) == untouched.add(fields, measured)
    if i < field_count { continue }

    _ = disturbed.add(List.filled_by(field_count, _ => faint * rng.normal()), rng.normal())
    expect disturbed.snapshot().coefficients == untouched.snapshot().coefficients
  }
}

test "a judged reading gets the bits that learning it gives" (seed: u32, field_count: FieldCount) {
  var fit = Fit.new(field_count)
  for one in awkward.readings(seed, field_count, 60) {
    verdict = fit.judge(one.fields, one.measured)
    learned = fit.add(one.fields, one.measured)
    expect awkward.error_bits(verdict.error) == awkward.error_bits(learned)
    expect not verdict.is_learned
  }
}

test "a judged reading is refused for the same reasons as any other" {
  fit = Fit.new(2)
  expect fit.judge([1.0, F64.nan()], 3.0) fails :missing_field
  expect fit.judge([1.0, 2.0], F64.nan()) fails :missing_field
  expect fit.judge([1.0], 3.0) fails :missing_field
  expect fit.judge([1.0, 2.0, 3.0], 3.0) fails :extra_field
  expect fit.judge([1.0, -1e101], 3.0) fails :too_large
}
