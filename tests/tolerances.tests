// The tolerances that README.md and NOTES.md give, each tried from just inside and just outside.

import conveyor { Fit, PredictionError, Snapshot }
import random
import ./support/exact { is_close }

const units = [1.0, -1e-60, 1e60]

// After one reading of 1, the error of a prediction at x spreads sqrt(1 + x²) times as wide as the
// noise. The measurements are in the field's unit, and so is what this returns.
fn raw_error_at(x: F64, unit: F64) -> F64? {
  var fit = Fit.new(1)
  _ = fit.add([unit], 2.0 * unit)
  fit.add([x * unit], 3.0 * x * unit).map(error => error.raw / unit)
}

// These leave room for a field that's 10^150 times as large.
const small_units = [1e-55, -1e-90]

test "a reading is predicted until its error would spread 10^150 times as wide as the noise" {
  for x in [1e3, 1e6, 0.999e9, 1.001e9, 1e12] {
    for unit in units {
      expect raw_error_at(x, unit) is some(raw) and is_close(raw, x)
    }
  }

  expect raw_error_at(0.999e150, each(small_units)) is some(raw) and is_close(raw, 0.999e150)
}

test "beyond that it's unpredicted" {
  expect raw_error_at(each(1.001e150, 1e153), each(small_units)) is none
}

test "an unpredicted reading still goes into the fit" {
  var fit = Fit.new(1)
  _ = fit.add([1e-60], 2e-60)
  expect fit.add([2e90], 6e90) is none
  expect fit.snapshot().readings == 2
  expect is_close(fit.snapshot().coefficients[0] else 0.0, 3.0)
}

test "the largest measurement has a finite error at the widest spread" {
  var fit = Fit.new(1)
  _ = fit.add([1e-60], 1e100)
  expect fit.add([0.999e90], -1e100) is some(error) and is_close(error.raw, -0.999e250)
}

// The second field is `gap` away from the first, and the sizes of the two add up to 2.
fn nearly_repeated(gap: F64, unit: F64) -> Fit {
  var fit = Fit.new(2)
  _ = fit.add([1.0, unit], 1.0)
  _ = fit.add([0.0, gap * unit], 1.0)
  fit
}

test "a field depends on others if it's within one part in 10^9 of them" {
  snapshot = nearly_repeated(2.0 * 0.999e-9, each(units)).snapshot()
  expect snapshot.rank == 1 and snapshot.coefficients == [none, none]
}

test "any further away, it's determined" {
  snapshot = nearly_repeated(2.0 * 1.001e-9, each(units)).snapshot()
  expect snapshot.rank == 2 and not snapshot.coefficients.has(none)
}

// Field 2 is field 0 plus a small part of field 1, so the sizes of the terms add up to 2.
fn coefficient_for_part(share: F64) -> F64? {
  var fit = Fit.new(3)
  _ = fit.add([1.0, 0.0, 1.0], 1.0)
  _ = fit.add([0.0, 1.0, share], 1.0)
  order = each([0, 1, 2], [0, 2, 1], [1, 2, 0])
  snapshot = fit.subset(order)
  for k, field in order { expect field == 1 or snapshot.coefficients[k] is none }
  snapshot.coefficients[order.find(1) else panic("it's listed")]
}

test "a field is flagged for a part in a dependence down to one in 10^11, wherever it's listed" {
  expect coefficient_for_part(each(1e-3, 1e-9, 1e-10, 2.0 * 1.001e-11)) is none
}

test "a smaller part doesn't count" {
  expect coefficient_for_part(2.0 * 0.999e-11) is some(found) and is_close(found, 1.0)
}

// The fields are a start, an end and a duration, in milliseconds.
fn crossings(epoch: F64) -> Snapshot {
  var fit = Fit.new(3)
  for i, duration in [3.0, 12.0, 7.0, 9.0, 5.0] {
    start = epoch + 600_000.0 * F64(i + 1)
    _ = fit.add([start, start + duration, duration], 2.0)
  }

  fit.snapshot()
}

test "a short duration is flagged beside times that count from the start of the log" {
  expect crossings(0.0).rank == 2 and crossings(0.0).coefficients == [none, none, none]
}

test "beside Unix milliseconds it gets a number" {
  expect crossings(1.8e12).rank == 2 and crossings(1.8e12).coefficients is [none, none, some(_)]
}

// The fields are 1, a clock's seconds and the days of the log. The last reading's clock has jumped
// by an hour.
fn error_after_jump(epoch: F64) -> PredictionError? {
  var rng = random.new(1), fit = Fit.new(3), error: PredictionError? = none
  for i in 0..=3000 {
    seconds = 600.0 * F64(i)
    jump = if i == 3000 { 3600.0 } else { 0.0 }
    error = fit.add([1.0, epoch + seconds + jump, seconds / 86_400.0], 2.0 + 0.01 * rng.normal())
  }

  error
}

test "a reading that breaks a dependence is unpredicted, wherever times count from" {
  expect error_after_jump(each(0.0, 1.8e9)) is none
}

test "predictions take a difference of under one part in 10^13 for rounding" {
  var first = Fit.new(2)
  _ = first.add([1.0, 1.0], 1.0)
  var second = copy first
  expect first.add([0.0, 1.001e-13], 1.0) is none
  expect second.add([0.0, 0.999e-13], 1.0) is not none
}

fn coefficient_of(value: F64) -> F64? {
  var fit = Fit.new(1)
  for _ in 0..4 { _ = fit.add([value], 1.0) }
  fit.snapshot().coefficients[0]
}

test "a field whose values together stay under 1e-100 counts as zero" {
  expect coefficient_of(0.499e-100) is none
  expect coefficient_of(0.501e-100) is some(found) and is_close(found * 0.501e-100, 1.0)
}

// The third field is the difference of the first two, but for a `gap` in the last reading. Its size
// is 1, and those of its terms add up to twice `large`.
fn is_gap_rounding(large: F64, gap: F64) -> Bool {
  var fit = Fit.new(3)
  _ = fit.add([large, large, 0.0], 1.0)
  _ = fit.add([1.0, 0.0, 1.0], 1.0)
  fit.add([0.0, 0.0, gap], 1.0) is not none
}

test "that's one part in 10^13 of all the terms, up to one in 10^8 of the field itself" {
  (large, edge) = each((1e3, 2e-10), (1e4, 2e-9), (1e6, 1e-8))
  expect is_gap_rounding(large, 0.999 * edge) and not is_gap_rounding(large, 1.001 * edge)
}

test "a stuck field's first change is missed beside a wild value in an earlier field" {
  var fit = Fit.new(3)
  for x in [1.0, 2.0, 4.0] { _ = fit.add([1.0, x, 2.5], x) }
  expect fit.judge([1.0, 3.0, 2.6], 0.0).error is none
  expect fit.judge([1.0, 9.96921e36, 2.6], 0.0).error is not none
}
