// The limits that NOTES.md gives, each tried from just inside and just outside.

import conveyor { Fit, PredictionError }
import ./exact { is_close }

const units = [1.0, -1e-60, 1e60]

// After one reading of 1, the error of a prediction at x spreads sqrt(1 + x²) times as wide as the
// noise.
fn error_at(x: F64, unit: F64) -> PredictionError? {
  var fit = Fit.new(1)
  _ = fit.add([unit], 2.0)
  fit.add([x * unit], 3.0 * x)
}

test "a reading is predicted until its error would spread 10^9 times as wide as the noise" {
  x = each(1e3, 1e6, 0.999e9)
  expect error_at(x, each(units)) is some(error) and is_close(error.raw, x)
}

test "beyond that it's unpredicted" { expect error_at(each(1.001e9, 1e12), each(units)) is none }

test "an unpredicted reading still goes into the fit" {
  var fit = Fit.new(1)
  _ = fit.add([1.0], 2.0)
  expect fit.add([2e9], 6e9) is none
  expect fit.snapshot().readings == 2
  expect is_close(fit.snapshot().coefficients[0] else 0.0, 3.0)
}

// The second field is `gap` away from the first, and the sizes of the two add up to 2.
fn nearly_repeated(gap: F64, unit: F64) -> Fit {
  var fit = Fit.new(2)
  _ = fit.add([1.0, unit], 1.0)
  _ = fit.add([0.0, gap * unit], 1.0)
  fit
}

test "a field depends on others if it's within one part in 10^9 of them" {
  snapshot = nearly_repeated(2.0 * 0.999e-9, each(units)).snapshot()
  expect snapshot.rank == 1 and snapshot.coefficients == [none, none]
}

test "any further away, it's determined" {
  snapshot = nearly_repeated(2.0 * 1.001e-9, each(units)).snapshot()
  expect snapshot.rank == 2 and not snapshot.coefficients.has(none)
}

// Field 2 is field 0 plus a small part of field 1, so the sizes of the terms add up to 2.
fn coefficient_for_part(share: F64) -> F64? {
  var fit = Fit.new(3)
  _ = fit.add([1.0, 0.0, 1.0], 1.0)
  _ = fit.add([0.0, 1.0, share], 1.0)
  order = each([0, 1, 2], [0, 2, 1], [1, 2, 0])
  snapshot = fit.subset(order)
  for k, field in order { expect field == 1 or snapshot.coefficients[k] is none }
  snapshot.coefficients[order.find(1) else panic("it's listed")]
}

test "a field is flagged for a part in a dependence down to one in 10^11, wherever it's listed" {
  expect coefficient_for_part(each(1e-3, 1e-9, 1e-10, 2.0 * 1.001e-11)) is none
}

test "a smaller part doesn't count" {
  expect coefficient_for_part(2.0 * 0.999e-11) is some(found) and is_close(found, 1.0)
}

test "predictions take a difference of under one part in 10^13 for rounding" {
  var first = Fit.new(2)
  _ = first.add([1.0, 1.0], 1.0)
  var second = copy first
  expect first.add([0.0, 1.001e-13], 1.0) is none
  expect second.add([0.0, 0.999e-13], 1.0) is not none
}

fn coefficient_of(value: F64) -> F64? {
  var fit = Fit.new(1)
  for _ in 0..4 { _ = fit.add([value], 1.0) }
  fit.snapshot().coefficients[0]
}

test "a field whose values together stay under 1e-100 counts as zero" {
  expect coefficient_of(0.499e-100) is none
  expect coefficient_of(0.501e-100) is some(found) and is_close(found * 0.501e-100, 1.0)
}
