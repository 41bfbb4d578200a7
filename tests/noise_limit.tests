// A limit that's set as a multiple of the noise.

import conveyor { BadLimit, Fit, NoNoise }
import ./exact { is_close }
import ./kept_out { add, expect_fit, fit_of, kept_out, learned, limit, with_snow }
import ./steps { Outcome, Step }

// These give the coefficients 2 and 1, and a noise of 1.
const base_readings = [(-1.0, 0.0), (1.0, 2.0), (-1.0, 2.0), (1.0, 4.0), (0.0, 2.0), (0.0, 2.0)]

test "`Fit` returns the limit that it sets, or says why it can't" {
  var fit = Fit.new(2)
  expect fit.set_limit_from_noise(each(4.0, -1.0)) fails NoNoise {}
  for (x, y) in base_readings { _ = fit.add([1.0, x], y) }

  noise = fit.snapshot().noise() else panic("there are readings to spare")
  expect is_close(noise, 1.0) and fit.set_limit_from_noise(4.0) == 4.0 * noise
  expect fit.set_limit_from_noise(-2.0) fails BadLimit { limit: bad } and bad == -2.0 * noise
  expect not fit.submit([1.0, 0.0], 7.0).is_learned
  expect fit.submit([1.0, 0.0], 6.0).is_learned
}

fn base() -> List<Step> { base_readings.map(((x, y)) => add(x, y)) }

fn times_noise(multiple: F64) -> Step { :noise_limit(multiple) }

// Checks that the conveyor gives the sequential bits and no other results, in a replay and from a
// live sensor that flushes and pauses after each step.
fn play(all: [Step], field_count: Size = 2) -> List<Outcome> {
  _ = kept_out.play(all.flat_map(step => [step] + [Step.flush, :pause]), field_count)
  kept_out.play(all, field_count)
}

// Returns the outcomes of the steps that follow the base.
fn after_base(more: List<Step>) -> List<Outcome> { copy play(base() + more)[6..] }

fn limit_of(outcome: Outcome) -> F64 {
  :limit(told) = outcome else panic("{outcome} isn't a limit")
  told
}

fn noise_of(outcome: Outcome) -> F64 { fit_of(outcome).noise() else panic("it has no noise") }

test "the limit is a multiple of the noise, and stays until it's asked for again" {
  first: List<Step> = [times_noise(4.0), add(0.0, 7.0), add(0.0, 6.0), :snapshot]
  found = after_base(first + [add(0.0, 8.0), times_noise(4.0), add(0.0, 8.0), Step.snapshot])
  expect is_close(limit_of(found[0]), 4.0)
  expect kept_out(found[1]).scaled.to_fixed(3) == "4.629"
  expect learned(found[2]).scaled.to_fixed(3) == "3.703"
  expect_fit(found[3], 7, [18.0 / 7.0, 1.0])
  expect noise_of(found[3]).to_fixed(3) == "1.882"

  expect kept_out(found[4]).scaled.to_fixed(3) == "5.078"
  expect limit_of(found[5]).to_fixed(3) == "7.529"
  expect learned(found[6]).scaled.to_fixed(3) == "5.078"
  expect_fit(found[7], 8, [3.25, 1.0])
}

test "it goes by all the fields and not the last subset, replaces a limit and can be lifted" {
  found = after_base([
    limit(10.0),
    :subset([0]),
    times_noise(2.5),
    add(0.0, -1.0),
    limit(none),
    add(0.0, -1.0),
  ])
  expect noise_of(found[1]).to_fixed(3) == "1.265"
  expect is_close(limit_of(found[2]), 2.5)
  expect kept_out(found[3]).scaled.to_fixed(3) == "-2.777"
  expect learned(found[5]).scaled.to_fixed(3) == "-2.777"
}

test "a multiple that gives no valid limit leaves the old one standing" {
  asks = [0.0, -1.0, F64.nan(), F64.infinity(), 1e101].map(times_noise)
  found = after_base([limit(1.0)] + asks + [add(0.0, 4.0), add(0.0, 3.0)])
  expect found[1..6] == List.filled(5, Outcome.bad_limit)
  expect kept_out(found[6]).scaled.to_fixed(3) == "1.852"
  expect learned(found[7]).scaled.to_fixed(3) == "0.926"
}

test "it's refused until there's any noise" {
  ask = [times_noise(4.0)]
  found = play(ask + base()[..2] + ask + base()[2..] + [add(0.0, 9999.0), Step.snapshot])
  expect found[0] == :no_noise and found[3] == :no_noise
  expect found[4..9].all(outcome => outcome is :verdict(verdict) and verdict.is_learned)
  expect fit_of(found[9]).readings == 7
}

test "a noise of zero gives no valid limit" {
  zeros = [-1.0, 1.0, 0.0].map(x => add(x, 0.0))
  found = play(zeros + [Step.snapshot, times_noise(4.0), add(0.0, 5.0)])
  expect noise_of(found[3]) == 0.0 and found[4] == :bad_limit
  expect is_close(learned(found[5]).raw, 5.0)
}

test "a flagged coefficient doesn't stand in the way" {
  all = base() + [times_noise(4.0), add(0.0, 7.0), Step.snapshot]
  found = play(all.map(step => with_snow(step)), 3)
  expect is_close(limit_of(found[6]), 4.0)
  expect kept_out(found[7]).scaled.to_fixed(3) == "4.629"
  expect fit_of(found[8]).coefficients[2] is none
}

test "it's the product that has to be valid, and not the multiple" {
  quiet = base_readings.map(((x, y)) => add(x, y / 100.0))
  found = play(quiet + [times_noise(1e101), times_noise(5e-324)])
  expect is_close(limit_of(found[6]), 1e99) and found[7] == :bad_limit
}
