// Readings that are only judged, or are set aside by a limit.

import conveyor { BadLimit, Conveyor, Fit, Intake, Plan, Verdict }
import sim
import tasks
import ./support/awkward
import ./support/exact { is_close }
import ./support/heard { Heard, Transcript, listen, tell }
import ./support/logs { add, base, judge, limit, with_snow }
import ./support/outcomes {
  Outcome, expect_fit, expect_same, fit_of, kept_out, learned, unpredicted,
}
import ./support/slow_model { by_copying, expect_model }
import ./support/steps { Step, on_many_plans, threads }

// These are exactly on a line, whose coefficients are 2 and 1.
const line_readings = [(-1.0, 1.0), (1.0, 3.0), (-1.0, 1.0), (1.0, 3.0)]

fn line() -> List<Step> { line_readings.map(((x, y)) => add(x, y)) }

// Returns the outcomes of the steps that follow the line.
fn after_line(more: List<Step>) -> List<Outcome> { copy on_many_plans(line() + more)[4..] }

test "a line is learned, with a limit or without" {
  found = on_many_plans([limit(each(none, some(1.0)))] + line() + [Step.snapshot])
  expect found[1..3] == [unpredicted(true), unpredicted(true)]
  expect is_close(learned(found[3]).raw, 0.0) and is_close(learned(found[4]).raw, 0.0)
  expect_fit(found[5], 4, [2.0, 1.0])
}

test "a judged reading gets a usual one's errors, and isn't learned" {
  found = after_line([judge(2.0, 7.0), judge(2.0, 7.0), :snapshot, add(2.0, 7.0), :snapshot])
  error = kept_out(found[0])
  expect is_close(error.raw, 3.0) and is_close(error.scaled, 2.0)
  expect found[1].bits() == found[0].bits()
  expect_fit(found[2], 4, [2.0, 1.0])
  expect is_close(fit_of(found[2]).residual_squares, 0.0)
  expect awkward.error_bits(learned(found[3])) == awkward.error_bits(error)
  expect_fit(found[4], 5, [7.0 / 3.0, 5.0 / 3.0])
  expect is_close(fit_of(found[4]).residual_squares, 4.0)
}

test "readings beyond the limit in either direction are set aside, and leave no trace" {
  strange = [add(2.0, 9999.0), add(-999.0, 3.0), add(2.0, 1.0)]
  ending: List<Step> = [add(2.0, 5.2), :snapshot, :subset([0])]
  found = on_many_plans([limit(1.0)] + line() + strange + ending)
  errors = found[5..8].map(kept_out) + [learned(found[8])]
  for i, raw in [9995.0, 1000.0, -3.0, 1.2] { expect is_close(errors[i].raw, raw) }
  expect errors.map(error => error.scaled.to_fixed(3)) == ["6663.333", "2.002", "-2.000", "0.800"]
  expect_fit(found[9], 5, [32.0 / 15.0, 19.0 / 15.0])
  expect is_close(fit_of(found[9]).residual_squares, 0.64)
  expect_fit(found[10], 5, [2.64])
  expect_same(found[8..], after_line(ending))
}

test "a subset of no fields leaves all of the learned measurements unexplained, and no others" {
  found = on_many_plans(base() + [limit(1.0), add(0.0, 9999.0), Step.subset([])])
  expect kept_out(found[7]).scaled > 1.0

  fit = fit_of(found[8])
  expect fit.readings == 6 and fit.rank == 0 and fit.coefficients.is_empty()
  expect fit.residual_squares.to_fixed(3) == "32.000" and fit.noise()?.to_fixed(3) == "2.309"
}

test "an error is against all that was learned before it, right up to the last" {
  found = after_line([limit(1.0), add(2.0, 5.8), add(2.0, 5.2), add(2.0, 5.8), :snapshot])
  expect is_close(kept_out(found[1]).scaled, 1.2)
  expect is_close(learned(found[2]).scaled, 0.8)
  expect learned(found[3]).scaled.to_fixed(4) == "0.9087"
  expect_fit(found[4], 6, [31.0 / 14.0, 10.0 / 7.0])
}

test "a limit is exact, holds from the next reading, and outlasts those that are refused" {
  scaled = kept_out(after_line([judge(2.0, 7.0)])[0]).scaled
  just_under = F64.from_bits(scaled.bits() - 1)
  limits = [just_under, 0.0, -1.0, F64.nan(), F64.infinity()].map(most => limit(most))
  found = after_line(
    limits
      + [add(2.0, 7.0), judge(2.0, 4.0), limit(scaled), add(2.0, 7.0)]
      + [limit(none), add(2.0, 9999.0), Step.snapshot]
  )

  expect found[..5] == [Outcome.nothing, :bad_limit, :bad_limit, :bad_limit, :bad_limit]
  expect kept_out(found[5]).scaled == scaled
  expect is_close(kept_out(found[6]).raw, 0.0)
  expect learned(found[8]).scaled == scaled
  expect learned(found[10]).raw > 9000.0
  expect fit_of(found[11]).readings == 6
}

test "the smallest number and 1e100 are limits, and the next numbers out aren't" {
  found =
    on_many_plans([5e-324, 1e100, -0.0, F64.from_bits((1e100).bits() + 1)].map(most => limit(most)))
  expect found == [Outcome.nothing, :nothing, :bad_limit, :bad_limit]
}

test "an unpredicted reading is learned whatever the limit, unless it's only judged" {
  more: List<Step> = [
    limit(1.0),
    with_snow(judge(0.0, 9.0), 1e90),
    :snapshot,
    with_snow(add(0.0, 8.0), 2.0),
    :snapshot,
  ]
  found = on_many_plans(line().map(step => with_snow(step)) + more, 3)
  expect found[5] == unpredicted(false)
  expect_fit(found[6], 4, [2.0, 1.0])
  expect fit_of(found[6]).coefficients[2] is none
  expect found[7] == unpredicted(true)
  expect_fit(found[8], 5, [2.0, 1.0, 3.0])
}

test "`add` keeps to the limit too" {
  var fit = Fit.new(2)
  fit.set_limit(1.0)
  expect fit.set_limit(-1.0) fails BadLimit { .. }
  for (x, y) in line_readings { _ = fit.add([1.0, x], y) }
  expect fit.add([1.0, 2.0], 9999.0) is some(error) and is_close(error.raw, 9995.0)
  expect fit.snapshot().readings == 4
}

type FieldCount = Int where 1 <= it <= 20

test "any steps give the slow model's bits" (seed: u32, field_count: FieldCount) {
  all = logs.draw(seed, field_count, 120)
  expect_same(steps.sequentially(field_count, all), by_copying(field_count, all))
}

test "the other answers are as if what's kept out had never been submitted" (
  seed: u32,
  field_count: FieldCount,
) {
  all = logs.draw(seed, field_count, 120)
  var others = List<Step>(), expected = List<Outcome>()
  for i, outcome in steps.sequentially(field_count, all) {
    if outcome is :verdict(Verdict { is_learned: true, .. }) | :snapshot(_) {
      others.push(all[i])
      expected.push(outcome)
    }
  }

  expect_same(steps.sequentially(field_count, others), expected)
}

type Stages = Int where 1 <= it <= 6
type BatchSize = Int where 1 <= it <= 200

test "every plan gives the slow model's bits" (
  seed: u32,
  field_count: FieldCount,
  max_stages: Stages,
  batch_size: BatchSize,
  is_slow: Bool,
) {
  lag = if is_slow { some(1s) } else { none }
  expect_model(Plan { field_count, max_stages, batch_size }, logs.draw(seed, field_count, 300), lag)
}

test "the order in which the threads run makes no difference to what's kept out" {
  strange: List<Step> = [limit(1.0), judge(2.0, 7.0), :flush, add(2.0, 5.8), add(2.0, 5.2), :flush]
  all = (line() + [Step.snapshot] + strange + [add(2.0, 5.8), Step.snapshot]).map(
    step => with_snow(step)
  )
  plan = Plan { field_count: 3, max_stages: each(2, 3), batch_size: each(1, 3) }
  simulate(only: [], () => expect_model(plan, all))
}

data Unplugged {}

fn pause_and_unplug(edit intake: Intake) {
  intake.set_limit(1.0)
  tell(edit intake, line() + [add(2.0, 9999.0), judge(2.0, 7.0), Step.flush])
  _ = tasks.sleep(1h)
  expect Heard.answers().size == 6
  expect intake.judge(99, [1.0, F64.nan()], 7.0) == :refused(:missing_field)
  expect intake.add(6, [1.0, 2.0], 1.0) == :accepted
  expect intake.add(7, [1.0, 2.0], 5.2) == :accepted
  fail Unplugged {}
}

test "what's kept out is answered after a flush, and when the feed fails"
    with Heard = Transcript {} {
  usual = Plan { field_count: 2, max_stages: each(1, 2) }
  with Conveyor = conveyor.new(Plan { ..usual, batch_size: each(1, 3, usual.batch_size) }) {
    sim.set_max_delay(1ms)
    expect simulate(
      only: [],
      () => conveyor.run(threads, pause_and_unplug, listen),
    ) fails Unplugged {}
  }

  expect Heard.answers().size == 8
  for i, is_learned in [true, true, true, true, false, false, false, true] {
    expect Heard.answers()[i] is :reading(id, verdict)
      and id == i
      and verdict.is_learned == is_learned
  }
}

test "`next` gives an event for a reading that's kept out, and can be mixed with `next_answer`" {
  _ = with Conveyor = conveyor.new(Plan { field_count: 2, max_stages: 2 }) {
    conveyor.run(
      threads,
      (edit intake) => for id, step in line() + [limit(1.0), add(2.0, 9999.0), add(2.0, 1.0)] {
        _ = steps.submit(edit intake, id, step)
      },
      (edit results) => {
        for _ in 0..4 { _ = results.next() }
        expect results.next() is some(:predicted(5, error)) and is_close(error.raw, 9995.0)
        expect results.next_answer() is some(:reading(6, verdict)) and not verdict.is_learned
      },
    )
  }
}
