// A limit that's set as a multiple of the noise.

import conveyor { BadLimit, Conveyor, Fit, Intake, NoNoise, Plan, Results, Stopped }
import random
import sim
import tasks
import ./support/awkward { Reading }
import ./support/exact { is_close }
import ./support/logs { add, base, base_readings, limit, times_noise, with_snow }
import ./support/outcomes {
  Outcome, expect_fit, expect_same, fit_of, kept_out, learned, limit_of, noise_of,
}
import ./support/slow_model { by_copying, expect_model }
import ./support/steps { Step, on_many_plans, threads }

test "`Fit` returns the limit that it sets, or says why it can't" {
  var fit = Fit.new(2)
  expect fit.set_limit_from_noise(each(4.0, -1.0)) fails NoNoise {}
  for (x, y) in base_readings { _ = fit.add([1.0, x], y) }

  noise = fit.snapshot().noise() else panic("there are readings to spare")
  expect is_close(noise, 1.0) and fit.set_limit_from_noise(4.0) == 4.0 * noise
  expect fit.set_limit_from_noise(-2.0) fails BadLimit { limit: bad } and bad == -2.0 * noise
  expect not fit.submit([1.0, 0.0], 7.0).is_learned
  expect fit.submit([1.0, 0.0], 6.0).is_learned
}

// Checks that the conveyor gives the sequential bits and no other results, in a replay and from a
// live sensor that flushes and pauses after each step.
fn replayed_and_live(all: [Step], field_count: Size = 2) -> List<Outcome> {
  _ = on_many_plans(all.flat_map(step => [step] + [Step.flush, :pause(1h)]), field_count)
  on_many_plans(all, field_count)
}

// Returns the outcomes of the steps that follow the base.
fn after_base(more: List<Step>) -> List<Outcome> { copy replayed_and_live(base() + more)[6..] }

test "the limit is a multiple of the noise, and stays until it's asked for again" {
  first: List<Step> = [times_noise(4.0), add(0.0, 7.0), add(0.0, 6.0), :snapshot]
  found = after_base(first + [add(0.0, 8.0), times_noise(4.0), add(0.0, 8.0), Step.snapshot])
  expect is_close(limit_of(found[0]), 4.0)
  expect kept_out(found[1]).scaled.to_fixed(3) == "4.629"
  expect learned(found[2]).scaled.to_fixed(3) == "3.703"
  expect_fit(found[3], 7, [18.0 / 7.0, 1.0])
  expect noise_of(found[3]).to_fixed(3) == "1.882"

  expect kept_out(found[4]).scaled.to_fixed(3) == "5.078"
  expect limit_of(found[5]).to_fixed(3) == "7.529"
  expect learned(found[6]).scaled.to_fixed(3) == "5.078"
  expect_fit(found[7], 8, [3.25, 1.0])
}

test "it goes by all the fields and not the last subset, replaces a limit and can be lifted" {
  found = after_base([
    limit(10.0),
    :subset([0]),
    times_noise(2.5),
    add(0.0, -1.0),
    limit(none),
    add(0.0, -1.0),
  ])
  expect noise_of(found[1]).to_fixed(3) == "1.265"
  expect is_close(limit_of(found[2]), 2.5)
  expect kept_out(found[3]).scaled.to_fixed(3) == "-2.777"
  expect learned(found[5]).scaled.to_fixed(3) == "-2.777"
}

test "a multiple that gives no valid limit leaves the old one standing" {
  asks = [0.0, -1.0, F64.nan(), F64.infinity(), 1e101].map(times_noise)
  found = after_base([limit(1.0)] + asks + [add(0.0, 4.0), add(0.0, 3.0)])
  expect found[1..6] == List.filled(5, Outcome.bad_limit)
  expect kept_out(found[6]).scaled.to_fixed(3) == "1.852"
  expect learned(found[7]).scaled.to_fixed(3) == "0.926"
}

test "it's refused until there's any noise" {
  ask = [times_noise(4.0)]
  found =
    replayed_and_live(ask + base()[..2] + ask + base()[2..] + [add(0.0, 9999.0), Step.snapshot])
  expect found[0] == :no_noise and found[3] == :no_noise
  expect found[4..9].all(outcome => outcome is :verdict(verdict) and verdict.is_learned)
  expect fit_of(found[9]).readings == 7
}

test "a noise of zero gives no valid limit" {
  zeros = [-1.0, 1.0, 0.0].map(x => add(x, 0.0))
  found = replayed_and_live(zeros + [Step.snapshot, times_noise(4.0), add(0.0, 5.0)])
  expect noise_of(found[3]) == 0.0 and found[4] == :bad_limit
  expect is_close(learned(found[5]).raw, 5.0)
}

test "a flagged coefficient doesn't stand in the way" {
  all = base() + [times_noise(4.0), add(0.0, 7.0), Step.snapshot]
  found = replayed_and_live(all.map(step => with_snow(step)), 3)
  expect is_close(limit_of(found[6]), 4.0)
  expect kept_out(found[7]).scaled.to_fixed(3) == "4.629"
  expect fit_of(found[8]).coefficients[2] is none
}

test "it's the product that has to be valid, and not the multiple" {
  quiet = base_readings.map(((x, y)) => add(x, y / 100.0))
  found = replayed_and_live(quiet + [times_noise(1e101), times_noise(5e-324)])
  expect is_close(limit_of(found[6]), 1e99) and found[7] == :bad_limit
}

type FieldCount = Int where 1 <= it <= 12
type Stages = Int where 1 <= it <= 6
type BatchSize = Int where 1 <= it <= 200

// Steps of every other kind, with good and bad multiples among them.
fn draw(seed: u32, field_count: Size) -> List<Step> {
  var rng = random.new(~seed), all = List<Step>()
  period = 3 << rng.below(6)
  multiples = [0.5, 2.0, 4.0, 1e101, 0.0, -1.0, F64.nan()]
  for step in logs.draw(seed, field_count, 150) {
    while rng.below(period) == 0 { all.push(times_noise(multiples[rng.below(multiples.size)])) }
    all.push(step)
  }

  all
}

test "the run goes on as if each limit had been typed in, and the refused calls never made" (
  seed: u32,
  field_count: FieldCount,
  max_stages: Stages,
  batch_size: BatchSize,
  is_slow: Bool,
) {
  plan = Plan { field_count, max_stages, batch_size }
  all = draw(seed, field_count)
  found = steps.on_conveyor(plan, all, if is_slow { some(1s) } else { none })
  expect_same(found, by_copying(field_count, all))
  expect_same(found, steps.sequentially(field_count, all))

  var typed = List<Step>(), expected = List<Outcome>()
  for i, step in all {
    if step is not :noise_limit(_) {
      typed.push(step)
      expected.push(found[i])
    } else if found[i] is :limit(told) {
      typed.push(limit(told))
      expected.push(:nothing)
    }
  }

  expect_same(steps.on_conveyor(plan, typed), expected)
}

test "the order in which the threads run makes no difference to the limit" {
  ask = times_noise(4.0)
  flushed = base().flat_map(step => [step] + [Step.flush])
  all = [ask]
    + flushed
    + [ask, add(0.0, 7.0), add(0.0, 6.0), Step.snapshot, ask, ask, add(0.0, 8.0)]
  plan = Plan { field_count: 2, max_stages: each(1, 2), batch_size: each(1, 4) }
  lag = each(none, some(1s))
  simulate(only: [], () => expect_model(plan, all, lag))
}

// Whether the feed has been told its limit.
shared port Told = Flag { raise, is_raised }

type Flag { is_up: Bool = false }

fn Flag.raise(edit self) { @is_up = true }
fn Flag.is_raised(self) -> Bool { @is_up }

fn submit_all(edit intake: Intake, all: [Step]) {
  for step in all { _ = steps.submit(edit intake, 0, step) }
}

// Returns whether each reading was learned.
fn read_all(edit results: Results) -> List<Bool> {
  var are_learned = List<Bool>()
  while results.next_answer() is some(answer) {
    :reading(_, verdict) = answer else panic("no snapshot was asked for")
    are_learned.push(verdict.is_learned)
  }

  are_learned
}

fn two_fields() -> conveyor.Belts {
  conveyor.new(Plan { field_count: 2, max_stages: each(1, 2) })
}

test "`collect` can wait for the limit before it reads, or not read at all"
    with Conveyor = two_fields(), Told = Flag {} {
  should_read = each(true, false)
  (told, are_learned) = simulate(
    only: [],
    () => conveyor.run(
      threads,
      (edit intake) => {
        submit_all(edit intake, base())
        most = intake.set_limit_from_noise(4.0)
        Told.raise()
        submit_all(edit intake, [add(0.0, 7.0)])
        most
      },
      (edit results) => {
        if not should_read { return List<Bool>() }
        deadline = Clock.monotonic() + 1h
        while not Told.is_raised() {
          expect Clock.monotonic() < deadline
          _ = tasks.sleep(1m)
        }

        read_all(edit results)
      },
    ),
  )

  expect is_close(told, 4.0)
  if should_read { expect are_learned == List.filled(6, true) + [false] }
}

fn late_threads(count: Int) {
  _ = tasks.sleep(1h)
  threads(count)
}

test "a call that's cut short leaves the old limit, and its reply isn't taken for a later one's"
    with Conveyor = two_fields() {
  should_pause = each(true, false)
  sim.set_max_delay(1ms)
  (told, are_learned) = simulate(
    only: [],
    () => conveyor.run(late_threads, (edit intake) => {
      submit_all(edit intake, base() + [limit(3.8)])
      expect tasks.limit_waits(1s, () => intake.set_limit_from_noise(1.0)) fails Stopped {}
      if should_pause { _ = tasks.sleep(2h) }
      submit_all(edit intake, [add(0.0, 7.0), add(0.0, 6.0)])
      intake.set_limit_from_noise(4.0)
    }, read_all),
  )

  expect told.to_fixed(3) == "7.529"
  expect are_learned == List.filled(6, true) + [false, true]
}

test "a run that's cut short doesn't go on waiting for the noise" with Conveyor = two_fields() {
  start = Clock.monotonic()
  expect tasks.limit_waits(
    1s,
    () => conveyor.run(late_threads, (edit intake) => intake.set_limit_from_noise(4.0), read_all),
  ) fails Stopped {}
  expect Clock.monotonic() - start < 1.1s
}

fn stuck_week() -> List<Step> { List.filled_by(1008, i => add(F64(i % 10), 2.5)) }

test "a stuck gauge gives no valid limit, and the old one stands" {
  old_limit = each(none, some(0.005))
  all = stuck_week() + [limit(old_limit), times_noise(4.0), add(0.0, 2.51)]
  found = on_many_plans(all)
  expect found[1009] == :bad_limit
  expect found[1010] is :verdict(verdict) and verdict.is_learned == (old_limit is none)
}

fn around_a_million(spread: F64) -> List<Outcome> {
  readings: List<Step> =
    [-spread, 0.0, spread].map(off => Step.add(Reading { fields: [1.0], measured: 1e6 + off }))
  copy replayed_and_live(readings + [times_noise(4.0), Step.snapshot], 1)[3..]
}

test "a noise counts as zero up to one part in 10^12 of the measurements, but not in a snapshot" {
  expect limit_of(around_a_million(0.000002)[0]).to_fixed(8) == "0.00000800"

  found = around_a_million(0.0000005)
  expect found[0] == :bad_limit and noise_of(found[1]).to_fixed(9) == "0.000000500"
}

// The measurements follow the fields in any units, with anything from no noise to plenty. Some far
// larger ones are only judged.
test "a limit is only ever taken from a noise that's more than the measurements' rounding" (
  seed: u32,
  field_count: FieldCount,
  max_stages: Stages,
) {
  var rng = random.new(seed), all = List<Step>(), squares = 0.0
  unit = (10.0).powi(rng.between(-60, 60))
  spread = if rng.chance(0.3) { 0.0 } else { (10.0).pow(-10.0 - 4.0 * rng.float()) }
  weights = List.filled_by(field_count, _ => rng.normal())
  for _ in 0..40 {
    fields = List.filled_by(field_count, k => if k == 0 { 1.0 } else { rng.normal() })
    var measured = spread * unit * rng.normal()
    for k, weight in weights { measured += unit * weight * fields[k] }
    squares += measured * measured
    all.push(:add(Reading { fields, measured }))
    if rng.chance(0.02) { all.push(:judge(Reading { fields, measured: 1e9 * unit })) }
  }

  all.append([Step.snapshot, times_noise(4.0)])
  found = steps.on_plans([Plan { field_count, max_stages }], all)

  noise = noise_of(found[all.size - 2])
  is_real = noise > 1e-12 * (squares / 40.0).sqrt()
  expect found[all.size - 1] == if is_real { Outcome.limit(4.0 * noise) } else { :bad_limit }
}
