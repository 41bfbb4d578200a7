// What comes out when the feed fails.

import conveyor { Answer, BadSubset, Conveyor, Intake, NoNoise, Plan, Results, Stopped, Verdict }
import random
import sim
import tasks
import ./support/heard { Heard, Transcript, listen, tell }
import ./support/kinds { Kind, expect_sequential, steps_for }
import ./support/logs { parabola }
import ./support/outcomes { fit_of, verdicts_in }
import ./support/steps { Step, lags, threads }

data Unplugged {}
data Broken {}

fn unplug() { fail Unplugged {} }
fn break_down() { fail Broken {} }

with Heard = Transcript {}

fn steps_of(kinds: [Kind]) -> List<Step> { steps_for(kinds, parabola(kinds.size), pause: 1s) }

fn readings(count: Size) -> List<Kind> { List.filled(count, Kind.add) }

// Checks that `collect` read the sequential answers to just these steps, and then came to its end.
fn expect_heard(kinds: [Kind]) {
  expect_sequential(3, kinds, steps_of(kinds), Heard.outcomes())
  expect Heard.has_ended()
}

const first_answer = Answer.reading(0, Verdict { error: none, is_learned: true })

// Each test is tried with one stage and with three.
fn belts(batch_size: Int? = none) -> conveyor.Belts {
  var plan = Plan { field_count: 3, max_stages: each(1, 3) }
  if batch_size is some(size) { plan.batch_size = size }
  conveyor.new(plan)
}

// Tries a run in many orders of the threads.
fn run_in_any_order<E>(
  deadline: Duration = forever,
  feed: concurrent fn(edit Intake) fails E,
  collect: concurrent fn(edit Results) fails E,
) fails E | Stopped {
  sim.set_max_delay(1ms)
  _ = simulate(
    only: [],
    () => tasks.limit_waits(deadline, () => conveyor.run(threads, feed, collect)),
  )
}

fn flush_and_unplug(edit intake: Intake, count: Size) {
  tell(edit intake, steps_of(readings(count)))
  intake.flush()
  unplug()
}

test "a flushed reading comes out before the feed's failure" with Conveyor = belts() {
  expect run_in_any_order(
    (edit intake) => flush_and_unplug(edit intake, 1),
    listen,
  ) fails Unplugged {}
  expect Heard.answers() == [first_answer] and Heard.has_ended()
}

test "a feed that fails before it submits anything gives no results" with Conveyor = belts() {
  expect run_in_any_order((edit _) => unplug(), listen) fails Unplugged {}
  expect_heard([])
}

test "a snapshot and an unflushed reading come out before the failure too" with Conveyor = belts() {
  kinds = readings(5).flat_map(kind => [kind, :flush]) + [Kind.snapshot, :add, :add_missing]
  expect run_in_any_order((edit intake) => {
    tell(edit intake, steps_of(kinds))
    unplug()
  }, listen) fails Unplugged {}

  expect_heard(kinds)
  found = Heard.outcomes()
  expect verdicts_in(found)[..3].all(verdict => verdict.error is none)
  expect fit_of(found[10]).readings == 5 and fit_of(found[10]).rank == 3
}

test "a bad subset that the feed passes on loses no earlier reading" with Conveyor = belts() {
  expect run_in_any_order((edit intake) => {
    tell(edit intake, steps_of(readings(4)))
    intake.subset(5, [7])
  }, listen) fails BadSubset.unknown_field(7)

  expect_heard(readings(4))
}

test "the feed's own time limit doesn't cut the collector short" with Conveyor = belts() {
  expect run_in_any_order(
    (edit intake) => {
      tell(edit intake, steps_of(readings(2)))
      if tasks.limit_waits(1s, () => tasks.sleep(1h)) is not :woke { fail Stopped {} }
    },
    (edit results) => {
      expect tasks.sleep(5s) is :woke
      listen(edit results)
    },
  ) fails Stopped {}
  expect_heard(readings(2))
}

test "a slow collector gets all of a long run whose feed fails"
    with Conveyor = belts(batch_size: 2) {
  expect run_in_any_order(
    (edit intake) => {
      tell(edit intake, steps_of(readings(1000)))
      unplug()
    },
    (edit results) => listen(edit results, 1ms),
  ) fails Unplugged {}
  expect_heard(readings(1000))
}

test "the feed's failure is given though the collector then fails or returns early"
    with Conveyor = belts() {
  should_break = each(true, false)
  expect run_in_any_order(
    (edit intake) => flush_and_unplug(edit intake, 5),
    (edit results) => {
      expect tasks.sleep(1s) is :woke
      if results.next_answer() is some(answer) { Heard.add_answer(answer) }
      if should_break { break_down() }
    },
  ) fails Unplugged {}
  expect Heard.answers() == [first_answer]
}

test "the feed's failure is given though the run is then cut short" with Conveyor = belts() {
  start = Clock.monotonic()
  expect run_in_any_order(
    deadline: 1s,
    (edit intake) => flush_and_unplug(edit intake, 5),
    (edit results) => {
      _ = tasks.sleep(1h)
      listen(edit results)
    },
  ) fails Unplugged {}
  expect 1s <= Clock.monotonic() - start < 1.1s
}

test "a refused multiple that the feed passes on loses no earlier reading" with Conveyor = belts() {
  expect run_in_any_order((edit intake) => {
    tell(edit intake, steps_of(readings(3)))
    _ = intake.set_limit_from_noise(4.0)
  }, listen) fails NoNoise {}

  expect_heard(readings(3))
}

type Few = Int where 1 <= it <= 5

// Some runs are mostly readings, so that full batches back up too.
fn draw_kinds(seed: u32) -> List<Kind> {
  var rng = random.new(seed)
  share = rng.float()
  choices: List<Kind> = [:add, :add_missing, :snapshot, :subset, :flush, :pause]
  List<Kind>.filled_by(rng.below(80), _ => if rng.chance(share) {
    :add
  } else {
    choices[rng.below(choices.size)]
  })
}

// The feed's own time limit can stop it at any step, even while it waits for a batch.
test "all that was submitted is answered once and in order, wherever the feed fails" (
  seed: u32,
  max_stages: Few,
  batch_size: Few?,
  patience: Few?,
) {
  var plan = Plan { field_count: 3, max_stages }
  if batch_size is some(size) { plan.batch_size = size }
  (kinds, lag) = (draw_kinds(seed), each(lags))
  with Conveyor = conveyor.new(plan) {
    expect run_in_any_order(
      (edit intake) => {
        time = patience.map(seconds => 1s * seconds) else forever
        tasks.limit_waits(time, () => tell(edit intake, steps_of(kinds))) catch Stopped(_) {}
        unplug()
      },
      (edit results) => listen(edit results, lag),
    ) fails Unplugged {}
    expect_heard(kinds[..Heard.step_count()])
  }
}

type Mishap = feed_fails | collect_fails | cut_short | stages_give_up

// The mishaps come a second apart, in the order listed.
fn time_of(mishap: Mishap, mishaps: [Mishap]) -> Duration {
  mishaps.find(mishap).map(at => 1s * (at + 1)) else forever
}

// Its threads are slow to begin, so that it can give up on them even after the feed has failed.
fn start_late(count: Int, mishaps: [Mishap]) {
  tasks.limit_waits(time_of(:stages_give_up, mishaps), () => {
    if mishaps.has(:stages_give_up) { _ = tasks.sleep(1h) }
    threads(count)
  })
}

// Both ends fail in their own way even when they're canceled, as one that wraps its errors would.
fn run_with_mishaps(mishaps: [Mishap]) {
  _ = conveyor.run(
    count => start_late(count, mishaps),
    (edit intake) => {
      tell(edit intake, steps_of(readings(1))) catch Stopped(_) {}
      _ = tasks.sleep(time_of(:feed_fails, mishaps))
      unplug()
    },
    (edit _) => {
      _ = tasks.sleep(time_of(:collect_fails, mishaps))
      break_down()
    },
  )
}

test "the first mishap is given, and only the feed's lets the run go on" with Conveyor = belts() {
  var mishaps = List<Mishap>()
  for _ in 0..3 { mishaps.push_unique(each(Mishap.all)) }
  if mishaps == [:feed_fails] { return }  // Nothing would end the collector's sleep.

  sim.set_max_delay(1ms)
  start = Clock.monotonic()
  failure = simulate(
    only: [],
    () => {
      tasks.limit_waits(time_of(:cut_short, mishaps), () => run_with_mishaps(mishaps))
      "none"
    } catch why {
      match why {
        Unplugged(_) => "unplugged"
        Broken(_) => "broken"
        Stopped(_) => "stopped"
      }
    },
  )

  (expected, end) = match mishaps[0] {
    :feed_fails => ("unplugged", 2s)
    :collect_fails => ("broken", 1s)
    :cut_short | :stages_give_up => ("stopped", 1s)
  }

  expect failure == expected
  expect end <= Clock.monotonic() - start < end + 100ms
}

test "a cut that only reaches the collector gives its own failure" with Conveyor = belts() {
  expect run_in_any_order(
    deadline: 1s,
    (edit intake) => tell(edit intake, steps_of(readings(5))),
    (edit _) => {
      if tasks.sleep(1h) is not :woke { break_down() }
    },
  ) fails Broken {}
}
