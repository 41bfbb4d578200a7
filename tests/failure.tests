// What comes out when the feed fails.

import conveyor { BadSubset, Conveyor, Event, Fit, Intake, NoNoise, Plan, Results, Stopped }
import cores
import random
import sim
import tasks
import ./support/awkward

data Unplugged {}
data Broken {}

fn unplug() { fail Unplugged {} }
fn break_down() { fail Broken {} }

fn fields(id: Int) -> List<F64> { [1.0, F64(id), F64(id * id)] }

const measured = 2.0

// What `collect` has read, which a run that fails can't return.
shared port Heard = Transcript { add, end, all }

type Transcript { lines: List<Text> = [] }

fn Transcript.add(edit self, event: Event) { @lines.push(awkward.event_bits(event)) }
fn Transcript.end(edit self) { @lines.push("end") }
fn Transcript.all(self) -> List<Text> { @lines }

with Heard = Transcript {}

fn listen(edit results: Results, lag: Duration? = none) {
  while results.next() is some(event) {
    Heard.add(event)
    if lag is some(time) { expect tasks.sleep(time) is :woke }
  }

  Heard.end()
}

fn submit(edit intake: Intake, first: Int, last: Int) {
  for id in first..=last { expect intake.add(id, fields(id), measured) == :accepted }
}

fn sequential(edit fit: Fit, first: Int, last: Int) -> List<Text> {
  var lines = List<Text>()
  for id in first..=last {
    lines.push("{id}: {awkward.error_bits(fit.add(fields(id), measured))}")
  }

  lines
}

fn expect_heard_up_to(last: Int) {
  var fit = Fit.new(3)
  expect Heard.all() == sequential(edit fit, 1, last) + ["end"]
}

fn threads(count: Int) { cores.each(count, conveyor.work) }

// Each test is tried with one stage and with three.
fn belts(batch_size: Int? = none) -> conveyor.Belts {
  var plan = Plan { field_count: 3, max_stages: each(1, 3) }
  if batch_size is some(size) { plan.batch_size = size }
  conveyor.new(plan)
}

// Tries a run in many orders of the threads.
fn play<E>(
  limit: Duration = forever,
  feed: concurrent fn(edit Intake) fails E,
  collect: concurrent fn(edit Results) fails E,
) fails E | Stopped {
  sim.set_max_delay(1ms)
  _ = simulate(only: [], () => tasks.limit_waits(limit, () => conveyor.run(threads, feed, collect)))
}

fn flush_and_unplug(edit intake: Intake, last: Int) {
  submit(edit intake, 1, last)
  intake.flush()
  unplug()
}

test "a flushed reading comes out before the feed's failure" with Conveyor = belts() {
  expect play((edit intake) => flush_and_unplug(edit intake, 1), listen) fails Unplugged {}
  expect Heard.all() == ["1: unpredicted", "end"]
}

test "a feed that fails before it submits anything gives no results" with Conveyor = belts() {
  expect play((edit _) => unplug(), listen) fails Unplugged {}
  expect Heard.all() == ["end"]
}

test "a snapshot and an unflushed reading come out before the failure too" with Conveyor = belts() {
  expect play((edit intake) => {
    for id in 1..=5 {
      submit(edit intake, id, id)
      intake.flush()
    }

    intake.snapshot(6)
    submit(edit intake, 7, 7)
    expect intake.add(8, [1.0, F64.nan(), 64.0], measured) == :refused(:missing_field)
    unplug()
  }, listen) fails Unplugged {}

  var fit = Fit.new(3)
  first_five = sequential(edit fit, 1, 5)
  snapshot = fit.snapshot()
  seventh = sequential(edit fit, 7, 7)
  expect first_five[..3] == ["1: unpredicted", "2: unpredicted", "3: unpredicted"]
  expect snapshot.readings == 5 and snapshot.rank == 3
  expect Heard.all() == first_five + ["6: {awkward.snapshot_bits(snapshot)}"] + seventh + ["end"]
}

test "a bad subset that the feed passes on loses no earlier reading" with Conveyor = belts() {
  expect play((edit intake) => {
    submit(edit intake, 1, 4)
    intake.subset(5, [7])
  }, listen) fails BadSubset.unknown_field(7)

  expect_heard_up_to(4)
}

test "the feed's own time limit doesn't cut the collector short" with Conveyor = belts() {
  expect play(
    (edit intake) => {
      submit(edit intake, 1, 2)
      if tasks.limit_waits(1s, () => tasks.sleep(1h)) is not :woke { fail Stopped {} }
    },
    (edit results) => {
      expect tasks.sleep(5s) is :woke
      listen(edit results)
    },
  ) fails Stopped {}
  expect_heard_up_to(2)
}

test "a slow collector gets all of a long run whose feed fails"
    with Conveyor = belts(batch_size: 2) {
  expect play(
    (edit intake) => {
      submit(edit intake, 1, 1000)
      unplug()
    },
    (edit results) => listen(edit results, 1ms),
  ) fails Unplugged {}
  expect_heard_up_to(1000)
}

test "the feed's failure is given though the collector then fails or returns early"
    with Conveyor = belts() {
  should_break = each(true, false)
  expect play(
    (edit intake) => flush_and_unplug(edit intake, 5),
    (edit results) => {
      expect tasks.sleep(1s) is :woke
      if results.next() is some(event) { Heard.add(event) }
      if should_break { break_down() }
    },
  ) fails Unplugged {}
  expect Heard.all() == ["1: unpredicted"]
}

test "the feed's failure is given though the run is then cut short" with Conveyor = belts() {
  start = Clock.monotonic()
  expect play(
    limit: 1s,
    (edit intake) => flush_and_unplug(edit intake, 5),
    (edit results) => {
      _ = tasks.sleep(1h)
      listen(edit results)
    },
  ) fails Unplugged {}
  expect 1s <= Clock.monotonic() - start < 1.1s
}

test "a refused multiple that the feed passes on loses no earlier reading" with Conveyor = belts() {
  expect play((edit intake) => {
    submit(edit intake, 1, 3)
    _ = intake.set_limit_from_noise(4.0)
  }, listen) fails NoNoise {}

  expect_heard_up_to(3)
}

type Step = add | add_missing | snapshot | subset | flush | pause
type Few = Int where 1 <= it <= 5

// Some runs are mostly readings, so that full batches back up too.
fn draw_steps(seed: u32) -> List<Step> {
  var rng = random.new(seed)
  share = rng.float()
  List<Step>.filled_by(rng.below(80), _ => if rng.chance(share) {
    :add
  } else {
    Step.all[rng.below(Step.all.size)]
  })
}

// The sequential calculation's answers to what the intake has taken.
shared port Due = Transcript { add, all }

fn take_steps(edit intake: Intake, steps: [Step]) {
  var fit = Fit.new(3)
  for id, step in steps {
    match step {
      :add => {
        _ = intake.add(id, fields(id), measured)
        error = fit.add(fields(id), measured)
        Due.add(if error is some(found) { :predicted(id, found) } else { :unpredicted(id) })
      }
      :add_missing => _ = intake.add(id, [1.0, F64.nan(), 1.0], measured)
      :snapshot => {
        intake.snapshot(id)
        Due.add(:snapshot(id, fit.snapshot()))
      }
      :subset => {
        intake.subset(id, [2, 0])
        Due.add(:snapshot(id, fit.subset([2, 0])))
      }
      :flush => intake.flush()
      :pause => _ = tasks.sleep(1s)
    }
  }
}

// The feed's own time limit can stop it at any step, even while it waits for a batch.
test "all that was submitted is answered once and in order, wherever the feed fails" (
  seed: u32,
  max_stages: Few,
  batch_size: Few?,
  patience: Few?,
) {
  var plan = Plan { field_count: 3, max_stages }
  if batch_size is some(size) { plan.batch_size = size }
  lag = each(lags)
  with Conveyor = conveyor.new(plan), Due = Transcript {} {
    expect play(
      (edit intake) => {
        limit = patience.map(seconds => 1s * seconds) else forever
        tasks.limit_waits(
          limit,
          () => take_steps(edit intake, draw_steps(seed)),
        ) catch Stopped(_) {}
        unplug()
      },
      (edit results) => listen(edit results, lag),
    ) fails Unplugged {}
    expect Heard.all() == Due.all() + ["end"]
  }
}

const lags: List<Duration?> = [none, 1s]

type Mishap = feed_fails | collect_fails | cut_short | stages_give_up

// The mishaps come a second apart, in the order listed.
fn time_of(mishap: Mishap, mishaps: [Mishap]) -> Duration {
  mishaps.find(mishap).map(at => 1s * (at + 1)) else forever
}

// Its threads are slow to begin, so that it can give up on them even after the feed has failed.
fn start_late(count: Int, mishaps: [Mishap]) {
  tasks.limit_waits(time_of(:stages_give_up, mishaps), () => {
    if mishaps.has(:stages_give_up) { _ = tasks.sleep(1h) }
    threads(count)
  })
}

// Both ends fail in their own way even when they're canceled, as one that wraps its errors would.
fn run_with_mishaps(mishaps: [Mishap]) {
  _ = conveyor.run(
    count => start_late(count, mishaps),
    (edit intake) => {
      _ = intake.add(1, fields(1), measured) catch Stopped(_) { :accepted }
      _ = tasks.sleep(time_of(:feed_fails, mishaps))
      unplug()
    },
    (edit _) => {
      _ = tasks.sleep(time_of(:collect_fails, mishaps))
      break_down()
    },
  )
}

test "the first mishap is given, and only the feed's lets the run go on" with Conveyor = belts() {
  var mishaps = List<Mishap>()
  for _ in 0..3 { mishaps.push_unique(each(Mishap.all)) }
  if mishaps == [:feed_fails] { return }  // Nothing would end the collector's sleep.

  sim.set_max_delay(1ms)
  start = Clock.monotonic()
  failure = simulate(
    only: [],
    () => {
      tasks.limit_waits(time_of(:cut_short, mishaps), () => run_with_mishaps(mishaps))
      "none"
    } catch why {
      match why {
        Unplugged(_) => "unplugged"
        Broken(_) => "broken"
        Stopped(_) => "stopped"
      }
    },
  )

  (expected, end) = match mishaps[0] {
    :feed_fails => ("unplugged", 2s)
    :collect_fails => ("broken", 1s)
    :cut_short | :stages_give_up => ("stopped", 1s)
  }

  expect failure == expected
  expect end <= Clock.monotonic() - start < end + 100ms
}

test "a cut that only reaches the collector gives its own failure" with Conveyor = belts() {
  expect play(
    limit: 1s,
    (edit intake) => submit(edit intake, 1, 5),
    (edit _) => {
      if tasks.sleep(1h) is not :woke { break_down() }
    },
  ) fails Broken {}
}
