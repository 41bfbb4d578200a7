// Whole runs that keep nothing out: their bits, their pace and how they stop.

import conveyor { BadSubset, Conveyor, Event, Intake, Plan, Results, Stopped }
import random
import tasks
import ./support/awkward
import ./support/kinds { Kind, expect_sequential, steps_for }
import ./support/logs { base_readings }
import ./support/steps { on_conveyor, threads }

type Kinds = List<Kind> where it.size <= 90
type Few = Int where 1 <= it <= 6

fn transcript(edit results: Results) -> List<Text> {
  var lines = List<Text>()
  while results.next() is some(event) { lines.push(awkward.event_bits(event)) }
  lines
}

fn check_awkward_run(plan: Plan, kinds: [Kind], seed: u32, lag: Duration? = none) {
  steps = steps_for(kinds, awkward.readings(seed, plan.field_count, kinds.size), pause: 1s)
  expect_sequential(plan.field_count, kinds, steps, on_conveyor(plan, steps, lag))
}

// Mostly readings, with one of each other kind of step in every `period`.
fn routine(size: Size, period: Int) -> List<Kind> {
  List<Kind>.filled_by(size, i => match i % period {
    3 => :add_missing
    5 => :snapshot
    6 => :subset
    else => :add
  })
}

fn add_ones(edit intake: Intake, count: Int) {
  for id in 0..count {
    admission = intake.add(id, [1.0, 1.0], 1.0)
    expect admission == :accepted
  }
}

const small = Plan { field_count: 2, max_stages: 2, batch_size: 4 }

test "every plan gives the sequential bits" (
  kinds: Kinds,
  seed: u32,
  field_count: Few,
  max_stages: Few,
  batch_size: Few,
) {
  check_awkward_run(Plan { field_count, max_stages, batch_size }, kinds, seed)
}

test "a long run gives the sequential bits at any batch size" {
  kinds = routine(700, 300)
  check_awkward_run(
    Plan { field_count: 21, max_stages: each(1, 4), batch_size: each(1, 7, 256, 1000) },
    kinds,
    5,
  )
}

test "rows that start late give the sequential bits, after the batches have grown" (seed: u32) {
  kinds = routine(600, 150)
  check_awkward_run(Plan { field_count: 10, max_stages: 3 }, kinds, seed)
}

test "bursts that are flushed into a busy chain give the sequential bits" (seed: u32) {
  var rng = random.new(seed)
  kinds = routine(500, 170).map(kind => if rng.chance(0.2) { Kind.flush } else { kind })
  plan = Plan { field_count: each(7, 18), max_stages: 2, batch_size: 40 }
  check_awkward_run(plan, kinds, seed, lag: 1s)
}

test "the order in which the threads run makes no difference" {
  kinds = routine(32, 8)
  simulate(
    only: [],
    () => check_awkward_run(Plan { field_count: 4, max_stages: 3, batch_size: 2 }, kinds, 9),
  )
}

test "the order of the threads makes no difference to flushed readings either" {
  kinds = List<Kind>.filled_by(40, i => match i % 13 {
    7 => :snapshot
    11 => :pause
    else => if i % 2 == 0 { :add } else { :flush }
  })

  simulate(
    only: [],
    () => check_awkward_run(Plan { field_count: 3, max_stages: 2, batch_size: 3 }, kinds, 9),
  )
}

test "the chain can run as tasks on one thread" {
  (_, lines) = with Conveyor = conveyor.new(small) {
    conveyor.run(
      count => tasks.each_index(count, conveyor.work),
      (edit intake) => add_ones(edit intake, 99),
      transcript,
    )
  }

  expect lines.size == 99
}

shared port Submitted = Counter { add, total }

type Counter { count: Int = 0 }

fn Counter.add(edit self) { @count += 1 }
fn Counter.total(self) -> Int { @count }

test "a slow collector holds the intake back" {
  _ = with Conveyor = conveyor.new(small), Submitted = Counter {} {
    conveyor.run(
      threads,
      (edit intake) => for _ in 0..100 {
        add_ones(edit intake, 1)
        Submitted.add()
      },
      (edit results) => {
        _ = tasks.sleep(1h)
        expect Submitted.total() == 24  // That's six batches of four.
        expect transcript(edit results).size == 100
      },
    )
  }
}

test "flushed readings come out while the intake is idle" {
  (resumed, arrived) = with Conveyor = conveyor.new(small) {
    conveyor.run(
      threads,
      (edit intake) => {
        add_ones(edit intake, 1)
        intake.flush()
        _ = tasks.sleep(1h)
        Clock.now()
      },
      (edit results) => {
        expect results.next() == Event.unpredicted(0)
        Clock.now()
      },
    )
  }

  expect resumed - arrived > 59m
}

test "readings that are flushed into a busy chain also come out while the intake is idle" {
  count = each(2..=12)
  (resumed, arrived) = with Conveyor = conveyor.new(small) {
    conveyor.run(
      threads,
      (edit intake) => {
        for _ in 0..count {
          add_ones(edit intake, 1)
          intake.flush()
        }

        _ = tasks.sleep(1h)
        Clock.now()
      },
      (edit results) => {
        for _ in 0..count { expect results.next() is not none }
        Clock.now()
      },
    )
  }

  expect resumed - arrived > 59m
}

test "a snapshot has just the readings before it, though later ones are already on their way" {
  _ = with Conveyor = conveyor.new(Plan { field_count: 2, max_stages: 2 }), Submitted = Counter {} {
    conveyor.run(
      threads,
      (edit intake) => {
        _ = intake.add(1, [1.0, 0.0], 5.0)
        intake.snapshot(2)
        _ = intake.add(3, [0.0, 2.0], 8.0)
        intake.snapshot(4)
        Submitted.add()
      },
      (edit results) => {
        _ = tasks.sleep(1h)
        expect Submitted.total() == 1  // The intake didn't wait for an answer.
        expect results.next() == Event.unpredicted(1)
        expect results.next() is some(:snapshot(2, first)) and first.coefficients == [5.0, none]
        expect results.next() == Event.unpredicted(3)
        expect results.next() is some(:snapshot(4, second)) and second.coefficients == [5.0, 4.0]
        expect results.next() is none
      },
    )
  }
}

// The intake's own request for the noise comes after six readings, and uses that count as its id.
test "ids come back as they were given, even if they repeat or match the intake's own" {
  ids = [7, 7, -1, Int.max_value(), Int.min_value(), 0]
  _ = with Conveyor = conveyor.new(Plan { field_count: 2, max_stages: each(1, 2) }) {
    conveyor.run(
      threads,
      (edit intake) => {
        for i, (x, y) in base_readings { expect intake.add(ids[i], [1.0, x], y) == :accepted }
        intake.snapshot(6)
        expect intake.set_limit_from_noise(4.0).to_fixed(3) == "4.000"
        intake.snapshot(6)
      },
      (edit results) => {
        for id in ids {
          expect results.next_answer() is some(:reading(given, _)) and given == id
        }

        for _ in 0..2 {
          expect results.next() is some(:snapshot(6, fit)) and fit.readings == 6
        }

        expect results.next() is none
      },
    )
  }
}

test "a bad subset is refused at the intake, and the run goes on" {
  (_, lines) = with Conveyor = conveyor.new(small) {
    conveyor.run(threads, (edit intake) => {
      expect intake.subset(0, [2]) fails BadSubset.unknown_field(2)
      expect intake.subset(0, [1, 1]) fails BadSubset.repeated_field(1)
      add_ones(edit intake, 1)
    }, transcript)
  }

  expect lines == ["0: unpredicted"]
}

test "a collector that returns early doesn't block the intake" {
  with Conveyor = conveyor.new(small) {
    expect conveyor.run(threads, (edit intake) => add_ones(edit intake, 99), (edit _) => 7).1 == 7
  }
}

data Broken {}

fn break_if(should: Bool) {
  if should { fail Broken {} }
}

test "a failure at either end stops the threads, and is passed on" {
  in_feed = each(true, false)
  with Conveyor = conveyor.new(small) {
    expect conveyor.run(
      threads,
      (edit intake) => {
        add_ones(edit intake, 99)
        break_if(in_feed)
      },
      (edit results) => while results.next() is not none { break_if(not in_feed) },
    ) fails Broken {}
  }
}

test "a feed that flushes into a busy chain is stopped soon after the collector fails" {
  with Conveyor = conveyor.new(Plan { field_count: 2, max_stages: 1 }), Submitted = Counter {} {
    expect conveyor.run(
      threads,
      (edit intake) => for _ in 0..1000 {
        add_ones(edit intake, 1)
        if tasks.is_canceled() { Submitted.add() }
        intake.flush()
        _ = tasks.sleep(1s)
      },
      (edit _) => {
        _ = tasks.sleep(5.5s)
        break_if(true)
      },
    ) fails Broken {}
    expect Submitted.total() <= 2
  }
}

test "a feed whose readings are all refused is stopped too when the collector fails" {
  with Conveyor = conveyor.new(small), Submitted = Counter {} {
    expect conveyor.run(
      threads,
      (edit intake) => {
        add_ones(edit intake, 1)
        _ = tasks.sleep(1h)
        for id in 0..500 {
          _ = intake.add(id, [], 1.0)
          Submitted.add()
        }
      },
      (edit _) => {
        _ = tasks.sleep(1s)
        break_if(true)
      },
    ) fails Broken {}
    expect Submitted.total() < 64
  }
}

test "a run that's cut short fails, even if both ends ignore that" {
  with Conveyor = conveyor.new(small) {
    expect tasks.limit_waits(
      1s,
      () => conveyor.run(
        threads,
        (edit intake) => {
          add_ones(edit intake, 1)
          _ = tasks.sleep(1h)
          add_ones(edit intake, 99) catch Stopped(_) {}
        },
        (edit results) => {
          _ = transcript(edit results) catch Stopped(_) { [] }
        },
      ),
    ) fails Stopped {}
  }
}

test "a run fails if its stages are never started" {
  with Conveyor = conveyor.new(small) {
    expect conveyor.run(
      _ => {},
      (edit intake) => add_ones(edit intake, 99),
      transcript,
    ) fails Stopped {}
  }
}

test "a run fails if its stages give up" {
  with Conveyor = conveyor.new(small) {
    expect conveyor.run(
      count => tasks.limit_waits(1s, () => threads(count)) catch Stopped(_) {},
      (edit intake) => {
        _ = tasks.sleep(1h)
        add_ones(edit intake, 99)
      },
      transcript,
    ) fails Stopped {}
  }
}
