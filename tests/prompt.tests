// When the answers come out. Those from before a flush or a request mustn't wait for the feed.

import conveyor { BadSubset, Conveyor, Event, Fit, Intake, Plan, Results }
import cores
import random
import tasks
import ./support/awkward
import ./support/steps as playing

// The submissions are numbered from 1, and that's their id.
type Step =
  | add
  | add_missing
  | add_long
  | snapshot
  | subset
  | bad_subset
  | bad_multiple
  | flush
  | pause

type Few = Int where 1 <= it <= 5

fn Step.is_submission(self) -> Bool { self is not (:flush | :pause) }

fn fields(id: Int) -> List<F64> { [1.0, F64(id), F64(id * id)] }

const measured = 2.0

// The events that `collect` has read so far.
shared port Heard = Events { add, count, all }

type Events { events: List<Event> = [] }

fn Events.add(edit self, take event: Event) { @events.push(event) }
fn Events.count(self) -> Int { @events.size }
fn Events.all(self) -> List<Event> { @events }

fn threads(count: Int) { cores.each(count, conveyor.work) }

// With a `lag` after each event, the batches back up in any order of the threads.
fn listen(edit results: Results, lag: Duration? = none) {
  while results.next() is some(event) {
    Heard.add(event)
    if lag is some(time) { _ = tasks.sleep(time) }
  }
}

// Returns how many events had been read by the end of each pause.
fn submit(edit intake: Intake, steps: [Step]) -> List<Int> {
  var id = 0, heard = List<Int>()
  for step in steps {
    if step.is_submission() { id += 1 }
    match step {
      :add => expect intake.add(id, fields(id), measured) == :accepted
      :add_missing =>
        expect intake.add(id, [1.0, F64.nan(), F64(id * id)], measured) == :refused(:missing_field)
      :add_long => expect intake.add(id, fields(id) + [1.0], measured) == :refused(:extra_field)
      :snapshot => intake.snapshot(id)
      :subset => intake.subset(id, [2, 0])
      :bad_subset => expect intake.subset(id, [3]) fails BadSubset.unknown_field(3)
      :bad_multiple =>
        expect playing.submit(edit intake, id, :noise_limit(-1.0)) is some(:no_noise | :bad_limit)
      :flush => intake.flush()
      :pause => {
        _ = tasks.sleep(1h)
        heard.push(Heard.count())
      }
    }
  }

  heard
}

fn sequential(steps: [Step]) -> List<Text> {
  var id = 0, fit = Fit.new(3), lines = List<Text>()
  for step in steps {
    if step.is_submission() { id += 1 }
    match step {
      :add => lines.push("{id}: {awkward.error_bits(fit.add(fields(id), measured))}")
      :snapshot => lines.push("{id}: {awkward.snapshot_bits(fit.snapshot())}")
      :subset => lines.push("{id}: {awkward.snapshot_bits(fit.subset([2, 0]))}")
      :add_missing | :add_long | :bad_subset | :bad_multiple | :flush | :pause => {}
    }
  }

  lines
}

// For each pause, how many answers are due: all those up to the last flush or request before it.
fn due_in_pauses(steps: [Step]) -> List<Int> {
  var answers = 0, due = 0, all = List<Int>()
  for step in steps {
    if step is :add | :snapshot | :subset { answers += 1 }
    if step is :flush | :snapshot | :subset | :bad_multiple { due = answers }
    if step is :pause { all.push(due) }
  }

  all
}

data Outcome { heard_in_pauses: List<Int>, events: List<Event> }

// Checks that the answers are the sequential ones, in order, and that none is overdue in a pause.
fn play_once(plan: Plan, steps: [Step], lag: Duration?) -> Outcome {
  outcome = with Conveyor = conveyor.new(plan), Heard = Events {} {
    (heard_in_pauses, _) = conveyor.run(
      threads,
      (edit intake) => submit(edit intake, steps),
      (edit results) => listen(edit results, lag),
    )
    Outcome { heard_in_pauses, events: Heard.all() }
  }

  expect outcome.events.map(awkward.event_bits) == sequential(steps)
  for pause, due in due_in_pauses(steps) { expect outcome.heard_in_pauses[pause] >= due }
  outcome
}

// Tries it in many orders of the threads.
fn play(plan: Plan, steps: [Step]) -> Outcome {
  lag = each(lags)
  simulate(only: [], () => play_once(plan, steps, lag))
}

const lags: List<Duration?> = [none, 1s]

fn flushed_readings(count: Size) -> List<Step> {
  List<Step>.filled_by(2 * count, i => if i % 2 == 0 { :add } else { :flush })
}

const one_stage = Plan { field_count: 3, max_stages: 1 }

// Each round is some flushed bursts to keep the chain busy, a few steps of any kind, and a pause.
fn draw_steps(seed: u32) -> List<Step> {
  var rng = random.new(seed), steps = List<Step>()
  for _ in 0..8 {
    for _ in 0..rng.below(13) {
      steps += List.filled(1 + rng.below(7), Step.add) + [Step.flush]
    }

    for _ in 0..rng.below(5) { steps.push(Step.all[rng.below(Step.all.size)]) }
    steps.push(:pause)
  }

  steps
}

test "whatever follows a flush or a request, what came before it is answered in the next pause" (
  seed: u32,
  max_stages: Few,
  batch_size: Few?,
) {
  var plan = Plan { field_count: 3, max_stages }
  if batch_size is some(size) { plan.batch_size = size }
  _ = play_once(plan, draw_steps(seed), each(lags))
}

test "any two steps after a run of flushes hold nothing back" {
  steps = flushed_readings(each(1..=6)) + [each(Step.all), each(Step.all), :pause]
  _ = play_once(Plan { field_count: 3, max_stages: each(1, 3) }, steps, each(lags))
}

test "any step after a run of flushes holds nothing back, in any order of the threads" {
  steps = flushed_readings(each(2, 6)) + [each(Step.all), :pause]
  _ = play(Plan { field_count: 3, max_stages: each(1, 3) }, steps)
}

test "a refused reading doesn't hold back the flushed ones before it" {
  outcome = play(one_stage, flushed_readings(2) + [each(Step.add_missing, :add_long), :pause])
  expect outcome.heard_in_pauses == [2]
  expect outcome.events == [Event.unpredicted(1), :unpredicted(2)]
}

test "an accepted reading doesn't hold back the flushed ones before it" {
  outcome = play(one_stage, flushed_readings(2) + [Step.add, :pause])
  expect outcome.heard_in_pauses[0] >= 2
  expect outcome.events == [Event.unpredicted(1), :unpredicted(2), :unpredicted(3)]
}

test "five flushed readings come out of three stages after a refusal" {
  steps = flushed_readings(5) + [Step.add_missing, :pause]
  expect play(Plan { field_count: 3, max_stages: 3 }, steps).heard_in_pauses == [5]
}

test "a reading that's flushed behind a snapshot comes out after a refusal" {
  outcome = play(one_stage, [:snapshot, :add, :flush, :add_missing, :pause])
  expect outcome.heard_in_pauses == [2]
  expect outcome.events is [:snapshot(1, fit), :unpredicted(2)]
    and fit.readings == 0
    and fit.coefficients == [none, none, none]
}

test "flushed readings don't wait for a trickle of unflushed ones" {
  steps = flushed_readings(5) + [Step.add, :pause, :add, :pause, :add, :pause]
  outcome = play(one_stage, steps)
  expect outcome.heard_in_pauses[0] >= 5
  expect outcome.events.size == 8
  for i, event in outcome.events { expect (event is :unpredicted(_)) == (i < 3) }
}

test "the feed can wait for a flushed reading's result after submitting another" {
  with Conveyor = conveyor.new(one_stage), Heard = Events {} {
    _ = simulate(
      only: [],
      () => conveyor.run(threads, (edit intake) => {
        _ = submit(edit intake, flushed_readings(2) + [Step.add])
        deadline = Clock.monotonic() + 1h
        while Heard.count() < 2 {
          expect Clock.monotonic() < deadline
          _ = tasks.sleep(1m)
        }

        intake.snapshot(4)
      }, listen),
    )

    expect Heard.all() is [:unpredicted(1), :unpredicted(2), :unpredicted(3), :snapshot(4, fit)]
      and fit.readings == 3
      and fit.rank == 3
  }
}
