// When the answers come out. Those from before a flush or a request mustn't wait for the feed.

import conveyor { Conveyor, Intake, Plan }
import random
import tasks
import ./support/heard { Heard, Transcript, listen, tell }
import ./support/kinds { Kind, expect_sequential, steps_for }
import ./support/logs { parabola }
import ./support/outcomes { Outcome, fit_of, unpredicted, verdicts_in }
import ./support/steps { Step, lags, threads }

type Few = Int where 1 <= it <= 5

fn steps_of(kinds: [Kind]) -> List<Step> { steps_for(kinds, parabola(kinds.size), pause: 1h) }

// Returns how many answers had been read by the end of each pause.
fn count_in_pauses(edit intake: Intake, all: [Step]) -> List<Int> {
  var counts = List<Int>()
  for step in all {
    tell(edit intake, [step])
    if step is :pause(_) { counts.push(Heard.answers().size) }
  }

  counts
}

// For each pause, how many answers are due: all those up to the last flush or request before it.
fn due_in_pauses(kinds: [Kind]) -> List<Int> {
  var answers = 0, due = 0, all = List<Int>()
  for kind in kinds {
    if kind is :add | :snapshot | :subset { answers += 1 }
    if kind is :flush | :snapshot | :subset | :bad_multiple { due = answers }
    if kind is :pause { all.push(due) }
  }

  all
}

// `answers` leaves out the steps that get none.
data Run { heard_in_pauses: List<Int>, answers: List<Outcome> }

// Checks that the answers are the sequential ones, in order, and that none is overdue in a pause.
fn prompt_run(plan: Plan, kinds: [Kind], lag: Duration?) -> Run {
  all = steps_of(kinds)
  (heard_in_pauses, found) = with Conveyor = conveyor.new(plan), Heard = Transcript {} {
    (counts, _) = conveyor.run(
      threads,
      (edit intake) => count_in_pauses(edit intake, all),
      (edit results) => listen(edit results, lag),
    )
    (counts, Heard.outcomes())
  }

  expect_sequential(plan.field_count, kinds, all, found)
  for pause, due in due_in_pauses(kinds) { expect heard_in_pauses[pause] >= due }
  Run { heard_in_pauses, answers: found.filter(one => one is :verdict(_) | :snapshot(_)) }
}

// Tries it in many orders of the threads.
fn in_any_order(plan: Plan, kinds: [Kind]) -> Run {
  lag = each(lags)
  simulate(only: [], () => prompt_run(plan, kinds, lag))
}

fn flushed_readings(count: Size) -> List<Kind> {
  List<Kind>.filled_by(2 * count, i => if i % 2 == 0 { :add } else { :flush })
}

const one_stage = Plan { field_count: 3, max_stages: 1 }

// Each round is some flushed bursts to keep the chain busy, a few steps of any kind, and a pause.
fn draw_kinds(seed: u32) -> List<Kind> {
  var rng = random.new(seed), kinds = List<Kind>()
  for _ in 0..8 {
    for _ in 0..rng.below(13) {
      kinds += List.filled(1 + rng.below(7), Kind.add) + [Kind.flush]
    }

    for _ in 0..rng.below(5) { kinds.push(Kind.all[rng.below(Kind.all.size)]) }
    kinds.push(:pause)
  }

  kinds
}

test "whatever follows a flush or a request, what came before it is answered in the next pause" (
  seed: u32,
  max_stages: Few,
  batch_size: Few?,
) {
  var plan = Plan { field_count: 3, max_stages }
  if batch_size is some(size) { plan.batch_size = size }
  _ = prompt_run(plan, draw_kinds(seed), each(lags))
}

test "any two steps after a run of flushes hold nothing back" {
  kinds = flushed_readings(each(1..=6)) + [each(Kind.all), each(Kind.all), :pause]
  _ = prompt_run(Plan { field_count: 3, max_stages: each(1, 3) }, kinds, each(lags))
}

test "any step after a run of flushes holds nothing back, in any order of the threads" {
  kinds = flushed_readings(each(2, 6)) + [each(Kind.all), :pause]
  _ = in_any_order(Plan { field_count: 3, max_stages: each(1, 3) }, kinds)
}

test "a refused reading doesn't hold back the flushed ones before it" {
  found = in_any_order(one_stage, flushed_readings(2) + [each(Kind.add_missing, :add_long), :pause])
  expect found.heard_in_pauses == [2]
  expect found.answers == List.filled(2, unpredicted(true))
}

test "an accepted reading doesn't hold back the flushed ones before it" {
  found = in_any_order(one_stage, flushed_readings(2) + [Kind.add, :pause])
  expect found.heard_in_pauses[0] >= 2
  expect found.answers == List.filled(3, unpredicted(true))
}

test "five flushed readings come out of three stages after a refusal" {
  kinds = flushed_readings(5) + [Kind.add_missing, :pause]
  expect in_any_order(Plan { field_count: 3, max_stages: 3 }, kinds).heard_in_pauses == [5]
}

test "a reading that's flushed behind a snapshot comes out after a refusal" {
  found = in_any_order(one_stage, [:snapshot, :add, :flush, :add_missing, :pause])
  expect found.heard_in_pauses == [2]
  expect found.answers is [:snapshot(fit), second]
    and second == unpredicted(true)
    and fit.readings == 0
    and fit.coefficients == [none, none, none]
}

test "flushed readings don't wait for a trickle of unflushed ones" {
  kinds = flushed_readings(5) + [Kind.add, :pause, :add, :pause, :add, :pause]
  found = in_any_order(one_stage, kinds)
  expect found.heard_in_pauses[0] >= 5
  expect found.answers.size == 8
  for i, answer in found.answers { expect (answer == unpredicted(true)) == (i < 3) }
}

test "the feed can wait for a flushed reading's result after submitting another" {
  with Conveyor = conveyor.new(one_stage), Heard = Transcript {} {
    _ = simulate(
      only: [],
      () => conveyor.run(threads, (edit intake) => {
        tell(edit intake, steps_of(flushed_readings(2) + [Kind.add]))
        deadline = Clock.monotonic() + 1h
        while Heard.answers().size < 2 {
          expect Clock.monotonic() < deadline
          _ = tasks.sleep(1m)
        }

        tell(edit intake, [:snapshot])
      }, listen),
    )

    found = Heard.outcomes()
    expect verdicts_in(found).map(verdict => verdict.error is none) == [true, true, true]
    expect fit_of(found[5]).readings == 3 and fit_of(found[5]).rank == 3
  }
}
