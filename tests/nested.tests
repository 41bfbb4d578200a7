// One conveyor inside another. A call at either end goes to the nearest `with Conveyor`, which then
// isn't its own.

import conveyor { Conveyor, Intake, Plan, Results }
import random
import runtime
import sim
import tasks
import ./support/logs
import ./support/steps { Step }

const plan = Plan { field_count: 1, max_stages: 1 }

fn as_tasks(count: Int) { tasks.each_index(count, conveyor.work) }

// Returns the ids that a run answers, or none if it's refused with the right message.
fn unless_refused<E: Copy>(run: concurrent fn() -> List<Int> fails E) -> List<Int>? fails E {
  sim.allow_panics(1)
  tasks.isolated(run) catch tasks.StopReport(_) {
    expect runtime.last_stop()?.message
      == "an `Intake` or `Results` was used under another conveyor's `with`, so move the call out"
    return none
  }
}

fn next_id(edit results: Results) -> Int? {
  (:predicted(id, _) | :unpredicted(id) | :snapshot(id, _)) = try results.next()
  id
}

fn ids(edit results: Results) -> List<Int> {
  var found = List<Int>()
  while next_id(edit results) is some(id) { found.push(id) }
  found
}

fn mean_of_day(day: Int) -> F64 {
  (_, mean) = conveyor.run(
    as_tasks,
    (edit intake) => {
      for id in 0..4 { _ = intake.add(id, [1.0], F64(day + id)) }
      intake.snapshot(4)
    },
    (edit results) => {
      while results.next() is some(event) {
        if event is :snapshot(_, fit) { return fit.coefficients[0] else panic("it has readings") }
      }

      panic("the snapshot wasn't answered")
    },
  )

  mean
}

type Habit = flushes | never_flushes | ends_with_snapshot | takes_limit

fn submit_mean(edit year: Intake, day: Int, mean: F64, habit: Habit) {
  expect year.add(day, [1.0], mean) == :accepted
  if habit is not :never_flushes { year.flush() }
  if habit is :takes_limit and day == 7 { _ = year.set_limit_from_noise(4.0) }
}

fn year_of_means(habit: Habit, is_inside: Bool) -> List<Int> {
  with Conveyor = conveyor.new(plan) {
    conveyor.run(as_tasks, (edit year) => {
      for day in 0..365 {
        mean = with Conveyor = conveyor.new(plan) {
          found = mean_of_day(day)
          if is_inside { submit_mean(edit year, day, found, habit) }
          found
        }

        if not is_inside { submit_mean(edit year, day, mean, habit) }
      }

      if habit is :ends_with_snapshot { year.snapshot(365) }
    }, ids).1
  }
}

test "a year of daily means is refused if they're submitted inside the day's block" {
  habit = each(Habit.all)
  expect unless_refused(() => year_of_means(habit, is_inside: true)) is none
}

test "just below the block, they're all answered" {
  habit = each(Habit.all)
  count = if habit is :ends_with_snapshot { 366 } else { 365 }
  expect year_of_means(habit, is_inside: false) == List.filled_by(count, id => id)
}

test "reading the year's results inside another conveyor's block is refused" {
  expect unless_refused(() => with Conveyor = conveyor.new(plan) {
    conveyor.run(
      as_tasks,
      (edit year) => for day in 0..365 { _ = year.add(day, [1.0], 2.0) },
      (edit results) => with Conveyor = conveyor.new(plan) {
        _ = mean_of_day(0)
        ids(edit results)
      },
    ).1
  }) is none
}

// Where a call is made: under its own conveyor, or under another that has or hasn't had its run.
type Place = own | before_other_run | after_other_run

fn submit_at(
  place: Place,
  other: conveyor.Belts,
  edit intake: Intake,
  id: Int,
  step: Step,
) -> Bool {
  if place is :own { return steps.submit(edit intake, id, step) is none }
  with Conveyor = copy other {
    if place is :after_other_run { _ = mean_of_day(0) }
    steps.submit(edit intake, id, step) is none
  }
}

fn read_at(place: Place, other: conveyor.Belts, edit results: Results, is_answer: Bool) -> Int? {
  if place is :own { return read_id(edit results, is_answer) }
  with Conveyor = copy other {
    if place is :after_other_run { _ = mean_of_day(0) }
    read_id(edit results, is_answer)
  }
}

fn read_id(edit results: Results, is_answer: Bool) -> Int? {
  if not is_answer { return next_id(edit results) }
  (:reading(id, _) | :snapshot(id, _)) = try results.next_answer()
  id
}

type BatchSize = Int where 1 <= it <= 8

// The other conveyor is a copy of this one, so that nothing but its run tells them apart.
test "wherever a call is made, the run is refused or answers all that it accepted, in order" (
  seed: u32,
  batch_size: BatchSize,
  place: Place,
  is_answer: Bool,
) {
  var rng = random.new(seed), all = logs.draw(seed, 1, 12)
  all.insert(rng.below(all.size), :noise_limit(4.0))
  rng.shuffle(edit all)

  // One of the calls is made in that place. The feed's are counted first.
  stray = rng.below(2 * all.size)
  place_of = List.filled_by(2 * all.size + 1, call => if call == stray { place } else { Place.own })
  answered = unless_refused(() => {
    belts = conveyor.new(Plan { ..plan, batch_size })
    (due, found) = with Conveyor = copy belts {
      conveyor.run(
        as_tasks,
        (edit intake) => List
          .filled_by(all.size, id => id)
          .filter(id => submit_at(place_of[id], belts, edit intake, id, all[id])),
        (edit results) => {
          var read = List<Int>()
          while read_at(place_of[all.size + read.size], belts, edit results, is_answer)
              is some(id) {
            read.push(id)
          }

          read
        },
      )
    }

    expect found == due
    found
  })

  expect answered is not none or place is not :own
}
