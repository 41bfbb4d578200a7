// Updates a least-squares fit with every reading, on a chain of threads. Each thread owns a few
// rows of a triangular matrix, and folds the readings into them by Givens rotations.
//
//     with conveyor.Conveyor = conveyor.new(conveyor.Plan { field_count: 3, max_stages: 2 }) {
//       conveyor.run(threads => cores.each(threads, conveyor.work), feed, collect)
//     }
//
// The caller starts the threads, since a package that used `cores` itself would have to be trusted
// with all of its program's rights. This one only needs `may use tasks`.

pub module

must only panic explicitly

part belts, ends, links, parking, run_state, trays

import tasks
import ./src/batch { Batch }
import ./src/plan as planning
import ./src/reading { Rule }
import ./src/screen { Screen }
import ./src/sequential
import ./src/solve
import ./src/stage { Stage }
import ./src/token { Token }

pub type BadLimit = reading.BadLimit
pub type BadSubset = token.BadSubset
pub type Count = planning.Count
pub type Fit = sequential.Fit
pub type NoNoise = reading.NoNoise
pub type Plan = planning.Plan
pub type PredictionError = reading.PredictionError
pub type Refusal = reading.Refusal
pub type Snapshot = solve.Snapshot
pub type StageCount = planning.StageCount
pub type Verdict = reading.Verdict

// Runs the chain until `feed` has ended and all of its results are out, and returns what `feed`
// and `collect` return. Those two take turns as tasks on the caller's thread.
//
// `start` is given a number of threads, and has to call `work` with each number below that, all at
// once. `cores.each` does so on real threads, and `tasks.each_index` on the caller's alone.
//
// If `feed` fails, all that it submitted is still answered, and `collect` runs to its end before
// this fails. If `collect` fails or the run is cut short, the rest is canceled, and results that
// were on their way may be lost. Of several failures, it gives the one that came first.
//
// Use the intake and the results under this run's own `with Conveyor`. Inside another conveyor's
// block, the first call that would reach that one's channels is a panic.
pub fn run<A: Owned, B: Owned, E>(
  start: fn(Int) fails Stopped,
  feed: concurrent fn(edit Intake) -> A fails E,
  collect: concurrent fn(edit Results) -> B fails E,
) -> (A, B) fails E | Stopped uses tasks, Conveyor {
  if not Conveyor.reserve(to_intake) {
    panic("a conveyor runs once, so make a new one for each run")
  }

  key = RunKey.new()
  Conveyor.begin_run(to_intake, key)
  plan = Conveyor.get_plan(to_intake)
  (_, fed, collected) = tasks.all(
    () => defer_to_feed(() => {
      start(plan.stage_count() + 1)

      // Without this, the two ends would wait forever for a stage that had given up.
      if not Conveyor.has_finished(to_intake) { fail Stopped {} }
    }),
    () => {
      var intake = Intake { key, plan }
      answer = feed(edit intake) catch failure {
        if tasks.is_canceled() { fail Stopped {} }  // Something else went wrong first.

        // A failure cancels the other tasks, so this one is held until the results are out.
        Conveyor.hold_failure(to_intake)
        intake.finish()
        wait_for_release()
        fail failure
      }

      intake.finish()
      answer
    },
    () => defer_to_feed(() => {
      var results = Results { key, belt: to_results(plan) }
      answer = collect(edit results)

      // This keeps the trays circling if `collect` returned early, and fails if any were lost.
      while results.next() is not none {}
      _ = release_failure()
      answer
    }),
  )

  (fed, collected else panic("a failure that's held is given in the end"))
}

// Runs one of the tasks beside the feed's, so that `run` gives whichever failure came first. If the
// task fails while the feed's failure is held, this releases that one instead, and returns none.
fn defer_to_feed<R: Owned, E>(task: fn() -> R fails E) -> R? fails E | Stopped
    uses tasks, Conveyor {
  task() catch failure {
    if release_failure() { return none }

    // A cut that stops the stages came first, though they may take longer to say so.
    if tasks.is_canceled() and not Conveyor.has_finished(to_intake) { fail Stopped {} }
    fail failure
  }
}

// Does one thread's part of a run, which is to be one stage of the chain.
pub fn work(thread: Int) fails Stopped uses tasks, Conveyor {
  // Each tray is passed on to the next belt before another is taken, and that belt is only closed
  // after the last.
  claim before receive(belt) {
    belt == thread and Conveyor.send.calls.size == receive.calls.size
  }

  claim before Conveyor.send(belt, tray) {
    belt == thread + 1
      and Conveyor.send.calls.size + 1 == receive.calls.size
      and last receive returned some(got)
      and last Conveyor.get_plan returned given
      and tray.is_for_same(if thread == given.stage_count() { got.for_results() } else { got })
  }

  // The rows that it begins with are the ones that the plan gives it.
  claim Stage.new.calls.size <= 1
  claim before Stage.new(field_count, first_row, end_row) {
    last Conveyor.get_plan returned given
      and 1 <= thread <= given.stage_count()
      and field_count == given.field_count
      and first_row == given.row_bounds()[thread - 1]
      and end_row == given.row_bounds()[thread]
  }

  claim before Conveyor.close(belt) { belt == thread + 1 and last receive returned none }
  claim before Conveyor.count_finished_stage(_) { Conveyor.close called }

  plan = Conveyor.get_plan(to_intake)
  if not (0 <= thread <= plan.stage_count()) { panic("start only the threads that `run` asks for") }
  if thread == 0 { return }  // That's the caller's, which is left free for the two ends.

  index = thread - 1
  if not Conveyor.reserve(to_stage(index)) { panic("start each thread only once") }

  bounds = plan.row_bounds()
  stage = Stage.new(plan.field_count, bounds[index], bounds[index + 1])
  is_last = thread == plan.stage_count()
  link = Link {
    inward: to_stage(index),
    onward: if is_last { to_results(plan) } else { to_stage(index + 1) },
    is_last,
  }

  link.carry_trays(stage)
  Conveyor.close(link.onward)
  Conveyor.count_finished_stage(to_intake)
}
