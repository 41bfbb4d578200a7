// On real threads, a feed that waits for its flushed results gets them, whatever else it submits.

import conveyor { BadLimit, BadSubset, Conveyor, Intake, NoNoise, Plan }
import cores
import tasks

shared port Heard = Counter { add, total }

type Counter { count: Int = 0 }

fn Counter.add(edit self) { @count += 1 }
fn Counter.total(self) -> Int { @count }

// Calls `meanwhile` until that many results have been read.
fn wait_for<E>(count: Int, meanwhile: fn() fails E) fails E {
  deadline = Clock.monotonic() + 30s
  while Heard.total() < count {
    if Clock.monotonic() > deadline { panic("only {Heard.total()} of {count} results came out") }
    meanwhile()
  }
}

fn nap() { _ = tasks.sleep(1ms) }

fn watch(max_stages: Int) {
  _ = with Conveyor = conveyor.new(Plan { field_count: 3, max_stages }), Heard = Counter {} {
    conveyor.run(
      threads => cores.each(threads, conveyor.work),
      (edit intake) => {
        var accepted = 0
        for round in 0..200 {
          for _ in 0..=round / 2 {
            accepted += 1
            _ = intake.add(accepted, [1.0, F64(accepted), F64(accepted * accepted)], 2.0)
            intake.flush()
          }

          flushed = accepted
          last = if round % 2 == 0 { F64.nan() } else { 0.0 }
          if intake.add(0, [1.0, last, 0.0], 2.0) is :accepted { accepted += 1 }
          wait_for(flushed, nap)
        }
      },
      (edit results) => while results.next() is not none { Heard.add() },
    )
  }
}

type Submission =
  | whole
  | missing
  | short
  | long
  | too_large
  | snapshot
  | subset
  | bad_subset
  | judged
  | judged_missing
  | limit
  | bad_limit
  | bad_multiple

fn submit(edit intake: Intake, submission: Submission) {
  match submission {
    :whole => _ = intake.add(0, [1.0, 2.0, 4.0], 2.0)
    :missing => _ = intake.add(0, [1.0, F64.nan(), 4.0], 2.0)
    :short => _ = intake.add(0, [1.0, 2.0], 2.0)
    :long => _ = intake.add(0, [1.0, 2.0, 4.0, 8.0], 2.0)
    :too_large => _ = intake.add(0, [1.0, 2.0, 4.0], F64.infinity())
    :snapshot => intake.snapshot(0)
    :subset => intake.subset(0, [1])
    :bad_subset => intake.subset(0, [3]) catch BadSubset(_) {}
    :judged => _ = intake.judge(0, [1.0, 2.0, 4.0], 2.0)
    :judged_missing => _ = intake.judge(0, [1.0, F64.nan(), 4.0], 2.0)
    :limit => intake.set_limit(1.0)
    :bad_limit => intake.set_limit(0.0) catch BadLimit(_) {}
    :bad_multiple => _ = intake.set_limit_from_noise(0.0) catch NoNoise(_) | BadLimit(_) {}
  }
}

// The feed repeats one submission with no pause, as a broken sensor might. A simulation wouldn't
// show whether `collect` gets its turns, since those go by the real time that the feed has run for.
fn flood(submission: Submission, flushed: Int) {
  _ = with Conveyor = conveyor.new(Plan { field_count: 3, max_stages: 1 }), Heard = Counter {} {
    conveyor.run(
      threads => cores.each(threads, conveyor.work),
      (edit intake) => {
        for _ in 0..flushed {
          submit(edit intake, :whole)
          intake.flush()
        }

        wait_for(flushed, () => submit(edit intake, submission))
      },
      (edit results) => while results.next() is not none { Heard.add() },
    )
  }
}

fn main() {
  for max_stages in 1..=3 { watch(max_stages) }
  for submission in Submission.all {
    for flushed in 1..=6 { flood(submission, flushed) }
  }
}
