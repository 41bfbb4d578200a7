// On real threads, a feed that waits for its flushed results gets them, whatever it submitted last.

import conveyor { Conveyor, Plan }
import cores
import tasks

shared port Heard = Counter { add, total }

type Counter { count: Int = 0 }

fn Counter.add(edit self) { @count += 1 }
fn Counter.total(self) -> Int { @count }

// Calls `meanwhile` until that many results have been read.
fn wait_for<E>(count: Int, meanwhile: fn() fails E) fails E {
  deadline = Clock.monotonic() + 30s
  while Heard.total() < count {
    if Clock.monotonic() > deadline { panic("only {Heard.total()} of {count} results came out") }
    meanwhile()
  }
}

fn nap() { _ = tasks.sleep(1ms) }

fn watch(max_stages: Int) {
  _ = with Conveyor = conveyor.new(Plan { field_count: 3, max_stages }), Heard = Counter {} {
    conveyor.run(
      threads => cores.each(threads, conveyor.work),
      (edit intake) => {
        var accepted = 0
        for round in 0..200 {
          for _ in 0..=round / 2 {
            accepted += 1
            _ = intake.add(accepted, [1.0, F64(accepted), F64(accepted * accepted)], 2.0)
            intake.flush()
          }

          flushed = accepted
          last = if round % 2 == 0 { F64.nan() } else { 0.0 }
          if intake.add(0, [1.0, last, 0.0], 2.0) is :accepted { accepted += 1 }
          wait_for(flushed, nap)
        }
      },
      (edit results) => while results.next() is not none { Heard.add() },
    )
  }
}

// A broken sensor's readings come as fast as they're refused.
fn refuse_all() {
  _ = with Conveyor = conveyor.new(Plan { field_count: 3, max_stages: 1 }), Heard = Counter {} {
    conveyor.run(
      threads => cores.each(threads, conveyor.work),
      (edit intake) => {
        _ = intake.add(1, [1.0, 1.0, 1.0], 2.0)
        intake.flush()
        wait_for(1, () => _ = intake.add(2, [1.0, F64.nan(), 4.0], 2.0))
      },
      (edit results) => while results.next() is not none { Heard.add() },
    )
  }
}

fn main() {
  for max_stages in 1..=3 { watch(max_stages) }
  refuse_all()
}
