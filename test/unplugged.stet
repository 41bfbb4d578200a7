// On real threads, a feed that fails loses no result, and the run leaves no stage at work.

import conveyor { Conveyor, Intake, Plan }
import cores

// It's unique, to show that `run` needn't be able to copy a failure.
unique type Unplugged {}

shared port Heard = Counter { add, total }
locked port Working = Counter { add, total }

type Counter { count: Int = 0 }

fn Counter.add(edit self, change: Int) { @count += change }
fn Counter.total(self) -> Int { @count }

fn work(thread: Int) {
  Working.add(1)
  conveyor.work(thread)
  Working.add(-1)
}

// The ids count up from 0, and every seventh is a snapshot's.
fn feed(edit intake: Intake, count: Int, is_flushed: Bool) {
  for id in 0..count {
    if id % 7 == 6 { intake.snapshot(id) } else { _ = intake.add(id, [1.0, F64(id), 0.5], 2.0) }
    if is_flushed { intake.flush() }
  }

  fail Unplugged {}
}

fn unplug_after(count: Int, is_flushed: Bool, max_stages: Int) {
  plan = Plan { field_count: 3, max_stages }
  with Conveyor = conveyor.new(plan), Heard = Counter {}, Working = Counter {} {
    _ = conveyor.run(
      threads => cores.each(threads, work),
      (edit intake) => feed(edit intake, count, is_flushed),
      (edit results) => while results.next() is some(event) {
        (:predicted(id, _) | :unpredicted(id) | :snapshot(id, _)) = event
        if id != Heard.total() { panic("{id} came out in the place of {Heard.total()}") }
        Heard.add(1)
      },
    ) catch Unplugged(_) {
      if Heard.total() != count { panic("only {Heard.total()} of {count} results came out") }
      if Working.total() != 0 { panic("{Working.total()} threads didn't finish") }
      return
    }

    panic("a run whose feed failed passed for a success")
  }
}

fn main() {
  for max_stages in 1..=3 {
    for is_flushed in [true, false] {
      for round in 0..100 { unplug_after(round % 10, is_flushed, max_stages) }
      unplug_after(20_000, is_flushed, max_stages)
    }
  }
}
