// Memory mustn't grow with the length of a run, whatever is submitted and however slowly the
// results are read. Each load is so long that keeping two bytes for each round would break the
// limit.

import conveyor { BadSubset, Conveyor, Intake, Plan, Results }
import cores
import tasks
import unix { Process }

const rounds = 1_000_000
const first_rounds = 10_000
const max_growth = 1_000_000

// What each round submits.
type Load =
  | readings
  | full_batches
  | flushes
  | snapshots
  | subsets
  | refusals
  | judged
  | set_aside
  | noise_limits

// One field is dead and one repeats another, so their rows never start.
fn add(edit intake: Intake, id: Int) {
  celsius = F64(id % 31)
  _ = intake.add(id, [1.0, celsius, 0.0, 2.0 * celsius], F64(id % 7))
}

fn submit(edit intake: Intake, load: Load, id: Int) {
  add(edit intake, id)
  match load {
    :readings => for _ in 0..20 { add(edit intake, id) }
    :full_batches => {}
    :flushes => intake.flush()
    :snapshots => intake.snapshot(id)
    :subsets => intake.subset(id, [3, 0])
    :refusals => {
      _ = intake.add(id, [1.0, F64.nan(), 0.0, 0.0], 0.0)
      intake.subset(id, [4]) catch BadSubset(_) {}
    }
    :judged => _ = intake.judge(id, [1.0, 2.0, 3.0, 4.0], 5.0)
    :set_aside => {
      intake.set_limit(100.0)
      _ = intake.add(id, [1.0, 2.0, 0.0, 4.0], 9999.0)
      intake.set_limit(none)
    }
    :noise_limits => if id >= 10 { _ = intake.set_limit_from_noise(4.0) }
  }
}

// Each nap is long enough for every batch to fill and back up.
fn collect(edit results: Results, is_slow: Bool) {
  var count = 0
  while results.next() is not none {
    count += 1
    if is_slow and count % 500_000 == 1 { _ = tasks.sleep(20ms) }
  }
}

// A million handoffs between real threads would take most of a minute on a busy machine.
fn start(threads: Int, load: Load) {
  match load {
    :readings | :flushes | :refusals | :judged | :set_aside => cores.each(threads, conveyor.work)
    :full_batches | :snapshots | :subsets | :noise_limits =>
      tasks.each_index(threads, conveyor.work)
  }
}

fn run(load: Load, count: Int, is_slow: Bool) {
  batch_size = if load is :full_batches { 1 } else { 256 }
  _ = with Conveyor = conveyor.new(Plan { field_count: 4, max_stages: 2, batch_size }) {
    conveyor.run(
      threads => start(threads, load),
      (edit intake) => for id in 0..count { submit(edit intake, load, id) },
      (edit results) => collect(edit results, is_slow),
    )
  }
}

fn peak_bytes() -> Int {
  :ok(_, _, bytes) = Process.resource_usage() else panic("the peak memory can't be read")
  bytes
}

fn main() {
  for load in Load.all { run(load, first_rounds, false) }
  before = peak_bytes()
  for load in Load.all {
    run(load, rounds, true)
    growth = peak_bytes() - before
    if growth > max_growth {
      panic("a long run of {load} took {growth} more bytes than a short one")
    }
  }

  // A peak that was inherited from the parent process would hide any growth below it.
  ballast = List.filled(3 * max_growth, u8(1))
  if peak_bytes() - before <= max_growth {
    panic("the peak doesn't show {ballast.size} more bytes")
  }

  Console.print("{ballast.sum(byte => Int(byte))} bytes of ballast were noticed")
}
