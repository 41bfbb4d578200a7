// A viaduct is closed for a long time, and its gauge goes on reading. The fields are a constant,
// the load on each track and their total, so the data can only ever determine the constant.

import conveyor { Conveyor, Intake, Plan, Results, Snapshot }
import cores
import random

// There are `busy` readings on each side of the `quiet` ones.
pub data Closure { busy: Int, quiet: Int, is_constant_first: Bool }

fn feed(edit intake: Intake, closure: Closure) {
  Closure { busy, quiet, is_constant_first } = closure
  var rng = random.new(1)
  for id in 0..busy + quiet + busy {
    is_open = id < busy or id >= busy + quiet
    up = if is_open { 512.0 } else { 0.0 }
    down = if is_open { F64(rng.below(600)) } else { 0.0 }
    noise = if is_open { 0.01 * rng.normal() } else { 0.0 }
    total = up + down
    fields = if is_constant_first { [1.0, up, down, total] } else { [up, down, total, 1.0] }
    _ = intake.add(id, fields, 2.5 + 0.0004 * total + noise)
  }

  intake.snapshot(0)
}

// Returns how many readings weren't predicted, and the snapshot.
fn collect(edit results: Results) -> (Int, Snapshot) {
  var unpredicted = 0
  while results.next() is some(event) {
    match event {
      :predicted(_, _) => {}
      :unpredicted(_) => unpredicted += 1
      :snapshot(_, fit) => return (unpredicted, fit)
    }
  }

  panic("the snapshot wasn't answered")
}

// Checks the snapshot, and returns how many readings weren't predicted.
pub fn play(closure: Closure) -> Int {
  (_, (unpredicted, fit)) = with Conveyor = conveyor.new(Plan { field_count: 4, max_stages: 1 }) {
    conveyor.run(
      threads => cores.each(threads, conveyor.work),
      (edit intake) => feed(edit intake, closure),
      collect,
    )
  }

  if fit.rank != 3 or fit.coefficients.count(found => found is none) != 3 {
    panic("wrong flags in {fit}")
  }

  width = fit.coefficients[if closure.is_constant_first { 0 } else { 3 }] else panic("it's flagged")
  if (width - 2.5).abs() > 1e-6 { panic("the fit is {fit}") }
  unpredicted
}

fn main() {
  unpredicted = play(Closure { busy: 15, quiet: 100_000_000, is_constant_first: false })
  if unpredicted != 3 { panic("{unpredicted} readings weren't predicted") }
}
