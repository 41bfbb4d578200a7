// A viaduct is closed for a long time, and its gauge goes on reading. The fields are the load on
// each track, their total and a constant, so the data can never determine the first three.

import conveyor { Conveyor, Intake, Plan, Results, Snapshot }
import cores
import random

const busy = 15
const quiet = 100_000_000

fn feed(edit intake: Intake) {
  var rng = random.new(1)
  for id in 0..busy + quiet + busy {
    is_open = id < busy or id >= busy + quiet
    up = if is_open { 512.0 } else { 0.0 }
    down = if is_open { F64(rng.below(600)) } else { 0.0 }
    noise = if is_open { 0.01 * rng.normal() } else { 0.0 }
    _ = intake.add(id, [up, down, up + down, 1.0], 2.5 + 0.0004 * (up + down) + noise)
  }

  intake.snapshot(0)
}

// Returns how many readings weren't predicted, and the snapshot.
fn collect(edit results: Results) -> (Int, Snapshot) {
  var unpredicted = 0
  while results.next() is some(event) {
    match event {
      :predicted(_, _) => {}
      :unpredicted(_) => unpredicted += 1
      :snapshot(_, fit) => return (unpredicted, fit)
    }
  }

  panic("the snapshot wasn't answered")
}

fn main() {
  (_, (unpredicted, fit)) = with Conveyor = conveyor.new(Plan { field_count: 4, max_stages: 1 }) {
    conveyor.run(threads => cores.each(threads, conveyor.work), feed, collect)
  }

  [none, none, none, some(width)] = fit.coefficients else panic("wrong flags in {fit}")
  if fit.rank != 3 or (width - 2.5).abs() > 1e-6 { panic("the fit is {fit}") }
  if unpredicted != fit.rank { panic("{unpredicted} readings weren't predicted") }
}
