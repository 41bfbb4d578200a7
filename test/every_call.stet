// Makes every call in README.md's table, and panics unless the conveyor and `Fit` agree.
// slow/new_user.sh releases this as a user's program.

import conveyor { Conveyor, Fit, Intake, Plan, Results, Snapshot }
import cores
import tasks

const first_readings = [(0.0, 2.5), (10.0, 2.2), (20.0, 1.96)]

fn feed(edit intake: Intake) {
  intake.set_limit(0.1)
  for id, (celsius, width) in first_readings { _ = intake.add(id, [1.0, celsius], width) }
  _ = intake.set_limit_from_noise(4.0)
  _ = intake.add(3, [1.0, 10.0], 9999.0)
  _ = intake.judge(4, [1.0, 10.0], 2.25)
  intake.flush()
  intake.snapshot(5)
  intake.subset(6, [0])
}

fn collect(edit results: Results) -> List<Snapshot> {
  var fits = List<Snapshot>()
  if results.next() is not some(:unpredicted(0)) { panic("the first reading has no prediction") }
  while results.next_answer() is some(answer) {
    if answer is :snapshot(_, fit) { fits.push(fit) }
  }

  fits
}

fn sequentially() -> List<Snapshot> {
  var fit = Fit.new(2)
  fit.set_limit(0.1)
  for (celsius, width) in first_readings { _ = fit.add([1.0, celsius], width) }
  _ = fit.set_limit_from_noise(4.0)
  _ = fit.submit([1.0, 10.0], 9999.0)
  _ = fit.judge([1.0, 10.0], 2.25)
  [fit.snapshot(), fit.subset([0])]
}

fn main() {
  plan = Plan { field_count: 2, max_stages: 2 }
  (_, on_threads) = with Conveyor = conveyor.new(plan) {
    conveyor.run(threads => cores.each(threads, conveyor.work), feed, collect)
  }

  (_, on_tasks) = with Conveyor = conveyor.new(plan) {
    conveyor.run(threads => tasks.each_index(threads, conveyor.work), feed, collect)
  }

  expected = sequentially()
  if expected[0].readings != 3 or on_threads != expected or on_tasks != expected {
    panic("the conveyor and `Fit` should both have learned just the first three readings")
  }
}
