// Rounding has time to pile up in a long run, above all in the sums of a sensor that's stuck. It
// mustn't make a field look determined, or bend the coefficients of those that are.

import conveyor { Conveyor, Plan, Snapshot }
import cores
import random

const count = 30_000_000

fn main() {
  (_, (unpredicted, last)) = with Conveyor = conveyor.new(Plan { field_count: 5, max_stages: 2 }) {
    conveyor.run(
      threads => cores.each(threads, conveyor.work),
      (edit intake) => {
        var rng = random.new(1)
        for id in 0..count {
          celsius = 30.0 * rng.float()
          tonnes = 500.0 * rng.float()
          width = 2.5 - 0.03 * celsius + 0.0004 * tonnes
          _ = intake.add(id, [0.1, 1.0, celsius, tonnes, 32.0 + 1.8 * celsius], width)
        }

        intake.snapshot(count)
      },
      (edit results) => {
        var missed = 0, latest: Snapshot? = none
        while results.next() is some(event) {
          match event {
            :predicted(id, error) => if error.raw.abs() > 1e-10 {
              panic("reading {id} has {error}")
            }
            :unpredicted(_) => missed += 1
            :snapshot(_, snapshot) => latest = snapshot
          }
        }

        (missed, latest)
      },
    )
  }

  fit = last else panic("the snapshot wasn't answered")
  [none, none, none, some(per_tonne), none] = fit.coefficients else panic("wrong flags in {fit}")
  if fit.readings != count or fit.rank != 3 or (per_tonne - 0.0004).abs() > 1e-14 {
    panic("the fit is {fit}")
  }

  if unpredicted != fit.rank { panic("{unpredicted} readings weren't predicted") }
}
