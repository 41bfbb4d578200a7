// A made-up year in the life of a viaduct. A gauge reads the width of a crack every ten minutes.
// The width follows the temperature and the traffic, until a pier settles on day 250.

import conveyor { Conveyor, Intake, Plan, Results, Snapshot }
import cores
import math { tau }
import random

const readings_per_day = 144
const field_names = ["rest", "per degree", "per tonne", "per cm of snow"]
const without_traffic = [0, 1]

// An alarm takes several large errors in a row, so that one stray reading doesn't raise it.
const alarm_noises = 4.0
const alarm_readings = 3

// Returns how many readings were left out.
fn feed(edit intake: Intake) -> Int {
  var rng = random.new(1), refused = 0
  for id in 0..365 * readings_per_day {
    days = F64(id) / F64(readings_per_day)
    celsius = 12.0 - 9.0 * (tau * days / 365.0).cos() - 4.0 * (tau * days).cos() + rng.normal()
    tonnes = if rng.chance(0.2) { 200.0 + 600.0 * rng.float() } else { 0.0 }
    snow = 0.0  // It never snows, so nothing can be learned about snow.
    settling = if days >= 250.0 { 0.08 } else { 0.0 }
    width = 2.5 - 0.03 * celsius + 0.0004 * tonnes + settling + 0.01 * rng.normal()

    // The thermometer sometimes drops out. The constant 1 gives the fit its intercept.
    thermometer = if rng.chance(0.01) { F64.nan() } else { celsius }
    if intake.add(id, [1.0, thermometer, tonnes, snow], width) is :refused(_) { refused += 1 }

    if id == 180 * readings_per_day {
      intake.subset(id, without_traffic)
      intake.snapshot(id)
    }
  }

  refused
}

fn collect(edit results: Results) {
  var noise: F64? = none, large_in_a_row = 0, has_alarmed = false
  while results.next() is some(event) {
    match event {
      :snapshot(id, fit) => {
        print_fit(id, fit)
        if fit.fields.size == field_names.size { noise = fit.noise() }
      }
      :predicted(id, error) => {
        usual = noise else continue
        large_in_a_row = if error.scaled.abs() > alarm_noises * usual {
          large_in_a_row + 1
        } else {
          0
        }

        if large_in_a_row == alarm_readings and not has_alarmed {
          Console.print("Day {id / readings_per_day}: {error.raw.to_fixed(2)} mm is unexplained")
          has_alarmed = true
        }
      }
      :unpredicted(_) => {}
    }
  }
}

fn print_fit(id: Int, fit: Snapshot) {
  noise = fit.noise().map(mm => "{mm.to_fixed(3)} mm") else "unknown"
  Console.print("Day {id / readings_per_day}: {fit.readings} readings, noise {noise}")
  for k, field in fit.fields {
    value = fit.coefficients[k].map(mm => "{mm.to_fixed(4)} mm") else "undetermined"
    Console.print("  {field_names[field]}: {value}")
  }
}

fn main() {
  plan = Plan { field_count: field_names.size, max_stages: 2 }
  (refused, _) = with Conveyor = conveyor.new(plan) {
    conveyor.run(threads => cores.each(threads, conveyor.work), feed, collect)
  }

  Console.print("{refused} readings had a missing field")
}
