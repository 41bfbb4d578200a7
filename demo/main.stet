// A made-up year in the life of a viaduct. A gauge reads the width of a crack every ten minutes.
// The width follows the temperature and the traffic, until a pier settles on day 250. The gauge has
// one glitch, on day 100. A limit from the first week's noise keeps both of those out of the fit.

import conveyor { Conveyor, Intake, Plan, Results, Snapshot }
import cores
import math { tau }
import random

const readings_per_day = 144
const last_day = 364
const last_id = (last_day + 1) * readings_per_day - 1
const field_names = ["rest", "per degree", "per tonne", "per cm of snow"]
const without_traffic = [0, 1]

// An alarm takes several large errors in a row, so that one stray reading doesn't raise it.
const alarm_noises = 4.0
const alarm_readings = 3

// An ordinary error is seldom four times the noise.
const limit_noises = 4.0
const limit_day = 7

// No crack moves that much in ten minutes.
const glitch_mm = 10.0

// Returns how many readings were refused.
fn feed(edit intake: Intake) -> Int {
  var rng = random.new(1), refused = 0
  for id in 0..=last_id {
    if id == limit_day * readings_per_day {
      limit = intake.set_limit_from_noise(limit_noises)
      Console.print("Day {limit_day}: the limit is {limit.to_fixed(3)} mm")
    }

    days = F64(id) / F64(readings_per_day)
    celsius = 12.0 - 9.0 * (tau * days / 365.0).cos() - 4.0 * (tau * days).cos() + rng.normal()
    tonnes = if rng.chance(0.2) { 200.0 + 600.0 * rng.float() } else { 0.0 }
    snow = 0.0  // It never snows, so nothing can be learned about snow.
    settling = if days >= 250.0 { 0.08 } else { 0.0 }
    width = 2.5 - 0.03 * celsius + 0.0004 * tonnes + settling + 0.01 * rng.normal()

    // The thermometer sometimes drops out. The constant 1 gives the fit its intercept.
    thermometer = if rng.chance(0.01) { F64.nan() } else { celsius }
    gauge = if id == 100 * readings_per_day { 9999.0 } else { width }
    if intake.add(id, [1.0, thermometer, tonnes, snow], gauge) is :refused(_) { refused += 1 }

    if id == 180 * readings_per_day {
      intake.subset(id, without_traffic)
      intake.snapshot(id)
    }
  }

  intake.snapshot(last_id)
  refused
}

fn collect(edit results: Results) {
  var noise: F64? = none, large_in_a_row = 0, has_alarmed = false
  var last_errors = List<F64>(), last_set_aside = 0
  while results.next_answer() is some(answer) {
    match answer {
      :snapshot(id, fit) => {
        print_fit(id, fit)
        if fit.fields.size == field_names.size { noise = fit.noise() }
      }
      :reading(id, verdict) => {
        error = verdict.error else continue
        day = id / readings_per_day
        if not verdict.is_learned and error.scaled.abs() > glitch_mm {
          Console.print("Day {day}: a glitch of {error.raw.to_fixed(0)} mm is set aside")
        }

        if day == last_day {
          last_errors.push(error.raw)
          if not verdict.is_learned { last_set_aside += 1 }
        }

        usual = noise else continue
        large_in_a_row = if error.scaled.abs() > alarm_noises * usual {
          large_in_a_row + 1
        } else {
          0
        }

        if large_in_a_row == alarm_readings and not has_alarmed {
          Console.print("Day {day}: {error.raw.to_fixed(2)} mm is unexplained")
          has_alarmed = true
        }
      }
    }
  }

  mean = last_errors.sum() / F64(last_errors.size)
  Console.print("Day {last_day}: the crack is still {mean.to_fixed(2)} mm wider than predicted")
  Console.print("  {last_set_aside} of the day's {last_errors.size} readings are set aside")
}

fn print_fit(id: Int, fit: Snapshot) {
  noise = fit.noise().map(mm => "{mm.to_fixed(3)} mm") else "unknown"
  Console.print("Day {id / readings_per_day}: {fit.readings} readings, noise {noise}")
  for k, field in fit.fields {
    value = fit.coefficients[k].map(mm => "{mm.to_fixed(4)} mm") else "undetermined"
    Console.print("  {field_names[field]}: {value}")
  }
}

fn main() {
  plan = Plan { field_count: field_names.size, max_stages: 2 }
  (refused, _) = with Conveyor = conveyor.new(plan) {
    conveyor.run(threads => cores.each(threads, conveyor.work), feed, collect)
  }

  Console.print("{refused} readings had a missing field")
}
