// Readings and steps that several files of tests use.

import random
import ./awkward { Reading }
import ./steps { Step }

// How many readings those have, at one every ten minutes.
pub const week = 1008
pub const year = 52_560

// These two have the fields 1 and x.
pub fn add(x: F64, y: F64) -> Step { :add(Reading { fields: [1.0, x], measured: y }) }
pub fn judge(x: F64, y: F64) -> Step { :judge(Reading { fields: [1.0, x], measured: y }) }

pub fn limit(most: F64?) -> Step { :limit(most) }
pub fn times_noise(multiple: F64) -> Step { :noise_limit(multiple) }

// These give the coefficients 2 and 1, and a noise of 1.
pub const base_readings = [(-1.0, 0.0), (1.0, 2.0), (-1.0, 2.0), (1.0, 4.0), (0.0, 2.0), (0.0, 2.0)]

pub fn base() -> List<Step> { base_readings.map(((x, y)) => add(x, y)) }

// Gives a step's reading one more field.
pub fn with_snow(step: Step, snow: F64 = 0.0) -> Step {
  match step {
    :add(one) => :add(Reading { ..one, fields: one.fields + [snow] })
    :judge(one) => :judge(Reading { ..one, fields: one.fields + [snow] })
    else => step
  }
}

// Readings with three fields, of which just the first three are unpredicted.
pub fn parabola(count: Size) -> List<Reading> {
  List.filled_by(count, i => Reading {
    fields: [1.0, F64(i + 1), F64((i + 1) * (i + 1))],
    measured: 2.0,
  })
}

pub fn log_of(columns: [List<F64>], widths: [F64]) -> List<Reading> {
  List.filled_by(widths.size, i => Reading {
    fields: columns.map(column => column[i]),
    measured: widths[i],
  })
}

// Awkward readings, whose errors are mostly under 3, with steps of every other kind among them. The
// seed also decides how often those come, and how long the readings go on before the first.
pub fn draw(seed: u32, field_count: Size, count: Size) -> List<Step> {
  var rng = random.new(seed), steps = List<Step>()
  quiet = if rng.chance(0.5) { 0 } else { rng.below(count + 1) }
  period = 8 << rng.below(8)
  flushing = if rng.chance(0.5) { 0.0 } else { rng.float() }
  limits: List<F64?> = [none, 1e-300, 0.7, 2.0, 3.0, 1e100, 0.0, F64.nan()]
  for i, one in awkward.readings(seed, field_count, count) {
    if i == quiet { steps.push(:limit(3.0)) }
    steps.push(match if i < quiet { period } else { rng.below(period) } {
      0 | 1 => :judge(one)
      2 => :add(Reading { ..one, measured: 9999.0 })
      3 => :limit(limits[rng.below(limits.size)])
      4 => :subset([field_count - 1])
      5 => :judge(Reading { ..one, measured: F64.nan() })
      else => :add(one)
    })

    if rng.chance(flushing) { steps.push(:flush) }
  }

  steps + [Step.snapshot]
}
