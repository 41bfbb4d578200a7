// Logs with a field that follows from the others, which shouldn't change any prediction.

import conveyor { Plan, Verdict }
import math { tau }
import random
import ./support/awkward { Reading }
import ./support/logs { add, base_readings, judge, log_of, week, with_snow, year }
import ./support/outcomes { fit_of, learned, mean, scaled, shown, unpredicted, verdicts_in }
import ./support/steps { Step, on_two_plans }

const settlement = 36_000

fn crack_width(edit rng: random.Rng, i: Int) -> F64 {
  2.5 + 0.01 * rng.normal() + if i >= settlement { 0.08 } else { 0.0 }
}

// The fields are 1, two strain gauges that give whole counts near `base`, and their difference.
fn gauge_log(seed: u32, base: F64) -> List<Reading> {
  var rng = random.new(seed)
  List.filled_by(year, i => {
    a = base + (100.0 * (F64(i) / 8365.0).sin() + 20.0 * rng.normal()).round()
    b = a + (5.0 * rng.normal()).round()
    Reading { fields: [1.0, a, b, a - b], measured: crack_width(edit rng, i) }
  })
}

// The same with two thermometers, which give kelvin in tenths of a degree.
fn kelvin_log(seed: u32) -> List<Reading> {
  var rng = random.new(seed)
  List.filled_by(year, i => {
    celsius = 10.0 - 8.0 * (tau * F64(i) / F64(year)).cos() + 4.0 * (tau * F64(i) / 144.0).sin()
    a = 273.15 + (10.0 * (celsius + rng.normal())).round() / 10.0
    b = a + (3.0 * rng.normal()).round() / 10.0
    Reading { fields: [1.0, a, b, a - b], measured: crack_width(edit rng, i) - 0.03 * celsius }
  })
}

// What's done with the readings after the first week.
type Use = learned | limited | judged

fn steps_for(log: [Reading], use: Use) -> List<Step> {
  var all = List<Step>()
  for i, one in log {
    if i == week and use is :limited { all.push(:noise_limit(4.0)) }
    all.push(if i >= week and use is :judged { :judge(one) } else { :add(one) })
  }

  all
}

fn verdicts(log: [Reading], use: Use) -> List<Verdict> {
  verdicts_in(on_two_plans(steps_for(log, use), log[0].fields.size))
}

test "a redundant field doesn't hide a settlement" {
  last_day = scaled(verdicts(gauge_log(13, 10_000.0), :learned).last_items(144))
  expect last_day[143].to_fixed(3) == "0.053"
  expect last_day.count(error => error.abs() > 0.04) == 120
}

test "nor does it get one past the limit" {
  found = verdicts(gauge_log(230, 5000.0), :limited)
  expect found[settlement..].count(verdict => not verdict.is_learned) == 16_560
  expect mean(scaled(found.last_items(144))).to_fixed(3) == "0.080"
}

test "nor does it leave judged readings unpredicted" {
  found = verdicts(gauge_log(171, 5000.0), :judged)
  expect found[week..].count(verdict => verdict.error is none) == 0
  expect mean(scaled(found.last_items(144))).to_fixed(3) == "0.078"
}

test "with terms over a million times its size it does hide one, unless the base is taken off first" {
  log = gauge_log(13, 1e10)
  hidden = verdicts(log, :learned)
  expect hidden.count(verdict => verdict.error is none) == 4
  expect mean(scaled(hidden.last_items(144))) < 0.04

  lowered = log.map(one => Reading {
    ..one,
    fields: [1.0, one.fields[1] - 1e10, one.fields[2] - 1e10, one.fields[3]],
  })

  expect mean(scaled(verdicts(lowered, :learned).last_items(144))) > 0.05
}

test "a reading that breaks a dependence only ends it by being learned" {
  doubled = base_readings.map(((x, y)) => with_snow(add(x, y), 2.0 * x))
  judged: List<Step> = [with_snow(judge(0.0, 5.0), 1.0), :snapshot]
  added: List<Step> = [with_snow(add(0.0, 3.0)), with_snow(add(0.0, 5.0), 1.0), :snapshot]
  found = on_two_plans(doubled + judged + added, 3)

  expect found[6] == unpredicted(false)
  before = fit_of(found[7])
  expect before.readings == 6 and before.rank == 2 and shown(before) == ["2.000", "none", "none"]

  error = learned(found[8])
  expect error.raw.to_fixed(3) == "1.000" and error.scaled.to_fixed(3) == "0.926"
  expect found[9] == unpredicted(true)
  after = fit_of(found[10])
  expect after.readings == 8 and after.rank == 3 and shown(after) == ["2.143", "-4.714", "2.857"]
}

fn is_alike(a: Verdict, b: Verdict, rounding: F64) -> Bool {
  a.is_learned == b.is_learned and match (a.error, b.error) {
    (some(x), some(y)) => (x.scaled - y.scaled).abs() <= rounding
      and (x.raw - y.raw).abs() <= rounding * y.raw / y.scaled
    (none, none) => true
    else => false
  }
}

fn expect_alike_without_last(log: [Reading], use: Use, rounding: F64) {
  without = log.map(one => Reading { ..one, fields: copy one.fields[..3] })
  expected = verdicts_in(steps.sequentially(3, steps_for(without, use)))
  for i, verdict in verdicts(log, use) { expect is_alike(verdict, expected[i], rounding) }
}

test "each reading gets the errors and the verdict that it gets without the difference" {
  seed = u32(each(1, 2))
  log = if each(true, false) { gauge_log(seed, 10_000.0) } else { kelvin_log(seed) }
  expect_alike_without_last(log, each(Use.all), 1e-9)
}

test "that holds for gauges near a million, and for days beside Unix seconds" {
  log = if each(true, false) {
    gauge_log(1, 1e6)
  } else {
    List.filled_by(year, i => Reading {
      fields: [1.0, F64(i).sin(), 1.8e9 + 600.0 * F64(i), F64(i) / 144.0],
      measured: (F64(i) * 0.7).cos(),
    })
  }

  expect_alike_without_last(log, each(Use.all), 1e-8)
}

test "a fill value in a gauge, and so in the difference, is set aside too" {
  var log = copy gauge_log(1, 10_000.0)[..2 * week]
  for i, edit one in log {
    one.measured += 0.001 * one.fields[1] + 0.002 * one.fields[2]
    if i > week and i % 100 == 0 {
      one.fields[1 + i / 100 % 2] = 9.96921e36
      one.fields[3] = one.fields[1] - one.fields[2]
    }
  }

  found = verdicts(log, :limited)
  for i in 1100..2 * week by 100 {
    expect found[i].error is not none and not found[i].is_learned
  }

  expect_alike_without_last(log, :limited, 1e-9)
}

test "a northing of 5,400,000 m, give or take 5 mm, still counts" {
  var rng = random.new(1)
  log = List.filled_by(week, _ => {
    sway = 0.005 * rng.normal()
    Reading { fields: [1.0, 5_400_000.0 + sway], measured: sway + 0.001 * rng.normal() }
  })

  spread = mean(scaled(verdicts(log, :learned)[2..]).map(error => error * error)).sqrt()
  expect 0.00095 < spread < 0.00105
}

fn drifting_log(epoch: F64) -> List<Reading> {
  var rng = random.new(1)
  List.filled_by(week, i => Reading {
    fields: [1.0, epoch + 600.0 * F64(i)],
    measured: crack_width(edit rng, i) + 1e-4 * F64(i),
  })
}

test "Unix seconds give the errors of seconds from the start of the log" {
  expected = verdicts(drifting_log(0.0), :learned)
  for i, verdict in verdicts(drifting_log(1.8e9), :learned) {
    expect is_alike(verdict, expected[i], 1e-9)
  }
}

// The constant, and then fields that may be near a large base, trend, start late or be stuck.
fn real_columns(
  edit rng: random.Rng,
  field_count: Size,
  count: Size,
  base: F64,
) -> List<List<F64>> {
  var columns: List<List<F64>> = [List.filled(count, 1.0)]
  for _ in 1..field_count {
    (habit, late) = (rng.below(6), rng.below(count))
    columns.push(List.filled_by(count, i => match habit {
      0 => 5.0 * rng.normal()
      1 => base + F64(i) + rng.normal().round()
      2 => if i < late { 0.0 } else { rng.normal() }
      3 => if i < late { base } else { base + 5.0 * rng.normal() }
      else => base + (5.0 * rng.normal()).round()
    }))
  }

  columns
}

// A difference, a total or a change of units.
fn redundant_column(edit rng: random.Rng, columns: [List<F64>]) -> List<F64> {
  (a, b) = (columns[rng.below(columns.size)], columns[rng.below(columns.size)])
  (kind, unit) = (rng.below(4), (10.0).powi(rng.between(-20, 20)))
  List.filled_by(a.size, i => match kind {
    0 => a[i] + b[i]
    1 => 32.0 + 1.8 * a[i]
    2 => unit * (a[i] - b[i])
    else => a[i] - b[i]
  })
}

type FieldCount = Int where 2 <= it <= 10
type Few = Int where 1 <= it <= 3

fn expect_no_change(seed: u32, field_count: Size, extra: Size, max_stages: Few, use: Use) {
  var rng = random.new(seed)
  count = week + 200
  base = (10.0).powi(rng.below(6))
  real = real_columns(edit rng, field_count, count, base)
  var all = copy real
  for _ in 0..extra {
    place = if rng.chance(0.5) { all.size } else { rng.below(all.size) }
    all.insert(place, redundant_column(edit rng, real))
  }

  widths = List.filled_by(count, i => rng.normal() + if i >= week + 100 { 6.0 } else { 0.0 })
  (without, with_extra) =
    (steps_for(log_of(real, widths), use), steps_for(log_of(all, widths), use))
  found = steps.on_plans([Plan { field_count: all.size, max_stages }], with_extra)
  expected = verdicts_in(steps.sequentially(field_count, without))

  // Two extra fields near the base may stand in for the constant, and then their own rounding is
  // magnified by the base twice over.
  rounding = 1e-7 + 1e-14 * base * base
  for i, verdict in verdicts_in(found) { expect is_alike(verdict, expected[i], rounding) }
}

test "fields that follow from the others change no verdict, wherever they're listed" (
  seed: u32,
  field_count: FieldCount,
  extra: Few,
  max_stages: Few,
  use: Use,
) {
  expect_no_change(seed, field_count, extra, max_stages, use)
}

// In each of these, a field followed from large ones until a stuck gauge came alive.
test "nor do those that follow from a field that was itself redundant for a while" {
  (seed, field_count) = each((19, 10), (6799, 6), (10_689, 8), (17_168, 7))
  expect_no_change(u32(seed), field_count, 3, 1, :learned)
}
