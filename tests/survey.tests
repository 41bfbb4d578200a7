// Logs whose first readings nearly depend on each other, as a trend and seasons do. That can put a
// real field with a large offset in doubt, and it has to count once the doubt is over.

import math { tau }
import random
import ./support/awkward { Reading }
import ./support/logs { log_of, week, year }
import ./support/outcomes { fit_of, mean, scaled, verdicts_in }
import ./support/steps { Step, on_two_plans }

const northing = 5_400_000.0

// A constant, the days so far, a yearly wave and a daily one.
fn seasons(start_day: Int, i: Int) -> List<F64> {
  day = F64(start_day) + F64(i) / 144.0
  (yearly, daily) = (tau * day / 365.0, tau * day)
  [1.0, F64(i) / 144.0, yearly.sin(), yearly.cos(), daily.sin(), daily.cos()]
}

// The last field is `base` plus a sway of up to 5 mm, which the measurement follows.
fn survey_log(start_day: Int, base: F64) -> List<Reading> {
  List.filled_by(year, i => {
    (sway, noise) = (F64(4 * i % 11 - 5) / 1000.0, F64(5 * i % 7 - 3) / 2000.0)
    Reading { fields: seasons(start_day, i) + [base + sway], measured: 100.0 + sway + noise }
  })
}

fn learn(log: [Reading]) -> List<Step> { log.map(one => Step.add(one)) }

fn learn_then_judge(log: [Reading], learned: Size) -> List<Step> {
  learn(log[..learned]) + log[learned..].map(one => Step.judge(one))
}

// The scaled errors from the second week on, which all have to be predicted.
fn errors(log: [Reading], learned: Size = year) -> List<F64> {
  scaled(verdicts_in(on_two_plans(learn_then_judge(log, learned), log[0].fields.size))[week..])
}

fn spread(found: [F64]) -> F64 { mean(found.map(error => error * error)).sqrt() }

fn agree(found: [F64], expected: [F64]) -> Bool {
  List.filled_by(found.size, i => found[i] - expected[i]).all(gap => gap.abs() <= 0.00005)
}

test "a northing counts after a trend and seasons, whatever day the log starts on" {
  start_day = 10 * each(0..=36)
  found = errors(survey_log(start_day, northing))
  expect spread(found.last_items(4320)).to_fixed(4) == "0.0010"

  lowered = errors(survey_log(start_day, 0.0))
  expect agree(found, lowered)

  var timed = survey_log(start_day, northing)
  for i, edit one in timed { one.fields[1] = 1_800_000_000.0 + 600.0 * F64(i) }
  expect agree(errors(timed), lowered)
}

test "so a limit sets aside no good reading, and every one after the pier has moved" {
  var all = List<Step>()
  for i, one in survey_log(10, northing) {
    if i == week { all.push(:limit(0.004)) }
    all.push(:add(Reading {
      ..one,
      measured: one.measured + if i >= 36_000 { 0.008 } else { 0.0 },
    }))
  }

  found = verdicts_in(on_two_plans(all, 7))
  expect found[..36_000].count(verdict => not verdict.is_learned) == 0
  expect found[36_000..].count(verdict => not verdict.is_learned) == 16_560
}

test "it costs just one unpredicted reading, like each of the other fields" {
  found = verdicts_in(on_two_plans(learn(survey_log(each(20, 60, 140), northing)[..week]), 7))
  for i, verdict in found { expect (verdict.error is none) == (i <= 6) }
}

test "it counts for readings that are only judged" {
  expect agree(errors(survey_log(10, northing), 8640), errors(survey_log(10, 0.0), 8640))
}

test "a snapshot gives an easting its coefficient" {
  fit = fit_of(on_two_plans(learn(survey_log(10, 500_000.0)) + [Step.snapshot], 7)[year])
  expect fit.rank == 7 and fit.noise()?.to_fixed(4) == "0.0010"
  expect fit.coefficients[6]?.to_fixed(3) == "1.000"
}

test "it counts after an early fill value in another field, but not after one in both" {
  var found = copy survey_log(10, northing)[..2 * week]
  var lowered = copy survey_log(10, 0.0)[..2 * week]
  (at, field) = (each(0, 3), each(1, 3, 5))
  (found[at].fields[field], lowered[at].fields[field]) = (9.96921e36, 9.96921e36)
  expect agree(errors(found, 2 * week), errors(lowered, 2 * week))

  found[at].fields[6] = 9.96921e36
  expect spread(errors(found, 2 * week)) > 0.003
}

test "a difference of two gauges beside the northing still changes nothing" {
  var found = survey_log(10, northing), lowered = survey_log(10, 0.0)
  for i in 0..year {
    a = 10_000.0 + F64(i * i % 41)
    b = a - F64(i % 13 - 6)
    found[i].fields.append([a, b, a - b])
    lowered[i].fields.append([a, b])
  }

  expect agree(errors(found), errors(lowered))
}

// The last wave counts from the last reading that's unpredicted.
test "a half-yearly wave can be in doubt for four days" {
  log = List.filled_by(week, i => {
    angle = tau * (40.0 + F64(i) / 144.0) / 365.0
    waves = [angle.sin(), angle.cos(), (2.0 * angle).sin(), (2.0 * angle).cos()]
    Reading { fields: [1.0, 1.8e9 + 600.0 * F64(i)].list() + waves, measured: F64(i).cos() }
  })

  found = verdicts_in(on_two_plans(learn(log), 6))
  expect found.count(verdict => verdict.error is none) == 6
  expect found.find_last_where(verdict => verdict.error is none) is some(last) and last / 144 == 4
}

// A constant, a clock, and waves of a year, a day and perhaps half a year, in any order.
fn smooth_columns(edit rng: random.Rng, count: Size) -> List<List<F64>> {
  (start, epoch) = (365.0 * rng.float(), if rng.chance(0.5) { 0.0 } else { 1.8e9 })
  var periods: List<F64> = if rng.chance(0.5) { [365.0, 1.0] } else { [365.0, 182.5, 1.0] }
  rng.shuffle(edit periods)

  var columns: List<List<F64>> = [
    List.filled(count, 1.0),
    List.filled_by(count, i => epoch + 600.0 * F64(i)),
  ]
  for period in periods {
    angles = List.filled_by(count, i => tau * (start + F64(i) / 144.0) / period)
    columns.append([angles.map(angle => angle.sin()), angles.map(angle => angle.cos())])
  }

  columns
}

type Few = Int where 1 <= it <= 3

// Each field sways by 3 mm around 300 km to 300,000 km, and may be stuck at first. The measurement
// follows them all, so leaving one out would put the errors off by some 3 mm.
test "real fields with large offsets count wherever they're listed, however the log begins" (
  seed: u32,
  offset_count: Few,
) {
  var rng = random.new(seed), lowered = smooth_columns(edit rng, 2 * week)
  var raised = copy lowered, widths = List.filled_by(2 * week, _ => 0.001 * rng.normal())
  for _ in 0..offset_count {
    base = 3e5 * (10.0).pow(3.0 * rng.float())
    stuck = if rng.chance(0.7) { 0 } else { rng.below(week / 2) }
    sways = List.filled_by(2 * week, i => if i < stuck { 0.0 } else { 0.003 * rng.normal() })
    for i, edit width in widths { width += sways[i] }

    place = if rng.chance(0.5) { raised.size } else { rng.below(raised.size) }
    lowered.insert(place, sways)
    raised.insert(place, sways.map(sway => base + sway))
  }

  expected = errors(log_of(lowered, widths), 2 * week)
  for i, error in errors(log_of(raised, widths), 2 * week) {
    expect (error - expected[i]).abs() < 0.0003
  }
}

type FieldCount = Int where 2 <= it <= 30

// The last field is stuck for a week, and from then on is that fraction to one side or the other.
// It counts from the one reading that's unpredicted.
test "a lasting difference counts if it's over one part in 10^13, and not if it's under" (
  seed: u32,
  field_count: FieldCount,
) {
  fraction = each(0.8e-13, 1.3e-13, 3e-13, 1e-12, 1e-9)
  var rng = random.new(seed)
  log = List.filled_by(week + 300, i => {
    var fields = List.filled_by(field_count, k => if k == 0 { 1.0 } else { rng.normal() })
    side = if i < week { 0.0 } else if i % 2 == 0 { 1.0 } else { -1.0 }
    fields[field_count - 1] = northing * (1.0 + side * fraction)
    Reading { fields, measured: side }
  })

  found = verdicts_in(steps.sequentially(field_count, learn(log)))
  expect found[week..].count(verdict => verdict.error is none)
    == if fraction > 1e-13 { 1 } else { 0 }
}

fn expect_no_change(columns: [List<F64>], redundant: List<F64>, widths: [F64]) {
  (without, with_extra) = (log_of(columns, widths), log_of(columns + [redundant], widths))
  expected = verdicts_in(steps.sequentially(columns.size, learn(without)))
  found = verdicts_in(on_two_plans(learn(with_extra), columns.size + 1))
  expect found.count(one => one.error is none) == expected.count(one => one.error is none)
  expect agree(scaled(found[week..]), scaled(expected[week..]))
}

fn settling_widths(count: Size) -> List<F64> {
  var rng = random.new(1)
  List.filled_by(count, i => 2.5 + 0.01 * rng.normal() + if i >= 36_000 { 0.08 } else { 0.0 })
}

// The fields of `seasons`, with the daily wave before the yearly one.
fn season_columns(start_day: Int, count: Size) -> List<List<F64>> {
  readings = List.filled_by(count, i => seasons(start_day, i))
  [0, 1, 4, 5, 2, 3].map(field => readings.map(fields => fields[field]))
}

// The yearly waves differ from the earlier fields by next to nothing at first, and so does this.
test "the sum of the yearly waves doesn't hide a settlement" {
  columns = season_columns(each(120, 130), year)
  total = List.filled_by(year, i => columns[4][i] + columns[5][i])
  expect_no_change(columns, total, settling_widths(year))
}

// About one in 2,000 of these would meet the shortcoming that the next test shows.
test "nor does a combination of a trend and seasons change the errors" {
  var rng = random.new(each(0..1000)), columns = season_columns(rng.below(365), week + 10)
  rng.shuffle(edit columns[1..])
  weights = columns.map(_ => if rng.chance(0.5) { 0.0 } else { rng.normal() })
  combined =
    List.filled_by(week + 10, i => List.filled_by(6, k => weights[k] * columns[k][i]).sum())
  expect_no_change(columns, combined, settling_widths(week + 10))
}

// The second field's difference is within the rule at first, and the third magnifies it.
test "a field that magnifies a doubtful difference too far costs an unpredicted reading" {
  (gain, count) = each((10.0, 2), (1000.0, 3))
  log = List.filled_by(100, i => {
    second = 1.0 + if i < 10 { 5e-14 * F64(i % 2) } else { F64(i).sin() }
    Reading { fields: [1.0, second, second - (1.0 - 1.0 / gain)], measured: F64(i).cos() }
  })

  expect verdicts_in(on_two_plans(learn(log), 3)).count(one => one.error is none) == count
}
