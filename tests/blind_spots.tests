// What README.md warns that a limit can't do, and what it says to do about each.

import conveyor { Fit, Verdict }
import random { Rng }
import ./support/logs { add, times_noise }
import ./support/outcomes { Outcome, fit_of, limit_of, noise_of, shown }
import ./support/steps { Step, on_two_plans }

// The fields are a constant and a spare one. The true width is 2, and the noise is 0.01.
fn gauge(edit rng: Rng, change: F64) -> F64 { 2.0 + change + 0.01 * rng.normal() }

const usual = [1.0, 0.0]

fn settled_fit(edit rng: Rng) -> Fit {
  var fit = Fit.new(2)
  fit.set_limit(0.04)
  for _ in 0..1000 { _ = fit.add(usual, gauge(edit rng, 0.0)) }
  fit
}

fn mean_error(verdicts: [Verdict]) -> F64 {
  verdicts.sum(verdict => verdict.error?.raw else panic("it's predicted")) / F64(verdicts.size)
}

fn learned(verdicts: [Verdict]) -> Int { verdicts.count(verdict => verdict.is_learned) }

test "a slow creep, or a change near the limit, is learned in part, and judging shows all of it" {
  var rng = random.new(1), learning = settled_fit(edit rng)
  frozen = copy learning
  is_creep = each(true, false)
  widths = List.filled_by(20_000, i => {
    gauge(edit rng, if is_creep { 0.05 * F64(i) / 20_000.0 } else { 0.05 })
  })

  submitted = widths.map(width => learning.submit(usual, width))
  expect learned(submitted[19_900..]) > 80
  expect mean_error(submitted[19_900..]) < 0.03
  expect (mean_error(widths[19_900..].map(width => frozen.judge(usual, width))) - 0.05).abs()
    < 0.005
}

test "a glitch in an unpredicted reading is learned, and then the good ones are set aside" {
  var rng = random.new(1), fit = Fit.new(2)
  fit.set_limit(0.04)
  expect fit.submit(usual, 9999.0) == Verdict { error: none, is_learned: true }
  expect learned(List.filled_by(100, _ => fit.submit(usual, gauge(edit rng, 0.0)))) == 0
}

test "after a lasting change readings go on being set aside, until a spare field takes it up" {
  var rng = random.new(1), fit = settled_fit(edit rng)
  expect learned(List.filled_by(1000, _ => fit.submit(usual, gauge(edit rng, 0.1)))) == 0
  expect learned(List.filled_by(1000, _ => fit.submit([1.0, 1.0], gauge(edit rng, 0.1)))) > 990
  expect fit.snapshot().coefficients[1] is some(change) and (change - 0.1).abs() < 0.002
}

test "a glitch that was learned widens a limit from the noise" {
  var rng = random.new(1), fit = Fit.new(2)
  for _ in 0..1000 { _ = fit.add(usual, gauge(edit rng, 0.0)) }
  _ = fit.add(usual, 9999.0)
  expect fit.set_limit_from_noise(4.0) > 1000.0
}

test "a gauge that barely moved gives a limit that sets all else aside, until it's lifted for a while" {
  var rng = random.new(1), fit = Fit.new(2)
  for _ in 0..1000 { _ = fit.add(usual, 2.0 + 1e-9 * rng.normal()) }
  for _ in 0..2 {
    expect fit.set_limit_from_noise(4.0) < 1e-8
    expect learned(List.filled_by(1000, _ => fit.submit(usual, gauge(edit rng, 0.0)))) == 0
  }

  fit.set_limit(none)
  for _ in 0..10_000 { _ = fit.add(usual, gauge(edit rng, 0.0)) }
  expect 0.035 < fit.set_limit_from_noise(4.0) < 0.04
}

// The second field is `offset` plus a sway of up to 5 mm, which the measurement follows. Returns
// a snapshot and then a limit of four times the noise.
fn after_swaying(offset: F64) -> List<Outcome> {
  log = List.filled_by(1001, i => {
    sway = F64(4 * i % 11 - 5) / 1000.0
    add(offset + sway, 100.0 + sway + F64(5 * i % 7 - 3) / 2000.0)
  })

  copy on_two_plans(log + [Step.snapshot, times_noise(4.0)])[log.size..]
}

test "a large offset gets a field flagged, and widens the noise and the limit, until it's taken off" {
  raised = after_swaying(5_400_000.0)
  expect fit_of(raised[0]).rank == 1 and fit_of(raised[0]).coefficients == [none, none]
  expect noise_of(raised[0]).to_fixed(4) == "0.0033" and limit_of(raised[1]).to_fixed(4) == "0.0133"

  lowered = after_swaying(0.0)
  expect fit_of(lowered[0]).rank == 2 and shown(fit_of(lowered[0])) == ["100.000", "1.000"]
  expect noise_of(lowered[0]).to_fixed(4) == "0.0010"
  expect limit_of(lowered[1]).to_fixed(4) == "0.0040"
}
