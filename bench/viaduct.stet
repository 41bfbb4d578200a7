// Replays a viaduct's logged readings through the conveyor, and reads every result. It prints a
// digest of each load's answers, which no tuning may change, and logs how long each one took.
//
// With no arguments it runs the four usual loads. For another, give it
// `FIELDS READINGS [BURST [STAGES [BATCH_SIZE]]]`, where a burst of 0 means a replay.

import conveyor { Conveyor, Intake, Plan, Results }
import cores
import math { tau }
import random

// A replay has no bursts, and asks for a subset along with each snapshot.
data Load { plan: Plan, readings: Int, burst: Int = 0 }

const replay_period = 6000
const burst_period = 600

// The log is replayed in a loop, since a hundred million readings would fill the memory.
const logged_readings = 1009

// Each reading is a constant 1, temperatures, traffic loads, a dead sensor and the measurement.
fn make_log(field_count: Size) -> List<F64> {
  var rng = random.new(1), log = List<F64>()
  log.reserve(logged_readings * (field_count + 1))
  for i in 0..logged_readings {
    weather = 12.0 + 9.0 * (tau * F64(i) / F64(logged_readings)).sin()
    var width = 0.01 * rng.normal()
    for field in 0..field_count {
      value = if field == 0 {
        1.0
      } else if field == field_count - 1 {
        0.0
      } else if field < field_count / 2 {
        weather + 0.1 * F64(field) + 0.2 * rng.normal()
      } else if rng.chance(0.2) {
        200.0 + 600.0 * rng.float()
      } else {
        0.0
      }

      width += value / F64(400 + field)
      log.push(value)
    }

    if rng.chance(0.01) { log[log.size - 1 - rng.below(field_count)] = F64.nan() }
    log.push(width)
  }

  log
}

// Returns how many readings were refused.
fn feed(edit intake: Intake, load: Load, log: [F64]) -> Int {
  field_count = load.plan.field_count
  half = List.filled_by(field_count / 2, k => 2 * k)
  period = if load.burst == 0 { replay_period } else { burst_period }
  var refused = 0, at = 0, until_flush = load.burst, until_snapshot = period
  for id in 0..load.readings {
    admission = intake.add(id, log[at..at + field_count], log[at + field_count])
    if admission is :refused(_) { refused += 1 }
    at += field_count + 1
    if at == log.size { at = 0 }

    until_flush -= 1
    if until_flush == 0 {
      intake.flush()
      until_flush = load.burst
    }

    until_snapshot -= 1
    if until_snapshot == 0 {
      intake.snapshot(id)
      if load.burst == 0 { intake.subset(id, half) }
      until_snapshot = period
    }
  }

  refused
}

fn collect(edit results: Results) -> u64 {
  var digest: u64 = 0
  while results.next() is some(event) {
    match event {
      :predicted(id, error) =>
        digest = mix(digest, u64(id) +% error.raw.bits() +% error.scaled.bits())
      :unpredicted(id) => digest = mix(digest, u64(id))
      :snapshot(id, fit) => {
        digest = mix(digest, u64(id + fit.readings + fit.rank) +% fit.residual_squares.bits())
        for found in fit.coefficients { digest = mix(digest, (found else F64.nan()).bits()) }
      }
    }
  }

  digest
}

fn mix(digest: u64, bits: u64) -> u64 { digest.rotate_left(5) +% bits }

fn run(load: Load) {
  log = make_log(load.plan.field_count)
  start = Clock.monotonic()
  (refused, digest) = with Conveyor = conveyor.new(load.plan) {
    conveyor.run(
      threads => cores.each(threads, conveyor.work),
      (edit intake) => feed(edit intake, load, log),
      collect,
    )
  }

  Log.line("{load.plan.field_count} fields: {(Clock.monotonic() - start).micros() / 1000} ms")
  Console.print("{load.readings} of {load.plan.field_count}: {refused} refused, {digest.hex(16)}")
}

fn three_stages(field_count: Int) -> Plan { Plan { field_count, max_stages: 3 } }

fn main() {
  numbers = Env.args().map(arg => arg.to_int() else panic("the arguments are numbers"))
  if numbers is [field_count, readings, ..] {
    var plan = Plan { field_count, max_stages: numbers.get(3) else 3 }
    if numbers.get(4) is some(batch_size) { plan.batch_size = batch_size }
    run(Load { plan, readings, burst: numbers.get(2) else 0 })
    return
  }

  run(Load { plan: three_stages(8), readings: 100_000_000 })
  run(Load { plan: three_stages(24), readings: 30_000_000 })
  run(Load { plan: three_stages(200), readings: 1_000_000 })
  run(Load { plan: three_stages(24), readings: 2_000_000, burst: 20 })
}
