// The tests simulate their threads. This compares the chain with the sequential calculation on real
// ones, up to the most stages that a plan can have.

import conveyor { Conveyor, Fit, Plan, Snapshot, Verdict }
import cores
import random { Rng }

const snapshot_period = 997

// The last two fields repeat each other, and one reading in fifty has a gap.
fn draw(edit rng: Rng, edit fields: [F64]) -> F64 {
  for edit field in fields { field = rng.normal() }
  fields[fields.size - 1] = 3.0 * fields[fields.size - 2]
  if rng.below(50) == 0 { fields[rng.below(fields.size)] = F64.nan() }
  fields[0] + rng.normal()
}

// From reading `strict` on, a few are only judged, and the limit comes and goes. The noise is 1.
fn is_judged(id: Int, strict: Int) -> Bool { id >= strict and id % 301 == 0 }

fn limit_for(id: Int) -> F64? { [some(3.0), some(0.7), none][id / 100 % 3] }

// Now and then it's taken from the noise, the first time while each stage still has its rows.
fn asks_for_noise(id: Int, strict: Int) -> Bool { id >= strict and (id - strict) % 97 == 0 }

fn put_verdict(edit bits: List<u64>, id: Int, verdict: Verdict) {
  bits.extend([u64(id), if verdict.is_learned { 1 } else { 0 }])
  if verdict.error is some(found) { bits.extend([found.raw.bits(), found.scaled.bits()]) }
}

fn put_snapshot(edit bits: List<u64>, id: Int, fit: Snapshot) {
  bits.extend([u64(id), u64(fit.readings), u64(fit.rank), fit.residual_squares.bits()])
  for coefficient in fit.coefficients { bits.push((coefficient else F64.nan()).bits()) }
}

fn sequential(field_count: Size, count: Int, strict: Int) -> List<u64> {
  var rng = random.new(1), fields = List.filled(field_count, 0.0)
  var fit = Fit.new(field_count), bits = List<u64>(), limits = List<u64>()
  for id in 0..count {
    measured = draw(edit rng, edit fields)
    if id >= strict { fit.set_limit(limit_for(id)) }
    if asks_for_noise(id, strict) { limits.push(fit.set_limit_from_noise(0.7).bits()) }
    if not fields.any(field => field.is_nan()) {
      verdict = if is_judged(id, strict) {
        fit.judge(fields, measured)
      } else {
        fit.submit(fields, measured)
      }

      put_verdict(edit bits, id, verdict)
    }

    if (id + 1) % snapshot_period == 0 {
      put_snapshot(edit bits, id, fit.snapshot())
      put_snapshot(edit bits, id, fit.subset([field_count - 1, 0]))
    }
  }

  bits + limits
}

fn chained(plan: Plan, count: Int, strict: Int) -> List<u64> {
  (all_limits, all_bits) = with Conveyor = conveyor.new(plan) {
    conveyor.run(
      threads => cores.each(threads, conveyor.work),
      (edit intake) => {
        var rng = random.new(1), fields = List.filled(plan.field_count, 0.0), limits = List<u64>()
        for id in 0..count {
          measured = draw(edit rng, edit fields)
          if id >= strict { intake.set_limit(limit_for(id)) }
          if asks_for_noise(id, strict) { limits.push(intake.set_limit_from_noise(0.7).bits()) }
          _ = if is_judged(id, strict) {
            intake.judge(id, fields, measured)
          } else {
            intake.add(id, fields, measured)
          }

          if id % 4000 >= 3000 and id % 5 == 0 { intake.flush() }
          if (id + 1) % snapshot_period == 0 {
            intake.snapshot(id)
            intake.subset(id, [plan.field_count - 1, 0])
          }
        }

        limits
      },
      (edit results) => {
        var bits = List<u64>()
        while results.next_answer() is some(answer) {
          match answer {
            :reading(id, verdict) => put_verdict(edit bits, id, verdict)
            :snapshot(id, fit) => put_snapshot(edit bits, id, fit)
          }
        }

        bits
      },
    )
  }

  all_bits + all_limits
}

// Tries a run that keeps nothing out, and one that begins to halfway through.
fn expect_same(field_count: Size, count: Int, stage_counts: [Int], batch_sizes: [Int]) {
  for strict in [count, count / 2] {
    expected = sequential(field_count, count, strict)
    for max_stages in stage_counts {
      for batch_size in batch_sizes {
        plan = Plan { field_count, max_stages, batch_size }
        if chained(plan, count, strict) != expected {
          panic("{plan} doesn't give the sequential bits, keeping readings out from {strict} on")
        }
      }
    }
  }
}

fn main() {
  for field_count in [3, 14, 41] {
    expect_same(field_count, 10_000, [1, 3, 8], [1, 13, 256, 5000])
  }

  expect_same(300, 1000, [4, 255], [16])
}
