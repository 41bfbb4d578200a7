// The tests simulate their threads. This compares the chain with the sequential calculation on real
// ones, up to the most stages that a plan can have.

import conveyor { Conveyor, Fit, Plan, PredictionError, Snapshot }
import cores
import random { Rng }

const snapshot_period = 997

// The last two fields repeat each other, and one reading in fifty has a gap.
fn draw(edit rng: Rng, edit fields: [F64]) -> F64 {
  for edit field in fields { field = rng.normal() }
  fields[fields.size - 1] = 3.0 * fields[fields.size - 2]
  if rng.below(50) == 0 { fields[rng.below(fields.size)] = F64.nan() }
  fields[0] + rng.normal()
}

fn put_error(edit bits: List<u64>, id: Int, error: PredictionError?) {
  bits.push(u64(id))
  if error is some(found) { bits.extend([found.raw.bits(), found.scaled.bits()]) }
}

fn put_snapshot(edit bits: List<u64>, id: Int, fit: Snapshot) {
  bits.extend([u64(id), u64(fit.readings), u64(fit.rank), fit.residual_squares.bits()])
  for coefficient in fit.coefficients { bits.push((coefficient else F64.nan()).bits()) }
}

fn sequential(field_count: Size, count: Int) -> List<u64> {
  var rng = random.new(1), fields = List.filled(field_count, 0.0)
  var fit = Fit.new(field_count), bits = List<u64>()
  for id in 0..count {
    measured = draw(edit rng, edit fields)
    if not fields.any(field => field.is_nan()) {
      put_error(edit bits, id, fit.add(fields, measured))
    }

    if (id + 1) % snapshot_period == 0 {
      put_snapshot(edit bits, id, fit.snapshot())
      put_snapshot(edit bits, id, fit.subset([field_count - 1, 0]))
    }
  }

  bits
}

fn chained(plan: Plan, count: Int) -> List<u64> {
  (_, all_bits) = with Conveyor = conveyor.new(plan) {
    conveyor.run(
      threads => cores.each(threads, conveyor.work),
      (edit intake) => {
        var rng = random.new(1), fields = List.filled(plan.field_count, 0.0)
        for id in 0..count {
          measured = draw(edit rng, edit fields)
          _ = intake.add(id, fields, measured)
          if id % 4000 >= 3000 and id % 5 == 0 { intake.flush() }
          if (id + 1) % snapshot_period == 0 {
            intake.snapshot(id)
            intake.subset(id, [plan.field_count - 1, 0])
          }
        }
      },
      (edit results) => {
        var bits = List<u64>()
        while results.next() is some(event) {
          match event {
            :predicted(id, error) => put_error(edit bits, id, error)
            :unpredicted(id) => put_error(edit bits, id, none)
            :snapshot(id, fit) => put_snapshot(edit bits, id, fit)
          }
        }

        bits
      },
    )
  }

  all_bits
}

fn expect_same(field_count: Size, count: Int, stage_counts: [Int], batch_sizes: [Int]) {
  expected = sequential(field_count, count)
  for max_stages in stage_counts {
    for batch_size in batch_sizes {
      plan = Plan { field_count, max_stages, batch_size }
      if chained(plan, count) != expected { panic("{plan} doesn't give the sequential bits") }
    }
  }
}

fn main() {
  for field_count in [3, 14, 41] {
    expect_same(field_count, 10_000, [1, 3, 8], [1, 13, 256, 5000])
  }

  expect_same(300, 1000, [4, 255], [16])
}
