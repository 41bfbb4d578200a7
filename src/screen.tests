import random
import ../tests/support/awkward
import ./sequential { Fit }
import ./solve

type FieldCount = Int where 2 <= it <= 20
type BatchSize = Int where 1 <= it <= 200

test "a screen that's joined from two stages gives the sequential bits" (
  seed: u32,
  field_count: FieldCount,
  batch_size: BatchSize,
) {
  var rng = random.new(seed), fit = Fit.new(field_count), readings = Batch.new(field_count)
  all = awkward.readings(seed, field_count, 300)
  (split, early) = (1 + rng.below(field_count - 1), rng.below(30))
  var first = Stage.new(field_count, 0, split), second = Stage.new(field_count, split, field_count)
  readings.reset(30)
  for one in all[..early] {
    expect readings.add(0, one.fields, one.measured) is none
    _ = fit.add(one.fields, one.measured)
  }

  first.fold(edit readings)
  second.fold(edit readings)
  var screen = Screen.new(Stage.joined([first, second]))

  // This keeps out anything from most of the readings to none of them.
  limit = 0.1 + 4.0 * rng.float()
  fit.set_limit(limit)
  for group in all[early..].chunks(batch_size) {
    readings.reset(batch_size)
    for one in group {
      expect readings.add(0, one.fields, one.measured) is none
      readings.restrict_last(if rng.chance(0.005) { :judge_only } else { :within(limit) })
    }

    screen.fold(edit readings)
    for t, one in group {
      expected = if readings.rule(t) is :judge_only {
        fit.judge(one.fields, one.measured)
      } else {
        fit.submit(one.fields, one.measured)
      }

      expect awkward.error_bits(readings.error(t)) == awkward.error_bits(expected.error)
    }
  }

  var request = Token.for_all(field_count, all.size)
  screen.show(edit request)
  expect awkward.snapshot_bits(solve.solve(request)) == awkward.snapshot_bits(fit.snapshot())
}
