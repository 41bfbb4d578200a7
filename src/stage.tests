import ../tests/support/awkward
import ./sequential { Fit }
import ./solve

// Takes readings through two stages that meet at `split`, and through the sequential calculation.
fn expect_same_bits(seed: u32, field_count: Size, split: Size, batch_size: Size, count: Size) {
  var stages = [Stage.new(field_count, 0, split), Stage.new(field_count, split, field_count)]
  var fit = Fit.new(field_count), readings = Batch.new(field_count)
  all = awkward.readings(seed, field_count, count)
  for group in all.chunks(batch_size) {
    readings.reset(batch_size)
    for one in group { expect readings.add(0, one.fields, one.measured) is none }
    for edit stage in stages { stage.fold(edit readings) }

    for t, one in group {
      expected = fit.add(one.fields, one.measured)
      expect awkward.error_bits(readings.error(t)) == awkward.error_bits(expected)
    }
  }

  var request = Token.for_all(field_count, count)
  for stage in stages { stage.show(edit request) }
  expect awkward.snapshot_bits(solve.solve(request)) == awkward.snapshot_bits(fit.snapshot())
}

type FieldCount = Int where 1 <= it <= 40
type BatchSize = Int where 1 <= it <= 150

test "stages give the sequential bits, wherever the rows are split" (
  seed: u32,
  field_count: FieldCount,
  split: u8,
  batch_size: BatchSize,
) {
  expect_same_bits(seed, field_count, split % field_count, batch_size, 150)
}

test "stages give the sequential bits at every width of strip" {
  field_count = each(1..=36)
  expect_same_bits(u32(field_count), field_count, field_count / 2, 70, 80)
}

test "stages give the sequential bits when readings have many strips" {
  expect_same_bits(1, each(70, 400), 33, 50, 100)
}

test "stages give the sequential bits when a batch has several blocks" (seed: u32) {
  expect_same_bits(seed, 11, 4, 2 * max_block + 21, 3 * max_block)
}
