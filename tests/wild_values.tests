// Readings with a huge field, such as a logger's fill value.

import ./exact { is_close }
import ./kept_out { add, expect_fit, kept_out, learned, limit, play, unpredicted, with_snow }
import ./noise_limit { base }
import ./steps { Step }

const fill_value = 9.96921e36

test "a reading with a huge field gets its errors, and is held to the limit" {
  wild = [1e12, fill_value, -1e100]
  ending: List<Step> = [:snapshot, add(1e12, 1e12 + 2.0)]
  found = play(base() + [limit(1.0)] + wild.map(x => add(x, 2.0)) + ending)
  for i, x in wild {
    error = kept_out(found[7 + i])
    expect is_close(error.raw, -x) and is_close(error.scaled, (2.0).copysign(-x))
  }

  expect_fit(found[10], 6, [2.0, 1.0])
  expect is_close(learned(found[11]).scaled, 0.0)
}

test "with no limit it gets the same errors, and is learned" {
  error = learned(play(base() + [add(1e12, 2.0)])[6])
  expect is_close(error.raw, -1e12) and is_close(error.scaled, -2.0)
}

test "a field that has always been zero makes no difference, until it has a value" {
  all = (base() + [limit(1.0), add(fill_value, 2.0)]).map(step => with_snow(step))
  found = play(all + [with_snow(add(0.0, 9999.0), 5.0)], 3)
  expect is_close(kept_out(found[7]).scaled, -2.0)
  expect found[8] == unpredicted(true)
}
