// Readings with a huge field, such as a logger's fill value.

import conveyor { Plan }
import random
import ./support/awkward { Reading }
import ./support/exact { is_close }
import ./support/logs { add, base, limit, with_snow }
import ./support/outcomes { expect_fit, fit_of, kept_out, learned, unpredicted }
import ./support/steps { Step, on_many_plans }

const fill_value = 9.96921e36

test "a reading with a huge field gets its errors, and is held to the limit" {
  wild = [1e12, fill_value, -1e100]
  ending: List<Step> = [:snapshot, add(1e12, 1e12 + 2.0)]
  found = on_many_plans(base() + [limit(1.0)] + wild.map(x => add(x, 2.0)) + ending)
  for i, x in wild {
    error = kept_out(found[7 + i])
    expect is_close(error.raw, -x) and is_close(error.scaled, (2.0).copysign(-x))
  }

  expect_fit(found[10], 6, [2.0, 1.0])
  expect is_close(learned(found[11]).scaled, 0.0)
}

test "with no limit it gets the same errors, and is learned" {
  error = learned(on_many_plans(base() + [add(1e12, 2.0)])[6])
  expect is_close(error.raw, -1e12) and is_close(error.scaled, -2.0)
}

test "a field that has always been zero makes no difference, until it has a value" {
  all = (base() + [limit(1.0), add(fill_value, 2.0)]).map(step => with_snow(step))
  found = on_many_plans(all + [with_snow(add(0.0, 9999.0), 5.0)], 3)
  expect is_close(kept_out(found[7]).scaled, -2.0)
  expect found[8] == unpredicted(true)
}

type FieldCount = Int where 1 <= it <= 12
type Stages = Int where 1 <= it <= 4

// Every field moves the measurement by far more than the noise, so a wild one is always beyond the
// limit. Its scaled error levels off as it grows, and has done so by 10^8 times the usual.
test "however huge a field is, its reading gets the least-squares errors and is set aside" (
  seed: u32,
  field_count: FieldCount,
  max_stages: Stages,
) {
  var rng = random.new(seed), all = List<Step>()
  unit = (10.0).powi(rng.between(-45, 45))
  for _ in 0..40 {
    fields = List.filled_by(field_count, _ => unit * rng.normal())
    all.push(:add(Reading { fields, measured: fields.sum() / unit + 0.01 * rng.normal() }))
  }

  var wild = Reading {
    fields: List.filled_by(field_count, _ => unit * rng.normal()),
    measured: 0.0,
  }

  field = rng.below(field_count)
  wild.fields[field] = 1e8 * unit
  all.append([Step.snapshot, limit(0.04), :add(wild)])
  wild.fields[field] *= (10.0).pow(rng.float() * (91.9 - unit.log10()))
  all.append([Step.add(wild), :snapshot])

  found = steps.on_plans([Plan { field_count, max_stages }], all)
  expect found[44].bits() == found[40].bits()

  var raw = 0.0
  for k, coefficient in fit_of(found[40]).coefficients { raw -= (try coefficient) * wild.fields[k] }
  expect is_close(kept_out(found[43]).raw, raw)
  expect (kept_out(found[43]).scaled / kept_out(found[42]).scaled - 1.0).abs() < 1e-6
}
