// Steps by their kind alone, for tests that are about what's submitted when. None of them keeps a
// reading out.

import ./awkward { Reading }
import ./outcomes { Outcome, expect_same }
import ./steps { Step, sequentially }

pub type Kind =
  | add
  | add_missing
  | add_short
  | add_long
  | snapshot
  | subset
  | bad_subset
  | bad_multiple
  | flush
  | pause

// Each step uses the reading at its own position, which is also its id.
pub fn steps_for(kinds: [Kind], readings: [Reading], pause: Duration) -> List<Step> {
  List<Step>.filled_by(kinds.size, id => {
    one = readings[id]
    match kinds[id] {
      :add => :add(one)
      :add_missing => :add(Reading { ..one, fields: with_gap(one.fields, id) })
      :add_short => :add(Reading { ..one, fields: copy one.fields[1..] })
      :add_long => :add(Reading { ..one, fields: one.fields + [1.0] })
      :snapshot => :snapshot
      :subset => :subset(some_fields(one.fields.size, id))
      :bad_subset => :subset([one.fields.size])
      :bad_multiple => :noise_limit(-1.0)
      :flush => :flush
      :pause => :pause(pause)
    }
  })
}

fn with_gap(fields: [F64], at: Int) -> List<F64> {
  var gapped = copy fields
  gapped[at % fields.size] = F64.nan()
  gapped
}

// Picks about half of the fields, last first.
fn some_fields(field_count: Size, id: Int) -> List<Int> {
  List
    .filled_by(field_count, field => field)
    .filter(field => ((id >> (field % 5)) & 1) == 1)
    .reversed()
}

// Checks the outcomes of those steps. The bad ones have to be refused for the right reason, and the
// rest have to have the bits that `Fit` gives when it's never shown the bad ones.
pub fn expect_sequential(field_count: Size, kinds: [Kind], steps: [Step], found: [Outcome]) {
  expect found.size == kinds.size

  var good_steps = List<Step>(), good_outcomes = List<Outcome>()
  for id, kind in kinds {
    match kind {
      :add_missing | :add_short => expect found[id] == :refused(:missing_field)
      :add_long => expect found[id] == :refused(:extra_field)
      :bad_subset => expect found[id] == :bad_subset(:unknown_field(field_count))
      :bad_multiple => expect found[id] is :no_noise | :bad_limit
      :add | :snapshot | :subset | :flush | :pause => {
        expect found[id] is :verdict(_) | :snapshot(_) | :nothing
        good_steps.push(steps[id])
        good_outcomes.push(found[id])
      }
    }
  }

  expect_same(good_outcomes, sequentially(field_count, good_steps))
}
