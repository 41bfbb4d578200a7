// Awkward readings, and a way to compare answers bit for bit.

import conveyor { Event, PredictionError, Snapshot }
import random

pub data Reading { fields: List<F64>, measured: F64 }

// Each field has a habit: it may be constant, start late, repeat others or take extreme values.
pub fn readings(seed: u32, field_count: Size, count: Size) -> List<Reading> {
  var rng = random.new(seed), all = List<Reading>()
  habits = List.filled_by(field_count, _ => rng.below(12))
  late = rng.below(count + 1)
  for i in 0..count {
    var fields = List<F64>()
    for habit in habits {
      field = match habit {
        0 => 0.1
        1 => if i < late { 0.0 } else { rng.normal() }
        2 => 3.0 * (fields.last() else 0.0) - (fields.first() else 0.0) / 7.0
        3 => if i < late { fields.first() else 1.0 } else { rng.normal() }
        4 => rng.choice([0.0, -0.0, 1.0, 5e-324, -1e-110, 1e60]) else panic("it has choices")
        else => rng.normal()
      }

      fields.push(field)
    }

    all.push(Reading { fields, measured: rng.normal() })
  }

  all
}

// `==` on floats takes 0 and -0 for the same, so answers are compared as these texts.
pub fn error_bits(error: PredictionError?) -> Text {
  found = error else return "unpredicted"
  "{found.raw.bits()} {found.scaled.bits()}"
}

pub fn snapshot_bits(snapshot: Snapshot) -> Text {
  coefficients = snapshot.coefficients.map(found => found.map(c => "{c.bits()}") else "flagged")
  "{snapshot.fields} {coefficients} {snapshot.readings} {snapshot.rank} "
    + "{snapshot.residual_squares.bits()}"
}

pub fn event_bits(event: Event) -> Text {
  match event {
    :predicted(id, error) => "{id}: {error_bits(error)}"
    :unpredicted(id) => "{id}: {error_bits(none)}"
    :snapshot(id, snapshot) => "{id}: {snapshot_bits(snapshot)}"
  }
}
