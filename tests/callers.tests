// Callers may match on every case and field of these types, so one more of either would break them.

import conveyor { Admission, Event, PredictionError, Snapshot }

fn describe(event: Event) -> Text {
  match event {
    :predicted(id, PredictionError { raw, scaled }) => "{id}: {raw} {scaled}"
    :unpredicted(id) => "{id}: unpredicted"
    :snapshot(id, Snapshot { fields, coefficients, readings, rank, residual_squares }) =>
      "{id}: {fields} {coefficients.size} {readings} {rank} {residual_squares}"
  }
}

fn is_accepted(admission: Admission) -> Bool {
  match admission {
    :accepted => true
    :refused(:missing_field | :extra_field | :too_large) => false
  }
}

expect describe(:predicted(1, PredictionError { raw: 3.0, scaled: 2.0 })) == "1: 3 2"
expect is_accepted(:accepted)
