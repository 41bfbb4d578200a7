// What a screen's claims say about the model, and the lemma that their proofs use.

part of screen

pub spec fn Screen.field_count(self) -> Int { @rows.layout.field_count }

// Whether the rows are those of what's learned of a history's first `t` readings.
spec fn Screen.has_learned(self, past: History, t: Int) -> Bool {
  past.field_count == @field_count() and @rows.follows(past.stream(t), past.learned(t).size)
}

pub spec fn Screen.follows(self, past: History, t: Int) -> Bool {
  @readings == t and @has_learned(past, t)
}

// A batch's place in a history, which is the number of its first reading.
pub spec data Visit { past: History, first: Int }

// Whether a batch has the history's readings from `start` on, as they were submitted.
pub spec fn Visit.has_submitted(self, readings: Batch, start: Int) -> Bool {
  @past.stays_finite()
    and @past.field_count == readings.layout.field_count
    and 0 <= @first <= @past.readings.size - readings.size
    and 0 <= start
    and every t in start..readings.size {
      identical(readings.rule(t), @past.rule(@first + t))
        and readings.has_numbers(t, @past.readings[@first + t])
    }
}

// Whether a batch's first `count` readings have the history's errors.
pub spec fn Visit.has_errors(self, readings: Batch, count: Int) -> Bool {
  count <= readings.size
    and every t in 0..count { identical(readings.error(t), @past.error(@first + t)) }
}

// Whether the screen and a batch are as a history has them, when reading `start` is next.
spec fn Screen.is_at(self, visit: Visit, readings: Batch, start: Int) -> Bool {
  @has_learned(visit.past, visit.first + start) and visit.has_submitted(readings, start)
}

// Whether it has dealt with the readings in `trial` as the history does.
spec fn Screen.has_settled(self, visit: Visit, start: Int) -> Bool {
  @has_learned(visit.past, visit.first + start + @trial.size)
    and Visit { ..visit, first: visit.first + start }.has_errors(@trial, @trial.size)
}

// The trip that `count` readings from `start` on make, when they're tried out.
spec fn Visit.trip(self, start: Int, count: Int) -> Trip {
  Trip {
    stream: @past.tried(@first + start, @first + start + count),
    first: @past.learned(@first + start).size,
  }
}

spec fn Visit.begins_trial(self, rows: Stage, trial: Batch, start: Int) -> Bool {
  trip = @trip(start, trial.size)
  trip.holds(trial)
    and rows.follows(trip.stream, trip.first)
    and trip.has_submitted(trial, 0, trial.size)
}

spec fn Visit.ends_trial(self, rows: Stage, trial: Batch, start: Int) -> Bool {
  trip = @trip(start, trial.size)
  rows.follows(trip.stream, trip.first + trial.size)
    and every t in 0..trial.size { identical(trial.error(t), trip.stream.error(trip.first + t)) }
}

proof fn trial_begins(visit: Visit, rows: Stage, readings: Batch, trial: Batch, start: Int) {
  spec t = visit.first + start

  require visit.has_submitted(readings, start), trial.has_numbers_of(readings, start)
  require rows.layout == readings.layout,
    rows.follows(visit.past.stream(t), visit.past.learned(t).size)

  claim visit.begins_trial(rows, trial, start)

  spec trip = visit.trip(start, trial.size)
  follows_either(rows, visit.past.stream(t), trip.stream, trip.first)
}
