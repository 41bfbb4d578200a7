// The model for a run that keeps readings out. A `Stream` only has readings that are learned, so
// this says which those are, and what error each of the others gets.

import ../reading { PredictionError, Rule }
import ./model { Stream, ignores_later }

// A run's accepted readings, past and future, and the rule for each.
pub spec data History { field_count: Int, readings: List<List<F64>>, rules: List<Rule> }

pub spec fn History.rule(self, t: Int) -> Rule { @rules.get(t) else :always }

// Those of the first `t` readings that are learned.
pub spec fn History.learned(self, t: Int) -> List<List<F64>> {
  decreases (t, 0)

  if t <= 0 or t > @readings.size { return [] }
  before = @learned(t - 1)
  if @rule(t - 1).learns(@error(t - 1)) { before + [@readings[t - 1]] } else { before }
}

// A reading's error is what it would get by being learned right after those that were.
pub spec fn History.error(self, t: Int) -> PredictionError? {
  decreases (t, 2)

  @tried(t, t + 1).error(@learned(t).size)
}

// What was learned before `start`, and then all the readings from there up to `end`.
pub spec fn History.tried(self, start: Int, end: Int) -> Stream {
  decreases (start, 1)

  more = if 0 <= start <= end <= @readings.size { @readings[start..end] } else { [] }
  Stream { field_count: @field_count, readings: @learned(start) + more }
}

pub spec fn History.stream(self, t: Int) -> Stream { @tried(t, t) }

// What the screen's proofs suppose, which is that nothing overflows in any trial.
pub spec fn History.stays_finite(self) -> Bool {
  opaque
  every end in 0..=@readings.size {
    every start in 0..=end { @tried(start, end).stays_finite() }
  }
}

// Whether a trial's errors let its first `count` readings be learned.
pub spec fn History.passes(self, start: Int, end: Int, count: Int) -> Bool {
  every t in 0..count {
    @rule(start + t).learns(@tried(start, end).error(@learned(start).size + t))
  }
}

// A trial is right up to the first reading that has to be kept out, and gives that one's error too.
pub proof fn trial_is_right(history: History, start: Int, end: Int, count: Int) {
  require history.field_count >= 0, 0 <= start <= start + count <= end <= history.readings.size
  require history.passes(start, end, count)
  decreases count

  spec trial = history.tried(start, end)
  spec first = history.learned(start).size
  claim identical(
    history.learned(start + count),
    history.learned(start) + history.readings[start..start + count],
  )
  claim every t in 0..min(count + 1, end - start) {
    identical(history.error(start + t), trial.error(first + t))
  }

  if count > 0 { trial_is_right(history, start, end, count - 1) }
  if start + count < end {
    ignores_later(history.tried(start + count, start + count + 1), trial, first + count + 1)
  }
}
