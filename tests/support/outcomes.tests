// What a step led to, and ways to compare and take apart a run's outcomes.

import conveyor { BadSubset, PredictionError, Refusal, Snapshot, Verdict }
import ./awkward
import ./exact { is_close }

pub type Outcome =
  | nothing
  | verdict(Verdict)
  | snapshot(Snapshot)
  | refused(Refusal)
  | bad_subset(BadSubset)
  | limit(F64)
  | bad_limit
  | no_noise

pub fn Outcome.bits(self) -> Text {
  match self {
    :verdict(verdict) => "{awkward.error_bits(verdict.error)} {verdict.is_learned}"
    :snapshot(snapshot) => awkward.snapshot_bits(snapshot)
    :limit(limit) => "limit {limit.bits()}"
    :nothing | :refused(_) | :bad_subset(_) | :bad_limit | :no_noise => "{self}"
  }
}

// Checks that two runs had the same outcomes, bit for bit, and that no number in them is NaN.
pub fn expect_same(found: [Outcome], expected: [Outcome]) {
  expect found.size == expected.size
  for i, outcome in found {
    expect outcome == expected[i]

    // Equal numbers only have different bits if they're zeros, and texts would slow a long log.
    if outcome is :verdict(verdict) and verdict.error is some(error) {
      if error.raw != 0.0 and error.scaled != 0.0 { continue }
    }

    expect outcome.bits() == expected[i].bits()
  }
}

fn error_of(outcome: Outcome, is_learned: Bool) -> PredictionError {
  :verdict(verdict) = outcome else panic("{outcome} isn't a reading's")
  expect verdict.is_learned == is_learned
  verdict.error else panic("the reading wasn't predicted")
}

pub fn learned(outcome: Outcome) -> PredictionError { error_of(outcome, true) }
pub fn kept_out(outcome: Outcome) -> PredictionError { error_of(outcome, false) }

pub fn unpredicted(is_learned: Bool) -> Outcome { :verdict(Verdict { error: none, is_learned }) }

pub fn fit_of(outcome: Outcome) -> Snapshot {
  :snapshot(fit) = outcome else panic("{outcome} isn't a snapshot")
  fit
}

// A fit's coefficients, to three places.
pub fn shown(fit: Snapshot) -> List<Text> {
  fit.coefficients.map(found => found.map(c => c.to_fixed(3)) else "none")
}

pub fn noise_of(outcome: Outcome) -> F64 { fit_of(outcome).noise() else panic("it has no noise") }

pub fn limit_of(outcome: Outcome) -> F64 {
  :limit(told) = outcome else panic("{outcome} isn't a limit")
  told
}

pub fn expect_fit(outcome: Outcome, readings: Int, coefficients: [F64]) {
  fit = fit_of(outcome)
  expect fit.readings == readings and fit.rank == coefficients.size
  for k, expected in coefficients {
    expect fit.coefficients[k] is some(found) and is_close(found, expected)
  }
}

pub fn verdicts_in(outcomes: [Outcome]) -> List<Verdict> {
  outcomes.filter_map(outcome => if outcome is :verdict(verdict) { some(verdict) } else { none })
}

pub fn scaled(found: [Verdict]) -> List<F64> {
  found.map(verdict => verdict.error?.scaled else panic("a reading wasn't predicted"))
}

pub fn mean(numbers: [F64]) -> F64 { numbers.sum() / F64(numbers.size) }
