// What a reading has to be, and what the fit says about one.

// The largest size of a number in a reading. The fit adds up squares, so one number near the top of
// F64's range would leave it infinite for good.
pub const max_magnitude = 1e100

// A reading whose cosines multiply to no more than this gets no error. A raw error is divided by
// that product, and this keeps it finite.
const least_cosines = 1e-150

// Why a reading was left out of the fit.
pub type Refusal = missing_field | extra_field | too_large

Refusal is Shown {
  fn text(self) -> Text {
    match self {
      :missing_field => "the reading has a missing field"
      :extra_field => "the reading has more fields than the fit"
      :too_large => "the reading has a number beyond 1e100"
    }
  }
}

// `raw` is the measurement minus what the earlier readings predicted for it. `scaled` is that,
// reduced to allow for how unsure the prediction was. While nothing changes, scaled errors have the
// same spread as the measurement's noise, so they're the ones to compare with a threshold.
pub data PredictionError { raw: F64, scaled: F64 }

// What became of a reading. `error` is none if the earlier readings couldn't predict it.
pub data Verdict { error: PredictionError?, is_learned: Bool }

// Whether a reading has exactly `field_count` fields, and a usable number in every place.
pub spec fn is_complete(field_count: Int, fields: [F64], measured: F64) -> Bool {
  fields.size == field_count
    and measured.abs() <= 1e100
    and every field in fields { field.abs() <= 1e100 }
}

// Returns the reason to leave a reading out, if there is one. NaN stands for a missing number.
pub fn refusal(field_count: Int, fields: [F64], measured: F64) -> Refusal? {
  claim (result is none) == is_complete(field_count, fields, measured)
  claim if fields.size < field_count or measured.is_nan() or fields.any(field => field.is_nan()) {
    result == :missing_field
  } else if fields.size > field_count {
    result == :extra_field
  } else {
    result is none or result == :too_large
  }

  if fields.size == field_count and is_usable(measured) and fields.all(is_usable) { return none }

  if fields.size < field_count or measured.is_nan() or fields.any(field => field.is_nan()) {
    :missing_field
  } else if fields.size > field_count {
    :extra_field
  } else {
    :too_large
  }
}

pub fn is_usable(number: F64) -> Bool { number.abs() <= max_magnitude }

// Works out a reading's error from what's left of its measurement after all of its rotations, and
// the product of their cosines. That product is 0 if the reading is the first of its kind, such as
// the first with any traffic, and then the earlier ones predict nothing.
pub fn prediction_error(remainder: F64, cosines: F64) -> PredictionError? {
  // The error spreads `1 / cosines` times as wide as the noise, and that has to be under 10^150.
  claim (result is none) == (cosines <= 1e-150)

  if cosines <= least_cosines { return none }
  PredictionError { raw: remainder / cosines, scaled: remainder }
}

// When a reading is to be learned.
pub type Rule = always | within(F64) | judge_only

// A limit has to be above zero, and at most 1e100.
pub data BadLimit { limit: F64 }

BadLimit is Shown {
  fn text(self) -> Text {
    "a limit has to be above 0 and at most 1e100, and {@limit} isn't"
  }
}

// A fit has no noise until it has learned more readings than its rank.
pub data NoNoise {}

NoNoise is Shown {
  fn text(self) -> Text { "the fit has too few readings to have any noise yet" }
}

pub spec fn is_limit(limit: F64?) -> Bool { limit is not some(most) or 0.0 < most <= 1e100 }

pub spec fn Rule.is_for(self, limit: F64?) -> Bool {
  if limit is some(most) { self is :within(own) and identical(own, most) } else { self is :always }
}

// The rule for usual readings under a limit, or under none.
pub fn Rule.for_limit(limit: F64?) -> Rule fails BadLimit {
  claim succeeds == is_limit(limit)
  claim if succeeds { result.is_for(limit) }

  most = limit else return :always
  if not (0.0 < most <= max_magnitude) { fail BadLimit { limit: most } }
  :within(most)
}

// Whether a reading with this error is learned.
pub fn Rule.learns(self, error: PredictionError?) -> Bool {
  claim result == match (self, error) {
    (:judge_only, _) => false
    (:within(limit), some(found)) => -limit <= found.scaled <= limit
    else => true
  }

  match self {
    :always => true
    :within(limit) => error is not some(found) or found.scaled.abs() <= limit
    :judge_only => false
  }
}
