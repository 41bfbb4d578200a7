// The sequential calculation, which takes one reading at a time on the caller's thread. It defines
// the bits that the conveyor has to give, so it's kept plain, and has its own copy of the
// rotations.

import ./proofs/model { Stream, cosine_between, kept, passed_on, span_takes }
import ./reading { BadLimit, NoNoise, PredictionError, Refusal, Rule, Verdict }
import ./solve { Snapshot }
import ./span { Span }
import ./token { BadSubset, Token }

// One row of the triangular matrix. The pivot is its entry on the diagonal, and `entries` are those
// to the right of that, ending with the measurement's.
type Row {
  entries: List<F64>,
  has_started: Bool = false,  // Until a reading starts the row, its pivot and entries are 0.
  pivot: F64 = 0.0,
  squares: F64 = 0.0,  // The pivot is the root of `squares + lost`.
  lost: F64 = 0.0,     // What rounding took from `squares`, which adds up if a field is constant.
}

// Whether this is row `i` after a stream's first `t` readings.
spec fn Row.follows(self, stream: Stream, t: Int, i: Int) -> Bool {
  @has_started == stream.has_started(t, i)
    and identical(@pivot, stream.pivot(t, i))
    and identical(@squares, stream.squares(t, i))
    and identical(@lost, stream.lost(t, i))
    and every k, entry in @entries { identical(entry, stream.entry(t, i, i + 1 + k)) }
}

// A least-squares fit of a measurement to a fixed number of fields.
pub type Fit {
  rows: List<Row>,
  span: Span,
  readings: Int = 0,  // How many have been learned.
  residual_squares: F64 = 0.0,
  rule: Rule = :always,  // For the readings that aren't only judged.
}
  claim every i, row in @rows { row.entries.size == @rows.size - i }
  claim @span.states.size == @rows.size

// Whether this is the fit to a stream's first `t` readings.
internal spec fn Fit.follows(self, stream: Stream, t: Int) -> Bool {
  @rows.size == stream.field_count
    and 0 <= @readings == t
    and stream.has_span(t, @span)
    and identical(@residual_squares, stream.residual_squares(t))
    and every i, row in @rows { row.follows(stream, t, i) }
}

// A fit doesn't depend on the readings that it hasn't had yet.
internal proof fn follows_either(fit: Fit, a: Stream, b: Stream, t: Int) {
  require fit.follows(a, t), model.begin_alike(a, b, t)

  claim fit.follows(b, t)

  model.ignores_later(a, b, t)
}

internal spec fn Fit.field_count(self) -> Int { @rows.size }

internal spec fn Fit.usual_rule(self) -> Rule { @rule }

pub fn Fit.new(field_count: Size) -> Fit {
  claim result.rule is :always
  claim every stream: Stream {
    if stream.field_count == field_count { result.follows(stream, 0) }
  }

  Fit {
    rows: List.filled_by(field_count, i => Row { entries: List.filled(field_count - i, 0.0) }),
    span: Span.new(field_count),
  }
}

// From the next reading on, sets aside those whose scaled error is beyond `limit`. None lifts it.
pub fn Fit.set_limit(edit self, limit: F64?) fails BadLimit {
  claim succeeds == reading.is_limit(limit)
  claim identical(self, Fit { ..old self, rule: @rule })
  claim if succeeds { @rule.is_for(limit) } else { identical(@rule, old @rule) }

  @rule = Rule.for_limit(limit)
}

// Sets the limit to a multiple of the noise that a snapshot would give now, and returns that limit.
// It doesn't follow the noise afterward. A noise of at most one part in 10^12 of the measurements
// counts as zero, which gives no valid limit. If this fails, the old limit stands.
pub fn Fit.set_limit_from_noise(edit self, multiple: F64) -> F64 fails NoNoise | BadLimit {
  spec found = solve.noise_for_limit((old self).whole())
  claim if found is not some(noise) {
    fails NoNoise
  } else if reading.is_limit(multiple * noise) {
    succeeds and identical(result, multiple * noise)
  } else {
    fails BadLimit
  }

  claim identical((old self).snapshot(), solve.solve((old self).whole()))

  // It leaves the fit as `set_limit` would.
  claim identical(self, Fit { ..old self, rule: @rule })
  claim if succeeds { @rule.is_for(result) } else { identical(@rule, old @rule) }

  limit = multiple * (solve.noise_for_limit(@whole()) else fail NoNoise {})
  @set_limit(limit)
  limit
}

// Learns a reading, unless it's beyond the limit. Returns its error, or none if the earlier
// readings can't predict it.
pub fn Fit.add(edit self, fields: [F64], measured: F64) -> PredictionError? fails Refusal {
  claim succeeds == reading.is_complete(old @rows.size, fields, measured)
  claim if fails { identical(self, old self) }
  claim if succeeds and @rule is :always { @readings == old @readings + 1 }

  spec t = old @readings
  claim every stream: Stream {
    if succeeds and (old self).follows(stream, t) and stream.has(t, fields, measured) {
      identical(result, stream.error(t))
        and if @rule.learns(result) { @follows(stream, t + 1) } else { identical(self, old self) }
    }
  }

  @submit(fields, measured).error
}

// The same, and it also says whether the reading was learned.
pub fn Fit.submit(edit self, fields: [F64], measured: F64) -> Verdict fails Refusal {
  claim succeeds == reading.is_complete(old @rows.size, fields, measured)
  claim identical(@rule, old @rule)

  // A reading that isn't learned leaves no trace.
  claim if succeeds and result.is_learned {
    @readings == old @readings + 1
  } else {
    identical(self, old self)
  }

  spec t = old @readings
  claim every stream: Stream {
    if succeeds and (old self).follows(stream, t) and stream.has(t, fields, measured) {
      identical(result.error, stream.error(t))
        and result.is_learned == @rule.learns(stream.error(t))
        and (not result.is_learned or @follows(stream, t + 1))
    }
  }

  if @rule is not :always {
    verdict = @judge(fields, measured)
    if not @rule.learns(verdict.error) { return verdict }
  }

  Verdict { error: @learn(fields, measured), is_learned: true }
}

// Folds a reading into the fit, and returns its error.
fn Fit.learn(edit self, fields: [F64], measured: F64) -> PredictionError? fails Refusal {
  claim succeeds == reading.is_complete(old @rows.size, fields, measured)
  claim if fails { identical(self, old self) } else { @readings == old @readings + 1 }

  // Its numbers are the model's.
  spec t = old @readings
  claim every stream: Stream {
    if succeeds and (old self).follows(stream, t) and stream.has(t, fields, measured) {
      @follows(stream, t + 1) and identical(result, stream.error(t))
    }
  }

  if reading.refusal(@rows.size, fields, measured) is some(why) { fail why }
  if not @span.is_familiar(@readings, fields) { @span.sample(@readings, fields) }
  prove every stream: Stream {
    if (old self).follows(stream, t) and stream.has(t, fields, measured) {
      stream.has_span(t + 1, @span)
    }
  } by {
    span_takes(stream, t, old @span, fields)
  }

  var rest = copy fields, cosines = 1.0
  rest.push(measured)
  for i, edit row in @rows {
    invariant every j in i..@rows.size { identical(@rows[j], old @rows[j]) }
    invariant every stream: Stream {
      if (old self).follows(stream, t) and stream.has(t, fields, measured) {
        identical(cosines, stream.cosines(t, i))
          and (every j in 0..i { @rows[j].follows(stream, t + 1, j) })
          and every column in i..rest.size { identical(rest[column], stream.left(t, i, column)) }
      }
    }

    if not row.has_started {
      if not (@span.is_independent(i) and span.can_start(rest[i])) { continue }
      row.has_started = true
    }

    lead = rest[i]
    cosines *= row.rotate(lead, edit rest[i + 1..])
  }

  remainder = rest[fields.size]
  @residual_squares += remainder * remainder
  @readings += 1
  reading.prediction_error(remainder, cosines)
}

// Gives the error that `add` would, without learning the reading.
pub fn Fit.judge(self, fields: [F64], measured: F64) -> Verdict fails Refusal {
  claim succeeds == reading.is_complete(@rows.size, fields, measured)
  claim if succeeds { not result.is_learned }
  claim every stream: Stream {
    if succeeds and @follows(stream, @readings) and stream.has(@readings, fields, measured) {
      identical(result.error, stream.error(@readings))
    }
  }

  if reading.refusal(@rows.size, fields, measured) is some(why) { fail why }

  prove every stream: Stream {
    if @follows(stream, @readings) and stream.has(@readings, fields, measured) {
      stream.has_next_span(@readings, @span, fields)
    }
  } by {
    span_takes(stream, @readings, @span, fields)
  }

  error = if @span.is_familiar(@readings, fields) {
    @predict(@span, fields, measured)
  } else {
    @predict(@span.with_sample(@readings, fields), fields, measured)
  }

  Verdict { error, is_learned: false }
}

// `seen` is the span as learning the reading would leave it.
fn Fit.predict(self, seen: Span, fields: [F64], measured: F64) -> PredictionError? {
  proved require fields.size == @rows.size

  claim every stream: Stream {
    if @is_before(stream, seen, fields, measured) { identical(result, stream.error(@readings)) }
  }

  var rest = copy fields, cosines = 1.0
  rest.push(measured)
  for i, row in @rows {
    invariant every stream: Stream {
      if @is_before(stream, seen, fields, measured) {
        identical(cosines, stream.cosines(@readings, i)) and every column in i..rest.size {
          identical(rest[column], stream.left(@readings, i, column))
        }
      }
    }

    lead = rest[i]
    if row.has_started or (seen.is_independent(i) and span.can_start(lead)) {
      cosines *= row.pass(lead, edit rest[i + 1..])
    }
  }

  reading.prediction_error(rest[fields.size], cosines)
}

// Whether a reading is the next of the stream that the fit follows, and leaves that span.
spec fn Fit.is_before(self, stream: Stream, seen: Span, fields: [F64], measured: F64) -> Bool {
  @follows(stream, @readings)
    and stream.has(@readings, fields, measured)
    and stream.has_span(@readings + 1, seen)
}

// The fit to all the fields.
pub fn Fit.snapshot(self) -> Snapshot { solve.solve(@whole()) }

// The fit that the same readings would give if they had only these fields.
pub fn Fit.subset(self, fields: [Int]) -> Snapshot fails BadSubset {
  solve.solve(@shown_to(Token.new(@rows.size, fields, @readings)))
}

// A token that has all of the matrix.
fn Fit.whole(self) -> Token { @shown_to(Token.for_all(@rows.size, @readings)) }

// Shows every row to a token.
internal fn Fit.shown_to(self, take request: Token) -> Token {
  proved require request.field_count == @field_count()

  claim identical(result.form(), old request.form())
  claim every stream: Stream {
    if @follows(stream, old request.readings) and old request.has_rows(stream, 0) {
      result.is_complete(stream)
    }
  }

  for i, row in @rows {
    for k in 0..request.fields.size + 1 {
      invariant every stream: Stream {
        if @follows(stream, request.readings) and old request.has_rows(stream, 0) {
          identical(request.entries, request.form().filled(stream, i, k))
        }
      }

      column = request.column(k)
      if column >= i {
        request.collect(k, i, if column == i { row.pivot } else { row.entries[column - i - 1] })
      }
    }
  }

  request.collect_residual(@residual_squares)
  request
}

// A Givens rotation, and what it would leave in its row's fields of the same names.
data Rotation { cosine: F64, sine: F64, pivot: F64, squares: F64, lost: F64 }

// Finds the rotation that folds `lead` into the pivot.
inline fn Row.rotation(self, lead: F64) -> Rotation {
  square = lead * lead
  squares = @squares + square
  lost = @lost + (square - (squares - @squares))

  pivot = (squares + lost).sqrt()
  inverse = 1.0 / pivot

  // A pivot times its own inverse can be just under 1. That would shrink the row's entries, but not
  // its pivot, at every reading for as long as its field stayed quiet.
  cosine = if pivot == @pivot { 1.0 } else { @pivot * inverse }
  Rotation { cosine, sine: lead * inverse, pivot, squares, lost }
}

// Applies the Givens rotation that folds `lead` into the pivot, and returns its cosine.
fn Row.rotate(edit self, lead: F64, edit rest: [F64]) -> F64 {
  require rest.size == @entries.size

  claim @entries.size == old @entries.size
  claim identical(@squares, old @squares + lead * lead)
  claim identical(@lost, old @lost + (lead * lead - (@squares - old @squares)))
  claim identical(@pivot, (@squares + @lost).sqrt())
  claim identical(result, cosine_between(old @pivot, @pivot))
  claim every j in 0..rest.size {
    identical(@entries[j], kept(result, lead * (1.0 / @pivot), old @entries[j], old rest[j]))
      and identical(rest[j], passed_on(result, lead * (1.0 / @pivot), old @entries[j], old rest[j]))
  }

  Rotation { cosine, sine, pivot, squares, lost } = @rotation(lead)
  (@pivot, @squares, @lost) = (pivot, squares, lost)
  for k, edit entry in @entries {
    (entry, rest[k]) =
      (cosine.mul_add(entry, sine * rest[k]), (-sine).mul_add(entry, cosine * rest[k]))
  }

  cosine
}

// Does to a reading what `rotate` would, and leaves the row as it is.
fn Row.pass(self, lead: F64, edit rest: [F64]) -> F64 {
  require rest.size == @entries.size

  spec found = @rotation(lead)
  claim identical(result, found.cosine)
  claim every j in 0..rest.size {
    identical(rest[j], passed_on(found.cosine, found.sine, @entries[j], old rest[j]))
  }

  Rotation { cosine, sine, .. } = @rotation(lead)
  for k, entry in @entries { rest[k] = (-sine).mul_add(entry, cosine * rest[k]) }
  cosine
}
