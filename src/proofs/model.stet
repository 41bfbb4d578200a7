// Every number that the calculation works out, as a formula in the readings, with no order of work.
// `Fit` and the stages each prove that their numbers are these, and so that they agree.

import ../reading { PredictionError }
import ../span { Span }

// A run's accepted readings, past and future. Each is its fields and then its measurement.
pub spec data Stream { field_count: Int, readings: List<List<F64>> }

pub spec fn Stream.submitted(self, t: Int, column: Int) -> F64 {
  opaque
  if 0 <= t < @readings.size and 0 <= column < @readings[t].size {
    @readings[t][column]
  } else {
    0.0
  }
}

// Whether reading `t` is this one, bit for bit.
pub spec fn Stream.has(self, t: Int, fields: [F64], measured: F64) -> Bool {
  fields.size == @field_count
    and identical(@submitted(t, @field_count), measured)
    and every column, field in fields { identical(@submitted(t, column), field) }
}

pub spec fn Stream.fields(self, t: Int) -> List<F64> {
  opaque

  claim result.size == max(@field_count, 0)
  claim every column, field in result { identical(field, @submitted(t, column)) }

  range_list(0, max(@field_count, 0)).map(column => @submitted(t, column))
}

// The span once it has been shown the first `t` readings, or none if that's beyond the code.
pub spec fn Stream.span(self, t: Int) -> Span? {
  opaque

  decreases t

  if not (0 <= @field_count <= 1 << 48 and t - 1 <= Int.max_value()) { return none }
  if t <= 0 { return first_span(@field_count) }
  (before, fields) = (try @span(t - 1), @fields(t - 1))
  if before.states.size != fields.size { return none }
  if before.passes(t - 1, fields, fields.size) { before } else { next_span(before, t - 1, fields) }
}

// A proof reads these as none if they don't return.
fn first_span(field_count: Size) -> Span? { Span.new(field_count) }

fn next_span(before: Span, earlier: Int, fields: [F64]) -> Span? {
  require fields.size == before.states.size

  before.with_sample(earlier, fields)
}

pub spec fn Stream.is_independent(self, t: Int, field: Int) -> Bool {
  @span(t) is some(seen) and 0 <= field < seen.states.size and seen.states[field].is_independent
}

// These describe a row once the first `t` readings have been folded in.

pub spec fn Stream.has_started(self, t: Int, row: Int) -> Bool {
  decreases (t + row, 1)

  if t <= 0 or row < 0 { return false }
  @has_started(t - 1, row) or (@is_independent(t, row) and span.can_start(@left(t - 1, row, row)))
}

pub spec fn Stream.squares(self, t: Int, row: Int) -> F64 {
  decreases (t + row, 2)

  if t <= 0 or row < 0 or not @has_started(t, row) { return 0.0 }
  @squares(t - 1, row) + @left(t - 1, row, row) * @left(t - 1, row, row)
}

pub spec fn Stream.lost(self, t: Int, row: Int) -> F64 {
  decreases (t + row, 3)

  if t <= 0 or row < 0 or not @has_started(t, row) { return 0.0 }
  square = @left(t - 1, row, row) * @left(t - 1, row, row)
  @lost(t - 1, row) + (square - (@squares(t, row) - @squares(t - 1, row)))
}

pub spec fn Stream.pivot(self, t: Int, row: Int) -> F64 {
  decreases (t + row, 4)

  if t <= 0 or row < 0 or not @has_started(t, row) { return 0.0 }
  (@squares(t, row) + @lost(t, row)).sqrt()
}

pub spec fn Stream.entry(self, t: Int, row: Int, column: Int) -> F64 {
  decreases (t + row, 6)

  if t <= 0 or row < 0 or not @has_started(t, row) { return 0.0 }
  kept(
    @cosine(t - 1, row),
    @sine(t - 1, row),
    @entry(t - 1, row, column),
    @left(t - 1, row, column),
  )
}

// These two are the rotation that a row gives reading `t`.

pub spec fn Stream.cosine(self, t: Int, row: Int) -> F64 {
  decreases (t + row + 1, 5)

  if t < 0 or row < 0 or not @has_started(t + 1, row) { return 1.0 }
  cosine_between(@pivot(t, row), @pivot(t + 1, row))
}

pub spec fn Stream.sine(self, t: Int, row: Int) -> F64 {
  decreases (t + row + 1, 5)

  if t < 0 or row < 0 or not @has_started(t + 1, row) { return 0.0 }
  @left(t, row, row) * (1.0 / @pivot(t + 1, row))
}

// What's left of one of reading `t`'s numbers when it reaches a row.
pub spec fn Stream.left(self, t: Int, row: Int, column: Int) -> F64 {
  decreases (t + row, 6)

  if t < 0 or row <= 0 { return @submitted(t, column) }
  number = @left(t, row - 1, column)
  if not @has_started(t + 1, row - 1) { return number }
  passed_on(@cosine(t, row - 1), @sine(t, row - 1), @entry(t, row - 1, column), number)
}

// The product of reading `t`'s cosines when it reaches a row.
pub spec fn Stream.cosines(self, t: Int, row: Int) -> F64 {
  decreases row

  if row <= 0 { return 1.0 }
  if not @has_started(t + 1, row - 1) { return @cosines(t, row - 1) }
  @cosines(t, row - 1) * @cosine(t, row - 1)
}

pub spec fn Stream.remainder(self, t: Int) -> F64 { @left(t, @field_count, @field_count) }

pub spec fn Stream.error(self, t: Int) -> PredictionError? {
  reading.prediction_error(@remainder(t), @cosines(t, @field_count))
}

pub spec fn Stream.residual_squares(self, t: Int) -> F64 {
  decreases t

  if t <= 0 { return 0.0 }
  @residual_squares(t - 1) + @remainder(t - 1) * @remainder(t - 1)
}

// The cosine of the rotation that takes a pivot from `before` to `after`.
pub spec fn cosine_between(before: F64, after: F64) -> F64 {
  if before == after { 1.0 } else { before * (1.0 / after) }
}

// What a rotation leaves in a row's entry, and in a reading's number.

pub spec fn kept(cosine: F64, sine: F64, entry: F64, number: F64) -> F64 {
  cosine.mul_add(entry, sine * number)
}

pub spec fn passed_on(cosine: F64, sine: F64, entry: F64, number: F64) -> F64 {
  (-sine).mul_add(entry, cosine * number)
}

// `Fit` passes over a row that hasn't started, where a stage may rotate by a cosine of 1 and a sine
// of 0. This is whether those come to the same for a number.
pub spec fn is_left_alone(number: F64) -> Bool {
  identical(kept(1.0, 0.0, 0.0, number), 0.0)
    and identical(passed_on(1.0, 0.0, 0.0, number), number)
}

// That's IEEE arithmetic, but the prover knows too little about `mul_add`.
pub proof fn finite_numbers_are_left_alone(number: F64) {
  tested claim is_left_alone(number) == number.is_finite()
}

// What the stages' proofs suppose of a stream, which is that nothing in it overflows.
pub spec fn Stream.stays_finite(self) -> Bool {
  opaque
  every t in 0..@readings.size {
    every row in 0..@field_count {
      every column in row + 1..=@field_count { is_left_alone(@left(t, row, column)) }
    }
  }
}

// Then every row rotates every reading, whether or not it has started.
pub proof fn always_rotates(stream: Stream, t: Int, row: Int, column: Int) {
  require stream.stays_finite(),
    0 <= t < stream.readings.size,
    0 <= row < column <= stream.field_count

  spec (cosine, sine) = (stream.cosine(t, row), stream.sine(t, row))
  spec (entry, number) = (stream.entry(t, row, column), stream.left(t, row, column))
  claim identical(stream.entry(t + 1, row, column), kept(cosine, sine, entry, number))
  claim identical(stream.left(t, row + 1, column), passed_on(cosine, sine, entry, number))
}

pub proof fn stays_started(stream: Stream, t: Int, later: Int, row: Int) {
  about stream.has_started(t, row), stream.has_started(later, row)

  require t <= later, stream.has_started(t, row)

  claim stream.has_started(later, row)
}

// Whether this is the span after a stream's first `t` readings.
pub spec fn Stream.has_span(self, t: Int, seen: Span) -> Bool {
  seen.states.size == @field_count and identical(@span(t), some(seen))
}

pub spec fn Stream.has_next_span(self, t: Int, before: Span, fields: [F64]) -> Bool {
  0 <= t <= Int.max_value()
    and fields.size == before.states.size
    and identical(
      @span(t + 1),
      if before.passes(t, fields, fields.size) {
        some(before)
      } else {
        next_span(before, t, fields)
      },
    )
}

// The span's step for reading `t`, in terms of the fields that the code has.
pub proof fn span_takes(stream: Stream, t: Int, before: Span, fields: [F64]) {
  require 0 <= t <= Int.max_value(), stream.has_span(t, before), fields.size == stream.field_count
  require every column, field in fields { identical(stream.submitted(t, column), field) }

  claim stream.has_next_span(t, before, fields)
}

// Familiar readings leave the span as it is.
pub proof fn span_stays(stream: Stream, from: Int, to: Int, seen: Span) {
  require 0 <= from <= to <= Int.max_value(), stream.has_span(from, seen)
  require every t in from..to { seen.passes(t, stream.fields(t), stream.field_count) }
  decreases to

  claim every t in from..=to { stream.has_span(t, seen) }

  if to > from { span_stays(stream, from, to - 1, seen) }
}

// Whether two streams have the same first `t` readings.
pub spec fn begin_alike(a: Stream, b: Stream, t: Int) -> Bool {
  a.field_count == b.field_count
    and 0 <= t <= min(a.readings.size, b.readings.size)
    and every u in 0..t { identical(a.readings[u], b.readings[u]) }
}

// Whether they have the same row after those readings.
pub spec fn have_same_row(a: Stream, b: Stream, t: Int, row: Int) -> Bool {
  a.has_started(t, row) == b.has_started(t, row)
    and identical(a.squares(t, row), b.squares(t, row))
    and identical(a.lost(t, row), b.lost(t, row))
    and identical(a.pivot(t, row), b.pivot(t, row))
    and every column in 0..=a.field_count {
      identical(a.entry(t, row, column), b.entry(t, row, column))
    }
}

// Whether the same is left of their reading `t` when it reaches a row.
spec fn have_same_left(a: Stream, b: Stream, t: Int, row: Int) -> Bool {
  identical(a.cosines(t, row), b.cosines(t, row)) and every column in 0..=a.field_count {
    identical(a.left(t, row, column), b.left(t, row, column))
  }
}

// These four say that nothing in the model depends on later readings.

proof fn span_ignores_later(a: Stream, b: Stream, t: Int) {
  require begin_alike(a, b, t)
  decreases t

  claim identical(a.span(t), b.span(t))

  if t > 0 {
    span_ignores_later(a, b, t - 1)
    prove every column in 0..a.field_count {
      identical(a.submitted(t - 1, column), b.submitted(t - 1, column))
    }
  }
}

proof fn row_ignores_later(a: Stream, b: Stream, t: Int, row: Int) {
  require begin_alike(a, b, t), 0 <= row < a.field_count
  decreases (t + row, 0)

  claim have_same_row(a, b, t, row)

  if t > 0 {
    row_ignores_later(a, b, t - 1, row)
    left_ignores_later(a, b, t - 1, row)
    span_ignores_later(a, b, t)
  }
}

proof fn left_ignores_later(a: Stream, b: Stream, t: Int, row: Int) {
  require begin_alike(a, b, t + 1), t >= 0, 0 <= row <= a.field_count
  decreases (t + row, 1)

  claim have_same_left(a, b, t, row)

  if row > 0 {
    left_ignores_later(a, b, t, row - 1)
    row_ignores_later(a, b, t, row - 1)
    row_ignores_later(a, b, t + 1, row - 1)
  }
}

pub proof fn ignores_later(a: Stream, b: Stream, t: Int) {
  require begin_alike(a, b, t), a.field_count >= 0
  decreases t

  claim every row in 0..a.field_count { have_same_row(a, b, t, row) } by {
    row_ignores_later(a, b, t, row)
  }

  claim identical(a.span(t), b.span(t)) by { span_ignores_later(a, b, t) }
  claim identical(a.residual_squares(t), b.residual_squares(t))
  claim t == 0 or identical(a.error(t - 1), b.error(t - 1))

  if t > 0 {
    ignores_later(a, b, t - 1)
    left_ignores_later(a, b, t - 1, a.field_count)
  }
}
