// Shows batches to a span. Only the first stage sees the readings as they were submitted, so it
// does this for all the rows.

part proofs/sampler

import ./batch { Batch }
import ./proofs/model { span_stays, span_takes }
import ./span { FieldState, Span }
import ./stage { Trip }

pub type Sampler {
  pub readonly span: Span,
  fields: List<F64>,  // Room to gather a sample's, which a batch keeps in strips.
}
  claim @fields.size == @span.states.size

pub fn Sampler.new(field_count: Size) -> Sampler {
  Sampler { span: Span.new(field_count), fields: List.filled(field_count, 0.0) }
}

// Makes this sampler's span that of another, in the memory that it already has.
pub fn Sampler.copy_from(edit self, other: Sampler) {
  proved require @field_count() == other.field_count(), @counts_samples_as(other)

  claim identical(@span, other.span)

  // A span is larger than a stage's rows, and seldom changes.
  if @span.samples != other.span.samples { @span.copy_from(other.span) }
}

// Shows the span a batch that follows `earlier` readings, and tells the batch how long each field
// stays dependent.
pub fn Sampler.count_dependent(edit self, earlier: Int, edit readings: Batch) {
  proved require @field_count() == readings.layout.field_count
  proved require earlier + readings.size <= Int.max_value()

  claim @field_count() == old @field_count() and @counts_samples_as(old self)
  claim every trip: Trip {
    if is_before_span(trip, old readings, 0, old @span, earlier) {
      has_spanned(trip, readings, readings.size, @span)
    }
  }

  for field, edit count in readings.dependent_counts {
    count = if @span.is_independent(field) { 0 } else { readings.size }
  }

  var done: Size = 0
  loop {
    invariant done <= readings.size
      and @fields.size == @span.states.size == readings.layout.field_count
    invariant @span.samples > old @span.samples or identical(@span, old @span)
    invariant every field, count in readings.dependent_counts {
      if @span.is_independent(field) { count <= done } else { count == readings.size }
    }

    invariant every trip: Trip {
      if is_before_span(trip, old readings, 0, old @span, earlier) {
        has_spanned(trip, readings, done, @span)
      }
    }

    decreases readings.size - done

    next = find_sample(@span, earlier, readings, done)
    prove every trip: Trip {
      if is_before_span(trip, old readings, 0, old @span, earlier) {
        has_spanned(trip, readings, next, @span)
      }
    }

    if next == readings.size { return }

    for column, edit field in @fields { field = readings.field(next, column) }
    spec before = @span
    @span.sample(earlier + next, @fields)
    prove every trip: Trip {
      if is_before_span(trip, old readings, 0, old @span, earlier) {
        trip.stream.has_span(earlier + next + 1, @span)
      }
    } by {
      prove identical(trip.stream.fields(earlier + next), @fields)
      span_takes(trip.stream, earlier + next, before, @fields)
    }

    for field, edit count in readings.dependent_counts {
      if count > next and @span.is_independent(field) { count = next }
    }

    done = next + 1
  }
}

// Returns the first reading from `start` on that isn't familiar, or else the batch's size.
fn find_sample(seen: Span, earlier: Int, readings: Batch, start: Size) -> Size {
  proved require seen.states.size == readings.layout.field_count, start <= readings.size
  proved require earlier + readings.size <= Int.max_value()

  claim start <= result <= readings.size
  claim every trip: Trip {
    if is_before_span(trip, readings, start, seen, earlier) {
      (every t in earlier + start..=earlier + result { trip.stream.has_span(t, seen) })
        and (result == readings.size or not passes(trip, seen, result, seen.states.size))
    }
  }

  var end = readings.size
  for i, state in seen.states {
    invariant every trip: Trip {
      if is_before_span(trip, readings, start, seen, earlier) {
        (every t in start..end { passes(trip, seen, t, i) })
          and (end == readings.size or not passes(trip, seen, end, seen.states.size))
      }
    }

    if not state.is_independent {
      end = find_departure(seen, state, earlier, readings, start, end)
    }
  }

  // All the readings before `end` were checked against the same span, since none of them changes
  // it.
  prove every trip: Trip {
    if is_before_span(trip, readings, start, seen, earlier) {
      every t in earlier + start..=earlier + end { trip.stream.has_span(t, seen) }
    }
  } by {
    span_stays(trip.stream, earlier + start, earlier + end, seen)
  }

  end
}

// The same for one dependent field, among the readings before `end`.
inline fn find_departure(
  seen: Span,
  state: FieldState,
  earlier: Int,
  readings: Batch,
  start: Size,
  end: Size,
) -> Size {
  proved require state.terms.size < readings.layout.field_count, start <= end <= readings.size
  proved require earlier + readings.size <= Int.max_value()

  claim start <= result <= end
  claim every trip: Trip {
    if is_before_span(trip, readings, start, seen, earlier) {
      (every t in start..result { passes_field(trip, seen, state, t) })
        and (result == end or not passes_field(trip, seen, state, result))
    }
  }

  for t in start..end {
    var departure = readings.field(t, state.terms.size)
    for k, term in state.terms[..state.term_count] {
      invariant every trip: Trip {
        if is_before_span(trip, readings, start, seen, earlier) {
          identical(departure, state.departure(trip.stream.fields(earlier + t), k))
        }
      }

      departure -= term.weight * readings.field(t, term.field)
    }

    if seen.is_due(earlier + t) or not (departure.abs() <= state.margin) { return t }
  }

  end
}
