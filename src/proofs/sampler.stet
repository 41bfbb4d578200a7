// What a sampler's claims say about its span and the model.

part of sampler

pub spec fn Sampler.field_count(self) -> Int { @span.states.size }

// Whether their counts of samples can only be the same if their spans are.
pub spec fn Sampler.counts_samples_as(self, other: Sampler) -> Bool {
  @span.samples != other.span.samples or identical(@span, other.span)
}

// Whether a span and a batch are as the model has them, when reading `start` is next.
spec fn is_before_span(trip: Trip, readings: Batch, start: Int, seen: Span, earlier: Int) -> Bool {
  trip.holds(readings)
    and trip.first == earlier
    and trip.has_submitted(readings, 0, readings.size)
    and trip.stream.has_span(trip.first + start, seen)
}

// The same, once the span has been shown that many of the readings.
spec fn has_spanned(trip: Trip, readings: Batch, count: Int, seen: Span) -> Bool {
  trip.stream.has_span(trip.first + count, seen) and trip.has_counts(readings, 0, count)
}

// Whether reading `t` is familiar to a span, as far as the first `count` fields go.
spec fn passes(trip: Trip, seen: Span, t: Int, count: Int) -> Bool {
  seen.passes(trip.first + t, trip.stream.fields(trip.first + t), count)
}

spec fn passes_field(trip: Trip, seen: Span, state: FieldState, t: Int) -> Bool {
  seen.passes_field(state, trip.first + t, trip.stream.fields(trip.first + t))
}
