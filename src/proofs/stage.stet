// What a stage's claims say about its bands and the model, and the lemmas that their proofs use.

part of stage

// Whether a band's rows are where the layout has them.
spec fn Band.fits(self, layout: Layout) -> Bool {
  1 <= @rows <= max_rows
    and @strip < layout.strips
    and @entries.size == layout.strips - @strip
    and -2 * layout.strips <= @first_turn <= layout.field_count
    and layout.column(@strip, @first_lane) == @first_row + 1
    and @first_lane + @rows <= layout.width(@strip)
}

spec fn Band.end_row(self) -> Int { @first_row + @rows }

// Whether the bands have the rows from `first_row` up to `end_row`, in order.
spec fn are_bands_of(bands: [Band], layout: Layout, first_row: Int, end_row: Int) -> Bool {
  start_of(bands, 0, end_row) == first_row and every b, band in bands {
    band.fits(layout)
      and first_row <= band.first_row
      and band.end_row() == start_of(bands, b + 1, end_row) <= end_row
  }
}

spec fn start_of(bands: [Band], b: Int, end_row: Int) -> Int {
  if 0 <= b < bands.size { bands[b].first_row } else { end_row }
}

// A batch's place in a stream, which is the number of its first reading.
pub spec data Trip { stream: Stream, first: Int }

// Whether a batch's readings are all in the stream, and it's one that the proofs cover.
pub spec fn Trip.holds(self, readings: Batch) -> Bool {
  @stream.stays_finite()
    and @stream.field_count == readings.layout.field_count
    and 0 <= @first <= @stream.readings.size - readings.size
}

// These say that part of a batch, for its readings from `start` up to `end`, is as the model has it
// when they reach a row.

pub spec fn Trip.has_leads(self, readings: Batch, start: Int, end: Int, row: Int) -> Bool {
  0 <= start and end <= readings.size and every t in start..end {
    identical(readings.leads[t], @stream.left(@first + t, row, row))
  }
}

pub spec fn Trip.has_cosines(self, readings: Batch, start: Int, end: Int, row: Int) -> Bool {
  0 <= start and end <= readings.size and every t in start..end {
    identical(readings.cosines[t], @stream.cosines(@first + t, row))
  }
}

pub spec fn Trip.has_counts(self, readings: Batch, start: Int, end: Int) -> Bool {
  every field, count in readings.dependent_counts {
    every t in start..end {
      @stream.is_independent(@first + t + 1, field) == (t >= count)
    }
  }
}

pub spec fn Trip.has_strips(
  self,
  readings: Batch,
  start: Int,
  end: Int,
  row: Int,
  from: Int,
  to: Int,
) -> Bool {
  0 <= start
    and end <= readings.size
    and 0 <= from
    and to <= readings.layout.strips
    and every s in from..to {
      every t in start..end {
        @has_vector(readings.layout, readings.vector(s, t), t, row, s)
      }
    }
}

pub spec fn Trip.has_vector(
  self,
  layout: Layout,
  vector: Lanes,
  t: Int,
  row: Int,
  strip: Int,
) -> Bool {
  every k in 0..lanes {
    if k < layout.width(strip) and layout.column(strip, k) > row {
      identical(vector[k], @stream.left(@first + t, row, layout.column(strip, k)))
    }
  }
}

pub spec fn Trip.has_reached(self, readings: Batch, start: Int, end: Int, row: Int) -> Bool {
  @has_leads(readings, start, end, row)
    and @has_cosines(readings, start, end, row)
    and @has_counts(readings, start, end)
    and @has_strips(readings, start, end, row, 0, readings.layout.strips)
}

// Whether only the readings from `start` up to `end` differ, and only in some of their strips.
spec fn differ_only_in(a: Batch, b: Batch, start: Int, end: Int, from: Int, to: Int) -> Bool {
  a.is_like(b)
    and a.size == b.size
    and a.dependent_counts == b.dependent_counts
    and (every t in 0..a.size {
      start <= t < end
        or (identical(a.leads[t], b.leads[t]) and identical(a.cosines[t], b.cosines[t]))
    })
    and every s in 0..a.layout.strips {
      every t in 0..a.size {
        (start <= t < end and from <= s < to) or identical(a.vector(s, t), b.vector(s, t))
      }
    }
}

// Whether a pivot is that of the model's row after `t` readings.
spec fn is_pivot(pivot: Pivot, stream: Stream, t: Int, row: Int) -> Bool {
  pivot.has_started == stream.has_started(t, row)
    and identical(pivot.value, stream.pivot(t, row))
    and identical(pivot.squares, stream.squares(t, row))
    and identical(pivot.lost, stream.lost(t, row))
}

// The same for one strip of the row's entries.
spec fn are_entries(
  entries: Lanes,
  layout: Layout,
  stream: Stream,
  t: Int,
  row: Int,
  strip: Int,
) -> Bool {
  every k in 0..lanes {
    if k < layout.width(strip) and layout.column(strip, k) > row {
      identical(entries[k], stream.entry(t, row, layout.column(strip, k)))
    }
  }
}

spec fn Trip.corner(self, layout: Layout, start: Int, row: Int, strip: Int) -> Corner {
  Corner {
    stream: @stream,
    reading: @first + start,
    row,
    column: layout.column(strip, 0),
    width: layout.width(strip),
  }
}

// Whether some rotations are those that the model's row gives the readings from `start` up to
// `end`.
spec fn Trip.has_rotations(self, found: Rotations, start: Int, end: Int, row: Int) -> Bool {
  found.follow(Corner { stream: @stream, reading: @first + start, row, column: 0 }, 0, end - start)
}

// Whether all that decides when a row starts is as the model has it, before it takes some readings.
spec fn Trip.is_before_lead(
  self,
  readings: Batch,
  start: Int,
  end: Int,
  pivot: Pivot,
  row: Int,
) -> Bool {
  @holds(readings)
    and 0 <= row < @stream.field_count
    and @has_leads(readings, start, end, row)
    and @has_counts(readings, start, end)
    and is_pivot(pivot, @stream, @first + start, row)
}

// Whether all that a row's first strip needs is as the model has it, before it takes some readings.
spec fn Trip.is_before_row(
  self,
  readings: Batch,
  start: Int,
  end: Int,
  pivot: Pivot,
  entries: Lanes,
  row: Int,
  strip: Int,
) -> Bool {
  @is_before_lead(readings, start, end, pivot, row)
    and @has_cosines(readings, start, end, row)
    and @has_strips(readings, start, end, row, strip, strip + 1)
    and are_entries(entries, readings.layout, @stream, @first + start, row, strip)
}

spec fn Trip.is_after_row(
  self,
  readings: Batch,
  start: Int,
  end: Int,
  pivot: Pivot,
  entries: Lanes,
  row: Int,
  strip: Int,
) -> Bool {
  @has_leads(readings, start, end, row + 1)
    and @has_cosines(readings, start, end, row + 1)
    and @has_strips(readings, start, end, row + 1, strip, strip + 1)
    and is_pivot(pivot, @stream, @first + end, row)
    and are_entries(entries, readings.layout, @stream, @first + end, row, strip)
}

// Whether one of a band's rows has the model's entries after `t` readings, in the strip beside the
// diagonal.
spec fn Band.has_near(self, layout: Layout, stream: Stream, t: Int, i: Int) -> Bool {
  0 <= i < max_rows
    and @entries.size > 0
    and are_entries(@entries[0][i], layout, stream, t, @first_row + i, @strip)
}

// The same for all of its rows, in the further strips.
spec fn Band.has_far(self, layout: Layout, stream: Stream, t: Int) -> Bool {
  @rows <= max_rows and every s in 1..@entries.size {
    every i in 0..@rows {
      are_entries(@entries[s][i], layout, stream, t, @first_row + i, @strip + s)
    }
  }
}

spec fn Band.follows(self, layout: Layout, stream: Stream, t: Int) -> Bool {
  @has_far(layout, stream, t) and every i in 0..@rows { @has_near(layout, stream, t, i) }
}

spec fn are_pivots(pivots: [Pivot], stream: Stream, t: Int, first_row: Int) -> Bool {
  every i, pivot in pivots { is_pivot(pivot, stream, t, first_row + i) }
}

spec fn Trip.is_before_band(
  self,
  readings: Batch,
  start: Int,
  end: Int,
  band: Band,
  pivots: [Pivot],
) -> Bool {
  @holds(readings)
    and @has_reached(readings, start, end, band.first_row)
    and band.follows(readings.layout, @stream, @first + start)
    and are_pivots(pivots, @stream, @first + start, band.first_row)
}

// Whether the further strips are as the model has them before a band's rotations are applied.
spec fn Trip.is_before_far(
  self,
  readings: Batch,
  start: Int,
  end: Int,
  band: Band,
  found: [Rotations],
) -> Bool {
  @holds(readings)
    and @has_strips(readings, start, end, band.first_row, band.strip + 1, readings.layout.strips)
    and band.has_far(readings.layout, @stream, @first + start)
    and every i, row in found { @has_rotations(row, start, end, band.first_row + i) }
}

spec fn Trip.is_after_far(self, readings: Batch, start: Int, end: Int, band: Band) -> Bool {
  @has_strips(readings, start, end, band.end_row(), band.strip + 1, readings.layout.strips)
    and band.has_far(readings.layout, @stream, @first + end)
}

// If none of a band's rows has started, there's nothing to apply.
proof fn idle_band(
  trip: Trip,
  readings: Batch,
  start: Int,
  end: Int,
  band: Band,
  found: [Rotations],
) {
  require band.fits(readings.layout),
    start <= end,
    trip.is_before_far(readings, start, end, band, found)
  require every row in band.first_row..band.end_row() {
    not trip.stream.has_started(trip.first + end, row)
  }

  claim trip.is_after_far(readings, start, end, band)
}

// A batch's vectors from one reading of one strip on, which is how `apply` is given them.
spec fn vectors_from(readings: Batch, strip: Int, start: Int) -> [Lanes] {
  require 0 <= strip < readings.layout.strips, 0 <= start < readings.ids.size

  readings.rest[strip * readings.ids.size + start..]
}

proof fn reads_from(readings: Batch, strip: Int, start: Int, s: Int, t: Int) {
  require 0 <= strip <= s < readings.layout.strips, 0 <= start <= t < readings.ids.size

  claim identical(
    vector_at(vectors_from(readings, strip, start), readings.ids.size, s - strip, t - start),
    readings.vector(s, t),
  )
}

proof fn far_is_before(
  trip: Trip,
  readings: Batch,
  start: Int,
  end: Int,
  band: Band,
  found: [Rotations],
) {
  require band.fits(readings.layout),
    band.entries.size > 1,
    found.size == band.rows,
    0 <= start < end <= readings.size
  require trip.is_before_far(readings, start, end, band, found)

  spec at = trip.corner(readings.layout, start, band.first_row, band.strip + 1)
  spec rest = vectors_from(readings, band.strip + 1, start)
  spec strips = band.entries.size - 1
  claim is_before(at, found, end - start, band.entries[1..], rest, readings.ids.size, strips)

  prove every s in 0..strips {
    every t in 0..end - start {
      identical(vector_at(rest, readings.ids.size, s, t), at.left(t, 0, s))
    }
  } by {
    reads_from(readings, band.strip + 1, start, band.strip + 1 + s, start + t)
  }
}

proof fn far_is_after(trip: Trip, readings: Batch, start: Int, end: Int, band: Band) {
  require band.fits(readings.layout), band.entries.size > 1, 0 <= start < end <= readings.size

  spec at = trip.corner(readings.layout, start, band.first_row, band.strip + 1)
  spec rest = vectors_from(readings, band.strip + 1, start)

  require is_after(
    at,
    band.rows,
    end - start,
    band.entries[1..],
    rest,
    readings.ids.size,
    band.entries.size - 1,
  )

  claim trip.is_after_far(readings, start, end, band)
}

// Whether a batch's readings from `start` up to `end` are the stream's, as they were submitted.
pub spec fn Trip.has_submitted(self, readings: Batch, start: Int, end: Int) -> Bool {
  0 <= start and end <= readings.size and every t in start..end {
    every column in 0..=readings.layout.field_count {
      identical(readings.number(t, column), @stream.submitted(@first + t, column))
    }
  }
}

// Whether those readings are as a stage that begins at `row` should get them.
pub spec fn Trip.arrives(self, readings: Batch, start: Int, end: Int, row: Int) -> Bool {
  if row == 0 {
    @has_submitted(readings, start, end)
  } else {
    @has_reached(readings, start, end, row)
  }
}

pub spec fn Stage.end_row(self) -> Int { @first_row + @pivots.size }

// Whether a stage has the rows from `first_row` up to `end_row` of a fit that's that wide.
pub spec fn Stage.owns(self, field_count: Int, first_row: Int, end_row: Int) -> Bool {
  @layout.field_count == field_count and @first_row == first_row and @end_row() == end_row
}

// Whether a stage's rows are the model's after a stream's first `t` readings.
pub spec fn Stage.follows(self, stream: Stream, t: Int) -> Bool {
  @readings == t
    and @has_rows(stream, t)
    and (@first_row > 0 or (@sampler is some(sampler) and stream.has_span(t, sampler.span)))
}

// Whether two stages can differ only in their numbers.
pub spec fn Stage.is_shaped_as(self, other: Stage) -> Bool {
  @layout == other.layout
    and @first_row == other.first_row
    and @pivots.size == other.pivots.size
    and are_shaped_as(@bands, other.bands)
}

spec fn are_shaped_as(a: [Band], b: [Band]) -> Bool {
  a.size == b.size
    and every i, band in a { identical(band, Band { ..b[i], entries: band.entries }) }
}

// Whether their counts of samples can only be the same if their spans are.
pub spec fn Stage.counts_samples_as(self, other: Stage) -> Bool {
  @sampler is not some(own) or other.sampler is not some(theirs) or own.counts_samples_as(theirs)
}

// Whether they have the same numbers too.
pub spec fn Stage.is_copy_of(self, other: Stage) -> Bool {
  identical(self, Stage { ..other, rotations: @rotations, sampler: @sampler })
    and identical(@sampler?.span, other.sampler?.span)
}

// A stage's rows don't depend on the readings that it hasn't had yet.
pub proof fn follows_either(stage: Stage, a: Stream, b: Stream, t: Int) {
  require stage.follows(a, t), model.begin_alike(a, b, t), a.field_count == stage.layout.field_count

  claim stage.follows(b, t)

  model.ignores_later(a, b, t)
}

spec fn Stage.has_rows(self, stream: Stream, t: Int) -> Bool {
  are_pivots(@pivots, stream, t, @first_row)
    and (every band in @bands { band.follows(@layout, stream, t) })
    and (@end_row() < @layout.field_count
      or identical(@residual_squares, stream.residual_squares(t)))
}

spec fn Stage.is_before_block(self, trip: Trip, readings: Batch, start: Int, end: Int) -> Bool {
  trip.holds(readings)
    and @has_rows(trip.stream, trip.first + start)
    and trip.arrives(readings, start, end, @first_row)
    and trip.has_counts(readings, start, end)
}

// Whether the readings before `start`, and from `end` on, are the same in both batches.
spec fn differ_in_block(a: Batch, b: Batch, start: Int, end: Int) -> Bool {
  a.is_like(b)
    and a.ids == b.ids
    and a.size == b.size
    and a.dependent_counts == b.dependent_counts
    and (every t in 0..a.size {
      start <= t < end
        or (identical(a.leads[t], b.leads[t]) and identical(a.cosines[t], b.cosines[t]))
    })
    and every s in 0..a.layout.strips {
      every t in 0..a.size {
        start <= t < end or identical(a.vector(s, t), b.vector(s, t))
      }
    }
}

// Whether some numbers are what's left of the measurements from the trip's first reading on, and
// `sum` is of the squares of the earlier ones.
spec fn are_remainders(trip: Trip, sum: F64, numbers: [F64]) -> Bool {
  trip.first >= 0
    and identical(sum, trip.stream.residual_squares(trip.first))
    and every t, number in numbers { identical(number, trip.stream.remainder(trip.first + t)) }
}

// Whether a band's row `i` is the model's, and is the next that a token needs.
spec fn Band.is_next_for(
  self,
  request: Token,
  layout: Layout,
  stream: Stream,
  i: Int,
  pivot: F64,
) -> Bool {
  @follows(layout, stream, request.readings)
    and identical(pivot, stream.pivot(request.readings, @first_row + i))
    and request.has_rows(stream, @first_row + i)
}
