// One link of the chain, which owns some neighboring rows of the triangular matrix.
//
// The sequential calculation takes one reading through every row, and waits at each for a square
// root and a division. A stage takes a block of readings through one row at a time, so those become
// vector instructions. That only needs the strip beside the diagonal. The further strips are then
// rotated for a band of rows at once, whose entries stay in registers.

part proofs/stage

import ./batch { Batch }
import ./columns { Lane, Lanes, Layout, lanes }
import ./proofs/corner { Corner }
import ./proofs/model { Stream }
import ./rotations { Pivot, Rotations, Work, is_after, is_before, max_block, max_rows, vector_at }
import ./sampler { Sampler }
import ./span
import ./token { Token }

// A few neighboring rows whose entries begin in the same strip.
type Band {
  first_row: Size,
  strip: Size,
  first_lane: Lane,  // Where the first row's entries begin.
  rows: Size = 0,
  first_turn: Int,  // See `ahead`.

  // For each strip from `strip` on, each row's vector. In the first, the lanes on and before the
  // diagonal are rotated too, here and in the readings, and nothing reads those afterward.
  entries: List<[Lanes; max_rows]>,
}

pub type Stage {
  pub readonly layout: Layout,
  first_row: Size,
  pivots: List<Pivot>,
  bands: List<Band>,
  rotations: List<Rotations>,  // For each row of the band that's being worked on.
  pub readonly readings: Int = 0,
  residual_squares: F64 = 0.0,  // Only the last stage keeps this.
  sampler: Sampler?,
} where rotations.size == max_rows, first_row + pivots.size <= layout.field_count
  // Just the first stage has a sampler.
  claim match @sampler {
    some(sampler) => @first_row == 0 and sampler.field_count() == @layout.field_count
    none => @first_row > 0
  }

  claim are_bands_of(@bands, @layout, @first_row, @first_row + @pivots.size)

// Makes a stage that owns the rows from `first_row` up to `end_row`.
pub fn Stage.new(field_count: Size, first_row: Size, end_row: Size) -> Stage {
  require first_row <= end_row <= field_count, field_count >= 1

  claim result.owns(field_count, first_row, end_row)
  claim every stream: Stream {
    if stream.field_count == field_count { result.follows(stream, 0) }
  }

  layout = Layout.new(field_count)
  var bands = List<Band>()
  for row in first_row..end_row {
    invariant every band in bands {
      every strip in band.entries { identical(strip, [[0.0; lanes]; max_rows]) }
    }

    (strip, first_lane) = layout.place(row + 1)
    if bands.last() is not some(band) or band.strip != strip or band.rows == max_rows {
      entries = List.filled(layout.strips - strip, [[0.0; lanes]; max_rows])
      first_turn = row - first_row - 2 * (strip - (bands.first()?.strip else strip))
      bands.push(Band { first_row: row, strip, first_lane, first_turn, entries })
    }

    bands[bands.size - 1].rows += 1
  }

  Stage {
    layout,
    first_row,
    pivots: List.filled(end_row - first_row, Pivot {}),
    bands,
    rotations: List.filled(max_rows, Rotations.new()),
    sampler: if first_row == 0 { some(Sampler.new(field_count)) } else { none },
  }
}

fn Stage.is_last(self) -> Bool { @first_row + @pivots.size == @layout.field_count }

pub fn Stage.has_all_rows(self) -> Bool { @pivots.size == @layout.field_count }

// Makes one stage that has all the rows of some neighbors.
pub fn Stage.joined(stages: [Stage]) -> Stage {
  claim stages.size >= 1
    and result.owns(
      stages[0].layout.field_count,
      stages[0].first_row,
      stages[stages.size - 1].end_row(),
    )
  claim every trip: Trip {
    if (every one in stages { one.follows(trip.stream, trip.first) }) {
      result.follows(trip.stream, trip.first)
    }
  }

  var rows = copy (stages.first() else panic("there's a stage"))
  for i in 1..stages.size {
    if not rows.can_join(stages[i]) {
      panic("neighbors give up their rows after the same readings")
    }

    rows.join(stages[i])
  }

  rows
}

// Whether another stage has the next rows, and has folded in as many readings.
fn Stage.can_join(self, next: Stage) -> Bool {
  next.layout == @layout
    and next.first_row == @first_row + @pivots.size
    and next.pivots.size > 0
    and next.readings == @readings
}

// Takes over the next stage's rows.
fn Stage.join(edit self, take next: Stage) {
  proved require @can_join(next)

  claim @owns(old @layout.field_count, old @first_row, (old next).end_row())
  claim every stream: Stream, t: Int {
    if (old self).follows(stream, t) and (old next).follows(stream, t) { @follows(stream, t) }
  }

  @pivots.append(next.pivots)
  @bands.append(next.bands)
  @residual_squares = next.residual_squares
}

// Makes this stage's numbers those of another, in the memory that it already has.
pub fn Stage.copy_from(edit self, other: Stage) {
  proved require @is_shaped_as(other), @counts_samples_as(other)

  claim @is_copy_of(other)

  @pivots.copy_from(other.pivots)
  for b, edit band in @bands { band.copy_from(other.bands[b]) }
  (@readings, @residual_squares) = (other.readings, other.residual_squares)
  if edit @sampler is some(sampler) and other.sampler is some(theirs) { sampler.copy_from(theirs) }
}

// Written out in the loop above, this wouldn't be proved in a user's release.
fn Band.copy_from(edit self, other: Band) {
  proved require @entries.size == other.entries.size

  claim identical(self, Band { ..old self, entries: other.entries })

  @entries.copy_from(other.entries)
}

pub fn Stage.can_fold(self, readings: Batch) -> Bool { readings.layout == @layout }

// Folds a batch into this stage's rows, and leaves in it what the next stage needs.
pub fn Stage.fold(edit self, edit readings: Batch) {
  proved require @can_fold(readings)

  claim never allocates
  claim @owns(old @layout.field_count, old @first_row, (old self).end_row())
  claim @is_shaped_as(old self) and @counts_samples_as(old self)
  claim readings.is_like(old readings) and readings.size == old readings.size
  claim readings.ids == old readings.ids

  // If the stage and the batch were as the model has them, they still are.
  claim every trip: Trip {
    if trip.holds(old readings)
        and (old self).follows(trip.stream, trip.first)
        and trip.arrives(old readings, 0, readings.size, @first_row) {
      @follows(trip.stream, trip.first + readings.size)
        and trip.has_reached(readings, 0, readings.size, @end_row())
    }
  }

  count = readings.count_after(@readings)
  if edit @sampler is some(sampler) { sampler.count_dependent(@readings, edit readings) }
  @fold_blocks(edit readings)
  @readings = count
}

fn Stage.fold_blocks(edit self, edit readings: Batch) {
  proved require @can_fold(readings)

  claim @pivots.size == old @pivots.size and @is_shaped_as(old self)
  claim readings.is_like(old readings) and readings.size == old readings.size
  claim every trip: Trip {
    if (old self).is_before_block(trip, old readings, 0, readings.size) {
      @has_rows(trip.stream, trip.first + readings.size)
        and trip.has_reached(readings, 0, readings.size, @end_row())
    }
  }

  spec var done = 0
  for start in 0..readings.size by max_block {
    invariant done == min(start, readings.size)
    invariant @can_fold(readings) and differ_in_block(readings, old readings, 0, done)
    invariant every trip: Trip {
      if (old self).is_before_block(trip, old readings, 0, readings.size) {
        @has_rows(trip.stream, trip.first + done)
          and trip.has_reached(readings, 0, done, @end_row())
      }
    }

    end = min(start + max_block, readings.size)
    prove every trip: Trip {
      if (old self).is_before_block(trip, old readings, 0, readings.size) {
        @is_before_block(trip, readings, start, end)
      }
    }

    spec before = readings
    @fold_block(edit readings, start, end)
    prove every trip: Trip {
      if trip.has_reached(before, 0, start, @end_row()) {
        trip.has_reached(readings, 0, start, @end_row())
      }
    }

    spec done += end - start
  }
}

inline fn Stage.fold_block(edit self, edit readings: Batch, start: Size, end: Size) {
  proved require @can_fold(readings), start < end <= min(readings.size, start + max_block)

  claim @pivots.size == old @pivots.size
    and @can_fold(readings)
    and differ_in_block(readings, old readings, start, end)
  claim every trip: Trip {
    if (old self).is_before_block(trip, old readings, start, end) {
      @has_rows(trip.stream, trip.first + end)
        and trip.has_reached(readings, start, end, @end_row())
    }
  }

  if @first_row == 0 { readings.cosines[start..end].fill(1.0) }

  for b, edit band in @bands {
    spec row = start_of(@bands, b, @first_row + @pivots.size)

    invariant every i in row - @first_row..@pivots.size { identical(@pivots[i], old @pivots[i]) }
    invariant every trip: Trip {
      if (old self).is_before_block(trip, old readings, start, end) {
        trip.has_reached(readings, start, end, row)
          and (every j in 0..b { @bands[j].follows(@layout, trip.stream, trip.first + end) })
          and every i in 0..row - @first_row {
            is_pivot(@pivots[i], trip.stream, trip.first + end, @first_row + i)
          }
      }
    }

    edit pivots = @pivots[band.first_row - @first_row..][..band.rows]
    band.fold(edit pivots, edit readings, start, end, edit @rotations)
  }

  if @is_last() {
    @residual_squares = add_squares(@residual_squares, readings.leads[start..end])
  }
}

fn add_squares(start: F64, numbers: [F64]) -> F64 {
  claim every trip: Trip {
    if are_remainders(trip, start, numbers) {
      identical(result, trip.stream.residual_squares(trip.first + numbers.size))
    }
  }

  var sum = start
  for number in numbers { sum += number * number }
  sum
}

// Folds in the readings from `start` up to `end`.
fn Band.fold(
  edit self,
  edit pivots: [Pivot],
  edit readings: Batch,
  start: Size,
  end: Size,
  edit found: [Rotations],
) {
  proved require @fits(readings.layout), pivots.size == @rows
  proved require found.size == max_rows, start < end <= min(readings.size, start + max_block)

  claim @fits(readings.layout) and @first_row == old @first_row and @rows == old @rows
  claim readings.is_like(old readings)
  claim differ_only_in(readings, old readings, start, end, 0, readings.layout.strips)
  claim every trip: Trip {
    if trip.is_before_band(old readings, start, end, old self, old pivots) {
      trip.has_reached(readings, start, end, @end_row())
        and @follows(readings.layout, trip.stream, trip.first + end)
        and are_pivots(pivots, trip.stream, trip.first + end, @first_row)
    }
  }

  for i, edit pivot in pivots {
    invariant every j in i..@rows {
      identical(@entries[0][j], old @entries[0][j]) and identical(pivots[j], old pivots[j])
    }

    invariant every trip: Trip {
      if trip.is_before_band(old readings, start, end, old self, old pivots) {
        trip.has_leads(readings, start, end, @first_row + i)
          and trip.has_cosines(readings, start, end, @first_row + i)
          and trip.has_strips(readings, start, end, @first_row + i, @strip, @strip + 1)
      }
    }

    invariant every trip: Trip {
      if trip.is_before_band(old readings, start, end, old self, old pivots) {
        every j in 0..i {
          @has_near(readings.layout, trip.stream, trip.first + end, j)
            and is_pivot(pivots[j], trip.stream, trip.first + end, @first_row + j)
            and trip.has_rotations(found[j], start, end, @first_row + j)
        }
      }
    }

    ahead = if end < readings.size { @ahead(i, readings.stride()) } else { 0 }
    fold_near(
      edit pivot,
      edit @entries[0][i],
      edit found[i],
      edit readings,
      start,
      end,
      @first_row + i,
      @strip,
      @first_lane + i,
      ahead,
    )
  }

  prove every trip: Trip {
    if trip.is_before_band(old readings, start, end, old self, old pivots) {
      trip.is_before_far(readings, start, end, self, found[..@rows])
    }
  }

  if @entries.size > 1 and pivots.any(pivot => pivot.has_started) {
    @fold_far(found[..@rows], edit readings, start, end)
  } else {
    prove every trip: Trip {
      if trip.is_before_band(old readings, start, end, old self, old pivots) {
        trip.is_after_far(readings, start, end, self)
      }
    } by {
      if @entries.size > 1 and trip.is_before_band(old readings, start, end, old self, old pivots) {
        idle_band(trip, readings, start, end, self, found[..@rows])
      }
    }
  }
}

// Applies the rotations that were found to the further strips.
inline fn Band.fold_far(
  edit self,
  found: [Rotations],
  edit readings: Batch,
  start: Size,
  end: Size,
) {
  proved require @fits(readings.layout), @entries.size > 1, found.size == @rows
  proved require start < end <= min(readings.size, start + max_block)

  claim @entries.size == old @entries.size and identical(@entries[0], old @entries[0])
  claim differ_only_in(readings, old readings, start, end, @strip + 1, readings.layout.strips)
  claim every trip: Trip {
    if trip.is_before_far(old readings, start, end, old self, found) {
      trip.is_after_far(readings, start, end, self)
    }
  }

  stride = readings.stride()
  at = (@strip + 1) * stride + start
  spec strips = @entries.size - 1
  spec count = end - start
  prove every trip: Trip {
    if trip.is_before_far(readings, start, end, self, found) {
      is_before(
        trip.corner(readings.layout, start, @first_row, @strip + 1),
        found,
        count,
        @entries[1..],
        readings.rest[at..],
        stride,
        strips,
      )
    }
  } by {
    if trip.is_before_far(readings, start, end, self, found) {
      far_is_before(trip, readings, start, end, self, found)
    }
  }

  rotations.apply(found, end - start, edit @entries[1..], edit readings.rest[at..], stride)
  prove every trip: Trip {
    if trip.is_before_far(old readings, start, end, old self, found) {
      trip.is_after_far(readings, start, end, self)
    }
  } by {
    if trip.is_before_far(old readings, start, end, old self, found) {
      far_is_after(trip, readings, start, end, self)
    }
  }
}

// Folds them into a row's pivot, and its entries in the strip that's next to the diagonal.
inline fn fold_near(
  edit pivot: Pivot,
  edit entries: Lanes,
  edit found: Rotations,
  edit readings: Batch,
  start: Size,
  end: Size,
  row: Size,
  strip: Size,
  lane: Lane,
  ahead: Int,
) {
  proved require start < end <= min(readings.size, start + max_block)
  proved require strip < readings.layout.strips,
    lane < readings.layout.width(strip),
    readings.layout.column(strip, lane) == row + 1

  claim differ_only_in(readings, old readings, start, end, strip, strip + 1)
  claim every trip: Trip {
    if trip.is_before_row(old readings, start, end, old pivot, old entries, row, strip) {
      trip.is_after_row(readings, start, end, pivot, entries, row, strip)
        and trip.has_rotations(found, start, end, row)
    }
  }

  skipped = start_row(edit pivot, readings, row, start, end)
  at = strip * readings.stride() + start
  spec given = Work {
    pivot,
    entries,
    lane,
    leads: readings.leads[start..end],
    products: readings.cosines[start..end],
    rest: readings.rest[at..],
  }

  prove every trip: Trip {
    if trip.is_before_row(old readings, start, end, old pivot, old entries, row, strip) {
      given.is_before(trip.corner(readings.layout, start, row, strip), skipped)
    }
  }

  found.find(
    edit pivot,
    edit entries,
    lane,
    skipped,
    edit readings.leads[start..end],
    edit readings.cosines[start..end],
    edit readings.rest[at..],
    ahead,
  )
  spec done = Work {
    pivot,
    entries,
    lane,
    leads: readings.leads[start..end],
    products: readings.cosines[start..end],
    rest: readings.rest[at..],
  }

  prove every t in start..end {
    identical(readings.vector(strip, t), done.rest[t - start])
      and identical(readings.leads[t], done.leads[t - start])
      and identical(readings.cosines[t], done.products[t - start])
  }

  prove every trip: Trip {
    if trip.is_before_row(old readings, start, end, old pivot, old entries, row, strip) {
      done.is_after(trip.corner(readings.layout, start, row, strip), end - start)
        and found.follow(trip.corner(readings.layout, start, row, strip), 0, end - start)
    }
  }
}

// The next block is still in another core's cache, and takes about as long to fetch as to fold in.
// So the stage's rows take turns to fetch half a strip of it each. This returns where a row's half
// begins, counting from the band's strip of this block.
fn Band.ahead(self, i: Size, stride: Size) -> Int {
  proved require i < max_rows, -(1 << 60) <= @first_turn * stride <= 1 << 60, stride >= 1

  turn = @first_turn + i
  turn.floor_div(2) * stride + max_block + turn.floor_mod(2) * max_block / 2
}

// Starts a row if one of the readings from `start` up to `end` can. Returns how many of them come
// before it has started.
fn start_row(edit pivot: Pivot, readings: Batch, row: Size, start: Size, end: Size) -> Size {
  proved require start < end <= readings.size, row < readings.layout.field_count

  claim result <= end - start
  claim identical(pivot, Pivot { ..old pivot, has_started: pivot.has_started })
  claim every trip: Trip {
    if trip.is_before_lead(readings, start, end, old pivot, row) {
      (every t in 0..end - start {
        trip.stream.has_started(trip.first + start + t + 1, row) == (t >= result)
      }) and pivot.has_started == trip.stream.has_started(trip.first + end, row)
    }
  }

  if pivot.has_started { return 0 }

  var first = readings.dependent_counts[row].clamp(start, end)
  while first < end and not span.can_start(readings.leads[first]) { first += 1 }
  pivot.has_started = first < end
  first - start
}

// Whether a token was made after exactly the readings that this stage has folded in.
pub fn Stage.is_ready_for(self, request: Token) -> Bool {
  request.readings == @readings and request.field_count == @layout.field_count
}

// Shows this stage's rows to a token.
pub fn Stage.show(self, edit request: Token) {
  require @is_ready_for(request)

  claim identical(request.form(), old request.form())
  claim every stream: Stream {
    if @follows(stream, request.readings) and old request.has_rows(stream, @first_row) {
      request.has_rows(stream, @end_row())
        and (@end_row() < request.field_count or request.is_complete(stream))
    }
  }

  for b, band in @bands {
    invariant every stream: Stream {
      if @follows(stream, request.readings) and old request.has_rows(stream, @first_row) {
        request.has_rows(stream, start_of(@bands, b, @end_row()))
      }
    }

    for i in 0..band.rows {
      invariant every stream: Stream {
        if @follows(stream, request.readings) and old request.has_rows(stream, @first_row) {
          request.has_rows(stream, band.first_row + i)
        }
      }

      band.show_row(@layout, i, @pivots[band.first_row + i - @first_row].value, edit request)
    }
  }

  if @is_last() { request.collect_residual(@residual_squares) }
}

inline fn Band.show_row(self, layout: Layout, i: Size, pivot: F64, edit request: Token) {
  proved require @fits(layout), i < @rows, request.field_count == layout.field_count

  claim identical(request.form(), old request.form())
  claim every stream: Stream {
    if @is_next_for(old request, layout, stream, i, pivot) {
      request.has_rows(stream, @first_row + i + 1)
    }
  }

  row = @first_row + i
  for k in 0..request.fields.size + 1 {
    invariant every stream: Stream {
      if @is_next_for(old request, layout, stream, i, pivot) {
        identical(request.entries, request.form().filled(stream, row, k))
      }
    }

    column = request.column(k)
    if column >= row {
      request.collect(k, row, if column == row { pivot } else { @entry(layout, i, column) })
    }
  }
}

inline fn Band.entry(self, layout: Layout, i: Size, column: Size) -> F64 {
  proved require @fits(layout), i < @rows, @first_row + i < column <= layout.field_count

  claim every stream: Stream, t: Int {
    if @follows(layout, stream, t) { identical(result, stream.entry(t, @first_row + i, column)) }
  }

  (strip, lane) = layout.place(column)
  @entries[strip - @strip][i][lane]
}
