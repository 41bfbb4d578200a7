// One link of the chain, which owns some neighboring rows of the triangular matrix.
//
// The sequential calculation takes one reading through every row, and waits at each for a square
// root and a division. A stage takes a block of readings through one row at a time, so those become
// vector instructions. That only needs the strip beside the diagonal. The further strips are then
// rotated for a band of rows at once, whose entries stay in registers.

import ./batch { Batch }
import ./columns { Lane, Lanes, Layout, lanes }
import ./reading
import ./rotations { Pivot, Rotations, max_block, max_rows }
import ./token { Token }

// A few neighboring rows whose entries begin in the same strip.
type Band {
  first_row: Size,
  strip: Size,
  first_lane: Lane,  // Where the first row's entries begin.
  rows: Size = 0,
  first_turn: Int,  // See `ahead`.

  // For each strip from `strip` on, each row's vector. In the first, the lanes on and before the
  // diagonal are rotated too, here and in the readings, and nothing reads those afterward.
  entries: List<[Lanes; max_rows]>,
}

// Whether a band's rows are where the layout has them.
spec fn Band.fits(self, layout: Layout) -> Bool {
  1 <= @rows <= max_rows
    and @strip < layout.strips
    and @entries.size == layout.strips - @strip
    and -2 * layout.strips <= @first_turn <= layout.field_count
    and layout.column(@strip, @first_lane) == @first_row + 1
    and @first_lane + @rows <= if @strip == 0 { layout.first_width } else { lanes }
}

spec fn Band.end_row(self) -> Int { @first_row + @rows }

// Whether the bands have the rows from `first_row` up to `end_row`, in order.
spec fn are_bands_of(bands: [Band], layout: Layout, first_row: Int, end_row: Int) -> Bool {
  start_of(bands, 0, end_row) == first_row and every b, band in bands {
    band.fits(layout)
      and first_row <= band.first_row
      and band.end_row() == start_of(bands, b + 1, end_row) <= end_row
  }
}

spec fn start_of(bands: [Band], b: Int, end_row: Int) -> Int {
  if 0 <= b < bands.size { bands[b].first_row } else { end_row }
}

pub type Stage {
  layout: Layout,
  first_row: Size,
  pivots: List<Pivot>,
  bands: List<Band>,
  rotations: List<Rotations>,  // For each row of the band that's being worked on.
  readings: Int = 0,
  residual_squares: F64 = 0.0,  // Only the last stage keeps this.
} where rotations.size == max_rows, first_row + pivots.size <= layout.field_count
  claim are_bands_of(@bands, @layout, @first_row, @first_row + @pivots.size)

// Makes a stage that owns the rows from `first_row` up to `end_row`.
pub fn Stage.new(field_count: Size, first_row: Size, end_row: Size) -> Stage {
  require first_row <= end_row <= field_count, field_count >= 1

  layout = Layout.new(field_count)
  var bands = List<Band>()
  for row in first_row..end_row {
    invariant are_bands_of(bands, layout, first_row, row)

    (strip, first_lane) = layout.place(row + 1)
    if bands.last() is not some(band) or band.strip != strip or band.rows == max_rows {
      entries = List.filled(layout.strips - strip, [[0.0; lanes]; max_rows])
      first_turn = row - first_row - 2 * (strip - (bands.first()?.strip else strip))
      bands.push(Band { first_row: row, strip, first_lane, first_turn, entries })
    }

    bands[bands.size - 1].rows += 1
  }

  Stage {
    layout,
    first_row,
    pivots: List.filled(end_row - first_row, Pivot {}),
    bands,
    rotations: List.filled(max_rows, Rotations.new()),
  }
}

fn Stage.is_last(self) -> Bool { @first_row + @pivots.size == @layout.field_count }

// Whether a batch is as wide as the stage, and has the submitted values that its rows may ask for.
pub spec fn Stage.accepts(self, readings: Batch) -> Bool {
  readings.layout == @layout and has_values(@pivots, @first_row, readings)
}

spec fn has_values(pivots: [Pivot], first_row: Int, readings: Batch) -> Bool {
  every i, pivot in pivots { pivot.has_started or readings.watches(first_row + i) }
}

pub fn Stage.can_fold(self, readings: Batch) -> Bool {
  claim result == @accepts(readings)

  if readings.layout != @layout { return false }
  for i, pivot in @pivots {
    if not pivot.has_started and not readings.is_watching(@first_row + i) { return false }
  }

  true
}

// Folds a batch into this stage's rows, and leaves in it what the next stage needs.
pub fn Stage.fold(edit self, edit readings: Batch) {
  proved require @accepts(readings)
  claim never allocates

  for start in 0..readings.size by max_block {
    invariant are_bands_of(@bands, @layout, @first_row, @first_row + @pivots.size)
    invariant @accepts(readings)

    end = min(start + max_block, readings.size)
    if @first_row == 0 { readings.begin(start, end) }
    for edit band in @bands {
      invariant are_bands_of(@bands, @layout, @first_row, @first_row + @pivots.size)
      invariant @accepts(readings)

      edit pivots = @pivots[band.first_row - @first_row..][..band.rows]
      band.fold(edit pivots, edit readings, start, end, edit @rotations)
    }

    if @is_last() {
      @residual_squares = add_squares(@residual_squares, readings.leads[start..end])
    }
  }

  readings.note_started(row => @pivots.get(row - @first_row) is some(pivot) and pivot.has_started)
  @readings = readings.count_after(@readings)
}

fn add_squares(start: F64, numbers: [F64]) -> F64 {
  var sum = start
  for number in numbers { sum += number * number }
  sum
}

// Folds in the readings from `start` up to `end`.
fn Band.fold(
  edit self,
  edit pivots: [Pivot],
  edit readings: Batch,
  start: Size,
  end: Size,
  edit found: [Rotations],
) {
  proved require @fits(readings.layout), pivots.size == @rows
  proved require found.size == max_rows, start < end <= min(readings.size, start + max_block)
  proved require has_values(pivots, @first_row, readings)
  claim @fits(readings.layout) and @first_row == old @first_row and @rows == old @rows
  claim readings.is_like(old readings)
  claim every i, pivot in old pivots {
    if pivot.has_started { pivots[i].has_started }
  }

  stride = readings.stride()
  at = @strip * stride + start
  var has_rotated = false
  for i, edit pivot in pivots {
    skipped = skip_rounding(edit pivot, readings, @first_row + i, start, end)
    if skipped < end - start { has_rotated = true }
    found[i].find(
      edit pivot,
      edit @entries[0][i],
      @first_lane + i,
      skipped,
      edit readings.leads[start..end],
      edit readings.cosines[start..end],
      edit readings.rest[at..],
      if end < readings.size { @ahead(i, stride) } else { 0 },
    )
  }

  if has_rotated and @entries.size > 1 {
    edit further = readings.rest[at + stride..]
    rotations.apply(found[..@rows], end - start, edit @entries[1..], edit further, stride)
  }
}

// The next block is still in another core's cache, and takes about as long to fetch as to fold in.
// So the stage's rows take turns to fetch half a strip of it each. This returns where a row's half
// begins, counting from the band's strip of this block.
fn Band.ahead(self, i: Size, stride: Size) -> Int {
  proved require i < max_rows, -(1 << 60) <= @first_turn * stride <= 1 << 60, stride >= 1

  turn = @first_turn + i
  turn.floor_div(2) * stride + max_block + turn.floor_mod(2) * max_block / 2
}

// Returns how many of the readings from `start` up to `end` come before the row has started.
fn skip_rounding(edit pivot: Pivot, readings: Batch, row: Size, start: Size, end: Size) -> Size {
  proved require start <= end <= readings.size, pivot.has_started or readings.watches(row)
  claim result <= end - start
  claim if old pivot.has_started { pivot.has_started }

  if pivot.has_started { return 0 }

  leads = readings.leads[start..end]
  fields = readings.submitted(row)[start..end]
  var squares = pivot.field_squares, skipped: Size = 0
  while skipped < leads.size {
    squares += fields[skipped] * fields[skipped]

    // The first test saves a dead sensor a square root.
    if leads[skipped] != 0.0 and not reading.is_rounding(leads[skipped], squares) { break }
    skipped += 1
  }

  pivot.field_squares = squares
  pivot.has_started = skipped < leads.size
  skipped
}

// Whether a token was made after exactly the readings that this stage has folded in.
pub fn Stage.is_ready_for(self, request: Token) -> Bool {
  request.readings == @readings and request.field_count == @layout.field_count
}

// Shows this stage's rows to a token.
pub fn Stage.show(self, edit request: Token) {
  require @is_ready_for(request)

  for band in @bands {
    for i in 0..band.rows {
      row = band.first_row + i
      pivot = @pivots[row - @first_row].value
      measurement = band.entry(@layout, i, @layout.field_count)
      request.collect_row(row, pivot, measurement, column => band.entry(@layout, i, column))
    }
  }

  if @is_last() { request.collect_residual(@residual_squares) }
}

inline fn Band.entry(self, layout: Layout, i: Size, column: Size) -> F64 {
  proved require @fits(layout), i < @rows, @first_row + i < column <= layout.field_count

  (strip, lane) = layout.place(column)
  @entries[strip - @strip][i][lane]
}
