// One link of the chain, which owns some neighboring rows of the triangular matrix.
//
// The sequential calculation takes one reading through every row, and waits at each for a square
// root and a division. A stage takes a block of readings through one row at a time, so those become
// vector instructions, and the row's entries stay in registers. Each number still goes through the
// same operations in the same order, and the bits depend on that: don't regroup any of them.

import ./batch { Batch, lanes }
import ./reading
import ./token { Token }

// A block is as many readings as fit in the processor's first cache, within these bounds.
const cached_numbers = 3072
const min_block = 8
const max_block = 64

// A row's diagonal entry. The fields mean what they do in the sequential calculation's Row.
type Pivot { value: F64 = 0.0, squares: F64 = 0.0, lost: F64 = 0.0, field_squares: F64 = 0.0 }

// One row's rotations for a block of readings. `pivots[t]` is the pivot before reading t.
type Rotations {
  leads: [F64; max_block] = [0.0; max_block],
  sums: [F64; max_block] = [0.0; max_block],
  pivots: [F64; max_block + 1] = [0.0; max_block + 1],
  cosines: [F64; max_block] = [0.0; max_block],
  sines: [F64; max_block] = [0.0; max_block],
}

pub type Stage {
  field_count: Size,
  first_row: Size,
  pivots: List<Pivot>,

  // Each row is laid out like a reading. A vector that straddles the diagonal also rotates the
  // places on and before it, here and in the readings, and nothing reads those afterward.
  entries: List<F64>,
  rotations: Rotations = Rotations {},
  readings: Int = 0,
  residual_squares: F64 = 0.0,  // Only the last stage keeps this.
}

// Makes a stage that owns the rows from `first_row` up to `end_row`.
pub fn Stage.new(field_count: Size, first_row: Size, end_row: Size) -> Stage {
  require first_row <= end_row <= field_count

  Stage {
    field_count,
    first_row,
    pivots: List.filled(end_row - first_row, Pivot {}),
    entries: List.filled((end_row - first_row) * batch.stride_for(field_count), 0.0),
  }
}

fn Stage.is_last(self) -> Bool { @first_row + @pivots.size == @field_count }

// Folds a batch into this stage's rows, and leaves in it what the next stage needs.
pub simd fn Stage.fold(edit self, edit readings: Batch) {
  claim never allocates

  stride = batch.stride_for(@field_count)
  block = (cached_numbers / stride).clamp(min_block, max_block) / lanes * lanes
  for block_start in 0..readings.size by block {
    end = min(block_start + block, readings.size)
    for i, edit pivot in @pivots {
      row = @first_row + i
      start = pivot.skip_rounding(readings, row, block_start, end)
      if start == end { continue }

      edit rest = readings.rest[start * stride..end * stride]
      @rotations.find(edit pivot, rest[row..], stride, edit readings.cosines[start..end])
      @rotations.apply(end - start, edit @entries[i * stride..(i + 1) * stride], row + 1, edit rest)
    }
  }

  if @is_last() {
    for t in 0..readings.size {
      @residual_squares += readings.remainder(t) * readings.remainder(t)
    }
  }

  @readings += readings.size
}

// Shows this stage's rows to a token.
pub fn Stage.show(self, edit request: Token) {
  // A token that had overtaken a reading, or fallen behind one, would mix rows from two fits.
  require request.readings == @readings

  stride = batch.stride_for(@field_count)
  for i, pivot in @pivots {
    row = @first_row + i
    request.collect_row(row, pivot.value, @entries[i * stride..][row + 1..@field_count + 1])
  }

  if @is_last() { request.collect_residual(@residual_squares) }
}

// Returns the first of the readings from `start` up to `end` that the row has to rotate.
inline fn Pivot.skip_rounding(
  edit self,
  readings: Batch,
  row: Size,
  start: Size,
  end: Size,
) -> Size {
  if @value != 0.0 { return start }

  stride = batch.stride_for(readings.field_count)
  for t in start..end {
    field = readings.fields[t * readings.field_count + row]
    @field_squares += field * field
    if not reading.is_rounding(readings.rest[t * stride + row], @field_squares) { return t }
  }

  end
}

// Works out the rotations that fold every `stride`th number of `column` into the pivot, and
// multiplies each reading's product by its cosine.
inline fn Rotations.find(
  edit self,
  edit pivot: Pivot,
  column: [F64],
  stride: Size,
  edit products: [F64],
) {
  require products.size <= max_block

  // Only these sums have to wait for the reading before.
  var squares = pivot.squares, lost = pivot.lost
  for t in 0..products.size {
    lead = column[t * stride]
    square = lead * lead
    sum = squares + square
    lost += square - (sum - squares)
    squares = sum
    @leads[t] = lead
    @sums[t] = squares + lost
  }

  @pivots[0] = pivot.value
  for t in 0..products.size { @pivots[t + 1] = @sums[t].sqrt() }

  for t, edit product in products {
    inverse = 1.0 / @pivots[t + 1]
    @cosines[t] = @pivots[t] * inverse
    @sines[t] = @leads[t] * inverse
    product *= @cosines[t]
  }

  pivot = Pivot { ..pivot, value: @pivots[products.size], squares, lost }
}

// Applies the first `count` rotations to a row and to as many readings, from one column on.
inline fn Rotations.apply(
  self,
  count: Size,
  edit row: [F64],
  first_column: Size,
  edit rest: [F64],
) {
  require count <= max_block

  var column = first_column / lanes * lanes
  while column + 4 * lanes <= row.size {
    @apply_strip<4>(count, edit row, column, edit rest)
    column += 4 * lanes
  }

  match (row.size - column) / lanes {
    3 => @apply_strip<3>(count, edit row, column, edit rest)
    2 => @apply_strip<2>(count, edit row, column, edit rest)
    1 => @apply_strip<1>(count, edit row, column, edit rest)
    else => {}
  }
}

// Does that for a strip of columns that's `width` vectors wide.
inline fn Rotations.apply_strip<width>(
  self,
  count: Size,
  edit row: [F64],
  column: Size,
  edit rest: [F64],
) {
  require count <= max_block, column + width * lanes <= row.size

  var entries = [[0.0; lanes]; width]
  for v in 0..width {
    for k in 0..lanes { entries[v][k] = row[column + v * lanes + k] }
  }

  var at = column
  for t in 0..count {
    cosine = @cosines[t]
    sine = @sines[t]
    edit strip = rest[at..at + width * lanes]
    for v in 0..width {
      var numbers = [0.0; lanes], left = [0.0; lanes]
      for k in 0..lanes { numbers[k] = strip[v * lanes + k] }
      for k in 0..lanes {
        left[k] = (-sine).mul_add(entries[v][k], cosine * numbers[k])
        entries[v][k] = cosine.mul_add(entries[v][k], sine * numbers[k])
      }

      for k in 0..lanes { strip[v * lanes + k] = left[k] }
    }

    at += row.size
  }

  for v in 0..width {
    for k in 0..lanes { row[column + v * lanes + k] = entries[v][k] }
  }
}
