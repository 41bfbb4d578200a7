// A request for a snapshot. It's shown each row of the triangular matrix in turn, and keeps the
// columns that it needs. Rotations don't change a least-squares problem, so those columns stand for
// all the readings so far, whichever fields were chosen.

part proofs/token

import ./proofs/model { Stream }

// Why a subset can't be fitted. Each case holds the field's index.
pub type BadSubset = unknown_field(Int) | repeated_field(Int)

BadSubset is Shown {
  fn text(self) -> Text {
    match self {
      :unknown_field(field) => "there's no field {field}"
      :repeated_field(field) => "field {field} is in the subset twice"
    }
  }
}

pub type Token {
  pub readonly field_count: Size,  // That of the whole fit, which is how many rows there are.
  pub readonly fields: List<Int>,
  pub readonly readings: Int,  // How many came before the request, less any that were kept out.

  // A column for each of `fields`, and then the measurements. A column leaves out its zeros below
  // the diagonal, but is as long as those before it, since solving may fill in that much.
  pub entries: List<F64>,
  pub readonly starts: List<Size>,
  pub readonly residual_squares: F64 = 0.0,  // Those of the fit to all the fields.
} where starts.size == fields.size + 1, entries.size == starts[fields.size] + field_count
  claim every k in 0..@fields.size { 0 <= @fields[k] < height(@starts, k) <= @field_count }
  claim every k in 1..@fields.size { height(@starts, k - 1) <= height(@starts, k) }
  claim every k in 0..@starts.size {
    every j in 0..k { @starts[j] <= @starts[k] }
  }

pub spec fn height(starts: [Size], column: Int) -> Int {
  require 0 <= column < starts.size - 1

  starts[column + 1] - starts[column]
}

pub fn Token.new(field_count: Size, fields: [Int], readings: Int) -> Token fails BadSubset {
  claim succeeds == every i in 0..fields.size {
    0 <= fields[i] < field_count and not fields[..i].has(fields[i])
  }

  claim if succeeds {
    result.asks_for(field_count, fields, readings) and result.is_laid_out(0)
  }

  claim every stream: Stream {
    if succeeds { result.has_rows(stream, 0) }
  }

  for i, field in fields {
    if not (0 <= field < field_count) { fail :unknown_field(field) }
    if fields[..i].has(field) { fail :repeated_field(field) }
  }

  Token.empty(field_count, copy fields, readings)
}

pub spec fn Token.asks_for(self, field_count: Int, fields: [Int], readings: Int) -> Bool {
  @field_count == field_count and @fields == fields and @readings == readings
}

pub fn Token.for_all(field_count: Size, readings: Int) -> Token {
  claim result.asks_for(field_count, range_list(0, field_count), readings)
  claim every stream: Stream { result.has_rows(stream, 0) }

  Token.empty(field_count, List.filled_by(field_count, field => field), readings)
}

fn Token.empty(
  field_count: Size,
  take fields: List<Int>,
  readings: Int,
  least_height: Size = 0,
) -> Token {
  proved require every field in fields { 0 <= field < field_count }
  proved require least_height <= field_count
  claim result.asks_for(field_count, old fields, readings)
  claim every k in 0..result.fields.size { height(result.starts, k) >= least_height }
  claim identical(result.entries, zeros(result.entries.size)) and result.is_laid_out(least_height)

  var starts = List<Size>.filled(fields.size + 1, 0), tallest = least_height
  for k, field in fields {
    invariant tallest == if k == 0 { least_height } else { height(starts, k - 1) }
    invariant every j in 0..k { fields[j] < height(starts, j) <= field_count }
    invariant every j in 1..k { height(starts, j - 1) <= height(starts, j) }
    invariant every j in 0..=k {
      every i in 0..j { starts[i] <= starts[j] }
    }

    tallest = max(tallest, field + 1)
    starts[k + 1] = add_column(starts[k], tallest)
  }

  entries = List.filled(add_column(starts[fields.size], field_count), 0.0)
  Token { field_count, fields, readings, entries, starts }
}

// Whether the columns' places are those that the fields alone decide, whatever the count.
pub spec fn Token.is_laid_out(self, least_height: Int) -> Bool {
  every k, start in @starts { start == start_of(@fields, least_height, k) }
}

spec fn start_of(fields: [Int], least_height: Int, k: Int) -> Int {
  decreases k

  if k <= 0 {
    0
  } else {
    start_of(fields, least_height, k - 1) + tallest_of(fields, least_height, k)
  }
}

// The height of the tallest of the first `k` columns.
spec fn tallest_of(fields: [Int], least_height: Int, k: Int) -> Int {
  decreases k

  if not (0 < k <= fields.size) { return least_height }
  max(tallest_of(fields, least_height, k - 1), fields[k - 1] + 1)
}

fn add_column(start: Size, column_height: Size) -> Size {
  Size.of(start + column_height) else panic("a snapshot can't be that large")
}

// The matrix's column that goes in the token's column `k`. The measurement's comes last.
pub fn Token.column(self, k: Size) -> Size {
  proved require k <= @fields.size

  if k < @fields.size { @fields[k] } else { @field_count }
}

// Keeps a row's entry for column `k`, which is on or to the right of the diagonal.
pub inline fn Token.collect(edit self, k: Size, row: Size, entry: F64) {
  proved require k <= @fields.size, row < @field_count, row <= @column(k)

  @entries[@starts[k] + row] = entry
}

// Leaves the readings that were kept out of the fit out of the count.
pub fn Token.recount(edit self, learned: Int) { @readings = learned }

pub fn Token.collect_residual(edit self, squares: F64) { @residual_squares = squares }

// Whether every column has a place for every row, so that they can be solved in any order.
pub spec fn Token.is_padded(self) -> Bool {
  every k in 0..@fields.size { height(@starts, k) == @field_count }
}

// The same columns, with all of their zeros.
pub fn Token.padded(self) -> Token {
  claim result.is_padded() and result.asks_for(@field_count, @fields, @readings)

  var whole = Token.empty(@field_count, copy @fields, @readings, least_height: @field_count)
  for k, start in @starts {
    column = @entries[start..@starts.get(k + 1) else @entries.size]
    whole.entries[whole.starts[k]..][..column.size].copy_from(column)
  }

  whole.collect_residual(@residual_squares)
  whole
}

// The solver has to keep track of these swaps, since `fields` stays as it was asked for.
pub fn Token.swap_columns(edit self, a: Size, b: Size) {
  proved require @is_padded(), a < @fields.size, b < @fields.size

  for row in 0..@field_count { @entries.swap(@starts[a] + row, @starts[b] + row) }
}
