// A request for a snapshot. It's shown each row of the triangular matrix in turn, and keeps the
// columns that it needs. Rotations don't change a least-squares problem, so those columns stand for
// all the readings so far, whichever fields were chosen.

// Why a subset can't be fitted. Each case holds the field's index.
pub type BadSubset = unknown_field(Int) | repeated_field(Int)

BadSubset is Shown {
  fn text(self) -> Text {
    match self {
      :unknown_field(field) => "there's no field {field}"
      :repeated_field(field) => "field {field} is in the subset twice"
    }
  }
}

pub type Token {
  pub readonly field_count: Size,  // That of the whole fit, which is how many rows there are.
  pub readonly fields: List<Int>,
  pub readonly readings: Int,  // How many were accepted before the request.

  // A column for each of `fields`, and then the measurements. A column leaves out its zeros below
  // the diagonal, but is as long as those before it, since solving may fill in that much.
  pub entries: List<F64>,
  pub readonly starts: List<Size>,
  pub readonly residual_squares: F64 = 0.0,  // Those of the fit to all the fields.
} where starts.size == fields.size + 1, entries.size == starts[fields.size] + field_count
  claim every k in 0..@fields.size { 0 <= @fields[k] < height(@starts, k) <= @field_count }
  claim every k in 1..@fields.size { height(@starts, k - 1) <= height(@starts, k) }
  claim every k in 0..@starts.size {
    every j in 0..k { @starts[j] <= @starts[k] }
  }

pub spec fn height(starts: [Size], column: Int) -> Int {
  require 0 <= column < starts.size - 1

  starts[column + 1] - starts[column]
}

pub fn Token.new(field_count: Size, fields: [Int], readings: Int) -> Token fails BadSubset {
  claim succeeds == every i in 0..fields.size {
    0 <= fields[i] < field_count and not fields[..i].has(fields[i])
  }

  claim if succeeds { result.asks_for(field_count, fields, readings) }

  for i, field in fields {
    if not (0 <= field < field_count) { fail :unknown_field(field) }
    if fields[..i].has(field) { fail :repeated_field(field) }
  }

  Token.empty(field_count, copy fields, readings)
}

pub spec fn Token.asks_for(self, field_count: Int, fields: [Int], readings: Int) -> Bool {
  @field_count == field_count and @fields == fields and @readings == readings
}

pub fn Token.for_all(field_count: Size, readings: Int) -> Token {
  claim result.asks_for(field_count, range_list(0, field_count), readings)

  Token.empty(field_count, List.filled_by(field_count, field => field), readings)
}

fn Token.empty(field_count: Size, take fields: List<Int>, readings: Int) -> Token {
  proved require every field in fields { 0 <= field < field_count }
  claim result.asks_for(field_count, old fields, readings)

  var starts = List<Size>.filled(fields.size + 1, 0), tallest: Size = 0
  for k, field in fields {
    invariant tallest == if k == 0 { 0 } else { height(starts, k - 1) }
    invariant every j in 0..k { fields[j] < height(starts, j) <= field_count }
    invariant every j in 1..k { height(starts, j - 1) <= height(starts, j) }
    invariant every j in 0..=k {
      every i in 0..j { starts[i] <= starts[j] }
    }

    tallest = max(tallest, field + 1)
    starts[k + 1] = add_column(starts[k], tallest)
  }

  entries = List.filled(add_column(starts[fields.size], field_count), 0.0)
  Token { field_count, fields, readings, entries, starts }
}

fn add_column(start: Size, column_height: Size) -> Size {
  Size.of(start + column_height) else panic("a snapshot can't be that large")
}

// `entry` gives the row's entry in a column to the right of the pivot.
pub inline fn Token.collect_row(
  edit self,
  row: Size,
  pivot: F64,
  measurement: F64,
  entry: fn(Size) -> F64,
) {
  require row < @field_count

  for k, field in @fields {
    if field >= row {
      @entries[@starts[k] + row] = if field == row { pivot } else { entry(field) }
    }
  }

  @entries[@starts[@fields.size] + row] = measurement
}

pub fn Token.collect_residual(edit self, squares: F64) { @residual_squares = squares }
