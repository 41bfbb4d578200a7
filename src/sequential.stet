// The sequential calculation, which takes one reading at a time on the caller's thread. It defines
// the bits that the conveyor has to give, so it's kept plain, and has its own copy of the
// rotations.

import ./reading { PredictionError, Refusal }
import ./solve { Snapshot }
import ./token { BadSubset, Token }

// One row of the triangular matrix. The pivot is its entry on the diagonal, and `entries` are those
// to the right of that, ending with the measurement's.
type Row {
  entries: List<F64>,
  has_started: Bool = false,  // Until a reading starts the row, its pivot and entries are 0.
  pivot: F64 = 0.0,
  squares: F64 = 0.0,  // The pivot is the root of `squares + lost`.
  lost: F64 = 0.0,  // What rounding took from `squares`, which adds up if a field is constant.
  field_squares: F64 = 0.0,  // This is only kept up until the row starts.
}

// A least-squares fit of a measurement to a fixed number of fields.
pub type Fit { rows: List<Row>, readings: Int = 0, residual_squares: F64 = 0.0 }
  claim every i, row in @rows { row.entries.size == @rows.size - i }

pub fn Fit.new(field_count: Size) -> Fit {
  Fit { rows: List.filled_by(field_count, i => Row { entries: List.filled(field_count - i, 0.0) }) }
}

// Folds a reading into the fit. Returns its error, or none if the earlier readings can't predict
// it.
pub fn Fit.add(edit self, fields: [F64], measured: F64) -> PredictionError? fails Refusal {
  claim succeeds == reading.is_complete(old @rows.size, fields, measured)
  claim if fails { identical(self, old self) } else { @readings == old @readings + 1 }

  if reading.refusal(@rows.size, fields, measured) is some(why) { fail why }

  var rest = copy fields, cosines = 1.0
  rest.push(measured)
  for i, edit row in @rows {
    if not row.has_started {
      row.field_squares += fields[i] * fields[i]
      if reading.is_rounding(rest[i], row.field_squares) { continue }
      row.has_started = true
    }

    lead = rest[i]
    cosines *= row.rotate(lead, edit rest[i + 1..])
  }

  remainder = rest[fields.size]
  @residual_squares += remainder * remainder
  @readings += 1
  reading.prediction_error(remainder, cosines)
}

// The fit to all the fields.
pub fn Fit.snapshot(self) -> Snapshot { @answer(Token.for_all(@rows.size, @readings)) }

// The fit that the same readings would give if they had only these fields.
pub fn Fit.subset(self, fields: [Int]) -> Snapshot fails BadSubset {
  @answer(Token.new(@rows.size, fields, @readings))
}

fn Fit.answer(self, take request: Token) -> Snapshot {
  proved require request.field_count == @rows.size

  for i, row in @rows {
    measurement = row.entries[row.entries.size - 1]
    request.collect_row(i, row.pivot, measurement, column => row.entry(i, column))
  }

  request.collect_residual(@residual_squares)
  solve.solve(request)
}

// The entry that row `i` has in a column.
fn Row.entry(self, i: Size, column: Size) -> F64 {
  proved require i < column <= i + @entries.size

  @entries[column - i - 1]
}

// Applies the Givens rotation that folds `lead` into the pivot, and returns its cosine.
fn Row.rotate(edit self, lead: F64, edit rest: [F64]) -> F64 {
  require rest.size == @entries.size

  square = lead * lead
  sum = @squares + square
  @lost += square - (sum - @squares)
  @squares = sum

  pivot = (@squares + @lost).sqrt()
  inverse = 1.0 / pivot
  cosine = @pivot * inverse
  sine = lead * inverse
  @pivot = pivot

  for k, edit entry in @entries {
    (entry, rest[k]) =
      (cosine.mul_add(entry, sine * rest[k]), (-sine).mul_add(entry, cosine * rest[k]))
  }

  cosine
}
