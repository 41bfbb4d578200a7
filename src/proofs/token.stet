// What a token's claims say about the model.

part of token

// All that a token has before it's shown any rows.
pub spec data Form { field_count: Int, fields: [Int], readings: Int, starts: [Int], size: Int }

pub spec fn Token.form(self) -> Form {
  Form {
    field_count: @field_count,
    fields: @fields,
    readings: @readings,
    starts: @starts,
    size: @entries.size,
  }
}

// The entries once the model's rows before `row` have been collected, and `k` columns of that one.
pub spec fn Form.filled(self, stream: Stream, row: Int, k: Int) -> [F64] {
  decreases (row, k)

  if row < 0 or (row == 0 and k <= 0) { return zeros(@size) }
  if k <= 0 { return @filled(stream, row - 1, @fields.size + 1) }

  before = @filled(stream, row, k - 1)
  column = @fields.get(k - 1) else @field_count
  at = (@starts.get(k - 1) else 0) + row
  if column < row or not (0 <= at < before.size) { return before }
  before.with_item_at(
    at,
    if column == row { stream.pivot(@readings, row) } else { stream.entry(@readings, row, column) },
  )
}

spec fn zeros(size: Int) -> [F64] { range_list(0, max(size, 0)).map(_ => 0.0) }

pub spec fn Token.is_blank(self) -> Bool { identical(@entries, zeros(@entries.size)) }

pub spec fn Token.has_rows(self, stream: Stream, rows: Int) -> Bool {
  identical(@entries, @form().filled(stream, rows, 0))
}

// Whether it has the whole of the model's matrix, after just the readings that came before it.
pub spec fn Token.is_complete(self, stream: Stream) -> Bool {
  @has_rows(stream, @field_count)
    and identical(@residual_squares, stream.residual_squares(@readings))
}
