// Where the numbers of a reading, or of a row of the matrix, go in vectors.
//
// The columns are the fields and then the measurement. No row has an entry in column 0, so that one
// is kept apart, and the others are cut into strips that are one vector wide. Only the first strip
// may have lanes to spare, since it's the one that the fewest rows reach.

pub const lanes = 8

pub type Lanes = [F64; lanes]
pub type Lane = Int where 0 <= it < lanes

pub type Layout { pub readonly field_count: Size, pub readonly strips: Size, first_width: Size }

pub fn Layout.new(field_count: Size) -> Layout {
  require field_count >= 1

  strips = field_count.ceil_div(lanes)
  Layout { field_count, strips, first_width: field_count - (strips - 1) * lanes }
}

// Returns a column's strip, and its lane in that.
pub inline fn Layout.place(self, column: Size) -> (Size, Lane) {
  require column >= 1

  if column <= @first_width { return (0, column - 1) }
  later = column - 1 - @first_width
  (1 + later / lanes, later % lanes)
}

// Writes a reading's strips to every `stride`th vector of `out`.
pub inline fn Layout.spread(self, fields: [F64], measured: F64, edit out: [Lanes], stride: Size) {
  if fields.size < lanes {
    edit only = out[0]
    for k in 1..fields.size { only[k - 1] = fields[k] }
    only[fields.size - 1] = measured
    return
  }

  // The first strip's spare lanes get the columns that follow, which nothing reads from there.
  var at: Size = 0, column: Size = 1, width = @first_width
  for _ in 1..@strips {
    out[at] = load(fields, column)
    (at, column, width) = (at + stride, column + width, lanes)
  }

  last_fields = load(fields, fields.size - lanes)
  var last = [0.0; lanes]
  for k in 0..lanes {
    last[k] = if k == lanes - 1 { measured } else { last_fields[(k + 1) % lanes] }
  }

  out[at] = last
}

pub inline fn load(numbers: [F64], at: Size) -> Lanes {
  require at + lanes <= numbers.size

  var vector = [0.0; lanes]
  for k in 0..lanes { vector[k] = numbers[at + k] }
  vector
}

pub inline fn store(edit numbers: [F64], at: Size, vector: Lanes) {
  require at + lanes <= numbers.size

  for k in 0..lanes { numbers[at + k] = vector[k] }
}
