// Where the numbers of a reading, or of a row of the matrix, go in vectors.
//
// The columns are the fields and then the measurement. No row has an entry in column 0, so that one
// is kept apart, and the others are cut into strips that are one vector wide. Only the first strip
// may have lanes to spare, since it's the one that the fewest rows reach.

pub const lanes = 8

pub type Lanes = [F64; lanes]
pub type Lane = Int where 0 <= it < lanes

pub type Layout {
  pub readonly field_count: Size,
  pub readonly strips: Size,
  pub readonly first_width: Size,
} where strips >= 1, 1 <= first_width <= lanes, field_count == (strips - 1) * lanes + first_width

pub fn Layout.new(field_count: Size) -> Layout {
  require field_count >= 1

  claim result.field_count == field_count

  strips = field_count.ceil_div(lanes)
  Layout { field_count, strips, first_width: field_count - (strips - 1) * lanes }
}

// The column that's in a lane. For the first strip's spare lanes, it's one that's kept elsewhere.
pub spec fn Layout.column(self, strip: Int, lane: Int) -> Int {
  if strip == 0 { 1 + lane } else { 1 + @first_width + (strip - 1) * lanes + lane }
}

// How many of a strip's lanes are in use.
pub spec fn Layout.width(self, strip: Int) -> Int {
  if strip == 0 { @first_width } else { lanes }
}

// Returns a column's strip, and its lane in that.
pub inline fn Layout.place(self, column: Size) -> (Size, Lane) {
  require 1 <= column <= @field_count

  claim result.0 < @strips and @column(result.0, result.1) == column
  claim result.1 < @width(result.0)

  if column <= @first_width { return (0, column - 1) }
  later = column - 1 - @first_width
  (1 + later / lanes, later % lanes)
}

pub inline fn load(numbers: [F64], at: Size) -> Lanes {
  require at + lanes <= numbers.size

  var vector = [0.0; lanes]
  for k in 0..lanes { vector[k] = numbers[at + k] }
  vector
}

pub inline fn store(edit numbers: [F64], at: Size, vector: Lanes) {
  require at + lanes <= numbers.size

  for k in 0..lanes { numbers[at + k] = vector[k] }
}
