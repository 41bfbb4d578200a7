// Readings that travel down the chain together, so that one handoff serves many.

import ./columns { Lanes, Layout, lanes }
import ./reading { PredictionError, Refusal }

// The lists are made at full size, and only the first `size` readings in them are in use.
pub type Batch {
  pub readonly layout: Layout,
  pub readonly size: Size = 0,
  pub readonly ids: List<Int>,
  pub readonly fields: List<F64>,  // As they were submitted.

  // What the rows so far have left of each reading. `leads` has the column that's on the next row's
  // diagonal, and so ends up with the measurements. `rest` has one strip after another.
  pub leads: List<F64>,
  pub rest: List<Lanes>,
  pub cosines: List<F64>,  // The product of each reading's cosines so far.
}

pub fn Batch.new(field_count: Size, capacity: Size) -> Batch {
  layout = Layout.new(field_count)
  Batch {
    layout,
    ids: List.filled(capacity, 0),
    fields: List.filled(capacity * field_count, 0.0),
    leads: List.filled(capacity, 0.0),
    rest: List.filled(capacity * layout.strips, [0.0; lanes]),
    cosines: List.filled(capacity, 1.0),
  }
}

// Stands in for a batch at an end of the chain that has none. It's both empty and full.
pub fn Batch.placeholder() -> Batch { Batch.new(1, 0) }

pub fn Batch.is_placeholder(self) -> Bool { @ids.is_empty() }

pub fn Batch.is_full(self) -> Bool { @size >= @ids.size }

// How far apart the strips are in `rest`.
pub fn Batch.stride(self) -> Size { @ids.size }

// Adds a reading, or returns the reason to leave it out.
pub simd fn Batch.add(edit self, id: Int, fields: [F64], measured: F64) -> Refusal? {
  require not @is_full()

  tested claim (result is none) == reading.is_complete(@layout.field_count, fields, measured)
  tested claim if result is none { @size == old @size + 1 } else { identical(self, old self) }

  if reading.refusal(@layout.field_count, fields, measured) is some(why) { return why }

  stride = @stride()
  @layout.spread(fields, measured, edit @rest[@size..], stride)
  @fields[@size * fields.size..(@size + 1) * fields.size].copy_from(fields)
  @leads[@size] = fields[0]
  @ids[@size] = id
  @size += 1
  none
}

// A reading's error, once the batch has been through every stage.
pub fn Batch.error(self, index: Size) -> PredictionError? {
  reading.prediction_error(@leads[index], @cosines[index])
}

pub fn Batch.clear(edit self) { @size = 0 }
