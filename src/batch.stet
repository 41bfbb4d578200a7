// Readings that travel down the chain together, so that one handoff serves many.

import ./reading { PredictionError, Refusal }

// How many numbers the stages rotate at once. A reading is padded with zeros to a multiple of this.
pub const lanes = 4

// How far apart readings are in a batch, and rows in a stage. The measurement follows the fields.
pub fn stride_for(field_count: Size) -> Size { (field_count + 1).round_up(lanes) }

// The lists are made at full size, and only the first `size` readings in them are in use.
pub type Batch {
  pub readonly field_count: Size,
  pub readonly size: Size = 0,
  pub readonly ids: List<Int>,
  pub readonly fields: List<F64>,  // As they were submitted.
  pub rest: List<F64>,             // What the stages so far have left of each reading.
  pub cosines: List<F64>,          // The product of each reading's cosines so far.
}

pub fn Batch.new(field_count: Size, capacity: Size) -> Batch {
  Batch {
    field_count,
    ids: List.filled(capacity, 0),
    fields: List.filled(capacity * field_count, 0.0),
    rest: List.filled(capacity * stride_for(field_count), 0.0),
    cosines: List.filled(capacity, 1.0),
  }
}

pub fn Batch.is_full(self) -> Bool { @size >= @ids.size }

// Adds a reading, or returns the reason to leave it out.
pub fn Batch.add(edit self, id: Int, fields: [F64], measured: F64) -> Refusal? {
  require not @is_full()

  claim (result is none) == reading.is_complete(@field_count, fields, measured)
  claim if result is none { @size == old @size + 1 } else { identical(self, old self) }

  if reading.refusal(@field_count, fields, measured) is some(why) { return why }

  start = @size * stride_for(@field_count)
  @rest[start..start + fields.size].copy_from(fields)
  @rest[start + fields.size] = measured
  @fields[@size * fields.size..(@size + 1) * fields.size].copy_from(fields)
  @cosines[@size] = 1.0
  @ids[@size] = id
  @size += 1
  none
}

// What's left of a reading's measurement.
pub fn Batch.remainder(self, index: Size) -> F64 {
  @rest[index * stride_for(@field_count) + @field_count]
}

// A reading's error, once the batch has been through every stage.
pub fn Batch.error(self, index: Size) -> PredictionError? {
  reading.prediction_error(@remainder(index), @cosines[index])
}

pub fn Batch.clear(edit self) { @size = 0 }
