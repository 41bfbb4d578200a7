// Readings that travel down the chain together, so that one handoff serves many.

import ./columns { Lanes, Layout, lanes }
import ./reading { PredictionError, Refusal }

// A field whose row may not have started. Until it does, its stage needs the field's values as they
// were submitted, to tell what's left of them from rounding.
pub data Watched { field: Size, values: List<F64> = [], has_started: Bool = false }

// The lists are made at full size, and only the first `size` readings in them are in use.
pub type Batch {
  pub readonly layout: Layout,
  pub readonly size: Size = 0,
  pub readonly ids: List<Int> = [],

  // What the rows so far have left of each reading. `leads` has the column that's on the next row's
  // diagonal, and so ends up with the measurements. `rest` has one strip after another.
  pub leads: List<F64> = [],
  pub rest: List<Lanes> = [],
  pub cosines: List<F64> = [],  // The product of each reading's cosines so far.

  // In order of their fields. A batch learns which rows have started as it passes them.
  pub watched: List<Watched> = [],
}

// Makes a batch that has no room until it's `reset`.
pub fn Batch.new(field_count: Size) -> Batch {
  Batch {
    layout: Layout.new(field_count),
    watched: List.filled_by(field_count, field => Watched { field }),
  }
}

// Empties the batch for its next trip, and gives it room for `capacity` readings.
pub fn Batch.reset(edit self, capacity: Size) {
  @size = 0
  @watched.retain(one => not one.has_started)
  if capacity == @ids.size { return }

  @ids = List.filled(capacity, 0)
  @leads = List.filled(capacity, 0.0)
  @rest = List.filled(capacity * @layout.strips, [0.0; lanes])
  @cosines = List.filled(capacity, 0.0)
  for edit one in @watched { one.values = List.filled(capacity, 0.0) }
}

// Stands in for a batch at an end of the chain that has none. It's both empty and full.
pub fn Batch.placeholder() -> Batch { Batch { layout: Layout.new(1) } }

pub fn Batch.is_placeholder(self) -> Bool { @ids.is_empty() }

pub fn Batch.is_full(self) -> Bool { @size >= @ids.size }

// How far apart the strips are in `rest`.
pub fn Batch.stride(self) -> Size { @ids.size }

// Adds a reading, or returns the reason to leave it out.
pub simd fn Batch.add(edit self, id: Int, fields: [F64], measured: F64) -> Refusal? {
  require not @is_full()

  tested claim (result is none) == reading.is_complete(@layout.field_count, fields, measured)
  tested claim if result is none { @size == old @size + 1 } else { identical(self, old self) }

  if reading.refusal(@layout.field_count, fields, measured) is some(why) { return why }

  stride = @stride()
  @layout.spread(fields, measured, edit @rest[@size..], stride)
  @leads[@size] = fields[0]
  @ids[@size] = id
  @size += 1
  none
}

// Readies the readings from `start` up to `end` for the first row. The first stage does this and
// not `add`, since the caller's thread is the busiest.
pub fn Batch.begin(edit self, start: Size, end: Size) {
  @cosines[start..end].fill(1.0)
  stride = @stride()
  for edit one in @watched {
    edit values = one.values[start..end]
    if one.field == 0 {
      values.copy_from(@leads[start..end])
    } else {
      (strip, lane) = @layout.place(one.field)
      numbers = @rest[strip * stride + start..][..values.size]
      for t, edit value in values { value = numbers[t][lane] }
    }
  }
}

// A field's values as they were submitted. Only a row that hasn't started may ask.
pub fn Batch.submitted(self, field: Size) -> [F64] {
  found = @watched[@watched.partition_point(one => one.field < field)]
  if found.field != field { panic("a field is watched until its row has started") }
  found.values
}

// A reading's error, once the batch has been through every stage.
pub fn Batch.error(self, index: Size) -> PredictionError? {
  reading.prediction_error(@leads[index], @cosines[index])
}
