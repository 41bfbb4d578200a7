// Readings that travel down the chain together, so that one handoff serves many.

import cpu/simd512
import ./columns { Lanes, Layout, lanes, load }
import ./reading { PredictionError, Refusal }

// A field whose row may not have started. Until it does, its stage needs the field's values as they
// were submitted, to tell what's left of them from rounding.
pub data Watched { field: Size, values: List<F64> = [], has_started: Bool = false }

// The lists are made at full size, and only the first `size` readings in them are in use.
pub type Batch {
  pub readonly layout: Layout,
  pub readonly size: Size = 0,
  pub readonly ids: List<Int> = [],

  // What the rows so far have left of each reading. `leads` has the column that's on the next row's
  // diagonal, and so ends up with the measurements. `rest` has one strip after another.
  pub leads: List<F64> = [],
  pub rest: List<Lanes> = [],
  pub cosines: List<F64> = [],  // The product of each reading's cosines so far.

  // In order of their fields. A batch learns which rows have started as it passes them.
  pub watched: List<Watched> = [],
}

// Makes a batch that has no room until it's `reset`.
pub fn Batch.new(field_count: Size) -> Batch {
  Batch {
    layout: Layout.new(field_count),
    watched: List.filled_by(field_count, field => Watched { field }),
  }
}

pub fn Batch.clear(edit self) { @size = 0 }

// Empties the batch for its next trip, and gives it room for `capacity` readings.
pub fn Batch.reset(edit self, capacity: Size) {
  @clear()
  @watched.retain(one => not one.has_started)
  if capacity == @ids.size { return }

  @ids = List.filled(capacity, 0)
  @leads = List.filled(capacity, 0.0)
  @rest = List.filled(capacity * @layout.strips, [0.0; lanes])
  @cosines = List.filled(capacity, 0.0)
  for edit one in @watched { one.values = List.filled(capacity, 0.0) }
}

// Stands in for a batch at an end of the chain that has none. It's both empty and full.
pub fn Batch.placeholder() -> Batch { Batch { layout: Layout.new(1) } }

pub fn Batch.is_placeholder(self) -> Bool { @ids.is_empty() }

pub fn Batch.is_full(self) -> Bool { @size >= @ids.size }

// How far apart the strips are in `rest`.
pub fn Batch.stride(self) -> Size { @ids.size }

// Adds a reading, or returns the reason to leave it out.
pub inline fn Batch.add(edit self, id: Int, fields: [F64], measured: F64) -> Refusal? {
  require not @is_full()

  claim (result is none) == reading.is_complete(@layout.field_count, fields, measured)
  claim if result is none { @size == old @size + 1 } else { identical(self, old self) }

  is_added = fields.size == @layout.field_count
    and if fields.size >= lanes {
      @add_wide(fields, measured)
    } else {
      @add_narrow(fields, measured)
    }

  if not is_added {
    return reading.refusal(@layout.field_count, fields, measured)
  }

  @leads[@size] = fields[0]
  @ids[@size] = id
  @size += 1
  none
}

// These two write a reading's strips, unless one of its numbers is unusable.
simd fn Batch.add_wide(edit self, fields: [F64], measured: F64) -> Bool {
  require fields.size >= lanes

  claim result == reading.is_complete(fields.size, fields, measured)
  claim if result { @size == old @size } else { identical(self, old self) }

  simd512.enable()
  last_fields = load(fields, fields.size - lanes)
  if not (reading.is_usable(measured) and are_usable(last_fields)) { return false }

  var at = @size
  if fields.size > lanes {
    var first: Size = 0
    while first < fields.size - lanes {
      invariant every i in 0..first { reading.is_usable(fields[i]) }

      if not are_usable(load(fields, first)) { return false }
      first += lanes
    }

    // The first strip's spare lanes get the columns that follow, which nothing reads from there.
    var column: Size = 1, width = @layout.first_width
    while column <= fields.size - lanes {
      @rest[at] = load(fields, column)
      (at, column, width) = (at + @stride(), column + width, lanes)
    }
  }

  var last = [0.0; lanes]
  for k in 0..lanes {
    last[k] = if k == lanes - 1 { measured } else { last_fields[(k + 1) % lanes] }
  }

  @rest[at] = last
  true
}

fn Batch.add_narrow(edit self, fields: [F64], measured: F64) -> Bool {
  require 1 <= fields.size < lanes

  claim result == reading.is_complete(fields.size, fields, measured)
  claim if result { @size == old @size } else { identical(self, old self) }

  if not reading.is_usable(measured) { return false }
  for field in fields {
    if not reading.is_usable(field) { return false }
  }

  edit strip = @rest[@size]
  for k in 1..fields.size { strip[k - 1] = fields[k] }
  strip[fields.size - 1] = measured
  true
}

inline fn are_usable(numbers: Lanes) -> Bool {
  claim result == every k in 0..lanes { reading.is_usable(numbers[k]) }

  var usable: u8 = 0
  for k in 0..lanes {
    usable |= if reading.is_usable(numbers[k]) { u8(1) << k } else { 0 }
  }

  usable == 0xff
}

pub fn Batch.has_room_for(self, other: Batch) -> Bool { @size + other.size <= @ids.size }

// Adds the readings of a later batch. Neither may have been to a stage since it was filled.
pub fn Batch.append(edit self, later: Batch) {
  require @has_room_for(later)

  count = later.size
  @ids[@size..][..count].copy_from(later.ids[..count])
  @leads[@size..][..count].copy_from(later.leads[..count])
  for strip in 0..@layout.strips {
    at = strip * @stride() + @size
    @rest[at..][..count].copy_from(later.rest[strip * later.stride()..][..count])
  }

  @size += count
}

// Readies the readings from `start` up to `end` for the first row. The first stage does this and
// not `add`, since the caller's thread is the busiest.
pub fn Batch.begin(edit self, start: Size, end: Size) {
  @cosines[start..end].fill(1.0)
  stride = @stride()
  for edit one in @watched {
    edit values = one.values[start..end]
    if one.field == 0 {
      values.copy_from(@leads[start..end])
    } else {
      (strip, lane) = @layout.place(one.field)
      numbers = @rest[strip * stride + start..][..values.size]
      for t, edit value in values { value = numbers[t][lane] }
    }
  }
}

// A field's values as they were submitted. Only a row that hasn't started may ask.
pub fn Batch.submitted(self, field: Size) -> [F64] {
  found = @watched[@watched.partition_point(one => one.field < field)]
  if found.field != field { panic("a field is watched until its row has started") }
  found.values
}

// A reading's error, once the batch has been through every stage.
pub fn Batch.error(self, index: Size) -> PredictionError? {
  reading.prediction_error(@leads[index], @cosines[index])
}
