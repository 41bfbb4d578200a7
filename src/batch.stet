// Readings that travel down the chain together, so that one handoff serves many.

import cpu/simd512
import ./columns { Lanes, Layout, lanes, load }
import ./reading { PredictionError, Refusal, Rule }

// The lists are made at full size, and only the first `size` readings in them are in use.
pub type Batch {
  pub readonly layout: Layout,
  pub readonly size: Size = 0,
  pub readonly ids: List<Int> = [],

  // What the rows so far have left of each reading. `leads` has the column that's on the next row's
  // diagonal, and so ends up with the measurements. `rest` has one strip after another.
  pub leads: List<F64> = [],
  pub rest: List<Lanes> = [],
  pub cosines: List<F64> = [],  // The product of each reading's cosines so far.

  // For each field, how many of these readings come before it's independent. The first stage works
  // that out for all the rows.
  pub dependent_counts: List<Size> = [],

  // This ends at the last reading that might not be learned, so most runs never put anything in it.
  pub readonly rules: List<Rule> = [],
}
  where rules.size <= size <= ids.size,
    leads.size == ids.size,
    cosines.size == ids.size,
    rest.size == layout.strips * ids.size,
    ids.size == 0 or dependent_counts.size == layout.field_count

// One of a reading's numbers. The columns are its fields, and then its measurement.
pub spec fn Batch.number(self, index: Int, column: Int) -> F64 {
  require 0 <= index < @ids.size, 0 <= column <= @layout.field_count

  if column == 0 { return @leads[index] }
  (strip, lane) = @layout.place(column)
  @vector(strip, index)[lane]
}

pub spec fn Batch.vector(self, strip: Int, index: Int) -> Lanes {
  require 0 <= strip < @layout.strips, 0 <= index < @ids.size

  @rest[strip * @ids.size + index]
}

// Whether the last reading is this one, bit for bit.
pub spec fn Batch.ends_with(self, id: Int, fields: [F64], measured: F64) -> Bool {
  @size > 0
    and fields.size == @layout.field_count
    and @ids[@size - 1] == id
    and identical(@number(@size - 1, fields.size), measured)
    and every column in 0..fields.size { identical(@number(@size - 1, column), fields[column]) }
}

// Whether all of another batch's readings are here from `start` on, in order and bit for bit.
pub spec fn Batch.has_at(self, start: Int, other: Batch) -> Bool {
  other.layout == @layout and 0 <= start <= @size - other.size and every index in 0..other.size {
    @ids[start + index] == other.ids[index]
      and identical(@rule(start + index), other.rule(index))
      and every column in 0..=@layout.field_count {
        identical(@number(start + index, column), other.number(index, column))
      }
  }
}

// Whether a reading is these fields and then this measurement, bit for bit.
pub spec fn Batch.has_numbers(self, index: Int, numbers: [F64]) -> Bool {
  0 <= index < @size
    and numbers.size == @layout.field_count + 1
    and every column, number in numbers { identical(@number(index, column), number) }
}

// Whether its readings have the numbers of another batch's from `start` on.
pub spec fn Batch.has_numbers_of(self, other: Batch, start: Int) -> Bool {
  other.layout == @layout and 0 <= start <= other.size - @size and every t in 0..@size {
    every column in 0..=@layout.field_count {
      identical(@number(t, column), other.number(start + t, column))
    }
  }
}

// Whether two batches differ only in their readings.
pub spec fn Batch.is_like(self, other: Batch) -> Bool {
  @layout == other.layout and @ids.size == other.ids.size
}

// Makes a batch that has no room until it's `reset`.
pub fn Batch.new(field_count: Size) -> Batch {
  require field_count >= 1

  claim result.layout.field_count == field_count

  Batch { layout: Layout.new(field_count) }
}

pub fn Batch.clear(edit self) {
  @rules.clear()
  @size = 0
}

// Empties the batch for its next trip, and gives it room for `capacity` readings.
pub fn Batch.reset(edit self, capacity: Size) {
  claim @size == 0 and @ids.size == capacity and @layout == old @layout

  @clear()
  if capacity == @ids.size { return }

  vectors = Size.of(i128(@layout.strips) * capacity) else panic("a batch can't be that large")
  @ids = List.filled(capacity, 0)
  @leads = List.filled(capacity, 0.0)
  @rest = List.filled(vectors, [0.0; lanes])
  @cosines = List.filled(capacity, 0.0)
  @dependent_counts = List.filled(@layout.field_count, 0)
}

// Stands in for a batch at an end of the chain that has none. It's both empty and full.
pub fn Batch.placeholder() -> Batch { Batch { layout: Layout.new(1) } }

pub fn Batch.is_placeholder(self) -> Bool { @ids.is_empty() }

pub fn Batch.is_full(self) -> Bool { @size >= @ids.size }

// How many readings there have been, if that many came before this batch.
pub fn Batch.count_after(self, earlier: Int) -> Int {
  claim result == earlier + @size

  earlier.checked_add(@size) else panic("a run has fewer than 2^63 readings")
}

// How far apart the strips are in `rest`.
pub fn Batch.stride(self) -> Size { @ids.size }

// Adds a reading, or returns the reason to leave it out.
pub inline fn Batch.add(edit self, id: Int, fields: [F64], measured: F64) -> Refusal? {
  require not @is_full()

  claim (result is none) == reading.is_complete(@layout.field_count, fields, measured)
  claim if result is not none { identical(self, old self) }

  // An accepted reading is stored as it was submitted, right after the earlier ones.
  claim if result is none {
    @size == old @size + 1 and @has_at(0, old self) and @ends_with(id, fields, measured)
  }

  claim @is_like(old self)

  is_added = fields.size == @layout.field_count
    and if fields.size >= lanes {
      @add_wide(fields, measured)
    } else {
      @add_narrow(fields, measured)
    }

  if not is_added {
    return reading.refusal(@layout.field_count, fields, measured)
  }

  @leads[@size] = fields[0]
  @ids[@size] = id
  @size += 1
  none
}

// One of a reading's fields, while the batch hasn't been to a stage.
pub inline fn Batch.field(self, index: Size, field: Size) -> F64 {
  require index < @size, field < @layout.field_count

  claim identical(result, @number(index, field))

  if field == 0 { return @leads[index] }
  (strip, lane) = @layout.place(field)
  prove identical(@number(index, field), @vector(strip, index)[lane])
  @rest[strip * @ids.size + index][lane]
}

// When one of the readings is to be learned.
pub inline fn Batch.rule(self, index: Int) -> Rule { @rules.get(index) else :always }

pub fn Batch.has_rules(self) -> Bool { not @rules.is_empty() }

// Gives a rule to the reading that has just been added.
pub fn Batch.restrict_last(edit self, rule: Rule) {
  require @rules.size < @size

  claim every index in 0..@size {
    identical(@rule(index), if index == @size - 1 { rule } else { (old self).rule(index) })
  }

  @rules.grow_to(@size - 1, :always)
  @rules.push(rule)
}

// Whether this is `before` with the strips of one more reading written.
spec fn Batch.has_in_strips(self, before: Batch, fields: [F64], measured: F64) -> Bool {
  @is_like(before)
    and @size == before.size < @ids.size
    and fields.size == @layout.field_count
    and @has_at(0, before)
    and identical(@number(@size, fields.size), measured)
    and every column in 1..fields.size { identical(@number(@size, column), fields[column]) }
}

// These two write a reading's strips, unless one of its numbers is unusable.
simd fn Batch.add_wide(edit self, fields: [F64], measured: F64) -> Bool {
  require not @is_full(), fields.size == @layout.field_count, fields.size >= lanes

  claim result == reading.is_complete(fields.size, fields, measured)
  claim if result { @has_in_strips(old self, fields, measured) } else { identical(self, old self) }

  simd512.enable()
  last_fields = load(fields, fields.size - lanes)
  if not (reading.is_usable(measured) and are_usable(last_fields)) { return false }

  var at = @size
  if fields.size > lanes {
    var first: Size = 0
    while first < fields.size - lanes {
      invariant every i in 0..first { reading.is_usable(fields[i]) }

      if not are_usable(load(fields, first)) { return false }
      first += lanes
    }

    // The first strip's spare lanes get the columns that follow, which nothing reads from there.
    var column: Size = 1, width = @layout.first_width
    spec var strip = 0
    while column <= fields.size - lanes {
      invariant 0 <= strip < @layout.strips and at == strip * @ids.size + @size
      invariant column == @layout.column(strip, 0)
      invariant width == if strip == 0 { @layout.first_width } else { lanes }
      invariant @has_at(0, old self)
      invariant every done in 1..column { identical(@number(@size, done), fields[done]) }

      @rest[at] = load(fields, column)
      (at, column, width) = (at + @stride(), column + width, lanes)
      spec strip += 1
    }
  }

  var last = [0.0; lanes]
  for k in 0..lanes {
    last[k] = if k == lanes - 1 { measured } else { last_fields[(k + 1) % lanes] }
  }

  @rest[at] = last
  true
}

fn Batch.add_narrow(edit self, fields: [F64], measured: F64) -> Bool {
  require not @is_full(), fields.size == @layout.field_count, fields.size < lanes

  claim result == reading.is_complete(fields.size, fields, measured)
  claim if result { @has_in_strips(old self, fields, measured) } else { identical(self, old self) }

  if not reading.is_usable(measured) { return false }
  for field in fields {
    if not reading.is_usable(field) { return false }
  }

  edit strip = @rest[@size]
  for k in 1..fields.size { strip[k - 1] = fields[k] }
  strip[fields.size - 1] = measured
  true
}

inline fn are_usable(numbers: Lanes) -> Bool {
  claim result == every k in 0..lanes { reading.is_usable(numbers[k]) }

  var usable: u8 = 0
  for k in 0..lanes {
    usable |= if reading.is_usable(numbers[k]) { u8(1) << k } else { 0 }
  }

  usable == 0xff
}

pub fn Batch.has_room_for(self, other: Batch) -> Bool {
  other.layout == @layout and @size + other.size <= @ids.size
}

// Adds the readings of a later batch. Neither may have been to a stage since it was filled.
pub fn Batch.append(edit self, later: Batch) {
  require @has_room_for(later)

  // No reading is lost, changed or reordered.
  claim @size == old @size + later.size and @has_at(0, old self) and @has_at(old @size, later)
  claim @is_like(old self)

  count = later.size
  @ids[@size..][..count].copy_from(later.ids[..count])
  @leads[@size..][..count].copy_from(later.leads[..count])
  for strip in 0..@layout.strips {
    invariant every s in 0..strip {
      every t in 0..count { identical(@vector(s, @size + t), later.vector(s, t)) }
    }

    at = strip * @stride() + @size
    @rest[at..][..count].copy_from(later.rest[strip * later.stride()..][..count])
  }

  @size += count
  if later.has_rules() {
    @rules.grow_to(@size - count, :always)
    @rules.extend(later.rules)
  }
}

// Replaces the readings with the numbers of another batch's, from `start` up to `end`.
pub fn Batch.copy_numbers(edit self, other: Batch, start: Size, end: Size) {
  require other.layout == @layout, start <= end <= other.size, end - start <= @ids.size

  claim @size == end - start and @is_like(old self) and @has_numbers_of(other, start)

  count = end - start
  @clear()
  @leads[..count].copy_from(other.leads[start..end])
  for strip in 0..@layout.strips {
    invariant every s in 0..strip {
      every t in 0..count { identical(@vector(s, t), other.vector(s, start + t)) }
    }

    at = strip * @stride()
    @rest[at..][..count].copy_from(other.rest[strip * other.stride() + start..][..count])
  }

  @size = count
}

// Gives the readings from `start` on the errors that their copies have got.
pub fn Batch.copy_errors(edit self, start: Size, copies: Batch) {
  require start + copies.size <= @size

  @leads[start..][..copies.size].copy_from(copies.leads[..copies.size])
  @cosines[start..][..copies.size].copy_from(copies.cosines[..copies.size])
}

// A reading's error, once the batch has been through every stage.
pub fn Batch.error(self, index: Size) -> PredictionError? {
  require index < @size

  reading.prediction_error(@leads[index], @cosines[index])
}
