// Tells which fields have followed from the ones before them, in every reading so far.
//
// Such a field mustn't start a row of the matrix, or the fit would use its rounding as one more
// field. That rounding is a fraction of all the terms that make the field, which may be far larger
// than it is. Finding those takes all the earlier rows, and no stage has them. So a span keeps a
// triangle of its own, for a few sample readings. Being few, they also pile up no rounding in a
// long run. Most readings are familiar, which means that they only have to be checked against the
// terms, and change nothing.

// A difference is rounding if it's within both of these fractions, one of all the terms and one of
// the field itself. Without the second, a real field could pass for a huge multiple of the tiny
// difference between two others.
const rounding_of_terms = 1e-13
const rounding_of_field = 1e-8

// Anything up to this is rounding too, since its square could underflow.
const least_lead = 1e-120

// A term that's this small a fraction of the others is left out, so that most fields have few.
const least_term = 1e-15

pub data Term { field: Size = 0, weight: F64 = 0.0 }

// What's known of one field.
pub type Row {
  pub readonly is_independent: Bool = false,

  // Until then, it's the sum of the first `term_count` terms, give or take `margin`.
  pub readonly terms: List<Term>,
  pub readonly term_count: Size = 0,
  pub readonly margin: F64 = least_lead,

  entries: List<F64>,  // Its row of the samples' triangle, from the diagonal on.
  length: F64 = 0.0,   // The root of the sum of its squares in the samples.
} where term_count <= terms.size
  claim every term in @terms { term.field < @terms.size }

pub type Span {
  pub readonly rows: List<Row>,
  sampled_at: Int = out_of_date,  // How many readings came before the last sample.
  rest: List<F64>,                // What the rows so far have left of a sample.
} where rest.size == rows.size
  claim every i, row in @rows { row.fits(i, @rows.size) }

// Stands for the last sample while the terms aren't known, so that the next reading is one too.
const out_of_date = -1

// Whether this could be the row for field `i`, which has room for a term of each earlier one.
pub spec fn Row.fits(self, i: Int, field_count: Int) -> Bool {
  @entries.size == field_count - i and @terms.size == i
}

pub fn Span.new(field_count: Size) -> Span {
  claim result.rows.size == field_count

  Span {
    rows: List.filled_by(field_count, i => Row {
      terms: List.filled(i, Term {}),
      entries: List.filled(field_count - i, 0.0),
    }),
    rest: List.filled(field_count, 0.0),
  }
}

// Makes this span's numbers those of another, in the memory that it already has.
pub fn Span.copy_from(edit self, other: Span) {
  require other.rows.size == @rows.size

  claim identical(self, other)

  for i, edit row in @rows {
    from = other.rows[i]
    row.terms.copy_from(from.terms)
    row.entries.copy_from(from.entries)
    (row.is_independent, row.term_count) = (from.is_independent, from.term_count)
    (row.margin, row.length) = (from.margin, from.length)
  }

  @rest.copy_from(other.rest)
  @sampled_at = other.sampled_at
}

pub fn Span.is_independent(self, field: Int) -> Bool {
  @rows.get(field) is some(row) and row.is_independent
}

// Whether what's left of an independent field is large enough to start its row of the matrix.
pub fn can_start(lead: F64) -> Bool { lead.abs() > least_lead }

// Whether a reading that follows `earlier` others has to be a sample, whatever its fields. Samples
// that were all from long ago would be too unsure of a new reading to notice a real difference.
pub fn Span.is_due(self, earlier: Int) -> Bool { earlier - earlier / 5 > @sampled_at }

// Whether a reading needn't be a sample.
pub fn Span.is_familiar(self, earlier: Int, fields: [F64]) -> Bool {
  require fields.size == @rows.size

  claim result == @passes(earlier, fields, @rows.size)

  for i, row in @rows {
    if row.is_independent { continue }
    var departure = fields[i]
    for k, term in row.terms[..row.term_count] {
      invariant identical(departure, row.departure(fields, k))

      departure -= term.weight * fields[term.field]
    }

    if @is_due(earlier) or not (departure.abs() <= row.margin) { return false }
  }

  true
}

// Whether a reading is familiar as far as the first `count` fields go.
pub spec fn Span.passes(self, earlier: Int, fields: [F64], count: Int) -> Bool {
  every i, row in @rows {
    i >= count or row.is_independent or @passes_row(row, earlier, fields)
  }
}

pub spec fn Span.passes_row(self, row: Row, earlier: Int, fields: [F64]) -> Bool {
  earlier - earlier / 5 <= @sampled_at and row.is_met(fields)
}

pub spec fn Row.is_met(self, fields: [F64]) -> Bool {
  @departure(fields, @term_count).abs() <= @margin
}

// What's left of a reading's field once the first `count` terms are taken from it.
pub spec fn Row.departure(self, fields: [F64], count: Int) -> F64 {
  decreases count

  if not (0 < count <= @terms.size) { return fields.get(@terms.size) else 0.0 }
  Term { field, weight } = @terms[count - 1]
  @departure(fields, count - 1) - weight * (fields.get(field) else 0.0)
}

// Takes a reading as a sample. Either it makes one more field independent, or it brings the terms
// of those that aren't up to date.
pub fn Span.sample(edit self, earlier: Int, fields: [F64]) {
  require fields.size == @rows.size

  claim never allocates
  claim @rows.size == old @rows.size
  claim every i, row in old @rows {
    if row.is_independent { @rows[i].is_independent }
  }

  @sampled_at = earlier
  @rest.copy_from(fields)
  var cosines = 1.0
  for i in 0..@rows.size {
    if not @rows[i].is_independent {
      if is_rounding(@rest[i], edit @rows[i], @rows[..i], fields, cosines) { continue }
      (@rows[i].is_independent, @sampled_at) = (true, out_of_date)
    }

    cosines *= rotate(edit @rows[i].entries, edit @rest[i..])
    if @sampled_at == out_of_date { break }
  }

  for i, edit row in @rows {
    row.length = (row.length * row.length + fields[i] * fields[i]).sqrt()
  }
}

// What `sample` would leave.
pub fn Span.with_sample(self, earlier: Int, fields: [F64]) -> Span {
  require fields.size == @rows.size

  claim result.rows.size == @rows.size

  var next = copy self
  next.sample(earlier, fields)
  next
}

// Whether what the `earlier` rows have left of a sample's field is too small to tell from rounding.
// If so, this has found the row's terms. The sample has shrunk to `cosines` of its size on the way,
// so a wild value in it doesn't make the rest look like rounding.
fn is_rounding(lead: F64, edit row: Row, earlier: [Row], fields: [F64], cosines: F64) -> Bool {
  proved require row.fits(earlier.size, fields.size), earlier.size < fields.size
  proved require every j, other in earlier { other.fits(j, fields.size) }

  claim row.fits(earlier.size, fields.size)

  i = earlier.size
  own = row.length + cosines * fields[i].abs()
  widest = max(rounding_of_field * own, least_lead)
  if lead.abs() > widest { return false }

  // The triangle has lost whatever was once taken for rounding, of this field or of its terms. So
  // their margins still count, even if the terms that led to them are gone.
  var size = 0.0, inherited = 0.0
  row.term_count = 0
  for j, other in reverse earlier {
    invariant row.fits(i, fields.size) and row.term_count <= i - j
    invariant every t in 0..row.term_count { row.terms[t].field >= j }

    if not other.is_independent { continue }
    var left = other.entries[i - j]
    for term in row.terms[..row.term_count] { left -= term.weight * other.entries[term.field - j] }
    if left.abs() <= least_term * max(own, size) { continue }

    weight = left / other.entries[0]
    row.terms[row.term_count] = Term { field: j, weight }
    row.term_count += 1
    size += weight.abs() * (other.length + cosines * fields[j].abs())
    inherited += weight.abs() * other.margin
  }

  // If the terms have overflowed, this is the widest.
  wanted = rounding_of_terms * size + inherited
  margin = if wanted < widest { max(wanted, row.margin) } else { widest }
  if lead.abs() > margin { return false }
  row.margin = margin
  true
}

// Folds what's left of a sample into a row, and returns the rotation's cosine.
simd fn rotate(edit entries: [F64], edit rest: [F64]) -> F64 {
  require entries.size == rest.size, rest.size >= 1

  pivot = (entries[0] * entries[0] + rest[0] * rest[0]).sqrt()
  (cosine, sine) = (entries[0] / pivot, rest[0] / pivot)
  for k, edit entry in entries {
    (entry, rest[k]) = (cosine * entry + sine * rest[k], cosine * rest[k] - sine * entry)
  }

  cosine
}
