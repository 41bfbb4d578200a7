// Tells which fields have followed from the ones before them, in every reading so far.
//
// Such a field mustn't start a row of the matrix, or the fit would use its rounding as one more
// field. That rounding is a fraction of all the terms that make the field, which may be far larger
// than it is. Finding those takes all the earlier rows, and no stage has them. So a span keeps a
// triangle of its own, for a few sample readings. Being few, they also pile up no rounding in a
// long run. Most readings are familiar, which means that they only have to be checked against the
// terms, and change nothing.
//
// The first readings may leave a real field in doubt. So the triangle loses nothing of a sample,
// even what's taken for rounding, and each sample decides afresh from all of them so far.
//
// The rule is in `Tolerance` and `Difference.is_beyond`, and `reassess` applies it to a field.

// A difference is rounding if it's within both of these fractions, one of all the terms and one of
// the field itself. Without the second, a real field could pass for a huge multiple of the tiny
// difference between two others.
const rounding_of_terms = 1e-13
const rounding_of_field = 1e-8

// The fraction of the terms that rounding can come to in all the samples together, with some to
// spare. That's only over the field's own fraction if they're over a million times its size.
const piled_rounding = 1e-14

// Anything up to this is rounding too, since its square could underflow.
const least_lead = 1e-120

// The samples' triangle takes anything up to this for zero, for the same reason.
const least_entry = 1e-140

// A term that's this small a fraction of the others is left out, so that most fields have few.
const least_term = 1e-15

// A term only adds to the sizes if it explains this many times as much as is left unexplained.
// Fields that nearly depend on each other can explain a little of anything, by huge terms.
const least_gain = 64.0

// How many times a field's margin can be widened by an earlier one that's in doubt. Much more would
// let that one's mere rounding hold a real field back.
const most_inherited = 100.0

pub data Term { field: Size = 0, weight: F64 = 0.0 }

// What's known of one field.
pub type FieldState {
  pub readonly is_independent: Bool = false,

  // Until then, it's the sum of the first `term_count` terms, give or take `margin`.
  pub readonly terms: List<Term>,
  pub readonly term_count: Size = 0,
  pub readonly margin: F64 = least_lead,

  // Its row of the samples' triangle, with an entry for each field. In that triangle's order, the
  // independent fields come first, and then the others, whose rows have what's left of them.
  entries: List<F64>,
  length: F64 = 0.0,  // The root of the sum of its squares in the samples.
} where term_count <= terms.size
  claim every term in @terms { term.field < @terms.size }

pub type Span {
  pub readonly states: List<FieldState>,
  pub readonly samples: Int = 0,
  sampled_at: Int = 0,           // How many readings came before the last sample.
  are_terms_stale: Bool = true,  // They are at first, and when a field has just become independent.
  rest: List<F64>,               // What the rows so far have left of a sample.
} where rest.size == states.size
  claim every i, state in @states { state.fits(i, @states.size) }

// Whether this could be the state of field `i`, which has room for a term of each earlier one.
pub spec fn FieldState.fits(self, i: Int, field_count: Int) -> Bool {
  @entries.size == field_count and @terms.size == i
}

spec fn all_fit(states: [FieldState]) -> Bool {
  every i, state in states { state.fits(i, states.size) }
}

pub fn Span.new(field_count: Size) -> Span {
  claim result.states.size == field_count

  Span {
    states: List.filled_by(field_count, i => FieldState {
      terms: List.filled(i, Term {}),
      entries: List.filled(field_count, 0.0),
    }),
    rest: List.filled(field_count, 0.0),
  }
}

// Makes this span's numbers those of another, in the memory that it already has.
pub fn Span.copy_from(edit self, other: Span) {
  require other.states.size == @states.size

  claim identical(self, other)

  for i, edit state in @states { state.copy_from(other.states[i]) }
  @rest.copy_from(other.rest)
  (@samples, @sampled_at) = (other.samples, other.sampled_at)
  @are_terms_stale = other.are_terms_stale
}

// Written out in the loop above, this wouldn't be proved in a user's release.
fn FieldState.copy_from(edit self, other: FieldState) {
  proved require other.terms.size == @terms.size, other.entries.size == @entries.size

  claim identical(self, other)

  @terms.copy_from(other.terms)
  @entries.copy_from(other.entries)
  (@is_independent, @term_count) = (other.is_independent, other.term_count)
  (@margin, @length) = (other.margin, other.length)
}

pub fn Span.is_independent(self, field: Int) -> Bool {
  @states.get(field) is some(state) and state.is_independent
}

// Whether what's left of an independent field is large enough to start its row of the matrix.
pub fn can_start(lead: F64) -> Bool { lead.abs() > least_lead }

// Whether a reading that follows `earlier` others has to be a sample, whatever its fields. Samples
// that were all from long ago would be too unsure of a new reading to notice a real difference.
pub fn Span.is_due(self, earlier: Int) -> Bool {
  @are_terms_stale or earlier - earlier / 5 > @sampled_at
}

// Whether a reading needn't be a sample.
pub fn Span.is_familiar(self, earlier: Int, fields: [F64]) -> Bool {
  require fields.size == @states.size

  claim result == @passes(earlier, fields, @states.size)

  for i, state in @states {
    if state.is_independent { continue }
    var departure = fields[i]
    for k, term in state.terms[..state.term_count] {
      invariant identical(departure, state.departure(fields, k))

      departure -= term.weight * fields[term.field]
    }

    if @is_due(earlier) or not (departure.abs() <= state.margin) { return false }
  }

  true
}

// Whether a reading is familiar as far as the first `count` fields go.
pub spec fn Span.passes(self, earlier: Int, fields: [F64], count: Int) -> Bool {
  every i, state in @states {
    i >= count or state.is_independent or @passes_field(state, earlier, fields)
  }
}

pub spec fn Span.passes_field(self, state: FieldState, earlier: Int, fields: [F64]) -> Bool {
  not @are_terms_stale and earlier - earlier / 5 <= @sampled_at and state.is_met(fields)
}

pub spec fn FieldState.is_met(self, fields: [F64]) -> Bool {
  @departure(fields, @term_count).abs() <= @margin
}

// What's left of a reading's field once the first `count` terms are taken from it.
pub spec fn FieldState.departure(self, fields: [F64], count: Int) -> F64 {
  decreases count

  if not (0 < count <= @terms.size) { return fields.get(@terms.size) else 0.0 }
  Term { field, weight } = @terms[count - 1]
  @departure(fields, count - 1) - weight * (fields.get(field) else 0.0)
}

// Takes a reading as a sample. Either it makes one more field independent, or it brings the terms
// of those that aren't up to date.
pub fn Span.sample(edit self, earlier: Int, fields: [F64]) {
  require fields.size == @states.size

  claim never allocates
  claim @states.size == old @states.size and @samples == old @samples + 1
  claim every i, state in old @states {
    if state.is_independent { @states[i].is_independent }
  }

  @sampled_at = earlier
  @samples += 1
  @are_terms_stale = false
  @rest.copy_from(fields)
  var cosines = 1.0
  var first: Size = 0  // The rows still to come have only zeros before this field.
  for i in 0..@states.size {
    if not @states[i].is_independent {
      if @are_terms_stale { continue }  // The next sample will look at this field.
      reassess(edit @states, i, Sample { fields, number: @samples, rest: @rest, cosines })
      if not @states[i].is_independent { continue }
      @are_terms_stale = true
    }

    cosines *= rotate(edit @states[i].entries[first..], edit @rest[first..], i - first)
    if first == i { first += 1 }
  }

  for i, edit state in @states {
    if not state.is_independent { _ = rotate(edit state.entries[i..], edit @rest[i..], 0) }
    state.length = (state.length * state.length + fields[i] * fields[i]).sqrt()
  }
}

// What `sample` would leave.
pub fn Span.with_sample(self, earlier: Int, fields: [F64]) -> Span {
  require fields.size == @states.size

  claim result.states.size == @states.size

  var next = copy self
  next.sample(earlier, fields)
  next
}

// A sample, as it reaches one field's row.
data Sample {
  fields: [F64],
  number: Int,   // Counting from 1.
  rest: [F64],   // What the earlier rows have left of it.
  cosines: F64,  // How far it has shrunk on the way, so that a wild value doesn't add to the sizes.
} where rest.size == fields.size

// A field's size in all the samples, including this one.
fn FieldState.size_with(self, sample: Sample) -> F64 {
  proved require @terms.size < sample.fields.size

  @length + sample.cosines * sample.fields[@terms.size].abs()
}

// How far a field is from the closest combination of the earlier ones.
data Difference { in_latest: F64, in_all: F64 }  // In the latest sample, and in all together.

// How large a field's difference can be, and still be rounding.
data Tolerance {
  in_all: F64,   // In all the samples together.
  in_one: F64,   // That, shared out among them.
  ceiling: F64,  // In any one reading, however large the terms are.
}

fn ceiling_for(field_size: F64) -> F64 { max(rounding_of_field * field_size, least_lead) }

fn Tolerance.new(ceiling: F64, terms_size: F64, samples: Int) -> Tolerance {
  in_all = max(min(rounding_of_terms * terms_size, ceiling), piled_rounding * terms_size)

  // If the terms overflowed, the share is infinite or NaN, and this gives the ceiling.
  share = in_all / F64(samples).sqrt()
  Tolerance {
    in_all,
    in_one: if share < ceiling { max(share, least_lead) } else { ceiling },
    ceiling,
  }
}

// A difference in all the samples has to show in the latest too, since that reading would start the
// matrix's row.
fn Difference.is_beyond(self, tolerance: Tolerance) -> Bool {
  @in_latest > tolerance.ceiling or (@in_all > tolerance.in_all and @in_latest > tolerance.in_one)
}

// Decides afresh about a field that has followed from the earlier ones so far. If its difference is
// real, this makes it independent, and otherwise brings its terms and its margin up to date.
fn reassess(edit states: [FieldState], i: Size, sample: Sample) {
  proved require i < states.size == sample.fields.size, all_fit(states)

  claim all_fit(states)
  claim every j, state in states {
    j == i or state.is_independent == old states[j].is_independent
  }

  // No margin could cover this much, even an inherited one, so the terms needn't be found.
  (in_latest, ceiling) = (sample.rest[i].abs(), ceiling_for(states[i].size_with(sample)))
  if in_latest > most_inherited * ceiling { return make_independent(edit states, i) }

  // The terms are found twice. Only those that explain far more than the difference may widen the
  // tolerance, but later readings are checked against all that explain more than it.
  difference = Difference { in_latest, in_all: overlap(states, i, sample, i, i).sqrt() }
  terms_size = states[i].find_terms(states[..i], sample, least_gain * difference.in_all)
  tolerance = Tolerance.new(ceiling, terms_size, sample.number)

  var margin = tolerance.in_one
  if difference.is_beyond(tolerance) {
    margin += inherited_margin(states, i, sample, tolerance)
      else return make_independent(edit states, i)
  }

  states[i].margin = margin
  _ = states[i].find_terms(states[..i], sample, difference.in_all)
}

// Field `i`'s difference may just be a multiple of that of an earlier field that's still in doubt.
// Then it follows from that one, and this returns the multiple of that one's margin.
fn inherited_margin(states: [FieldState], i: Size, sample: Sample, tolerance: Tolerance) -> F64? {
  proved require i < states.size == sample.fields.size, all_fit(states)

  squares = overlap(states, i, sample, i, i)
  for j, other in states[..i] {
    if other.is_independent { continue }
    shared = overlap(states, i, sample, i, j)
    weight = shared / overlap(states, i, sample, j, j)
    unexplained = squares - weight * shared
    is_explained = unexplained <= min(tolerance.in_all * tolerance.in_all, squares / 100.0)
    inherited = weight.abs() * other.margin
    if is_explained and inherited <= most_inherited * tolerance.in_one { return inherited }
  }

  none
}

// Takes what the independent fields before `i` leave of fields `a` and `b` in each sample, and adds
// up the products. That's in the rows of the dependent fields up to `i`, and of the others after
// it.
fn overlap(states: [FieldState], i: Size, sample: Sample, a: Size, b: Size) -> F64 {
  proved require a <= i, b <= i, i < states.size == sample.fields.size, all_fit(states)

  var sum = sample.rest[a] * sample.rest[b]
  for j, state in states {
    if state.is_independent == (j > i) { sum += state.entries[a] * state.entries[b] }
  }

  sum
}

// Finds the combination of `earlier` fields that's closest to this one in the samples, leaving out
// the terms that explain no more than `negligible`. Returns the sum of the terms' sizes.
fn FieldState.find_terms(edit self, earlier: [FieldState], sample: Sample, negligible: F64) -> F64 {
  proved require @fits(earlier.size, sample.fields.size), earlier.size < sample.fields.size
  proved require every j, other in earlier { other.fits(j, sample.fields.size) }

  claim @fits(earlier.size, sample.fields.size)

  (i, own) = (earlier.size, @size_with(sample))
  var size = 0.0
  @term_count = 0
  for j, other in reverse earlier {
    if not other.is_independent { continue }
    var left = other.entries[i]
    for term in @terms[..@term_count] { left -= term.weight * other.entries[term.field] }
    if left.abs() <= max(negligible, least_term * max(own, size)) { continue }

    weight = left / other.entries[j]
    @terms[@term_count] = Term { field: j, weight }
    @term_count += 1
    size += weight.abs() * other.size_with(sample)
  }

  size
}

// Moves field `i` to its place among the independent ones, by gathering into its row what the other
// rows have of its difference. Going from the last to the first keeps each of those in shape.
fn make_independent(edit states: [FieldState], i: Size) {
  proved require i < states.size, all_fit(states)

  claim all_fit(states)
  claim every j, state in states {
    state.is_independent == (j == i or old states[j].is_independent)
  }

  for j in reverse 0..i {
    if not states[j].is_independent {
      _ = rotate(edit states[i].entries, edit states[..i][j].entries, i)
    }
  }

  for j in reverse i + 1..states.size {
    if states[j].is_independent {
      _ = rotate(edit states[..j][i].entries, edit states[j].entries, i)
    }
  }

  states[i].is_independent = true
}

// Rotates `rest` into a row until it has nothing left at `at`, and returns the rotation's cosine.
simd fn rotate(edit entries: [F64], edit rest: [F64], at: Size) -> F64 {
  require entries.size == rest.size, at < rest.size

  var cosine = 1.0
  if rest[at].abs() > least_entry {
    pivot = (entries[at] * entries[at] + rest[at] * rest[at]).sqrt()
    cosine = entries[at] / pivot
    sine = rest[at] / pivot
    for k, edit entry in entries {
      (entry, rest[k]) = (cosine * entry + sine * rest[k], cosine * rest[k] - sine * entry)
    }
  }

  rest[at] = 0.0
  cosine
}
