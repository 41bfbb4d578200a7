import random

// Gives a span some readings. Returns how many came before each field became independent, and how
// many were samples.
fn watch(count: Int, fields_at: fn(Int) -> List<F64>) -> (List<Int?>, Int) {
  var span = Span.new(0), starts = List<Int?>(), samples = 0
  for t in 0..count {
    fields = fields_at(t)
    if t == 0 {
      (span, starts) = (Span.new(fields.size), List.filled(fields.size, none))
    }

    if span.is_familiar(t, fields) { continue }

    span.sample(t, fields)
    samples += 1
    for i, edit start in starts {
      if start is none and span.is_independent(i) { start = t }
    }
  }

  (starts, samples)
}

test "a difference of large fields never becomes independent, and few readings are samples" (
  seed: u32,
) {
  var rng = random.new(seed)
  base = each(300.0, 1e4, 1e6)
  (starts, samples) = watch(2000, _ => {
    (a, b) = (base + 20.0 * rng.normal(), base + 20.0 * rng.normal())
    [1.0, a, b, a - b]
  })

  expect starts == [some(0), some(1), some(2), none] and samples < 50
}

test "a real difference counts at once, however late it comes and however poor the start was" {
  (starts, _) = watch(50_001, t => {
    years = F64(t) / 52_560.0
    [1.0, years.sin(), years.cos(), years, years * years, if t < 50_000 { 2.5 } else { 2.500001 }]
  })

  expect starts[5] == 50_000
}

test "a wild value in one field neither makes another independent nor hides that it is" {
  is_snowing = each(true, false)
  (starts, _) = watch(101, t => {
    (celsius, other) = (if t == 100 { 9.96921e36 } else { F64(t).sin() }, F64(t).cos())
    [1.0, celsius, other, 32.0 + 1.8 * celsius, if t == 100 and is_snowing { 5.0 } else { 0.0 }]
  })

  expect starts[3] is none and (starts[4] == 100) == is_snowing
}

test "a repeat among many fields has one term, and a dead sensor has none" {
  var rng = random.new(1), span = Span.new(42)
  for t in 0..41 {
    fields = List.filled_by(40, _ => rng.normal())
    span.sample(t, fields + [3.0 * fields[7], 0.0])
  }

  expect span.states[40].term_count == 1 and span.states[41].term_count == 0
}
