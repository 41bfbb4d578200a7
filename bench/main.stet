// Prints the time for one reading, sequentially and on chains of one to three stages.

import conveyor { Conveyor, Fit, Plan }
import cores
import random

const distinct_readings = 1021

// Each is the fields and then the measurement.
fn make_readings(field_count: Size) -> List<List<F64>> {
  var rng = random.new(1)
  List.filled_by(distinct_readings, _ => List.filled_by(field_count + 1, _ => rng.normal()))
}

// Both ways return the sum of their errors, to show that they did the same work.
fn sequential(readings: [List<F64>], field_count: Size, count: Int) -> F64 {
  var fit = Fit.new(field_count), sum = 0.0
  for id in 0..count {
    numbers = readings[id % distinct_readings]
    if fit.add(numbers[..field_count], numbers[field_count]) is some(error) { sum += error.raw }
  }

  sum
}

fn chained(readings: [List<F64>], plan: Plan, count: Int) -> F64 {
  (_, total) = with Conveyor = conveyor.new(plan) {
    conveyor.run(
      threads => cores.each(threads, conveyor.work),
      (edit intake) => for id in 0..count {
        numbers = readings[id % distinct_readings]
        _ = intake.add(id, numbers[..plan.field_count], numbers[plan.field_count])
      },
      (edit results) => {
        var sum = 0.0
        while results.next() is some(event) {
          if event is :predicted(_, error) { sum += error.raw }
        }

        sum
      },
    )
  }

  total
}

fn time_each(count: Int, start: MonotonicTime) -> Text {
  "{(Clock.monotonic() - start).micros() * 1000 / count} ns".pad_start(12)
}

fn main() {
  Console.print("fields  sequential     1 stage    2 stages    3 stages")
  for field_count in [4, 16, 64, 256] {
    readings = make_readings(field_count)
    count = 2_000_000_000 / (field_count * (field_count + 100))
    var start = Clock.monotonic()
    expected = sequential(readings, field_count, count)
    var line = "{field_count}".pad_start(6) + time_each(count, start)

    for max_stages in 1..=3 {
      start = Clock.monotonic()
      sum = chained(readings, Plan { field_count, max_stages }, count)
      line.add(time_each(count, start))
      if sum.bits() != expected.bits() { panic("the chain gave other errors") }
    }

    Console.print(line)
  }
}
