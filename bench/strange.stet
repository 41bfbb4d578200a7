// Prints the time for one reading in runs that keep some out, beside the time that the sequential
// calculation takes to learn them all.

import conveyor { Conveyor, Fit, Plan }
import cores
import random

const distinct_readings = 1021

// The noise is 1, so only the readings that are meant to be are beyond the limit.
const limit = 100.0
const glitch = 1e6

table Load       | share: F64 | is_judged: Bool {
  none_set_aside | 0.0        | false
  one_in_10000   | 0.0001     | false
  half_set_aside | 0.5        | false
  all_set_aside  | 1.0        | false
  half_judged    | 0.5        | true
  all_judged     | 1.0        | true
}

// Each reading is the fields and then the measurement. They're replayed in a loop.
data Replay { readings: List<List<F64>>, is_strange: List<Bool>, is_judged: Bool }

// The first readings are all usual ones, so that the rest can be predicted.
fn Replay.new(field_count: Size, count: Size, load: Load) -> Replay {
  var rng = random.new(1)
  Replay {
    readings: List.filled_by(
      distinct_readings,
      _ => List.filled_by(field_count + 1, _ => rng.normal()),
    ),
    is_strange: List.filled_by(count, id => id >= 2 * field_count and rng.chance(load.share)),
    is_judged: load.is_judged,
  }
}

fn Replay.fields(self, id: Int) -> [F64] { @readings[id % distinct_readings][1..] }

fn Replay.measured(self, id: Int) -> F64 {
  if @is_strange[id] { glitch } else { @readings[id % distinct_readings][0] }
}

// Each way returns how many readings it kept out.
fn sequential(replay: Replay, most: F64?) -> Int {
  var fit = Fit.new(replay.fields(0).size), kept_out = 0
  fit.set_limit(most)
  for id, is_strange in replay.is_strange {
    verdict = if is_strange and replay.is_judged {
      fit.judge(replay.fields(id), replay.measured(id))
    } else {
      fit.submit(replay.fields(id), replay.measured(id))
    }

    if not verdict.is_learned { kept_out += 1 }
  }

  kept_out
}

fn chained(replay: Replay, most: F64?, plan: Plan) -> Int {
  (_, total) = with Conveyor = conveyor.new(plan) {
    conveyor.run(
      threads => cores.each(threads, conveyor.work),
      (edit intake) => {
        intake.set_limit(most)
        for id, is_strange in replay.is_strange {
          _ = if is_strange and replay.is_judged {
            intake.judge(id, replay.fields(id), replay.measured(id))
          } else {
            intake.add(id, replay.fields(id), replay.measured(id))
          }
        }
      },
      (edit results) => {
        var kept_out = 0
        while results.next_answer() is some(answer) {
          if answer is :reading(_, verdict) and not verdict.is_learned { kept_out += 1 }
        }

        kept_out
      },
    )
  }

  total
}

fn time_each<E>(replay: Replay, run: fn() -> Int fails E) -> Text fails E {
  start = Clock.monotonic()
  kept_out = run()
  micros = (Clock.monotonic() - start).micros()
  if kept_out != replay.is_strange.count(is_strange => is_strange) {
    panic("{kept_out} readings were kept out, which isn't all the strange ones")
  }

  "{micros * 1000 / replay.is_strange.size} ns".pad_start(12)
}

fn main() {
  Console.print("fields  load              sequential     1 stage    2 stages    3 stages")
  for (field_count, count) in [(8, 2_000_000), (200, 50_000)] {
    label = "{field_count}".pad_start(6) + "  "
    plain = Replay.new(field_count, count, :none_set_aside)
    Console.print(label + "no_limit".pad_end(16) + time_each(plain, () => sequential(plain, none)))

    for load in Load.all {
      replay = Replay.new(field_count, count, load)
      most = if load.is_judged { none } else { some(limit) }
      var line = label + load.name.pad_end(16) + time_each(replay, () => sequential(replay, most))
      for max_stages in 1..=3 {
        line.add(time_each(replay, () => chained(replay, most, Plan { field_count, max_stages })))
      }

      Console.print(line)
    }
  }
}
