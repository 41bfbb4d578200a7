// What a caller is told about a refusal, a failure or a mistake of their own.

import conveyor { Conveyor, Fit, Intake, Plan }
import runtime
import sim
import tasks
import ./support/steps { threads }

const bad_fields: List<List<F64>> = [[1.0, F64.nan(), 3.0], [1.0, 2.0, 3.0], [1.0, 1e101]]
const bad_subsets: List<List<Int>> = [[2], [1, 1]]

const expected: List<Text> = [
  "the reading has a missing field",
  "the reading has more fields than the fit",
  "the reading has a number beyond 1e100",
  "there's no field 2",
  "field 1 is in the subset twice",
  "a limit has to be above 0 and at most 1e100, and -1 isn't",
  "the fit has too few readings to have any noise yet",
]

fn failure_of<R, E: Shown>(call: fn() -> R fails E) -> Text {
  _ = call() catch why { return "{why}" }
  "none"
}

test "`Fit` says why it refuses each call" {
  var fit = Fit.new(2), said = List<Text>()
  for fields in bad_fields { said.push(failure_of(() => fit.add(fields, 1.0))) }
  for fields in bad_subsets { said.push(failure_of(() => fit.subset(fields))) }
  said.push(failure_of(() => fit.set_limit(-1.0)))
  said.push(failure_of(() => fit.set_limit_from_noise(4.0)))
  expect said == expected
}

fn make_bad_calls(edit intake: Intake) -> List<Text> {
  var said = List<Text>()
  for fields in bad_fields {
    if intake.add(0, fields, 1.0) is :refused(why) { said.push("{why}") }
  }

  for fields in bad_subsets { said.push(failure_of(() => intake.subset(0, fields))) }
  said.push(failure_of(() => intake.set_limit(-1.0)))
  said.push(failure_of(() => intake.set_limit_from_noise(4.0)))
  said
}

test "the conveyor says the same" {
  with Conveyor = conveyor.new(Plan { field_count: 2, max_stages: each(1, 2) }) {
    expect conveyor.run(threads, make_bad_calls, (edit _) => {}).0 == expected
  }
}

// Does a run for each list, which has the numbers of the threads to start. Returns what it panics
// with.
fn panic_of(runs: [List<Int>]) -> Text? {
  sim.allow_panics(1)
  tasks.isolated(() => with Conveyor = conveyor.new(Plan { field_count: 2, max_stages: 2 }) {
    for numbers in runs {
      _ = conveyor.run(
        _ => tasks.each_index(numbers.size, i => conveyor.work(numbers[i])),
        (edit _) => {},
        (edit _) => {},
      )
    }
  }) catch tasks.StopReport(_) {
    return runtime.last_stop()?.message
  }

  none
}

test panic_of {
  [[0, 1, 2], [0, 1, 2]] => "a conveyor runs once, so make a new one for each run"
  [[0, 1, 1, 2]]         => "start each thread only once"
  [[0, 1, 2, 3]]         => "start only the threads that `run` asks for"
}
