// A million readings, of which half are beyond the limit. Exactly those have to be set aside, and
// the fit has to have the bits that the others give with no limit.

import conveyor { Conveyor, Fit, Intake, Plan, Results, Snapshot }
import cores
import tasks

const count = 1_000_000
const unlimited = 100
const halfway = 500_000
const limit = 0.05

type Trouble = settles | flickers

fn Trouble.strikes(self, n: Int) -> Bool {
  match self {
    :settles => n > halfway
    :flickers => n > unlimited and n % 2 == 1
  }
}

fn fields(n: Int) -> [F64; 2] { [1.0, F64(n % 7)] }

fn Trouble.measured(self, n: Int) -> F64 {
  usual = 2.0 + F64(n % 7) + if n % 2 == 0 { 0.01 } else { -0.01 }
  if not @strikes(n) { usual } else if self is :settles { usual + 0.08 } else { usual + 1.0 }
}

fn Trouble.check(self, n: Int, is_learned: Bool) {
  if is_learned == @strikes(n) { panic("when it {self}, reading {n} goes the wrong way") }
}

fn bits(fit: Snapshot) -> List<u64> {
  [u64(fit.readings), u64(fit.rank), fit.residual_squares.bits()]
    + fit.coefficients.map(found => (found else panic("{fit} has a flag")).bits())
}

// Each of these gives a snapshot from halfway, and one from the end.

fn with_no_limit(trouble: Trouble) -> List<Snapshot> {
  var fit = Fit.new(2), snapshots = List<Snapshot>()
  for n in 1..=count {
    if not trouble.strikes(n) { _ = fit.add(fields(n), trouble.measured(n)) }
    if n % halfway == 0 { snapshots.push(fit.snapshot()) }
  }

  snapshots
}

fn sequential(trouble: Trouble) -> List<Snapshot> {
  var fit = Fit.new(2), snapshots = List<Snapshot>()
  for n in 1..=count {
    trouble.check(n, fit.submit(fields(n), trouble.measured(n)).is_learned)
    if n == unlimited { fit.set_limit(limit) }
    if n % halfway == 0 { snapshots.push(fit.snapshot()) }
  }

  snapshots
}

fn chained(trouble: Trouble, plan: Plan) -> List<Snapshot> {
  (_, snapshots) = with Conveyor = conveyor.new(plan) {
    conveyor.run(
      threads => start(threads, plan),
      (edit intake) => feed(edit intake, trouble),
      (edit results) => collect(edit results, trouble),
    )
  }

  snapshots
}

// A million handoffs between real threads would take most of a minute on a busy machine.
fn start(threads: Int, plan: Plan) {
  if plan.batch_size > 3 {
    cores.each(threads, conveyor.work)
  } else {
    tasks.each_index(threads, conveyor.work)
  }
}

fn feed(edit intake: Intake, trouble: Trouble) {
  for n in 1..=count {
    _ = intake.add(n, fields(n), trouble.measured(n))
    if n == unlimited { intake.set_limit(limit) }
    if n % halfway == 0 { intake.snapshot(n) }
  }
}

fn collect(edit results: Results, trouble: Trouble) -> List<Snapshot> {
  var answered = 0, snapshots = List<Snapshot>()
  while results.next_answer() is some(answer) {
    match answer {
      :reading(n, verdict) => {
        answered += 1
        if n != answered { panic("answer {answered} is to reading {n}") }
        trouble.check(n, verdict.is_learned)
      }
      :snapshot(_, fit) => snapshots.push(fit)
    }
  }

  if answered != count { panic("only {answered} readings were answered") }
  snapshots
}

fn main() {
  for trouble in Trouble.all {
    [middle, end] = with_no_limit(trouble) else panic("there are two snapshots")
    is_right = match trouble {
      :settles => end.readings == 500_000 and bits(end) == bits(middle)
      :flickers => end.readings == 500_050
    }

    if not is_right { panic("when it {trouble}, the others give {end}") }

    expected = [bits(middle), bits(end)]
    if sequential(trouble).map(bits) != expected { panic("when it {trouble}, `Fit` has a trace") }
    for max_stages in 1..=2 {
      usual = Plan { field_count: 2, max_stages }
      for batch_size in [1, 3, usual.batch_size] {
        plan = Plan { ..usual, batch_size }
        if chained(trouble, plan).map(bits) != expected {
          panic("when it {trouble}, {plan} has a trace")
        }
      }
    }
  }
}
