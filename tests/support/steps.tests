// Takes `Fit` or a conveyor through a list of steps, and gives what each one led to.

import conveyor {
  Answer, BadLimit, BadSubset, Conveyor, Fit, Intake, NoNoise, Plan, Refusal, Results, Stopped,
}
import cores
import tasks
import ./awkward { Reading }
import ./outcomes { Outcome, expect_same }

pub type Step =
  | add(Reading)
  | judge(Reading)
  | limit(F64?)
  | noise_limit(F64)
  | snapshot
  | subset(List<Int>)
  | flush
  | pause(Duration)

pub fn sequentially(field_count: Size, steps: [Step]) -> List<Outcome> {
  var fit = Fit.new(field_count)
  steps.map(step => take_step(edit fit, step) catch Refusal(why) { :refused(why) })
}

fn take_step(edit fit: Fit, step: Step) -> Outcome {
  match step {
    :add(one) => :verdict(fit.submit(one.fields, one.measured))
    :judge(one) => :verdict(fit.judge(one.fields, one.measured))
    :limit(limit) => {
      fit.set_limit(limit) catch BadLimit(_) { return :bad_limit }
      :nothing
    }
    :noise_limit(multiple) => outcome_of(() => fit.set_limit_from_noise(multiple))
    :snapshot => :snapshot(fit.snapshot())
    :subset(fields) => :snapshot(fit.subset(fields) catch why { return :bad_subset(why) })
    :flush | :pause(_) => :nothing
  }
}

fn outcome_of(set_limit: fn() -> F64 fails NoNoise | BadLimit | Stopped) -> Outcome {
  Outcome.limit(set_limit()) catch why {
    match why {
      NoNoise(_) => :no_noise
      BadLimit(_) => :bad_limit
      Stopped(stopped) => fail stopped
    }
  }
}

// The usual `start` for a run.
pub fn threads(count: Int) { cores.each(count, conveyor.work) }

// Each step's id is its position.
pub fn on_conveyor(plan: Plan, steps: [Step], lag: Duration? = none) -> List<Outcome> {
  (at_once, answers) = with Conveyor = conveyor.new(plan) {
    conveyor.run(
      threads,
      (edit intake) => List.filled_by(steps.size, id => submit(edit intake, id, steps[id])),
      (edit results) => {
        var read = List<Answer>()
        read_each(edit results, lag, answer => read.push(answer))
        read
      },
    )
  }

  merged(at_once, answers)
}

// Puts the answers among the outcomes that `submit` gave. Checks that every step that's due an
// answer got one, in order.
pub fn merged(at_once: [Outcome?], answers: [Answer]) -> List<Outcome> {
  var outcomes = List<Outcome>(), answered = 0
  for id, outcome in at_once {
    if outcome is some(known) {
      outcomes.push(known)
      continue
    }

    (:reading(given, _) | :snapshot(given, _)) = answers[answered]
    expect given == id
    outcomes.push(match answers[answered] {
      :reading(_, verdict) => :verdict(verdict)
      :snapshot(_, fit) => :snapshot(fit)
    })

    answered += 1
  }

  expect answered == answers.size
  outcomes
}

// Returns none if the outcome is to come from the other end.
pub fn submit(edit intake: Intake, id: Int, step: Step) -> Outcome? {
  match step {
    :add(one) => if intake.add(id, one.fields, one.measured) is :refused(why) {
      return :refused(why)
    }
    :judge(one) => if intake.judge(id, one.fields, one.measured) is :refused(why) {
      return :refused(why)
    }
    :limit(limit) => {
      intake.set_limit(limit) catch BadLimit(_) { return :bad_limit }
      return :nothing
    }
    :noise_limit(multiple) => return outcome_of(() => intake.set_limit_from_noise(multiple))
    :snapshot => intake.snapshot(id)
    :subset(fields) => intake.subset(id, fields) catch BadSubset(why) { return :bad_subset(why) }
    :flush => {
      intake.flush()
      return :nothing
    }
    :pause(time) => {
      _ = tasks.sleep(time)
      return :nothing
    }
  }

  none
}

// With a `lag` after each answer, the batches back up, and flushed ones are gathered.
pub fn read_each(edit results: Results, lag: Duration?, hear: fn(Answer)) {
  while results.next_answer() is some(answer) {
    hear(answer)
    if lag is some(time) { expect tasks.sleep(time) is :woke }
  }
}

pub const lags: List<Duration?> = [none, 1s]

// Checks that each plan gives `Fit`'s bits, and returns the outcomes.
pub fn on_plans(plans: [Plan], steps: [Step]) -> List<Outcome> {
  expected = sequentially(plans[0].field_count, steps)
  for plan in plans { expect_same(on_conveyor(plan, steps), expected) }
  expected
}

// The same, with each number of stages and three sizes of batch.
pub fn on_many_plans(steps: [Step], field_count: Size = 2) -> List<Outcome> {
  var plans = List<Plan>()
  for max_stages in 1..=field_count {
    usual = Plan { field_count, max_stages }
    for batch_size in [1, 3, usual.batch_size] { plans.push(Plan { ..usual, batch_size }) }
  }

  on_plans(plans, steps)
}

// The same, with just one stage and two, which suits a long log.
pub fn on_two_plans(steps: [Step], field_count: Size = 2) -> List<Outcome> {
  on_plans([1, 2].map(max_stages => Plan { field_count, max_stages }), steps)
}
