// Plays a list of steps that may judge readings and set limits, and gives what each one led to.

import conveyor {
  BadLimit, Conveyor, Fit, Intake, NoNoise, Plan, Refusal, Results, Snapshot, Stopped, Verdict,
}
import cores
import random
import tasks
import ./awkward { Reading }

pub type Step =
  | add(Reading)
  | judge(Reading)
  | limit(F64?)
  | noise_limit(F64)
  | snapshot
  | subset(List<Int>)
  | flush
  | pause

pub type Outcome =
  | nothing
  | verdict(Verdict)
  | snapshot(Snapshot)
  | refused(Refusal)
  | limit(F64)
  | bad_limit
  | no_noise

pub fn Outcome.bits(self) -> Text {
  match self {
    :verdict(verdict) => "{awkward.error_bits(verdict.error)} {verdict.is_learned}"
    :snapshot(snapshot) => awkward.snapshot_bits(snapshot)
    :limit(limit) => "limit {limit.bits()}"
    :nothing | :refused(_) | :bad_limit | :no_noise => "{self}"
  }
}

pub fn bits(outcomes: [Outcome]) -> List<Text> { outcomes.map(outcome => outcome.bits()) }

pub fn sequentially(field_count: Size, steps: [Step]) -> List<Outcome> {
  var fit = Fit.new(field_count)
  steps.map(step => take_step(edit fit, step) catch Refusal(why) { :refused(why) })
}

fn take_step(edit fit: Fit, step: Step) -> Outcome {
  match step {
    :add(one) => :verdict(fit.submit(one.fields, one.measured))
    :judge(one) => :verdict(fit.judge(one.fields, one.measured))
    :limit(limit) => {
      fit.set_limit(limit) catch BadLimit(_) { return :bad_limit }
      :nothing
    }
    :noise_limit(multiple) => outcome_of(() => fit.set_limit_from_noise(multiple))
    :snapshot => :snapshot(fit.snapshot())
    :subset(fields) => :snapshot(fit.subset(fields))
    :flush | :pause => :nothing
  }
}

fn outcome_of(set_limit: fn() -> F64 fails NoNoise | BadLimit | Stopped) -> Outcome {
  Outcome.limit(set_limit()) catch why {
    match why {
      NoNoise(_) => :no_noise
      BadLimit(_) => :bad_limit
      Stopped(stopped) => fail stopped
    }
  }
}

// With a `lag` after each answer, the batches back up, and flushed ones are gathered.
pub fn on_conveyor(plan: Plan, steps: [Step], lag: Duration? = none) -> List<Outcome> {
  (at_once, answers) = with Conveyor = conveyor.new(plan) {
    conveyor.run(
      threads => cores.each(threads, conveyor.work),
      (edit intake) => List.filled_by(steps.size, id => submit(edit intake, id, steps[id])),
      (edit results) => collect(edit results, lag),
    )
  }

  // Every step that's due an answer gets one, in order.
  var outcomes = List<Outcome>(), answered = 0
  for id, outcome in at_once {
    if outcome is some(known) {
      outcomes.push(known)
    } else {
      expect answers[answered].0 == id
      outcomes.push(answers[answered].1)
      answered += 1
    }
  }

  expect answered == answers.size
  outcomes
}

// Returns none if the outcome is to come from the other end.
pub fn submit(edit intake: Intake, id: Int, step: Step) -> Outcome? {
  match step {
    :add(one) => if intake.add(id, one.fields, one.measured) is :refused(why) {
      return :refused(why)
    }
    :judge(one) => if intake.judge(id, one.fields, one.measured) is :refused(why) {
      return :refused(why)
    }
    :limit(limit) => {
      intake.set_limit(limit) catch BadLimit(_) { return :bad_limit }
      return :nothing
    }
    :noise_limit(multiple) => return outcome_of(() => intake.set_limit_from_noise(multiple))
    :snapshot => intake.snapshot(id)
    :subset(fields) => intake.subset(id, fields)
    :flush => {
      intake.flush()
      return :nothing
    }
    :pause => {
      _ = tasks.sleep(1h)
      return :nothing
    }
  }

  none
}

fn collect(edit results: Results, lag: Duration?) -> List<(Int, Outcome)> {
  var answers = List<(Int, Outcome)>()
  while results.next_answer() is some(answer) {
    answers.push(match answer {
      :reading(id, verdict) => (id, :verdict(verdict))
      :snapshot(id, fit) => (id, :snapshot(fit))
    })

    if lag is some(time) { _ = tasks.sleep(time) }
  }

  answers
}

// The slow model, which never judges or sets a limit. It tries each reading on a copy of the fit,
// and keeps the copy if the reading is to be learned.
pub fn by_copying(field_count: Size, steps: [Step]) -> List<Outcome> {
  var fit = Fit.new(field_count), limit = F64.infinity(), outcomes = List<Outcome>()
  var squares = 0.0  // Of the measurements that were learned.
  for step in steps {
    outcomes.push(match step {
      :add(one) | :judge(one) => {
        var trial = copy fit
        error = trial.add(one.fields, one.measured) catch why {
          outcomes.push(:refused(why))
          continue
        }

        is_beyond = error is some(found) and (found.scaled > limit or found.scaled < -limit)
        is_learned = step is :add(_) and not is_beyond
        if is_learned {
          (fit, squares) = (trial, squares + one.measured * one.measured)
        }

        :verdict(Verdict { error, is_learned })
      }
      :limit(some(bad)) if bad.is_nan() or bad <= 0.0 or bad > 1e100 => :bad_limit
      :limit(good) => {
        limit = good else F64.infinity()
        :nothing
      }
      :noise_limit(multiple) => match fit.snapshot().noise() {
        none => :no_noise
        some(noise) if noise <= 1e-12 * (squares / F64(fit.snapshot().readings)).sqrt() =>
          :bad_limit
        some(noise) if 0.0 < multiple * noise <= 1e100 => {
          limit = multiple * noise
          :limit(limit)
        }
        some(_) => :bad_limit
      }
      :snapshot => :snapshot(fit.snapshot())
      :subset(fields) => :snapshot(fit.subset(fields))
      :flush | :pause => :nothing
    })
  }

  outcomes
}

// Awkward readings, whose errors are mostly under 3, with steps of every other kind among them. The
// seed also decides how often those come, and how long the readings go on before the first.
pub fn draw(seed: u32, field_count: Size, count: Size) -> List<Step> {
  var rng = random.new(seed), steps = List<Step>()
  quiet = if rng.chance(0.5) { 0 } else { rng.below(count + 1) }
  period = 8 << rng.below(8)
  flushing = if rng.chance(0.5) { 0.0 } else { rng.float() }
  limits: List<F64?> = [none, 1e-300, 0.7, 2.0, 3.0, 1e100, 0.0, F64.nan()]
  for i, one in awkward.readings(seed, field_count, count) {
    if i == quiet { steps.push(:limit(3.0)) }
    steps.push(match if i < quiet { period } else { rng.below(period) } {
      0 | 1 => :judge(one)
      2 => :add(Reading { ..one, measured: 9999.0 })
      3 => :limit(limits[rng.below(limits.size)])
      4 => :subset([field_count - 1])
      5 => :judge(Reading { ..one, measured: F64.nan() })
      else => :add(one)
    })

    if rng.chance(flushing) { steps.push(:flush) }
  }

  steps + [Step.snapshot]
}
