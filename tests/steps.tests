// Plays a list of steps that may judge readings and set limits, and gives what each one led to.

import conveyor { BadLimit, Fit, Refusal, Snapshot, Verdict }
import random
import ./awkward { Reading }

pub type Step = add(Reading) | judge(Reading) | limit(F64?) | snapshot | subset(List<Int>)

pub type Outcome = nothing | verdict(Verdict) | snapshot(Snapshot) | refused(Refusal) | bad_limit

pub fn Outcome.bits(self) -> Text {
  match self {
    :verdict(verdict) => "{awkward.error_bits(verdict.error)} {verdict.is_learned}"
    :snapshot(snapshot) => awkward.snapshot_bits(snapshot)
    :nothing | :refused(_) | :bad_limit => "{self}"
  }
}

pub fn bits(outcomes: [Outcome]) -> List<Text> { outcomes.map(outcome => outcome.bits()) }

pub fn sequentially(field_count: Size, steps: [Step]) -> List<Outcome> {
  var fit = Fit.new(field_count)
  steps.map(step => take_step(edit fit, step) catch Refusal(why) { :refused(why) })
}

fn take_step(edit fit: Fit, step: Step) -> Outcome {
  match step {
    :add(one) => :verdict(fit.submit(one.fields, one.measured))
    :judge(one) => :verdict(fit.judge(one.fields, one.measured))
    :limit(limit) => {
      fit.set_limit(limit) catch BadLimit(_) { return :bad_limit }
      :nothing
    }
    :snapshot => :snapshot(fit.snapshot())
    :subset(fields) => :snapshot(fit.subset(fields))
  }
}

// The slow model, which uses neither feature. It tries each reading on a copy of the fit, and keeps
// the copy if the reading is to be learned.
pub fn by_copying(field_count: Size, steps: [Step]) -> List<Outcome> {
  var fit = Fit.new(field_count), limit = F64.infinity(), outcomes = List<Outcome>()
  for step in steps {
    outcomes.push(match step {
      :add(one) | :judge(one) => {
        var trial = copy fit
        error = trial.add(one.fields, one.measured) catch why {
          outcomes.push(:refused(why))
          continue
        }

        is_beyond = error is some(found) and (found.scaled > limit or found.scaled < -limit)
        is_learned = step is :add(_) and not is_beyond
        if is_learned { fit = trial }
        :verdict(Verdict { error, is_learned })
      }
      :limit(some(bad)) if bad.is_nan() or bad <= 0.0 or bad > 1e100 => :bad_limit
      :limit(good) => {
        limit = good else F64.infinity()
        :nothing
      }
      :snapshot => :snapshot(fit.snapshot())
      :subset(fields) => :snapshot(fit.subset(fields))
    })
  }

  outcomes
}

// Awkward readings, whose errors are mostly under 3, with steps of every other kind among them. The
// seed also decides how often those come, and how long the readings go on before the first.
pub fn draw(seed: u32, field_count: Size, count: Size) -> List<Step> {
  var rng = random.new(seed), steps = List<Step>()
  quiet = if rng.chance(0.5) { 0 } else { rng.below(count + 1) }
  period = 8 << rng.below(8)
  limits: List<F64?> = [none, 1e-300, 0.7, 2.0, 3.0, 1e100, 0.0, F64.nan()]
  for i, one in awkward.readings(seed, field_count, count) {
    if i == quiet { steps.push(:limit(3.0)) }
    steps.push(match if i < quiet { period } else { rng.below(period) } {
      0 | 1 => :judge(one)
      2 => :add(Reading { ..one, measured: 9999.0 })
      3 => :limit(limits[rng.below(limits.size)])
      4 => :subset([field_count - 1])
      5 => :judge(Reading { ..one, measured: F64.nan() })
      else => :add(one)
    })
  }

  steps + [Step.snapshot]
}
