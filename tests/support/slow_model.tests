// The slow model, which never judges or sets a limit. It tries each reading on a copy of the fit,
// and keeps the copy if the reading is to be learned. It's there to check `Fit` as well as the
// conveyor, so it shares no code with `steps.sequentially`.

import conveyor { Fit, Plan, Verdict }
import ./outcomes { Outcome, expect_same }
import ./steps { Step, on_conveyor }

pub fn by_copying(field_count: Size, steps: [Step]) -> List<Outcome> {
  var fit = Fit.new(field_count), limit = F64.infinity(), outcomes = List<Outcome>()
  var squares = 0.0  // Of the measurements that were learned.
  for step in steps {
    outcomes.push(match step {
      :add(one) | :judge(one) => {
        var trial = copy fit
        error = trial.add(one.fields, one.measured) catch why {
          outcomes.push(:refused(why))
          continue
        }

        is_beyond = error is some(found) and (found.scaled > limit or found.scaled < -limit)
        is_learned = step is :add(_) and not is_beyond
        if is_learned {
          (fit, squares) = (trial, squares + one.measured * one.measured)
        }

        :verdict(Verdict { error, is_learned })
      }
      :limit(some(bad)) if bad.is_nan() or bad <= 0.0 or bad > 1e100 => :bad_limit
      :limit(good) => {
        limit = good else F64.infinity()
        :nothing
      }
      :noise_limit(multiple) => match fit.snapshot().noise() {
        none => :no_noise
        some(noise) if noise <= 1e-12 * (squares / F64(fit.snapshot().readings)).sqrt() =>
          :bad_limit
        some(noise) if 0.0 < multiple * noise <= 1e100 => {
          limit = multiple * noise
          :limit(limit)
        }
        some(_) => :bad_limit
      }
      :snapshot => :snapshot(fit.snapshot())
      :subset(fields) => :snapshot(fit.subset(fields))
      :flush | :pause(_) => :nothing
    })
  }

  outcomes
}

pub fn expect_model(plan: Plan, steps: [Step], lag: Duration? = none) {
  expect_same(on_conveyor(plan, steps, lag), by_copying(plan.field_count, steps))
}
