// Proves that the screen gives `Fit`'s bits, as stages_agree.stet does for a run that keeps no
// readings out.

import ../batch { Batch }
import ../plan { Plan }
import ../reading { Rule, Verdict }
import ../screen { Screen, Visit }
import ../sequential { Fit, follows_either }
import ../solve { Snapshot }
import ../stage { Stage }
import ../token { Token }
import ./screen_model { History }
import ./stages_agree { Load, add_to_fit, are_next_in, fill, new_stages, take_down }

pub data Answers { verdicts: List<Verdict> = [], snapshots: List<Snapshot> = [] }

pub data Comparison { screen: Answers = Answers {}, fit: Answers = Answers {} }

// Gives the first `early` readings to a chain of stages, and the rest to the screen that their rows
// become. `Fit` gets the same ones. Each reading is its fields and then its measurement.
pub fn compare(
  plan: Plan,
  readings: List<List<F64>>,
  rules: List<Rule>,
  early: Size,
  loads: [Load],
) -> Comparison {
  require early <= readings.size == rules.size
  require every t in 0..early { rules[t] is :always }
  require every numbers in readings { numbers.size == plan.field_count + 1 }

  spec past = History { field_count: plan.field_count, readings, rules }

  // They keep out the same readings and answer with the same bits, whatever the plan, wherever the
  // screen takes over and however the readings are batched.
  claim if succeeds and past.stays_finite() { identical(result.screen, result.fit) }

  var fit = Fit.new(plan.field_count), batch = Batch.new(plan.field_count)
  var stages = new_stages(plan), unread = Token.for_all(plan.field_count, early)
  proof learns_early(past, early)
  proof are_next_in(plan.field_count, readings[..early], 0, early)
  fill(edit batch, early, readings[..early])
  take_down(plan, edit stages, edit batch, edit unread)
  _ = add_to_fit(edit fit, readings[..early])

  var screen = Screen.new(Stage.joined(stages))
  var found = Comparison {}, sent = early
  for load in loads {
    invariant if past.stays_finite() {
      identical(found.screen, found.fit)
        and screen.follows(past, sent)
        and has_learned(fit, past, sent)
    }

    end = sent + load.count
    spec visit = Visit { past, first: sent }
    fill(edit batch, load.room, readings[sent..end], rules[sent..end])
    prove if past.stays_finite() { visit.has_submitted(batch, 0) }
    screen.fold(edit batch)
    screen_verdicts = verdicts_of(batch)
    fit_verdicts = give_all(edit fit, readings[sent..end], rules[sent..end])
    prove if past.stays_finite() {
      are_verdicts(screen_verdicts, visit)
        and are_verdicts(fit_verdicts, visit)
        and has_learned(fit, past, end)
    }

    (screen_snapshot, fit_snapshot) = ask_both(screen, fit, plan.field_count, load.fields, end)
    found.screen.verdicts.append(screen_verdicts)
    found.fit.verdicts.append(fit_verdicts)
    found.screen.snapshots.push(screen_snapshot)
    found.fit.snapshots.push(fit_snapshot)
    sent = end
  }

  found
}

// Asks each for a subset, after `sent` readings.
fn ask_both(
  screen: Screen,
  fit: Fit,
  field_count: Size,
  fields: [Int],
  sent: Int,
) -> (Snapshot, Snapshot) {
  claim every past: History {
    if succeeds and screen.follows(past, sent) and has_learned(fit, past, sent) {
      identical(result.0, result.1)
    }
  }

  var request = Token.new(field_count, fields, sent)
  screen.show(edit request)
  blank = Token.new(field_count, fields, request.readings)
  prove every past: History {
    if screen.follows(past, sent) and has_learned(fit, past, sent) {
      identical(request, fit.shown_to(blank))
    }
  }

  (solve.solve(request), fit.subset(fields))
}

// These are what `next_answer` is proved to give.
fn verdicts_of(batch: Batch) -> List<Verdict> {
  claim result.size == batch.size
  claim every t, verdict in result {
    identical(verdict.error, batch.error(t))
      and verdict.is_learned == batch.rule(t).learns(verdict.error)
  }

  List.filled_by(batch.size, t => Verdict {
    error: batch.error(t),
    is_learned: batch.rule(t).learns(batch.error(t)),
  })
}

fn give_all(edit fit: Fit, readings: [List<F64>], rules: [Rule]) -> List<Verdict> {
  require rules.size == readings.size

  claim if succeeds { result.size == readings.size }
  claim every visit: Visit {
    if succeeds
        and has_learned(old fit, visit.past, visit.first)
        and are_next(readings, rules, visit) {
      has_learned(fit, visit.past, visit.first + readings.size) and are_verdicts(result, visit)
    }
  }

  var verdicts = List<Verdict>()
  for t in 0..readings.size {
    invariant verdicts.size == t

    verdicts.push(give(edit fit, readings, rules, t))
  }

  verdicts
}

// Gives `Fit` a reading by the calls that its rule stands for.
fn give(edit fit: Fit, readings: [List<F64>], rules: [Rule], t: Size) -> Verdict {
  require t < readings.size == rules.size

  claim every visit: Visit {
    if succeeds
        and has_learned(old fit, visit.past, visit.first + t)
        and are_next(readings, rules, visit) {
      has_learned(fit, visit.past, visit.first + t + 1)
        and is_verdict(result, visit.past, visit.first + t)
    }
  }

  last = readings[t].size - 1
  (fields, measured) = (readings[t][..last], readings[t][last])
  prove every visit: Visit {
    if has_learned(fit, visit.past, visit.first + t) and are_next(readings, rules, visit) {
      is_about_to_try(fit, fields, measured, visit.past, visit.first + t)
    }
  } by {
    spec (past, u) = (visit.past, visit.first + t)
    prove is_reading(readings[t], rules[t], past, u)
    follows_either(fit, past.stream(u), past.tried(u, u + 1), past.learned(u).size)
  }

  match rules[t] {
    :always => fit.set_limit(none)
    :within(limit) => fit.set_limit(limit)
    :judge_only => return fit.judge(fields, measured)
  }

  fit.submit(fields, measured)
}

spec fn has_learned(fit: Fit, past: History, t: Int) -> Bool {
  fit.follows(past.stream(t), past.learned(t).size)
}

spec fn is_about_to_try(fit: Fit, fields: [F64], measured: F64, past: History, t: Int) -> Bool {
  (stream, count) = (past.tried(t, t + 1), past.learned(t).size)
  fit.follows(stream, count) and stream.has(count, fields, measured)
}

spec fn is_reading(numbers: [F64], rule: Rule, past: History, t: Int) -> Bool {
  0 <= t < past.readings.size
    and numbers.size == past.field_count + 1
    and identical(numbers, past.readings[t])
    and identical(rule, past.rule(t))
}

spec fn are_next(readings: [List<F64>], rules: [Rule], visit: Visit) -> Bool {
  rules.size == readings.size
    and every t, numbers in readings { is_reading(numbers, rules[t], visit.past, visit.first + t) }
}

spec fn is_verdict(verdict: Verdict, past: History, t: Int) -> Bool {
  identical(verdict.error, past.error(t))
    and verdict.is_learned == past.rule(t).learns(past.error(t))
}

spec fn are_verdicts(verdicts: [Verdict], visit: Visit) -> Bool {
  every t, verdict in verdicts { is_verdict(verdict, visit.past, visit.first + t) }
}

// Until a reading has a rule, all are learned.
proof fn learns_early(past: History, early: Int) {
  require past.field_count >= 0, 0 <= early <= past.readings.size
  require every t in 0..early { past.rule(t) is :always }

  claim identical(past.learned(early), past.readings[..early])
  claim identical(past.stream(early).readings, past.readings[..early])
  claim if past.stays_finite() { past.stream(early).stays_finite() }
}

// The condition on `compare`'s claim can be met by a history that keeps a reading out.
pub proof fn some_history_stays_finite() {
  spec past = History { field_count: 2, readings: [[0.0, 3.0, 5.0]], rules: [:judge_only] }
  claim past.stays_finite()
}
