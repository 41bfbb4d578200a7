// Keeps readings out of the fit, if they're only judged or are beyond their limit.
//
// A reading's error isn't known until it has been through the last row, and the next reading needs
// to know by the first row whether it was learned. So a screen has all the rows, on one thread. It
// saves them, folds in some readings on trial, and goes back to the saved rows if any of those
// shouldn't have been learned.

part proofs/screen

import ./batch { Batch }
import ./proofs/screen_model { History, trial_is_right }
import ./stage { Stage, Trip, follows_either }
import ./token { Form, Token }

// Enough readings to pay for saving the rows.
const max_trial = 64

// A longer one would make no difference.
type Streak = Int where 0 <= it <= 2 * max_trial

pub type Screen {
  rows: Stage,
  saved: Stage,
  trial: Batch,        // Folding uses readings up, so a trial is of copies.
  readings: Int,       // How many there have been, whether they were learned or not.
  streak: Streak = 0,  // How many have been learned since one was kept out.
}
  claim @rows.owns(@field_count(), 0, @field_count()) and @saved.is_shaped_as(@rows)
  claim @trial.layout == @rows.layout and @trial.ids.size >= max_trial
  claim @saved.counts_samples_as(@rows)

// Carries on from a stage that has all the rows.
pub fn Screen.new(take rows: Stage) -> Screen {
  require rows.has_all_rows()

  claim result.field_count() == old rows.layout.field_count
  claim every past: History, t: Int {
    if past.field_count == result.field_count()
        and past.learned(t).size == t
        and (old rows).follows(past.stream(t), t) {
      result.follows(past, t)
    }
  }

  var trial = Batch.new(rows.layout.field_count)
  trial.reset(max_trial + 1)  // The spare keeps its strips from competing for places in the cache.
  Screen { saved: rows, readings: rows.readings, trial, rows }
}

pub fn Screen.can_fold(self, readings: Batch) -> Bool { readings.layout == @rows.layout }

// Gives each of a batch's readings its error, and learns those that their rules allow.
pub fn Screen.fold(edit self, edit readings: Batch) {
  proved require @can_fold(readings)

  claim never allocates
  claim @field_count() == old @field_count()
  claim readings.is_like(old readings) and readings.size == old readings.size
  claim readings.ids == old readings.ids and identical(readings.rules, old readings.rules)
  claim every visit: Visit {
    if (old self).follows(visit.past, visit.first) and visit.has_submitted(old readings, 0) {
      @follows(visit.past, visit.first + readings.size)
        and visit.has_errors(readings, readings.size)
    }
  }

  var start: Size = 0
  while start < readings.size {
    invariant every visit: Visit {
      if (old self).follows(visit.past, visit.first) and visit.has_submitted(old readings, 0) {
        @has_learned(visit.past, visit.first + start)
          and visit.has_errors(readings, start)
          and visit.has_submitted(readings, start)
      }
    }

    @settle(readings, start)
    readings.copy_errors(start, @trial)
    start += @trial.size
  }

  @readings = readings.count_after(@readings)
}

// Deals with one or more readings from `start` on, and leaves their errors in `trial`.
fn Screen.settle(edit self, readings: Batch, start: Size) {
  proved require @can_fold(readings), start < readings.size

  claim @rows.layout == old @rows.layout and 1 <= @trial.size <= readings.size - start
  claim every visit: Visit {
    if (old self).is_at(visit, readings, start) { @has_settled(visit, start) }
  }

  // A long trial is much faster for each reading, but is wasted if it fails. Its length follows
  // the streak, so that the waste is never more than a part of the work that was kept.
  var count: Size = (@streak / 2).clamp(1, readings.size - start)
  loop {
    invariant @rows.layout == old @rows.layout
      and 1 <= count <= min(max_trial, readings.size - start)
    invariant every visit: Visit {
      if (old self).is_at(visit, readings, start) { @is_at(visit, readings, start) }
    }

    decreases count

    strange = @try_out(readings, start, count) else return
    if count == 1 { return }
    count = max(strange, 1)
  }
}

// Learns `count` readings from `start` on. If one of them has to be kept out, it learns none, and
// returns how many came before that one.
fn Screen.try_out(edit self, readings: Batch, start: Size, count: Size) -> Size? {
  proved require @can_fold(readings), 1 <= count <= min(max_trial, readings.size - start)

  claim @rows.layout == old @rows.layout and @trial.size == count
  claim if result is some(strange) { strange < count and @rows.is_copy_of(old @rows) }
  claim every visit: Visit {
    if (old self).is_at(visit, readings, start) and (result is none or count == 1) {
      @has_settled(visit, start)
    }
  }

  @saved.copy_from(@rows)
  @trial.copy_numbers(readings, start, start + count)
  prove every visit: Visit {
    if (old self).is_at(visit, readings, start) { visit.begins_trial(@rows, @trial, start) }
  } by {
    trial_begins(visit, @rows, readings, @trial, start)
  }

  @rows.fold(edit @trial)
  prove every visit: Visit {
    if (old self).is_at(visit, readings, start) { visit.ends_trial(@rows, @trial, start) }
  }

  strange = find_strange(readings, start, @trial)
  prove every visit: Visit {
    if (old self).is_at(visit, readings, start) {
      visit.past.passes(visit.first + start, visit.first + start + count, strange else count)
    }
  }

  if strange is none {
    @streak = min(@streak + count, 2 * max_trial)
  } else {
    swap(edit @rows, edit @saved)
    @streak = 0
  }

  prove every visit: Visit {
    if (old self).is_at(visit, readings, start) and (strange is none or count == 1) {
      @has_settled(visit, start)
    }
  } by {
    trial_is_right(visit.past, visit.first + start, visit.first + start + count, strange else count)
  }

  strange
}

// Finds the first of a trial's readings that its rule keeps out.
fn find_strange(readings: Batch, start: Size, trial: Batch) -> Size? {
  claim if result is some(t) {
    t < trial.size and not readings.rule(start + t).learns(trial.error(t))
  }

  claim every t in 0..(result else trial.size) { readings.rule(start + t).learns(trial.error(t)) }

  for t in 0..trial.size {
    if not readings.rule(start + t).learns(trial.error(t)) { return t }
  }

  none
}

// Whether a token was made after exactly the readings that the screen has been given.
pub fn Screen.is_ready_for(self, request: Token) -> Bool {
  request.readings == @readings and request.field_count == @rows.layout.field_count
}

// Shows a token all the rows, and how many readings are in them.
pub fn Screen.show(self, edit request: Token) {
  require @is_ready_for(request)

  claim identical(request.form(), Form { ..old request.form(), readings: request.readings })
  claim every past: History {
    if @follows(past, old request.readings) and old request.is_blank() {
      request.readings == past.learned(@readings).size
        and request.is_complete(past.stream(@readings))
    }
  }

  request.recount(@rows.readings)
  @rows.show(edit request)
}
