// Keeps readings out of the fit, if they're only judged or are beyond their limit.
//
// A reading's error isn't known until it has been through the last row, and the next reading needs
// to know by the first row whether it was learned. So a screen has all the rows, on one thread. It
// saves them, folds in some readings on trial, and goes back to the saved rows if any of those
// shouldn't have been learned.

import ./batch { Batch }
import ./stage { Stage }
import ./token { Token }

pub type Screen {
  rows: Stage,
  saved: Stage,
  trial: Batch,     // Folding uses readings up, so a trial is of copies.
  readings: Int,    // How many there have been, whether they were learned or not.
  streak: Int = 0,  // How many have been learned since one was kept out.
}

// Enough readings to pay for saving the rows.
const max_trial = 64

// Carries on from a stage that has all the rows.
pub fn Screen.new(take rows: Stage) -> Screen {
  require rows.has_all_rows()

  var trial = Batch.new(rows.layout.field_count)
  trial.reset(max_trial + 1)  // The spare keeps its strips from competing for places in the cache.
  Screen { saved: rows, readings: rows.readings, trial, rows }
}

// Gives each of a batch's readings its error, and learns those that their rules allow.
pub fn Screen.fold(edit self, edit readings: Batch) {
  var start: Size = 0
  while start < readings.size {
    // A long trial is much faster for each reading, but is wasted if it fails. Its length follows
    // the streak, so that the waste is never more than a part of the work that was kept.
    var count = (@streak / 2).clamp(1, min(max_trial, readings.size - start))
    while @try_out(readings, start, count) is some(strange) {
      if count == 1 { break }
      count = max(strange, 1)
    }

    readings.copy_errors(start, @trial)
    start += count
  }

  @readings = readings.count_after(@readings)
}

// Learns `count` readings from `start` on. If one of them has to be kept out, it learns none, and
// returns how many came before that one.
fn Screen.try_out(edit self, readings: Batch, start: Size, count: Size) -> Size? {
  @saved.copy_from(@rows)
  @trial.copy_numbers(readings, start, start + count)
  @rows.fold(edit @trial)
  for t in 0..count {
    if not readings.rule(start + t).learns(@trial.error(t)) {
      swap(edit @rows, edit @saved)
      @streak = 0
      return t
    }
  }

  @streak += count
  none
}

// Whether a token was made after exactly the readings that the screen has been given.
pub fn Screen.is_ready_for(self, request: Token) -> Bool {
  request.readings == @readings and request.field_count == @rows.layout.field_count
}

// Shows a token all the rows, and how many readings are in them.
pub fn Screen.show(self, edit request: Token) {
  require @is_ready_for(request)

  request.recount(@rows.readings)
  @rows.show(edit request)
}
