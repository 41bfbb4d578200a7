// Proves that a chain of stages gives `Fit`'s bits. That spans many calls, so it's a claim on a
// function that makes those calls, of the real batches, stages and `Fit`, with no threads.

import ../batch { Batch }
import ../plan { Plan }
import ../reading { PredictionError, Rule }
import ../sequential { Fit }
import ../solve { Snapshot }
import ../stage { Stage, Trip }
import ../token { Token }
import ./model { Stream }

// One trip down the chain: which batch makes it, its room, how many readings it takes, and the
// fields of the request that follows them.
pub data Load { tray: Size, room: Size, count: Size, fields: List<Int> }

pub data Answers { errors: List<PredictionError?> = [], snapshots: List<Snapshot> = [] }

pub data Comparison { chain: Answers = Answers {}, fit: Answers = Answers {} }

// Gives the same readings and requests to a chain of stages and to `Fit`. Each reading is its
// fields and then its measurement.
pub fn compare(plan: Plan, readings: List<List<F64>>, loads: [Load]) -> Comparison {
  spec stream = Stream { field_count: plan.field_count, readings }

  // They answer with the same bits, whatever the plan and however the readings are batched.
  claim if succeeds and stream.stays_finite() { identical(result.chain, result.fit) }

  var stages = new_stages(plan), fit = Fit.new(plan.field_count)
  var batches = List.filled(plan.tray_count(), Batch.new(plan.field_count))
  var found = Comparison {}, sent: Size = 0
  for load in loads {
    invariant every one in batches { one.layout.field_count == plan.field_count }
    invariant if stream.stays_finite() {
      identical(found.chain, found.fit)
        and fit.follows(stream, sent)
        and all_follow(stages, stream, sent)
    }

    some_readings = readings[sent..sent + load.count]
    edit batch = batches[load.tray]
    proof are_next_in(plan.field_count, readings, sent, load.count)
    fill(edit batch, load.room, some_readings)
    var request = Token.new(plan.field_count, load.fields, sent + load.count)
    spec blank = request
    take_down(plan, edit stages, edit batch, edit request)
    prove if stream.stays_finite() {
      all_follow(stages, stream, sent + load.count)
        and request.is_complete(stream)
        and has_errors(batch, Trip { stream, first: sent })
    }

    chain_errors = errors_of(batch)
    fit_errors = add_to_fit(edit fit, some_readings)

    prove if stream.stays_finite() {
      identical(chain_errors, fit_errors) and identical(request, fit.shown_to(blank))
    }

    found.chain.errors.append(chain_errors)
    found.fit.errors.append(fit_errors)
    found.chain.snapshots.push(solve.solve(request))
    found.fit.snapshots.push(fit.subset(load.fields))
    sent += load.count
  }

  found
}

// Makes the stages as `work` does.
pub fn new_stages(plan: Plan) -> List<Stage> {
  claim are_stages_of(result, plan)
  claim every stream: Stream {
    if stream.field_count == plan.field_count { all_follow(result, stream, 0) }
  }

  bounds = plan.row_bounds()
  List.filled_by(plan.stage_count(), i => Stage.new(plan.field_count, bounds[i], bounds[i + 1]))
}

// Fills a batch as the intake does. A reading that has no rule is always learned.
pub fn fill(edit batch: Batch, room: Size, readings: [List<F64>], rules: [Rule] = []) {
  claim batch.layout == old batch.layout and batch.size == readings.size
  claim every t, numbers in readings {
    batch.has_numbers(t, numbers) and identical(batch.rule(t), rules.get(t) else :always)
  }

  claim every trip: Trip {
    if trip.stream.field_count == batch.layout.field_count and are_next(readings, trip) {
      trip.has_submitted(batch, 0, batch.size)
    }
  }

  batch.reset(room)
  for t, numbers in readings {
    invariant batch.layout == old batch.layout and batch.size == t

    last = numbers.size - 1
    if batch.add(t, numbers[..last], numbers[last]) is some(why) { panic("{why}") }
    if rules.get(t) is some(rule) and rule is not :always { batch.restrict_last(rule) }
  }
}

// Takes a batch and a request through every stage, as `work` does.
pub fn take_down(plan: Plan, edit stages: [Stage], edit batch: Batch, edit request: Token) {
  proved require are_stages_of(stages, plan)

  claim are_stages_of(stages, plan)
    and batch.layout == old batch.layout
    and batch.size == old batch.size
  claim identical(request.form(), old request.form())
  claim every trip: Trip {
    if sets_out(trip, old stages, old batch, old request) {
      all_follow(stages, trip.stream, request.readings)
        and has_errors(batch, trip)
        and request.is_complete(trip.stream)
    }
  }

  for i, edit stage in stages {
    invariant every trip: Trip {
      if sets_out(trip, old stages, old batch, old request) {
        (every j in 0..i { stages[j].follows(trip.stream, request.readings) })
          and trip.arrives(batch, 0, batch.size, plan.row_bounds()[i])
          and request.has_rows(trip.stream, plan.row_bounds()[i])
          and (i < stages.size or request.is_complete(trip.stream))
      }
    }

    if not stage.can_fold(batch) { panic("the batch is as wide as the plan") }
    stage.fold(edit batch)
    stage.show(edit request)
  }
}

fn errors_of(batch: Batch) -> List<PredictionError?> {
  claim result.size == batch.size
  claim every trip: Trip {
    if has_errors(batch, trip) { are_errors(result, trip) }
  }

  List.filled_by(batch.size, t => batch.error(t))
}

pub fn add_to_fit(edit fit: Fit, readings: [List<F64>]) -> List<PredictionError?> {
  proved require fit.usual_rule() is :always

  claim fit.field_count() == old fit.field_count() and fit.usual_rule() is :always
  claim if succeeds { result.size == readings.size }
  claim every trip: Trip {
    if succeeds and old fit.follows(trip.stream, trip.first) and are_next(readings, trip) {
      fit.follows(trip.stream, trip.first + readings.size) and are_errors(result, trip)
    }
  }

  var errors = List<PredictionError?>()
  for numbers in readings {
    last = numbers.size - 1
    errors.push(fit.add(numbers[..last], numbers[last]))
  }

  errors
}

pub spec fn are_stages_of(stages: [Stage], plan: Plan) -> Bool {
  stages.size == plan.stage_count() and every i, stage in stages {
    stage.owns(plan.field_count, plan.row_bounds()[i], plan.row_bounds()[i + 1])
  }
}

spec fn all_follow(stages: [Stage], stream: Stream, t: Int) -> Bool {
  every stage in stages { stage.follows(stream, t) }
}

// Whether these are the stream's readings from the trip's first on.
spec fn are_next(readings: [List<F64>], trip: Trip) -> Bool {
  every t, numbers in readings {
    every column, number in numbers {
      identical(number, trip.stream.submitted(trip.first + t, column))
    }
  }
}

pub proof fn are_next_in(field_count: Int, readings: List<List<F64>>, first: Int, count: Int) {
  require 0 <= first <= first + count <= readings.size

  claim are_next(readings[first..first + count], Trip {
    stream: Stream { field_count, readings },
    first,
  })
}

// Whether everything is as the model has it when a batch and a request leave the intake.
spec fn sets_out(trip: Trip, stages: [Stage], batch: Batch, request: Token) -> Bool {
  trip.holds(batch)
    and trip.has_submitted(batch, 0, batch.size)
    and all_follow(stages, trip.stream, trip.first)
    and request.readings == trip.first + batch.size
    and request.has_rows(trip.stream, 0)
}

spec fn has_errors(batch: Batch, trip: Trip) -> Bool {
  trip.stream.field_count == batch.layout.field_count
    and trip.has_reached(batch, 0, batch.size, trip.stream.field_count)
}

spec fn are_errors(errors: [PredictionError?], trip: Trip) -> Bool {
  every t, error in errors { identical(error, trip.stream.error(trip.first + t)) }
}

// The condition on `compare`'s claim can be met, even while a row hasn't started.
pub proof fn some_stream_stays_finite() {
  spec stream = Stream { field_count: 2, readings: [[0.0, 3.0, 5.0]] }
  claim stream.stays_finite()
}
