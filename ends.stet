// The two ends of the chain, which both run on the caller's thread.

part of conveyor

// The head of the chain, where readings and requests are submitted.
pub unique type Intake {
  plan: Plan,
  earlier: Int = 0,  // How many readings were accepted before those in `filling`.
  filling: Batch = Batch.placeholder(),
}

pub type Admission = accepted | refused(Refusal)

// Submits a reading, whose error will come back with the same `id`. NaN stands for a missing
// number. It waits while every batch is in use, and if it fails, the reading wasn't submitted.
pub inline fn Intake.add(edit self, id: Int, fields: [F64], measured: F64) -> Admission
    fails Stopped uses tasks, Conveyor {
  // A call of a function that may wait costs as much as a narrow reading does. So this one is
  // inlined, and only makes such calls between batches. The same goes for `Results.next`.
  if @filling.is_full() { @wait_for_batch() }
  if @filling.add(id, fields, measured) is some(why) { return :refused(why) }
  if @filling.is_full() { @send(none) }
  :accepted
}

fn Intake.accepted(self) -> Int { @earlier + @filling.size }

// Asks for the fit to exactly the readings accepted so far. The answer comes out after their
// errors, with the same `id`. This doesn't wait for it, so later readings follow right behind.
pub fn Intake.snapshot(edit self, id: Int) fails Stopped uses tasks, Conveyor {
  @send_request(Request { id, token: Token.for_all(@plan.field_count, @accepted()) })
}

// The same, for the fit that those readings would give if they had only these fields.
pub fn Intake.subset(edit self, id: Int, fields: [Int]) fails BadSubset | Stopped
    uses tasks, Conveyor {
  @send_request(Request { id, token: Token.new(@plan.field_count, fields, @accepted()) })
}

// The tray leaves at once, so that no later reading can get ahead of the request.
fn Intake.send_request(edit self, take request: Request) fails Stopped uses tasks, Conveyor {
  if @filling.is_full() { @wait_for_batch() }
  @send(request)
}

// Sends on the readings so far without waiting for their batch to fill. Call it before a pause, if
// their errors are wanted promptly.
pub fn Intake.flush(edit self) uses tasks, Conveyor {
  if @filling.size == 0 { return }
  if Conveyor.park(to_intake, @take_tray(none)) is some(tray) { Conveyor.send(to_stage(0), tray) }
  let_results_be_read()
}

fn Intake.send(edit self, take request: Request?) uses tasks, Conveyor {
  Conveyor.send(to_stage(0), @take_tray(request))
  let_results_be_read()
}

// They're read on this thread too.
fn let_results_be_read() uses tasks { _ = tasks.yield_now() }

fn Intake.take_tray(edit self, take request: Request?) -> Tray {
  @earlier = @accepted()
  Tray { readings: replace(edit @filling, Batch.placeholder()), request }
}

fn Intake.wait_for_batch(edit self) fails Stopped uses tasks, Conveyor {
  var tray = receive(to_intake) else panic("the belt back to the intake is never closed")
  @filling = take tray.readings
  @earlier -= @filling.size  // A tray that was parked still has its readings.
  if @filling.size == 0 { @filling.reset(@plan.batch_capacity(@earlier)) }
}

// What comes out of the chain. Each case begins with the id that was submitted.
pub type Event =
  | predicted(Int, PredictionError)
  | unpredicted(Int)         // The reading is in the fit, but the earlier ones couldn't predict it.
  | snapshot(Int, Snapshot)  // This answers either kind of request.

// The tail of the chain.
pub unique type Results { belt: Int, emptying: Tray = Tray.placeholder(), delivered: Size = 0 }

// Waits for the next event. Returns none once `feed` has returned and all of its events are out.
pub inline fn Results.next(edit self) -> Event? fails Stopped uses tasks, Conveyor {
  if @delivered >= @emptying.readings.size { return @next_after_readings() }
  @next_reading()
}

inline fn Results.next_reading(edit self) -> Event {
  id = @emptying.readings.ids[@delivered]
  error = @emptying.readings.error(@delivered)
  @delivered += 1
  if error is some(found) { :predicted(id, found) } else { :unpredicted(id) }
}

fn Results.next_after_readings(edit self) -> Event? fails Stopped uses tasks, Conveyor {
  loop {
    if @return_tray() is some(request) {
      Request { id, token } = take request
      return :snapshot(id, solve.solve(token))
    }

    @emptying = try receive(@belt)
    if @emptying.readings.size > 0 { return @next_reading() }
  }
}

// Sends the tray that's been emptied back to the intake, and returns the request that was on it.
fn Results.return_tray(edit self) -> Request? uses tasks, Conveyor {
  if @emptying.readings.is_placeholder() { return none }

  var tray = replace(edit @emptying, Tray.placeholder())
  request = tray.request.take()
  tray.readings.clear()
  Conveyor.send(to_intake, tray)
  send_parked()
  @delivered = 0
  request
}
