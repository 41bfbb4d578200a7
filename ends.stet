// The two ends of the chain, which both run on the caller's thread.

part of conveyor

// The head of the chain, where readings and requests are submitted.
pub unique type Intake {
  plan: Plan,
  earlier: Int = 0,                    // How many readings were accepted before those in `filling`.
  filling: Tray = Tray.placeholder(),  // Nothing in it has been flushed.
  refusals: Int = 0,
}

pub type Admission = accepted | refused(Refusal)

// Submits a reading, whose error will come back with the same `id`. NaN stands for a missing
// number. It waits while every batch is in use, and if it fails, the reading wasn't submitted.
pub inline fn Intake.add(edit self, id: Int, fields: [F64], measured: F64) -> Admission
    fails Stopped uses tasks, Conveyor {
  // A call of a function that may wait costs as much as a narrow reading does. So this one is
  // inlined, and its usual path makes no such call. The same goes for `Results.next`.
  if @filling.readings.is_full() { @wait_for_tray() }
  refusal = @filling.readings.add(id, fields, measured)
  if refusal is none and not @filling.readings.is_full() { return :accepted }
  @finish_add(refusal)
}

fn Intake.finish_add(edit self, refusal: Refusal?) -> Admission fails Stopped uses tasks, Conveyor {
  if refusal is some(why) {
    @count_refusal()
    return :refused(why)
  }

  @send()
  :accepted
}

// Offering a turn at every refusal would slow down a narrow replay.
const refusals_per_turn = 64

// A refusal uses no tray, so without this a run of them would keep the thread from `collect`.
fn Intake.count_refusal(edit self) fails Stopped uses tasks {
  @refusals += 1
  if @refusals % refusals_per_turn == 0 and not let_results_be_read() { fail Stopped {} }
}

fn Intake.accepted(self) -> Int { @earlier + @filling.readings.size }

// Asks for the fit to exactly the readings accepted so far. The answer comes out after their
// errors, with the same `id`. This doesn't wait for it, so later readings follow right behind.
pub fn Intake.snapshot(edit self, id: Int) fails Stopped uses tasks, Conveyor {
  @send_request(Request { id, token: Token.for_all(@plan.field_count, @accepted()) })
}

// The same, for the fit that those readings would give if they had only these fields.
pub fn Intake.subset(edit self, id: Int, fields: [Int]) fails BadSubset | Stopped
    uses tasks, Conveyor {
  token = Token.new(@plan.field_count, fields, @accepted()) catch why {
    @count_refusal()
    fail why
  }

  @send_request(Request { id, token })
}

// The tray leaves at once, so that no later reading can get ahead of the request.
fn Intake.send_request(edit self, take request: Request) fails Stopped uses tasks, Conveyor {
  if @filling.readings.is_full() { @wait_for_tray() }
  @filling.request = request
  @send()
}

// Has the readings so far answered, with no further call and whatever is submitted next. Call it
// before a pause, if their errors are wanted promptly.
pub fn Intake.flush(edit self) uses tasks, Conveyor {
  if @filling.readings.size == 0 { return }
  @hand_over()

  // A canceled feed is stopped when it needs a tray, so it mustn't go on reusing the same one.
  if not let_results_be_read() { send_parked() }
}

fn Intake.send(edit self) uses tasks, Conveyor {
  @hand_over()
  send_parked()
  _ = let_results_be_read()
}

fn Intake.hand_over(edit self) uses tasks, Conveyor {
  @earlier = @accepted()
  send_down(Conveyor.park(to_intake, edit @filling))
}

// They're read on this thread too. Returns false if the feed has been canceled.
fn let_results_be_read() -> Bool uses tasks { tasks.yield_now() }

fn Intake.wait_for_tray(edit self) fails Stopped uses tasks, Conveyor {
  @filling = receive(to_intake) else panic("the belt back to the intake is never closed")
  @filling.readings.reset(@plan.batch_capacity(@earlier))
}

// What comes out of the chain. Each case begins with the id that was submitted.
pub type Event =
  | predicted(Int, PredictionError)
  | unpredicted(Int)         // The reading is in the fit, but the earlier ones couldn't predict it.
  | snapshot(Int, Snapshot)  // This answers either kind of request.

// The tail of the chain.
pub unique type Results { belt: Int, emptying: Tray = Tray.placeholder(), delivered: Size = 0 }

// Waits for the next event. Returns none once `feed` has returned and all of its events are out.
pub inline fn Results.next(edit self) -> Event? fails Stopped uses tasks, Conveyor {
  if @delivered >= @emptying.readings.size { return @next_after_readings() }
  @next_reading()
}

inline fn Results.next_reading(edit self) -> Event {
  id = @emptying.readings.ids[@delivered]
  error = @emptying.readings.error(@delivered)
  @delivered += 1
  if error is some(found) { :predicted(id, found) } else { :unpredicted(id) }
}

fn Results.next_after_readings(edit self) -> Event? fails Stopped uses tasks, Conveyor {
  loop {
    if @return_tray() is some(request) {
      Request { id, token } = take request
      return :snapshot(id, solve.solve(token))
    }

    @emptying = try receive(@belt)
    if @emptying.readings.size > 0 { return @next_reading() }
  }
}

// Sends the tray that's been emptied back to the intake, and returns the request that was on it.
fn Results.return_tray(edit self) -> Request? uses tasks, Conveyor {
  if @emptying.readings.is_placeholder() { return none }

  var tray = replace(edit @emptying, Tray.placeholder())
  request = tray.request.take()
  send_down(Conveyor.take_back(to_intake, tray))
  @delivered = 0
  request
}
