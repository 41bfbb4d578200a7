// The two ends of the chain, which both run on the caller's thread.

part of conveyor

// The head of the chain, where readings and requests are submitted.
pub unique type Intake {
  key: RunKey,
  plan: Plan,
  earlier: Int = 0,  // How many readings were accepted before those in `filling`.
  filling: Batch = Batch.placeholder(),  // Nothing in it has been flushed.
  rule: Rule = :always,  // For the readings that aren't only judged.
  trayless_calls: Int = 0,
}
  // A batch leaves as soon as it's full.
  claim @filling.is_placeholder()
    or (not @filling.is_full() and @filling.layout.field_count == @plan.field_count)

  // Nothing else changes the limit.
  claim every pub method except [set_limit, set_limit_from_noise] { identical(@rule, old @rule) }

  // No call hands over a tray, or waits for one or for a reply, on another run's belts.
  claim every pub method { identical(@key, old @key) }
  claim every pub method {
    before Conveyor.park(_, _) { has_own_belts(old @key) }
  }
  claim every pub method {
    before Conveyor.send(_, _) { has_own_belts(old @key) }
  }
  claim every pub method {
    before Conveyor.unpark(_) { has_own_belts(old @key) }
  }
  claim every pub method {
    before Conveyor.deliver(_) { has_own_belts(old @key) }
  }
  claim every pub method {
    before Conveyor.deliver_reply(_, _) { has_own_belts(old @key) }
  }

spec fn Intake.accepted(self) -> Int { @earlier + @filling.size }

// Whether a batch has just the readings that were waiting to leave.
spec fn Intake.waits_with(self, readings: Batch) -> Bool {
  readings.size == @filling.size and (@filling.size == 0 or readings.has_at(0, @filling))
}

// Whether a batch has those, and then this reading.
spec fn Intake.goes_on_to(
  self,
  readings: Batch,
  id: Int,
  fields: [F64],
  measured: F64,
  rule: Rule,
) -> Bool {
  readings.size == @filling.size + 1
    and (@filling.size == 0 or readings.has_at(0, @filling))
    and readings.ends_with(id, fields, measured)
    and identical(readings.rule(@filling.size), rule)
}

// Whether a tray has the readings that were waiting, and then a request for a fit to all so far.
spec fn Intake.asks_on(self, tray: Tray, id: Int, fields: [Int], is_for_intake: Bool) -> Bool {
  @waits_with(tray.readings)
    and tray.request is some(request)
    and request.id == id
    and request.is_for_intake == is_for_intake
    and request.token.asks_for(@plan.field_count, fields, @accepted())
}

// Whether a call has left the readings as they were, and sent nothing. Every tray leaves by `park`.
spec fn Intake.is_still(self, before: Intake) -> Bool {
  @earlier == before.earlier and before.waits_with(@filling) and Conveyor.park never called
}

// Whether a call has sent one tray, and left nothing waiting.
spec fn Intake.has_handed_over(self) -> Bool {
  Conveyor.park.calls.size == 1 and @filling.size == 0
}

// Whether a call has put a reading after the earlier ones, here or on the one tray that it sent.
spec fn Intake.has_taken(
  self,
  before: Intake,
  id: Int,
  fields: [F64],
  measured: F64,
  rule: Rule,
) -> Bool {
  @accepted() == before.accepted() + 1
    and (@has_handed_over()
      or (Conveyor.park never called and before.goes_on_to(@filling, id, fields, measured, rule)))
}

pub type Admission = accepted | refused(Refusal)

// Submits a reading, whose error will come back with the same `id`. NaN stands for a missing
// number. It waits while every batch is in use, and if it fails, the reading wasn't submitted.
pub inline fn Intake.add(edit self, id: Int, fields: [F64], measured: F64) -> Admission
    fails Stopped uses tasks, Conveyor {
  claim if succeeds {
    (result is :accepted) == reading.is_complete(@plan.field_count, fields, measured)
  }

  claim if fails { receive failed _ or let_results_be_read returned false }

  // An accepted reading follows the earlier ones, and any other changes nothing.
  claim if succeeds and result is :accepted {
    @has_taken(old self, id, fields, measured, @rule)
  } else {
    @is_still(old self)
  }

  claim before Conveyor.park(_, tray) {
    tray.request is none and (old self).goes_on_to(tray.readings, id, fields, measured, old @rule)
  }

  @submit(id, fields, measured, is_judged: false)
}

// The same, for a reading that's only to be judged. It gets the same error, and is never learned.
pub fn Intake.judge(edit self, id: Int, fields: [F64], measured: F64) -> Admission fails Stopped
    uses tasks, Conveyor {
  claim if succeeds {
    (result is :accepted) == reading.is_complete(@plan.field_count, fields, measured)
  }

  claim if fails { receive failed _ or let_results_be_read returned false }
  claim if succeeds and result is :accepted {
    @has_taken(old self, id, fields, measured, :judge_only)
  } else {
    @is_still(old self)
  }

  claim before Conveyor.park(_, tray) {
    tray.request is none and (old self).goes_on_to(tray.readings, id, fields, measured, :judge_only)
  }

  @submit(id, fields, measured, is_judged: true)
}

inline fn Intake.submit(
  edit self,
  id: Int,
  fields: [F64],
  measured: F64,
  is_judged: Bool,
) -> Admission fails Stopped uses tasks, Conveyor {
  // A call of a function that may wait costs as much as a narrow reading does. So this one is
  // inlined, and its usual path makes no such call. The same goes for `Results.next`.
  if @filling.is_full() { @wait_for_tray() }
  if @filling.add(id, fields, measured) is some(why) {
    @count_trayless_call()
    return :refused(why)
  }

  if is_judged or @rule is not :always {
    @filling.restrict_last(if is_judged { :judge_only } else { @rule })
  }

  if @filling.is_full() { @send_now(unload(edit @filling)) }
  :accepted
}

// From the next reading on, sets aside those whose scaled error is beyond `limit`. None lifts it.
// If it fails, the old limit stands.
pub fn Intake.set_limit(edit self, limit: F64?) fails BadLimit | Stopped uses tasks {
  claim identical(self, Intake { ..old self, rule: @rule, trayless_calls: @trayless_calls })
  claim if succeeds { @rule.is_for(limit) } else { identical(@rule, old @rule) }
  claim succeeds == reading.is_limit(limit) or let_results_be_read returned false

  @count_trayless_call()
  @rule = Rule.for_limit(limit)
}

// Sets the limit to a multiple of the noise that a snapshot would give now, and returns that limit.
// It doesn't follow the noise afterward. This flushes the earlier readings and waits for them to
// pass through the stages, but gets no result of its own. A noise of at most one part in 10^12 of
// the measurements counts as zero, which gives no valid limit. If it fails, the old limit stands.
pub fn Intake.set_limit_from_noise(edit self, multiple: F64) -> F64
    fails NoNoise | BadLimit | Stopped uses tasks, Conveyor {
  // It asks for all the fields, right after the earlier readings, and waits for that reply.
  spec count = (old self).accepted()
  claim @has_handed_over() or @is_still(old self)
  claim @accepted() == count
  claim before Conveyor.park(_, tray) {
    (old self).asks_on(tray, count, range_list(0, old @plan.field_count), is_for_intake: true)
  }

  claim before receive_reply(asked) { asked == count and Conveyor.park.calls.size == 1 }
  claim if last receive_reply returned token {
    if solve.noise_for_limit(token) is not some(noise) {
      fails NoNoise
    } else if reading.is_limit(multiple * noise) {
      succeeds and identical(result, multiple * noise)
    } else {
      fails BadLimit
    }
  } else {
    fails Stopped
  }

  // It leaves the limit as `set_limit` would.
  claim if succeeds { @rule.is_for(result) } else { identical(@rule, old @rule) }

  // Requests that follow the same readings get the same reply, so they can share an id.
  id = @filling.count_after(@earlier)
  @wait_then_send(Request { id, token: Token.for_all(@plan.field_count, id), is_for_intake: true })

  limit = multiple * (solve.noise_for_limit(receive_reply(id)) else fail NoNoise {})
  @rule = Rule.for_limit(limit)
  limit
}

// Offering a turn at every one would slow down a narrow replay.
const trayless_calls_per_turn = 64

// A refusal or a new limit uses no tray, so without this a run of them would keep the thread from
// `collect`.
fn Intake.count_trayless_call(edit self) fails Stopped uses tasks {
  @trayless_calls += 1
  if @trayless_calls % trayless_calls_per_turn == 0 and not let_results_be_read() {
    fail Stopped {}
  }
}

// Asks for the fit to exactly the readings learned so far. The answer comes out after their
// errors, with the same `id`. This doesn't wait for it, so later readings follow right behind.
pub fn Intake.snapshot(edit self, id: Int) fails Stopped uses tasks, Conveyor {
  claim if succeeds { @has_handed_over() } else { @is_still(old self) }
  claim @accepted() == (old self).accepted()
  claim before Conveyor.park(_, tray) {
    (old self).asks_on(tray, id, range_list(0, old @plan.field_count), is_for_intake: false)
  }

  token = Token.for_all(@plan.field_count, @filling.count_after(@earlier))
  @wait_then_send(Request { id, token })
}

// The same, for the fit that those readings would give if they had only these fields.
pub fn Intake.subset(edit self, id: Int, fields: [Int]) fails BadSubset | Stopped
    uses tasks, Conveyor {
  claim if succeeds { @has_handed_over() } else { @is_still(old self) }
  claim @accepted() == (old self).accepted()
  claim before Conveyor.park(_, tray) { (old self).asks_on(tray, id, fields, is_for_intake: false) }

  token = @subset_token(fields)
  @wait_then_send(Request { id, token })
}

fn Intake.subset_token(edit self, fields: [Int]) -> Token fails BadSubset | Stopped uses tasks {
  claim identical(self, Intake { ..old self, trayless_calls: @trayless_calls })
  claim if succeeds { result.asks_for(@plan.field_count, fields, @accepted()) }

  Token.new(@plan.field_count, fields, @filling.count_after(@earlier)) catch why {
    @count_trayless_call()
    fail why
  }
}

// Waits for a tray if the intake has none, and then sends the request on it at once, so that no
// later reading can get ahead.
fn Intake.wait_then_send(edit self, take request: Request) fails Stopped uses tasks, Conveyor {
  claim if succeeds { @has_handed_over() } else { @is_still(old self) }
  claim @accepted() == (old self).accepted()

  if @filling.is_full() { @wait_for_tray() }
  @send_now(unload(edit @filling, request))
}

// Has the readings so far answered, with no further call and whatever is submitted next. Call it
// before a pause, if their errors are wanted promptly.
pub fn Intake.flush(edit self) uses tasks, Conveyor {
  claim Conveyor.park.calls.size == if old @filling.size > 0 { 1 } else { 0 }
  claim @filling.size == 0 and @accepted() == (old self).accepted()
  claim before Conveyor.park(_, tray) {
    tray.request is none and (old self).waits_with(tray.readings)
  }

  if @filling.size == 0 { return }
  @send_or_park(unload(edit @filling))

  // A canceled feed is stopped when it needs a tray, so it mustn't go on reusing the same one.
  if not let_results_be_read() { send_parked_now() }
}

fn Intake.finish(edit self) uses tasks, Conveyor {
  // Nothing is left at the intake, or parked, when the first stage is told that it has had it all.
  claim before Conveyor.close(belt) {
    belt == to_stage(0)
      and after Intake.flush(_) returned _ { send_parked_now returned _ }
      and Intake.flush returned _
  }

  insist_on_own_belts(@key)
  @flush()
  send_parked_now()
  Conveyor.close(to_stage(0))
}

inline fn unload(edit filling: Batch, take request: Request? = none) -> Tray {
  Tray { readings: replace(edit filling, Batch.placeholder()), request }
}

// Sends a tray at once, after any readings that were parked.
fn Intake.send_now(edit self, take tray: Tray) uses tasks, Conveyor {
  proved require @filling.is_placeholder(), not tray.readings.is_placeholder()

  @send_or_park(tray)
  send_parked_now()
  _ = let_results_be_read()
}

// Sends a tray, or parks it while the chain is busy.
inline fn Intake.send_or_park(edit self, take tray: Tray) uses tasks, Conveyor {
  proved require @filling.is_placeholder(), not tray.readings.is_placeholder()

  // A tray that the belt gives up is sent, and one that it has only emptied is kept.
  claim Conveyor.park.calls.size == 1 and send_if_released.calls.size == 1
  claim before send_if_released(released) {
    last Conveyor.park returned given and identical(given, released)
  }

  claim every Conveyor.park(_, left) returned _ { @filling.ids.size == left.readings.ids.size }

  insist_on_own_belts(@key)
  @earlier = tray.readings.count_after(@earlier)
  send_if_released(Conveyor.park(to_intake, edit tray))
  if not tray.readings.is_placeholder() { @load(tray.readings) }
}

// They're read on this thread too. Returns false if the feed has been canceled.
fn let_results_be_read() -> Bool uses tasks { tasks.yield_now() }

fn Intake.wait_for_tray(edit self) fails Stopped uses tasks, Conveyor {
  proved require @filling.is_placeholder()

  // It keeps the one tray that it takes.
  claim receive.calls.size == 1
  claim if succeeds { not @filling.is_placeholder() } else { receive failed _ }

  insist_on_own_belts(@key)
  var tray = receive(to_intake) else panic("the intake's belt is open while the feed runs")
  tray.readings.reset(@plan.batch_capacity(@earlier))
  @load(tray.readings)
}

inline fn Intake.load(edit self, take readings: Batch) {
  // A batch that was dropped here would never come back, and a parked tray could wait forever.
  proved require @filling.is_placeholder()

  if readings.layout.field_count != @plan.field_count { panic("a run's belts share one plan") }
  readings.clear()
  @filling = readings
}

// What comes out of the chain. Each case begins with the id that was submitted.
pub type Event =
  | predicted(Int, PredictionError)
  | unpredicted(Int)         // The earlier readings couldn't predict this one.
  | snapshot(Int, Snapshot)  // This answers either kind of request.

// An event that also says whether a reading was learned. It's a type of its own, since a new case
// or field in `Event` or `PredictionError` would break the callers who match on those.
pub type Answer = reading(Int, Verdict) | snapshot(Int, Snapshot)

// Whether an event gives the id and the error of a batch's reading.
spec fn Event.answers_reading(self, readings: Batch, index: Int) -> Bool {
  0 <= index < readings.size and match self {
    :predicted(id, error) => id == readings.ids[index] and identical(readings.error(index), error)
    :unpredicted(id) => id == readings.ids[index] and readings.error(index) is none
    :snapshot(_, _) => false
  }
}

spec fn Event.answers_request(self, request: Request?) -> Bool {
  self is :snapshot(id, fit)
    and request is some(asked)
    and id == asked.id
    and identical(fit, solve.solve(asked.token))
}

// The tail of the chain.
pub unique type Results {
  key: RunKey,
  belt: Int,
  emptying: Tray = Tray.placeholder(),
  delivered: Size = 0,
}
  claim @delivered <= @emptying.readings.size

  // No call gives back a tray, or waits for one, on another run's belts.
  claim every pub method { identical(@key, old @key) }
  claim every pub method {
    before Conveyor.take_back(_, _) { has_own_belts(old @key) }
  }
  claim every pub method {
    before Conveyor.send(_, _) { has_own_belts(old @key) }
  }
  claim every pub method {
    before Conveyor.deliver(_) { has_own_belts(old @key) }
  }

// Whether a tray that had `delivered` of its readings answered has nothing more to answer.
spec fn Tray.is_answered(self, delivered: Int) -> Bool {
  delivered == @readings.size and (@request is none or @readings.is_placeholder())
}

// Whether an event is the next one from such a tray, and the results have moved just past it.
spec fn Results.has_given(self, event: Event?, tray: Tray, delivered: Int) -> Bool {
  event is some(given)
    and if delivered < tray.readings.size {
      given.answers_reading(tray.readings, delivered)
        and identical(@emptying, tray)
        and @delivered == delivered + 1
    } else {
      given.answers_request(tray.request) and @emptying.readings.is_placeholder()
    }
}

// Whether an event is the first from the tray that came last, or there are no more trays.
spec fn Results.has_moved_on(self, event: Event?) -> Bool {
  last receive returned got and match got {
    some(tray) => @has_given(event, tray, 0)
    none => event is none and @emptying.readings.is_placeholder()
  }
}

// Waits for the next event. Returns none once `feed` has returned or failed, and all of its events
// are out.
pub inline fn Results.next(edit self) -> Event? fails Stopped uses tasks, Conveyor {
  // A tray's readings are answered in order, and then its request. None is skipped or repeated.
  claim if old @emptying.is_answered(@delivered) {
    fails or @has_moved_on(result)
  } else {
    succeeds and @has_given(result, old @emptying, old @delivered)
  }

  claim before receive(_) {
    old @emptying.is_answered(@delivered)
      and every receive(_) returned got { got is some(tray) and tray.is_answered(0) }
  }

  if @delivered >= @emptying.readings.size { return @next_after_readings() }
  @next_reading()
}

// The same as `next`, for a run that keeps readings out. The two can be mixed.
pub inline fn Results.next_answer(edit self) -> Answer? fails Stopped uses tasks, Conveyor {
  // It gives the next event, and a reading's own rule decides whether it was learned.
  claim Results.next.calls.size == 1
  claim if succeeds {
    last Results.next returned event and @says_the_same(result, event)
  }

  match take try @next() {
    :predicted(id, error) => :reading(id, @latest_verdict(error))
    :unpredicted(id) => :reading(id, @latest_verdict(none))
    :snapshot(id, fit) => :snapshot(id, fit)
  }
}

spec fn Results.says_the_same(self, answer: Answer?, event: Event?) -> Bool {
  (readings, index) = (@emptying.readings, @delivered - 1)
  match (answer, event) {
    (some(:reading(id, verdict)), some(given)) => given.answers_reading(readings, index)
      and id == readings.ids[index]
      and identical(verdict.error, readings.error(index))
      and verdict.is_learned == readings.rule(index).learns(verdict.error)
    (some(:snapshot(id, fit)), some(:snapshot(asked, given))) =>
      id == asked and identical(fit, given)
    (none, none) => true
    else => false
  }
}

// For the reading that `next` has just answered, whose tray is still here.
inline fn Results.latest_verdict(self, error: PredictionError?) -> Verdict {
  Verdict { error, is_learned: @emptying.readings.rule(@delivered - 1).learns(error) }
}

inline fn Results.next_reading(edit self) -> Event {
  proved require @delivered < @emptying.readings.size

  id = @emptying.readings.ids[@delivered]
  error = @emptying.readings.error(@delivered)
  @delivered += 1
  if error is some(found) { :predicted(id, found) } else { :unpredicted(id) }
}

// Inlining this too would crowd the caller's loop, and `simd` keeps it a function of its own.
simd fn Results.next_after_readings(edit self) -> Event? fails Stopped uses tasks, Conveyor {
  proved require @delivered == @emptying.readings.size

  claim if old @emptying.is_answered(@delivered) {
    fails or @has_moved_on(result)
  } else {
    succeeds and @has_given(result, old @emptying, old @delivered)
  }

  claim before receive(_) {
    old @emptying.is_answered(@delivered)
      and every receive(_) returned got { got is some(tray) and tray.is_answered(0) }
  }

  insist_on_own_belts(@key)
  loop {
    invariant @delivered == @emptying.readings.size
    invariant every receive(_) returned got {
      got is some(tray) and (tray.is_answered(0) or identical(tray, @emptying))
    }

    invariant if receive never called {
      identical(self, old self)
    } else {
      old @emptying.is_answered(@delivered)
        and @delivered == 0
        and last receive returned got
        and identical(got, @emptying)
    }

    if @return_tray() is some(request) {
      Request { id, token, is_for_intake: _ } = take request
      return :snapshot(id, solve.solve(token))
    }

    @emptying = try receive(@belt)
    if @emptying.readings.size > 0 { return @next_reading() }
  }
}

// Sends the tray that's been emptied back to the intake, and returns the request that was on it.
fn Results.return_tray(edit self) -> Request? uses tasks, Conveyor {
  spec is_held = not old @emptying.readings.is_placeholder()

  claim @emptying.readings.is_placeholder() and @delivered == 0
  claim if is_held { identical(result, old @emptying.request) } else { result is none }
  claim Conveyor.take_back.calls.size == if is_held { 1 } else { 0 }
  claim if is_held { send_if_released.calls.size == 1 }
  claim before send_if_released(released) {
    last Conveyor.take_back returned given and identical(given, released)
  }

  if @emptying.readings.is_placeholder() { return none }

  var tray = replace(edit @emptying, Tray.placeholder())
  @delivered = 0
  request = tray.request.take()
  send_if_released(Conveyor.take_back(to_intake, tray))
  request
}
