// The channels between the threads. A fixed number of trays circle through them:
//
//     intake -> stage 0 -> stage 1 -> ... -> results -> back to the intake, empty
//
// Each belt keeps its trays in order and has room for all of them. So sending never waits, and
// the intake is held back only by running out of empty ones.

part of conveyor

// The chain was canceled, ran out of time or lost a stage before its work was done.
pub data Stopped {}

Stopped is Shown {
  fn text(self) -> Text { "the conveyor was stopped before its work was done" }
}

// What one thread hands to the next: some readings, and perhaps a request that came right after
// them. Only this module can make one or look inside it.
pub type Tray { readings: Batch, request: Request? = none }

fn Tray.placeholder() -> Tray { Tray { readings: Batch.placeholder() } }

// Whether two trays have readings with the same ids and rules, and the same request. A request's
// count may differ, since a screen only counts the readings that it learned.
spec fn Tray.is_for_same(self, other: Tray) -> Bool {
  @readings.size == other.readings.size
    and @readings.ids == other.readings.ids
    and identical(@readings.rules, other.readings.rules)
    and match (@request, other.request) {
      (some(a), some(b)) => a.id == b.id
        and a.is_for_intake == b.is_for_intake
        and a.token.asks_for(b.token.field_count, b.token.fields, a.token.readings)
      (none, none) => true
      else => false
    }
}

// What the results are to get of a tray.
spec fn Tray.for_results(self) -> Tray {
  if @request is some(request) and request.is_for_intake {
    Tray { readings: @readings }
  } else {
    self
  }
}

// Whether this tray has all that was on `first`, and then all that was on `second`. A request comes
// after its tray's readings, so `first` can't have had one.
spec fn Tray.joins(self, first: Tray, second: Tray) -> Bool {
  @readings.size == first.readings.size + second.readings.size
    and @readings.has_at(0, first.readings)
    and @readings.has_at(first.readings.size, second.readings)
    and first.request is none
    and identical(@request, second.request)
}

// A stage's rows, on their way to the last thread. Only this module can look inside it.
pub type Rows { stage: Stage }

// One that the intake makes for itself is turned back by the last thread, and gets no result.
type Request { id: Int, token: Token, is_for_intake: Bool = false }

// Each belt has a lock of its own, so that a handoff only disturbs the two threads that make it.
pub locked port Conveyor = Belt

pub type Belts = List<Belt>

// The first argument of each operation picks a belt. The one back to the intake comes first, and
// also keeps track of the run as a whole.
const to_intake = 0

fn to_stage(stage: Size) -> Int { stage + 1 }

fn to_results(plan: Plan) -> Int { plan.stage_count() + 1 }

pub port type Belt {
  trays: Deque<Tray> = Deque(),
  is_awaited: Bool = false,  // Waking is costly, so it's only done for a receiver that's waiting.
  is_closed: Bool = false,
  arrival: tasks.Notify,
  parked: Tray? = none,  // Only the belt to the intake ever has one. See `park`.
  is_reserved: Bool = false,
  run_key: RunKey? = none,
  finished_stages: Size = 0,
  holds_failure: Bool = false,  // Whether the feed has failed, before anything else went wrong.
  given_up: List<Rows> = [],    // In the order of their stages, until the last thread takes them.
  reply: Request? = none,       // The latest that was turned back, until the intake takes it.
  plan: Plan,
}
  // A parked tray leaves when another comes back, so one has to be on its way. Of those that are
  // elsewhere, the intake can have only one.
  claim @parked is none or @elsewhere() >= 2

// For the belt to the intake, how many of the run's trays are neither on it nor parked.
spec fn Belt.elsewhere(self) -> Int {
  @plan.tray_count() - @trays.size - if @parked is none { 0 } else { 1 }
}

// Makes the provider of `Conveyor` for one run.
pub fn new(plan: Plan) -> Belts uses tasks {
  // Every tray starts out on the belt to the intake.
  claim result.size == to_results(plan) + 1 and result[to_intake].elsewhere() == 0
  claim every i, belt in result {
    belt.plan == plan and belt.parked is none and (i == to_intake or belt.trays.size == 0)
  }

  var belts = List.filled_by(to_results(plan) + 1, _ => Belt { arrival: tasks.Notify.new(), plan })
  for made in 0..plan.tray_count() {
    invariant belts[to_intake].trays.size == made

    belts[to_intake].trays.push_back(Tray { readings: Batch.new(plan.field_count) })
  }

  belts
}

internal fn Belt.get_plan(self, _belt: Int) -> Plan { @plan }

// Makes the caller the belt's one receiver. Returns false if it already has one.
internal fn Belt.reserve(edit self, _belt: Int) -> Bool { not replace(edit @is_reserved, true) }

// Tells one run from every other, even one whose belts were copied from the same ones. Nothing
// waits on it.
type RunKey = tasks.Notify

internal fn Belt.begin_run(edit self, _belt: Int, key: RunKey) { @run_key = key }

internal fn Belt.is_for_run(self, _belt: Int, key: RunKey) -> Bool { @run_key == key }

// A call at either end reaches the belts of the nearest `with` around it, which needn't be its own.
// So an end calls this before it touches a belt.
fn insist_on_own_belts(key: RunKey) uses Conveyor {
  if not Conveyor.is_for_run(to_intake, key) {
    panic("an `Intake` or `Results` was used under another conveyor's `with`, so move the call out")
  }
}

// Whether the call that's under way has found that the belts are those of a run.
spec fn has_own_belts(key: RunKey) -> Bool {
  any Conveyor.is_for_run(belt, asked) returned is_own {
    belt == to_intake and identical(asked, key) and is_own
  }
}

internal fn Belt.count_finished_stage(edit self, _belt: Int) { @finished_stages += 1 }

internal fn Belt.has_finished(self, _belt: Int) -> Bool { @finished_stages == @plan.stage_count() }

internal fn Belt.hold_failure(edit self, _belt: Int) { @holds_failure = true }

internal fn Belt.is_holding_failure(self, _belt: Int) -> Bool { @holds_failure }

internal fn Belt.give_up(edit self, _belt: Int, take rows: Rows) { @given_up.push(rows) }

internal fn Belt.take_given_up(edit self, _belt: Int) -> List<Rows> { replace(edit @given_up, []) }

internal fn Belt.send(edit self, _belt: Int, take tray: Tray) uses tasks {
  claim identical(@trays.items(), old @trays.items() + [old tray])

  if @parked is not none { panic("a tray goes back to the intake by `take_back`") }
  @trays.push_back(tray)
  @wake_receiver()
}

// Says that everything has been sent. A thread that's stopped early mustn't call this.
internal fn Belt.close(edit self, _belt: Int) uses tasks {
  @is_closed = true
  @wake_receiver()
}

fn Belt.wake_receiver(edit self) uses tasks {
  if replace(edit @is_awaited, false) { @arrival.wake_all() }
}

// Whether the chain has about a tray for each stage, when that many are on the belt to the intake.
fn is_busy(plan: Plan, spare_trays: Size) -> Bool {
  // Of the others, one may be parked and one at the intake.
  surely_out = plan.tray_count() - spare_trays - 2
  surely_out >= max(1, plan.stage_count() - 1)
}

// A flushed tray would only queue behind the others while the chain is busy. So until that ends
// it's parked on the belt to the intake, and later ones are emptied into it. The intake never gets
// it back, since `feed` could then pause with flushed readings that nobody else can send.
//
// Leaves `tray` empty, or a placeholder. Returns a tray that has to be sent now.
internal fn Belt.park(edit self, _belt: Int, edit tray: Tray) -> Tray? {
  // What's returned and then what's parked are what was parked and then what was on `tray`.
  claim match (old @parked, result, @parked) {
    (none, some(sent), none) => identical(sent, old tray)
    (none, none, some(kept)) => identical(kept, old tray)
    (some(first), some(sent), some(kept)) => identical((sent, kept), (first, old tray))
    (some(first), none, some(kept)) => kept.joins(first, old tray)
    else => false
  }

  claim tray.readings.size == 0 and tray.request is none

  // No tray is lost or made. The intake keeps its own just when that's been emptied into another.
  claim identical(@trays, old @trays)
  claim if old @parked is not none and result is none {
    tray.readings.is_like(old tray.readings)
  } else {
    tray.readings.is_placeholder()
  }

  if edit @parked is some(parked) {
    if parked.request is not none or not parked.readings.has_room_for(tray.readings) {
      return replace(edit parked, replace(edit tray, Tray.placeholder()))
    }

    parked.readings.append(tray.readings)
    parked.request = tray.request.take()
    tray.readings.clear()
    return none
  }

  whole = replace(edit tray, Tray.placeholder())
  if not is_busy(@plan, @trays.size) { return whole }
  @parked = whole
  none
}

internal fn Belt.unpark(edit self, _belt: Int) -> Tray? {
  claim identical(result, old @parked) and @parked is none and identical(@trays, old @trays)

  @parked.take()
}

// Puts an emptied tray on the belt to the intake. Returns the parked one, if that has to go now.
internal fn Belt.take_back(edit self, _belt: Int, take tray: Tray) -> Tray? uses tasks {
  claim identical(@trays.items(), old @trays.items() + [old tray])
  claim if result is none {
    identical(@parked, old @parked)
  } else {
    identical(result, old @parked) and @parked is none
  }

  released = if is_busy(@plan, @trays.size + 1) { none } else { @parked.take() }
  @trays.push_back(tray)
  @wake_receiver()
  released
}

// Both ends call this as soon as the belt gives them a tray to send, with no wait in between, so no
// later tray can get ahead.
fn send_down(take released: Tray?) uses tasks, Conveyor {
  claim Conveyor.send.calls.size == if old released is none { 0 } else { 1 }
  claim before Conveyor.send(belt, tray) { belt == to_stage(0) and identical(old released, tray) }

  if take released is some(tray) { Conveyor.send(to_stage(0), tray) }
}

fn send_parked() uses tasks, Conveyor {
  claim send_down.calls.size == 1
  claim before send_down(released) {
    last Conveyor.unpark returned given and identical(given, released)
  }

  send_down(Conveyor.unpark(to_intake))
}

internal type Delivery = tray(Tray) | closed | wait(tasks.Notify)

internal fn Belt.deliver(edit self, _belt: Int) -> Delivery {
  // Trays leave in the order that they were sent, and a belt isn't closed until they all have.
  claim if result is :tray(tray) {
    identical([tray] + @trays.items(), old @trays.items())
  } else {
    old @trays.size == 0 and @trays.size == 0 and (result is :closed) == @is_closed
  }

  claim identical(@parked, old @parked)

  if @trays.pop_front() is some(tray) { return :tray(tray) }
  if @is_closed { return :closed }
  @is_awaited = true
  :wait(@arrival)
}

// Waits for the next tray. Returns none once the belt is closed and empty.
fn receive(belt: Int) -> Tray? fails Stopped uses tasks, Conveyor {
  // It passes on the one tray that the belt gave it.
  claim before Conveyor.deliver(asked) {
    asked == belt and every Conveyor.deliver(_) returned earlier { earlier is :wait(_) }
  }

  claim if succeeds {
    last Conveyor.deliver returned delivery
      and if delivery is :tray(tray) {
        identical(result, tray)
      } else {
        delivery is :closed and result is none
      }
  } else {
    every Conveyor.deliver(_) returned delivery { delivery is :wait(_) }
  }

  if not tasks.may_wait() { fail Stopped {} }
  loop {
    match take Conveyor.deliver(belt) {
      :tray(tray) => return tray
      :closed => return none
      :wait(arrival) => if arrival.wait() is not :woke { fail Stopped {} }
    }
  }
}

internal fn Belt.reply(edit self, _belt: Int, id: Int, take token: Token) uses tasks {
  claim identical(@reply, Request { id, token: old token })

  @reply = Request { id, token }
  @wake_receiver()
}

internal type Reply = token(Token) | wait(tasks.Notify)

internal fn Belt.deliver_reply(edit self, _belt: Int, id: Int) -> Reply {
  claim if old @reply is some(reply) and reply.id == id {
    result is :token(token) and identical(token, reply.token)
  } else {
    result is :wait(_)
  }

  // One with another id is left over from a wait that was cut short.
  if @reply.take() is some(reply) and reply.id == id { return :token(reply.token) }
  @is_awaited = true
  :wait(@arrival)
}

// Waits for the token of a request that the intake made for itself.
fn receive_reply(id: Int) -> Token fails Stopped uses tasks, Conveyor {
  claim before Conveyor.deliver_reply(belt, asked) { belt == to_intake and asked == id }
  claim if succeeds {
    last Conveyor.deliver_reply returned :token(token) and identical(result, token)
  }

  loop {
    match take Conveyor.deliver_reply(to_intake, id) {
      :token(token) => return token
      :wait(arrival) => if arrival.wait() is not :woke { fail Stopped {} }
    }
  }
}

// A feed that has failed waits here, until the belt back to it is closed or the run is cut short.
fn wait_for_release() uses tasks, Conveyor {
  while (receive(to_intake) catch Stopped(_) { none }) is not none {}
}

// Lets the feed's failure end the run. Returns false if the feed hasn't failed.
fn release_failure() -> Bool uses tasks, Conveyor {
  if not Conveyor.is_holding_failure(to_intake) { return false }
  Conveyor.close(to_intake)
  true
}
