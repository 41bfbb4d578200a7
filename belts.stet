// The channels between the threads. A fixed number of trays circle through them:
//
//     intake -> stage 0 -> stage 1 -> ... -> results -> back to the intake, empty
//
// Each belt keeps its trays in order and has room for all of them. So sending never waits, and
// the intake is held back only by running out of empty ones.

part of conveyor

// The chain was canceled, ran out of time or lost a stage before its work was done.
pub data Stopped {}

Stopped is Shown {
  fn text(self) -> Text { "the conveyor was stopped before its work was done" }
}

// What one thread hands to the next: some readings, and perhaps a request that came right after
// them. Only this module can make one or look inside it.
pub type Tray { readings: Batch, request: Request? = none }

fn Tray.placeholder() -> Tray { Tray { readings: Batch.placeholder() } }

type Request { id: Int, token: Token }

// Each belt has a lock of its own, so that a handoff only disturbs the two threads that make it.
pub locked port Conveyor = Belt

pub type Belts = List<Belt>

// The first argument of each operation picks a belt. The one back to the intake comes first, and
// also keeps track of the run as a whole.
const to_intake = 0

fn to_stage(stage: Size) -> Int { stage + 1 }

fn to_results(plan: Plan) -> Int { plan.stage_count() + 1 }

pub port type Belt {
  trays: Deque<Tray> = Deque(),
  is_awaited: Bool = false,  // Waking is costly, so it's only done for a receiver that's waiting.
  is_closed: Bool = false,
  arrival: tasks.Notify,
  parked: Tray? = none,  // Only the belt to the intake ever has one. See `park`.
  is_reserved: Bool = false,
  finished_stages: Size = 0,
  plan: Plan,
}

// Makes the provider of `Conveyor` for one run.
pub fn new(plan: Plan) -> Belts uses tasks {
  List.filled_by(to_results(plan) + 1, _ => Belt { arrival: tasks.Notify.new(), plan })
}

internal fn Belt.get_plan(self, _belt: Int) -> Plan { @plan }

// Makes the caller the belt's one receiver. Returns false if it already has one.
internal fn Belt.reserve(edit self, _belt: Int) -> Bool { not replace(edit @is_reserved, true) }

internal fn Belt.count_finished_stage(edit self, _belt: Int) { @finished_stages += 1 }

internal fn Belt.has_finished(self, _belt: Int) -> Bool { @finished_stages == @plan.stage_count() }

internal fn Belt.send(edit self, _belt: Int, take tray: Tray) uses tasks {
  @trays.push_back(tray)
  @wake_receiver()
}

// Says that everything has been sent. A thread that's stopped early mustn't call this.
internal fn Belt.close(edit self, _belt: Int) uses tasks {
  @is_closed = true
  @wake_receiver()
}

fn Belt.wake_receiver(edit self) uses tasks {
  if replace(edit @is_awaited, false) { @arrival.wake_all() }
}

// Whether the chain has about a tray for each stage. A parked tray is sent when another comes back,
// so this mustn't be true unless one is sure to.
internal fn Belt.is_busy(self, _belt: Int) -> Bool {
  // Of those that aren't on the belt to the intake, one may be parked and one at the intake.
  surely_out = @plan.tray_count() - @trays.size - 2
  surely_out >= max(1, @plan.stage_count() - 1)
}

// A flushed tray would only queue behind the others while the chain is busy. So until that ends
// it's parked on the belt to the intake, and later ones are emptied into it. The intake never gets
// it back, since `feed` could then pause with flushed readings that nobody else can send.
//
// Leaves `tray` empty, or a placeholder. Returns a tray that has to be sent now.
internal fn Belt.park(edit self, belt: Int, edit tray: Tray) -> Tray? {
  if edit @parked is some(parked) {
    if not parked.readings.has_room_for(tray.readings) {
      return replace(edit parked, replace(edit tray, Tray.placeholder()))
    }

    parked.readings.append(tray.readings)
    parked.request = tray.request.take()
    tray.readings.clear()
    return none
  }

  whole = replace(edit tray, Tray.placeholder())
  if not @is_busy(belt) { return whole }
  @parked = whole
  none
}

internal fn Belt.unpark(edit self, _belt: Int) -> Tray? { @parked.take() }

// Both ends call this, and nothing here waits, so no later tray can get ahead.
fn send_parked() uses tasks, Conveyor {
  tray = Conveyor.unpark(to_intake) else return
  Conveyor.send(to_stage(0), tray)
}

internal type Delivery = tray(Tray) | closed | wait(tasks.Notify)

internal fn Belt.deliver(edit self, _belt: Int) -> Delivery {
  if @trays.pop_front() is some(tray) { return :tray(tray) }
  if @is_closed { return :closed }
  @is_awaited = true
  :wait(@arrival)
}

// Waits for the next tray. Returns none once the belt is closed and empty.
fn receive(belt: Int) -> Tray? fails Stopped uses tasks, Conveyor {
  if not tasks.may_wait() { fail Stopped {} }
  loop {
    match take Conveyor.deliver(belt) {
      :tray(tray) => return tray
      :closed => return none
      :wait(arrival) => if arrival.wait() is not :woke { fail Stopped {} }
    }
  }
}
