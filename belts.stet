// The channels between the threads. A fixed number of trays circle through them:
//
//     intake -> stage 0 -> stage 1 -> ... -> results -> back to the intake, empty
//
// Each belt keeps its trays in order and has room for all of them. So sending never waits, and
// the intake is held back only by running out of empty ones.

part of conveyor

// The chain was canceled, ran out of time or lost a stage before its work was done.
pub data Stopped {}

Stopped is Shown {
  fn text(self) -> Text { "the conveyor was stopped before its work was done" }
}

// Each belt has a lock of its own, so that a handoff only disturbs the two threads that make it.
pub locked port Conveyor = Belt

pub type Belts = List<Belt>

// The first argument of each operation picks a belt.
const to_intake = 0

fn to_stage(stage: Size) -> Int { stage + 1 }

fn to_results(plan: Plan) -> Int { plan.stage_count() + 1 }

// What one lock protects. A caller provides just the one port, so the run's state has to be on a
// belt too. It's on the one to the intake, since parking has to count that one's trays.
pub port type Belt { queue: Queue, plan: Plan, run_state: RunState? = none }
  // A parked tray leaves when another comes back, so one has to be on its way. Of those that are
  // elsewhere, the intake can have only one.
  claim @parked() is none or @elsewhere() >= 2

// Trays on their way to one receiver.
type Queue {
  trays: Deque<Tray> = Deque(),
  is_reserved: Bool = false,
  is_awaited: Bool = false,  // Waking is costly, so it's only done for a receiver that's waiting.
  is_closed: Bool = false,
  arrival: tasks.Notify,
}

fn Queue.push(edit self, take tray: Tray) uses tasks {
  @trays.push_back(tray)
  @wake_receiver()
}

// Returns what the receiver has to wait on.
fn Queue.await_arrival(edit self) -> tasks.Notify {
  @is_awaited = true
  @arrival
}

fn Queue.wake_receiver(edit self) uses tasks {
  if replace(edit @is_awaited, false) { @arrival.wake_all() }
}

// Makes the provider of `Conveyor` for one run.
pub fn new(plan: Plan) -> Belts uses tasks {
  // Every tray starts out on the belt to the intake.
  claim result.size == to_results(plan) + 1 and result[to_intake].elsewhere() == 0
  claim every i, belt in result {
    belt.plan == plan and belt.parked() is none and (i == to_intake or belt.queue.trays.size == 0)
  }

  claim every i, belt in result { (belt.run_state is not none) == (i == to_intake) }

  var spare = Queue { arrival: tasks.Notify.new() }
  for made in 0..plan.tray_count() {
    invariant spare.trays.size == made

    spare.trays.push_back(Tray { readings: Batch.new(plan.field_count) })
  }

  var belts = List.filled_by(to_results(plan), _ => Belt {
    queue: Queue { arrival: tasks.Notify.new() },
    plan,
  })

  belts.insert(to_intake, Belt { queue: spare, plan, run_state: RunState {} })
  belts
}

internal fn Belt.get_plan(self, _belt: Int) -> Plan { @plan }

// Makes the caller the belt's one receiver. Returns false if it already has one.
internal fn Belt.reserve(edit self, _belt: Int) -> Bool {
  not replace(edit @queue.is_reserved, true)
}

internal fn Belt.send(edit self, _belt: Int, take tray: Tray) uses tasks {
  claim identical(@queue.trays.items(), old @queue.trays.items() + [old tray])

  if @run_state is some(state) and state.parked is not none {
    panic("a tray goes back to the intake by `take_back`")
  }

  @queue.push(tray)
}

// Says that everything has been sent. A thread that's stopped early mustn't call this.
internal fn Belt.close(edit self, _belt: Int) uses tasks {
  @queue.is_closed = true
  @queue.wake_receiver()
}

internal type Delivery = tray(Tray) | closed | wait(tasks.Notify)

internal fn Belt.deliver(edit self, _belt: Int) -> Delivery {
  // Trays leave in the order that they were sent, and a belt isn't closed until they all have.
  claim if result is :tray(tray) {
    identical([tray] + @queue.trays.items(), old @queue.trays.items())
  } else {
    old @queue.trays.size == 0
      and @queue.trays.size == 0
      and (result is :closed) == @queue.is_closed
  }

  claim identical(@run_state, old @run_state)

  if @queue.trays.pop_front() is some(tray) { return :tray(tray) }
  if @queue.is_closed { return :closed }
  :wait(@queue.await_arrival())
}

// Waits for the next tray. Returns none once the belt is closed and empty.
fn receive(belt: Int) -> Tray? fails Stopped uses tasks, Conveyor {
  // It passes on the one tray that the belt gave it.
  claim before Conveyor.deliver(asked) {
    asked == belt and every Conveyor.deliver(_) returned earlier { earlier is :wait(_) }
  }

  claim if succeeds {
    last Conveyor.deliver returned delivery
      and if delivery is :tray(tray) {
        identical(result, tray)
      } else {
        delivery is :closed and result is none
      }
  } else {
    every Conveyor.deliver(_) returned delivery { delivery is :wait(_) }
  }

  if not tasks.may_wait() { fail Stopped {} }
  loop {
    match take Conveyor.deliver(belt) {
      :tray(tray) => return tray
      :closed => return none
      :wait(arrival) => if arrival.wait() is not :woke { fail Stopped {} }
    }
  }
}
