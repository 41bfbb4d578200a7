// A flushed tray would only queue behind the others while the chain is busy. So until that ends
// it's parked in the run's state, and later ones are emptied into it. The intake never gets it
// back, since `feed` could then pause with flushed readings that nobody else can send.

part of conveyor

spec fn Belt.parked(self) -> Tray? { @run_state?.parked }

// For the belt to the intake, how many of the run's trays are neither on it nor parked.
spec fn Belt.elsewhere(self) -> Int {
  @plan.tray_count() - @queue.trays.size - if @parked() is none { 0 } else { 1 }
}

// Whether the chain has about a tray for each stage, when that many are on the belt to the intake.
fn is_busy(plan: Plan, spare_trays: Size) -> Bool {
  // Of the others, one may be parked and one at the intake.
  surely_out = plan.tray_count() - spare_trays - 2
  surely_out >= max(1, plan.stage_count() - 1)
}

// Leaves `tray` empty, or a placeholder. Returns a tray that has to be sent now.
internal fn Belt.park(edit self, _belt: Int, edit tray: Tray) -> Tray? {
  // What's returned and then what's parked are what was parked and then what was on `tray`.
  claim match ((old self).parked(), result, @parked()) {
    (none, some(sent), none) => identical(sent, old tray)
    (none, none, some(kept)) => identical(kept, old tray)
    (some(first), some(sent), some(kept)) => identical((sent, kept), (first, old tray))
    (some(first), none, some(kept)) => kept.joins(first, old tray)
    else => false
  }

  claim tray.readings.size == 0 and tray.request is none

  // No tray is lost or made. The intake keeps its own just when that's been emptied into another.
  claim identical(@queue, old @queue)
  claim if (old self).parked() is not none and result is none {
    tray.readings.is_like(old tray.readings)
  } else {
    tray.readings.is_placeholder()
  }

  if edit @state().parked is some(parked) {
    if parked.request is not none or not parked.readings.has_room_for(tray.readings) {
      return replace(edit parked, replace(edit tray, Tray.placeholder()))
    }

    parked.readings.append(tray.readings)
    parked.request = tray.request.take()
    tray.readings.clear()
    return none
  }

  whole = replace(edit tray, Tray.placeholder())
  if not is_busy(@plan, @queue.trays.size) { return whole }
  @state().parked = whole
  none
}

internal fn Belt.unpark(edit self, _belt: Int) -> Tray? {
  claim identical(result, (old self).parked()) and @parked() is none
  claim identical(@queue, old @queue)

  @state().parked.take()
}

// Puts an emptied tray on the belt to the intake. Returns the parked one, if that has to go now.
internal fn Belt.take_back(edit self, _belt: Int, take tray: Tray) -> Tray? uses tasks {
  claim identical(@queue.trays.items(), old @queue.trays.items() + [old tray])
  claim if result is none {
    identical(@parked(), (old self).parked())
  } else {
    identical(result, (old self).parked()) and @parked() is none
  }

  released = if is_busy(@plan, @queue.trays.size + 1) { none } else { @state().parked.take() }
  @queue.push(tray)
  released
}

// Both ends call this as soon as the belt gives them a tray to send, with no wait in between, so no
// later tray can get ahead.
fn send_if_released(take released: Tray?) uses tasks, Conveyor {
  claim Conveyor.send.calls.size == if old released is none { 0 } else { 1 }
  claim before Conveyor.send(belt, tray) { belt == to_stage(0) and identical(old released, tray) }

  if take released is some(tray) { Conveyor.send(to_stage(0), tray) }
}

// Sends any tray that's parked, even if the chain is busy.
fn send_parked_now() uses tasks, Conveyor {
  claim send_if_released.calls.size == 1
  claim before send_if_released(released) {
    last Conveyor.unpark returned given and identical(given, released)
  }

  send_if_released(Conveyor.unpark(to_intake))
}
