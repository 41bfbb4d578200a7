// What the threads of a run share, apart from their queues. Only the belt to the intake has it, so
// each operation here is called with `to_intake`.

part of conveyor

type RunState {
  key: RunKey? = none,
  finished_stages: Size = 0,
  holds_failure: Bool = false,  // Whether the feed has failed, before anything else went wrong.
  given_up: List<Rows> = [],    // In the order of their stages, until the last thread takes them.
  reply: Reply? = none,         // The latest, until the intake takes it.
  parked: Tray? = none,         // See parking.stet.
}

fn Belt.state(self) -> edit RunState {
  @run_state else panic("only the belt to the intake has the run's state")
}

// Tells one run from every other, even one whose belts were copied from the same ones. Nothing
// waits on it.
type RunKey = tasks.Notify

internal fn Belt.begin_run(edit self, _belt: Int, key: RunKey) { @state().key = key }

internal fn Belt.is_for_run(self, _belt: Int, key: RunKey) -> Bool { @state().key == key }

// A call at either end reaches the belts of the nearest `with` around it, which needn't be its own.
// So an end calls this before it touches a belt.
fn insist_on_own_belts(key: RunKey) uses Conveyor {
  if not Conveyor.is_for_run(to_intake, key) {
    panic("an `Intake` or `Results` was used under another conveyor's `with`, so move the call out")
  }
}

// Whether the call that's under way has found that the belts are those of a run.
spec fn has_own_belts(key: RunKey) -> Bool {
  any Conveyor.is_for_run(belt, asked) returned is_own {
    belt == to_intake and identical(asked, key) and is_own
  }
}

internal fn Belt.count_finished_stage(edit self, _belt: Int) { @state().finished_stages += 1 }

internal fn Belt.has_finished(self, _belt: Int) -> Bool {
  @state().finished_stages == @plan.stage_count()
}

internal fn Belt.give_up(edit self, _belt: Int, take rows: Rows) { @state().given_up.push(rows) }

internal fn Belt.take_given_up(edit self, _belt: Int) -> List<Rows> {
  replace(edit @state().given_up, [])
}

internal fn Belt.hold_failure(edit self, _belt: Int) { @state().holds_failure = true }

internal fn Belt.is_holding_failure(self, _belt: Int) -> Bool { @state().holds_failure }

// A feed that has failed waits here, until the belt back to it is closed or the run is cut short.
fn wait_for_release() uses tasks, Conveyor {
  while (receive(to_intake) catch Stopped(_) { none }) is not none {}
}

// Lets the feed's failure end the run. Returns false if the feed hasn't failed.
fn release_failure() -> Bool uses tasks, Conveyor {
  if not Conveyor.is_holding_failure(to_intake) { return false }
  Conveyor.close(to_intake)
  true
}

// The answer to a request that the intake made for itself, whose token has seen every row.
type Reply { id: Int, token: Token }

internal fn Belt.send_reply(edit self, _belt: Int, take reply: Reply) uses tasks {
  claim identical(@run_state?.reply, old reply)

  @state().reply = reply
  @queue.wake_receiver()
}

internal type ReplyDelivery = reply(Reply) | wait(tasks.Notify)

internal fn Belt.deliver_reply(edit self, _belt: Int, id: Int) -> ReplyDelivery {
  claim if old @run_state?.reply is some(reply) and reply.id == id {
    result is :reply(given) and identical(given, reply)
  } else {
    result is :wait(_)
  }

  // One with another id is left over from a wait that was cut short.
  if @state().reply.take() is some(reply) and reply.id == id { return :reply(reply) }
  :wait(@queue.await_arrival())
}

// Waits for the token of a request that the intake made for itself.
fn receive_reply(id: Int) -> Token fails Stopped uses tasks, Conveyor {
  claim before Conveyor.deliver_reply(belt, asked) { belt == to_intake and asked == id }
  claim if succeeds {
    last Conveyor.deliver_reply returned :reply(reply) and identical(result, reply.token)
  }

  loop {
    match take Conveyor.deliver_reply(to_intake, id) {
      :reply(reply) => return reply.token
      :wait(arrival) => if arrival.wait() is not :woke { fail Stopped {} }
    }
  }
}
