// What a thread does with the trays between two belts. It folds them into its own rows, until one
// has a reading that might be kept out. From then on the last thread has all the rows and screens
// the trays, and the others only pass them on.

part of conveyor

data Link { inward: Int, onward: Int, is_last: Bool }

type Role = folding(Stage) | screening(Screen) | passing

// Works on each tray and passes it on, until the inward belt closes.
fn Link.carry_trays(self, take stage: Stage) fails Stopped uses tasks, Conveyor {
  // Its role changes just once, at the first reading that might be kept out.
  claim Screen.new.calls.size <= 1
  claim before Role.fold(role, _) { @calls_for(role) }

  // Each tray is folded once, as it came, and the rows are then shown to its request.
  claim before Role.fold(_, readings) {
    last receive returned some(got) and identical(readings, got.readings)
  }

  claim before Role.show(_, token) {
    Role.fold.calls.size == receive.calls.size
      and last receive returned some(got)
      and got.request is some(request)
      and identical(token, request.token)
  }

  claim before Conveyor.send(_, tray) {
    Role.fold.calls.size == receive.calls.size
      and (last Role.fold(_, folded) returned _ and identical(tray.readings, folded))
      and if tray.request is some(request) {
        last Role.show(_, shown) returned _ and identical(request.token, shown)
      }
  }

  claim before Conveyor.send_reply(_, reply) {
    @is_last
      and (last Role.show(_, shown) returned _ and identical(reply.token, shown))
      and last receive returned some(got)
      and got.request is some(asked)
      and reply.id == asked.id
  }

  // What it passes on is the tray that came last, or what the results are to get of that.
  claim before Conveyor.send(belt, sent) {
    belt == @onward
      and Conveyor.send.calls.size + 1 == receive.calls.size
      and last receive returned some(got)
      and sent.is_for_same(if @is_last { got.for_results() } else { got })
  }

  var role = Role.folding(stage)
  loop {
    invariant Conveyor.send.calls.size == receive.calls.size == Role.fold.calls.size
    invariant Screen.new.calls.size == if role is :screening(_) { 1 } else { 0 }
    invariant @calls_for(role)  // So a thread that has given up its rows never folds again.

    var tray = receive(@inward) else return
    if tray.readings.has_rules() { role = @screening_role(role) }

    if not role.can_fold(tray.readings) { panic("a run's belts share one plan") }
    role.fold(edit tray.readings)
    if edit tray.request is some(request) {
      // A token that had overtaken a reading, or fallen behind one, would mix rows from two fits.
      if not role.is_ready_for(request.token) {
        panic("a request keeps its place among the readings")
      }

      role.show(edit request.token)
      if @is_last { turn_back(edit tray.request) }
    }

    Conveyor.send(@onward, tray)
  }
}

// Whether that's the role for this link, after the trays that it has received so far.
spec fn Link.calls_for(self, role: Role) -> Bool {
  if (every receive(_) returned got { got is some(tray) and not tray.readings.has_rules() }) {
    role is :folding(_)
  } else if @is_last {
    role is :screening(_)
  } else {
    role is :passing
  }
}

// Returns the role that a thread has once trays have to be screened. Each thread gives up its rows
// before it passes on the first of those, so when that reaches the last thread, they're all there.
fn Link.screening_role(self, take role: Role) -> Role uses Conveyor {
  claim if old role is :folding(_) {
    if @is_last { result is :screening(_) } else { result is :passing }
  } else {
    identical(result, old role)
  }

  if role is not :folding(_) { return role }
  if take role is :folding(stage) { Conveyor.give_up(to_intake, Rows { stage }) }
  if not @is_last { return :passing }

  rows = Stage.joined(Conveyor.take_given_up(to_intake).map(given => given.stage))
  if not rows.has_all_rows() { panic("every stage gives up its rows") }
  :screening(Screen.new(rows))
}

// Takes a request off its tray if it's the intake's own, once it has seen every row. If it went on
// to the results, `feed` would have to wait for `collect`, which may be waiting for the limit.
fn turn_back(edit request: Request?) uses tasks, Conveyor {
  claim if old request is some(own) and own.is_for_intake {
    request is none and Conveyor.send_reply.calls.size == 1
  } else {
    identical(request, old request) and Conveyor.send_reply never called
  }

  claim before Conveyor.send_reply(belt, reply) {
    belt == to_intake
      and old request is some(own)
      and identical((reply.id, reply.token), (own.id, own.token))
  }

  if request is not some(Request { is_for_intake: true, .. }) { return }
  if request.take() is some(own) {
    Conveyor.send_reply(to_intake, Reply { id: own.id, token: own.token })
  }
}

// The rest only pass each call on to the stage or the screen, if the thread has one.

fn Role.can_fold(self, readings: Batch) -> Bool {
  match self {
    :folding(stage) => stage.can_fold(readings)
    :screening(screen) => screen.can_fold(readings)
    :passing => true
  }
}

fn Role.fold(edit self, edit readings: Batch) {
  proved require @can_fold(readings)

  claim before Screen.fold(_, given) { identical(given, old readings) }
  claim before Stage.fold(_, given) { old self is :screening(_) or identical(given, old readings) }
  claim match old self {
    :folding(_) => self is :folding(_)
      and Stage.fold.calls.size == 1
      and (last Stage.fold(_, folded) returned _ and identical(readings, folded))
    :screening(_) => self is :screening(_)
      and Screen.fold.calls.size == 1
      and (last Screen.fold(_, folded) returned _ and identical(readings, folded))
    :passing => self is :passing and identical(readings, old readings)
  }

  match edit self {
    :folding(stage) => stage.fold(edit readings)
    :screening(screen) => screen.fold(edit readings)
    :passing => {}
  }
}

fn Role.is_ready_for(self, request: Token) -> Bool {
  match self {
    :folding(stage) => stage.is_ready_for(request)
    :screening(screen) => screen.is_ready_for(request)
    :passing => true
  }
}

fn Role.show(self, edit request: Token) {
  proved require @is_ready_for(request)

  claim before Screen.show(_, given) { identical(given, old request) }
  claim before Stage.show(_, given) { self is :screening(_) or identical(given, old request) }
  claim match self {
    :folding(_) => request.readings == old request.readings
      and (last Stage.show(_, shown) returned _ and identical(request, shown))
    :screening(_) => last Screen.show(_, shown) returned _ and identical(request, shown)
    :passing => identical(request, old request)
  }

  match self {
    :folding(stage) => stage.show(edit request)
    :screening(screen) => screen.show(edit request)
    :passing => {}
  }
}
