// What a thread does with the trays between two belts. It folds them into its own rows, until one
// has a reading that might be kept out. From then on the last thread has all the rows and screens
// the trays, and the others only pass them on.

part of conveyor

data Link { inward: Int, onward: Int, is_last: Bool }

// Returns the first tray that has to be screened, as it came, or none if the belt closes first.
fn Link.fold_trays(self, edit stage: Stage) -> Tray? fails Stopped uses tasks, Conveyor {
  // Each tray that it passes on is folded once into the rows, which are then shown to its request.
  claim before Stage.fold(_, readings) {
    last receive returned some(got)
      and identical(readings, got.readings)
      and not readings.has_rules()
  }

  claim before Stage.show(_, token) {
    Stage.fold.calls.size == receive.calls.size
      and last receive returned some(got)
      and got.request is some(request)
      and identical(token, request.token)
  }

  claim before Conveyor.send(_, tray) {
    Stage.fold.calls.size == receive.calls.size
      and (last Stage.fold(_, folded) returned _ and identical(tray.readings, folded))
      and if tray.request is some(request) {
        (last Stage.show(_, shown) returned _ and identical(request.token, shown))
          and last receive returned some(got)
          and got.request is some(asked)
          and request.token.readings == asked.token.readings
      }
  }

  claim before Conveyor.send_reply(_, reply) {
    @is_last
      and (last Stage.show(_, shown) returned _ and identical(reply.token, shown))
      and last receive returned some(got)
      and got.request is some(asked)
      and reply.id == asked.id
  }

  loop {
    invariant Conveyor.send.calls.size == receive.calls.size == Stage.fold.calls.size

    var tray = try receive(@inward)
    if tray.readings.has_rules() { return tray }
    if not stage.can_fold(tray.readings) { panic("a run's belts share one plan") }
    stage.fold(edit tray.readings)
    if edit tray.request is some(request) {
      // A token that had overtaken a reading, or fallen behind one, would mix rows from two fits.
      if not stage.is_ready_for(request.token) {
        panic("a request keeps its place among the readings")
      }

      stage.show(edit request.token)
      if @is_last { turn_back(edit tray.request) }
    }

    Conveyor.send(@onward, tray)
  }
}

// Passes on a tray, and all that follow it.
fn Link.pass_trays(self, take first: Tray) fails Stopped uses tasks, Conveyor {
  claim before Conveyor.send(_, sent) { is_latest(sent, old first) }

  var tray = first
  loop {
    invariant Conveyor.send.calls.size == receive.calls.size and is_latest(tray, old first)

    Conveyor.send(@onward, tray)
    tray = receive(@inward) else return
  }
}

// Whether a tray is the one that was last received, in a call that began with `first`.
spec fn is_latest(tray: Tray, first: Tray) -> Bool {
  if receive never called {
    identical(tray, first)
  } else {
    last receive returned some(got) and identical(tray, got)
  }
}

// Screens a tray, and all that follow it.
fn Link.screen_trays(self, take first: Tray, take rows: Stage) fails Stopped uses tasks, Conveyor {
  // Each is folded once into the one screen, which is then shown to its request.
  claim Screen.new.calls.size <= 1
  claim before Screen.fold(_, readings) {
    if receive never called {
      identical(readings, old first.readings)
    } else {
      last receive returned some(got) and identical(readings, got.readings)
    }
  }

  claim before Screen.show(_, _) { Screen.fold.calls.size == receive.calls.size + 1 }
  claim before Conveyor.send(_, sent) {
    Screen.fold.calls.size == receive.calls.size + 1
      and (last Screen.fold(_, folded) returned _ and identical(sent.readings, folded))
      and if sent.request is some(request) {
        last Screen.show(_, shown) returned _ and identical(request.token, shown)
      }
  }

  claim before Conveyor.send_reply(_, reply) {
    last Screen.show(_, shown) returned _ and identical(reply.token, shown)
  }

  // What it passes on is what the results are to get of the tray that came last.
  claim before Conveyor.send(belt, sent) {
    belt == @onward
      and Conveyor.send.calls.size == receive.calls.size
      and if receive never called {
        sent.is_for_same((old first).for_results())
      } else {
        last receive returned some(got) and sent.is_for_same(got.for_results())
      }
  }

  if not rows.has_all_rows() { panic("every stage gives up its rows") }

  var screen = Screen.new(rows), tray = first
  loop {
    invariant Conveyor.send.calls.size == receive.calls.size == Screen.fold.calls.size
    invariant is_latest(tray, old first)

    if not screen.can_fold(tray.readings) { panic("a run's belts share one plan") }
    screen.fold(edit tray.readings)
    if edit tray.request is some(request) {
      if not screen.is_ready_for(request.token) {
        panic("a request keeps its place among the readings")
      }

      screen.show(edit request.token)
      turn_back(edit tray.request)
    }

    Conveyor.send(@onward, tray)
    tray = receive(@inward) else return
  }
}

// Takes a request off its tray if it's the intake's own, once it has seen every row. If it went on
// to the results, `feed` would have to wait for `collect`, which may be waiting for the limit.
fn turn_back(edit request: Request?) uses tasks, Conveyor {
  claim if old request is some(own) and own.is_for_intake {
    request is none and Conveyor.send_reply.calls.size == 1
  } else {
    identical(request, old request) and Conveyor.send_reply never called
  }

  claim before Conveyor.send_reply(belt, reply) {
    belt == to_intake
      and old request is some(own)
      and identical((reply.id, reply.token), (own.id, own.token))
  }

  if request is not some(Request { is_for_intake: true, .. }) { return }
  if request.take() is some(own) {
    Conveyor.send_reply(to_intake, Reply { id: own.id, token: own.token })
  }
}
