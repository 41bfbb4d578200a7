// The channels between the threads. A fixed number of trays circle through them:
//
//     intake -> stage 0 -> stage 1 -> ... -> results -> back to the intake, empty
//
// Each belt keeps its trays in order and has room for all of them. So sending never waits, and
// the intake is held back only by running out of empty ones.

part of conveyor

// The chain was canceled, ran out of time or lost a stage before its work was done.
pub data Stopped {}

Stopped is Shown {
  fn text(self) -> Text { "the conveyor was stopped before its work was done" }
}

// What one thread hands to the next: some readings, and perhaps a request that came right after
// them. Only this module can make one or look inside it.
pub type Tray { readings: Batch, request: Request? = none }

fn Tray.placeholder() -> Tray { Tray { readings: Batch.placeholder() } }

type Request { id: Int, token: Token }

internal type Belt = to_stage(Size) | to_results | to_intake

pub locked port Conveyor = Belts

pub port type Belts {
  plan: Plan,
  forward: List<queue.Queue<Tray>>,  // One into each stage, and one out of the last.
  back: queue.Queue<Tray>,
  has_begun: Bool = false,
  assigned: Set<Size> = Set(),
  finished: Size = 0,
}

// Makes the provider of `Conveyor` for one run.
pub fn new(plan: Plan) -> Belts uses tasks {
  Belts {
    plan,
    forward: List.filled_by(plan.stage_count() + 1, _ => queue.Queue<Tray>.new(plan.tray_count())),
    back: queue.Queue<Tray>.new(plan.tray_count()),
  }
}

internal fn Belts.get_plan(self) -> Plan { @plan }

// Returns true only the first time.
internal fn Belts.begin(edit self) -> Bool { not replace(edit @has_begun, true) }

// Returns true only the first time for each stage.
internal fn Belts.assign(edit self, stage: Size) -> Bool { @assigned.add(stage) }

internal fn Belts.count_finished_stage(edit self) { @finished += 1 }

internal fn Belts.has_finished(self) -> Bool { @finished == @plan.stage_count() }

internal fn Belts.step(
  edit self,
  belt: Belt,
  take request: queue.Request<Tray>,
) -> queue.Response<Tray> uses tasks {
  match belt {
    :to_stage(stage) => @forward[stage].handle(request)
    :to_results => @forward[@plan.stage_count()].handle(request)
    :to_intake => @back.handle(request)
  }
}

fn Belt.send(self, take tray: Tray) uses tasks, Conveyor {
  if not queue.try_put<Tray>((take request) => Conveyor.step(self, request), tray) {
    panic("an open belt has room for every tray")
  }
}

// Waits for the next tray. Returns none once the belt is closed and empty.
fn Belt.receive(self) -> Tray? fails Stopped uses tasks, Conveyor {
  match take queue.pop<Tray>((take request) => Conveyor.step(self, request)) {
    :ok(tray) => tray
    :done => none
    :not_yet => fail Stopped {}
  }
}

// Says that everything has been sent. A thread that's stopped early mustn't call this.
fn Belt.close(self) uses tasks, Conveyor {
  queue.close<Tray>((take request) => Conveyor.step(self, request))
}
