// What travels between the threads.

part of conveyor

// What one thread hands to the next: some readings, and perhaps a request that came right after
// them. Only this module can make one or look inside it.
pub type Tray { readings: Batch, request: Request? = none }

fn Tray.placeholder() -> Tray { Tray { readings: Batch.placeholder() } }

// Whether two trays have readings with the same ids and rules, and the same request. A request's
// count may differ, since a screen only counts the readings that it learned.
spec fn Tray.is_for_same(self, other: Tray) -> Bool {
  @readings.size == other.readings.size
    and @readings.ids == other.readings.ids
    and identical(@readings.rules, other.readings.rules)
    and match (@request, other.request) {
      (some(a), some(b)) => a.id == b.id
        and a.is_for_intake == b.is_for_intake
        and a.token.asks_for(b.token.field_count, b.token.fields, a.token.readings)
      (none, none) => true
      else => false
    }
}

// What the results are to get of a tray.
spec fn Tray.for_results(self) -> Tray {
  if @request is some(request) and request.is_for_intake {
    Tray { readings: @readings }
  } else {
    self
  }
}

// Whether this tray has all that was on `first`, and then all that was on `second`. A request comes
// after its tray's readings, so `first` can't have had one.
spec fn Tray.joins(self, first: Tray, second: Tray) -> Bool {
  @readings.size == first.readings.size + second.readings.size
    and @readings.has_at(0, first.readings)
    and @readings.has_at(first.readings.size, second.readings)
    and first.request is none
    and identical(@request, second.request)
}

// A stage's rows, on their way to the last thread. Only this module can look inside it.
pub type Rows { stage: Stage }

// One that the intake makes for itself is turned back by the last thread, and gets no result.
type Request { id: Int, token: Token, is_for_intake: Bool = false }
