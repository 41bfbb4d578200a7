// A batch stops carrying a field's submitted values once it hears that the field's row has started.
// This proves that no stage ever misses them, so that `work`'s check can't fail. It makes the real
// calls, in any order that threads could, and in many that they couldn't.

import ./agreement { are_stages_of, new_stages }
import ./batch { Batch }
import ./plan { Plan }
import ./stage { Stage }

// Each case begins with the number of a batch.
pub type Move =
  | reset(Size, Size)
  | add(Size, List<F64>, F64)
  | append(Size, Size)
  | clear(Size)
  | fold(Size, Size)

// Returns whether each stage could fold in every batch that it was given.
pub fn can_always_fold(plan: Plan, moves: [Move]) -> Bool {
  claim result

  var stages = new_stages(plan)
  var batches = List.filled(plan.tray_count(), Batch.new(plan.field_count))
  for move in moves {
    invariant are_stages_of(stages, plan)
    invariant every batch in batches {
      batch.layout.field_count == plan.field_count and is_covered(batch, stages, plan)
    }

    match move {
      :reset(tray, room) => batches[tray].reset(room)
      :add(tray, fields, measured) => _ = batches[tray].add(0, fields, measured)
      :append(tray, later) => batches[tray].append(copy batches[later])
      :clear(tray) => batches[tray].clear()
      :fold(tray, index) => {
        if not stages[index].can_fold(batches[tray]) { return false }
        prove every j in 0..=stages.size {
          every i in 0..j { plan.row_bounds()[i] < plan.row_bounds()[j] }
        }

        stages[index].fold(edit batches[tray])
      }
    }
  }

  true
}

// Whether a batch still watches the field of every row that hasn't started.
spec fn is_covered(batch: Batch, stages: [Stage], plan: Plan) -> Bool {
  are_stages_of(stages, plan) and every i, stage in stages {
    every row in plan.row_bounds()[i]..plan.row_bounds()[i + 1] {
      stage.has_started(row) or batch.keeps_watching(row)
    }
  }
}
