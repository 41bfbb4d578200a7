// The claim on `can_always_fold` would be true of a version that always panicked.
test "the moves that are proved do run" {
  trip: List<Move> = [:reset(0, 4), :add(0, [1.0, 0.0], 2.0), :fold(0, 0), :fold(0, 1)]
  merged: List<Move> = [:reset(1, 4), :append(1, 0), :clear(0), :fold(1, 0), :fold(1, 1)]
  expect can_always_fold(Plan { field_count: 2, max_stages: 2 }, trip + trip + merged)
}
