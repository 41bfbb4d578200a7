test "stages with longer rows get fewer of them" {
  // These cost 2,310, 2,394 and 2,346, which is as even as whole rows allow.
  expect Plan { field_count: 100, max_stages: 3 }.row_bounds() == [0, 21, 49, 100]
}

test "one stage owns every row" {
  expect Plan { field_count: 7, max_stages: 1 }.row_bounds() == [0, 7]
}

test "there are never more stages than rows" {
  expect Plan { field_count: 3, max_stages: 255 }.row_bounds() == [0, 1, 2, 3]
}

test "batches start small, and wide readings get shorter ones" {
  narrow = Plan { field_count: 8, max_stages: 3 }
  expect narrow.batch_capacity(0) == 16
  expect narrow.batch_capacity(10_000) == 2048
  expect Plan { ..narrow, field_count: 200 }.batch_capacity(10_000) == 128
  expect Plan { ..narrow, field_count: 5000 }.batch_capacity(1_000_000) == 64
  expect Plan { ..narrow, batch_size: 5 }.batch_capacity(each(0, 10_000)) == 5
}
