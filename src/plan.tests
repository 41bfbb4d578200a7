test "stages with longer rows get fewer of them" {
  // These cost 2,310, 2,394 and 2,346, which is as even as whole rows allow.
  expect Plan { field_count: 100, max_stages: 3 }.row_bounds() == [0, 21, 49, 100]
}

test "one stage owns every row" {
  expect Plan { field_count: 7, max_stages: 1 }.row_bounds() == [0, 7]
}

test "there are never more stages than rows" {
  expect Plan { field_count: 3, max_stages: 255 }.row_bounds() == [0, 1, 2, 3]
}
