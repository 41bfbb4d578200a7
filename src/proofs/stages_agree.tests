import ../../tests/support/awkward

// The claim on `compare` would be true of a version that always panicked, or answered nothing.
test "the comparison that's proved does run, and answers everything" (seed: u32) {
  readings = awkward.readings(seed, 10, 40).map(one => one.fields + [one.measured])
  loads = List.filled_by(4, i => Load { tray: i % 2, room: 12, count: 10, fields: [9, 0, i + 1] })
  found = compare(Plan { field_count: 10, max_stages: 3 }, readings, loads)
  expect found.chain.errors.size == 40
  expect found.chain.snapshots.map(one => one.readings) == [10, 20, 30, 40]
  expect found.chain == found.fit
}
