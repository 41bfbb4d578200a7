import ../../tests/support/awkward

// The claim on `compare` would be true of a version that always panicked, or answered nothing.
test "the comparison that's proved does run, and keeps some readings out" (seed: u32) {
  readings = awkward.readings(seed, 10, 45).map(one => one.fields + [one.measured])
  kinds: List<Rule> = [:always, :always, :within(0.5), :judge_only]
  rules = List.filled_by(45, t => if t < 5 { Rule.always } else { kinds[t % 4] })
  loads = List.filled_by(4, i => Load { tray: 0, room: 12, count: 10, fields: [9, 0, i + 1] })
  found = compare(Plan { field_count: 10, max_stages: 3 }, readings, rules, 5, loads)
  learned = found.screen.verdicts.count(verdict => verdict.is_learned)
  expect found.screen.verdicts.size == 40 and 20 <= learned <= 30
  expect found.screen.snapshots.size == 4 and found.screen.snapshots[3].readings == 5 + learned
  expect found.screen == found.fit
}
