const unusable = [F64.nan(), F64.infinity(), -1.0000001e100]

fn empty(field_count: Size) -> Batch {
  var readings = Batch.new(field_count)
  readings.reset(2)
  readings
}

test "an unusable number is noticed in every place, at every width" {
  field_count = each(1, 7, 8, 9, 15, 16, 17, 26)
  var readings = empty(field_count), numbers = List.filled(field_count + 1, -1e100)
  for place in 0..numbers.size {
    for bad in unusable {
      numbers[place] = bad
      why: Refusal = if bad.is_nan() { :missing_field } else { :too_large }
      expect readings.add(0, numbers[..field_count], numbers[field_count]) == why
    }

    numbers[place] = 1e100
  }

  expect readings.add(0, numbers[1..field_count], 1.0) == :missing_field
  expect readings.add(0, numbers, 1.0) == :extra_field
  expect readings.add(0, numbers[..field_count], numbers[field_count]) is none
  expect readings.size == 1
}

test "a reading keeps its rule when its batch is emptied into another, and a cleared one has none" {
  var first = Batch.new(1), second = empty(1)
  first.reset(5)
  for _ in 0..2 {
    expect first.add(0, [1.0], 1.0) is none and second.add(0, [1.0], 1.0) is none
  }

  second.restrict_last(:judge_only)
  first.append(second)
  expect first.add(0, [1.0], 1.0) is none
  expect List.filled_by(5, t => first.rule(t) is :judge_only) == [false, false, false, true, false]

  first.clear()
  expect not first.has_rules()
}
