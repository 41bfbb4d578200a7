const unusable = [F64.nan(), F64.infinity(), -1.0000001e100]

fn empty(field_count: Size) -> Batch {
  var readings = Batch.new(field_count)
  readings.reset(2)
  readings
}

test "an unusable number is noticed in every place, at every width" {
  field_count = each(1, 7, 8, 9, 15, 16, 17, 26)
  var readings = empty(field_count), numbers = List.filled(field_count + 1, -1e100)
  for place in 0..numbers.size {
    for bad in unusable {
      numbers[place] = bad
      why: Refusal = if bad.is_nan() { :missing_field } else { :too_large }
      expect readings.add(0, numbers[..field_count], numbers[field_count]) == why
    }

    numbers[place] = 1e100
  }

  expect readings.add(0, numbers[1..field_count], 1.0) == :missing_field
  expect readings.add(0, numbers, 1.0) == :extra_field
  expect readings.add(0, numbers[..field_count], numbers[field_count]) is none
  expect readings.size == 1
}
