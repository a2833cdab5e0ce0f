type Numbers = List<Number> where it.size > 0

fn holds(packed: Packed, runs: [Numbers]) -> Bool {
  for at, numbers in runs {
    for index, number in numbers {
      if packed.get(packed.runs[at], u32(index)) != number { return false }
    }
  }

  true
}

test "every number reads back, whatever is added after it" (runs: List<Numbers>) {
  var packed = Packed.new()
  for numbers in runs { packed.add_run(numbers) }
  expect holds(packed, runs)
}

test "numbers of every width read back at every place in a byte" {
  width = each(0..=55)
  spread = min((1 << width) - 1, 2 * max_magnitude)
  numbers: Numbers = List.filled_by(17, i => -max_magnitude + if i % 3 == 0 { 0 } else { spread })

  var packed = Packed.new()
  packed.add_run(numbers)
  packed.add_run(numbers)
  expect packed.runs[0].width == width
  expect holds(packed, [numbers, numbers])
}

test "a run takes only the bits that its spread needs" {
  var packed = Packed.new()
  packed.add_run(List.filled(1000, 123_456_789))
  expect packed.byte_size() == padding
  packed.add_run(List.filled_by(1000, i => i % 8 - 4))
  expect packed.byte_size() == padding + 375
}
