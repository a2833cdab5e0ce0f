type Numbers = List<Number> where it.size > 0

fn Packed.add(edit self, numbers: [Number]) -> Run {
  var draft = Draft.new()
  for number in numbers { draft.push(number) }
  @add_run(draft)
}

fn Packed.reads_back(self, run: Run, numbers: [Number]) -> Bool {
  for index, number in numbers {
    if @get(run, u32(index)) != number { return false }
  }

  true
}

test "every number reads back, whatever is added after it" (runs: List<Numbers>) {
  var packed = Packed.new()
  added = runs.map(numbers => packed.add(numbers))
  for at, numbers in runs { expect packed.reads_back(added[at], numbers) }
}

test "numbers of every width read back at every place in a byte" {
  width = each(0..=55)
  spread = min((1 << width) - 1, 2 * max_magnitude)
  numbers: Numbers = List.filled_by(17, i => -max_magnitude + if i % 3 == 0 { 0 } else { spread })

  var packed = Packed.new()
  first = packed.add(numbers)
  second = packed.add(numbers)
  expect first.width == width
  expect packed.reads_back(first, numbers) and packed.reads_back(second, numbers)
}

test "a run takes only the bits that its spread needs" {
  var packed = Packed.new()
  _ = packed.add(List.filled(1000, 123_456_789))
  expect packed.byte_size() == padding
  _ = packed.add(List.filled_by(1000, i => i % 8 - 4))
  expect packed.byte_size() == padding + 375
}

test "a run reads the same a row at a time" (numbers: Numbers, repeats: u8) {
  var packed = Packed.new()
  longer = numbers.repeat(1 + repeats % 20)
  run = packed.add(longer)
  var sums = List.filled(longer.size, 0.0)
  packed.add_shares(run, [], -2.0, edit sums)
  expect sums == longer.map(number => -2.0 * F64(number))
  packed.add_shares(run, longer.map(number => F64(number)), 4.0, edit sums)
  expect sums == longer.map(number => -2.0 * F64(number) + 8.0 * F64(number))
  expect longer.all(number => number.abs() <= run.bound())
}

test "a strip takes a run to another array" (before: Numbers, numbers: Numbers, other: Numbers) {
  var from = Packed.new(), to = Packed.new()
  _ = from.add(before)
  run = from.add(numbers)
  first = to.add(other)
  strip = from.strip(run, numbers.size)
  moved = to.add_strip(strip)
  expect strip.is_in_range()
  expect to.reads_back(first, other) and to.reads_back(moved, numbers)
}

test "a strip is out of range if any one of its numbers is" {
  var bytes = List.filled(4, u8(0b1010_1010))
  expect Strip { size: 16, width: 2, lowest: max_magnitude - 2, bytes }.is_in_range()
  index = each(0..16)
  bytes[index / 4] |= u8(1) << (index % 4 * 2)
  expect not Strip { size: 16, width: 2, lowest: max_magnitude - 2, bytes }.is_in_range()
}
