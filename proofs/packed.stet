// The terms and lemmas that show a packed number to read back.

part of packed

// The bytes that a draft has for these numbers.
spec fn drafted(numbers: [Number]) -> [u8] {
  if numbers.size == 0 { return [] }
  leb128.encoding(Int(leb128.zigzag(numbers[0]))) + drafted(numbers[1..])
}

proof fn one_more_drafted(numbers: [Number], next: Number) {
  claim drafted(numbers + [next]) == drafted(numbers) + leb128.encoding(Int(leb128.zigzag(next)))
  decreases numbers.size

  if numbers.size > 0 { one_more_drafted(numbers[1..], next) }
}

spec fn number_in(bytes: [u8], run: Run, index: Int) -> Int {
  run.lowest + number_at(bytes, run.first_bit + index * run.width, Int(run.width))
}

spec fn agree_before(a: [u8], b: [u8], end: Int) -> Bool {
  every bit in 0..end { bit_at(a, bit) == bit_at(b, bit) }
}

// Whether a word has just the bits of the byte that isn't full yet.
spec fn is_unfinished(word: u64, bytes: [u8], bit: Int) -> Bool {
  word >> (bit % 8) == 0 and word_matches(word, bytes, 8 * (bit / 8), 0, bit % 8)
}

proof fn numbers_stay(before: [u8], after: [u8], run: Run, count: Int, end: Int) {
  require agree_before(before, after, end), run.first_bit + count * run.width <= end
  claim every index in 0..count {
    number_in(after, run, index) == number_in(before, run, index)
  }
}

// Adding runs leaves the earlier ones as they were.
pub proof fn run_stays(before: Packed, after: Packed, run: Run, numbers: [Number]) {
  require after.extends(before), before.holds(run, numbers)
  claim after.holds(run, numbers)

  numbers_stay(before.bytes, after.bytes, run, numbers.size, 8 * (before.bytes.size - padding))
}

proof fn bits_are_joined(word: u64, value: u64, count: Int, width: Int) {
  require 0 <= count < 8, 0 <= width <= 55, word >> count == 0, value >> width == 0

  spec joined = word | (value <<% count)
  claim (joined >> count) & low_bits.low_mask(width) == value by bits
  claim joined >> (count + width) == 0 by bits
  claim every i in 0..8 {
    if i < count { has_bit(joined, i) == has_bit(word, i) }
  } by bits

  claim value << count == value <<% count
}

proof fn load_has_number(bytes: [u8], bit: Int, width: Int) {
  require 0 <= bit, bit / 8 + 8 <= bytes.size, 0 <= width <= 55
  claim number_at(bytes, bit, width)
    == (bytes.load_le64(bit / 8) >> (bit % 8)) & ((u64(1) <<% width) -% 1)

  low_bits.field_is_number(bytes.load_le64(bit / 8), bytes, 8 * (bit / 8), bit % 8, width)
}

// Whether the first `done` sums have got their shares, and the rest are as they were.
spec fn Packed.has_added(
  self,
  run: Run,
  subtotals: [F64],
  height: F64,
  before: [F64],
  sums: [F64],
  done: Int,
) -> Bool {
  0 <= done <= sums.size
    and sums.size == before.size
    and (every i in 0..done {
      identical(sums[i], before[i] + height * @total(run, subtotals, i))
    })
    and every i in done..sums.size { identical(sums[i], before[i]) }
}

pub proof fn room_shrinks(packed: Packed, run: Run, count: Int, more: Int) {
  require count <= more, packed.has_room(run, more)
  claim packed.has_room(run, count)
}

// A strip that has a run's bytes has its numbers.
proof fn strip_is_run(packed: Packed, run: Run, strip: Strip) {
  spec first = run.first_bit / 8

  require run.first_bit % 8 == 0, first + strip.bytes.size <= packed.bytes.size
  require strip.bytes == packed.bytes[first..first + strip.bytes.size]
  require strip.width == run.width, strip.lowest == run.lowest

  claim every index in 0..strip.size { strip.number(index) == packed.number(run, index) }

  prove every index in 0..strip.size { strip.number(index) == packed.number(run, index) } by {
    low_bits.slice_has_same_number(
      packed.bytes,
      first,
      first + strip.bytes.size,
      index * run.width,
      Int(run.width),
    )
  }
}
