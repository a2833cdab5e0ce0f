// One array of whole numbers, added in runs. Each run takes only the bits that its own spread
// needs, which suits corrections: the many fine ones are far smaller than the few coarse ones.

part proofs/packed

import leb128
import cpu/simd
import cpu/simd512
import cursor/low_bits { bit_at, number_at, word_matches }

// An F64 holds every whole number up to this exactly.
pub const max_magnitude = 1 << 53

pub type Number = Int where -max_magnitude <= it <= max_magnitude

// A number is read with one 8-byte load, so the array always ends with this many spare bytes.
const padding = 8

// How many bits each number of a run takes.
pub type Width = u32 where it <= 55

// Says where a run is. Each of its numbers is stored as its distance above the lowest.
pub type Run { first_bit: Size, width: Width, lowest: Number }

// A run that reads as zeros, however long it is.
pub fn Run.zeros() -> Run { Run { first_bit: 0, width: 0, lowest: 0 } }

// A run's width isn't known until its last number is. Until then they wait here, where most take
// one byte.
pub type Draft {
  pub readonly numbers: ProofOnly<List<Number>>,
  bytes: List<u8>,
  size: Size,
  lowest: Number,
  highest: Number,
}
  claim @size == @numbers.size and @bytes == drafted(@numbers)
  claim every number in @numbers { @lowest <= number <= @highest }

pub fn Draft.new() -> Draft {
  claim result.numbers == []

  Draft {
    numbers: proof_only([]),
    bytes: [],
    size: 0,
    lowest: max_magnitude,
    highest: -max_magnitude,
  }
}

pub fn Draft.push(edit self, number: Number) {
  claim @numbers == old @numbers + [number]

  proof one_more_drafted(@numbers, number)
  @numbers = proof_only(@numbers + [number])
  leb128.put_zigzag(edit @bytes, number)
  @size += 1
  (@lowest, @highest) = (min(@lowest, number), max(@highest, number))
}

pub type Packed { bytes: List<u8> } where bytes.size >= padding

pub fn Packed.new() -> Packed { Packed { bytes: List.filled(padding, u8(0)) } }

pub fn Packed.byte_size(self) -> Size { @bytes.size }

// Whether a run starts at a whole byte, with these numbers.
pub spec fn Packed.holds(self, run: Run, numbers: [Number]) -> Bool {
  run.first_bit % 8 == 0
    and @has_room(run, numbers.size)
    and every index, number in numbers { @number(run, index) == number }
}

pub spec fn Packed.has_room(self, run: Run, count: Int) -> Bool {
  run.first_bit + count * run.width <= 8 * (@bytes.size - padding)
}

pub spec fn Packed.number(self, run: Run, index: Int) -> Int {
  claim -max_magnitude <= result < 1 << 56

  proof pow2_is_shift(Int(run.width))

  number_in(@bytes, run, index)
}

pub spec fn Packed.extends(self, earlier: Packed) -> Bool {
  @bytes.size >= earlier.bytes.size
    and agree_before(earlier.bytes, @bytes, 8 * (earlier.bytes.size - padding))
}

// Adds a draft's numbers at the end of the array.
pub fn Packed.add_run(edit self, take draft: Draft) -> Run {
  require draft.size > 0
  claim @holds(result, (old draft).numbers) and @extends(old self)

  width = u32(u64(draft.highest - draft.lowest).bit_width())
  run = Run { first_bit: (@bytes.size - padding) * 8, width, lowest: draft.lowest }
  prove u64(draft.highest - draft.lowest) >> Int(width) == 0

  @bytes.grow_by((draft.size * run.width).ceil_div(8), 0)
  spec byte_size = @bytes.size
  var at = 0, bit: Int = run.first_bit, word: u64 = 0
  for index in 0..draft.size {
    invariant 0 <= at <= draft.bytes.size and draft.bytes[at..] == drafted(draft.numbers[index..])
    invariant bit == run.first_bit + index * run.width and @bytes.size == byte_size
    invariant is_unfinished(word, @bytes, bit) and agree_before(old @bytes, @bytes, run.first_bit)
    invariant every done in 0..index { number_in(@bytes, run, done) == draft.numbers[done] }

    spec before = @bytes
    proof leb128.reads_back(draft.bytes[at..], leb128.zigzag(draft.numbers[index]))
    zigzag = leb128.read(draft.bytes, edit at) else panic("the draft has that many numbers")
    number = leb128.from_zigzag(zigzag)
    prove number == draft.numbers[index]
    put_bits(edit @bytes, edit word, bit, u64(number - run.lowest), run.width)
    proof numbers_stay(before, @bytes, run, index, bit)
    bit += run.width
  }

  run
}

// A run by itself, on its way out of one array or into another.
pub data Strip { size: Size, width: Width, lowest: Number, bytes: [u8] }
  where bytes.size == (size * width + 7) / 8

// Whether each of a strip's numbers is a Number. One that came from an array always passes.
pub fn Strip.is_in_range(self) -> Bool {
  claim result == @has_only_numbers()
  claim never panics

  // Nearly every strip is too narrow to need reading, however long it is.
  proof pow2_is_shift(Int(@width))
  if @lowest + (1 << Int(@width)) - 1 <= max_magnitude { return true }
  var bits = low_bits.reader(@bytes)
  for index in 0..@size {
    invariant bits.position == index * @width
      and bits.remaining() == 8 * @bytes.size - bits.position

    above = bits.unsigned(@width) catch _ { panic("a strip has the bits for its numbers") }
    prove @lowest + above == @number(index)
    if @lowest + above > max_magnitude { return false }
  }

  true
}

// The strip of a run that has this many numbers.
internal fn Packed.strip(self, run: Run, size: Size) -> Strip {
  proved require run.first_bit % 8 == 0 and @has_room(run, size)
  claim result.size == size
    and every index in 0..size { result.number(index) == @number(run, index) }
  claim never panics

  first = run.first_bit / 8
  bytes = @bytes[first..first + (size * run.width + 7) / 8]
  strip = Strip { size, width: run.width, lowest: run.lowest, bytes }
  proof strip_is_run(self, run, strip)
  strip
}

// Adds a strip's numbers at the end of the array.
pub fn Packed.add_strip(edit self, strip: Strip) -> Run {
  claim if strip.has_only_numbers() { @holds(result, strip.numbers()) }
  claim @extends(old self)
  claim never panics

  first = @bytes.size - padding
  @bytes.grow_by(strip.bytes.size, 0)
  @bytes[first..first + strip.bytes.size].copy_from(strip.bytes)
  run = Run { first_bit: first * 8, width: strip.width, lowest: strip.lowest }
  proof strip_is_run(self, run, strip)
  run
}

pub spec fn Strip.number(self, index: Int) -> Int {
  @lowest + number_at(@bytes, index * @width, Int(@width))
}

pub spec fn Strip.has_only_numbers(self) -> Bool {
  every index in 0..@size { @number(index) <= max_magnitude }
}

pub spec fn Strip.numbers(self) -> List<Number> {
  claim result.size == @size
  claim if @has_only_numbers() {
    every index, number in result { number == @number(index) }
  }

  range_list(0, @size).map(index => Number.of(@number(index)) else 0)
}

// Writes a value from this bit on. The word has the bits of the byte that isn't full yet.
inline fn put_bits(edit bytes: [u8], edit word: u64, bit: Int, value: u64, width: Int) {
  proved require 0 <= bit and 0 <= width <= 55 and value >> width == 0
  proved require is_unfinished(word, bytes, bit)
  claim bytes.size == old bytes.size and agree_before(old bytes, bytes, bit)
  claim number_at(bytes, bit, width) == value and is_unfinished(word, bytes, bit + width)

  proof bits_are_joined(word, value, bit % 8, width)
  word |= value << (bit & 7)
  bytes.store_le64(bit >> 3, word)
  proof low_bits.stored_word_matches(word, bytes, bit / 8)
  proof low_bits.field_is_number(word, bytes, 8 * (bit / 8), bit % 8, width)

  spec whole = (bit % 8 + width) / 8 * 8
  prove ((bit & 7) + width) & ~7 == whole
  prove (word >> whole) >> ((bit % 8 + width) - whole) == 0
  word >>= ((bit & 7) + width) & ~7
}

// Returns one number of a run. The index has to be less than that run's size.
pub inline fn Packed.get(self, run: Run, index: u32) -> Int {
  claim result == @number(run, Int(index))

  bit = run.first_bit + Int(index) * run.width
  word = @bytes.load_le64(bit >> 3) >> (bit & 7)
  proof load_has_number(@bytes, bit, Int(run.width))
  run.lowest + Int(word & ((u64(1) << Int(run.width)) - 1))
}

// The part of a run that follows its first `count` numbers.
pub inline fn Run.after(self, count: u32) -> Run {
  claim every packed: Packed {
    every index: Size {
      packed.number(result, index) == packed.number(self, count + index)
    }
  }

  Run { ..self, first_bit: @first_bit + Int(count) * @width }
}

// No number in the run is further from 0 than this.
pub fn Run.bound(self) -> Int { @lowest.abs() + (1 << Int(@width)) - 1 }

// How many numbers vector code works on at once.
pub const lanes = 8

pub type Row = [F64; lanes]

// Returns the numbers at several indexes at once, for a `simd fn`.
pub inline fn Packed.get_row(self, run: Run, indexes: [u32; lanes]) -> Row {
  claim every k in 0..lanes { identical(result[k], F64(@number(run, indexes[k]))) }

  mask = (u64(1) << Int(run.width)) - 1
  var bits = [u64(0); lanes], words = [u64(0); lanes], row = [0.0; lanes]
  for k in 0..lanes {
    bits[k] = u64(run.first_bit) + u64(indexes[k]) * u64(run.width)
  }

  for k in 0..lanes { words[k] = @bytes.load_le64(Int(bits[k] >> 3)) }
  for k in 0..lanes {
    invariant every done in 0..k { identical(row[done], F64(@number(run, indexes[done]))) }

    proof load_has_number(@bytes, Int(bits[k]), Int(run.width))
    row[k] = F64(run.lowest + Int((words[k] >> Int(bits[k] & 7)) & mask))
  }

  row
}

// Adds a share to each sum, which is the height times the run's next number and its subtotal. If
// the numbers have no subtotals, that list is empty.
pub inline fn Packed.add_shares(self, run: Run, subtotals: [F64], height: F64, edit sums: [F64]) {
  claim sums.size == old sums.size
  claim every i in 0..sums.size {
    identical(sums[i], (old sums)[i] + height * @total(run, subtotals, i))
  }

  done = if sums.size < lanes { 0 } else { @add_rows(run, subtotals, height, edit sums) }
  for i in done..sums.size {
    number = F64(@get(run, u32(i)))
    sums[i] += height * if subtotals.is_empty() { number } else { number + subtotals[i] }
  }
}

pub spec fn Packed.total(self, run: Run, subtotals: [F64], index: Int) -> F64 {
  number = F64(@number(run, index))
  if 0 <= index < subtotals.size { number + subtotals[index] } else { number }
}

// Does that for the whole rows, and returns how many sums they have.
simd fn Packed.add_rows(self, run: Run, subtotals: [F64], height: F64, edit sums: [F64]) -> Size {
  claim @has_added(run, subtotals, height, old sums, sums, result)

  simd512.enable()
  simd.enable_gathers()
  var at = 0
  while at + lanes <= sums.size {
    var row = @get_row(run.after(u32(at)), [0, 1, 2, 3, 4, 5, 6, 7])
    prove every k in 0..lanes { identical(row[k], F64(@number(run, at + k))) }
    if not subtotals.is_empty() {
      for k in 0..lanes { row[k] += subtotals[at + k] }
    }

    prove every k in 0..lanes { identical(row[k], @total(run, subtotals, at + k)) }
    for k in 0..lanes { row[k] = sums[at + k] + height * row[k] }
    for k in 0..lanes { sums[at + k] = row[k] }
    at += lanes
  }

  at
}
