// One array of whole numbers, added in runs. Each run takes only the bits that its own spread
// needs, which suits corrections: the many fine ones are far smaller than the few coarse ones.

import leb128
import cpu/simd
import cpu/simd512

// An F64 holds every whole number up to this exactly.
pub const max_magnitude = 1 << 53

pub type Number = Int where -max_magnitude <= it <= max_magnitude

// A number is read with one 8-byte load, so the array always ends with this many spare bytes.
const padding = 8

// Says where a run is. Each of its numbers is stored as its distance above the lowest.
pub type Run { first_bit: Size, width: u32 where it <= 55, lowest: Number }

// A run that reads as zeros, however long it is.
pub fn Run.zeros() -> Run { Run { first_bit: 0, width: 0, lowest: 0 } }

// A run's width isn't known until its last number is. Until then they wait here, where most take
// one byte.
pub type Draft { bytes: List<u8>, pub readonly size: Size, lowest: Number, highest: Number }

pub fn Draft.new() -> Draft {
  Draft { bytes: [], size: 0, lowest: max_magnitude, highest: -max_magnitude }
}

pub fn Draft.push(edit self, number: Number) {
  leb128.put_zigzag(edit @bytes, number)
  @size += 1
  (@lowest, @highest) = (min(@lowest, number), max(@highest, number))
}

pub type Packed { bytes: List<u8> } where bytes.size >= padding

pub fn Packed.new() -> Packed { Packed { bytes: List.filled(padding, u8(0)) } }

pub fn Packed.byte_size(self) -> Size { @bytes.size }

// Adds a draft's numbers at the end of the array.
pub fn Packed.add_run(edit self, take draft: Draft) -> Run {
  require draft.size > 0

  width = u32(u64(draft.highest - draft.lowest).bit_width())
  run = Run { first_bit: (@bytes.size - padding) * 8, width, lowest: draft.lowest }

  @bytes.grow_by((draft.size * run.width).ceil_div(8), 0)
  var at = 0, bit: Int = run.first_bit, word: u64 = 0
  for _ in 0..draft.size {
    zigzag = leb128.read(draft.bytes, edit at) else panic("the draft has that many numbers")
    word |= u64(leb128.from_zigzag(zigzag) - run.lowest) << (bit & 7)
    @bytes.store_le64(bit >> 3, word)

    // Keep the bits of the byte that isn't full yet.
    word >>= ((bit & 7) + run.width) & ~7
    bit += run.width
  }

  run
}

// Returns one number of a run. The index has to be less than that run's size.
pub inline fn Packed.get(self, run: Run, index: u32) -> Int {
  bit = run.first_bit + Int(index) * run.width
  word = @bytes.load_le64(bit >> 3) >> (bit & 7)
  run.lowest + Int(word & ((u64(1) << Int(run.width)) - 1))
}

// The part of a run that follows its first `count` numbers.
pub inline fn Run.after(self, count: u32) -> Run {
  Run { ..self, first_bit: @first_bit + Int(count) * @width }
}

// No number in the run is further from 0 than this.
pub fn Run.bound(self) -> Int { @lowest.abs() + (1 << Int(@width)) - 1 }

// How many numbers vector code works on at once.
pub const lanes = 8

pub type Row = [F64; lanes]

// Returns the numbers at several indexes at once, for a `simd fn`.
pub inline fn Packed.get_row(self, run: Run, indexes: [u32; lanes]) -> Row {
  mask = (u64(1) << Int(run.width)) - 1
  var bits = [u64(0); lanes], words = [u64(0); lanes], row = [0.0; lanes]
  for k in 0..lanes {
    bits[k] = u64(run.first_bit) + u64(indexes[k]) * u64(run.width)
  }

  for k in 0..lanes { words[k] = @bytes.load_le64(Int(bits[k] >> 3)) }
  for k in 0..lanes {
    row[k] = F64(run.lowest + Int((words[k] >> Int(bits[k] & 7)) & mask))
  }

  row
}

// Adds a share to each sum, which is the height times the run's next number and its subtotal. If
// the numbers have no subtotals, that list is empty.
pub inline fn Packed.add_shares(self, run: Run, subtotals: [F64], height: F64, edit sums: [F64]) {
  done = if sums.size < lanes { 0 } else { @add_rows(run, subtotals, height, edit sums) }
  for i in done..sums.size {
    number = F64(@get(run, u32(i)))
    sums[i] += height * if subtotals.is_empty() { number } else { number + subtotals[i] }
  }
}

// Does that for the whole rows, and returns how many sums they have.
simd fn Packed.add_rows(self, run: Run, subtotals: [F64], height: F64, edit sums: [F64]) -> Size {
  simd512.enable()
  simd.enable_gathers()
  var at = 0
  while at + lanes <= sums.size {
    var row = @get_row(run.after(u32(at)), [0, 1, 2, 3, 4, 5, 6, 7])
    if not subtotals.is_empty() {
      for k in 0..lanes { row[k] += subtotals[at + k] }
    }

    for k in 0..lanes { row[k] = sums[at + k] + height * row[k] }
    for k in 0..lanes { sums[at + k] = row[k] }
    at += lanes
  }

  at
}
