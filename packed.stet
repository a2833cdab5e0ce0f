// One array of whole numbers, added in runs. Each run takes only the bits that its own spread
// needs, which suits corrections: the many fine ones are far smaller than the few coarse ones.

// An F64 holds every whole number up to this exactly.
pub const max_magnitude = 1 << 53

pub type Number = Int where -max_magnitude <= it <= max_magnitude

// A number is read with one 8-byte load, so the array always ends with this many spare bytes.
const padding = 8

// Says where a run is. Each of its numbers is stored as its distance above the lowest.
pub type Run { first_bit: Size, width: Int where 0 <= it <= 55, lowest: Number }

pub type Packed { bytes: List<u8>, pub readonly runs: List<Run> }

pub fn Packed.new() -> Packed { Packed { bytes: List.filled(padding, u8(0)), runs: [] } }

pub fn Packed.byte_size(self) -> Size { @bytes.size }

pub fn Packed.add_run(edit self, numbers: [Number]) {
  require not numbers.is_empty()

  var lowest = numbers[0], highest = numbers[0]
  for number in numbers {
    (lowest, highest) = (min(lowest, number), max(highest, number))
  }

  width = u64(highest - lowest).bit_width()
  run = Run { first_bit: (@bytes.size - padding) * 8, width, lowest }

  @bytes.grow_by((numbers.size * run.width).ceil_div(8), 0)
  for index, number in numbers {
    bit = run.first_bit + index * run.width
    word = @bytes.load_le64(bit >> 3) | (u64(number - lowest) << (bit & 7))
    @bytes.store_le64(bit >> 3, word)
  }

  @runs.push(run)
}

// Returns one number of a run. The index has to be less than that run's size.
pub inline fn Packed.get(self, run: Run, index: u32) -> Int {
  bit = run.first_bit + Int(index) * run.width
  word = @bytes.load_le64(bit >> 3) >> (bit & 7)
  run.lowest + Int(word & ((u64(1) << run.width) - 1))
}
