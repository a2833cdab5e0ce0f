// Finds the hats that bear on a question, one axis at a time.
//
// Each mark has a hat, which is 1 at the mark and falls in a straight line to 0 at the coarser
// marks beside it. (The middle's hat is 1 everywhere.) Hats of one level don't overlap, so a place
// is under one of each. But a place on a tick is only at the edges of the finer levels' hats. Those
// edge hats are 0 there, and just add to the slope on their own side.

import ./grid { Level, Mark, marks }
import ./scale { off_the_scale, tick_of }

// A place on one axis, with the cell on each side of it. Those are the same cell unless it's on a
// tick inside the range. The levels after `top` have only edge hats.
pub data Spot { place: F64, above: u32, below: u32, top: Level }

// A hat's height at the place, and its slope on each side, over the whole range. An edge hat inside
// the range is the one above the place, and stands for its twin below too, whose index is 1 less.
pub data Hat {
  height: F64 = 0.0,
  above: F64 = 0.0,
  below: F64 = 0.0,
  index: u32 = 0,
  has_twin: Bool = false,
}

// Whether the cell above is in the range, and if there's a cell below then so is each twin.
pub spec fn Spot.fits(self, depth: Level) -> Bool {
  1 <= depth
    and @top <= depth
    and @above < 1 << depth
    and (not @has_two_sides() or @above >= 1 << (depth - max(@top, 1)))
}

// Whether a hat is one of its level's, and has a twin exactly if it should.
pub spec fn Hat.fits(self, level: Int, has_twin: Bool) -> Bool {
  Int(has_twin) <= @index < marks(level) and @has_twin == has_twin
}

// The place is measured in cells from the low end.
internal inline fn Spot.at(place: F64, depth: Level) -> Spot {
  proved require depth >= 1
  claim result.fits(depth)
  claim never panics except [off_the_scale]

  cells = 1 << depth
  if place == F64(cells) {
    return Spot { place, above: u32(cells - 1), below: u32(cells - 1), top: 1 }
  }

  tick = u32(place.to_int(0, cells - 1) else off_the_scale())
  if F64(tick) != place { return Spot { place, above: tick, below: tick, top: depth } }
  if tick == 0 { return Spot { place, above: 0, below: 0, top: 1 } }

  // The middle is the one tick that halves a gap without being on that level.
  halvings = depth - tick.trailing_zeros()
  Spot { place, above: tick, below: tick - 1, top: if halvings == 1 { 0 } else { halvings } }
}

pub inline fn Spot.has_two_sides(self) -> Bool { @above != @below }

pub inline fn Spot.sides(self) -> u32 {
  if @has_two_sides() { 2 } else { 1 }
}

// Writes the hats of levels 1 and up.
internal inline fn Spot.write_hats(self, depth: Level, edit hats: [Hat]) {
  require @top <= depth, 1 <= depth <= hats.size
  proved require @fits(depth) and hats.size == depth
  claim hats.size == depth
    and every at, hat in hats { hat.fits(at + 1, @has_two_sides() and at >= @top) }
  claim never panics

  hats[0] = hat_over(@above, @place, 1, depth)
  for level in 2..depth + 1 { hats[level - 1] = hat_over(@above, @place, level, depth) }

  // The slope turns over at the peak of the place's own hat, and from an edge hat to its twin.
  if @has_two_sides() {
    for edit hat in hats[max(@top - 1, 0)..depth] { hat.below = -hat.above }
    for edit hat in hats[@top..depth] { hat.has_twin = true }
  }
}

inline fn hat_over(cell: u32, place: F64, level: Level, depth: Level) -> Hat {
  require 1 <= level <= depth
  proved require cell < 1 << depth
  claim result.index < marks(level) and not result.has_twin
  claim if cell >= 1 << (depth - max(level - 1, 1)) { result.index >= 1 }

  // The cell is under this hat, and so under no other of its level.
  claim -(1 << (depth - level))
    <= cell - tick_of(Mark { level, index: result.index }, depth)
    < 1 << (depth - level)
  claim never panics

  // These are all measured in halves of this level's hats.
  half = cell >> (depth - level)
  (index, peak) = if level == 1 { (half, 2 * Int(half)) } else { (half >> 1, Int(half | 1)) }
  height = 1.0 - (place * power_of_two(level - depth) - F64(peak)).abs()
  slope = power_of_two(level, is_negative: half >= peak)
  Hat { height, above: slope, below: slope, index }
}

// This takes no division, and no branch on the sign, which would be unpredictable.
pub inline fn power_of_two(exponent: Int, is_negative: Bool = false) -> F64 {
  require -1022 <= exponent <= 1023

  F64.from_bits(u64(2048 * Int(is_negative) + 1023 + exponent) << 52)
}
