// The estimate at one of the grid's own points, added up a term at a time.
//
// Only the terms that are no finer than the point on any axis bear on it, so a point is given here
// by the axes that it raises, with the last one first.

import ./corrections { Corrections }
import ./grid { Level, Mark }
import ./hats { power_of_two }
import ./scale { tick_of }

// An axis that a point raises. The axes before it have `rest` of the point's layer to share.
pub data Raised { axis: u32, level: Level, index: u32, rest: Level }

pub inline fn Raised.mark(self) -> Mark { Mark { level: @level, index: @index } }

// The index of the hat of this level that covers the mark, and its height there.
pub inline fn Raised.hat(self, level: Level) -> (u32, F64) {
  require 1 <= level <= @level

  if level == @level { return (@index, 1.0) }
  tick = 2 * Int(@index) + 1
  index = tick >> (@level - max(level - 1, 1))
  distance = (tick - tick_of(Mark { level, index }, @level)).abs()
  (u32(index), 1.0 - F64(distance) * power_of_two(level - @level))
}

pub fn raised_axes(point: [Mark]) -> List<Raised> {
  var raised = List<Raised>(), rest = point.sum(mark => mark.level)
  for axis, mark in reverse point {
    if mark.level == 0 { continue }
    rest -= mark.level
    raised.push(Raised { axis: u32(axis), level: mark.level, index: u32(mark.index), rest })
  }

  raised
}

// The estimate at a point, from the blocks that are complete. It adds in the same order as a
// question does, so the two agree to the last bit however large the corrections are.
pub fn estimate_at(corrections: Corrections, point: [Raised]) -> F64 {
  middle = F64(corrections.middle())
  if point.is_empty() { middle } else { middle + subtotal(corrections, point, 0, 0) }
}

// The shares of a term's children, which raise one of the later axes.
fn subtotal(corrections: Corrections, later: [Raised], layer: Level, rank: u32) -> F64 {
  decreases later.size

  var sum = 0.0
  for at, raised in later {
    for level in 1..raised.level + 1 {
      (index, height) = raised.hat(level)
      block = corrections.block(raised.axis, layer, level)
      own = rank + index * block.stride
      var total = F64(corrections.packed.get(block.run, own))
      if at > 0 {
        // allow(deep-input): a point raises at most 31 axes.
        total += subtotal(corrections, later[..at], layer + level, block.skipped + own)
      }

      sum += height * total
    }
  }

  sum
}
