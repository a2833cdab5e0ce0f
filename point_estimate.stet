// The estimate at one of the grid's own points, added up a term at a time.
//
// Only the terms that are no finer than the point on any axis bear on it, so a point is given here
// by the axes that it raises, with the last one first.

part proofs/point_estimate

import ./corrections { Corrections, block_has_its_points, correction_at }
import ./grid { Level, Mark, marks_in, max_depth }
import ./grid { are_marks, count, layer_of, layer_start, marks, rank_of, shift }
import ./grid {
  count_grows, first_layers, layer_is_small, layer_starts_grow, layers_are_apart, mark_is_in_level,
  rank_is_in_layer,
}
import ./hats { power_of_two }
import ./packed { Number, room_shrinks }
import ./scale { tick_of }

// An axis that a point raises. The axes before it have `rest` of the point's layer to share.
pub data Raised { axis: u32, level: Level, index: u32, rest: Level }
  where level >= 1, index < marks_in(level)

pub const middle = Mark { level: 0, index: 0 }

// Whether these are all of the axes that a point of this layer raises.
pub spec fn describes(raised: [Raised], point: [Mark], layer: Int) -> Bool {
  is_path(raised, point.size, layer)
    and layer_left(raised, raised.size, layer) == 0
    and has_marks(point, raised)
}

pub inline fn Raised.mark(self) -> Mark { Mark { level: @level, index: @index } }

// The index of the hat of this level that covers the mark, and its height there.
pub inline fn Raised.hat(self, level: Level) -> (u32, F64) {
  require 1 <= level <= @level
  claim result.0 < marks(level)
  claim never panics

  if level == @level { return (@index, 1.0) }
  tick = 2 * Int(@index) + 1
  index = tick >> (@level - max(level - 1, 1))
  distance = (tick - tick_of(Mark { level, index }, @level)).abs()
  (u32(index), 1.0 - F64(distance) * power_of_two(level - @level))
}

internal fn raised_axes(point: [Mark]) -> List<Raised> {
  proved require are_marks(point) and layer_of(point) <= max_depth and point.size < 1 << 32
  claim describes(result, point, layer_of(point))
  claim never panics

  var raised = List<Raised>(), rest = point.sum(mark => mark.level)
  spec layer = rest
  for axis, mark in reverse point {
    invariant rest == layer_of(point[..axis]) and rest == layer_left(raised, raised.size, layer)
    invariant rest + raised.size <= layer and is_path(raised, point.size, layer)
    invariant has_marks_from(point, raised, axis)

    if mark.level == 0 { continue }
    rest -= mark.level
    raised.push(Raised { axis: u32(axis), level: mark.level, index: u32(mark.index), rest })
  }

  raised
}

// The estimate at a point, from the blocks that are complete. It adds in the same order as a
// question does, so the two agree to the last bit however large the corrections are.
internal fn estimate_at(corrections: Corrections, point: [Raised]) -> F64 {
  proved require is_path(point, corrections.axes, layer_of_path(point))
  proved require layer_left(point, point.size, 0) == 0 and layer_of_path(point) <= corrections.depth
  proved require corrections.has_layers(corrections.depth + 1)
  claim identical(result, total_of(corrections.pushed, corrections.axes, point, 0, 0))
  claim never panics except ["deep recursion"]

  proof first_layers(corrections.axes)
  proof layers_are_apart(corrections.axes, 0, corrections.depth + 1)
  root = F64(corrections.middle())
  if point.is_empty() { root } else { root + subtotal(corrections, point, 0, 0) }
}

// The shares of a term's children, which raise one of the later axes.
fn subtotal(corrections: Corrections, later: [Raised], layer: Level, rank: u32) -> F64 {
  spec pushed = corrections.pushed
  spec axes = corrections.axes
  proved require later.size > 0 and is_path(later, axes, layer_of_path(later))
  proved require layer_of_path(later) <= corrections.depth
    and corrections.has_layers(corrections.depth + 1)
  proved require layer <= later[later.size - 1].rest
    and rank < count(later[later.size - 1].axis, layer)
  claim identical(result, all_shares(pushed, axes, later, layer, rank))
  claim never panics except ["deep recursion"]
  decreases later.size

  var sum = 0.0
  for at, raised in later {
    invariant identical(sum, all_shares(pushed, axes, later[..at], layer, rank))

    proof paths_narrow(later, axes, layer_of_path(later), at, later.size - 1)
    proof count_grows(later[later.size - 1].axis, raised.axis, layer)
    prove later[..at + 1][..at] == later[..at]
    for level in 1..raised.level + 1 {
      invariant identical(sum, shares(pushed, axes, later[..at + 1], level - 1, layer, rank))

      (index, height) = raised.hat(level)
      proof child_is_in_block(raised.axis, axes_left(later, at, axes), layer, rank, level, index)
      proof layer_starts_grow(axes, layer + level + 1, corrections.depth + 1)
      proof block_has_its_points(corrections, raised.axis, layer, level)
      proof layer_is_small(axes, corrections.depth, axes_left(later, at, axes), layer + level)
      block = corrections.block(raised.axis, layer, level)
      own = rank + index * block.stride
      proof room_shrinks(corrections.packed, block.run, own, marks(level) * block.stride)
      var total = F64(corrections.packed.get(block.run, own))
      if at > 0 {
        // allow(deep-input): a point raises at most 31 axes.
        total += subtotal(corrections, later[..at], layer + level, block.skipped + own)
      }

      prove identical(
        total,
        total_of(pushed, axes, later[..at], layer + level, block.skipped + own),
      )
      sum += height * total
    }
  }

  sum
}
