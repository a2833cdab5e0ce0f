// Visits a grid's points in position order, and works out each one's coarser estimate on the way.
//
// Neighbors in that order mostly share their marks on the later axes. Holding those axes at their
// marks leaves a smaller forecast on the earlier ones, whose corrections are kept in a table. Each
// table is made from the last by holding one more axis, until only the estimate is left. So a point
// costs a few sums, where adding up its own terms would take hundreds.

import ./corrections { Corrections }
import ./grid { Grid, Level, Mark, marks_in }
import ./hats { power_of_two }
import ./scale { tick_of }

// An axis that the point raises. The axes before it have `rest` of the point's layer to share. The
// table for holding it and the later axes is at `start..end`, which is empty if it's too large.
pub data Raised {
  axis: u32,
  level: Level,
  index: u32,
  rest: Level = 0,
  start: u32 = 0,
  end: u32 = 0,
}

pub type Walk {
  axes: u32,
  depth: Level,
  layer: Level,

  // The point's raised axes, with the last one first.
  pub readonly raised: List<Raised>,
  tables: List<F64>,
  max_table: Size,

  // For each axis, where each layer starts in a table on the axes before it.
  starts: List<u32>,
}

// Starts at the middle of the grid. Leaving out the few tables that are larger than max_table saves
// most of the memory, and costs little time.
pub fn Walk.new(grid: Grid, max_table: Size = 8192) -> Walk {
  require max_table > 0

  var starts = List<u32>()
  for axis in 0..grid.axes {
    var start = 0
    for layer in 0..=grid.depth {
      starts.push(u32(start))
      start += grid.stride(axis, layer)
    }
  }

  axes = u32(grid.axes)
  Walk { axes, depth: grid.depth, layer: 0, raised: [], tables: [0.0], max_table, starts }
}

// Moves to the next point, which there has to be, and calls `moved` with each axis that changes and
// its new tick. The corrections have to be complete up to here.
pub inline fn Walk.advance(edit self, corrections: Corrections, moved: fn(Int, Int)) {
  var rest = @layer
  loop {
    var next = @raised.pop() else {
      @layer += 1
      rest = @layer
      break
    }

    if next.index + 1 < marks_in(next.level) {
      next.index += 1
    } else if next.rest > 0 {
      next = Raised { ..next, level: next.level + 1, index: 0, rest: next.rest - 1 }
    } else {
      moved(next.axis, tick_of(Mark { level: 0, index: 0 }, @depth))
      if next.axis + 1 == (@raised.last()?.axis else @axes) { continue }
      next = Raised { ..next, axis: next.axis + 1, level: 1, index: 0, rest: next.level - 1 }
    }

    @hold(next, corrections)
    moved(next.axis, tick_of(next.mark(), @depth))
    rest = next.rest
    break
  }

  // The first way to share what's left is to give it all to the first axis.
  if rest > 0 {
    first = Raised { axis: 0, level: rest, index: 0 }
    @hold(first, corrections)
    moved(0, tick_of(first.mark(), @depth))
  }
}

inline fn Raised.mark(self) -> Mark { Mark { level: @level, index: @index } }

// The index of the hat of this level that covers the mark, and its height there.
inline fn Raised.hat(self, level: Level) -> (u32, F64) {
  require 1 <= level <= @level

  if level == @level { return (@index, 1.0) }
  tick = 2 * Int(@index) + 1
  index = tick >> (@level - max(level - 1, 1))
  distance = (tick - tick_of(Mark { level, index }, @level)).abs()
  (u32(index), 1.0 - F64(distance) * power_of_two(level - @level))
}

// Raises one more axis, and makes its table.
fn Walk.hold(edit self, held: Raised, corrections: Corrections) {
  starts = @starts.chunk(held.axis, @depth + 1)
  size = if starts[held.rest + 1] <= @max_table { starts[held.rest + 1] } else { 0 }
  outer = @raised.last() else Raised { ..held, start: 0, end: 0 }
  @raised.push(Raised { ..held, start: outer.end, end: outer.end + size })
  if size == 0 { return }

  @tables.grow_to(outer.end + size, 0.0)
  for layer in 0..=held.rest {
    (to, count) = (Int(outer.end) + starts[layer], starts[layer + 1] - starts[layer])
    if outer.start == outer.end {
      corrections.read_layer(layer, held.axis, edit @tables[to..to + count])
      add_finer(edit @tables[to..to + count], corrections, @raised, layer, 0, 1.0)
      continue
    }

    for i in 0..Int(count) {
      @tables[to + i] = @tables[Int(outer.start) + @start_of(outer, layer) + i]
    }

    for level in 1..=held.level {
      (index, height) = held.hat(level)
      block = corrections.block(held.axis, layer, level)
      from = Int(outer.start) + @start_of(outer, layer + level) + block.skipped + index * count
      for i in 0..Int(count) { @tables[to + i] += height * @tables[from + i] }
    }
  }
}

inline fn Walk.start_of(self, held: Raised, layer: Int) -> u32 {
  @starts[Int(held.axis) * (@depth + 1) + layer]
}

// Makes one layer of a table straight from the packed array, by adding in every way to raise the
// held axes. The table's points have got to this layer and rank so far, by hats of this weight.
fn add_finer(
  edit table: [F64],
  corrections: Corrections,
  held: [Raised],
  layer: Level,
  rank: u32,
  weight: F64,
) {
  decreases held.size

  for at, raised in held {
    for level in 1..=raised.level {
      (index, height) = raised.hat(level)
      block = corrections.block(raised.axis, layer, level)
      first = rank + index * block.stride
      corrections.packed.add_scaled(block.run.after(first), weight * height, edit table)

      // allow(deep-input): a point raises at most 31 axes.
      add_finer(
        edit table,
        corrections,
        held[..at],
        layer + level,
        block.skipped + first,
        weight * height,
      )
    }
  }
}

// The coarser layers' estimate at the point. Its sums aren't in a question's order, so it's only
// sure to agree with one if no correction is over `exact_limit`.
pub inline fn Walk.quick_estimate(self) -> F64 { @tables[@raised.last()?.start else 0] }

// No sum at a point of this layer is rounded if every correction is within this limit. Its terms
// are all whole multiples of 2^-layer, and it has one for each choice of levels up to its own.
pub fn exact_limit(axes: Int, layer: Level) -> F64 {
  terms = min(2.0.powi(layer), F64(layer + 1).powi(min(axes, layer)))
  2.0.powi(52 - layer) / terms
}

// The estimate at a point, from the blocks that are complete. It adds in the same order as a
// question does, so the two agree to the last bit however large the corrections are.
pub fn estimate_at(corrections: Corrections, point: [Raised]) -> F64 {
  F64(corrections.middle()) + subtotal(corrections, point, 0, 0)
}

// The shares of a term's children, which raise one of the later axes.
fn subtotal(corrections: Corrections, later: [Raised], layer: Level, rank: u32) -> F64 {
  decreases later.size

  var sum = 0.0
  for at, raised in later {
    for level in 1..=raised.level {
      (index, height) = raised.hat(level)
      block = corrections.block(raised.axis, layer, level)
      own = rank + index * block.stride
      var total = F64(corrections.packed.get(block.run, own))
      if at > 0 {
        // allow(deep-input): a point raises at most 31 axes.
        total += subtotal(corrections, later[..at], layer + level, block.skipped + own)
      }

      sum += height * total
    }
  }

  sum
}

// Lists a point's raised axes, as a walk would.
pub fn raised_axes(point: [Mark]) -> List<Raised> {
  var raised = List<Raised>()
  for axis, mark in reverse point {
    if mark.level == 0 { continue }
    raised.push(Raised { axis: u32(axis), level: Level(mark.level), index: u32(mark.index) })
  }

  raised
}
