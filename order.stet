// Visits a grid's points in position order, changing only the few axes that have to move.

import ./grid { Grid, Level, Mark, marks_in }
import ./grid { count, first_axis, first_layers, grid_size, layer_start }
import ./point_estimate { Raised, middle }
import ./point_estimate { axes_left, describes, has_marks, is_path, layer_left, offset }
import ./scale { Scale, are_values, tick_of }

pub type Cursor {
  pub readonly axes: u32,
  pub readonly depth: Level,
  pub readonly layer: Level,
  pub readonly point: ProofOnly<List<Mark>>,

  // The point's raised axes, with the last one first.
  pub readonly raised: List<Raised>,
}
  claim @axes >= 1 and @layer <= @depth and @point.size == @axes
  claim describes(@raised, @point, @layer)

pub spec fn Cursor.position(self) -> Int { layer_start(@axes, @layer) + offset(@raised) }

// Starts at the middle of the grid.
pub fn Cursor.new(grid: Grid) -> Cursor {
  claim result.axes == grid.axes and result.depth == grid.depth and result.layer == 0
  claim result.position() == 0

  spec point = List.filled(grid.axes, middle)
  Cursor { axes: u32(grid.axes), depth: grid.depth, layer: 0, point: proof_only(point), raised: [] }
}

// Starts at the first point of a later layer, which only raises the first axis.
pub fn Cursor.at_layer(grid: Grid, layer: Level) -> Cursor {
  require 1 <= layer <= grid.depth
  claim result.axes == grid.axes and result.depth == grid.depth and result.layer == layer
  claim result.position() == layer_start(grid.axes, layer)
  claim result.raised == [Raised { axis: 0, level: layer, index: 0, rest: 0 }]
  claim result.point
    == List.filled(grid.axes, middle).with_item_at(0, Mark { level: layer, index: 0 })

  first = Raised { axis: 0, level: layer, index: 0, rest: 0 }
  spec point = List.filled(grid.axes, middle).with_item_at(0, first.mark())
  Cursor {
    axes: u32(grid.axes),
    depth: grid.depth,
    layer,
    point: proof_only(point),
    raised: [first],
  }
}

// Moves to the next point, which there has to be, and keeps `values` at that point's values.
// Returns how many of the raised axes stayed as they were.
internal inline fn Cursor.advance(edit self, scales: [Scale], edit values: [F64]) -> Size {
  proved require @position() + 1 < grid_size(@axes, @depth)
  proved require are_values(values, scales, @point, @depth)
  claim @position() == (old self).position() + 1 and are_values(values, scales, @point, @depth)
  claim @axes == old @axes and @depth == old @depth and @layer >= 1
  claim result <= old @raised.size
    and result < @raised.size
    and @raised[..result] == (old @raised)[..result]
  claim result == 0 or @layer == old @layer

  // The axes that moved start afresh.
  claim every at in result..@raised.size { offset(@raised[..at + 1]) == offset(@raised) }

  spec next_rank = offset(@raised) + 1
  proof first_layers(axes_left(@raised, @raised.size, @axes))
  var rest = @layer, kept = 0
  loop {
    invariant @raised.size <= old @raised.size and @raised == (old @raised)[..@raised.size]
    invariant @point.size == @axes
      and is_path(@raised, @axes, @layer)
      and has_marks(@point, @raised)
    invariant are_values(values, scales, @point, @depth)

    // Every point that has the axes that are still raised has been visited.
    invariant next_rank
      == offset(@raised)
        + count(axes_left(@raised, @raised.size, @axes), layer_left(@raised, @raised.size, @layer))

    var next = @raised.pop() else {
      @layer += 1
      rest = @layer
      break
    }

    if next.index + 1 < marks_in(next.level) {
      next = Raised { ..next, index: next.index + 1 }
      prove next_rank == offset(@raised) + next.shift()
    } else if next.rest > 0 {
      next = Raised { ..next, level: next.level + 1, index: 0, rest: next.rest - 1 }
      prove next_rank == offset(@raised) + next.shift()
    } else {
      prove next_rank == offset(@raised) + count(next.axis + 1, next.level)
      move_axis(edit values, edit @point, scales, @depth, next.axis, middle)
      prove has_marks(@point, @raised)
      if next.axis + 1 == (@raised.last()?.axis else @axes) { continue }
      next = Raised { axis: next.axis + 1, level: 1, index: 0, rest: next.level - 1 }
      prove next_rank == offset(@raised) + next.shift()
    }

    (kept, rest) = (@raised.size, next.rest)
    @raised.push(next)
    move_axis(edit values, edit @point, scales, @depth, next.axis, next.mark())
    prove @raised[..kept] == (old @raised)[..kept] and next_rank == offset(@raised)
    prove is_path(@raised, @axes, @layer)
    prove has_marks(@point, @raised)
    break
  }

  // The first way to share what's left is to give it all to the first axis.
  spec outer = @raised
  if rest > 0 {
    first = Raised { axis: 0, level: rest, index: 0, rest: 0 }
    proof first_axis(rest, rest)
    @raised.push(first)
    move_axis(edit values, edit @point, scales, @depth, 0, first.mark())
    prove @raised[..outer.size] == outer and offset(@raised) == offset(outer)
  }

  kept
}

inline fn move_axis(
  edit values: [F64],
  edit point: ProofOnly<List<Mark>>,
  scales: [Scale],
  depth: Level,
  axis: u32,
  mark: Mark,
) {
  proved require are_values(values, scales, point, depth) and axis < point.size
  claim point == (old point).with_item_at(axis, mark) and are_values(values, scales, point, depth)

  values[axis] = scales[axis].value_at(tick_of(mark, depth))
  point = proof_only(point.with_item_at(axis, mark))
}
