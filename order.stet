// Visits a grid's points in position order, changing only the few axes that have to move.

import ./grid { Grid, Level, Mark, marks_in }
import ./sampled { Raised }
import ./scale { Scale, tick_of }

pub type Cursor {
  axes: u32,
  depth: Level,
  layer: Level,

  // The point's raised axes, with the last one first.
  pub readonly raised: List<Raised>,
}

// Starts at the middle of the grid.
pub fn Cursor.new(grid: Grid) -> Cursor {
  Cursor { axes: u32(grid.axes), depth: grid.depth, layer: 0, raised: [] }
}

// Moves to the next point, which there has to be, and keeps `values` at that point's values.
// Returns how many of the raised axes stayed as they were.
pub inline fn Cursor.advance(edit self, scales: [Scale], edit values: [F64]) -> Size {
  var rest = @layer, kept = 0
  loop {
    var next = @raised.pop() else {
      @layer += 1
      rest = @layer
      break
    }

    if next.index + 1 < marks_in(next.level) {
      next.index += 1
    } else if next.rest > 0 {
      next = Raised { ..next, level: next.level + 1, index: 0, rest: next.rest - 1 }
    } else {
      values[next.axis] = scales[next.axis].value_at(tick_of(Mark { level: 0, index: 0 }, @depth))
      if next.axis + 1 == (@raised.last()?.axis else @axes) { continue }
      next = Raised { axis: next.axis + 1, level: 1, index: 0, rest: next.level - 1 }
    }

    (kept, rest) = (@raised.size, next.rest)
    @raised.push(next)
    values[next.axis] = scales[next.axis].value_at(tick_of(next.mark(), @depth))
    break
  }

  // The first way to share what's left is to give it all to the first axis.
  if rest > 0 {
    first = Raised { axis: 0, level: rest, index: 0, rest: 0 }
    @raised.push(first)
    values[0] = scales[0].value_at(tick_of(first.mark(), @depth))
  }

  kept
}
