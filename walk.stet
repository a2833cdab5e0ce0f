// Visits a grid's points in position order, and works out the estimate at each one on the way.
//
// Neighbors in that order mostly share their marks on the later axes, and so share the subtotals of
// the terms that only raise earlier ones. Those are kept in tables, each made from the last by
// holding one more axis at its mark. So a point costs a few sums, where adding up its own terms
// would take hundreds. They're the very sums that a question makes, so they're rounded alike.

import ./corrections { Corrections }
import ./grid { Grid, Level }
import ./order { Cursor }
import ./sampled { Raised }
import ./scale { Scale }

// The subtotals of the terms on the axes before a held one, by layer and then by rank. It stops
// short of the layer that the point has on those axes, which is most of them.
type Table = List<List<F64>>

// That last layer has just one term that bears on the point, which is an ancestor of the point's
// own term. Each point has the next one, so they're worked out a few at a time.
data Window {
  // The window has `size` ranks from `first` on, and the point's is `at` among them.
  first: Size = 0,
  size: Size = 0,
  at: Size = 0,

  // The correction of the child that leads to the point's own term, which is the last to be added.
  corrections: [F64; window_size] = [0.0; window_size],

  // The shares of the other children.
  others: [F64; window_size] = [0.0; window_size],
}

const window_size = 64

pub type Walk {
  cursor: Cursor,
  middle: F64,

  // tables[k] holds the first k raised axes. With none held no term has children, so it's empty.
  tables: List<Table>,

  // There's one for each raised axis.
  windows: List<Window>,
}

// Starts at the middle of the grid.
pub fn Walk.new(grid: Grid) -> Walk {
  var tables = List.filled(grid.depth + 1, List.filled(grid.depth, List<F64>()))
  tables[0].clear()
  windows = List.filled(grid.depth, Window {})
  Walk { cursor: Cursor.new(grid), middle: 0.0, tables, windows }
}

// Moves to the next point, which there has to be, and keeps `values` at that point's values. The
// corrections have to be complete up to here.
pub inline fn Walk.advance(
  edit self,
  corrections: Corrections,
  scales: [Scale],
  edit values: [F64],
) {
  kept = @cursor.advance(scales, edit values)
  @middle = F64(corrections.middle())
  for at, held in @cursor.raised {
    edit window = @windows[at]
    if at >= kept {
      hold(edit @tables[at + 1], @tables[at], corrections, held)
      window.move_to(0, @tables[at], corrections, held)
    } else if window.at + 1 < window.size {
      window.at += 1
    } else {
      window.move_to(window.first + window.size, @tables[at], corrections, held)
    }
  }
}

// Makes the table for holding one more axis than `outer` does.
inline fn hold(edit table: Table, outer: Table, corrections: Corrections, held: Raised) {
  for layer in 0..held.rest {
    count = corrections.block(held.axis, layer, 1).stride
    table[layer].grow_to(count, 0.0)
    add_up(edit table[layer][..count], outer, corrections, held, held.level, layer, 0)
  }
}

inline fn Window.move_to(
  edit self,
  first: Size,
  outer: Table,
  corrections: Corrections,
  held: Raised,
) {
  block = corrections.block(held.axis, held.rest, held.level)
  (@first, @size, @at) = (first, min(block.stride - first, window_size), 0)
  add_up(edit @others[..@size], outer, corrections, held, held.level - 1, held.rest, first)

  // On the last raised axis, that child is the point's own term, which has no correction yet.
  if outer.is_empty() { return }
  run = block.run.after(u32(held.index * block.stride + first))
  for i in 0..@size { @corrections[i] = F64(corrections.packed.get(run, u32(i))) }
}

// Works out the subtotals of a layer's terms from rank `first` on. Of the children that raise the
// held axis, it only counts those of the first few levels.
inline fn add_up(
  edit sums: [F64],
  outer: Table,
  corrections: Corrections,
  held: Raised,
  levels: Level,
  layer: Level,
  first: Size,
) {
  for i in 0..sums.size {
    sums[i] = if outer.is_empty() { 0.0 } else { outer[layer][first + i] }
  }

  for level in 1..levels + 1 {
    (index, height) = held.hat(level)
    block = corrections.block(held.axis, layer, level)
    own = u32(first + index * block.stride)
    subtotals: [F64] = if outer.is_empty() {
      []
    } else {
      outer[layer + level][block.skipped + own..]
    }

    corrections.packed.add_shares(block.run.after(own), subtotals, height, edit sums)
  }
}

// The estimate that a question at the point will get, if this is the point's own correction.
pub inline fn Walk.estimate_with(self, correction: Int) -> F64 {
  if @cursor.raised.is_empty() { return F64(correction) }
  var sum = @windows[0].others[@windows[0].at] + F64(correction)
  for window in @windows[1..@cursor.raised.size] {
    sum = window.others[window.at] + (window.corrections[window.at] + sum)
  }

  @middle + sum
}
