// Visits a grid's points in position order, and works out the estimate at each one on the way.
//
// Neighbors in that order mostly share their marks on the later axes, and so share the subtotals of
// the terms that only raise earlier ones. Those are kept in tables, each made from the last by
// holding one more axis at its mark. So a point costs a few sums, where adding up its own terms
// would take hundreds. They're the very sums that a question makes, so they agree to the bit.

part proofs/walk

import ./corrections { Block, Corrections, correction_at }
import ./grid { Grid, Level }
import ./grid {
  count, count_grows, first_layers, grid_size, layer_start, layer_starts_grow, layers_are_apart,
  marks, shift,
}
import ./order { Cursor }
import ./packed { Number, max_magnitude }
import ./point_estimate { Raised }
import ./point_estimate {
  agree_before, all_shares, axes_left, is_path, layer_of_path, offset, shares, total_of,
}
import ./point_estimate { child_is_in_block, rank_left_is_in_layer, shares_stay }
import ./scale { Scale, are_values }

// The subtotals of the terms on the axes before a held one, by layer and then by rank. It stops
// short of the layer that the point has on those axes, which is most of them.
type Table = List<List<F64>>

// That last layer has just one term that bears on the point, which is an ancestor of the point's
// own term. Each point has the next one, so they're worked out a few at a time.
data Window {
  // The window has `size` ranks from `first` on, and the point's is `at` among them.
  first: Size = 0,
  size: Size = 0,
  at: Size = 0,

  // The correction of the child that leads to the point's own term, which is the last to be added.
  corrections: [F64; window_size] = [0.0; window_size],

  // The shares of the other children.
  others: [F64; window_size] = [0.0; window_size],
}

const window_size = 64

pub type Walk {
  pub readonly cursor: Cursor,

  // The corrections of the layers before the point's, which all of the walk's sums come from.
  pub readonly coarser: ProofOnly<List<Number>>,
  middle: F64,

  // tables[k] holds the first k raised axes. With none held no term has children, so it's empty.
  tables: List<Table>,

  // There's one for each raised axis.
  windows: List<Window>,
}
  claim @tables.size == @cursor.depth + 1 and @windows.size == @cursor.depth
  claim every held, table in @tables {
    table.size == if held == 0 { 0 } else { @cursor.depth }
  }
  claim @coarser.size == layer_start(@cursor.axes, @cursor.layer)
  claim @cursor.layer == 0 or (@coarser.size > 0 and identical(@middle, F64(@coarser[0])))
  claim @cursor.raised.size <= @cursor.depth
  claim every at in 0..@cursor.raised.size {
    holding_of(@coarser, @cursor, at + 1)
      .is_at(@tables[at + 1], @windows[at], rank_left(@cursor.raised, at + 1))
  }

// Starts at the middle of the grid.
pub fn Walk.new(grid: Grid) -> Walk {
  claim result.cursor.axes == grid.axes and result.cursor.depth == grid.depth
  claim result.cursor.position() == 0 and result.cursor.layer == 0 and result.coarser == []

  var tables = List.filled(grid.depth + 1, List.filled(grid.depth, List<F64>()))
  tables[0].clear()
  windows = List.filled(grid.depth, Window {})
  Walk { cursor: Cursor.new(grid), coarser: proof_only([]), middle: 0.0, tables, windows }
}

// Starts at the first point of a later layer, given the corrections of the layers before it.
internal fn Walk.at_layer(grid: Grid, layer: Level, corrections: Corrections) -> Walk {
  proved require corrections.axes == grid.axes and corrections.depth == grid.depth
  proved require 1 <= layer <= grid.depth
    and corrections.pushed.size == layer_start(grid.axes, layer)
  claim identical(result.cursor, Cursor.at_layer(grid, layer))
    and result.coarser == corrections.pushed

  start = Walk.new(grid)
  cursor = Cursor.at_layer(grid, layer)
  spec holding = holding_of(corrections.pushed, cursor, 1)
  proof first_layers(grid.axes)
  proof layers_are_apart(grid.axes, 0, layer)

  // The point's one raised axis has all of the layer, so its table has no layers to fill in.
  var windows = take start.windows
  windows[0].move_to(0, start.tables[0], corrections, cursor.raised[0], proof_only(holding))
  Walk {
    cursor,
    coarser: corrections.pushed,
    middle: F64(corrections.middle()),
    tables: take start.tables,
    windows,
  }
}

// Moves to the next point, and keeps `values` at that point's values.
internal inline fn Walk.advance(
  edit self,
  corrections: Corrections,
  scales: [Scale],
  edit values: [F64],
) {
  proved require corrections.axes == @cursor.axes and corrections.depth == @cursor.depth
  proved require @is_continued_by(corrections.pushed)
  proved require corrections.pushed.size < grid_size(@cursor.axes, @cursor.depth)
  proved require are_values(values, scales, @cursor.point, @cursor.depth)
  claim @cursor.axes == old @cursor.axes and @cursor.depth == old @cursor.depth
  claim @cursor.position() == corrections.pushed.size
    and agree_before(@coarser, corrections.pushed, @coarser.size)
  claim are_values(values, scales, @cursor.point, @cursor.depth)

  spec before = self
  kept = @cursor.advance(scales, edit values)
  proof first_layers(@cursor.axes)
  proof layers_are_apart(@cursor.axes, 0, @cursor.layer)
  @coarser = proof_only(corrections.pushed[..layer_start(@cursor.axes, @cursor.layer)])
  @middle = F64(corrections.middle())
  prove kept == 0 or @coarser == before.coarser
  for at, held in @cursor.raised {
    invariant every done in 0..at {
      holding_of(@coarser, @cursor, done + 1)
        .is_at(@tables[done + 1], @windows[done], rank_left(@cursor.raised, done + 1))
    }

    invariant every left in at..kept {
      identical(@tables[left + 1], before.tables[left + 1])
        and identical(@windows[left], before.windows[left])
    }

    spec holding = holding_of(@coarser, @cursor, at + 1)
    spec rank = rank_left(@cursor.raised, at + 1)
    proof rank_left_is_in_layer(@cursor.point, @cursor.raised, @cursor.layer, at)
    prove holding.fits(corrections, held)
    prove holding.outer() == holding_of(@coarser, @cursor, at)
    prove if at < kept {
      holding == before.holding(at + 1) and rank == rank_left(before.cursor.raised, at + 1) + 1
    }

    prove if at < kept { holding.is_at(@tables[at + 1], @windows[at], rank - 1) }
    edit window = @windows[at]
    if at >= kept {
      hold(edit @tables[at + 1], @tables[at], corrections, held, proof_only(holding))
      window.move_to(0, @tables[at], corrections, held, proof_only(holding))
    } else if window.at + 1 < window.size {
      window.at += 1
    } else {
      window.move_to(
        window.first + window.size,
        @tables[at],
        corrections,
        held,
        proof_only(holding),
      )
    }

    prove holding.is_at(@tables[at + 1], @windows[at], rank)
  }
}

// Makes the table for holding one more axis than `outer` does.
inline fn hold(
  edit table: Table,
  outer: Table,
  corrections: Corrections,
  held: Raised,
  holding: ProofOnly<Holding>,
) {
  proved require holding.fits(corrections, held) and holding.outer().has_table(outer)
  proved require held.rest < table.size
  claim holding.has_table(table) and table.size == old table.size

  for layer in 0..held.rest {
    size = corrections.block(held.axis, layer, 1).stride
    table[layer].grow_to(size, 0.0)
    add_up(edit table[layer][..size], outer, corrections, held, held.level, layer, 0, holding)
  }
}

inline fn Window.move_to(
  edit self,
  first: Size,
  outer: Table,
  corrections: Corrections,
  held: Raised,
  holding: ProofOnly<Holding>,
) {
  proved require holding.fits(corrections, held) and holding.outer().has_table(outer)
  proved require first < count(held.axis, held.rest)
  claim holding.has_window(self) and @first == first and @at == 0

  block = corrections.block(held.axis, held.rest, held.level)
  (@first, @size, @at) = (first, min(block.stride - first, window_size), 0)
  add_up(edit @others[..@size], outer, corrections, held, held.level - 1, held.rest, first, holding)

  // On the last raised axis, that child is the point's own term, which has no correction yet.
  if outer.is_empty() { return }
  run = block.run.after(u32(held.index * block.stride + first))
  for i in 0..@size {
    invariant holding.has_children(@corrections[..i], held, first)

    proof child_reads_back(
      holding,
      corrections,
      held,
      block,
      held.rest,
      held.level,
      held.index,
      first + i,
    )
    @corrections[i] = F64(corrections.packed.get(run, u32(i)))
  }
}

// Works out the subtotals of a layer's terms from rank `first` on. Of the children that raise the
// held axis, it only counts those of the first few levels.
inline fn add_up(
  edit sums: [F64],
  outer: Table,
  corrections: Corrections,
  held: Raised,
  levels: Level,
  layer: Level,
  first: Size,
  holding: ProofOnly<Holding>,
) {
  proved require holding.fits(corrections, held) and holding.outer().has_table(outer)
  proved require layer <= held.rest
    and levels <= held.level
    and layer + levels < held.rest + held.level
  proved require first + sums.size <= count(held.axis, layer)
  claim sums.size == old sums.size and holding.has_sums(sums, levels, layer, first)

  spec later = holding.outer()
  proof count_grows(held.axis, axes_left(holding.path, holding.path.size - 1, holding.axes), layer)
  for i in 0..sums.size {
    sums[i] = if outer.is_empty() { 0.0 } else { outer[layer][first + i] }
  }

  for level in 1..levels + 1 {
    invariant sums.size == old sums.size and holding.has_sums(sums, level - 1, layer, first)

    (index, height) = held.hat(level)
    block = corrections.block(held.axis, layer, level)
    own = u32(first + index * block.stride)
    subtotals: [F64] = if outer.is_empty() {
      []
    } else {
      outer[layer + level][block.skipped + own..]
    }

    run = block.run.after(own)
    prove every i in 0..sums.size {
      identical(
        corrections.packed.total(run, subtotals, i),
        total_of(
          later.coarser,
          later.axes,
          later.path,
          layer + level,
          first + i + shift(held.axis, layer + level, level, index),
        ),
      )
    } by {
      child_reads_back(holding, corrections, held, block, layer, level, index, first + i)
    }

    corrections.packed.add_shares(run, subtotals, height, edit sums)
  }
}

// The estimate that a question at the point will get, if this is the point's own correction.
pub inline fn Walk.estimate_with(self, correction: Number) -> F64 {
  claim identical(result, @estimate(correction))

  if @cursor.raised.is_empty() { return F64(correction) }
  var sum = @windows[0].others[@windows[0].at] + F64(correction)
  for at, window in @windows[1..@cursor.raised.size] {
    invariant identical(sum, @subtotal(at + 1, correction))

    sum = window.others[window.at] + (window.corrections[window.at] + sum)
  }

  @middle + sum
}
