// The terms and lemmas that show a walk to make the same sums as `estimate_at` does later.

part of walk

// Some of a point's raised axes, and the corrections of the layers before the point's.
spec data Holding { coarser: List<Number>, axes: Int, path: List<Raised> }

spec fn Walk.holding(self, held: Int) -> Holding { holding_of(@coarser, @cursor, held) }

spec fn holding_of(coarser: [Number], cursor: Cursor, held: Int) -> Holding {
  Holding { coarser, axes: cursor.axes, path: cursor.raised.first_items(max(held, 0)) }
}

spec fn Holding.outer(self) -> Holding { Holding { ..self, path: @path[..max(@path.size - 1, 0)] } }

// Whether this ends with the held axis, and has the same coarser layers as the packed array.
spec fn Holding.fits(self, corrections: Corrections, held: Raised) -> Bool {
  layer = layer_of_path(@path)
  @path.size > 0
    and @path[@path.size - 1] == held
    and is_path(@path, @axes, layer)
    and @axes == corrections.axes
    and layer <= corrections.depth
    and agree_before(@coarser, corrections.pushed, layer_start(@axes, layer))
}

spec fn Holding.has_table(self, table: Table) -> Bool {
  held = @path.last() else return table.size == 0
  held.rest < table.size and every layer in 0..held.rest { @has_layer(table[layer], held, layer) }
}

spec fn Holding.has_layer(self, subtotals: [F64], held: Raised, layer: Int) -> Bool {
  count(held.axis, layer) <= subtotals.size and every rank in 0..count(held.axis, layer) {
    identical(subtotals[rank], all_shares(@coarser, @axes, @path, layer, rank))
  }
}

spec fn Holding.has_sums(self, sums: [F64], levels: Level, layer: Int, first: Int) -> Bool {
  every i, sum in sums {
    identical(sum, shares(@coarser, @axes, @path, levels, layer, first + i))
  }
}

spec fn Holding.has_window(self, window: Window) -> Bool {
  held = @path.last() else return false
  window.at < window.size <= window_size
    and @has_sums(window.others[..window.size], held.level - 1, held.rest, window.first)
    and (@path.size == 1 or @has_children(window.corrections[..window.size], held, window.first))
}

spec fn Holding.has_children(self, children: [F64], held: Raised, first: Int) -> Bool {
  every i, child in children {
    identical(
      child,
      F64(correction_at(@coarser, @axes, held.rest + held.level, first + i + held.shift())),
    )
  }
}

// The rank that the point has on the axes before its first few raised ones.
spec fn rank_left(raised: [Raised], held: Int) -> Int {
  offset(raised) - offset(raised.first_items(max(held, 0)))
}

spec fn Holding.is_at(self, table: Table, window: Window, rank: Int) -> Bool {
  @has_table(table) and @has_window(window) and window.first + window.at == rank
}

// A block of a coarser layer has the corrections that the walk's sums are defined by.
proof fn child_reads_back(
  holding: Holding,
  corrections: Corrections,
  held: Raised,
  block: Block,
  layer: Int,
  level: Int,
  index: Int,
  rank: Int,
) {
  require holding.fits(corrections, held), corrections.is_block_for(block, held.axis, layer, level)
  require 0 <= layer, 1 <= level, layer + level < layer_of_path(holding.path)
  require 0 <= index < marks(level), 0 <= rank < count(held.axis, layer)

  spec child = rank + shift(held.axis, layer + level, level, index)
  claim corrections.packed.number(block.run, index * block.stride + rank)
    == correction_at(holding.coarser, holding.axes, layer + level, child)
  claim 0
    <= child
    < count(axes_left(holding.path, holding.path.size - 1, holding.axes), layer + level)
  claim child == block.skipped + index * block.stride + rank

  child_is_in_block(
    held.axis,
    axes_left(holding.path, holding.path.size - 1, holding.axes),
    layer,
    rank,
    level,
    index,
  )
  child_is_in_block(held.axis, holding.axes, layer, rank, level, index)
  layer_starts_grow(holding.axes, layer + level + 1, layer_of_path(holding.path))
}

// The subtotal of the point's ancestor that's on the axes before the first few raised ones.
spec fn Walk.subtotal(self, held: Int, own: Int) -> F64 {
  require 1 <= held <= @cursor.raised.size, -max_magnitude <= own <= max_magnitude

  window = @windows[held - 1]
  child = if held == 1 {
    F64(own)
  } else {
    window.corrections[window.at] + @subtotal(held - 1, own)
  }

  window.others[window.at] + child
}

pub spec fn Walk.estimate(self, own: Number) -> F64 {
  if @cursor.raised.size == 0 { F64(own) } else { @middle + @subtotal(@cursor.raised.size, own) }
}

proof fn subtotal_is_right(walk: Walk, pushed: [Number], held: Int) {
  require walk.is_continued_by(pushed), 1 <= held <= walk.cursor.raised.size

  spec raised = walk.cursor.raised
  claim identical(
    walk.subtotal(held, pushed[pushed.size - 1]),
    all_shares(
      pushed,
      walk.cursor.axes,
      raised[..held],
      raised[held - 1].rest,
      rank_left(raised, held),
    ),
  )

  decreases held

  (axes, layer, last, rank) =
    (Int(walk.cursor.axes), walk.cursor.layer, raised[held - 1], rank_left(raised, held))
  window = walk.windows[held - 1]
  prove walk.holding(held).is_at(walk.tables[held], window, rank)
  rank_left_is_in_layer(walk.cursor.point, raised, layer, held - 1)
  shares_stay(
    walk.coarser,
    pushed,
    walk.coarser.size,
    axes,
    raised[..held],
    last.level - 1,
    last.rest,
    rank,
  )
  if held > 1 {
    subtotal_is_right(walk, pushed, held - 1)
    child_is_in_block(last.axis, axes, last.rest, rank, last.level, last.index)
    layers_are_apart(axes, last.rest + last.level, layer)
    prove identical(
      window.corrections[window.at],
      F64(correction_at(pushed, axes, last.rest + last.level, rank + last.shift())),
    )
  }

  child = total_of(pushed, axes, raised[..held - 1], last.rest + last.level, rank + last.shift())
  prove identical(window.others[window.at] + 1.0 * child, window.others[window.at] + child)
}

// Whether these are the corrections up to and including the point's own.
pub spec fn Walk.is_continued_by(self, pushed: [Number]) -> Bool {
  agree_before(@coarser, pushed, @coarser.size) and pushed.size == @cursor.position() + 1
}

pub proof fn estimate_is_right(walk: Walk, pushed: [Number]) {
  require walk.is_continued_by(pushed), pushed.size > 0
  claim identical(
    walk.estimate(pushed[pushed.size - 1]),
    total_of(pushed, walk.cursor.axes, walk.cursor.raised, 0, 0),
  )

  raised = walk.cursor.raised
  if raised.size > 0 { subtotal_is_right(walk, pushed, raised.size) }
}
