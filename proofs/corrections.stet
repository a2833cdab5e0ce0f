// The terms and lemmas that show each block to hold the corrections of its own positions.

part of corrections

spec fn is_block(axes: Int, depth: Int, axis: Int, base: Int, level: Int) -> Bool {
  0 <= axis < axes and 0 <= base and 1 <= level <= depth - base
}

// Whether a name is the middle's, or that of a block with some points.
spec fn BlockName.is_used(self, axes: Int, depth: Int) -> Bool {
  if @level == 0 { return @axis == 0 and @base == 0 }
  is_block(axes, depth, @axis, @base, @level) and (@axis > 0 or @base == 0)
}

spec fn block_start(axes: Int, axis: Int, base: Int, level: Int) -> Int {
  layer_start(axes, base + level) + below(axis, base + level, level)
}

spec fn block_end(axes: Int, axis: Int, base: Int, level: Int) -> Int {
  layer_start(axes, base + level) + below(axis, base + level, level + 1)
}

spec fn BlockName.start(self, axes: Int) -> Int { block_start(axes, @axis, @base, @level) }
spec fn BlockName.end(self, axes: Int) -> Int { block_end(axes, @axis, @base, @level) }

// A block's index in the list of blocks.
pub spec fn number_of(depth: Int, axis: Int, base: Int, level: Int) -> Int {
  axis * within_axis(depth, depth) + within_axis(depth, base) + level
}

// How many of an axis's blocks have a lower base.
spec fn within_axis(depth: Int, base: Int) -> Int {
  claim if base >= 0 { 2 * result == base * (2 * depth + 1 - base) }

  if base <= 0 { 0 } else { within_axis(depth, base - 1) + depth - base + 1 }
}

// Whether the list has each block under its number, with the shape that the grid gives it.
spec fn are_blocks(blocks: [Block], names: [BlockName], axes: Int, depth: Int) -> Bool {
  blocks.size == names.size
    and names.size > 0
    and names[0] == middle_name
    and blocks[0].stride == 1
    and every number in 1..names.size {
      is_named(blocks[number], names[number], number, axes, depth)
    }
}

spec fn is_named(block: Block, name: BlockName, number: Int, axes: Int, depth: Int) -> Bool {
  is_block(axes, depth, name.axis, name.base, name.level)
    and number == number_of(depth, name.axis, name.base, name.level)
    and block.skipped == below(name.axis, name.base + name.level, name.level)
    and block.stride == count(name.axis, name.base)
}

// Whether a block holds its positions' corrections, if it has some and they've all been pushed.
spec fn is_stored(packed: Packed, run: Run, pushed: [Number], start: Int, end: Int) -> Bool {
  if 0 <= start < end <= pushed.size { packed.holds(run, pushed[start..end]) } else { true }
}

proof fn numbers_grow(
  depth: Int,
  axis: Int,
  base: Int,
  level: Int,
  later_axis: Int,
  later_base: Int,
) {
  require 0 <= axis, 0 <= base, 1 <= level <= depth - base, 0 <= later_base <= depth
  require axis < later_axis or (axis == later_axis and base < later_base)
  claim 1 <= number_of(depth, axis, base, level) <= number_of(depth, later_axis, later_base, 0)
}

// A block's number leads to that block.
proof fn number_finds_block(corrections: Corrections, axis: Int, base: Int, level: Int) {
  require is_block(corrections.axes, corrections.depth, axis, base, level)

  spec number = number_of(corrections.depth, axis, base, level)
  claim 1 <= number < corrections.names.size
  claim corrections.names[number].axis == axis
    and corrections.names[number].base == base
    and corrections.names[number].level == level

  name = corrections.names[number]
  if axis < name.axis or (axis == name.axis and base < name.base) {
    numbers_grow(corrections.depth, axis, base, level, name.axis, name.base)
  } else if axis != name.axis or base != name.base {
    numbers_grow(corrections.depth, name.axis, name.base, name.level, axis, base)
  }
}

proof fn block_is_in_layer(axes: Int, axis: Int, base: Int, level: Int) {
  require 0 <= axis < axes, 0 <= base, 0 <= level
  claim below(axis, base + level, level + 1) <= count(axis + 1, base + level)
  claim block_end(axes, axis, base, level) <= layer_start(axes, base + level + 1)

  below_grows(axis, base + level, level + 1, base + level + 1)
  count_grows(axis + 1, axes, base + level)
}

spec fn BlockName.is_before(self, other: BlockName) -> Bool {
  (layer, other_layer) = (@base + @level, other.base + other.level)
  if layer != other_layer { return layer < other_layer }
  if @axis != other.axis { @axis < other.axis } else { @level < other.level }
}

proof fn blocks_are_apart(axes: Int, first: BlockName, later: BlockName) {
  require first.axis < axes, later.level >= 1, first.is_before(later)
  claim first.end(axes) <= later.start(axes)

  layer = first.base + first.level
  block_is_in_layer(axes, first.axis, first.base, first.level)
  if layer < later.base + later.level {
    // Positions go by layer first.
    layers_are_apart(axes, layer, later.base + later.level)
  } else if first.axis < later.axis {
    count_grows(first.axis + 1, later.axis, layer)
    below_grows(later.axis, layer, 1, later.level)
  }
}

// Completing one block leaves every other as it was.
proof fn other_block_stays(before: Corrections, packed: Packed, more: [Number], number: Int) {
  require 0 <= number < before.names.size,
    0 < more.size <= before.missing,
    packed.extends(before.packed)
  require before.missing > more.size or before.names[number] != before.current

  spec name = before.names[number]
  claim is_stored(
    packed,
    before.blocks[number].run,
    before.pushed + more,
    name.start(before.axes),
    name.end(before.axes),
  )

  (start, end) = (name.start(before.axes), name.end(before.axes))
  if name.is_before(before.current) {
    if start < end {
      run_stays(before.packed, packed, before.blocks[number].run, before.pushed[start..end])
    }
  } else if name != before.current {
    blocks_are_apart(before.axes, before.current, name)
  }
}

pub proof fn block_has_its_points(corrections: Corrections, axis: Int, base: Int, level: Int) {
  require is_block(corrections.axes, corrections.depth, axis, base, level)

  spec number = number_of(corrections.depth, axis, base, level)
  claim 0 <= number < corrections.blocks.size
  claim corrections.is_block_for(corrections.blocks[number], axis, base, level)

  number_finds_block(corrections, axis, base, level)
  block_is_in_layer(corrections.axes, axis, base, level)
  (block, name, axes) = (corrections.blocks[number], corrections.names[number], corrections.axes)
  prove is_named(block, name, number, axes, corrections.depth)
  prove is_stored(
    corrections.packed,
    block.run,
    corrections.pushed,
    name.start(axes),
    name.end(axes),
  )
}

// The block after this one in position order, on any grid that's deep enough to have it.
spec fn BlockName.next(self, axes: Int) -> BlockName {
  if @base > 0 and @level < max_depth {
    BlockName { ..self, base: @base - 1, level: @level + 1 }
  } else if @level > 0 and @axis + 1 < min(axes, 1 << 32) {
    BlockName { axis: @axis + 1, base: @level - 1, level: 1 }
  } else {
    BlockName { axis: 0, base: 0, level: min(@level + 1, max_depth) }
  }
}

spec fn nth_name(axes: Int, n: Int) -> BlockName {
  if n <= 0 { middle_name } else { nth_name(axes, n - 1).next(axes) }
}

pub spec fn numbers_of(strips: [Strip]) -> List<Number> {
  strips.flat_map(strip => strip.numbers())
}

// Whether these could be the first blocks of a grid that has this many axes.
pub spec fn are_blocks_of(strips: [Strip], axes: Int) -> Bool {
  every at, strip in strips {
    strip.has_only_numbers()
      and 0 < strip.size == nth_name(axes, at).end(axes) - nth_name(axes, at).start(axes)
  }
}

proof fn one_more_strip(strips: [Strip], at: Int) {
  require 0 <= at < strips.size
  claim numbers_of(strips[..at + 1]) == numbers_of(strips[..at]) + strips[at].numbers()
  claim numbers_of(strips[..at + 1]).size <= numbers_of(strips).size
}

proof fn block_is_in_grid(axes: Int, depth: Int, name: BlockName) {
  require axes >= 1, depth >= 1, name.is_used(axes, depth)
  claim 0 <= name.start(axes) < name.end(axes) <= grid_size(axes, depth)

  layer_has_points(name.axis, name.base)
  block_is_in_layer(axes, name.axis, name.base, name.level)
}
