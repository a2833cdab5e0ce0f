// Each point's correction to the coarser layers' estimate, in steps, packed in position order.
//
// A point raises an axis if its level there is above 0. The points of a layer that have the same
// last raised axis, at the same level, have consecutive positions, and are called a block. Their
// corrections tend to be alike in size, so each block is packed as a run of its own.

part proofs/corrections

import ./grid { Grid, Level, Mark, marks_in, max_depth }
import ./grid { below, count, grid_size, is_within_limit, layer_start, marks }
import ./grid {
  axes_are_few, below_grows, count_grows, first_axis, first_layers, layer_has_points,
  layer_is_small, layers_are_apart,
}
import ./packed { Draft, Number, Packed, Run, Strip, room_shrinks, run_stays }

// A block starts `skipped` points into its layer, and has `stride` points for each of its marks.
pub data Block { run: Run, skipped: u32, stride: u32 }

// Names a block. The axes before its last raised one make up `base` of its layer.
type BlockName { axis: u32, base: Level, level: Level }

const middle_name = BlockName { axis: 0, base: 0, level: 0 }

pub type Corrections {
  pub readonly packed: Packed,
  pub readonly axes: u32,
  pub readonly depth: Level,

  // The corrections so far, by position.
  pub readonly pushed: ProofOnly<List<Number>>,

  // The middle of the grid comes first, in a block by itself. The rest are in the order that a
  // question needs, which is by axis, base and level, and not in the array's order.
  pub readonly blocks: List<Block>,
  names: ProofOnly<List<BlockName>>,

  // The block that's being pushed, what it has so far, and how many more it needs.
  current: BlockName,
  draft: Draft,
  missing: Size,
}
  claim is_within_limit(@axes, @depth) and @blocks.size == number_of(@depth, @axes, 0, 1)
  claim are_blocks(@blocks, @names, @axes, @depth)
  claim every number, name in @names {
    is_stored(@packed, @blocks[number].run, @pushed, name.start(@axes), name.end(@axes))
  }
  claim @current.is_used(@axes, @depth) and @pushed.size + @missing == @current.end(@axes)
  claim @current.start(@axes) <= @pushed.size
    and @draft.numbers == if @missing == 0 { [] } else { @pushed[@current.start(@axes)..] }

// Whether all of the layers before this one have been pushed.
pub spec fn Corrections.has_layers(self, end: Int) -> Bool {
  layer_start(@axes, end) <= @pushed.size
}

// Every correction reads as 0 until all of its block has been pushed.
pub fn Corrections.new(grid: Grid) -> Corrections {
  claim result.axes == grid.axes and result.depth == grid.depth and result.pushed == []
  claim result.current == middle_name and result.missing == 1
  claim never panics

  var blocks = [Block { run: Run.zeros(), skipped: 0, stride: 1 }].list()
  spec var names = [middle_name].list()
  for axis in 0..grid.axes {
    invariant are_blocks(blocks, names, grid.axes, grid.depth)
    invariant blocks.size == number_of(grid.depth, axis, 0, 1)

    for base in 0..grid.depth {
      invariant blocks.size == number_of(grid.depth, axis, base, 1)

      for level in 1..grid.depth - base + 1 {
        invariant blocks.size == number_of(grid.depth, axis, base, level)

        proof block_is_in_layer(grid.axes, axis, base, level)
        proof layer_is_small(grid.axes, grid.depth, axis + 1, base + level)
        skipped = u32(grid.skipped_by(axis, base + level, Mark { level, index: 0 }))
        blocks.push(Block { run: Run.zeros(), skipped, stride: u32(grid.stride(axis, base)) })
        spec names = names + [BlockName { axis: u32(axis), base, level }]
      }
    }
  }

  Corrections {
    packed: Packed.new(),
    axes: u32(grid.axes),
    depth: grid.depth,
    pushed: proof_only([]),
    blocks,
    names: proof_only(names),
    current: middle_name,
    draft: Draft.new(),
    missing: 1,
  }
}

// Adds the correction for the next position.
internal fn Corrections.push(edit self, correction: Number) {
  proved require @pushed.size < grid_size(@axes, @depth)
  claim @pushed == old @pushed + [correction] and @axes == old @axes and @depth == old @depth

  if @missing == 0 { @start_block() }

  spec before = self
  number = @index_of(@current)
  @pushed = proof_only(@pushed + [correction])
  @draft.push(correction)
  @missing -= 1
  if @missing == 0 {
    @blocks[number].run = @packed.add_run(replace(edit @draft, Draft.new()))
  }

  prove every other, name in @names {
    is_stored(@packed, @blocks[other].run, @pushed, name.start(@axes), name.end(@axes))
  } by {
    if other != number or @missing > 0 { other_block_stays(before, @packed, [correction], other) }
  }
}

// Makes the corrections of a grid's first `size` positions from the strips of their blocks, in
// position order. Returns none if the strips don't fit those blocks, or have too large a number.
internal fn Corrections.of(grid: Grid, strips: [Strip], size: Size) -> Corrections? {
  proved require size <= grid.size
  claim if result is some(found) {
    found.axes == grid.axes
      and found.depth == grid.depth
      and found.pushed.size == size
      and found.pushed == numbers_of(strips)
  }

  claim if are_blocks_of(strips, grid.axes) and numbers_of(strips).size == size {
    result is not none
  }

  claim never panics

  var corrections = Corrections.new(grid), left = size
  for at, strip in strips {
    invariant corrections.pushed == numbers_of(strips[..at])
      and corrections.pushed.size + left == size
    invariant corrections.current == nth_name(grid.axes, at - 1)
      and corrections.missing == Int(at == 0)

    proof one_more_strip(strips, at)
    if left == 0 { return none }
    if corrections.missing == 0 { corrections.start_block() }
    if strip.size != corrections.missing or strip.size > left { return none }
    if not strip.is_in_range() { return none }
    corrections.push_block(strip)
    left -= strip.size
  }

  if left == 0 { corrections } else { none }
}

// Adds all of the current block's corrections at once.
fn Corrections.push_block(edit self, strip: Strip) {
  proved require @pushed.size == @current.start(@axes) and 0 < strip.size == @missing
  proved require strip.has_only_numbers()
  claim @pushed == old @pushed + strip.numbers() and @axes == old @axes and @depth == old @depth
  claim @missing == 0 and @current == old @current
  claim never panics

  spec before = self
  number = @index_of(@current)
  @pushed = proof_only(@pushed + strip.numbers())
  @missing = 0
  @blocks[number].run = @packed.add_strip(strip)
  prove every other, name in @names {
    is_stored(@packed, @blocks[other].run, @pushed, name.start(@axes), name.end(@axes))
  } by {
    if other != number { other_block_stays(before, @packed, strip.numbers(), other) }
  }
}

// The strips of all of the grid's blocks, in position order.
internal fn Corrections.strips(self, grid: Grid) -> List<Strip> {
  proved require @axes == grid.axes and @depth == grid.depth and @pushed.size == grid.size
  claim numbers_of(result) == @pushed and are_blocks_of(result, @axes)
  claim never panics

  proof block_is_in_grid(@axes, @depth, middle_name)
  var strips = List<Strip>(), name = middle_name, left = grid.size
  loop {
    invariant name == nth_name(@axes, strips.size) and name.is_used(@axes, @depth)
    invariant 0 < left <= grid.size and name.start(@axes) + left == grid.size
    invariant numbers_of(strips) == @pushed[..name.start(@axes)] and are_blocks_of(strips, @axes)
    decreases left

    strip = @strip_of(name)
    strips.push(strip)
    proof one_more_strip(strips, strips.size - 1)
    left -= strip.size
    if left == 0 { return strips }
    name = @block_after(name)
  }
}

fn Corrections.strip_of(self, name: BlockName) -> Strip {
  spec start = name.start(@axes)
  spec end = name.end(@axes)
  proved require name.is_used(@axes, @depth) and @pushed.size == grid_size(@axes, @depth)
  claim 0 <= start < end <= @pushed.size and result.numbers() == @pushed[start..end]
  claim result.has_only_numbers()
  claim never panics

  block = @blocks[@index_of(name)]
  proof block_is_in_grid(@axes, @depth, name)
  prove @packed.holds(block.run, @pushed[start..end])
  prove block.stride * marks(name.level) == end - start
  @packed.strip(block.run, block.stride * marks_in(name.level))
}

// A block's index in the list of blocks.
inline fn Corrections.index_of(self, name: BlockName) -> Int {
  proved require name.is_used(@axes, @depth)
  claim 0 <= result < @names.size and @names[result] == name
  claim never panics

  prove if name.level > 0 {
    @names.get(number_of(@depth, name.axis, name.base, name.level)) == name
  } by {
    number_finds_block(self, name.axis, name.base, name.level)
  }

  blocks_before(@depth, name.axis, name.base) + name.level
}

fn Corrections.start_block(edit self) {
  proved require @missing == 0 and @pushed.size < grid_size(@axes, @depth)
  claim @missing > 0 and @pushed == old @pushed and @axes == old @axes and @depth == old @depth
  claim @current == (old @current).next(@axes) and @current.start(@axes) == @pushed.size
  claim never panics

  next = @block_after(@current)
  proof layer_has_points(next.axis, next.base)
  proof block_has_its_points(self, next.axis, next.base, next.level)
  proof block_is_in_grid(@axes, @depth, next)
  proof axes_are_few(@axes, @depth)
  @missing = @block(next.axis, next.base, next.level).stride * marks_in(next.level)
  @current = next
}

// The next block in position order. The first axis has none before it, so its base is always 0.
fn Corrections.block_after(self, name: BlockName) -> BlockName {
  proved require name.is_used(@axes, @depth) and name.end(@axes) < grid_size(@axes, @depth)
  claim result.level >= 1 and result.is_used(@axes, @depth)
  claim result.start(@axes) == name.end(@axes) and result == name.next(@axes)
  claim never panics

  if name.base > 0 {
    return BlockName { ..name, base: name.base - 1, level: name.level + 1 }
  }

  if name.level == 0 or name.axis + 1 == @axes {
    proof first_layers(@axes)
    proof first_axis(name.level + 1, name.level + 1)
    prove name.end(@axes) == layer_start(@axes, name.level + 1)
    return BlockName { axis: 0, base: 0, level: name.level + 1 }
  }

  prove below(name.axis + 1, name.level, 1) == count(name.axis + 1, name.level)
  BlockName { axis: name.axis + 1, base: name.level - 1, level: 1 }
}

pub inline fn Corrections.block(self, axis: u32, base: Level, level: Level) -> Block {
  claim if is_block(@axes, @depth, axis, base, level) { @is_block_for(result, axis, base, level) }

  prove if is_block(@axes, @depth, axis, base, level) {
    @is_block_for(@blocks[number_of(@depth, axis, base, level)], axis, base, level)
  } by {
    block_has_its_points(self, axis, base, level)
  }

  @blocks[@blocks_before(axis, base) + level]
}

// Whether a block has the grid's own numbers, and each of its points' corrections where they say.
pub spec fn Corrections.is_block_for(self, block: Block, axis: Int, base: Int, level: Int) -> Bool {
  layer = base + level
  block.stride == count(axis, base)
    and (not @has_layers(layer + 1)
      or block.stride == 0
      or @packed.has_room(block.run, marks(level) * block.stride))
    and block.skipped == below(axis, layer, level)
    and (not @has_layers(layer + 1) or every index in 0..marks(level) * block.stride {
      @packed.number(block.run, index)
        == correction_at(@pushed, @axes, layer, block.skipped + index)
    })
}

// The correction of the point that has this rank in its layer.
pub spec fn correction_at(by_position: [Number], axes: Int, layer: Int, rank: Int) -> Number {
  by_position.get(layer_start(axes, layer) + rank) else 0
}

// The blocks of the points that raise this axis alone, by level.
internal inline fn Corrections.root_blocks(self, axis: Int) -> [Block] {
  proved require 0 <= axis < @axes
  claim result.size == @depth
  claim every at, block in result {
    identical(block, @blocks[number_of(@depth, axis, 0, at + 1)])
  }

  claim never panics

  first = @blocks_before(u32(axis), 0) + 1
  @blocks[first..first + @depth]
}

// Adding a level to this gives the index of that level's block.
pub inline fn Corrections.blocks_before(self, axis: u32, base: Level) -> Int {
  blocks_before(@depth, axis, base)
}

inline fn blocks_before(depth: Level, axis: u32, base: Level) -> Int {
  claim result == number_of(depth, axis, base, 0)

  (Int(axis) * depth * (depth + 1) + base * (2 * depth + 1 - base)) >> 1
}

// The correction at the middle of the grid, which has no coarser estimate.
pub fn Corrections.middle(self) -> Int {
  claim if @pushed.size > 0 { result == @pushed[0] }

  prove @names[0].start(@axes) == 0 and @names[0].end(@axes) == 1
  @packed.get(@blocks[0].run, 0)
}

// A correction, and its point's rank in its layer.
pub data Ranked { rank: Size, correction: Int }

// The first of the top layer's corrections that are furthest from 0.
internal fn Corrections.largest_in_top_layer(self) -> Ranked {
  proved require @has_layers(@depth + 1)
  claim @is_largest(result, count(@axes, @depth))
  claim never panics

  // The layer's first point raises the first axis alone.
  proof first_axis(@depth, @depth)
  proof layer_has_points(@axes, @depth)
  first = @block(0, 0, @depth)
  proof room_shrinks(@packed, first.run, 0, marks(@depth))
  var largest = Ranked { rank: 0, correction: @packed.get(first.run, 0) }
  for axis in 0..@axes {
    invariant @is_largest(largest, count(axis, @depth))

    for level in 1..@depth + 1 {
      invariant @is_largest(largest, below(axis, @depth, level))

      block = @block(axis, @depth - level, level)
      size = marks_in(level) * block.stride
      proof block_is_in_layer(@axes, axis, @depth - level, level)
      prove below(axis, @depth, level + 1) == block.skipped + size <= count(@axes, @depth)
      for index in 0..size {
        invariant @is_largest(largest, block.skipped + index)

        proof room_shrinks(@packed, block.run, index, size)
        correction = @packed.get(block.run, u32(index))
        if correction.abs() > largest.correction.abs() {
          largest = Ranked { rank: block.skipped + index, correction }
        }
      }
    }
  }

  largest
}

// Whether none of the top layer's first few corrections is larger, and no earlier one is as large.
pub spec fn Corrections.is_largest(self, found: Ranked, ranks: Int) -> Bool {
  found.rank < count(@axes, @depth)
    and found.rank < max(ranks, 1)
    and found.correction == correction_at(@pushed, @axes, @depth, found.rank)
    and every rank in 0..ranks {
      size = correction_at(@pushed, @axes, @depth, rank).abs()
      if rank < found.rank { size < found.correction.abs() } else { size <= found.correction.abs() }
    }
}
