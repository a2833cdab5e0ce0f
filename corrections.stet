// Each point's correction to the coarser layers' estimate, in steps, packed in position order.
//
// A point raises an axis if its level there is above 0. The points of a layer that have the same
// last raised axis, at the same level, have consecutive positions, and are called a block. Their
// corrections tend to be alike in size, so each block is packed as a run of its own.

import ./grid { Grid, Level, Mark, marks_in }
import ./packed { Draft, Number, Packed, Run }

// A block starts `skipped` points into its layer, and has `stride` points for each of its marks.
pub data Block { run: Run, skipped: u32, stride: u32 }

// Names a block. The axes before its last raised one make up `base` of its layer.
type BlockName { axis: u32, base: Level, level: Level }

pub type Corrections {
  pub readonly packed: Packed,
  axes: u32,
  depth: Level,

  // The middle of the grid comes first, in a block by itself. The rest are in the order that a
  // question needs, which is by axis, base and level, and not in the array's order.
  pub readonly blocks: List<Block>,

  // The block that's being pushed, what it has so far, and how many more it needs.
  current: BlockName,
  draft: Draft,
  missing: Size,
}

// Every correction reads as 0 until all of its block has been pushed.
pub fn Corrections.new(grid: Grid) -> Corrections {
  var blocks = [Block { run: Run.zeros(), skipped: 0, stride: 1 }].list()
  for axis in 0..grid.axes {
    for base in 0..grid.depth {
      for level in 1..=grid.depth - base {
        skipped = u32(grid.skipped_by(axis, base + level, Mark { level, index: 0 }))
        blocks.push(Block { run: Run.zeros(), skipped, stride: u32(grid.stride(axis, base)) })
      }
    }
  }

  Corrections {
    packed: Packed.new(),
    axes: u32(grid.axes),
    depth: grid.depth,
    blocks,
    current: BlockName { axis: 0, base: 0, level: 0 },
    draft: Draft.new(),
    missing: 1,
  }
}

// Adds the correction for the next position.
pub fn Corrections.push(edit self, correction: Number) {
  if @missing == 0 {
    @current = @block_after(@current)
    @missing =
      @block(@current.axis, @current.base, @current.level).stride * marks_in(@current.level)
  }

  @draft.push(correction)
  @missing -= 1
  if @missing == 0 {
    number = @blocks_before(@current.axis, @current.base) + @current.level
    @blocks[number].run = @packed.add_run(replace(edit @draft, Draft.new()))
  }
}

// The next block in position order. The first axis has none before it, so its base is always 0.
fn Corrections.block_after(self, name: BlockName) -> BlockName {
  if name.base > 0 {
    return BlockName { ..name, base: name.base - 1, level: name.level + 1 }
  }

  if name.level == 0 or name.axis + 1 == @axes {
    return BlockName { axis: 0, base: 0, level: name.level + 1 }
  }

  BlockName { axis: name.axis + 1, base: name.level - 1, level: 1 }
}

pub inline fn Corrections.block(self, axis: u32, base: Level, level: Level) -> Block {
  @blocks[@blocks_before(axis, base) + level]
}

// The blocks of the points that raise this axis alone, by level.
pub inline fn Corrections.root_blocks(self, axis: Int) -> [Block] {
  first = @blocks_before(u32(axis), 0) + 1
  @blocks[first..first + @depth]
}

// Adding a level to this gives the index of that level's block.
pub inline fn Corrections.blocks_before(self, axis: u32, base: Level) -> Int {
  (Int(axis) * @depth * (@depth + 1) + base * (2 * @depth + 1 - base)) >> 1
}

// The correction at the middle of the grid, which has no coarser estimate.
pub fn Corrections.middle(self) -> Int { @packed.get(@blocks[0].run, 0) }
