// Each point's correction to the coarser layers' estimate, in steps, packed in position order.
//
// A point raises an axis if its level there is above 0. The points of a layer that have the same
// last raised axis, at the same level, have consecutive positions, and are called a block. Their
// corrections tend to be alike in size, so each block is packed as a run of its own.

import ./grid { Grid, Level, Mark, marks_in }
import ./packed { Draft, Number, Packed, Run }

// A block starts `skipped` points into its layer, and has `stride` points for each of its marks.
pub data Block { run: Run, size: u32, skipped: u32, stride: u32 }

pub type Corrections {
  pub readonly packed: Packed,
  axes: u32,

  // The middle of the grid comes first, in a block by itself.
  blocks: List<Block>,

  // How many blocks are in the array, and what has been pushed of the next.
  finished: Size,
  draft: Draft,
}

// Every correction reads as 0 until all of its block has been pushed.
pub fn Corrections.new(grid: Grid) -> Corrections {
  var blocks = [Block { run: Run.zeros(), size: 1, skipped: 0, stride: 1 }].list()
  for layer in 1..=grid.depth {
    for axis in 0..grid.axes {
      for level in 1..=layer {
        stride = grid.stride(axis, layer - level)
        blocks.push(Block {
          run: Run.zeros(),
          size: u32(stride * marks_in(level)),
          skipped: u32(grid.skipped_by(axis, layer, Mark { level, index: 0 })),
          stride: u32(stride),
        })
      }
    }
  }

  Corrections {
    packed: Packed.new(),
    axes: u32(grid.axes),
    blocks,
    finished: 0,
    draft: Draft.new(),
  }
}

// Adds the correction for the next position.
pub fn Corrections.push(edit self, correction: Number) {
  // The first axis has none before it to share a layer with, so most of its blocks are empty.
  while @blocks[@finished].size == 0 { @finished += 1 }

  @draft.push(correction)
  if @draft.size == @blocks[@finished].size {
    @blocks[@finished].run = @packed.add_run(replace(edit @draft, Draft.new()))
    @finished += 1
  }
}

pub inline fn Corrections.block(self, layer: Level, axis: Int, level: Level) -> Block {
  require 1 <= level <= layer, 0 <= axis < @axes

  @blocks[@first_block(layer) + axis * layer + level - 1]
}

// Each layer after the middle has a block for each axis and each level up to its own number.
inline fn Corrections.first_block(self, layer: Level) -> Int {
  1 + Int(@axes) * (layer * (layer - 1) / 2)
}

// The correction at the middle of the grid, which has no coarser estimate.
pub fn Corrections.middle(self) -> Int { @packed.get(@blocks[0].run, 0) }

// Reads a layer's first corrections, which have to make up whole blocks.
pub fn Corrections.read_layer(self, layer: Level, edit out: [F64]) {
  var at = 0
  for block in @blocks[if layer == 0 { 0 } else { @first_block(layer) }..] {
    if at == out.size { return }
    for index in 0..block.size { out[at + index] = F64(@packed.get(block.run, index)) }
    at += block.size
  }
}
