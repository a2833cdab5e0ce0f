// Lays out the terms that bear on a question.
//
// The estimate is the sum of every point's correction times its marks' hats. Each choice of a hat
// for every axis picks out just one point, which is called a term here. The terms form a tree. Its
// root is the middle of the grid, and a child raises one more axis, which comes after all that its
// parent raised. A child's rank in its layer is its parent's plus a shift, so a term costs the same
// however many axes there are.
//
// A term with one edge hat adds to that axis's slope alone, and a term with two adds to nothing. So
// those with two are left out, which is most of them when several sliders are at a middle or an
// end. The rest are listed in two groups for each layer, those without an edge hat and those with
// one, in an order that lets one plain loop raise a whole batch of them.

import ./corrections { Block, Corrections }
import ./grid { Level, max_depth }
import ./hats { Spot }
import ./packed { lanes }

// Uses one hat to give a child to each of the `count` terms from `parents` on. The children are
// listed from `children` on, unless they have none of their own.
pub data Batch { block: Block, hat: u32, parents: u32, children: u32, count: u32 }
  where root <= parents <= children, count > 0

pub inline fn Batch.lists_children(self) -> Bool { @children != @parents }

pub data Plan {
  batches: List<Batch>,

  // Where each axis's batches start, and then where the last one's end.
  bounds: List<u32>,
  hats_per_axis: Int,

  // The size of the list of terms.
  listed: Size,
}

pub inline fn Plan.axes(self) -> Int { @bounds.size - 1 }

pub inline fn Plan.batches_of(self, axis: Int) -> [Batch] {
  @batches[@bounds[axis]..@bounds[axis + 1]]
}

// Each group has a gap of one row on either side, so that no loop needs a partial row. This is
// where that puts the root in the list of terms.
pub const root = lanes

// Has a number for each group, at twice its layer, plus 1 if its terms have an edge hat.
type ByGroup = [u32; 2 * max_depth + 2]

pub fn Plan.new(corrections: Corrections, depth: Level, spots: [Spot]) -> Plan {
  sizes = group_sizes(spots[..spots.size - 1], depth)
  var starts = copy sizes, listed: u32 = root
  for group in 0..2 * depth {
    starts[group] = listed
    if sizes[group] > 0 { listed += sizes[group] + 2 * lanes }
  }

  hats_per_axis = if spots.all(spot => spot.top == depth) { depth } else { 2 * depth }
  var batches = List<Batch>(), bounds = List.filled(spots.size + 1, u32(0)), ends = copy starts
  batches.reserve(spots.size * hats_per_axis * (depth + 1) / 2)
  ends[0] += 1
  for axis, spot in spots {
    // Most terms are in the top layer or raise the last axis, and so have no children.
    listed_groups = if axis == spots.size - 1 { 0 } else { 2 * depth }
    first_hat = u32(axis * hats_per_axis)

    // The later groups go first, so that a term that this axis adds isn't raised on it again.
    for group in reverse 0..2 * depth {
      (parents, count) = (starts[group], ends[group] - starts[group])
      if count == 0 { continue }
      layer = group >> 1
      levels = if (group & 1) == 0 { depth - layer } else { min(depth - layer, spot.top) }
      for level in reverse 1..levels + 1 {
        block = corrections.block(layer + level, axis, level)
        is_edge = level > spot.top
        child_group = group + 2 * level + Int(is_edge)
        for side in 0..1 + Int(is_edge & spot.has_two_sides()) {
          var children = parents
          if child_group < listed_groups {
            children = ends[child_group]
            ends[child_group] += count
          }

          hat = first_hat + u32(side * depth + level - 1)
          batches.push(Batch { block, hat, parents, children, count })
        }
      }
    }

    bounds[axis + 1] = u32(batches.size)
  }

  Plan { batches, bounds, hats_per_axis, listed }
}

// How many terms each group below the top layer has on these axes.
inline fn group_sizes(spots: [Spot], depth: Level) -> ByGroup {
  var sizes: ByGroup = [0; 2 * max_depth + 2]
  sizes[0] = 1
  for spot in spots {
    // With no edge hats, each term would get a child in every later layer.
    for group in 2..2 * depth { sizes[group] += sizes[group - 2] }

    // The children that are more than `top` layers on have an edge hat.
    sides = u32(1 + Int(spot.has_two_sides()))
    for layer in reverse spot.top + 1..depth {
      far = 2 * (layer - spot.top - 1)
      sizes[2 * layer] -= sizes[far]
      sizes[2 * layer + 1] = sizes[2 * layer + 1] - sizes[far + 1] + sides * sizes[far]
    }
  }

  sizes
}
