// Lays out the terms that bear on a question.
//
// The estimate is the sum of every point's correction times its marks' hats. Each choice of a hat
// for every axis picks out just one point, which is called a term here. The terms form a tree. Its
// root is the middle of the grid, and a child raises one more axis, which comes after all that its
// parent raised. A child's rank in its layer is its parent's plus a shift, so a term costs the same
// however many axes there are.
//
// A term with one edge hat adds to that axis's slope alone, and a term with two adds to nothing. So
// those with two are left out, which is most of them when several sliders are at a middle or an
// end. The rest are listed in two groups for each layer, those without an edge hat and those with
// one, in an order that lets one plain loop raise a whole batch of them.

import ./corrections { Corrections }
import ./grid { Level, max_depth }
import ./hats { Spot }
import ./packed { lanes }

// Uses one hat to give a child to each of the `count` terms from `parents` on. The children are
// only listed, from `children` on, if they can have some of their own. If the hat has a twin, that
// one's children follow them.
pub data Batch { block: u32, hat: u32, parents: u32, children: u32, count: u32, is_listed: Bool }
  where first_listed <= parents <= children, count > 0

pub data Plan {
  depth: Level,
  batches: List<Batch>,

  // Where each axis's batches start, and then where the last one's end.
  bounds: List<Size>,

  // The root has no batches, since each would be of just one term. This says where its child for
  // each hat is listed, or else has 0, which is in the empty row.
  root_children: List<u32>,

  // The size of the list of terms.
  listed: Size,
}

pub inline fn Plan.batches_of(self, axis: Int) -> [Batch] {
  @batches[@bounds[axis]..@bounds[axis + 1]]
}

// Each group has a gap of one row on either side, so that no loop needs a partial row. The list
// starts with one more row, which stays empty.
pub const first_listed = 2 * lanes

// Has a number for each group, at twice its layer, plus 1 if its terms have an edge hat.
type ByGroup = [u32; 2 * max_depth + 2]

pub fn Plan.new(corrections: Corrections, depth: Level, spots: [Spot]) -> Plan {
  var starts = group_sizes(spots[..spots.size - 1], depth), listed: u32 = first_listed
  for edit start in starts[2..2 * depth] {
    size = replace(edit start, listed)
    if size > 0 { listed += size + 2 * lanes }
  }

  var batches = List<Batch>(), bounds = List<Size>.filled(spots.size + 1, 0), ends = copy starts
  var root_children = List.filled(spots.size * depth, u32(0))
  batches.reserve(spots.size * depth * depth)
  for axis, spot in spots {
    // Most terms are in the top layer or raise the last axis, and so have no children.
    listed_groups = if axis == spots.size - 1 { 0 } else { 2 * depth }
    first_hat = u32(axis * depth)

    // The later groups go first, so that a term that this axis adds isn't raised on it again.
    for group in reverse 2..2 * depth {
      (parents, count) = (starts[group], ends[group] - starts[group])
      if count == 0 { continue }
      layer = group >> 1
      levels = if (group & 1) == 0 { depth - layer } else { min(depth - layer, spot.top) }
      blocks_before = u32(corrections.blocks_before(u32(axis), layer))
      for level in reverse 1..levels + 1 {
        is_edge = level > spot.top
        child_group = group + 2 * level + Int(is_edge)
        is_listed = child_group < listed_groups
        var children = parents
        if is_listed {
          children = ends[child_group]
          ends[child_group] += if is_edge { count * spot.sides() } else { count }
        }

        (block, hat) = (blocks_before + u32(level), first_hat + u32(level - 1))
        batches.push(Batch { block, hat, parents, children, count, is_listed })
      }
    }

    bounds[axis + 1] = batches.size

    // The root's children come last in their groups.
    for level in 1..listed_groups / 2 {
      is_edge = level > spot.top
      edit end = ends[2 * level + Int(is_edge)]
      root_children[first_hat + level - 1] = end
      end += if is_edge { spot.sides() } else { 1 }
    }
  }

  Plan { depth, batches, bounds, root_children, listed }
}

// How many terms each group below the top layer has on these axes.
inline fn group_sizes(spots: [Spot], depth: Level) -> ByGroup {
  var sizes: ByGroup = [0; 2 * max_depth + 2]
  sizes[0] = 1
  for spot in spots {
    // With no edge hats, each term would get a child in every later layer.
    for group in 2..2 * depth { sizes[group] += sizes[group - 2] }

    // The children that are more than `top` layers on have an edge hat.
    for layer in reverse spot.top + 1..depth {
      far = 2 * (layer - spot.top - 1)
      sizes[2 * layer] -= sizes[far]
      sizes[2 * layer + 1] = sizes[2 * layer + 1] - sizes[far + 1] + spot.sides() * sizes[far]
    }
  }

  sizes
}
