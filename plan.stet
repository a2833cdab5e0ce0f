// Lays out the terms that bear on a question.
//
// The estimate is the sum of every point's correction times its marks' hats. Each choice of a hat
// for every axis picks out just one point, which is called a term here. The terms form a tree. Its
// root is the middle of the grid, and a child raises one more axis, which comes after all that its
// parent raised. A child's rank in its layer is its parent's plus a shift, so a term costs the same
// however many axes there are.
//
// A term with one edge hat adds to that axis's slope alone, and a term with two adds to nothing. So
// those with two are left out, which is most of them when several sliders are at a middle or an
// end. The rest are listed in two groups for each layer, those without an edge hat and those with
// one, in an order that lets one plain loop raise a whole batch of them.

part proofs/plan

import ./corrections { Corrections, number_of }
import ./grid { Level, max_depth }
import ./grid { below, count, is_within_limit, layer_start, marks }
import ./grid { axes_are_few, count_grows, last_axis_doubles }
import ./hats { Spot }
import ./packed { lanes }

// Uses one hat to give a child to each of the `count` terms from `parents` on. The children are
// only listed, from `children` on, if they can have some of their own. If the hat has a twin, that
// one's children follow them.
pub data Batch {
  block: u32,
  hat: u32,
  parents: u32,
  children: u32,
  count: u32,
  is_listed: Bool,
  name: ProofOnly<BatchName>,
} where first_listed <= parents <= children, count > 0

pub type Plan {
  pub readonly depth: Level,
  pub readonly shape: ProofOnly<Shape>,
  pub readonly batches: List<Batch>,

  // Where each axis's batches start, and then where the last one's end.
  pub readonly bounds: List<Size>,

  // The root has no batches, since each would be of just one term. This says where its child for
  // each hat is listed, or else has 0, which is in the empty row.
  pub readonly root_children: List<u32>,

  // The size of the list of terms.
  pub readonly listed: Size,
}
  claim @depth == @shape.depth and is_within_limit(@shape.axes(), @depth)
  claim @listed == @shape.start(2 * @depth) and @listed < 1 << 32
  claim @bounds.size == @shape.axes() + 1 and @shape.has_axes(@batches, @bounds, @shape.axes())
  claim @bounds[0] == 0 and @bounds[@shape.axes()] == @batches.size
  claim @root_children.size == @shape.axes() * @depth
    and @shape.has_roots(@root_children, @root_children.size)

internal inline fn Plan.batches_of(self, axis: Int) -> [Batch] {
  proved require 0 <= axis < @shape.axes()
  claim result.size == @shape.batches_from(axis, 2)
  claim every at, batch in result { @shape.is_batch(batch, axis, at) }
  claim never panics

  @batches[@bounds[axis]..@bounds[axis + 1]]
}

// Where the root's children on this axis are listed, by level.
internal inline fn Plan.root_children_of(self, axis: Int) -> [u32] {
  proved require 0 <= axis < @shape.axes()
  claim result.size == @depth
    and every at, child in result { child == @shape.root_child(axis, at + 1) }
  claim never panics

  @root_children.chunk(axis, @depth)
}

// Each group has a gap of one row on either side, so that no loop needs a partial row. The list
// starts with one more row, which stays empty.
pub const first_listed = 2 * lanes

// Has a number for each group, at twice its layer, plus 1 if its terms have an edge hat.
type ByGroup = [u32; 2 * max_depth + 2]

internal fn Plan.new(corrections: Corrections, depth: Level, spots: [Spot]) -> Plan {
  proved require corrections.axes == spots.size and corrections.depth == depth
  claim result.depth == depth and result.shape == shape_for(spots, depth)
  claim never panics

  spec shape = shape_for(spots, depth)
  (starts, listed) = group_starts(spots, depth, proof_only(shape))
  var batches = List<Batch>(), bounds = List<Size>.filled(spots.size + 1, 0), ends = copy starts
  var root_children = List.filled(spots.size * depth, u32(0))
  batches.reserve(spots.size * depth * depth)
  for axis, spot in spots {
    invariant bounds.size == spots.size + 1
      and bounds[0] == 0
      and bounds[axis] == batches.size
      and shape.has_axes(batches, bounds, axis)
    invariant root_children.size == spots.size * depth
      and shape.has_roots(root_children, axis * depth)
    invariant shape.has_ends(ends, axis, 2 * depth)

    spec earlier = batches
    proof numbers_are_small(spots.size, depth, axis, 0)

    // Most terms are in the top layer or raise the last axis, and so have no children.
    listed_groups = if axis == spots.size - 1 { 0 } else { 2 * depth }
    first_hat = u32(axis * depth)

    // The later groups go first, so that a term that this axis adds isn't raised on it again.
    for group in reverse 2..2 * depth {
      invariant shape.has_ends(ends, axis, group)
      invariant shape.has_added(earlier, batches, axis, shape.batches_from(axis, group))

      (parents, size) = (starts[group], ends[group] - starts[group])
      prove size == shape.size(axis, group)
      if size == 0 { continue }
      layer = group >> 1
      levels = if (group & 1) == 0 { depth - layer } else { min(depth - layer, spot.top) }
      prove levels == shape.levels(axis, group)
      blocks_before = u32(corrections.blocks_before(u32(axis), layer))
      for level in reverse 1..levels + 1 {
        invariant every child in 2..2 * depth {
          ends[child]
            == shape.end(axis, child, if child / 2 - layer >= level { group } else { group + 1 })
        }

        invariant shape.has_added(
          earlier,
          batches,
          axis,
          shape.batches_from(axis, group) - level + 1,
        )

        spec name = BatchName { axis, group, level }
        proof batch_fits(shape, name)
        is_edge = level > spot.top
        child_group = group + 2 * level + Int(is_edge)
        is_listed = child_group < listed_groups
        prove child_group == shape.child_group(name) and is_listed == shape.is_listed(name)
        var children = parents
        if is_listed {
          children = ends[child_group]
          prove children == shape.children(name)
          ends[child_group] += if is_edge { size * spot.sides() } else { size }
        }

        (block, hat) = (blocks_before + u32(level), first_hat + u32(level - 1))
        batch = Batch {
          block,
          hat,
          parents,
          children,
          count: size,
          is_listed,
          name: proof_only(name),
        }

        batches.push(batch)
      }
    }

    bounds[axis + 1] = batches.size

    // The root's children come last in their groups.
    proof root_is_alone(shape, axis)
    for level in 1..listed_groups / 2 {
      invariant root_children.size == spots.size * depth
        and shape.has_roots(root_children, axis * depth + level - 1)
      invariant every child in 2..2 * depth {
        ends[child] == shape.end(axis, child, Int(child / 2 >= level))
      }

      proof batch_fits(shape, BatchName { axis, group: 0, level })
      prove (axis * depth + level - 1) / depth == axis
        and (axis * depth + level - 1) % depth == level - 1
      is_edge = level > spot.top
      edit end = ends[2 * level + Int(is_edge)]
      prove end == shape.root_child(axis, level)
      root_children[first_hat + level - 1] = end
      end += if is_edge { spot.sides() } else { 1 }
    }
  }

  Plan { depth, shape: proof_only(shape), batches, bounds, root_children, listed }
}

// Where each group below the top layer starts, and the size of the whole list.
inline fn group_starts(spots: [Spot], depth: Level, shape: ProofOnly<Shape>) -> (ByGroup, u32) {
  proved require shape.is_for(spots) and shape.depth == depth and is_within_limit(spots.size, depth)
  claim every group in 2..2 * depth { result.0[group] == shape.start(group) }
  claim result.1 == shape.start(2 * depth)
  claim never panics

  var starts = group_sizes(spots, depth, shape), listed: u32 = first_listed
  for group in 2..2 * depth {
    invariant listed == shape.start(group)

    proof group_is_listed(shape, group)
    size = replace(edit starts[group], listed)
    if size > 0 { listed += size + 2 * lanes }
  }

  (starts, listed)
}

// How many terms each group below the top layer has, without the last axis.
inline fn group_sizes(spots: [Spot], depth: Level, shape: ProofOnly<Shape>) -> ByGroup {
  proved require shape.is_for(spots) and shape.depth == depth and is_within_limit(spots.size, depth)
  claim every group in 0..2 * depth { result[group] == shape.room(group) }
  claim never panics

  var sizes: ByGroup = [0; 2 * max_depth + 2]
  sizes[0] = 1
  for axis, spot in spots[..spots.size - 1] {
    invariant every group in 0..2 * depth { sizes[group] == shape.size(axis, group) }

    // With no edge hats, each term would get a child in every later layer.
    for group in 2..2 * depth {
      invariant every other in 0..2 * depth {
        sizes[other]
          == if other < group { shape.running(axis, other) } else { shape.size(axis, other) }
      }

      sizes[group] += sizes[group - 2]
    }

    // The children that are more than `top` layers on have an edge hat.
    for layer in reverse spot.top + 1..depth {
      invariant every other in 0..2 * depth {
        sizes[other]
          == if other < 2 * layer {
            shape.running(axis, other)
          } else {
            shape.size(axis + 1, other)
          }
      }

      proof fill_by_running(shape, axis, 2 * layer, layer)
      proof fill_by_running(shape, axis, 2 * layer + 1, layer)
      proof sizes_are_small(shape, axis + 1, 2 * layer + 1)
      proof running_grows(shape, axis, 2 * layer + 1, spot.top + 1)
      far = 2 * (layer - spot.top - 1)
      sizes[2 * layer] -= sizes[far]
      sizes[2 * layer + 1] = sizes[2 * layer + 1] - sizes[far + 1] + spot.sides() * sizes[far]
    }

    prove every group in 0..2 * depth { sizes[group] == shape.size(axis + 1, group) } by {
      fill_by_running(shape, axis, group, group / 2)
    }
  }

  sizes
}
