// Adds up the corrections that bear on a question, reading them straight from the packed array.
//
// plan.stet describes the tree of terms. A child's share of the sum is one hat times its correction
// and its own children's shares. The order of each sum here decides an answer's last bits, and the
// tests hold them to the plain version's.

import ./corrections { Corrections }
import ./grid { Grid, Level }
import ./hats { Hat, Spot }
import ./packed { Packed }
import ./plan { Batch, Plan, root }

// The estimate bends at a tick, so there it has one slope above and another below.
pub type Side = above | below

// The slope is the change that crossing the axis's whole range would make at that rate.
pub data Steepest { axis: Int, side: Side, slope: F64 }

pub type Surface {
  pub readonly corrections: Corrections,
  depth: Level,

  // Every question that has no edge hats has this plan.
  usual_plan: Plan,
}

pub fn Surface.new(grid: Grid, take corrections: Corrections) -> Surface {
  depth = grid.depth
  usual_plan = Plan.new(corrections, depth, List.filled(grid.axes, Spot.at(0.5, depth)))
  Surface { corrections, depth, usual_plan }
}

// The estimate for a spot on each axis, and its steepest slope there, which is none if it's flat.
pub fn Surface.estimate_and_steepest(self, spots: [Spot]) -> (F64, Steepest?) {
  if spots.all(spot => spot.top == @depth) { return @follow(@usual_plan, spots) }
  @follow(Plan.new(@corrections, @depth, spots), spots)
}

fn Surface.follow(self, plan: Plan, spots: [Spot]) -> (F64, Steepest?) {
  var hats = List.filled(spots.size * plan.hats_per_axis, Hat {})
  for axis, spot in spots {
    spot.write_hats(@depth, edit hats.chunk(axis, plan.hats_per_axis))
  }

  // A term's rank is its position within its layer, its weight is the product of its hats, and its
  // subtotal is the sum of its children's shares. A hat's pull is how much the estimate grows with
  // its height.
  var ranks = List.filled(plan.listed, u32(0)), weights = List.filled(plan.listed, 0.0)
  var subtotals = List.filled(plan.listed, 0.0), pulls = List.filled(hats.size, 0.0)
  weights[root] = 1.0
  list_terms(plan.batches, hats, edit ranks, edit weights)
  add_up(@corrections.packed, plan.batches, hats, ranks, weights, edit subtotals, edit pulls)

  // A tie goes to the earlier axis, and then to the side above.
  var steepest = Steepest { axis: 0, side: :above, slope: 0.0 }
  for axis, spot in spots {
    var above = 0.0, below = 0.0
    for at in axis * plan.hats_per_axis..(axis + 1) * plan.hats_per_axis {
      above += hats[at].above * pulls[at]
      below += hats[at].below * pulls[at]
    }

    // At the high end of a range, the only cell is below.
    if spot.place < F64(1 << @depth) and above.abs() > steepest.slope.abs() {
      steepest = Steepest { axis, side: :above, slope: above }
    }

    if below.abs() > steepest.slope.abs() {
      steepest = Steepest { axis, side: :below, slope: below }
    }
  }

  estimate = F64(@corrections.middle()) + subtotals[root]
  (estimate, if steepest.slope == 0.0 { none } else { steepest })
}

// From the root to the leaves, finds each term's rank and weight.
fn list_terms(batches: [Batch], hats: [Hat], edit ranks: [u32], edit weights: [F64]) {
  for batch in batches {
    if not batch.lists_children() { continue }
    hat = hats[batch.hat]
    shift = batch.block.skipped + hat.index * batch.block.stride
    for i in 0..Int(batch.count) {
      ranks[batch.children + i] = ranks[batch.parents + i] + shift
      weights[batch.children + i] = weights[batch.parents + i] * hat.height
    }
  }
}

// From the leaves to the root, adds each term to its parent's subtotal and to its hat's pull.
fn add_up(
  packed: Packed,
  batches: [Batch],
  hats: [Hat],
  ranks: [u32],
  weights: [F64],
  edit subtotals: [F64],
  edit pulls: [F64],
) {
  for batch in reverse batches {
    hat = hats[batch.hat]
    shift = hat.index * batch.block.stride
    var pull = 0.0
    for i in 0..Int(batch.count) {
      var total = F64(packed.get(batch.block.run, ranks[batch.parents + i] + shift))
      if batch.lists_children() { total += subtotals[batch.children + i] }
      subtotals[batch.parents + i] += hat.height * total
      pull += weights[batch.parents + i] * total
    }

    pulls[batch.hat] += pull
  }
}
