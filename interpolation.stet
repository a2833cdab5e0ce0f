// Adds up the corrections that bear on a question, reading them straight from the packed array.

import ./corrections { Corrections }
import ./grid { Grid, Level }
import ./hats { Hat, Spot }
import ./packed { lanes }
import ./plan { Plan }
import ./terms { Terms }

// The estimate bends at a tick, so there it has one slope above and another below.
pub type Side = above | below

// The slope is the change that crossing the axis's whole range would make at that rate.
pub data Steepest { axis: Int, side: Side, slope: F64 }

pub type Surface {
  pub readonly corrections: Corrections,
  depth: Level,

  // Every question that has no edge hats has this plan.
  usual_plan: Plan,

  // The steepest axis's rough slope is never further than this below the largest rough slope.
  margin: F64,
}

pub fn Surface.new(grid: Grid, take corrections: Corrections) -> Surface {
  claim identical(result.corrections, old corrections)

  depth = grid.depth
  usual_plan = Plan.new(corrections, depth, List.filled(grid.axes, Spot.at(0.5, depth)))
  margin = margin_for(usual_plan, corrections)
  Surface { corrections, depth, usual_plan, margin }
}

// A rough slope and an exact one add up the same terms in different orders. Each is off by at most
// half an epsilon of all the terms' sizes for every rounding, and two axes have four such errors.
// This allows twice that.
fn margin_for(usual_plan: Plan, corrections: Corrections) -> F64 {
  // The root's children have no batches, so every block is counted once more for them.
  var terms = F64(corrections.blocks.size)
  var sizes = corrections.blocks.sum(block => F64(block.run.bound()))
  for batch in usual_plan.batches {
    terms += F64(batch.count)
    sizes += F64(batch.count) * F64(corrections.blocks[batch.block].run.bound())
  }

  (roundings, steepest_hat) = (terms + F64(lanes), F64(1 << usual_plan.depth))
  4.0 * F64.epsilon() * roundings * sizes * steepest_hat
}

// The estimate for a spot on each axis, and its steepest slope there, which is none if it's flat.
pub fn Surface.estimate_and_steepest(self, spots: [Spot]) -> (F64, Steepest?) {
  if spots.all(spot => spot.top == @depth) { return @follow(@usual_plan, spots) }
  @follow(Plan.new(@corrections, @depth, spots), spots)
}

fn Surface.follow(self, plan: Plan, spots: [Spot]) -> (F64, Steepest?) {
  var hats = List.filled(spots.size * @depth, Hat {})
  for axis, spot in spots { spot.write_hats(@depth, edit hats.chunk(axis, @depth)) }

  var terms = Terms.list(@corrections, plan, hats), roughly_most = 0.0
  (estimate, steepness) = terms.add_up(@corrections, plan, hats)
  for slope in steepness {
    roughly_most = if slope > roughly_most { slope } else { roughly_most }
  }

  // An exact slope is slow to add up, so only the axes that could be the steepest get one. A tie
  // goes to the earlier axis, and then to the side above.
  var steepest = Steepest { axis: 0, side: :above, slope: 0.0 }
  for axis, spot in spots {
    if steepness[axis] < roughly_most - @margin { continue }
    (above, below) = terms.exact_slopes(@corrections, plan, axis, hats.chunk(axis, @depth))

    // At the high end of a range, the only cell is below.
    if spot.place < F64(1 << @depth) and above.abs() > steepest.slope.abs() {
      steepest = Steepest { axis, side: :above, slope: above }
    }

    if below.abs() > steepest.slope.abs() {
      steepest = Steepest { axis, side: :below, slope: below }
    }
  }

  (estimate, if steepest.slope == 0.0 { none } else { steepest })
}
