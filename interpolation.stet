// Finds the terms that bear on a question, among a grid's finished corrections. Adding them up
// gives its estimate and its slopes, in steps. Nothing here knows of limits or picks a driver.

import ./corrections { Corrections, block_has_its_points }
import ./grid { Grid, Level, is_within_limit }
import ./hats { Hat, Spot }
import ./packed { lanes }
import ./plan { Plan, Reach, batch_has_axis, shape_for }
import ./terms { Question, Terms, are_matched, has_hats }

pub type Surface {
  pub readonly corrections: Corrections,
  pub readonly depth: Level,

  // Every question that has no edge hats has this plan.
  usual_plan: Plan,

  // A rough slope is never further than this from the exact one.
  pub readonly margin: F64,

  // Rounding in its sum never moves an estimate by more steps than this.
  pub readonly rounding: F64,
}
  claim @corrections.depth == @depth and @corrections.has_layers(@depth + 1)
  claim @usual_plan.depth == @depth and @usual_plan.shape.axes() == @corrections.axes
  claim every reach in @usual_plan.shape.reaches {
    reach == Reach { top: @depth, has_twins: false }
  }

internal fn Surface.new(grid: Grid, take corrections: Corrections) -> Surface {
  proved require corrections.axes == grid.axes and corrections.depth == grid.depth
  proved require corrections.pushed.size == grid.size
  claim identical(result.corrections, old corrections)
  claim never panics

  depth = grid.depth
  off_the_lines = Spot { place: 0.5, above: 0, below: 0, top: depth }
  usual_plan = Plan.new(corrections, depth, List.filled(grid.axes, off_the_lines))

  // A sum is off by at most half an epsilon of all its terms' sizes for every rounding, and these
  // allow twice what that can come to. That isn't proved, so it's tested.
  (terms, sizes) = count_terms(usual_plan, corrections)

  // A rough slope and an exact one add up the same terms in different orders, so both can be off.
  steepest_hat = F64(1 << depth)
  margin = 2.0 * F64.epsilon() * (terms + F64(lanes)) * sizes * steepest_hat

  // An estimate's sum is nested, so a term is rounded at most once for each hat, and three more
  // times for each axis that it raises. Four more are for the middle, the step, their product and
  // the limit that it's compared with.
  roundings = (F64(grid.axes) + 3.0) * F64(depth) + 4.0
  rounding = F64.epsilon() * roundings * sizes
  Surface { corrections, depth, usual_plan, margin, rounding }
}

// The most terms that a question can have, and the most that their corrections' sizes add up to.
fn count_terms(usual_plan: Plan, corrections: Corrections) -> (F64, F64) {
  proved require usual_plan.depth == corrections.depth
    and usual_plan.shape.axes() == corrections.axes
  claim never panics

  // The root's children have no batches, so every block is counted once more for them.
  var terms = F64(corrections.blocks.size)
  var sizes = corrections.blocks.sum(block => F64(block.run.bound()))
  for at, batch in usual_plan.batches {
    proof batch_has_axis(usual_plan, at, corrections.axes)
    proof block_has_its_points(corrections, batch.name.axis, batch.name.group / 2, batch.name.level)
    terms += F64(batch.count)
    sizes += F64(batch.count) * F64(corrections.blocks[batch.block].run.bound())
  }

  (terms, sizes)
}

// Slopes this close count as tied, since rounding alone could part them. The margin is for the
// worst place on the grid, so with a huge result elsewhere it could hide slopes that are real. So
// it's never more than half a step over a whole range, which the step could hide anyway.
pub fn Surface.tolerance(self) -> F64 {
  claim 0.0 <= result <= 0.5

  if 0.0 <= @margin < 0.5 { @margin } else { 0.5 }
}

// One question's hats and plan. Its terms borrow them, so they need a value of their own.
pub type Layout {
  pub readonly surface: read Surface,
  pub readonly spots: [Spot],
  pub readonly hats: List<Hat>,

  // This is none if the usual plan will do.
  own_plan: Plan?,
}
  claim @plan().shape == shape_for(@spots, @surface.depth)
  claim are_matched(@surface.corrections, @plan(), @hats)

// Takes a spot on each axis.
internal inline fn Surface.lay_out(self, spots: [Spot]) -> Layout {
  proved require spots.size == @corrections.axes and every spot in spots { spot.fits(@depth) }
  claim identical(result.surface, self) and identical(result.spots, spots)
  claim identical(result.hats, hats_for(spots, @depth))

  is_usual = spots.all(spot => spot.top == @depth)
  own_plan = if is_usual { none } else { some(Plan.new(@corrections, @depth, spots)) }
  Layout { surface: self, spots, hats: hats_for(spots, @depth), own_plan }
}

inline fn Layout.plan(self) -> read Plan {
  if @own_plan is some(own) { own } else { @surface.usual_plan }
}

// Lists the question's terms, ready for `Terms.add_up`, which is proved to give their plain sum.
internal inline fn Layout.terms(self) -> Terms {
  spec shape = shape_for(@spots, @surface.depth)
  claim identical(result.question(), Question {
    shape,
    hats: @hats,
    by_position: @surface.corrections.pushed,
  })

  claim result.is_fresh()

  Terms.list(@surface.corrections, @plan(), @hats)
}

// Lists the hats of levels 1 and up, axis by axis.
inline fn hats_for(spots: [Spot], depth: Level) -> List<Hat> {
  proved require is_within_limit(spots.size, depth) and every spot in spots { spot.fits(depth) }
  spec shape = shape_for(spots, depth)
  claim result.size == spots.size * depth
    and every axis in 0..spots.size { has_hats(shape, result, axis) }
  claim never panics

  var hats = List.filled(spots.size * depth, Hat {})
  for axis, spot in spots { spot.write_hats(depth, edit hats.chunk(axis, depth)) }

  hats
}
