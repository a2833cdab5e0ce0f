// The allowances for floating-point error. None of them has to do with rounding to the step.
//
//   Name            What it allows for                                 Units
//   slope_error     a rough slope's distance from the exact one        steps over a whole range
//   tie_width       error that parts equal slopes, or tilts flat ones  steps over a whole range
//   sum_error       error in adding up an estimate                     steps
//   value_error     error in a value, which scale.stet works out       the assumption's own
//   max_limit_gap   the most that those two may explain, at a limit    steps

import ./corrections { Corrections, block_has_its_points }
import ./packed { lanes }
import ./plan { Plan, batch_has_axis }
import ./scale { Scale }
import ./steepest { Slopes }

// These are worst cases for a whole grid.
pub type Allowances { pub readonly slope_error: F64, sum_error: F64 }

// Each operation puts a sum off by at most half an epsilon of all its terms' sizes, and these allow
// twice what that can come to. That isn't proved, so it's tested.
internal fn Allowances.new(usual_plan: Plan, corrections: Corrections) -> Allowances {
  proved require usual_plan.depth == corrections.depth
    and usual_plan.shape.axes() == corrections.axes
  claim never panics

  (axes, depth) = (corrections.axes, corrections.depth)
  (terms, sizes) = count_terms(usual_plan, corrections)

  // A rough slope and an exact one add up the same terms in different orders, so both can be off.
  steepest_hat = F64(1 << depth)
  slope_error = 2.0 * F64.epsilon() * (terms + F64(lanes)) * sizes * steepest_hat

  // An estimate's sum is nested, so a term goes through at most one operation for each hat, and
  // three more for each axis that it raises. Four more are for the middle, the step, their product
  // and the limit that it's compared with.
  operations = (F64(axes) + 3.0) * F64(depth) + 4.0
  Allowances { slope_error, sum_error: F64.epsilon() * operations * sizes }
}

// The most terms that a question can have, and the most that their corrections' sizes add up to.
fn count_terms(usual_plan: Plan, corrections: Corrections) -> (F64, F64) {
  proved require usual_plan.depth == corrections.depth
    and usual_plan.shape.axes() == corrections.axes
  claim never panics

  // The root's children have no batches, so every block is counted once more for them.
  var terms = F64(corrections.blocks.size)
  var sizes = corrections.blocks.sum(block => F64(block.run.bound()))
  for at, batch in usual_plan.batches {
    proof batch_has_axis(usual_plan, at, corrections.axes)
    proof block_has_its_points(corrections, batch.name.axis, batch.name.group / 2, batch.name.level)
    terms += F64(batch.count)
    sizes += F64(batch.count) * F64(corrections.blocks[batch.block].run.bound())
  }

  (terms, sizes)
}

// Slopes this close count as tied, since error alone could part them. The slope error is for the
// worst place on the grid, so with a huge result elsewhere it could hide slopes that are real. So
// this is never more than half a step over a whole range, which the step could hide anyway.
pub fn Allowances.tie_width(self) -> F64 {
  claim 0.0 <= result <= 0.5

  if 0.0 <= @slope_error < 0.5 { @slope_error } else { 0.5 }
}

// Huge results can make the worst case any size, but half a step is never put down to error. This
// stops short of that, since the gap has some error of its own.
const max_limit_gap = 0.49

// Whether error could be all of a gap, in steps, between an estimate and a limit. That's error in
// its sum, and in the question's values, which moves it along its slopes.
pub inline fn Allowances.could_explain(self, gap: F64, slopes: [Slopes], scales: [Scale]) -> Bool {
  if not (gap <= max_limit_gap) { return false }
  var estimate_error = @sum_error
  for axis, scale in scales {
    estimate_error += slopes[axis].steepness() * scale.value_error_share()
  }

  gap <= estimate_error
}
