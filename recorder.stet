// Turns the model's results into corrections, a point at a time.
//
// It never calls the model itself, so its proofs are the same whatever model a program has.

part proofs/recorder

import ./corrections { Corrections }
import ./grid { Grid, Level, Mark }
import ./grid { grid_size, layer_of, position_for }
import ./packed { Number }
import ./point_estimate { Raised, middle }
import ./point_estimate { agree_before, describes, raised_axes_give_position, total_of }
import ./scale { Scale, are_values, values_of }
import ./sparsegrid { Limits, SampleError, is_within_step }
import ./walk { Walk, estimate_is_right }

// One run of the model. Only proofs keep these.
pub spec data ModelRun { values: List<F64>, result: F64, point: List<Mark>, raised: List<Raised> }

pub type Recorder {
  pub readonly points: Grid,
  pub readonly scales: List<Scale>,
  pub readonly step: F64,
  pub readonly limits: Limits,

  // What to give the model next.
  pub readonly values: List<F64>,
  pub readonly runs: ProofOnly<List<ModelRun>>,
  pub readonly missing: Size,
  pub readonly corrections: Corrections,
  walk: Walk,
}
  claim @corrections.axes == @points.axes and @corrections.depth == @points.depth
  claim @walk.cursor.axes == @points.axes and @walk.cursor.depth == @points.depth
  claim @corrections.pushed.size + @missing == @points.size
  claim @missing == 0 or @walk.cursor.position() == @corrections.pushed.size
  claim agree_before(@walk.coarser, @corrections.pushed, @walk.coarser.size)
  claim are_values(@values, @scales, @walk.cursor.point, @points.depth)
  claim are_at(@runs, @corrections.pushed.size - @runs.size, @points, @scales)

  // Sampling never goes on from a result that wasn't kept.
  claim are_kept(@runs, @corrections.pushed, @step)
  claim are_rounded(@runs, @corrections.pushed, @step)
  claim are_allowed(@runs, @limits, @step)

pub spec fn Recorder.is_for(
  self,
  points: Grid,
  scales: [Scale],
  step: F64,
  limits: Limits,
) -> Bool {
  identical(@points, points)
    and identical(@scales, scales)
    and identical(@step, step)
    and identical(@limits, limits)
}

pub fn Recorder.new(
  take points: Grid,
  take scales: List<Scale>,
  step: F64,
  limits: Limits,
) -> Recorder {
  require scales.size == points.axes
  claim result.is_for(old points, old scales, step, limits) and result.runs.size == 0
  claim result.corrections.pushed.size == 0

  walk = Walk.new(points)
  values = values_of(List.filled(points.axes, middle), scales, points.depth)
  (missing, corrections) = (points.size, Corrections.new(points))
  Recorder {
    points,
    scales,
    step,
    limits,
    values,
    runs: proof_only([]),
    missing,
    corrections,
    walk,
  }
}

// Carries on from the first point of a layer, given the corrections of the layers before it.
internal fn Recorder.at_layer(
  take points: Grid,
  take scales: List<Scale>,
  step: F64,
  limits: Limits,
  layer: Level,
  take corrections: Corrections,
  runs: ProofOnly<List<ModelRun>>,
) -> Recorder {
  spec pushed = (old corrections).pushed
  proved require scales.size == points.axes and 1 <= layer <= points.depth
  proved require corrections.axes == points.axes and corrections.depth == points.depth
  proved require pushed.size == grid_size(points.axes, layer - 1)
  proved require are_at(runs, pushed.size - runs.size, points, scales)
    and are_kept(runs, pushed, step)
    and are_rounded(runs, pushed, step)
    and are_allowed(runs, limits, step)
  claim result.is_for(old points, old scales, step, limits) and identical(result.runs, runs)
  claim result.corrections.pushed == pushed

  var first = List.filled(points.axes, middle), missing = 0
  first[0] = Mark { level: layer, index: 0 }
  for later in layer..points.depth + 1 {
    invariant missing >= 0 and pushed.size + missing == grid_size(points.axes, later - 1)

    missing += points.layer_size(later)
  }

  walk = Walk.at_layer(points, layer, corrections)
  values = values_of(first, scales, points.depth)
  Recorder { points, scales, step, limits, values, runs, missing, corrections, walk }
}

// Takes the model's result for `values`, and moves on to the next point.
pub inline fn Recorder.record(edit self, outcome: F64) fails SampleError {
  require @missing > 0

  // The caller refuses such a result, since `sample` has no limits and mustn't gain that failure.
  require not @limits.rule_out(outcome, @step)
  claim @is_for(old @points, old @scales, old @step, old @limits)
  claim if succeeds {
    @runs.size == old @runs.size + 1 and identical(@runs[..@runs.size - 1], old @runs)
  }

  claim if succeeds {
    @corrections.pushed.size == old @corrections.pushed.size + 1
      and (old @corrections.pushed).is_prefix_of(@corrections.pushed)
  }

  claim if succeeds {
    @runs.last() is some(run)
      and identical(run.values, old @values)
      and identical(run.result, outcome)
  }

  spec run = ModelRun {
    values: @values,
    result: outcome,
    point: @walk.cursor.point,
    raised: @walk.cursor.raised,
  }

  proof raised_axes_give_position(run.point, run.raised, @walk.cursor.layer)
  prove run.is_at(@corrections.pushed.size, @points, @scales)
  spec before = @corrections.pushed
  correction = correction_for(@values, outcome, @walk, @step)
  proof walk_rounds_plainly(@walk, before, outcome / @step)
  proof one_more_is_rounded(@runs, before, @step, run, correction)

  // A step near the limit of an F64's precision can be lost in a sum, so each point's answer is
  // tried. Later points won't change it, since their hats are 0 here.
  if not is_kept(outcome, @walk.estimate_with(correction), @step) { fail :step_too_fine(@values) }

  @corrections.push(correction)
  proof estimate_is_right(@walk, @corrections.pushed)
  proof one_more_is_kept(@runs, before, @step, run, correction)
  @runs = proof_only(@runs + [run])
  @missing -= 1
  if @missing > 0 { @walk.advance(@corrections, @scales, edit @values) }
}

// Hands over what a forecast keeps, without copying it.
pub fn Recorder.finish(take self) -> (Grid, List<Scale>, Corrections) {
  spec last = old self
  claim identical(result.0, last.points) and identical(result.1, last.scales)
  claim result.2.axes == last.points.axes and result.2.depth == last.points.depth
  claim result.2.pushed == last.corrections.pushed
  claim are_kept(last.runs, result.2.pushed, last.step)
  claim are_rounded(last.runs, result.2.pushed, last.step)

  (take @points, take @scales, take @corrections)
}

// The estimate comes from corrections that are already rounded, so this one makes up for their
// rounding too, and errors don't pile up from layer to layer.
inline fn correction_for(values: [F64], outcome: F64, walk: Walk, step: F64) -> Number {
  claim if succeeds { result == rounded_by(walk, outcome / step) }

  if not outcome.is_finite() { fail SampleError.not_finite(values) }

  // Half a step has to round to 0, or an assumption that the model ignores would get corrections.
  steps = outcome / step
  first = number_for((steps - walk.estimate_with(0)).round_half_even(), values)

  // A large difference can lose its last bits, and be rounded the wrong way. An ignored assumption
  // would pick up what that leaves too, so it's rounded again.
  left = steps - walk.estimate_with(first)
  if left.abs() <= 0.5 { first } else { number_for(F64(first) + left.round_half_even(), values) }
}

inline fn number_for(steps: F64, values: [F64]) -> Number {
  steps.to_int(-packed.max_magnitude, packed.max_magnitude)
    else fail SampleError.step_too_fine(values)
}

fn is_kept(result: F64, steps: F64, step: F64) -> Bool { (steps * step - result).abs() <= step }
