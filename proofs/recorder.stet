// The terms and lemmas that show the packed array to keep each of the model's results.

part of recorder

// Whether the model was run at this position's point, with that point's values.
pub spec fn ModelRun.is_at(self, position: Int, points: Grid, scales: [Scale]) -> Bool {
  points.has(@point)
    and position_for(@point) == position
    and describes(@raised, @point, layer_of(@point))
    and are_values(@values, scales, @point, points.depth)
}

// Whether the corrections up to and including a run's own give its result back.
pub spec fn ModelRun.is_kept(self, pushed: [Number], step: F64) -> Bool {
  is_within_step(total_of(pushed, @point.size, @raised, 0, 0) * step, @result, step)
}

// Whether the runs are at consecutive positions, from the first on.
pub spec fn are_at(runs: [ModelRun], first: Int, points: Grid, scales: [Scale]) -> Bool {
  every at, run in runs { run.is_at(first + at, points, scales) }
}

// Whether the last corrections give these runs' results back.
pub spec fn are_kept(runs: [ModelRun], pushed: [Number], step: F64) -> Bool {
  first = pushed.size - runs.size
  first >= 0 and every at, run in runs { run.is_kept(pushed[..first + at + 1], step) }
}

proof fn one_more_is_kept(
  runs: [ModelRun],
  pushed: [Number],
  step: F64,
  run: ModelRun,
  correction: Number,
) {
  require are_kept(runs, pushed, step), run.is_kept(pushed + [correction], step)
  claim are_kept(runs + [run], pushed + [correction], step)
}

// The correction that a result gets, given those at the earlier positions. The depth plays no part.
spec fn rounded(earlier: [Number], axes: Int, raised: [Raised], steps: F64) -> Number {
  first = nearest(steps - total_of(earlier + [0], axes, raised, 0, 0))
  rounded_again(first, steps - total_of(earlier + [first], axes, raised, 0, 0))
}

// The same, by a walk's own sums.
spec fn rounded_by(walk: Walk, steps: F64) -> Number {
  first = nearest(steps - walk.estimate(0))
  rounded_again(first, steps - walk.estimate(first))
}

spec fn rounded_again(first: Number, left: F64) -> Number {
  if left.abs() <= 0.5 { first } else { whole(F64(first) + left.round_half_even()) }
}

spec fn nearest(steps: F64) -> Number { whole(steps.round_half_even()) }

// Sampling fails where this gives its default.
spec fn whole(steps: F64) -> Number {
  steps.to_int(-packed.max_magnitude, packed.max_magnitude) else 0
}

proof fn walk_rounds_plainly(walk: Walk, earlier: [Number], steps: F64) {
  require agree_before(walk.coarser, earlier, walk.coarser.size),
    earlier.size == walk.cursor.position()
  claim rounded_by(walk, steps) == rounded(earlier, walk.cursor.axes, walk.cursor.raised, steps)

  estimate_is_right(walk, earlier + [0])
  estimate_is_right(walk, earlier + [nearest(steps - walk.estimate(0))])
}

pub spec fn ModelRun.is_rounded(self, earlier: [Number], correction: Number, step: F64) -> Bool {
  opaque

  correction == rounded(earlier, @point.size, @raised, @result / step)
}

// Whether the last corrections are the ones that these runs' results get.
pub spec fn are_rounded(runs: [ModelRun], pushed: [Number], step: F64) -> Bool {
  first = pushed.size - runs.size
  first >= 0 and every at, run in runs {
    run.is_rounded(pushed[..first + at], pushed[first + at], step)
  }
}

proof fn one_more_is_rounded(
  runs: [ModelRun],
  pushed: [Number],
  step: F64,
  run: ModelRun,
  correction: Number,
) {
  require are_rounded(runs, pushed, step), run.is_rounded(pushed, correction, step)
  claim are_rounded(runs + [run], pushed + [correction], step)
}

// Whether each result can be matched by an answer that's within the limits.
pub spec fn are_allowed(runs: [ModelRun], limits: Limits, step: F64) -> Bool {
  every run in runs { not limits.rule_out(run.result, step) }
}
