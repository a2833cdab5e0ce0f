// The terms and lemmas that show the packed array to keep each of the model's results.

part of sampler

// Whether the model was run at this position's point, with that point's values.
pub spec fn ModelRun.is_at(self, position: Int, points: Grid, scales: [Scale]) -> Bool {
  points.has(@point)
    and position_for(@point) == position
    and describes(@raised, @point, layer_of(@point))
    and are_values(@values, scales, @point, points.depth)
}

// Whether the corrections up to and including a run's own give its result back.
pub spec fn ModelRun.is_kept(self, pushed: [Number], step: F64) -> Bool {
  is_within_step(total_of(pushed, @point.size, @raised, 0, 0) * step, @result, step)
}

// Whether the runs are at consecutive positions, from the first on.
pub spec fn are_at(runs: [ModelRun], first: Int, points: Grid, scales: [Scale]) -> Bool {
  every at, run in runs { run.is_at(first + at, points, scales) }
}

// Whether the last corrections give these runs' results back.
pub spec fn are_kept(runs: [ModelRun], pushed: [Number], step: F64) -> Bool {
  first = pushed.size - runs.size
  first >= 0 and every at, run in runs { run.is_kept(pushed[..first + at + 1], step) }
}

proof fn one_more_is_kept(
  runs: [ModelRun],
  pushed: [Number],
  step: F64,
  run: ModelRun,
  correction: Number,
) {
  require are_kept(runs, pushed, step), run.is_kept(pushed + [correction], step)
  claim are_kept(runs + [run], pushed + [correction], step)
}
