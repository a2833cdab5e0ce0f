// The terms and lemmas that show a sampled point's answer to match the model.

part of sparsegrid

// Whether the model was run at this position's point, with that point's values.
spec fn ModelRun.is_at(self, position: Int, points: Grid, scales: [Scale]) -> Bool {
  points.has(@point)
    and position_for(@point) == position
    and describes(@raised, @point, layer_of(@point))
    and are_values(@values, scales, @point, points.depth)
}

// Whether the corrections up to and including a run's own give its result back.
spec fn ModelRun.is_kept(self, pushed: [Number], step: F64) -> Bool {
  is_within_step(total_of(pushed, @point.size, @raised, 0, 0) * step, @result, step)
}

spec fn are_at(runs: [ModelRun], points: Grid, scales: [Scale]) -> Bool {
  every position, run in runs { run.is_at(position, points, scales) }
}

spec fn are_kept(runs: [ModelRun], pushed: [Number], step: F64) -> Bool {
  runs.size == pushed.size
    and every position, run in runs { run.is_kept(pushed[..position + 1], step) }
}

proof fn one_more_is_kept(
  runs: [ModelRun],
  pushed: [Number],
  step: F64,
  run: ModelRun,
  correction: Number,
) {
  require are_kept(runs, pushed, step), run.is_kept(pushed + [correction], step)
  claim are_kept(runs + [run], pushed + [correction], step)

  prove every position in 0..runs.size {
    (pushed + [correction])[..position + 1] == pushed[..position + 1]
  }

  prove (pushed + [correction])[..runs.size + 1] == pushed + [correction]
}

// Whether a walk is ready for the point at this position. It starts at the first, and otherwise is
// still at the one before.
spec fn is_ready(walk: Walk, position: Int, corrections: Corrections, points: Grid) -> Bool {
  corrections.axes == points.axes
    and corrections.depth == points.depth
    and walk.cursor.axes == points.axes
    and walk.cursor.depth == points.depth
    and corrections.pushed.size == position
    and walk.cursor.position() == max(position - 1, 0)
    and agree_before(walk.coarser, corrections.pushed, walk.coarser.size)
}
