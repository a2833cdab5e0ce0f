// The terms that the calls' claims use, and the lemmas that show an answer to match the model, and
// a deepened forecast to match a fresh one.

part of sparsegrid

// The position of the first of the model's runs.
pub spec fn Forecast.first_run(self) -> Int { @grid.size - @runs.size }

// Each point's correction, in steps, by position.
spec fn Forecast.corrections(self) -> List<Number> { @surface.corrections.pushed }

// Whether there's one value for each assumption, and each is in its range.
pub spec fn are_within(values: [F64], assumptions: [Assumption]) -> Bool {
  values.size == assumptions.size
    and every axis, range in assumptions { range.low <= values[axis] <= range.high }
}

pub spec fn is_within_step(answer: F64, result: F64, step: F64) -> Bool {
  (answer - result).abs() <= step
}

// Whether moving the assumption to the driver's side is said to raise the answer, or to lower it.
spec fn Driver.raises(self) -> Bool {
  if @side is :above { @slope > 0.0 } else { @slope < 0.0 }
}

spec fn Driver.lowers(self) -> Bool {
  if @side is :above { @slope < 0.0 } else { @slope > 0.0 }
}

pub spec fn Forecast.is_saved_as(self, bytes: [u8], label: Str) -> Bool {
  is_encoding(bytes, @contents(label))
}

// Whether two forecasts have the same settings, and the same correction at every position.
pub spec fn Forecast.is_like(self, other: Forecast) -> Bool {
  identical(@assumptions, other.assumptions)
    and identical(@scales, other.scales)
    and @grid.depth == other.grid.depth
    and identical(@step, other.step)
    and identical(@limits, other.limits)
    and @corrections() == other.corrections()
}

// However a forecast was reached, it has the corrections that sampling afresh gives for the same
// results, at its own depth or a greater one. Any that were loaded have to be right already.
pub proof fn matches_fresh_sample(forecast: Forecast, fresh: Forecast) {
  spec first = forecast.first_run()

  require fresh.first_run() == 0, fresh.grid.axes == forecast.grid.axes
  require fresh.grid.size >= forecast.grid.size, identical(fresh.step, forecast.step)
  require forecast.corrections()[..first] == fresh.corrections()[..first]
  require every at, run in forecast.runs { identical(run.result, fresh.runs[first + at].result) }

  claim forecast.corrections().is_prefix_of(fresh.corrections())

  corrections_match(forecast, fresh, forecast.grid.size)
}

// The model is only ever given values within its ranges.
proof fn model_runs_within_ranges(forecast: Forecast, at: Int) {
  require 0 <= at < forecast.runs.size

  claim are_within(forecast.runs[at].values, forecast.assumptions)

  values = forecast.runs[at].values
  prove every axis, range in forecast.assumptions { range.low <= values[axis] <= range.high } by {
    mark_is_found(forecast, at, axis)
  }
}

// An estimate that's held to a limit either gets closer to the result, or stops at a limit that the
// result is no more than a step past.
proof fn held_stays_near(limits: Limits, estimate: F64, outcome: F64, step: F64) {
  require limits.are_good(), is_good_step(step), not limits.rule_out(outcome, step)
  claim if is_within_step(estimate, outcome, step) {
    is_within_step(limits.passed_by(estimate) else estimate, outcome, step)
  }
}

proof fn level_is_in_layer(point: [Mark], axis: Int) {
  require are_marks(point), 0 <= axis < point.size
  claim point[axis].level <= layer_of(point[..axis]) + point[axis].level <= layer_of(point)
}

// Whether a question about a run's values leads back to its mark on this axis.
spec fn Forecast.finds_mark(self, run: ModelRun, axis: Int) -> Bool {
  if not (0 <= axis < min(@scales.size, min(run.values.size, run.point.size))) { return false }
  tick = @scales[axis].tick_at(run.values[axis]) else return false
  0 <= tick <= 1 << @grid.depth
    and mark_at(tick, @grid.depth) == run.point[axis]
    and layer_of(run.point[..axis]) + run.point[axis].level <= @grid.depth
}

proof fn mark_is_found(forecast: Forecast, at: Int, axis: Int) {
  require 0 <= at < forecast.runs.size, 0 <= axis < forecast.grid.axes
  claim forecast.finds_mark(forecast.runs[at], axis)

  (run, scale, depth) = (forecast.runs[at], forecast.scales[axis], forecast.grid.depth)
  prove run.is_at(forecast.first_run() + at, forecast.grid, forecast.scales) and scale.finds_ticks()
  mark_converts_back(run.point[axis], depth)
}

// The finished array gives a run the estimate that it had when its own correction was the last.
proof fn run_is_kept(forecast: Forecast, at: Int, raised: [Raised]) {
  require 0 <= at < forecast.runs.size

  spec run = forecast.runs[at]

  require describes(raised, run.point, layer_of(run.point))

  claim is_within_step(
    total_of(forecast.surface.corrections.pushed, forecast.grid.axes, raised, 0, 0) * forecast.step,
    run.result,
    forecast.step,
  )

  (pushed, layer) = (forecast.surface.corrections.pushed, layer_of(run.point))
  position = forecast.first_run() + at
  prove run.is_at(position, forecast.grid, forecast.scales)
  prove run.is_kept(pushed[..position + 1], forecast.step)
  raised_axes_agree(run.point, raised, run.raised, layer, 0)
  raised_axes_give_position(run.point, raised, layer)
  rank_is_in_layer(run.point)
  estimate_stays(pushed[..position + 1], pushed, run.point, raised, layer)
}

spec fn is_scale_for(scale: Scale, range: Assumption, depth: Level) -> Bool {
  identical(Scale.of(range.low, range.high, depth), some(scale))
    and identical(scale.low, range.low)
    and identical(scale.high, range.high)
    and scale.cells == 1 << depth
    and scale.finds_ticks()
}

spec fn are_scales_for(scales: [Scale], assumptions: [Assumption], depth: Level) -> Bool {
  scales.size == assumptions.size
    and every axis, scale in scales { is_scale_for(scale, assumptions[axis], depth) }
}

// A run is at the same position of a deeper grid, and has that point's values there too.
proof fn run_stays_put(forecast: Forecast, at: Int, points: Grid, scales: [Scale]) {
  spec depth = forecast.grid.depth

  require 0 <= at < forecast.runs.size
  require points.axes == forecast.grid.axes, points.depth >= depth, scales.size == points.axes
  require every axis, scale in scales {
    scale.keeps_marks(points.depth, forecast.scales[axis], depth, depth + 1)
  }

  claim forecast.runs[at].is_at(forecast.first_run() + at, points, scales)

  run = forecast.runs[at]
  prove run.is_at(forecast.first_run() + at, forecast.grid, forecast.scales)
}

spec fn Forecast.has_contents(self, contents: Contents) -> Bool {
  identical(contents.assumptions, @assumptions)
    and contents.depth == @grid.depth
    and identical(contents.step, @step)
    and identical(contents.limits, @limits)
    and numbers_of(contents.strips) == @corrections()
    and are_blocks_of(contents.strips, @grid.axes)
}

// Each correction follows from its result and the earlier ones, so they match one after another.
proof fn corrections_match(forecast: Forecast, fresh: Forecast, end: Int) {
  spec first = forecast.first_run()

  require fresh.first_run() == 0, fresh.grid.axes == forecast.grid.axes
  require first <= end <= forecast.grid.size <= fresh.grid.size,
    identical(fresh.step, forecast.step)
  require forecast.corrections()[..first] == fresh.corrections()[..first]
  require every at, run in forecast.runs { identical(run.result, fresh.runs[first + at].result) }

  claim forecast.corrections()[..end] == fresh.corrections()[..end]

  decreases end - first

  if end > first {
    position = end - 1
    (run, other) = (forecast.runs[position - first], fresh.runs[position])
    corrections_match(forecast, fresh, position)
    positions_differ(run.point, other.point)
    raised_axes_agree(run.point, run.raised, other.raised, layer_of(run.point), 0)
    prove run.is_rounded(
      forecast.corrections()[..position],
      forecast.corrections()[position],
      fresh.step,
    )
    prove other.is_rounded(
      fresh.corrections()[..position],
      fresh.corrections()[position],
      fresh.step,
    )
  }
}
