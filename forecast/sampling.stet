// Checks the settings and runs the model, for a new forecast or a deeper one.

part of sparsegrid

fn forecast_of<E>(
  assumptions: [Assumption],
  depth: Int,
  step: F64,
  limits: Limits,
  model: fn([F64]) -> F64 fails E,
) -> Forecast fails GridError | SampleError | E {
  require limits.are_good()
  claim if succeeds { identical(result.assumptions, assumptions) }
  claim if succeeds { result.grid.depth == depth and identical(result.step, step) }
  claim if succeeds { result.first_run() == 0 and identical(result.limits, limits) }

  if not is_good_step(step) { fail SampleError.bad_step }
  points = Grid.new(assumptions.size, depth)
  scales = scales_for(assumptions, points.depth)

  var sampler = Sampler.new(points, scales, step, limits)
  for position in 0..points.size {
    invariant sampler.runs.size == position and sampler.is_for(points, scales, step, limits)

    sampler.record(model(sampler.values))
  }

  runs = sampler.runs
  surface = Surface.new(points, sampler.finish())
  Forecast { grid: points, step, limits, scales, assumptions, surface, runs }
}

// A sampler for a deeper grid, which has this forecast's points already.
fn Forecast.sampler_for(self, points: Grid, scales: [Scale]) -> Sampler {
  proved require points.axes == @grid.axes
    and points.depth > @grid.depth
    and scales.size == points.axes
  claim result.is_for(points, scales, @step, @limits) and identical(result.runs, @runs)
  claim result.corrections.pushed == @corrections() and @grid.size <= points.size

  for axis, scale in scales {
    if not scale.agrees_with(points.depth, @scales[axis], @grid.depth) {
      panic("an old point has the same values on a deeper grid")
    }
  }

  prove every at, run in @runs { run.is_at(@first_run() + at, points, scales) } by {
    run_stays_put(self, at, points, scales)
  }

  // Positions go by layer, and a correction only depends on the layers before its own.
  corrections = Corrections.of(points, @surface.corrections.strips(@grid), @grid.size)
    else panic("a deeper grid starts with the same blocks")

  Sampler.at_layer(points, scales, @step, @limits, @grid.depth + 1, corrections, @runs)
}

fn is_good_step(step: F64) -> Bool { step.is_finite() and step > 0.0 }

fn scales_for(assumptions: [Assumption], depth: Level) -> List<Scale> fails SampleError {
  claim if succeeds { are_scales_for(result, assumptions, depth) }
  claim every scales: List<Scale> {
    if are_scales_for(scales, assumptions, depth) { succeeds and identical(result, scales) }
  }

  assumptions.map(assumption => scale_for(assumption, depth))
}

fn scale_for(range: Assumption, depth: Level) -> Scale fails SampleError {
  claim if succeeds { is_scale_for(result, range, depth) }
  claim if Scale.of(range.low, range.high, depth) is some(found) and found.finds_ticks() {
    succeeds
  }

  scale = Scale.of(range.low, range.high, depth) else fail :bad_range(range)
  if not scale.finds_every_tick() { fail :bad_range(range) }
  scale
}
