// Checks the settings and runs the model, for a new forecast or a deeper one.

part of sparsegrid

fn sample_afresh<E>(
  assumptions: [Assumption],
  depth: Int,
  step: F64,
  limits: Limits,
  model: fn([F64]) -> F64 fails E,
) -> Forecast fails GridError | SampleError | E {
  require limits.are_good()
  claim if succeeds { identical(result.assumptions, assumptions) }
  claim if succeeds { result.grid.depth == depth and identical(result.step, step) }
  claim if succeeds { result.first_run() == 0 and identical(result.limits, limits) }

  if not is_good_step(step) { fail SampleError.bad_step }
  points = Grid.new(assumptions.size, depth)
  scales = scales_for(assumptions, points.depth)
  run_model(Recorder.new(points, scales, step, limits), assumptions, model)
}

// Runs the model at each point that the recorder lacks, and makes the forecast. If there are
// limits, the model has to pass its results through `Limits.admit`. That isn't done here, since
// `sample` would then gain its failure. It's inline because that makes a user's first build
// quicker.
inline fn run_model<E>(
  take recorder: Recorder,
  assumptions: [Assumption],
  model: fn([F64]) -> F64 fails E,
) -> Forecast fails SampleError | E {
  spec start = old recorder
  proved require are_scales_for(start.scales, assumptions, start.points.depth)
  proved require is_good_step(start.step) and start.limits.are_good()
  claim if succeeds {
    identical(result.assumptions, assumptions)
      and start.is_for(result.grid, result.scales, result.step, result.limits)
  }

  // What the recorder already had stays as it is.
  claim if succeeds { start.corrections.pushed.is_prefix_of(result.corrections()) }
  claim if succeeds {
    result.runs.size == start.runs.size + start.missing
      and identical(result.runs[..start.runs.size], start.runs)
  }

  for done in 0..recorder.missing {
    // The settings never change, and each pass adds one correction and one run.
    invariant recorder.is_for(start.points, start.scales, start.step, start.limits)
    invariant start.corrections.pushed.is_prefix_of(recorder.corrections.pushed)
      and recorder.missing == start.missing - done
    invariant recorder.runs.size == start.runs.size + done
      and identical(recorder.runs[..start.runs.size], start.runs)

    recorder.record(model(recorder.values))
  }

  (step, limits, runs) = (recorder.step, recorder.limits, recorder.runs)
  (points, scales, corrections) = recorder.finish()
  surface = Surface.new(points, corrections)
  Forecast { grid: points, step, limits, scales, assumptions, surface, runs }
}

// A recorder for a deeper grid, which has this forecast's points already.
fn Forecast.recorder_for(self, take points: Grid, take scales: List<Scale>) -> Recorder {
  proved require points.axes == @grid.axes
    and points.depth > @grid.depth
    and scales.size == points.axes
  claim result.is_for(old points, old scales, @step, @limits) and identical(result.runs, @runs)
  claim result.corrections.pushed == @corrections() and @grid.size <= result.points.size

  for axis, scale in scales {
    if not scale.agrees_with(points.depth, @scales[axis], @grid.depth) {
      panic("an old point has the same values on a deeper grid")
    }
  }

  prove every at, run in @runs { run.is_at(@first_run() + at, points, scales) } by {
    run_stays_put(self, at, points, scales)
  }

  // Positions go by layer, and a correction only depends on the layers before its own.
  corrections = Corrections.of(points, @surface.corrections.strips(@grid), @grid.size)
    else panic("a deeper grid starts with the same blocks")

  Recorder.at_layer(points, scales, @step, @limits, @grid.depth + 1, corrections, @runs)
}

fn is_good_step(step: F64) -> Bool { step.is_finite() and step > 0.0 }

fn scales_for(assumptions: [Assumption], depth: Level) -> List<Scale> fails SampleError {
  claim if succeeds { are_scales_for(result, assumptions, depth) }
  claim every scales: List<Scale> {
    if are_scales_for(scales, assumptions, depth) { succeeds and identical(result, scales) }
  }

  assumptions.map(assumption => scale_for(assumption, depth))
}

fn scale_for(range: Assumption, depth: Level) -> Scale fails SampleError {
  claim if succeeds { is_scale_for(result, range, depth) }
  claim if Scale.of(range.low, range.high, depth) is some(found) and found.finds_ticks() {
    succeeds
  }

  scale = Scale.of(range.low, range.high, depth) else fail :bad_range(range)
  if not scale.finds_every_tick() { fail :bad_range(range) }
  scale
}
