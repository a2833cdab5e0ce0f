// Checks a question at a sampled point against the sum that sampling made there.

part of sparsegrid

// Converts a question's sum from steps to the model's units.
//
// At a sampled point, a question's estimate has to be the one that `sample` checked. Its batches
// add the same terms and some zeros, but that's not proved, since it takes reasoning about floats.
// If the two ever differ, then no other answer can be trusted either.
inline fn Forecast.checked_estimate(self, steps: F64, values: [F64]) -> F64 {
  claim identical(result, steps * @step) or result == steps * @step
  claim every run in @runs {
    if identical(values, run.values) { is_within_step(result, run.result, @step) }
  }

  point = @point_with(values) else return steps * @step
  raised = raised_axes(point)
  sampled = estimate_at(@surface.corrections, raised)
  prove every at, run in @runs {
    if identical(values, run.values) { is_within_step(sampled * @step, run.result, @step) }
  } by {
    run_is_kept(self, at, raised)
  }

  if sampled != steps { sums_disagree() }
  sampled * @step
}

fn sums_disagree() -> never {
  panic("a sampled point's estimate is the same however it's added up")
}

// The sampled point that has these values, if any.
fn Forecast.point_with(self, values: [F64]) -> List<Mark>? {
  claim if result is some(found) { @grid.has(found) }
  claim every run in @runs {
    if identical(values, run.values) { result == some(run.point) }
  }

  var point = List<Mark>(), layer = 0
  for axis, scale in @scales {
    invariant point.size == axis
      and are_marks(point)
      and layer == layer_of(point)
      and layer <= @grid.depth
    invariant every run in @runs {
      if identical(values, run.values) { point == run.point[..axis] }
    }

    prove every at, run in @runs {
      if identical(values, run.values) { @finds_mark(run, axis) }
    } by {
      mark_is_found(self, at, axis)
    }

    mark = mark_at(try scale.tick_at(values[axis]), @grid.depth)
    layer += mark.level
    if layer > @grid.depth { return none }
    point.push(mark)
  }

  point
}
