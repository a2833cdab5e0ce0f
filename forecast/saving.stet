// Converts between a forecast and the contents of its saved bytes.

part of sparsegrid

fn Forecast.contents(self, label: Str) -> Contents {
  claim result.label == label and @has_contents(result)
  claim never panics

  strips = @surface.corrections.strips(@grid)
  Contents {
    label,
    depth: @grid.depth,
    step: @step,
    assumptions: @assumptions,
    strips,
    limits: @limits,
  }
}

// Anyone can make a checksum fit, so this trusts nothing about the contents.
fn load_contents(contents: Contents) -> Forecast? {
  claim every original: Forecast {
    if original.has_contents(contents) { result is some(found) and found.is_like(original) }
  }

  Contents { depth, step, assumptions, strips, limits, .. } = contents
  if not is_good_step(step) or not limits.are_good() { return none }
  points = Grid.new(assumptions.size, depth) catch _ { return none }
  corrections = try Corrections.of(points, strips, points.size)
  scales = scales_for(assumptions, points.depth) catch _ { return none }
  surface = Surface.new(points, corrections)
  Forecast { grid: points, step, limits, scales, assumptions, surface, runs: proof_only([]) }
}
