// Times sampling and questions on grids of many shapes, from tiny to lopsided. The model is a cheap
// one, so that the sampling time is the package's own.
import random
import sparsegrid { Assumption, Forecast }
import extra/timing

fn model(values: [F64]) -> F64 { 1e5 * (2.0 * values.sum() / F64(values.size)).exp() }

fn time_grid(axes: Int, depth: Int, step: F64) {
  assumptions = List.filled(axes, Assumption { name: "x", low: 0.0, high: 1.0 })
  start = Clock.monotonic()
  forecast = Forecast.sample(assumptions, depth, step, model)
  took = Clock.monotonic() - start
  sizes = "{forecast.grid.size} points, {forecast.packed_size()} bytes"
  Console.print("{axes} assumptions, depth {depth}, step {step}: {sizes}, {took}")

  var rng = random.new(1)
  questions = List.filled_by(256, _ => List.filled_by(axes, _ => rng.float()))
  anywhere = timing.inputs(questions)

  // A value on a grid line has a slope on each side.
  on_a_line = timing.inputs(questions.map(values => values[1..] + [0.5]))
  report = timing.run((edit bench) => {
    bench.time("anywhere", anywhere, values => forecast.ask(values))
    bench.time("on a line", on_a_line, values => forecast.ask(values))
  })

  Console.print(report.text())
}

fn main() {
  for (axes, depth) in [(1, 1), (2, 4), (8, 3), (8, 5), (1, 18), (3, 12), (20, 4), (200, 2)] {
    time_grid(axes, depth, 0.01)
  }

  // This step is so fine that the sums at the sampled points have floating-point error.
  time_grid(8, 6, 1e-9)
}
