// Times sampling and questions with eight assumptions. The model is a cheap one, so that the
// sampling time is the package's own.
import random
import sparsegrid { Assumption, Forecast }
import extra/timing

fn model(values: [F64]) -> F64 { 1e5 * (values.sum() / 4.0).exp() }

fn main() {
  assumptions = List.filled(8, Assumption { name: "x", low: 0.0, high: 1.0 })
  var rng = random.new(1)
  questions = List.filled_by(256, _ => List.filled_by(8, _ => rng.float()))
  anywhere = timing.inputs(questions)

  // A value on a grid line has two slopes, which takes a second pass.
  on_a_line = timing.inputs(questions.map(values => values[1..] + [0.5]))

  for depth in [3, 5, 7] {
    start = Clock.monotonic()
    forecast = Forecast.sample(assumptions, depth, 1.0, model)
    took = Clock.monotonic() - start
    Console.print(
      "depth {depth}: {forecast.grid.size} points, {forecast.packed_size()} bytes, {took}"
    )

    report = timing.run((edit bench) => {
      bench.time("anywhere", anywhere, values => forecast.ask(values))
      bench.time("on a line", on_a_line, values => forecast.ask(values))
    })

    Console.print(report.text())
  }
}
