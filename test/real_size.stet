// Samples large grids, and checks the answer at their sampled points. Each is also saved and
// loaded, and reached by deepening.
import sparsegrid { Assumption, Forecast }

const step = 0.01

// It has bends, a jump and every pair of assumptions, so no layer's corrections are all 0.
fn model(values: [F64]) -> F64 {
  total = values.sum() / F64(values.size)
  1e6 * (3.0 * total).sin() + 5e4 * (values[0] - 0.37).abs() + if total > 0.45 { 25e3 } else { 0.0 }
}

fn reloaded(forecast: Forecast) -> Forecast {
  bytes = forecast.save("v1")
  start = Clock.monotonic()
  loaded = Forecast.load(bytes, "v1")
  took = Clock.monotonic() - start
  if loaded.last_miss() != forecast.last_miss() { panic("the last miss differs once loaded") }

  if forecast.grid.axes == 8 and forecast.grid.depth == 9 {
    text_size = "v1".size + forecast.assumptions.sum(assumption => assumption.name.size)
    extra = bytes.size - forecast.packed_size() - text_size
    if extra > 8000 { panic("saving adds {extra} bytes") }
    if took >= 1s { panic("loading took {took}") }
  }

  loaded
}

// Checks one position in every `stride`.
fn check(axes: Int, depth: Int, stride: Int) {
  assumptions = List.filled(axes, Assumption { name: "x", low: 0.1, high: 0.7 })
  forecast = Forecast.sample(assumptions, depth, step, model)
  loaded = reloaded(forecast)
  shallow = Forecast.sample(assumptions, max(depth - 2, 1), step, model)
  if shallow.deepen(depth, model).save("v1") != forecast.save("v1") { panic("deepening differs") }

  grid = forecast.grid
  for position in 0..grid.size {
    point = grid.point_at(position) else panic("position {position} has no point")
    if grid.position_of(point) != position { panic("position {position} doesn't convert back") }
    if position % stride != 0 { continue }

    values = forecast.values_at(position) else panic("position {position} has no values")
    answer = forecast.ask(values)
    if loaded.ask(values) != answer { panic("position {position} has another answer once loaded") }
    error = (answer.value - model(values)).abs()
    if not (error <= step) { panic("the answer at position {position} is off by {error}") }
  }

  Console.print("{axes} assumptions at depth {depth}: {grid.size} points")
}

fn main() {
  check(axes: 8, depth: 5, stride: 1)
  check(axes: 8, depth: 8, stride: 101)
  check(axes: 8, depth: 9, stride: 1009)
  check(axes: 8, depth: 11, stride: 10_007)
  check(axes: 2, depth: 16, stride: 101)
  check(axes: 1, depth: 18, stride: 1)
  check(axes: 100, depth: 2, stride: 11)
  check(axes: 3000, depth: 1, stride: 1)
}
