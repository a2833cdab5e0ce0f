// Samples large grids, and checks the answer at their sampled points. Each is also saved and
// loaded, and reached by deepening. Some are sampled with a floor and a ceiling too.
import random
import sparsegrid { Answer, Assumption, Forecast, Limits }

const step = 0.01

// It has bends, a jump and every pair of assumptions, so no layer's corrections are all 0.
fn model(values: [F64]) -> F64 {
  total = values.sum() / F64(values.size)
  1e6 * (3.0 * total).sin() + 5e4 * (values[0] - 0.37).abs() + if total > 0.45 { 25e3 } else { 0.0 }
}

fn reloaded(forecast: Forecast) -> Forecast {
  bytes = forecast.save("v1")
  start = Clock.monotonic()
  loaded = Forecast.load(bytes, "v1")
  took = Clock.monotonic() - start
  if loaded.last_miss() != forecast.last_miss() { panic("the last miss differs once loaded") }

  if forecast.grid.axes == 8 and forecast.grid.depth == 9 {
    text_size = "v1".size + forecast.assumptions.sum(assumption => assumption.name.size)
    extra = bytes.size - forecast.packed_size() - text_size
    if extra > 8000 { panic("saving adds {extra} bytes") }
    if took >= 1s { panic("loading took {took}") }
  }

  loaded
}

// Checks one position in every `stride`.
fn check(axes: Int, depth: Int, stride: Int) {
  assumptions = List.filled(axes, Assumption { name: "x", low: 0.1, high: 0.7 })
  forecast = Forecast.sample(assumptions, depth, step, model)
  loaded = reloaded(forecast)
  shallow = Forecast.sample(assumptions, max(depth - 2, 1), step, model)
  if shallow.deepen(depth, model).save("v1") != forecast.save("v1") { panic("deepening differs") }

  grid = forecast.grid
  for position in 0..grid.size {
    point = grid.point_at(position) else panic("position {position} has no point")
    if grid.position_of(point) != position { panic("position {position} doesn't convert back") }
    if position % stride != 0 { continue }

    values = forecast.values_at(position) else panic("position {position} has no values")
    answer = forecast.ask(values)
    if loaded.ask(values) != answer { panic("position {position} has another answer once loaded") }
    error = (answer.value - model(values)).abs()
    if not (error <= step) { panic("the answer at position {position} is off by {error}") }
  }

  Console.print("{axes} assumptions at depth {depth}: {grid.size} points")
}

const cap = 50_000.0

// It bends sharply at 0 and at the cap, so estimates overshoot both.
fn matched(values: [F64]) -> F64 { (1e5 * (values.sum() - 3.0)).clamp(0.0, cap) }

fn check_limits(depth: Int) {
  assumptions = List.filled(8, Assumption { name: "x", low: 0.1, high: 0.7 })
  limits = Limits { floor: 0.0, ceiling: cap }
  plain = Forecast.sample(assumptions, depth, step, matched)
  bytes = Forecast.sample_within(assumptions, depth, step, limits, matched).save("v1")
  shallow = reloaded(Forecast.sample_within(assumptions, depth - 2, step, limits, matched))
  if shallow.deepen(depth, matched).save("v1") != bytes { panic("deepening differs") }
  limited = reloaded(Forecast.load(bytes, "v1"))
  if limited.last_miss() != plain.last_miss() { panic("the limits changed the last miss") }

  var rng = random.new(1), under = 0, over = 0
  for _ in 0..2000 {
    values = List.filled_by(8, _ => 0.1 + 0.6 * rng.float())
    estimate = plain.ask(values)
    value = estimate.value.clamp(0.0, cap)
    expected = if value == estimate.value { estimate } else { Answer { value, driver: none } }
    if limited.ask(values) != expected { panic("the answer at {values} isn't {value}") }
    if limited.estimate(values) != estimate.value { panic("the estimate at {values} differs") }
    under += Int(estimate.value < 0.0)
    over += Int(estimate.value > cap)
  }

  if under == 0 or over == 0 { panic("a limit was never passed") }
  Console.print("8 assumptions at depth {depth}: {under} held to the floor, {over} to the ceiling")
}

fn main() {
  check(axes: 8, depth: 5, stride: 1)
  check(axes: 8, depth: 8, stride: 101)
  check(axes: 8, depth: 9, stride: 1009)
  check(axes: 8, depth: 11, stride: 10_007)
  check(axes: 2, depth: 16, stride: 101)
  check(axes: 1, depth: 18, stride: 1)
  check(axes: 100, depth: 2, stride: 11)
  check(axes: 3000, depth: 1, stride: 1)
  for depth in [5, 9] { check_limits(depth) }
}
