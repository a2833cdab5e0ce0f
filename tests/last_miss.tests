import math { tau }
import random
import sparsegrid { Forecast, Grid, Miss }
import ./helpers { Axes, Calls, Depth, appeal, between, logged, noise, squares }

test "the last miss has its sign, its position and the model's units" {
  expect squares(1).last_miss() == Miss { correction: 48.0, position: 2 }
  expect squares(2).last_miss() == Miss { correction: -4.0, position: 3 }
  expect squares(3).last_miss() == Miss { correction: -1.0, position: 5 }
}

test "if every correction is 0, the last miss is at the finest layer's first position" {
  expect appeal().last_miss() == Miss { correction: 0.0, position: 29 }
}

test "a tie for the last miss between opposite signs goes to the earlier position" {
  slope = each(1.0, -1.0)
  forecast = Forecast.sample([between(0.0, 8.0)], 1, 1.0, values => slope * values[0])
  expect forecast.last_miss() == Miss { correction: -4.0 * slope, position: 1 }
}

test "the last miss is found at every position of the finest layer" {
  (first, size) = (Grid.new(3, 2).size, Grid.new(3, 3).size)
  spike = each(first..size)
  var calls = Calls()
  forecast = Forecast.sample(List.filled(3, between(0.0, 1.0)), 3, 0.5, values => {
    result = if calls.size == spike { -7.0 } else { 0.0 }
    logged(edit calls, values, result)
  })

  expect forecast.last_miss() == Miss { correction: -7.0, position: spike }
}

// The results are only a few steps apart, so there are many ties. The ranges' ticks have no
// error, so a new point is exactly halfway between two old ones, and both answers are exact.
test "the last miss is the furthest that the shallower forecast is off at a new point" (
  axes: Axes,
  depth: Depth,
  seed: Int,
) {
  ranges = List.filled(axes, between(0.0, 8.0))
  shallow = Forecast.sample(ranges, depth, 0.5, values => noise(values, seed))
  deep = Forecast.sample(ranges, depth + 1, 0.5, values => noise(values, seed))
  var worst = Miss { correction: 0.0, position: shallow.grid.size }
  for position in shallow.grid.size..deep.grid.size {
    values = deep.values_at(position) else panic("every position has values")
    correction = deep.ask(values).value - shallow.ask(values).value
    if correction.abs() > worst.correction.abs() { worst = Miss { correction, position } }
  }

  expect deep.last_miss() == worst
}

fn misses_by_depth(model: fn([F64]) -> F64) -> List<F64> {
  [2, 3, 4, 5, 6].map(depth => {
    Forecast.sample([between(0.0, 8.0)], depth, 0.0001, model).last_miss().correction
  })
}

// These are the README's figures.
test "the last miss shrinks with each depth on a parabola, and not at a jump" {
  smooth = misses_by_depth(x => x[0] * x[0])
  jump = misses_by_depth(x => x[0] * x[0] + if x[0] > 3.3 { 100.0 } else { 0.0 })
  expect smooth.map(miss => miss.to_fixed(2)) == ["-4.00", "-1.00", "-0.25", "-0.06", "-0.02"]
  expect jump.map(miss => miss.to_fixed(2)) == ["-54.00", "-51.00", "49.75", "-50.06", "49.98"]
}

fn seasonal(values: [F64]) -> F64 { 1000.0 + 500.0 * (tau * values[0] / 12.0).sin() }

fn seasons(depth: Int) -> Forecast { Forecast.sample([between(0.0, 48.0)], depth, 0.01, seasonal) }

test "the last miss is 0 for a smooth model whose swings all fall between the sampled points" {
  shallow = seasons(each(1, 2, 3))
  expect shallow.last_miss().correction == 0.0 and shallow.ask([3.0]).value == 1000.0
  expect seasons(4).last_miss().correction.abs() == 500.0 and seasons(4).ask([3.0]).value == 1500.0
}

// This is the README's way to check a depth.
fn worst_error(forecast: Forecast, model: fn([F64]) -> F64) -> F64 {
  var rng = random.new(1), worst = 0.0
  for _ in 0..100 {
    values = forecast.assumptions.map(range => range.low + (range.high - range.low) * rng.float())
    worst = max(worst, (forecast.estimate(values) - model(values)).abs())
  }

  worst
}

test "drawn questions show the error that the last miss can't" {
  errors = [1, 2, 3, 4, 6, 8].map(depth => worst_error(seasons(depth), seasonal).to_fixed(0))
  expect errors == ["500", "500", "500", "105", "9", "1"]
}

test "a miss that's too large for an F64 is infinite" {
  forecast = Forecast.sample([between(0.0, 2.0)], 1, 1e300, values => {
    if values[0] == 2.0 { 1.5e308 } else { -1.5e308 }
  })

  expect forecast.last_miss() == Miss { correction: F64.infinity(), position: 2 }
}
