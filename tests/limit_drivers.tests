// Checks the driver of a forecast with limits against how its answers really move.
import random
import sparsegrid { Driver, Forecast, Limits, Side }
import ./helpers { Axes, Depth, between, noise }

// The results are only a few values, which include both limits, so many estimates are on a limit,
// and many slopes tie. Each is a multiple of 64 steps, so no correction has to be rounded.
const extreme = 128.0

fn stepped(values: [F64], seed: Int) -> F64 { 64.0 * (2.9 * noise(values, seed)).trunc() }

fn any_limits(seed: Int) -> Limits {
  (floor, ceiling) = (-extreme, extreme)
  [Limits { floor, ceiling }, Limits { floor }, Limits { ceiling }][seed.floor_mod(3)]
}

// Each cell is 1 wide, so the arithmetic for these questions and their nudges is exact.
fn exact_forecast(axes: Int, depth: Int, limits: Limits, seed: Int) -> Forecast {
  ranges = List.filled(axes, between(0.0, F64(1 << depth)))
  Forecast.sample_within(ranges, depth, 1.0, limits, values => stepped(values, seed))
}

// Sampled points, and places with one value moved from them, onto a grid line or between two.
fn any_questions(forecast: Forecast, count: Int, seed: Int) -> List<List<F64>> {
  var rng = random.new(seed)
  List.filled_by(count, _ => {
    var values =
      forecast.values_at(rng.below(forecast.grid.size)) else panic("every position has values")
    if rng.below(3) > 0 {
      values[rng.below(values.size)] = F64(rng.below((4 << forecast.grid.depth) + 1)) / 4.0
    }

    values
  })
}

// The answer's slope on one side, by a nudge that's too small to reach a grid line or a limit.
fn nudged_slope(forecast: Forecast, values: [F64], assumption: Int, side: Side) -> F64 {
  nudge = 2.0.powi(-24) * if side is :above { 1.0 } else { -1.0 }
  var moved = copy values
  moved[assumption] += nudge
  range = forecast.assumptions[assumption]
  if not (range.low <= moved[assumption] <= range.high) { return 0.0 }
  (forecast.ask(moved).value - forecast.ask(values).value) / nudge
}

// Tries the sides in the order that NOTES.md gives for ties. The ranges are all as wide.
fn nudged_driver(forecast: Forecast, values: [F64]) -> Driver? {
  var found: Driver? = none
  for assumption in 0..values.size {
    for side in [Side.above, Side.below] {
      slope = nudged_slope(forecast, values, assumption, side)
      if slope.abs() > (found?.slope else 0.0).abs() { found = Driver { assumption, slope, side } }
    }
  }

  found
}

test "the driver is what moves the answer most, on a limit or off it" (
  axes: Axes,
  depth: Depth,
  seed: Int,
) {
  forecast = exact_forecast(axes, depth, any_limits(seed), seed)
  for values in any_questions(forecast, 40, seed) {
    expect forecast.ask(values).driver == nudged_driver(forecast, values)
  }
}

test "that holds on wide and deep grids too, where many answers on a limit have a driver" {
  (axes, depth) = each((8, 4), (2, 6), (30, 2))
  forecast = exact_forecast(axes, depth, any_limits(0), 1)
  var on_a_limit = 0
  for values in any_questions(forecast, 200, 1) {
    answer = forecast.ask(values)
    expect answer.driver == nudged_driver(forecast, values)
    on_a_limit += Int(answer.value.abs() == extreme and answer.driver is not none)
  }

  expect on_a_limit >= 10
}

// Asks the same questions of the same model in other units, where nearly every number is inexact.
// That may break a tie, so any driver will do that moves the exact answer as much.
fn expect_same_drivers_in_other_units(axes: Int, depth: Int, seed: Int) {
  var rng = random.new(seed)
  (limits, cells) = (any_limits(seed), F64(1 << depth))
  step = [0.01, 0.1, 0.3, 1e-7, 1e25][rng.below(5)]
  offset = [0.0, extreme, -extreme, 223.0, 1e9][rng.below(5)]
  ranges = List.filled_by(axes, _ => {
    low = [0.0, 0.1, -3.3, 2020.1][rng.below(4)]
    between(low, low + [0.7, 1.0, 400.0][rng.below(3)])
  })

  in_units = Limits {
    floor: limits.floor.map(floor => offset * step + floor * step),
    ceiling: limits.ceiling.map(ceiling => offset * step + ceiling * step),
  }

  exact = exact_forecast(axes, depth, limits, seed)
  inexact = Forecast.sample_within(ranges, depth, step, in_units, values => {
    ticks = List.filled_by(axes, at => {
      ((values[at] - ranges[at].low) / (ranges[at].high - ranges[at].low) * cells).round()
    })

    (offset + stepped(ticks, seed)) * step
  })

  for places in any_questions(exact, 200, seed) {
    values = List.filled_by(axes, at => {
      range = ranges[at]
      min(range.low + (range.high - range.low) * places[at] / cells, range.high)
    })

    found = inexact.ask(values).driver
      .map(driver => { nudged_slope(exact, places, driver.assumption, driver.side) })

    expected = exact.ask(places).driver?.slope
    expect (found else 0.0).abs() == (expected else 0.0).abs()
  }
}

test "floating-point error doesn't decide what's on a limit, whatever the units" (
  axes: Axes,
  depth: Depth,
  seed: Int,
) {
  expect_same_drivers_in_other_units(axes, depth, seed)
}

test "nor on wide and deep grids" {
  (axes, depth) = each((8, 4), (2, 6), (30, 2))
  expect_same_drivers_in_other_units(axes, depth, seed: each(0..6))
}

// The model is never past 0, but the estimate at the question reaches it, and is still rising
// there. The spike is elsewhere, and only adds to the error that has to be allowed for.
test "an estimate that's further from a limit than floating-point error explains isn't on it" {
  (spike, gap) = each((0.0, 1e-9), (1e6, 1e-5), (1e15, 0.5), (3e15, 0.5), (3e15, 0.75))
  (sign, step) = (each(1.0, -1.0), each(1.0, 0.01))
  (shift, expected) = each<(F64, Side?)>((gap, :above), (0.0, :below), (-gap, none))
  limit = sign * shift * step
  limits = if sign > 0.0 { Limits { ceiling: limit } } else { Limits { floor: limit } }
  forecast = Forecast.sample_within(List.filled(3, between(0.0, 1.0)), 1, step, limits, x => {
    sign * step * (min(16.0 * (x[0] + x[1]) - 28.0, 0.0) - spike * max(x[2] - 0.5, 0.0))
  })

  expect forecast.ask([0.875, 0.875, 0.25]).driver?.side == expected
}
