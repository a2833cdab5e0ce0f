// Checks the driver of a forecast with limits against how its answers really move.
import random
import sparsegrid { Driver, Forecast, Limits, Side }
import ./helpers { Axes, Depth, between, noise }

// The results are only a few values, which include both limits, so many estimates are on a limit,
// and many slopes tie. Each is a multiple of 64 steps, so no correction has to be rounded.
const extreme = 128.0

fn stepped(values: [F64], seed: Int) -> F64 { 64.0 * (2.9 * noise(values, seed)).trunc() }

fn any_limits(seed: Int) -> Limits {
  (floor, ceiling) = (-extreme, extreme)
  [Limits { floor, ceiling }, Limits { floor }, Limits { ceiling }][seed.floor_mod(3)]
}

// Each cell is 1 wide, so the arithmetic for these questions and their nudges is exact.
fn exact_forecast(axes: Int, depth: Int, limits: Limits, seed: Int) -> Forecast {
  ranges = List.filled(axes, between(0.0, F64(1 << depth)))
  Forecast.sample_within(ranges, depth, 1.0, limits, values => stepped(values, seed))
}

// Sampled points, and places with one value moved from them, onto a grid line or between two.
fn any_questions(forecast: Forecast, count: Int, seed: Int) -> List<List<F64>> {
  var rng = random.new(seed)
  List.filled_by(count, _ => {
    var values =
      forecast.values_at(rng.below(forecast.grid.size)) else panic("every position has values")
    if rng.below(3) > 0 {
      values[rng.below(values.size)] = F64(rng.below((4 << forecast.grid.depth) + 1)) / 4.0
    }

    values
  })
}

// Moves each assumption to each side, in the order that NOTES.md gives for ties. The nudge is too
// small to reach a grid line or a limit. The ranges are all as wide, so their slopes compare.
fn nudged_driver(forecast: Forecast, values: [F64]) -> Driver? {
  (here, little) = (forecast.ask(values).value, 2.0.powi(-24))
  var found: Driver? = none
  for assumption, range in forecast.assumptions {
    for (side, nudge) in [(Side.above, little), (Side.below, -little)] {
      var moved = copy values
      moved[assumption] += nudge
      if not (range.low <= moved[assumption] <= range.high) { continue }
      slope = (forecast.ask(moved).value - here) / nudge
      if slope.abs() > (found?.slope else 0.0).abs() { found = Driver { assumption, slope, side } }
    }
  }

  found
}

test "the driver is what moves the answer most, on a limit or off it" (
  axes: Axes,
  depth: Depth,
  seed: Int,
) {
  forecast = exact_forecast(axes, depth, any_limits(seed), seed)
  for values in any_questions(forecast, 40, seed) {
    expect forecast.ask(values).driver == nudged_driver(forecast, values)
  }
}

test "that holds on wide and deep grids too, where many answers on a limit have a driver" {
  (axes, depth) = each((8, 4), (2, 6), (30, 2))
  forecast = exact_forecast(axes, depth, any_limits(0), 1)
  var on_a_limit = 0
  for values in any_questions(forecast, 200, 1) {
    answer = forecast.ask(values)
    expect answer.driver == nudged_driver(forecast, values)
    on_a_limit += Int(answer.value.abs() == extreme and answer.driver is not none)
  }

  expect on_a_limit >= 10
}
