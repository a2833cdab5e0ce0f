// The driver of a forecast with limits: in worked cases, and then against how its answers move.
import random
import sparsegrid { Answer, Driver, Forecast, Limits, Side }
import ./helpers { Axes, Depth, between, noise }
import ./limit_helpers { donors_and_gift, driven, held_at, matched, matching, zero_to_cap }

test "on a limit, the driver is the steepest slope that doesn't lead past it" {
  forecast = matching(zero_to_cap)
  expect forecast.ask([200.0, 0.0]) == driven(0.0, assumption: 1, slope: 200.0, side: :above)
  expect forecast.ask([300.0, 60.0]) == driven(12_000.0, assumption: 0, slope: 20.0, side: :below)
  expect forecast.ask([100.0, 20.0]) == driven(0.0, assumption: 0, slope: 40.0, side: :above)
  expect matching(zero_to_cap, depth: 2).ask([0.0, 80.0])
    == driven(0.0, assumption: 0, slope: 60.0, side: :above)

  higher = Forecast.sample_within(donors_and_gift, 3, 1.0, Limits { ceiling: 15_000.0 }, x => {
    min(x[0] * x[1], 15_000.0)
  })

  expect higher.ask([300.0, 80.0]) == driven(15_000.0, assumption: 1, slope: 12.5, side: :below)
}

test "if every slope leads past the limit that an answer is on, there's no driver" {
  expect matching(zero_to_cap, depth: 2).ask([400.0, 80.0]) == held_at(12_000.0)
  expect matching(zero_to_cap, depth: 3).ask([300.0, 80.0]) == held_at(12_000.0)
}

test "if both sides lead down from a ceiling, the steeper is named, and a tie goes above" {
  (at_zero, expected) = each(
    (2.0, driven(10.0, assumption: 0, slope: -2.0, side: :above)),
    (-2.0, driven(10.0, assumption: 0, slope: 3.0, side: :below)),
  )

  peak = Forecast.sample_within([between(0.0, 8.0)], 1, 1.0, Limits { ceiling: 10.0 }, x => {
    if x[0] == 0.0 { at_zero } else { 10.0 - 2.0 * (x[0] - 4.0).abs() }
  })

  expect peak.ask([4.0]) == expected
}

test "without limits, a slope counts even if it leads past the model's own floor or cap" {
  forecast = matching(Limits {})
  expect forecast.ask([200.0, 0.0]) == driven(0.0, assumption: 0, slope: 40.0, side: :below)
  expect forecast.ask([300.0, 60.0]) == driven(12_000.0, assumption: 0, slope: 20.0, side: :above)
}

// The value and the slope only have to be as near as floating point allows.
fn expect_near(answer: Answer, expected: Answer) {
  expect answer.driver?.assumption == expected.driver?.assumption
  expect answer.driver?.side == expected.driver?.side
  expect (answer.value - expected.value).abs() <= 1e-13
  expect ((answer.driver?.slope else 0.0) - (expected.driver?.slope else 0.0)).abs() <= 1e-13
}

fn rising_to(top: F64, ceiling: F64) -> Forecast {
  Forecast.sample_within([between(0.0, 1.0)], 1, 0.01, Limits { ceiling }, x => top * x[0])
}

// 95 steps of 0.01 come to 0.9500000000000001.
test "an estimate that only floating-point error puts past a limit is on it" {
  answer = rising_to(0.95, ceiling: 0.95).ask([1.0])
  expect_near(answer, driven(0.95, assumption: 0, slope: 0.94, side: :below))
  expect answer.value == 0.95
  expect rising_to(0.95, ceiling: 0.95).estimate([1.0]) == 0.9500000000000001
  expect rising_to(1.0, ceiling: 1.0).ask([1.0]) == driven(1.0, 0, slope: 1.0, side: :below)
  expect rising_to(0.95, ceiling: 0.943).ask([1.0]) == held_at(0.943)
}

test "an estimate that only floating-point error puts short of a limit is on it" {
  forecast = Forecast.sample_within(donors_and_gift, 1, 0.01, Limits { floor: 0.95 }, values => {
    0.95 + matched(values) / 100.0
  })

  expect_near(forecast.ask([200.0, 0.0]), driven(0.95, assumption: 1, slope: 2.0, side: :above))
}

// An F64 has few digits left for the hundredths of a year.
test "an estimate that only the error in the question's values parts from a limit is on it" {
  years = [between(2020.0, 2021.0), between(0.0, 1.0)]
  forecast = Forecast.sample_within(years, 1, 1.0, Limits { ceiling: 17.0 }, x => {
    10.0 * (x[0] - 2020.0 + x[1])
  })

  hundredths = each(70..=100)
  values = [F64(202_000 + hundredths) / 100.0, F64(170 - hundredths) / 100.0]
  expect forecast.ask(values).driver == Driver { assumption: 0, slope: 10.0, side: :below }
}

// These are the README's figures.
test "rounding to the step can leave an estimate past a cap, with no driver" {
  forecast = Forecast.sample_within([between(0.0, 8.0)], 1, 1.0, Limits { ceiling: 15.6 }, x => {
    min(2.0 * x[0], 15.6)
  })

  expect forecast.ask([8.0]) == held_at(15.6) and forecast.estimate([8.0]) == 16.0
  expect forecast.ask([7.75]).value == 15.5
}

// The results are only a few values, which include both limits, so many estimates are on a limit,
// and many slopes tie. Each is a multiple of 64 steps, so no correction has to be rounded.
const extreme = 128.0

fn stepped(values: [F64], seed: Int) -> F64 { 64.0 * (2.9 * noise(values, seed)).trunc() }

fn any_limits(seed: Int) -> Limits {
  (floor, ceiling) = (-extreme, extreme)
  [Limits { floor, ceiling }, Limits { floor }, Limits { ceiling }][seed.floor_mod(3)]
}

// Each cell is 1 wide, so the arithmetic for these questions and their nudges is exact.
fn exact_forecast(axes: Int, depth: Int, limits: Limits, seed: Int) -> Forecast {
  ranges = List.filled(axes, between(0.0, F64(1 << depth)))
  Forecast.sample_within(ranges, depth, 1.0, limits, values => stepped(values, seed))
}

// Sampled points, and places with one value moved from them, onto a grid line or between two.
fn any_questions(forecast: Forecast, count: Int, seed: Int) -> List<List<F64>> {
  var rng = random.new(seed)
  List.filled_by(count, _ => {
    var values =
      forecast.values_at(rng.below(forecast.grid.size)) else panic("every position has values")
    if rng.below(3) > 0 {
      values[rng.below(values.size)] = F64(rng.below((4 << forecast.grid.depth) + 1)) / 4.0
    }

    values
  })
}

// The answer's slope on one side, by a nudge that's too small to reach a grid line or a limit.
fn nudged_slope(forecast: Forecast, values: [F64], assumption: Int, side: Side) -> F64 {
  nudge = 2.0.powi(-24) * if side is :above { 1.0 } else { -1.0 }
  var moved = copy values
  moved[assumption] += nudge
  range = forecast.assumptions[assumption]
  if not (range.low <= moved[assumption] <= range.high) { return 0.0 }
  (forecast.ask(moved).value - forecast.ask(values).value) / nudge
}

// Tries the sides in the order that NOTES.md gives for ties. The ranges are all as wide.
fn nudged_driver(forecast: Forecast, values: [F64]) -> Driver? {
  var found: Driver? = none
  for assumption in 0..values.size {
    for side in [Side.above, Side.below] {
      slope = nudged_slope(forecast, values, assumption, side)
      if slope.abs() > (found?.slope else 0.0).abs() { found = Driver { assumption, slope, side } }
    }
  }

  found
}

test "the driver is what moves the answer most, on a limit or off it" (
  axes: Axes,
  depth: Depth,
  seed: Int,
) {
  forecast = exact_forecast(axes, depth, any_limits(seed), seed)
  for values in any_questions(forecast, 40, seed) {
    expect forecast.ask(values).driver == nudged_driver(forecast, values)
  }
}

test "the driver moves the answer most on wide and deep grids, where many on a limit have one" {
  (axes, depth) = each((8, 4), (2, 6), (30, 2))
  forecast = exact_forecast(axes, depth, any_limits(0), 1)
  var on_a_limit = 0
  for values in any_questions(forecast, 200, 1) {
    answer = forecast.ask(values)
    expect answer.driver == nudged_driver(forecast, values)
    on_a_limit += Int(answer.value.abs() == extreme and answer.driver is not none)
  }

  expect on_a_limit >= 10
}

// Asks the same questions of the same model in other units, where nearly every number is inexact.
// That may break a tie, so any driver will do that moves the exact answer as much.
fn expect_same_drivers_in_other_units(axes: Int, depth: Int, seed: Int) {
  var rng = random.new(seed)
  (limits, cells) = (any_limits(seed), F64(1 << depth))
  step = [0.01, 0.1, 0.3, 1e-7, 1e25][rng.below(5)]
  offset = [0.0, extreme, -extreme, 223.0, 1e9][rng.below(5)]
  ranges = List.filled_by(axes, _ => {
    low = [0.0, 0.1, -3.3, 2020.1][rng.below(4)]
    between(low, low + [0.7, 1.0, 400.0][rng.below(3)])
  })

  in_units = Limits {
    floor: limits.floor.map(floor => offset * step + floor * step),
    ceiling: limits.ceiling.map(ceiling => offset * step + ceiling * step),
  }

  exact = exact_forecast(axes, depth, limits, seed)
  inexact = Forecast.sample_within(ranges, depth, step, in_units, values => {
    ticks = List.filled_by(axes, at => {
      ((values[at] - ranges[at].low) / (ranges[at].high - ranges[at].low) * cells).round()
    })

    (offset + stepped(ticks, seed)) * step
  })

  for places in any_questions(exact, 200, seed) {
    values = List.filled_by(axes, at => {
      range = ranges[at]
      min(range.low + (range.high - range.low) * places[at] / cells, range.high)
    })

    found = inexact.ask(values).driver
      .map(driver => { nudged_slope(exact, places, driver.assumption, driver.side) })

    expected = exact.ask(places).driver?.slope
    expect (found else 0.0).abs() == (expected else 0.0).abs()
  }
}

test "floating-point error doesn't decide what's on a limit, whatever the units" (
  axes: Axes,
  depth: Depth,
  seed: Int,
) {
  expect_same_drivers_in_other_units(axes, depth, seed)
}

test "floating-point error doesn't decide what's on a limit on wide and deep grids" {
  (axes, depth) = each((8, 4), (2, 6), (30, 2))
  expect_same_drivers_in_other_units(axes, depth, seed: each(0..6))
}

// The model is never past 0, but the estimate at the question reaches it, and is still rising
// there. The spike is elsewhere, and only adds to the error that has to be allowed for.
test "an estimate that's further from a limit than floating-point error explains isn't on it" {
  (spike, gap) = each((0.0, 1e-9), (1e6, 1e-5), (1e15, 0.5), (3e15, 0.5), (3e15, 0.75))
  (sign, step) = (each(1.0, -1.0), each(1.0, 0.01))
  (shift, expected) = each<(F64, Side?)>((gap, :above), (0.0, :below), (-gap, none))
  limit = sign * shift * step
  limits = if sign > 0.0 { Limits { ceiling: limit } } else { Limits { floor: limit } }
  forecast = Forecast.sample_within(List.filled(3, between(0.0, 1.0)), 1, step, limits, x => {
    sign * step * (min(16.0 * (x[0] + x[1]) - 28.0, 0.0) - spike * max(x[2] - 0.5, 0.0))
  })

  expect forecast.ask([0.875, 0.875, 0.25]).driver?.side == expected
}
