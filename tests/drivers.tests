import sparsegrid { Driver, Forecast, Side }
import ./helpers { any_assumptions, any_values, between }

fn driver_at(forecast: Forecast, values: [F64]) -> Driver {
  forecast.ask(values).driver else panic("the forecast is flat")
}

test "assumptions are compared over their ranges, whatever their units" {
  // A unit of the first is worth 1,000 times as much, but its range is worth only a tenth.
  ranges = [between(0.0, 0.1), between(0.0, 1000.0)]
  forecast = Forecast.sample(ranges, 2, 0.25, values => 1000.0 * values[0] - values[1])
  expect driver_at(forecast, [0.03, 700.0]) == Driver { assumption: 1, slope: -1.0, side: :above }
}

test "the driver changes with the question" {
  ranges = [between(0.0, 8.0), between(0.0, 8.0)]
  forecast = Forecast.sample(ranges, 2, 1.0, values => values[0] * values[1])
  expect driver_at(forecast, [1.0, 7.0]) == Driver { assumption: 0, slope: 7.0, side: :above }
  expect driver_at(forecast, [7.0, 1.0]) == Driver { assumption: 1, slope: 7.0, side: :above }
  expect driver_at(forecast, [3.0, 3.0]).assumption == 0  // It's a tie.
}

test "at a bend, the steeper side counts for the driver" {
  ranges = [between(0.0, 1.0), between(0.1, 0.5)]
  cap = Forecast.sample(ranges, 3, 1e-6, values => values[0] + 50.0 * min(values[1], 0.3))
  floor = Forecast.sample(ranges, 3, 1e-6, values => values[0] + 50.0 * max(values[1], 0.3))
  expect driver_at(cap, [0.5, 0.3]) is Driver { assumption: 1, side: :below, .. }
  expect driver_at(floor, [0.5, 0.3]) is Driver { assumption: 1, side: :above, .. }
  expect driver_at(cap, [0.5, 0.31]).assumption == 0
  expect driver_at(floor, [0.5, 0.29]).assumption == 0
}

test "at the end of a range, the slope is the one inside it" {
  forecast = Forecast.sample([between(0.0, 4.0)], 2, 1.0, values => values[0] * values[0])
  expect driver_at(forecast, [0.0]) == Driver { assumption: 0, slope: 1.0, side: :above }
  expect driver_at(forecast, [4.0]) == Driver { assumption: 0, slope: 7.0, side: :below }
}

test "a flat forecast has no driver" (seed: Int) {
  ranges = List.filled(3, between(0.0, 1.0))

  // It's halfway between two steps, where rounding could otherwise go back and forth.
  forecast = Forecast.sample(ranges, 3, 1.0, _ => 12.5)
  expect forecast.ask(any_values(ranges, seed)).driver is none
}

test "an assumption that the model ignores is never named, however coarse the step" (seed: Int) {
  ranges = List.filled(3, between(0.0, 1.0))
  forecast = Forecast.sample(ranges, 4, 0.1, values => (values[1] + values[2]).sin())
  expect forecast.ask(any_values(ranges, seed)).driver?.assumption != 0
}

// At a quarter of the first range, the coarser estimate ends in exactly half a cent.
test "an ignored assumption isn't named where the model is at its floor" {
  ranges = [between(0.0, 1.0), between(0.0, 1.0)]
  forecast = Forecast.sample(ranges, 3, 0.01, x => max(114.0 * 0.005, 1000.0 * (x[0] - 0.25)))
  expect forecast.ask([0.0625, 0.3]).driver?.assumption != 1
}

test "a slope is for one unit of its assumption, wherever the range starts" (seed: Int) {
  ranges = any_assumptions(3, seed)
  axis = seed.floor_mod(3)
  step = 1e-6 * (ranges[axis].high - ranges[axis].low)
  forecast = Forecast.sample(ranges, 2, step, values => -3.0 * (values[axis] - ranges[axis].low))
  driver = driver_at(forecast, any_values(ranges, seed))
  expect driver.assumption == axis and driver.slope.is_near(-3.0, 1e-4)
}

test "there's no driver below a threshold, though the model isn't flat above it" {
  ranges = [between(100.0, 500.0), between(20.0, 80.0)]
  forecast = Forecast.sample(ranges, 3, 0.01, x => max(x[0] - 200.0, 0.0) * x[1] - 2500.0)
  expect forecast.ask([157.0, 51.2]).driver is none
}

test "the first of three assumptions that tie is named all along the diagonal" {
  forecast = Forecast.sample(List.filled(3, between(0.0, 100.0)), 3, 0.01, x => x[0] * x[1] * x[2])
  for value in 1..100 {
    expect driver_at(forecast, List.filled(3, F64(value))).assumption == 0
  }
}

test "a slope is finite even if the change over its whole range isn't" {
  forecast = Forecast.sample([between(0.0, 1000.0)], 2, 1e300, x => (x[0] - 500.0) * 2e305)
  expect (driver_at(forecast, [300.0]).slope / 2e305).is_near(1.0, 1e-9)
}

// A power of two changes no digits, so only a result that overflows on the way can differ.
test "a change of units only scales the answer, up to the largest F64s" (seed: Int) {
  ranges = List.filled(2, between(0.0, 1.0))
  question = any_values(ranges, seed)
  usual = Forecast.sample(ranges, 3, 1e-6, wave).ask(question)
  driver = usual.driver else panic("a wave isn't flat")
  for (worth, width) in [(-900, -900), (-900, 0), (0, 900), (900, 0), (1023, 10), (1023, 1023)] {
    (unit, high) = (2.0.powi(worth), 2.0.powi(width))
    forecast = Forecast.sample(List.filled(2, between(0.0, high)), 3, 1e-6 * unit, values => {
      wave(values.map(value => value / high)) * unit
    })

    values = question.map(value => value * high)
    expect forecast.ask(values).value == usual.value * unit
    found = driver_at(forecast, values)
    expect found.assumption == driver.assumption
    expect (found.slope / (unit / high) / driver.slope).is_near(1.0, 1e-14)
  }
}

fn wave(values: [F64]) -> F64 { 0.5 * ((9.0 * values[0]).sin() + (7.0 * values[1]).cos()) }
