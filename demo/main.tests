import random

test "the campaign's forecast is close to its model across the ranges" {
  forecast = Forecast.sample(assumptions, depth: 4, step: 1.0, model: net_income)
  var rng = random.new(1), errors = List<F64>(), results = List<F64>()
  for _ in 0..200 {
    values = assumptions.map(range => range.low + (range.high - range.low) * rng.float())
    results.push(net_income(values))
    errors.push((forecast.ask(values).value - net_income(values)).abs())
  }

  // The errors are measured against the spread of the results.
  spread = (results.max() else 0.0) - (results.min() else 0.0)
  expect errors.sum() / 200.0 < spread / 1000.0
  expect errors.all(error => error < spread / 100.0)
}

// How much the model itself moves when one assumption moves by a thousandth of its range.
fn model_swing(values: [F64], axis: Int) -> F64 {
  var moved = copy values
  moved[axis] += (assumptions[axis].high - assumptions[axis].low) / 1000.0
  (net_income(moved) - net_income(values)).abs()
}

test "the driver moves the model itself most, or nearly" {
  forecast = Forecast.sample(assumptions, depth: 4, step: 1.0, model: net_income)
  var rng = random.new(2), named = Set<Int>()
  for _ in 0..100 {
    values = assumptions.map(range => range.low + (range.high - range.low) * rng.float())
    driver = forecast.ask(values).driver else panic("the campaign is never flat")
    swings = List.filled_by(values.size, axis => model_swing(values, axis))
    expect swings.all(swing => swings[driver.assumption] > 0.9 * swing)
    named.add(driver.assumption)
  }

  expect named.size > 1
}
