import random
import sparsegrid { Answer, Assumption, Forecast }

pub type Axes = Int where 1 <= it <= 4
pub type Depth = Int where 1 <= it <= 4

pub fn between(low: F64, high: F64) -> Assumption { Assumption { name: "x", low, high } }

// Ranges of very different sizes, whose ticks an F64 can't hold exactly.
pub fn any_assumptions(count: Int, seed: Int) -> List<Assumption> {
  var rng = random.new(seed)
  List.filled_by(count, _ => {
    low = (rng.float() - 0.5) * 10.0.powi(rng.below(7))
    between(low, low + (rng.float() + 0.1) * 10.0.powi(rng.below(7) - 2))
  })
}

pub fn any_values(assumptions: [Assumption], seed: Int) -> List<F64> {
  var rng = random.new(seed)
  assumptions.map(range => range.low + (range.high - range.low) * rng.float())
}

pub fn appeal() -> Forecast {
  assumptions = [
    Assumption { name: "donors", low: 100.0, high: 500.0 },
    Assumption { name: "gift", low: 20.0, high: 80.0 },
  ]

  Forecast.sample(assumptions, 4, 0.01, values => values[0] * values[1] - 2500.0)
}

pub fn square(values: [F64]) -> F64 { values[0] * values[0] }

pub fn squares(depth: Int) -> Forecast { Forecast.sample([between(0.0, 8.0)], depth, 0.25, square) }

// A model with no pattern, whose results are between -1 and 1 and depend only on its values.
pub fn noise(values: [F64], seed: Int) -> F64 {
  var mixed = seed
  for value in values {
    mixed = random.new(mixed ^ Int(value.bits() >> 1)).below(1 << 62)
  }

  F64(mixed) / F64(1 << 61) - 1.0
}

// A smooth model with a cap, of any number of assumptions.
pub fn campaign(values: [F64]) -> F64 {
  gifts = 1e5 * (1.0 + values[0]) * (values.sum() / 4.0).exp()
  gifts + min(gifts * values[values.size - 1], 9e4)
}

pub fn never_called(_values: [F64]) -> F64 { panic("the model was run") }

// The values that a model was run at, in order.
pub type Calls = List<List<F64>>

// Logs a run of a model, and passes its result on, as in `x => logged(edit calls, x, square(x))`.
pub fn logged(edit calls: Calls, values: [F64], result: F64) -> F64 {
  calls.push(values)
  result
}

fn bits_of(answer: Answer) -> (u64, u64?) {
  (answer.value.bits(), answer.driver.map(driver => driver.slope.bits()))
}

// Compares all that two forecasts show, at every sampled point and at as many other places.
pub fn expect_same(found: Forecast, expected: Forecast) {
  expect found.assumptions == expected.assumptions and found.step == expected.step
  expect found.grid.depth == expected.grid.depth and found.packed_size() == expected.packed_size()
  expect found.last_miss() == expected.last_miss() and found.limits == expected.limits
  for position in 0..expected.grid.size {
    sampled = expected.values_at(position) else panic("every position has values")
    expect found.values_at(position) == sampled
    for values in [sampled, any_values(expected.assumptions, position)] {
      (answer, right) = (found.ask(values), expected.ask(values))
      expect answer == right and bits_of(answer) == bits_of(right)
    }
  }
}

// A failure of the model's own.
pub data Diverged {}
