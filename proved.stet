// This file is only here for the proofs, and the package's users can't import it.
import ./sparsegrid { Assumption, Forecast, Limits }

// A function that takes a closure is only proved if something calls it.
pub fn sample_any(assumptions: [Assumption], depth: Int, step: F64, results: [F64]) -> Forecast {
  var calls = 0
  Forecast.sample(assumptions, depth, step, _ => {
    calls += 1
    results.get(calls - 1) else fail NoResult {}
  })
}

pub fn sample_any_within(
  assumptions: [Assumption],
  depth: Int,
  step: F64,
  limits: Limits,
  results: [F64],
) -> Forecast {
  var calls = 0
  Forecast.sample_within(assumptions, depth, step, limits, _ => {
    calls += 1
    results.get(calls - 1) else fail NoResult {}
  })
}

pub fn deepen_any(forecast: Forecast, depth: Int, results: [F64]) -> Forecast {
  var calls = 0
  forecast.deepen(depth, _ => {
    calls += 1
    results.get(calls - 1) else fail NoResult {}
  })
}

pub data NoResult {}
