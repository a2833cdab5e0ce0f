// The match, which most tests of limits use. It's donors times their gift, capped at 12,000.
import sparsegrid { Answer, Assumption, Driver, Forecast, Limits, Miss, OutOfRange, Side }

pub const donors_and_gift: List<Assumption> = [
  Assumption { name: "donors", low: 0.0, high: 400.0 },
  Assumption { name: "gift", low: 0.0, high: 80.0 },
]

pub const zero_to_cap = Limits { floor: 0.0, ceiling: 12_000.0 }

pub fn matched(values: [F64]) -> F64 { min(values[0] * values[1], 12_000.0) }

pub fn matching(limits: Limits, depth: Int = 1) -> Forecast {
  Forecast.sample_within(donors_and_gift, depth, step: 1.0, limits, model: matched)
}

pub fn held_at(value: F64) -> Answer { Answer { value, driver: none } }

pub fn driven(value: F64, assumption: Int, slope: F64, side: Side) -> Answer {
  Answer { value, driver: Driver { assumption, slope, side } }
}

pub fn expect_zero_to_cap(forecast: Forecast) {
  expect forecast.limits.floor == 0.0 and forecast.limits.ceiling == 12_000.0
  expect forecast.ask([50.0, 10.0]) == held_at(0.0)
  expect forecast.ask([380.0, 76.0]) == held_at(12_000.0)
  expect forecast.ask([150.0, 50.0]) == driven(7000.0, assumption: 0, slope: 40.0, side: :above)
  expect forecast.ask([401.0, 10.0]) fails :out_of_range(OutOfRange {
    assumption: Assumption { name: "donors", .. },
    ..,
  })

  expect forecast.last_miss() == Miss { correction: -8000.0, position: 1 }
}
