import sparsegrid { Assumption, Forecast, SampleError, WrongCount }
import ./helpers { Depth, between }

fn mailing() -> Forecast {
  assumptions = [
    Assumption { name: "donors", low: 100.0, high: 500.0 },
    Assumption { name: "response rate", low: 0.01, high: 0.07 },
  ]

  Forecast.sample(assumptions, 3, 0.001, values => values[0] * values[1])
}

fn refusal_of(values: [F64]) -> Text? {
  _ = mailing().ask(values) catch refusal { return "{refusal}" }
  none
}

test "the corners of the ranges are answered" {
  values = [each(100.0, 500.0), each(0.01, 0.07)]
  expect mailing().ask(values).value.is_near(values[0] * values[1], 0.001)
}

test "a value just outside its range is refused, as is one that isn't a number" {
  rate = each(0.01.nextafter(0.0), 0.07.nextafter(1.0), F64.nan(), F64.infinity())
  expect mailing().ask([300.0, rate]) fails :out_of_range(_)
  expect mailing().ask([each(99.999, 500.001), 0.02]) fails :out_of_range(_)
}

test "a question is answered exactly when it's within the ranges" (donors: F64, rate: F64) {
  expect (refusal_of([donors, 0.02]) is none) == (100.0 <= donors <= 500.0)
  expect (refusal_of([300.0, rate]) is none) == (0.01 <= rate <= 0.07)
}

test "a question needs one value for each assumption" {
  values = List.filled(each(0, 1, 3), 100.0)
  expect mailing().ask(values) fails :wrong_count(WrongCount { expected: 2, .. })
}

test "the refusal of a question says what's wrong" {
  expect refusal_of([300.0, 0.5]) == "response rate is 0.5, but was only sampled from 0.01 to 0.07"
  expect refusal_of([300.0, 0.02, 1.0]) == "the question has 3 values, and needs 2"
}

// Only floating-point error could put these off the grid, and no proof covers that.
test "values at and beside the ends of any range are answered" (a: F64, b: F64, depth: Depth) {
  (low, high) = (min(a, b), max(a, b))
  forecast = Forecast.sample([between(low, high)], depth, 1.0, _ => 7.0) catch e {
    expect e is SampleError(:bad_range(_))
    return
  }

  var near_low = low, near_high = high
  for _ in 0..12 {
    expect forecast.ask([near_low]).value == 7.0 and forecast.ask([near_high]).value == 7.0
    (near_low, near_high) = (near_low.nextafter(high), near_high.nextafter(low))
  }
}

test "values at and beside the ends of the widest and narrowest ranges are answered" {
  (low, high) = each((-8e307, 8e307), (1e308, 1.7e308), (0.0, 1e-305), (1.0, 1.0 + 1e-13))
  forecast = Forecast.sample([between(low, high)], 4, 1.0, _ => 7.0)
  for value in [low, low.nextafter(high), high.nextafter(low), high] {
    expect forecast.ask([value]).value == 7.0
  }
}
