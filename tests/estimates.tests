// A question's estimate, which is its value before any limit holds it.
import sparsegrid { Forecast, Limits, OutOfRange }
import ./helpers { between }
import ./limit_helpers { donors_and_gift, held_at, matching, zero_to_cap }

test "the estimate is the value without limits, and is refused as the answer is" {
  sampled = matching(each(zero_to_cap, Limits {}))
  forecast = each(sampled, Forecast.load(sampled.save("v1"), "v1"))
  expect forecast.estimate([50.0, 10.0]) == -4000.0
  expect forecast.estimate([380.0, 76.0]) == 15_200.0
  expect forecast.estimate([150.0, 50.0]) == 7000.0
  expect forecast.estimate([401.0, 10.0]) fails :out_of_range(refusal)
    and refusal == OutOfRange { assumption: donors_and_gift[0], value: 401.0 }
  expect forecast.estimate([50.0]) fails :wrong_count(_)
}

test "an answer and an estimate are refused for the count first, then for the first bad value" {
  (values, message) = each<(List<F64>, Str)>(
    ([401.0, 81.0], "donors is 401, but was only sampled from 0 to 400"),
    ([400.0, 81.0], "gift is 81, but was only sampled from 0 to 80"),
    ([401.0, 81.0, 1.0], "the question has 3 values, and needs 2"),
  )

  expect matching(zero_to_cap).ask(values) fails refusal and "{refusal}" == message
  expect matching(zero_to_cap).estimate(values) fails refusal and "{refusal}" == message
}

// These are the README's figures.
test "the estimate shows when a cap has put an answer at the opposite limit" {
  limits = Limits { floor: 0.0, ceiling: 50_000.0 }
  forecast = Forecast.sample_within(List.filled(8, between(0.0, 1.0)), 5, 0.01, limits, x => {
    min(120_000.0 * x[0] * x[1] + 10_000.0 * x[2..].sum(), 50_000.0)
  })

  values = [0.9, 0.9, 0.0, 0.0, 0.0, 0.0, 0.0, 0.0]
  expect forecast.ask(values) == held_at(0.0)
  expect forecast.estimate(values).to_fixed(6) == "-94000.000000"
}
