// What sampling and deepening do with a result that's past a limit.
import sparsegrid { BeyondLimits, Forecast, Limits, Miss, SampleError }
import ./helpers { Calls, between, expect_same, logged }
import ./limit_helpers { donors_and_gift, driven, held_at }

const zero_to_ten = Limits { floor: 0.0, ceiling: 10.0 }

// At depth 2, this is run at 4, 0, 8, 2 and 6.
fn spike(values: [F64], height: F64) -> F64 {
  if values[0] == 2.0 { height } else { 5.0 }
}

fn spiked(depth: Int, height: F64) -> Forecast {
  Forecast.sample_within([between(0.0, 8.0)], depth, 1.0, zero_to_ten, x => spike(x, height))
}

test "a result that's more than a step past a limit stops sampling and deepening" {
  var calls = Calls()
  height = each(11.0.nextafter(12.0), (-1.0).nextafter(-2.0), 1e17)
  expected = BeyondLimits { values: [2.0], result: height }
  expect Forecast.sample_within([between(0.0, 8.0)], 2, 1.0, zero_to_ten, x => {
    logged(edit calls, x, spike(x, height))
  }) fails BeyondLimits(error) and error == expected

  expect calls == [[4.0], [0.0], [8.0], [2.0]]

  calls.clear()
  expect spiked(1, height)
      .deepen(2, x => { logged(edit calls, x, spike(x, height)) }) fails BeyondLimits(refusal)
    and refusal == expected

  expect calls == [[2.0]]
}

test "a result that's up to a step past a limit is kept, and answered within the limits" {
  (height, expected) = each((11.0, 10.0), (10.25, 10.0), (-1.0, 0.0), (-0.25, 0.0))
  forecast = spiked(2, height)
  expect forecast.ask([2.0]).value == expected
  expect_same(spiked(1, height).deepen(2, x => spike(x, height)), forecast)
}

test "a result that's a step past a limit still shapes the estimate, the slopes and the last miss" {
  forecast = spiked(2, 11.0)
  expect forecast.ask([2.0]) == held_at(10.0) and forecast.estimate([2.0]) == 11.0
  expect forecast.last_miss() == Miss { correction: 6.0, position: 3 }
  expect forecast.ask([3.0]) == driven(8.0, assumption: 0, slope: -3.0, side: :above)
}

test "a result that isn't finite is refused as that, and not as past a limit" {
  height = each(F64.infinity(), -F64.infinity(), F64.nan())
  expect spiked(2, height) fails SampleError(:not_finite(_))
  shallow = spiked(1, height)
  expect shallow.deepen(2, x => spike(x, height)) fails SampleError(:not_finite(_))
}

test "the refusal of a result past a limit says what's wrong" {
  expect "{BeyondLimits { values: [2.0], result: 11.5 }}"
    == "the model's result at [2] is 11.5, which is more than a step outside the limits"
}

test "deepening names the limits, the values and the result, as sampling does" {
  (sign, limits, result) = each(
    (1.0, Limits { ceiling: 20_000.0 }, "32000"),
    (-1.0, Limits { floor: -20_000.0 }, "-32000"),
  )

  var calls = Calls()
  bytes = Forecast.sample_within(donors_and_gift, 1, 1.0, limits, x => sign * x[0] * x[1]).save("")
  loaded = Forecast.load(bytes, "")
  message =
    "the model's result at [400, 80] is {result}, which is more than a step outside the limits"
  expect loaded.deepen(2, x => logged(edit calls, x, sign * x[0] * x[1])) fails error
    and "{error}" == message
  expect calls.size == 6 and loaded.save("") == bytes
  expect Forecast.sample_within(
    donors_and_gift,
    2,
    1.0,
    limits,
    x => sign * x[0] * x[1],
  ) fails error and "{error}" == message

  deeper = loaded.deepen(2, x => sign * min(x[0] * x[1], 20_001.0))
  expect deeper.ask([400.0, 80.0]).value == sign * 20_000.0
}

test "deepening only blames the step for a result that's within the limits" {
  too_large = "the model's result at [2] is too large for the rounding step"
  (limits, message) = each(
    (Limits {}, too_large),
    (Limits { floor: 0.0, ceiling: 1e18 }, too_large),
    (Limits { ceiling: 10.0 }, "{BeyondLimits { values: [2.0], result: 1e17 }}"),
  )

  shallow = Forecast.sample_within([between(0.0, 8.0)], 1, 1.0, limits, _ => 5.0)
  expect shallow.deepen(2, x => spike(x, 1e17)) fails error and "{error}" == message
}
