import sparsegrid {
  Answer, Assumption, BadLimits, BeyondLimits, Driver, Forecast, Limits, Miss, OutOfRange,
  SampleError, Side,
}
import ./helpers {
  Axes, Calls, Depth, any_assumptions, any_values, between, expect_same, logged, never_called,
  noise,
}

const donors_and_gift: List<Assumption> = [
  Assumption { name: "donors", low: 0.0, high: 400.0 },
  Assumption { name: "gift", low: 0.0, high: 80.0 },
]

const zero_to_cap = Limits { floor: 0.0, ceiling: 12_000.0 }

fn matched(values: [F64]) -> F64 { min(values[0] * values[1], 12_000.0) }

fn matching(limits: Limits, depth: Int = 1) -> Forecast {
  Forecast.sample_within(donors_and_gift, depth, step: 1.0, limits, model: matched)
}

fn held_at(value: F64) -> Answer { Answer { value, driver: none } }

fn driven(value: F64, assumption: Int, slope: F64, side: Side) -> Answer {
  Answer { value, driver: Driver { assumption, slope, side } }
}

fn expect_zero_to_cap(forecast: Forecast) {
  expect forecast.limits.floor == 0.0 and forecast.limits.ceiling == 12_000.0
  expect forecast.ask([50.0, 10.0]) == held_at(0.0)
  expect forecast.ask([380.0, 76.0]) == held_at(12_000.0)
  expect forecast.ask([150.0, 50.0]) == driven(7000.0, assumption: 0, slope: 40.0, side: :above)
  expect forecast.ask([401.0, 10.0]) fails :out_of_range(OutOfRange {
    assumption: Assumption { name: "donors", .. },
    ..,
  })

  expect forecast.last_miss() == Miss { correction: -8000.0, position: 1 }
}

test "an estimate past a limit is answered as that limit, with no driver" {
  expect_zero_to_cap(matching(zero_to_cap))
}

test "the estimate is the value without limits, and is refused as the answer is" {
  sampled = matching(each(zero_to_cap, Limits {}))
  forecast = each(sampled, Forecast.load(sampled.save("v1"), "v1"))
  expect forecast.estimate([50.0, 10.0]) == -4000.0
  expect forecast.estimate([380.0, 76.0]) == 15_200.0
  expect forecast.estimate([150.0, 50.0]) == 7000.0
  expect forecast.estimate([401.0, 10.0]) fails :out_of_range(refusal)
    and refusal == OutOfRange { assumption: donors_and_gift[0], value: 401.0 }
  expect forecast.estimate([50.0]) fails :wrong_count(_)
}

test "an answer and an estimate are refused for the count first, then for the first bad value" {
  (values, message) = each<(List<F64>, Str)>(
    ([401.0, 81.0], "donors is 401, but was only sampled from 0 to 400"),
    ([400.0, 81.0], "gift is 81, but was only sampled from 0 to 80"),
    ([401.0, 81.0, 1.0], "the question has 3 values, and needs 2"),
  )

  expect matching(zero_to_cap).ask(values) fails refusal and "{refusal}" == message
  expect matching(zero_to_cap).estimate(values) fails refusal and "{refusal}" == message
}

// These are the README's figures.
test "it shows when a cap has put an answer at the opposite limit" {
  limits = Limits { floor: 0.0, ceiling: 50_000.0 }
  forecast = Forecast.sample_within(List.filled(8, between(0.0, 1.0)), 5, 0.01, limits, x => {
    min(120_000.0 * x[0] * x[1] + 10_000.0 * x[2..].sum(), 50_000.0)
  })

  values = [0.9, 0.9, 0.0, 0.0, 0.0, 0.0, 0.0, 0.0]
  expect forecast.ask(values) == held_at(0.0)
  expect forecast.estimate(values).to_fixed(6) == "-94000.000000"
}

test "either limit can be left out, and needn't be a multiple of the step" {
  (limits, low, high) = each(
    (Limits {}, -4000.0, 15_200.0),
    (Limits { floor: -2.5 }, -2.5, 15_200.0),
    (Limits { ceiling: 12_000.25 }, -4000.0, 12_000.25),
  )

  forecast = matching(limits)
  expect forecast.limits == limits
  expect forecast.ask([50.0, 10.0]).value == low and forecast.ask([380.0, 76.0]).value == high
}

test "giving neither limit is the same as sampling without them" {
  expect_same(matching(Limits {}), Forecast.sample(donors_and_gift, 1, 1.0, matched))
}

test "on a limit, the driver is the steepest slope that doesn't lead past it" {
  forecast = matching(zero_to_cap)
  expect forecast.ask([200.0, 0.0]) == driven(0.0, assumption: 1, slope: 200.0, side: :above)
  expect forecast.ask([300.0, 60.0]) == driven(12_000.0, assumption: 0, slope: 20.0, side: :below)
  expect forecast.ask([100.0, 20.0]) == driven(0.0, assumption: 0, slope: 40.0, side: :above)
  expect matching(zero_to_cap, depth: 2).ask([0.0, 80.0])
    == driven(0.0, assumption: 0, slope: 60.0, side: :above)

  higher = Forecast.sample_within(donors_and_gift, 3, 1.0, Limits { ceiling: 15_000.0 }, x => {
    min(x[0] * x[1], 15_000.0)
  })

  expect higher.ask([300.0, 80.0]) == driven(15_000.0, assumption: 1, slope: 12.5, side: :below)
}

test "if every slope leads past it, there's no driver" {
  expect matching(zero_to_cap, depth: 2).ask([400.0, 80.0]) == held_at(12_000.0)
  expect matching(zero_to_cap, depth: 3).ask([300.0, 80.0]) == held_at(12_000.0)
}

test "if both sides lead down from a ceiling, the steeper is named, and a tie goes above" {
  (at_zero, expected) = each(
    (2.0, driven(10.0, assumption: 0, slope: -2.0, side: :above)),
    (-2.0, driven(10.0, assumption: 0, slope: 3.0, side: :below)),
  )

  peak = Forecast.sample_within([between(0.0, 8.0)], 1, 1.0, Limits { ceiling: 10.0 }, x => {
    if x[0] == 0.0 { at_zero } else { 10.0 - 2.0 * (x[0] - 4.0).abs() }
  })

  expect peak.ask([4.0]) == expected
}

test "without limits, those slopes still count" {
  forecast = matching(Limits {})
  expect forecast.ask([200.0, 0.0]) == driven(0.0, assumption: 0, slope: 40.0, side: :below)
  expect forecast.ask([300.0, 60.0]) == driven(12_000.0, assumption: 0, slope: 20.0, side: :above)
}

// The value and the slope only have to be as near as floating point allows.
fn expect_near(answer: Answer, expected: Answer) {
  expect answer.driver?.assumption == expected.driver?.assumption
  expect answer.driver?.side == expected.driver?.side
  expect (answer.value - expected.value).abs() <= 1e-13
  expect ((answer.driver?.slope else 0.0) - (expected.driver?.slope else 0.0)).abs() <= 1e-13
}

fn rising_to(top: F64, ceiling: F64) -> Forecast {
  Forecast.sample_within([between(0.0, 1.0)], 1, 0.01, Limits { ceiling }, x => top * x[0])
}

// 95 steps of 0.01 come to 0.9500000000000001.
test "an estimate that only floating-point error puts past a limit is on it" {
  answer = rising_to(0.95, ceiling: 0.95).ask([1.0])
  expect_near(answer, driven(0.95, assumption: 0, slope: 0.94, side: :below))
  expect answer.value == 0.95
  expect rising_to(0.95, ceiling: 0.95).estimate([1.0]) == 0.9500000000000001
  expect rising_to(1.0, ceiling: 1.0).ask([1.0]) == driven(1.0, 0, slope: 1.0, side: :below)
  expect rising_to(0.95, ceiling: 0.943).ask([1.0]) == held_at(0.943)
}

test "an estimate that only floating-point error puts short of a limit is on it" {
  forecast = Forecast.sample_within(donors_and_gift, 1, 0.01, Limits { floor: 0.95 }, values => {
    0.95 + matched(values) / 100.0
  })

  expect_near(forecast.ask([200.0, 0.0]), driven(0.95, assumption: 1, slope: 2.0, side: :above))
}

// An F64 has few digits left for the hundredths of a year.
test "an estimate that only the error in the question's values parts from a limit is on it" {
  years = [between(2020.0, 2021.0), between(0.0, 1.0)]
  forecast = Forecast.sample_within(years, 1, 1.0, Limits { ceiling: 17.0 }, x => {
    10.0 * (x[0] - 2020.0 + x[1])
  })

  hundredths = each(70..=100)
  values = [F64(202_000 + hundredths) / 100.0, F64(170 - hundredths) / 100.0]
  expect forecast.ask(values).driver == Driver { assumption: 0, slope: 10.0, side: :below }
}

test "an estimate that's too large for an F64 is past the limit on its side" {
  (sign, most) = (each(1.0, -1.0), F64.max_value())
  (ranges, limits) = (List.filled(2, between(0.0, 2.0)), Limits { floor: -most, ceiling: most })
  forecast = Forecast.sample_within(ranges, 1, 1e300, limits, values => {
    if values.has(2.0) { sign * 1.5e308 } else { 0.0 }
  })

  expect forecast.ask([2.0, 2.0]) == held_at(sign * most)
  expect forecast.estimate([2.0, 2.0]) == sign * F64.infinity()
}

// The model is often at a limit, so many estimates are past one.
test "limits change only the answers that are past them" (axes: Axes, depth: Depth, seed: Int) {
  (ranges, floor, ceiling) = (any_assumptions(axes, seed), -0.333, 0.456)
  plain = Forecast.sample(ranges, depth, 0.01, x => noise(x, seed).clamp(floor, ceiling))
  limited = Forecast.sample_within(ranges, depth, 0.01, Limits { floor, ceiling }, x => {
    noise(x, seed).clamp(floor, ceiling)
  })

  expect limited.last_miss() == plain.last_miss()
  for position in 0..plain.grid.size {
    sampled = plain.values_at(position) else panic("every position has values")
    expect (limited.ask(sampled).value - noise(sampled, seed).clamp(floor, ceiling)).abs() <= 0.01
    for values in [sampled, any_values(ranges, position)] {
      estimate = plain.ask(values)
      expect limited.estimate(values).bits() == estimate.value.bits()
      expect plain.estimate(values).bits() == estimate.value.bits()
      value = estimate.value.clamp(floor, ceiling)
      expect limited.ask(values) == if value == estimate.value { estimate } else { held_at(value) }
    }
  }
}

test "bad limits are refused before the model runs, and before other bad settings" {
  limits = each(
    Limits { floor: F64.nan() },
    Limits { floor: -F64.infinity() },
    Limits { ceiling: F64.infinity() },
    Limits { floor: 0.0, ceiling: F64.nan() },
    Limits { floor: 0.0, ceiling: F64.infinity() },
    Limits { floor: -F64.infinity(), ceiling: 0.0 },
    Limits { floor: 5.0, ceiling: 5.0 },
    Limits { floor: -0.0, ceiling: 0.0 },
    Limits { floor: 12_000.0, ceiling: 0.0 },
  )

  step = each(1.0, 0.0)
  expect Forecast.sample_within(donors_and_gift, 1, step, limits, never_called) fails BadLimits(e)
    and "{e}" == "limits have to be finite numbers, with the floor below the ceiling"
}

test "deepening keeps the limits" {
  expect_same(matching(zero_to_cap).deepen(2, matched), matching(zero_to_cap, depth: 2))
}

test "a deepened forecast holds its answers and its drivers to the limits" {
  deeper = matching(zero_to_cap).deepen(2, matched)
  expect deeper.ask([300.0, 60.0]) == held_at(12_000.0)
  expect deeper.estimate([300.0, 60.0]) == 15_000.0
  expect deeper.ask([100.0, 0.0]) == driven(0.0, assumption: 1, slope: 100.0, side: :above)
}

test "so do saving and loading" {
  expect_zero_to_cap(Forecast.load(matching(zero_to_cap).save("v1"), "v1"))

  limits = each(zero_to_cap, Limits { floor: -2.5 }, Limits { ceiling: 12_000.25 })
  bytes = matching(limits).save("v1")
  loaded = Forecast.load(bytes, "v1")
  expect loaded.limits == limits and loaded.save("v1") == bytes
  expect_same(loaded, matching(limits))
}

test "a loaded forecast deepens to the one that sampling within its limits gives" {
  var calls = Calls()
  loaded = Forecast.load(matching(zero_to_cap).save("v1"), "v1")
  deeper = loaded.deepen(2, x => logged(edit calls, x, matched(x)))
  expect calls.size == 8
  expect deeper.ask([50.0, 10.0]) == driven(500.0, assumption: 0, slope: 10.0, side: :above)
  expect deeper.ask([300.0, 60.0]) == held_at(12_000.0)
  expect matching(Limits {}, depth: 2).ask([300.0, 60.0]).value == 15_000.0
  expect deeper.save("v1") == matching(zero_to_cap, depth: 2).save("v1")
}

const zero_to_ten = Limits { floor: 0.0, ceiling: 10.0 }

// At depth 2, this is run at 4, 0, 8, 2 and 6.
fn spike(values: [F64], height: F64) -> F64 {
  if values[0] == 2.0 { height } else { 5.0 }
}

fn spiked(depth: Int, height: F64) -> Forecast {
  Forecast.sample_within([between(0.0, 8.0)], depth, 1.0, zero_to_ten, x => spike(x, height))
}

test "a result that's more than a step past a limit stops sampling and deepening" {
  var calls = Calls()
  height = each(11.0.nextafter(12.0), (-1.0).nextafter(-2.0), 1e17)
  expected = BeyondLimits { values: [2.0], result: height }
  expect Forecast.sample_within([between(0.0, 8.0)], 2, 1.0, zero_to_ten, x => {
    logged(edit calls, x, spike(x, height))
  }) fails BeyondLimits(error) and error == expected

  expect calls == [[4.0], [0.0], [8.0], [2.0]]

  calls.clear()
  expect spiked(1, height)
      .deepen(2, x => { logged(edit calls, x, spike(x, height)) }) fails BeyondLimits(refusal)
    and refusal == expected

  expect calls == [[2.0]]
}

test "one that's up to a step past is kept, and answered within the limits" {
  (height, expected) = each((11.0, 10.0), (10.25, 10.0), (-1.0, 0.0), (-0.25, 0.0))
  forecast = spiked(2, height)
  expect forecast.ask([2.0]).value == expected
  expect_same(spiked(1, height).deepen(2, x => spike(x, height)), forecast)
}

test "a result that's a step past a limit still shapes the estimate, the slopes and the last miss" {
  forecast = spiked(2, 11.0)
  expect forecast.ask([2.0]) == held_at(10.0) and forecast.estimate([2.0]) == 11.0
  expect forecast.last_miss() == Miss { correction: 6.0, position: 3 }
  expect forecast.ask([3.0]) == driven(8.0, assumption: 0, slope: -3.0, side: :above)
}

test "one that isn't finite is still refused as that" {
  height = each(F64.infinity(), -F64.infinity(), F64.nan())
  expect spiked(2, height) fails SampleError(:not_finite(_))
  shallow = spiked(1, height)
  expect shallow.deepen(2, x => spike(x, height)) fails SampleError(:not_finite(_))
}

test "the refusal of a result says what's wrong" {
  expect "{BeyondLimits { values: [2.0], result: 11.5 }}"
    == "the model's result at [2] is 11.5, which is more than a step outside the limits"
}

test "deepening names the limits, the values and the result, as sampling does" {
  (sign, limits, result) = each(
    (1.0, Limits { ceiling: 20_000.0 }, "32000"),
    (-1.0, Limits { floor: -20_000.0 }, "-32000"),
  )

  var calls = Calls()
  bytes = Forecast.sample_within(donors_and_gift, 1, 1.0, limits, x => sign * x[0] * x[1]).save("")
  loaded = Forecast.load(bytes, "")
  message =
    "the model's result at [400, 80] is {result}, which is more than a step outside the limits"
  expect loaded.deepen(2, x => logged(edit calls, x, sign * x[0] * x[1])) fails error
    and "{error}" == message
  expect calls.size == 6 and loaded.save("") == bytes
  expect Forecast.sample_within(
    donors_and_gift,
    2,
    1.0,
    limits,
    x => sign * x[0] * x[1],
  ) fails error and "{error}" == message

  deeper = loaded.deepen(2, x => sign * min(x[0] * x[1], 20_001.0))
  expect deeper.ask([400.0, 80.0]).value == sign * 20_000.0
}

test "it only blames the step for a result that's within the limits" {
  too_large = "the model's result at [2] is too large for the rounding step"
  (limits, message) = each(
    (Limits {}, too_large),
    (Limits { floor: 0.0, ceiling: 1e18 }, too_large),
    (Limits { ceiling: 10.0 }, "{BeyondLimits { values: [2.0], result: 1e17 }}"),
  )

  shallow = Forecast.sample_within([between(0.0, 8.0)], 1, 1.0, limits, _ => 5.0)
  expect shallow.deepen(2, x => spike(x, 1e17)) fails error and "{error}" == message
}
