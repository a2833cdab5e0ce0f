import random
import sparsegrid { Assumption, Forecast, Grid, GridError, Limits, LowerDepth, Miss, SampleError }
import ./helpers {
  Axes, Calls, Depth, Diverged, any_assumptions, between, campaign, expect_same, logged,
  never_called, noise, square, squares,
}
import ./limit_helpers { driven, held_at, matched, matching, zero_to_cap }

test "deepening runs the model at the new points, and leaves the old forecast as it was" {
  var calls = Calls()
  second = squares(1).deepen(2, x => logged(edit calls, x, square(x)))
  expect calls == [[2.0], [6.0]] and second.ask([3.0]).value == 10.0
  expect second.last_miss() == Miss { correction: -4.0, position: 3 }

  calls.clear()
  third = second.deepen(3, x => logged(edit calls, x, square(x)))
  expect calls == [[1.0], [3.0], [5.0], [7.0]] and third.ask([3.0]).value == 9.0
  expect third.last_miss() == Miss { correction: -1.0, position: 5 }
  expect second.ask([3.0]).value == 10.0
}

test "deepening stops at once if the model fails or a result can't be kept, and can be retried" {
  forecast = squares(2)
  before = forecast.save("v1")
  var calls = Calls()
  expect forecast.deepen(3, values => {
    squared = logged(edit calls, values, square(values))
    if values[0] == 5.0 { fail Diverged {} }
    squared
  }) fails Diverged {}

  expect calls == [[1.0], [3.0], [5.0]]

  calls.clear()
  (result, expected) =
    each((F64.nan(), SampleError.not_finite([5.0])), (1e17, SampleError.step_too_fine([5.0])))
  expect forecast.deepen(3, values => {
    logged(edit calls, values, if values[0] == 5.0 { result } else { square(values) })
  }) fails SampleError(error) and error == expected

  expect calls == [[1.0], [3.0], [5.0]]
  expect forecast.save("v1") == before
  expect forecast.deepen(3, square).save("v1") == squares(3).save("v1")
}

// At each depth on the way, the forecast is passed over, deepened to, or deepened to and reloaded.
test "any way to a depth gives the forecast that sampling does, from the same runs" (
  axes: Axes,
  depth: Depth,
  seed: Int,
  stops: [u8; 2],
) {
  (ranges, step) = (any_assumptions(axes, seed), 1.1 * 2.0.powi(2 - seed.floor_mod(48)))
  var calls = Calls(), fresh_calls = Calls()
  fresh = Forecast.sample(ranges, depth + 2, step, x => logged(edit fresh_calls, x, noise(x, seed)))
  var forecast = Forecast.sample(ranges, depth, step, x => logged(edit calls, x, noise(x, seed)))
  for extra, stop in stops {
    if stop % 3 == 0 { continue }
    forecast = forecast.deepen(depth + extra, x => logged(edit calls, x, noise(x, seed)))
    if stop % 3 == 1 { forecast = Forecast.load(forecast.save(""), "") }
  }

  forecast = forecast.deepen(depth + 2, x => logged(edit calls, x, noise(x, seed)))
  expect calls == fresh_calls and forecast.save("") == fresh.save("")
  expect_same(forecast, fresh)
}

type Outcome = saved(List<u8>) | refused(Text)

fn outcome_of<E: Shown>(make: fn() -> Forecast fails E) -> Outcome {
  forecast = make() catch error { return :refused("{error}") }
  :saved(forecast.save(""))
}

// These steps run from where sampling always works to where it seldom does.
test "deepening fails at just the point where sampling would" (axes: Axes, seed: Int) {
  (ranges, step) = (any_assumptions(axes, seed), 1.1 * 2.0.powi(-50 - seed.floor_mod(4)))
  var calls = Calls(), fresh_calls = Calls()
  fresh = outcome_of(() => Forecast.sample(ranges, 4, step, x => {
    logged(edit fresh_calls, x, noise(x, seed))
  }))

  deepened = outcome_of(() => {
    shallow = Forecast.sample(ranges, 1, step, x => logged(edit calls, x, noise(x, seed)))
    shallow.deepen(4, x => logged(edit calls, x, noise(x, seed)))
  })

  expect deepened == fresh and calls == fresh_calls
  if fresh is :refused(message) { expect message.ends_with("too large for the rounding step") }
}

// Each of these is kept, or refused for one reason, or could be refused for several.
const odd_results: List<F64> = [
  1.25,
  1.5,
  1.75,
  1e17,
  1e19,
  F64.max_value(),
  F64.infinity(),
  F64.nan(),
]

// It's noise, but for one odd result.
fn odd_at(place: [F64], odd: F64, values: [F64], seed: Int) -> F64 {
  if values == place { odd } else { noise(values, seed) }
}

test "whatever the limits, deepening refuses the same result as sampling, for the same reason" (
  axes: Axes,
  seed: Int,
) {
  var rng = random.new(seed)
  (ranges, position) = (any_assumptions(axes, seed), rng.below(Grid.new(axes, 3).size))
  place = Forecast.sample(ranges, 3, 1.0, _ => 0.0).values_at(position)
    else panic("every position has values")
  floor = [none, some(-1.0), some(-1e18)][rng.below(3)]
  limits = Limits { floor, ceiling: [none, some(1.0), some(1e18)][rng.below(3)] }
  for odd in odd_results + odd_results.map(result => -result) {
    var calls = Calls(), fresh_calls = Calls()
    fresh = outcome_of(() => Forecast.sample_within(ranges, 3, 0.5, limits, x => {
      logged(edit fresh_calls, x, odd_at(place, odd, x, position))
    }))

    deepened = outcome_of(() => {
      shallow = Forecast.sample_within(ranges, 1, 0.5, limits, x => {
        logged(edit calls, x, odd_at(place, odd, x, position))
      })

      shallow.deepen(3, x => logged(edit calls, x, odd_at(place, odd, x, position)))
    })

    expect deepened == fresh and calls == fresh_calls
  }
}

test "deepening refuses a lower depth, or one that sampling would refuse, before the model runs" {
  narrow = Assumption { name: "reserves", low: 1e15, high: 1e15 + 64.0 }
  forecast = Forecast.sample([narrow], 4, 1.0, values => values[0] - 1e15)
  expect forecast.deepen(5, never_called) fails SampleError(:bad_range(range)) and range == narrow
  expect forecast.deepen(each(32, Int.max_value()), never_called) fails GridError.too_many_points

  lower = each(3, 0, Int.min_value())
  expect forecast.deepen(lower, never_called) fails LowerDepth { current: 4, given }
    and given == lower
  expect "{LowerDepth { current: 4, given: 3 }}" == "a forecast of depth 4 can't be deepened to 3"

  same = forecast.deepen(4, never_called)
  expect same.save("") == forecast.save("")
  expect_same(same, forecast)
}

test "a saved forecast of eight assumptions deepens from 5 to 7" {
  set_time_limit(120s)
  ranges = List.filled(8, between(0.1, 0.7))
  var calls = Calls()
  sampled = Forecast.sample(ranges, 5, 0.01, x => logged(edit calls, x, campaign(x)))
  expect calls.size == 15_713

  calls.clear()
  loaded = Forecast.load(sampled.save("v1"), "v1")
  deepened = loaded.deepen(7, x => logged(edit calls, x, campaign(x)))
  expect calls.size == 175_168

  expected = Forecast.sample(ranges, 7, 0.01, campaign).save("v1")
  expect deepened.save("v1") == expected
  expect loaded.deepen(6, campaign).deepen(7, campaign).save("v1") == expected
  expect loaded.deepen(20, never_called) fails GridError.too_many_points
}

test "deepening keeps the limits" {
  expect_same(matching(zero_to_cap).deepen(2, matched), matching(zero_to_cap, depth: 2))
}

test "a deepened forecast holds its answers and its drivers to the limits" {
  deeper = matching(zero_to_cap).deepen(2, matched)
  expect deeper.ask([300.0, 60.0]) == held_at(12_000.0)
  expect deeper.estimate([300.0, 60.0]) == 15_000.0
  expect deeper.ask([100.0, 0.0]) == driven(0.0, assumption: 1, slope: 100.0, side: :above)
}

test "a loaded forecast deepens to the one that sampling within its limits gives" {
  var calls = Calls()
  loaded = Forecast.load(matching(zero_to_cap).save("v1"), "v1")
  deeper = loaded.deepen(2, x => logged(edit calls, x, matched(x)))
  expect calls.size == 8
  expect deeper.ask([50.0, 10.0]) == driven(500.0, assumption: 0, slope: 10.0, side: :above)
  expect deeper.ask([300.0, 60.0]) == held_at(12_000.0)
  expect matching(Limits {}, depth: 2).ask([300.0, 60.0]).value == 15_000.0
  expect deeper.save("v1") == matching(zero_to_cap, depth: 2).save("v1")
}
