import random
import sparsegrid { Assumption, Forecast, Grid, GridError, Limits, LowerDepth, Miss, SampleError }
import ./helpers { Axes, Depth, any_assumptions, between, expect_same, noise, square, squares }

// Deepens a forecast of squares, and records the values that the model is run at.
fn deepen_squares(forecast: Forecast, depth: Int, edit calls: List<F64>) -> Forecast {
  forecast.deepen(depth, values => {
    calls.push(values[0])
    square(values)
  })
}

test "deepening runs the model at the new points, and leaves the old forecast as it was" {
  var calls = List<F64>()
  second = deepen_squares(squares(1), 2, edit calls)
  expect calls == [2.0, 6.0] and second.ask([3.0]).value == 10.0
  expect second.last_miss() == Miss { correction: -4.0, position: 3 }

  calls.clear()
  third = deepen_squares(second, 3, edit calls)
  expect calls == [1.0, 3.0, 5.0, 7.0] and third.ask([3.0]).value == 9.0
  expect third.last_miss() == Miss { correction: -1.0, position: 5 }
  expect second.ask([3.0]).value == 10.0
}

data Diverged {}

test "it stops at once if the model fails or a result can't be kept, and can be tried again" {
  forecast = squares(2)
  before = forecast.save("v1")
  var calls = List<F64>()
  expect forecast.deepen(3, values => {
    calls.push(values[0])
    if values[0] == 5.0 { fail Diverged {} }
    square(values)
  }) fails Diverged {}

  expect calls == [1.0, 3.0, 5.0]

  calls.clear()
  (result, expected) =
    each((F64.nan(), SampleError.not_finite([5.0])), (1e17, SampleError.step_too_fine([5.0])))
  expect forecast.deepen(3, values => {
    calls.push(values[0])
    if values[0] == 5.0 { result } else { square(values) }
  }) fails SampleError(error) and error == expected

  expect calls == [1.0, 3.0, 5.0]
  expect forecast.save("v1") == before
  expect forecast.deepen(3, square).save("v1") == squares(3).save("v1")
}

// At each depth on the way, the forecast is passed over, deepened to, or deepened to and reloaded.
test "any way to a depth gives the forecast that sampling does, from the same runs" (
  axes: Axes,
  depth: Depth,
  seed: Int,
  stops: [u8; 2],
) {
  (ranges, step) = (any_assumptions(axes, seed), 1.1 * 2.0.powi(2 - seed.floor_mod(48)))
  var calls = List<List<F64>>(), fresh_calls = List<List<F64>>()
  fresh = Forecast.sample(ranges, depth + 2, step, values => run(values, seed, edit fresh_calls))
  var forecast = Forecast.sample(ranges, depth, step, values => run(values, seed, edit calls))
  for extra, stop in stops {
    if stop % 3 == 0 { continue }
    forecast = forecast.deepen(depth + extra, values => run(values, seed, edit calls))
    if stop % 3 == 1 { forecast = Forecast.load(forecast.save(""), "") }
  }

  forecast = forecast.deepen(depth + 2, values => run(values, seed, edit calls))
  expect calls == fresh_calls and forecast.save("") == fresh.save("")
  expect_same(forecast, fresh)
}

fn run(values: [F64], seed: Int, edit calls: List<List<F64>>) -> F64 {
  calls.push(values)
  noise(values, seed)
}

// These steps run from where sampling always works to where it seldom does.
test "it fails at just the point where sampling would" (axes: Axes, seed: Int) {
  (ranges, step) = (any_assumptions(axes, seed), 1.1 * 2.0.powi(-50 - seed.floor_mod(4)))
  var calls = List<List<F64>>(), fresh_calls = List<List<F64>>()
  var error: SampleError? = none, fresh_error: SampleError? = none
  fresh = some(
    Forecast.sample(ranges, 4, step, values => run(values, seed, edit fresh_calls)).save("")
  ) catch SampleError(found) {
    fresh_error = found
    none
  }

  deepened = {
    shallow = Forecast.sample(ranges, 1, step, values => run(values, seed, edit calls))
    some(shallow.deepen(4, values => run(values, seed, edit calls)).save(""))
  } catch SampleError(found) {
    error = found
    none
  }

  expect calls == fresh_calls and error == fresh_error and deepened == fresh
}

// Each of these is kept, or refused for one reason, or could be refused for several.
const odd_results: List<F64> = [
  1.25,
  1.5,
  1.75,
  1e17,
  1e19,
  F64.max_value(),
  F64.infinity(),
  F64.nan(),
]

fn odd_at(values: [F64], position: Int, odd: F64, edit calls: Int) -> F64 {
  calls += 1
  if calls - 1 == position { odd } else { noise(values, position) }
}

type Outcome = saved(List<u8>) | refused(Text)

fn outcome_of<E: Shown>(make: fn() -> Forecast fails E) -> Outcome {
  forecast = make() catch error { return :refused("{error}") }
  :saved(forecast.save(""))
}

test "whatever the limits, it refuses the same result as sampling, for the same reason" (
  axes: Axes,
  seed: Int,
) {
  var rng = random.new(seed)
  (ranges, position) = (any_assumptions(axes, seed), rng.below(Grid.new(axes, 3).size))
  floor = [none, some(-1.0), some(-1e18)][rng.below(3)]
  limits = Limits { floor, ceiling: [none, some(1.0), some(1e18)][rng.below(3)] }
  for odd in odd_results + odd_results.map(result => -result) {
    var calls = 0, fresh_calls = 0
    fresh = outcome_of(() => Forecast.sample_within(ranges, 3, 0.5, limits, x => {
      odd_at(x, position, odd, edit fresh_calls)
    }))

    deepened = outcome_of(() => {
      shallow = Forecast.sample_within(ranges, 1, 0.5, limits, x => {
        odd_at(x, position, odd, edit calls)
      })

      shallow.deepen(3, x => odd_at(x, position, odd, edit calls))
    })

    expect deepened == fresh and calls == fresh_calls
  }
}

fn never_called(_values: [F64]) -> F64 { panic("the model was run") }

test "a depth that's lower, or that sampling would refuse, is refused before the model runs" {
  narrow = Assumption { name: "reserves", low: 1e15, high: 1e15 + 64.0 }
  forecast = Forecast.sample([narrow], 4, 1.0, values => values[0] - 1e15)
  expect forecast.deepen(5, never_called) fails SampleError(:bad_range(range)) and range == narrow
  expect forecast.deepen(each(32, Int.max_value()), never_called) fails GridError.too_many_points

  lower = each(3, 0, Int.min_value())
  expect forecast.deepen(lower, never_called) fails LowerDepth { current: 4, given }
    and given == lower
  expect "{LowerDepth { current: 4, given: 3 }}" == "a forecast of depth 4 can't be deepened to 3"

  same = forecast.deepen(4, never_called)
  expect same.save("") == forecast.save("")
  expect_same(same, forecast)
}

fn campaign(values: [F64]) -> F64 {
  gifts = 1e5 * (1.0 + values[0]) * (values.sum() / 4.0).exp()
  gifts + min(gifts * values[7], 9e4)
}

test "a saved forecast of eight assumptions deepens from 5 to 7" {
  set_time_limit(120s)
  ranges = List.filled(8, between(0.1, 0.7))
  var calls = 0
  sampled = Forecast.sample(ranges, 5, 0.01, values => counted(values, edit calls))
  expect calls == 15_713

  calls = 0
  loaded = Forecast.load(sampled.save("v1"), "v1")
  deepened = loaded.deepen(7, values => counted(values, edit calls))
  expect calls == 175_168

  expected = Forecast.sample(ranges, 7, 0.01, campaign).save("v1")
  expect deepened.save("v1") == expected
  expect loaded.deepen(6, campaign).deepen(7, campaign).save("v1") == expected
  expect loaded.deepen(20, never_called) fails GridError.too_many_points
}

fn counted(values: [F64], edit calls: Int) -> F64 {
  calls += 1
  campaign(values)
}
