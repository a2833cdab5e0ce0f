import random
import sparsegrid { Assumption, Forecast, GridError, Limits, SampleError }
import ./helpers {
  Axes, Calls, Depth, Diverged, any_assumptions, any_values, between, logged, never_called, noise,
}

// Pure noise is the worst case for corrections.
fn loud_noise(values: [F64], seed: Int) -> F64 { 5e5 * noise(values, seed) }

fn sample_noise(
  ranges: [Assumption],
  depth: Int,
  step: F64,
  seed: Int,
  edit calls: Calls,
) -> Forecast {
  Forecast.sample(ranges, depth, step, x => logged(edit calls, x, loud_noise(x, seed)))
}

test "a sampled point's answer is the model's, to the nearest step" (
  axes: Axes,
  depth: Depth,
  seed: Int,
) {
  step = [0.01, 1.0, 250.0, 1e7][seed.floor_mod(4)]
  var calls = Calls()
  forecast = sample_noise(any_assumptions(axes, seed), depth, step, seed, edit calls)
  for call in calls {
    expect (forecast.ask(call).value - loud_noise(call, seed)).abs() <= 0.5001 * step
  }
}

test "the model runs once for each position, within the ranges" (
  axes: Axes,
  depth: Depth,
  seed: Int,
) {
  assumptions = any_assumptions(axes, seed)
  var calls = Calls()
  forecast = sample_noise(assumptions, depth, 1.0, seed, edit calls)
  expect calls.size == forecast.grid.size
  expect Set.of(calls.map(call => call.map(value => value.bits()))).size == calls.size
  for position, call in calls { expect forecast.values_at(position) == call }
  expect forecast.values_at(-1) is none and forecast.values_at(calls.size) is none

  for axis, range in assumptions {
    given = calls.map(call => call[axis])
    expect given.all(value => range.low <= value <= range.high)
    expect given.has(range.low) and given.has(range.high)
  }
}

// These steps run from comfortable to finer than an F64 can tell apart.
test "a very fine step is either kept to or refused" (seed: Int) {
  for power in [-26, -30, -31, -32, -33, -34, -40] {
    step = 1.1 * 2.0.powi(power)
    var calls = Calls()
    forecast = sample_noise(any_assumptions(3, seed), 3, step, seed, edit calls) catch e {
      expect e is SampleError(:step_too_fine(_)) and power < -26
      continue
    }

    for call in calls {
      expect (forecast.ask(call).value - loud_noise(call, seed)).abs() <= step
    }
  }
}

// The results are whole or half steps, and of many sizes, so their corrections often end in a half.
test "an assumption that the model ignores changes no answer" (
  axes: Axes,
  depth: Depth,
  seed: Int,
) {
  (ranges, ignored) = (any_assumptions(axes + 1, seed), seed.floor_mod(axes + 1))
  step = [0.01, 0.1, 1e-6][seed.floor_mod(3)]
  var rng = random.new(seed), results = Map<List<u64>, F64>()
  forecast = Forecast.sample(ranges, depth, step, values => {
    var others = values.map(value => value.bits())
    others[ignored] = 0
    results.get_or_insert_by(others, () => F64(rng.below(2 << rng.below(44))) * step / 2.0)
  })

  var question = any_values(ranges, seed)
  answer = forecast.ask(question)
  expect answer.driver?.assumption != ignored
  for value in [ranges[ignored].low, ranges[ignored].high] {
    question[ignored] = value
    expect forecast.ask(question).value == answer.value
  }
}

fn product(values: [F64]) -> F64 { 7.0 + 3.0 * values[0] * values[1] * values[2] - values[1] }

test "a product of assumptions is exact between the samples too" (seed: Int) {
  assumptions = [between(0.0, 10.0), between(-5.0, 3.0), between(100.0, 200.0)]
  forecast = Forecast.sample(assumptions, 3, 1e-6, product)
  values = any_values(assumptions, seed)
  expect (forecast.ask(values).value - product(values)).abs() < 1e-5
}

fn curve(values: [F64]) -> F64 { (values[0] + 0.5 * values[1]).exp() / (1.0 + values[2]) }

test "each level of depth at least halves a smooth model's error" {
  assumptions = List.filled(3, between(0.0, 1.0))
  questions = List.filled_by(100, seed => any_values(assumptions, seed))
  errors = [2, 3, 4, 5, 6].map(depth => {
    forecast = Forecast.sample(assumptions, depth, 1e-9, curve)
    questions.sum(values => (forecast.ask(values).value - curve(values)).abs()) / 100.0
  })

  for i in 1..errors.size { expect errors[i] < errors[i - 1] / 2.0 }
  expect errors[4] < 0.001
}

test "a smooth model's corrections take far less room than its results" {
  forecast = Forecast.sample(List.filled(3, between(0.0, 1.0)), 6, 1e-4, curve)
  expect forecast.packed_size() < 2 * forecast.grid.size
}

fn error_of(assumptions: [Assumption], step: F64, model: fn([F64]) -> F64) -> SampleError? {
  _ = Forecast.sample(assumptions, 2, step, model) catch SampleError(error) { return error }
  none
}

test "bad settings are refused before the model is run" {
  (good, empty) = (between(0.0, 1.0), between(2.0, 2.0))
  expect error_of([good], each(0.0, -1.0, F64.nan(), F64.infinity()), never_called) == :bad_step
  expect error_of([good, empty], 1.0, never_called) == :bad_range(empty)
  expect Forecast.sample([], 2, 1.0, never_called) fails GridError.no_axes
  expect Forecast.sample([good], 0, 1.0, never_called) fails GridError.too_shallow
  expect Forecast.sample([good], 32, 1.0, never_called) fails GridError.too_many_points
}

test "of several bad settings, the step is blamed first, then the grid, then a range" {
  (count, depth, step, message) = each(
    (0, 0, 0.0, "the rounding step has to be a finite number above 0"),
    (0, 0, 1.0, "a grid needs at least one assumption"),
    (1, 0, 1.0, "the depth has to be at least 1, to reach the ends of the ranges"),
    (1, 32, 1.0, "the grid would have more than 4,294,967,296 points"),
    (1, 1, 1.0, "x can't be sampled from 2 to 2"),
  )

  (ranges, limits) = (List.filled(count, between(2.0, 2.0)), Limits { floor: 0.0 })
  expect Forecast.sample(ranges, depth, step, never_called) fails error and "{error}" == message
  expect Forecast.sample_within(ranges, depth, step, limits, never_called) fails error
    and "{error}" == message
}

fn error_if_3_gives(result: F64) -> SampleError? {
  error_of([between(0.0, 4.0)], 1.0, values => if values[0] == 3.0 { result } else { 0.0 })
}

test "a result that can't be stored is refused, with the values that gave it" {
  expect error_if_3_gives(each(F64.nan(), F64.infinity())) == :not_finite([3.0])
  expect error_if_3_gives(each(1e17, -1e17)) == :step_too_fine([3.0])
  expect error_if_3_gives(1e15) is none
}

test "a result that isn't a number stops sampling, and the refusal says where" {
  var calls = Calls()
  expect Forecast.sample([between(0.0, 8.0)], 1, 1.0, x => {
    logged(edit calls, x, if x[0] == 0.0 { F64.nan() } else { 1.0 })
  }) fails error and "{error}" == "the model's result at [0] isn't a finite number"

  expect calls.size == 2
}

test "a result whose nearest step is past the largest F64 is refused" {
  expect error_of([between(0.0, 4.0)], 1e308, _ => 1.7e308) == :step_too_fine([2.0])
}

test "the model isn't run again after a result that can't be given back" {
  var calls = Calls()
  expect Forecast.sample(List.filled(8, between(0.0, 4.0)), 3, 1e308, values => {
    logged(edit calls, values, if values[0] == 0.0 { 1.7e308 } else { 0.0 })
  }) fails SampleError(:step_too_fine(_))

  expect calls.size == 2
}

test "the model's own failure stops the sampling" {
  var calls = Calls()
  expect Forecast.sample([between(0.0, 1.0)], 4, 1.0, values => {
    result = logged(edit calls, values, 1.0)
    if calls.size == 3 { fail Diverged {} }
    result
  }) fails Diverged {}

  expect calls.size == 3
}
