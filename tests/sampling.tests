import random
import sparsegrid { Assumption, Forecast, GridError, Limits, SampleError }
import ./helpers { Axes, Depth, any_assumptions, any_values, between }

data Call { values: List<F64>, result: F64 }

// Samples a model that's pure noise, the worst case for corrections, and records its calls.
fn sample_noise(
  assumptions: [Assumption],
  depth: Int,
  step: F64,
  seed: Int,
  edit calls: List<Call>,
) -> Forecast {
  var rng = random.new(seed)
  Forecast.sample(assumptions, depth, step, values => {
    result = (rng.float() - 0.5) * 1e6
    calls.push(Call { values, result })
    result
  })
}

test "a sampled point's answer is the model's, to the nearest step" (
  axes: Axes,
  depth: Depth,
  seed: Int,
) {
  step = [0.01, 1.0, 250.0, 1e7][seed.floor_mod(4)]
  var calls = List<Call>()
  forecast = sample_noise(any_assumptions(axes, seed), depth, step, seed, edit calls)
  for call in calls {
    expect (forecast.ask(call.values).value - call.result).abs() <= 0.5001 * step
  }
}

test "the model runs once for each position, within the ranges" (
  axes: Axes,
  depth: Depth,
  seed: Int,
) {
  assumptions = any_assumptions(axes, seed)
  var calls = List<Call>()
  forecast = sample_noise(assumptions, depth, 1.0, seed, edit calls)
  expect calls.size == forecast.grid.size
  expect Set.of(calls.map(call => call.values.map(value => value.bits()))).size == calls.size
  for position, call in calls { expect forecast.values_at(position) == call.values }
  expect forecast.values_at(-1) is none and forecast.values_at(calls.size) is none

  for axis, range in assumptions {
    given = calls.map(call => call.values[axis])
    expect given.all(value => range.low <= value <= range.high)
    expect given.has(range.low) and given.has(range.high)
  }
}

// These steps run from comfortable to finer than an F64 can tell apart.
test "a very fine step is either kept to or refused" (seed: Int) {
  for power in [-26, -30, -31, -32, -33, -34, -40] {
    step = 1.1 * 2.0.powi(power)
    var calls = List<Call>()
    forecast = sample_noise(any_assumptions(3, seed), 3, step, seed, edit calls) catch e {
      expect e is SampleError(:step_too_fine(_)) and power < -26
      continue
    }

    for call in calls {
      expect (forecast.ask(call.values).value - call.result).abs() <= step
    }
  }
}

// The results are whole or half steps, and of many sizes, so their corrections often end in a half.
test "an assumption that the model ignores changes no answer" (
  axes: Axes,
  depth: Depth,
  seed: Int,
) {
  (ranges, ignored) = (any_assumptions(axes + 1, seed), seed.floor_mod(axes + 1))
  step = [0.01, 0.1, 1e-6][seed.floor_mod(3)]
  var rng = random.new(seed), results = Map<List<u64>, F64>()
  forecast = Forecast.sample(ranges, depth, step, values => {
    var others = values.map(value => value.bits())
    others[ignored] = 0
    results.get_or_insert_by(others, () => F64(rng.below(2 << rng.below(44))) * step / 2.0)
  })

  var question = any_values(ranges, seed)
  answer = forecast.ask(question)
  expect answer.driver?.assumption != ignored
  for value in [ranges[ignored].low, ranges[ignored].high] {
    question[ignored] = value
    expect forecast.ask(question).value == answer.value
  }
}

fn product(values: [F64]) -> F64 { 7.0 + 3.0 * values[0] * values[1] * values[2] - values[1] }

test "a product of assumptions is exact between the samples too" (seed: Int) {
  assumptions = [between(0.0, 10.0), between(-5.0, 3.0), between(100.0, 200.0)]
  forecast = Forecast.sample(assumptions, 3, 1e-6, product)
  values = any_values(assumptions, seed)
  expect (forecast.ask(values).value - product(values)).abs() < 1e-5
}

fn curve(values: [F64]) -> F64 { (values[0] + 0.5 * values[1]).exp() / (1.0 + values[2]) }

test "each level of depth at least halves a smooth model's error" {
  assumptions = List.filled(3, between(0.0, 1.0))
  questions = List.filled_by(100, seed => any_values(assumptions, seed))
  errors = [2, 3, 4, 5, 6].map(depth => {
    forecast = Forecast.sample(assumptions, depth, 1e-9, curve)
    questions.sum(values => (forecast.ask(values).value - curve(values)).abs()) / 100.0
  })

  for i in 1..errors.size { expect errors[i] < errors[i - 1] / 2.0 }
  expect errors[4] < 0.001
}

test "a smooth model's corrections take far less room than its results" {
  forecast = Forecast.sample(List.filled(3, between(0.0, 1.0)), 6, 1e-4, curve)
  expect forecast.packed_size() < 2 * forecast.grid.size
}

fn never_called(_values: [F64]) -> F64 { panic("the model was run") }

fn error_of(assumptions: [Assumption], step: F64, model: fn([F64]) -> F64) -> SampleError? {
  _ = Forecast.sample(assumptions, 2, step, model) catch SampleError(error) { return error }
  none
}

test "bad settings are refused before the model is run" {
  (good, empty) = (between(0.0, 1.0), between(2.0, 2.0))
  expect error_of([good], each(0.0, -1.0, F64.nan(), F64.infinity()), never_called) == :bad_step
  expect error_of([good, empty], 1.0, never_called) == :bad_range(empty)
  expect Forecast.sample([], 2, 1.0, never_called) fails GridError.no_axes
  expect Forecast.sample([good], 0, 1.0, never_called) fails GridError.too_shallow
  expect Forecast.sample([good], 32, 1.0, never_called) fails GridError.too_many_points
}

test "of several bad settings, the step is blamed first, then the grid, then a range" {
  (count, depth, step, message) = each(
    (0, 0, 0.0, "the rounding step has to be a finite number above 0"),
    (0, 0, 1.0, "a grid needs at least one assumption"),
    (1, 0, 1.0, "the depth has to be at least 1, to reach the ends of the ranges"),
    (1, 32, 1.0, "the grid would have more than 4,294,967,296 points"),
    (1, 1, 1.0, "x can't be sampled from 2 to 2"),
  )

  (ranges, limits) = (List.filled(count, between(2.0, 2.0)), Limits { floor: 0.0 })
  expect Forecast.sample(ranges, depth, step, never_called) fails error and "{error}" == message
  expect Forecast.sample_within(ranges, depth, step, limits, never_called) fails error
    and "{error}" == message
}

fn error_if_3_gives(result: F64) -> SampleError? {
  error_of([between(0.0, 4.0)], 1.0, values => if values[0] == 3.0 { result } else { 0.0 })
}

test "a result that can't be stored is refused, with the values that gave it" {
  expect error_if_3_gives(each(F64.nan(), F64.infinity())) == :not_finite([3.0])
  expect error_if_3_gives(each(1e17, -1e17)) == :step_too_fine([3.0])
  expect error_if_3_gives(1e15) is none
}

test "a result that isn't a number stops sampling, and the refusal says where" {
  var calls = 0
  expect Forecast.sample([between(0.0, 8.0)], 1, 1.0, x => {
    calls += 1
    if x[0] == 0.0 { F64.nan() } else { 1.0 }
  }) fails error and "{error}" == "the model's result at [0] isn't a finite number"

  expect calls == 2
}

test "a result whose nearest step is past the largest F64 is refused" {
  expect error_of([between(0.0, 4.0)], 1e308, _ => 1.7e308) == :step_too_fine([2.0])
}

test "the model isn't run again after a result that can't be given back" {
  var calls = 0
  expect Forecast.sample(List.filled(8, between(0.0, 4.0)), 3, 1e308, values => {
    calls += 1
    if values[0] == 0.0 { 1.7e308 } else { 0.0 }
  }) fails SampleError(:step_too_fine(_))

  expect calls == 2
}

data Diverged {}

test "the model's own failure stops the sampling" {
  var calls = 0
  expect Forecast.sample([between(0.0, 1.0)], 4, 1.0, _ => {
    calls += 1
    if calls == 3 { fail Diverged {} }
    1.0
  }) fails Diverged {}

  expect calls == 3
}
