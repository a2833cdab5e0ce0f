// Compares forecasts with the plain version's, to the last bit.
import random
import ./plain { PlainForecast }
import ./tests/helpers { Axes, Calls, Depth, between, campaign, logged }

// Between them, these have corrections of every width, and slopes that tie or nearly tie.
type Model = campaign | noise | symmetric | linear | flat | spike

fn Model.result(self, values: [F64]) -> F64 {
  total = values.sum()
  match self {
    :campaign => campaign(values)
    :noise => {
      var seed = 0.0
      for value in values { seed = (seed + value) * 12_345.678 }
      5e5 * seed.floor_mod(1000.0).sin()
    }
    :symmetric => values.sum(value => 1e5 * value * value) + 1e4 * total * total
    :linear => 1024.0 * total
    :flat => 12.5
    :spike => if values[0] == 0.25 { 3e5 } else { 1e-4 * total.sin() }
  }
}

fn unit_ranges(axes: Int) -> List<Assumption> { List.filled(axes, between(0.0, 1.0)) }

// A question's values are of the first few of these kinds, so some questions have none on a grid
// line, and some have the same value throughout.
fn any_question(grid: Grid, edit rng: random.Rng) -> List<F64> {
  (repeated, kinds) = (rng.float(), 1 + rng.below(10))
  List.filled_by(grid.axes, _ => {
    line = F64(rng.below(1 << grid.depth)) / F64(1 << grid.depth)
    [repeated, rng.float(), 0.5, 0.0, 1.0, line, line, 0.5, line + 1e-14, 0.5][rng.below(kinds)]
  })
}

fn compare(axes: Int, depth: Int, step: F64, model: Model, seed: Int) {
  var calls = Calls(), plain_calls = Calls()
  var error: SampleError? = none, plain_error: SampleError? = none
  fast: Forecast? = some(Forecast.sample(unit_ranges(axes), depth, step, values => {
    logged(edit calls, values, model.result(values))
  })) catch SampleError(found) {
    error = found
    none
  }

  slow: PlainForecast? = some(PlainForecast.sample(unit_ranges(axes), depth, step, values => {
    logged(edit plain_calls, values, model.result(values))
  })) catch SampleError(found) {
    plain_error = found
    none
  }

  expect calls == plain_calls and error == plain_error
  (some(forecast), some(expected)) = (fast, slow) else return

  var rng = random.new(seed)
  for _ in 0..30 {
    for values in [any_question(forecast.grid, edit rng), calls[rng.below(calls.size)]] {
      expect forecast.ask(values) == expected.ask(values, forecast.surface.allowances.tie_width())
    }
  }
}

test "small grids give the plain version's answers" (
  axes: Axes,
  depth: Depth,
  model: Model,
  seed: Int,
) {
  compare(axes, depth, [0.01, 1.0, 1e-6, 1e4][seed.floor_mod(4)], model, seed)
}

// These steps run from where every sum at a sampled point is exact, to where sampling fails.
test "very fine steps give the plain version's answers and errors" (
  axes: Axes,
  depth: Depth,
  model: Model,
  seed: Int,
) {
  compare(axes, depth, 1.1 * 2.0.powi(-24 - seed.floor_mod(13)), model, seed)
}

test "wide and deep grids give the plain version's answers" {
  set_time_limit(120s)
  (axes, depth) = each((8, 4), (5, 6), (2, 9), (1, 12), (30, 2), (70, 1))
  compare(axes, depth, each(0.01, 1e-9), each(Model.campaign, Model.symmetric), 1)
}

test "the fundraising forecast gives the plain version's answers" {
  set_time_limit(120s)
  compare(8, 5, 0.01, :campaign, 1)
}

// Here every slope is the same but for floating-point error, which differs between rough slopes and
// exact ones.
test "slopes that only differ in their last bits give the plain version's driver" {
  forecast = Forecast.sample(unit_ranges(6), 4, 0.01, values => 1e4 * values.sum().exp())
  expected = PlainForecast.sample(unit_ranges(6), 4, 0.01, values => 1e4 * values.sum().exp())
  for hundredths in 0..=100 {
    values = List.filled(6, F64(hundredths) / 100.0)
    expect forecast.ask(values) == expected.ask(values, forecast.surface.allowances.tie_width())
  }
}

test "a question is checked at every sampled point, and nowhere else" {
  forecast = Forecast.sample(unit_ranges(2), 3, 0.01, campaign)
  var found = 0
  for x in 0..=16 {
    for y in 0..=16 {
      values = [F64(x) / 16.0, F64(y) / 16.0]
      point = forecast.point_with(values) else continue
      expect forecast.grid.position_of(point) is some(position)
        and forecast.values_at(position) == values.list()
      found += 1
    }
  }

  expect found == forecast.grid.size
}
