// Checks the driver on models whose slopes are known exactly, by arithmetic on whole numbers.
//
// Each is a sum of products of ramps that bend on coarse grid lines, so a forecast holds it with no
// error but an F64's. Such models are often flat, and their assumptions often tie.
import random
import sparsegrid { Forecast, Side }
import ./helpers { between }

type FewAxes = Int where 1 <= it <= 3

// A ramp is 0 on one side of its bend, and rises by 1 a unit on the other.
data Ramp { axis: Int, bend: Int, direction: Int }
data Product { factor: Int, ramps: List<Ramp> }
data Slope { assumption: Int, side: Side, rise: Int }

fn any_model(axes: Int, edit rng: random.Rng) -> List<Product> {
  List.filled_by(1 + rng.below(3), _ => {
    ramps = List.filled_by(axes, axis => {
      Ramp { axis, bend: 25 * rng.below(5), direction: 2 * rng.below(2) - 1 }
    })

    Product { factor: [-2, -1, 1, 1][rng.below(4)], ramps: ramps.filter(_ => rng.below(4) > 0) }
  })
}

fn result_of(model: [Product], values: [F64]) -> F64 {
  model.sum(product => {
    var result = F64(product.factor)
    for ramp in product.ramps {
      result *= max((values[ramp.axis] - F64(ramp.bend)) * F64(ramp.direction), 0.0)
    }

    result
  })
}

fn whole_result_of(model: [Product], values: [Int]) -> Int {
  result_of(model, values.map(value => F64(value))).to_int() else panic("the results are small")
}

// Moves each assumption a unit to each side, in the order that NOTES.md gives for ties.
fn steepest_of(model: [Product], values: [Int]) -> Slope? {
  var steepest: Slope? = none
  for assumption in 0..values.size {
    for (side, nudge) in [(Side.above, 1), (Side.below, -1)] {
      var moved = copy values
      moved[assumption] += nudge
      if not (0 <= moved[assumption] <= 100) { continue }
      rise = (whole_result_of(model, moved) - whole_result_of(model, values)) * nudge
      if rise.abs() > (steepest?.rise else 0).abs() { steepest = Slope { assumption, side, rise } }
    }
  }

  steepest
}

test "the driver is the one that exact arithmetic finds, or none where that's flat" (
  axes: FewAxes,
  seed: Int,
) {
  var rng = random.new(seed)
  model = any_model(axes, edit rng)
  (depth, step) = (2 * axes + rng.below(2), [0.125, 0.001, 1e-6][rng.below(3)])
  ranges = List.filled(axes, between(0.0, 100.0))
  forecast = Forecast.sample(ranges, depth, step, values => result_of(model, values) - 2500.0)
  for _ in 0..40 {
    repeated = rng.below(101)
    values = List.filled_by(axes, _ => {
      [repeated, 100 - repeated, rng.below(101), 25 * rng.below(5)][rng.below(4)]
    })

    found = forecast.ask(values.map(value => F64(value))).driver
    expected = steepest_of(model, values)
    expect (found?.assumption, found?.side) == (expected?.assumption, expected?.side)
    expect (found?.slope else 0.0).is_near(F64(expected?.rise else 0), 1e-6)
  }
}

test "a small slope still counts, beside a huge one elsewhere" {
  ranges = [between(0.0, 1.0), between(0.0, 1.0), between(0.0, 1.0)]
  forecast = Forecast.sample(ranges, each(2, 9), 1.0, x => {
    1e13 * max(x[0] - 0.5, 0.0) + 2.0 * x[1] + 4.0 * x[2]
  })

  expect forecast.ask([0.3, 0.3, 0.3]).driver?.assumption == 2
}

test "slopes that differ by far less than a step are still told apart" {
  forecast = Forecast.sample([between(0.0, 8.0), between(0.0, 8.0)], 2, 1.0, x => x[0] * x[1])
  expect forecast.ask([3.000000001, 3.0]).driver?.assumption == 1
  expect forecast.ask([1e-9, 0.0]).driver?.assumption == 1
}
