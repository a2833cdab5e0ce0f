import random
import ./packed { Number }

type Axes = Int where 1 <= it <= 4
type Depth = Int where 1 <= it <= 4

// Corrections with no pattern, so that reading a wrong one can't go unnoticed.
type Sample { grid: Grid, by_position: List<Number>, packed: Packed }

fn sample(axes: Int, depth: Int, seed: Int, largest: Int = 1000) -> Sample {
  grid = Grid.new(axes, depth)
  var rng = random.new(seed), by_position = List<Number>(), packed = Packed.new()
  for layer in 0..=depth {
    run = List.filled_by(grid.layer_size(layer), _ => Number(rng.below(2 * largest) - largest))
    packed.add_run(run)
    by_position.extend(run)
  }

  Sample { grid, by_position, packed }
}

// Where a mark is, as a share of its axis.
fn share_of(mark: Mark) -> F64 {
  match mark.level {
    0 => 0.5
    1 => F64(mark.index)
    else => F64(2 * mark.index + 1) / 2.0.powi(mark.level)
  }
}

fn plain_hat(mark: Mark, share: F64) -> F64 {
  if mark.level == 0 { return 1.0 }
  max(1.0 - (share - share_of(mark)).abs() * 2.0.powi(mark.level), 0.0)
}

// The plain version visits every point of the grid.
fn Sample.plain_estimate(self, places: [F64]) -> F64 {
  var sum = 0.0
  for position, correction in @by_position {
    var weight = 1.0
    for axis, mark in @grid.point_at(position) else panic("every position has a point") {
      weight *= plain_hat(mark, places[axis] / 2.0.powi(@grid.depth))
    }

    sum += weight * F64(correction)
  }

  sum
}

// Places in quarters of a cell, for which both versions' arithmetic is exact. Many are on a tick.
fn any_places(grid: Grid, seed: Int) -> List<F64> {
  var rng = random.new(seed)
  List.filled_by(grid.axes, _ => F64(rng.below((4 << grid.depth) + 1)) / 4.0)
}

test "the estimate is the plain sum over every point" (axes: Axes, depth: Depth, seed: Int) {
  known = sample(axes, depth, seed)
  places = any_places(known.grid, seed)
  expect Plan.new(known.grid).estimate(known.packed, places) == known.plain_estimate(places)
}

test "the estimate is the plain sum with eight axes, and with many levels" {
  (axes, depth) = each((8, 4), (2, 9))
  known = sample(axes, depth, 1)
  corners = [List.filled(axes, 0.0), List.filled(axes, F64(1 << depth))]
  for places in corners.list() + [any_places(known.grid, 2), any_places(known.grid, 3)] {
    expect Plan.new(known.grid).estimate(known.packed, places) == known.plain_estimate(places)
  }
}

// The corrections are large enough for the sums to be rounded, so that their order matters.
test "a point's own plan gives just what a question would" (axes: Axes, depth: Depth, seed: Int) {
  known = sample(axes, depth, seed, largest: 1 << 53)
  whole = Plan.new(known.grid)
  for position in 0..known.grid.size {
    point = known.grid.point_at(position) else panic("every position has a point")
    places = point.map(mark => share_of(mark) * F64(1 << depth))
    own = Plan.for_point(known.grid, point, point.sum(mark => mark.level))
    expect own.estimate(known.packed, places) == whole.estimate(known.packed, places)
  }
}
