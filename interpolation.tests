import random
import ./packed { Number }

type Axes = Int where 1 <= it <= 4
type Depth = Int where 1 <= it <= 4

// Corrections with no pattern, so that reading a wrong one can't go unnoticed.
type Sample { grid: Grid, by_position: List<Number>, corrections: Corrections }

fn sample(axes: Int, depth: Int, seed: Int, largest: Int = 1000) -> Sample {
  grid = Grid.new(axes, depth)
  var rng = random.new(seed), corrections = Corrections.new(grid)
  by_position = List.filled_by(grid.size, _ => Number(rng.below(2 * largest) - largest))
  for correction in by_position { corrections.push(correction) }
  Sample { grid, by_position, corrections }
}

// Where a mark is, as a share of its axis.
fn share_of(mark: Mark) -> F64 {
  match mark.level {
    0 => 0.5
    1 => F64(mark.index)
    else => F64(2 * mark.index + 1) / 2.0.powi(mark.level)
  }
}

fn plain_hat(mark: Mark, share: F64) -> F64 {
  if mark.level == 0 { return 1.0 }
  max(1.0 - (share - share_of(mark)).abs() * 2.0.powi(mark.level), 0.0)
}

// The plain version visits every point of the grid.
fn Sample.plain_estimate(self, places: [F64]) -> F64 {
  var sum = 0.0
  for position, correction in @by_position {
    var weight = 1.0
    for axis, mark in @grid.point_at(position) else panic("every position has a point") {
      weight *= plain_hat(mark, places[axis] / 2.0.powi(@grid.depth))
    }

    sum += weight * F64(correction)
  }

  sum
}

// Places in quarters of a cell, for which both versions' arithmetic is exact. Many are on a tick.
fn any_places(grid: Grid, seed: Int) -> List<F64> {
  var rng = random.new(seed)
  List.filled_by(grid.axes, _ => F64(rng.below((4 << grid.depth) + 1)) / 4.0)
}

test "the estimate is the plain sum over every point" (axes: Axes, depth: Depth, seed: Int) {
  known = sample(axes, depth, seed)
  places = any_places(known.grid, seed)
  expect Plan.new(known.grid).estimate(known.corrections, places) == known.plain_estimate(places)
}

test "the estimate is the plain sum with eight axes, and with many levels" {
  (axes, depth) = each((8, 4), (2, 9))
  known = sample(axes, depth, 1)
  corners = [List.filled(axes, 0.0), List.filled(axes, F64(1 << depth))]
  for places in corners.list() + [any_places(known.grid, 2), any_places(known.grid, 3)] {
    expect Plan.new(known.grid).estimate(known.corrections, places) == known.plain_estimate(places)
  }
}

// The corrections are large enough for the sums to be rounded, so that their order matters.
test "a point's own plan gives just what a question would" (axes: Axes, depth: Depth, seed: Int) {
  known = sample(axes, depth, seed, largest: 1 << 53)
  whole = Plan.new(known.grid)
  for position in 0..known.grid.size {
    point = known.grid.point_at(position) else panic("every position has a point")
    places = point.map(mark => share_of(mark) * F64(1 << depth))
    own = Plan.for_point(known.grid, point, point.sum(mark => mark.level))
    expect own.estimate(known.corrections, places) == whole.estimate(known.corrections, places)
  }
}

// The plain version moves each axis a little to each side. An eighth of a cell crosses no tick.
fn Sample.plain_steepest(self, places: [F64]) -> Steepest? {
  cells = 2.0.powi(@grid.depth)
  here = @plain_estimate(places)
  var found: Steepest? = none
  for axis in 0..places.size {
    for (side, nudge) in [(Side.above, 0.125), (Side.below, -0.125)] {
      var moved = copy places
      moved[axis] += nudge
      if not (0.0 <= moved[axis] <= cells) { continue }
      slope = (@plain_estimate(moved) - here) / nudge * cells
      if slope.abs() > (found?.slope else 0.0).abs() { found = Steepest { axis, side, slope } }
    }
  }

  found
}

// Corrections of just -1 and 0 make many ties.
test "the steepest slope is what nudging each axis finds" (
  axes: Axes,
  depth: Depth,
  seed: Int,
  has_ties: Bool,
) {
  known = sample(axes, depth, seed, largest: if has_ties { 1 } else { 1000 })
  plan = Plan.new(known.grid)
  anywhere = any_places(known.grid, seed)
  for places in [anywhere, anywhere.map(place => place.floor())] {
    (estimate, steepest) = plan.estimate_and_steepest(known.corrections, places)
    expect estimate == plan.estimate(known.corrections, places)
    expect steepest == known.plain_steepest(places)
  }
}
