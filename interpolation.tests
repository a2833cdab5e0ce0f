import random
import ./samples { Axes, Depth, Sample, sample }

fn Sample.answer(self, places: [F64]) -> (F64, Steepest?) {
  spots = places.map(place => Spot.at(place, @grid.depth))
  Surface.new(@grid, @corrections).estimate_and_steepest(spots)
}

// Places in quarters of a cell, for which both versions' arithmetic is exact. Many are on a tick.
fn any_places(grid: Grid, seed: Int) -> List<F64> {
  var rng = random.new(seed)
  List.filled_by(grid.axes, _ => F64(rng.below((4 << grid.depth) + 1)) / 4.0)
}

test "the estimate is the plain sum over every point" (axes: Axes, depth: Depth, seed: Int) {
  known = sample(axes, depth, seed)
  places = any_places(known.grid, seed)
  expect known.answer(places).0 == known.plain_estimate(places)
}

test "the estimate is the plain sum with eight axes, and with many levels" {
  (axes, depth) = each((8, 4), (2, 9))
  known = sample(axes, depth, 1)
  corners = [List.filled(axes, 0.0), List.filled(axes, F64(1 << depth))]
  for places in corners.list() + [any_places(known.grid, 2), any_places(known.grid, 3)] {
    expect known.answer(places).0 == known.plain_estimate(places)
  }
}

// The plain version moves each axis a little to each side. An eighth of a cell crosses no tick.
fn Sample.plain_steepest(self, places: [F64]) -> Steepest? {
  cells = 2.0.powi(@grid.depth)
  here = @plain_estimate(places)
  var found: Steepest? = none
  for axis in 0..places.size {
    for (side, nudge) in [(Side.above, 0.125), (Side.below, -0.125)] {
      var moved = copy places
      moved[axis] += nudge
      if not (0.0 <= moved[axis] <= cells) { continue }
      slope = (@plain_estimate(moved) - here) / nudge * cells
      if slope.abs() > (found?.slope else 0.0).abs() { found = Steepest { axis, side, slope } }
    }
  }

  found
}

// Corrections of just -1 and 0 make many ties.
test "the steepest slope is what nudging each axis finds" (
  axes: Axes,
  depth: Depth,
  seed: Int,
  has_ties: Bool,
) {
  known = sample(axes, depth, seed, largest: if has_ties { 1 } else { 1000 })
  anywhere = any_places(known.grid, seed)
  for places in [anywhere, anywhere.map(place => place.floor())] {
    (estimate, steepest) = known.answer(places)
    expect estimate == known.plain_estimate(places)
    expect steepest == known.plain_steepest(places)
  }
}
