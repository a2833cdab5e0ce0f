import ./random_grids { RandomGrid, any_places, random_grid }
import ./tests/helpers { Axes, Depth }

fn RandomGrid.estimate(self, places: [F64]) -> F64 {
  spots = places.map(place => Spot.at(place, @grid.depth))
  surface = Surface.new(@grid, @corrections)
  layout = surface.lay_out(spots)
  var terms = layout.terms()
  terms.add_up().0
}

test "the estimate is the plain sum over every point" (axes: Axes, depth: Depth, seed: Int) {
  known = random_grid(axes, depth, seed)
  places = any_places(known.grid, seed)
  expect known.estimate(places) == known.plain_estimate(places)
}

test "the estimate is the plain sum with eight axes, and with many levels" {
  (axes, depth) = each((8, 4), (2, 9))
  known = random_grid(axes, depth, 1)
  corners = [List.filled(axes, 0.0), List.filled(axes, F64(1 << depth))]
  for places in corners.list() + [any_places(known.grid, 2), any_places(known.grid, 3)] {
    expect known.estimate(places) == known.plain_estimate(places)
  }
}
