import ./hats { Spot }
import ./interpolation { Surface }
import ./samples { Axes, Depth, sample }

fn point_at(grid: Grid, position: Int) -> List<Mark> {
  grid.point_at(position) else panic("every position has a point")
}

fn places_of(point: [Mark], depth: Level) -> List<F64> {
  point.map(mark => F64(tick_of(mark, depth)))
}

// The smaller limits leave out some tables or nearly all.
test "a walk visits each position in turn, and has its coarser estimate" {
  known = sample(each(1..=4), each(1..=5), 1)
  grid = known.grid
  var walk = Walk.new(grid, each(1, 6, 20, 1000)), corrections = Corrections.new(grid)
  var places = places_of(point_at(grid, 0), grid.depth)
  for position, correction in known.by_position {
    if position > 0 {
      walk.advance(corrections, (axis, tick) => { places[axis] = F64(tick) })
    }

    point = point_at(grid, position)
    expect places == places_of(point, grid.depth)
    expect walk.quick_estimate() == estimate_at(corrections, raised_axes(point))
    corrections.push(correction)
  }
}

// Corrections of one sign make the sums as large as they can be.
test "the quick estimate is still exact with every correction near the limit" {
  (axes, depth) = each((1, 9), (2, 7), (5, 5))
  known = sample(axes, depth, 1)
  limit = exact_limit(axes, known.grid.depth).to_int() else panic("the limit is finite")
  var walk = Walk.new(known.grid), corrections = Corrections.new(known.grid)
  for position, correction in known.by_position {
    if position > 0 {
      walk.advance(corrections, (_, _) => {})
    }

    expect walk.quick_estimate() == estimate_at(corrections, walk.raised)
    corrections.push(limit - correction.abs())
  }
}

// The corrections are large enough for the sums to be rounded, so that their order matters.
test "a point's own estimate is just what a question gives" (axes: Axes, depth: Depth, seed: Int) {
  known = sample(axes, depth, seed, largest: 1 << 53)
  surface = Surface.new(known.grid, known.corrections)
  for position in 0..known.grid.size {
    point = point_at(known.grid, position)
    spots = places_of(point, depth).map(place => Spot.at(place, depth))
    (estimate, _) = surface.estimate_and_steepest(spots)
    expect estimate_at(known.corrections, raised_axes(point)) == estimate
  }
}
