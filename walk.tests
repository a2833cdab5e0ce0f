import ./grid { Mark }
import ./hats { Spot }
import ./interpolation { Surface }
import ./point_estimate { estimate_at, raised_axes }
import ./random_grids { random_grid }
import ./scale { tick_of }
import ./tests/helpers { Axes, Depth }

fn point_at(grid: Grid, position: Int) -> List<Mark> {
  grid.point_at(position) else panic("every position has a point")
}

fn places_of(point: [Mark], depth: Level) -> List<F64> {
  point.map(mark => F64(tick_of(mark, depth)))
}

fn check_walk(axes: Int, depth: Int, largest: Int) {
  known = random_grid(axes, depth, 1, largest)
  grid = known.grid
  cells = Scale.of(0.0, F64(1 << depth), grid.depth) else panic("the range is a good one")
  scales = List.filled(axes, cells)
  var walk = Walk.new(grid), corrections = Corrections.new(grid)
  var places = places_of(point_at(grid, 0), grid.depth)
  for position, correction in known.by_position {
    if position > 0 { walk.advance(corrections, scales, edit places) }
    point = point_at(grid, position)
    expect places == places_of(point, grid.depth)

    // The point's own correction reads as 0 now, and as itself in the finished array.
    expect walk.estimate_with(0) == estimate_at(corrections, raised_axes(point))
    expect walk.estimate_with(correction) == estimate_at(known.corrections, raised_axes(point))
    corrections.push(correction)
  }
}

// The larger corrections make the sums lose digits, so that their order matters.
test "a walk visits each position in turn, and has its estimate to the last bit" {
  check_walk(each(1..=4), each(1..=5), each(1000, 1 << 53))
}

test "a walk that needs many windows, or has many levels, has each estimate to the last bit" {
  (axes, depth) = each((1, 9), (2, 9), (5, 5), (40, 2))
  check_walk(axes, depth, 1 << 53)
}

// The corrections are large enough for the sums to lose digits, so that their order matters.
test "a point's own estimate is just what a question gives" (axes: Axes, depth: Depth, seed: Int) {
  known = random_grid(axes, depth, seed, largest: 1 << 53)
  surface = Surface.new(known.grid, known.corrections)
  for position in 0..known.grid.size {
    point = point_at(known.grid, position)
    spots = places_of(point, depth).map(place => Spot.at(place, depth))
    layout = surface.lay_out(spots)
    var terms = layout.terms()
    (estimate, _) = terms.add_up()
    expect estimate_at(known.corrections, raised_axes(point)) == estimate
  }
}
