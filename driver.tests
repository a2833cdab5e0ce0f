import ./interpolation { Surface }
import ./random_grids { RandomGrid, any_places, random_grid }
import ./tests/helpers { Axes, Depth }

fn RandomGrid.answer(self, places: [F64], room: Room) -> (F64, Steepest?) {
  spots = places.map(place => Spot.at(place, @grid.depth))
  surface = Surface.new(@grid, @corrections)
  layout = surface.lay_out(spots)
  var terms = layout.terms()
  (steps, rough) = terms.add_up()
  (steps, steepest_within(room, rough, terms, layout))
}

// The plain version moves each axis a little to each side. An eighth of a cell crosses no tick.
fn RandomGrid.plain_steepest(self, places: [F64], room: Room) -> Steepest? {
  cells = 2.0.powi(@grid.depth)
  here = @plain_estimate(places)
  var found: Steepest? = none
  for axis in 0..places.size {
    for (side, nudge) in [(Side.above, 0.125), (Side.below, -0.125)] {
      var moved = copy places
      moved[axis] += nudge
      if not (0.0 <= moved[axis] <= cells) { continue }
      rise = @plain_estimate(moved) - here
      if (rise > 0.0 and not room.can_rise) or (rise < 0.0 and not room.can_fall) { continue }
      slope = rise / nudge * cells
      if slope.abs() > (found?.slope else 0.0).abs() { found = Steepest { axis, side, slope } }
    }
  }

  found
}

// Corrections of just -1 and 0 make many ties.
test "the steepest slope is what nudging each axis finds" (
  axes: Axes,
  depth: Depth,
  seed: Int,
  has_ties: Bool,
) {
  known = random_grid(axes, depth, seed, largest: if has_ties { 1 } else { 1000 })
  anywhere = any_places(known.grid, seed)
  for places in [anywhere, anywhere.map(place => place.floor())] {
    for room in [Room {}, Room { can_rise: false }, Room { can_fall: false }] {
      (estimate, steepest) = known.answer(places, room)
      expect estimate == known.plain_estimate(places)
      expect steepest == known.plain_steepest(places, room)
    }
  }
}
