import random
import ./samples { Axes, Depth, Sample, sample }
import ./steepest { Side }

fn Sample.answer(self, places: [F64], room: Room = Room {}) -> (F64, Steepest?) {
  spots = places.map(place => Spot.at(place, @grid.depth))
  Surface.new(@grid, @corrections).estimate_and_steepest(spots, (_, _) => room)
}

// Places in quarters of a cell, for which both versions' arithmetic is exact. Many are on a tick.
fn any_places(grid: Grid, seed: Int) -> List<F64> {
  var rng = random.new(seed)
  List.filled_by(grid.axes, _ => F64(rng.below((4 << grid.depth) + 1)) / 4.0)
}

test "the estimate is the plain sum over every point" (axes: Axes, depth: Depth, seed: Int) {
  known = sample(axes, depth, seed)
  places = any_places(known.grid, seed)
  expect known.answer(places).0 == known.plain_estimate(places)
}

test "the estimate is the plain sum with eight axes, and with many levels" {
  (axes, depth) = each((8, 4), (2, 9))
  known = sample(axes, depth, 1)
  corners = [List.filled(axes, 0.0), List.filled(axes, F64(1 << depth))]
  for places in corners.list() + [any_places(known.grid, 2), any_places(known.grid, 3)] {
    expect known.answer(places).0 == known.plain_estimate(places)
  }
}

// The plain version moves each axis a little to each side. An eighth of a cell crosses no tick.
fn Sample.plain_steepest(self, places: [F64], room: Room) -> Steepest? {
  cells = 2.0.powi(@grid.depth)
  here = @plain_estimate(places)
  var found: Steepest? = none
  for axis in 0..places.size {
    for (side, nudge) in [(Side.above, 0.125), (Side.below, -0.125)] {
      var moved = copy places
      moved[axis] += nudge
      if not (0.0 <= moved[axis] <= cells) { continue }
      rise = @plain_estimate(moved) - here
      if (rise > 0.0 and not room.can_rise) or (rise < 0.0 and not room.can_fall) { continue }
      slope = rise / nudge * cells
      if slope.abs() > (found?.slope else 0.0).abs() { found = Steepest { axis, side, slope } }
    }
  }

  found
}

// Corrections of just -1 and 0 make many ties.
test "the steepest slope is what nudging each axis finds" (
  axes: Axes,
  depth: Depth,
  seed: Int,
  has_ties: Bool,
) {
  known = sample(axes, depth, seed, largest: if has_ties { 1 } else { 1000 })
  anywhere = any_places(known.grid, seed)
  for places in [anywhere, anywhere.map(place => place.floor())] {
    for room in [Room {}, Room { can_rise: false }, Room { can_fall: false }] {
      (estimate, steepest) = known.answer(places, room)
      expect estimate == known.plain_estimate(places)
      expect steepest == known.plain_steepest(places, room)
    }
  }
}

// How much of the margin each rough slope uses up, at some places on ticks and off them.
fn margin_used(grid: Grid, corrections: Corrections, seed: Int) -> List<F64> {
  var rng = random.new(seed), used = List<F64>()
  margin = Surface.new(grid, corrections).margin
  for on_ticks in [0, 0, 1, 2, grid.axes] {
    spots = List.filled_by(grid.axes, _ => {
      place = rng.float() * F64(1 << grid.depth)
      Spot.at(if rng.below(grid.axes) < on_ticks { place.round() } else { place }, grid.depth)
    })

    (plan, hats) = (Plan.new(corrections, grid.depth, spots), hats_for(spots, grid.depth))
    var terms = Terms.list(corrections, plan, hats)
    (_, rough) = terms.add_up()
    for axis, guess in rough {
      (above, below) = terms.exact_slopes(axis)
      used.push((guess.above - above).abs() / margin)
      used.push((guess.below - below).abs() / margin)
    }
  }

  used
}

// These make the sums as large as they can be, or cancel them, or let one block drown out the rest.
type Pattern = largest | alternating | scattered | one_spike

fn corrections_with(grid: Grid, pattern: Pattern, seed: Int) -> Corrections {
  var rng = random.new(seed), corrections = Corrections.new(grid)
  spike = rng.below(grid.size)
  for position in 0..grid.size {
    corrections.push(match pattern {
      :largest => (1 << 53) - rng.below(1000)
      :alternating => ((1 << 53) - rng.below(1000)) * (1 - 2 * (position % 2))
      :scattered => (rng.below(1 << 54) - (1 << 53)) >> rng.below(54)
      :one_spike => if position == spike { 1 << 53 } else { rng.below(7) }
    })
  }

  corrections
}

// The margin is meant to be twice what rounding can do.
test "every axis's rough slope is within half of the margin" (
  axes: Axes,
  depth: Depth,
  pattern: Pattern,
  seed: Int,
) {
  grid = Grid.new(axes, depth)
  expect margin_used(grid, corrections_with(grid, pattern, seed), seed).all(used => used <= 0.5)
}

test "that holds on wide and deep grids too, where the slopes do differ" {
  (axes, depth) = each((8, 5), (2, 11), (1, 14), (60, 2))
  grid = Grid.new(axes, depth)
  used = Pattern.all.flat_map(pattern => margin_used(grid, corrections_with(grid, pattern, 1), 1))
  expect used.all(share => share <= 0.5)

  // One axis alone has no batches, so both of its sums are in the same order.
  expect used.any(share => share > 0.0) == (axes > 1)
}
