import random
import ./samples { Axes, Depth, Sample, any_places, sample }

fn Sample.estimate(self, places: [F64]) -> F64 {
  spots = places.map(place => Spot.at(place, @grid.depth))
  surface = Surface.new(@grid, @corrections)
  layout = surface.lay_out(spots)
  var terms = layout.terms()
  terms.add_up().0
}

test "the estimate is the plain sum over every point" (axes: Axes, depth: Depth, seed: Int) {
  known = sample(axes, depth, seed)
  places = any_places(known.grid, seed)
  expect known.estimate(places) == known.plain_estimate(places)
}

test "the estimate is the plain sum with eight axes, and with many levels" {
  (axes, depth) = each((8, 4), (2, 9))
  known = sample(axes, depth, 1)
  corners = [List.filled(axes, 0.0), List.filled(axes, F64(1 << depth))]
  for places in corners.list() + [any_places(known.grid, 2), any_places(known.grid, 3)] {
    expect known.estimate(places) == known.plain_estimate(places)
  }
}

// How much of the margin each rough slope uses up, at some places on ticks and off them.
fn margin_used(grid: Grid, corrections: Corrections, seed: Int) -> List<F64> {
  var rng = random.new(seed), used = List<F64>()
  surface = Surface.new(grid, corrections)
  for on_ticks in [0, 0, 1, 2, grid.axes] {
    spots = List.filled_by(grid.axes, _ => {
      place = rng.float() * F64(1 << grid.depth)
      Spot.at(if rng.below(grid.axes) < on_ticks { place.round() } else { place }, grid.depth)
    })

    layout = surface.lay_out(spots)
    var terms = layout.terms()
    (_, rough) = terms.add_up()
    for axis, guess in rough {
      exact = terms.exact_slopes(axis)
      used.push((guess.above - exact.above).abs() / surface.margin)
      used.push((guess.below - exact.below).abs() / surface.margin)
    }
  }

  used
}

// These make the sums as large as they can be, or cancel them, or let one block drown out the rest.
type Pattern = largest | alternating | scattered | one_spike

fn corrections_with(grid: Grid, pattern: Pattern, seed: Int) -> Corrections {
  var rng = random.new(seed), corrections = Corrections.new(grid)
  spike = rng.below(grid.size)
  for position in 0..grid.size {
    corrections.push(match pattern {
      :largest => (1 << 53) - rng.below(1000)
      :alternating => ((1 << 53) - rng.below(1000)) * (1 - 2 * (position % 2))
      :scattered => (rng.below(1 << 54) - (1 << 53)) >> rng.below(54)
      :one_spike => if position == spike { 1 << 53 } else { rng.below(7) }
    })
  }

  corrections
}

// The margin is meant to be twice what rounding can do.
test "every axis's rough slope is within half of the margin" (
  axes: Axes,
  depth: Depth,
  pattern: Pattern,
  seed: Int,
) {
  grid = Grid.new(axes, depth)
  expect margin_used(grid, corrections_with(grid, pattern, seed), seed).all(used => used <= 0.5)
}

test "that holds on wide and deep grids too, where the slopes do differ" {
  (axes, depth) = each((8, 5), (2, 11), (1, 14), (60, 2))
  grid = Grid.new(axes, depth)
  used = Pattern.all.flat_map(pattern => margin_used(grid, corrections_with(grid, pattern, 1), 1))
  expect used.all(share => share <= 0.5)

  // One axis alone has no batches, so both of its sums are in the same order.
  expect used.any(share => share > 0.0) == (axes > 1)
}
