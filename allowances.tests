import random
import ./grid { Grid }
import ./hats { Spot }
import ./interpolation { Surface }
import ./tests/helpers { Axes, Depth }

// How much of the slope error each rough slope uses up, at some places on ticks and off them.
fn error_used(grid: Grid, corrections: Corrections, seed: Int) -> List<F64> {
  var rng = random.new(seed), used = List<F64>()
  surface = Surface.new(grid, corrections)
  allowed = surface.allowances.slope_error
  for on_ticks in [0, 0, 1, 2, grid.axes] {
    spots = List.filled_by(grid.axes, _ => {
      place = rng.float() * F64(1 << grid.depth)
      Spot.at(if rng.below(grid.axes) < on_ticks { place.round() } else { place }, grid.depth)
    })

    layout = surface.lay_out(spots)
    var terms = layout.terms()
    (_, rough) = terms.add_up()
    for axis, guess in rough {
      exact = terms.exact_slopes(axis)
      used.push((guess.above - exact.above).abs() / allowed)
      used.push((guess.below - exact.below).abs() / allowed)
    }
  }

  used
}

// These make the sums as large as they can be, or cancel them, or let one block drown out the rest.
type Pattern = largest | alternating | scattered | one_spike

fn corrections_with(grid: Grid, pattern: Pattern, seed: Int) -> Corrections {
  var rng = random.new(seed), corrections = Corrections.new(grid)
  spike = rng.below(grid.size)
  for position in 0..grid.size {
    corrections.push(match pattern {
      :largest => (1 << 53) - rng.below(1000)
      :alternating => ((1 << 53) - rng.below(1000)) * (1 - 2 * (position % 2))
      :scattered => (rng.below(1 << 54) - (1 << 53)) >> rng.below(54)
      :one_spike => if position == spike { 1 << 53 } else { rng.below(7) }
    })
  }

  corrections
}

// The slope error is meant to be twice what floating point can do.
test "every axis's rough slope is within half of the slope error" (
  axes: Axes,
  depth: Depth,
  pattern: Pattern,
  seed: Int,
) {
  grid = Grid.new(axes, depth)
  expect error_used(grid, corrections_with(grid, pattern, seed), seed).all(used => used <= 0.5)
}

test "on wide and deep grids, rough slopes do differ, but by at most half of the slope error" {
  (axes, depth) = each((8, 5), (2, 11), (1, 14), (60, 2))
  grid = Grid.new(axes, depth)
  used = Pattern.all.flat_map(pattern => error_used(grid, corrections_with(grid, pattern, 1), 1))
  expect used.all(share => share <= 0.5)

  // One axis alone has no batches, so both of its sums are in the same order.
  expect used.any(share => share > 0.0) == (axes > 1)
}
