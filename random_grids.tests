// Grids with random corrections, and the plainest way to estimate from them.
import random
import ./corrections { Corrections }
import ./grid { Grid, Mark }
import ./packed { Number }

// Corrections with no pattern, so that reading a wrong one can't go unnoticed.
pub data RandomGrid { grid: Grid, by_position: List<Number>, corrections: Corrections }

pub fn random_grid(axes: Int, depth: Int, seed: Int, largest: Int = 1000) -> RandomGrid {
  grid = Grid.new(axes, depth)
  var rng = random.new(seed), corrections = Corrections.new(grid)
  by_position = List.filled_by(grid.size, _ => Number(rng.below(2 * largest) - largest))
  for correction in by_position { corrections.push(correction) }
  RandomGrid { grid, by_position, corrections }
}

// Where a mark is, as a share of its axis.
fn share_of(mark: Mark) -> F64 {
  match mark.level {
    0 => 0.5
    1 => F64(mark.index)
    else => F64(2 * mark.index + 1) / 2.0.powi(mark.level)
  }
}

fn plain_hat(mark: Mark, share: F64) -> F64 {
  if mark.level == 0 { return 1.0 }
  max(1.0 - (share - share_of(mark)).abs() * 2.0.powi(mark.level), 0.0)
}

// The plain version visits every point of the grid.
pub fn RandomGrid.plain_estimate(self, places: [F64]) -> F64 {
  var sum = 0.0
  for position, correction in @by_position {
    var weight = 1.0
    for axis, mark in @grid.point_at(position) else panic("every position has a point") {
      weight *= plain_hat(mark, places[axis] / 2.0.powi(@grid.depth))
    }

    sum += weight * F64(correction)
  }

  sum
}

// Places in quarters of a cell, for which both versions' arithmetic is exact. Many are on a tick.
pub fn any_places(grid: Grid, seed: Int) -> List<F64> {
  var rng = random.new(seed)
  List.filled_by(grid.axes, _ => F64(rng.below((4 << grid.depth) + 1)) / 4.0)
}
