// Finds the steepest axis. An exact slope is slow to add up, so only the axes that could be the
// steepest get one. Even that is added up in F64s, so slopes that should be equal, or 0, can miss
// by a little. Those within the tie width count as tied, or as flat.

// The estimate bends at a tick, so there it has one slope above and another below.
pub type Side = above | below

// The slope is the change that crossing the axis's whole range would make at that rate.
pub data Steepest { axis: Int, side: Side, slope: F64 }

pub data Slopes { above: F64, below: F64 }

// How steep the steeper side is.
pub inline fn Slopes.steepness(self) -> F64 {
  if @above.abs() > @below.abs() { @above.abs() } else { @below.abs() }
}

// Takes each axis's rough slopes, and a function that gives an axis's exact ones. The slope error
// and the tie width are in the slopes' units, and come from allowances.stet.
internal inline fn steepest_of(
  rough: [Slopes],
  slope_error: F64,
  tie_width: F64,
  exact: fn(Int) -> Slopes,
) -> Steepest? {
  proved require 0.0 <= tie_width <= 1.0
  spec all = List.filled_by(rough.size, axis => exact(axis))
  spec are_guesses_near = slope_error >= 0.0
    and every axis, guess in rough { all[axis].are_near(guess.steepness(), slope_error) }

  // The slope is the named axis's own, and isn't flat.
  claim if result is some(found) {
    0 <= found.axis < rough.size
      and found.slope.abs() > tie_width
      and identical(found.slope, all[found.axis].on(found.side))
  }

  // It's the first that leads, even counting the axes that were skipped.
  claim if are_guesses_near and result is some(found) {
    leads(found.slope, all, tie_width)
      and (found.side is :above or not leads(all[found.axis].above, all, tie_width))
      and every slopes in all[..found.axis] {
        not leads(slopes.above, all, tie_width) and not leads(slopes.below, all, tie_width)
      }
  }

  // It's only none if every slope is flat.
  claim if are_guesses_near and result is none {
    every slopes in all {
      slopes.above.abs() <= tie_width and slopes.below.abs() <= tie_width
    }
  }

  var most = 0.0
  for axis, guess in rough {
    invariant most == 0.0 or any at in 0..axis { identical(most, rough[at].steepness()) }
    invariant every done in rough[..axis] { not (done.steepness() > most) }

    most = if guess.steepness() > most { guess.steepness() } else { most }
  }

  // On a limit, it's common that no slope is left, and then none needs adding up.
  if most == 0.0 and slope_error <= tie_width { return none }

  // An axis that can't lead is left flat.
  var tried = List.filled(rough.size, flat), best = 0.0
  for axis, guess in rough {
    invariant tried.size == rough.size and best >= 0.0
    invariant every at, slopes in tried {
      if at >= axis or rough[at].steepness() + slope_error < most - slope_error - tie_width {
        identical(slopes, flat)
      } else {
        identical(slopes, all[at]) and not (slopes.above.abs() > best or slopes.below.abs() > best)
      }
    }

    invariant best == 0.0 or any at in 0..axis {
      identical(best, tried[at].above.abs()) or identical(best, tried[at].below.abs())
    }

    if guess.steepness() + slope_error < most - slope_error - tie_width { continue }
    slopes = exact(axis)
    tried[axis] = slopes
    if slopes.above.abs() > best { best = slopes.above.abs() }
    if slopes.below.abs() > best { best = slopes.below.abs() }
  }

  prove if are_guesses_near { most - slope_error <= best }
  prove if are_guesses_near { most - slope_error - tie_width <= best - tie_width <= best }
  prove if are_guesses_near {
    every slopes in all { slopes.above.abs() <= best and slopes.below.abs() <= best }
  }

  prove every slopes in all {
    if are_guesses_near {
      slopes.above.abs() - tie_width <= best - tie_width
        and slopes.below.abs() - tie_width <= best - tie_width
    }
  } by {
    order_stays(slopes.above.abs(), best, tie_width)
    order_stays(slopes.below.abs(), best, tie_width)
  }

  for axis, slopes in tried {
    invariant every done in tried[..axis] {
      not ties(done.above, best, tie_width) and not ties(done.below, best, tie_width)
    }

    Slopes { above, below } = slopes
    if ties(above, best, tie_width) { return Steepest { axis, side: :above, slope: above } }
    if ties(below, best, tie_width) { return Steepest { axis, side: :below, slope: below } }
  }

  none
}

const flat = Slopes { above: 0.0, below: 0.0 }

inline fn ties(slope: F64, best: F64, tie_width: F64) -> Bool {
  slope.abs() > tie_width and slope.abs() >= best - tie_width
}

spec fn Slopes.on(self, side: Side) -> F64 {
  if side is :above { @above } else { @below }
}

// Whether the steeper side is within the slope error of a guess.
spec fn Slopes.are_near(self, guess: F64, slope_error: F64) -> Bool {
  @above.abs() <= guess + slope_error
    and @below.abs() <= guess + slope_error
    and (guess - slope_error <= @above.abs() or guess - slope_error <= @below.abs())
}

// Whether a slope isn't flat, and no other beats it by more than the tie width.
spec fn leads(slope: F64, all: [Slopes], tie_width: F64) -> Bool {
  slope.abs() > tie_width and every other in all {
    other.above.abs() - tie_width <= slope.abs() and other.below.abs() - tie_width <= slope.abs()
  }
}

proof fn order_stays(low: F64, high: F64, less: F64) {
  claim if low <= high and 0.0 <= less <= 1.0 { low - less <= high - less }
}
