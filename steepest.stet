// Finds the steepest axis. An exact slope is slow to add up, so only the axes that could be the
// steepest get one. Even that is added up in F64s, so slopes that should be equal, or 0, can miss
// by a little. Those within a tolerance count as tied, or as flat.

// The estimate bends at a tick, so there it has one slope above and another below.
pub type Side = above | below

// The slope is the change that crossing the axis's whole range would make at that rate.
pub data Steepest { axis: Int, side: Side, slope: F64 }

pub data Slopes { above: F64, below: F64 }

// How steep the steeper side is.
pub inline fn Slopes.steepness(self) -> F64 {
  if @above.abs() > @below.abs() { @above.abs() } else { @below.abs() }
}

// Takes each axis's rough slopes, and a function that gives an axis's exact ones.
internal inline fn steepest_of(
  rough: [Slopes],
  margin: F64,
  tolerance: F64,
  exact: fn(Int) -> Slopes,
) -> Steepest? {
  proved require 0.0 <= tolerance <= 1.0
  spec all = List.filled_by(rough.size, axis => exact(axis))
  spec is_margin_kept = margin >= 0.0
    and every axis, guess in rough { all[axis].are_near(guess.steepness(), margin) }

  // The slope is the named axis's own, and isn't flat.
  claim if result is some(found) {
    0 <= found.axis < rough.size
      and found.slope.abs() > tolerance
      and identical(found.slope, all[found.axis].on(found.side))
  }

  // It's the first that leads, even counting the axes that were skipped.
  claim if is_margin_kept and result is some(found) {
    leads(found.slope, all, tolerance)
      and (found.side is :above or not leads(all[found.axis].above, all, tolerance))
      and every slopes in all[..found.axis] {
        not leads(slopes.above, all, tolerance) and not leads(slopes.below, all, tolerance)
      }
  }

  // It's only none if every slope is flat.
  claim if is_margin_kept and result is none {
    every slopes in all {
      slopes.above.abs() <= tolerance and slopes.below.abs() <= tolerance
    }
  }

  var most = 0.0
  for axis, guess in rough {
    invariant most == 0.0 or any at in 0..axis { identical(most, rough[at].steepness()) }
    invariant every done in rough[..axis] { not (done.steepness() > most) }

    most = if guess.steepness() > most { guess.steepness() } else { most }
  }

  // On a limit, it's common that no slope is left, and then none needs adding up.
  if most == 0.0 and margin <= tolerance { return none }

  // An axis that can't lead is left flat.
  var tried = List.filled(rough.size, flat), best = 0.0
  for axis, guess in rough {
    invariant tried.size == rough.size and best >= 0.0
    invariant every at, slopes in tried {
      if at >= axis or rough[at].steepness() + margin < most - margin - tolerance {
        identical(slopes, flat)
      } else {
        identical(slopes, all[at]) and not (slopes.above.abs() > best or slopes.below.abs() > best)
      }
    }

    invariant best == 0.0 or any at in 0..axis {
      identical(best, tried[at].above.abs()) or identical(best, tried[at].below.abs())
    }

    if guess.steepness() + margin < most - margin - tolerance { continue }
    slopes = exact(axis)
    tried[axis] = slopes
    if slopes.above.abs() > best { best = slopes.above.abs() }
    if slopes.below.abs() > best { best = slopes.below.abs() }
  }

  prove if is_margin_kept { most - margin <= best }
  prove if is_margin_kept { most - margin - tolerance <= best - tolerance <= best }
  prove if is_margin_kept {
    every slopes in all { slopes.above.abs() <= best and slopes.below.abs() <= best }
  }

  prove every slopes in all {
    if is_margin_kept {
      slopes.above.abs() - tolerance <= best - tolerance
        and slopes.below.abs() - tolerance <= best - tolerance
    }
  } by {
    order_stays(slopes.above.abs(), best, tolerance)
    order_stays(slopes.below.abs(), best, tolerance)
  }

  for axis, slopes in tried {
    invariant every done in tried[..axis] {
      not ties(done.above, best, tolerance) and not ties(done.below, best, tolerance)
    }

    Slopes { above, below } = slopes
    if ties(above, best, tolerance) { return Steepest { axis, side: :above, slope: above } }
    if ties(below, best, tolerance) { return Steepest { axis, side: :below, slope: below } }
  }

  none
}

const flat = Slopes { above: 0.0, below: 0.0 }

inline fn ties(slope: F64, best: F64, tolerance: F64) -> Bool {
  slope.abs() > tolerance and slope.abs() >= best - tolerance
}

spec fn Slopes.on(self, side: Side) -> F64 {
  if side is :above { @above } else { @below }
}

// Whether the steeper side is within the margin of a guess.
spec fn Slopes.are_near(self, guess: F64, margin: F64) -> Bool {
  @above.abs() <= guess + margin
    and @below.abs() <= guess + margin
    and (guess - margin <= @above.abs() or guess - margin <= @below.abs())
}

// Whether a slope isn't flat, and no other beats it by more than the tolerance.
spec fn leads(slope: F64, all: [Slopes], tolerance: F64) -> Bool {
  slope.abs() > tolerance and every other in all {
    other.above.abs() - tolerance <= slope.abs() and other.below.abs() - tolerance <= slope.abs()
  }
}

proof fn order_stays(low: F64, high: F64, less: F64) {
  claim if low <= high and 0.0 <= less <= 1.0 { low - less <= high - less }
}
