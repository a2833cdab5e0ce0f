// Finds the steepest axis. An exact slope is slow to add up, so only the axes that could be the
// steepest get one.

// The estimate bends at a tick, so there it has one slope above and another below.
pub type Side = above | below

// The slope is the change that crossing the axis's whole range would make at that rate.
pub data Steepest { axis: Int, side: Side, slope: F64 }

pub data Slopes { above: F64, below: F64 }

// Takes each axis's rough steepness, and a function that gives an axis's exact slopes.
pub inline fn steepest_of(rough: [F64], margin: F64, exact: fn(Int) -> Slopes) -> Steepest? {
  spec is_margin_kept = every axis, guess in rough { exact(axis).are_near(guess, margin) }

  // The slope is the named axis's own, and it's none only if all are flat.
  claim if result is some(found) {
    0 <= found.axis < rough.size
      and found.slope != 0.0
      and identical(found.slope, exact(found.axis).on(found.side))
  }

  // No other slope beats it, even on an axis that was skipped.
  claim if is_margin_kept {
    every axis in 0..rough.size { exact(axis).lose_to(result else flat, axis) }
  }

  var most = 0.0
  for axis, guess in rough {
    invariant most == 0.0 or any at in 0..axis { identical(most, rough[at]) }

    most = if guess > most { guess } else { most }
  }

  var steepest = flat
  for axis, guess in rough {
    invariant identical(steepest, flat)
      or (0 <= steepest.axis < axis
        and steepest.slope.abs() > 0.0
        and identical(steepest.slope, exact(steepest.axis).on(steepest.side)))
    invariant if is_margin_kept {
      every done in 0..axis {
        rough[done] + margin < most - margin or exact(done).lose_to(steepest, done)
      }
    }

    if guess + margin < most - margin { continue }
    Slopes { above, below } = exact(axis)
    if above.abs() > steepest.slope.abs() {
      steepest = Steepest { axis, side: :above, slope: above }
    }

    if below.abs() > steepest.slope.abs() {
      steepest = Steepest { axis, side: :below, slope: below }
    }
  }

  if steepest.slope == 0.0 { none } else { steepest }
}

const flat = Steepest { axis: 0, side: :above, slope: 0.0 }

spec fn Slopes.on(self, side: Side) -> F64 {
  if side is :above { @above } else { @below }
}

// Whether the steeper side is within the margin of a guess.
spec fn Slopes.are_near(self, guess: F64, margin: F64) -> Bool {
  margin >= 0.0
    and @above.abs() <= guess + margin
    and @below.abs() <= guess + margin
    and (guess - margin <= @above.abs() or guess - margin <= @below.abs())
}

// A tie goes to the earlier axis, and then to the side above.
spec fn Slopes.lose_to(self, winner: Steepest, axis: Int) -> Bool {
  (above, below, best) = (@above.abs(), @below.abs(), winner.slope.abs())
  if axis < winner.axis { return above < best and below < best }
  below <= best
    and if axis == winner.axis and winner.side is :below { above < best } else { above <= best }
}
