// Picks a question's driver, which is the steepest slope that its answer has room to follow.

import ./grid { Level }
import ./hats { Spot }
import ./interpolation { Layout }
import ./steepest { Side, Slopes, Steepest, steepest_of }
import ./terms { Terms }

// Which ways an answer can follow its estimate. On a limit that's only one, and past it neither.
pub data Room { can_rise: Bool = true, can_fall: Bool = true }

// Whether the answer can follow a slope to this side.
pub inline fn Room.allows(self, side: Side, slope: F64) -> Bool {
  if (slope > 0.0) == (side is :above) { @can_rise } else { @can_fall }
}

// Takes each axis's rough slopes, and the terms that were added up to give them. Returns none if
// every slope is flat, or leads where there's no room.
internal inline fn steepest_within(
  room: Room,
  take rough: List<Slopes>,
  terms: Terms,
  layout: Layout,
) -> Steepest? {
  claim if result is some(found) {
    0 <= found.axis < (old rough).size and room.allows(found.side, found.slope)
  }

  if not room.can_rise and not room.can_fall { return none }
  (surface, spots) = (layout.surface, layout.spots)

  // The slope that's steepest without limits may not count, so it mustn't rule out the others.
  if room != Room {} {
    for axis, edit slopes in rough {
      slopes = open_slopes(slopes, spots[axis], surface.depth, room)
    }
  }

  steepest_of(rough, surface.allowances.slope_error, surface.allowances.tie_width(), axis => {
    open_slopes(terms.exact_slopes(axis), spots[axis], surface.depth, room)
  })
}

// A slope counts as 0 if it leads out of the range, or past a limit. That brings a rough slope no
// further from the exact one, so the slope error still covers it.
inline fn open_slopes(slopes: Slopes, spot: Spot, depth: Level, room: Room) -> Slopes {
  Slopes { above, below } = slopes
  Slopes {
    above: if spot.place < F64(1 << depth) and room.allows(:above, above) { above } else { 0.0 },
    below: if spot.place > 0.0 and room.allows(:below, below) { below } else { 0.0 },
  }
}
