// Adds up the corrections that bear on a question, reading them straight from the packed array.

import ./corrections { Corrections, block_has_its_points }
import ./grid { Grid, Level, is_within_limit }
import ./hats { Hat, Spot }
import ./packed { lanes }
import ./plan { Plan, Reach, batch_has_axis, shape_for }
import ./steepest { Side, Slopes, Steepest, steepest_of }
import ./terms { Question, Terms, has_hats }

pub type Surface {
  pub readonly corrections: Corrections,
  depth: Level,

  // Every question that has no edge hats has this plan.
  usual_plan: Plan,

  // A rough slope is never further than this from the exact one.
  margin: F64,

  // Rounding in its sum never moves an estimate by more steps than this.
  pub readonly rounding: F64,
}
  claim @corrections.depth == @depth and @corrections.has_layers(@depth + 1)
  claim @usual_plan.depth == @depth and @usual_plan.shape.axes() == @corrections.axes
  claim every reach in @usual_plan.shape.reaches {
    reach == Reach { top: @depth, has_twins: false }
  }

internal fn Surface.new(grid: Grid, take corrections: Corrections) -> Surface {
  proved require corrections.axes == grid.axes and corrections.depth == grid.depth
  proved require corrections.pushed.size == grid.size
  claim identical(result.corrections, old corrections)
  claim never panics

  depth = grid.depth
  off_the_lines = Spot { place: 0.5, above: 0, below: 0, top: depth }
  usual_plan = Plan.new(corrections, depth, List.filled(grid.axes, off_the_lines))

  // A sum is off by at most half an epsilon of all its terms' sizes for every rounding, and these
  // allow twice what that can come to. That isn't proved, so it's tested.
  (terms, sizes) = count_terms(usual_plan, corrections)

  // A rough slope and an exact one add up the same terms in different orders, so both can be off.
  steepest_hat = F64(1 << depth)
  margin = 2.0 * F64.epsilon() * (terms + F64(lanes)) * sizes * steepest_hat

  // An estimate's sum is nested, so a term is rounded at most once for each hat, and three more
  // times for each axis that it raises. Four more are for the middle, the step, their product and
  // the limit that it's compared with.
  roundings = (F64(grid.axes) + 3.0) * F64(depth) + 4.0
  rounding = F64.epsilon() * roundings * sizes
  Surface { corrections, depth, usual_plan, margin, rounding }
}

// The most terms that a question can have, and the most that their corrections' sizes add up to.
fn count_terms(usual_plan: Plan, corrections: Corrections) -> (F64, F64) {
  proved require usual_plan.depth == corrections.depth
    and usual_plan.shape.axes() == corrections.axes
  claim never panics

  // The root's children have no batches, so every block is counted once more for them.
  var terms = F64(corrections.blocks.size)
  var sizes = corrections.blocks.sum(block => F64(block.run.bound()))
  for at, batch in usual_plan.batches {
    proof batch_has_axis(usual_plan, at, corrections.axes)
    proof block_has_its_points(corrections, batch.name.axis, batch.name.group / 2, batch.name.level)
    terms += F64(batch.count)
    sizes += F64(batch.count) * F64(corrections.blocks[batch.block].run.bound())
  }

  (terms, sizes)
}

// Slopes this close count as tied, since rounding alone could part them. The margin is for the
// worst place on the grid, so with a huge result elsewhere it could hide slopes that are real. So
// it's never more than half a step over a whole range, which the step could hide anyway.
pub fn Surface.tolerance(self) -> F64 {
  claim 0.0 <= result <= 0.5

  if 0.0 <= @margin < 0.5 { @margin } else { 0.5 }
}

// Which ways an answer can follow its estimate. On a limit that's only one, and past it neither.
pub data Room { can_rise: Bool = true, can_fall: Bool = true }

// Whether the answer can follow a slope to this side.
pub inline fn Room.allows(self, side: Side, slope: F64) -> Bool {
  if (slope > 0.0) == (side is :above) { @can_rise } else { @can_fall }
}

// The estimate for a spot on each axis, and the steepest slope there that it has room to follow, if
// any. `room_at` is given the estimate, and each axis's rough slopes.
internal fn Surface.estimate_and_steepest(
  self,
  spots: [Spot],
  room_at: fn(F64, [Slopes]) -> Room,
) -> (F64, Steepest?) {
  proved require spots.size == @corrections.axes and every spot in spots { spot.fits(@depth) }
  claim identical(result.0, @plain_sum(spots, hats_for(spots, @depth)))
  claim if result.1 is some(steepest) { 0 <= steepest.axis < spots.size }
  claim if result.1 is some(steepest) {
    any rough: List<Slopes> {
      rough.size == spots.size and room_at(result.0, rough).allows(steepest.side, steepest.slope)
    }
  }

  if spots.all(spot => spot.top == @depth) { return @follow(@usual_plan, spots, room_at) }

  @follow(Plan.new(@corrections, @depth, spots), spots, room_at)
}

spec fn Surface.plain_sum(self, spots: [Spot], hats: [Hat]) -> F64 {
  Question { shape: shape_for(spots, @depth), hats, by_position: @corrections.pushed }.total(
    0,
    0,
    0,
  )
}

fn Surface.follow(
  self,
  plan: Plan,
  spots: [Spot],
  room_at: fn(F64, [Slopes]) -> Room,
) -> (F64, Steepest?) {
  proved require spots.size == @corrections.axes and every spot in spots { spot.fits(@depth) }
  proved require plan.shape == shape_for(spots, @depth)
  claim identical(result.0, @plain_sum(spots, hats_for(spots, @depth)))
  claim if result.1 is some(steepest) { 0 <= steepest.axis < spots.size }
  claim if result.1 is some(steepest) {
    any rough: List<Slopes> {
      rough.size == spots.size and room_at(result.0, rough).allows(steepest.side, steepest.slope)
    }
  }

  hats = hats_for(spots, @depth)
  var terms = Terms.list(@corrections, plan, hats)
  var (estimate, rough) = terms.add_up()
  room = room_at(estimate, rough)
  if not room.can_rise and not room.can_fall { return (estimate, none) }

  // The slope that's steepest without limits may not count, so it mustn't rule out the others.
  if room != Room {} {
    for axis, edit slopes in rough { slopes = @open_slopes(slopes, spots[axis], room) }
  }

  steepest = steepest_of(rough, @margin, @tolerance(), axis => {
    (above, below) = terms.exact_slopes(axis)
    @open_slopes(Slopes { above, below }, spots[axis], room)
  })

  (estimate, steepest)
}

// A slope counts as 0 if it leads out of the range, or past a limit. That brings a rough slope no
// further from the exact one, so the margin still holds.
inline fn Surface.open_slopes(self, slopes: Slopes, spot: Spot, room: Room) -> Slopes {
  Slopes { above, below } = slopes
  Slopes {
    above: if spot.place < F64(1 << @depth) and room.allows(:above, above) { above } else { 0.0 },
    below: if spot.place > 0.0 and room.allows(:below, below) { below } else { 0.0 },
  }
}

// Lists the hats of levels 1 and up, axis by axis.
inline fn hats_for(spots: [Spot], depth: Level) -> List<Hat> {
  proved require is_within_limit(spots.size, depth) and every spot in spots { spot.fits(depth) }
  spec shape = shape_for(spots, depth)
  claim result.size == spots.size * depth
    and every axis in 0..spots.size { has_hats(shape, result, axis) }
  claim never panics

  var hats = List.filled(spots.size * depth, Hat {})
  for axis, spot in spots { spot.write_hats(depth, edit hats.chunk(axis, depth)) }

  hats
}
