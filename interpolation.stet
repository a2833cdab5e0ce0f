// Adds up the corrections that bear on one place, reading them straight from the packed array.
//
// Each mark has a hat, which is 1 at the mark and falls in a straight line to 0 at the coarser
// marks beside it. (The middle's hat is 1 everywhere.) The estimate is the sum of every point's
// correction times its marks' hats. Hats of one level don't overlap, so each choice of a level for
// every axis contributes just one point, which is called a term here.
//
// The terms form a tree. Its root is the middle of the grid, and a child raises one axis from level
// 0, which comes after all that its parent raised. A child's place in its layer is its parent's
// plus a shift, and its share of the sum is one hat times a subtotal. So a term costs the same
// however many axes there are. Terms are listed by layer, in an order that lets one plain loop
// raise a whole batch of them, which is over twice as fast as walking the tree.

import ./corrections { Corrections }
import ./grid { Grid, Level, Mark }
import ./scale { tick_of }

// Gives each of the first `count` terms of layer `layer - level` a child in `layer`, starting at
// `at` among that layer's terms. A child's shift is `skipped` plus `stride` for each step of index.
type Batch { hat: u32, level: u8, layer: u8, count: u32, at: u32, skipped: u32, stride: u32 }

// The part of the work that's the same for every place.
pub type Plan {
  depth: Level,
  batches: List<Batch>,

  // Where each layer's terms start in the list of terms.
  starts: List<Int>,
}

// The estimate bends at a tick, so there it has one slope above and another below.
pub type Side = above | below

// The one hat of a level that covers the place, with its height there and its slope over the whole
// range. Its pull is how much the sum grows with its height.
type Hat { index: u32, height: F64, slope: F64, pull: F64 = 0.0 }

// The slope is the change that crossing the axis's whole range would make at that rate.
pub data Steepest { axis: Int, side: Side, slope: F64 }

// A plan for any place on the grid.
pub fn Plan.new(grid: Grid) -> Plan {
  depth = grid.depth
  var batches = List<Batch>(), sizes = List.filled_by(depth + 1, layer => Int(layer == 0))
  for axis in 0..grid.axes {
    // The higher layers go first, so that a term that this axis adds isn't raised on it again.
    for layer in reverse 1..depth + 1 {
      for level in 1..=layer {
        count = sizes[layer - level]
        if count == 0 { continue }
        batches.push(Batch {
          hat: u32(axis * grid.depth + level - 1),
          level: u8(level),
          layer: u8(layer),
          count: u32(count),
          at: u32(sizes[layer]),
          skipped: u32(grid.skipped_by(axis, layer, Mark { level, index: 0 })),
          stride: u32(grid.stride(axis, layer - level)),
        })

        sizes[layer] += count
      }
    }
  }

  starts = List.filled_by(depth + 1, layer => sizes[..layer].sum())
  Plan { depth, batches, starts }
}

// The estimate at a place, which is given in cells along each axis.
pub fn Plan.estimate(self, corrections: Corrections, places: [F64]) -> F64 {
  var hats = hats_at(places, @depth, :above)
  @add_up(corrections, edit hats)
}

// The estimate at a place, and its steepest slope there, which is none if it's flat.
pub fn Plan.estimate_and_steepest(
  self,
  corrections: Corrections,
  places: [F64],
) -> (F64, Steepest?) {
  var hats = hats_at(places, @depth, :above), steepest: Steepest? = none
  estimate = @add_up(corrections, edit hats)
  @keep_steeper(edit steepest, hats, places, :above)

  // One more pass gives every axis's slope below. The hats that it swaps are all 0 at the place, so
  // a swap on one axis doesn't disturb another's slope.
  if places.any(place => cell_at(place, @depth, :below) != cell_at(place, @depth, :above)) {
    hats = hats_at(places, @depth, :below)
    _ = @add_up(corrections, edit hats)
    @keep_steeper(edit steepest, hats, places, :below)
  }

  (estimate, steepest)
}

// A tie goes to the earlier axis, and then to the slope that was found first.
fn Plan.keep_steeper(self, edit steepest: Steepest?, hats: [Hat], places: [F64], pass: Side) {
  for axis, place in places {
    // At an end of the range, both passes look inward.
    side: Side = if F64(cell_at(place, @depth, pass) + 1) == place { :below } else { :above }
    slope = hats.chunk(axis, @depth).sum(hat => hat.slope * hat.pull)
    is_steeper = match steepest {
      none => slope != 0.0
      some(best) =>
        slope.abs() > best.slope.abs() or (slope.abs() == best.slope.abs() and axis < best.axis)
    }

    if is_steeper { steepest = Steepest { axis, side, slope } }
  }
}

// The cell that a place is in. On a tick that's the one on the given side, if the range has one.
fn cell_at(place: F64, depth: Level, side: Side) -> Int {
  tick = place.to_int() else panic("a place is finite")
  match side {
    :above => if tick == 1 << depth { tick - 1 } else { tick }
    :below => if tick > 0 and F64(tick) == place { tick - 1 } else { tick }
  }
}

// Lists the hats of levels 1 and up, axis by axis.
fn hats_at(places: [F64], depth: Level, side: Side) -> List<Hat> {
  var hats = List<Hat>()
  hats.reserve(places.size * depth)
  for place in places {
    cell = cell_at(place, depth, side)
    for level in 1..=depth {
      index = cell >> (depth - max(level - 1, 1))
      peak = tick_of(Mark { level, index }, depth)
      height = 1.0 - (place - F64(peak)).abs() / F64(1 << (depth - level))
      slope = F64(if cell < peak { 1 << level } else { -(1 << level) })
      hats.push(Hat { index: u32(index), height, slope })
    }
  }

  hats
}

// Returns the sum, and sets each hat's pull.
fn Plan.add_up(self, corrections: Corrections, edit hats: [Hat]) -> F64 {
  // A term's rank is its position within its layer, its weight is the product of its hats, and its
  // subtotal is the sum of its descendants. Most terms are in the top layer, and since those have
  // no children, they aren't stored.
  stored = max(@starts[@depth], 1)
  var ranks = List.filled(stored, u32(0)), weights = List.filled(stored, 1.0)
  var subtotals = List.filled(stored, 0.0)

  // From the root to the leaves, find each term's rank and weight.
  for batch in @batches {
    if batch.layer == @depth { continue }
    hat = hats[batch.hat]
    shift = batch.skipped + hat.index * batch.stride
    (parents, children) = (@starts[batch.layer - batch.level], @starts[batch.layer] + batch.at)
    for i in 0..Int(batch.count) {
      ranks[children + i] = ranks[parents + i] + shift
      weights[children + i] = weights[parents + i] * hat.height
    }
  }

  // From the leaves to the root, add each term to its parent's subtotal.
  for batch in reverse @batches {
    hat = hats[batch.hat]
    shift = hat.index * batch.stride
    (parents, children) = (@starts[batch.layer - batch.level], @starts[batch.layer] + batch.at)
    run = corrections.block(batch.layer, batch.hat / @depth, batch.level).run
    has_descendants = batch.layer < @depth
    parent_weights = weights[parents..parents + batch.count]
    var pull = 0.0
    for i, rank in ranks[parents..parents + batch.count] {
      var total = F64(corrections.packed.get(run, rank + shift))
      if has_descendants { total += subtotals[children + i] }
      subtotals[parents + i] += hat.height * total
      pull += parent_weights[i] * total
    }

    hats[batch.hat].pull += pull
  }

  F64(corrections.middle()) + subtotals[0]
}
