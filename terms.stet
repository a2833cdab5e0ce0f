// Works through a question's batches of terms, a row of them at a time.
//
// A child's share of the sum is one hat times its total, which is its correction plus its own
// children's shares. The order of those sums decides an answer's last bits, so keep to it, and only
// fuse a multiply with an add in a rough slope.

import cpu/simd
import cpu/simd512
import ./hats { Hat }
import ./packed { Packed, Row, Run, lanes }
import ./plan { Batch, Plan, root }

// A term's rank is its position within its layer, its weight is the product of its hats, and its
// subtotal is the sum of its children's shares.
pub type Terms { ranks: List<u32>, weights: List<F64>, pub readonly subtotals: List<F64> }
  where weights.size == ranks.size, subtotals.size == ranks.size

// From the root to the leaves, finds each term's rank and weight.
pub simd fn Terms.list(plan: Plan, hats: [Hat]) -> Terms {
  simd512.enable()
  var ranks = List.filled(plan.listed, u32(0)), weights = List.filled(plan.listed, 0.0)
  weights[root] = 1.0
  for batch in plan.batches {
    if batch.lists_children() { raise(batch, hats[batch.hat], edit ranks, edit weights) }
  }

  Terms { ranks, weights, subtotals: List.filled(plan.listed, 0.0) }
}

// The last row spills over onto terms that are still to be written, or into the gap after them.
inline fn raise(batch: Batch, hat: Hat, edit ranks: [u32], edit weights: [F64]) {
  require Int(batch.children) + batch.count + lanes - 1 <= ranks.size, weights.size == ranks.size

  shift = u32(u64(batch.block.skipped) + u64(hat.index) * batch.block.stride)
  if batch.count == 1 {
    ranks[batch.children] = ranks[batch.parents] + shift
    weights[batch.children] = weights[batch.parents] * hat.height
    return
  }

  var at = 0
  while at < batch.count {
    var parents = [u32(0); lanes], children = [u32(0); lanes], products = [0.0; lanes]
    for k in 0..lanes { parents[k] = ranks[batch.parents + at + k] }
    for k in 0..lanes { children[k] = parents[k] + shift }
    for k in 0..lanes { products[k] = weights[batch.parents + at + k] * hat.height }
    for k in 0..lanes { ranks[batch.children + at + k] = children[k] }
    for k in 0..lanes { weights[batch.children + at + k] = products[k] }
    at += lanes
  }
}

// From the leaves to the root, adds each term's share to its parent's subtotal. Returns roughly how
// steep each axis is, on its steeper side.
pub simd fn Terms.add_up(edit self, packed: Packed, plan: Plan, hats: [Hat]) -> List<F64> {
  simd512.enable()
  simd.enable_gathers()
  var steepness = List.filled(plan.axes(), 0.0)
  for axis in reverse 0..steepness.size {
    var above = 0.0, below = 0.0, row_above = [0.0; lanes], row_below = [0.0; lanes]
    for batch in reverse plan.batches_of(axis) {
      hat = hats[batch.hat]
      if batch.count == 1 {
        total = @total(packed, batch, hat, 0)
        @subtotals[batch.parents] += hat.height * total
        pull = @weights[batch.parents] * total
        (above, below) = (pull.mul_add(hat.above, above), pull.mul_add(hat.below, below))
      } else {
        pulls = @add_batch(packed, batch, hat)
        for k in 0..lanes { row_above[k] = pulls[k].mul_add(hat.above, row_above[k]) }
        for k in 0..lanes { row_below[k] = pulls[k].mul_add(hat.below, row_below[k]) }
      }
    }

    (above, below) = ((above + sum_of(row_above)).abs(), (below + sum_of(row_below)).abs())
    steepness[axis] = if above > below { above } else { below }
  }

  steepness
}

// Returns the batch's pull, spread over the lanes. It works back from the last term, so that spare
// lanes fall in the gap before the parents, where every rank and weight is 0.
inline fn Terms.add_batch(edit self, packed: Packed, batch: Batch, hat: Hat) -> Row {
  require Int(batch.children) + batch.count <= @ranks.size

  run = batch.block.run.after(hat.index * batch.block.stride)
  var at = Int(batch.count), pulls = [0.0; lanes]
  while at > 0 {
    at -= lanes
    totals = @totals(packed, batch, run, at)
    var sums = [0.0; lanes]
    for k in 0..lanes {
      sums[k] = @subtotals[batch.parents + at + k] + hat.height * totals[k]
    }

    for k in 0..lanes { @subtotals[batch.parents + at + k] = sums[k] }
    for k in 0..lanes {
      pulls[k] = @weights[batch.parents + at + k].mul_add(totals[k], pulls[k])
    }
  }

  pulls
}

// How much the estimate grows with the height of a batch's hat. Unlike a rough slope, this adds the
// terms one after another.
pub inline fn Terms.exact_pull(self, packed: Packed, batch: Batch, hat: Hat) -> F64 {
  require Int(batch.children) + batch.count <= @ranks.size

  var at = 0, pull = 0.0
  while at + lanes <= batch.count {
    var row = @totals(packed, batch, batch.block.run.after(hat.index * batch.block.stride), at)
    for k in 0..lanes { row[k] *= @weights[batch.parents + at + k] }
    for k in 0..lanes { pull += row[k] }
    at += lanes
  }

  for i in at..batch.count {
    pull += @weights[batch.parents + i] * @total(packed, batch, hat, i)
  }

  pull
}

// The total of one of a batch's children.
inline fn Terms.total(self, packed: Packed, batch: Batch, hat: Hat, at: Int) -> F64 {
  require 0 <= at < @ranks.size - batch.children

  index = u32(u64(hat.index) * batch.block.stride + @ranks[batch.parents + at])
  correction = F64(packed.get(batch.block.run, index))
  if batch.lists_children() { correction + @subtotals[batch.children + at] } else { correction }
}

// The totals of a row of a batch's children. The run has to start at the hat's mark.
inline fn Terms.totals(self, packed: Packed, batch: Batch, run: Run, at: Int) -> Row {
  require -lanes <= at <= @ranks.size - batch.children - lanes

  var ranks = [u32(0); lanes]
  for k in 0..lanes { ranks[k] = @ranks[batch.parents + at + k] }
  var totals = packed.get_row(run, ranks)
  if batch.lists_children() {
    for k in 0..lanes { totals[k] += @subtotals[batch.children + at + k] }
  }

  totals
}

inline fn sum_of(row: Row) -> F64 {
  var half = [0.0; 4]
  for k in 0..4 { half[k] = row[k] + row[k + 4] }
  (half[0] + half[2]) + (half[1] + half[3])
}
