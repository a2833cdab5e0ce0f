// Works through a question's batches of terms, a row of them at a time.
//
// A child's share of the sum is one hat times its total, which is its correction plus its own
// children's shares. The order of those sums decides an answer's last bits, so keep to it, and only
// fuse a multiply with an add in a rough slope.

import cpu/simd
import cpu/simd512
import ./corrections { Block, Corrections }
import ./grid { max_depth }
import ./hats { Hat }
import ./packed { Packed, Row, Run, lanes }
import ./plan { Batch, Plan, first_listed }

// A term's rank is its position within its layer, its weight is the product of its hats, and its
// subtotal is the sum of its children's shares.
pub type Terms { ranks: List<u32>, weights: List<F64>, subtotals: List<F64> }
  where weights.size == ranks.size, subtotals.size == ranks.size

// The children that a batch gets from its hat, or else from that hat's twin. A parent's rank is its
// child's index in the run.
type Brood { run: Run, parents: u32, children: Size, is_listed: Bool }
  where first_listed <= parents <= children

inline fn brood_of(batch: Batch, block: Block, hat: Hat, of_twin: Bool = false) -> Brood {
  Brood {
    run: block.run.after((hat.index - u32(of_twin)) * block.stride),
    parents: batch.parents,
    children: if of_twin and batch.is_listed {
      Int(batch.children) + batch.count
    } else {
      batch.children
    },
    is_listed: batch.is_listed,
  }
}

// From the root to the leaves, finds each term's rank and weight.
pub simd fn Terms.list(corrections: Corrections, plan: Plan, hats: [Hat]) -> Terms {
  simd512.enable()
  var ranks = List.filled(plan.listed, u32(0)), weights = List.filled(plan.listed, 0.0)
  for axis in 0..plan.bounds.size - 2 {
    for batch in plan.batches_of(axis) {
      if not batch.is_listed { continue }
      (block, hat) = (corrections.blocks[batch.block], hats[batch.hat])
      shift = u32(u64(block.skipped) + u64(hat.index) * block.stride)
      raise(batch, batch.children, shift, hat.height, edit ranks, edit weights)
      if hat.has_twin {
        next = batch.children + batch.count
        raise(batch, next, shift - block.stride, 0.0, edit ranks, edit weights)
      }
    }

    blocks = corrections.root_blocks(axis)[..plan.depth]
    children = plan.root_children_of(axis)
    for at, hat in hats.chunk(axis, plan.depth)[..plan.depth - 1] {
      rank = blocks[at].skipped + hat.index
      ranks[children[at]] = rank
      weights[children[at]] = hat.height

      // A twin's weight is 0 already, like every other in its group.
      if hat.has_twin { ranks[children[at] + 1] = rank - 1 }
    }
  }

  Terms { ranks, weights, subtotals: List.filled(plan.listed, 0.0) }
}

// The last row spills over onto terms that are still to be written, or into the gap after them.
inline fn raise(
  batch: Batch,
  to: u32,
  shift: u32,
  height: F64,
  edit ranks: [u32],
  edit weights: [F64],
) {
  require batch.parents <= to, batch.count <= ranks.size - to - lanes, weights.size == ranks.size

  if batch.count == 1 {
    ranks[to] = ranks[batch.parents] + shift
    weights[to] = weights[batch.parents] * height
    return
  }

  var at = 0
  while at < batch.count {
    var parents = [u32(0); lanes], children = [u32(0); lanes], products = [0.0; lanes]
    for k in 0..lanes { parents[k] = ranks[batch.parents + at + k] }
    for k in 0..lanes { children[k] = parents[k] + shift }
    for k in 0..lanes { products[k] = weights[batch.parents + at + k] * height }
    for k in 0..lanes { ranks[to + at + k] = children[k] }
    for k in 0..lanes { weights[to + at + k] = products[k] }
    at += lanes
  }
}

// From the leaves to the root, adds each term's share to its parent's subtotal. Returns the
// estimate, and roughly how steep each axis is on its steeper side.
pub simd fn Terms.add_up(
  edit self,
  corrections: Corrections,
  plan: Plan,
  hats: [Hat],
) -> (F64, List<F64>) {
  simd512.enable()
  simd.enable_gathers()
  packed = corrections.packed
  var steepness = List.filled(plan.bounds.size - 1, 0.0), sum = 0.0
  for axis in reverse 0..steepness.size {
    var above = 0.0, below = 0.0, row_above = [0.0; lanes], row_below = [0.0; lanes]
    for batch in reverse plan.batches_of(axis) {
      (block, hat) = (corrections.blocks[batch.block], hats[batch.hat])
      brood = brood_of(batch, block, hat)
      if batch.count == 1 {
        var total = @total(packed, brood, 0)
        @subtotals[batch.parents] += hat.height * total
        above = (@weights[batch.parents] * hat.above).mul_add(total, above)
        if hat.has_twin {
          total = @total(packed, brood_of(batch, block, hat, of_twin: true), 0)
        }

        below = (@weights[batch.parents] * hat.below).mul_add(total, below)
      } else {
        var pulls = @add_rows(packed, brood, batch.count, hat.height)
        for k in 0..lanes { row_above[k] = pulls[k].mul_add(hat.above, row_above[k]) }
        if hat.has_twin {
          pulls = @add_rows(packed, brood_of(batch, block, hat, of_twin: true), batch.count, none)
        }

        for k in 0..lanes { row_below[k] = pulls[k].mul_add(hat.below, row_below[k]) }
      }
    }

    blocks = corrections.root_blocks(axis)[..plan.depth]
    children = plan.root_children_of(axis)
    for at, hat in hats.chunk(axis, plan.depth) {
      (total, total_below) = @root_totals(packed, blocks[at], hat, children[at])
      sum += hat.height * total
      (above, below) = (total.mul_add(hat.above, above), total_below.mul_add(hat.below, below))
    }

    (above, below) = ((above + sum_of(row_above)).abs(), (below + sum_of(row_below)).abs())
    steepness[axis] = if above > below { above } else { below }
  }

  (F64(corrections.middle()) + sum, steepness)
}

// Adds the children's shares, if their hat has a height. Returns their pull, which is how much the
// estimate grows with that height, spread over the lanes. It works back from the last child, so
// that spare lanes fall in the gap before the parents, where every rank and weight is 0.
inline fn Terms.add_rows(edit self, packed: Packed, brood: Brood, count: u32, height: F64?) -> Row {
  require count <= @ranks.size - brood.children

  var at = Int(count), pulls = [0.0; lanes]
  while at > 0 {
    at -= lanes
    totals = @totals(packed, brood, at)
    for k in 0..lanes {
      pulls[k] = @weights[brood.parents + at + k].mul_add(totals[k], pulls[k])
    }

    if height is some(share) {
      var sums = [0.0; lanes]
      for k in 0..lanes {
        sums[k] = @subtotals[brood.parents + at + k] + share * totals[k]
      }

      for k in 0..lanes { @subtotals[brood.parents + at + k] = sums[k] }
    }
  }

  pulls
}

// Once the terms are added up, returns one axis's slope above its spot and below, given its hats.
pub simd fn Terms.exact_slopes(
  self,
  corrections: Corrections,
  plan: Plan,
  axis: Int,
  hats: [Hat],
) -> (F64, F64) {
  simd512.enable()
  simd.enable_gathers()
  var pulls = [(0.0, 0.0); max_depth], above = 0.0, below = 0.0
  for at, block in corrections.root_blocks(axis) {
    child = plan.root_children[axis * plan.depth + at]
    pulls[at] = @root_totals(corrections.packed, block, hats[at], child)
  }

  for batch in reverse plan.batches_of(axis) {
    at = batch.hat - axis * hats.size
    (block, hat) = (corrections.blocks[batch.block], hats[at])
    var pull = @exact_pull(corrections.packed, brood_of(batch, block, hat), batch.count)
    pulls[at].0 += pull
    if hat.has_twin {
      twin = brood_of(batch, block, hat, of_twin: true)
      pull = @exact_pull(corrections.packed, twin, batch.count)
    }

    pulls[at].1 += pull
  }

  for at, hat in hats {
    above += hat.above * pulls[at].0
    below += hat.below * pulls[at].1
  }

  (above, below)
}

// Unlike a rough pull, this adds the children one after another.
inline fn Terms.exact_pull(self, packed: Packed, brood: Brood, count: u32) -> F64 {
  require count <= @ranks.size - brood.children

  var at = 0, pull = 0.0
  while at + lanes <= count {
    var row = @totals(packed, brood, at)
    for k in 0..lanes { row[k] *= @weights[brood.parents + at + k] }
    for k in 0..lanes { pull += row[k] }
    at += lanes
  }

  for i in at..count {
    pull += @weights[brood.parents + i] * @total(packed, brood, i)
  }

  pull
}

// The totals of the root's children that a hat gives the slopes above and below.
inline fn Terms.root_totals(
  self,
  packed: Packed,
  block: Block,
  hat: Hat,
  child: u32,
) -> (F64, F64) {
  total = F64(packed.get(block.run, hat.index)) + @subtotals[child]
  if not hat.has_twin { return (total, total) }
  (total, F64(packed.get(block.run, hat.index - 1)) + @subtotals[child + 1])
}

inline fn Terms.total(self, packed: Packed, brood: Brood, at: Size) -> F64 {
  correction = F64(packed.get(brood.run, @ranks[brood.parents + at]))
  if brood.is_listed { correction + @subtotals[brood.children + at] } else { correction }
}

inline fn Terms.totals(self, packed: Packed, brood: Brood, at: Int) -> Row {
  require -lanes <= at <= @ranks.size - brood.children - lanes

  var ranks = [u32(0); lanes]
  for k in 0..lanes { ranks[k] = @ranks[brood.parents + at + k] }
  var totals = packed.get_row(brood.run, ranks)
  if brood.is_listed {
    for k in 0..lanes { totals[k] += @subtotals[brood.children + at + k] }
  }

  totals
}

inline fn sum_of(row: Row) -> F64 {
  var half = [0.0; 4]
  for k in 0..4 { half[k] = row[k] + row[k + 4] }
  (half[0] + half[2]) + (half[1] + half[3])
}
