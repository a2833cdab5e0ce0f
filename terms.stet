// Works through a question's batches of terms, a row of them at a time.
//
// A child's share of the sum is one hat times its total, which is its correction plus its own
// children's shares. The order of those sums decides an answer's last bits, so keep to it, and only
// fuse a multiply with an add in a rough slope.

part proofs/terms

import cpu/simd
import cpu/simd512
import ./corrections { Block, Corrections, block_has_its_points, correction_at, number_of }
import ./grid { max_depth }
import ./grid { count, is_within_limit, marks, shift }
import ./grid { count_grows, first_layers, layer_is_small, layer_starts_grow, mark_is_in_level }
import ./hats { Hat }
import ./packed { Number, Packed, Row, Run, lanes, room_shrinks }
import ./plan { Batch, BatchName, Plan, Shape, first_listed }
import ./plan {
  batch_fits, batches_are_in_order, fill_fits, fill_grows, groups_are_apart, root_is_alone,
  size_grows,
}
import ./steepest { Slopes }

// What a question's estimate depends on: its hats, which are edge hats, and the corrections.
pub spec data Question { shape: Shape, hats: List<Hat>, by_position: List<Number> }

// This is the plain sum that the batches are proved to give, at the root. A term is named by its
// group and its rank, and has children on the axes from this one on.
pub spec fn Question.total(self, axis: Int, group: Int, rank: Int) -> F64 {
  decreases (max(@shape.axes() - axis, 0), 2, 0)

  F64(correction_at(@by_position, @shape.axes(), group / 2, rank)) + @subtotal(axis, group, rank)
}

pub spec fn Question.subtotal(self, axis: Int, group: Int, rank: Int) -> F64 {
  decreases (max(@shape.axes() - axis, 0), 1, 0)

  if axis >= @shape.axes() or group >= 2 * @shape.depth { return 0.0 }
  @shares(axis, group, rank, @shape.levels(axis, group))
}

// The shares of the children on later axes, and then of those up to this level on this axis.
pub spec fn Question.shares(self, axis: Int, group: Int, rank: Int, level: Int) -> F64 {
  decreases (max(@shape.axes() - axis, 0), 0, max(level, 0))

  if axis >= @shape.axes() { return 0.0 }
  if level <= 0 { return @subtotal(axis + 1, group, rank) }
  name = BatchName { axis, group, level }
  @shares(axis, group, rank, level - 1) + @hat(name).height * @child_total(name, rank)
}

// A child that can't have children has a subtotal of 0, which only the root bothers to add.
pub spec fn Question.child_total(self, name: BatchName, parent: Int) -> F64 {
  decreases (max(@shape.axes() - name.axis, 0), 0, 0)

  (group, rank) = (@shape.child_group(name), parent + @shift(name))
  if name.axis < @shape.axes() and (name.group == 0 or @shape.is_listed(name)) {
    return @total(name.axis + 1, group, rank)
  }

  F64(correction_at(@by_position, @shape.axes(), group / 2, rank))
}

pub spec fn Question.hat(self, name: BatchName) -> Hat {
  @hats.get(name.axis * @shape.depth + name.level - 1) else Hat {}
}

// What the hat's mark adds to a rank, by the same arithmetic as `Grid.position_of`.
pub spec fn Question.shift(self, name: BatchName) -> Int {
  shift(name.axis, name.group / 2 + name.level, name.level, @hat(name).index)
}

// A term's rank is its position within its layer, its weight is the product of its hats, and its
// subtotal is the sum of its children's shares.
pub type Terms {
  pub readonly corrections: read Corrections,
  pub readonly plan: read Plan,
  pub readonly hats: [Hat],
  ranks: List<u32>,
  weights: List<F64>,
  subtotals: List<F64>,
} where weights.size == ranks.size, subtotals.size == ranks.size
  claim are_matched(@corrections, @plan, @hats)
  claim question_of(@corrections, @plan, @hats).has_ranks(@ranks)

// The children that a batch gets from its hat, or else from that hat's twin. A parent's rank is its
// child's index in the run.
type Brood { run: Run, parents: u32, children: Size, is_listed: Bool }
  where first_listed <= parents <= children

inline fn Terms.brood_of(self, batch: Batch, of_twin: Bool = false) -> Brood {
  proved require @plan.shape.is_one_of(batch)
    and (not of_twin or @plan.shape.is_twinned(batch.name))
  claim @is_brood(result, batch.name, of_twin)
  claim never panics

  proof batch_fits(@plan.shape, batch.name)
  proof batch_has_source(@corrections, @plan, @hats, batch.name)
  (block, hat) = (@corrections.blocks[batch.block], @hats[batch.hat])
  first = (hat.index - u32(of_twin)) * block.stride
  proof room_shrinks(
    @corrections.packed,
    block.run,
    first + block.stride,
    hat.index * block.stride + block.stride,
  )
  proof room_shrinks(@corrections.packed, block.run, first, first + block.stride)
  run = block.run.after(first)
  proof run_can_be_read(self, batch.name, run)
  Brood {
    run,
    parents: batch.parents,
    children: if of_twin and batch.is_listed {
      Int(batch.children) + batch.count
    } else {
      batch.children
    },
    is_listed: batch.is_listed,
  }
}

// From the root to the leaves, finds each term's rank and weight.
internal simd fn Terms.list(corrections: Corrections, plan: Plan, hats: [Hat]) -> Terms {
  proved require are_matched(corrections, plan, hats)
  claim identical(result.question(), question_of(corrections, plan, hats)) and result.is_fresh()
  claim never panics

  simd512.enable()
  spec question = question_of(corrections, plan, hats)
  var ranks = List.filled(plan.listed, u32(0)), weights = List.filled(plan.listed, 0.0)
  proof none_are_listed(question, ranks)
  for axis in 0..plan.bounds.size - 2 {
    invariant question.is_listed_to(ranks, axis, 0) and weights.size == ranks.size

    for turn, batch in plan.batches_of(axis) {
      invariant question.is_listed_to(ranks, axis, turn) and weights.size == ranks.size

      spec before = ranks
      prove plan.shape.is_batch(batch, axis, turn)
      prove question.is_bounded(
        ranks,
        batch.name.group,
        question.axes_in(batch.name.group, axis, turn),
      )
      if batch.is_listed {
        list_batch(corrections, plan, hats, batch, edit ranks, edit weights)
      }

      proof one_more_is_listed(question, before, ranks, batch.name)
    }

    list_root(corrections, plan, hats, axis, edit ranks, edit weights)
    proof axis_is_listed(question, ranks, axis)
  }

  proof all_are_listed(question, ranks)
  Terms { corrections, plan, hats, ranks, weights, subtotals: List.filled(plan.listed, 0.0) }
}

inline fn list_batch(
  corrections: Corrections,
  plan: Plan,
  hats: [Hat],
  batch: Batch,
  edit ranks: [u32],
  edit weights: [F64],
) {
  spec question = question_of(corrections, plan, hats)
  proved require are_matched(corrections, plan, hats)
    and plan.shape.is_one_of(batch)
    and batch.is_listed
  proved require ranks.size == plan.listed and weights.size == plan.listed
  proved require question.is_bounded(ranks, batch.name.group, batch.name.axis)
  claim question.is_written(old ranks, ranks, batch.name) and weights.size == plan.listed
  claim never panics

  proof batch_fits(plan.shape, batch.name)
  proof batch_has_source(corrections, plan, hats, batch.name)
  proof parents_are_bounded(question, ranks, batch.name)
  (block, hat) = (corrections.blocks[batch.block], hats[batch.hat])
  by_rank = u32(u64(block.skipped) + u64(hat.index) * block.stride)
  raise(batch, batch.children, by_rank, hat.height, edit ranks, edit weights)
  if hat.has_twin {
    next = batch.children + batch.count
    raise(batch, next, by_rank - block.stride, 0.0, edit ranks, edit weights)
  }
}

inline fn list_root(
  corrections: Corrections,
  plan: Plan,
  hats: [Hat],
  axis: Int,
  edit ranks: [u32],
  edit weights: [F64],
) {
  spec question = question_of(corrections, plan, hats)
  spec turn = plan.shape.batches_from(axis, 2)
  proved require are_matched(corrections, plan, hats) and 0 <= axis < plan.shape.axes() - 1
  proved require question.is_listed_to(ranks, axis, turn) and weights.size == ranks.size
  claim question.is_listed_to(ranks, axis, turn + plan.depth - 1) and weights.size == ranks.size
  claim never panics

  blocks = corrections.root_blocks(axis)[..plan.depth]
  children = plan.root_children_of(axis)
  for at, hat in hats.chunk(axis, plan.depth)[..plan.depth - 1] {
    invariant question.is_listed_to(ranks, axis, turn + at) and weights.size == ranks.size

    spec before = ranks
    spec name = BatchName { axis, group: 0, level: at + 1 }
    proof root_has_source(corrections, plan, hats, axis, at + 1)
    prove question.is_source(name, corrections.packed, blocks[at], hat)
    prove plan.shape.is_listed(name) and children[at] == plan.shape.children(name)
    rank = blocks[at].skipped + hat.index
    ranks[children[at]] = rank
    weights[children[at]] = hat.height

    // A twin's weight is 0 already, like every other in its group.
    if hat.has_twin { ranks[children[at] + 1] = rank - 1 }
    proof one_more_is_listed(question, before, ranks, name)
  }
}

// The last row spills over onto terms that are still to be written, or into the gap after them.
inline fn raise(
  batch: Batch,
  to: u32,
  by_rank: u32,
  height: F64,
  edit ranks: [u32],
  edit weights: [F64],
) {
  require batch.parents <= to, batch.count <= ranks.size - to - lanes, weights.size == ranks.size
  spec written = if batch.count == 1 { 1 } else { (batch.count + lanes - 1) / lanes * lanes }
  proved require batch.parents + written <= to
  proved require every slot in batch.parents..batch.parents + written {
    rank_at(ranks, slot) + by_rank < 1 << 32
  }

  claim are_shifted(old ranks, ranks, batch.parents, to, written, by_rank)
    and weights.size == ranks.size
  claim never panics

  if batch.count == 1 {
    ranks[to] = ranks[batch.parents] + by_rank
    weights[to] = weights[batch.parents] * height
    return
  }

  var at = 0
  while at < batch.count {
    invariant 0 <= at <= written and at % lanes == 0 and weights.size == ranks.size
    invariant are_shifted(old ranks, ranks, batch.parents, to, at, by_rank)

    var parents = [u32(0); lanes], children = [u32(0); lanes], products = [0.0; lanes]
    for k in 0..lanes { parents[k] = ranks[batch.parents + at + k] }
    for k in 0..lanes { children[k] = parents[k] + by_rank }
    for k in 0..lanes { products[k] = weights[batch.parents + at + k] * height }
    for k in 0..lanes { ranks[to + at + k] = children[k] }
    for k in 0..lanes { weights[to + at + k] = products[k] }
    at += lanes
  }
}

// From the leaves to the root, adds each term's share to its parent's subtotal. Returns the
// estimate, and each axis's rough slopes.
internal simd fn Terms.add_up(edit self) -> (F64, List<Slopes>) {
  proved require @is_fresh()
  claim identical(result.0, (old self).question().total(0, 0, 0))
  claim result.1.size == @plan.shape.axes() and @is_like(old self)
  claim never panics

  simd512.enable()
  simd.enable_gathers()
  spec question = @question()
  var slopes = List.filled(@plan.bounds.size - 1, Slopes { above: 0.0, below: 0.0 }), sum = 0.0
  for axis in reverse 0..slopes.size {
    invariant @is_like(old self) and slopes.size == @plan.shape.axes()
    invariant @has_subtotals(axis) and identical(sum, question.subtotal(axis, 0, 0))

    proof axis_starts(self, axis)
    var rough = RoughSlopes {}
    for left, batch in reverse @plan.batches_of(axis) {
      invariant @is_like(old self) and @has_sums(axis, left)

      prove @plan.shape.is_batch(batch, axis, left)
      @add_batch(batch, edit rough)
    }

    sum = @add_root(axis, sum, edit rough)
    proof axis_ends(self, axis)
    slopes[axis] = Slopes {
      above: rough.above + sum_of(rough.row_above),
      below: rough.below + sum_of(rough.row_below),
    }
  }

  proof first_layers(@plan.shape.axes())
  proof layer_starts_grow(@plan.shape.axes(), 1, @plan.depth + 1)
  (F64(@corrections.middle()) + sum, slopes)
}

// An axis's slopes so far. What whole rows have added is kept apart, by lane.
data RoughSlopes {
  above: F64 = 0.0,
  below: F64 = 0.0,
  row_above: Row = [0.0; lanes],
  row_below: Row = [0.0; lanes],
}

inline fn Terms.add_batch(edit self, batch: Batch, edit rough: RoughSlopes) {
  proved require @plan.shape.is_one_of(batch)
  proved require @has_sums(batch.name.axis, @plan.shape.index_of(batch.name) + 1)
  claim @is_like(old self) and @has_sums(batch.name.axis, @plan.shape.index_of(batch.name))
  claim never panics

  spec before = self
  proof batch_has_source(@corrections, @plan, @hats, batch.name)
  (hat, brood) = (@hats[batch.hat], @brood_of(batch))
  if batch.count == 1 {
    var total = @total(brood, 0)
    @subtotals[batch.parents] += hat.height * total
    proof one_more_is_added(before, self, brood, batch.name)
    rough.above = (@weights[batch.parents] * hat.above).mul_add(total, rough.above)
    if hat.has_twin { total = @total(@brood_of(batch, of_twin: true), 0) }
    rough.below = (@weights[batch.parents] * hat.below).mul_add(total, rough.below)
  } else {
    var pulls = @add_rows(brood, batch.count, hat.height)
    for k in 0..lanes {
      rough.row_above[k] = pulls[k].mul_add(hat.above, rough.row_above[k])
    }

    if hat.has_twin {
      pulls = @add_rows(@brood_of(batch, of_twin: true), batch.count, none)
    }

    for k in 0..lanes {
      rough.row_below[k] = pulls[k].mul_add(hat.below, rough.row_below[k])
    }
  }
}

// Adds the shares of the root's children on this axis to those of the later axes.
inline fn Terms.add_root(self, axis: Int, later: F64, edit rough: RoughSlopes) -> F64 {
  proved require 0 <= axis < @plan.shape.axes() and @has_sums(axis, 0)
  proved require identical(later, @question().subtotal(axis + 1, 0, 0))
  claim identical(result, @question().subtotal(axis, 0, 0))
  claim never panics

  blocks = @corrections.root_blocks(axis)[..@plan.depth]
  children = @plan.root_children_of(axis)
  var sum = later
  for at, hat in @hats.chunk(axis, @plan.depth) {
    invariant identical(sum, @question().shares(axis, 0, 0, at))

    spec name = BatchName { axis, group: 0, level: at + 1 }
    proof root_has_source(@corrections, @plan, @hats, axis, at + 1)
    proof batch_fits(@plan.shape, name)
    proof child_is_done(self, name, 0, 0)
    prove @question().is_source(name, @corrections.packed, blocks[at], hat)
    (total, total_below) = @root_totals(blocks[at], hat, children[at])
    prove identical(
      total,
      @question().total(axis + 1, @plan.shape.child_group(name), @question().shift(name)),
    )
    sum += hat.height * total
    rough.above = total.mul_add(hat.above, rough.above)
    rough.below = total_below.mul_add(hat.below, rough.below)
  }

  sum
}

// Adds the children's shares, if their hat has a height. Returns their pull, which is how much the
// estimate grows with that height, spread over the lanes. It works back from the last child, so
// that spare lanes fall in the gap before the parents, where every rank and weight is 0.
inline fn Terms.add_rows(edit self, brood: Brood, size: u32, height: F64?) -> Row {
  require size <= @ranks.size - brood.children
  proved require @can_read(brood, size)
    and (not brood.is_listed or brood.parents + size <= brood.children)
  claim if height is some(share) {
    @has_shares(old self, brood, -lanes, size, share)
  } else {
    identical(self, old self)
  }

  claim never panics

  var at = Int(size), pulls = [0.0; lanes]
  while at > 0 {
    invariant -lanes < at <= size
    invariant if height is some(share) {
      @has_shares(old self, brood, at, size, share)
    } else {
      identical(self, old self)
    }

    at -= lanes
    totals = @totals(brood, at)
    for k in 0..lanes {
      pulls[k] = @weights[brood.parents + at + k].mul_add(totals[k], pulls[k])
    }

    if height is some(share) {
      var sums = [0.0; lanes]
      for k in 0..lanes {
        sums[k] = @subtotals[brood.parents + at + k] + share * totals[k]
      }

      for k in 0..lanes { @subtotals[brood.parents + at + k] = sums[k] }
    }
  }

  pulls
}

// Once the terms are added up, returns one axis's slopes.
pub simd fn Terms.exact_slopes(self, axis: Int) -> Slopes {
  require 0 <= axis < @plan.bounds.size - 1
  claim never panics

  simd512.enable()
  simd.enable_gathers()
  proof root_has_source(@corrections, @plan, @hats, axis, @plan.depth)
  (hats, children) = (@hats.chunk(axis, @plan.depth), @plan.root_children_of(axis))
  var pulls = [(0.0, 0.0); max_depth], above = 0.0, below = 0.0
  for at, block in @corrections.root_blocks(axis) {
    proof root_has_source(@corrections, @plan, @hats, axis, at + 1)
    prove @question()
      .is_source(BatchName { axis, group: 0, level: at + 1 }, @corrections.packed, block, hats[at])
    pulls[at] = @root_totals(block, hats[at], children[at])
  }

  for index, batch in reverse @plan.batches_of(axis) {
    prove @plan.shape.is_batch(batch, axis, index)
    proof batch_has_source(@corrections, @plan, @hats, batch.name)
    at = batch.hat - axis * @plan.depth
    var pull = @exact_pull(@brood_of(batch), batch.count)
    pulls[at].0 += pull
    if hats[at].has_twin {
      pull = @exact_pull(@brood_of(batch, of_twin: true), batch.count)
    }

    pulls[at].1 += pull
  }

  for at, hat in hats {
    above += hat.above * pulls[at].0
    below += hat.below * pulls[at].1
  }

  Slopes { above, below }
}

// Unlike a rough pull, this adds the children one after another.
inline fn Terms.exact_pull(self, brood: Brood, size: u32) -> F64 {
  require size <= @ranks.size - brood.children
  proved require @can_read(brood, size)
  claim never panics

  var at = 0, pull = 0.0
  while at + lanes <= size {
    var row = @totals(brood, at)
    for k in 0..lanes { row[k] *= @weights[brood.parents + at + k] }
    for k in 0..lanes { pull += row[k] }
    at += lanes
  }

  for i in at..size { pull += @weights[brood.parents + i] * @total(brood, i) }

  pull
}

// The totals of the root's children that a hat gives the slopes above and below.
inline fn Terms.root_totals(self, block: Block, hat: Hat, child: u32) -> (F64, F64) {
  proved require @corrections.packed.has_room(block.run, hat.index + 1)
    and hat.index >= Int(hat.has_twin)
  proved require child + Int(hat.has_twin) < @ranks.size
  claim identical(
    result.0,
    F64(@corrections.packed.number(block.run, hat.index)) + @subtotals[child],
  )
  claim never panics

  total = F64(@corrections.packed.get(block.run, hat.index)) + @subtotals[child]
  if not hat.has_twin { return (total, total) }
  (total, F64(@corrections.packed.get(block.run, hat.index - 1)) + @subtotals[child + 1])
}

inline fn Terms.total(self, brood: Brood, at: Size) -> F64 {
  proved require @can_read(brood, at + 1)
  claim identical(result, @total_at(brood, at))
  claim never panics

  correction = F64(@corrections.packed.get(brood.run, @ranks[brood.parents + at]))
  if brood.is_listed { correction + @subtotals[brood.children + at] } else { correction }
}

inline fn Terms.totals(self, brood: Brood, at: Int) -> Row {
  require -lanes <= at <= @ranks.size - brood.children - lanes
  proved require @can_read(brood, at + lanes)
  claim every k in 0..lanes { identical(result[k], @total_at(brood, at + k)) }
  claim never panics

  var ranks = [u32(0); lanes]
  for k in 0..lanes { ranks[k] = @ranks[brood.parents + at + k] }

  var totals = @corrections.packed.get_row(brood.run, ranks)
  if brood.is_listed {
    for k in 0..lanes { totals[k] += @subtotals[brood.children + at + k] }
  }

  totals
}

inline fn sum_of(row: Row) -> F64 {
  var half = [0.0; 4]
  for k in 0..4 { half[k] = row[k] + row[k + 4] }
  (half[0] + half[2]) + (half[1] + half[3])
}
