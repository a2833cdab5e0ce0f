// The terms and lemmas that show a question's batches to add up its plain sum.

part of terms

pub spec fn question_of(corrections: Corrections, plan: Plan, hats: [Hat]) -> Question {
  Question { shape: plan.shape, hats, by_position: corrections.pushed }
}

pub spec fn Terms.question(self) -> Question { question_of(@corrections, @plan, @hats) }

// Whether the corrections are complete, and they, the plan and the hats are all for one grid.
pub spec fn are_matched(corrections: Corrections, plan: Plan, hats: [Hat]) -> Bool {
  corrections.axes == plan.shape.axes()
    and corrections.depth == plan.depth
    and corrections.has_layers(plan.depth + 1)
    and hats.size == plan.shape.axes() * plan.depth
    and every axis in 0..plan.shape.axes() { has_hats(plan.shape, hats, axis) }
}

pub spec fn has_hats(shape: Shape, hats: [Hat], axis: Int) -> Bool {
  every level in 1..shape.depth + 1 {
    hats.get(axis * shape.depth + level - 1) is some(hat)
      and hat.fits(level, shape.is_twinned(BatchName { axis, group: 0, level }))
  }
}

// Whether a block and a hat are a batch's own, so that it reads its children's corrections.
spec fn Question.is_source(self, name: BatchName, packed: Packed, block: Block, hat: Hat) -> Bool {
  layer = name.group / 2 + name.level
  first = hat.index * block.stride
  identical(hat, @hat(name))
    and hat.fits(name.level, @shape.is_twinned(name))
    and block.stride == count(name.axis, name.group / 2)
    and block.stride > 0
    and block.skipped + first == @shift(name)
    and block.skipped + first + block.stride <= count(name.axis + 1, layer)
    and count(name.axis + 1, layer) < 1 << 32
    and packed.has_room(block.run, first + block.stride)
    and every rank in 0..block.stride {
      packed.number(block.run, first + rank)
        == correction_at(@by_position, @shape.axes(), layer, rank + @shift(name))
    }
}

proof fn batch_has_source(corrections: Corrections, plan: Plan, hats: [Hat], name: BatchName) {
  require are_matched(corrections, plan, hats), plan.shape.has(name)

  spec number = number_of(plan.depth, name.axis, name.group / 2, name.level)
  spec at = name.axis * plan.depth + name.level - 1
  claim 0 <= number < corrections.blocks.size and 0 <= at < hats.size
  claim question_of(corrections, plan, hats)
    .is_source(name, corrections.packed, corrections.blocks[number], hats[at])

  (axes, layer) = (plan.shape.axes(), name.group / 2 + name.level)
  batch_fits(plan.shape, name)
  block_has_its_points(corrections, name.axis, name.group / 2, name.level)
  layer_starts_grow(axes, layer + 1, plan.depth + 1)
  layer_is_small(axes, plan.depth, name.axis + 1, layer)
  prove has_hats(plan.shape, hats, name.axis)
  (block, hat) = (corrections.blocks[number], hats[at])
  mark_is_in_level(name.axis, layer, name.level, hat.index, layer + 1)
  room_shrinks(
    corrections.packed,
    block.run,
    hat.index * block.stride + block.stride,
    marks(name.level) * block.stride,
  )
}

proof fn root_has_source(corrections: Corrections, plan: Plan, hats: [Hat], axis: Int, level: Int) {
  require are_matched(corrections, plan, hats),
    0 <= axis < plan.shape.axes(),
    1 <= level <= plan.depth

  spec name = BatchName { axis, group: 0, level }
  spec number = number_of(plan.depth, axis, 0, level)
  spec at = axis * plan.depth + level - 1
  claim plan.shape.has(name) and plan.shape.size(axis, 0) == 1 and count(axis, 0) == 1
  claim 0 <= number < corrections.blocks.size and 0 <= at < hats.size
  claim question_of(corrections, plan, hats)
    .is_source(name, corrections.packed, corrections.blocks[number], hats[at])
  claim plan.shape.root_child(axis, level) + plan.shape.child_count(name) <= plan.listed

  root_is_alone(plan.shape, axis)
  first_layers(axis)
  batch_fits(plan.shape, name)
  batch_has_source(corrections, plan, hats, name)
}

// Listing the terms.

spec fn rank_at(ranks: [u32], slot: Int) -> Int { Int(ranks.get(slot) else 0) }

spec fn Question.parent_rank(self, ranks: [u32], name: BatchName, at: Int) -> Int {
  if name.group == 0 { 0 } else { rank_at(ranks, @shape.start(name.group) + at) }
}

// Whether a batch's parents have ranks that its block has room for, and each child has its own.
spec fn Question.is_raised(self, ranks: [u32], name: BatchName) -> Bool {
  every at in 0..@shape.size(name.axis, name.group) {
    @parent_rank(ranks, name, at) < count(name.axis, name.group / 2)
      and (not @shape.is_listed(name)
        or rank_at(ranks, @shape.children(name) + at)
          == @parent_rank(ranks, name, at) + @shift(name))
  }
}

// Whether the row before a group is empty.
spec fn Question.has_gap(self, ranks: [u32], group: Int) -> Bool {
  @shape.room(group) == 0
    or every slot in @shape.start(group) - lanes..@shape.start(group) { rank_at(ranks, slot) == 0 }
}

// Whether a group, and what has spilled over its end, has only ranks that these axes have.
spec fn Question.is_bounded(self, ranks: [u32], group: Int, axes: Int) -> Bool {
  @shape.room(group) == 0
    or every slot in @shape.start(group)..@shape.start(group) + @shape.room(group) + lanes {
      rank_at(ranks, slot) == 0 or rank_at(ranks, slot) < count(axes, group / 2)
    }
}

spec fn Question.has_ranks(self, ranks: [u32]) -> Bool {
  ranks.size == @shape.start(2 * @shape.depth)
    and (every group in 2..2 * @shape.depth { @has_gap(ranks, group) })
    and every name: BatchName {
      if @shape.has(name) { @is_raised(ranks, name) }
    }
}

// The root's children come after an axis's batches.
spec fn Question.turn_of(self, name: BatchName) -> Int {
  if name.group >= 2 {
    @shape.index_of(name)
  } else {
    @shape.batches_from(name.axis, 2) + name.level - 1
  }
}

spec fn Question.is_before(self, name: BatchName, axis: Int, turn: Int) -> Bool {
  @shape.has(name) and (name.axis < axis or (name.axis == axis and @turn_of(name) < turn))
}

// A group only gets children on an axis once its own batches for that axis are done.
spec fn Question.axes_in(self, group: Int, axis: Int, turn: Int) -> Int {
  if turn > 0 and @shape.batches_from(axis, group) <= turn { axis + 1 } else { axis }
}

spec fn Question.is_listed_to(self, ranks: [u32], axis: Int, turn: Int) -> Bool {
  ranks.size == @shape.start(2 * @shape.depth)
    and (every group in 2..2 * @shape.depth {
      @has_gap(ranks, group) and @is_bounded(ranks, group, @axes_in(group, axis, turn))
    })
    and every name: BatchName {
      if @is_before(name, axis, turn) { @is_raised(ranks, name) }
    }
}

// Whether a batch has written its children, and changed nothing beyond the row after them.
spec fn Question.is_written(self, before: [u32], after: [u32], name: BatchName) -> Bool {
  if not @shape.is_listed(name) { return after == before }
  first = @shape.children(name)
  end = first + @shape.child_count(name) + lanes
  after.size == before.size
    and (every slot in 0..after.size {
      after[slot] == before[slot]
        or (first <= slot < end and after[slot] < count(name.axis + 1, name.group / 2 + name.level))
    })
    and every at in 0..@shape.size(name.axis, name.group) {
      rank_at(after, first + at) == @parent_rank(before, name, at) + @shift(name)
    }
}

proof fn turns_are_in_order(question: Question, a: BatchName, b: BatchName) {
  require question.shape.has(a), question.shape.has(b), a.axis == b.axis
  require question.turn_of(a) <= question.turn_of(b)
  claim a.group >= b.group and a.group != 1 and b.group != 1
  claim if question.turn_of(a) == question.turn_of(b) { a == b }

  root_is_alone(question.shape, a.axis)
  if b.group >= 2 {
    batches_are_in_order(question.shape, a.axis, max(min(a.group + 1, b.group), 2), b.group)
  }
}

proof fn parents_are_bounded(question: Question, ranks: [u32], name: BatchName) {
  require is_within_limit(question.shape.axes(), question.shape.depth),
    question.shape.has(name),
    name.group >= 2
  require question.is_bounded(ranks, name.group, name.axis)

  spec first = question.shape.start(name.group)
  claim every slot in first..first + question.shape.size(name.axis, name.group) + lanes {
    rank_at(ranks, slot) < count(name.axis, name.group / 2)
  }

  batch_fits(question.shape, name)
}

// The slots that a batch may write are clear of every other group, and of the gaps.
proof fn write_is_apart(question: Question, name: BatchName, group: Int) {
  spec shape = question.shape

  require is_within_limit(shape.axes(), shape.depth), shape.has(name), shape.is_listed(name)
  require 2 <= group < 2 * shape.depth, shape.room(group) > 0

  spec end = shape.children(name) + shape.child_count(name) + lanes
  claim if group == shape.child_group(name) {
    shape.start(group) <= shape.children(name)
  } else {
    end <= shape.start(group) - lanes
      or shape.start(group) + shape.room(group) + lanes <= shape.children(name)
  }

  batch_fits(shape, name)
}

proof fn group_stays_bounded(
  question: Question,
  before: [u32],
  after: [u32],
  name: BatchName,
  group: Int,
) {
  spec shape = question.shape
  spec turn = question.turn_of(name)

  require is_within_limit(shape.axes(), shape.depth), shape.has(name), 2 <= group < 2 * shape.depth
  require question.is_written(before, after, name), question.has_gap(before, group)
  require question.is_bounded(before, group, question.axes_in(group, name.axis, turn))

  claim question.has_gap(after, group)
  claim question.is_bounded(after, group, question.axes_in(group, name.axis, turn + 1))

  count_grows(name.axis, name.axis + 1, group / 2)
  if shape.is_listed(name) and shape.room(group) > 0 {
    write_is_apart(question, name, group)
    if group == shape.child_group(name) {
      batches_are_in_order(shape, name.axis, max(name.group + 1, 2), group)
    }
  }
}

proof fn batch_stays_raised(
  question: Question,
  before: [u32],
  after: [u32],
  name: BatchName,
  earlier: BatchName,
) {
  spec shape = question.shape

  require is_within_limit(shape.axes(), shape.depth), shape.has(name)
  require question.is_before(earlier, name.axis, question.turn_of(name))
  require question.is_written(before, after, name), question.is_raised(before, earlier)

  claim question.is_raised(after, earlier)

  if shape.is_listed(name) {
    child = shape.child_group(name)
    batch_fits(shape, earlier)
    root_is_alone(shape, earlier.axis)
    size_grows(shape, earlier.axis, name.axis, child)
    if earlier.group >= 2 { write_is_apart(question, name, earlier.group) }

    if shape.is_listed(earlier) {
      write_is_apart(question, name, shape.child_group(earlier))
      if shape.child_group(earlier) == child {
        if earlier.axis < name.axis {
          fill_fits(shape, earlier.axis, name.axis, child, earlier.group)
        } else {
          turns_are_in_order(question, earlier, name)
          fill_grows(shape, name.axis, child, name.group + 1, earlier.group)
        }
      }
    }
  }
}

proof fn batch_is_raised(question: Question, before: [u32], after: [u32], name: BatchName) {
  spec shape = question.shape

  require is_within_limit(shape.axes(), shape.depth), shape.has(name)
  require question.is_written(before, after, name),
    name.group < 2 or question.is_bounded(before, name.group, name.axis)

  claim question.is_raised(after, name)

  batch_fits(shape, name)
  root_is_alone(shape, name.axis)
}

proof fn one_more_is_listed(question: Question, before: [u32], after: [u32], name: BatchName) {
  spec turn = question.turn_of(name)

  require is_within_limit(question.shape.axes(), question.shape.depth), question.shape.has(name)
  require question.is_listed_to(before, name.axis, turn), question.is_written(before, after, name)

  claim question.is_listed_to(after, name.axis, turn + 1)

  prove every group in 2..2 * question.shape.depth {
    question.has_gap(after, group)
      and question.is_bounded(after, group, question.axes_in(group, name.axis, turn + 1))
  } by {
    group_stays_bounded(question, before, after, name, group)
  }

  batch_is_raised(question, before, after, name)
  prove every other: BatchName {
    if question.is_before(other, name.axis, turn + 1) { question.is_raised(after, other) }
  } by {
    if question.is_before(other, name.axis, turn) {
      batch_stays_raised(question, before, after, name, other)
    } else {
      turns_are_in_order(question, other, name)
    }
  }
}

// All that's left of an axis is the root's child in the top layer, which isn't listed.
proof fn axis_is_listed(question: Question, ranks: [u32], axis: Int) {
  spec shape = question.shape
  spec turn = shape.batches_from(axis, 2) + shape.depth - 1

  require is_within_limit(shape.axes(), shape.depth),
    0 <= axis,
    question.is_listed_to(ranks, axis, turn)

  claim question.is_listed_to(ranks, axis + 1, 0)

  prove every name: BatchName {
    if question.is_before(name, axis + 1, 0) { question.is_raised(ranks, name) }
  } by {
    if name.group >= 2 { batches_are_in_order(shape, name.axis, 2, name.group) }
    if not question.is_before(name, axis, turn) { batch_is_raised(question, ranks, ranks, name) }
  }
}

// Nor are any of the last axis's children.
proof fn all_are_listed(question: Question, ranks: [u32]) {
  require is_within_limit(question.shape.axes(), question.shape.depth)
  require question.is_listed_to(ranks, question.shape.axes() - 1, 0)
  claim question.has_ranks(ranks)

  prove every name: BatchName {
    if question.shape.has(name) { question.is_raised(ranks, name) }
  } by {
    if name.axis == question.shape.axes() - 1 { batch_is_raised(question, ranks, ranks, name) }
  }
}

proof fn none_are_listed(question: Question, ranks: [u32]) {
  require ranks.size == question.shape.start(2 * question.shape.depth),
    every rank in ranks { rank == 0 }
  claim question.is_listed_to(ranks, 0, 0)
}

// Whether the first `done` of a row of children have their ranks, and the rest of the list is as it
// was.
spec fn are_shifted(
  before: [u32],
  after: [u32],
  parents: Int,
  to: Int,
  done: Int,
  by_rank: Int,
) -> Bool {
  after.size == before.size and every slot in 0..after.size {
    after[slot]
      == if to <= slot < to + done {
        rank_at(before, parents + slot - to) + by_rank
      } else {
        Int(before[slot])
      }
  }
}

// Adding them up.

spec fn sum_at(subtotals: [F64], slot: Int) -> F64 { subtotals.get(slot) else 0.0 }

pub spec fn Terms.is_fresh(self) -> Bool {
  every subtotal in @subtotals { identical(subtotal, 0.0) }
}

// Whether the brood's parents, and the row before them, are safe to read corrections by.
spec fn Terms.can_read(self, brood: Brood, size: Int) -> Bool {
  brood.children + size <= @ranks.size
    and every slot in brood.parents - lanes..brood.parents + size {
      @corrections.packed.has_room(brood.run, rank_at(@ranks, slot))
    }
}

spec fn Terms.total_at(self, brood: Brood, at: Int) -> F64 {
  correction = F64(@corrections.packed.number(brood.run, rank_at(@ranks, brood.parents + at)))
  if brood.is_listed { correction + sum_at(@subtotals, brood.children + at) } else { correction }
}

spec fn Terms.is_like(self, other: Terms) -> Bool {
  identical(@corrections, other.corrections)
    and identical(@plan, other.plan)
    and identical(@hats, other.hats)
    and @ranks == other.ranks
}

// Whether the parents from `first` on have got their children's shares. Spare lanes may have
// changed the row before them.
spec fn Terms.has_shares(
  self,
  before: Terms,
  brood: Brood,
  first: Int,
  size: Int,
  height: F64,
) -> Bool {
  @is_like(before) and every slot in 0..@subtotals.size {
    if brood.parents + max(first, 0) <= slot < brood.parents + size {
      identical(
        @subtotals[slot],
        sum_at(before.subtotals, slot) + height * before.total_at(brood, slot - brood.parents),
      )
    } else {
      brood.parents + first <= slot < brood.parents
        or identical(@subtotals[slot], sum_at(before.subtotals, slot))
    }
  }
}

// How many of an axis's levels a term has the shares of, with this many of the batches to go.
spec fn Question.levels_done(self, axis: Int, group: Int, at: Int, left: Int) -> Int {
  if at >= @shape.size(axis, group) { return 0 }
  min(max(@shape.batches_from(axis, group) - left, 0), @shape.levels(axis, group))
}

spec fn Question.has_group_sums(
  self,
  ranks: [u32],
  subtotals: [F64],
  axis: Int,
  group: Int,
  left: Int,
) -> Bool {
  every at in 0..@shape.size(min(axis + 1, @shape.axes() - 1), group) {
    identical(
      sum_at(subtotals, @shape.start(group) + at),
      @shares(
        axis,
        group,
        rank_at(ranks, @shape.start(group) + at),
        @levels_done(axis, group, at, left),
      ),
    )
  }
}

spec fn Terms.has_sums(self, axis: Int, left: Int) -> Bool {
  identical(sum_at(@subtotals, 0), 0.0) and every group in 2..2 * @plan.depth {
    @question().has_group_sums(@ranks, @subtotals, axis, group, left)
  }
}

// Whether every term on the axes before this one has the shares of its children on all the rest.
spec fn Terms.has_subtotals(self, axis: Int) -> Bool {
  identical(sum_at(@subtotals, 0), 0.0) and every group in 2..2 * @plan.depth {
    @question().has_group_subtotals(@ranks, @subtotals, axis, group)
  }
}

spec fn Question.has_group_subtotals(
  self,
  ranks: [u32],
  subtotals: [F64],
  axis: Int,
  group: Int,
) -> Bool {
  every at in 0..@shape.size(min(axis, @shape.axes() - 1), group) {
    identical(
      sum_at(subtotals, @shape.start(group) + at),
      @subtotal(axis, group, rank_at(ranks, @shape.start(group) + at)),
    )
  }
}

proof fn axis_starts(terms: Terms, axis: Int) {
  require 0 <= axis < terms.plan.shape.axes(), terms.has_subtotals(axis + 1)

  spec left = terms.plan.shape.batches_from(axis, 2)
  claim terms.has_sums(axis, left)
}

proof fn axis_ends(terms: Terms, axis: Int) {
  require 0 <= axis < terms.plan.shape.axes(), terms.has_sums(axis, 0)
  claim terms.has_subtotals(axis)

  prove every group in 2..2 * terms.plan.depth {
    terms.question().has_group_subtotals(terms.ranks, terms.subtotals, axis, group)
  }
}

// A batch's children are done before it is, since they only have children on later axes.
proof fn child_is_done(terms: Terms, name: BatchName, left: Int, at: Int) {
  spec shape = terms.plan.shape
  spec question = terms.question()

  require shape.has(name),
    terms.has_sums(name.axis, left),
    0 <= at < shape.size(name.axis, name.group)

  spec parent = question.parent_rank(terms.ranks, name, at)
  claim parent < count(name.axis, name.group / 2)
  claim identical(
    question.subtotal(name.axis + 1, shape.child_group(name), parent + question.shift(name)),
    if shape.is_listed(name) { sum_at(terms.subtotals, shape.children(name) + at) } else { 0.0 },
  )

  batch_fits(shape, name)
  if shape.is_listed(name) {
    child = shape.child_group(name)
    prove question.has_group_sums(terms.ranks, terms.subtotals, name.axis, child, left)
  }
}

// Whether a brood is this batch's, from its hat or from the twin.
spec fn Terms.is_brood(self, brood: Brood, name: BatchName, of_twin: Bool) -> Bool {
  shape: Shape = @plan.shape
  size = shape.size(name.axis, name.group)
  brood.parents == shape.start(name.group)
    and brood.is_listed == shape.is_listed(name)
    and (not brood.is_listed
      or brood.children == shape.children(name) + if of_twin { size } else { 0 })
    and (not brood.is_listed or brood.parents + size <= brood.children)
    and @can_read(brood, size)
    and (of_twin or every rank in 0..count(name.axis, name.group / 2) {
      @corrections.packed.number(brood.run, rank) == correction_at(
        @corrections.pushed,
        shape.axes(),
        name.group / 2 + name.level,
        rank + @question().shift(name),
      )
    })
}

proof fn run_can_be_read(terms: Terms, name: BatchName, run: Run) {
  spec shape = terms.plan.shape

  require shape.has(name),
    name.group >= 2,
    terms.corrections.packed.has_room(run, count(name.axis, name.group / 2))

  spec first = shape.start(name.group)
  claim every slot in first - lanes..first + shape.size(name.axis, name.group) {
    terms.corrections.packed.has_room(run, rank_at(terms.ranks, slot))
  }

  batch_fits(shape, name)
  prove terms.question().is_raised(terms.ranks, name)
    and terms.question().has_gap(terms.ranks, name.group)
  prove every slot in first - lanes..first + shape.size(name.axis, name.group) {
    terms.corrections.packed.has_room(run, rank_at(terms.ranks, slot))
  }
}

proof fn share_is_added(before: Terms, after: Terms, brood: Brood, name: BatchName, at: Int) {
  spec shape = before.plan.shape
  spec question = before.question()
  spec size = shape.size(name.axis, name.group)

  require shape.has(name), name.group >= 2, before.is_brood(brood, name, false), 0 <= at < size
  require before.has_sums(name.axis, shape.index_of(name) + 1)
  require after.has_shares(before, brood, -lanes, size, question.hat(name).height)

  spec slot = shape.start(name.group) + at
  claim identical(
    sum_at(after.subtotals, slot),
    question.shares(name.axis, name.group, rank_at(before.ranks, slot), name.level),
  )

  (rank, left) = (rank_at(before.ranks, slot), shape.index_of(name) + 1)
  child_is_done(before, name, left, at)
  prove question.has_group_sums(before.ranks, before.subtotals, name.axis, name.group, left)
  prove identical(before.total_at(brood, at), question.child_total(name, rank))
}

proof fn group_is_added(before: Terms, after: Terms, brood: Brood, name: BatchName, group: Int) {
  spec shape = before.plan.shape
  spec question = before.question()
  spec size = shape.size(name.axis, name.group)
  spec left = shape.index_of(name)

  require shape.has(name),
    name.group >= 2,
    before.is_brood(brood, name, false),
    2 <= group < 2 * shape.depth
  require before.has_sums(name.axis, left + 1)
  require after.has_shares(before, brood, -lanes, size, question.hat(name).height)

  claim question.has_group_sums(before.ranks, after.subtotals, name.axis, group, left)

  next_axis = min(name.axis + 1, shape.axes() - 1)
  batch_fits(shape, name)
  size_grows(shape, next_axis, shape.axes() - 1, group)
  prove question.has_group_sums(before.ranks, before.subtotals, name.axis, group, left + 1)
  if group != name.group {
    groups_are_apart(shape, min(group, name.group), max(group, name.group))
    batches_are_in_order(shape, name.axis, min(group, name.group) + 1, max(group, name.group))
  }

  prove every at in 0..shape.size(next_axis, group) {
    identical(
      sum_at(after.subtotals, shape.start(group) + at),
      question.shares(
        name.axis,
        group,
        rank_at(before.ranks, shape.start(group) + at),
        question.levels_done(name.axis, group, at, left),
      ),
    )
  } by {
    if group == name.group and at < size { share_is_added(before, after, brood, name, at) }
  }
}

proof fn one_more_is_added(before: Terms, after: Terms, brood: Brood, name: BatchName) {
  spec shape = before.plan.shape

  require shape.has(name), name.group >= 2, before.is_brood(brood, name, false)
  require before.has_sums(name.axis, shape.index_of(name) + 1)
  require after.has_shares(
    before,
    brood,
    -lanes,
    shape.size(name.axis, name.group),
    before.question().hat(name).height,
  )

  claim after.has_sums(name.axis, shape.index_of(name))

  prove every group in 2..2 * shape.depth {
    before.question()
      .has_group_sums(before.ranks, after.subtotals, name.axis, group, shape.index_of(name))
  } by {
    group_is_added(before, after, brood, name, group)
  }
}
