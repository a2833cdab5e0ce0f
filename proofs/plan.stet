// The terms and lemmas that say where a plan puts each batch of terms.

part of plan

// All that a plan depends on. An axis's edge hats come in pairs if it has two sides.
pub spec data Shape { depth: Level, reaches: List<Reach> }
pub spec data Reach { top: Int, has_twins: Bool }

// Gives each term of a group a child, by a hat of this axis and level. The root is group 0.
pub spec data BatchName { axis: Int, group: Int, level: Int }

pub spec fn Shape.is_for(self, spots: [Spot]) -> Bool {
  @reaches.size == spots.size
    and every axis, spot in spots { @reaches[axis] == reach_of(spot, @depth) }
}

pub spec fn shape_for(spots: [Spot], depth: Level) -> Shape {
  claim result.depth == depth and result.is_for(spots)

  Shape { depth, reaches: spots.map(spot => reach_of(spot, depth)) }
}

pub spec fn reach_of(spot: Spot, depth: Int) -> Reach {
  Reach { top: spot.top, has_twins: spot.top < depth and spot.has_two_sides() }
}

pub spec fn Shape.axes(self) -> Int { @reaches.size }
pub spec fn Shape.top(self, axis: Int) -> Int { max(@reaches.get(axis)?.top else 0, 0) }
pub spec fn Shape.has_twins(self, axis: Int) -> Bool { @reaches.get(axis)?.has_twins else false }

// How many terms a group has on the axes before this one.
pub spec fn Shape.size(self, axis: Int, group: Int) -> Int {
  claim result >= 0
  decreases (max(axis, 0), 0, 0)

  if group < 0 { return 0 }
  if axis <= 0 { Int(group == 0) } else { @fill(axis - 1, group, 0) }
}

// How many children this axis gives one group from another.
pub spec fn Shape.gift(self, axis: Int, from_group: Int, group: Int) -> Int {
  claim result >= 0
  decreases (max(axis, 0), 1, 0)

  (level, parents) = (group / 2 - from_group / 2, @size(axis, from_group))
  if level < 1 { return 0 }
  if level <= @top(axis) {
    return if from_group % 2 == group % 2 { parents } else { 0 }
  }

  if from_group % 2 == 1 or group % 2 == 0 { return 0 }
  if @has_twins(axis) { 2 * parents } else { parents }
}

// A group's size once this axis has given it the children of the groups from `first` on.
pub spec fn Shape.fill(self, axis: Int, group: Int, first: Int) -> Int {
  claim result >= @size(axis, group)
  decreases (max(axis, 0), 2, max(group - first, 0))

  if first >= group { return @size(axis, group) }
  @fill(axis, group, first + 1) + @gift(axis, first, group)
}

pub spec fn Shape.room(self, group: Int) -> Int { @size(@axes() - 1, group) }

pub spec fn Shape.start(self, group: Int) -> Int {
  claim result >= first_listed

  if group <= 2 { return first_listed }
  @start(group - 1) + if @room(group - 1) > 0 { @room(group - 1) + 2 * lanes } else { 0 }
}

// How many of an axis's levels can raise a group's terms.
pub spec fn Shape.levels(self, axis: Int, group: Int) -> Int {
  left = max(@depth - group / 2, 0)
  if group % 2 == 0 { left } else { min(left, @top(axis)) }
}

pub spec fn Shape.child_group(self, name: BatchName) -> Int {
  name.group + 2 * name.level + Int(name.level > @top(name.axis))
}

pub spec fn Shape.has(self, name: BatchName) -> Bool {
  0 <= name.axis < @axes()
    and 0 <= name.group < 2 * @depth
    and 1 <= name.level <= @levels(name.axis, name.group)
    and @size(name.axis, name.group) > 0
}

pub spec fn Shape.is_listed(self, name: BatchName) -> Bool {
  name.axis < @axes() - 1 and @child_group(name) < 2 * @depth
}

pub spec fn Shape.is_twinned(self, name: BatchName) -> Bool {
  @has_twins(name.axis) and name.level > @top(name.axis)
}

pub spec fn Shape.children(self, name: BatchName) -> Int {
  @start(@child_group(name)) + @fill(name.axis, @child_group(name), name.group + 1)
}

pub spec fn Shape.child_count(self, name: BatchName) -> Int {
  @size(name.axis, name.group) * if @is_twinned(name) { 2 } else { 1 }
}

// How many batches an axis has for the groups from this one on.
pub spec fn Shape.batches_from(self, axis: Int, group: Int) -> Int {
  claim result >= 0
  decreases max(2 * @depth - group, 0)

  if group >= 2 * @depth { return 0 }
  @batches_from(axis, group + 1) + if @size(axis, group) > 0 { @levels(axis, group) } else { 0 }
}

// Where a batch is among its axis's.
pub spec fn Shape.index_of(self, name: BatchName) -> Int {
  @batches_from(name.axis, name.group) - name.level
}

pub spec fn Shape.is_batch(self, batch: Batch, axis: Int, index: Int) -> Bool {
  name: BatchName = batch.name
  @has(name)
    and name.axis == axis
    and name.group >= 2
    and @index_of(name) == index
    and batch.hat == axis * @depth + name.level - 1
    and batch.block == number_of(@depth, axis, name.group / 2, name.level)
    and batch.parents == @start(name.group)
    and batch.count == @size(axis, name.group)
    and batch.is_listed == @is_listed(name)
    and batch.children == if @is_listed(name) { @children(name) } else { @start(name.group) }
}

pub spec fn Shape.root_child(self, axis: Int, level: Int) -> Int {
  name = BatchName { axis, group: 0, level }
  if @is_listed(name) { @children(name) } else { 0 }
}

// Whether the batches from `first` to `end` are this axis's, as far as they go.
spec fn Shape.has_batches(self, batches: [Batch], axis: Int, first: Int, end: Int) -> Bool {
  0 <= first <= end <= batches.size
    and every at in first..end { @is_batch(batches[at], axis, at - first) }
}

spec fn Shape.has_axes(self, batches: [Batch], bounds: [Size], axes: Int) -> Bool {
  0 <= axes < bounds.size and every axis in 0..axes {
    @has_batches(batches, axis, bounds[axis], bounds[axis + 1])
      and bounds[axis + 1] == bounds[axis] + @batches_from(axis, 2)
  }
}

// Whether the root's first `done` children are in place, and the rest are still 0.
spec fn Shape.has_roots(self, children: [u32], done: Int) -> Bool {
  @depth >= 1 and every at, child in children {
    child == if at < done { @root_child(at / @depth, at % @depth + 1) } else { 0 }
  }
}

// Where a group's terms end, once this axis has given it the children of the groups from `first`
// on.
spec fn Shape.end(self, axis: Int, group: Int, first: Int) -> Int {
  @start(group) + if axis < @axes() - 1 { @fill(axis, group, first) } else { @room(group) }
}

// The terms of a group and of the earlier ones of its kind.
spec fn Shape.running(self, axis: Int, group: Int) -> Int {
  claim result >= 0

  if group < 0 { 0 } else { @size(axis, group) + @running(axis, group - 2) }
}

pub proof fn root_is_alone(shape: Shape, axis: Int) {
  claim shape.size(axis, 0) == 1 and shape.size(axis, 1) == 0
  decreases max(axis, 0)

  if axis > 0 { root_is_alone(shape, axis - 1) }
}

pub proof fn fill_grows(shape: Shape, axis: Int, group: Int, first: Int, later: Int) {
  require first <= later
  claim shape.fill(axis, group, later) <= shape.fill(axis, group, first)
  decreases later - first

  if first < later { fill_grows(shape, axis, group, first + 1, later) }
}

pub proof fn size_grows(shape: Shape, axis: Int, later: Int, group: Int) {
  require 0 <= axis <= later
  claim shape.size(axis, group) <= shape.size(later, group)
  decreases later

  if axis < later { size_grows(shape, axis, later - 1, group) }
}

pub proof fn fill_fits(shape: Shape, axis: Int, later: Int, group: Int, first: Int) {
  require 0 <= axis < later, 0 <= first, 0 <= group
  claim shape.fill(axis, group, first) <= shape.size(later, group)
}

pub proof fn groups_are_apart(shape: Shape, group: Int, later: Int) {
  require 2 <= group < later
  claim shape.start(group) <= shape.start(later)
  claim if shape.room(group) > 0 {
    shape.start(group) + shape.room(group) + 2 * lanes <= shape.start(later)
  }

  decreases later

  if group + 1 < later { groups_are_apart(shape, group, later - 1) }
}

// No two terms stand for the same point.
pub proof fn terms_are_points(shape: Shape, axis: Int, layer: Int) {
  require 0 <= axis, 0 <= layer
  claim shape.size(axis, 2 * layer) + shape.size(axis, 2 * layer + 1) <= count(axis, layer)
  decreases (axis, 0, 0)

  if axis > 0 { children_are_points(shape, axis - 1, layer, layer) }
}

proof fn children_are_points(shape: Shape, axis: Int, layer: Int, level: Int) {
  require 0 <= axis, 0 <= level <= layer

  spec first = 2 * (layer - level)
  claim shape.fill(axis, 2 * layer, first) + shape.fill(axis, 2 * layer + 1, first)
    <= below(axis, layer, level + 1)

  decreases (axis, 1, level)

  terms_are_points(shape, axis, layer - level)
  if level > 0 { children_are_points(shape, axis, layer, level - 1) }
}

proof fn running_is_small(shape: Shape, axis: Int, layer: Int) {
  require 0 <= axis < shape.axes(), -1 <= layer
  claim shape.running(axis, 2 * layer) + shape.running(axis, 2 * layer + 1)
    <= layer_start(shape.axes() - 1, layer + 1)
  decreases layer + 1

  if layer >= 0 {
    running_is_small(shape, axis, layer - 1)
    terms_are_points(shape, axis, layer)
    count_grows(axis, shape.axes() - 1, layer)
  }
}

proof fn sizes_are_small(shape: Shape, axis: Int, group: Int) {
  require is_within_limit(shape.axes(), shape.depth),
    0 <= axis < shape.axes(),
    0 <= group < 2 * shape.depth
  claim shape.size(axis, group) <= shape.running(axis, group) <= 1 << 31

  running_is_small(shape, axis, group / 2)
  last_axis_doubles(shape.axes(), shape.depth)
}

proof fn start_follows_layers(shape: Shape, layer: Int) {
  require shape.axes() >= 1, layer >= 1
  claim shape.start(2 * layer) <= layer_start(shape.axes() - 1, layer) + 4 * lanes * layer
  decreases layer

  if layer > 1 {
    start_follows_layers(shape, layer - 1)
    terms_are_points(shape, shape.axes() - 1, layer - 1)
  }
}

// The whole list of terms has 32-bit indexes, with plenty to spare.
pub proof fn group_is_listed(shape: Shape, group: Int) {
  require is_within_limit(shape.axes(), shape.depth), 2 <= group < 2 * shape.depth
  claim shape.start(group) <= shape.start(group + 1) <= shape.start(2 * shape.depth) < 3 << 30
  claim if shape.room(group) > 0 {
    shape.start(group) + shape.room(group) + 2 * lanes <= shape.start(2 * shape.depth)
  }

  start_follows_layers(shape, shape.depth)
  last_axis_doubles(shape.axes(), shape.depth)
}

// A batch's parents and children are within their groups, which are apart.
pub proof fn batch_fits(shape: Shape, name: BatchName) {
  require is_within_limit(shape.axes(), shape.depth), shape.has(name)

  spec child = shape.child_group(name)
  spec listed = shape.start(2 * shape.depth)
  claim child / 2 == name.group / 2 + name.level and child / 2 <= shape.depth
  claim 0
    < shape.size(name.axis, name.group)
    <= min(shape.room(name.group), count(name.axis, name.group / 2))
  claim if name.group >= 2 {
    shape.start(name.group) + shape.room(name.group) + 2 * lanes <= listed and listed < 3 << 30
  }

  claim shape.fill(name.axis, child, name.group)
    == shape.fill(name.axis, child, name.group + 1) + shape.child_count(name)
  claim if shape.is_listed(name) {
    shape.fill(name.axis, child, name.group)
        <= shape.size(name.axis + 1, child)
        <= shape.room(child)
      and shape.start(child) + shape.room(child) + 2 * lanes <= listed
      and listed < 3 << 30
      and (name.group < 2
        or shape.start(name.group) + shape.room(name.group) + 2 * lanes <= shape.start(child))
  }

  size_grows(shape, name.axis, shape.axes() - 1, name.group)
  terms_are_points(shape, name.axis, name.group / 2)
  if name.group >= 2 { group_is_listed(shape, name.group) }
  if shape.is_listed(name) {
    fill_fits(shape, name.axis, name.axis + 1, child, name.group)
    size_grows(shape, name.axis + 1, shape.axes() - 1, child)
    group_is_listed(shape, child)
  }
}

pub proof fn batches_are_in_order(shape: Shape, axis: Int, group: Int, later: Int) {
  require group <= later
  claim shape.batches_from(axis, later) <= shape.batches_from(axis, group)
  decreases later - group

  if group < later { batches_are_in_order(shape, axis, group + 1, later) }
}

// What `group_sizes` does for an axis gives each group all of its children.
proof fn fill_by_running(shape: Shape, axis: Int, group: Int, level: Int) {
  require 0 <= level <= group / 2, 0 <= group

  spec near = min(level, shape.top(axis))
  spec edges =
    shape.running(axis, group - 2 * near - 3) - shape.running(axis, group - 2 * level - 3)
  claim shape.fill(axis, group, 2 * (group / 2 - level))
    == shape.running(axis, group)
      - shape.running(axis, group - 2 * near - 2)
      + if group % 2 == 0 { 0 } else if shape.has_twins(axis) { 2 * edges } else { edges }

  decreases level

  if level > 0 { fill_by_running(shape, axis, group, level - 1) }
}

pub proof fn numbers_are_small(axes: Int, depth: Int, axis: Int, base: Int) {
  require is_within_limit(axes, depth), 0 <= axis < axes, 0 <= base < depth
  claim 0 <= axis * depth and axis * depth + depth <= axes * depth and axes * depth <= 1 << 31
  claim axes * depth * depth <= 1 << 31 and 0 <= number_of(depth, axis, base, 0) < 1 << 31

  axes_are_few(axes, depth)
}

proof fn running_grows(shape: Shape, axis: Int, group: Int, layers: Int) {
  require layers >= 0
  claim shape.running(axis, group - 2 * layers) <= shape.running(axis, group)
  decreases layers

  if layers > 0 { running_grows(shape, axis, group, layers - 1) }
}

spec fn Shape.has_ends(self, ends: ByGroup, axis: Int, first: Int) -> Bool {
  every group in 2..2 * @depth { ends[group] == @end(axis, group, first) }
}

// Whether the earlier batches are followed by this many of an axis's.
spec fn Shape.has_added(self, earlier: [Batch], batches: [Batch], axis: Int, added: Int) -> Bool {
  batches.size == earlier.size + added
    and @has_batches(batches, axis, earlier.size, batches.size)
    and every at in 0..earlier.size { identical(batches[at], earlier[at]) }
}

pub spec fn Shape.is_one_of(self, batch: Batch) -> Bool {
  @is_batch(batch, batch.name.axis, @index_of(batch.name))
}

// Every batch in the list is one of some axis's.
pub proof fn batch_has_axis(plan: Plan, at: Int, axes: Int) {
  require 0 <= axes <= plan.shape.axes(), 0 <= at < plan.bounds[axes]
  claim at < plan.batches.size and plan.shape.is_one_of(plan.batches[at])
  decreases axes

  if at < plan.bounds[axes - 1] { batch_has_axis(plan, at, axes - 1) }
}
