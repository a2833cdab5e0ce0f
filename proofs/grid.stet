// The terms and lemmas that show a grid's points and positions to be in one-to-one correspondence.

part of grid

// How many marks a level has, however deep it is.
pub spec fn marks(level: Int) -> Int {
  claim result >= 1

  if level <= 0 { 1 } else if level == 1 { 2 } else { 1 << (level - 1) }
}

// How many points a layer has on this many axes.
pub spec fn count(axes: Int, layer: Int) -> Int {
  claim result >= 0
  decreases (max(axes, 0), 0, 0)

  if layer < 0 { return 0 }
  if axes <= 0 { Int(layer == 0) } else { below(axes - 1, layer, layer + 1) }
}

// How many points of a layer have less than this level on an axis, and raise no later one.
pub spec fn below(axis: Int, layer: Int, level: Int) -> Int {
  claim result >= 0
  decreases (max(axis, 0), 1, max(level, 0))

  if level <= 0 { return 0 }
  below(axis, layer, level - 1) + marks(level - 1) * count(axis, layer - level + 1)
}

// The position of a layer's first point.
pub spec fn layer_start(axes: Int, layer: Int) -> Int {
  claim result >= 0

  if layer <= 0 { 0 } else { layer_start(axes, layer - 1) + count(axes, layer - 1) }
}

// Among a layer's points on the axes up to and including this one, how many come before the first
// that has this mark.
pub spec fn shift(axis: Int, layer: Int, level: Int, index: Int) -> Int {
  below(axis, layer, level) + index * count(axis, layer - level)
}

// A point's position within its layer, among the points on as many axes as it has marks.
pub spec fn rank_of(point: [Mark]) -> Int {
  axis = point.size - 1
  if axis < 0 { return 0 }
  rank_of(point[..axis]) + shift(axis, layer_of(point), point[axis].level, point[axis].index)
}

pub spec fn position_for(point: [Mark]) -> Int {
  layer_start(point.size, layer_of(point)) + rank_of(point)
}

// Whether these are the layers' sizes on this many axes.
spec fn are_sizes(sizes: [Int], axes: Int) -> Bool {
  every layer, size in sizes { size == count(axes, layer) and size <= max_points }
}

spec fn are_counts(counts: [List<Int>], depth: Int) -> Bool {
  every axes, sizes in counts { sizes.size == depth + 1 and are_sizes(sizes, axes) }
}

// What the marks from `axis` on add to a rank, if the marks before them make up `layer`.
spec fn rank_from(later: [Mark], axis: Int, layer: Int) -> Int {
  if later.size == 0 { return 0 }
  next = layer + later[0].level
  shift(axis, next, later[0].level, later[0].index) + rank_from(later[1..], axis + 1, next)
}

proof fn ranks_agree(point: [Mark], axis: Int) {
  require 0 <= axis <= point.size
  claim rank_of(point)
    == rank_of(point[..axis]) + rank_from(point[axis..], axis, layer_of(point[..axis]))
  decreases point.size - axis

  if axis < point.size { ranks_agree(point, axis + 1) }
}

proof fn sizes_add_up(sizes: [Int], axes: Int, layer: Int) {
  require are_sizes(sizes, axes), 0 <= layer <= sizes.size
  claim sizes[..layer].sum() == layer_start(axes, layer)
  decreases layer

  if layer > 0 { sizes_add_up(sizes, axes, layer - 1) }
}

pub proof fn layers_are_apart(axes: Int, layer: Int, later: Int) {
  require 0 <= layer < later
  claim layer_start(axes, layer) + count(axes, layer) <= layer_start(axes, later)
  decreases later

  if layer + 1 < later { layers_are_apart(axes, layer, later - 1) }
}

pub proof fn below_grows(axis: Int, layer: Int, level: Int, later: Int) {
  require 0 <= level <= later
  claim below(axis, layer, level) <= below(axis, layer, later)
  decreases later

  if level < later { below_grows(axis, layer, level, later - 1) }
}

pub proof fn count_grows(axes: Int, more: Int, layer: Int) {
  require 0 <= axes <= more
  claim count(axes, layer) <= count(more, layer)
  decreases more

  if axes < more and layer >= 0 {
    count_grows(axes, more - 1, layer)
    below_grows(more - 1, layer, 1, layer + 1)
  }
}

// The middle is alone in its layer, and every axis adds its two ends to the next.
pub proof fn first_layers(axes: Int) {
  require axes >= 0
  claim count(axes, 0) == 1 and count(axes, 1) == 2 * axes
  decreases axes

  if axes > 0 { first_layers(axes - 1) }
}

// The first axis has no others to share a layer with.
pub proof fn first_axis(layer: Int, level: Int) {
  require 0 <= level <= layer
  claim below(0, layer, level) == 0
  decreases level

  if level > 0 { first_axis(layer, level - 1) }
}

// One axis alone has a point at every tick.
proof fn deep_grids_are_large(axes: Int, depth: Int) {
  require axes >= 1, depth >= 1
  claim grid_size(axes, depth) > 1 << min(depth, max_depth + 1)
  decreases depth

  if depth == 1 { first_layers(axes) } else { deep_grids_are_large(axes, depth - 1) }
}

// No layer on some of a grid's axes is larger than the grid.
pub proof fn layer_is_in_grid(axes: Int, depth: Int, fewer: Int, layer: Int) {
  require 0 <= fewer <= axes, 0 <= layer <= depth
  claim layer_start(axes, layer) + count(fewer, layer) <= grid_size(axes, depth)

  count_grows(fewer, axes, layer)
}

// The points that share a mark on the last axis all come before those of any later level.
pub proof fn mark_is_in_level(axis: Int, layer: Int, level: Int, index: Int, later: Int) {
  require 0 <= level < later, 0 <= index < marks(level)
  claim below(axis, layer, level) <= shift(axis, layer, level, index)
  claim shift(axis, layer, level, index) + count(axis, layer - level) <= below(axis, layer, later)
}

pub proof fn rank_is_in_layer(point: [Mark]) {
  require are_marks(point)
  claim 0 <= layer_of(point) and 0 <= rank_of(point) < count(point.size, layer_of(point))

  if point.size > 0 {
    axis = point.size - 1
    rank_is_in_layer(point[..axis])
    mark_is_in_level(
      axis,
      layer_of(point),
      point[axis].level,
      point[axis].index,
      layer_of(point) + 1,
    )
  }
}

proof fn ranks_differ(a: [Mark], b: [Mark]) {
  require a.size == b.size, are_marks(a), are_marks(b)
  require layer_of(a) == layer_of(b), rank_of(a) == rank_of(b)
  claim a == b

  if a.size > 0 {
    axis = a.size - 1
    layer = layer_of(a)
    prove layer == layer_of(a[..axis]) + a[axis].level
    prove layer == layer_of(b[..axis]) + b[axis].level
    rank_is_in_layer(a[..axis])
    rank_is_in_layer(b[..axis])
    mark_is_in_level(
      axis,
      layer,
      a[axis].level,
      a[axis].index,
      max(a[axis].level + 1, b[axis].level),
    )
    mark_is_in_level(
      axis,
      layer,
      b[axis].level,
      b[axis].index,
      max(b[axis].level + 1, a[axis].level),
    )
    prove a[axis].level == b[axis].level
    prove a[axis].index == b[axis].index
    ranks_differ(a[..axis], b[..axis])
  }
}

pub proof fn positions_differ(a: [Mark], b: [Mark]) {
  require a.size == b.size, are_marks(a), are_marks(b), position_for(a) == position_for(b)
  claim a == b

  rank_is_in_layer(a)
  if layer_of(a) != layer_of(b) {
    layers_are_apart(a.size, min(layer_of(a), layer_of(b)), max(layer_of(a), layer_of(b)))
  }

  ranks_differ(a, b)
}

pub proof fn layer_has_points(axes: Int, layer: Int) {
  require axes >= 0, layer >= 0, axes > 0 or layer == 0
  claim count(axes, layer) >= 1
}

pub proof fn layer_starts_grow(axes: Int, layer: Int, later: Int) {
  require 0 <= layer <= later
  claim layer_start(axes, layer) <= layer_start(axes, later)
}

// The layers below the top, on all but the last axis, are at most half of a grid.
pub proof fn last_axis_doubles(axes: Int, layer: Int) {
  require axes >= 1, layer >= 0
  claim 2 * layer_start(axes - 1, layer) <= layer_start(axes, layer + 1)
  decreases layer

  if layer > 0 {
    last_axis_doubles(axes, layer - 1)
    below_grows(axes - 1, layer, 2, layer + 1)
  }
}

proof fn second_layer(axes: Int) {
  require axes >= 0
  claim count(axes, 2) == 2 * axes * axes
  decreases axes

  if axes > 0 {
    second_layer(axes - 1)
    first_layers(axes - 1)
  }
}

pub proof fn axes_are_few(axes: Int, depth: Int) {
  require is_within_limit(axes, depth)
  claim axes < if depth == 1 { 1 << 31 } else { 1 << 16 }

  first_layers(axes)
  if depth > 1 {
    second_layer(axes)
    layer_is_in_grid(axes, depth, axes, 2)
  }
}

// Every rank fits in 32 bits.
pub proof fn layer_is_small(axes: Int, depth: Int, fewer: Int, layer: Int) {
  require is_within_limit(axes, depth), 0 <= fewer <= axes, 0 <= layer <= depth
  claim count(fewer, layer) < max_points

  first_layers(axes)
  layer_is_in_grid(axes, depth, fewer, layer)
}
