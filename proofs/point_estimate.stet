// The terms and lemmas that tie a point's raised axes to its marks, and to its estimate.

part of point_estimate

// How many axes come before the first `held` raised ones, and what they have of the layer.
pub spec fn axes_left(raised: [Raised], held: Int, axes: Int) -> Int {
  if 1 <= held <= raised.size { Int(raised[held - 1].axis) } else { axes }
}

pub spec fn layer_left(raised: [Raised], held: Int, layer: Int) -> Int {
  if 1 <= held <= raised.size { raised[held - 1].rest } else { layer }
}

// Whether some of a layer's points have these as their last raised axes.
pub spec fn is_path(raised: [Raised], axes: Int, layer: Int) -> Bool {
  every at, held in raised {
    held.axis < axes_left(raised, at, axes)
      and held.rest + held.level == layer_left(raised, at, layer)
      and (held.axis > 0 or held.rest == 0)
      and held.axis < axes
      and held.rest + held.level + at <= layer
  }
}

// Whether a point has the raised axes' marks, and is at the middle of every other axis.
pub spec fn has_marks(point: [Mark], raised: [Raised]) -> Bool { has_marks_from(point, raised, 0) }

spec fn has_marks_from(point: [Mark], raised: [Raised], first: Int) -> Bool {
  (every at, held in raised {
    held.axis < point.size
      and point[held.axis] == held.mark()
      and are_middles(point, held.axis + 1, axes_left(raised, at, point.size))
  })
    and first <= axes_left(raised, raised.size, point.size)
    and are_middles(point, first, axes_left(raised, raised.size, point.size))
}

pub spec fn are_middles(point: [Mark], first: Int, end: Int) -> Bool {
  0 <= first and end <= point.size and every axis in first..end { point[axis] == middle }
}

// What the raised axes add to a point's rank.
pub spec fn offset(raised: [Raised]) -> Int {
  if raised.size == 0 { return 0 }
  offset(raised[..raised.size - 1]) + raised[raised.size - 1].shift()
}

pub spec fn Raised.shift(self) -> Int { shift(@axis, @rest + @level, @level, @index) }

proof fn middles_add_nothing(point: [Mark], first: Int, end: Int) {
  require first <= end, are_middles(point, first, end)
  claim rank_of(point[..end]) == rank_of(point[..first])
  claim layer_of(point[..end]) == layer_of(point[..first])
  decreases end - first

  if first < end { middles_add_nothing(point, first, end - 1) }
}

// The marks before the first `held` raised axes make up the rest of the layer, and of the rank.
proof fn marks_before(point: [Mark], raised: [Raised], layer: Int, held: Int) {
  require describes(raised, point, layer), 0 <= held <= raised.size

  spec left = axes_left(raised, held, point.size)
  claim are_marks(point[..left]) and layer_of(point[..left]) == layer_left(raised, held, layer)
  claim offset(raised) == offset(raised[..held]) + rank_of(point[..left])

  decreases raised.size - held

  if held == raised.size {
    middles_add_nothing(point, 0, left)
  } else {
    axis = Int(raised[held].axis)
    marks_before(point, raised, layer, held + 1)
    middles_add_nothing(point, axis + 1, left)
  }
}

// The raised axes give the point's own position.
pub proof fn raised_axes_give_position(point: [Mark], raised: [Raised], layer: Int) {
  require describes(raised, point, layer)
  claim are_marks(point) and layer_of(point) == layer and rank_of(point) == offset(raised)

  marks_before(point, raised, layer, 0)
}

// What's left of the rank is one that the axes before have.
pub proof fn rank_left_is_in_layer(point: [Mark], raised: [Raised], layer: Int, at: Int) {
  require describes(raised, point, layer), 0 <= at < raised.size
  claim 0 <= offset(raised) - offset(raised[..at + 1]) < count(raised[at].axis, raised[at].rest)

  marks_before(point, raised, layer, at + 1)
  rank_is_in_layer(point[..raised[at].axis])
}

// There's only one way to list a point's raised axes.
pub proof fn raised_axes_agree(point: [Mark], a: [Raised], b: [Raised], layer: Int, done: Int) {
  require describes(a, point, layer), describes(b, point, layer)
  require 0 <= done <= min(a.size, b.size), a[..done] == b[..done]
  claim a == b
  decreases a.size - done

  if done < a.size and done < b.size { raised_axes_agree(point, a, b, layer, done + 1) }
}

// A term's correction, plus the shares of its children on the later axes.
pub spec fn total_of(
  by_position: [Number],
  axes: Int,
  later: [Raised],
  layer: Int,
  rank: Int,
) -> F64 {
  decreases (later.size, max_depth + 2)

  correction = F64(correction_at(by_position, axes, layer, rank))
  if later.size == 0 {
    correction
  } else {
    correction + all_shares(by_position, axes, later, layer, rank)
  }
}

pub spec fn all_shares(
  by_position: [Number],
  axes: Int,
  later: [Raised],
  layer: Int,
  rank: Int,
) -> F64 {
  decreases (later.size, max_depth + 1)

  if later.size == 0 { return 0.0 }
  shares(by_position, axes, later, later[later.size - 1].level, layer, rank)
}

// The same, but with only the first few levels of the earliest of those axes.
pub spec fn shares(
  by_position: [Number],
  axes: Int,
  later: [Raised],
  levels: Level,
  layer: Int,
  rank: Int,
) -> F64 {
  decreases (later.size, levels)

  if later.size == 0 { return 0.0 }
  (outer, held) = (later[..later.size - 1], later[later.size - 1])
  if not (1 <= levels <= held.level) { return all_shares(by_position, axes, outer, layer, rank) }
  (index, height) = held.hat(levels)
  child = rank + shift(held.axis, layer + levels, levels, index)
  shares(by_position, axes, later, levels - 1, layer, rank)
    + height * total_of(by_position, axes, outer, layer + levels, child)
}

// A term's child is one of its block's points, and has a rank that the later axes can build on.
pub proof fn child_is_in_block(
  axis: Int,
  later_axis: Int,
  layer: Int,
  rank: Int,
  level: Int,
  index: Int,
) {
  require 0 <= axis < later_axis, 0 <= layer, 0 <= rank < count(axis, layer)
  require 1 <= level, 0 <= index < marks(level)
  claim 0 <= index * count(axis, layer) + rank < marks(level) * count(axis, layer)
  claim 0 <= rank + shift(axis, layer + level, level, index) < count(later_axis, layer + level)

  mark_is_in_level(axis, layer + level, level, index, layer + level + 1)
  count_grows(axis + 1, later_axis, layer + level)
}

pub spec fn layer_of_path(raised: [Raised]) -> Int {
  if raised.size == 0 { 0 } else { raised[0].rest + raised[0].level }
}

pub proof fn paths_narrow(raised: [Raised], axes: Int, layer: Int, at: Int, inner: Int) {
  require is_path(raised, axes, layer), 0 <= at <= inner < raised.size
  claim raised[inner].axis <= raised[at].axis and raised[inner].rest <= raised[at].rest
  decreases inner

  if at < inner { paths_narrow(raised, axes, layer, at, inner - 1) }
}

pub spec fn agree_before(a: [Number], b: [Number], end: Int) -> Bool {
  0 <= end <= min(a.size, b.size) and every position in 0..end { a[position] == b[position] }
}

// A point's terms are all in coarser layers, but for its own. So later corrections don't change
// them.
pub proof fn shares_stay(
  a: [Number],
  b: [Number],
  end: Int,
  axes: Int,
  later: [Raised],
  levels: Level,
  layer: Int,
  rank: Int,
) {
  require later.size > 0, is_path(later, axes, layer_of_path(later))
  require agree_before(a, b, end), layer_start(axes, layer_of_path(later)) <= end
  require 0 <= layer <= later[later.size - 1].rest, levels <= later[later.size - 1].level
  require 0 <= rank < count(later[later.size - 1].axis, layer)
  require layer + levels < later[later.size - 1].rest + later[later.size - 1].level
    or layer_start(axes, layer_of_path(later)) + rank + offset(later) < end
  claim identical(
    shares(a, axes, later, levels, layer, rank),
    shares(b, axes, later, levels, layer, rank),
  )
  decreases (later.size, levels)

  (outer, held) = (later[..later.size - 1], later[later.size - 1])
  left = axes_left(later, later.size - 1, axes)
  if levels == 0 {
    if outer.size > 0 {
      count_grows(held.axis, left, layer)
      shares_stay(a, b, end, axes, outer, outer[outer.size - 1].level, layer, rank)
    }
  } else {
    index = held.hat(levels).0
    child = rank + shift(held.axis, layer + levels, levels, index)
    shares_stay(a, b, end, axes, later, levels - 1, layer, rank)
    child_is_in_block(held.axis, left, layer, rank, levels, index)
    if layer + levels < layer_of_path(later) {
      count_grows(left, axes, layer + levels)
      layers_are_apart(axes, layer + levels, layer_of_path(later))
    }

    if outer.size > 0 {
      shares_stay(a, b, end, axes, outer, outer[outer.size - 1].level, layer + levels, child)
    }
  }
}

pub proof fn estimate_stays(a: [Number], b: [Number], point: [Mark], raised: [Raised], layer: Int) {
  require describes(raised, point, layer)
  require agree_before(a, b, layer_start(point.size, layer) + offset(raised) + 1),
    offset(raised) >= 0
  claim identical(total_of(a, point.size, raised, 0, 0), total_of(b, point.size, raised, 0, 0))

  if raised.size > 0 {
    first = raised[raised.size - 1]
    first_layers(first.axis)
    shares_stay(
      a,
      b,
      layer_start(point.size, layer) + offset(raised) + 1,
      point.size,
      raised,
      first.level,
      0,
      0,
    )
  }
}
