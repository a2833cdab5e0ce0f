// The points of a sparse grid, and the arithmetic that gives each one its place in an array.
//
// On one axis, level 0 is the middle, level 1 is the two ends, and each further level halves the
// gaps that are left. A point has a mark on every axis, and its layer is the sum of their levels.
// A grid has every point whose layer is at most its depth, so a point that's fine on one axis has
// to be coarse on the others.
//
// Positions go layer by layer. Within a layer they go by the last axis's level, then by its index,
// and then in the same way by the axes before it.

part proofs/grid

// A query keeps positions in 32 bits.
pub const max_points = 1 << 32

// One axis alone has 2^depth + 1 points, so no deeper grid is within max_points.
pub const max_depth = 31

pub type Level = Int where 0 <= it <= max_depth

// A place on one axis. The index counts that level's marks from the low end.
pub data Mark { level: Int, index: Int }

pub type GridError = no_axes | too_shallow | too_many_points

GridError is Shown {
  fn text(self) -> Text {
    match self {
      :no_axes => "a grid needs at least one assumption"
      :too_shallow => "the depth has to be at least 1, to reach the ends of the ranges"
      :too_many_points => "the grid would have more than {max_points.with_commas()} points"
    }
  }
}

pub type Grid {
  pub readonly axes: Size,
  pub readonly depth: Level,
  pub readonly size: Size,

  // counts[k][layer] is how many points that layer has on the first k axes alone.
  counts: List<List<Int>>,
}
  claim @counts.size == @axes + 1 and are_counts(@counts, @depth)
  claim is_within_limit(@axes, @depth) and @axes < max_points / 2
  claim @size == grid_size(@axes, @depth)

pub spec fn is_within_limit(axes: Int, depth: Int) -> Bool {
  axes >= 1 and 1 <= depth <= max_depth and grid_size(axes, depth) <= max_points
}

// How many points a grid has, even if that's too many.
pub spec fn grid_size(axes: Int, depth: Int) -> Int { layer_start(axes, depth + 1) }

// Whether a point is one of the grid's. This says nothing of how positions are worked out.
pub spec fn Grid.has(self, point: [Mark]) -> Bool {
  point.size == @axes and are_marks(point) and layer_of(point) <= @depth
}

pub spec fn are_marks(point: [Mark]) -> Bool {
  every mark in point { is_mark(mark.level, mark.index) }
}

// A finer mark is at an odd multiple of 2^-level, strictly inside the axis. This has to stay apart
// from `marks_in`, which it judges.
pub spec fn is_mark(level: Int, index: Int) -> Bool {
  match level {
    0 => index == 0
    1 => index == 0 or index == 1
    else => 2 <= level <= max_depth and 0 < 2 * index + 1 < 1 << level
  }
}

pub spec fn layer_of(point: [Mark]) -> Int { point.sum(mark => mark.level) }

// Every point has a position in the array, which converts back to it. So no two points share one.
pub proof fn point_converts_back(grid: Grid, point: [Mark]) {
  require grid.has(point)

  claim grid.position_of(point) is some(position) and grid.point_at(position) == some(point)

  position = grid.position_of(point) else return
  found = grid.point_at(position) else return
  positions_differ(point, found)
}

// Every position in the array has a point, which converts back to it. So none is left unused.
pub proof fn position_converts_back(grid: Grid, position: Int) {
  require 0 <= position < grid.size

  claim grid.point_at(position) is some(point) and grid.position_of(point) == position
}

// How many marks a level adds to an axis: 1, 2, 2, 4, 8 and so on.
pub fn marks_in(level: Level) -> Int {
  claim every index: Int { is_mark(level, index) == (0 <= index < result) }
  claim result == marks(level)

  if level < 2 { level + 1 } else { 1 << (level - 1) }
}

pub fn Grid.new(axes: Int, depth: Int) -> Grid fails GridError {
  claim succeeds == (axes >= 1 and depth >= 1 and grid_size(axes, depth) <= max_points)
  claim if succeeds { result.axes == axes and result.depth == depth }
  claim never panics

  if axes < 1 { fail :no_axes }
  if depth < 1 { fail :too_shallow }

  // Every axis adds its two ends, so this refuses a hopeless number before making a table for it.
  proof first_layers(axes)
  proof deep_grids_are_large(axes, depth)
  if axes >= max_points / 2 or depth > max_depth { fail :too_many_points }

  var counts = [List.filled_by(depth + 1, layer => Int(layer == 0))].list()
  for axis in 0..axes {
    invariant counts.size == axis + 1 and are_counts(counts, depth)

    prove every layer in 0..depth + 1 { count(axis + 1, layer) <= grid_size(axes, depth) } by {
      layer_is_in_grid(axes, depth, axis + 1, layer)
    }

    counts.push(with_another_axis(counts[axis], proof_only(axis)))
  }

  proof sizes_add_up(counts[axes], axes, depth + 1)
  prove every layer in 0..depth + 2 { 0 <= counts[axes][..layer].sum() <= layer * max_points }
  size = counts[axes].sum()
  if size > max_points { fail :too_many_points }
  Grid { axes, depth, size, counts }
}

// Given the size of each layer on some axes, returns their sizes with one more axis.
fn with_another_axis(sizes: [Int], axes: ProofOnly<Size>) -> List<Int> fails GridError {
  proved require sizes.size <= max_depth + 1 and are_sizes(sizes, axes)
  claim succeeds == every layer in 0..sizes.size { count(axes + 1, layer) <= max_points }
  claim if succeeds { result.size == sizes.size and are_sizes(result, axes + 1) }

  var next = List<Int>()
  for layer in 0..sizes.size {
    invariant next.size == layer and are_sizes(next, axes + 1)

    var size: i128 = 0
    for level in 0..layer + 1 {
      invariant size == below(axes, layer, level) and 0 <= size <= level << 62

      size += i128(marks_in(level)) * sizes[layer - level]
    }

    if size > max_points { fail :too_many_points }
    next.push(Int(size))
  }

  next
}

internal fn Grid.layer_size(self, layer: Level) -> Int {
  require layer <= @depth
  claim result == count(@axes, layer)

  @counts[@axes][layer]
}

// Returns a point's position, or none if it isn't one of this grid's points.
pub fn Grid.position_of(self, point: [Mark]) -> Int? {
  claim (result is not none) == @has(point)
  claim if result is some(found) { 0 <= found < @size and found == position_for(point) }
  claim never panics

  if point.size != @axes { return none }

  var layer = 0, position = 0
  for axis, mark in point {
    invariant are_marks(point[..axis]) and layer == layer_of(point[..axis]) and 0 <= layer <= @depth
    invariant position == rank_of(point[..axis])
    invariant 0 <= position < @counts[axis][layer]

    if not (0 <= mark.level <= @depth - layer) { return none }
    if not (0 <= mark.index < marks_in(mark.level)) { return none }
    layer += mark.level
    proof rank_is_in_layer(point[..axis + 1])
    position += @skipped_by(axis, layer, mark)
  }

  proof sizes_add_up(@counts[@axes], @axes, layer)
  proof layer_is_in_grid(@axes, @depth, @axes, layer)
  position + @counts[@axes][..layer].sum()
}

// Among a layer's points on the axes up to and including this one, how many come before the first
// that has this mark.
internal fn Grid.skipped_by(self, axis: Int, layer: Int, mark: Mark) -> Int {
  require 0 <= axis < @axes, 0 <= mark.level <= layer <= @depth
  require 0 <= mark.index < marks_in(mark.level)
  claim result == shift(axis, layer, mark.level, mark.index)
  claim never panics

  sizes = @counts[axis]
  proof mark_is_in_level(axis, layer, mark.level, mark.index, layer + 1)
  prove below(axis, layer, layer + 1) == @counts[axis + 1][layer] <= max_points
  var skipped = mark.index * sizes[layer - mark.level]
  for level in 0..mark.level {
    invariant skipped == mark.index * sizes[layer - mark.level] + below(axis, layer, level)

    proof below_grows(axis, layer, level + 1, mark.level)
    skipped += marks_in(level) * sizes[layer - level]
  }

  skipped
}

// How far apart a level's marks are in position, if the axes before this one make up `layer`.
internal fn Grid.stride(self, axis: Int, layer: Int) -> Int {
  require 0 <= axis <= @axes, 0 <= layer <= @depth
  claim result == count(axis, layer)
  claim never panics

  @counts[axis][layer]
}

// Returns the point at a position, or none if the position isn't in 0..size.
pub fn Grid.point_at(self, position: Int) -> List<Mark>? {
  claim (result is not none) == (0 <= position < @size)
  claim if result is some(found) { @has(found) and position_for(found) == position }
  claim never panics
  claim terminates

  if not (0 <= position < @size) { return none }

  var layer = 0, rest = position
  while rest >= @layer_size(layer) {
    invariant 0 <= layer <= @depth and rest >= 0 and position == layer_start(@axes, layer) + rest

    rest -= @layer_size(layer)
    layer += 1
  }

  var point = List.filled(@axes, Mark { level: 0, index: 0 })
  spec (whole_layer, whole_rank) = (layer, rest)
  for axis in reverse 0..@axes {
    invariant point.size == @axes and are_marks(point[axis..])
    invariant 0 <= layer <= @depth and 0 <= rest < @counts[axis][layer]
    invariant whole_layer == layer + layer_of(point[axis..])
    invariant whole_rank == rest + rank_from(point[axis..], axis, layer)

    sizes = @counts[axis]
    spec rest_before = rest
    prove below(axis, layer, layer + 1) == @counts[axis + 1][layer] <= max_points
    var level = 0
    while rest >= marks_in(level) * sizes[layer - level] {
      invariant 0 <= level <= layer
        and rest >= 0
        and rest_before == rest + below(axis, layer, level)

      rest -= marks_in(level) * sizes[layer - level]
      level += 1
    }

    layer -= level
    point[axis] = Mark { level, index: rest / sizes[layer] }
    rest %= sizes[layer]
  }

  proof ranks_agree(point, 0)
  point
}
