// The terms and lemmas that show a grid's points and positions to be in one-to-one correspondence.

part of grid

spec fn are_sizes(sizes: [Int]) -> Bool {
  every size in sizes { 0 <= size <= max_points }
}

// How many points of a layer have less than this level on a new axis, given the layers' sizes
// without that axis.
spec fn below(sizes: [Int], layer: Int, level: Int) -> Int {
  if not (1 <= level <= max_depth + 1) { return 0 }
  below(sizes, layer, level - 1) + marks_in(level - 1) * size_at(sizes, layer - level + 1)
}

spec fn size_at(sizes: [Int], layer: Int) -> Int { sizes.get(layer) else 0 }

// Whether `next` has the layers' sizes with one more axis.
spec fn follows(sizes: [Int], next: [Int]) -> Bool {
  next.size == sizes.size
    and every layer in 0..sizes.size { next[layer] == below(sizes, layer, layer + 1) }
}

spec fn are_counts(counts: [List<Int>], depth: Int) -> Bool {
  counts.size > 0
    and (every sizes in counts { sizes.size == depth + 1 and are_sizes(sizes) })
    and (every layer, size in counts[0] {
      size == if layer == 0 { 1 } else { 0 }
    })
    and every axis in 1..counts.size { follows(counts[axis - 1], counts[axis]) }
}

spec fn shift(sizes: [Int], layer: Int, mark: Mark) -> Int {
  below(sizes, layer, mark.level) + mark.index * size_at(sizes, layer - mark.level)
}

// A point's position within its layer, among the points on as many axes as it has marks.
spec fn rank(counts: [List<Int>], point: [Mark]) -> Int {
  axis = point.size - 1
  if not (0 <= axis < counts.size) { return 0 }
  rank(counts, point[..axis]) + shift(counts[axis], layer_of(point), point[axis])
}

// What the marks from `axis` on add to a rank, if the marks before them make up `layer`.
spec fn rank_from(counts: [List<Int>], marks: [Mark], axis: Int, layer: Int) -> Int {
  if marks.size == 0 or not (0 <= axis < counts.size) { return 0 }
  next = layer + marks[0].level
  shift(counts[axis], next, marks[0]) + rank_from(counts, marks[1..], axis + 1, next)
}

spec fn Grid.position(self, point: [Mark]) -> Int {
  if not (0 <= layer_of(point) <= @depth) { return -1 }
  @counts[@axes][..layer_of(point)].sum() + rank(@counts, point)
}

proof fn ranks_agree(counts: [List<Int>], point: [Mark], axis: Int) {
  require 0 <= axis <= point.size <= counts.size
  claim rank(counts, point)
    == rank(counts, point[..axis]) + rank_from(counts, point[axis..], axis, layer_of(point[..axis]))
  decreases point.size - axis

  if axis < point.size { ranks_agree(counts, point, axis + 1) }
}

proof fn layers_add_up(point: [Mark], axis: Int) {
  require 0 <= axis <= point.size
  claim if are_marks(point) { 0 <= layer_of(point[..axis]) <= layer_of(point) }
}

proof fn layers_are_apart(sizes: [Int], layer: Int, later: Int) {
  require are_sizes(sizes), 0 <= layer < later <= sizes.size
  claim 0 <= sizes[..layer].sum() and sizes[..layer].sum() + sizes[layer] <= sizes[..later].sum()
}

proof fn below_grows(sizes: [Int], layer: Int, level: Int, later: Int) {
  require are_sizes(sizes), 0 <= level <= later <= max_depth + 1
  claim 0 <= below(sizes, layer, level) <= below(sizes, layer, later)
  decreases later

  if level < later {
    below_grows(sizes, layer, level, later - 1)
  } else if level > 0 {
    below_grows(sizes, layer, level - 1, later - 1)
  }
}

// The points that share a mark on the last axis all come before those of any later level.
proof fn mark_is_in_level(sizes: [Int], layer: Int, mark: Mark, later: Int) {
  require are_sizes(sizes), 0 <= mark.level < later <= max_depth + 1
  require 0 <= mark.index < marks_in(mark.level)
  claim 0 <= below(sizes, layer, mark.level) <= shift(sizes, layer, mark)
  claim shift(sizes, layer, mark) + size_at(sizes, layer - mark.level) <= below(sizes, layer, later)
}

proof fn rank_is_in_layer(counts: [List<Int>], depth: Level, point: [Mark]) {
  require are_counts(counts, depth), point.size < counts.size
  require are_marks(point), layer_of(point) <= depth
  claim 0 <= layer_of(point) and 0 <= rank(counts, point) < counts[point.size][layer_of(point)]

  if point.size > 0 {
    axis = point.size - 1
    rank_is_in_layer(counts, depth, point[..axis])
    mark_is_in_level(counts[axis], layer_of(point), point[axis], layer_of(point) + 1)
  }
}

proof fn ranks_differ(counts: [List<Int>], depth: Level, a: [Mark], b: [Mark]) {
  require are_counts(counts, depth), a.size == b.size < counts.size
  require are_marks(a), are_marks(b), layer_of(a) == layer_of(b) <= depth
  require rank(counts, a) == rank(counts, b)
  claim a == b

  if a.size > 0 {
    axis = a.size - 1
    layer = layer_of(a)
    prove layer == layer_of(a[..axis]) + a[axis].level
    prove layer == layer_of(b[..axis]) + b[axis].level
    rank_is_in_layer(counts, depth, a[..axis])
    rank_is_in_layer(counts, depth, b[..axis])
    mark_is_in_level(counts[axis], layer, a[axis], max(a[axis].level + 1, b[axis].level))
    mark_is_in_level(counts[axis], layer, b[axis], max(b[axis].level + 1, a[axis].level))
    prove a[axis].level == b[axis].level
    prove a[axis].index == b[axis].index
    ranks_differ(counts, depth, a[..axis], b[..axis])
  }
}

proof fn positions_differ(grid: Grid, a: [Mark], b: [Mark]) {
  require grid.has(a), grid.has(b), grid.position(a) == grid.position(b)
  claim a == b

  rank_is_in_layer(grid.counts, grid.depth, a)
  rank_is_in_layer(grid.counts, grid.depth, b)
  if layer_of(a) != layer_of(b) {
    layers_are_apart(
      grid.counts[grid.axes],
      min(layer_of(a), layer_of(b)),
      max(layer_of(a), layer_of(b)),
    )
  }

  ranks_differ(grid.counts, grid.depth, a, b)
}
