// Lists a grid's points straight from its definition, in no particular order.
fn all_points(axes: Int, depth: Int) -> List<List<Mark>> {
  if axes == 0 { return [[]] }

  var points = List<List<Mark>>()
  for level in 0..=depth {
    for index in 0..[1, 2, 2, 4, 8, 16][level] {
      for rest in all_points(axes - 1, depth - level) {
        points.push(rest + [Mark { level, index }])
      }
    }
  }

  points
}

test "every point has a position of its own, which converts back to it" {
  grid = Grid.new(each(1..=5), each(1..=5))
  points = all_points(grid.axes, grid.depth)
  expect grid.size == points.size

  var taken = Set<Int>()
  for point in points {
    position = grid.position_of(point) else panic("a point has no position")
    expect 0 <= position < grid.size and not taken.has(position)
    expect grid.point_at(position) == point
    taken.add(position)
  }
}

// These are the published sizes of Clenshaw-Curtis sparse grids.
test "eight axes have the known numbers of points" {
  sizes = [1, 2, 3, 4, 5, 6, 7].map(depth => Grid.new(8, depth).size)
  expect sizes == [17, 145, 849, 3937, 15_713, 56_737, 190_881]
}

test "positions convert back in the largest grids" (pick: u32) {
  for (axes, depth) in [(1, 31), (2, 27), (8, 16), (100, 4)] {
    grid = Grid.new(axes, depth)
    for position in [pick % grid.size, grid.size - 1 - pick % grid.size] {
      expect grid.point_at(position) is some(point) and grid.position_of(point) == position
    }
  }
}

test "a point that isn't on the grid has no position" {
  marks = each(
    [(0, 0), (4, 0)],
    [(2, 0), (2, 0)],
    [(0, 1), (0, 0)],
    [(3, 4), (0, 0)],
    [(1, -1), (0, 0)],
    [(-1, 0), (1, 0)],
    [(1, 0), (Int.max_value(), 0)],
  )

  expect Grid.new(2, 3).position_of(marks.map(((level, index)) => Mark { level, index })) is none
}

test "a point needs a mark on every axis" {
  expect Grid.new(2, 3).position_of(List.filled(each(0, 1, 3), Mark { level: 0, index: 0 })) is none
}

test "a position outside the array has no point" {
  expect Grid.new(2, 3).point_at(each(-1, 29, Int.min_value(), Int.max_value())) is none
}

test "a grid that's empty or too large is refused" {
  expect Grid.new(each(0, -1), 3) fails :no_axes
  expect Grid.new(3, each(0, -1)) fails :too_shallow
  expect Grid.new(each(1, 8), each(32, Int.max_value())) fails :too_many_points
  expect Grid.new(each(2, 8, 1_000_000, Int.max_value()), 31) fails :too_many_points
}

// One more level, or one more axis, takes each of these over the limit.
test "the largest grids within the limit are accepted" {
  (axes, depth, size) = each((1, 31, 2_147_483_649), (46_340, 2, 4_294_883_881))
  expect Grid.new(axes, depth).size == size
  expect Grid.new(axes + 1, depth) fails :too_many_points
  expect Grid.new(axes, depth + 1) fails :too_many_points
}
