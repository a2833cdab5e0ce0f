// Finds a point's correction through the block of each axis that it raises.
fn Corrections.at(self, point: [Mark]) -> Int {
  var found = @middle(), layer = 0, rank = 0
  for axis, mark in point {
    if mark.level == 0 { continue }
    block = @block(u32(axis), layer, mark.level)
    layer += mark.level
    rank += mark.index * block.stride
    found = @packed.get(block.run, u32(rank))
    rank += block.skipped
  }

  found
}

test "a point's blocks lead to the correction that was pushed for its position" {
  grid = Grid.new(each(1..=5), each(1..=5))
  var corrections = Corrections.new(grid)
  for position in 0..grid.size { corrections.push(position) }
  for position in 0..grid.size {
    expect grid.point_at(position) is some(point) and corrections.at(point) == position
  }
}

test "a large correction only widens its own block" {
  grid = Grid.new(4, 4)
  var corrections = Corrections.new(grid)
  for position in 0..grid.size {
    corrections.push(if position == grid.size - 1 { 255 } else { 0 })
  }

  expect corrections.packed.byte_size() == Packed.new().byte_size() + marks_in(4)
}
