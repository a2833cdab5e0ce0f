import ./random_grids { random_grid }
import ./tests/helpers { Axes, Depth }

// Finds a point's correction through the block of each axis that it raises.
fn Corrections.at(self, point: [Mark]) -> Int {
  var found = @middle(), layer = 0, rank = 0
  for axis, mark in point {
    if mark.level == 0 { continue }
    block = @block(u32(axis), layer, mark.level)
    layer += mark.level
    rank += mark.index * block.stride
    found = @packed.get(block.run, u32(rank))
    rank += block.skipped
  }

  found
}

test "a point's blocks lead to the correction that was pushed for its position" {
  grid = Grid.new(each(1..=5), each(1..=5))
  var corrections = Corrections.new(grid)
  for position in 0..grid.size { corrections.push(position) }
  for position in 0..grid.size {
    expect grid.point_at(position) is some(point) and corrections.at(point) == position
  }
}

test "a large correction only widens its own block" {
  grid = Grid.new(4, 4)
  var corrections = Corrections.new(grid)
  for position in 0..grid.size {
    corrections.push(if position == grid.size - 1 { 255 } else { 0 })
  }

  expect corrections.packed.byte_size() == Packed.new().byte_size() + marks_in(4)
}

fn Corrections.by_position(self, grid: Grid) -> List<Int> {
  List.filled_by(grid.size, position => {
    @at(grid.point_at(position) else panic("every position has a point"))
  })
}

test "strips give their corrections back, on the same grid or a deeper one" (
  axes: Axes,
  depth: Depth,
  seed: Int,
  is_deeper: Bool,
) {
  known = random_grid(axes, depth, seed, largest: 1 << seed.floor_mod(54))
  grid = Grid.new(axes, depth + Int(is_deeper))
  var rebuilt = Corrections.of(grid, known.corrections.strips(known.grid), known.grid.size)
    else panic("the strips were refused")

  var expected = known.by_position.map(correction => Int(correction))
  for position in known.grid.size..grid.size {
    rebuilt.push(position)
    expected.push(position)
  }

  expect rebuilt.by_position(grid) == expected
}

test "strips that are too few, too many or of the wrong size are refused" {
  known = random_grid(2, 3, 1)
  (grid, strips) = (known.grid, known.corrections.strips(known.grid))
  at = each(0..strips.size)
  var resized = copy strips
  resized[at] = Strip { size: strips[at].size + each(-1, 1), width: 0, lowest: 0, bytes: [] }
  expect Corrections.of(grid, resized, grid.size) is none
  expect Corrections.of(grid, strips[..at], grid.size) is none
  expect Corrections.of(grid, strips + [strips[at]], grid.size) is none
}
