// Converts between an assumption's own values and places on the grid.
//
// A grid of some depth cuts a range into 2^depth equal cells, and the lines between them are its
// ticks. A place is measured in cells from the low end, so each tick's place is a whole number.

import ./grid { Level, Mark, is_mark, marks_in }

pub type Scale {
  pub readonly low: F64,
  pub readonly high: F64,
  pub readonly cells: Size,
  cell_width: F64,

  // How far floating-point error can put a value from where it belongs, in the assumption's units.
  value_error: F64,
}

// Returns none unless the range is finite, and wide enough for an F64 to keep its ticks well apart.
// Otherwise two points could share one value, and only one of them could get its own answer.
pub fn Scale.of(low: F64, high: F64, depth: Level) -> Scale? {
  claim if result is some(scale) { identical(scale.low, low) and identical(scale.high, high) }
  claim if result is some(scale) { scale.cells == 1 << depth }

  cells = 1 << depth
  cell_width = (high - low) / F64(cells)
  value_error = 4.0 * F64.epsilon() * max(low.abs(), high.abs())
  is_usable = cell_width.is_finite() and cell_width > max(4.0 * value_error, F64.smallest_normal())
  if is_usable { Scale { low, high, cells, cell_width, value_error } } else { none }
}

// The value error, as a share of the range.
pub fn Scale.value_error_share(self) -> F64 { @value_error / (@high - @low) }

// The tick that a mark is at, on a grid of this depth.
pub inline fn tick_of(mark: Mark, depth: Level) -> Int {
  match mark.level {
    0 => 1 << (depth - 1)
    1 => mark.index << depth
    else => (2 * mark.index + 1) << (depth - mark.level)
  }
}

// The mark that's at a tick.
pub inline fn mark_at(tick: Int, depth: Level) -> Mark {
  require 1 <= depth, 0 <= tick <= 1 << depth
  claim never panics

  // Every tick has a mark, so the levels leave no gap.
  claim is_mark(result.level, result.index) and result.level <= depth
  claim tick_of(result, depth) == tick

  if tick == 0 { return Mark { level: 1, index: 0 } }
  if tick == 1 << depth { return Mark { level: 1, index: 1 } }
  zeros = tick.trailing_zeros()
  if zeros == depth - 1 { return Mark { level: 0, index: 0 } }
  Mark { level: depth - zeros, index: tick >> (zeros + 1) }
}

// Every mark is at a tick within the range, and no two marks share one.
pub proof fn mark_converts_back(mark: Mark, depth: Level) {
  require 1 <= depth, is_mark(mark.level, mark.index), mark.level <= depth

  claim 0 <= tick_of(mark, depth) <= 1 << depth
  claim mark_at(tick_of(mark, depth), depth) == mark

  found = mark_at(tick_of(mark, depth), depth)
  prove found.level == mark.level
}

pub fn Scale.value_at(self, tick: Int) -> F64 {
  // The sum could come out just past the high end.
  if tick == @cells { @high } else { @low + F64(tick) * @cell_width }
}

pub fn values_of(point: [Mark], scales: [Scale], depth: Level) -> List<F64> {
  claim if point.size == scales.size { are_values(result, scales, point, depth) }

  List.filled_by(point.size, axis => scales[axis].value_at(tick_of(point[axis], depth)))
}

// Whether these are the values at a point's marks.
pub spec fn are_values(values: [F64], scales: [Scale], point: [Mark], depth: Level) -> Bool {
  values.size == point.size
    and scales.size == point.size
    and every axis, mark in point { scales[axis].is_at(values[axis], mark, depth) }
}

pub spec fn Scale.is_at(self, value: F64, mark: Mark, depth: Level) -> Bool {
  if not (1 <= depth and is_mark(mark.level, mark.index) and mark.level <= depth) { return true }
  identical(value, @value_at(tick_of(mark, depth)))
}

// Returns a value's place, or none if the value is outside the range or isn't a number.
pub fn Scale.place_of(self, value: F64) -> F64? {
  claim (result is not none) == (@low <= value <= @high)

  if not (@low <= value <= @high) { return none }

  // A value that's within the value error of a tick is on it. That makes a sampled point's place
  // exact, and lets a caller write 0.3 for a tick that came out as 0.30000000000000004.
  place = (value - @low) / @cell_width
  nearest = place.round_half_even()
  tick = nearest.to_int() else off_the_scale()
  if (value - @value_at(tick)).abs() <= @value_error { nearest } else { place }
}

// Returns the tick that a value is on, if any.
pub fn Scale.tick_at(self, value: F64) -> Int? {
  claim if result is not none { @low <= value <= @high }
  claim if result is some(found) { 0 <= found <= @cells }

  place = try @place_of(value)
  tick = try place.to_int(0, @cells)
  if F64(tick) == place { tick } else { none }
}

// Tries every tick, to see that a question about its value finds it again. `Scale.of` leaves room
// for that, but only by an argument about floats. A grid has a point for each tick of each axis,
// so this is quick beside sampling it.
pub fn Scale.finds_every_tick(self) -> Bool {
  claim result == @finds_ticks()

  for tick in 0..@cells + 1 {
    if @tick_at(@value_at(tick)) != tick { return false }
  }

  true
}

pub spec fn Scale.finds_ticks(self) -> Bool {
  every tick in 0..@cells + 1 { @tick_at(@value_at(tick)) == tick }
}

// That floating-point error never leads here is only tested.
pub fn off_the_scale() -> never { panic("a value within its range has a place within it") }

// Whether this scale gives each mark of a shallower one the same value. Halving a cell's width is
// exact, so it always does, but that's only an argument about floats.
pub fn Scale.agrees_with(self, depth: Level, coarse: Scale, coarse_depth: Level) -> Bool {
  require 1 <= coarse_depth <= depth
  claim result == @keeps_marks(depth, coarse, coarse_depth, coarse_depth + 1)

  for level in 0..coarse_depth + 1 {
    for index in 0..marks_in(level) {
      invariant every done in 0..index {
        @keeps_mark(Mark { level, index: done }, depth, coarse, coarse_depth)
      }

      mark = Mark { level, index }
      value = coarse.value_at(tick_of(mark, coarse_depth))
      if @value_at(tick_of(mark, depth)).bits() != value.bits() { return false }
    }
  }

  true
}

pub spec fn Scale.keeps_marks(
  self,
  depth: Level,
  coarse: Scale,
  coarse_depth: Level,
  levels: Int,
) -> Bool {
  every mark: Mark {
    if mark.level < levels { @keeps_mark(mark, depth, coarse, coarse_depth) }
  }
}

pub spec fn Scale.keeps_mark(
  self,
  mark: Mark,
  depth: Level,
  coarse: Scale,
  coarse_depth: Level,
) -> Bool {
  if not (1 <= coarse_depth and is_mark(mark.level, mark.index) and mark.level <= coarse_depth) {
    return true
  }

  @is_at(coarse.value_at(tick_of(mark, coarse_depth)), mark, depth)
}
