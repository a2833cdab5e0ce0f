import ./grid { marks_in }

fn scale_of(low: F64, high: F64, depth: Level) -> Scale {
  Scale.of(low, high, depth) else panic("the range was refused")
}

test "the levels take the middle, the ends, and then the gaps" {
  var ticks = List<Int>()
  for level in 0..=3 {
    for index in 0..marks_in(level) { ticks.push(tick_of(Mark { level, index }, 3)) }
  }

  expect ticks == [4, 0, 8, 2, 6, 1, 3, 5, 7]
}

fn converts_back(scale: Scale, tick: Int) -> Bool {
  scale.place_of(scale.value_at(tick)) == F64(tick)
}

test "a tick's value is in the range, and has exactly that place" (
  a: F64,
  b: F64,
  depth: Level,
  pick: u32,
) {
  scale = Scale.of(min(a, b), max(a, b), depth) else return
  for tick in [0, 1, pick % scale.cells, scale.cells - 1, scale.cells] {
    expect converts_back(scale, tick)
  }
}

test "ticks convert back in awkward ranges" {
  (low, high) = each((0.1, 0.7), (-0.3, 0.1), (1e9, 1e9 + 0.001), (-8e307, 8e307), (0.0, 1e-300))
  scale = scale_of(low, high, 8)
  expect scale.value_at(0) == low and scale.value_at(256) == high
  for tick in 0..=256 { expect converts_back(scale, tick) }
}

test "a value that's written in decimal finds the tick that it means" {
  scale = scale_of(0.1, 0.5, 2)
  expect scale.value_at(2) != 0.3
  expect scale.place_of(0.3) == 2.0
  expect scale.place_of(0.300001) is some(place) and 2.0 < place < 2.0001
}

test "a value outside the range has no place, however close it is" {
  value = each(0.1.nextafter(0.0), 0.5.nextafter(1.0), F64.nan(), F64.infinity(), -F64.infinity())
  expect scale_of(0.1, 0.5, 3).place_of(value) is none
}

test "a range that can't be cut into cells is refused" {
  (low, high) = each(
    (1.0, 1.0),
    (2.0, 1.0),
    (F64.nan(), 1.0),
    (0.0, F64.nan()),
    (0.0, F64.infinity()),
    (-1e308, 1e308),
    (1.0, 1.0 + 1e-15),
    (0.0, 1e-320),
  )

  expect Scale.of(low, high, 3) is none
}

test "each tick has the mark that's at it" {
  marks = List.filled_by(9, tick => mark_at(tick, 3))
  expect marks.map(mark => mark.level) == [1, 3, 2, 3, 0, 3, 2, 3, 1]
  expect marks.map(mark => mark.index) == [0, 0, 0, 1, 0, 2, 1, 3, 1]
}

test "only a value on a tick has one" {
  scale = scale_of(0.1, 0.5, 2)
  expect [0.1, 0.3, 0.5].map(value => scale.tick_at(value)) == [some(0), some(2), some(4)]
  expect scale.tick_at(each(0.25, 0.300001, 0.6, F64.nan())) is none
}

// The ticks of these ranges are only a few F64s apart, from just too few to just enough.
test "every tick is found in the narrowest ranges that are accepted" (start: F64, spare: u8) {
  low = if start.abs() > 1e-290 and start.abs() < 1e300 { start } else { 0.3 }
  high = low + low.abs() * F64.epsilon() * 256.0 * (15.9 + F64(spare) / 64.0)
  scale = Scale.of(low, high, 8) else return
  expect scale.finds_every_tick()
}

test "a scale whose ticks run together is found out" {
  blurred = Scale { ..scale_of(0.0, 1.0, 3), low: 1e16, high: 1e16 + 2.0, cell_width: 0.25 }
  expect not blurred.finds_every_tick()
}

test "a deeper scale gives the old marks their old values" (a: F64, b: F64, depth: Level) {
  (low, high, coarse_depth) = (min(a, b), max(a, b), min(depth, 5))
  if depth == 0 { return }
  scale = Scale.of(low, high, depth) else return
  expect scale.agrees_with(depth, scale_of(low, high, coarse_depth), coarse_depth)
}

test "a scale that moves a mark is found out" {
  expect not scale_of(0.0, 1.0, 4)
    .agrees_with(4, Scale { ..scale_of(0.0, 1.0, 3), cell_width: 0.125.nextafter(1.0) }, 3)
}
