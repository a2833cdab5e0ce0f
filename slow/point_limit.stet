// Samples a grid that's within 2% of the limit of 2^32 points, and checks its answers where a
// position or a rank needs all 32 bits. Then it saves and loads it, and reaches it by deepening.
// It takes up to 15 minutes and 3 GB, so the gate leaves it out. Run it with
// `stet build slow/point_limit.stet -o tmp/point_limit && tmp/point_limit`.
import random
import sparsegrid { Assumption, Forecast, Grid, Miss }

const axes = 23
const depth = 9

// The model is 0 below the top layer, and there it's one bit that depends on the whole position.
fn result_at(position: Int, top_start: Int) -> F64 {
  if position < top_start { return 0.0 }
  mixed = u64(position) *% 0x9e37_79b9_7f4a_7c15
  F64(((mixed ^ (mixed >> 32)) *% 0xbf58_476d_1ce4_e5b9) >> 63)
}

fn positions_to_check(size: Int, top_start: Int) -> List<Int> {
  var rng = random.new(1), positions = List.filled_by(200, _ => rng.below(size))
  for edge in [top_start, 1 << 31, top_start + (1 << 31), size - 20] {
    for position in edge - 20..edge + 20 { positions.push(position) }
  }

  positions.sort()
  positions.dedup()
  positions
}

fn main() {
  top_start = Grid.new(axes, depth - 1).size
  positions = positions_to_check(Grid.new(axes, depth).size, top_start)
  assumptions = List.filled(axes, Assumption { name: "x", low: 0.1, high: 0.7 })
  var calls = 0, given = List<List<F64>>()
  forecast = Forecast.sample(assumptions, depth, 1.0, values => {
    if positions.get(given.size) == calls { given.push(values) }
    calls += 1
    result_at(calls - 1, top_start)
  })

  if calls != forecast.grid.size { panic("the model ran {calls} times") }
  bytes = forecast.save("")
  loaded = Forecast.load(bytes, "")
  for at, position in positions {
    if forecast.values_at(position) != given[at] { panic("position {position} has other values") }
    answer = forecast.ask(given[at]).value
    if answer != result_at(position, top_start) { panic("position {position} gives {answer}") }
    if loaded.ask(given[at]).value != answer { panic("position {position} differs once loaded") }
  }

  var first_one = top_start
  while result_at(first_one, top_start) == 0.0 { first_one += 1 }
  if loaded.last_miss() != (Miss { correction: 1.0, position: first_one }) {
    panic("the last miss is {loaded.last_miss()}")
  }

  calls = top_start
  deepened = Forecast.sample(assumptions, depth - 1, 1.0, _ => 0.0).deepen(depth, _ => {
    calls += 1
    result_at(calls - 1, top_start)
  })

  if calls != forecast.grid.size { panic("deepening stopped at position {calls}") }
  if deepened.save("") != bytes { panic("deepening differs") }

  Console.print(
    "{calls} points in {forecast.packed_size()} bytes, {positions.size} of them checked"
  )
}
