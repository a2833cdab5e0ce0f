// The plain version of a forecast, as it was before any tuning. The order of its sums defines every
// bit of an answer, so don't share code between this and the fast version.

import ./grid { Grid, Level, Mark }
import ./scale { Scale, tick_of }
import ./sparsegrid { Answer, Assumption, Driver, SampleError, Side }

// Each layer's corrections, in position order.
type Layers = List<List<Int>>

pub type PlainForecast { grid: Grid, step: F64, scales: List<Scale>, plan: Plan, layers: Layers }

// The settings have to be good ones.
pub fn PlainForecast.sample(
  assumptions: [Assumption],
  depth: Int,
  step: F64,
  model: fn([F64]) -> F64,
) -> PlainForecast {
  grid = Grid.new(assumptions.size, depth)
  scales = assumptions.map(range => {
    Scale.of(range.low, range.high, grid.depth) else panic("the range is a good one")
  })

  var forecast = PlainForecast { plan: Plan.new(grid), grid, step, scales, layers: [] }, start = 0
  for layer in 0..=grid.depth {
    points = List.filled_by(grid.layer_size(layer), rank => {
      grid.point_at(start + rank) else panic("each layer's positions are on the grid")
    })

    forecast.layers.push(List.filled(points.size, 0))
    for rank, point in points {
      values = forecast.values_of(point)
      result = model(values)
      if not result.is_finite() { fail SampleError.not_finite(values) }
      for _ in 0..2 {
        miss = (result / step - forecast.steps_at(point, layer)).round_half_even()
        steps = F64(forecast.layers[layer][rank]) + miss
        forecast.layers[layer][rank] =
          steps.to_int(-(1 << 53), 1 << 53) else fail SampleError.step_too_fine(values)
      }

      if not ((forecast.steps_at(point, layer) * step - result).abs() <= step) {
        fail SampleError.step_too_fine(values)
      }
    }

    start += points.size
  }

  forecast
}

fn PlainForecast.steps_at(self, point: [Mark], top_layer: Level) -> F64 {
  places = point.map(mark => F64(tick_of(mark, @grid.depth)))
  Plan.for_point(@grid, point, top_layer).estimate(@layers, places)
}

fn PlainForecast.values_of(self, point: [Mark]) -> List<F64> {
  List.filled_by(point.size, axis => @scales[axis].value_at(tick_of(point[axis], @grid.depth)))
}

// The values have to be within the ranges. Slopes within the tie width count as tied.
pub fn PlainForecast.ask(self, values: [F64], tie_width: F64) -> Answer {
  places = List.filled_by(values.size, axis => {
    @scales[axis].place_of(values[axis]) else panic("the value is in its range")
  })

  (steps, steepest) = @plan.estimate_and_steepest(@layers, places, tie_width)
  driver = steepest.map(found => {
    scale = @scales[found.axis]
    slope = found.slope * @step / (scale.high - scale.low)
    Driver { assumption: found.axis, slope, side: found.side }
  })

  Answer { value: steps * @step, driver }
}

// Gives each of the first `count` terms of layer `layer - level` a child in `layer`, starting at
// `at` among that layer's terms. A child's shift is `skipped` plus `stride` for each step of index.
type Batch { hat: u32, level: u8, layer: u8, count: u32, at: u32, skipped: u32, stride: u32 }

// The part of the work that's the same for every place.
type Plan {
  depth: Level,
  top_layer: Level,
  batches: List<Batch>,

  // Where each layer's terms start in the list of terms.
  starts: List<Int>,
}

// The one hat of a level that covers the place, with its height there and its slope over the whole
// range. Its pull is how much the sum grows with its height.
type Hat { index: u32, height: F64, slope: F64, pull: F64 = 0.0 }

// The slope is the change that crossing the axis's whole range would make at that rate.
data Steepest { axis: Int, side: Side, slope: F64 }

// A plan for any place on the grid.
fn Plan.new(grid: Grid) -> Plan {
  plan_for(grid, List.filled(grid.axes, grid.depth), grid.depth)
}

// A plan for one of the grid's own points, from the layers up to top_layer. It leaves out the
// levels that are finer than the point's, whose hats are 0 there. The other terms keep their order,
// so its sum is the same to the last bit.
fn Plan.for_point(grid: Grid, point: [Mark], top_layer: Level) -> Plan {
  plan_for(grid, point.map(mark => Level(mark.level)), top_layer)
}

fn plan_for(grid: Grid, top_levels: [Level], top_layer: Level) -> Plan {
  var batches = List<Batch>(), sizes = List.filled_by(top_layer + 1, layer => Int(layer == 0))
  for axis, top_level in top_levels {
    // The higher layers go first, so that a term that this axis adds isn't raised on it again.
    for layer in reverse 1..top_layer + 1 {
      for level in 1..=min(layer, top_level) {
        count = sizes[layer - level]
        if count == 0 { continue }
        batches.push(Batch {
          hat: u32(axis * grid.depth + level - 1),
          level: u8(level),
          layer: u8(layer),
          count: u32(count),
          at: u32(sizes[layer]),
          skipped: u32(grid.skipped_by(axis, layer, Mark { level, index: 0 })),
          stride: u32(grid.stride(axis, layer - level)),
        })

        sizes[layer] += count
      }
    }
  }

  starts = List.filled_by(top_layer + 1, layer => sizes[..layer].sum())
  Plan { depth: grid.depth, top_layer, batches, starts }
}

// The estimate at a place, which is given in cells along each axis.
fn Plan.estimate(self, corrections: Layers, places: [F64]) -> F64 {
  var hats = hats_at(places, @depth, :above)
  @add_up(corrections, edit hats)
}

// The estimate at a place, and its steepest slope there, which is none if it's flat.
fn Plan.estimate_and_steepest(
  self,
  corrections: Layers,
  places: [F64],
  tie_width: F64,
) -> (F64, Steepest?) {
  var above = hats_at(places, @depth, :above), below = hats_at(places, @depth, :below)
  estimate = @add_up(corrections, edit above)

  // One more pass gives every axis's slope below. The hats that it swaps are all 0 at the place, so
  // a swap on one axis doesn't disturb another's slope.
  _ = @add_up(corrections, edit below)

  // A tie goes to the earlier axis, and then to the side above.
  var slopes = List<Steepest>()
  for axis, place in places {
    slopes.push(@slope_of(above, axis, place, :above))
    slopes.push(@slope_of(below, axis, place, :below))
  }

  most = slopes.map(found => found.slope.abs()).max() else panic("a grid has an axis")
  leaders = slopes.filter(found => found.slope.abs() >= most - tie_width)
  (estimate, leaders.first_where(found => found.slope.abs() > tie_width))
}

fn Plan.slope_of(self, hats: [Hat], axis: Int, place: F64, pass: Side) -> Steepest {
  // At an end of the range, both passes look inward.
  side: Side = if F64(cell_at(place, @depth, pass) + 1) == place { :below } else { :above }
  Steepest { axis, side, slope: hats.chunk(axis, @depth).sum(hat => hat.slope * hat.pull) }
}

// The cell that a place is in. On a tick that's the one on the given side, if the range has one.
fn cell_at(place: F64, depth: Level, side: Side) -> Int {
  tick = place.to_int() else panic("a place is finite")
  match side {
    :above => if tick == 1 << depth { tick - 1 } else { tick }
    :below => if tick > 0 and F64(tick) == place { tick - 1 } else { tick }
  }
}

// Lists the hats of levels 1 and up, axis by axis.
fn hats_at(places: [F64], depth: Level, side: Side) -> List<Hat> {
  var hats = List<Hat>()
  hats.reserve(places.size * depth)
  for place in places {
    cell = cell_at(place, depth, side)
    for level in 1..=depth {
      index = cell >> (depth - max(level - 1, 1))
      peak = tick_of(Mark { level, index }, depth)
      height = 1.0 - (place - F64(peak)).abs() / F64(1 << (depth - level))
      slope = F64(if cell < peak { 1 << level } else { -(1 << level) })
      hats.push(Hat { index: u32(index), height, slope })
    }
  }

  hats
}

// Returns the sum, and sets each hat's pull.
fn Plan.add_up(self, corrections: Layers, edit hats: [Hat]) -> F64 {
  // A term's rank is its position within its layer, its weight is the product of its hats, and its
  // subtotal is the sum of its descendants. Most terms are in the top layer, and since those have
  // no children, they aren't stored.
  stored = max(@starts[@top_layer], 1)
  var ranks = List.filled(stored, u32(0)), weights = List.filled(stored, 1.0)
  var subtotals = List.filled(stored, 0.0)

  // From the root to the leaves, find each term's rank and weight.
  for batch in @batches {
    if batch.layer == @top_layer { continue }
    hat = hats[batch.hat]
    shift = batch.skipped + hat.index * batch.stride
    (parents, children) = (@starts[batch.layer - batch.level], @starts[batch.layer] + batch.at)
    for i in 0..Int(batch.count) {
      ranks[children + i] = ranks[parents + i] + shift
      weights[children + i] = weights[parents + i] * hat.height
    }
  }

  // From the leaves to the root, add each term to its parent's subtotal.
  for batch in reverse @batches {
    hat = hats[batch.hat]
    shift = batch.skipped + hat.index * batch.stride
    (parents, children) = (@starts[batch.layer - batch.level], @starts[batch.layer] + batch.at)
    run = corrections[batch.layer]
    has_descendants = batch.layer < @top_layer
    parent_weights = weights[parents..parents + batch.count]
    var pull = 0.0
    for i, rank in ranks[parents..parents + batch.count] {
      var total = F64(run[rank + shift])
      if has_descendants { total += subtotals[children + i] }
      subtotals[parents + i] += hat.height * total
      pull += parent_weights[i] * total
    }

    hats[batch.hat].pull += pull
  }

  F64(corrections[0][0]) + subtotals[0]
}
