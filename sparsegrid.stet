// Samples a slow model on a sparse grid, and answers what-if questions from the results.
//
// This file has each call on a `Forecast`, in this order, with the claims that it keeps:
//   sample, sample_within    run the model, without limits or with them
//   ask, estimate            answer a question, held to the limits or not
//   deepen, last_miss        add finer points, and help in choosing a depth
//   save, load               keep a forecast for another program
//   values_at, packed_size   describe the array
//
// Their helpers and errors are in the parts under forecast/.

pub module

part forecast/sampling, forecast/asking, forecast/cross_check, forecast/limits
part forecast/saving, forecast/errors, proofs/sparsegrid

import ./corrections { Corrections, are_blocks_of, numbers_of }
import ./driver { Room, steepest_within }
import ./format { Contents, is_encoding, is_sealed }
import ./grid { are_marks, grid_size, layer_of, positions_differ, rank_is_in_layer }
import ./hats { Spot }
import ./interpolation { Surface }
import ./packed { Number }
import ./point_estimate { Raised, estimate_at, raised_axes }
import ./point_estimate {
  describes, estimate_stays, raised_axes_agree, raised_axes_give_position, total_of,
}
import ./recorder { ModelRun, Recorder, are_allowed, are_at, are_kept, are_rounded }
import ./scale { Scale, mark_at, mark_converts_back, off_the_scale, values_of }
import ./steepest { Slopes, Steepest }

pub type Grid = grid.Grid
pub type GridError = grid.GridError
pub type Level = grid.Level
pub type Mark = grid.Mark
pub type Side = steepest.Side

// One of the model's inputs, and the range to sample it over. The range includes both ends.
pub data Assumption { name: Text, low: F64, high: F64 }

// A floor and a ceiling for the answers. They're in the model's units, and either can be left out.
pub data Limits { floor: F64? = none, ceiling: F64? = none }

// The driver is none if no assumption moves the value nearby, as when the estimate is past a limit.
pub data Answer { value: F64, driver: Driver? }

// The assumption that moves the value most, if each is moved by the same small share of its range.
pub data Driver {
  // Its index in the forecast's assumptions.
  assumption: Int,

  // How much the value rises for each unit that the assumption rises.
  slope: F64,

  // Whether that's the slope just above the value that was asked about, or just below it.
  side: Side,
}

// How far off the forecast one depth shallower was, at the new point where it was furthest off.
pub data Miss {
  // The model's result less that forecast's estimate, in the model's units, to the nearest step.
  correction: F64,
  position: Int,
}

pub type Forecast {
  pub readonly grid: Grid,
  pub readonly step: F64,
  pub readonly limits: Limits,
  scales: List<Scale>,
  pub readonly assumptions: List<Assumption>,
  surface: Surface,

  // The model's runs, in the order that they were made. The points that were loaded have none.
  runs: ProofOnly<List<ModelRun>>,
}
  claim @scales.size == @assumptions.size and @scales.size == @grid.axes
  claim are_scales_for(@scales, @assumptions, @grid.depth) and is_good_step(@step)
  claim @surface.corrections.axes == @grid.axes and @surface.corrections.depth == @grid.depth

  // The model ran once for each point that wasn't loaded, in position order, and the array keeps
  // every result.
  claim @surface.corrections.pushed.size == @grid.size
  claim are_at(@runs, @first_run(), @grid, @scales)
  claim are_kept(@runs, @surface.corrections.pushed, @step)
  claim are_rounded(@runs, @surface.corrections.pushed, @step)
  claim @limits.are_good() and are_allowed(@runs, @limits, @step)

// Runs the model once for each point of a grid of this depth, and keeps its results to the nearest
// step. The model gets a value for each assumption, in their order. If it fails, so does this.
pub fn Forecast.sample<E>(
  assumptions: [Assumption],
  depth: Int,
  step: F64,
  model: fn([F64]) -> F64 fails E,
) -> Forecast fails GridError | SampleError | E {
  claim if succeeds { identical(result.assumptions, assumptions) }
  claim if succeeds { result.grid.depth == depth and identical(result.step, step) }
  claim if succeeds {
    result.first_run() == 0 and identical(result.limits, Limits {})
  }

  sample_afresh(assumptions, depth, step, Limits {}, model)
}

// Samples as `sample` does, for a forecast that answers with a limit wherever its estimate is past
// one. It's a call of its own so that the callers of `sample` needn't handle its failures.
pub fn Forecast.sample_within<E>(
  assumptions: [Assumption],
  depth: Int,
  step: F64,
  limits: Limits,
  model: fn([F64]) -> F64 fails E,
) -> Forecast fails BadLimits | BeyondLimits | GridError | SampleError | E {
  claim if succeeds { identical(result.assumptions, assumptions) }
  claim if succeeds { result.grid.depth == depth and identical(result.step, step) }
  claim if succeeds { result.first_run() == 0 and identical(result.limits, limits) }
  claim if not limits.are_good() { fails BadLimits }

  if not limits.are_good() { fail BadLimits { limits } }
  sample_afresh(assumptions, depth, step, limits, values => {
    limits.admit(values, model(values), step)
  })
}

// Estimates the model's result for these values, one for each assumption, in their order, and holds
// that to the limits.
pub fn Forecast.ask(self, values: [F64]) -> Answer fails Refusal {
  claim succeeds == are_within(values, @assumptions)

  // At a sampled point, the answer is within a step of what the model gave.
  claim every run in @runs {
    if identical(values, run.values) {
      succeeds and is_within_step(result.value, run.result, @step)
    }
  }

  claim if succeeds and @limits.floor is some(floor) { not (result.value < floor) }
  claim if succeeds and @limits.ceiling is some(ceiling) { not (result.value > ceiling) }
  claim if succeeds and result.driver is some(driver) { 0 <= driver.assumption < @assumptions.size }

  // An answer only differs from its estimate by being the limit that the estimate is past.
  claim if succeeds {
    identical(result.value, @estimate(values))
      or (@limits.floor == result.value and @estimate(values) < result.value)
      or (@limits.ceiling == result.value and @estimate(values) > result.value)
  }

  // The driver never says that an answer on a limit would move past it.
  claim if succeeds and result.driver is some(driver) {
    not (@limits.ceiling == result.value and driver.raises())
      and not (@limits.floor == result.value and driver.lowers())
  }

  // The recursion is at most 31 calls deep.
  claim never panics except [off_the_scale, sums_disagree, "deep recursion"]

  spots = @spots_for(values)
  layout = @surface.lay_out(spots)
  var terms = layout.terms()
  (steps, rough_slopes) = terms.add_up()

  room = @room_at(steps * @step, rough_slopes)
  steepest = steepest_within(room, rough_slopes, terms, layout)
  value = @held(@checked_estimate(steps, values))
  Answer { value, driver: steepest.map(found => @driver_of(found)) }
}

// The value that `ask` would answer if there were no limits. Where the two differ, the answer was
// held to a limit.
pub fn Forecast.estimate(self, values: [F64]) -> F64 fails Refusal {
  claim succeeds == are_within(values, @assumptions)
  claim never panics except [off_the_scale, sums_disagree, "deep recursion"]

  spots = @spots_for(values)
  layout = @surface.lay_out(spots)
  var terms = layout.terms()
  (steps, _) = terms.add_up()
  @checked_estimate(steps, values)
}

// Returns the forecast that sampling would give at this depth, with the same limits, but only runs
// the model for the points that this one lacks. It has to be the same model, which nothing here can
// check.
pub fn Forecast.deepen<E>(self, depth: Int, model: fn([F64]) -> F64 fails E) -> Forecast
    fails LowerDepth | BeyondLimits | GridError | SampleError | E {
  claim if depth < @grid.depth { fails LowerDepth }
  claim if depth == @grid.depth { succeeds and identical(result, self) }
  claim if succeeds { identical(result.assumptions, @assumptions) }
  claim if succeeds { result.grid.depth == depth and identical(result.step, @step) }
  claim if succeeds { identical(result.limits, @limits) }

  // The old points keep their corrections and their runs, so there's one more run for each new one.
  claim if succeeds { @corrections().is_prefix_of(result.corrections()) }
  claim if succeeds {
    result.first_run() == @first_run() and result.runs.size >= @runs.size
  }

  claim if succeeds { identical(result.runs[..@runs.size], @runs) }

  if depth < @grid.depth { fail LowerDepth { current: @grid.depth, given: depth } }
  if depth == @grid.depth { return self }
  points = Grid.new(@assumptions.size, depth)
  scales = scales_for(@assumptions, points.depth)
  run_model(@recorder_for(points, scales), @assumptions, values => {
    @limits.admit(values, model(values), @step)
  })
}

// The correction of the largest size in the finest layer, which helps in choosing a depth. It's no
// bound on an answer's error, and can be 0 where answers are far off. Each call reads all of that
// layer.
pub fn Forecast.last_miss(self) -> Miss {
  spec steps = @corrections()
  spec finest = grid_size(@grid.axes, @grid.depth - 1)
  claim finest <= result.position < @grid.size
  claim identical(result.correction, F64(steps[result.position]) * @step)
  claim every other in finest..@grid.size { steps[other].abs() <= steps[result.position].abs() }

  // A tie goes to the earliest position.
  claim every other in finest..result.position { steps[other].abs() < steps[result.position].abs() }
  claim never panics

  largest = @surface.corrections.largest_in_top_layer()
  first = @grid.size - @grid.layer_size(@grid.depth)
  Miss { correction: F64(largest.correction) * @step, position: first + largest.rank }
}

// Returns bytes for `load`, which FORMAT.md describes. The label names the model's version.
pub fn Forecast.save(self, label: Str) -> List<u8> {
  claim @is_saved_as(result, label)

  format.encode(@contents(label))
}

// Returns the forecast that was saved as these bytes, if it was saved with this label.
pub fn Forecast.load(bytes: [u8], label: Str) -> Forecast fails LoadError {
  claim every original: Forecast {
    if original.is_saved_as(bytes, label) { succeeds and result.is_like(original) }
  }

  claim if succeeds { is_sealed(bytes) and format.decode(bytes).label == label }
  claim never panics except [off_the_scale]

  contents = format.decode(bytes)
  forecast = load_contents(contents) else fail :damaged
  if contents.label != label {
    fail :other_label(Labels { expected: label, saved: contents.label })
  }

  forecast
}

// The values that the model was given for an array position, or none if there's no such position.
pub fn Forecast.values_at(self, position: Int) -> List<F64>? {
  claim (result is not none) == (0 <= position < @grid.size)
  claim if result is some(values) and position >= @first_run() {
    identical(values, @runs[position - @first_run()].values)
  }

  point = try @grid.point_at(position)
  prove if position >= @first_run() { point == @runs[position - @first_run()].point } by {
    positions_differ(point, @runs[position - @first_run()].point)
  }

  prove every axis, mark in point { mark.level <= @grid.depth } by {
    level_is_in_layer(point, axis)
  }

  values_of(point, @scales, @grid.depth)
}

// The size of the packed array, in bytes.
pub fn Forecast.packed_size(self) -> Int { @surface.corrections.packed.byte_size() }
