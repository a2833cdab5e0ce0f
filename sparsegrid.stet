// Samples a slow model on a sparse grid, and answers what-if questions from the results.
//
// `Forecast.sample` runs the model once for each point of the grid, and `Forecast.ask` answers a
// question without it. `Forecast.save` and `Forecast.load` keep a forecast for another program,
// and `Forecast.deepen` adds finer points to it. `Forecast.sample_within` gives the answers a floor
// and a ceiling, and `Forecast.estimate` says what an answer would be without them.

pub module

part limits, proofs/sparsegrid

import ./corrections { Corrections, are_blocks_of, numbers_of }
import ./grid { are_marks, grid_size, layer_of, positions_differ, rank_is_in_layer }
import ./hats { Spot }
import ./interpolation { Room, Surface }
import ./packed { Number }
import ./sampled { Raised, estimate_at, raised_axes }
import ./sampled {
  describes, estimate_stays, raised_axes_agree, raised_axes_give_position, total_of,
}
import ./sampler { ModelRun, Sampler, are_allowed, are_at, are_kept, are_rounded }
import ./saved { Contents, is_encoding, is_sealed }
import ./scale { Scale, mark_at, mark_converts_back, off_the_scale, values_of }
import ./steepest { Slopes, Steepest }

pub type Grid = grid.Grid
pub type GridError = grid.GridError
pub type Level = grid.Level
pub type Mark = grid.Mark
pub type Side = steepest.Side

// One of the model's inputs, and the range to sample it over. The range includes both ends.
pub data Assumption { name: Text, low: F64, high: F64 }

// The driver is none if no assumption moves the value nearby, as when the estimate is past a limit.
pub data Answer { value: F64, driver: Driver? }

// The assumption that moves the value most, if each is moved by the same small share of its range.
pub data Driver {
  // Its index in the forecast's assumptions.
  assumption: Int,

  // How much the value rises for each unit that the assumption rises.
  slope: F64,

  // Whether that's the slope just above the value that was asked about, or just below it.
  side: Side,
}

// How far off the forecast one depth shallower was, at the new point where it was furthest off.
pub data Miss {
  // The model's result less that forecast's estimate, in the model's units, to the nearest step.
  correction: F64,
  position: Int,
}

pub type SampleError =
  | bad_step
  | bad_range(Assumption)
  | not_finite(List<F64>)
  | step_too_fine(List<F64>)

SampleError is Shown {
  fn text(self) -> Text {
    match self {
      :bad_step => "the rounding step has to be a finite number above 0"
      :bad_range(assumption) =>
        "{assumption.name} can't be sampled from {assumption.low} to {assumption.high}"
      :not_finite(values) => "the model's result at {values} isn't a finite number"
      :step_too_fine(values) => "the model's result at {values} is too large for the rounding step"
    }
  }
}

// A forecast can't be deepened to less than the depth that it has.
pub data LowerDepth { current: Int, given: Int }

LowerDepth is Shown {
  fn text(self) -> Text {
    "a forecast of depth {@current} can't be deepened to {@given}"
  }
}

pub data WrongCount { expected: Int, given: Int }
pub data OutOfRange { assumption: Assumption, value: F64 }
pub type Refusal = wrong_count(WrongCount) | out_of_range(OutOfRange)

Refusal is Shown {
  fn text(self) -> Text {
    match self {
      :wrong_count(count) => "the question has {count.given} values, and needs {count.expected}"
      :out_of_range(OutOfRange { assumption, value }) => {
        range = "{assumption.low} to {assumption.high}"
        "{assumption.name} is {value}, but was only sampled from {range}"
      }
    }
  }
}

pub data Labels { expected: Text, saved: Text }

// These are checked for in this order.
pub type LoadError = not_a_forecast | unknown_version(Int) | damaged | other_label(Labels)

LoadError is Shown {
  fn text(self) -> Text {
    match self {
      :not_a_forecast => "this isn't a saved forecast"
      :unknown_version(version) => "the forecast is saved in an unknown format, version {version}"
      :damaged => "the saved forecast is damaged"
      :other_label(labels) =>
        "the saved forecast is labeled \"{labels.saved}\", and not \"{labels.expected}\""
    }
  }
}

pub type Forecast {
  pub readonly grid: Grid,
  pub readonly step: F64,
  pub readonly limits: Limits,
  scales: List<Scale>,
  pub readonly assumptions: List<Assumption>,
  surface: Surface,

  // The model's runs, in the order that they were made. The points that were loaded have none.
  runs: ProofOnly<List<ModelRun>>,
}
  claim @scales.size == @assumptions.size and @scales.size == @grid.axes
  claim are_scales_for(@scales, @assumptions, @grid.depth) and is_good_step(@step)
  claim @surface.corrections.axes == @grid.axes and @surface.corrections.depth == @grid.depth

  // The model ran once for each point that wasn't loaded, in position order, and the array keeps
  // every result.
  claim @surface.corrections.pushed.size == @grid.size
  claim are_at(@runs, @first_run(), @grid, @scales)
  claim are_kept(@runs, @surface.corrections.pushed, @step)
  claim are_rounded(@runs, @surface.corrections.pushed, @step)
  claim @limits.are_good() and are_allowed(@runs, @limits, @step)

// The position of the first of the model's runs.
pub spec fn Forecast.first_run(self) -> Int { @grid.size - @runs.size }

// Each point's correction, in steps, by position.
spec fn Forecast.corrections(self) -> List<Number> { @surface.corrections.pushed }

// Runs the model once for each point of a grid of this depth, and keeps its results to the nearest
// step. The model gets a value for each assumption, in their order. If it fails, so does this.
pub fn Forecast.sample<E>(
  assumptions: [Assumption],
  depth: Int,
  step: F64,
  model: fn([F64]) -> F64 fails E,
) -> Forecast fails GridError | SampleError | E {
  claim if succeeds { identical(result.assumptions, assumptions) }
  claim if succeeds { result.grid.depth == depth and identical(result.step, step) }
  claim if succeeds {
    result.first_run() == 0 and identical(result.limits, Limits {})
  }

  forecast_of(assumptions, depth, step, Limits {}, model)
}

// Samples as `sample` does, for a forecast that answers with a limit wherever its estimate is past
// one. It's a call of its own so that the callers of `sample` needn't handle its failures.
pub fn Forecast.sample_within<E>(
  assumptions: [Assumption],
  depth: Int,
  step: F64,
  limits: Limits,
  model: fn([F64]) -> F64 fails E,
) -> Forecast fails BadLimits | BeyondLimits | GridError | SampleError | E {
  claim if succeeds { identical(result.assumptions, assumptions) }
  claim if succeeds { result.grid.depth == depth and identical(result.step, step) }
  claim if succeeds { result.first_run() == 0 and identical(result.limits, limits) }
  claim if not limits.are_good() { fails BadLimits }

  if not limits.are_good() { fail BadLimits { limits } }
  forecast_of(assumptions, depth, step, limits, values => limits.admit(values, model(values), step))
}

fn forecast_of<E>(
  assumptions: [Assumption],
  depth: Int,
  step: F64,
  limits: Limits,
  model: fn([F64]) -> F64 fails E,
) -> Forecast fails GridError | SampleError | E {
  require limits.are_good()
  claim if succeeds { identical(result.assumptions, assumptions) }
  claim if succeeds { result.grid.depth == depth and identical(result.step, step) }
  claim if succeeds { result.first_run() == 0 and identical(result.limits, limits) }

  if not is_good_step(step) { fail SampleError.bad_step }
  points = Grid.new(assumptions.size, depth)
  scales = scales_for(assumptions, points.depth)

  var sampler = Sampler.new(points, scales, step, limits)
  for position in 0..points.size {
    invariant sampler.runs.size == position and sampler.is_for(points, scales, step, limits)

    sampler.record(model(sampler.values))
  }

  runs = sampler.runs
  surface = Surface.new(points, sampler.finish())
  Forecast { grid: points, step, limits, scales, assumptions, surface, runs }
}

// Returns the forecast that sampling would give at this depth, with the same limits, but only runs
// the model for the points that this one lacks. It has to be the same model, which nothing here can
// check.
pub fn Forecast.deepen<E>(self, depth: Int, model: fn([F64]) -> F64 fails E) -> Forecast
    fails LowerDepth | BeyondLimits | GridError | SampleError | E {
  claim if depth < @grid.depth { fails LowerDepth }
  claim if depth == @grid.depth { succeeds and identical(result, self) }
  claim if succeeds { identical(result.assumptions, @assumptions) }
  claim if succeeds { result.grid.depth == depth and identical(result.step, @step) }
  claim if succeeds { identical(result.limits, @limits) }

  // The old points keep their corrections and their runs, so there's one more run for each new one.
  claim if succeeds { @corrections().is_prefix_of(result.corrections()) }
  claim if succeeds {
    result.first_run() == @first_run() and result.runs.size >= @runs.size
  }

  claim if succeeds { identical(result.runs[..@runs.size], @runs) }

  if depth < @grid.depth { fail LowerDepth { current: @grid.depth, given: depth } }
  if depth == @grid.depth { return self }
  points = Grid.new(@assumptions.size, depth)
  scales = scales_for(@assumptions, points.depth)

  var sampler = @sampler_for(points, scales)
  for position in @grid.size..points.size {
    invariant sampler.corrections.pushed.size == position
      and sampler.is_for(points, scales, @step, @limits)

    // What the forecast already had stays as it is.
    invariant @corrections().is_prefix_of(sampler.corrections.pushed)
    invariant sampler.runs.size == position - @first_run()
      and identical(sampler.runs[..@runs.size], @runs)

    sampler.record(@limits.admit(sampler.values, model(sampler.values), @step))
  }

  runs = sampler.runs
  surface = Surface.new(points, sampler.finish())
  Forecast {
    grid: points,
    step: @step,
    limits: @limits,
    scales,
    assumptions: @assumptions,
    surface,
    runs,
  }
}

// However a forecast was reached, it has the corrections that sampling afresh gives for the same
// results, at its own depth or a greater one. Any that were loaded have to be right already.
pub proof fn matches_fresh_sample(forecast: Forecast, fresh: Forecast) {
  spec first = forecast.first_run()

  require fresh.first_run() == 0, fresh.grid.axes == forecast.grid.axes
  require fresh.grid.size >= forecast.grid.size, identical(fresh.step, forecast.step)
  require forecast.corrections()[..first] == fresh.corrections()[..first]
  require every at, run in forecast.runs { identical(run.result, fresh.runs[first + at].result) }

  claim forecast.corrections().is_prefix_of(fresh.corrections())

  corrections_match(forecast, fresh, forecast.grid.size)
}

// A sampler for a deeper grid, which has this forecast's points already.
fn Forecast.sampler_for(self, points: Grid, scales: [Scale]) -> Sampler {
  proved require points.axes == @grid.axes
    and points.depth > @grid.depth
    and scales.size == points.axes
  claim result.is_for(points, scales, @step, @limits) and identical(result.runs, @runs)
  claim result.corrections.pushed == @corrections() and @grid.size <= points.size

  for axis, scale in scales {
    if not scale.agrees_with(points.depth, @scales[axis], @grid.depth) {
      panic("an old point has the same values on a deeper grid")
    }
  }

  prove every at, run in @runs { run.is_at(@first_run() + at, points, scales) } by {
    run_stays_put(self, at, points, scales)
  }

  // Positions go by layer, and a correction only depends on the layers before its own.
  corrections = Corrections.of(points, @surface.corrections.strips(@grid), @grid.size)
    else panic("a deeper grid starts with the same blocks")

  Sampler.at_layer(points, scales, @step, @limits, @grid.depth + 1, corrections, @runs)
}

// Returns bytes for `load`, which FORMAT.md describes. The label names the model's version.
pub fn Forecast.save(self, label: Str) -> List<u8> {
  claim @is_saved_as(result, label)

  saved.encode(@contents(label))
}

fn Forecast.contents(self, label: Str) -> Contents {
  claim result.label == label and @has_contents(result)
  claim never panics

  strips = @surface.corrections.strips(@grid)
  Contents {
    label,
    depth: @grid.depth,
    step: @step,
    assumptions: @assumptions,
    strips,
    limits: @limits,
  }
}

// Returns the forecast that was saved as these bytes, if it was saved with this label.
pub fn Forecast.load(bytes: [u8], label: Str) -> Forecast fails LoadError {
  claim every original: Forecast {
    if original.is_saved_as(bytes, label) { succeeds and result.is_like(original) }
  }

  claim if succeeds { is_sealed(bytes) and saved.decode(bytes).label == label }
  claim never panics except [off_the_scale]

  contents = saved.decode(bytes)
  forecast = forecast_from(contents) else fail :damaged
  if contents.label != label {
    fail :other_label(Labels { expected: label, saved: contents.label })
  }

  forecast
}

pub spec fn Forecast.is_saved_as(self, bytes: [u8], label: Str) -> Bool {
  is_encoding(bytes, @contents(label))
}

// Whether two forecasts have the same settings, and the same correction at every position.
pub spec fn Forecast.is_like(self, other: Forecast) -> Bool {
  identical(@assumptions, other.assumptions)
    and identical(@scales, other.scales)
    and @grid.depth == other.grid.depth
    and identical(@step, other.step)
    and identical(@limits, other.limits)
    and @corrections() == other.corrections()
}

// Anyone can make a checksum fit, so this trusts nothing about the contents.
fn forecast_from(contents: Contents) -> Forecast? {
  claim every original: Forecast {
    if original.has_contents(contents) { result is some(found) and found.is_like(original) }
  }

  Contents { depth, step, assumptions, strips, limits, .. } = contents
  if not is_good_step(step) or not limits.are_good() { return none }
  points = Grid.new(assumptions.size, depth) catch _ { return none }
  corrections = try Corrections.of(points, strips, points.size)
  scales = scales_for(assumptions, points.depth) catch _ { return none }
  surface = Surface.new(points, corrections)
  Forecast { grid: points, step, limits, scales, assumptions, surface, runs: proof_only([]) }
}

fn is_good_step(step: F64) -> Bool { step.is_finite() and step > 0.0 }

fn scales_for(assumptions: [Assumption], depth: Level) -> List<Scale> fails SampleError {
  claim if succeeds { are_scales_for(result, assumptions, depth) }
  claim every scales: List<Scale> {
    if are_scales_for(scales, assumptions, depth) { succeeds and identical(result, scales) }
  }

  assumptions.map(assumption => scale_for(assumption, depth))
}

fn scale_for(range: Assumption, depth: Level) -> Scale fails SampleError {
  claim if succeeds { is_scale_for(result, range, depth) }
  claim if Scale.of(range.low, range.high, depth) is some(found) and found.finds_ticks() {
    succeeds
  }

  scale = Scale.of(range.low, range.high, depth) else fail :bad_range(range)
  if not scale.finds_every_tick() { fail :bad_range(range) }
  scale
}

// The values that the model was given for an array position, or none if there's no such position.
pub fn Forecast.values_at(self, position: Int) -> List<F64>? {
  claim (result is not none) == (0 <= position < @grid.size)
  claim if result is some(values) and position >= @first_run() {
    identical(values, @runs[position - @first_run()].values)
  }

  point = try @grid.point_at(position)
  prove if position >= @first_run() { point == @runs[position - @first_run()].point } by {
    positions_differ(point, @runs[position - @first_run()].point)
  }

  prove every axis, mark in point { mark.level <= @grid.depth } by {
    level_is_in_layer(point, axis)
  }

  values_of(point, @scales, @grid.depth)
}

// The size of the packed array, in bytes.
pub fn Forecast.packed_size(self) -> Int { @surface.corrections.packed.byte_size() }

// The correction of the largest size in the finest layer, which helps in choosing a depth. It's no
// bound on an answer's error, and can be 0 where answers are far off. Each call reads all of that
// layer.
pub fn Forecast.last_miss(self) -> Miss {
  spec steps = @corrections()
  spec finest = grid_size(@grid.axes, @grid.depth - 1)
  claim finest <= result.position < @grid.size
  claim identical(result.correction, F64(steps[result.position]) * @step)
  claim every other in finest..@grid.size { steps[other].abs() <= steps[result.position].abs() }

  // A tie goes to the earliest position.
  claim every other in finest..result.position { steps[other].abs() < steps[result.position].abs() }
  claim never panics

  largest = @surface.corrections.largest_in_top_layer()
  first = @grid.size - @grid.layer_size(@grid.depth)
  Miss { correction: F64(largest.correction) * @step, position: first + largest.rank }
}

// Estimates the model's result for these values, one for each assumption, in their order, and holds
// that to the limits.
pub fn Forecast.ask(self, values: [F64]) -> Answer fails Refusal {
  claim succeeds == are_within(values, @assumptions)

  // At a sampled point, the answer is within a step of what the model gave.
  claim every run in @runs {
    if identical(values, run.values) {
      succeeds and is_within_step(result.value, run.result, @step)
    }
  }

  claim if succeeds and @limits.floor is some(floor) { not (result.value < floor) }
  claim if succeeds and @limits.ceiling is some(ceiling) { not (result.value > ceiling) }
  claim if succeeds and result.driver is some(driver) { 0 <= driver.assumption < @assumptions.size }

  // An answer only differs from its estimate by being the limit that the estimate is past.
  claim if succeeds {
    identical(result.value, @estimate(values))
      or (@limits.floor == result.value and @estimate(values) < result.value)
      or (@limits.ceiling == result.value and @estimate(values) > result.value)
  }

  // The driver never says that an answer on a limit would move past it.
  claim if succeeds and result.driver is some(driver) {
    not (@limits.ceiling == result.value and driver.raises())
      and not (@limits.floor == result.value and driver.lowers())
  }

  // The recursion is at most 31 calls deep.
  claim never panics except [off_the_scale, sums_disagree, "deep recursion"]

  (estimate, steepest) = @estimate_and_steepest(values)
  value = @limits.passed_by(estimate) else estimate
  Answer { value, driver: steepest.map(found => @driver_of(found)) }
}

// The value that `ask` would answer if there were no limits. Where the two differ, the answer was
// held to a limit.
pub fn Forecast.estimate(self, values: [F64]) -> F64 fails Refusal {
  claim succeeds == are_within(values, @assumptions)
  claim never panics except [off_the_scale, sums_disagree, "deep recursion"]

  @estimate_and_steepest(values).0
}

inline fn Forecast.estimate_and_steepest(self, values: [F64]) -> (F64, Steepest?) fails Refusal {
  claim succeeds == are_within(values, @assumptions)
  claim every run in @runs {
    if identical(values, run.values) { succeeds and is_within_step(result.0, run.result, @step) }
  }

  claim if succeeds and result.1 is some(steepest) { 0 <= steepest.axis < @assumptions.size }
  claim if succeeds and result.1 is some(steepest) {
    rises = (steepest.slope > 0.0) == (steepest.side is :above)
    not (rises and @limits.ceiling is some(ceiling) and result.0 >= ceiling)
      and not (not rises and @limits.floor is some(floor) and result.0 <= floor)
  }

  prove every at, run in @runs {
    if identical(values, run.values) { are_within(values, @assumptions) }
  } by {
    model_runs_within_ranges(self, at)
  }

  if values.size != @assumptions.size {
    fail :wrong_count(WrongCount { expected: @assumptions.size, given: values.size })
  }

  spots = List.filled_by(values.size, axis => {
    place = @scales[axis].place_of(values[axis]) else fail Refusal.out_of_range(OutOfRange {
      assumption: @assumptions[axis],
      value: values[axis],
    })

    Spot.at(place, @grid.depth)
  })

  (steps, steepest) =
    @surface.estimate_and_steepest(spots, (sum, slopes) => @room_at(sum * @step, slopes))
  estimate = @checked(steps, values) * @step
  prove estimate.is_nan() or estimate == steps * @step
  (estimate, steepest)
}

// At a sampled point, a question's estimate has to be the one that `sample` checked. Its batches
// add the same terms and some zeros, but that's not proved, since it takes reasoning about floats.
// If the two ever differ, then no other answer can be trusted either.
inline fn Forecast.checked(self, steps: F64, values: [F64]) -> F64 {
  claim identical(result, steps) or result == steps
  claim every run in @runs {
    if identical(values, run.values) { is_within_step(result * @step, run.result, @step) }
  }

  point = @point_with(values) else return steps
  raised = raised_axes(point)
  sampled = estimate_at(@surface.corrections, raised)
  prove every at, run in @runs {
    if identical(values, run.values) { is_within_step(sampled * @step, run.result, @step) }
  } by {
    run_is_kept(self, at, raised)
  }

  if sampled != steps { sums_disagree() }
  sampled
}

fn sums_disagree() -> never {
  panic("a sampled point's estimate is the same however it's added up")
}

// The sampled point that has these values, if any.
fn Forecast.point_with(self, values: [F64]) -> List<Mark>? {
  claim if result is some(found) { @grid.has(found) }
  claim every run in @runs {
    if identical(values, run.values) { result == some(run.point) }
  }

  var point = List<Mark>(), layer = 0
  for axis, scale in @scales {
    invariant point.size == axis
      and are_marks(point)
      and layer == layer_of(point)
      and layer <= @grid.depth
    invariant every run in @runs {
      if identical(values, run.values) { point == run.point[..axis] }
    }

    prove every at, run in @runs {
      if identical(values, run.values) { @finds_mark(run, axis) }
    } by {
      mark_is_found(self, at, axis)
    }

    mark = mark_at(try scale.tick_at(values[axis]), @grid.depth)
    layer += mark.level
    if layer > @grid.depth { return none }
    point.push(mark)
  }

  point
}

// Whether there's one value for each assumption, and each is in its range.
pub spec fn are_within(values: [F64], assumptions: [Assumption]) -> Bool {
  values.size == assumptions.size
    and every axis, range in assumptions { range.low <= values[axis] <= range.high }
}

// The model is only ever given values within its ranges.
proof fn model_runs_within_ranges(forecast: Forecast, at: Int) {
  require 0 <= at < forecast.runs.size

  claim are_within(forecast.runs[at].values, forecast.assumptions)

  values = forecast.runs[at].values
  prove every axis, range in forecast.assumptions { range.low <= values[axis] <= range.high } by {
    mark_is_found(forecast, at, axis)
  }
}

pub spec fn is_within_step(answer: F64, result: F64, step: F64) -> Bool {
  (answer - result).abs() <= step
}

// Whether moving the assumption to the driver's side is said to raise the answer, or to lower it.
spec fn Driver.raises(self) -> Bool {
  if @side is :above { @slope > 0.0 } else { @slope < 0.0 }
}

spec fn Driver.lowers(self) -> Bool {
  if @side is :above { @slope < 0.0 } else { @slope > 0.0 }
}

fn Forecast.driver_of(self, steepest: Steepest) -> Driver {
  claim result.side == steepest.side and result.assumption == steepest.axis
  claim if steepest.slope > 0.0 { not (result.slope < 0.0) } else { not (result.slope > 0.0) }

  range = @assumptions[steepest.axis]
  (change, width) = (steepest.slope * @step, range.high - range.low)

  // The change over the whole range can overflow where the change for one unit doesn't.
  slope = if change.is_finite() { change / width } else { steepest.slope * (@step / width) }
  Driver { assumption: steepest.axis, slope, side: steepest.side }
}
