// What a floor and a ceiling mean for a result, an answer and a driver.

part of sparsegrid

fn Limits.are_good(self) -> Bool {
  match (@floor, @ceiling) {
    (some(floor), some(ceiling)) => floor.is_finite() and ceiling.is_finite() and floor < ceiling
    (some(limit), none) | (none, some(limit)) => limit.is_finite()
    (none, none) => true
  }
}

// The limit that a value is past, if any.
fn Limits.passed_by(self, value: F64) -> F64? {
  if @floor is some(floor) and value < floor { return floor }
  if @ceiling is some(ceiling) and value > ceiling { return ceiling }
  none
}

// Whether no answer within the limits is within a step of this result. One that isn't finite has
// a refusal of its own.
internal fn Limits.rule_out(self, outcome: F64, step: F64) -> Bool {
  outcome.is_finite() and @passed_by(outcome) is some(limit) and (limit - outcome).abs() > step
}

// Passes the model's result on, unless the limits rule it out. Sampling and deepening both do this
// before they record a result, so they refuse it for the same reason.
inline fn Limits.admit(self, values: [F64], outcome: F64, step: F64) -> F64 fails BeyondLimits {
  if @rule_out(outcome, step) { fail BeyondLimits { values, result: outcome } }
  outcome
}

// The answer's value for an estimate.
inline fn Forecast.held(self, estimate: F64) -> F64 {
  claim every run in @runs {
    if is_within_step(estimate, run.result, @step) { is_within_step(result, run.result, @step) }
  } by {
    held_stays_near(@limits, estimate, run.result, @step)
  }

  @limits.passed_by(estimate) else estimate
}

// Which ways the answer can move from an estimate, which has roughly these slopes.
inline fn Forecast.room_at(self, estimate: F64, slopes: [Slopes]) -> Room {
  claim if @limits.ceiling is some(ceiling) and estimate >= ceiling { not result.can_rise }
  claim if @limits.floor is some(floor) and estimate <= floor { not result.can_fall }

  if @limits.passed_by(estimate) is some(limit) and not @is_on(limit, estimate, slopes) {
    return Room { can_rise: false, can_fall: false }
  }

  Room {
    can_rise: not (@limits.ceiling is some(ceiling) and @is_on(ceiling, estimate, slopes)),
    can_fall: not (@limits.floor is some(floor) and @is_on(floor, estimate, slopes)),
  }
}

// Whether floating-point error could be all that parts an estimate from a limit.
fn Forecast.is_on(self, limit: F64, estimate: F64, slopes: [Slopes]) -> Bool {
  claim if estimate == limit { result }

  if estimate == limit { return true }
  @surface.allowances.could_explain((estimate - limit).abs() / @step, slopes, @scales)
}
