// A floor and a ceiling for a forecast's answers.

part of sparsegrid

// These are in the model's units, and either can be left out.
pub data Limits { floor: F64? = none, ceiling: F64? = none }

// A limit isn't finite, or the floor isn't below the ceiling.
pub data BadLimits { limits: Limits }

BadLimits is Shown {
  fn text(self) -> Text {
    "limits have to be finite numbers, with the floor below the ceiling"
  }
}

// The model's result for these values is more than a step past a limit, so no answer there could
// both match the model and keep to the limits.
pub data BeyondLimits { values: List<F64>, result: F64 }

BeyondLimits is Shown {
  fn text(self) -> Text {
    "the model's result at {@values} is {@result}, which is more than a step outside the limits"
  }
}

fn Limits.are_good(self) -> Bool {
  match (@floor, @ceiling) {
    (some(floor), some(ceiling)) => floor.is_finite() and ceiling.is_finite() and floor < ceiling
    (some(limit), none) | (none, some(limit)) => limit.is_finite()
    (none, none) => true
  }
}

// The limit that a value is past, if any.
fn Limits.passed_by(self, value: F64) -> F64? {
  if @floor is some(floor) and value < floor { return floor }
  if @ceiling is some(ceiling) and value > ceiling { return ceiling }
  none
}

// Which ways the answer can move from this estimate.
fn Limits.room_at(self, value: F64) -> Room {
  if @passed_by(value) is not none { return Room { can_rise: false, can_fall: false } }
  Room { can_rise: @ceiling != value, can_fall: @floor != value }
}

// Whether no answer within the limits is within a step of this result. One that isn't finite has
// a refusal of its own.
internal fn Limits.rule_out(self, outcome: F64, step: F64) -> Bool {
  outcome.is_finite() and @passed_by(outcome) is some(limit) and (limit - outcome).abs() > step
}
