// The ways that a call can fail, and their messages. `GridError` is in grid.stet.

part of sparsegrid

pub type SampleError =
  | bad_step
  | bad_range(Assumption)
  | not_finite(List<F64>)
  | step_too_fine(List<F64>)

SampleError is Shown {
  fn text(self) -> Text {
    match self {
      :bad_step => "the rounding step has to be a finite number above 0"
      :bad_range(assumption) =>
        "{assumption.name} can't be sampled from {assumption.low} to {assumption.high}"
      :not_finite(values) => "the model's result at {values} isn't a finite number"
      :step_too_fine(values) => "the model's result at {values} is too large for the rounding step"
    }
  }
}

// A limit isn't finite, or the floor isn't below the ceiling.
pub data BadLimits { limits: Limits }

BadLimits is Shown {
  fn text(self) -> Text {
    "limits have to be finite numbers, with the floor below the ceiling"
  }
}

// The model's result for these values is more than a step past a limit, so no answer there could
// both match the model and keep to the limits.
pub data BeyondLimits { values: List<F64>, result: F64 }

BeyondLimits is Shown {
  fn text(self) -> Text {
    "the model's result at {@values} is {@result}, which is more than a step outside the limits"
  }
}

// A forecast can't be deepened to less than the depth that it has.
pub data LowerDepth { current: Int, given: Int }

LowerDepth is Shown {
  fn text(self) -> Text {
    "a forecast of depth {@current} can't be deepened to {@given}"
  }
}

pub data WrongCount { expected: Int, given: Int }
pub data OutOfRange { assumption: Assumption, value: F64 }
pub type Refusal = wrong_count(WrongCount) | out_of_range(OutOfRange)

Refusal is Shown {
  fn text(self) -> Text {
    match self {
      :wrong_count(count) => "the question has {count.given} values, and needs {count.expected}"
      :out_of_range(OutOfRange { assumption, value }) => {
        range = "{assumption.low} to {assumption.high}"
        "{assumption.name} is {value}, but was only sampled from {range}"
      }
    }
  }
}

pub data Labels { expected: Text, saved: Text }

// These are checked for in this order.
pub type LoadError = not_a_forecast | unknown_version(Int) | damaged | other_label(Labels)

LoadError is Shown {
  fn text(self) -> Text {
    match self {
      :not_a_forecast => "this isn't a saved forecast"
      :unknown_version(version) => "the forecast is saved in an unknown format, version {version}"
      :damaged => "the saved forecast is damaged"
      :other_label(labels) =>
        "the saved forecast is labeled \"{labels.saved}\", and not \"{labels.expected}\""
    }
  }
}
