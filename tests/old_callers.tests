// Programs may match on every way that a call can fail. These stop compiling if a call gains a new
// kind of failure, or an error gains a case, and so would those programs.
import sparsegrid { BeyondLimits, Forecast, GridError, LowerDepth, SampleError }
import ./helpers { between, square, squares }

fn blame(error: SampleError) -> Str {
  match error {
    :bad_step | :bad_range(_) => "settings"
    :not_finite(_) | :step_too_fine(_) => "model"
  }
}

test "a match on all of sampling's failures still compiles" {
  _ = Forecast.sample([between(0.0, 8.0)], depth: 1, step: 0.0, model: square) catch error {
    match error {
      GridError(_) => panic("the grid is a good one")
      SampleError(found) => expect blame(found) == "settings"
    }

    return
  }

  panic("the step is a bad one")
}

test "a match on all of deepening's failures still compiles" {
  _ = squares(1).deepen(depth: 2, model: _ => F64.nan()) catch error {
    match error {
      LowerDepth(_) | GridError(_) => panic("the depth is a good one")
      BeyondLimits(_) => panic("there are no limits")
      SampleError(found) => expect blame(found) == "model"
    }

    return
  }

  panic("the result is a bad one")
}
