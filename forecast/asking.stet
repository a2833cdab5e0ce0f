// Converts a question's values to places on the grid, and what's found there to the model's units.

part of sparsegrid

inline fn Forecast.estimate_and_steepest(self, values: [F64]) -> (F64, Steepest?) fails Refusal {
  claim succeeds == are_within(values, @assumptions)
  claim every run in @runs {
    if identical(values, run.values) { succeeds and is_within_step(result.0, run.result, @step) }
  }

  claim if succeeds and result.1 is some(steepest) { 0 <= steepest.axis < @assumptions.size }
  claim if succeeds and result.1 is some(steepest) {
    rises = (steepest.slope > 0.0) == (steepest.side is :above)
    not (rises and @limits.ceiling is some(ceiling) and result.0 >= ceiling)
      and not (not rises and @limits.floor is some(floor) and result.0 <= floor)
  }

  prove every at, run in @runs {
    if identical(values, run.values) { are_within(values, @assumptions) }
  } by {
    model_runs_within_ranges(self, at)
  }

  if values.size != @assumptions.size {
    fail :wrong_count(WrongCount { expected: @assumptions.size, given: values.size })
  }

  spots = List.filled_by(values.size, axis => {
    place = @scales[axis].place_of(values[axis]) else fail Refusal.out_of_range(OutOfRange {
      assumption: @assumptions[axis],
      value: values[axis],
    })

    Spot.at(place, @grid.depth)
  })

  (steps, steepest) =
    @surface.estimate_and_steepest(spots, (sum, slopes) => @room_at(sum * @step, slopes))
  estimate = @checked(steps, values) * @step
  prove estimate.is_nan() or estimate == steps * @step
  (estimate, steepest)
}

fn Forecast.driver_of(self, steepest: Steepest) -> Driver {
  claim result.side == steepest.side and result.assumption == steepest.axis
  claim if steepest.slope > 0.0 { not (result.slope < 0.0) } else { not (result.slope > 0.0) }

  range = @assumptions[steepest.axis]
  (change, width) = (steepest.slope * @step, range.high - range.low)

  // The change over the whole range can overflow where the change for one unit doesn't.
  slope = if change.is_finite() { change / width } else { steepest.slope * (@step / width) }
  Driver { assumption: steepest.axis, slope, side: steepest.side }
}
