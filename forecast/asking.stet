// Converts a question's values to spots on the grid, and the steepest slope there to a driver.

part of sparsegrid

// Finds each value's spot on its axis, or refuses the question.
inline fn Forecast.spots_for(self, values: [F64]) -> List<Spot> fails Refusal {
  claim succeeds == are_within(values, @assumptions)
  claim every run in @runs {
    if identical(values, run.values) { succeeds }
  }

  claim if succeeds {
    result.size == @grid.axes and every spot in result { spot.fits(@grid.depth) }
  }

  prove every at, run in @runs {
    if identical(values, run.values) { are_within(values, @assumptions) }
  } by {
    model_runs_within_ranges(self, at)
  }

  if values.size != @assumptions.size {
    fail :wrong_count(WrongCount { expected: @assumptions.size, given: values.size })
  }

  List.filled_by(values.size, axis => {
    place = @scales[axis].place_of(values[axis]) else fail Refusal.out_of_range(OutOfRange {
      assumption: @assumptions[axis],
      value: values[axis],
    })

    Spot.at(place, @grid.depth)
  })
}

// Converts a slope from steps over the whole range to the model's units for each of the
// assumption's.
fn Forecast.driver_of(self, steepest: Steepest) -> Driver {
  claim result.side == steepest.side and result.assumption == steepest.axis
  claim if steepest.slope > 0.0 { not (result.slope < 0.0) } else { not (result.slope > 0.0) }

  range = @assumptions[steepest.axis]
  (change, width) = (steepest.slope * @step, range.high - range.low)

  // The change over the whole range can overflow where the change for one unit doesn't.
  slope = if change.is_finite() { change / width } else { steepest.slope * (@step / width) }
  Driver { assumption: steepest.axis, slope, side: steepest.side }
}
