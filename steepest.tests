fn rising(slope: F64) -> Slopes { Slopes { above: slope, below: slope } }

test "an axis that only looks less steep, by up to the slope error on each, still wins" {
  exact = [rising(10.0), rising(10.5)]
  found = steepest_of([11.0, 9.5].map(rising), 1.0, 0.25, axis => exact[axis])
  expect found == Steepest { axis: 1, side: :above, slope: 10.5 }
}

test "an axis that can't be the steepest gets no exact slope" {
  found = steepest_of([7.0, -10.0].map(rising), 1.0, 0.25, axis => {
    if axis == 0 { panic("the first axis is too flat to try") }
    Slopes { above: 3.0, below: -10.0 }
  })

  expect found == Steepest { axis: 1, side: :below, slope: -10.0 }
}

test "an earlier axis that's within the tie width wins, however much less steep it looks" {
  exact = [rising(10.25), rising(10.5)]
  found = steepest_of([9.25, 11.5].map(rising), 1.0, 0.25, axis => exact[axis])
  expect found == Steepest { axis: 0, side: :above, slope: 10.25 }
}

test "a slope that's within the tie width of 0 isn't named, even if it's close to the steepest" {
  exact = [rising(0.25), rising(0.375)]
  expect steepest_of(exact, 1.0, 0.25, axis => exact[axis])?.axis == 1
  expect steepest_of(exact[..1], 1.0, 0.25, axis => exact[axis]) is none
}

test "if every rough slope is 0, no axis gets an exact one, unless the slope error could hide it" {
  rough = [0.0, 0.0].map(rising)
  expect steepest_of(rough, 0.25, 0.25, _ => panic("every axis is too flat to try")) is none
  expect steepest_of(rough, 1.0, 0.5, axis => rising(F64(axis)))?.axis == 1
}
