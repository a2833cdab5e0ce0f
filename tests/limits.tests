// Answers that are held to a floor or a ceiling, and which limits are accepted.
import sparsegrid { BadLimits, Forecast, Limits }
import ./helpers {
  Axes, Depth, any_assumptions, any_values, between, expect_same, never_called, noise,
}
import ./limit_helpers {
  donors_and_gift, expect_zero_to_cap, held_at, matched, matching, zero_to_cap,
}

test "an estimate past a limit is answered as that limit, with no driver" {
  expect_zero_to_cap(matching(zero_to_cap))
}

test "either limit can be left out, and needn't be a multiple of the step" {
  (limits, low, high) = each(
    (Limits {}, -4000.0, 15_200.0),
    (Limits { floor: -2.5 }, -2.5, 15_200.0),
    (Limits { ceiling: 12_000.25 }, -4000.0, 12_000.25),
  )

  forecast = matching(limits)
  expect forecast.limits == limits
  expect forecast.ask([50.0, 10.0]).value == low and forecast.ask([380.0, 76.0]).value == high
}

test "giving neither limit is the same as sampling without them" {
  expect_same(matching(Limits {}), Forecast.sample(donors_and_gift, 1, 1.0, matched))
}

test "an estimate that's too large for an F64 is past the limit on its side" {
  (sign, most) = (each(1.0, -1.0), F64.max_value())
  (ranges, limits) = (List.filled(2, between(0.0, 2.0)), Limits { floor: -most, ceiling: most })
  forecast = Forecast.sample_within(ranges, 1, 1e300, limits, values => {
    if values.has(2.0) { sign * 1.5e308 } else { 0.0 }
  })

  expect forecast.ask([2.0, 2.0]) == held_at(sign * most)
  expect forecast.estimate([2.0, 2.0]) == sign * F64.infinity()
}

// The model is often at a limit, so many estimates are past one.
test "limits change no estimate, no last miss and no answer that's strictly within them" (
  axes: Axes,
  depth: Depth,
  seed: Int,
) {
  (ranges, floor, ceiling) = (any_assumptions(axes, seed), -0.333, 0.456)
  plain = Forecast.sample(ranges, depth, 0.01, x => noise(x, seed).clamp(floor, ceiling))
  limited = Forecast.sample_within(ranges, depth, 0.01, Limits { floor, ceiling }, x => {
    noise(x, seed).clamp(floor, ceiling)
  })

  expect limited.last_miss() == plain.last_miss()
  for position in 0..plain.grid.size {
    sampled = plain.values_at(position) else panic("every position has values")
    expect (limited.ask(sampled).value - noise(sampled, seed).clamp(floor, ceiling)).abs() <= 0.01
    for values in [sampled, any_values(ranges, position)] {
      estimate = plain.ask(values)
      expect limited.estimate(values).bits() == estimate.value.bits()
      expect plain.estimate(values).bits() == estimate.value.bits()
      value = estimate.value.clamp(floor, ceiling)
      expect limited.ask(values) == if value == estimate.value { estimate } else { held_at(value) }
    }
  }
}

test "bad limits are refused before the model runs, and before other bad settings" {
  limits = each(
    Limits { floor: F64.nan() },
    Limits { floor: -F64.infinity() },
    Limits { ceiling: F64.infinity() },
    Limits { floor: 0.0, ceiling: F64.nan() },
    Limits { floor: 0.0, ceiling: F64.infinity() },
    Limits { floor: -F64.infinity(), ceiling: 0.0 },
    Limits { floor: 5.0, ceiling: 5.0 },
    Limits { floor: -0.0, ceiling: 0.0 },
    Limits { floor: 12_000.0, ceiling: 0.0 },
  )

  step = each(1.0, 0.0)
  expect Forecast.sample_within(donors_and_gift, 1, step, limits, never_called) fails BadLimits(e)
    and "{e}" == "limits have to be finite numbers, with the floor below the ceiling"
}
