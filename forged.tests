// Bytes that were made on purpose, so that their checksum fits.
import crc
import random
import ./sparsegrid { BeyondLimits, Forecast, Limits, SampleError }
import ./packed { Strip }
import ./format { Contents, decode, encode }
import ./tests/helpers { Axes, Depth, any_assumptions, any_values, appeal, between, noise }

// Asks at the sampled points, beside them and anywhere. Only a crash could fail this.
fn exercise(forecast: Forecast) {
  for position in 0..forecast.grid.size {
    var values = forecast.values_at(position) else panic("every position has values")
    _ = forecast.ask(values)
    axis = position % values.size
    range = forecast.assumptions[axis]
    values[axis] = values[axis].nextafter(if position % 3 == 0 { range.low } else { range.high })
    _ = forecast.ask(values)
    _ = forecast.ask(any_values(forecast.assumptions, position))
  }

  expect 0 < forecast.last_miss().position < forecast.grid.size
  expect Forecast.load(forecast.save(""), "").save("") == forecast.save("")
  _ = forecast.deepen(forecast.grid.depth + 1, _ => 1.0) catch error {
    is_past = forecast.limits.rule_out(1.0, forecast.step)
    expect if is_past { error is BeyondLimits(_) } else { error is SampleError(_) }
  }
}

test "any one byte can be forged without a crash" {
  set_time_limit(120s)
  limits = each(Limits {}, Limits { floor: -1.0, ceiling: 1.0 })
  forecast = Forecast.sample_within(any_assumptions(2, 1), 2, 0.001, limits, x => noise(x, 1))
  original = forecast.save("")
  var loads = 0
  for at in 12..original.size - 8 {
    for change in 1..256 {
      var bytes = original[..original.size - 8].list()
      bytes[at] ^= u8(change)
      bytes.put_le64(crc.crc64(0, bytes))
      forged = Forecast.load(bytes, "") catch error {
        expect error == :damaged
        continue
      }

      exercise(forged)
      loads += 1
    }
  }

  expect loads > 1000
}

// No model could give most of these, whose sums lose digits or overflow the step.
test "any corrections can be forged without a crash" (axes: Axes, depth: Depth, seed: Int) {
  original = Forecast.sample(any_assumptions(axes, seed), depth, 1.0, _ => 0.0).save("")
  var contents = decode(original), rng = random.new(seed)
  junk = List.filled_by(4096, _ => u8(rng.below(256)))
  contents.step = [1.0, 5e-324, F64.max_value()][rng.below(3)]
  for edit strip in contents.strips {
    (size, width, first) = (strip.size, u32([0, 54, rng.below(55)][rng.below(3)]), rng.below(2048))
    room = (1 << 54) - (1 << Int(width)) + 1
    lowest = [0, room, rng.below(room)][rng.below(3)] - (1 << 53)
    strip = Strip { size, width, lowest, bytes: junk[first..first + (size * width + 7) / 8] }
  }

  exercise(Forecast.load(encode(contents), ""))
}

// It's damaged whichever label is expected.
fn expect_damaged(contents: Contents) {
  for label in ["v1", "v2"] { expect Forecast.load(encode(contents), label) fails :damaged }
}

test "a saved step that sampling would refuse is damaged" {
  bytes = appeal().save("v1")
  expect_damaged(Contents { ..decode(bytes), step: each(0.0, -0.01, F64.nan(), F64.infinity()) })
}

test "a saved range that sampling would refuse is damaged" {
  (low, high) = each(
    (1.0, 1.0),
    (2.0, 1.0),
    (F64.nan(), 1.0),
    (0.0, F64.infinity()),
    (-1e308, 1e308),
    (1e15, 1e15 + 32.0),
  )

  bytes = appeal().save("v1")
  var contents = decode(bytes)
  contents.assumptions[each(0, 1)] = between(low, high)
  expect_damaged(contents)
}

test "saved limits that sampling would refuse are damaged" {
  limits = each(
    Limits { floor: F64.nan() },
    Limits { ceiling: F64.infinity() },
    Limits { floor: 5.0, ceiling: 5.0 },
    Limits { floor: 12_000.0, ceiling: 0.0 },
  )

  bytes = appeal().save("v1")
  expect_damaged(Contents { ..decode(bytes), limits })
}

test "a saved grid that sampling would refuse, or that the blocks aren't for, is damaged" {
  bytes = appeal().save("v1")
  expect_damaged(Contents { ..decode(bytes), depth: each(0, 3, 5, 27, 31, 32, 1 << 56) })
  assumptions = List.filled(each(0, 1, 3, 1000), between(0.0, 1.0))
  expect_damaged(Contents { ..decode(bytes), assumptions })
}

const one_bit: List<u8> = [1]

test "a saved correction of over 2^53 steps is damaged" {
  bytes = appeal().save("v1")
  var contents = decode(bytes)
  contents.strips[0] = Strip { size: 1, width: 1, lowest: (1 << 53) - 1, bytes: one_bit }
  expect Forecast.load(encode(contents), "v1").ask([300.0, 50.0]).value == F64(1 << 53) * 0.01
  contents.strips[0] = Strip { size: 1, width: 1, lowest: 1 << 53, bytes: one_bit }
  expect_damaged(contents)
}
