import codec
import sparsegrid { Assumption, Forecast, Labels, Limits, LoadError, Miss, OutOfRange }
import ./helpers {
  Axes, Depth, any_assumptions, appeal, between, expect_same, noise, square, squares,
}
import ./limit_helpers { expect_zero_to_cap, matching, zero_to_cap }

test "a loaded forecast answers, refuses and saves as the first one did" {
  bytes = appeal().save("v1")
  loaded = Forecast.load(bytes, "v1")
  answer = loaded.ask([420.0, 35.0])
  expect answer.value.to_fixed(6) == "12200.000000"
  expect answer.driver is some(driver)
    and driver.assumption == 1
    and driver.slope.is_near(420.0, 1e-9)
  expect loaded.ask([900.0, 35.0]) fails :out_of_range(OutOfRange {
    assumption: Assumption { name: "donors", .. },
    ..,
  })

  expect loaded.last_miss() == Miss { correction: 0.0, position: 29 }
  expect loaded.save("v1") == bytes
}

// The results run from under a step to 2^49 steps, so the blocks have all sorts of widths.
test "a loaded forecast is the same to the last bit" (
  axes: Axes,
  depth: Depth,
  seed: Int,
  label: Text,
) {
  (ranges, step) = (any_assumptions(axes, seed), 1.1 * 2.0.powi(2 - seed.floor_mod(50)))
  forecast = Forecast.sample(ranges, depth, step, values => noise(values, seed))
  loaded = Forecast.load(forecast.save(label), label)
  expect_same(loaded, forecast)
  expect loaded.save(label) == forecast.save(label)
}

test "saving and loading keep names and ranges exactly" {
  ranges = ["", "Spenden (€)", "Spenden (€)", "two\nlines"].map(name => Assumption {
    name,
    low: 0.1,
    high: 0.7,
  })

  bytes = Forecast.sample(ranges, 2, 0.01, values => values.sum()).save("")
  expect Forecast.load(bytes, "").assumptions == ranges
}

test "a saved range that ends at -0 keeps its sign" {
  bytes = Forecast.sample([between(-1.0, -0.0)], 2, 0.01, values => values[0]).save("")
  expect Forecast.load(bytes, "").assumptions[0].high.bits() == 1 << 63
}

test "saving and loading keep the limits" {
  expect_zero_to_cap(Forecast.load(matching(zero_to_cap).save("v1"), "v1"))

  limits = each(zero_to_cap, Limits { floor: -2.5 }, Limits { ceiling: 12_000.25 })
  bytes = matching(limits).save("v1")
  loaded = Forecast.load(bytes, "v1")
  expect loaded.limits == limits and loaded.save("v1") == bytes
  expect_same(loaded, matching(limits))
}

// These were written from FORMAT.md by another program. Users have bytes like them, so they have to
// load in every later version.
const documented_example =
  "895347460d0a1a0a0100000002763101000000000000d03f0101780000000000000000000000000000204002"
    + "0100800102097f0000026ac891cd4cda4b9f"

const three_axes =
  "895347460d0a1a0a01000000054dc3a4727a03000000000000d03f0301610000000000000000000000000000"
    + "204003e282ac00000000000010c0000000000000104000000000000000f03f0000000000003140100100a002"
    + "02082f00a8020cff690000c802082f0098020417c0040eff78802400008001f20200a014080fffd7011836b8"
    + "1a001300095803b401000008020417c00404170ccc040cff1100069000030004000004008805100dff130c05"
    + "a0000c8003700006000000d004a0001c800130000e800490080b3f2c000008410802108010840404170cccad"
    + "9aa68a783f22ad"

fn lumpy(x: [F64]) -> F64 {
  x[0].powi(3) * x[1] - (x[1] * x[2]).powi(2) + x[0] * x[1] * x[2] + max(x[0] * x[2], 30.0)
}

test "version 1 is just as FORMAT.md describes it" {
  ranges = [
    Assumption { name: "a", low: 0.0, high: 8.0 },
    Assumption { name: "€", low: -4.0, high: 4.0 },
    Assumption { name: "", low: 1.0, high: 17.0 },
  ]

  for (hex, label, forecast) in [
    (documented_example, "v1", squares(1)),
    (three_axes, "März", Forecast.sample(ranges, 3, 0.25, lumpy)),
  ] {
    expect codec.hex(forecast.save(label)) == hex
    expect_same(Forecast.load(codec.from_hex(hex) else panic("it's hex"), label), forecast)
  }
}

test "a forecast that was saved before there were limits loads with none" {
  loaded = Forecast.load(codec.from_hex(documented_example) else panic("it's hex"), "v1")
  expect loaded.limits.floor is none and loaded.limits.ceiling is none
  expect loaded.ask([3.0]).value == 12.0
}

// These were written from FORMAT.md by another program too.
const with_a_floor =
  "895347460d0a1a0a0200000002763101000000000000d03f0101780000000000000000000000000000204002"
    + "0100800102097f0000020100000000000004c00066f83d381cbf8f73"

const with_both_limits =
  "895347460d0a1a0a0200000002763101000000000000d03f0101780000000000000000000000000000204002"
    + "0100800102097f0000020100000000000000000100000000001050408ef088b6f675b77a"

test "version 2 is just as FORMAT.md describes it, and is only for a forecast with a limit" {
  (hex, limits) = each(
    (with_a_floor, Limits { floor: -2.5 }),
    (with_both_limits, Limits { floor: 0.0, ceiling: 64.25 }),
    (documented_example, Limits {}),
  )

  forecast = Forecast.sample_within([between(0.0, 8.0)], 1, 0.25, limits, square)
  expect codec.hex(forecast.save("v1")) == hex
  expect_same(Forecast.load(codec.from_hex(hex) else panic("it's hex"), "v1"), forecast)
}

fn refusal_of(bytes: [u8], label: Str = "v1") -> LoadError? {
  _ = Forecast.load(bytes, label) catch error { return error }
  none
}

test "loading with another label is refused, with both labels" {
  expected = each("v2", "", "V1", "v1 ", "v")
  expect refusal_of(appeal().save("v1"), expected) == :other_label(Labels { expected, saved: "v1" })
}

test "bytes without the signature aren't a saved forecast" {
  expect refusal_of(each("", "donors,gift")) == :not_a_forecast
}

fn limited_squares() -> Forecast {
  Forecast.sample_within([between(0.0, 8.0)], 2, 0.25, Limits { floor: 0.0, ceiling: 64.0 }, square)
}

test "bytes that are cut short or added to are refused" {
  (bytes, label) = (each(appeal(), limited_squares()).save("v1"), each("v1", "v2"))
  for size in 0..bytes.size {
    expect refusal_of(bytes[..size], label) == if size < 8 { :not_a_forecast } else { :damaged }
  }

  expect refusal_of(bytes + [0], label) == :damaged
  expect refusal_of(bytes + bytes, label) == :damaged
}

test "a change to any one byte is refused, and never as another label" {
  (forecast, version) = each((appeal(), 1), (limited_squares(), 2))
  var bytes = forecast.save("v1")
  for at in 0..bytes.size {
    for change in 1..256 {
      bytes[at] ^= u8(change)
      expected: LoadError = match at {
        0..=7 => :not_a_forecast
        8 if (version ^ change) is 1 | 2 => :damaged
        8..=11 => :unknown_version(version ^ (change << (8 * (at - 8))))
        else => :damaged
      }

      expect refusal_of(bytes) == expected
      bytes[at] ^= u8(change)
    }
  }
}

test "a later version is refused as that, whatever follows its number" {
  expect refusal_of(appeal().save("v1")[..8].list() + [3, 0, 0, 0]) == :unknown_version(3)
}

test "a refusal to load says what's wrong" {
  errors: List<LoadError> = [
    :not_a_forecast,
    :unknown_version(2),
    :damaged,
    :other_label(Labels { expected: "v2", saved: "v1" }),
  ]

  expect errors.map(error => "{error}") == [
    "this isn't a saved forecast",
    "the forecast is saved in an unknown format, version 2",
    "the saved forecast is damaged",
    `the saved forecast is labeled "v1", and not "v2"`,
  ]
}
