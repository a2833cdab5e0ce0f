// Times a fundraising forecast as a page of sliders would use it. Each line ends with a digest of
// every bit of every answer, so two builds can be compared.
import random
import sparsegrid { Answer, Assumption, Forecast }

const assumptions: List<Assumption> = [
  Assumption { name: "letters", low: 50_000.0, high: 250_000.0 },
  Assumption { name: "response rate (%)", low: 1.0, high: 3.0 },
  Assumption { name: "first gift ($)", low: 45.0, high: 95.0 },
  Assumption { name: "monthly givers (%)", low: 5.0, high: 25.0 },
  Assumption { name: "monthly gift ($)", low: 10.0, high: 30.0 },
  Assumption { name: "monthly lapses (%)", low: 1.0, high: 5.0 },
  Assumption { name: "cost of a letter ($)", low: 0.4, high: 1.2 },
  Assumption { name: "matched share (%)", low: 0.0, high: 100.0 },
]

const match_cap = 100_000.0

fn net_income(values: [F64]) -> F64 {
  [letters, response, first_gift, converts, monthly_gift, lapses, cost, matched] = values else {
    panic("the model gets one value for each assumption")
  }

  donors = letters * response / 100.0 / (1.0 + letters / 1e6)
  gifts = donors * first_gift
  months = (1.0 - (-0.36 * lapses).exp()) / lapses * 100.0
  pledges = donors * converts / 100.0 * monthly_gift * months
  gifts + pledges + min(gifts * matched / 100.0, match_cap) - letters * cost
}

fn slider_value(range: Assumption, hundredths: Int) -> F64 {
  if hundredths == 100 { return range.high }
  range.low + (range.high - range.low) * F64(hundredths) / 100.0
}

fn with_answer(digest: u64, answer: Answer) -> u64 {
  var bits = answer.value.bits()
  if answer.driver is some(driver) {
    bits ^= driver.slope.bits().rotate_left(17) +% u64(2 * driver.assumption + Int(driver.side))
  }

  (digest.rotate_left(5) ^ bits) *% 0x9e37_79b9_7f4a_7c15
}

// Drags one slider after another across its range, and often leaves it at its middle or an end.
fn drag_sliders(forecast: Forecast, count: Int) -> u64 {
  var rng = random.new(1), digest: u64 = 0, axis = 0
  var values = assumptions.map(range => slider_value(range, 50))
  for question in 0..count {
    hundredths = question % 101
    values[axis] = slider_value(assumptions[axis], hundredths)
    digest = with_answer(digest, forecast.ask(values))
    if hundredths == 100 {
      stops = [50, 50, 0, 100, rng.below(101), rng.below(101)]
      values[axis] = slider_value(assumptions[axis], stops[rng.below(stops.size)])
      axis = rng.below(assumptions.size)
    }
  }

  digest
}

fn ask_anywhere(forecast: Forecast, count: Int) -> u64 {
  var rng = random.new(2), digest: u64 = 0, values = List.filled(assumptions.size, 0.0)
  for _ in 0..count {
    for axis, range in assumptions {
      values[axis] = range.low + (range.high - range.low) * rng.float()
    }

    digest = with_answer(digest, forecast.ask(values))
  }

  digest
}

fn time<E>(name: Str, count: Int, ask: fn(Int) -> u64 fails E) {
  start = Clock.monotonic()
  digest = ask(count)
  took = Clock.monotonic() - start
  micros = (took.float_seconds() * 1e6 / F64(count)).to_fixed(2)
  Console.print("  {count} {name}: {took}, {micros} µs each, digest {digest}")
}

fn timed<T, E>(name: Str, work: fn() -> T fails E) -> T {
  start = Clock.monotonic()
  result = work()
  Console.print("  {name}: {Clock.monotonic() - start}")
  result
}

fn main() {
  for (depth, questions) in [(5, 1_000_000), (7, 200_000), (9, 20_000)] {
    start = Clock.monotonic()
    forecast = Forecast.sample(assumptions, depth, 0.01, net_income)
    took = Clock.monotonic() - start
    sizes = "{forecast.grid.size} points in {forecast.packed_size()} bytes"
    Console.print("depth {depth}: {sizes}, sampled in {took}")

    time("drags", questions / 2, count => drag_sliders(forecast, count))
    time("anywhere", questions / 2, count => ask_anywhere(forecast, count))

    bytes = timed("saving", () => forecast.save("v1"))
    loaded = timed("loading {bytes.size} bytes", () => Forecast.load(bytes, "v1"))
    time("anywhere, once loaded", questions / 2, count => ask_anywhere(loaded, count))
    miss = timed("the last miss", () => loaded.last_miss())
    Console.print("  it's {miss.correction.to_fixed(2)}, at position {miss.position}")
    _ = timed("deepening by one", () => loaded.deepen(depth + 1, net_income))
  }
}
