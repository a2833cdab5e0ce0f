# sparsegrid
A Stet package that answers what-if questions without rerunning a slow model. You pass the model in
once, and it's run on a sparse grid: with eight assumptions, 15,713 points give each range 33 stops,
where a full grid would take 1.4 trillion. Only each point's correction to the coarser estimate is
kept, packed into bits with no coordinates. A question then takes a few microseconds, and gives the
estimate and the assumption that moves it most nearby. A forecast can be saved, loaded in another
program, and deepened later without rerunning the points that it has.

Add it with `stet add PATH/TO/THIS/FOLDER local/sparsegrid`, and then:

```stet
import local/sparsegrid { Assumption, Forecast }

fn main() {
  assumptions = [
    Assumption { name: "donors", low: 100.0, high: 500.0 },
    Assumption { name: "average gift", low: 20.0, high: 80.0 },
  ]

  // The model gets one value for each assumption, and its results are kept to the cent.
  forecast = Forecast.sample(assumptions, depth: 4, step: 0.01, model: x => x[0] * x[1] - 2500.0)

  answer = forecast.ask([420.0, 35.0])
  Console.print("net: {answer.value.to_fixed(2)}")  // net: 12200.00
  if answer.driver is some(driver) {
    name = assumptions[driver.assumption].name
    Console.print("{name}: {driver.slope.to_fixed(2)} a unit")  // average gift: 420.00 a unit
  }

  // donors is 900, but was only sampled from 100 to 500
  _ = forecast.ask([900.0, 35.0]) catch refusal { Console.print("{refusal}") }
}
```

demo/main.stet is a fundraising forecast with eight assumptions. Build and run it with
`stet build demo/main.stet -o tmp/demo && tmp/demo`.

| Call | What it does |
|-|-|
| `Forecast.sample(assumptions, depth, step, model)` | Runs the model once for each point. It fails on bad settings, on a result that can't be kept to the step, or with the model's own failure. |
| `Forecast.sample_within(assumptions, depth, step, limits, model)` | The same, with a floor, a ceiling or both for the answers. It can also fail with `BadLimits` or `BeyondLimits`. |
| `forecast.limits` | Has the `floor` and the `ceiling`. Each is none if it wasn't given. |
| `forecast.ask(values)` | Returns the estimate, held to any limits, and its driver. It refuses a question outside the ranges. |
| `forecast.estimate(values)` | Returns exactly the value that `ask` would without limits. It takes no longer, and refuses the same questions. |
| `forecast.save(label)` | Returns bytes for you to store. The label is any text that names your model's version. |
| `Forecast.load(bytes, label)` | Returns the saved forecast, without the model. It fails with a `LoadError`. |
| `forecast.deepen(depth, model)` | Returns a deeper forecast, and runs the model only for the new points. It fails as `sample` does, or with `BeyondLimits` or `LowerDepth`. |
| `forecast.last_miss()` | Returns the finest layer's largest correction, and its position. |
| `forecast.values_at(position)` | Returns the values that were sampled for an array position. |
| `forecast.packed_size()` | Returns the array's size in bytes. |
| `Grid.new(axes, depth).size` | Says how often the model would run, before you commit to it. |
| `grid.point_at(position)`, `grid.position_of(point)` | Convert between a position and a point, which is a level and an index on each axis. A forecast's grid is `forecast.grid`. |

## A floor and a ceiling
Between the sampled points, an estimate can go where the model never does, such as over a cap. To
keep the answers within limits, give either or both when you sample, in your model's units:

```stet
import local/sparsegrid { Assumption, Forecast, Limits }

fn main() {
  assumptions = [
    Assumption { name: "donors", low: 0.0, high: 400.0 },
    Assumption { name: "gift", low: 0.0, high: 80.0 },
  ]

  limits = Limits { floor: 0.0, ceiling: 12_000.0 }
  forecast = Forecast.sample_within(assumptions, depth: 1, step: 1.0, limits, model: x => {
    min(x[0] * x[1], 12_000.0)
  })

  // 0, from an estimate of -4000
  // 7000, from an estimate of 7000
  // 12000, from an estimate of 15200
  for values in [[50.0, 10.0], [150.0, 50.0], [380.0, 76.0]] {
    Console.print("{forecast.ask(values).value}, from an estimate of {forecast.estimate(values)}")
  }
}
```

An estimate that's past a limit is answered as exactly that limit, with no driver. Other values and
the last miss are what they'd be without limits. So limits hide an overshoot, but don't make the
estimates near it any better. They stay with the forecast when it's saved, loaded or deepened.

On a limit, a slope that leads past it counts as 0, and the steepest of the rest is the driver. If
none is left, there's no driver. Here (200, 0) answers 0 and names the gift, above, since fewer
donors couldn't lower that answer, and more would raise it less. An estimate that's within
floating-point rounding of a limit, on either side, counts as on it, and so can have a driver. One
that's half a step or more away never counts.

**No driver doesn't mean that no slider matters.** Rounding to the step can leave an estimate just
past a cap, with no driver, although a small drag would move the answer. With x from 0 to 8, take
2x capped at 15.6, at depth 1 with a step of 1 and that ceiling. Then 8 answers 15.6 with no driver,
from an estimate of 16, but 7.75 answers 15.5.

**A cap, like a jump, can put estimates far off,** and an answer that was held to a limit looks like
any other. Take eight assumptions from 0 to 1, and 120,000 × a × b + 10,000 × the sum of the other
six, capped at 50,000, at depth 5 with a floor of 0 and a ceiling of 50,000. With a and b at 0.9 and
the rest at 0, the model gives 50,000, but the answer is 0, from an estimate of −94,000. So when an
answer equals a limit, get its `estimate`, and distrust the answer if that's far past.

A limit needn't be a multiple of the step. It has to be finite, and a floor has to be below its
ceiling, or sampling fails with `BadLimits` before the model runs.

**The model has to keep to the limits too,** as this one does with `min`. If a result is more than a
step past one, no answer there could both match the model and keep to the limit. Sampling or
deepening then stops with `BeyondLimits`, which has the values and the result. **A program that
lists all of `deepen`'s failures,** in a `match` or after `fails`, may have to add `BeyondLimits`,
even if its forecasts have no limits.

## Keeping a forecast, and deepening it
```stet
// In the program that samples:
io.save("appeal.forecast", forecast.save(label: "v1"))

// In the one that has the sliders:
loaded = Forecast.load(io.read("appeal.forecast"), label: "v1")

// Later, with the same model:
deeper = loaded.deepen(depth: 6, model: x => x[0] * x[1] - 2500.0)
```

A loaded forecast gives the same answers as the saved one, to the last bit, and as quickly. The same
forecast and label always give the same bytes, which FORMAT.md describes. For eight assumptions at
depth 9, they're about 2 KB more than the packed array, and load in a few milliseconds.

Loading refuses with the first of these that applies:

| `LoadError` | Why |
|-|-|
| `:not_a_forecast` | The bytes don't start as a saved forecast does. |
| `:unknown_version(n)` | They're in a version of the format that this package doesn't know. |
| `:damaged` | They were cut short, added to or changed, or have settings that sampling would refuse. |
| `:other_label(labels)` | `labels.saved` isn't `labels.expected`. |

The checksum is for accidents. Bytes that were made on purpose can give a forecast with any answers,
and one of billions of points can take over ten seconds to load.

**Deepening can't know that you gave it the same model.** With another, it mixes the old model's
results with the new one's, and nothing warns you. So change the label whenever the model changes,
and sample afresh. With the same model, the result is just what sampling at that depth would give.
The old forecast stays as it was, but a failure loses the new runs, so with a slow model go one
depth at a time, and save each.

## Choosing the depth and the step
The depth cuts each range into 2^depth cells, and is also how many assumptions can leave their
middles at once in a sample. These are for a fundraising forecast with eight assumptions that's kept
to the cent (bench/load.stet), on one core of a shared Intel Xeon, where times vary by a third:

| Depth | Model runs | Packed array | Sampling a cheap model | A question anywhere | A slider's drag |
|-|-:|-:|-:|-:|-:|
| 5 | 15,713 | 29 KB | 2.4 ms | 3.8 µs | 6 µs |
| 7 | 190,881 | 331 KB | 28 ms | 12 µs | 13 µs |
| 9 | 1,863,937 | 3.1 MB | 250 ms | 50 µs | 34 µs |

A drag's time is for each of its questions, with many of the other sliders at a middle or an end.
Without AVX-512, questions take up to twice as long. bench/main.stet times other grids.

The array's size depends on how smooth the model is, and on the step. While it runs, sampling needs
more than that: about a byte a point for a smooth model, and more for a rough one, above all with
just one assumption. One at depth 25, with a step of 0.01, took 2.6 bytes a point more for results
drawn from 0 to 1,000,000, and 4.1 for results up to 10^12. A grid of 4.2 billion points took seven
minutes and 2 GB (slow/point_limit.stet). Deepening needs the same, besides the old forecast.

**The last miss** is how far off the forecast one depth shallower was, at the new point where it was
furthest off. It's in your model's units, and is positive if the model was higher. Watch it as you
deepen. These are for x from 0 to 8:

| Depth | 2 | 3 | 4 | 5 | 6 |
|-|-:|-:|-:|-:|-:|
| x² | -4.00 | -1.00 | -0.25 | -0.06 | -0.02 |
| x², plus 100 once x is over 3.3 | -54.00 | -51.00 | 49.75 | -50.06 | 49.98 |

On a smooth model it shrinks with each depth, once the grid is fine enough to see the model's shape.
At a jump it stays near half the jump, and more depth only narrows the stretch that's wrong. To see
where that is, call `forecast.values_at(miss.position)`.

**A small last miss doesn't mean that you can stop,** even on a smooth model, and even at several
depths in a row. It knows nothing of what the model does between the sampled points, so it's no
bound on an answer's error. With x from 0 to 48 months, 1,000 + 500 × sin(2πx / 12) is 1,000 at
every point of depths 1, 2 and 3, so their last misses are all 0. There month 3 answers 1,000, and
the model gives 1,500. Only at depth 4 is the last miss 500 in size. A product of more assumptions
than the depth can hide in the same way.

**To check a depth before you trust it,** run your model at questions that weren't sampled, and
compare. Draw them at random from the whole of the ranges, since round values tend to be on grid
lines, and add any that matter most to you. With `import random`:

```stet
var rng = random.new(1), worst = 0.0
for _ in 0..100 {
  values = forecast.assumptions.map(range => range.low + (range.high - range.low) * rng.float())
  worst = max(worst, (forecast.estimate(values) - model(values)).abs())
}
```

Deepen until `worst` is small enough for you. For those months it's 500 at depths 1 to 3, 105 at
depth 4 and 9 at depth 6. If your model is slow, keep its results for these questions, and use them
at each depth. This is no bound either, since a narrow spike can fall between the questions too.

**The step is only promised at sampled points.** Between them the answer is an estimate, which is
good for a smooth model and poor near a jump or a cap. Rounding adds up there too, to over a hundred
steps on a deep grid, and it blurs the slopes. So choose a step far finer than you need, which costs
a bit a point for each halving.

**The driver is the estimate's, and not the model's.** Near a cap or a threshold that isn't on a
grid line, they can differ. And where the model is flat, rounding to the step can still leave a
small slope, which names a driver. So look at the slope before you show one.

## How sure it is
What this says of `sample` goes for `sample_within` too.

**Proved, of the grid and sampling**
- Every point of a grid has exactly one array position, and every position converts back to its
  point. Anything else gives none, and neither conversion can panic. On each axis, every grid line
  has exactly one level and index.
- `Grid.new` accepts every grid of at least one assumption, a depth of at least 1 and at most 2^32
  points, and no other. It can't panic.
- Sampling records one result for each point, in position order. Each correction is stored at its
  point's position, and reads back from the packed array.
- The values recorded with each result are within the ranges, and are what `values_at` returns.
- The last miss is the finest layer's largest correction times the step, with its position. A tie
  goes to the earliest. It can't panic.

**Proved, of questions**
- **At a sampled point, the answer is within one step of the recorded result,** even with limits or
  after deepening. Sampling checks this and fails otherwise, and it's proved that no point escapes
  that check or changes its answer later. For points that were loaded, it's only tested.
- **No answer is below the floor or above the ceiling** that you gave. Deepening keeps them.
- An answer's value is what `estimate` returns, or else a limit that this is past.
- If an answer equals a limit, its driver's side and slope never lead past that limit.
- A question is refused if it's outside the ranges that you gave, or has the wrong number of values.
  No other is refused, by `ask` or by `estimate`.
- The estimate's fast sum equals a plain sum of weighted corrections (`Question.total` in
  terms.stet). That the weights are right, and that `estimate` returns this sum in the model's
  units, are only tested. So between sampled points, an answer is only proved to keep to the limits.
- A driver is always one of the assumptions. That it's the right one is only partly proved. The code
  that picks it takes the steepest slope, with ties as NOTES.md says, provided that its quick first
  guess at each slope is close enough. Those guesses, the slopes, and whether `ask` returns what was
  picked are only tested. No driver needn't mean a flat estimate, since a limit can hold the answer.
- `ask` and `estimate` can only panic in two ways, even on a forecast from forged bytes: if two sums
  for a sampled point differ (see below), or if rounding puts a value off its grid. That neither
  happens is only tested.

**Proved, of saving and deepening**
- **What's saved loads with its own label,** and has the same names, ranges, depth, step, limits and
  corrections. That it then answers the same to the last bit is only tested.
- Loading gives no forecast unless the signature, the version, the checksum and the label all match.
  No bytes can make it panic, unless rounding puts a value off its grid.
- Deepening refuses a lower depth, and returns the same forecast for the same depth. A deeper
  forecast keeps every old correction, and records one result for each new point, in order.
- **A deepened forecast has the corrections that sampling afresh gives,** if the model gives the
  same results, and any corrections that were loaded match a fresh sample's too.

**What those proofs leave out**
- **The calls to your model are only tested:** that it's run once for each point, that it's given
  that point's values, and that its result is recorded unchanged.
- `sample` and `deepen` are proved with stand-in models that can return any results (proved.stet).
- What's said of panics assumes enough memory, and stack for 31 nested calls.

**Checked on every call**
- `sample`, `deepen` and `load` refuse a range unless the value of each of its grid lines leads back
  to that line.
- `sample` and `deepen` work out each new point's answer with its own correction, and fail unless
  that's within one step of the model's result. They also fail if the result is more than a step
  past a limit.
- At a sampled point, `ask` adds up the estimate both as `sample` did and as it does for any other
  question, and panics if the two differ.
- `deepen` panics unless each old grid line has the same value on the deeper grid.

**Only tested**
- That `sample` and `deepen` don't panic, that they accept good settings and results, and which
  error they give. That both refuse the same result for the same reason, and that a deepened
  forecast saves to the same bytes as a fresh one.
- That an estimate past a limit by more than rounding has no driver, that limits change no last miss
  and no driver away from them, and which limits are refused.
- That `estimate` gives the value that a forecast without limits does, to the last bit.
- That the driver moves the answer most even on a limit, against a nudge of each assumption.
  That rounding doesn't decide what's on a limit, against the same model in exact units.
- That bytes that are cut short, added to or changed are refused, and which refusal each gets. The
  checksum is a CRC-64, so random damage has about one chance in 10^19 of fitting it.
- That forged bytes don't lead a question to one of its two panics.
- That the bytes are as FORMAT.md says, against four samples that another program wrote from it.
  Their size, and the time to load them.
- That a forecast without limits has the answers and the bytes that it always had.
- That a sampled point's answer is usually within half a step.
- The estimate and the driver, against a plain sum over every point and a nudge of each assumption.
- That floating-point rounding doesn't break a tie or name a driver where the estimate is flat,
  against exact arithmetic, for results of up to about 10^12 steps.
- That an assumption that the model ignores changes no answer, and is never the driver.
- That answers and sampling errors match an untuned version's (plain.tests), to the last bit. It's
  told how close two slopes have to be to tie.
- That the first guesses at slopes are close enough, with corrections of up to 2^53.
- Large grids: up to 15 million points by `stet test --scripts`, and 4.2 billion by hand.
