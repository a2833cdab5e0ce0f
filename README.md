# sparsegrid
This Stet package answers what-if questions without rerunning a slow model, so that a forecast can
keep up with a slider. You give it your model and a range for each assumption. It runs the model on
a sparse grid, which is a thin selection of coarse and fine points, and packs the results into a
small array. With eight assumptions, 15,713 runs give each range 33 stops, where a full grid would
take 1.4 trillion.

A question then takes a few microseconds. Its answer has a value, and a *driver*, which is the
assumption that moves that value most nearby.

## Sampling a model, and asking a question
Add the package with `stet add PATH/TO/THIS/FOLDER local/sparsegrid`, and run this program:

```stet
import local/sparsegrid { Assumption, Forecast }

fn main() {
  assumptions = [
    Assumption { name: "donors", low: 100.0, high: 500.0 },
    Assumption { name: "average gift", low: 20.0, high: 80.0 },
  ]

  // The model gets one value for each assumption, and its results are kept to the cent.
  forecast = Forecast.sample(assumptions, depth: 4, step: 0.01, model: x => x[0] * x[1] - 2500.0)

  answer = forecast.ask([420.0, 35.0])
  Console.print("net: {answer.value.to_fixed(2)}")
  if answer.driver is some(driver) {
    name = assumptions[driver.assumption].name
    Console.print("{name}: {driver.slope.to_fixed(2)} a unit")
  }

  _ = forecast.ask([900.0, 35.0]) catch refusal { Console.print("{refusal}") }
}
```

It prints:

```text
net: 12200.00
average gift: 420.00 a unit
donors is 900, but was only sampled from 100 to 500
```

The *depth* says how fine the grid is, and the *step* says how finely results are kept. For a larger
example, with eight assumptions, run `stet run demo/main.stet`.

| Call | What it does |
|-|-|
| `Forecast.sample(assumptions, depth, step, model)` | It runs the model once for each point. It fails on bad settings, on a result that can't be kept to the step, or with the model's own failure. |
| `Forecast.sample_within(assumptions, depth, step, limits, model)` | It does the same, and keeps the answers to a floor, a ceiling or both. `forecast.limits` gives them back. |
| `forecast.ask(values)` | It returns the value and its driver, or refuses a question outside the ranges. |
| `forecast.estimate(values)` | It returns the value that `ask` would give without limits. |
| `forecast.deepen(depth, model)` | It returns a deeper forecast, and only runs the model for the new points. It fails as `sample` does, or with `BeyondLimits` or `LowerDepth`. |
| `forecast.last_miss()` | It says how far off the forecast one depth shallower was, and at which array position. |
| `forecast.save(label)`, `Forecast.load(bytes, label)` | They turn a forecast into bytes and back. The label names your model's version. |
| `forecast.values_at(position)`, `forecast.packed_size()` | They give the values that were sampled for an array position, and the array's size in bytes. |
| `Grid.new(axes, depth).size` | It says how often the model would run. A forecast's own is `forecast.grid`, whose `point_at` and `position_of` convert between positions and points. |

## What it promises, and how sure that is
What's *proved* holds for every input. What's *tested* has only been tried on examples and on
generated inputs.

1. **Every grid point has exactly one array position, which converts back to it.** This is proved.
   So is that a grid is accepted just when it has at least one assumption, a depth of at least 1 and
   at most 2^32 points.
2. **At a sampled point, the answer is within one step of your model's result.** Sampling and
   deepening check this at every point, and fail otherwise. It's proved that no point escapes the
   check, and that limits or later deepening can't undo it. For points that were loaded, it's only
   tested. Which results and settings are refused, and with which error, is only tested too.
3. **A question outside the ranges is refused, and one inside them isn't.** This is proved, for
   `ask` and `estimate`. A question also has to have the right number of values.
4. **No answer is below your floor or above your ceiling.** This is proved, as is that an answer is
   its estimate, or else a limit that the estimate is past. That limits change no estimate is
   tested.
5. **Your model runs once for each point, and only within your ranges.** It's proved that one result
   is recorded for each point, with values that are in range. The calls to your model, and that its
   results are recorded unchanged, are only tested.
6. **The driver is what moves the answer most nearby.** This is mostly tested, by nudging each
   assumption, and against exact arithmetic for results of up to about 10^12 steps. It's proved that
   a driver is one of your assumptions, and never leads past a limit that its answer equals. The
   search for the steepest slope is proved too, but only given slopes that are close enough. The
   slopes, and that `ask` returns what the search found, are only tested.
7. **A saved forecast answers just as it did.** It's proved to load with its own label, and to have
   the same settings and stored results. That its answers are the same to the last bit is tested, as
   is that the bytes are as FORMAT.md says.
8. **Damaged bytes give no forecast.** It's proved that the signature, the version, the checksum and
   the label all have to match. That cut or changed bytes are refused is tested. Random damage has
   about one chance in 10^19 of fitting the checksum.
9. **Deepening gives what sampling afresh would.** It's proved to store the same numbers, if the
   model gives the same results and any that were loaded match too. It's also proved to keep the
   limits, to refuse a lower depth, and to return the same forecast for the same depth. That it
   saves the same bytes, and refuses the same results for the same reasons, is tested.
10. **The last miss is the finest layer's largest correction.** A correction is what's added to a
    coarser estimate to match your model. It's proved that none there is larger in size, and that a
    tie goes to the earliest position.
11. **Loading and questions don't crash, even on forged bytes.** This is proved, but for two checks
    that the package makes on its own arithmetic as it runs: that a value in range is on the grid,
    and that a sampled point adds up as it did in sampling. That those never fail is only tested, as
    is that sampling and deepening don't crash.

**Between sampled points, nothing bounds an answer's error.** There it's only proved to keep to the
limits. The fast sum behind it is proved to equal a plain one, but that its weights and units are
right is only tested.

The proofs of sampling and deepening use stand-in models that can return any results. The proofs
about crashes assume enough memory, and stack for 31 nested calls. The tests go up to 15 million
points, and a grid of 4.2 billion is tried by hand.

## Choosing the depth and the step
The depth cuts each range into 2^depth cells, and is also how many assumptions can leave their
middles at once in a sample. These figures are for eight assumptions, kept to the cent
(bench/load.stet), on one core of a shared Intel Xeon. Times vary by a third, and without AVX-512
questions take up to twice as long.

| Depth | Model runs | Packed array | Sampling a cheap model | A question anywhere | A question in a slider's drag |
|-|-:|-:|-:|-:|-:|
| 5 | 15,713 | 29 KB | 2.4 ms | 3.8 µs | 6 µs |
| 7 | 190,881 | 331 KB | 28 ms | 12 µs | 13 µs |
| 9 | 1,863,937 | 3.1 MB | 250 ms | 50 µs | 34 µs |

The array's size depends on the step, and on how smooth the model is. While it runs, sampling needs
more than that: about a byte a point for a smooth model, and more for a rough one, above all with
just one assumption. One at depth 25, with a step of 0.01, took 2.6 bytes a point more for results
drawn from 0 to 1,000,000, and 4.1 for results up to 10^12. Deepening needs the same, besides the
old forecast.

**Watch the last miss as you deepen.** It's in your model's units, and is positive if the model was
higher. On a smooth model it shrinks once the grid is fine enough to see the model's shape. At a
jump it stays near half the jump, and `forecast.values_at(miss.position)` shows where that is. These
are for x from 0 to 8:

| Depth | 2 | 3 | 4 | 5 | 6 |
|-|-:|-:|-:|-:|-:|
| x² | -4.00 | -1.00 | -0.25 | -0.06 | -0.02 |
| x², plus 100 once x is over 3.3 | -54.00 | -51.00 | 49.75 | -50.06 | 49.98 |

**A small last miss doesn't mean that you can stop,** even on a smooth model, and even at several
depths in a row. With x from 0 to 48 months, 1,000 + 500 × sin(2πx / 12) is 1,000 at every point of
depths 1, 2 and 3. Their last misses are all 0, but month 3 answers 1,000 where the model gives
1,500. A product of more assumptions than the depth can hide in the same way.

**So check a depth before you trust it.** Run your model at questions that matter to you, and at
random ones, since round values tend to be on grid lines. With `import random`:

```stet
var rng = random.new(1), worst = 0.0
for _ in 0..100 {
  values = forecast.assumptions.map(range => range.low + (range.high - range.low) * rng.float())
  worst = max(worst, (forecast.estimate(values) - model(values)).abs())
}
```

Deepen until `worst` is small enough for you. For those months it's 500 at depths 1 to 3, 105 at
depth 4 and 9 at depth 6. This is no bound either, since a narrow spike can fall between questions.

**Choose a step far finer than you need,** which costs a bit a point for each halving. Between
sampled points, rounding can add up to over a hundred steps on a deep grid, and it blurs the slopes.

**Look at a driver's slope before you show it.** The driver is the estimate's, and near a cap or a
threshold it can differ from the model's. Where the model is flat, rounding to the step can still
leave a small slope, which names a driver.

## A floor and a ceiling
Between sampled points, an estimate can go where the model never does. To prevent that in the
answers, import `Limits`, and give either or both in your model's units:

```stet
limits = Limits { floor: 0.0, ceiling: 12_000.0 }
capped = Forecast.sample_within(assumptions, depth: 4, step: 0.01, limits, model: x => {
  min(x[0] * x[1], 12_000.0)
})
```

Limits have to be finite, with the floor below the ceiling, or sampling fails with `BadLimits`. They
needn't be multiples of the step. They stay with a forecast that's saved, loaded or deepened, and
change none of its estimates, or its last miss.

An estimate that's past a limit is answered as exactly that limit, with no driver. On a limit, a
slope that leads past it counts as 0, and the steepest of the rest, if any, is the driver. An
estimate within floating-point error of a limit, on either side, counts as on it, but never one
that's half a step or more away.

**The model has to keep to the limits too,** as this one does with `min`. If a result is more than a
step past one, sampling or deepening stops with `BeyondLimits`, which has the values and the result.
A program that lists all of `deepen`'s failures has to include it, even if it gives no limits.

**A cap, like a jump, can put estimates far off,** and an answer that was held to a limit looks like
any other. Take eight assumptions from 0 to 1, and 120,000 × a × b + 10,000 × the sum of the other
six, capped at 50,000, at depth 5 with a floor of 0 and that ceiling. With a and b at 0.9 and the
rest at 0, the model gives 50,000, but the answer is 0, from an estimate of −94,000. So when an
answer equals a limit, get its `estimate`, and distrust the answer if that's far past.

**No driver doesn't mean that no slider matters.** Rounding to the step can leave an estimate just
past a cap, with no driver, although a small drag would move the answer. With x from 0 to 8, take
2x capped at 15.6, at depth 1 with a step of 1 and that ceiling. Then 8 answers 15.6 with no driver,
from an estimate of 16, but 7.75 answers 15.5.

## Keeping a forecast, and deepening it
With `import io`:

```stet
// In the program that samples:
io.save("appeal.forecast", forecast.save(label: "v1"))

// In the one that has the sliders:
loaded = Forecast.load(io.read("appeal.forecast"), label: "v1")

// Later, with the same model:
deeper = loaded.deepen(depth: 6, model: x => x[0] * x[1] - 2500.0)
```

A loaded forecast answers as quickly as the saved one. Loading fails with the first of these that
applies:

| `LoadError` | Why |
|-|-|
| `:not_a_forecast` | The bytes don't start as a saved forecast does. |
| `:unknown_version(n)` | They're in a version of the format that this package doesn't know. |
| `:damaged` | They were cut short, added to or changed, or have settings that sampling would refuse. |
| `:other_label(labels)` | `labels.saved` isn't `labels.expected`. |

**The checksum is only for accidents.** Bytes that were made on purpose can give a forecast with any
answers, and one of billions of points can take over ten seconds to load.

**Deepening can't know that you gave it the same model.** With another, it mixes the two models'
results, and nothing warns you. So change the label whenever the model changes, and sample afresh.

Deepening leaves the old forecast as it was, but a failure loses the new runs. So with a slow model,
go one depth at a time, and save each.

NOTES.md has the finer rules, such as how ties are broken. To work on the package, read AGENTS.md.
