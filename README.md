# sparsegrid
A Stet package that answers what-if questions without rerunning a slow model. You pass the model in
once, and it's run on a sparse grid: with eight assumptions, 15,713 points give each range 33 stops,
where a full grid would take 1.4 trillion. Only each point's correction to the coarser estimate is
kept, packed into bits with no coordinates. A question then takes a few microseconds, and gives the
estimate and the assumption that moves it most nearby.

Add it with `stet add PATH/TO/THIS/FOLDER local/sparsegrid`, and then:

```stet
import local/sparsegrid { Assumption, Forecast }

fn main() {
  assumptions = [
    Assumption { name: "donors", low: 100.0, high: 500.0 },
    Assumption { name: "average gift", low: 20.0, high: 80.0 },
  ]

  // The model gets one value for each assumption, and its results are kept to the cent.
  forecast = Forecast.sample(assumptions, depth: 4, step: 0.01, model: x => x[0] * x[1] - 2500.0)

  answer = forecast.ask([420.0, 35.0])
  Console.print("net: {answer.value.to_fixed(2)}")  // net: 12200.00
  if answer.driver is some(driver) {
    name = assumptions[driver.assumption].name
    Console.print("{name}: {driver.slope.to_fixed(2)} a unit")  // average gift: 420.00 a unit
  }

  // donors is 900, but was only sampled from 100 to 500
  _ = forecast.ask([900.0, 35.0]) catch refusal { Console.print("{refusal}") }
}
```

demo/main.stet is a fundraising forecast with eight assumptions. Build and run it with
`stet build demo/main.stet -o tmp/demo && tmp/demo`.

| Call | What it does |
|-|-|
| `Forecast.sample(assumptions, depth, step, model)` | Runs the model once for each point. It fails on bad settings, on a result that can't be kept to the step, or with the model's own failure. |
| `forecast.ask(values)` | Returns the estimate and its driver, or refuses a question outside the ranges. |
| `forecast.values_at(position)` | Returns the values that were sampled for an array position. |
| `forecast.packed_size()` | Returns the array's size in bytes. |
| `Grid.new(axes, depth).size` | Says how often the model would run, before you commit to it. |
| `grid.point_at(position)`, `grid.position_of(point)` | Convert between a position and a point, which is a level and an index on each axis. A forecast's grid is `forecast.grid`. |

## Choosing the depth and the step
The depth cuts each range into 2^depth cells, and is also how many assumptions can leave their
middles at once in a sample. These are for a fundraising forecast with eight assumptions that's kept
to the cent (bench/load.stet), on one core of a shared Intel Xeon, where times vary by a third:

| Depth | Model runs | Packed array | Sampling a cheap model | A question anywhere | A slider's drag |
|-|-:|-:|-:|-:|-:|
| 5 | 15,713 | 29 KB | 2.4 ms | 3.8 µs | 6 µs |
| 7 | 190,881 | 331 KB | 28 ms | 12 µs | 13 µs |
| 9 | 1,863,937 | 3.1 MB | 250 ms | 50 µs | 34 µs |

A drag's time is for each of its questions, with many of the other sliders at a middle or an end.
Without AVX-512, questions take up to twice as long. bench/main.stet times other grids.

The array's size depends on how smooth the model is, and on the step. While it runs, sampling needs
about a byte a point more than that. A grid of 4.2 billion points took seven minutes and 2 GB
(slow/point_limit.stet).

**The step is only promised at sampled points.** Between them the answer is an estimate, which is
good for a smooth model and poor near a jump. Rounding adds up there too, to over a hundred steps on
a deep grid, and it blurs the slopes. So choose a step far finer than you need, which costs a bit a
point for each halving, and compare a few answers with your model to settle the depth.

**The driver is the estimate's, and not the model's.** Near a cap or a threshold that isn't on a
grid line, they can differ. And where the model is flat, rounding to the step can still leave a
small slope, which names a driver. So look at the slope before you show one.

## How sure it is
**Proved**
- Every point of a grid has exactly one array position, every position converts back to its point,
  and anything else gives none. Neither conversion can panic. The marks of the levels up to the
  depth fall on every grid line, one to a line.
- `Grid.new` accepts every grid of at least one assumption, a depth of at least 1 and at most 2^32
  points, and no other. It can't panic, given the memory.
- Sampling visits each position once, in order, and asks for the model's result at that point's
  values. Those are within the ranges, and are what `values_at` returns.
- Each correction is stored at its point's position, and reads back from the packed array.
- **If `sample` gives a forecast, `ask` at any sampled point is within one step of the result that
  was recorded for it.** This rests on the three checks below. What's proved is that they cover
  every point, and that the answer that's checked is, to the last bit, the one that `ask` later
  works out from the packed array.
- `ask` never answers a question that's outside the ranges that were given to `sample`, or has the
  wrong number of values, and it never refuses any other.
- For any question, the fast sum equals a plain sum of corrections times hats (`Question.total` in
  terms.stet), with each correction read from its point's position. Between sampled points, that's
  all that's proved of the value. That the hats are right for the question, and that `ask` returns
  this sum in the model's units, are only tested.
- `ask` has no index out of range and no overflow, on a grid of any size. Given the memory, and
  stack for 31 nested calls, it can only panic at the last check below, or if rounding put a value
  off its grid. That neither happens is only tested.
- A driver is always one of the assumptions.
- Given each assumption's slopes, the step that picks the driver takes the steepest, with ties as
  NOTES.md says, and picks none only if all are flat. It skips some assumptions by a rough slope, so
  this assumes that those are within their margin. That they are, that the slopes are right, and
  that `ask` returns what was picked, in the right units, are only tested.

`sample`'s own few lines, which hand each result of the model to the code above, are proved for the
models in this project, such as the one in proved.stet, which can return any results. That they call
the model once for each point and pass its result on unchanged is only tested.

**Checked on every call**
- `sample` refuses a range unless the value of each of its grid lines leads back to that line.
- `sample` works out each point's answer with its own correction, and fails unless that's within one
  step of the model's result.
- At a sampled point, `ask` adds up the estimate both as `sample` did and as it does for any other
  question, and panics if the two differ.

**Only tested**
- That `sample` doesn't panic, that it accepts good settings and results, and which error it gives.
- That a sampled point's answer is usually within half a step.
- The estimate and the driver, against a plain sum over every point and a nudge of each assumption.
- That floating-point rounding doesn't break a tie or name a driver where the estimate is flat,
  against exact arithmetic, for results of up to about 10^12 steps.
- That an assumption that the model ignores changes no answer, and is never the driver.
- That answers and sampling errors match an untuned version's (plain.tests), to the last bit. It's
  told how close two slopes have to be to tie.
- The margin for rough slopes, by measuring every axis's error with corrections of up to 2^53.
- Large grids: up to 15 million points by `stet test --scripts`, and 4.2 billion by hand.
