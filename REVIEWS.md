# Reviews

## 2027-01-08, after the floor and the ceiling (da9b607)
**I found no bug.** I tried these, from programs that add the package as a user would:

- 11,410 drawn grids of 1 to 13 assumptions, with no limit, one or both, and with smooth, capped,
  jumping, noisy and tied models. I checked 68,460 answers and drivers, each last miss and the saved
  corrections and limits against exact fractions, worked out from FORMAT.md. Two drivers differed:
  one is item 4 below, and the other was a near tie that NOTES.md allows.
- Each of those grids again, saved, loaded and deepened a depth at a time. The bytes and answers
  were the same as a fresh sample's, and every sampled point was within a step.
- 45 forecasts without limits, before the ticket and after. They had the same answers and the same
  checksums of their bytes.
- Every change of one byte in a file with limits, every cut, and the file twice. All were refused.
- A model that samples a forecast of its own, and a caller that edits `forecast.limits`, which
  doesn't compile.
- Large and wide grids, from one assumption at depth 24 to 200,000 at depth 1. None took over 3 s
  to sample. I didn't rerun the grid of 4.2 billion points.

### For the owner to decide
README.md or NOTES.md allows each of these, but they could hurt. The worst is first.

1. **A capped model can be answered with the opposite limit.** Take eight assumptions from 0 to 1,
   and `min(50_000, 120_000 × x0 × x1 + 10_000 × the sum of the other six)`, at depth 5 with a step of
   0.01, a floor of 0 and a ceiling of 50,000. At (0.9, 0.9, 0, 0, 0, 0, 0, 0) the model gives 50,000,
   and the answer is 0 with no driver. With 0.1 for each 0, the answer is 11,677, and falls as x0
   rises. The last miss is only −15,000. That's what the ticket asks for, but the first estimate was
   a plainly wrong −94,000, and 0 looks like a real answer. README.md warns of poor estimates near a
   jump, and this model has only a cap. Should an answer say that it was held to a limit?
2. **Deepening blames the step when a limit is the cause.** Sample donors (0 to 400) × gift (0 to 80)
   at depth 1, with a step of 1 and a ceiling of 20,000, and deepen it to 2. It fails with "the
   model's result at [400, 80] is too large for the rounding step". Sampling at depth 2 rightly says
   that 32,000 is outside the limits. Both lose their runs. This is NOTES.md's second question.
3. **Limits can't cap a model that doesn't cap itself.** That model with a ceiling of 12,000 gives no
   forecast, but fails at (400, 40). This is NOTES.md's first question.
4. **Floating-point rounding decides what's "exactly on a limit".** With x from 0 to 1, the model
   0.95 × x, depth 1, a step of 0.01 and a ceiling of 0.95, x = 1 has no driver, since 95 steps come
   to 0.9500000000000001. With 1 for each 0.95, it keeps its driver. Likewise, a result of 50,000.01
   is refused as more than a step of 0.01 past a ceiling of 50,000.
5. **Deepening with another model gives wrong answers with no warning.** Deepen the ticket's case 1
   with a model that always gives 1, and (200, 40) answers 8,000 while (100, 40) answers 1.
6. **A flat model can have a driver.** With x from 0 to 1, `min(3 × x, 0.6)` at depth 3 with a step
   of 1 names x at 0.3, with a slope of 2.

## 2027-01-09, a second look at the same code (0671f67)
**I found no bug.** I tried what the review above didn't, from programs that add the package:

- The largest grids. slow/point_limit.stet passed, in 11 minutes. I also deepened three other shapes
  with limits: 1 assumption to depth 31, 3 to depth 25, and 46,340 to depth 2, which is 4,294,883,881
  points. The sampled points that I checked were all within half a step.
- Six files of 2 to 4 billion drawn corrections, for 1 to 8 assumptions, written from FORMAT.md. They
  loaded, and 350 answers and drivers agreed with exact fractions.
- 4,000 drawn grids with extreme numbers: timestamps as ranges, the narrowest and widest ranges,
  steps from 5e-324 to 1e290, results of up to 10^16 steps, and questions a few bits from a grid line.
  3,945 were accepted, and their 47,340 answers agreed with exact fractions. For drivers, see item 3.
- Those grids in other builds: development, without AVX-512, JavaScript and Wasm. Every saved byte,
  answer and driver was the same to the last bit. An ARM build compiles, but I couldn't run it.
- 64 tasks that deepen and ask one forecast at once, a model that waits and then fails, README.md's
  two whole programs, and the demo's drivers against its model, with steps of 0.01 to 100.
- Times and memory on 12 grids. Sampling one assumption took 2 to 3 bytes a point more than the
  array, where README.md says about one.

### For the owner to decide
These are besides the six above. README.md or NOTES.md allows or warns of each. The worst is first.

1. **Exactly on a limit, the driver needn't be what moves the answer most.** In the ticket's case 1,
   (200, 0) answers 0, driven by donors with a slope of 40 below. But 1% of the range fewer donors
   still answers 0, and 1% more answers 80, while 1% more gift answers 160. In case 5, (400, 80)
   answers 12,000 and names donors with a slope of −20, though neither slider moves that answer.
   NOTES.md says that an estimate on a limit keeps its driver, but its rule 5 says that the driver
   moves the *answer* most. Sliders meet this: at depth 3, 240 of that model's 32,481 whole-number
   questions name a side on which the answer doesn't move. Should a slope that leads past the limit
   count as 0?
2. **A smooth model's last miss can be 0 while its answers are far off.** With x from 0 to 48 months,
   `1000 + 500 × sin(2πx / 12)` has a last miss of 0 at depths 1, 2 and 3. There 3 answers 1,000 with
   no driver, and the model gives 1,500. So has `x × y × z`, each from −10 to 10, at depths 1 and 2,
   where (10, 10, 10) answers 0 and not 1,000. README.md says that the miss is no bound, but also
   that on a smooth model it shrinks with each depth, "so stop when it's small enough for you".
3. **With results of over 10^12 steps, floating-point rounding can pick the driver.** In 8 of those
   47,340 questions, it broke a tie, or passed over a slope that was steeper by half a step to one
   step over the whole range. README.md only claims to have tested up to that size, but NOTES.md's
   "never … more than half a step" has no such limit. A step below 1e-305 can also cost a slope some
   of its digits.
