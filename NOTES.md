# Notes

## Open questions
- **What does "moves it most nearby" compare?** Assumptions have different units, so each is moved
  by the same small share of its own range, and the steepest wins. A wider range therefore makes an
  assumption count for more.
- **Should a slope of a few steps name a driver?** It does now. With a step of 0.01 and a depth of
  6, `min(1000 * x, 333.33)` from 0 to 1 is flat at 0.45, but rounding to the step gives it a slope
  of 0.02. A larger cutoff would hide that, and real slopes of that size with it.
- **Should an answer say how far off it may be?** It doesn't now. On bench/load.stet's forecast,
  whose cap isn't on a grid line, the worst of 1,000 answers was off by $26,500 at depth 5 and by
  $12,000 at depth 9. For up to 1 question in 90, the driver moved the model under 80% as much as
  another assumption did. A warning could come from the finest corrections, but would be a guess.
- **What are "the sampled ranges"?** Each assumption's own range, with both ends. Any mix of values
  within them is answered, though a sparse grid seldom samples the corners where many are extreme.
  That forecast's worst corner is off by $100,000 at depth 3. Refusing corners would stop sliders.
- **Should a forecast outlive its program?** SPEC.md doesn't ask for a file format, so a forecast
  is only kept in memory.

## Rules that must always hold
1. Every grid point has exactly one array position, and each position converts back to its point.
2. At a sampled point, the answer matches my model within the rounding step that I chose.
3. A question outside the sampled ranges is refused, and one inside them is answered.
4. My slow model runs once for each point, only within my ranges, and never for a question.
5. The assumption that's named is the one that moves the answer most nearby.
6. If my model's results can't be kept as promised, I'm told, and get no forecast.

## Other rules that a user would notice
- The driver comes from the estimate's slope at the question itself. On a grid line there's a slope
  on each side, and the steeper counts. At the end of a range, only the inner side does.
- A tie goes to the assumption that's listed first, and then to the side above. Where every slope is
  0, there's no driver. Slopes that floating-point rounding could have parted count as equal, but
  never if they differ by more than half a step over a whole range.
- A value inside a range that's within floating-point rounding of a grid line counts as on it, so
  0.3 finds a line at 0.30000000000000004. A value outside a range is refused however close it is,
  as is NaN. The refusal names the first such assumption.
- A result is rounded to the nearest step from its coarser estimate, so an answer needn't be a
  multiple of the step.
- A grid needs at least one assumption and a depth of at least 1, and has at most 2^32 points.
- A range has to have a finite width, with its low end below its high end, and be wide enough for an
  F64 to keep its grid lines apart. An assumption that never varies belongs inside the model.
- A slope, or an estimate between sampled points, that's too large for an F64 is infinite.
- Settings are checked before the model first runs. It then runs one call at a time, in position
  order, coarse layers first.
- Sampling fails if a result isn't finite, if a correction is over 2^53 steps, or if an F64 can't
  give the result back within a step. It stops at that point, and the error has the values that the
  model was given.
- Names are only for messages, and needn't be distinct.
