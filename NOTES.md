# Notes

## Open questions
None.

## Rules that must always hold
1. Every grid point has exactly one array position, and each position converts back to its point.
2. At a sampled point, the answer matches my model within the rounding step that I chose. If its
   results can't be kept like that, I'm told, and get no forecast.
3. My slow model runs once for each point, only within my ranges, and never for a question.
   Deepening never reruns a point that I already have.
4. A question outside the sampled ranges is refused, and one inside them is answered. Its estimate
   is exactly its value without limits, or is refused for the same reason.
5. No answer is below my floor or above my ceiling.
6. The assumption that's named, on the side that's named, moves the answer most nearby, even on a
   limit.
7. Deepening ends as sampling afresh would: it gives the same forecast, or refuses the same result
   for the same reason.
8. The same forecast and label always give the same bytes. Once they're loaded, even by a later
   version, the forecast answers exactly as it did.
9. Damaged bytes never give me a forecast, and even bytes made on purpose never crash loading or a
   later question.

## Other rules that a user would notice
**Sampling and deepening**
- Settings are checked before the model first runs: the limits, then the step, then the grid, and
  then each range. Giving neither limit is the same as sampling without them.
- A range has to have a finite width, with its low end below its high end, and be wide enough for an
  F64 to keep its grid lines apart. An assumption that never varies belongs inside the model.
- Names are only for messages, and needn't be distinct.
- The model runs one call at a time, in position order, coarse layers first.
- A result is rounded to the nearest step from its coarser estimate, so an answer needn't be a
  multiple of the step.
- A result is refused if it isn't finite, if it's more than a step beyond a limit, if its correction
  is over 2^53 steps, or if an F64 can't give it back within a step. Sampling stops at that point,
  for the first of those reasons, and the error has the values that the model was given.
- Deepening refuses any lower depth, even 0, as lower. A higher one is checked as sampling would
  check it, before the model runs.

**Questions**
- A value inside a range that's within floating-point error of a grid line counts as on it, so 0.3
  finds a line at 0.30000000000000004.
- A question with the wrong number of values is refused for that. Otherwise the refusal names the
  first assumption whose value is NaN or outside its range, however close it is.
- A slope, a last miss or an estimate between sampled points that's too large for an F64 is
  infinite. Such an estimate is past any limit on its side.

**Drivers**
- To find the driver, each assumption is moved by the same small share of its own range, so a wider
  range makes it count for more.
- The driver comes from the estimate's slope at the question itself. On a grid line there's a slope
  on each side, and the steeper counts. At the end of a range, only the inner side does.
- A tie goes to the assumption that's listed first, and then to the side above. Where every slope is
  0, there's no driver.
- Slopes that floating-point error could have parted count as equal. With results of up to about
  10^12 steps, they never do if they differ by more than half a step over a whole range. With larger
  results, that error can tie such slopes, or break a real tie.
- The floating-point error that's allowed for on a limit is that in the estimate and in the
  question's values. It changes no answer's value.

**Saving and loading**
- Labels are compared byte for byte. The label isn't part of the forecast, so each save gives one.
- Bytes that end inside the opening signature aren't a saved forecast, and any that end later are
  damaged.
- Loading has no limit of its own on a grid's size, only sampling's.
- For eight assumptions at depth 9, the bytes are at most 8 KB more than the packed array, the names
  and the label, and load in under a second.
