# Notes

## Open questions
None.

## Rules that must always hold
1. Every grid point has exactly one array position, and each position converts back to its point.
2. At a sampled point, the answer matches my model within the rounding step that I chose.
3. A question outside the sampled ranges is refused, and one inside them is answered.
4. My slow model runs once for each point, only within my ranges, and never for a question.
5. The assumption that's named, on the side that's named, moves the answer most nearby, even on a
   limit.
6. If my model's results can't be kept as promised, I'm told, and get no forecast.
7. A forecast that I save and load answers exactly as it did, and damaged bytes never give me a
   forecast.
8. Deepening never reruns a point that I already have, and gives the forecast that sampling afresh
   would.
9. Even bytes made on purpose never crash loading or a later question.
10. The same forecast and label always give the same bytes, and later versions load them.
11. No answer is below my floor or above my ceiling.
12. A forecast without limits is just as it was before there were any: its answers, its speed and
    its saved bytes. Programs that give none work as they're written, except that one that lists
    all of deepening's failures has to have `BeyondLimits`.
13. Sampling and deepening refuse the same result for the same reason.
14. Any question that's answered has an estimate, which is exactly its value without limits. A
    refused one has none, and is refused for the same reason.

## Other rules that a user would notice
- To find the driver, each assumption is moved by the same small share of its own range, so a wider
  range makes it count for more. A slope of just a few steps still names one.
- Any mix of values within the ranges is answered, corners included. An answer has no error bound.
- The driver comes from the estimate's slope at the question itself. On a grid line there's a slope
  on each side, and the steeper counts. At the end of a range, only the inner side does.
- A tie goes to the assumption that's listed first, and then to the side above. Where every slope is
  0, there's no driver. Slopes that floating-point rounding could have parted count as equal, but
  never if they differ by more than half a step over a whole range.
- A value inside a range that's within floating-point rounding of a grid line counts as on it, so
  0.3 finds a line at 0.30000000000000004. A value outside a range is refused however close it is,
  as is NaN. The refusal names the first such assumption.
- For the driver, an estimate is on a limit if floating-point rounding could have parted them, on
  either side. That's rounding in the estimate or in the question's values, and never half a step or
  more. It changes no answer's value.
- Limits are checked before the other settings. Giving neither limit is allowed, and is the same as
  sampling without them.
- A result is rounded to the nearest step from its coarser estimate, so an answer needn't be a
  multiple of the step.
- A grid needs at least one assumption and a depth of at least 1, and has at most 2^32 points.
- A range has to have a finite width, with its low end below its high end, and be wide enough for an
  F64 to keep its grid lines apart. An assumption that never varies belongs inside the model.
- A slope, a last miss or an estimate between sampled points that's too large for an F64 is
  infinite. Such an estimate is past any limit on its side.
- Settings are checked before the model first runs. It then runs one call at a time, in position
  order, coarse layers first.
- Sampling fails if a result isn't finite, if it's more than a step beyond a limit, if a correction
  is over 2^53 steps, or if an F64 can't give the result back within a step. It stops at that point,
  for the first of those reasons, and the error has the values that the model was given.
- Names are only for messages, and needn't be distinct.
- The last miss is the correction of the largest size in the finest layer. A tie goes to the
  earliest position, even if all are 0.
- Loading refuses in this order: not a saved forecast, an unknown format version, damaged, another
  label. Bytes that end inside the opening signature aren't a saved forecast, and any that end later
  are damaged. So are settings that sampling would refuse.
- Loading has no limit of its own on a grid's size, only sampling's.
- Labels are compared byte for byte. The label isn't part of the forecast, so each save gives one.
- For eight assumptions at depth 9, the bytes are at most 8 KB more than the packed array, the names
  and the label, and load in under a second.
- Deepening to the same depth gives the same forecast. Any lower depth, even 0, is refused as lower.
  A higher one is checked as sampling would check it, before the model runs.
- Deepening runs the model as sampling does. It never changes the old forecast, and keeps none of
  the new results if it fails.
