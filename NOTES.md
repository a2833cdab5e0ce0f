# Notes

## Open questions
- **What does "moves it most nearby" compare?** Assumptions have different units, so each is moved
  by the same small share of its own range, and the steepest wins. A wider range therefore makes an
  assumption count for more.
- **What are "the sampled ranges"?** Each assumption's own range, with both ends. Any mix of values
  within them is answered, though a sparse grid seldom samples the corners where many are extreme.
- **Should a forecast outlive its program?** SPEC.md doesn't ask for a file format, so a forecast
  is only kept in memory.

## Rules that must always hold
1. Every grid point has exactly one array position, and each position converts back to its point.
2. At a sampled point, the answer matches my model within the rounding step that I chose.
3. A question outside the sampled ranges is refused, and one inside them is answered.
4. My slow model runs once for each point, only within my ranges, and never for a question.
5. The assumption that's named is the one that moves the answer most nearby.
6. If my model's results can't be kept as promised, I'm told, and get no forecast.
