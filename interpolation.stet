// Finds the terms that bear on a question, among a grid's finished corrections. Adding them up
// gives its estimate and its slopes, in steps. Nothing here knows of limits or picks a driver.

import ./allowances { Allowances }
import ./corrections { Corrections }
import ./grid { Grid, Level, is_within_limit }
import ./hats { Hat, Spot }
import ./plan { Plan, Reach, shape_for }
import ./terms { Question, Terms, are_matched, has_hats }

pub type Surface {
  pub readonly corrections: Corrections,
  pub readonly depth: Level,

  // Every question that has no edge hats has this plan.
  usual_plan: Plan,
  pub readonly allowances: Allowances,
}
  claim @corrections.depth == @depth and @corrections.has_layers(@depth + 1)
  claim @usual_plan.depth == @depth and @usual_plan.shape.axes() == @corrections.axes
  claim every reach in @usual_plan.shape.reaches {
    reach == Reach { top: @depth, has_twins: false }
  }

internal fn Surface.new(grid: Grid, take corrections: Corrections) -> Surface {
  proved require corrections.axes == grid.axes and corrections.depth == grid.depth
  proved require corrections.pushed.size == grid.size
  claim identical(result.corrections, old corrections)
  claim never panics

  depth = grid.depth
  off_the_lines = Spot { place: 0.5, above: 0, below: 0, top: depth }
  usual_plan = Plan.new(corrections, depth, List.filled(grid.axes, off_the_lines))
  allowances = Allowances.new(usual_plan, corrections)
  Surface { corrections, depth, usual_plan, allowances }
}

// One question's hats and plan. Its terms borrow them, so they need a value of their own.
pub type Layout {
  pub readonly surface: read Surface,
  pub readonly spots: [Spot],
  pub readonly hats: List<Hat>,

  // This is none if the usual plan will do.
  own_plan: Plan?,
}
  claim @plan().shape == shape_for(@spots, @surface.depth)
  claim are_matched(@surface.corrections, @plan(), @hats)

// Takes a spot on each axis.
internal inline fn Surface.lay_out(self, spots: [Spot]) -> Layout {
  proved require spots.size == @corrections.axes and every spot in spots { spot.fits(@depth) }
  claim identical(result.surface, self) and identical(result.spots, spots)
  claim identical(result.hats, hats_for(spots, @depth))

  is_usual = spots.all(spot => spot.top == @depth)
  own_plan = if is_usual { none } else { some(Plan.new(@corrections, @depth, spots)) }
  Layout { surface: self, spots, hats: hats_for(spots, @depth), own_plan }
}

inline fn Layout.plan(self) -> read Plan {
  if @own_plan is some(own) { own } else { @surface.usual_plan }
}

// Lists the question's terms, ready for `Terms.add_up`, which is proved to give their plain sum.
internal inline fn Layout.terms(self) -> Terms {
  spec shape = shape_for(@spots, @surface.depth)
  claim identical(result.question(), Question {
    shape,
    hats: @hats,
    by_position: @surface.corrections.pushed,
  })

  claim result.is_fresh()

  Terms.list(@surface.corrections, @plan(), @hats)
}

// Lists the hats of levels 1 and up, axis by axis.
inline fn hats_for(spots: [Spot], depth: Level) -> List<Hat> {
  proved require is_within_limit(spots.size, depth) and every spot in spots { spot.fits(depth) }
  spec shape = shape_for(spots, depth)
  claim result.size == spots.size * depth
    and every axis in 0..spots.size { has_hats(shape, result, axis) }
  claim never panics

  var hats = List.filled(spots.size * depth, Hat {})
  for axis, spot in spots { spot.write_hats(depth, edit hats.chunk(axis, depth)) }

  hats
}
