// Samples a slow model on a sparse grid, and answers what-if questions from the results.

pub module

import ./grid

pub type Level = grid.Level

pub type Grid = grid.Grid
pub type GridError = grid.GridError
pub type Mark = grid.Mark
