// Separates a grid into independent color classes that are stored contiguously, so that in-place
// neighbor updates can run as straight vector loops.

pub module

import ./grid

pub type Shape = grid.Shape
pub type Cell = grid.Cell
pub type Offset = grid.Offset
