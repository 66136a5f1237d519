// Separates a grid into independent color classes that are stored contiguously, so that in-place
// neighbor updates can run as straight vector loops.

pub module

import ./coloring
import ./grid
import ./layout
import ./refusal

pub type Period = coloring.Period

pub type Shape = grid.Shape
pub type Cell = grid.Cell
pub type Offset = grid.Offset
pub type Coloring = coloring.Coloring
pub type Layout = layout.Layout
pub type Refusal = refusal.Refusal
