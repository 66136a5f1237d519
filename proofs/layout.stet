// How the layout's tables are tied to its tiling.
part of layout

// A cell's index stands for it in the tiling's proofs.
internal proof fn Layout.indexes(self, cell: Cell) {
  require @shape.has(cell)
  claim 0 <= @shape.index_of(cell) < @tiling.cell_count()
  claim @tiling.color_at(@shape.index_of(cell)) == @coloring.color_at(cell.x, cell.y, cell.z)

  @shape.has_index(cell)
}

proof fn Layout.shuffles_by_rows(self) {
  spec (width, lanes) = (@shape.width, @coloring.period_x)
  claim shuffle.has_rows(@tiling.cell_count(), width, lanes, @strip_starts)
  claim every index in 0..@tiling.cell_count() {
    shuffle.place(width, lanes, @strip_starts, index) == @tiling.position(index)
  }

  index_splits(@tiling.row_count(), 0, width)
  prove every index in 0..@tiling.cell_count() {
    shuffle.place(width, lanes, @strip_starts, index) == @tiling.position(index)
  } by {
    quotient_bound(index, width, @tiling.row_count())
    strips.looks_up(@tiling, @strip_starts, index / width, index % width % lanes)
    @tiling.position_in_strip(index / width, index % width)
  }
}

proof fn Layout.shuffles_as_one_row(self) {
  require @takes_turns

  spec (width, lanes) = (@tiling.cell_count(), @coloring.period_x)
  claim width >= 1 and lanes < @plane_starts.size
  claim shuffle.has_rows(width, width, lanes, @plane_starts[..lanes])
  claim every index in 0..width {
    shuffle.place(width, lanes, @plane_starts[..lanes], index) == @tiling.position(index)
  }

  prove every index in 0..width {
    shuffle.place(width, lanes, @plane_starts[..lanes], index) == @tiling.position(index)
  } by {
    @tiling.position_by_turns(index)
    index_splits(0, index, width)
  }
}

// The stencil's words for positions mean what the shape's do for cells.
internal proof fn Layout.updates_cell(self, cell: Cell) {
  require @shape.has(cell)

  spec at = @tiling.position(@shape.index_of(cell))
  claim at == @tiling.locate(cell.x, cell.y, cell.z)
  claim @stencil.updates(at) == every offset in @offsets { @shape.can_read(cell, offset) }
  claim every k, offset in @offsets {
    if @stencil.updates(at) { @shape.reads(cell, offset, @neighbor(cell, k)) }
  }

  claim every k in 0..@offsets.size {
    @stencil.source(at, k) == @tiling.position(@shape.index_of(@neighbor(cell, k)))
  }

  @tiling.has_position(cell.x, cell.y, cell.z)
  @stencil.x.stays_inside(cell.x)
  @stencil.y.stays_inside(cell.y)
  @stencil.z.stays_inside(cell.z)
  prove every k in 0..@offsets.size {
    @stencil.x.steps[k] == @offsets[k].x
      and @stencil.y.steps[k] == @offsets[k].y
      and @stencil.z.steps[k] == @offsets[k].z
  }

  prove (@stencil.x.axis.wraps, @stencil.y.axis.wraps, @stencil.z.axis.wraps)
    == (@shape.wraps_x, @shape.wraps_y, @shape.wraps_z)
}

internal spec fn Layout.neighbor(self, cell: Cell, k: Int) -> Cell {
  Cell { x: @stencil.x.to(cell.x, k), y: @stencil.y.to(cell.y, k), z: @stencil.z.to(cell.z, k) }
}

internal spec fn Layout.cell_of(self, at: Int) -> Cell {
  require 0 <= at < @tiling.cell_count()
  claim @shape.has(result) and @tiling.position(@shape.index_of(result)) == at

  proof @tiling.has_coordinates(at)

  Cell { x: @tiling.x_of(at), y: @tiling.y_of(at), z: @tiling.z_of(at) }
}
