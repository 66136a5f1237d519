// How the layout's tables are tied to its tiling.
part of layout

// A cell's index stands for it in the tiling's proofs.
internal proof fn Layout.indexes(self, cell: Cell) {
  require @shape.has(cell)
  claim 0 <= @shape.index_of(cell) < @tiling.cell_count()
  claim @tiling.color_at(@shape.index_of(cell)) == @coloring.color_at(cell.x, cell.y, cell.z)

  @shape.has_index(cell)
}

proof fn Layout.shuffles_by_rows(self) {
  spec (width, lanes) = (@shape.width, @coloring.period_x)
  claim shuffle.has_rows(@tiling.cell_count(), width, lanes, @strip_starts)
  claim every index in 0..@tiling.cell_count() {
    shuffle.place(width, lanes, @strip_starts, index) == @tiling.position(index)
  }

  index_splits(@tiling.row_count(), 0, width)
  prove every index in 0..@tiling.cell_count() {
    shuffle.place(width, lanes, @strip_starts, index) == @tiling.position(index)
  } by {
    quotient_bound(index, width, @tiling.row_count())
    strips.looks_up(@tiling, @strip_starts, index / width, index % width % lanes)
    @tiling.position_in_strip(index / width, index % width)
  }
}

proof fn Layout.shuffles_as_one_row(self) {
  require @takes_turns

  spec (width, lanes) = (@tiling.cell_count(), @coloring.period_x)
  claim width >= 1 and lanes < @plane_starts.size
  claim shuffle.has_rows(width, width, lanes, @plane_starts[..lanes])
  claim every index in 0..width {
    shuffle.place(width, lanes, @plane_starts[..lanes], index) == @tiling.position(index)
  }

  prove every index in 0..width {
    shuffle.place(width, lanes, @plane_starts[..lanes], index) == @tiling.position(index)
  } by {
    @tiling.position_by_turns(index)
    index_splits(0, index, width)
  }
}
