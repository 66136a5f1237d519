// How the layout's tables are tied to its tiling.
part of layout

// A cell's index stands for it in the tiling's proofs.
internal proof fn Layout.indexes(self, cell: Cell) {
  require @shape.has(cell)
  claim 0 <= @shape.index_of(cell) < @tiling.cell_count()
  claim @tiling.color_at(@shape.index_of(cell)) == @coloring.color_at(cell.x, cell.y, cell.z)

  @shape.has_index(cell)
}

proof fn Layout.shuffles_by_rows(self) {
  spec (width, lanes) = (@shape.width, @tiling.strips_in_row())
  claim shuffle.has_rows(@tiling.cell_count(), width, lanes, @strip_starts)
  claim every index in 0..@tiling.cell_count() {
    shuffle.place(width, lanes, @strip_starts, index) == @tiling.position(index)
  }

  prove every index in 0..@tiling.cell_count() {
    shuffle.place(width, lanes, @strip_starts, index) == @tiling.position(index)
  } by {
    strips.looks_up(@tiling, @strip_starts, index / width, index % width % lanes)
    @tiling.position_in_strip(index / width, index % width)
  }
}

proof fn Layout.shuffles_as_one_row(self) {
  require @takes_turns

  spec (width, lanes) = (@tiling.cell_count(), @coloring.period_x)
  claim width >= 1 and lanes < @plane_starts.size
  claim shuffle.has_rows(width, width, lanes, @plane_starts[..lanes])
  claim every index in 0..width {
    shuffle.place(width, lanes, @plane_starts[..lanes], index) == @tiling.position(index)
  }

  prove every index in 0..width {
    shuffle.place(width, lanes, @plane_starts[..lanes], index) == @tiling.position(index)
  } by {
    @tiling.position_by_turns(index)
  }
}

// The stencil's words for positions mean what the shape's do for cells.
internal proof fn Layout.updates_cell(self, cell: Cell) {
  require @shape.has(cell)

  spec at = @tiling.position(@shape.index_of(cell))
  claim at == @tiling.locate(cell.x, cell.y, cell.z)
  claim @stencil.updates(at) == every offset in @offsets { @shape.can_read(cell, offset) }
  claim every k, offset in @offsets {
    if @stencil.updates(at) { @shape.reads(cell, offset, @neighbor(cell, k)) }
  }

  claim every k in 0..@offsets.size {
    @stencil.source(at, k) == @tiling.position(@shape.index_of(@neighbor(cell, k)))
  }

  @tiling.has_position(cell.x, cell.y, cell.z)
  @stencil.x.stays_inside(cell.x)
  @stencil.y.stays_inside(cell.y)
  @stencil.z.stays_inside(cell.z)
  prove every k in 0..@offsets.size {
    @stencil.x.steps[k] == @offsets[k].x
      and @stencil.y.steps[k] == @offsets[k].y
      and @stencil.z.steps[k] == @offsets[k].z
  }

  prove @stencil.x.axis == @shape.x_axis()
  prove @stencil.y.axis == @shape.y_axis()
  prove @stencil.z.axis == @shape.z_axis()
}

internal spec fn Layout.neighbor(self, cell: Cell, k: Int) -> Cell {
  Cell { x: @stencil.x.to(cell.x, k), y: @stencil.y.to(cell.y, k), z: @stencil.z.to(cell.z, k) }
}

internal spec fn Layout.cell_of(self, at: Int) -> Cell {
  require 0 <= at < @tiling.cell_count()
  claim @shape.has(result) and @tiling.position(@shape.index_of(result)) == at

  proof @tiling.has_coordinates(at)

  Cell { x: @tiling.x_of(at), y: @tiling.y_of(at), z: @tiling.z_of(at) }
}

// A cell reads itself, or a cell of another plane.
internal proof fn Layout.reads_apart(self, color: Int, at: Int, k: Int) {
  spec (source, start, end) =
    (@stencil.source(at, k), @tiling.plane_start(color), @tiling.plane_start(color + 1))

  require @stencil.updates(at), 0 <= k < @offsets.size, start <= at < end

  claim 0 <= source < @tiling.cell_count()
  claim source == at or (@tiling.color_of(source) != color and not (start <= source < end))

  @tiling.in_plane(color, at)
  cell = @cell_of(at)
  other = @neighbor(cell, k)
  @updates_cell(cell)
  @tiling.has_position(cell.x, cell.y, cell.z)
  @tiling.has_position(other.x, other.y, other.z)
  prove @shape.reads(cell, @offsets[k], other)
  if other != cell {
    prove @coloring.color_at(cell.x, cell.y, cell.z)
      != @coloring.color_at(other.x, other.y, other.z)
  }

  if start <= source < end { @tiling.in_plane(color, source) }
}

// Take `size` positions of a color's plane from `start` on, and as many from `source` on. This says
// that the inner cell at one of the first has its neighbor at the same one of the second, and that
// those are either the very same positions or all outside the plane.
internal spec fn Layout.reads_from(
  self,
  color: Int,
  start: Int,
  size: Int,
  source: Int,
  at: Int,
  k: Int,
) -> Bool {
  @stencil.source(at, k) == source + at - start
    and (source == start
      or source + size <= @tiling.plane_start(color)
      or source >= @tiling.plane_start(color + 1))
}

internal spec fn Layout.reads_truly(self, color: Int, run: Run) -> Bool {
  opaque

  run.sources.size == @offsets.size and every at in run.start..run.start + run.size {
    every k, source in run.sources { @reads_from(color, run.start, run.size, source, at, k) }
  }
}

internal proof fn Layout.run_reads_truly(self, color: Int, run: Run) {
  spec (start, end) = (@tiling.plane_start(color), @tiling.plane_start(color + 1))

  require @is_true_run(run), start <= run.start, run.start + run.size <= end

  claim @reads_truly(color, run)
    and every at in run.start..run.start + run.size { @stencil.updates(at) }

  prove every k, source in run.sources {
    source == run.start or source + run.size <= start or source >= end
  } by {
    at = run.start + max(start - source, 0)
    @reads_apart(color, at, k)
  }
}

internal proof fn Layout.line_reads_truly(self, color: Int, whole: Line, at: Int, k: Int) {
  require whole.is_true(@stencil, color), whole.start <= at < whole.start + whole.size
  require @stencil.updates(at), 0 <= k < @offsets.size
  claim k < whole.sources.size
    and @reads_from(color, whole.start, whole.size, whole.sources[k], at, k)

  prove k < whole.sources.size and whole.leads_to(@stencil, k, whole.sources[k])

  other = @tiling.color_of(whole.sources[k])
  @reads_apart(color, at, k)
  if other != color {
    @tiling.planes_in_order(min(other, color) + 1, max(other, color))
  }
}

internal proof fn Layout.stores_side_by_side(self, run: Run) {
  spec (x, y, z) = (run.first.x, run.first.y, run.first.z)

  require @shape.has(run.first), run.spacing == @coloring.period_x
  require x + (run.size - 1) * run.spacing < @shape.width
  require @tiling.position(@shape.index_of(run.first)) == run.start

  claim every i in 0..run.size {
    @tiling.has_cell(x + i * run.spacing, y, z)
      and @tiling.locate(x + i * run.spacing, y, z) == run.start + i
  }

  prove every i in 0..run.size {
    @tiling.has_cell(x + i * run.spacing, y, z)
      and @tiling.locate(x + i * run.spacing, y, z) == run.start + i
  } by {
    @tiling.moves_along(x, y, z, i)
  }
}
