// Why a line has the right cells, and marks just the inner ones.
part of line

spec fn Line.repeats_at(self, stencil: Stencil, at: Int) -> Bool {
  opaque

  every turns in 0..at - @start + 1 {
    at - turns * @period < @start or stencil.updates(at - turns * @period) == stencil.updates(at)
  }
}

// Whether the inner cells' neighbors at offset number k go on from `source`, all in one plane.
internal spec fn Line.leads_to(self, stencil: Stencil, k: Int, source: Int) -> Bool {
  opaque

  grid = stencil.tiling
  grid.plane_start(grid.color_of(source)) <= source
    and source + @size <= grid.plane_start(grid.color_of(source) + 1)
    and every at in @start..@start + @size {
      if stencil.updates(at) { stencil.source(at, k) == source + at - @start }
    }
}

internal spec fn Line.has_mask(self, start: Int, mask: [Bool]) -> Bool {
  first = (start - @start) % max(@period, 1)
  0 <= first and first + mask.size <= @is_inner.size and mask == @is_inner[first..first + mask.size]
}

// A mask marks just the cells that an update changes.
internal proof fn Line.marks_inner_cells(
  self,
  stencil: Stencil,
  color: Int,
  start: Int,
  mask: [Bool],
) {
  require @is_true(stencil, color), @has_mask(start, mask)
  require @start <= start, start + mask.size <= @start + @size
  claim every at in start..start + mask.size { mask[at - start] == stencil.updates(at) }

  prove every at in start..start + mask.size { mask[at - start] == stencil.updates(at) } by {
    (turns, first) = ((start - @start) / @period, (start - @start) % @period)
    prove stencil.updates(at - turns * @period) == stencil.updates(at)
  }
}

spec fn Range.is_true(self, along: AxisSteps) -> Bool {
  @start < @end <= along.axis.size
    and along.is_even(@start, @end)
    and every from in 0..along.axis.size { along.is_inner(from) == (@start <= from < @end) }
}

spec fn Interior.is_true(self, stencil: Stencil) -> Bool {
  opaque

  grid = stencil.tiling
  @x.is_true(stencil.x)
    and @y.is_true(stencil.y)
    and @z.is_true(stencil.z)
    and @first == index_of(grid, @x.start, @y.start, @z.start)
    and @end == index_of(grid, @x.end - 1, @y.end - 1, @z.end - 1) + 1
}

spec fn index_of(grid: Tiling, x: Int, y: Int, z: Int) -> Int {
  (z * grid.height + y) * grid.width + x
}

spec fn by_turns(grid: Tiling, index: Int) -> Int {
  opaque

  grid.plane_start(index % grid.coloring.period_x) + index / grid.coloring.period_x
}

// How far on among the grid's values offset number k leads.
spec fn Interior.distance(self, stencil: Stencil, k: Int) -> Int {
  opaque

  index_of(
    stencil.tiling,
    stencil.x.to(@x.start, k),
    stencil.y.to(@y.start, k),
    stencil.z.to(@z.start, k),
  ) - @first
}

spec fn Interior.masks(self, grid: Tiling, index: Int) -> Bool {
  opaque

  @x.start <= index % grid.width < @x.end
    and (grid.depth == 1 or @y.start <= index / grid.width % grid.height < @y.end)
}

proof fn has_cell(grid: Tiling, index: Int) {
  spec (x, y, z) =
    (index % grid.width, index / grid.width % grid.height, index / grid.width / grid.height)
  spec at = grid.position(index)

  require 0 <= index < grid.cell_count()

  claim grid.has_cell(x, y, z) and index == index_of(grid, x, y, z) and 0 <= at < grid.cell_count()
  claim grid.x_of(at) == x and grid.y_of(at) == y and grid.z_of(at) == z

  grid.has_own_position(index)
}

proof fn indexes_in_order(grid: Tiling, x: Int, y: Int, z: Int, to_x: Int, to_y: Int, to_z: Int) {
  require grid.has_cell(x, y, z), grid.has_cell(to_x, to_y, to_z)
  require z < to_z or (z == to_z and (y < to_y or (y == to_y and x <= to_x)))
  claim 0 <= index_of(grid, x, y, z) <= index_of(grid, to_x, to_y, to_z) < grid.cell_count()
  claim if z < to_z or y < to_y { index_of(grid, x, y, z) < index_of(grid, to_x, to_y, to_z) }
}

// The inner cells are those between the first and the last that the mask lets through.
proof fn Interior.has_inner_cells(self, stencil: Stencil, index: Int) {
  spec grid = stencil.tiling

  require @is_true(stencil), 0 <= index < grid.cell_count()

  claim stencil.updates(grid.position(index)) == (@first <= index < @end and @masks(grid, index))

  (x, y, z) =
    (index % grid.width, index / grid.width % grid.height, index / grid.width / grid.height)
  has_cell(grid, index)
  prove @x.is_true(stencil.x) and @y.is_true(stencil.y) and @z.is_true(stencil.z)
  is_inside = @x.start <= x < @x.end and @y.start <= y < @y.end and @z.start <= z < @z.end
  prove stencil.updates(grid.position(index)) == is_inside
  if is_inside {
    indexes_in_order(grid, @x.start, @y.start, @z.start, x, y, z)
    indexes_in_order(grid, x, y, z, @x.end - 1, @y.end - 1, @z.end - 1)
  }

  if z < @z.start or (z == @z.start and y < @y.start) {
    indexes_in_order(grid, x, y, z, @x.start, @y.start, @z.start)
  }
}

proof fn Interior.moves_by_distance(self, stencil: Stencil, x: Int, y: Int, z: Int, k: Int) {
  spec (grid, to) = (stencil.tiling, index_of(stencil.tiling, x, y, z) + @distance(stencil, k))

  require @is_true(stencil), 0 <= k < stencil.offset_count()
  require @x.start <= x < @x.end, @y.start <= y < @y.end, @z.start <= z < @z.end

  claim grid.position(to) == grid.locate(stencil.x.to(x, k), stencil.y.to(y, k), stencil.z.to(z, k))
  claim 0 <= to < grid.cell_count()

  (to_x, to_y, to_z) = (stencil.x.to(x, k), stencil.y.to(y, k), stencil.z.to(z, k))
  stencil.x.moves_evenly(@x.start, @x.end, @x.start, x)
  prove to_y == y + stencil.y.to(@y.start, k) - @y.start
  prove to_z == z + stencil.z.to(@z.start, k) - @z.start
  prove to == index_of(grid, to_x, to_y, to_z)
}

// Where the cell is that's n cells of its color on from an index.
proof fn steps_by_turns(grid: Tiling, index: Int, n: Int) {
  spec (colors, at) = (grid.coloring.period_x, by_turns(grid, index) + n)

  require grid.colors_take_turns(), index >= 0, n >= 0, index + n * colors < grid.cell_count()

  claim grid.position(index + n * colors) == at and grid.color_of(at) == index % colors
  claim grid.plane_start(index % colors) <= at < grid.plane_start(index % colors + 1)

  mul_nonnegative(n, colors)
  index_splits(index / colors + n, index % colors, colors)
  grid.position_by_turns(index + n * colors)
  grid.is_in_own_plane(index + n * colors)
  grid.has_own_position(index + n * colors)
}

proof fn Interior.mask_repeats(self, grid: Tiling, index: Int, times: Int) {
  spec period = if grid.depth == 1 { grid.width } else { grid.width * grid.height }

  require index >= 0, times >= 0

  claim @masks(grid, index + times * period) == @masks(grid, index)

  (row, rows) = (index / grid.width, if grid.depth == 1 { times } else { times * grid.height })
  index_splits(row + rows, index % grid.width, grid.width)
  index_splits(row / grid.height + times, row % grid.height, grid.height)
}

// Whether the line is a color's cells from this index up to the interior's end.
spec fn Interior.spans(self, stencil: Stencil, index: Int, line: Line) -> Bool {
  (grid, colors) = (stencil.tiling, stencil.tiling.coloring.period_x)
  grid.colors_take_turns()
    and @is_true(stencil)
    and @first <= index < min(@first + colors, @end)
    and line.start == by_turns(grid, index)
    and index + (line.size - 1) * colors < @end <= index + line.size * colors
}

proof fn Interior.line_cell(self, stencil: Stencil, index: Int, line: Line, n: Int) {
  spec (grid, own) = (stencil.tiling, index + n * stencil.tiling.coloring.period_x)

  require @spans(stencil, index, line), 0 <= n < line.size

  claim index <= own < @end <= grid.cell_count() and grid.position(own) == line.start + n
  claim stencil.updates(line.start + n) == @masks(grid, own)

  prove @x.is_true(stencil.x) and @y.is_true(stencil.y) and @z.is_true(stencil.z)
  steps_by_turns(grid, index, n)
  @has_inner_cells(stencil, own)
}

proof fn Interior.line_has(self, stencil: Stencil, index: Int, line: Line, at: Int) {
  spec (grid, colors) = (stencil.tiling, stencil.tiling.coloring.period_x)

  require @spans(stencil, index, line), stencil.updates(at)
  require grid.plane_start(index % colors) <= at < grid.plane_start(index % colors + 1)

  claim line.start <= at < line.start + line.size

  own = grid.index_at(at)
  grid.in_plane(index % colors, at)
  grid.position_by_turns(own)
  @has_inner_cells(stencil, own)
  n = at - line.start
  prove n == own / colors - index / colors
}

proof fn Interior.line_repeats(self, stencil: Stencil, index: Int, line: Line, at: Int) {
  spec grid = stencil.tiling

  require @spans(stencil, index, line), line.start <= at < line.start + line.size
  require line.period == if grid.depth == 1 { grid.width } else { grid.width * grid.height }

  claim line.repeats_at(stencil, at)

  prove every turns in 0..at - line.start + 1 {
    at - turns * line.period < line.start
      or stencil.updates(at - turns * line.period) == stencil.updates(at)
  } by {
    (colors, n) = (grid.coloring.period_x, at - turns * line.period - line.start)
    @line_cell(stencil, index, line, n)
    @line_cell(stencil, index, line, at - line.start)
    @mask_repeats(grid, index + n * colors, turns * colors)
  }
}

proof fn Interior.line_leads(self, stencil: Stencil, index: Int, line: Line, k: Int) {
  spec (grid, colors) = (stencil.tiling, stencil.tiling.coloring.period_x)
  spec to = index + @distance(stencil, k)

  require @spans(stencil, index, line), 0 <= k < stencil.offset_count(), line.size >= 1

  claim line.leads_to(stencil, k, by_turns(grid, to))

  // The first and last inner cells have neighbors in the grid, so all those between them have too.
  prove @x.is_true(stencil.x) and @y.is_true(stencil.y) and @z.is_true(stencil.z)
  @moves_by_distance(stencil, @x.end - 1, @y.end - 1, @z.end - 1, k)
  steps_by_turns(grid, to, 0)
  steps_by_turns(grid, to, line.size - 1)
  prove every at in line.start..line.start + line.size {
    if stencil.updates(at) {
      stencil.source(at, k) == by_turns(grid, to) + at - line.start
    }
  } by {
    @line_cell(stencil, index, line, at - line.start)
    has_cell(grid, index + (at - line.start) * colors)
    @moves_by_distance(stencil, grid.x_of(at), grid.y_of(at), grid.z_of(at), k)
    steps_by_turns(grid, to, at - line.start)
  }
}

proof fn Interior.makes_line(self, stencil: Stencil, color: Int, index: Int, line: Line) {
  spec (grid, colors) = (stencil.tiling, stencil.tiling.coloring.period_x)

  require @spans(stencil, index, line), index % colors == color, line.size >= 1
  require line.period == if grid.depth == 1 { grid.width } else { grid.width * grid.height }
  require line.is_inner.size <= line.size, line.sources.size == stencil.offset_count()
  require every n, is_inner in line.is_inner { is_inner == @masks(grid, index + n * colors) }
  require every k, source in line.sources {
    source == by_turns(grid, index + @distance(stencil, k))
  }

  claim line.is_true(stencil, color)

  steps_by_turns(grid, index, line.size - 1)
  prove every at in grid.plane_start(color)..grid.plane_start(color + 1) {
    if stencil.updates(at) { line.start <= at < line.start + line.size }
  } by {
    @line_has(stencil, index, line, at)
  }

  prove every n, is_inner in line.is_inner { is_inner == stencil.updates(line.start + n) } by {
    @line_cell(stencil, index, line, n)
  }

  prove every at in line.start..line.start + line.size { line.repeats_at(stencil, at) } by {
    @line_repeats(stencil, index, line, at)
  }

  prove every k, source in line.sources { line.leads_to(stencil, k, source) } by {
    @line_leads(stencil, index, line, k)
  }
}
