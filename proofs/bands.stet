// Why the bands have each cell that's updated just once, with its true neighbors.
part of bands

// Whether it's a cell of the part that an update changes.
internal spec fn wants(stencil: Stencil, part: Part, at: Int) -> Bool {
  part.start <= at < part.end and stencil.updates(at)
}

// Whether the part has no such cell in these rows.
spec fn has_none(stencil: Stencil, part: Part, first_row: Int, end_row: Int) -> Bool {
  every at in part.start..part.end {
    not (stencil.updates(at) and first_row <= stencil.tiling.row_of(at) < end_row)
  }
}

proof fn knows_cell(stencil: Stencil, part: Part, at: Int) {
  spec grid = stencil.tiling
  spec (x, y, z) = (grid.x_of(at), grid.y_of(at), grid.z_of(at))

  require part.is_valid(grid), wants(stencil, part, at)

  claim 0 <= at < grid.cell_count() and grid.has_cell(x, y, z) and grid.locate(x, y, z) == at
  claim stencil.x.is_inner(x) and stencil.y.is_inner(y) and stencil.z.is_inner(z)
  claim grid.row_of(at) == z * grid.height + y
    and part.first_row <= grid.row_of(at) <= part.last_row
  claim grid.color_of(at) == part.color and grid.coloring.color_at(x, y, z) == part.color
  claim grid.coloring.has_row(part.color, y, z)

  grid.in_plane(part.color, at)
  grid.has_coordinates(at)
  grid.coloring.where_color_is(part.color, x, y, z)
}

proof fn skips_layers(stencil: Stencil, part: Part, from: Int, z: Int, y: Int, end_z: Int) {
  spec grid = stencil.tiling

  require part.is_valid(grid), y >= 0, has_none(stencil, part, from, z * grid.height + y)
  require every layer in z..end_z {
    not stencil.z.is_inner(layer) or not grid.coloring.has_layer(part.color, layer)
  }

  claim has_none(stencil, part, from, end_z * grid.height)
  claim if end_z >= grid.depth { has_none(stencil, part, from, grid.row_count()) }

  prove every at in part.start..part.end {
    if stencil.updates(at) and from <= grid.row_of(at) { grid.row_of(at) >= end_z * grid.height }
  } by {
    knows_cell(stencil, part, at)
  }
}

proof fn skips_rows(stencil: Stencil, part: Part, from: Int, z: Int, y: Int, end_y: Int) {
  spec grid = stencil.tiling

  require part.is_valid(grid), z >= 0, 0 <= y, end_y <= grid.height
  require has_none(stencil, part, from, z * grid.height + y)
  require every row in y..end_y { not stencil.y.is_inner(row) }

  claim has_none(stencil, part, from, z * grid.height + end_y)
}

proof fn same_row(z: Int, y: Int, other_z: Int, other_y: Int, height: Int) {
  require z >= 0, other_z >= 0, 0 <= y < height, 0 <= other_y < height
  require z * height + y == other_z * height + other_y
  claim z == other_z and y == other_y
}

// One tower.

spec fn cycle_rows(plan: Layout) -> Int {
  plan.translation.cycle_size * plan.tiling.coloring.period_y
}

spec fn last_x(plan: Layout, tower: Tower) -> Int {
  tower.x + (tower.size - 1) * plan.tiling.coloring.period_x
}

// Whether a tower's numbers are those of its first cell, and no offset begins to wrap within it.
spec fn is_translated(plan: Layout, z: Int, tower: Tower) -> Bool {
  opaque

  (grid, stencil) = (plan.tiling, plan.stencil)
  grid.has_cell(tower.x, tower.y, z)
    and tower.size >= 1
    and tower.rows == cycle_rows(plan)
    and tower.y < tower.end_y <= grid.height
    and stencil.x.is_even(tower.x, last_x(plan, tower) + 1)
    and stencil.y.is_even(tower.y, tower.end_y)
    and tower.start == grid.locate(tower.x, tower.y, z)
    and tower.stride
      == stride_of(grid, tower.x % grid.coloring.period_x, plan.translation.cycle_size)
    and tower.sources.size == stencil.offset_count()
    and tower.strides.size == stencil.offset_count()
    and every k in 0..tower.sources.size { has_source(plan, z, tower, k) }
}

spec fn has_source(plan: Layout, z: Int, tower: Tower, k: Int) -> Bool {
  (grid, stencil) = (plan.tiling, plan.stencil)
  x = stencil.x.to(tower.x, k)
  tower.sources.get(k) == grid.locate(x, stencil.y.to(tower.y, k), stencil.z.to(z, k))
    and tower.strides.get(k)
      == stride_of(grid, x % grid.coloring.period_x, plan.translation.cycle_size)
}

// Where a cell is, after n cycles down and i cells along its strip.
proof fn moves(plan: Layout, x: Int, y: Int, z: Int, n: Int, i: Int) {
  spec (grid, lanes) = (plan.tiling, plan.tiling.coloring.period_x)
  spec (to_x, to_y) = (x + i * lanes, y + n * cycle_rows(plan))
  spec at = grid.locate(x, y, z) + n * stride_of(grid, x % lanes, plan.translation.cycle_size) + i

  require grid.has_cell(x, y, z), n >= 0, i >= 0, to_x < grid.width, to_y < grid.height

  claim grid.has_cell(to_x, to_y, z)
    and grid.locate(to_x, to_y, z) == at
    and 0 <= at < grid.cell_count()
  claim grid.x_of(at) == to_x and grid.y_of(at) == to_y and grid.z_of(at) == z
  claim grid.color_of(at) == grid.color_of(grid.locate(x, y, z))
  claim i < stride_of(grid, x % lanes, plan.translation.cycle_size)

  translation.moves_by_strides(grid, plan.translation.cycle_size, x, y, z, n)
  translation.keeps_color(grid, plan.translation.cycle_size, x, y, z, n)
  grid.moves_along(x, to_y, z, i)
  grid.has_position(x, y, z)
  grid.has_position(to_x, to_y, z)
  tiling.counts_lane(grid.width, x % lanes, lanes, x / lanes + i)
}

proof fn tower_fits(plan: Layout, z: Int, tower: Tower) {
  require is_translated(plan, z, tower)
  claim tower.x <= last_x(plan, tower) < plan.tiling.width and 1 <= tower.size <= tower.stride
  claim tower.rows >= 1 and tower.start >= 0

  plan.stencil.x.moves_evenly(tower.x, last_x(plan, tower) + 1, tower.x, last_x(plan, tower))
}

// Which cell a position of a tower is,
proof fn tower_cell(plan: Layout, z: Int, tower: Tower, at: Int) {
  spec (grid, n, i) = (plan.tiling, tower.turn_of(at), tower.place_of(at))

  require is_translated(plan, z, tower), tower.has(at)

  claim 0 <= at < grid.cell_count() and at == tower.start + n * tower.stride + i
  claim grid.x_of(at) == tower.x + i * grid.coloring.period_x
    and tower.x <= grid.x_of(at) <= last_x(plan, tower)
  claim grid.y_of(at) == tower.y + n * tower.rows
    and tower.y <= grid.y_of(at)
    and grid.z_of(at) == z
  claim grid.color_of(at) == grid.color_of(tower.start)

  tower_fits(plan, z, tower)
  mul_monotonic(i, tower.size - 1, grid.coloring.period_x)
  moves(plan, tower.x, tower.y, z, n, i)
}

// and where its neighbor is.
proof fn tower_source(plan: Layout, z: Int, tower: Tower, at: Int, k: Int) {
  spec (grid, stencil, n, i) = (plan.tiling, plan.stencil, tower.turn_of(at), tower.place_of(at))

  require is_translated(plan, z, tower), tower.has(at), 0 <= k < stencil.offset_count()

  claim k < tower.sources.size and k < tower.strides.size
  claim stencil.source(at, k) == tower.sources[k] + n * tower.strides[k] + i
  claim grid.color_of(stencil.source(at, k)) == grid.color_of(tower.sources[k])

  tower_cell(plan, z, tower, at)
  stencil.x.moves_evenly(tower.x, last_x(plan, tower) + 1, tower.x, grid.x_of(at))
  stencil.y.moves_evenly(tower.y, tower.end_y, tower.y, grid.y_of(at))
  (x, y) = (stencil.x.to(tower.x, k), stencil.y.to(tower.y, k))
  prove has_source(plan, z, tower, k)
  moves(plan, x, y, stencil.z.to(z, k), n, i)
}

proof fn tower_has(plan: Layout, z: Int, tower: Tower, n: Int, i: Int) {
  spec at = tower.start + n * tower.stride + i

  require is_translated(plan, z, tower),
    n >= 0,
    0 <= i < tower.size,
    tower.y + n * tower.rows < tower.end_y

  claim tower.has(at) and tower.turn_of(at) == n and tower.place_of(at) == i

  tower_fits(plan, z, tower)
}

// One band.

spec fn Band.is_valid(self, plan: Layout) -> Bool {
  opaque

  claim if result {
    @part.is_valid(plan.tiling) and @start_y < @end_y <= plan.tiling.height
  }

  claim if result {
    @z < plan.tiling.depth and plan.tiling.coloring.has_layer(@part.color, @z)
  }

  (grid, first) = (plan.tiling, @z * plan.tiling.height)
  @part.is_valid(grid)
    and @start_y < @end_y <= grid.height
    and plan.stencil.y.is_even(@start_y, @end_y)
    and plan.stencil.z.is_inner(@z)
    and grid.coloring.has_layer(@part.color, @z)
    and (@end_y == @start_y + 1
      or (@part.first_row < first + @start_y and first + @end_y <= @part.last_row))
}

spec fn Band.is_in(self, plan: Layout, y_zone: Zone, z_zone: Zone) -> Bool {
  lanes = plan.tiling.strips_in_row()
  is_zone(plan.stencil.y, lanes, y_zone)
    and is_zone(plan.stencil.z, plan.tiling.height * lanes, z_zone)
    and y_zone.start <= @start_y < @end_y <= y_zone.end
    and z_zone.start <= @z < z_zone.end
}

// Whether these are the steps from its first row, and so from all of them.
spec fn Band.follows(self, plan: Layout, y_steps: [Step], z_steps: [Step]) -> Bool {
  lanes = plan.tiling.strips_in_row()
  are_steps(plan.stencil.y, lanes, @start_y, y_steps)
    and are_steps(plan.stencil.z, plan.tiling.height * lanes, @z, z_steps)
}

proof fn Band.follows_zones(
  self,
  plan: Layout,
  y_zone: Zone,
  z_zone: Zone,
  y_steps: [Step],
  z_steps: [Step],
) {
  require @is_in(plan, y_zone, z_zone)
  require y_zone.steps is :kept(y_kept) and y_kept == y_steps
  require z_zone.steps is :kept(z_kept) and z_kept == z_steps
  claim @follows(plan, y_steps, z_steps)

  plan.stencil.y.moves_evenly(y_zone.start, y_zone.end, y_zone.start, @start_y)
  plan.stencil.z.moves_evenly(z_zone.start, z_zone.end, z_zone.start, @z)
}

proof fn Band.is_valid_in(self, plan: Layout, y_zone: Zone, z_zone: Zone) {
  spec first = @z * plan.tiling.height

  require @part.is_valid(plan.tiling), @is_in(plan, y_zone, z_zone)
  require plan.tiling.coloring.has_layer(@part.color, @z)
  require @end_y == @start_y + 1 or y_zone.steps is not :reversed
  require @end_y == @start_y + 1
    or (@part.first_row < first + @start_y and first + @end_y <= @part.last_row)

  claim @is_valid(plan)
}

spec fn Band.has(self, plan: Layout, at: Int) -> Bool {
  wants(plan.stencil, @part, at)
    and plan.tiling.z_of(at) == @z
    and @start_y <= plan.tiling.y_of(at) < @end_y
}

// The row of the first cycle that a cell's row repeats, and which cell of its strip it is.
spec fn Band.home(self, plan: Layout, at: Int) -> Int {
  opaque

  @start_y + (plan.tiling.y_of(at) - @start_y) % max(cycle_rows(plan), 1)
}

spec fn number_of(plan: Layout, at: Int) -> Int {
  opaque

  plan.tiling.x_of(at) / plan.tiling.coloring.period_x
}

proof fn Band.knows_home(self, plan: Layout, at: Int) {
  spec (grid, y, rows) = (plan.tiling, @home(plan, at), cycle_rows(plan))
  spec (x, lanes) = (grid.x_of(at), grid.coloring.period_x)

  require @is_valid(plan), @has(plan, at)

  claim rows >= 1 and @start_y <= y < min(@start_y + rows, @end_y) and y <= grid.y_of(at)
  claim grid.y_of(at) == y + (grid.y_of(at) - @start_y) / rows * rows
  claim grid.coloring.has_row(@part.color, y, @z)
    and x % lanes == grid.coloring.lane_of(@part.color, y, @z)
  claim plan.stencil.x.is_inner(x) and number_of(plan, at) == x / lanes and x / lanes >= 0

  knows_cell(plan.stencil, @part, at)
  translation.keeps_color(
    grid,
    plan.translation.cycle_size,
    x,
    y,
    @z,
    (grid.y_of(at) - @start_y) / rows,
  )
  grid.coloring.where_color_is(@part.color, x, y, @z)
}

spec fn fits(runs: Cycle, plan: Layout) -> Bool {
  runs.rows == cycle_rows(plan) and runs.offset_count() == plan.stencil.offset_count()
}

spec fn Band.has_begun(self, plan: Layout, runs: Cycle) -> Bool {
  @is_valid(plan)
    and fits(runs, plan)
    and runs.is_valid()
    and runs.is_new()
    and runs.y == @start_y
    and runs.end_y == @end_y
}

spec fn Band.is_done(self, plan: Layout, runs: Cycle, y: Int, number: Int) -> Bool {
  @has_towers(plan, runs.towers, y, number)
}

// Whether the towers have just the band's cells that come before this cell of a strip, in its first
// cycle, and their repeats.
spec fn Band.has_towers(self, plan: Layout, towers: [Tower], y: Int, number: Int) -> Bool {
  opaque

  are_in_order(plan, @z, towers)
    and (every tower in towers {
      tower.y < y
        or (tower.y == y and tower.x / plan.tiling.coloring.period_x + tower.size <= number)
    })
    and every at: Int {
      any_has(towers, at)
        == (@has(plan, at)
          and (@home(plan, at) < y or (@home(plan, at) == y and number_of(plan, at) < number)))
    }
}

spec fn any_has(towers: [Tower], at: Int) -> Bool {
  opaque

  any tower in towers { tower.has(at) }
}

spec fn are_in_order(plan: Layout, z: Int, towers: [Tower]) -> Bool {
  opaque

  (every tower in towers { is_translated(plan, z, tower) }) and every b in 0..towers.size {
    every a in 0..b { precedes(plan, towers[a], towers[b]) }
  }
}

spec fn precedes(plan: Layout, a: Tower, b: Tower) -> Bool {
  opaque

  a.y < b.y or (a.y == b.y and last_x(plan, a) < b.x)
}

proof fn Band.skips_to_first_row(self, plan: Layout, runs: Cycle, y: Int) {
  require @is_valid(plan), runs.towers.size == 0, y < @start_y + plan.tiling.coloring.period_y
  require plan.tiling.coloring.has_row(@part.color, y, @z)
  claim @is_done(plan, runs, y, 0)

  plan.tiling.coloring.rows_are_apart(@part.color, y, @z)
  prove every at: Int {
    if @has(plan, at) { @home(plan, at) >= y and number_of(plan, at) >= 0 }
  } by {
    @knows_home(plan, at)
  }
}

// The cell of a strip that the first few of its spans come up to.
spec fn reached(spans: [Span], count: Int) -> Int {
  if 0 <= count < spans.size { return spans[count].first }
  if spans.last() is some(span) { span.first + span.size } else { 0 }
}

proof fn Band.begins_row(self, plan: Layout, runs: Cycle, y: Int, spans: [Span]) {
  spec lane = plan.tiling.coloring.lane_of(@part.color, y, @z)

  require @is_valid(plan), @is_done(plan, runs, y, 0)
  require translation.are_spans(plan.stencil, plan.translation.cycle_size, lane, spans)

  claim @is_done(plan, runs, y, reached(spans, 0))

  prove every at: Int {
    if @has(plan, at) and @home(plan, at) == y { number_of(plan, at) >= reached(spans, 0) }
  } by {
    @knows_home(plan, at)
  }
}

proof fn Band.ends_row(self, plan: Layout, runs: Cycle, y: Int, spans: [Span]) {
  spec (pattern, end) = (plan.tiling.coloring, reached(spans, spans.size))
  spec lane = pattern.lane_of(@part.color, y, @z)

  require @is_valid(plan), @is_done(plan, runs, y, end), pattern.has_row(@part.color, y, @z)
  require translation.are_spans(plan.stencil, plan.translation.cycle_size, lane, spans)

  claim @is_done(plan, runs, y + pattern.period_y, 0)

  pattern.rows_are_apart(@part.color, y, @z)
  prove every at: Int {
    if @has(plan, at) {
      number_of(plan, at) >= 0
        and (@home(plan, at) < y
          or (@home(plan, at) == y and number_of(plan, at) < end)
          or @home(plan, at) >= y + pattern.period_y)
    }
  } by {
    @knows_home(plan, at)
  }
}

proof fn Band.ends_cycle(self, plan: Layout, runs: Cycle, y: Int) {
  require @has_begun(plan, runs),
    @is_done(plan, runs, y, 0),
    y >= min(@start_y + cycle_rows(plan), @end_y)
  claim @is_done(plan, runs, @end_y, 0)

  prove every tower in runs.towers { is_translated(plan, @z, tower) }
}

// One row. Here `first`, `end` and `index` count cells along its strip.

spec fn BandRow.is_valid(self, plan: Layout) -> Bool {
  @band.is_valid(plan)
    and @band.follows(plan, @y_steps, @z_steps)
    and @band.start_y <= @y < min(@band.start_y + cycle_rows(plan), @band.end_y)
    and plan.tiling.coloring.has_row(@band.part.color, @y, @band.z)
    and @lane == plan.tiling.coloring.lane_of(@band.part.color, @y, @band.z)
    and @first_strip == (@band.z * plan.tiling.height + @y) * plan.tiling.strips_in_row()
}

// Whether the cells before this one have been added, or aren't in the part.
spec fn BandRow.is_done(self, plan: Layout, runs: Cycle, index: Int) -> Bool {
  @band.has_begun(plan, runs) and @band.is_done(plan, runs, @y, index)
}

// Where its strip is stored.
spec fn BandRow.start(self, plan: Layout) -> Int {
  plan.tiling.strip_start(@band.z * plan.tiling.height + @y, @lane)
}

spec fn BandRow.x_of(self, plan: Layout, index: Int) -> Int {
  index * plan.tiling.coloring.period_x + @lane
}

spec fn BandRow.is_even(self, plan: Layout, first: Int, end: Int) -> Bool {
  0 <= first < end and plan.stencil.x.is_even(@x_of(plan, first), @x_of(plan, end - 1) + 1)
}

// Whether the part has these cells, and they can be one run.
spec fn BandRow.has_run(self, plan: Layout, first: Int, end: Int) -> Bool {
  @is_even(plan, first, end)
    and @band.part.start <= @start(plan) + first
    and @start(plan) + end <= @band.part.end
}

// Whether a position is one of these cells, or of their repeats in later cycles.
spec fn BandRow.has(self, plan: Layout, first: Int, end: Int, at: Int) -> Bool {
  @band.has(plan, at) and @band.home(plan, at) == @y and first <= number_of(plan, at) < end
}

proof fn BandRow.has_cell(self, plan: Layout, index: Int) {
  spec (grid, x, at) = (plan.tiling, @x_of(plan, index), @start(plan) + index)
  spec (row, lanes) = (@band.z * grid.height + @y, grid.coloring.period_x)

  require @is_valid(plan), index >= 0, plan.stencil.x.is_inner(x)

  claim grid.has_cell(x, @y, @band.z) and grid.locate(x, @y, @band.z) == at
  claim x % lanes == @lane and x / lanes == index
  claim plan.strip_starts.get(row * grid.strips_in_row() + @lane) == @start(plan)
  claim grid.color_of(at) == @band.part.color
  claim if @band.end_y > @band.start_y + 1 { @band.part.start <= at < @band.part.end }

  index_splits(index, @lane, lanes)
  grid.locates_in_row(x, @y, @band.z)
  grid.has_position(x, @y, @band.z)
  grid.coloring.where_color_is(@band.part.color, x, @y, @band.z)
  strips.looks_up(grid, plan.strip_starts, row, @lane)
}

proof fn BandRow.is_even_within(self, plan: Layout, from: Int, to: Int, first: Int, end: Int) {
  require @is_even(plan, from, to), from <= first < end <= to
  claim @is_even(plan, first, end) and plan.stencil.x.is_inner(@x_of(plan, first))

  (start_x, end_x) = (@x_of(plan, from), @x_of(plan, to - 1) + 1)
  plan.stencil.x.is_even_within(start_x, end_x, @x_of(plan, first), @x_of(plan, end - 1) + 1)
}

// Any of a span's cells can be a run, unless it's reversed and they're several.
proof fn BandRow.has_span(self, plan: Layout, span: Span, first: Int, end: Int) {
  require is_span(plan.stencil, plan.translation.cycle_size, @lane, span)
  require span.first <= first < end <= span.first + span.size
  require span.sources is not :reversed or end == first + 1
  claim @is_even(plan, first, end) and plan.stencil.x.is_inner(@x_of(plan, first))

  if span.sources is not :reversed {
    @is_even_within(plan, span.first, span.first + span.size, first, end)
  }
}

proof fn BandRow.finds_source(
  self,
  plan: Layout,
  from: Int,
  first: Int,
  end: Int,
  places: [Place],
  k: Int,
) {
  spec (grid, stencil, lanes) = (plan.tiling, plan.stencil, plan.tiling.coloring.period_x)
  spec (in_row, z, x) = (grid.strips_in_row(), @band.z, stencil.x.to(@x_of(plan, first), k))

  require @is_valid(plan), @is_even(plan, from, end), from <= first < end, 0 <= k < places.size
  require are_places(stencil, plan.translation.cycle_size, @x_of(plan, from), places)

  claim places[k].stride == stride_of(grid, x % lanes, plan.translation.cycle_size)
  claim plan.strip_starts.get(
    (z * grid.height + @y) * in_row + @y_steps[k] + @z_steps[k] + places[k].lane
  ) is some(start)
    and start + places[k].index + (first - from)
      == grid.locate(x, stencil.y.to(@y, k), stencil.z.to(z, k))

  (from_x, end_x) = (@x_of(plan, from), @x_of(plan, end - 1) + 1)
  (to_x, to_y, to_z) = (stencil.x.to(from_x, k), stencil.y.to(@y, k), stencil.z.to(z, k))
  stencil.x.moves_evenly(from_x, end_x, from_x, @x_of(plan, first))
  stencil.y.moves_evenly(@band.start_y, @band.end_y, @band.start_y, @y)
  prove @y_steps[k] == (to_y - @y) * in_row
  prove @z_steps[k] == (to_z - z) * (grid.height * in_row)
  grid.moves_along(to_x, to_y, to_z, first - from)
  grid.locates_in_row(to_x, to_y, to_z)
  strips.looks_up(grid, plan.strip_starts, to_z * grid.height + to_y, to_x % lanes)
  prove places[k].lane == to_x % lanes and places[k].index == to_x / lanes
}

// If the band has a cell that repeats one of this row, the part has that one too.
proof fn BandRow.home_is_in_part(self, plan: Layout, at: Int) {
  require @is_valid(plan), @band.has(plan, at), @band.home(plan, at) == @y
  claim @band.part.start <= @start(plan) + number_of(plan, at) < @band.part.end
  claim plan.tiling.x_of(at) == @x_of(plan, number_of(plan, at))

  @band.knows_home(plan, at)
  knows_cell(plan.stencil, @band.part, at)
  @has_cell(plan, number_of(plan, at))
}

// The part has none of the cells from `first` up to `end`.
proof fn BandRow.skips_cells(self, plan: Layout, runs: Cycle, first: Int, end: Int) {
  require @is_valid(plan), @is_done(plan, runs, first), first <= end
  require max(@start(plan) + first, @band.part.start) >= min(@start(plan) + end, @band.part.end)
  claim @is_done(plan, runs, end)

  prove every at: Int { not @has(plan, first, end, at) } by { @home_is_in_part(plan, at) }
}

// Whether the tower is the run of these cells.
spec fn BandRow.makes(self, plan: Layout, first: Int, end: Int, tower: Tower) -> Bool {
  @has_run(plan, first, end)
    and (tower.x, tower.start, tower.size)
      == (@x_of(plan, first), @start(plan) + first, end - first)
    and (tower.y, tower.end_y, tower.rows) == (@y, @band.end_y, cycle_rows(plan))
    and tower.stride == stride_of(plan.tiling, @lane, plan.translation.cycle_size)
    and tower.sources.size == plan.stencil.offset_count()
    and tower.strides.size == plan.stencil.offset_count()
    and every k in 0..tower.sources.size { has_source(plan, @band.z, tower, k) }
}

proof fn BandRow.translates(self, plan: Layout, first: Int, end: Int, tower: Tower) {
  spec lanes = plan.tiling.coloring.period_x

  require @is_valid(plan), @makes(plan, first, end, tower)

  claim is_translated(plan, @band.z, tower)
    and plan.tiling.color_of(tower.start) == @band.part.color
  claim tower.x % lanes == @lane and tower.x / lanes == first

  @has_cell(plan, first)
  plan.stencil.y.is_even_within(@band.start_y, @band.end_y, @y, @band.end_y)
}

proof fn BandRow.has_all_of(self, plan: Layout, first: Int, end: Int, tower: Tower, at: Int) {
  require @is_valid(plan), @makes(plan, first, end, tower), tower.has(at)
  claim @has(plan, first, end, at)

  (grid, n, i) = (plan.tiling, tower.turn_of(at), tower.place_of(at))
  @translates(plan, first, end, tower)
  tower_cell(plan, @band.z, tower, at)
  grid.moves_along(tower.x, @y, @band.z, i)
  index_splits(n, @y - @band.start_y, tower.rows)
  plan.stencil.x.moves_evenly(tower.x, last_x(plan, tower) + 1, tower.x, grid.x_of(at))
  plan.stencil.y.moves_evenly(@band.start_y, @band.end_y, @y, grid.y_of(at))
}

proof fn BandRow.is_all_in(self, plan: Layout, first: Int, end: Int, tower: Tower, at: Int) {
  require @is_valid(plan), @makes(plan, first, end, tower), @has(plan, first, end, at)
  claim tower.has(at)

  @translates(plan, first, end, tower)
  @home_is_in_part(plan, at)
  @band.knows_home(plan, at)
  (n, i) = ((plan.tiling.y_of(at) - @band.start_y) / cycle_rows(plan), number_of(plan, at) - first)
  tower_has(plan, @band.z, tower, n, i)
  moves(plan, tower.x, @y, @band.z, n, i)
}

proof fn BandRow.adds_run(self, plan: Layout, before: Cycle, runs: Cycle, first: Int, end: Int) {
  spec count = before.towers.size

  require @is_valid(plan), @band.has_begun(plan, runs), @is_done(plan, before, first)
  require runs.towers.size == count + 1, runs.towers[..count] == before.towers

  spec tower = runs.towers[count]

  require @makes(plan, first, end, Tower { ..tower, rows: runs.rows, end_y: runs.end_y })

  claim @is_done(plan, runs, end)

  @adds_tower(plan, before.towers, first, end, tower)
}

proof fn BandRow.adds_tower(
  self,
  plan: Layout,
  towers: [Tower],
  first: Int,
  end: Int,
  tower: Tower,
) {
  require @is_valid(plan),
    @makes(plan, first, end, tower),
    @band.has_towers(plan, towers, @y, first)
  claim @band.has_towers(plan, towers + [tower], @y, end)

  @translates(plan, first, end, tower)
  prove every at: Int { tower.has(at) == @has(plan, first, end, at) } by {
    if tower.has(at) {
      @has_all_of(plan, first, end, tower, at)
    } else {
      @is_all_in(plan, first, end, tower, at)
    }
  }

  appends(plan, @band.z, towers, tower)
}

proof fn appends(plan: Layout, z: Int, towers: [Tower], tower: Tower) {
  require are_in_order(plan, z, towers), is_translated(plan, z, tower)
  require every other in towers { precedes(plan, other, tower) }
  claim are_in_order(plan, z, towers + [tower])
  claim every at: Int {
    any_has(towers + [tower], at) == (any_has(towers, at) or tower.has(at))
  }
}

// The cursor.

internal spec fn Bands.is_valid(self, plan: Layout) -> Bool {
  opaque

  claim if result {
    @part.is_valid(plan.tiling) and @runs.is_valid() and fits(@runs, plan)
  }

  claim if result {
    @end_y <= plan.tiling.height and @part.first_row <= @next_row(plan)
  }

  @part.is_valid(plan.tiling)
    and @runs.is_valid()
    and fits(@runs, plan)
    and @end_y <= plan.tiling.height
    and @part.first_row <= @next_row(plan)
    and (@stack_extent > 0 or @runs.repeats == 1)
    and are_in_order(plan, @z, @runs.towers)
    and every at: Int {
      if any_has(@runs.towers, at) {
        wants(plan.stencil, @part, at) and plan.tiling.row_of(at) < @next_row(plan)
      }
    }
}

spec fn Bands.next_row(self, plan: Layout) -> Int { @z * plan.tiling.height + @end_y }

internal spec fn Bands.has_current(self) -> Bool { @runs.has_current() }
internal spec fn Bands.is_current(self, at: Int) -> Bool { @runs.is_current(at) }

// Whether the cursor has yet to come to this position.
internal spec fn Bands.is_pending(self, plan: Layout, at: Int) -> Bool {
  opaque

  @runs.is_pending(at)
    or (wants(plan.stencil, @part, at) and plan.tiling.row_of(at) >= @next_row(plan))
}

internal spec fn Bands.rounds_left(self) -> Int { @runs.work_left().0 }
internal spec fn Bands.runs_left(self) -> Int { @runs.work_left().1 }

internal spec fn Bands.work_left(self) -> (Int, Int, Int) {
  (@rows_left, @rounds_left(), @runs_left())
}

proof fn Bands.has_advanced(self, plan: Layout, before: Bands, band: Band, translated: Cycle) {
  spec (grid, first) = (plan.tiling, band.z * plan.tiling.height + band.start_y)

  require before.is_valid(plan), every at: Int { not before.runs.is_pending(at) }
  require before.next_row(plan) <= first,
    has_none(plan.stencil, @part, before.next_row(plan), first)
  require band.has_begun(plan, translated), band.is_done(plan, translated, band.end_y, 0)
  require @runs.is_valid(),
    @runs.is_new(),
    @runs.is_like(translated),
    @stack_extent > 0 or @runs.repeats == 1
  require @part == before.part, @part == band.part, @z == band.z, @end_y == band.end_y

  claim @is_valid(plan) and every at: Int { @is_pending(plan, at) == before.is_pending(plan, at) }

  prove every at: Int { @runs.is_pending(at) == any_has(@runs.towers, at) }

  prove every at: Int {
    if wants(plan.stencil, @part, at) {
      band.has(plan, at) == (first <= grid.row_of(at) < @next_row(plan))
    }
  } by {
    if first <= grid.row_of(at) < @next_row(plan) {
      same_row(@z, grid.row_of(at) - @z * grid.height, grid.z_of(at), grid.y_of(at), grid.height)
    }
  }
}

proof fn Bands.has_stepped(self, plan: Layout, before: Bands, has_stack: Bool) {
  require before.is_valid(plan), identical(self, Bands { ..before, runs: @runs })
  require @runs.is_valid(), @runs.is_like(before.runs), @runs.repeats == before.runs.repeats
  require every at: Int {
    before.runs.is_pending(at) == (@runs.is_pending(at) or (has_stack and @is_current(at)))
  }

  claim @is_valid(plan)
  claim every at: Int {
    before.is_pending(plan, at) == (@is_pending(plan, at) or (has_stack and @is_current(at)))
  }

  claim every at: Int { not (@is_pending(plan, at) and @is_current(at)) }

  prove every at: Int { not (@is_pending(plan, at) and @is_current(at)) } by {
    @is_ahead(plan, at, at)
  }
}

// What's pending comes after what's current, or at least differs from it if stacks have several
// runs.
proof fn Bands.is_ahead(self, plan: Layout, current: Int, pending: Int) {
  require is_int(current), is_int(pending)
  require @is_valid(plan), @is_current(current), @is_pending(plan, pending)
  claim current != pending and (@runs.repeats > 1 or current < pending)

  @knows_tower(plan, @runs.passed - 1, current)
  if @runs.is_pending(pending) {
    prove every j, tower in @runs.towers {
      if tower.has(pending)
          and tower.turn_of(pending)
            >= @runs.turn + if j < @runs.passed { @runs.repeats } else { 0 } {
        current != pending and (@runs.repeats > 1 or current < pending)
      }
    } by {
      @knows_tower(plan, j, pending)
      compares_cells(plan, @z, @runs.current(), current, tower, pending)
    }
  } else {
    knows_cell(plan.stencil, @part, pending)
    plan.tiling.comes_before(current, pending)
  }
}

// A lemma's numbers have no limit, but those of `every at: Int` have.
spec fn is_int(n: Int) -> Bool { Int.min_value() <= n <= Int.max_value() }

proof fn Bands.knows_tower(self, plan: Layout, j: Int, at: Int) {
  require is_int(at), @is_valid(plan), 0 <= j < @runs.towers.size, @runs.towers[j].has(at)
  claim are_in_order(plan, @z, @runs.towers) and is_translated(plan, @z, @runs.towers[j])
  claim @runs.is_in_first_cycle(@runs.towers[j])
  claim 0 <= at < plan.tiling.cell_count() and plan.tiling.color_of(at) == @part.color
  claim plan.tiling.row_of(at) < @next_row(plan)

  prove any_has(@runs.towers, at)

  knows_cell(plan.stencil, @part, at)
}

proof fn compares_cells(plan: Layout, z: Int, a: Tower, at_a: Int, b: Tower, at_b: Int) {
  spec (turn_a, turn_b) = (a.turn_of(at_a), b.turn_of(at_b))

  require is_translated(plan, z, a), is_translated(plan, z, b), a.has(at_a), b.has(at_b)
  require a.y - a.rows < b.y < a.y + a.rows,
    plan.tiling.color_of(at_a) == plan.tiling.color_of(at_b)

  claim if turn_a < turn_b or (turn_a == turn_b and precedes(plan, a, b)) { at_a < at_b }
  claim if turn_a > turn_b { at_a > at_b }

  tower_cell(plan, z, a, at_a)
  tower_cell(plan, z, b, at_b)
  if turn_a < turn_b { mul_monotonic(turn_a + 1, turn_b, a.rows) }
  if turn_a < turn_b or (turn_a == turn_b and precedes(plan, a, b)) {
    plan.tiling.comes_before(at_a, at_b)
  }

  if turn_a > turn_b {
    mul_monotonic(turn_b + 1, turn_a, a.rows)
    plan.tiling.comes_before(at_b, at_a)
  }
}

proof fn Bands.has_stack(self, plan: Layout, stack: Stack) {
  require @is_valid(plan), @has_current(), stack.is_from(@runs.current(), @runs.turn, @runs.repeats)
  claim plan.is_true_stack(stack) and every at: Int { stack.has(at) == @is_current(at) }
  claim @stack_extent > 0 or stack.count == 1

  (tower, turn) = (@runs.current(), @runs.turn)
  tower_fits(plan, @z, tower)
  prove every at: Int { stack.has(at) == @is_current(at) } by {
    stack.matches(tower, turn, @runs.repeats, at)
  }

  prove every at: Int {
    every k in 0..plan.stencil.offset_count() {
      if stack.has(at) {
        stack.source(at, k) == plan.stencil.source(at, k)
          and plan.tiling.color_of(stack.source(at, k)) == plan.tiling.color_of(stack.sources[k])
      }
    }
  } by {
    tower_source(plan, @z, tower, at, k)
    tower_has(plan, @z, tower, turn, 0)
    tower_source(plan, @z, tower, stack.start, k)
  }
}

proof fn Bands.has_run(self, plan: Layout, entry: Entry, run: Run) {
  spec (tower, turn) = (@runs.current(), @runs.turn)

  require @is_valid(plan), @has_current(), @stack_extent == 0, entry.is_from(tower, turn)
  require (run.first.x, run.first.y, run.first.z) == (entry.x, entry.y, @z)
  require run.spacing == plan.tiling.coloring.period_x
  require run.start == entry.start, run.size == entry.size, run.sources == entry.sources

  claim plan.is_true_run(run)
  claim every at: Int { @is_current(at) == (run.start <= at < run.start + run.size) }
  claim every at: Int {
    if @is_pending(plan, at) { at >= run.start }
  }

  tower_fits(plan, @z, tower)
  prove every at in run.start..run.start + run.size {
    tower.has(at) and tower.turn_of(at) == turn and tower.place_of(at) == at - run.start
  } by {
    tower_has(plan, @z, tower, turn, at - run.start)
  }

  prove every at: Int { @is_current(at) == (run.start <= at < run.start + run.size) } by {
    if tower.has(at) { tower_cell(plan, @z, tower, at) }
  }

  prove every at: Int {
    if @is_pending(plan, at) { at >= run.start }
  } by {
    @is_ahead(plan, run.start, at)
  }

  prove every at in run.start..run.start + run.size { plan.is_in_run(run, at) } by {
    tower_cell(plan, @z, tower, at)
    prove any_has(@runs.towers, at)
    prove every k in 0..run.sources.size {
      plan.stencil.source(at, k) == run.sources[k] + at - run.start
    } by {
      tower_source(plan, @z, tower, at, k)
    }
  }
}
