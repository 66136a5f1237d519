// Why the bands have each cell that's updated just once, with its true neighbors.
part of bands

// Whether it's a cell of the part that an update changes.
internal spec fn wants(stencil: Stencil, part: Part, at: Int) -> Bool {
  part.start <= at < part.end and stencil.updates(at)
}

// Whether the part has no such cell in these rows.
spec fn has_none(stencil: Stencil, part: Part, first_row: Int, end_row: Int) -> Bool {
  every at in part.start..part.end {
    not (stencil.updates(at) and first_row <= stencil.tiling.row_of(at) < end_row)
  }
}

proof fn knows_cell(stencil: Stencil, part: Part, at: Int) {
  spec grid = stencil.tiling
  spec (x, y, z) = (grid.x_of(at), grid.y_of(at), grid.z_of(at))

  require part.is_valid(grid), wants(stencil, part, at)

  claim 0 <= at < grid.cell_count() and grid.has_cell(x, y, z) and grid.locate(x, y, z) == at
  claim stencil.x.is_inner(x) and stencil.y.is_inner(y) and stencil.z.is_inner(z)
  claim grid.row_of(at) == z * grid.height + y
    and part.first_row <= grid.row_of(at) <= part.last_row
  claim grid.color_of(at) == part.color and grid.coloring.color_at(x, y, z) == part.color
  claim grid.coloring.has_row(part.color, y, z)

  grid.in_plane(part.color, at)
  grid.has_coordinates(at)
  grid.coloring.where_color_is(part.color, x, y, z)
}

proof fn skips_layers(stencil: Stencil, part: Part, from: Int, z: Int, y: Int, end_z: Int) {
  spec grid = stencil.tiling

  require part.is_valid(grid), y >= 0, has_none(stencil, part, from, z * grid.height + y)
  require every layer in z..end_z {
    not stencil.z.is_inner(layer) or not grid.coloring.has_layer(part.color, layer)
  }

  claim has_none(stencil, part, from, end_z * grid.height)
  claim if end_z >= grid.depth { has_none(stencil, part, from, grid.row_count()) }

  prove every at in part.start..part.end {
    if stencil.updates(at) and from <= grid.row_of(at) { grid.row_of(at) >= end_z * grid.height }
  } by {
    knows_cell(stencil, part, at)
  }
}

proof fn skips_rows(stencil: Stencil, part: Part, from: Int, z: Int, y: Int, end_y: Int) {
  spec grid = stencil.tiling

  require part.is_valid(grid), z >= 0, 0 <= y, end_y <= grid.height
  require has_none(stencil, part, from, z * grid.height + y)
  require every row in y..end_y { not stencil.y.is_inner(row) }

  claim has_none(stencil, part, from, z * grid.height + end_y)
}

proof fn same_row(z: Int, y: Int, other_z: Int, other_y: Int, height: Int) {
  require z >= 0, other_z >= 0, 0 <= y < height, 0 <= other_y < height
  require z * height + y == other_z * height + other_y
  claim z == other_z and y == other_y
}

// One tower.

spec fn cycle_rows(plan: Layout) -> Int {
  plan.translation.cycle_size * plan.tiling.coloring.period_y
}

spec fn last_x(plan: Layout, tower: Tower) -> Int {
  tower.x + (tower.size - 1) * plan.tiling.coloring.period_x
}

// Whether a tower's numbers are those of its first cell, and no offset begins to wrap within it.
spec fn is_translated(plan: Layout, z: Int, tower: Tower) -> Bool {
  opaque

  (grid, stencil) = (plan.tiling, plan.stencil)
  grid.has_cell(tower.x, tower.y, z)
    and tower.size >= 1
    and tower.rows == cycle_rows(plan)
    and tower.y < tower.end_y <= grid.height
    and stencil.x.is_even(tower.x, last_x(plan, tower) + 1)
    and stencil.y.is_even(tower.y, tower.end_y)
    and tower.start == grid.locate(tower.x, tower.y, z)
    and tower.stride
      == stride_of(grid, tower.x % grid.coloring.period_x, plan.translation.cycle_size)
    and tower.sources.size == stencil.offset_count()
    and tower.strides.size == stencil.offset_count()
    and every k in 0..tower.sources.size { has_source(plan, z, tower, k) }
}

spec fn has_source(plan: Layout, z: Int, tower: Tower, k: Int) -> Bool {
  (grid, stencil) = (plan.tiling, plan.stencil)
  x = stencil.x.to(tower.x, k)
  tower.sources.get(k) == grid.locate(x, stencil.y.to(tower.y, k), stencil.z.to(z, k))
    and tower.strides.get(k)
      == stride_of(grid, x % grid.coloring.period_x, plan.translation.cycle_size)
}

// Where a cell is, after n cycles down and i cells along its strip.
proof fn moves(plan: Layout, x: Int, y: Int, z: Int, n: Int, i: Int) {
  spec (grid, lanes) = (plan.tiling, plan.tiling.coloring.period_x)
  spec (to_x, to_y) = (x + i * lanes, y + n * cycle_rows(plan))
  spec at = grid.locate(x, y, z) + n * stride_of(grid, x % lanes, plan.translation.cycle_size) + i

  require grid.has_cell(x, y, z), n >= 0, i >= 0, to_x < grid.width, to_y < grid.height

  claim grid.has_cell(to_x, to_y, z)
    and grid.locate(to_x, to_y, z) == at
    and 0 <= at < grid.cell_count()
  claim grid.x_of(at) == to_x and grid.y_of(at) == to_y and grid.z_of(at) == z
  claim grid.color_of(at) == grid.color_of(grid.locate(x, y, z))
  claim i < stride_of(grid, x % lanes, plan.translation.cycle_size)

  translation.moves_by_strides(grid, plan.translation.cycle_size, x, y, z, n)
  translation.keeps_color(grid, plan.translation.cycle_size, x, y, z, n)
  grid.moves_along(x, to_y, z, i)
  grid.has_position(x, y, z)
  grid.has_position(to_x, to_y, z)
  tiling.counts_lane(grid.width, x % lanes, lanes, x / lanes + i)
}

proof fn tower_fits(plan: Layout, z: Int, tower: Tower) {
  require is_translated(plan, z, tower)
  claim tower.x <= last_x(plan, tower) < plan.tiling.width and 1 <= tower.size <= tower.stride
  claim tower.rows >= 1 and tower.start >= 0

  plan.translation.has_tables(plan.stencil)
  plan.stencil.x.moves_evenly(tower.x, last_x(plan, tower) + 1, tower.x, last_x(plan, tower))
  moves(plan, tower.x, tower.y, z, 0, tower.size - 1)
}

// Which cell a position of a tower is,
proof fn tower_cell(plan: Layout, z: Int, tower: Tower, at: Int) {
  spec (grid, n, i) = (plan.tiling, tower.turn_of(at), tower.place_of(at))

  require is_translated(plan, z, tower), tower.has(at)

  claim 0 <= at < grid.cell_count() and at == tower.start + n * tower.stride + i
  claim grid.x_of(at) == tower.x + i * grid.coloring.period_x
    and tower.x <= grid.x_of(at) <= last_x(plan, tower)
  claim grid.y_of(at) == tower.y + n * tower.rows
    and tower.y <= grid.y_of(at)
    and grid.z_of(at) == z
  claim grid.color_of(at) == grid.color_of(tower.start)

  tower_fits(plan, z, tower)
  mul_monotonic(i, tower.size - 1, grid.coloring.period_x)
  moves(plan, tower.x, tower.y, z, n, i)
}

// and where its neighbor is.
proof fn tower_source(plan: Layout, z: Int, tower: Tower, at: Int, k: Int) {
  spec (grid, stencil, n, i) = (plan.tiling, plan.stencil, tower.turn_of(at), tower.place_of(at))

  require is_translated(plan, z, tower), tower.has(at), 0 <= k < stencil.offset_count()

  claim k < tower.sources.size and k < tower.strides.size
  claim stencil.source(at, k) == tower.sources[k] + n * tower.strides[k] + i
  claim grid.color_of(stencil.source(at, k)) == grid.color_of(tower.sources[k])

  tower_cell(plan, z, tower, at)
  stencil.x.moves_evenly(tower.x, last_x(plan, tower) + 1, tower.x, grid.x_of(at))
  stencil.y.moves_evenly(tower.y, tower.end_y, tower.y, grid.y_of(at))
  (x, y) = (stencil.x.to(tower.x, k), stencil.y.to(tower.y, k))
  prove stencil.y.to(grid.y_of(at), k) == y + n * cycle_rows(plan)
  prove has_source(plan, z, tower, k)
  moves(plan, x, y, stencil.z.to(z, k), n, i)
}

proof fn tower_has(plan: Layout, z: Int, tower: Tower, n: Int, i: Int) {
  spec at = tower.start + n * tower.stride + i

  require is_translated(plan, z, tower),
    n >= 0,
    0 <= i < tower.size,
    tower.y + n * tower.rows < tower.end_y

  claim tower.has(at) and tower.turn_of(at) == n and tower.place_of(at) == i

  tower_fits(plan, z, tower)
}

// One band.

spec fn Band.is_valid(self, plan: Layout) -> Bool {
  opaque

  claim if result {
    @part.is_valid(plan.tiling) and @start_y < @end_y <= plan.tiling.height
  }

  claim if result {
    @z < plan.tiling.depth and plan.tiling.coloring.has_layer(@part.color, @z)
  }

  (grid, first) = (plan.tiling, @z * plan.tiling.height)
  @part.is_valid(grid)
    and @start_y < @end_y <= grid.height
    and plan.stencil.y.is_even(@start_y, @end_y)
    and plan.stencil.z.is_inner(@z)
    and grid.coloring.has_layer(@part.color, @z)
    and (@end_y == @start_y + 1
      or (@part.first_row < first + @start_y and first + @end_y <= @part.last_row))
}

spec fn Band.is_in(self, plan: Layout, y_zone: Zone, z_zone: Zone) -> Bool {
  lanes = plan.tiling.strips_in_row()
  is_zone(plan.stencil.y, lanes, y_zone)
    and is_zone(plan.stencil.z, plan.tiling.height * lanes, z_zone)
    and y_zone.start <= @start_y < @end_y <= y_zone.end
    and z_zone.start <= @z < z_zone.end
}

// Whether the zones' steps are true all through the band.
spec fn Band.follows(self, plan: Layout, y_zone: Zone, z_zone: Zone) -> Bool {
  @is_in(plan, y_zone, z_zone)
    and not y_zone.is_reversed
    and not z_zone.is_reversed
    and y_zone.steps.size == plan.offsets.size
    and z_zone.steps.size == plan.offsets.size
}

proof fn Band.is_valid_in(self, plan: Layout, y_zone: Zone, z_zone: Zone) {
  spec first = @z * plan.tiling.height

  require @part.is_valid(plan.tiling), @is_in(plan, y_zone, z_zone)
  require plan.tiling.coloring.has_layer(@part.color, @z)
  require @end_y == @start_y + 1 or not y_zone.is_reversed
  require @end_y == @start_y + 1
    or (@part.first_row < first + @start_y and first + @end_y <= @part.last_row)

  claim @is_valid(plan)
}

spec fn Band.has(self, plan: Layout, at: Int) -> Bool {
  wants(plan.stencil, @part, at)
    and plan.tiling.z_of(at) == @z
    and @start_y <= plan.tiling.y_of(at) < @end_y
}

// The row of the first cycle that a cell's row repeats, and which cell of its strip it is.
spec fn Band.home(self, plan: Layout, at: Int) -> Int {
  opaque

  @start_y + (plan.tiling.y_of(at) - @start_y) % max(cycle_rows(plan), 1)
}

spec fn number_of(plan: Layout, at: Int) -> Int {
  opaque

  plan.tiling.x_of(at) / plan.tiling.coloring.period_x
}

proof fn Band.knows_home(self, plan: Layout, at: Int) {
  spec (grid, y, rows) = (plan.tiling, @home(plan, at), cycle_rows(plan))
  spec (x, lanes) = (grid.x_of(at), grid.coloring.period_x)

  require @is_valid(plan), @has(plan, at)

  claim rows >= 1 and @start_y <= y < min(@start_y + rows, @end_y) and y <= grid.y_of(at)
  claim grid.y_of(at) == y + (grid.y_of(at) - @start_y) / rows * rows
  claim grid.coloring.has_row(@part.color, y, @z)
    and x % lanes == grid.coloring.lane_of(@part.color, y, @z)
  claim plan.stencil.x.is_inner(x) and number_of(plan, at) == x / lanes and x / lanes >= 0

  plan.translation.has_tables(plan.stencil)
  knows_cell(plan.stencil, @part, at)
  translation.keeps_color(
    grid,
    plan.translation.cycle_size,
    x,
    y,
    @z,
    (grid.y_of(at) - @start_y) / rows,
  )
  grid.coloring.where_color_is(@part.color, x, y, @z)
}

spec fn fits(runs: Cycle, plan: Layout) -> Bool {
  runs.rows == cycle_rows(plan) and runs.offset_count() == plan.stencil.offset_count()
}

spec fn Band.has_begun(self, plan: Layout, runs: Cycle) -> Bool {
  @is_valid(plan)
    and fits(runs, plan)
    and runs.is_valid()
    and runs.is_new()
    and runs.y == @start_y
    and runs.end_y == @end_y
}

spec fn Band.is_done(self, plan: Layout, runs: Cycle, y: Int, number: Int) -> Bool {
  @has_towers(plan, runs.towers, y, number)
}

// Whether the towers have just the band's cells that come before this cell of a strip, in its first
// cycle, and their repeats.
spec fn Band.has_towers(self, plan: Layout, towers: [Tower], y: Int, number: Int) -> Bool {
  opaque

  are_in_order(plan, @z, towers)
    and (every tower in towers {
      tower.y < y
        or (tower.y == y and tower.x / plan.tiling.coloring.period_x + tower.size <= number)
    })
    and every at: Int {
      any_has(towers, at)
        == (@has(plan, at)
          and (@home(plan, at) < y or (@home(plan, at) == y and number_of(plan, at) < number)))
    }
}

spec fn any_has(towers: [Tower], at: Int) -> Bool {
  opaque

  any tower in towers { tower.has(at) }
}

spec fn are_in_order(plan: Layout, z: Int, towers: [Tower]) -> Bool {
  opaque

  (every tower in towers { is_translated(plan, z, tower) }) and every b in 0..towers.size {
    every a in 0..b { precedes(plan, towers[a], towers[b]) }
  }
}

spec fn precedes(plan: Layout, a: Tower, b: Tower) -> Bool {
  opaque

  a.y < b.y or (a.y == b.y and last_x(plan, a) < b.x)
}

proof fn Band.skips_to_first_row(self, plan: Layout, runs: Cycle, y: Int) {
  require @is_valid(plan), runs.towers.size == 0, y < @start_y + plan.tiling.coloring.period_y
  require plan.tiling.coloring.has_row(@part.color, y, @z)
  claim @is_done(plan, runs, y, 0)

  plan.tiling.coloring.rows_are_apart(@part.color, y, @z)
  prove every at: Int {
    if @has(plan, at) { @home(plan, at) >= y and number_of(plan, at) >= 0 }
  } by {
    @knows_home(plan, at)
  }
}

// The cell of a strip that the first few of its spans come up to.
spec fn reached(spans: [Span], count: Int) -> Int {
  if 0 <= count < spans.size { return spans[count].first }
  if spans.last() is some(span) { span.first + span.size } else { 0 }
}

proof fn Band.begins_row(self, plan: Layout, runs: Cycle, y: Int, spans: [Span]) {
  spec lane = plan.tiling.coloring.lane_of(@part.color, y, @z)

  require @is_valid(plan), @is_done(plan, runs, y, 0)
  require translation.are_spans(plan.stencil, plan.translation.cycle_size, lane, spans)

  claim @is_done(plan, runs, y, reached(spans, 0))

  prove every at: Int {
    if @has(plan, at) and @home(plan, at) == y { number_of(plan, at) >= reached(spans, 0) }
  } by {
    @knows_home(plan, at)
  }
}

proof fn Band.ends_row(self, plan: Layout, runs: Cycle, y: Int, spans: [Span]) {
  spec (pattern, end) = (plan.tiling.coloring, reached(spans, spans.size))
  spec lane = pattern.lane_of(@part.color, y, @z)

  require @is_valid(plan), @is_done(plan, runs, y, end), pattern.has_row(@part.color, y, @z)
  require translation.are_spans(plan.stencil, plan.translation.cycle_size, lane, spans)

  claim @is_done(plan, runs, y + pattern.period_y, 0)

  pattern.rows_are_apart(@part.color, y, @z)
  prove every at: Int {
    if @has(plan, at) {
      number_of(plan, at) >= 0
        and (@home(plan, at) < y
          or (@home(plan, at) == y and number_of(plan, at) < end)
          or @home(plan, at) >= y + pattern.period_y)
    }
  } by {
    @knows_home(plan, at)
  }
}

proof fn Band.ends_cycle(self, plan: Layout, runs: Cycle, y: Int) {
  require @has_begun(plan, runs),
    @is_done(plan, runs, y, 0),
    y >= min(@start_y + cycle_rows(plan), @end_y)
  claim @is_done(plan, runs, @end_y, 0)

  prove every tower in runs.towers { is_translated(plan, @z, tower) }
}

// One span.

spec fn Band.has_span(self, plan: Layout, y: Int, lane: Int, span: Span) -> Bool {
  @start_y <= y < min(@start_y + cycle_rows(plan), @end_y)
    and plan.tiling.coloring.has_row(@part.color, y, @z)
    and lane == plan.tiling.coloring.lane_of(@part.color, y, @z)
    and is_span(plan.stencil, plan.translation.cycle_size, lane, span)
}

// Where a span's first cell is stored.
spec fn Band.start_of(self, plan: Layout, y: Int, lane: Int, span: Span) -> Int {
  plan.tiling.locate(span.first * plan.tiling.coloring.period_x + lane, y, @z)
}

spec fn Band.is_in_span(self, plan: Layout, y: Int, span: Span, at: Int) -> Bool {
  @has(plan, at)
    and @home(plan, at) == y
    and span.first <= number_of(plan, at) < span.first + span.size
}

// The cell that's i along a span.
proof fn Band.span_cell(self, plan: Layout, y: Int, lane: Int, span: Span, i: Int) {
  spec (grid, lanes) = (plan.tiling, plan.tiling.coloring.period_x)
  spec (x, at) = ((span.first + i) * lanes + lane, @start_of(plan, y, lane, span) + i)
  spec (first_x, end_x) =
    (span.first * lanes + lane, (span.first + span.size - 1) * lanes + lane + 1)

  require @is_valid(plan), @has_span(plan, y, lane, span), 0 <= i < span.size

  claim first_x <= x < end_x and plan.stencil.x.is_stretch(first_x, end_x, span.is_reversed)
  claim grid.has_cell(x, y, @z) and grid.has_cell(first_x, y, @z) and grid.locate(x, y, @z) == at
  claim x % lanes == lane and x / lanes == span.first + i
  claim grid.color_of(at) == @part.color
  claim if @end_y > @start_y + 1 { @part.start <= at < @part.end }

  mul_monotonic(i, span.size - 1, lanes)
  prove plan.stencil.x.is_inner(first_x) and plan.stencil.x.is_inner(x)
  grid.moves_along(first_x, y, @z, i)
  grid.has_position(x, y, @z)
  grid.coloring.where_color_is(@part.color, x, y, @z)
}

proof fn Band.finds_span(self, plan: Layout, y: Int, lane: Int, span: Span) {
  spec at = (@z * plan.tiling.height + y) * plan.tiling.strips_in_row() + lane

  require @is_valid(plan), @has_span(plan, y, lane, span)

  claim span.size >= 1 and 0 <= at < plan.strip_starts.size
  claim plan.strip_starts[at] + span.first == @start_of(plan, y, lane, span)

  @span_cell(plan, y, lane, span, 0)
  plan.tiling.locates_in_row(span.first * plan.tiling.coloring.period_x + lane, y, @z)
  strips.looks_up(plan.tiling, plan.strip_starts, @z * plan.tiling.height + y, lane)
}

proof fn Band.finds_source(
  self,
  plan: Layout,
  y: Int,
  lane: Int,
  span: Span,
  y_zone: Zone,
  z_zone: Zone,
  i: Int,
  k: Int,
) {
  spec (grid, stencil, lanes) = (plan.tiling, plan.stencil, plan.tiling.coloring.period_x)
  spec in_row = grid.strips_in_row()
  spec x = stencil.x.to((span.first + i) * lanes + lane, k)

  require @is_valid(plan), @has_span(plan, y, lane, span), @follows(plan, y_zone, z_zone)
  require not span.is_reversed, 0 <= i < span.size, 0 <= k < span.sources.size

  claim span.sources.get(k) is some(place)
    and place.stride == stride_of(grid, x % lanes, plan.translation.cycle_size)
    and plan.strip_starts.get(
      (@z * grid.height + y) * in_row + y_zone.steps[k] + z_zone.steps[k] + place.lane
    ) is some(start)
    and start + place.index + i == grid.locate(x, stencil.y.to(y, k), stencil.z.to(@z, k))

  (first_x, end_x) = (span.first * lanes + lane, (span.first + span.size - 1) * lanes + lane + 1)
  (to_x, to_y, to_z) = (stencil.x.to(first_x, k), stencil.y.to(y, k), stencil.z.to(@z, k))
  stencil.x.moves_evenly(first_x, end_x, first_x, (span.first + i) * lanes + lane)
  stencil.y.moves_evenly(y_zone.start, y_zone.end, y_zone.start, y)
  stencil.z.moves_evenly(z_zone.start, z_zone.end, z_zone.start, @z)
  prove y_zone.steps[k] == (to_y - y) * in_row
  prove z_zone.steps[k] == (to_z - @z) * (grid.height * in_row)
  prove (@z * grid.height + y) * in_row + y_zone.steps[k] + z_zone.steps[k]
    == (to_z * grid.height + to_y) * in_row
  grid.moves_along(to_x, to_y, to_z, i)
  grid.locates_in_row(to_x, to_y, to_z)
  strips.looks_up(grid, plan.strip_starts, to_z * grid.height + to_y, to_x % lanes)
  prove span.sources[k].lane == to_x % lanes and span.sources[k].index == to_x / lanes
}

// If the band has a cell of a span, the part has the cell of the first cycle that it repeats.
proof fn Band.span_is_in_part(self, plan: Layout, y: Int, lane: Int, span: Span, at: Int) {
  spec i = number_of(plan, at) - span.first

  require @is_valid(plan), @has_span(plan, y, lane, span), @is_in_span(plan, y, span, at)

  claim @part.start <= @start_of(plan, y, lane, span) + i < @part.end
  claim plan.tiling.x_of(at) == (span.first + i) * plan.tiling.coloring.period_x + lane

  @knows_home(plan, at)
  knows_cell(plan.stencil, @part, at)
  @span_cell(plan, y, lane, span, i)
}

// The part has none of a strip's cells from `first` up to `end`, which are in this span.
proof fn Band.skips_cells(
  self,
  plan: Layout,
  runs: Cycle,
  y: Int,
  lane: Int,
  span: Span,
  first: Int,
  end: Int,
) {
  spec strip_start = @start_of(plan, y, lane, span) - span.first

  require @is_valid(plan), @has_span(plan, y, lane, span), @is_done(plan, runs, y, first)
  require span.first <= first <= end <= span.first + span.size
  require max(strip_start + first, @part.start) >= min(strip_start + end, @part.end)

  claim @is_done(plan, runs, y, end)

  prove every at: Int {
    not (@is_in_span(plan, y, span, at) and first <= number_of(plan, at) < end)
  } by {
    @span_is_in_part(plan, y, lane, span, at)
  }
}

// Whether the tower is as much of the span as the part has.
spec fn Band.is_cut_from(self, plan: Layout, y: Int, lane: Int, span: Span, tower: Tower) -> Bool {
  whole = @start_of(plan, y, lane, span)
  not span.is_reversed
    and tower.start == max(whole, @part.start)
    and tower.size == min(whole + span.size, @part.end) - tower.start
    and tower.size >= 1
    and tower.x == (span.first + tower.start - whole) * plan.tiling.coloring.period_x + lane
    and (tower.y, tower.end_y, tower.rows, tower.stride)
      == (y, @end_y, cycle_rows(plan), span.stride)
    and tower.sources.size == plan.stencil.offset_count()
    and tower.strides.size == plan.stencil.offset_count()
    and every k in 0..tower.sources.size { has_source(plan, @z, tower, k) }
}

proof fn Band.translates_span(self, plan: Layout, y: Int, lane: Int, span: Span, tower: Tower) {
  spec (lanes, skipped) =
    (plan.tiling.coloring.period_x, tower.start - @start_of(plan, y, lane, span))

  require @is_valid(plan), @has_span(plan, y, lane, span), @is_cut_from(plan, y, lane, span, tower)

  claim is_translated(plan, @z, tower) and plan.tiling.color_of(tower.start) == @part.color
  claim tower.x % lanes == lane and tower.x / lanes == span.first + skipped

  @span_cell(plan, y, lane, span, skipped)
  (first_x, end_x) = (span.first * lanes + lane, (span.first + span.size - 1) * lanes + lane + 1)
  plan.stencil.x.is_even_within(first_x, end_x, tower.x, last_x(plan, tower) + 1)
}

proof fn Band.tower_is_in_span(
  self,
  plan: Layout,
  y: Int,
  lane: Int,
  span: Span,
  tower: Tower,
  at: Int,
) {
  require @is_valid(plan), @has_span(plan, y, lane, span), @is_cut_from(plan, y, lane, span, tower)
  require tower.has(at)
  claim @is_in_span(plan, y, span, at)

  (grid, n, i) = (plan.tiling, tower.turn_of(at), tower.place_of(at))
  @translates_span(plan, y, lane, span, tower)
  tower_cell(plan, @z, tower, at)
  grid.moves_along(tower.x, y, @z, i)
  index_splits(n, y - @start_y, tower.rows)
  plan.stencil.x.moves_evenly(tower.x, last_x(plan, tower) + 1, tower.x, grid.x_of(at))
  plan.stencil.y.moves_evenly(@start_y, @end_y, y, grid.y_of(at))
}

proof fn Band.span_is_in_tower(
  self,
  plan: Layout,
  y: Int,
  lane: Int,
  span: Span,
  tower: Tower,
  at: Int,
) {
  require @is_valid(plan), @has_span(plan, y, lane, span), @is_cut_from(plan, y, lane, span, tower)
  require @is_in_span(plan, y, span, at)
  claim tower.has(at)

  @translates_span(plan, y, lane, span, tower)
  @span_is_in_part(plan, y, lane, span, at)
  @knows_home(plan, at)
  knows_cell(plan.stencil, @part, at)
  n = (plan.tiling.y_of(at) - @start_y) / cycle_rows(plan)
  i = number_of(plan, at) - tower.x / plan.tiling.coloring.period_x
  tower_has(plan, @z, tower, n, i)
  moves(plan, tower.x, y, @z, n, i)
}

proof fn Band.adds_span(
  self,
  plan: Layout,
  before: Cycle,
  runs: Cycle,
  y: Int,
  lane: Int,
  span: Span,
) {
  spec count = before.towers.size

  require @has_begun(plan, runs),
    @has_span(plan, y, lane, span),
    @is_done(plan, before, y, span.first)
  require runs.towers.size == count + 1, runs.towers[..count] == before.towers

  spec tower = runs.towers[count]

  require @is_cut_from(plan, y, lane, span, Tower { ..tower, rows: runs.rows, end_y: runs.end_y })

  claim @is_done(plan, runs, y, span.first + span.size)

  @adds_tower(plan, before.towers, y, lane, span, tower)
}

proof fn Band.adds_tower(
  self,
  plan: Layout,
  towers: [Tower],
  y: Int,
  lane: Int,
  span: Span,
  tower: Tower,
) {
  require @is_valid(plan), @has_span(plan, y, lane, span), @is_cut_from(plan, y, lane, span, tower)
  require @has_towers(plan, towers, y, span.first)
  claim @has_towers(plan, towers + [tower], y, span.first + span.size)

  @translates_span(plan, y, lane, span, tower)
  prove every at: Int { tower.has(at) == @is_in_span(plan, y, span, at) } by {
    if tower.has(at) {
      @tower_is_in_span(plan, y, lane, span, tower, at)
    } else {
      @span_is_in_tower(plan, y, lane, span, tower, at)
    }
  }

  prove every other in towers { precedes(plan, other, tower) } by {
    lanes = plan.tiling.coloring.period_x
    if other.y == y {
      mul_monotonic(other.x / lanes + other.size, tower.x / lanes, lanes)
    }
  }

  appends(plan, @z, towers, tower)
}

proof fn appends(plan: Layout, z: Int, towers: [Tower], tower: Tower) {
  require are_in_order(plan, z, towers), is_translated(plan, z, tower)
  require every other in towers { precedes(plan, other, tower) }
  claim are_in_order(plan, z, towers + [tower])
  claim every at: Int {
    any_has(towers + [tower], at) == (any_has(towers, at) or tower.has(at))
  }
}

// The cursor.

internal spec fn Bands.is_valid(self, plan: Layout) -> Bool {
  opaque

  claim if result {
    @part.is_valid(plan.tiling) and @runs.is_valid() and fits(@runs, plan)
  }

  claim if result {
    @end_y <= plan.tiling.height and @part.first_row <= @next_row(plan)
  }

  @part.is_valid(plan.tiling)
    and @runs.is_valid()
    and fits(@runs, plan)
    and @end_y <= plan.tiling.height
    and @part.first_row <= @next_row(plan)
    and (@stack_extent > 0 or @runs.repeats == 1)
    and are_in_order(plan, @z, @runs.towers)
    and every at: Int {
      if any_has(@runs.towers, at) {
        wants(plan.stencil, @part, at) and plan.tiling.row_of(at) < @next_row(plan)
      }
    }
}

spec fn Bands.next_row(self, plan: Layout) -> Int { @z * plan.tiling.height + @end_y }

internal spec fn Bands.has_current(self) -> Bool { @runs.has_current() }
internal spec fn Bands.is_current(self, at: Int) -> Bool { @runs.is_current(at) }

// Whether the cursor has yet to come to this position.
internal spec fn Bands.is_pending(self, plan: Layout, at: Int) -> Bool {
  opaque

  @runs.is_pending(at)
    or (wants(plan.stencil, @part, at) and plan.tiling.row_of(at) >= @next_row(plan))
}

internal spec fn Bands.rounds_left(self) -> Int { @runs.work_left().0 }
internal spec fn Bands.runs_left(self) -> Int { @runs.work_left().1 }

internal spec fn Bands.work_left(self) -> (Int, Int, Int) {
  (@rows_left, @rounds_left(), @runs_left())
}

proof fn Bands.has_advanced(self, plan: Layout, before: Bands, band: Band, translated: Cycle) {
  spec (grid, first) = (plan.tiling, band.z * plan.tiling.height + band.start_y)

  require before.is_valid(plan), every at: Int { not before.runs.is_pending(at) }
  require before.next_row(plan) <= first,
    has_none(plan.stencil, @part, before.next_row(plan), first)
  require band.has_begun(plan, translated), band.is_done(plan, translated, band.end_y, 0)
  require @runs.is_valid(),
    @runs.is_new(),
    @runs.is_like(translated),
    @stack_extent > 0 or @runs.repeats == 1
  require @part == before.part, @part == band.part, @z == band.z, @end_y == band.end_y

  claim @is_valid(plan) and every at: Int { @is_pending(plan, at) == before.is_pending(plan, at) }

  prove every at: Int { @runs.is_pending(at) == any_has(@runs.towers, at) }

  prove every at: Int {
    if wants(plan.stencil, @part, at) {
      band.has(plan, at) == (first <= grid.row_of(at) < @next_row(plan))
    }
  } by {
    if first <= grid.row_of(at) < @next_row(plan) {
      same_row(@z, grid.row_of(at) - @z * grid.height, grid.z_of(at), grid.y_of(at), grid.height)
    }
  }
}

proof fn Bands.has_stepped(self, plan: Layout, before: Bands, has_stack: Bool) {
  require before.is_valid(plan), identical(self, Bands { ..before, runs: @runs })
  require @runs.is_valid(), @runs.is_like(before.runs), @runs.repeats == before.runs.repeats
  require every at: Int {
    before.runs.is_pending(at) == (@runs.is_pending(at) or (has_stack and @is_current(at)))
  }

  claim @is_valid(plan)
  claim every at: Int {
    before.is_pending(plan, at) == (@is_pending(plan, at) or (has_stack and @is_current(at)))
  }

  claim every at: Int { not (@is_pending(plan, at) and @is_current(at)) }

  prove every at: Int { not (@is_pending(plan, at) and @is_current(at)) } by {
    @is_ahead(plan, at, at)
  }
}

// What's pending comes after what's current, or at least differs from it if stacks have several
// runs.
proof fn Bands.is_ahead(self, plan: Layout, current: Int, pending: Int) {
  require is_int(current), is_int(pending)
  require @is_valid(plan), @is_current(current), @is_pending(plan, pending)
  claim current != pending and (@runs.repeats > 1 or current < pending)

  @knows_tower(plan, @runs.passed - 1, current)
  if @runs.is_pending(pending) {
    prove every j, tower in @runs.towers {
      if tower.has(pending)
          and tower.turn_of(pending)
            >= @runs.turn + if j < @runs.passed { @runs.repeats } else { 0 } {
        current != pending and (@runs.repeats > 1 or current < pending)
      }
    } by {
      @knows_tower(plan, j, pending)
      compares_cells(plan, @z, @runs.current(), current, tower, pending)
    }
  } else {
    knows_cell(plan.stencil, @part, pending)
    plan.tiling.comes_before(current, pending)
  }
}

// A lemma's numbers have no limit, but those of `every at: Int` have.
spec fn is_int(n: Int) -> Bool { Int.min_value() <= n <= Int.max_value() }

proof fn Bands.knows_tower(self, plan: Layout, j: Int, at: Int) {
  require is_int(at), @is_valid(plan), 0 <= j < @runs.towers.size, @runs.towers[j].has(at)
  claim are_in_order(plan, @z, @runs.towers) and is_translated(plan, @z, @runs.towers[j])
  claim @runs.is_in_first_cycle(@runs.towers[j])
  claim 0 <= at < plan.tiling.cell_count() and plan.tiling.color_of(at) == @part.color
  claim plan.tiling.row_of(at) < @next_row(plan)

  prove any_has(@runs.towers, at)

  knows_cell(plan.stencil, @part, at)
}

proof fn compares_cells(plan: Layout, z: Int, a: Tower, at_a: Int, b: Tower, at_b: Int) {
  spec (turn_a, turn_b) = (a.turn_of(at_a), b.turn_of(at_b))

  require is_translated(plan, z, a), is_translated(plan, z, b), a.has(at_a), b.has(at_b)
  require a.y - a.rows < b.y < a.y + a.rows,
    plan.tiling.color_of(at_a) == plan.tiling.color_of(at_b)

  claim if turn_a < turn_b or (turn_a == turn_b and precedes(plan, a, b)) { at_a < at_b }
  claim if turn_a > turn_b { at_a > at_b }

  tower_cell(plan, z, a, at_a)
  tower_cell(plan, z, b, at_b)
  if turn_a < turn_b { mul_monotonic(turn_a + 1, turn_b, a.rows) }
  if turn_a < turn_b or (turn_a == turn_b and precedes(plan, a, b)) {
    plan.tiling.comes_before(at_a, at_b)
  }

  if turn_a > turn_b {
    mul_monotonic(turn_b + 1, turn_a, a.rows)
    plan.tiling.comes_before(at_b, at_a)
  }
}

proof fn Bands.has_stack(self, plan: Layout, stack: Stack) {
  require @is_valid(plan), @has_current(), stack.is_from(@runs.current(), @runs.turn, @runs.repeats)
  claim plan.is_true_stack(stack) and every at: Int { stack.has(at) == @is_current(at) }
  claim @stack_extent > 0 or stack.count == 1

  (tower, turn) = (@runs.current(), @runs.turn)
  tower_fits(plan, @z, tower)
  prove every at: Int { stack.has(at) == @is_current(at) } by {
    stack.matches(tower, turn, @runs.repeats, at)
  }

  prove every at: Int {
    every k in 0..plan.stencil.offset_count() {
      if stack.has(at) {
        stack.source(at, k) == plan.stencil.source(at, k)
          and plan.tiling.color_of(stack.source(at, k)) == plan.tiling.color_of(stack.sources[k])
      }
    }
  } by {
    tower_source(plan, @z, tower, at, k)
    tower_has(plan, @z, tower, turn, 0)
    tower_source(plan, @z, tower, stack.start, k)
  }
}

proof fn Bands.has_run(self, plan: Layout, entry: Entry, run: Run) {
  spec (tower, turn) = (@runs.current(), @runs.turn)

  require @is_valid(plan), @has_current(), @stack_extent == 0, entry.is_from(tower, turn)
  require (run.first.x, run.first.y, run.first.z) == (entry.x, entry.y, @z)
  require run.spacing == plan.tiling.coloring.period_x
  require run.start == entry.start, run.size == entry.size, run.sources == entry.sources

  claim plan.is_true_run(run)
  claim every at: Int { @is_current(at) == (run.start <= at < run.start + run.size) }
  claim every at: Int {
    if @is_pending(plan, at) { at >= run.start }
  }

  tower_fits(plan, @z, tower)
  prove every at in run.start..run.start + run.size {
    tower.has(at) and tower.turn_of(at) == turn and tower.place_of(at) == at - run.start
  } by {
    tower_has(plan, @z, tower, turn, at - run.start)
  }

  prove every at: Int { @is_current(at) == (run.start <= at < run.start + run.size) } by {
    if tower.has(at) { tower_cell(plan, @z, tower, at) }
  }

  prove every at: Int {
    if @is_pending(plan, at) { at >= run.start }
  } by {
    @is_ahead(plan, run.start, at)
  }

  prove every at in run.start..run.start + run.size { plan.is_in_run(run, at) } by {
    tower_cell(plan, @z, tower, at)
    prove any_has(@runs.towers, at)
    prove every k in 0..run.sources.size {
      plan.stencil.source(at, k) == run.sources[k] + at - run.start
    } by {
      tower_source(plan, @z, tower, at, k)
    }
  }
}
