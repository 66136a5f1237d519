// What the translation's tables mean, and why a cycle moves each cell on by its stride.
part of translation

internal spec fn Translation.is_right(self, stencil: Stencil) -> Bool {
  opaque

  (grid, lanes) = (stencil.tiling, stencil.tiling.coloring.period_x)
  is_cycle(grid, @cycle_size)
    and are_zones(stencil.y, grid.strips_in_row(), @y_zones)
    and are_zones(stencil.z, grid.height * grid.strips_in_row(), @z_zones)
    and are_strides(grid, @cycle_size, @strides)
    and @spans.size == lanes
    and (every lane, in_lane in @spans { are_spans(stencil, @cycle_size, lane, in_lane) })
    and if @has_one_stride {
      every lane in 0..lanes {
        stride_of(grid, lane, @cycle_size) == stride_of(grid, 0, @cycle_size)
      }
    }
}

// Whether a color is back in the same lane after this many strips.
internal spec fn is_cycle(grid: Tiling, strips: Int) -> Bool {
  opaque

  claim if result { strips >= 1 }

  strips >= 1 and (strips * grid.coloring.course_slide_x) % grid.coloring.period_x == 0
}

// Counts the cells in this many strips of one color, the first of which is in this lane.
internal spec fn stride_of(grid: Tiling, lane: Int, strips: Int) -> Int {
  opaque

  decreases max(strips, 0)
  claim result >= 0
  claim if strips >= 1 and 0 <= lane < grid.coloring.period_x { result >= grid.strip_size(lane) }

  if strips <= 0 { return 0 }
  last = (lane + (strips - 1) * grid.coloring.course_slide_x).floor_mod(grid.coloring.period_x)
  stride_of(grid, lane, strips - 1) + grid.strip_size(last)
}

internal spec fn are_strides(grid: Tiling, cycle_size: Int, strides: [Size]) -> Bool {
  strides.size == grid.coloring.period_x
    and every lane, stride in strides { stride == stride_of(grid, lane, cycle_size) }
}

// Whether the zones are the inner coordinates, in order.
internal spec fn are_zones(along: AxisSteps, scale: Int, zones: [Zone]) -> Bool {
  opaque

  (every zone in zones { is_zone(along, scale, zone) })
    and (every b in 0..zones.size {
      every a in 0..b { zones[a].end <= zones[b].start }
    })
    and every from in 0..along.axis.size {
      if along.is_inner(from) {
        any zone in zones { zone.start <= from < zone.end }
      }
    }
}

internal spec fn is_zone(along: AxisSteps, scale: Int, zone: Zone) -> Bool {
  zone.start < zone.end <= along.axis.size
    and along.is_stretch(zone.start, zone.end, zone.steps is :reversed)
    and if zone.steps is :kept(steps) { are_steps(along, scale, zone.start, steps) }
}

// Whether these are how far each offset leads from a row or a layer.
internal spec fn are_steps(along: AxisSteps, scale: Int, from: Int, steps: [Step]) -> Bool {
  opaque

  claim if result { steps.size == along.steps.size }

  steps.size == along.steps.size
    and every k, step in steps { step == (along.to(from, k) - from) * scale }
}

// Whether the spans are the inner cells of a lane, in order.
internal spec fn are_spans(stencil: Stencil, cycle_size: Int, lane: Int, spans: [Span]) -> Bool {
  opaque

  lanes = stencil.tiling.coloring.period_x
  (every span in spans { is_span(stencil, cycle_size, lane, span) })
    and (every at in 1..spans.size { spans[at].first == spans[at - 1].first + spans[at - 1].size })
    and every x in 0..stencil.tiling.width {
      if stencil.x.is_inner(x) and x % lanes == lane {
        spans.size >= 1
          and spans[0].first <= x / lanes < spans[spans.size - 1].first + spans[spans.size - 1].size
      }
    }
}

internal spec fn is_span(stencil: Stencil, cycle_size: Int, lane: Int, span: Span) -> Bool {
  opaque

  x = span.first * stencil.tiling.coloring.period_x + lane
  span.size >= 1
    and is_stretch_in_lane(stencil, lane, span.first, span.size, span.sources is :reversed)
    and if span.sources is :kept(places) { are_places(stencil, cycle_size, x, places) }
}

// Whether these are where each offset leads from the cells that are at this x.
internal spec fn are_places(stencil: Stencil, cycle_size: Int, x: Int, places: [Place]) -> Bool {
  opaque

  claim if result { places.size == stencil.offset_count() }

  lanes = stencil.tiling.coloring.period_x
  places.size == stencil.offset_count() and every k, place in places {
    place.lane == stencil.x.to(x, k) % lanes
      and place.index == stencil.x.to(x, k) / lanes
      and place.stride == stride_of(stencil.tiling, place.lane, cycle_size)
  }
}

internal spec fn is_stretch_in_lane(
  stencil: Stencil,
  lane: Int,
  first: Int,
  size: Int,
  is_reversed: Bool,
) -> Bool {
  lanes = stencil.tiling.coloring.period_x
  stencil.x.is_stretch(first * lanes + lane, (first + size - 1) * lanes + lane + 1, is_reversed)
}

// Whether the spans go from `first` to `end`, with no gaps.
spec fn are_in_line(spans: [Span], first: Int, end: Int) -> Bool {
  if spans.size == 0 { return first == end }
  spans[0].first == first
    and spans[spans.size - 1].first + spans[spans.size - 1].size == end
    and every at in 1..spans.size { spans[at].first == spans[at - 1].first + spans[at - 1].size }
}

proof fn cuts_lane(stencil: Stencil, lane: Int, start: Int, end: Int, is_reversed: Bool) {
  spec lanes = stencil.tiling.coloring.period_x
  spec (first, last) = (below(start, lane, lanes), below(end, lane, lanes) - 1)

  require 0 <= lane < lanes, 0 <= start <= end, stencil.x.is_stretch(start, end, is_reversed)

  claim first <= last + 1
  claim is_stretch_in_lane(stencil, lane, first, last + 1 - first, last > first and is_reversed)
}

// After n cycles, a cell has the same color and is n strides on.
internal proof fn moves_by_strides(grid: Tiling, cycle_size: Int, x: Int, y: Int, z: Int, n: Int) {
  spec (lanes, rows) = (grid.coloring.period_x, cycle_size * grid.coloring.period_y)

  require is_cycle(grid, cycle_size), grid.has_cell(x, y, z), n >= 0, y + n * rows < grid.height
  decreases n

  claim grid.locate(x, y + n * rows, z)
    == grid.locate(x, y, z) + n * stride_of(grid, x % lanes, cycle_size)

  if n > 0 {
    moves_by_strides(grid, cycle_size, x, y, z, n - 1)
    moves_by_stride(grid, cycle_size, x, y + (n - 1) * rows, z)
  }
}

proof fn moves_by_stride(grid: Tiling, cycle_size: Int, x: Int, y: Int, z: Int) {
  spec (lanes, rows) = (grid.coloring.period_x, cycle_size * grid.coloring.period_y)

  require is_cycle(grid, cycle_size), grid.has_cell(x, y, z), y + rows < grid.height

  claim grid.locate(x, y + rows, z) == grid.locate(x, y, z) + stride_of(grid, x % lanes, cycle_size)

  color = grid.coloring.color_at(x, y, z)
  grid.coloring.where_color_is(color, x, y, z)
  keeps_color(grid, cycle_size, x, y, z, 1)
  counts_strips(grid, color, y, z, cycle_size)
  grid.locates_in_row(x, y, z)
  grid.locates_in_row(x, y + rows, z)
}

internal proof fn keeps_color(grid: Tiling, cycle_size: Int, x: Int, y: Int, z: Int, n: Int) {
  require is_cycle(grid, cycle_size)

  spec rows = cycle_size * grid.coloring.period_y
  claim grid.coloring.color_at(x, y + n * rows, z) == grid.coloring.color_at(x, y, z)

  (pattern, color) = (grid.coloring, grid.coloring.color_at(x, y, z))
  pattern.rows_repeat(color, y, z, n * cycle_size)

  // A cycle's slides add up to whole periods.
  periods = cycle_size * pattern.course_slide_x / pattern.period_x
  prove n * cycle_size * pattern.course_slide_x == n * periods * pattern.period_x
  remainders.adds_periods(pattern.lane_of(color, y, z), n * periods, pattern.period_x)
  pattern.where_color_is(color, x, y + n * rows, z)
}

proof fn counts_strips(grid: Tiling, color: Int, y: Int, z: Int, strips: Int) {
  spec (row, rows) = (z * grid.height + y, strips * grid.coloring.period_y)

  require 0 <= color < grid.color_count(), y >= 0, z >= 0, strips >= 0, y + rows < grid.height
  require grid.coloring.has_row(color, y, z)
  decreases strips

  claim grid.before_row(color, row + rows)
    == grid.before_row(color, row) + stride_of(grid, grid.coloring.lane_of(color, y, z), strips)

  if strips > 0 {
    last = y + (strips - 1) * grid.coloring.period_y
    mul_nonnegative(strips - 1, grid.coloring.period_y)
    counts_strips(grid, color, y, z, strips - 1)
    grid.coloring.rows_repeat(color, y, z, strips - 1)
    grid.coloring.next_row(color, last, z)
    grid.counts_row(color, z * grid.height + last)
    grid.lacks_rows(color, z, last + 1, y + rows)
    grid.skips_rows(color, z * grid.height + last + 1, row + rows)
  }
}

internal proof fn Translation.has_tables(self, stencil: Stencil) {
  spec (grid, lanes) = (stencil.tiling, stencil.tiling.coloring.period_x)

  require @is_right(stencil)

  claim is_cycle(grid, @cycle_size) and are_zones(stencil.y, grid.strips_in_row(), @y_zones)
  claim are_zones(stencil.z, grid.height * grid.strips_in_row(), @z_zones)
  claim are_strides(grid, @cycle_size, @strides)
  claim if @has_one_stride {
    every lane in 0..lanes {
      stride_of(grid, lane, @cycle_size) == stride_of(grid, 0, @cycle_size)
    }
  }
}

internal proof fn Translation.has_spans(self, stencil: Stencil, lane: Int) {
  require @is_right(stencil), 0 <= lane < stencil.tiling.coloring.period_x
  claim lane < @spans.size and are_spans(stencil, @cycle_size, lane, @spans[lane])
  claim every span in @spans[lane] { is_span(stencil, @cycle_size, lane, span) }
  claim every at in 1..@spans[lane].size {
    @spans[lane][at].first == @spans[lane][at - 1].first + @spans[lane][at - 1].size
  }
}
