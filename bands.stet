// Translates the offsets into positions, for a *band* of strips at a time. That's the strips of a
// color that are in one layer, and in one zone of y.
//
// Going down a band, every position moves on by its stride in each cycle. So only the first cycle
// is translated.
part proofs/bands

import ./cycle { Cycle, Entry, Stack, Tower }
import ./grid { Cell }
import ./layout { Layout, Run }
import ./parts { Part }
import ./pieces { Piece }
import ./stencil { AxisSteps, Stencil }
import ./strips
import ./tiling
import ./translation {
  Place, Span, Step, Zone, are_places, are_steps, is_span, is_stretch_in_lane, is_zone, stride_of,
}

// Goes through the cells of a part that an update changes, a stack of runs at a time. The band that
// it's at is in layer z, and `runs` has one cycle of it.
internal type Bands {
  internal readonly part: Part,
  // About how many positions a stack may cover. If it's 0, each is one run, in the grid's order.
  internal readonly stack_extent: Size,
  // How many of the part's rows come after this band.
  internal readonly rows_left: Size,
  z: Size,
  end_y: Size,
  runs: Cycle,
}

// It begins before the first stack.
internal inline fn Bands.new(plan: Layout, piece: Piece, stack_extent: Size) -> Bands {
  proved require piece.part.is_valid(plan.tiling)
  claim result.is_valid(plan) and result.part == piece.part and result.stack_extent == stack_extent
  claim every at: Int {
    result.is_pending(plan, at) == wants(plan.stencil, piece.part, at)
  }

  part = piece.part
  (height, rows_left) = (plan.shape.height, part.last_row + 1 - part.first_row)
  rows = plan.translation.cycle_size * plan.coloring.period_y

  // Each run has at least one of the part's cells.
  runs = Cycle(rows, min(piece.most_runs, part.end - part.start), plan.offsets.size)
  bands = Bands {
    part,
    stack_extent,
    rows_left,
    z: part.first_row / height,
    end_y: part.first_row % height,
    runs,
  }

  bands
}

// Moves on to the next stack, or returns false if there are no more.
internal inline fn Bands.next(edit self, plan: Layout) -> Bool {
  proved require @is_valid(plan)
  claim @is_valid(plan) and @part == old @part and @stack_extent == old @stack_extent
  claim if result { @has_current() and @work_left() < (old self).work_left() }

  // Each cell that was pending either still is, or is in this stack, and no other is in either.
  claim every at: Int {
    (old self).is_pending(plan, at) == (@is_pending(plan, at) or (result and @is_current(at)))
  }

  claim every at: Int {
    if @is_pending(plan, at) { result and not @is_current(at) }
  }

  loop {
    invariant every at: Int { @is_pending(plan, at) == (old self).is_pending(plan, at) }
    invariant @work_left() <= (old self).work_left()
    decreases @rows_left

    spec before = self
    has_stack = @runs.step()
    proof @has_stepped(plan, before, has_stack)
    if has_stack { return true }
    if not @advance(plan) { return false }
  }
}

// Moves on to the next band, or returns false if there are no more.
fn Bands.advance(edit self, plan: Layout) -> Bool {
  proved require @is_valid(plan), every at: Int { not @runs.is_pending(at) }
  claim @is_valid(plan) and @part == old @part and @stack_extent == old @stack_extent
  claim every at: Int { @is_pending(plan, at) == (old self).is_pending(plan, at) }
  claim if result {
    @rows_left < old @rows_left
  } else {
    every at: Int { not @is_pending(plan, at) }
  }

  (z, start_y, y_zone, z_zone) = find_band(plan, @part, @z, @end_y) else return false

  // The part's first and last rows may be cut short, so each is a band by itself. So is each row of
  // a reversed zone.
  row = z * plan.shape.height + start_y
  is_cut = row == @part.first_row or row == @part.last_row or y_zone.steps is :reversed
  end_y = if is_cut { start_y + 1 } else { min(y_zone.end, start_y + @part.last_row - row) }
  rows_left = @part.last_row + 1 - (row + end_y - start_y)
  if rows_left >= @rows_left { panic("each band comes after the last") }

  band = Band { part: @part, z, start_y, end_y }
  proof band.is_valid_in(plan, y_zone, z_zone)
  if y_zone.steps is :kept(y_steps) and z_zone.steps is :kept(z_steps) {
    proof band.follows_zones(plan, y_zone, z_zone, y_steps, z_steps)
    translate(edit @runs, plan, band, y_steps, z_steps)
  } else {
    translate_afresh(edit @runs, plan, band)
  }

  spec translated = @runs
  @runs.limit(@stack_extent)
  (@z, @end_y, @rows_left) = (z, end_y, rows_left)
  proof @has_advanced(plan, old self, band, translated)
  true
}

// The cells of a part that are in these rows of a layer.
type Band { part: Part, z: Size, start_y: Size, end_y: Size }

// Returns the z and y of the first row from this one on that may have cells to update, and their
// zones.
inline fn find_band(
  plan: Layout,
  part: Part,
  from_z: Size,
  from_y: Size,
) -> (Size, Size, read Zone, read Zone)? {
  spec grid = plan.tiling
  spec from = from_z * grid.height + from_y
  proved require part.is_valid(grid), from_y <= grid.height
  claim if result is some((z, y, y_zone, z_zone)) {
    from <= z * grid.height + y <= part.last_row
      and has_none(plan.stencil, part, from, z * grid.height + y)
      and grid.coloring.has_layer(part.color, z)
      and is_zone(plan.stencil.y, grid.strips_in_row(), y_zone)
      and is_zone(plan.stencil.z, grid.height * grid.strips_in_row(), z_zone)
      and y_zone.start <= y < y_zone.end
      and z_zone.start <= z < z_zone.end
  } else {
    has_none(plan.stencil, part, from, grid.row_count())
  }

  (y_zones, z_zones) = (plan.translation.y_zones[..], plan.translation.z_zones[..])
  proof plan.translation.has_tables(plan.stencil)
  var z = from_z, y = from_y
  loop {
    invariant y <= grid.height and from <= z * grid.height + y

    // The rows that were passed over have nothing to update.
    invariant has_none(plan.stencil, part, from, z * grid.height + y)
    decreases plan.shape.depth - z

    z_zone = zone_from(
      z_zones,
      z,
      proof_only(plan.stencil.z),
      proof_only(grid.height * grid.strips_in_row()),
    ) else {
      proof skips_layers(plan.stencil, part, from, z, y, max(z + 1, grid.depth))
      return none
    }

    next_z = plan.coloring.first_layer(part.color, max(z, z_zone.start))
    if next_z > z {
      proof skips_layers(plan.stencil, part, from, z, y, next_z)
      (z, y) = (next_z, 0)
      if z >= plan.shape.depth { return none }
    } else if zone_from(y_zones, y, proof_only(plan.stencil.y), proof_only(grid.strips_in_row()))
        is some(y_zone) {
      start_y = max(y, y_zone.start)
      proof skips_rows(plan.stencil, part, from, z, y, start_y)
      if z * plan.shape.height + start_y <= part.last_row { return (z, start_y, y_zone, z_zone) }
      return none
    } else {
      proof skips_rows(plan.stencil, part, from, z, y, grid.height)
      (z, y) = (z + 1, 0)

      // If no row is an inner one, every part would otherwise search to the end of the grid.
      if z * plan.shape.height > part.last_row { return none }
    }
  }
}

// Returns the first zone that ends after a coordinate.
inline fn zone_from(
  zones: [Zone],
  from: Size,
  along: ProofOnly<AxisSteps>,
  scale: ProofOnly<Int>,
) -> read Zone? {
  proved require translation.are_zones(along, scale, zones)
  claim if result is some(zone) {
    is_zone(along, scale, zone)
      and from < zone.end
      and every at in from..zone.start { not along.is_inner(at) }
  } else {
    every at in from..along.axis.size { not along.is_inner(at) }
  }

  zones.get(zones.partition_point(zone => zone.end <= from))
}

// Gives the band steps of its own, since one of its zones wasn't kept or is reversed.
fn translate_afresh(edit runs: Cycle, plan: Layout, band: Band) {
  proved require fits(runs, plan), band.is_valid(plan)
  claim band.has_begun(plan, runs) and band.is_done(plan, runs, band.end_y, 0)

  // With many colors, most bands have no row of this one, and mustn't cost a step for each offset.
  (y, _) = plan.coloring.first_row(band.part.color, band.start_y, band.z)
  if y >= band.end_y {
    runs.clear(band.start_y, band.end_y)
    proof band.skips_to_first_row(plan, runs, y)
    return
  }

  lanes = plan.tiling.strips_in_row()
  y_steps = translation.steps_from(plan.stencil.y, lanes, band.start_y)
  z_steps = translation.steps_from(plan.stencil.z, plan.shape.height * lanes, band.z)
  translate(edit runs, plan, band, y_steps, z_steps)
}

// Finds a band's first cycle.
inline fn translate(edit runs: Cycle, plan: Layout, band: Band, y_steps: [Step], z_steps: [Step]) {
  proved require fits(runs, plan), band.is_valid(plan), band.follows(plan, y_steps, z_steps)
  claim band.has_begun(plan, runs) and band.is_done(plan, runs, band.end_y, 0)

  runs.clear(band.start_y, band.end_y)
  coloring = plan.coloring
  var (y, lane) = coloring.first_row(band.part.color, band.start_y, band.z)
  proof band.skips_to_first_row(plan, runs, y)
  while y < min(band.start_y + runs.rows, band.end_y) {
    invariant band.has_begun(plan, runs) and band.is_done(plan, runs, y, 0) and y >= band.start_y
    invariant coloring.has_row(band.part.color, y, band.z)
    invariant lane == coloring.lane_of(band.part.color, y, band.z)
    decreases band.end_y - y

    row = BandRow { band, y, lane, first_strip: plan.first_strip(y, band.z), y_steps, z_steps }
    spans = plan.translation.spans[lane][..]
    proof plan.translation.has_spans(plan.stencil, lane)
    proof band.begins_row(plan, runs, y, spans)
    for number, span in spans {
      invariant band.has_begun(plan, runs) and band.is_done(plan, runs, y, reached(spans, number))

      row.add_span(edit runs, plan, span)
    }

    proof band.ends_row(plan, runs, y, spans)
    proof coloring.next_row(band.part.color, y, band.z)
    (y, lane) = (y + coloring.period_y, coloring.next_lane(lane))
  }

  proof band.ends_cycle(plan, runs, y)
}

// A row of a band. Its methods count cells along the strip that has the band's color there.
type BandRow {
  band: Band,
  y: Size,
  lane: Size,
  // Where the row's strips begin in strip_starts, and how far on in that each offset leads.
  first_strip: Int,
  y_steps: [Step],
  z_steps: [Step],
}

// Adds the runs that the part has of a span.
inline fn BandRow.add_span(self, edit runs: Cycle, plan: Layout, span: Span) {
  proved require @is_valid(plan), @is_done(plan, runs, span.first)
  proved require is_span(plan.stencil, plan.translation.cycle_size, @lane, span)
  claim @is_done(plan, runs, span.first + span.size)

  proof @has_cell(plan, span.first)
  strip_start = plan.strip_starts[@first_strip + @lane]
  first = max(span.first, @band.part.start - strip_start)
  end = min(span.first + span.size, @band.part.end - strip_start)
  if first >= end { return }

  proof @skips_cells(plan, runs, span.first, first)
  proof if span.sources is not :reversed { @has_span(plan, span, first, end) }
  match span.sources {
    :kept(places) => @add_run(edit runs, plan, first, end, places, span.first)
    :not_kept => @add_run_afresh(edit runs, plan, first, end)
    :reversed => {
      for index in first..end {
        // The strip's cells before this one have been added, or aren't in the part.
        invariant @is_done(plan, runs, index)

        // One cell is always even, however it's read.
        proof @has_span(plan, span, index, index + 1)
        @add_run_afresh(edit runs, plan, index, index + 1)
      }
    }
  }

  proof @skips_cells(plan, runs, end, span.first + span.size)
}

// Translates the cells from `first` up to `end`, and adds them as one run.
inline fn BandRow.add_run_afresh(self, edit runs: Cycle, plan: Layout, first: Size, end: Size) {
  proved require @is_valid(plan), @is_done(plan, runs, first), @has_run(plan, first, end)
  claim @is_done(plan, runs, end)

  (tables, x) = (plan.translation, first * plan.coloring.period_x + @lane)
  places = translation.places_from(plan.stencil, tables.strides, x, proof_only(tables.cycle_size))
  @add_run(edit runs, plan, first, end, places, first)
}

// Adds the cells from `first` up to `end` as one run. `places` is what the cell `from` reads, which
// is either the first or an earlier one of its span.
inline fn BandRow.add_run(
  self,
  edit runs: Cycle,
  plan: Layout,
  first: Size,
  end: Size,
  places: [Place],
  from: Size,
) {
  proved require @is_valid(plan), @is_done(plan, runs, first), @has_run(plan, first, end)
  proved require from <= first, @is_even(plan, from, end)
  proved require are_places(plan.stencil, plan.translation.cycle_size, @x_of(plan, from), places)
  claim @is_done(plan, runs, end)

  (count, starts, row) = (plan.offsets.size, plan.strip_starts[..], @first_strip)
  (y_steps, z_steps, sources) = (@y_steps[..count], @z_steps[..count], places[..count])
  (x, stride) = (first * plan.coloring.period_x + @lane, plan.translation.strides[@lane])
  proof @is_even_within(plan, first, end, first, end)
  runs.add(x, @y, starts[row + @lane] + first, end - first, stride, k => {
    (place, skipped) = (sources[k], first - from)
    (starts[row + y_steps[k] + z_steps[k] + place.lane] + place.index + skipped, place.stride)
  })

  spec added = runs.towers[runs.towers.size - 1]
  prove every k in 0..count { has_source(plan, @band.z, added, k) } by {
    @finds_source(plan, from, first, end, places, k)
  }

  proof @adds_run(plan, old runs, runs, first, end)
}

// Returns the current stack.
internal inline fn Bands.stack(self, _plan: Layout) -> Stack {
  proved require @is_valid(_plan), @has_current()
  claim _plan.is_true_stack(result) and every at: Int { result.has(at) == @is_current(at) }
  claim @stack_extent > 0 or result.count == 1

  stack = @runs.stack()
  proof @has_stack(_plan, stack)
  stack
}

// Returns the current run, if each stack is just one.
internal inline fn Bands.run(self, plan: Layout) -> Run {
  proved require @is_valid(plan), @has_current(), @stack_extent == 0
  claim plan.is_true_run(result)
  claim @is_current(result.start) and @is_current(result.start + result.size - 1)
  claim every at: Int {
    @is_current(at) == (result.start <= at < result.start + result.size)
  }

  claim every at: Int {
    if @is_pending(plan, at) { at >= result.start }
  }

  entry = @runs.entry()
  run = Run {
    first: Cell { x: entry.x, y: entry.y, z: @z },
    spacing: plan.coloring.period_x,
    start: entry.start,
    size: entry.size,
    sources: entry.sources,
  }

  proof @has_run(plan, entry, run)
  run
}
