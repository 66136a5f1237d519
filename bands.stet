// Translates the offsets into positions, for a *band* of strips at a time. That's the strips of a
// color that are in one layer, and in one zone of y.
//
// Going down a band, every position moves on by its stride in each cycle. So only the first cycle
// is translated.
import ./cycle { Cycle, Stack }
import ./grid { Cell }
import ./layout { Layout, Run }
import ./line { Line }
import ./parts { Part }
import ./translation { Zone }

// Goes through the cells of a part that an update changes, in the grid's order. The band that it's
// at is in layer z and ends before end_y, and `runs` has its first cycle.
pub type Bands {
  part: Part,
  // How many of the part's rows come after this band.
  pub readonly rows_left: Size,
  z: Size,
  end_y: Size,
  runs: Cycle,
}

// It begins before the first band.
internal fn Bands.new(plan: Layout, part: Part) -> Bands {
  proved require part.is_valid(plan.tiling)

  (height, rows_left) = (plan.shape.height, part.last_row + 1 - part.first_row)
  rows = plan.translation.cycle_size * plan.coloring.period_y
  runs = Cycle(rows, plan.translation.spans.sum(spans => spans.size), plan.offsets.size)
  Bands { part, rows_left, z: part.first_row / height, end_y: part.first_row % height, runs }
}

// Moves on to the next band, or returns false if there are no more.
pub fn Bands.advance(edit self, plan: Layout) -> Bool {
  claim if result { @rows_left < old @rows_left }

  while @z < plan.shape.depth {
    decreases plan.shape.depth - @z

    z_zone = plan.translation.z_zones.first_where(zone => @z < zone.end) else break
    z = plan.coloring.first_layer(@part.color, max(@z, z_zone.start))
    if z > @z {
      (@z, @end_y) = (z, 0)
    } else if plan.translation.y_zones.first_where(zone => @end_y < zone.end) is some(y_zone) {
      y = max(@end_y, y_zone.start)
      row = @z * plan.shape.height + y
      if row > @part.last_row { break }

      // The part's first and last rows may be cut short, so each is a band by itself.
      is_cut = row == @part.first_row or row == @part.last_row
      @end_y = if is_cut { y + 1 } else { min(y_zone.end, y + @part.last_row - row) }
      rows_left = @part.last_row + 1 - (row + @end_y - y)
      if rows_left >= @rows_left { panic("each band comes after the last") }
      @rows_left = rows_left
      @translate(plan, y, y_zone, z_zone)
      return true
    } else {
      (@z, @end_y) = (@z + 1, 0)
    }
  }

  false
}

// Finds the first cycle of the band that begins at start_y.
inline fn Bands.translate(edit self, plan: Layout, start_y: Size, y_zone: Zone, z_zone: Zone) {
  @runs.clear()
  (coloring, count, starts) = (plan.coloring, plan.offsets.size, plan.strip_starts[..])
  (first_y, first_lane) = coloring.first_row(@part.color, start_y, @z)
  (y_steps, z_steps) = (y_zone.steps[..count], z_zone.steps[..count])
  var lane = first_lane
  for y in first_y..min(first_y + @runs.rows, @end_y) by coloring.period_y {
    row = plan.first_strip(y, @z)
    for span in plan.translation.spans[lane] {
      whole_start = starts[row + lane] + span.first
      (start, end) = (max(whole_start, @part.start), min(whole_start + span.size, @part.end))
      if start >= end { continue }
      (places, skipped) = (span.sources[..count], start - whole_start)
      x = (span.first + skipped) * coloring.period_x + lane
      @runs.add(x, y, start, end - start, span.stride, k => {
        place = places[k]
        (starts[row + y_steps[k] + z_steps[k] + place.lane] + place.index + skipped, place.stride)
      })
    }

    lane = coloring.next_lane(lane)
  }
}

// Moves to a piece of a line instead, as a band whose one run goes on past the ends of rows.
pub fn Bands.move_to(edit self, plan: Layout, line: Line, start: Size, size: Size) {
  first = plan.shape.cell_at(
    (start - plan.plane_bounds(@part.color).0) * plan.color_count() + @part.color
  )
  (@z, @end_y) = (first.z, first.y + 1)
  @runs.clear()
  @runs.add(first.x, first.y, start, size, size, k => (line.sources[k] + start - line.start, size))
}

pub inline fn Bands.each_run(edit self, plan: Layout, visit: fn(Run)) {
  (z, spacing) = (@z, plan.coloring.period_x)
  @runs.each_run(@end_y, run => {
    visit(Run {
      first: Cell { x: run.x, y: run.y, z },
      spacing,
      start: run.start,
      size: run.size,
      sources: run.sources,
    })
  })
}

pub inline fn Bands.each_stack(edit self, reach: Size, visit: fn(Stack)) {
  @runs.each_stack(@end_y, reach, visit)
}
