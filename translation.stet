// The offsets, translated along each axis by itself.
//
// Going down a layer, a color comes back to the same lane after a *cycle* of strips. By then the
// position of each of its cells has moved on by a fixed *stride*.
//
// A long stencil may cut an axis at every cell, or need a color for each. Then only the longer
// spans and zones keep their translations, and the rest are translated when a sweep comes to them.
part proofs/translation

import ./proofs/remainders
import ./stencil { AxisSteps, Stencil }
import ./tiling { Tiling, below, count_below }

internal data Translation {
  // Each lane's spans.
  spans: List<List<Span>>,
  y_zones: List<Zone>,
  z_zones: List<Zone>,
  // How many strips a cycle has.
  cycle_size: Size,
  // Whether all strides are the same, as they are unless the planes' rows differ in length.
  has_one_stride: Bool,
  // Each lane's stride.
  strides: List<Size>,
  // The most runs that a cycle can have.
  most_runs: Size,
  // How many translations of the offsets any one table may hold.
  room: Room,
}

internal type Room = Int where it >= 1

// A table has a number for each offset in each of its translations. It may have a number for each
// cell up to a limit, and some more in any grid, so that a small one keeps all of a usual stencil.
const numbers_in_any_grid = 1 << 16
const most_numbers_for_cells = 1 << 22

// It may also have this many translations, however long the stencil is.
const least_room = 4

internal fn room_for(stencil: Stencil) -> Room {
  cells = stencil.tiling.width * stencil.tiling.height * stencil.tiling.depth
  numbers = numbers_in_any_grid + min(cells, most_numbers_for_cells)
  least_room + numbers / max(stencil.x.steps.size, 1)
}

// Returns how long a span or a zone has to be to keep its translation, if an axis has this many.
fn shortest_kept(count: Size, axis_size: Size, room: Room) -> Size {
  if count <= room { 0 } else { axis_size.ceil_div(room) }
}

// A stretch of a strip over which no offset meets an edge of the row. It's the same in every row.
//
// If it's reversed, some offset reads it backward in a mirror. Each of its cells is then a run by
// itself, and is translated when a sweep comes to it, since a huge offset may reverse a whole row.
internal data Span {
  first: Size,
  size: Size,
  stride: Size,
  // This is empty if there was no room for it.
  sources: List<Place>,
  is_reversed: Bool,
}

// A cell of a row, by its strip and its index in that.
internal data Place { lane: Size, index: Size, stride: Size }

// A stretch of y or z over which no offset meets an edge. `steps` has how far on in strip_starts
// each offset leads along that axis. If it's reversed, that's only true of its first row or layer.
// It's empty if there was no room for it.
internal data Zone { start: Size, end: Size, steps: List<Step>, is_reversed: Bool }
type Step = Int where -(1 << 56) <= it <= 1 << 56

internal fn Translation.new(stencil: Stencil, room: Room) -> Translation {
  claim result.is_right(stencil)

  (grid, lanes) = (stencil.tiling, stencil.tiling.coloring.period_x)
  gap = lanes.gcd(grid.coloring.course_slide_x)
  cycle_size = lanes / gap
  strides = strides_of(grid, cycle_size)
  spans = cut_spans(stencil, strides, room, proof_only(cycle_size))
  lane_runs =
    spans.map(in_lane => in_lane.sum(span => if span.is_reversed { span.size } else { 1 }))
  Translation {
    most_runs: min(lane_runs.sum(), cycle_size * (lane_runs.max() else 0)),
    spans,
    y_zones: cut_zones(stencil.y, grid.strips_in_row(), room),
    z_zones: cut_zones(stencil.z, grid.height * grid.strips_in_row(), room),
    cycle_size,
    has_one_stride: strides.all(stride => stride == strides[0]),
    strides,
    room,
  }
}

// Translates a span that wasn't kept, or one cell of a reversed span.
internal fn Translation.span(self, stencil: Stencil, lane: Size, first: Size, size: Size) -> Span {
  proved require @is_right(stencil), lane < stencil.tiling.coloring.period_x
  proved require size > 0, is_stretch_in_lane(stencil, lane, first, size, false)
  claim result.first == first and result.size == size and not result.is_reversed
  claim is_span(stencil, @cycle_size, lane, result)
  claim result.sources.size == stencil.offset_count()

  span_at(stencil, @strides, lane, first, size, false, true, proof_only(@cycle_size))
}

// Returns each lane's stride, which is the cells of all the lanes that a cycle visits from it.
fn strides_of(grid: Tiling, cycle_size: Size) -> List<Size> {
  claim result.size == grid.coloring.period_x
  claim every lane, stride in result { stride == stride_of(grid, lane, cycle_size) }

  lanes = grid.coloring.period_x
  var strides = List<Size>()
  for first in 0..lanes {
    var stride: Size = 0
    for strip in 0..cycle_size {
      invariant stride == stride_of(grid, first, strip)

      stride += count_below(
        grid.width,
        (first + strip * grid.coloring.course_slide_x) % lanes,
        lanes,
      )
    }

    strides.push(stride)
  }

  strides
}

// `scale` is how far apart in strip_starts two neighbors along this axis are.
fn cut_zones(along: AxisSteps, scale: Size, room: Room) -> List<Zone> {
  claim are_zones(along, scale, result)

  ends = along.cuts()
  shortest = shortest_kept(ends.size - 1, along.axis.size, room)
  zones = List.filled_by(ends.size - 1, at => {
    (start, end) = (ends[at], ends[at + 1])
    steps = if end - start >= shortest { zone_between(along, scale, start, end).steps } else { [] }
    Zone { start, end, steps, is_reversed: along.is_reversed(start, end) }
  })

  prove every from in 0..along.axis.size {
    if along.is_inner(from) {
      any zone in zones { zone.start <= from < zone.end }
    }
  }

  zones
}

internal fn zone_between(along: AxisSteps, scale: Size, start: Size, end: Size) -> Zone {
  claim result.start == start and result.end == end and not result.is_reversed
  claim result.steps.size == along.steps.size
  claim if along.is_inner(start) { has_steps(along, scale, result) }

  steps = List<Step>.filled_by(along.steps.size, k => (along.after(start, k) - start) * scale)
  Zone { start, end, steps, is_reversed: false }
}

fn cut_spans(
  stencil: Stencil,
  strides: [Size],
  room: Room,
  cycle_size: ProofOnly<Size>,
) -> List<List<Span>> {
  proved require are_strides(stencil.tiling, cycle_size, strides)
  claim result.size == stencil.tiling.coloring.period_x
  claim every lane, in_lane in result { are_spans(stencil, cycle_size, lane, in_lane) }

  (lanes, ends) = (stencil.tiling.coloring.period_x, stencil.x.cuts())
  var count: Size = 0
  for at in 1..ends.size { count += min(ends[at] - ends[at - 1], lanes) }

  shortest = shortest_kept(count, stencil.tiling.width, room)
  var spans = List<List<Span>>()
  for lane in 0..lanes {
    invariant spans.size == lane

    var in_lane = List<Span>()
    for at in 1..ends.size {
      invariant every span in in_lane { is_span(stencil, cycle_size, lane, span) }
      invariant are_in_line(in_lane, below(ends[0], lane, lanes), below(ends[at - 1], lane, lanes))

      first = count_below(ends[at - 1], lane, lanes)
      size = count_below(ends[at], lane, lanes) - first
      proof cuts_lane(
        stencil,
        lane,
        ends[at - 1],
        ends[at],
        stencil.x.is_reversed(ends[at - 1], ends[at]),
      )
      if size > 0 {
        is_reversed = size > 1 and stencil.x.is_reversed(ends[at - 1], ends[at])
        is_kept = size >= shortest
        in_lane.push(span_at(stencil, strides, lane, first, size, is_reversed, is_kept, cycle_size))
      }
    }

    spans.push(in_lane)
  }

  spans
}

fn span_at(
  stencil: Stencil,
  strides: [Size],
  lane: Size,
  first: Size,
  size: Size,
  is_reversed: Bool,
  has_sources: Bool,
  cycle_size: ProofOnly<Size>,
) -> Span {
  proved require are_strides(stencil.tiling, cycle_size, strides), lane < strides.size
  proved require size > 0, is_stretch_in_lane(stencil, lane, first, size, is_reversed)
  claim result.first == first and result.size == size and result.is_reversed == is_reversed
  claim is_span(stencil, cycle_size, lane, result)
  claim if has_sources { result.sources.size == stencil.offset_count() }

  lanes = stencil.tiling.coloring.period_x
  sources = List.filled_by(if has_sources { stencil.x.steps.size } else { 0 }, k => {
    x = stencil.x.after(first * lanes + lane, k)
    Place { lane: x % lanes, index: x / lanes, stride: strides[x % lanes] }
  })

  Span { first, size, stride: strides[lane], sources, is_reversed }
}
