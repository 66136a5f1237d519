// The offsets, translated along each axis by itself.
//
// Going down a layer, a color comes back to the same lane after a *cycle* of strips. By then the
// position of each of its cells has moved on by a fixed *stride*.
//
// A long stencil may cut an axis at every cell, or need a color for each. Then only the longer
// spans and zones keep their translations, and the rest are translated when a sweep comes to them.
part proofs/translation

import ./proofs/remainders
import ./stencil { AxisSteps, Stencil }
import ./tiling { Tiling, below, count_below }

internal data Translation {
  // Each lane's spans.
  spans: List<List<Span>>,
  y_zones: List<Zone>,
  z_zones: List<Zone>,
  // How many strips a cycle has.
  cycle_size: Size,
  // Whether all strides are the same, as they are unless the planes' rows differ in length.
  has_one_stride: Bool,
  // Each lane's stride.
  strides: List<Size>,
  // The most runs that a cycle can have.
  most_runs: Size,
  // How many translations of the offsets any one table may hold.
  room: Room,
}

internal type Room = Int where it >= 1

// A table has a number for each offset in each of its translations. It may have a number for each
// cell up to a limit, and some more in any grid, so that a small one keeps all of a usual stencil.
const numbers_in_any_grid = 1 << 16
const most_numbers_for_cells = 1 << 22

// It may also have this many translations, however long the stencil is.
const least_room = 4

internal fn room_for(stencil: Stencil) -> Room {
  cells = stencil.tiling.width * stencil.tiling.height * stencil.tiling.depth
  numbers = numbers_in_any_grid + min(cells, most_numbers_for_cells)
  least_room + numbers / max(stencil.x.steps.size, 1)
}

// Returns how long a span or a zone has to be to keep its translation, if an axis has this many.
fn shortest_kept(count: Size, axis_size: Size, room: Room) -> Size {
  if count <= room { 0 } else { axis_size.ceil_div(room) }
}

// Where the offsets lead from a span or a zone, each of which is one of these three kinds.
internal type Reads<T> =
  // Each offset goes equally far from all of it, and this has a translation of each.
  | kept(List<T>)
  // They do, but there was no room to keep that. A sweep translates it whole when it comes to it.
  | not_kept
  // Some offset reads it backward in a mirror, so a sweep translates each of its cells, rows or
  // layers by itself. Those are never kept, since a huge offset may reverse a whole axis.
  | reversed

// A stretch of a strip over which no offset meets an edge of the row. It's the same in every row.
// `sources` has the places that its first cell reads.
internal data Span { first: Size, size: Size, sources: Reads<Place> }

// A cell of a row, by its strip and its index in that.
internal data Place { lane: Size, index: Size, stride: Size }

// A stretch of y or z over which no offset meets an edge. `steps` has how far on in strip_starts
// each offset leads along that axis.
internal data Zone { start: Size, end: Size, steps: Reads<Step> }
internal type Step = Int where -(1 << 56) <= it <= 1 << 56

// Returns how many runs some of a span's cells make.
internal inline fn Span.runs_in(self, cells: Size) -> Size {
  if @sources is :reversed { cells } else { 1 }
}

internal fn Translation.new(stencil: Stencil, room: Room) -> Translation {
  claim result.is_right(stencil)

  (grid, lanes) = (stencil.tiling, stencil.tiling.coloring.period_x)
  gap = lanes.gcd(grid.coloring.course_slide_x)
  cycle_size = lanes / gap
  strides = strides_of(grid, cycle_size)
  spans = cut_spans(stencil, strides, room, proof_only(cycle_size))
  lane_runs = spans.map(in_lane => in_lane.sum(span => span.runs_in(span.size)))
  Translation {
    most_runs: min(lane_runs.sum(), cycle_size * (lane_runs.max() else 0)),
    spans,
    y_zones: cut_zones(stencil.y, grid.strips_in_row(), room),
    z_zones: cut_zones(stencil.z, grid.height * grid.strips_in_row(), room),
    cycle_size,
    has_one_stride: strides.all(stride => stride == strides[0]),
    strides,
    room,
  }
}

// Returns each lane's stride, which is the cells of all the lanes that a cycle visits from it.
fn strides_of(grid: Tiling, cycle_size: Size) -> List<Size> {
  claim result.size == grid.coloring.period_x
  claim every lane, stride in result { stride == stride_of(grid, lane, cycle_size) }

  lanes = grid.coloring.period_x
  var strides = List<Size>()
  for first in 0..lanes {
    var stride: Size = 0
    for strip in 0..cycle_size {
      invariant stride == stride_of(grid, first, strip)

      stride += count_below(
        grid.width,
        (first + strip * grid.coloring.course_slide_x) % lanes,
        lanes,
      )
    }

    strides.push(stride)
  }

  strides
}

// `scale` is how far apart in strip_starts two neighbors along this axis are.
fn cut_zones(along: AxisSteps, scale: Size, room: Room) -> List<Zone> {
  claim are_zones(along, scale, result)

  ends = along.cuts()
  shortest = shortest_kept(ends.size - 1, along.axis.size, room)
  zones = List.filled_by(ends.size - 1, at => {
    (start, end) = (ends[at], ends[at + 1])
    steps: Reads<Step> = if along.is_reversed(start, end) {
      :reversed
    } else if end - start < shortest {
      :not_kept
    } else {
      :kept(steps_from(along, scale, start))
    }

    Zone { start, end, steps }
  })

  prove every from in 0..along.axis.size {
    if along.is_inner(from) {
      any zone in zones { zone.start <= from < zone.end }
    }
  }

  zones
}

// Translates the offsets for one row or layer.
internal fn steps_from(along: AxisSteps, scale: Size, from: Size) -> List<Step> {
  claim if along.is_inner(from) { are_steps(along, scale, from, result) }

  List<Step>.filled_by(along.steps.size, k => (along.after(from, k) - from) * scale)
}

fn cut_spans(
  stencil: Stencil,
  strides: [Size],
  room: Room,
  cycle_size: ProofOnly<Size>,
) -> List<List<Span>> {
  proved require are_strides(stencil.tiling, cycle_size, strides)
  claim result.size == stencil.tiling.coloring.period_x
  claim every lane, in_lane in result { are_spans(stencil, cycle_size, lane, in_lane) }

  (lanes, ends) = (stencil.tiling.coloring.period_x, stencil.x.cuts())
  var count: Size = 0
  for at in 1..ends.size { count += min(ends[at] - ends[at - 1], lanes) }

  shortest = shortest_kept(count, stencil.tiling.width, room)
  var spans = List<List<Span>>()
  for lane in 0..lanes {
    invariant spans.size == lane

    var in_lane = List<Span>()
    for at in 1..ends.size {
      invariant every span in in_lane { is_span(stencil, cycle_size, lane, span) }
      invariant are_in_line(in_lane, below(ends[0], lane, lanes), below(ends[at - 1], lane, lanes))

      first = count_below(ends[at - 1], lane, lanes)
      size = count_below(ends[at], lane, lanes) - first
      proof cuts_lane(
        stencil,
        lane,
        ends[at - 1],
        ends[at],
        stencil.x.is_reversed(ends[at - 1], ends[at]),
      )
      if size > 0 {
        sources: Reads<Place> = if size > 1 and stencil.x.is_reversed(ends[at - 1], ends[at]) {
          :reversed
        } else if size < shortest {
          :not_kept
        } else {
          :kept(places_from(stencil, strides, first * lanes + lane, cycle_size))
        }

        in_lane.push(Span { first, size, sources })
      }
    }

    spans.push(in_lane)
  }

  spans
}

// Translates the offsets for the cells that are at this x.
internal fn places_from(
  stencil: Stencil,
  strides: [Size],
  x: Size,
  cycle_size: ProofOnly<Size>,
) -> List<Place> {
  proved require are_strides(stencil.tiling, cycle_size, strides), stencil.x.is_inner(x)
  claim are_places(stencil, cycle_size, x, result)

  lanes = stencil.tiling.coloring.period_x
  List.filled_by(stencil.x.steps.size, k => {
    to = stencil.x.after(x, k)
    Place { lane: to % lanes, index: to / lanes, stride: strides[to % lanes] }
  })
}
