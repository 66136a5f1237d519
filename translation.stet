// The offsets, translated along each axis by itself.
//
// Going down a layer, a color comes back to the same lane after a *cycle* of strips. By then the
// position of each of its cells has moved on by a fixed *stride*.
part proofs/translation

import ./coloring
import ./stencil { Reach, Stencil }
import ./tiling { Tiling, below, count_below }

internal data Translation {
  // Each lane's spans.
  spans: List<List<Span>>,
  y_zones: List<Zone>,
  z_zones: List<Zone>,
  // How many strips a cycle has.
  cycle_size: Size,
  // Whether all strides are the same, as they are unless the planes' rows differ in length.
  has_one_stride: Bool,
}

// A piece of a strip over which no offset meets an edge of the row. It's the same in every row.
internal data Span { first: Size, size: Size, stride: Size, sources: List<Place> }

// A cell of a row, by its strip and its index in that.
internal data Place { lane: Size, index: Size, stride: Size }

// A stretch of y or z over which no offset begins to wrap. `steps` has how far on in strip_starts
// each offset leads along that axis.
internal data Zone { start: Size, end: Size, steps: List<Step> }
type Step = Int where -(1 << 56) <= it <= 1 << 56

internal fn Translation.new(offsets: Stencil) -> Translation {
  claim result.is_right(offsets)

  (grid, lanes) = (offsets.tiling, offsets.tiling.coloring.period_x)
  gap = lanes.gcd(grid.coloring.course_slide_x)
  cycle_size = lanes / gap
  strides = strides_of(grid, cycle_size)
  Translation {
    spans: cut_spans(offsets, strides, proof_only(cycle_size)),
    y_zones: cut_zones(offsets.y, lanes),
    z_zones: cut_zones(offsets.z, grid.height * lanes),
    cycle_size,
    has_one_stride: strides.all(stride => stride == strides[0]),
  }
}

// Returns each lane's stride, which is the cells of all the lanes that a cycle visits from it.
fn strides_of(grid: Tiling, cycle_size: Size) -> List<Size> {
  claim result.size == grid.coloring.period_x
  claim every lane, stride in result { stride == stride_of(grid, lane, cycle_size) }

  lanes = grid.coloring.period_x
  var strides = List<Size>()
  for first in 0..lanes {
    var stride: Size = 0
    for strip in 0..cycle_size {
      invariant stride == stride_of(grid, first, strip)

      stride += count_below(
        grid.width,
        (first + strip * grid.coloring.course_slide_x) % lanes,
        lanes,
      )
    }

    strides.push(stride)
  }

  strides
}

// `scale` is how far apart in strip_starts two neighbors along this axis are.
fn cut_zones(reach: Reach, scale: Size) -> List<Zone> {
  claim are_zones(reach, scale, result)

  ends = reach.cuts()
  zones = List.filled_by(ends.size - 1, at => zone_between(reach, scale, ends[at], ends[at + 1]))
  prove every from in 0..reach.axis.size {
    if reach.is_inner(from) {
      any zone in zones { zone.start <= from < zone.end }
    }
  }

  zones
}

fn zone_between(reach: Reach, scale: Size, start: Size, end: Size) -> Zone {
  claim result.start == start and result.end == end and has_steps(reach, scale, result)

  steps = List<Step>.filled_by(reach.steps.size, k => (reach.after(start, k) - start) * scale)
  Zone { start, end, steps }
}

fn cut_spans(offsets: Stencil, strides: [Size], cycle_size: ProofOnly<Size>) -> List<List<Span>> {
  proved require are_strides(offsets.tiling, cycle_size, strides)
  claim result.size == offsets.tiling.coloring.period_x
  claim every lane, pieces in result { are_spans(offsets, cycle_size, lane, pieces) }

  (lanes, ends) = (offsets.tiling.coloring.period_x, offsets.x.cuts())
  var spans = List<List<Span>>()
  for lane in 0..lanes {
    invariant spans.size == lane

    var pieces = List<Span>()
    for at in 1..ends.size {
      invariant every span in pieces { is_span(offsets, cycle_size, lane, span) }
      invariant are_in_line(pieces, below(ends[0], lane, lanes), below(ends[at - 1], lane, lanes))

      first = count_below(ends[at - 1], lane, lanes)
      size = count_below(ends[at], lane, lanes) - first
      proof cuts_lane(offsets, lane, ends[at - 1], ends[at])
      if size > 0 {
        pieces.push(span_at(offsets, strides, lane, first, size, cycle_size))
      }
    }

    spans.push(pieces)
  }

  spans
}

fn span_at(
  offsets: Stencil,
  strides: [Size],
  lane: Size,
  first: Size,
  size: Size,
  cycle_size: ProofOnly<Size>,
) -> Span {
  proved require are_strides(offsets.tiling, cycle_size, strides), lane < strides.size
  proved require size > 0, is_even_in_lane(offsets, lane, first, size)
  claim result.first == first and result.size == size and is_span(offsets, cycle_size, lane, result)

  lanes = offsets.tiling.coloring.period_x
  sources = List.filled_by(offsets.x.steps.size, k => {
    x = offsets.x.after(first * lanes + lane, k)
    Place { lane: x % lanes, index: x / lanes, stride: strides[x % lanes] }
  })

  Span { first, size, stride: strides[lane], sources }
}
