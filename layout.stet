// Where each cell is stored once a grid has been split.
//
// The planes lie back to back in one list, and a *position* is an index into it. The cells of a row
// whose x leaves the same remainder by period_x all have one color. They're called a *strip*, and
// the remainder is its *lane*. A plane is the strips of its color, in the grid's order.
import ./coloring { Coloring }
import ./grid { Axis, Cell, Offset, Shape }
import ./refusal { Refusal }
import ./shuffle

pub type Layout {
  pub readonly shape: Shape,
  pub readonly offsets: List<Offset>,
  pub readonly coloring: Coloring,
  // Each plane's first position, and then the end of the last plane.
  plane_starts: List<Size>,
  // Each strip's first position, by row and then by lane.
  strip_starts: List<Size>,
  // The offsets, translated for each lane.
  spans: List<List<Span>>,
}
  claim @coloring.is_independent(@shape, @offsets)

// A piece of a strip over which no offset meets an edge of the row. It's the same in every row.
type Span { first: Size, size: Size, sources: List<Place> }

// A cell of a row, by its strip and its index in that.
type Place { lane: Size, index: Size }

// Cells of one color that are stored side by side, as are their neighbors at each offset. For every
// i below size, the cell at position `start + i` has its neighbor at offset number k at position
// `sources[k] + i`. In the grid, the cells are period_x apart along a row, beginning with `first`.
pub data Run { first: Cell, start: Size, size: Size, sources: [Size] }

// Plans how to split grids of this shape, for an update that reads these offsets.
pub fn Layout.new(shape: Shape, offsets: [Offset], max_colors: Int = 64) -> Layout fails Refusal {
  claim if succeeds { result.shape == shape and result.offsets == offsets }
  claim if succeeds { result.coloring.color_count() <= max_colors }

  if shape.cell_count() is none { fail :bad_shape }
  found = coloring.find(shape, offsets, max_colors) else fail :too_many_colors(max_colors)

  lanes = found.period_x
  var plane_starts: List<Size> = [0], next: Size = 0
  var strip_starts = List<Size>.filled(shape.height * shape.depth * lanes, 0)
  for color in 0..found.color_count() {
    found.each_strip(shape, color, (y, z, lane) => {
      strip_starts[(z * shape.height + y) * lanes + lane] = next
      next += count_below(shape.width, lane, lanes)
    })

    plane_starts.push(next)
  }

  spans = translate(shape.x_axis(), offsets.map(offset => offset.x), lanes)
  Layout { shape, offsets, coloring: found, plane_starts, strip_starts, spans }
}

// Cuts each lane into spans. A new one starts wherever a step begins to wrap.
fn translate(axis: Axis, steps: [Int], lanes: Size) -> List<List<Span>> {
  (start, end) = axis.interior(steps)
  forwards = steps.map(step => axis.forward(step))
  var cuts = forwards.map(forward => axis.size - forward).filter(cut => start < cut < end)
  cuts.extend([start, end])
  cuts.sort()

  var spans = List.filled(lanes, List<Span>())
  for lane, edit pieces in spans {
    for at in 1..cuts.size {
      first = count_below(cuts[at - 1], lane, lanes)
      size = count_below(cuts[at], lane, lanes) - first
      if size == 0 { continue }
      sources = forwards.map(forward => {
        x = grid.advance(first * lanes + lane, forward, axis.size)
        Place { lane: x % lanes, index: x / lanes }
      })

      pieces.push(Span { first, size, sources })
    }
  }

  spans
}

// Counts a lane's cells that come before x.
fn count_below(x: Size, lane: Size, lanes: Size) -> Size { (x + lanes - 1 - lane) / lanes }

pub fn Layout.color_count(self) -> Size { @plane_starts.size - 1 }

pub fn Layout.cell_count(self) -> Size { @plane_starts[@color_count()] }

// Returns the first position of a color's plane, and the position after its last.
pub fn Layout.plane_bounds(self, color: Int) -> (Size, Size) {
  require 0 <= color < @color_count()

  (@plane_starts[color], @plane_starts[color + 1])
}

pub fn Layout.position_of(self, cell: Cell) -> Size {
  require @shape.has(cell)

  lanes = @coloring.period_x
  @strip_starts[@first_strip(cell.y, cell.z) + cell.x % lanes] + cell.x / lanes
}

// Visits the cells of a color that an update changes, as runs in the grid's order. Those are all
// but the ones that would read past an edge that doesn't wrap.
pub inline fn Layout.each_run(self, color: Int, visit: fn(Run)) {
  require 0 <= color < @color_count()

  (y_axis, z_axis, lanes) = (@shape.y_axis(), @shape.z_axis(), @coloring.period_x)
  (y_start, y_end) = y_axis.interior(@offsets.map(offset => offset.y))
  (z_start, z_end) = z_axis.interior(@offsets.map(offset => offset.z))
  (y_forwards, z_forwards) = (
    @offsets.map(offset => y_axis.forward(offset.y)),
    @offsets.map(offset => z_axis.forward(offset.z)),
  )

  // How far on in strip_starts each offset's row is. That only changes where a step begins to wrap.
  var row_steps = List.filled(@offsets.size, 0), steps_z = -1, steps_end_y = 0
  var sources = List<Size>.filled(@offsets.size, 0)
  @coloring.each_strip(@shape, color, (y, z, lane) => {
    if not (y_start <= y < y_end and z_start <= z < z_end) { return }
    row = @first_strip(y, z)
    if z != steps_z or y >= steps_end_y {
      (steps_z, steps_end_y) = (z, y_axis.size)
      for k, edit step in row_steps {
        source_y = grid.advance(y, y_forwards[k], y_axis.size)
        step = @first_strip(source_y, grid.advance(z, z_forwards[k], z_axis.size)) - row
        steps_end_y = min(steps_end_y, y + y_axis.size - source_y)
      }
    }

    for span in @spans[lane] {
      for k, place in span.sources {
        sources[k] = @strip_starts[row + row_steps[k] + place.lane] + place.index
      }

      first = Cell { x: span.first * lanes + lane, y, z }
      visit(Run { first, start: @strip_starts[row + lane] + span.first, size: span.size, sources })
    }
  })
}

// Returns where a row's strips begin in strip_starts.
inline fn Layout.first_strip(self, y: Size, z: Size) -> Size {
  (z * @shape.height + y) * @coloring.period_x
}

internal fn Layout.deinterleave<T: Plain>(self, values: [T], edit planes: [T]) {
  require values.size == @cell_count(), planes.size == values.size
  tested claim every at, value in values {
    identical(planes[@position_of(@shape.cell_at(at))], value)
  }

  shuffle.deinterleave(values, @shape.width, @coloring.period_x, @strip_starts, edit planes)
}

internal fn Layout.interleave<T: Plain>(self, planes: [T], edit values: [T]) {
  require values.size == @cell_count(), planes.size == values.size
  tested claim every at, value in values {
    identical(planes[@position_of(@shape.cell_at(at))], value)
  }

  shuffle.interleave(planes, @shape.width, @coloring.period_x, @strip_starts, edit values)
}
