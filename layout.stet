// Where each cell is stored once a grid has been split.
//
// The planes lie back to back in one list, and a *position* is an index into it. The cells of a row
// whose x leaves the same remainder by period_x all have one color. They're called a *strip*, and
// the remainder is its *lane*. A plane is the strips of its color, in the grid's order.
import ./coloring { Coloring }
import ./grid { Cell, Offset, Shape }
import ./refusal { Refusal }
import ./shuffle

pub type Layout {
  pub readonly shape: Shape,
  pub readonly offsets: List<Offset>,
  pub readonly coloring: Coloring,
  // Each plane's first position, and then the end of the last plane.
  plane_starts: List<Size>,
  // Each strip's first position, by row and then by lane.
  strip_starts: List<Size>,
}
  claim @coloring.is_independent(@shape, @offsets)

// Plans how to split grids of this shape, for an update that reads these offsets.
pub fn Layout.new(shape: Shape, offsets: [Offset], max_colors: Int = 64) -> Layout fails Refusal {
  claim if succeeds { result.shape == shape and result.offsets == offsets }
  claim if succeeds { result.coloring.color_count() <= max_colors }

  if shape.cell_count() is none { fail :bad_shape }
  found = coloring.find(shape, offsets, max_colors) else fail :too_many_colors(max_colors)

  lanes = found.period_x
  var plane_starts: List<Size> = [0], next: Size = 0
  var strip_starts = List<Size>.filled(shape.height * shape.depth * lanes, 0)
  for color in 0..found.color_count() {
    found.each_strip(shape, color, (y, z, lane) => {
      strip_starts[(z * shape.height + y) * lanes + lane] = next
      next += count_below(shape.width, lane, lanes)
    })

    plane_starts.push(next)
  }

  Layout { shape, offsets, coloring: found, plane_starts, strip_starts }
}

// Counts a lane's cells that come before x.
fn count_below(x: Size, lane: Size, lanes: Size) -> Size { (x + lanes - 1 - lane) / lanes }

pub fn Layout.color_count(self) -> Size { @plane_starts.size - 1 }

pub fn Layout.cell_count(self) -> Size { @plane_starts[@color_count()] }

// Returns the first position of a color's plane, and the position after its last.
pub fn Layout.plane_bounds(self, color: Int) -> (Size, Size) {
  require 0 <= color < @color_count()

  (@plane_starts[color], @plane_starts[color + 1])
}

pub fn Layout.position_of(self, cell: Cell) -> Size {
  require @shape.has(cell)

  lanes = @coloring.period_x
  @strip_starts[(cell.z * @shape.height + cell.y) * lanes + cell.x % lanes] + cell.x / lanes
}

internal fn Layout.deinterleave<T: Plain>(self, values: [T], edit planes: [T]) {
  require values.size == @cell_count(), planes.size == values.size
  tested claim every at, value in values {
    identical(planes[@position_of(@shape.cell_at(at))], value)
  }

  shuffle.deinterleave(values, @shape.width, @coloring.period_x, @strip_starts, edit planes)
}

internal fn Layout.interleave<T: Plain>(self, planes: [T], edit values: [T]) {
  require values.size == @cell_count(), planes.size == values.size
  tested claim every at, value in values {
    identical(planes[@position_of(@shape.cell_at(at))], value)
  }

  shuffle.interleave(planes, @shape.width, @coloring.period_x, @strip_starts, edit values)
}
