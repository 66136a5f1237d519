// A shortcut for layouts in which the colors simply take turns, all through the grid's values, as
// they do on a checkerboard with odd sides. If each offset covers one distance from all the inner
// cells, it's then the same distance in the planes from every cell of a color, and a vector loop
// needn't stop at the end of a row. Reads across a wrapped edge or through a mirror rule that out,
// since they cover other distances than the rest.
//
// That loop works out boundary cells too, and drops the results, so it's not for a caller's kernel.
part proofs/line

import ./coloring
import ./stencil { AxisSteps, Stencil }
import ./strips
import ./tiling { Tiling }

// All the cells of a color that an update changes, and the boundary cells between them, as if they
// were one run. `is_inner` says which are which. It repeats after `period` cells, so it may stop
// short of the line's end.
pub data Line { start: Size, size: Size, sources: List<Size>, period: Size, is_inner: List<Bool> }

// How far is_inner goes on after its first period, so that a loop seldom has to go back in it.
const overlap = 8192

// Strips that are longer than this gain nothing from a line.
const longest_strip = 256

// A line's boundary cells are summed too, which mustn't cost more than it saves.
const most_boundary_in_strip = 24

// The box of cells that an update changes. `first` and `end` are indexes among the grid's values.
type Interior { x: Range, y: Range, z: Range, first: Size, end: Size }
type Range { start: Size, end: Size }

// Returns each color's line, or none at all if a wrap or a mirror rules them out, or they wouldn't
// pay or fit.
internal fn find(stencil: Stencil, plane_starts: [Size], spare_bytes: Int) -> List<Line> {
  proved require stencil.tiling.colors_take_turns()
  proved require strips.are_plane_starts(stencil.tiling, plane_starts)
  claim every color, line in result { line.is_true(stencil, color) }

  (width, height, colors) = (stencil.tiling.width, stencil.tiling.height, plane_starts.size - 1)
  x = only_range(stencil.x) else return []
  y = only_range(stencil.y) else return []
  z = only_range(stencil.z) else return []
  first = (z.start * height + y.start) * width + x.start
  end = ((z.end - 1) * height + y.end - 1) * width + x.end
  boundary_in_row = (end - first) / ((y.end - y.start) * (z.end - z.start)) - (x.end - x.start)
  if end - first < colors
      or width / colors > longest_strip
      or boundary_in_row / colors > most_boundary_in_strip
      or min(end - first, colors * (period_of(stencil.tiling) + overlap)) > spare_bytes {
    return []
  }

  interior = Interior { x, y, z, first, end }
  var lines = List<Line>()
  for color in 0..colors { lines.push(interior.line(stencil, plane_starts, color)) }

  lines
}

// Returns the inner coordinates, unless there are none or some step wraps or is reflected among
// them.
fn only_range(along: AxisSteps) -> Range? {
  claim if result is some(range) { range.is_true(along) }

  [start, end] = along.cuts() else return none
  if along.is_reversed(start, end) { return none }
  Range { start, end }
}

fn Interior.line(self, stencil: Stencil, plane_starts: [Size], color: Size) -> Line {
  proved require stencil.tiling.colors_take_turns(), @is_true(stencil)
  proved require strips.are_plane_starts(stencil.tiling, plane_starts)
  proved require color < stencil.tiling.color_count() <= @end - @first
  claim result.is_true(stencil, color)

  (grid, colors) = (stencil.tiling, stencil.tiling.coloring.period_x)
  index = @first + (color - @first).floor_mod(colors)
  size = (@end - index).ceil_div(colors)

  period = period_of(grid)
  is_inner = @inner_cells(grid, index, min(size, period + overlap))
  var sources = List<Size>()
  for k in 0..stencil.x.steps.size {
    invariant sources.size == k

    row = stencil.z.after(@z.start, k) * grid.height + stencil.y.after(@y.start, k)
    distance = row * grid.width + stencil.x.after(@x.start, k) - @first
    sources.push(position_of(index + distance, plane_starts, grid))
  }

  line = Line { start: position_of(index, plane_starts, grid), size, sources, period, is_inner }
  proof @makes_line(stencil, color, index, line)
  line
}

fn period_of(grid: Tiling) -> Size {
  if grid.depth == 1 { grid.width } else { grid.width * grid.height }
}

// Returns which of a color's cells are inner ones, from an index on.
fn Interior.inner_cells(self, grid: Tiling, index: Size, count: Size) -> List<Bool> {
  claim result.size == count
  claim every n, is_inner in result { is_inner == @masks(grid, index + n * grid.coloring.period_x) }

  (width, height) = (grid.width, grid.height)
  var found = List.filled(count, false), x = index % width, y = index / width % height
  spec var row = index / width
  for n in 0..count {
    invariant 0 <= x < width and row >= 0 and y == row % height
    invariant index + n * grid.coloring.period_x == row * width + x

    found[n] = @x.start <= x < @x.end and (grid.depth == 1 or @y.start <= y < @y.end)
    x += grid.coloring.period_x
    while x >= width {
      invariant x >= 0 and row >= 0 and y == row % height

      (x, y) = (x - width, if y + 1 == height { 0 } else { y + 1 })
      spec row += 1
    }
  }

  found
}

fn position_of(index: Size, plane_starts: [Size], grid: Tiling) -> Size {
  proved require strips.are_plane_starts(grid, plane_starts)
  claim result == by_turns(grid, index)

  colors = grid.coloring.period_x
  plane_starts[index % colors] + index / colors
}

type MaskSize = Int where it >= 1

pub fn Line.end(self) -> Size { @start + @size }

// Returns a *mask* for the cells from `start` on, which says which of them are inner ones. It
// covers at most `most` cells, and leaves either none before `end` or at least `least`.
pub fn Line.next_mask(self, start: Size, end: Size, least: Size, most: Size) -> [Bool] {
  require @start <= start < end <= @end(), 2 * least <= min(most, overlap)
  claim 1 <= result.size <= end - start
  claim @has_mask(start, result)

  is_inner = @is_inner[(start - @start) % @period..].first_items(most)
  left = end - start
  size: MaskSize = if left <= is_inner.size { left } else { min(is_inner.size, left - least) }
  is_inner[..size]
}

// Whether the line has every cell of its color that an update changes, `is_inner` is true of just
// those, and their neighbors are where it says.
internal spec fn Line.is_true(self, stencil: Stencil, color: Int) -> Bool {
  opaque

  grid = stencil.tiling
  grid.plane_start(color) <= @start
    and @start + @size <= grid.plane_start(color + 1)
    and (every at in grid.plane_start(color)..grid.plane_start(color + 1) {
      if stencil.updates(at) { @start <= at < @start + @size }
    })
    and @period >= 1
    and (every n, is_inner in @is_inner { is_inner == stencil.updates(@start + n) })
    and (every at in @start..@start + @size { @repeats_at(stencil, at) })
    and @sources.size == stencil.offset_count()
    and every k, source in @sources { @leads_to(stencil, k, source) }
}
