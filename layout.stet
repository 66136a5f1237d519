// Where each cell is stored once a grid has been split.
//
// The planes lie back to back in one list, and a *position* is an index into it. tiling.stet says
// which cell each has. DESIGN.md shows how a sweep gets from there to its runs.
part proofs/layout

import ./axis
import ./coloring { Coloring, needs_more_colors }
import ./cycle { Stack }
import ./footprint
import ./grid { Cell, Offset, Shape }
import ./line { Line }
import ./parts { Part, Parts }
import ./pieces
import ./refusal { Clash, Refusal }
import ./shuffle
import ./stencil { Stencil }
import ./strips
import ./tiling { Tiling }
import ./translation { Room, Translation }
import ./walk { Walk }

pub type Layout {
  pub readonly shape: Shape,
  pub readonly offsets: List<Offset>,
  pub readonly coloring: Coloring,
  internal readonly tiling: Tiling,
  // Each plane's first position, and then the end of the last plane.
  plane_starts: List<Size>,
  // The first position of each strip that has cells, by row and then by lane.
  internal readonly strip_starts: List<Size>,
  // How the planes are shared among cores, by the sample sweeps and by a caller's kernel.
  internal readonly sample_parts: Parts,
  internal readonly kernel_parts: Parts,
  // Whether the colors simply take turns, so that the whole grid can be split as if it were one
  // row.
  takes_turns: Bool,
  // Each color's line for the sample sweeps, or none at all if they don't have them.
  internal readonly lines: List<Line>,
  internal readonly stencil: Stencil,
  internal readonly translation: Translation,
  // Whether some offset leads some cell back to itself.
  internal readonly reads_itself: Bool,
}
  claim @coloring.is_independent(@shape, @offsets)
  claim @tiling.cell_count() <= axis.max_cells
  claim @tiling.width == @shape.width and @tiling.height == @shape.height
  claim @tiling.depth == @shape.depth and @tiling.coloring == @coloring
  claim strips.are_plane_starts(@tiling, @plane_starts)
  claim strips.are_strip_starts(@tiling, @strip_starts)
  claim @sample_parts.is_valid(@tiling) and @kernel_parts.is_valid(@tiling)
  claim @stencil.tiling == @tiling and @stencil.describes(@shape, @offsets)
  claim @translation.is_right(@stencil)
  claim every color, whole in @lines { whole.is_true(@stencil, color) }
  claim if @takes_turns { @tiling.colors_take_turns() }

// Cells of one color that are stored side by side, as are their neighbors at each offset. For every
// i below size, the cell at position `start + i` has its neighbor at offset number k at position
// `sources[k] + i`. In the grid, the cells are `spacing` apart along a row, beginning with `first`.
pub data Run { first: Cell, spacing: Size, start: Size, size: Size, sources: [Size] }

// Plans how to split grids of this shape, for an update that reads these offsets.
pub fn Layout.new(shape: Shape, offsets: [Offset], max_colors: Int = 64) -> Layout fails Refusal {
  claim if succeeds { result.shape == shape and result.offsets == offsets }
  claim if succeeds { result.coloring.color_count() <= max_colors }
  claim if succeeds { footprint.fits(shape, offsets.size, result.coloring) }
  claim if shape.wraps_and_mirrors() or not footprint.may_fit(shape, offsets.size) {
    fails :bad_shape
  }

  claim terminates

  // It has the fewest colors that any Coloring could, and is refused only if that's too many, or if
  // the layout would be too large with those.
  claim if succeeds {
    needs_more_colors(shape, offsets, result.coloring.color_count() - 1)
  }

  claim if fails :bad_shape {
    shape.wraps_and_mirrors()
      or not footprint.may_fit(shape, offsets.size)
      or needs_more_colors(shape, offsets, footprint.most_colors)
      or any fewest: Coloring {
        fewest.is_independent(shape, offsets)
          and needs_more_colors(shape, offsets, fewest.color_count() - 1)
          and not footprint.fits(shape, offsets.size, fewest)
      }
  } else if fails {
    needs_more_colors(shape, offsets, max_colors)
  }

  if shape.wraps_and_mirrors() or not footprint.may_fit(shape, offsets.size) { fail :bad_shape }
  found = coloring.find(shape, offsets, min(max_colors, footprint.most_colors)) else {
    if max_colors > footprint.most_colors { fail :bad_shape }
    fail :too_many_colors(max_colors)
  }

  if not footprint.fits(shape, offsets.size, found) { fail :bad_shape }

  tiling = Tiling { width: shape.width, height: shape.height, depth: shape.depth, coloring: found }
  (plane_starts, strip_starts) = strips.place(tiling)
  with_places(shape, offsets, tiling, plane_starts, strip_starts)
}

// Replaces the offsets, and leaves every cell where it is.
internal fn Layout.set_offsets(edit self, offsets: [Offset]) fails Clash {
  claim succeeds == (old @coloring).is_independent(old @shape, offsets)
  claim @shape == old @shape and @tiling == old @tiling
  claim if succeeds { @offsets == offsets } else { identical(self, old self) }

  if @coloring.first_clash(@shape, offsets) is some(offset) { fail Clash { offset } }

  // These are moved and not copied, since a narrow grid has nearly as many strips as cells.
  (plane_starts, strip_starts) = (replace(edit @plane_starts, []), replace(edit @strip_starts, []))
  self = with_places(@shape, offsets, @tiling, plane_starts, strip_starts)
}

// Works out all that depends on the offsets, for cells that already have their places.
fn with_places(
  shape: Shape,
  offsets: [Offset],
  tiling: Tiling,
  take plane_starts: List<Size>,
  take strip_starts: List<Size>,
) -> Layout {
  proved require tiling.coloring.is_independent(shape, offsets)
  proved require (tiling.width, tiling.height, tiling.depth)
    == (shape.width, shape.height, shape.depth)
  proved require tiling.cell_count() <= axis.max_cells
  proved require strips.are_plane_starts(tiling, plane_starts)
  proved require strips.are_strip_starts(tiling, strip_starts)
  claim result.shape == shape and result.offsets == offsets and result.tiling == tiling

  stencil = Stencil(tiling, shape, offsets)
  takes_turns = tiling.takes_turns()
  room = translation.room_for(stencil)

  // Each color's line keeps a translation of the offsets, so the lines need room as any table does.
  has_lines = takes_turns and tiling.coloring.color_count() <= room
  spare_bytes = footprint.spare(shape, offsets.size, tiling.coloring)
  lines = if has_lines { line.find(stencil, plane_starts, spare_bytes) } else { [] }
  run_size = shape.width.ceil_div(tiling.coloring.period_x)
  sample_parts = Parts(tiling, plane_starts, parts.sample_size(offsets.size))
  kernel_parts = Parts(tiling, plane_starts, parts.kernel_size(offsets.size, run_size))
  Layout {
    shape,
    offsets,
    coloring: tiling.coloring,
    tiling,
    plane_starts,
    strip_starts,
    sample_parts,
    kernel_parts,
    takes_turns,
    lines,
    translation: Translation(stencil, room),
    stencil,
    reads_itself: offsets.any(offset => shape.jumps(offset).any(fan => fan.has_zero())),
  }
}

// Lets a test cut a small grid into many parts.
internal fn Layout.with_part_size(self, size: Size) -> Layout {
  require size > 0

  small = Parts(@tiling, @plane_starts, size)
  Layout { ..self, sample_parts: small, kernel_parts: small }
}

// Lets a test treat a short stencil as a long one.
internal fn Layout.with_room(self, room: Room) -> Layout {
  Layout { ..self, translation: Translation(@stencil, room) }
}

pub fn Layout.color_count(self) -> Size {
  claim result == @tiling.color_count()

  @plane_starts.size - 1
}

pub fn Layout.cell_count(self) -> Size {
  claim result == @shape.width * @shape.height * @shape.depth and result == @tiling.cell_count()

  proof @tiling.has_every_color()
  @plane_starts[@color_count()]
}

// Returns the first position of a color's plane, and the position after its last.
pub fn Layout.plane_bounds(self, color: Int) -> (Size, Size) {
  require 0 <= color < @color_count()
  claim result.0 == @tiling.plane_start(color) and result.1 == @tiling.plane_start(color + 1)

  (@plane_starts[color], @plane_starts[color + 1])
}

pub fn Layout.position_of(self, cell: Cell) -> Size {
  require @shape.has(cell)
  claim result == @tiling.position(@shape.index_of(cell))

  @locate(cell)
}

// This is position_of, for a hot loop. Most runs begin in a row's first period, which saves
// dividing.
internal inline fn Layout.locate(self, cell: Cell) -> Int {
  require @shape.has(cell)
  claim result == @tiling.position(@shape.index_of(cell))

  spec row = cell.z * @shape.height + cell.y
  proof @tiling.position_in_strip(row, cell.x)
  proof strips.looks_up(@tiling, @strip_starts, row, cell.x % @coloring.period_x)
  lanes = @coloring.period_x
  (lane, index) = if cell.x < lanes { (cell.x, 0) } else { (cell.x % lanes, cell.x / lanes) }
  @strip_starts[@first_strip(cell.y, cell.z) + lane] + index
}

// Whether the run's cells are stored side by side from its start here too.
internal inline fn Layout.stores(self, run: Run) -> Bool {
  @shape.has(run.first)
    and run.spacing == @coloring.period_x
    and run.first.x + (run.size - 1) * run.spacing < @shape.width
    and @locate(run.first) == run.start
}

// Visits the cells of a color that an update changes, as runs in the grid's order. Those are all
// but the ones that would read past a fixed end.
pub inline fn Layout.each_run(self, color: Int, visit: fn(Run)) {
  require 0 <= color < @color_count()

  whole = @whole_plane(color)
  all = pieces.of(self, whole)
  var walk = Walk(self, whole, all)
  while walk.next(self) {
    invariant walk.is_valid(self)
    decreases walk.cells_left()

    visit(walk.run(self))
  }

  walk.check_finished()
}

// Whether each cell of the run is one that an update changes, and it and its neighbors are where
// the run says.
internal spec fn Layout.is_true_run(self, run: Run) -> Bool {
  opaque

  claim if result { run.size >= 1 and run.sources.size == @offsets.size }

  run.size >= 1
    and run.sources.size == @offsets.size
    and every at in run.start..run.start + run.size { @is_in_run(run, at) }
}

internal spec fn Layout.is_in_run(self, run: Run, at: Int) -> Bool {
  @stencil.updates(at)
    and @tiling.x_of(at) == run.first.x + (at - run.start) * run.spacing
    and @tiling.y_of(at) == run.first.y
    and @tiling.z_of(at) == run.first.z
    and every k, source in run.sources { @stencil.source(at, k) == source + at - run.start }
}

// Whether the stack says truly where its cells' neighbors are, and those at each offset are all in
// one plane.
internal spec fn Layout.is_true_stack(self, stack: Stack) -> Bool {
  opaque

  1 <= stack.size <= stack.stride
    and stack.count >= 1
    and stack.sources.size == @offsets.size
    and stack.source_strides.size == @offsets.size
    and (not @translation.has_one_stride
      or every stride in stack.source_strides { stride == stack.stride })
    and every at: Int {
      every k in 0..@offsets.size {
        if stack.has(at) {
          stack.source(at, k) == @stencil.source(at, k)
            and @tiling.color_of(stack.source(at, k)) == @tiling.color_of(stack.sources[k])
        }
      }
    }
}

internal fn Layout.whole_plane(self, color: Size) -> Part {
  require color < @color_count()
  claim result.color == color and result.is_whole(@tiling) and result.is_valid(@tiling)

  (start, end) = @plane_bounds(color)
  whole = Part { color, start, end, first_row: 0, last_row: @shape.height * @shape.depth - 1 }
  whole
}

// Whether these are the sizes of the planes before a color's, of its own, and of those after it.
internal spec fn Layout.surrounds(self, color: Int, before: Int, own: Int, after: Int) -> Bool {
  0 <= color < @tiling.color_count()
    and before == @tiling.plane_start(color)
    and before + own == @tiling.plane_start(color + 1)
    and before + own + after == @tiling.cell_count()
}

// Returns where a row's strips begin in strip_starts.
internal inline fn Layout.first_strip(self, y: Int, z: Int) -> Int {
  (z * @shape.height + y) * @tiling.strips_in_row()
}

internal fn Layout.deinterleave<T: Plain>(self, values: [T], edit planes: [T]) {
  require values.size == @cell_count(), planes.size == values.size
  claim @tiling.is_split(values, planes)

  (width, lanes, starts) = @rows_to_shuffle()
  spec goal = @tiling.split(values)
  shuffle.deinterleave(values, width, lanes, starts, edit planes, proof_only(goal))
}

internal fn Layout.interleave<T: Plain>(self, planes: [T], edit values: [T]) {
  require values.size == @cell_count(), planes.size == values.size
  claim @tiling.is_split(values, planes)

  (width, lanes, starts) = @rows_to_shuffle()
  prove every index in 0..values.size { 0 <= @tiling.position(index) < planes.size } by {
    @tiling.is_in_own_plane(index)
  }

  shuffle.interleave(planes, width, lanes, starts, edit values)
}

// Returns the width of the rows, how many strips each has, and where those begin.
inline fn Layout.rows_to_shuffle(self) -> (Size, Size, [Size]) {
  claim shuffle.has_rows(@tiling.cell_count(), result.0, result.1, result.2)
  claim every index in 0..@tiling.cell_count() {
    shuffle.place(result.0, result.1, result.2, index) == @tiling.position(index)
  }

  if @takes_turns {
    proof @shuffles_as_one_row()
    (@cell_count(), @coloring.period_x, @plane_starts[..@coloring.period_x])
  } else {
    proof @shuffles_by_rows()
    (@shape.width, @tiling.strips_in_row(), @strip_starts[..])
  }
}
