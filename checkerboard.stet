// Separates a grid into independent color classes that are stored contiguously, so that in-place
// neighbor updates can run as straight vector loops.

pub module

part kernels

import ./axis
import ./coloring
import ./cycle { window }
import ./grid
import ./layout
import ./mean
import ./parts { Part }
import ./pieces { Piece }
import ./plain_sweep
import ./refusal
import ./sweeps
import ./walk { Walk }

pub type Period = coloring.Period

pub type Shape = grid.Shape
pub type End = axis.End
pub type Cell = grid.Cell
pub type Offset = grid.Offset
pub type Coloring = coloring.Coloring
pub type Layout = layout.Layout
pub type Run = layout.Run
pub type Refusal = refusal.Refusal
pub type Mismatch = refusal.Mismatch
pub type Clash = refusal.Clash

// A grid's values, stored as one plane for each color.
pub type Planes<T: Plain> { pub readonly layout: Layout, values: List<T> }
  claim @values.size == @layout.tiling.cell_count()

// Splits a grid, whose values are listed row by row.
pub fn split<T: Plain>(plan: Layout, values: [T]) -> Planes<T> fails Refusal {
  claim succeeds == (values.size == plan.cell_count())
  claim if succeeds { identical(result.layout, plan) and result.holds(values) }
  claim never panics

  check_size(plan, values.size)
  var planes = List.filled(values.size, values[0])
  plan.deinterleave(values, edit planes)
  Planes { layout: plan, values: planes }
}

// Splits another grid of the same shape into these planes, without allocating.
pub fn Planes.load(edit self, values: [T]) fails Refusal {
  claim succeeds == (values.size == @layout.cell_count())
  claim if succeeds { identical(@layout, old @layout) and @holds(values) }
  claim if fails { identical(self, old self) }
  claim never allocates
  claim never panics

  check_size(@layout, values.size)
  @layout.deinterleave(values, edit @values)
}

// Weaves the planes back into a grid.
pub fn Planes.join(self) -> List<T> {
  claim @holds(result) and identical(result, @grid())
  claim never panics

  var values = List.filled(@values.size, @values[0])
  @layout.interleave(@values, edit values)
  values
}

// Weaves the planes into a grid that you already have, without allocating.
pub fn Planes.join_into(self, edit values: [T]) fails Refusal {
  claim succeeds == (values.size == @layout.cell_count())
  claim if succeeds { @holds(values) }
  claim if fails { identical(values, old values) }
  claim never allocates
  claim never panics

  check_size(@layout, values.size)
  @layout.interleave(@values, edit values)
}

// Gives this grid a new list of offsets, in place of its old one. Each cell keeps its color, its
// position and its value. So the list is refused if a cell would read another of its own color.
pub fn Planes.set_offsets(edit self, offsets: [Offset]) fails Clash {
  spec plan = old @layout
  claim succeeds == plan.coloring.is_independent(plan.shape, offsets)
  claim if succeeds { @layout.offsets == offsets } else { identical(self, old self) }
  claim @layout.shape == plan.shape and @layout.coloring == plan.coloring
  claim identical(@values, old @values) and identical(@grid(), (old self).grid())
  claim terminates

  @layout.set_offsets(offsets)
}

// Whether these are the planes of that grid.
pub spec fn Planes.holds(self, values: [T]) -> Bool { @layout.tiling.is_split(values, @values) }

// The grid that they have, which is what `join` returns.
pub spec fn Planes.grid(self) -> [T] { @layout.tiling.join(@values) }

spec fn Planes.value_of(self, x: Int, y: Int, z: Int) -> T? {
  if @layout.tiling.has_cell(x, y, z) { @values.get(@layout.tiling.locate(x, y, z)) } else { none }
}

// Returns the cells of one color in the grid's order, to read or to change in place.
pub fn Planes.plane(self, color: Int) -> edit [T] {
  require 0 <= color < @layout.color_count()

  (start, end) = @layout.plane_bounds(color)
  @values[start..end]
}

// Returns one cell's value, to read or to change in place.
pub fn Planes.at(self, cell: Cell) -> edit T {
  require @layout.shape.has(cell)

  @values[@layout.position_of(cell)]
}

// Calls the kernel on each run of a color, with the run's cells to change and their neighbors to
// read. The kernel's loop over those has no dependencies, so it can be a vector loop.
pub inline fn Planes.update(edit self, color: Int, kernel: fn(edit [T], Neighbors<T>)) {
  require 0 <= color < @layout.color_count()

  // Whatever the kernel does, only the inner cells of that color change.
  claim identical(@layout, old @layout) and keeps_boundary(@layout, 0, old @values, @values)
  claim every at, value in @values {
    @layout.tiling.plane_start(color) <= at < @layout.tiling.plane_start(color + 1)
      or identical(value, (old @values)[at])
  }

  (start, end) = @layout.plane_bounds(color)
  update_plane(@layout, color, @values[..start], edit @values[start..end], @values[end..], kernel)
}

// One sweep with your own kernel, a color at a time from color 0, on several cores if the grid is
// large. For that it cuts the cells into batches as it likes, so the kernel has to work each cell
// out from its own neighbors alone. It's never given a boundary cell.
pub inline fn Planes.sweep(edit self, kernel: pure fn(edit [T], Batch<T>)) {
  // Whatever the kernel does, the boundary cells stay as they were.
  claim identical(@layout, old @layout) and keeps_boundary(@layout, 0, old @values, @values)

  // Each color has one turn, in order.
  claim sweep_plane.calls.size == @layout.color_count()
  claim before sweep_plane(color: color) { color == sweep_plane.calls.size }

  for color in 0..@layout.color_count() {
    invariant identical(@layout, old @layout) and keeps_boundary(@layout, 0, old @values, @values)
    invariant sweep_plane.calls.size == color

    (start, end) = @layout.plane_bounds(color)
    sweep_plane(@layout, color, @values[..start], edit @values[start..end], @values[end..], kernel)
  }
}

// Whether the cells that no update changes are as they were. The values begin at position `start`.
spec fn keeps_boundary<T: Exact>(plan: Layout, start: Int, before: [T], after: [T]) -> Bool {
  after.size == before.size and every at, value in after {
    plan.stencil.updates(start + at) or identical(value, before[at])
  }
}

// What a batch's cells read, in `sweep`.
pub type Batch<T: Plain> { plan: read Layout, neighbors: Neighbors<T> }

pub inline fn Batch.offset_count(self) -> Size { @neighbors.run.sources.size }

// Returns each cell's neighbor at the offset that has this index in the layout's list.
pub inline fn Batch.at(self, offset_index: Int) -> [T] {
  require 0 <= offset_index < @offset_count()
  claim identical(result, @neighbors.at(offset_index))

  @neighbors.at(offset_index)
}

// Returns the values that another grid has at the batch's cells, in that grid's own type. `other`
// is any Planes that has the same sides and coloring.
pub inline fn Batch.along<T: Plain, G: AnyPlanes>(self, other: G) -> [G.Value] {
  require other.planes().layout.tiling == @plan.tiling
  claim result.size == @neighbors.run.size

  // They're the values of the cells that the batch's own layout stores there.
  claim every i, value in result {
    (own, at) = (@plan.tiling, @neighbors.run.start + i)
    identical(other.planes().value_of(own.x_of(at), own.y_of(at), own.z_of(at)), value)
  }

  prove every at in 0..other.planes().values.size {
    (x, y, z) = (@plan.tiling.x_of(at), @plan.tiling.y_of(at), @plan.tiling.z_of(at))
    @plan.tiling.has_cell(x, y, z) and @plan.tiling.locate(x, y, z) == at
  } by {
    @plan.tiling.has_coordinates(at)
  }

  window(other.planes().values, @neighbors.run.start, @neighbors.run.size)
}

// Planes of any type, which may be frozen or boxed. If `along` took a Planes<U> and returned a [U],
// U would be inferred from where the result goes. A grid whose values have a range would then be
// refused wherever they're passed on as plain numbers.
trait AnyPlanes {
  type Value: Plain
  planes(self) -> read Planes<Self.Value>
}

pub Planes<T: Plain> is AnyPlanes {
  inline fn planes(self) -> read Planes<T> { self }
}

pub Frozen<G: AnyPlanes + Owned> is AnyPlanes {
  inline fn planes(self) -> read Planes<G.Value> { @value.planes() }
}

pub Box<G: AnyPlanes> is AnyPlanes {
  inline fn planes(self) -> read Planes<G.Value> { @value.planes() }
}

// What a run's cells read: the planes before and after theirs. A slice can't be read and edited at
// once, so if they read themselves, `own` has a copy of them.
pub type Neighbors<T: Plain> {
  pub readonly run: Run,
  before: [T],
  own: [T],
  after: [T],
  after_start: Size,
}

// Returns each cell's neighbor at the offset that has this index in the layout's list.
pub inline fn Neighbors.at(self, offset_index: Int) -> [T] {
  require 0 <= offset_index < @run.sources.size
  claim result.size == @run.size
  claim if @is_apart(offset_index) {
    every i, value in result { identical(@value_at(@run.sources[offset_index] + i), value) }
  }

  (source, size) = (@run.sources[offset_index], @run.size)
  if source + size <= @before.size { return @before[source..source + size] }
  if source >= @after_start { return window(@after, source - @after_start, size) }
  window(@own, 0, size)
}

// Returns the values that another grid has at a run's cells, such as their heat sources or their
// own coefficients. It has to store them where the run's own grid does, as it will if it has the
// same sides and coloring.
pub inline fn Planes.along(self, run: Run) -> [T] {
  require @layout.stores(run)
  claim result.size == run.size

  // They're the values of the run's own cells, whichever layout it came from.
  claim every i, value in result {
    identical(@value_of(run.first.x + i * run.spacing, run.first.y, run.first.z), value)
  }

  proof @layout.stores_side_by_side(run)
  window(@values, run.start, run.size)
}

// One sweep over integers, a color at a time from color 0. Each cell becomes the weighted mean of
// its neighbors, to the nearest integer, with halves rounded up. There's a weight for each offset,
// and they have to add up to between 1 and 65,536.
pub fn average(edit planes: Planes<i32>, weights: [u32]) fails Refusal {
  claim succeeds == (weights.size == planes.layout.offsets.size and 1 <= weights.sum() <= 65_536)
  claim identical(planes.layout, old planes.layout)
  claim if succeeds and mean.products_are_exact() {
    planes.holds(plain_sweep.average(planes.layout, weights, (old planes).grid()))
  }

  claim if fails { identical(planes, old planes) }

  check_weights(planes.layout, weights.size)
  total = weights.sum(weight => Int(weight))
  if not (1 <= total <= mean.max_total_weight) { fail :bad_total_weight(total) }
  sweeps.average(planes.layout, edit planes.values, weights, total)
}

// One Gauss-Seidel sweep over floats, a color at a time from color 0. Each cell becomes the sum of
// its neighbors times their weights. To over-relax, include a zero offset and give it a weight.
pub fn relax<F: Float>(edit planes: Planes<F>, weights: [F]) fails Refusal {
  claim succeeds == (weights.size == planes.layout.offsets.size)
  claim identical(planes.layout, old planes.layout)
  claim if succeeds {
    planes.holds(plain_sweep.relax(planes.layout, weights, [], (old planes).grid()))
  }

  claim if fails { identical(planes, old planes) }

  check_weights(planes.layout, weights.size)
  sweeps.relax(planes.layout, edit planes.values, weights, none)
}

// Like relax, but each sum starts from the cell's value in `source`, as Poisson's equation needs.
pub fn relax_with_source<F: Float>(edit planes: Planes<F>, weights: [F], source: Planes<F>)
    fails Refusal {
  spec plan = old planes.layout
  claim succeeds
    == (weights.size == plan.offsets.size
      and source.layout.shape == plan.shape
      and source.layout.coloring == plan.coloring)
  claim identical(planes.layout, plan)
  claim if succeeds {
    planes.holds(plain_sweep.relax(plan, weights, source.grid(), (old planes).grid()))
  }

  claim if fails { identical(planes, old planes) }

  check_weights(planes.layout, weights.size)
  if source.layout.shape != planes.layout.shape
      or source.layout.coloring != planes.layout.coloring {
    fail :different_layouts
  }

  sweeps.relax(planes.layout, edit planes.values, weights, source.values[..])
}

fn check_weights(plan: Layout, given: Size) fails Refusal {
  expected = plan.offsets.size
  if given != expected { fail :wrong_weight_count(Mismatch { expected, given }) }
}

fn check_size(plan: Layout, given: Size) fails Refusal {
  expected = plan.cell_count()
  if given != expected { fail :wrong_grid_size(Mismatch { expected, given }) }
}
