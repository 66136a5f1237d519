// Separates a grid into independent color classes that are stored contiguously, so that in-place
// neighbor updates can run as straight vector loops.

pub module

import ./coloring
import ./cycle { window }
import ./grid
import ./layout
import ./refusal
import ./sweeps

pub type Period = coloring.Period

pub type Shape = grid.Shape
pub type Cell = grid.Cell
pub type Offset = grid.Offset
pub type Coloring = coloring.Coloring
pub type Layout = layout.Layout
pub type Run = layout.Run
pub type Refusal = refusal.Refusal
pub type Mismatch = refusal.Mismatch

// A grid's values, stored as one plane for each color.
pub type Planes<T: Plain> { pub readonly layout: Layout, values: List<T> }

// Splits a grid, whose values are listed row by row.
pub fn split<T: Plain>(plan: Layout, values: [T]) -> Planes<T> fails Refusal {
  check_size(plan, values.size)
  var planes = List.filled(values.size, values[0])
  plan.deinterleave(values, edit planes)
  Planes { layout: plan, values: planes }
}

// Splits another grid of the same shape into these planes, without allocating.
pub fn Planes.load(edit self, values: [T]) fails Refusal {
  claim if fails { identical(self, old self) }

  check_size(@layout, values.size)
  @layout.deinterleave(values, edit @values)
}

// Weaves the planes back into a grid.
pub fn Planes.join(self) -> List<T> {
  var values = List.filled(@values.size, @values[0])
  @layout.interleave(@values, edit values)
  values
}

// Weaves the planes into a grid that you already have, without allocating.
pub fn Planes.join_into(self, edit values: [T]) fails Refusal {
  claim if fails { identical(values, old values) }

  check_size(@layout, values.size)
  @layout.interleave(@values, edit values)
}

// Returns the cells of one color in the grid's order, to read or to change in place.
pub fn Planes.plane(self, color: Int) -> edit [T] {
  require 0 <= color < @layout.color_count()

  (start, end) = @layout.plane_bounds(color)
  @values[start..end]
}

// Returns one cell's value, to read or to change in place.
pub fn Planes.at(self, cell: Cell) -> edit T {
  require @layout.shape.has(cell)

  @values[@layout.position_of(cell)]
}

// Calls the kernel on each run of a color, with the run's cells to change and their neighbors to
// read. The kernel's loop over those has no dependencies, so it can be a vector loop.
pub inline fn Planes.update(edit self, color: Int, kernel: fn(edit [T], Neighbors<T>)) {
  require 0 <= color < @layout.color_count()

  (start, end) = @layout.plane_bounds(color)
  @values.edit_split(start, (edit before, edit rest) => {
    rest.edit_split(end - start, (edit plane, edit after) => {
      update_plane(@layout, color, before, edit plane, after, kernel)
    })
  })
}

simd fn update_plane<T: Plain>(
  plan: Layout,
  color: Int,
  before: [T],
  edit plane: [T],
  after: [T],
  kernel: fn(edit [T], Neighbors<T>),
) {
  var own = List<T>()
  after_start = before.size + plane.size
  plan.each_run(color, run => {
    at = run.start - before.size
    edit cells = plane[at..at + run.size]
    if plan.reads_itself {
      own.clear()
      own.extend(cells)
    }

    kernel(edit cells, Neighbors { run, before, own, after, after_start })
  })
}

// What a run's cells read: the planes before and after theirs. A slice can't be read and edited at
// once, so if they read themselves, `own` has a copy of them.
pub type Neighbors<T: Plain> {
  pub readonly run: Run,
  before: [T],
  own: [T],
  after: [T],
  after_start: Size,
}

// Returns each cell's neighbor at the offset that has this index in the layout's list.
pub inline fn Neighbors.at(self, offset_index: Int) -> [T] {
  require 0 <= offset_index < @run.sources.size
  claim result.size == @run.size

  (source, size) = (@run.sources[offset_index], @run.size)
  if source + size <= @before.size { return @before[source..source + size] }
  if source >= @after_start { return window(@after, source - @after_start, size) }
  window(@own, 0, size)
}

// Returns the values that another grid has at a run's cells, such as their heat sources or their
// own coefficients. It has to have been split by the layout that the run came from.
pub inline fn Planes.along(self, run: Run) -> [T] {
  require @layout.shape.has(run.first) and @layout.locate(run.first) == run.start
  claim result.size == run.size

  window(@values, run.start, run.size)
}

// One sweep over integers, a color at a time from color 0. Each cell becomes the weighted mean of
// its neighbors, to the nearest integer, with halves rounded up. There's a weight for each offset,
// and they have to add up to between 1 and 65,536.
pub fn average(edit planes: Planes<i32>, weights: [u32]) fails Refusal {
  claim if fails { identical(planes, old planes) }

  check_weights(planes.layout, weights.size)
  total = weights.sum(weight => Int(weight))
  if not (1 <= total <= sweeps.max_total_weight) { fail :bad_total_weight(total) }
  sweeps.average(planes.layout, edit planes.values, weights.map(weight => F64(weight)), total)
}

// One Gauss-Seidel sweep over floats, a color at a time from color 0. Each cell becomes the sum of
// its neighbors times their weights. To over-relax, include a zero offset and give it a weight.
pub fn relax<F: Float>(edit planes: Planes<F>, weights: [F]) fails Refusal {
  claim if fails { identical(planes, old planes) }

  check_weights(planes.layout, weights.size)
  sweeps.relax(planes.layout, edit planes.values, weights, none)
}

// Like relax, but each sum starts from the cell's value in `source`, as Poisson's equation needs.
pub fn relax_with_source<F: Float>(edit planes: Planes<F>, weights: [F], source: Planes<F>)
    fails Refusal {
  claim if fails { identical(planes, old planes) }

  check_weights(planes.layout, weights.size)
  if source.layout.shape != planes.layout.shape
      or source.layout.coloring != planes.layout.coloring {
    fail :different_layouts
  }

  sweeps.relax(planes.layout, edit planes.values, weights, source.values[..])
}

fn check_weights(plan: Layout, given: Size) fails Refusal {
  expected = plan.offsets.size
  if given != expected { fail :wrong_weight_count(Mismatch { expected, given }) }
}

fn check_size(plan: Layout, given: Size) fails Refusal {
  expected = plan.cell_count()
  if given != expected { fail :wrong_grid_size(Mismatch { expected, given }) }
}
