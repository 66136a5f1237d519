// The package's rules, stated in terms of the calls that a user makes.
import ./axis
import ./checkerboard { Batch, Cell, Layout, Neighbors, Offset, Planes, Run, Shape }
import ./mean
import ./plain_sweep

// A cell is stored in the plane of its own color.
pub proof fn cell_is_in_its_plane(plan: Layout, cell: Cell) {
  require plan.shape.has(cell)
  claim 0 <= plan.coloring.color_of(cell) < plan.color_count()
  claim plan.plane_bounds(plan.coloring.color_of(cell)).0 <= plan.position_of(cell)
  claim plan.position_of(cell) < plan.plane_bounds(plan.coloring.color_of(cell)).1

  plan.indexes(cell)
  plan.tiling.is_in_own_plane(plan.shape.index_of(cell))
}

// Any cell has a color, however far outside the grid it is.
pub fn color_anywhere(plan: Layout, cell: Cell) -> Int {
  claim never panics

  plan.coloring.color_of(cell)
}

// No two cells share a position.
pub proof fn cells_are_apart(plan: Layout, a: Cell, b: Cell) {
  require plan.shape.has(a), plan.shape.has(b), a != b
  claim plan.position_of(a) != plan.position_of(b)

  plan.shape.has_index(a)
  plan.shape.has_index(b)
  plan.tiling.has_own_position(plan.shape.index_of(a))
}

// A plane has its cells in the grid's order.
pub proof fn plane_is_in_order(plan: Layout, a: Cell, b: Cell) {
  require plan.shape.has(a), plan.shape.has(b), plan.shape.index_of(a) < plan.shape.index_of(b)
  require plan.coloring.color_of(a) == plan.coloring.color_of(b)
  claim plan.position_of(a) < plan.position_of(b)

  plan.indexes(a)
  plan.indexes(b)
  plan.tiling.keeps_order(plan.shape.index_of(a), plan.shape.index_of(b))
}

// A plane has no padding, and no cell of another color.
pub proof fn plane_has_only_its_cells(plan: Layout, color: Int, position: Int) {
  require 0 <= color < plan.color_count()
  require plan.plane_bounds(color).0 <= position < plan.plane_bounds(color).1

  spec cell = plan.shape.cell_at(plan.tiling.index_at(position))
  claim plan.position_of(cell) == position and plan.coloring.color_of(cell) == color

  plan.tiling.in_plane(color, position)
}

// What a cell reads is stored outside its plane, unless that's the cell itself.
pub proof fn neighbor_is_in_another_plane(plan: Layout, cell: Cell, k: Int, other: Cell) {
  require 0 <= k < plan.offsets.size, plan.shape.reads(cell, plan.offsets[k], other), other != cell

  spec bounds = plan.plane_bounds(plan.coloring.color_of(cell))
  claim not (bounds.0 <= plan.position_of(other) < bounds.1)

  plan.indexes(other)
  plan.tiling.has_own_position(plan.shape.index_of(other))
  color = plan.coloring.color_at(cell.x, cell.y, cell.z)
  prove color != plan.coloring.color_at(other.x, other.y, other.z)
  position = plan.tiling.position(plan.shape.index_of(other))
  if plan.tiling.plane_start(color) <= position < plan.tiling.plane_start(color + 1) {
    plan.tiling.in_plane(color, position)
  }
}

// Splitting a grid and joining it again gives back every value.
pub proof fn joining_undoes_splitting<T: Plain>(plan: Layout, values: [T]) {
  require values.size == plan.cell_count()
  claim identical(checkerboard.split(plan, values).join(), values)
}

// The same goes for any mix of `split`, `load`, `join` and `join_into`.
pub proof fn planes_hold_one_grid<T: Plain>(planes: Planes<T>, a: [T], b: [T]) {
  require planes.holds(a), planes.holds(b)
  claim identical(a, b)
}

// `at` and `plane` have each cell's own value.
pub proof fn planes_have_each_value<T: Plain>(planes: Planes<T>, values: [T], cell: Cell) {
  spec (plan, color) = (planes.layout, planes.layout.coloring.color_of(cell))

  require planes.holds(values), plan.shape.has(cell)

  spec value = values[plan.shape.index_of(cell)]
  claim identical(planes.at(cell), value)
  claim identical(planes.plane(color)[plan.position_of(cell) - plan.plane_bounds(color).0], value)

  cell_is_in_its_plane(plan, cell)
}

// `each_run` and `update` are proved to give true runs, which cover just the cells that the stencil
// updates. This says which cells those are,
pub proof fn inner_cells_are_updated(plan: Layout, cell: Cell) {
  require plan.shape.has(cell)
  claim plan.stencil.updates(plan.position_of(cell))
    == every offset in plan.offsets { plan.shape.can_read(cell, offset) }

  plan.updates_cell(cell)
}

// and this says that a true run's offsets lead to the very cells that they name in the grid.
pub proof fn runs_lead_to_neighbors(
  plan: Layout,
  run: Run,
  i: Int,
  cell: Cell,
  k: Int,
  other: Cell,
) {
  require plan.is_true_run(run), 0 <= i < run.size, 0 <= k < plan.offsets.size
  require cell.x == run.first.x + i * run.spacing, cell.y == run.first.y, cell.z == run.first.z
  claim plan.shape.has(cell) and plan.position_of(cell) == run.start + i
  claim if plan.shape.reads(cell, plan.offsets[k], other) {
    plan.position_of(other) == run.sources[k] + i
  }

  prove plan.is_in_run(run, run.start + i)
  prove cell == plan.cell_of(run.start + i)

  plan.updates_cell(cell)
}

// A box that has no fixed end has no boundary values, so no cell is stuck, whatever the offsets
// are.
pub proof fn insulated_cells_are_updated(plan: Layout, cell: Cell) {
  spec shape = plan.shape

  require shape.has(cell)
  require shape.wraps_x or (shape.low_x != :fixed and shape.high_x != :fixed)
  require shape.wraps_y or (shape.low_y != :fixed and shape.high_y != :fixed)
  require shape.wraps_z or (shape.low_z != :fixed and shape.high_z != :fixed)

  claim plan.stencil.updates(plan.position_of(cell))

  plan.updates_cell(cell)
}

// Nothing flows through a wall: the positions that are equally far from it on each side are the
// same cell. The other two axes are followed by the same function.
pub proof fn walls_have_equal_sides(shape: Shape, x: Int, other: Int) {
  require shape.width >= 2, not shape.wraps_x, 0 <= x < shape.width
  require (shape.low_x == :face and x + other == -1)
    or (shape.low_x == :cell and x + other == 0)
    or (shape.high_x == :face and x + other == 2 * shape.width - 1)
    or (shape.high_x == :cell and x + other == 2 * shape.width - 2)
  claim shape.follow_x(other) == x
}

// An axis that has no mirror just wraps, or stops at its ends.
pub proof fn fixed_ends_stop_reads(position: Int, size: Int, wraps: Bool) {
  require size >= 1
  claim axis.follow(position, size, wraps, :fixed, :fixed)
    == if wraps or 0 <= position < size { position.floor_mod(size) } else { none }
}

// An integer sweep's mean is the nearest integer to the true one, and the greater if there's a tie.
pub proof fn mean_is_nearest(weights: [u32], values: [i32]) {
  spec (total, sum) = (weights.sum(), plain_sweep.weighted_sum(weights, values, weights.size))

  require values.size == weights.size, total >= 1

  claim -total < 2 * (plain_sweep.rounded_mean(weights, values) * total - sum) <= total

  plain_sweep.mean_is_between(weights, values, i32.min_value(), i32.max_value())
}

// So it never makes a cell hotter or colder than all of its neighbors, as an overflow would.
pub proof fn mean_is_between(weights: [u32], values: [i32], low: i32, high: i32) {
  require values.size == weights.size,
    weights.sum() >= 1,
    every value in values { low <= value <= high }
  claim low <= plain_sweep.rounded_mean(weights, values) <= high

  plain_sweep.mean_is_between(weights, values, low, high)
}

// Generic code is only proved for the types and closures that something gives it. These see to it
// that the proofs don't rest on what the benchmarks happen to call.
pub fn count_inner_cells(plan: Layout, color: Int) -> Int {
  require 0 <= color < plan.color_count()
  claim terminates

  var count = 0
  plan.each_run(color, run => count += run.size)
  count
}

pub fn update_by(edit planes: Planes<F32>, color: Int, kernel: fn(edit [F32], Neighbors<F32>)) {
  require 0 <= color < planes.layout.color_count()

  planes.update(color, kernel)
}

pub fn sweep_by(edit planes: Planes<F32>, kernel: pure fn(edit [F32], Batch<F32>)) {
  planes.sweep(kernel)
}

pub fn read_in_run(neighbors: Neighbors<F32>, k: Int, other: Planes<F32>) -> F32 {
  neighbors.at(k)[0] + other.along(neighbors.run)[0]
}

pub fn read_in_batch(batch: Batch<F32>, k: Int, other: Planes<F32>) -> F32 {
  batch.at(k)[0] + batch.along(other)[0]
}

// The other grid's type has nothing to do with the batch's.
fn first_along<T: Plain, U: Plain>(batch: Batch<T>, other: Planes<U>) -> U { batch.along(other)[0] }

pub fn read_other_types(
  batch: Batch<F64>,
  bytes: Planes<u8>,
  mask: Planes<Bool>,
  factors: Planes<F32>,
  records: Planes<Cell>,
) -> (u8, Bool, F32, Cell) {
  (
    first_along(batch, bytes),
    first_along(batch, mask),
    first_along(batch, factors),
    first_along(batch, records),
  )
}

pub fn solve_f32(plan: Layout, edit values: [F32], weights: [F32]) {
  solve(plan, edit values, weights)
}

pub fn solve_f64(plan: Layout, edit values: [F64], weights: [F64]) {
  solve(plan, edit values, weights)
}

fn solve<F: Float>(plan: Layout, edit values: [F], weights: [F]) {
  source = checkerboard.split(plan, values)
  var planes = checkerboard.split(plan, source.join())
  planes.load(values)
  checkerboard.relax(edit planes, weights)
  checkerboard.relax_with_source(edit planes, weights, source)
  planes.join_into(edit values)
}

// The whole of what a user does: splitting a grid, sweeping it and joining it gives what a plain
// sweep does.
pub fn averaged(plan: Layout, values: [i32], weights: [u32]) -> List<i32> {
  claim if succeeds and mean.products_are_exact() {
    values.size == plan.cell_count() and result == plain_sweep.average(plan, weights, values)
  }

  var planes = checkerboard.split(plan, values)
  prove planes.grid() == values
  checkerboard.average(edit planes, weights)
  planes.join()
}

// A change of offsets, even one that's refused, moves no cell and alters no value.
pub fn change_offsets(edit planes: Planes<F32>, offsets: [Offset]) {
  claim every cell: Cell {
    if (old planes).layout.shape.has(cell) {
      planes.layout.position_of(cell) == (old planes).layout.position_of(cell)
        and identical(planes.at(cell), (old planes).at(cell))
    }
  }

  planes.set_offsets(offsets)
}

// After a change, a sweep gives what a plain one does with the new offsets and the old colors.
pub fn average_by(edit planes: Planes<i32>, offsets: [Offset], weights: [u32]) {
  claim planes.layout.shape == old planes.layout.shape
  claim planes.layout.coloring == old planes.layout.coloring
  claim if succeeds and mean.products_are_exact() {
    planes.layout.offsets == offsets
      and planes.holds(plain_sweep.average(planes.layout, weights, (old planes).grid()))
  }

  planes.set_offsets(offsets)
  checkerboard.average(edit planes, weights)
}

// The same goes for floats, and a source that fitted before the change is never refused after it.
pub fn relax_by(edit planes: Planes<F64>, offsets: [Offset], weights: [F64], source: Planes<F64>) {
  require source.layout.shape == planes.layout.shape
  require source.layout.coloring == planes.layout.coloring

  spec plan = old planes.layout
  claim succeeds
    == (plan.coloring.is_independent(plan.shape, offsets) and weights.size == offsets.size)
  claim if succeeds {
    planes.layout.offsets == offsets
      and planes.holds(
        plain_sweep.relax(planes.layout, weights, source.grid(), (old planes).grid())
      )
  }

  planes.set_offsets(offsets)
  checkerboard.relax_with_source(edit planes, weights, source)
}
