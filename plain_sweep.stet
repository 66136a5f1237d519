// What the sample sweeps are proved to equal: a loop over the unsplit grid that changes one cell at
// a time, in place. None of this is built.
part proofs/plain_sweep

import ./grid { Cell, Offset }
import ./layout { Layout }
import ./rule { Rule }
import ./weighting { Weighting }

// Each cell becomes the weighted mean of its neighbors, to the nearest integer, with halves rounded
// up.
pub spec fn average(plan: Layout, weights: [u32], values: [i32]) -> [i32] {
  require values.size == plan.tiling.cell_count()

  sweep(plan, values, plan.tiling.color_count(), (_, neighbors) => rounded_mean(weights, neighbors))
}

pub spec fn rounded_mean(weights: [u32], values: [i32]) -> i32 {
  opaque

  total = max(weights.sum(), 1)
  i32.of((2 * weighted_sum(weights, values, weights.size) + total).floor_div(2 * total)) else 0
}

pub spec fn weighted_sum(weights: [u32], values: [i32], count: Int) -> Int {
  if not (0 < count <= min(weights.size, values.size)) { return 0 }
  weighted_sum(weights, values, count - 1) + Int(weights[count - 1]) * values[count - 1]
}

// Each cell becomes its source term, or 0 if there are none, plus its neighbors times their
// weights.
pub spec fn relax<F: Float>(plan: Layout, weights: [F], source: [F], values: [F]) -> [F] {
  require values.size == plan.tiling.cell_count()

  sweep(
    plan,
    values,
    plan.tiling.color_count(),
    (index, near) => relaxed(weights, source, index, near),
  )
}

pub spec fn relaxed<F: Float>(weights: [F], source: [F], index: Int, values: [F]) -> F {
  float_sum(source.get(index) else 0.0, weights, values, weights.size)
}

pub spec fn float_sum<F: Float>(first: F, weights: [F], values: [F], count: Int) -> F {
  if not (0 < count <= min(weights.size, values.size)) { return first }
  float_sum(first, weights, values, count - 1) + weights[count - 1] * values[count - 1]
}

// Sweeps the first few colors, in order. `formula` gets a cell's index and its neighbors' values.
pub spec fn sweep<T: Exact>(
  plan: Layout,
  values: [T],
  colors: Int,
  formula: fn(Int, [T]) -> T,
) -> [T] {
  opaque

  require values.size == plan.tiling.cell_count()
  decreases max(colors, 0)
  claim result.size == values.size

  if colors <= 0 { return values }
  sweep_color(plan, sweep(plan, values, colors - 1, formula), colors - 1, values.size, formula)
}

// Goes through the first few cells, and changes those that have this color and aren't a boundary.
pub spec fn sweep_color<T: Exact>(
  plan: Layout,
  values: [T],
  color: Int,
  count: Int,
  formula: fn(Int, [T]) -> T,
) -> [T] {
  opaque

  require values.size == plan.tiling.cell_count(), 0 <= count <= values.size
  decreases count
  claim result.size == values.size

  if count == 0 { return values }
  (so_far, index) = (sweep_color(plan, values, color, count - 1, formula), count - 1)
  if not is_updated(plan, color, index) { return so_far }
  so_far.with_item_at(index, formula(index, neighbors(plan, so_far, index)))
}

pub spec fn is_updated(plan: Layout, color: Int, index: Int) -> Bool {
  opaque

  require 0 <= index < plan.tiling.cell_count()

  cell = cell_at(plan, index)
  plan.coloring.color_at(cell.x, cell.y, cell.z) == color
    and every offset in plan.offsets { plan.shape.can_read(cell, offset) }
}

pub spec fn neighbors<T: Exact>(plan: Layout, values: [T], index: Int) -> [T] {
  opaque

  require 0 <= index < values.size, values.size == plan.tiling.cell_count()

  plan.offsets.map(
    offset => values.get(neighbor_index(plan, cell_at(plan, index), offset)) else values[index]
  )
}

// None of an inner cell's reads goes past a fixed end.
pub spec fn neighbor_index(plan: Layout, cell: Cell, offset: Offset) -> Int {
  shape = plan.shape
  x = shape.follow_x(cell.x + offset.x) else 0
  y = shape.follow_y(cell.y + offset.y) else 0
  z = shape.follow_z(cell.z + offset.z) else 0
  (z * shape.height + y) * shape.width + x
}

pub spec fn cell_at(plan: Layout, index: Int) -> Cell {
  require 0 <= index < plan.tiling.cell_count()

  row = index / plan.shape.width
  Cell { x: index % plan.shape.width, y: row % plan.shape.height, z: row / plan.shape.height }
}
