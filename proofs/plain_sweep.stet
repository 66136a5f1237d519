// Why changing a color's cells one at a time is the same as changing its whole plane at once.
part of plain_sweep

proof fn has_position(plan: Layout, color: Int, index: Int) {
  require 0 <= index < plan.tiling.cell_count()

  spec (grid, at, cell) = (plan.tiling, plan.tiling.position(index), cell_at(plan, index))
  claim 0 <= at < grid.cell_count() and plan.shape.has(cell) and plan.shape.index_of(cell) == index
  claim is_updated(plan, color, index)
    == (plan.stencil.updates(at) and grid.plane_start(color) <= at < grid.plane_start(color + 1))

  grid.has_own_position(index)
  grid.compares_planes(color, at)
  plan.updates_cell(cell)
}

// A cell reads itself, or one that isn't changed along with it.
proof fn has_neighbor(plan: Layout, color: Int, index: Int, k: Int) {
  require 0 <= index < plan.tiling.cell_count(),
    is_updated(plan, color, index),
    0 <= k < plan.offsets.size

  spec other = neighbor_index(plan, cell_at(plan, index), plan.offsets[k])
  claim 0 <= other < plan.tiling.cell_count()
    and (other == index or not is_updated(plan, color, other))
  claim plan.tiling.position(other) == plan.stencil.source(plan.tiling.position(index), k)

  (cell, at) = (cell_at(plan, index), plan.tiling.position(index))
  has_position(plan, color, index)
  plan.updates_cell(cell)
  near = plan.neighbor(cell, k)
  prove other == plan.shape.index_of(near)
  plan.indexes(near)
  has_position(plan, color, other)
  plan.reads_apart(color, at, k)
  plan.tiling.has_own_position(index)
}

// So each cell finds its neighbors as they were when its color began.
proof fn sweeps_at_once<T: Exact>(
  plan: Layout,
  values: [T],
  color: Int,
  count: Int,
  formula: fn(Int, [T]) -> T,
) {
  require values.size == plan.tiling.cell_count(), 0 <= count <= values.size
  decreases count
  claim every index, value in sweep_color(plan, values, color, count, formula) {
    identical(
      value,
      if index < count and is_updated(plan, color, index) {
        formula(index, neighbors(plan, values, index))
      } else {
        values[index]
      },
    )
  }

  if count > 0 {
    (so_far, last) = (sweep_color(plan, values, color, count - 1, formula), count - 1)
    sweeps_at_once(plan, values, color, last, formula)
    if is_updated(plan, color, last) {
      prove every k in 0..plan.offsets.size {
        identical(neighbors(plan, so_far, last).get(k), neighbors(plan, values, last).get(k))
      } by {
        has_neighbor(plan, color, last, k)
      }
    }
  }
}

proof fn has_same_neighbors<T: Exact>(
  plan: Layout,
  color: Int,
  values: [T],
  planes: [T],
  index: Int,
) {
  require plan.tiling.is_split(values, planes),
    0 <= index < values.size,
    is_updated(plan, color, index)
  claim 0 <= plan.tiling.position(index) < planes.size
    and identical(
      neighbors(plan, values, index),
      weighting.neighbors_of(plan, planes, plan.tiling.position(index)),
    )

  prove every k, value in weighting.neighbors_of(plan, planes, plan.tiling.position(index)) {
    identical(neighbors(plan, values, index).get(k), value)
  } by {
    has_neighbor(plan, color, index, k)
  }
}

// Whether a weighting of the planes works each cell out as a formula for the grid does.
internal spec fn agrees<T: Plain, F: Float, R: Rule<T, F> + Plain>(
  plan: Layout,
  split: Weighting<T, F, R>,
  formula: fn(Int, [T]) -> T,
) -> Bool {
  every index in 0..plan.tiling.cell_count() {
    every near: List<T> {
      near.size != plan.offsets.size
        or identical(split.apply(plan.tiling.position(index), near), formula(index, near))
    }
  }
}

internal proof fn sweeps_alike<T: Plain, F: Float, R: Rule<T, F> + Plain>(
  plan: Layout,
  split: Weighting<T, F, R>,
  formula: fn(Int, [T]) -> T,
  values: [T],
  planes: [T],
  colors: Int,
) {
  require plan.tiling.is_split(values, planes), agrees(plan, split, formula)
  decreases max(colors, 0)
  claim plan.tiling.is_split(
    sweep(plan, values, colors, formula),
    split.swept(plan, planes, colors),
  )

  if colors > 0 {
    sweeps_alike(plan, split, formula, values, planes, colors - 1)
    steps_alike(
      plan,
      split,
      formula,
      sweep(plan, values, colors - 1, formula),
      split.swept(plan, planes, colors - 1),
      colors - 1,
    )
  }
}

proof fn steps_alike<T: Plain, F: Float, R: Rule<T, F> + Plain>(
  plan: Layout,
  split: Weighting<T, F, R>,
  formula: fn(Int, [T]) -> T,
  values: [T],
  planes: [T],
  color: Int,
) {
  require plan.tiling.is_split(values, planes), agrees(plan, split, formula)
  claim plan.tiling.is_split(
    sweep_color(plan, values, color, values.size, formula),
    split.step(plan, planes, color),
  )

  sweeps_at_once(plan, values, color, values.size, formula)
  prove every index, value in sweep_color(plan, values, color, values.size, formula) {
    identical(split.step(plan, planes, color).get(plan.tiling.position(index)), value)
  } by {
    has_position(plan, color, index)
    if is_updated(plan, color, index) { has_same_neighbors(plan, color, values, planes, index) }
  }
}

internal proof fn mean_is_between(weights: [u32], values: [i32], low: i32, high: i32) {
  spec (total, sum) = (weights.sum(), weighted_sum(weights, values, weights.size))

  require values.size == weights.size, total >= 1, every value in values { low <= value <= high }

  claim low <= rounded_mean(weights, values) <= high
  claim rounded_mean(weights, values) == (2 * sum + total).floor_div(2 * total)

  sum_is_between(weights, values, low, high, weights.size)
}

proof fn sum_is_between(weights: [u32], values: [i32], low: Int, high: Int, count: Int) {
  require 0 <= count <= weights.size,
    values.size == weights.size,
    every value in values { low <= value <= high }
  decreases count
  claim low * weights[..count].sum()
    <= weighted_sum(weights, values, count)
    <= high * weights[..count].sum()

  if count > 0 { sum_is_between(weights, values, low, high, count - 1) }
}
