// The sample sweeps: their arithmetic, and the order in which they go through a grid.
part proofs/sweeps

import ./bands { Bands, wants }
import ./blocks
import ./cycle { Stack }
import ./line { Line }
import ./mean { Mean, TotalWeight }
import ./passes { Scratch }
import ./pieces
import ./plain_sweep
import ./rule { Inputs, Rule }
import ./layout { Layout }
import ./parts { Part }
import ./weighting { Weighting, is_for, is_next }

// Sets each cell to the weighted mean of its neighbors, to the nearest integer.
internal fn average(plan: Layout, edit values: [i32], weights: [u32], total: TotalWeight) {
  require weights.size == plan.offsets.size
  proved require total == weights.sum(), values.size == plan.tiling.cell_count()
  spec grid = plan.tiling.join(old values)
  claim if mean.products_are_exact() {
    plan.tiling.is_split(plain_sweep.average(plan, weights, grid), values)
  }

  factors = weights.map(mean.factor)
  weighting = Weighting<i32, F64, Mean> { rule: Mean(total), weights: factors, source_terms: none }
  sweep<i32, F64, Mean, 16>(plan, edit values, weighting)
  proof if mean.products_are_exact() { averages_alike(plan, weighting, weights, old values) }
}

// Sets each cell to the weighted sum of its neighbors, plus its source term if there are any.
internal fn relax<F: Float>(plan: Layout, edit values: [F], weights: [F], source_terms: [F]?) {
  require weights.size == plan.offsets.size
  proved require values.size == plan.tiling.cell_count()
  proved require if source_terms is some(terms) { terms.size == values.size }
  spec grid = plan.tiling.join(old values)
  claim plan.tiling.is_split(
    plain_sweep.relax(plan, weights, source_grid(plan, source_terms), grid),
    values,
  )

  weighting = Weighting<F, F, Sum<F>> { rule: Sum<F> { zero: 0.0 }, weights, source_terms }
  if F.float_bits() == 32 {
    sweep<F, F, Sum<F>, 16>(plan, edit values, weighting)
  } else {
    sweep<F, F, Sum<F>, 8>(plan, edit values, weighting)
  }

  proof relaxes_alike(plan, weighting, weights, source_grid(plan, source_terms), old values)
}

type Sum<F: Float> { zero: F }

Sum<F> is Rule<F, F> {
  inline fn start(self) -> F { @zero }
  inline fn add(self, sum: F, weight: F, value: F) -> F { sum + weight * value }
  inline fn finish(self, sum: F) -> F { sum }
}

// The loops work on n cells at a time, which fill one of the widest vectors.
fn sweep<T: Plain, F: Float, R: Rule<T, F> + Plain, n>(
  plan: Layout,
  edit values: [T],
  weighting: Weighting<T, F, R>,
) {
  proved require weighting.weights.size == plan.offsets.size,
    values.size == plan.tiling.cell_count()
  claim identical(values, weighting.swept(plan, old values, plan.tiling.color_count()))

  for color in 0..plan.color_count() {
    // The lower colors are done.
    invariant identical(values, weighting.swept(plan, old values, color))

    spec given = values
    (start, end) = plan.plane_bounds(color)
    apply_to_plane<T, F, R, n>(
      plan,
      color,
      values[..start],
      edit values[start..end],
      values[end..],
      weighting,
    )
    proof weighting.takes_step(
      weighting.inputs(plan, given[..start], given[end..], start, end),
      plan,
      color,
      given,
      values[start..end],
    )
    proof weighting.has_stepped(plan, color, given, values)
  }
}

// Applies the weighting to a whole plane, on several cores if it's large.
inline fn apply_to_plane<T: Plain, F: Float, R: Rule<T, F> + Plain, n>(
  plan: Layout,
  color: Size,
  before: [T],
  edit plane: [T],
  after: [T],
  weighting: Weighting<T, F, R>,
) {
  proved require plan.surrounds(color, before.size, plane.size, after.size)
  spec inputs = weighting.inputs(plan, before, after, before.size, before.size + (old plane).size)
  claim is_next(inputs, before.size, old plane, plane, plane.size)

  size = plan.sample_parts.size
  if not plan.sample_parts.shares(plane.size) {
    return apply_to_part<T, F, R, n>(
      plan,
      plan.whole_plane(color),
      before,
      edit plane,
      after,
      weighting,
    )
  }

  plane.parallel_chunks(size, (at, edit own) => {
    // The parts before this one are done, and no other cell has changed.
    invariant is_next(inputs, before.size, old plane, plane, at)

    part = plan.sample_parts.part_at(plan.tiling, plan.whole_plane(color), at, own.size)
    apply_to_part<T, F, R, n>(plan, part, before, edit own, after, weighting)
  })
}

simd fn apply_to_part<T: Plain, F: Float, R: Rule<T, F> + Plain, n>(
  plan: Layout,
  part: Part,
  before: [T],
  edit own: [T],
  after: [T],
  weighting: Weighting<T, F, R>,
) {
  require before.size == plan.plane_bounds(part.color).0,
    weighting.weights.size == plan.offsets.size
  proved require part.is_valid(plan.tiling), own.size == part.end - part.start
  spec plane_inputs =
    weighting.inputs(plan, before, after, before.size, plan.plane_bounds(part.color).1)
  claim is_next(plane_inputs, part.start, old own, own, own.size)
  claim terminates

  inputs = weighting.inputs(plan, before, after, part.start, plan.plane_bounds(part.color).1)
  if plan.lines.get(part.color) is some(line) {
    (start, end) = (max(line.start, part.start), min(line.end(), part.end))
    if end - start >= n {
      proof has_line(inputs, plan, part.color, line)
      passes.sweep_line<T, F, R, n>(edit own, inputs, line, start, end, proof_only(part.color))
      return
    }
  }

  var bands = Bands(plan, pieces.uncut(plan, part), passes.max_extent)
  var scratch = Scratch<T, F> {}
  spec var behind = bands
  while bands.next(plan) {
    invariant bands.is_valid(plan) and bands.part == part and identical(behind, bands)
    invariant has_swept_behind(inputs, plan, bands, old own, own)
    decreases (bands.rows_left, bands.rounds_left(), bands.runs_left())

    stack = bands.stack(plan)
    proof has_stack(inputs, plan, part, stack)
    spec unswept = own
    if stack.size <= 2 * n {
      blocks.sweep<T, F, R, n>(edit own, inputs, stack)
    } else {
      passes.sweep<T, F, R, n>(
        edit own,
        inputs,
        stack,
        plan.translation.has_one_stride,
        edit scratch,
      )
    }

    proof sweeps_stack(inputs, plan, behind, bands, stack, old own, unswept, own)
    spec behind = bands
  }

  proof sweeps_part(plane_inputs, inputs, old own, own, part.start, part.end)
}
