// The sample sweeps: their arithmetic, and the order in which they go through a grid.
part proofs/sweeps

import ./bands { Bands, wants }
import ./blocks
import ./cycle { Stack }
import ./line { Line }
import ./mean { Mean, TotalWeight }
import ./passes { Scratch }
import ./rule { Inputs, Rule }
import ./layout { Layout }
import ./parts { Part, Parts }

// Sets each cell to the weighted mean of its neighbors, to the nearest integer.
internal fn average(plan: Layout, edit values: [i32], weights: [u32], total: TotalWeight) {
  require weights.size == plan.offsets.size
  proved require total == weights.sum(), values.size == plan.tiling.cell_count()

  sweep<i32, F64, Mean, 16>(plan, edit values, Mean(total), weights.map(mean.factor), none)
}

// Sets each cell to the weighted sum of its neighbors, plus its source term if there are any.
internal fn relax<F: Float>(plan: Layout, edit values: [F], weights: [F], source_terms: [F]?) {
  require weights.size == plan.offsets.size
  proved require values.size == plan.tiling.cell_count()

  rule = Sum<F> { zero: 0.0 }
  if F.float_bits() == 32 {
    sweep<F, F, Sum<F>, 16>(plan, edit values, rule, weights, source_terms)
  } else {
    sweep<F, F, Sum<F>, 8>(plan, edit values, rule, weights, source_terms)
  }
}

type Sum<F: Float> { zero: F }

Sum<F> is Rule<F, F> {
  inline fn start(self) -> F { @zero }
  inline fn add(self, sum: F, weight: F, value: F) -> F { sum + weight * value }
  inline fn finish(self, sum: F) -> F { sum }
}

// The loops work on n cells at a time, which fill one of the widest vectors.
fn sweep<T: Plain, F: Float, R: Rule<T, F> + Plain, n>(
  plan: Layout,
  edit values: [T],
  rule: R,
  weights: [F],
  source_terms: [F]?,
) {
  proved require weights.size == plan.offsets.size, values.size == plan.tiling.cell_count()

  for color in 0..plan.color_count() {
    plan.edit_plane(color, edit values, (before, edit plane, after) => {
      (parts, whole) = (plan.sample_parts, plan.whole_plane(color))
      inputs = Inputs {
        before,
        after,
        own_start: whole.start,
        after_start: whole.end,
        rule,
        weights,
        source_terms,
        offsets: plan.stencil,
      }

      sweep_plane<T, F, R, n>(plan, parts, whole, edit plane, inputs)
    })
  }
}

inline fn sweep_plane<T: Plain, F: Float, R: Rule<T, F> + Plain, n>(
  plan: Layout,
  parts: Parts,
  whole: Part,
  edit plane: [T],
  inputs: Inputs<T, F, R>,
) {
  proved require parts.is_valid(plan.tiling),
    whole.is_whole(plan.tiling),
    whole.is_valid(plan.tiling)
  proved require plane.size == whole.end - whole.start
  proved require is_for(inputs, plan, whole.color), inputs.own_start == whole.start

  if not parts.shares(whole) {
    return sweep_part<T, F, R, n>(plan, whole, edit plane, inputs)
  }

  plane.parallel_chunks(parts.size, (at, edit own) => {
    part = parts.part_at(plan.tiling, whole, at, own.size)
    sweep_part<T, F, R, n>(plan, part, edit own, Inputs { ..inputs, own_start: part.start })
  })
}

simd fn sweep_part<T: Plain, F: Float, R: Rule<T, F> + Plain, n>(
  plan: Layout,
  part: Part,
  edit own: [T],
  inputs: Inputs<T, F, R>,
) {
  proved require part.is_valid(plan.tiling), own.size == part.end - part.start
  proved require is_for(inputs, plan, part.color), inputs.own_start == part.start

  if plan.lines.get(part.color) is some(line) {
    (start, end) = (max(line.start, part.start), min(line.end(), part.end))
    if end - start >= n {
      proof has_line(inputs, plan, part.color, line)
      return passes.sweep_line<T, F, R, n>(
        edit own,
        inputs,
        line,
        start,
        end,
        proof_only(part.color),
      )
    }
  }

  var bands = Bands(plan, part, passes.reach), scratch = Scratch<T, F> {}
  while bands.next(plan) {
    invariant bands.is_valid(plan) and bands.part == part
    invariant every at: Int {
      not bands.is_pending(plan, at) or wants(plan.stencil, part, at)
    }

    decreases (bands.rows_left, bands.rounds_left(), bands.runs_left())

    stack = bands.stack(plan)
    proof has_stack(inputs, plan, part, stack)
    if stack.size <= 2 * n {
      blocks.sweep<T, F, R, n>(edit own, inputs, stack)
    } else {
      passes.sweep<T, F, R, n>(
        edit own,
        inputs,
        stack,
        plan.translation.has_one_stride,
        edit scratch,
      )
    }
  }
}
