// The sample sweeps: their arithmetic, and the order in which they go through a grid.
import ./bands { Bands }
import ./blocks
import ./passes { Scratch }
import ./rule { Inputs, Rule }
import ./layout { Layout }
import ./parts { Part }

// The most that an integer sweep's weights may add up to. `Mean` says why there's a limit.
pub const max_total_weight = 1 << 16

// Sets each cell to the weighted mean of its neighbors, to the nearest integer.
pub fn average(plan: Layout, edit values: [i32], weights: [F64], total: Int) {
  require weights.size == plan.offsets.size, 1 <= total <= max_total_weight

  rule = Mean { bias: F64(total / 2) + 0.5, reciprocal: 1.0 / F64(total) }
  sweep<i32, F64, Mean, 16>(plan, edit values, rule, weights, none)
}

// Vectors can't divide integers, so this uses F64s, and is still exact. A sum is a multiple of a
// half that's below 2^48, so nothing is rounded until the one product. That's then off by less than
// 2^-20, while the half in the bias keeps it at least 0.5 / total, or 2^-17, from any integer.
type Mean { bias: F64, reciprocal: F64 }

Mean is Rule<i32, F64> {
  inline fn start(self) -> F64 { @bias }
  inline fn add(self, sum: F64, weight: F64, value: i32) -> F64 { sum + weight * F64(value) }

  // A mean of i32s is an i32, so nothing is clamped. This is the conversion that vectors have.
  inline fn finish(self, sum: F64) -> i32 {
    i32((sum * @reciprocal).floor().to_int_clamped(Int(i32.min_value()), Int(i32.max_value())))
  }
}

// Sets each cell to the weighted sum of its neighbors, plus its source term if there are any.
pub fn relax<F: Float>(plan: Layout, edit values: [F], weights: [F], source_terms: [F]?) {
  require weights.size == plan.offsets.size

  rule = Sum<F> { zero: 0.0 }
  if F.float_bits() == 32 {
    sweep<F, F, Sum<F>, 16>(plan, edit values, rule, weights, source_terms)
  } else {
    sweep<F, F, Sum<F>, 8>(plan, edit values, rule, weights, source_terms)
  }
}

type Sum<F: Float> { zero: F }

Sum<F> is Rule<F, F> {
  inline fn start(self) -> F { @zero }
  inline fn add(self, sum: F, weight: F, value: F) -> F { sum + weight * value }
  inline fn finish(self, sum: F) -> F { sum }
}

// The loops work on n cells at a time, which fill one of the widest vectors.
fn sweep<T: Plain, F: Float, R: Rule<T, F> + Plain, n>(
  plan: Layout,
  edit values: [T],
  rule: R,
  weights: [F],
  source_terms: [F]?,
) {
  for color in 0..plan.color_count() {
    plan.edit_plane(color, edit values, (before, edit plane, after) => {
      after_start = before.size + plane.size
      plan.sample_parts.each(plan.whole_plane(color), edit plane, (part, edit own) => {
        inputs = Inputs {
          before,
          after,
          own_start: part.start,
          after_start,
          rule,
          weights,
          source_terms,
        }

        sweep_part<T, F, R, n>(plan, part, edit own, inputs)
      })
    })
  }
}

simd fn sweep_part<T: Plain, F: Float, R: Rule<T, F> + Plain, n>(
  plan: Layout,
  part: Part,
  edit own: [T],
  inputs: Inputs<T, F, R>,
) {
  if plan.lines.get(part.color) is some(line) {
    (start, end) = (max(line.start, part.start), min(line.end(), part.end))
    if end - start >= n {
      return passes.sweep_line<T, F, R, n>(edit own, inputs, line, start, end)
    }
  }

  var bands = Bands(plan, part), scratch = Scratch<T, F> {}
  loop {
    decreases bands.rows_left

    if not bands.advance(plan) { return }
    bands.each_stack(passes.reach, stack => {
      if stack.size <= 2 * n {
        blocks.sweep<T, F, R, n>(edit own, inputs, stack)
      } else {
        passes.sweep<T, F, R, n>(
          edit own,
          inputs,
          stack,
          plan.translation.has_one_stride,
          edit scratch,
        )
      }
    })
  }
}
