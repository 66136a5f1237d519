// The integer sweep's arithmetic. Vectors can't divide integers, so it uses F64s, and is still
// exact.
part proofs/mean

import ./rule { Rule }

// The most that the weights may add up to. With much more, the product in `finish` could be rounded
// past an integer.
pub const max_total_weight = 1 << 16

pub type TotalWeight = Int where 1 <= it <= max_total_weight

// The weights are doubled and the bias is odd. So a sum is a whole number, and dividing it by twice
// the total never comes close to giving one.
pub type Mean { bias: F64, reciprocal: F64 }

pub fn Mean.new(total: TotalWeight) -> Mean {
  Mean { bias: F64(total / 2 * 2 + 1), reciprocal: 1.0 / F64(2 * total) }
}

// Returns a caller's weight as `add` takes it.
pub fn factor(weight: u32) -> F64 { F64(2 * Int(weight)) }

pub Mean is Rule<i32, F64> {
  inline fn start(self) -> F64 { @bias }
  inline fn add(self, sum: F64, weight: F64, value: i32) -> F64 { sum + weight * F64(value) }

  // A mean of i32s is an i32, so nothing is clamped. This is the conversion that vectors have.
  inline fn finish(self, sum: F64) -> i32 {
    i32((sum * @reciprocal).floor().to_int_clamped(Int(i32.min_value()), Int(i32.max_value())))
  }
}

// Works out one cell, by the same calls that each lane of the vector loops makes.
pub fn of(weights: [u32], values: [i32]) -> i32 {
  require values.size == weights.size, 1 <= weights.sum() <= max_total_weight

  // It's the nearest integer to the weighted mean, and the greater one if there's a tie.
  claim if has_exact_products(weights, values) {
    is_nearest(result, weighted_sum(weights, values, values.size), weights.sum())
  }

  total = weights.sum(weight => Int(weight))
  rule = Mean(total)
  var sum = rule.start()
  for k in 0..values.size {
    invariant -(1 << 31) * weights[..k].sum() <= weighted_sum(weights, values, k)
    invariant weighted_sum(weights, values, k) <= ((1 << 31) - 1) * weights[..k].sum()
    invariant weights[..k].sum() <= total
    invariant if has_exact_products(weights, values) {
      sum == F64(total / 2 * 2 + 1 + 2 * weighted_sum(weights, values, k))
    }

    prove weights[..k + 1].sum() <= total
    prove -(1 << 31) * weights[k] <= weights[k] * values[k] <= ((1 << 31) - 1) * weights[k]
    proof adds_exactly(
      total / 2 * 2 + 1 + 2 * weighted_sum(weights, values, k),
      2 * (Int(weights[k]) * values[k]),
    )
    prove if has_exact_products(weights, values) {
      factor(weights[k]) * F64(values[k]) == F64(2 * (Int(weights[k]) * values[k]))
    }

    sum = rule.add(sum, factor(weights[k]), values[k])
  }

  proof if has_exact_products(weights, values) {
    rounds_to_nearest(total, weighted_sum(weights, values, values.size), sum)
  }

  rule.finish(sum)
}

spec fn is_nearest(mean: Int, sum: Int, total: Int) -> Bool {
  -total < 2 * (mean * total - sum) <= total
}

spec fn weighted_sum(weights: [u32], values: [i32], count: Int) -> Int {
  require 0 <= count <= weights.size, count <= values.size

  if count == 0 { return 0 }
  weighted_sum(weights, values, count - 1) + Int(weights[count - 1]) * values[count - 1]
}

// IEEE 754 promises this of whole numbers whose product is below 2^53, but the prover doesn't know
// it.
spec fn has_exact_products(weights: [u32], values: [i32]) -> Bool {
  every k in 0..min(weights.size, values.size) {
    if weights[k] <= max_total_weight {
      F64(2 * Int(weights[k])) * F64(values[k]) == F64(2 * (Int(weights[k]) * values[k]))
    }
  }
}
