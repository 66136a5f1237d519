// The integer sweep's arithmetic. Vectors can't divide integers, so it uses F64s, and is still
// exact.
part proofs/mean

import ./plain_sweep { rounded_mean, weighted_sum }
import ./proofs/remainders
import ./rule { Rule }
import ./weighting { Weighting }

// The most that the weights may add up to. With much more, the product in `finish` could be rounded
// past an integer.
pub const max_total_weight = 1 << 16

pub type TotalWeight = Int where 1 <= it <= max_total_weight

// The weights are doubled and the bias is odd. So a sum is a whole number, and dividing it by twice
// the total never comes close to giving one.
pub type Mean { bias: F64, reciprocal: F64 }

pub fn Mean.new(total: TotalWeight) -> Mean {
  Mean { bias: F64(total / 2 * 2 + 1), reciprocal: 1.0 / F64(2 * total) }
}

// Returns a caller's weight as `add` takes it.
pub fn factor(weight: u32) -> F64 { F64(2 * Int(weight)) }

pub Mean is Rule<i32, F64> {
  inline fn start(self) -> F64 { @bias }
  inline fn add(self, sum: F64, weight: F64, value: i32) -> F64 { sum + weight * F64(value) }

  // A mean of i32s is an i32, so nothing is clamped. This is the conversion that vectors have.
  inline fn finish(self, sum: F64) -> i32 {
    i32((sum * @reciprocal).floor().to_int_clamped(Int(i32.min_value()), Int(i32.max_value())))
  }
}

// IEEE 754 promises this of whole numbers whose product is below 2^53, but the prover doesn't know
// it.
pub spec fn products_are_exact() -> Bool {
  opaque

  every weight in 0..=max_total_weight {
    every value: i32 { F64(2 * weight) * F64(value) == F64(2 * (weight * value)) }
  }
}
