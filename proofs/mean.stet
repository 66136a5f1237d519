// Why the integer mean is exact.
part of mean

// Whether a weighting is the one for these weights.
internal spec fn is_weighting(weighting: Weighting<i32, F64, Mean>, weights: [u32]) -> Bool {
  1 <= weights.sum() <= max_total_weight
    and identical(weighting.rule, Mean(weights.sum()))
    and weighting.source_terms is none
    and weighting.weights.size == weights.size
    and every k, weight in weights { identical(weighting.weights[k], F64(2 * Int(weight))) }
}

internal proof fn is_exact(
  weighting: Weighting<i32, F64, Mean>,
  weights: [u32],
  at: Int,
  values: [i32],
) {
  require products_are_exact(), is_weighting(weighting, weights), values.size == weights.size
  claim weighting.apply(at, values) == rounded_mean(weights, values)

  (total, sum) = (weights.sum(), weighted_sum(weights, values, weights.size))
  sums_exactly(weighting, weights, at, values, weights.size)
  rounds_to_nearest(total, sum, weighting.sum(at, values, weights.size))
}

// Nothing is rounded as the neighbors are added.
proof fn sums_exactly(
  weighting: Weighting<i32, F64, Mean>,
  weights: [u32],
  at: Int,
  values: [i32],
  count: Int,
) {
  require products_are_exact(), is_weighting(weighting, weights), values.size == weights.size
  require 0 <= count <= weights.size

  spec (total, sum, part) =
    (weights.sum(), weighted_sum(weights, values, count), weights[..count].sum())

  decreases count

  claim part <= total and -(1 << 31) * part <= sum <= ((1 << 31) - 1) * part
  claim weighting.sum(at, values, count) == F64(total / 2 * 2 + 1 + 2 * sum)

  prove part <= total
  if count > 0 {
    (k, before) = (count - 1, weighted_sum(weights, values, count - 1))
    (weight, value) = (Int(weights[k]), values[k])
    sums_exactly(weighting, weights, at, values, k)
    prove part == weights[..k].sum() + weight and weights[..k].sum() >= 0
    adds_term(
      weighting.rule,
      weighting.sum(at, values, k),
      total / 2 * 2 + 1 + 2 * before,
      weight,
      value,
    )
  }
}

proof fn adds_term(mean: Mean, sum: F64, whole: Int, weight: Int, value: i32) {
  require products_are_exact(), -(1 << 50) <= whole <= 1 << 50, 0 <= weight <= max_total_weight
  require sum == F64(whole), -(1 << 47) <= weight * value <= 1 << 47
  claim rule.added<i32, F64, Mean>(mean, sum, F64(2 * weight), value)
    == F64(whole + 2 * (weight * value))

  adds_equals(sum, F64(whole), F64(2 * weight) * F64(value), F64(2 * (weight * value)))
}

// Equal floats may still be zeros of different signs.
proof fn adds_equals(a: F64, same_a: F64, b: F64, same_b: F64) {
  require a == same_a, b == same_b, a.abs() <= 1e16, b.abs() <= 1e16
  claim a + b == same_a + same_b
}

proof fn rounds_to_nearest(total: TotalWeight, sum: Int, biased: F64) {
  require -(1 << 31) * total <= sum <= ((1 << 31) - 1) * total
  require biased == F64(total / 2 * 2 + 1 + 2 * sum)
  claim rule.finished<i32, F64, Mean>(Mean(total), biased) == (2 * sum + total).floor_div(2 * total)

  whole = total / 2 * 2 + 1 + 2 * sum
  mean = (total / 2 + sum).floor_div(total)
  remainders.splits(mean, 2 * sum + total - mean * (2 * total), 2 * total)
  stays_between(whole, total, i32(mean))
  rounds_down(F64(whole) * (1.0 / F64(2 * total)), i32(mean))
}

// The exact quotient is at least 2^-17 from any integer, and rounding moves it by less than 2^-20.
proof fn stays_between(whole: Int, total: TotalWeight, mean: i32) {
  require -(1 << 50) <= whole <= 1 << 50
  require mean * (2 * total) < whole < mean * (2 * total) + 2 * total
  claim F64(mean) + 2e-6 < F64(whole) * (1.0 / F64(2 * total)) < F64(mean) + 0.999998
}

proof fn rounds_down(x: F64, mean: i32) {
  require F64(mean) + 2e-6 < x < F64(mean) + 0.999998
  claim x.floor().to_int_clamped(Int(i32.min_value()), Int(i32.max_value())) == mean
}
