// Why the integer mean is exact.
part of mean

proof fn adds_exactly(a: Int, b: Int) {
  require -(1 << 50) <= a <= 1 << 50, -(1 << 50) <= b <= 1 << 50
  claim identical(F64(a) + F64(b), F64(a + b))
}

proof fn rounds_to_nearest(total: TotalWeight, sum: Int, biased: F64) {
  require -(1 << 31) * total <= sum <= ((1 << 31) - 1) * total
  require biased == F64(total / 2 * 2 + 1 + 2 * sum)
  claim is_nearest(Mean(total).finish(biased), sum, total)

  whole = total / 2 * 2 + 1 + 2 * sum
  mean = (total / 2 + sum).floor_div(total)
  prove mean * (2 * total) < whole < mean * (2 * total) + 2 * total
  prove -(1 << 31) <= mean < 1 << 31
  stays_between(whole, total, i32(mean))
  rounds_down(F64(whole) * (1.0 / F64(2 * total)), i32(mean))
}

// The exact quotient is at least 2^-17 from any integer, and rounding moves it by less than 2^-20.
proof fn stays_between(whole: Int, total: TotalWeight, mean: i32) {
  require -(1 << 50) <= whole <= 1 << 50
  require mean * (2 * total) < whole < mean * (2 * total) + 2 * total
  claim F64(mean) + 2e-6 < F64(whole) * (1.0 / F64(2 * total)) < F64(mean) + 0.999998
}

proof fn rounds_down(x: F64, mean: i32) {
  require F64(mean) + 2e-6 < x < F64(mean) + 0.999998
  claim x.floor().to_int_clamped(Int(i32.min_value()), Int(i32.max_value())) == mean
}
