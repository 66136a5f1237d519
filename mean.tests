import ./plain

// Works out one cell, by the same calls that each lane of the vector loops makes.
fn of(weights: [u32], values: [i32]) -> i32 {
  mean = Mean(weights.sum(weight => Int(weight)))
  var sum = mean.start()
  for k, weight in weights { sum = mean.add(sum, factor(weight), values[k]) }
  mean.finish(sum)
}

type Weight = u32 where it <= 1 << 16

// The proof takes this from IEEE 754.
test "a weight times a value is exact" (weight: Weight, value: i32) {
  expect (factor(weight) * F64(value)).to_int() == 2 * Int(weight) * Int(value)
}

test "the mean equals a plain one" (first: (u8, i32), more: List<(u8, i32)>) {
  terms = [first] + more.first_items(200)
  weights = terms.map(((weight, _)) => u32(weight) + 1)
  values = terms.map(((_, value)) => value)
  expect of(weights, values) == plain.rounded_mean(values, weights)
}

// Rounding errors are largest at the ends of the range, and matter most beside a tie.
test "the mean is exact on each side of a tie, for every total weight" {
  for total in 1..=max_total_weight {
    for low in [i32.min_value(), -1, i32.max_value() - 1] {
      for share in [(total - 1) / 2, (total + 1) / 2] {
        expect of([u32(total - share), u32(share)], [low, low + 1])
          == low + i32(Int(2 * share >= total))
      }
    }
  }
}
