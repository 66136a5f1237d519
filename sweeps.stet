// The vector loops of the sample sweeps.
import ./layout { Layout, Run }

// The most that an integer sweep's weights may add up to. `average` says why there's a limit.
pub const max_total_weight = 1 << 16

// Sets each cell to the weighted mean of its neighbors, to the nearest integer.
//
// Vectors can't divide integers, so this uses F64s, and is still exact. A sum is a multiple of a
// half that's below 2^48, so nothing is rounded until the one product. That's then off by less than
// 2^-20, while the half in the bias keeps it at least 0.5 / total, or 2^-17, from any integer.
pub simd fn average(plan: Layout, edit values: [i32], weights: [F64], total: Int) {
  require weights.size == plan.offsets.size, 1 <= total <= max_total_weight

  bias = F64(total / 2) + 0.5
  reciprocal = 1.0 / F64(total)
  sweep(
    plan,
    edit values,
    Terms<i32, F64> { source_terms: none, bias, weights },
    value => F64(value),
    sum => {
      // A mean of i32s is an i32, so nothing is clamped. This is the conversion that vectors have.
      i32((sum * reciprocal).floor().to_int_clamped(Int(i32.min_value()), Int(i32.max_value())))
    },
  )
}

// Sets each cell to the weighted sum of its neighbors, plus its source term if there are any.
pub simd fn relax<F: Float>(plan: Layout, edit values: [F], weights: [F], source_terms: [F]?) {
  require weights.size == plan.offsets.size

  terms = Terms<F, F> { bias: 0.0, weights, source_terms }
  sweep(plan, edit values, terms, value => value, sum => sum)
}

// A cell's sum starts from its source term, or else from the bias. Then it adds each neighbor times
// its weight, in the order of the offsets.
type Terms<T: Plain, F: Float> { source_terms: [T]?, bias: F, weights: [F] }

// Sums are of type F. `widen` makes one from a value, and `finish` makes a value from one.
inline fn sweep<T: Plain, F: Float>(
  plan: Layout,
  edit values: [T],
  terms: Terms<T, F>,
  widen: fn(T) -> F,
  finish: fn(F) -> T,
) {
  for color in 0..plan.color_count() {
    plan.each_run(color, run => {
      if run.size >= 32 {
        sweep_run<T, F, 32>(edit values, run, terms, widen, finish)
      } else if run.size >= 16 {
        sweep_run<T, F, 16>(edit values, run, terms, widen, finish)
      } else if run.size >= 4 {
        sweep_run<T, F, 4>(edit values, run, terms, widen, finish)
      } else {
        sweep_run<T, F, 1>(edit values, run, terms, widen, finish)
      }
    })
  }
}

// Updates a run in blocks of n cells, whose sums stay in registers.
inline fn sweep_run<T: Plain, F: Float, n>(
  edit values: [T],
  run: Run,
  terms: Terms<T, F>,
  widen: fn(T) -> F,
  finish: fn(F) -> T,
) {
  require run.size >= n, terms.weights.size == run.sources.size

  last = run.size - n
  var at = 0
  while at + n <= last {
    sums = block_sums<T, F, n>(values, run, at, terms, widen)
    store(edit values[run.start + at..], sums, finish)
    at += n
  }

  // The last two blocks may overlap. Both are summed before either is stored, since cells may read
  // themselves.
  last_sums = block_sums<T, F, n>(values, run, last, terms, widen)
  if at < last {
    sums = block_sums<T, F, n>(values, run, at, terms, widen)
    store(edit values[run.start + at..], sums, finish)
  }

  store(edit values[run.start + last..], last_sums, finish)
}

inline fn block_sums<T: Plain, F: Float, n>(
  values: [T],
  run: Run,
  at: Size,
  terms: Terms<T, F>,
  widen: fn(T) -> F,
) -> [F; n] {
  var sums = [terms.bias; n]
  if terms.source_terms is some(all) {
    own = all[run.start + at..][..n]
    for i in 0..n { sums[i] = widen(own[i]) }
  }

  for k, source in run.sources {
    weight = terms.weights[k]
    neighbors = values[source + at..][..n]
    for i in 0..n { sums[i] += weight * widen(neighbors[i]) }
  }

  sums
}

inline fn store<T: Plain, F: Float, n>(edit values: [T], sums: [F; n], finish: fn(F) -> T) {
  edit cells = values[..n]
  for i in 0..n { cells[i] = finish(sums[i]) }
}
