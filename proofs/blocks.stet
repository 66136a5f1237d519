// Why a block gives each cell of its runs its sum, and leaves all other cells alone.
part of blocks

// A block's first run, how many vectors each run takes, and how far into a run the second begins.
spec data Block { first: Int, vectors: Int, second: Int }

spec fn Block.run_of(self, v: Int) -> Int {
  @first + if @vectors == 1 { v } else { v / 2 }
}

spec fn Block.column_of(self, v: Int) -> Int {
  if @vectors == 1 or v % 2 == 0 { 0 } else { @second }
}

// The position of vector number v.
spec fn Block.start_of(self, stack: Stack, v: Int) -> Int {
  opaque

  stack.end_of(@run_of(v)) + @column_of(v)
}

// Whether a vector has the sums of the cells from `start` on, over the first few offsets.
spec fn is_summed<T: Plain, F: Float, R: Rule<T, F> + Plain>(
  inputs: Inputs<T, F, R>,
  own: [T],
  start: Int,
  sums: [F],
  count: Int,
) -> Bool {
  opaque

  every i, sum in sums {
    if own.get(start + i - inputs.own_start) is some(value) {
      identical(sum, inputs.sum(start + i, value, count))
    }
  }
}

// Whether these are the cells from `start` on, in whichever plane they are.
spec fn is_read<T: Plain, F: Float, R: Plain>(
  inputs: Inputs<T, F, R>,
  own: [T],
  start: Int,
  cells: [T],
) -> Bool {
  opaque

  has_slice(inputs.before, start, cells)
    or has_slice(inputs.after, start - inputs.after_start, cells)
    or has_slice(own, start - inputs.own_start, cells)
}

spec fn has_slice<T: Exact>(all: [T], start: Int, part: [T]) -> Bool {
  0 <= start and start + part.size <= all.size and identical(part, all[start..start + part.size])
}

spec fn is_stored<T: Plain, F: Float, R: Rule<T, F> + Plain>(
  rule: R,
  at: Int,
  sums: [F],
  before: [T],
  after: [T],
) -> Bool {
  after.size == before.size and every j, value in after {
    identical(
      value,
      if at <= j < at + sums.size { finished<T, F, R>(rule, sums[j - at]) } else { before[j] },
    )
  }
}

proof fn starts_vector<T: Plain, F: Float, R: Rule<T, F> + Plain>(
  inputs: Inputs<T, F, R>,
  own: [T],
  start: Int,
  sums: [F],
) {
  require if inputs.source_terms is some(all) {
    has_slice(all, start, sums)
  } else {
    every sum in sums { identical(sum, inputs.rule.start()) }
  }

  claim is_summed(inputs, own, start, sums, 0)
}

proof fn Block.adds_vector<T: Plain, F: Float, R: Rule<T, F> + Plain>(
  self,
  inputs: Inputs<T, F, R>,
  own: [T],
  stack: Stack,
  k: Int,
  v: Int,
  neighbors: [T],
  before: [F],
  after: [F],
) {
  require inputs.fits(own.size),
    inputs.has_stack(stack),
    0 <= k < inputs.weights.size,
    k < stack.source_strides.size

  spec (run, column, start) = (@run_of(v), @column_of(v), @start_of(stack, v))
  spec source = stack.sources[k] + @first * stack.source_strides[k]
  spec at = (run - @first) * stack.source_strides[k] + column

  require 0 <= run < stack.count,
    0 <= column,
    column + before.size <= stack.size,
    after.size == before.size
  require is_read(inputs, own, source, neighbors), 0 <= at, at + after.size <= neighbors.size
  require is_summed(inputs, own, start, before, k)
  require every i, sum in after {
    identical(sum, added<T, F, R>(inputs.rule, before[i], inputs.weights[k], neighbors[at + i]))
  }

  claim is_summed(inputs, own, start, after, k + 1)
}

// Whether one of the first few vectors of n cells has this position.
spec fn Block.covers(self, stack: Stack, n: Int, count: Int, at: Int) -> Bool {
  opaque

  any v in 0..count { @start_of(stack, v) <= at < @start_of(stack, v) + n }
}

spec fn Block.has_stored<T: Plain, F: Float, R: Rule<T, F> + Plain>(
  self,
  inputs: Inputs<T, F, R>,
  stack: Stack,
  n: Int,
  count: Int,
  before: [T],
  after: [T],
) -> Bool {
  opaque

  after.size == before.size and every j, value in after {
    at = inputs.own_start + j
    identical(
      value,
      if @covers(stack, n, count, at) { inputs.next(at, before[j]) } else { before[j] },
    )
  }
}

proof fn Block.stores_vector<T: Plain, F: Float, R: Rule<T, F> + Plain>(
  self,
  inputs: Inputs<T, F, R>,
  stack: Stack,
  v: Int,
  sums: [F],
  given: [T],
  before: [T],
  after: [T],
) {
  spec (start, n) = (@start_of(stack, v), sums.size)

  require v >= 0, @has_stored(inputs, stack, n, v, given, before)
  require is_summed(inputs, given, start, sums, inputs.weights.size)
  require is_stored<T, F, R>(inputs.rule, start - inputs.own_start, sums, before, after)

  claim @has_stored(inputs, stack, n, v + 1, given, after)
}

spec fn has_swept_runs<T: Plain, F: Float, R: Rule<T, F> + Plain>(
  inputs: Inputs<T, F, R>,
  stack: Stack,
  first: Int,
  runs: Int,
  before: [T],
  after: [T],
) -> Bool {
  opaque

  after.size == before.size and every j, value in after {
    at = inputs.own_start + j
    is_swept = stack.has(at) and stack.end_of(first) <= at < stack.end_of(first + runs)
    identical(value, if is_swept { inputs.next(at, before[j]) } else { before[j] })
  }
}

// A run's vectors have just its cells.
proof fn Block.covers_runs(self, stack: Stack, n: Int, runs: Int, at: Int) {
  require 1 <= n <= stack.size <= stack.stride, @first >= 0, runs >= 0, @first + runs <= stack.count
  require (@vectors == 1 and stack.size == n)
    or (@vectors == 2 and @second == stack.size - n and @second <= n)
  decreases runs
  claim @covers(stack, n, runs * @vectors, at)
    == (stack.has(at) and stack.end_of(@first) <= at < stack.end_of(@first + runs))

  if runs > 0 {
    (v, start) = ((runs - 1) * @vectors, stack.end_of(@first + runs - 1))
    @covers_runs(stack, n, runs - 1, at)
    prove @start_of(stack, v) == start
      and @start_of(stack, v + @vectors - 1) == start + stack.size - n
  }
}

proof fn Block.stores_runs<T: Plain, F: Float, R: Rule<T, F> + Plain>(
  self,
  inputs: Inputs<T, F, R>,
  stack: Stack,
  n: Int,
  runs: Int,
  before: [T],
  after: [T],
) {
  require 1 <= n <= stack.size <= stack.stride, @first >= 0, runs >= 0, @first + runs <= stack.count
  require (@vectors == 1 and stack.size == n)
    or (@vectors == 2 and @second == stack.size - n and @second <= n)
  require @has_stored(inputs, stack, n, runs * @vectors, before, after)
  claim has_swept_runs(inputs, stack, @first, runs, before, after)

  prove every j in 0..after.size {
    at = inputs.own_start + j
    @covers(stack, n, runs * @vectors, at)
      == (stack.has(at) and stack.end_of(@first) <= at < stack.end_of(@first + runs))
  } by {
    @covers_runs(stack, n, runs, inputs.own_start + j)
  }
}
