// What the vector loops of a sample sweep are given, and what they have to work out.

import ./cycle { Stack }
import ./stencil { Stencil }

// How a cell of type T is worked out, by way of a sum of type F. The neighbors are added in the
// order of the offsets.
pub trait Rule<T, F> {
  start(self) -> F uses nothing
  add(self, sum: F, weight: F, value: T) -> F uses nothing
  finish(self, sum: F) -> T uses nothing
}

// All that a sweep reads, apart from the cells that it changes, which begin at position own_start.
internal data Inputs<T: Plain, F: Float, R: Plain> {
  // The planes before and after theirs.
  before: [T],
  after: [T],
  own_start: Size,
  after_start: Size,
  rule: R,
  weights: [F],
  // If there are any, a sum starts from the cell's one, in place of the rule's start.
  source_terms: [F]?,
  // Only proofs look at this.
  stencil: read Stencil,
}

// Returns the cells from a position on. If it's in their own plane, `own` finds them.
internal inline fn Inputs.cells_at(self, start: Int, size: Int, own: fn(Int) -> [T]) -> [T] {
  end = start + size
  if end <= @before.size { return @before[start..end] }
  if start >= @after_start { return @after[start - @after_start..end - @after_start] }
  own(start - @own_start)
}

// Adds a vector of neighbors to a vector of sums.
internal inline fn add_each<T: Plain, F: Float, R: Rule<T, F> + Plain, n>(
  rule: R,
  edit sums: [F; n],
  weight: F,
  values: [T],
) {
  require values.size == n
  claim every i in 0..n {
    identical(sums[i], added<T, F, R>(rule, (old sums)[i], weight, values[i]))
  }

  for i in 0..n { sums[i] = rule.add(sums[i], weight, values[i]) }
}

// These two keep a rule's arithmetic out of the proofs about the loops.
internal spec fn added<T: Plain, F: Float, R: Rule<T, F> + Plain>(
  rule: R,
  sum: F,
  weight: F,
  value: T,
) -> F {
  opaque

  rule.add(sum, weight, value)
}

internal spec fn finished<T: Plain, F: Float, R: Rule<T, F> + Plain>(rule: R, sum: F) -> T {
  opaque

  rule.finish(sum)
}

// What a sweep makes of the cell at a position, if it holds `own` now.
internal spec fn Inputs.next<T: Plain, F: Float, R: Rule<T, F> + Plain>(
  self,
  at: Int,
  own: T,
) -> T {
  finished<T, F, R>(@rule, @sum(at, own, @weights.size))
}

// Its sum, once the neighbors at the first few offsets have been added.
internal spec fn Inputs.sum<T: Plain, F: Float, R: Rule<T, F> + Plain>(
  self,
  at: Int,
  own: T,
  count: Int,
) -> F {
  opaque

  decreases max(count, 0)

  if count <= 0 or count > @weights.size { return @first_term(at) }
  added<T, F, R>(
    @rule,
    @sum(at, own, count - 1),
    @weights[count - 1],
    @value_at(@stencil.source(at, count - 1), own),
  )
}

internal spec fn Inputs.first_term<T: Plain, F: Float, R: Rule<T, F> + Plain>(self, at: Int) -> F {
  if @source_terms is some(terms) and 0 <= at < terms.size { terms[at] } else { @rule.start() }
}

// The only cell of its own plane that a cell can read is itself.
internal spec fn Inputs.value_at(self, at: Int, own: T) -> T {
  if 0 <= at < @before.size { return @before[at] }
  if 0 <= at - @after_start < @after.size { @after[at - @after_start] } else { own }
}

// Take `size` positions from `start` on, and as many from `source` on. This says that the cell at
// one of the first has its neighbor at the same one of the second, and that those are either the
// very same positions or all in other planes.
internal spec fn Inputs.reads_from(
  self,
  start: Int,
  size: Int,
  source: Int,
  at: Int,
  k: Int,
) -> Bool {
  @stencil.source(at, k) == source + at - start
    and (source == start or source + size <= @before.size or source >= @after_start)
}

// Whether this many cells from own_start on lie between the planes before and after.
internal spec fn Inputs.fits(self, own_size: Int) -> Bool {
  @before.size <= @own_start and @own_start + own_size <= @after_start
}

// Whether the stack's cells have their neighbors where it says. At each offset, those are either
// the cells themselves, or all before their plane, or all after it.
internal spec fn Inputs.has_stack(self, stack: Stack) -> Bool {
  opaque

  claim if result {
    1 <= stack.size <= stack.stride and stack.count >= 1 and stack.sources.size == @weights.size
  }

  1 <= stack.size <= stack.stride
    and stack.count >= 1
    and stack.sources.size == @weights.size
    and stack.source_strides.size == @weights.size
    and every at: Int {
      every k in 0..@weights.size { not stack.has(at) or @has_source(stack, at, k) }
    }
}

internal spec fn Inputs.has_source(self, stack: Stack, at: Int, k: Int) -> Bool {
  (source, first) = (stack.source(at, k), stack.sources.get(k) else 0)
  @stencil.source(at, k) == source
    and if first < @before.size {
      source < @before.size
    } else if first >= @after_start {
      source >= @after_start
    } else {
      source == at
    }
}

// Whether the stack's cells before position `end` have been updated, and no others.
internal spec fn Inputs.has_swept<T: Plain, F: Float, R: Rule<T, F> + Plain>(
  self,
  before: [T],
  after: [T],
  stack: Stack,
  end: Int,
) -> Bool {
  after.size == before.size and every i, value in after {
    at = @own_start + i
    identical(value, if stack.has(at) and at < end { @next(at, before[i]) } else { before[i] })
  }
}

// Whether the inner cells between two positions have been updated, and no others.
internal spec fn Inputs.has_swept_between<T: Plain, F: Float, R: Rule<T, F> + Plain>(
  self,
  before: [T],
  after: [T],
  start: Int,
  end: Int,
) -> Bool {
  after.size == before.size and every i, value in after {
    at = @own_start + i
    identical(
      value,
      if start <= at < end and @stencil.updates(at) { @next(at, before[i]) } else { before[i] },
    )
  }
}

internal proof fn Inputs.skips_gap<T: Plain, F: Float, R: Rule<T, F> + Plain>(
  self,
  before: [T],
  after: [T],
  stack: Stack,
  run: Int,
) {
  require @has_stack(stack),
    run >= 0,
    @has_swept(before, after, stack, stack.end_of(run) + stack.size)
  claim @has_swept(before, after, stack, stack.end_of(run + 1))
}
