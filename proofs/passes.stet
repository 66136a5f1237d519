// Why the passes give each cell of an area its sum, and leave all other cells alone.
//
// Here `i` counts from the start of an area, and `at` is a position.
part of passes

spec fn lets_change(is_inner: [Bool]?, i: Int) -> Bool {
  if is_inner is some(all) { all.get(i) == true } else { true }
}

spec fn Terms.sum<T: Plain, F: Float, R: Rule<T, F> + Plain, m>(
  self,
  i: Int,
  own: T,
  count: Int,
) -> F {
  opaque

  decreases max(count, 0)

  if count <= 0 or count > m { return first_sum<T, F, R>(@rule, @so_far, i) }
  k = count - 1
  value = if @is_own[k] { own } else { @neighbors[k].get(i) else own }
  added<T, F, R>(@rule, @sum(i, own, k), @weights[k], value)
}

spec fn Terms.total<T: Plain, F: Float, R: Rule<T, F> + Plain, m>(self, i: Int, own: T) -> F {
  @sum(i, own, m)
}

spec fn first_sum<T: Plain, F: Float, R: Rule<T, F> + Plain>(rule: R, so_far: [F]?, i: Int) -> F {
  if so_far is some(sums) and 0 <= i < sums.size { sums[i] } else { rule.start() }
}

// Whether the cells from `start` up to `end` have their new values if they may change, and no
// others do.
spec fn has_changed<T: Plain, F: Float, R: Rule<T, F> + Plain, m>(
  terms: Terms<T, F, R, m>,
  is_inner: [Bool]?,
  before: [T],
  after: [T],
  start: Int,
  end: Int,
) -> Bool {
  after.size == before.size and every i, value in after {
    identical(
      value,
      if start <= i < end and lets_change(is_inner, i) {
        finished<T, F, R>(terms.rule, terms.total(i, before[i]))
      } else {
        before[i]
      },
    )
  }
}

// Whether a cell is in one of the area's runs,
spec fn Area.covers(self, i: Int) -> Bool {
  opaque

  claim if result { 0 <= i < @extent }

  0 <= i < @extent and i % max(@stride, 1) < @size
}

// and isn't a boundary cell.
spec fn Area.changes(self, i: Int) -> Bool { @covers(i) and lets_change(@is_inner, i) }

spec fn Area.source(self, k: Int) -> Int {
  opaque

  (@stack.sources.get(k) else 0) + @first * (@stack.source_strides.get(k) else 0) + @at
}

spec fn Area.is_true<T: Plain, F: Float, R: Plain>(self, inputs: Inputs<T, F, R>) -> Bool {
  opaque

  claim if result { @size <= @stride }

  1 <= @size <= @stride
    and @size <= @extent
    and (@extent - @size) % @stride == 0
    and every i in 0..@extent {
      every k in 0..inputs.weights.size {
        not @changes(i) or inputs.reads_from(@start, @extent, @source(k), @start + i, k)
      }
    }
}

spec fn Area.is_swept<T: Plain, F: Float, R: Rule<T, F> + Plain>(
  self,
  inputs: Inputs<T, F, R>,
  before: [T],
  after: [T],
) -> Bool {
  opaque

  after.size == before.size and every j, value in after {
    at = inputs.own_start + j
    identical(value, if @changes(at - @start) { inputs.next(at, before[j]) } else { before[j] })
  }
}

// Whether so_far has each cell's sum over the first `done` offsets.
spec fn Area.has_sums<T: Plain, F: Float, R: Rule<T, F> + Plain>(
  self,
  inputs: Inputs<T, F, R>,
  own: [T],
  done: Int,
  so_far: [F]?,
) -> Bool {
  opaque

  every j, value in own {
    at = inputs.own_start + j
    not @changes(at - @start)
      or identical(
        first_sum<T, F, R>(inputs.rule, so_far, at - @start),
        inputs.sum(at, value, done),
      )
  }
}

spec fn Area.has_term<T: Plain, F: Float, R: Plain>(
  self,
  inputs: Inputs<T, F, R>,
  k: Int,
  weight: F,
  neighbors: [T],
  is_own: Bool,
) -> Bool {
  opaque

  (start, end) = (@source(k), @source(k) + @extent)
  identical(inputs.weights.get(k), weight)
    and is_own == (start == @start)
    and if end <= inputs.before.size {
      start >= 0 and identical(neighbors, inputs.before[start..end])
    } else if start >= inputs.after_start {
      end - inputs.after_start <= inputs.after.size
        and identical(neighbors, inputs.after[start - inputs.after_start..end - inputs.after_start])
    } else {
      true
    }
}

spec fn Area.has_terms<T: Plain, F: Float, R: Plain, m>(
  self,
  inputs: Inputs<T, F, R>,
  done: Int,
  so_far: [F]?,
  terms: Terms<T, F, R, m>,
) -> Bool {
  identical(terms.rule, inputs.rule)
    and done + m <= inputs.weights.size
    and (if so_far is some(sums) {
      @extent <= sums.size and terms.so_far is some(part) and identical(part, sums[..@extent])
    } else {
      terms.so_far is none
    })
    and every k in 0..m {
      @has_term(inputs, done + k, terms.weights[k], terms.neighbors[k], terms.is_own[k])
    }
}

// A pass's terms carry a cell's sum on.
proof fn Area.carries_on<T: Plain, F: Float, R: Rule<T, F> + Plain, m>(
  self,
  inputs: Inputs<T, F, R>,
  done: Int,
  so_far: [F]?,
  terms: Terms<T, F, R, m>,
  i: Int,
  own: T,
  count: Int,
) {
  require @is_true(inputs),
    @has_terms(inputs, done, so_far, terms),
    @changes(i),
    done >= 0,
    0 <= count <= m
  require inputs.before.size <= @start + i < inputs.after_start
  require identical(first_sum<T, F, R>(inputs.rule, so_far, i), inputs.sum(@start + i, own, done))
  decreases count
  claim identical(terms.sum(i, own, count), inputs.sum(@start + i, own, done + count))

  if count > 0 {
    k = count - 1
    @carries_on(inputs, done, so_far, terms, i, own, k)
  }
}

proof fn Area.has_run(self, run: Int) {
  spec start = run * @stride

  require run >= 0, @stride >= 1, start + @size <= @extent

  claim start >= 0 and every i in start..start + @stride { @covers(i) == (i < start + @size) }
}

proof fn Area.has_no_more_runs<T: Plain, F: Float, R: Plain>(
  self,
  inputs: Inputs<T, F, R>,
  run: Int,
) {
  require @is_true(inputs), run * @stride + @size > @extent
  claim run * @stride >= @extent
}

proof fn Area.adds_sums<T: Plain, F: Float, R: Rule<T, F> + Plain, m>(
  self,
  inputs: Inputs<T, F, R>,
  own: [T],
  done: Int,
  so_far: [F]?,
  terms: Terms<T, F, R, m>,
  out: [F],
) {
  spec first = @start - inputs.own_start

  require inputs.fits(own.size),
    @is_true(inputs),
    @has_terms(inputs, done, so_far, terms),
    done >= 0
  require @has_sums(inputs, own, done, so_far),
    0 <= first,
    first + @extent <= own.size,
    @extent <= out.size
  require every i in 0..@extent {
    not @covers(i) or identical(out[i], terms.total(i, own[first + i]))
  }

  claim @has_sums(inputs, own, done + m, out)

  prove every j, value in own {
    not @changes(j - first)
      or identical(out[j - first], inputs.sum(inputs.own_start + j, value, done + m))
  } by {
    @carries_on(inputs, done, so_far, terms, j - first, value, m)
  }
}

// Whether the last pass has changed the area's cells before `end`.
spec fn Area.has_passed<T: Plain, F: Float, R: Rule<T, F> + Plain, m>(
  self,
  terms: Terms<T, F, R, m>,
  before: [T],
  after: [T],
  end: Int,
) -> Bool {
  after.size == before.size and every i, value in after {
    identical(
      value,
      if i < end and @changes(i) {
        finished<T, F, R>(terms.rule, terms.total(i, before[i]))
      } else {
        before[i]
      },
    )
  }
}

proof fn Area.passes_run<T: Plain, F: Float, R: Rule<T, F> + Plain, m>(
  self,
  inputs: Inputs<T, F, R>,
  terms: Terms<T, F, R, m>,
  is_inner: [Bool]?,
  given: [T],
  before: [T],
  after: [T],
  run: Int,
) {
  spec start = run * @stride

  require @is_true(inputs), run >= 0, @stride >= 1, start + @size <= @extent, given.size == @extent
  require every i in 0..@extent { lets_change(is_inner, i) == lets_change(@is_inner, i) }
  require @has_passed(terms, given, before, start),
    has_changed(terms, is_inner, before, after, start, start + @size)

  claim @has_passed(terms, given, after, start + @stride)
}

proof fn Area.finishes_sums<T: Plain, F: Float, R: Rule<T, F> + Plain, m>(
  self,
  inputs: Inputs<T, F, R>,
  before: [T],
  after: [T],
  done: Int,
  so_far: [F]?,
  terms: Terms<T, F, R, m>,
  run: Int,
) {
  spec (first, end) = (@start - inputs.own_start, @start - inputs.own_start + @extent)

  require inputs.fits(before.size),
    @is_true(inputs),
    @has_terms(inputs, done, so_far, terms),
    done >= 0
  require @has_sums(inputs, before, done, so_far), done + m == inputs.weights.size
  require 0 <= first, end <= before.size, after.size == before.size, run * @stride + @size > @extent
  require every j, value in after { first <= j < end or identical(value, before[j]) }
  require @has_passed(terms, before[first..end], after[first..end], run * @stride)

  claim @is_swept(inputs, before, after)

  @has_no_more_runs(inputs, run)
  prove every j, value in after {
    at = inputs.own_start + j
    identical(value, if @changes(at - @start) { inputs.next(at, before[j]) } else { before[j] })
  } by {
    if @changes(j - first) {
      @carries_on(inputs, done, so_far, terms, j - first, before[j], m)
    }
  }
}

// An area is a stretch of one run of a stack, or else all of one that has one stride.
proof fn Area.is_in_stack<T: Plain, F: Float, R: Plain>(self, inputs: Inputs<T, F, R>, count: Int) {
  require inputs.has_stack(@stack), inputs.before.size <= inputs.after_start, @is_inner is none
  require @stride == @stack.stride,
    @start == @stack.end_of(@first) + @at,
    @extent == (count - 1) * @stride + @size
  require @size >= 1, @at + @size <= @stack.size, count >= 1, @first + count <= @stack.count
  require count == 1
    or (@first == 0 and @at == 0 and @size == @stack.size and @stack.has_one_stride())
  claim @is_true(inputs)
  claim every at in @start..@start + @extent { @stack.has(at) == @changes(at - @start) }

  prove every i in 0..@extent {
    every k in 0..inputs.weights.size {
      not @changes(i) or inputs.reads_from(@start, @extent, @source(k), @start + i, k)
    }
  } by {
    @stack_cell(inputs, count, i)
    @stack_cell(inputs, count, @extent - 1)
  }
}

proof fn Area.stack_cell<T: Plain, F: Float, R: Plain>(
  self,
  inputs: Inputs<T, F, R>,
  count: Int,
  i: Int,
) {
  require inputs.has_stack(@stack), 0 <= i < @extent
  require @stride == @stack.stride,
    @start == @stack.end_of(@first) + @at,
    @extent == (count - 1) * @stride + @size
  require @size >= 1, @at + @size <= @stack.size, count >= 1, @first + count <= @stack.count
  require count == 1
    or (@first == 0 and @at == 0 and @size == @stack.size and @stack.has_one_stride())
  claim @stack.has(@start + i) == @covers(i)
  claim every k in 0..inputs.weights.size { @stack.source(@start + i, k) == @source(k) + i }
}

proof fn Area.sweeps_stack<T: Plain, F: Float, R: Rule<T, F> + Plain>(
  self,
  inputs: Inputs<T, F, R>,
  given: [T],
  before: [T],
  after: [T],
) {
  require every at in @start..@start + @extent { @stack.has(at) == @changes(at - @start) }
  require inputs.has_swept(given, before, @stack, @start), @is_swept(inputs, before, after)
  claim inputs.has_swept(given, after, @stack, @start + @extent)
}

// Whether the line's inner cells have their neighbors where it says.
internal spec fn has_line<T: Plain, F: Float, R: Plain>(
  inputs: Inputs<T, F, R>,
  line: Line,
) -> Bool {
  opaque

  line.sources.size == inputs.weights.size and every at in line.start..line.start + line.size {
    every k, source in line.sources {
      not inputs.stencil.updates(at) or inputs.reads_from(line.start, line.size, source, at, k)
    }
  }
}

proof fn Area.is_in_line<T: Plain, F: Float, R: Plain>(self, inputs: Inputs<T, F, R>, line: Line) {
  require has_line(inputs, line),
    @stack.sources == line.sources,
    @first == 0,
    @start == line.start + @at
  require @size >= 1, @stride == @size, @extent == @size, @at + @size <= line.size
  require @is_inner is some(mask)
    and mask.size == @size
    and every at in @start..@start + @size { mask[at - @start] == inputs.stencil.updates(at) }
  claim @is_true(inputs)
  claim every at in @start..@start + @extent { inputs.stencil.updates(at) == @changes(at - @start) }
}
