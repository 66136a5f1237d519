// The vector loops for short runs, which take one vector or two.
//
// They work on a *block* of a few runs of a stack at a time, whose sums stay in registers while
// each offset's neighbors are added. A run's second vector may overlap its first. That's harmless
// even if cells read themselves, since all of a block is summed before any of it is stored.
part proofs/blocks

import ./cycle { Repeat, Stack }
import ./rule { Inputs, Rule, add_each, added, finished }

// Updates runs of at most 2 * n cells, with the vectors that suit their size.
internal inline fn sweep<T: Plain, F: Float, R: Rule<T, F> + Plain, n>(
  edit own: [T],
  inputs: Inputs<T, F, R>,
  stack: Stack,
) {
  proved require inputs.fits(own.size), inputs.has_stack(stack)
  claim inputs.has_swept(old own, own, stack, stack.end_of(stack.count))

  size = stack.size
  if n > 8 and size > 16 {
    sweep_by<T, F, R, n, 2>(edit own, inputs, stack)
  } else if size > 8 {
    sweep_by<T, F, R, 8, 2>(edit own, inputs, stack)
  } else if size == 8 {
    sweep_by<T, F, R, 8, 1>(edit own, inputs, stack)
  } else if size >= 4 {
    sweep_by<T, F, R, 4, 2>(edit own, inputs, stack)
  } else if size >= 2 {
    sweep_by<T, F, R, 2, 2>(edit own, inputs, stack)
  } else {
    sweep_by<T, F, R, 1, 1>(edit own, inputs, stack)
  }
}

// Each run takes this many vectors of n sums.
simd fn sweep_by<T: Plain, F: Float, R: Rule<T, F> + Plain, n, vectors>(
  edit own: [T],
  inputs: Inputs<T, F, R>,
  stack: Stack,
) {
  proved require inputs.fits(own.size), inputs.has_stack(stack)
  claim inputs.has_swept(old own, own, stack, stack.end_of(stack.count))

  var first: Repeat = 0
  while first < stack.count {
    // The runs before `first` are done, and no other cell has changed.
    invariant first <= stack.count and inputs.has_swept(old own, own, stack, stack.end_of(first))

    // A block of 3 comes first if that avoids a smaller one at the end.
    left = stack.count - first
    runs = if left <= 2 { left } else if left % 4 == 0 { 4 } else { 3 }
    match runs {
      1 => block<T, F, R, n, vectors, 1>(edit own, inputs, stack, first)
      2 => block<T, F, R, n, vectors, 2>(edit own, inputs, stack, first)
      3 => block<T, F, R, n, vectors, 3>(edit own, inputs, stack, first)
      else => block<T, F, R, n, vectors, 4>(edit own, inputs, stack, first)
    }

    first += runs
  }
}

simd fn block<T: Plain, F: Float, R: Rule<T, F> + Plain, n, vectors, runs>(
  edit own: [T],
  inputs: Inputs<T, F, R>,
  stack: Stack,
  first: Repeat,
) {
  require n <= stack.size <= vectors * n
  proved require inputs.fits(own.size), inputs.has_stack(stack), first + runs <= stack.count
  claim has_swept_runs(inputs, stack, first, runs, old own, own)

  (rule, count) = (inputs.rule, inputs.weights.size)
  second = if vectors == 1 { 0 } else { stack.size - n }
  start = stack.start + first * stack.stride
  extent = (runs - 1) * stack.stride + second + n
  spec shape = Block { first, vectors, second }
  var sums = [[rule.start(); n]; runs * vectors]
  if inputs.source_terms is some(all) {
    terms = all[start..start + extent]
    for v in 0..runs * vectors {
      invariant every u in 0..v { is_summed(inputs, own, shape.start_of(stack, u), sums[u], 0) }

      at = v / vectors * stack.stride + v % vectors * second
      part = terms[at..at + n]
      for i in 0..n { sums[v][i] = part[i] }
      proof starts_vector(inputs, own, start + at, sums[v])
      prove shape.start_of(stack, v) == start + at
    }
  }

  prove every v in 0..runs * vectors {
    is_summed(inputs, own, shape.start_of(stack, v), sums[v], 0)
  } by {
    if inputs.source_terms is none {
      starts_vector(inputs, own, shape.start_of(stack, v), sums[v])
    }
  }

  (sources, strides) = (stack.sources[..count], stack.source_strides[..count])
  for k, weight in inputs.weights {
    invariant every v in 0..runs * vectors {
      is_summed(inputs, own, shape.start_of(stack, v), sums[v], k)
    }

    stride = strides[k]
    size = (runs - 1) * stride + second + n
    source = sources[k] + first * stride
    neighbors = inputs.cells_at(source, size, from => own[from..from + size])
    for v in 0..runs * vectors {
      invariant every u in 0..runs * vectors {
        is_summed(inputs, own, shape.start_of(stack, u), sums[u], if u < v { k + 1 } else { k })
      }

      at = v / vectors * stride + v % vectors * second
      spec before = sums[v]
      add_each<T, F, R, n>(rule, edit sums[v], weight, neighbors[at..at + n])
      proof shape.adds_vector(inputs, own, stack, k, v, neighbors, before, sums[v])
    }
  }

  for v in 0..runs * vectors {
    invariant shape.has_stored(inputs, stack, n, v, old own, own)

    spec before = own
    at = start - inputs.own_start + v / vectors * stack.stride + v % vectors * second
    store<T, F, R, n>(edit own, at, sums[v], rule)
    proof shape.stores_vector(inputs, stack, v, sums[v], old own, before, own)
  }

  proof shape.stores_runs(inputs, stack, n, runs, old own, own)
}

inline fn store<T: Plain, F: Float, R: Rule<T, F> + Plain, n>(
  edit own: [T],
  at: Int,
  sums: [F; n],
  rule: R,
) {
  claim is_stored<T, F, R>(rule, at, sums, old own, own)

  edit part = own[at..at + n]
  for i in 0..n { part[i] = rule.finish(sums[i]) }
}
