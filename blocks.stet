// The vector loops for short runs, which take one vector or two.
//
// They work on a *block* of a few runs of a stack at a time, whose sums stay in registers while
// each offset's neighbors are added. A run's second vector may overlap its first. That's harmless
// even if cells read themselves, since all of a block is summed before any of it is stored.
import ./cycle { Repeat, Stack }
import ./rule { Inputs, Rule }

// Updates runs of at most 2 * n cells, with the vectors that suit their size.
internal inline fn sweep<T: Plain, F: Float, R: Rule<T, F> + Plain, n>(
  edit own: [T],
  inputs: Inputs<T, F, R>,
  stack: Stack,
) {
  size = stack.size
  if n > 8 and size > 16 {
    sweep_by<T, F, R, n, 2>(edit own, inputs, stack)
  } else if size > 8 {
    sweep_by<T, F, R, 8, 2>(edit own, inputs, stack)
  } else if size == 8 {
    sweep_by<T, F, R, 8, 1>(edit own, inputs, stack)
  } else if size >= 4 {
    sweep_by<T, F, R, 4, 2>(edit own, inputs, stack)
  } else if size >= 2 {
    sweep_by<T, F, R, 2, 2>(edit own, inputs, stack)
  } else {
    sweep_by<T, F, R, 1, 1>(edit own, inputs, stack)
  }
}

// Each run takes this many vectors of n sums.
simd fn sweep_by<T: Plain, F: Float, R: Rule<T, F> + Plain, n, vectors>(
  edit own: [T],
  inputs: Inputs<T, F, R>,
  stack: Stack,
) {
  var first: Repeat = 0
  while first < stack.count {
    // A block of 3 comes first if that avoids a smaller one at the end.
    left = stack.count - first
    runs = if left <= 2 { left } else if left % 4 == 0 { 4 } else { 3 }
    match runs {
      1 => block<T, F, R, n, vectors, 1>(edit own, inputs, stack, first)
      2 => block<T, F, R, n, vectors, 2>(edit own, inputs, stack, first)
      3 => block<T, F, R, n, vectors, 3>(edit own, inputs, stack, first)
      else => block<T, F, R, n, vectors, 4>(edit own, inputs, stack, first)
    }

    first += runs
  }
}

simd fn block<T: Plain, F: Float, R: Rule<T, F> + Plain, n, vectors, runs>(
  edit own: [T],
  inputs: Inputs<T, F, R>,
  stack: Stack,
  first: Repeat,
) {
  require n <= stack.size <= vectors * n

  (rule, count) = (inputs.rule, inputs.weights.size)
  second = if vectors == 1 { 0 } else { stack.size - n }
  start = stack.start + first * stack.stride
  extent = (runs - 1) * stack.stride + second + n
  var sums = [[rule.start(); n]; runs * vectors]
  if inputs.source_terms is some(all) {
    terms = all[start..start + extent]
    for v in 0..runs * vectors {
      at = v / vectors * stack.stride + v % vectors * second
      part = terms[at..at + n]
      for i in 0..n { sums[v][i] = part[i] }
    }
  }

  (sources, strides) = (stack.sources[..count], stack.source_strides[..count])
  for k, weight in inputs.weights {
    stride = strides[k]
    size = (runs - 1) * stride + second + n
    neighbors = inputs.cells_at(sources[k] + first * stride, size, from => own[from..from + size])
    for v in 0..runs * vectors {
      at = v / vectors * stride + v % vectors * second
      part = neighbors[at..at + n]
      for i in 0..n { sums[v][i] = rule.add(sums[v][i], weight, part[i]) }
    }
  }

  edit cells = own[start - inputs.own_start..][..extent]
  for v in 0..runs * vectors {
    at = v / vectors * stack.stride + v % vectors * second
    edit part = cells[at..at + n]
    for i in 0..n { part[i] = rule.finish(sums[v][i]) }
  }
}
