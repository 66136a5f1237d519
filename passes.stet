// The vector loops for long runs.
//
// A *pass* goes once over a stack of runs, and adds the neighbors at a few offsets. There's a copy
// of it for each number of those, so that their places and weights stay in registers. A stencil
// that has more takes several passes, and keeps its sums in a scratch list between them.
part proofs/passes

import ./cycle { Repeat, Stack }
import ./line { Line }
import ./rule { Inputs, Rule, add_each, added, finished }

// The most offsets in the last pass, and the number in each one before it.
const last_pass_limit = 10
const early_pass_size = 9

// Source terms are read once in a sweep, so in a large grid they come from memory. They're asked
// for this many cells ahead.
const lookahead = 256

// Room that's kept from one stack to the next.
pub data Scratch<T: Plain, F: Float> {
  sums: List<F> = [],
  next: List<F> = [],
  filler: List<T> = [],
}

// The most cells that a pass should cover, for its sums to stay in the nearest cache.
pub const max_extent = 2048

// The runs that a pass covers. Each has `size` cells and is `stride` after the last, as are their
// sources, and together they cover `extent` positions. They begin `at` cells into a stack's run
// number `first`.
type Area {
  stack: read Stack,
  first: Repeat,
  at: Size,
  start: Size,
  size: Size,
  stride: Size,
  extent: Size,
  // If it's given, only these cells are changed.
  is_inner: [Bool]? = none,
}

// Updates a stack whose runs have at least n cells, n at a time.
internal inline fn sweep<T: Plain, F: Float, R: Rule<T, F> + Plain, n>(
  edit own: [T],
  inputs: Inputs<T, F, R>,
  stack: Stack,
  has_one_stride: Bool,
  edit scratch: Scratch<T, F>,
) {
  proved require inputs.fits(own.size), inputs.has_stack(stack)
  proved require not has_one_stride or stack.has_one_stride()
  claim inputs.has_swept(old own, own, stack, stack.end_of(stack.count))

  (stride, count) = (stack.stride, if has_one_stride { stack.count } else { 1 })
  var first: Repeat = 0
  while first < stack.count {
    invariant first <= stack.count and (count == 1 or first == 0 or first == stack.count)
    invariant inputs.has_swept(old own, own, stack, stack.end_of(first))

    var at: Size = 0
    while at < stack.size {
      invariant at <= stack.size and (count == 1 or at == 0 or at == stack.size)
      invariant inputs.has_swept(
        old own,
        own,
        stack,
        stack.end_of(first + if at == 0 { 0 } else { count - 1 }) + at,
      )

      left = stack.size - at
      size = if count == 1 and left >= 2 * max_extent and inputs.weights.size > last_pass_limit {
        max_extent
      } else {
        left
      }

      start = stack.start + first * stride + at
      area = Area { stack, first, at, start, size, stride, extent: (count - 1) * stride + size }
      spec before = own
      proof area.is_in_stack(inputs, count)
      all_passes<T, F, R, n>(edit own, inputs, area, edit scratch)
      proof area.sweeps_stack(inputs, old own, before, own)
      at += size
    }

    proof inputs.skips_gap(old own, own, stack, first + count - 1)
    first += count
  }
}

// Updates the inner cells of a line from `start` up to `end`, of which there are at least n.
internal inline fn sweep_line<T: Plain, F: Float, R: Rule<T, F> + Plain, n>(
  edit own: [T],
  inputs: Inputs<T, F, R>,
  line: Line,
  start: Size,
  end: Size,
  color: ProofOnly<Size>,
) {
  proved require inputs.fits(own.size), line.is_true(inputs.stencil, color), has_line(inputs, line)
  proved require line.start <= start <= end <= line.start + line.size
  claim inputs.has_swept_between(old own, own, start, end)

  // There's only one run, so the strides aren't used.
  stack = Stack {
    start: line.start,
    size: line.size,
    stride: line.size,
    count: 1,
    sources: line.sources,
    source_strides: line.sources,
  }

  var scratch = Scratch<T, F> {}
  most = if inputs.weights.size > last_pass_limit { max_extent } else { max(line.size, max_extent) }
  var at = start
  while at < end {
    // The inner cells before `at` are done, and the boundary cells among them are as they were.
    invariant start <= at <= end and inputs.has_swept_between(old own, own, start, at)

    is_inner = line.next_mask(at, end, n, most)
    size = is_inner.size
    area = Area {
      stack,
      first: 0,
      at: at - line.start,
      start: at,
      size,
      stride: size,
      extent: size,
      is_inner,
    }

    proof line.marks_inner_cells(inputs.stencil, color, at, is_inner)
    proof area.is_in_line(inputs, line)
    all_passes<T, F, R, n>(edit own, inputs, area, edit scratch)
    at += size
  }
}

inline fn all_passes<T: Plain, F: Float, R: Rule<T, F> + Plain, n>(
  edit own: [T],
  inputs: Inputs<T, F, R>,
  area: Area,
  edit scratch: Scratch<T, F>,
) {
  proved require inputs.fits(own.size), area.is_true(inputs)
  claim area.is_swept(inputs, old own, own)

  extent = area.extent
  if max(inputs.before.size, inputs.after.size) < extent { scratch.filler.grow_to(extent, own[0]) }
  filler = if inputs.before.size >= extent {
    inputs.before
  } else if inputs.after.size >= extent {
    inputs.after
  } else {
    scratch.filler[..]
  }

  var so_far = inputs.source_terms.map(all => all[area.start..]), done: Size = 0
  if inputs.weights.size > last_pass_limit {
    scratch.sums.grow_to(extent, 0.0)
    scratch.next.grow_to(extent, 0.0)
    early_pass<T, F, R, n>(own, inputs, area, 0, so_far, filler, edit scratch.sums)
    done = early_pass_size
    while inputs.weights.size - done > last_pass_limit {
      invariant done <= inputs.weights.size and area.has_sums(inputs, own, done, scratch.sums[..])

      early_pass<T, F, R, n>(own, inputs, area, done, scratch.sums[..], filler, edit scratch.next)
      swap(edit scratch.sums, edit scratch.next)
      done += early_pass_size
    }

    so_far = scratch.sums[..]
  }

  match inputs.weights.size - done {
    0 => last_pass<T, F, R, n, 0>(edit own, inputs, area, done, so_far, filler)
    1 => last_pass<T, F, R, n, 1>(edit own, inputs, area, done, so_far, filler)
    2 => last_pass<T, F, R, n, 2>(edit own, inputs, area, done, so_far, filler)
    3 => last_pass<T, F, R, n, 3>(edit own, inputs, area, done, so_far, filler)
    4 => last_pass<T, F, R, n, 4>(edit own, inputs, area, done, so_far, filler)
    5 => last_pass<T, F, R, n, 5>(edit own, inputs, area, done, so_far, filler)
    6 => last_pass<T, F, R, n, 6>(edit own, inputs, area, done, so_far, filler)
    7 => last_pass<T, F, R, n, 7>(edit own, inputs, area, done, so_far, filler)
    8 => last_pass<T, F, R, n, 8>(edit own, inputs, area, done, so_far, filler)
    9 => last_pass<T, F, R, n, 9>(edit own, inputs, area, done, so_far, filler)
    else => last_pass<T, F, R, n, 10>(edit own, inputs, area, done, so_far, filler)
  }
}

// Adds the offsets after the first `done` to the sums so far.
simd fn early_pass<T: Plain, F: Float, R: Rule<T, F> + Plain, n>(
  own: [T],
  inputs: Inputs<T, F, R>,
  area: Area,
  done: Size,
  so_far: [F]?,
  filler: [T],
  edit out: [F],
) {
  require area.size >= n, area.stride >= 1
  proved require inputs.fits(own.size),
    area.is_true(inputs),
    area.has_sums(inputs, own, done, so_far)
  claim area.has_sums(inputs, own, done + early_pass_size, out[..])

  cells = own[area.start - inputs.own_start..][..area.extent]
  edit all_sums = out[..cells.size]
  terms = terms_of<T, F, R, early_pass_size>(inputs, area, done, so_far, filler[..cells.size])
  var start: Size = 0
  spec var run = 0
  while start + area.size <= cells.size {
    invariant run >= 0 and start == run * area.stride

    last = start + area.size - n
    proof area.has_run(run)
    var at: Size = start
    while at < last {
      invariant every i in 0..at {
        not area.covers(i) or identical(all_sums[i], terms.total(i, cells[i]))
      }

      store(edit all_sums, at, sums_at<T, F, R, early_pass_size, n>(terms, cells, at))
      at += n
    }

    store(edit all_sums, last, sums_at<T, F, R, early_pass_size, n>(terms, cells, last))
    start += area.stride
    spec run += 1
  }

  proof area.adds_sums(inputs, own, done, so_far, terms, out)
}

// Adds the last m offsets to the sums so far, and changes the cells.
simd fn last_pass<T: Plain, F: Float, R: Rule<T, F> + Plain, n, m>(
  edit own: [T],
  inputs: Inputs<T, F, R>,
  area: Area,
  done: Size,
  so_far: [F]?,
  filler: [T],
) {
  require area.size >= n, area.stride >= 1
  proved require inputs.fits(own.size),
    area.is_true(inputs),
    area.has_sums(inputs, own, done, so_far)
  proved require done + m == inputs.weights.size
  claim area.is_swept(inputs, old own, own)

  edit cells = own[area.start - inputs.own_start..][..area.extent]
  is_inner = area.is_inner.map(all => all[..cells.size])
  terms = terms_of<T, F, R, m>(inputs, area, done, so_far, filler[..cells.size])
  spec given = cells
  var start: Size = 0
  spec var run = 0
  while start + area.size <= cells.size {
    invariant run >= 0
      and start == run * area.stride
      and area.has_passed(terms, given, cells, start)

    spec before = cells
    update_run<T, F, R, n, m>(edit cells, terms, is_inner, start, area.size, area.start + start)
    proof area.passes_run(inputs, terms, is_inner, given, before, cells, run)
    start += area.stride
    spec run += 1
  }

  proof area.finishes_sums(inputs, old own, own, done, so_far, terms, run)
}

// Updates the run that begins `start` cells in, which is at this position in the planes.
inline fn update_run<T: Plain, F: Float, R: Rule<T, F> + Plain, n, m>(
  edit cells: [T],
  terms: Terms<T, F, R, m>,
  is_inner: [Bool]?,
  start: Size,
  size: Size,
  position: Int,
) {
  proved require size >= n, position >= 0
  claim has_changed(terms, is_inner, old cells, cells, start, start + size)

  // The vectors at the ends may overlap their neighbors. They're summed first, since cells may read
  // themselves.
  last = start + size - n
  last_sums = sums_at<T, F, R, m, n>(terms, cells, last)
  var first_sums = last_sums, at: Size = start

  // In a long run, it pays to keep each vector of cells within one cache line.
  aligns = size >= 12 * n
  if aligns {
    first_sums = sums_at<T, F, R, m, n>(terms, cells, start)
    at = start + n - position % n
  }

  spec middle = at
  while at < last {
    invariant middle <= at <= last + n
      and has_changed(terms, is_inner, old cells, cells, middle, at)

    sums = sums_at<T, F, R, m, n>(terms, cells, at)
    finish<T, F, R, n>(edit cells, at, sums, terms.rule, is_inner)
    at += n
  }

  if aligns {
    finish<T, F, R, n>(edit cells, start, first_sums, terms.rule, is_inner)
  }

  finish<T, F, R, n>(edit cells, last, last_sums, terms.rule, is_inner)
}

// What a pass reads. Each slice lines up with its cells. Those can't be borrowed here while they're
// edited, so an offset that `is_own` gets a filler that's never read. That has the same size as
// the rest, which keeps guards out of the loops.
type Terms<T: Plain, F: Float, R: Plain, m> {
  rule: R,
  so_far: [F]?,
  weights: [F; m],
  neighbors: [[T]; m],
  is_own: [Bool; m],
}

inline fn terms_of<T: Plain, F: Float, R: Plain, m>(
  inputs: Inputs<T, F, R>,
  area: Area,
  done: Size,
  so_far: [F]?,
  filler: [T],
) -> Terms<T, F, R, m> {
  proved require filler.size == area.extent
  claim area.has_terms(inputs, done, so_far, result)

  (sources, all_weights, extent) =
    (area.stack.sources[done..done + m], inputs.weights[done..done + m], filler.size)
  strides = area.stack.source_strides[done..done + m]
  var weights = [F(0); m], neighbors = [filler; m], is_own = [false; m]
  for k in 0..m {
    weights[k] = all_weights[k]
    source = sources[k] + area.first * strides[k] + area.at
    is_own[k] = source == area.start
    neighbors[k] = inputs.cells_at(source, extent, _ => filler)
  }

  Terms {
    rule: inputs.rule,
    so_far: so_far.map(sums => sums[..extent]),
    weights,
    neighbors,
    is_own,
  }
}

inline fn sums_at<T: Plain, F: Float, R: Rule<T, F> + Plain, m, n>(
  terms: Terms<T, F, R, m>,
  cells: [T],
  at: Int,
) -> [F; n] {
  proved require at >= 0
  claim every i in at..min(at + n, cells.size) {
    identical(result[i - at], terms.total(i, cells[i]))
  }

  var sums = [terms.rule.start(); n]
  if terms.so_far is some(so_far) {
    so_far.prefetch(at + lookahead)
    part = so_far[at..at + n]
    for i in 0..n { sums[i] = part[i] }
  }

  for k in 0..m {
    invariant every i in at..min(at + n, cells.size) {
      identical(sums[i - at], terms.sum(i, cells[i], k))
    }

    line = if terms.is_own[k] { cells } else { terms.neighbors[k] }
    add_each<T, F, R, n>(terms.rule, edit sums, terms.weights[k], line[at..at + n])
  }

  sums
}

inline fn store<F: Plain, n>(edit all_sums: [F], at: Int, sums: [F; n]) {
  claim every i, sum in all_sums {
    identical(sum, if at <= i < at + n { sums[i - at] } else { (old all_sums)[i] })
  }

  edit part = all_sums[at..at + n]
  for i in 0..n { part[i] = sums[i] }
}

inline fn finish<T: Plain, F: Float, R: Rule<T, F> + Plain, n>(
  edit cells: [T],
  at: Int,
  sums: [F; n],
  rule: R,
  is_inner: [Bool]?,
) {
  claim every i, cell in cells {
    identical(
      cell,
      if at <= i < at + n and lets_change(is_inner, i) {
        finished<T, F, R>(rule, sums[i - at])
      } else {
        (old cells)[i]
      },
    )
  }

  edit part = cells[at..at + n]
  if is_inner is some(all) {
    changes = all[at..at + n]
    for i in 0..n {
      value = rule.finish(sums[i])
      part[i] = if changes[i] { value } else { part[i] }
    }
  } else {
    for i in 0..n { part[i] = rule.finish(sums[i]) }
  }
}
