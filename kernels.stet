// Takes a caller's kernel through the cells of a plane.
part of checkerboard

// Calls the kernel on a color's runs, in the grid's order.
simd fn update_plane<T: Plain>(
  plan: Layout,
  color: Size,
  before: [T],
  edit plane: [T],
  after: [T],
  kernel: fn(edit [T], Neighbors<T>),
) {
  proved require plan.surrounds(color, before.size, plane.size, after.size)
  claim keeps_boundary(plan, before.size, old plane, plane)

  whole = plan.whole_plane(color)
  var bands = Bands(plan, whole, 0), own = List<T>()
  var done: ProofOnly<Size> = proof_only(whole.start)
  while bands.next(plan) {
    invariant bands.is_valid(plan) and bands.has_come_to(plan, whole, done)
    decreases (bands.rows_left, bands.rounds_left(), bands.runs_left())

    run = bands.run(plan)
    plan.check_true_run(run)
    plan.check_next_run(whole, run, edit done)
    at = run.start - whole.start
    edit cells = plane[at..at + run.size]
    if plan.reads_itself {
      own.clear()
      own.extend(cells)
    }

    neighbors = Neighbors { run, before, own, after, after_start: whole.end }
    proof plan.run_reads_truly(color, run)
    check_neighbors(plan, color, cells, neighbors)
    kernel(edit cells, neighbors)
  }

  plan.check_last_run(whole, done)
}

// Calls the kernel on a color's batches, on several cores if there are many.
inline fn sweep_plane<T: Plain>(
  plan: Layout,
  color: Size,
  before: [T],
  edit plane: [T],
  after: [T],
  kernel: pure fn(edit [T], Batch<T>),
) {
  proved require plan.surrounds(color, before.size, plane.size, after.size)
  claim keeps_boundary(plan, before.size, old plane, plane)

  if not plan.kernel_parts.shares(plane.size) {
    return sweep_part(plan, plan.whole_plane(color), before, edit plane, after, kernel)
  }

  plane.parallel_chunks(plan.kernel_parts.size, (at, edit cells) => {
    invariant keeps_boundary(plan, before.size, old plane, plane)

    part = plan.kernel_parts.part_at(plan.tiling, plan.whole_plane(color), at, cells.size)
    sweep_part(plan, part, before, edit cells, after, kernel)
  })
}

// A piece of a line and its copy should stay in the nearest cache.
const longest_piece = 1024

// Calls the kernel on a part's runs, or on pieces of its line if it has one. There's only one call
// here, so that the kernel is inlined.
simd fn sweep_part<T: Plain>(
  plan: Layout,
  part: Part,
  before: [T],
  edit part_cells: [T],
  after: [T],
  kernel: pure fn(edit [T], Batch<T>),
) {
  require before.size == plan.plane_bounds(part.color).0
  proved require part.is_valid(plan.tiling), part_cells.size == part.end - part.start
  claim keeps_boundary(plan, part.start, old part_cells, part_cells)

  line: read Line? = plan.lines.get(part.color)
  after_start = plan.plane_bounds(part.color).1
  needs_copy = plan.reads_itself or line is not none
  var bands = Bands(plan, part, 0), own = List<T>(), sources = List<Size>(), next = part.start
  var done: ProofOnly<Size> = proof_only(part.start)
  loop {
    invariant bands.is_valid(plan) and part.start <= next <= part.end
    invariant if line is none { bands.has_come_to(plan, part, done) } else { done == next }
    invariant keeps_boundary(plan, part.start, old part_cells, part_cells)
      and (needs_copy or own.size == 0)
    decreases (part.end - next, bands.rows_left, bands.rounds_left(), bands.runs_left())

    var is_inner: [Bool] = []
    run = if line is some(whole) {
      (start, end) = (max(next, whole.start), min(part.end, whole.end()))
      proof whole.has_every_inner_cell(plan.stencil, part.color)
      if start >= end { break }
      is_inner = whole.next_piece(start, end, 1, longest_piece)
      next = start + is_inner.size
      shift(edit sources, whole.sources, start - whole.start)

      // A batch doesn't show where its run is in the grid.
      piece = Run { first: Cell { x: 0 }, spacing: 0, start, size: is_inner.size, sources }
      proof whole.marks_inner_cells(plan.stencil, part.color, start, is_inner)
      proof plan.piece_reads_truly(part.color, whole, piece)
      piece
    } else {
      if not bands.next(plan) { break }
      found = bands.run(plan)
      proof plan.run_reads_truly(part.color, found)
      found
    }

    plan.check_next_run(part, run, edit done)
    at = run.start - part.start
    edit cells = part_cells[at..at + run.size]
    if needs_copy {
      own.clear()
      own.extend(cells)
    }

    neighbors = Neighbors { run, before, own, after, after_start }
    check_neighbors(plan, part.color, cells, neighbors)
    spec given = cells
    kernel(edit cells, Batch { plan, neighbors })
    if not is_inner.is_empty() { restore(edit cells, own, is_inner) }
    prove keeps_boundary(plan, run.start, given, cells)
  }

  plan.check_last_run(part, done)
}

inline fn shift(edit shifted: List<Size>, positions: [Size], distance: Size) {
  claim shifted.size == positions.size and every k, at in positions { shifted[k] == at + distance }

  shifted.clear()
  for at in positions { shifted.push(at + distance) }
}

// Puts the boundary cells back.
simd fn restore<T: Plain>(edit cells: [T], old_values: [T], is_inner: [Bool]) {
  require old_values.size == cells.size, is_inner.size == cells.size
  claim every i, value in cells {
    identical(value, if is_inner[i] { (old cells)[i] } else { old_values[i] })
  }

  for i in 0..cells.size {
    (value, old_value) = (cells[i], old_values[i])
    cells[i] = if is_inner[i] { value } else { old_value }
  }
}

// This does nothing as the program runs. Its callers have to prove that the kernel is only given
// inner cells, and that they find their true neighbors, which are either in other planes or are the
// cells themselves.
inline fn check_neighbors<T: Plain>(
  _plan: Layout,
  _color: Size,
  _cells: [T],
  _neighbors: Neighbors<T>,
) {
  proved require every i in 0.._cells.size { _plan.stencil.updates(_neighbors.run.start + i) }
  proved require _plan.reads_truly(_color, _neighbors.run)
  proved require _neighbors.before.size == _plan.tiling.plane_start(_color)
  proved require _neighbors.after_start == _plan.tiling.plane_start(_color + 1)
  proved require _neighbors.own.size == 0 or identical(_neighbors.own, _cells)
}

spec fn Neighbors.value_at(self, at: Int) -> T? {
  if at < @before.size { return @before.get(at) }
  if at >= @after_start { @after.get(at - @after_start) } else { @own.get(at - @run.start) }
}

spec fn Neighbors.is_apart(self, k: Int) -> Bool {
  source = @run.sources.get(k) else return false
  @before.size <= @run.start
    and @run.start + @run.size <= @after_start
    and (source == @run.start or source + @run.size <= @before.size or source >= @after_start)
}
