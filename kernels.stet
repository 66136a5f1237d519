// Takes a caller's kernel through the cells of a plane, for `Planes.update` and `Planes.sweep`. The
// sample sweeps have their own loops, in sweeps.stet.
part of checkerboard

// Calls the kernel on a color's runs, in the grid's order.
inline fn update_plane<T: Plain>(
  plan: Layout,
  color: Size,
  before: [T],
  edit plane: [T],
  after: [T],
  kernel: fn(edit [T], Neighbors<T>),
) {
  proved require plan.surrounds(color, before.size, plane.size, after.size)
  claim keeps_boundary(plan, before.size, old plane, plane)

  whole = plan.whole_plane(color)
  call_kernel(plan, whole, pieces.of(plan, whole), before, edit plane, after, kernel)
}

// Calls the kernel on a color's batches, on several cores if there are many.
inline fn sweep_plane<T: Plain>(
  plan: Layout,
  color: Size,
  before: [T],
  edit plane: [T],
  after: [T],
  kernel: pure fn(edit [T], Batch<T>),
) {
  proved require plan.surrounds(color, before.size, plane.size, after.size)
  claim keeps_boundary(plan, before.size, old plane, plane)

  if not plan.kernel_parts.shares(plane.size) {
    return sweep_part(plan, plan.whole_plane(color), before, edit plane, after, kernel)
  }

  plane.parallel_chunks(plan.kernel_parts.size, (at, edit cells) => {
    invariant keeps_boundary(plan, before.size, old plane, plane)

    part = plan.kernel_parts.part_at(plan.tiling, plan.whole_plane(color), at, cells.size)
    sweep_part(plan, part, before, edit cells, after, kernel)
  })
}

inline fn sweep_part<T: Plain>(
  plan: Layout,
  part: Part,
  before: [T],
  edit part_cells: [T],
  after: [T],
  kernel: pure fn(edit [T], Batch<T>),
) {
  proved require part.is_valid(plan.tiling), part_cells.size == part.end - part.start
  claim keeps_boundary(plan, part.start, old part_cells, part_cells)

  all = [pieces.uncut(plan, part)]
  call_kernel(plan, part, all, before, edit part_cells, after, (edit cells, neighbors) => {
    kernel(edit cells, Batch { plan, neighbors })
  })
}

// Calls the kernel on a part's runs, in the grid's order. `all` is the part's pieces.
simd fn call_kernel<T: Plain>(
  plan: Layout,
  part: Part,
  all: [Piece],
  before: [T],
  edit part_cells: [T],
  after: [T],
  kernel: fn(edit [T], Neighbors<T>),
) {
  require before.size == plan.plane_bounds(part.color).0
  proved require part.is_valid(plan.tiling), part_cells.size == part.end - part.start
  proved require all.size >= 1, pieces.are_in_line(plan, part, all, part.end)
  claim keeps_boundary(plan, part.start, old part_cells, part_cells)

  after_start = plan.plane_bounds(part.color).1
  var walk = Walk(plan, part, all), own = List<T>()
  while walk.next(plan) {
    // The prover could find these, but would have to search again for each caller's kernel.
    invariant walk.is_valid(plan) and walk.part == part
    invariant keeps_boundary(plan, part.start, old part_cells, part_cells)
      and (plan.reads_itself or own.size == 0)
    decreases walk.cells_left()

    run = walk.run(plan)
    at = run.start - part.start
    edit cells = part_cells[at..at + run.size]
    if plan.reads_itself {
      own.clear()
      own.extend(cells)
    }

    neighbors = Neighbors { run, before, own, after, after_start }
    proof plan.run_reads_truly(part.color, run)
    check_neighbors(plan, part.color, cells, neighbors)
    kernel(edit cells, neighbors)
  }

  walk.check_finished()
}

// This does nothing as the program runs. Its callers have to prove that the kernel is only given
// inner cells, and that they find their true neighbors, which are either in other planes or are the
// cells themselves.
inline fn check_neighbors<T: Plain>(
  _plan: Layout,
  _color: Size,
  _cells: [T],
  _neighbors: Neighbors<T>,
) {
  proved require every i in 0.._cells.size { _plan.stencil.updates(_neighbors.run.start + i) }
  proved require _plan.reads_truly(_color, _neighbors.run)
  proved require _neighbors.before.size == _plan.tiling.plane_start(_color)
  proved require _neighbors.after_start == _plan.tiling.plane_start(_color + 1)
  proved require _neighbors.own.size == 0 or identical(_neighbors.own, _cells)
}

spec fn Neighbors.value_at(self, at: Int) -> T? {
  if at < @before.size { return @before.get(at) }
  if at >= @after_start { @after.get(at - @after_start) } else { @own.get(at - @run.start) }
}

spec fn Neighbors.is_apart(self, k: Int) -> Bool {
  source = @run.sources.get(k) else return false
  @before.size <= @run.start
    and @run.start + @run.size <= @after_start
    and (source == @run.start or source + @run.size <= @before.size or source >= @after_start)
}
