// How much memory a layout and its grids take. The limit on that is tested in footprint.tests.
import ./checkerboard { Layout, Offset, Shape }
import ./helpers { Direction, far, rod_along, within_limits }
import ./plain { cross }

test "a huge offset adds nothing to a layout's tables, though it's reflected from every cell" {
  (shape, offset) = rod_along(each(Direction.all), (1 << 16) + 1, far + 1)
  tables = Layout(plain.walled(shape, :cell), [offset]).translation
  expect tables.spans.sum(spans => spans.size) + tables.y_zones.size + tables.z_zones.size <= 6
}

test "a change of offsets copies neither the cells nor the table of their rows" {
  // Each of those takes 640 kB, so there's no room for a second of either.
  plan = Layout(Shape { width: 4, height: 40_000 }, cross(2))
  values = List.filled(plan.cell_count(), F32(1.0))
  expect within_limits(memory: 1_600_000, () => {
    var planes = checkerboard.split(plan, values)
    planes.set_offsets(cross(2) + [Offset {}])
  }) succeeds
}

test "a ring of 8,192 cells with 4,096 offsets is planned, split and swept in 200 MB" {
  set_time_limit(120s)
  offsets = List.filled_by(4096, k => Offset { x: 2 * k + 1 })
  values = List.filled_by(8192, at => i32(at))
  expect within_limits(memory: 200_000_000, () => {
    plan = Layout(Shape { width: 8192, wraps_x: true }, offsets)
    var first = checkerboard.split(plan, values)
    second = checkerboard.split(plan, values)
    checkerboard.average(edit first, offsets.map(_ => u32(1)))
    expect plan.color_count() == 2
    expect first.join() == List<i32>.filled(8192, 4096) and second.join() == values
  }) succeeds
}

// Each offset here meets an edge at a place of its own. With no gap, each needs a color too.
test "memory is in proportion to the cells plus the offsets, along any axis and with any ends" {
  set_time_limit(120s)
  (long, gap, size) = (each(Direction.all), each(1, 2), 2400)
  (rod, _) = rod_along(long, size, 0)
  shape = each(
    rod,
    plain.torus(rod.width, rod.height, rod.depth),
    plain.walled(rod, :cell),
    plain.with_ends(rod, (:fixed, :face), (:fixed, :face), (:fixed, :face)),
  )

  offsets = List.filled_by(800, k => rod_along(long, size, gap * k + 1).1)
  expect within_limits(time: 2s, memory: 1200 * (size + offsets.size), () => {
    plan = Layout(shape, offsets, size)
    var planes = checkerboard.split(plan, List.filled(size, F32(1.0)))
    planes.set_offsets(offsets.reversed())
    checkerboard.relax(edit planes, offsets.map(_ => F32(0.0)))
    planes.sweep((edit cells, _) => cells.fill(0.0))
    planes.update(0, (edit cells, _) => cells.fill(1.0))
    plan.each_run(0, run => expect run.sources.size == offsets.size)
  }) succeeds
}

test "a grid that's narrower than its pattern takes memory in proportion to its cells too" {
  // 401 is a prime, so a box of that many colors has to be one row.
  shape = Shape { width: each(2, 3), height: 2400 }
  offsets = [Offset { x: 1 }] + List.filled_by(400, k => Offset { y: k + 1 })
  expect within_limits(memory: 200 * (7200 + offsets.size), () => {
    expect Layout(shape, offsets, 401).coloring.period_x == 401
  }) succeeds
}
