// How much work a sweep takes.
import ./checkerboard { Layout, Offset, Shape }
import ./helpers { Direction, rod_along, within_limits }
import ./plain { Request, cross }

// Splits a grid and sweeps it in both ways, and fails the test if that takes any longer.
fn sweep_within(plan: Layout, time: Duration) {
  expect within_limits(time: time, () => {
    var planes = checkerboard.split(plan, List.filled(plan.cell_count(), F32(1.0)))
    checkerboard.relax(edit planes, plan.offsets.map(_ => F32(0.0)))
    planes.sweep((edit cells, _) => cells.fill(0.0))
  }) succeeds
}

test "a deep grid that has no inner rows is swept quickly" {
  sweep_within(Layout(Shape { width: 8, depth: 100_000 }, cross(3)), 100ms)
}

// Each part is one cell, so the limit is passed if a part's work grows with the rest of the grid.
test "a sweep's work is in proportion to its cells, whichever axis is long" (
  request: Request,
  long: Direction,
) {
  small = request.shape()
  (a, b) = (min(small.width, 2), min(small.height, 2))
  shape = match long {
    :x => Shape { ..small, width: 2000, height: a, depth: b }
    :y => Shape { ..small, width: a, height: 2000, depth: b }
    :z => Shape { ..small, width: a, height: b, depth: 2000 }
  }

  plan = Layout(shape, request.offsets(), 3000).with_part_size(1)
  sweep_within(plan, 10us * plan.cell_count())
}

test "a ring whose cells read a thousand others is swept quickly" {
  offsets = List.filled_by(1000, k => Offset { x: 2 * k + 1 })
  sweep_within(Layout(plain.torus(4000), offsets), 200ms)
}

test "a sweep's work is in proportion to its offsets, whichever axis they're along" {
  (long, wraps) = (each(Direction.all), each(false, true))
  (count, is_dense) = (each(30, 100, 300), each(false, true))
  steps = List.filled_by(count, k => if is_dense { k } else { 2 * k + 1 })
  (shape, offsets) = match long {
    :x => (Shape { width: 700, wraps_x: wraps }, steps.map(x => Offset { x }))
    :y => (Shape { width: 1, height: 700, wraps_y: wraps }, steps.map(y => Offset { y }))
    :z => (Shape { width: 1, depth: 700, wraps_z: wraps }, steps.map(z => Offset { z }))
  }

  plan = Layout(shape, offsets, 700).with_part_size(1)
  sweep_within(plan, 1us * plan.cell_count() * count / 2)
}

test "a sweep's work is in proportion to its cells, though each read is reflected" {
  (shape, offset) = rod_along(each(Direction.all), 4001, 4001)
  plan = Layout(plain.walled(shape, :cell), [offset]).with_part_size(1)
  sweep_within(plan, 10us * plan.cell_count())
}
