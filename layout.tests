import ./axis { End }
import ./helpers { message_of }
import ./plain { Request, cross, torus }

fn expect_compact_planes(layout: Layout) {
  cells = plain.cells(layout.shape)
  var next = 0
  for color in 0..layout.coloring.color_count() {
    start = next
    for cell in cells.filter(cell => layout.coloring.color_of(cell) == color) {
      expect layout.position_of(cell) == next
      next += 1
    }

    expect layout.plane_bounds(color) == (start, next)
  }

  expect next == cells.size and layout.cell_count() == cells.size
}

test "a plane is its color's cells in order, with no gaps" (request: Request) {
  expect_compact_planes(Layout(request.shape(), request.offsets(), 200))
}

test "planes are compact when the pattern slides in every direction" {
  expect_compact_planes(Layout(torus(each(4, 7), each(5, 7), each(3, 7)), plain.box(3)))
}

test "a checkerboard of odd size has planes of different sizes" {
  layout = Layout(Shape { width: 5, height: 3 }, cross(2))
  expect layout.plane_bounds(0) == (0, 8) and layout.plane_bounds(1) == (8, 15)
}

test "a request that can't be met is refused" {
  expect Layout(Shape { width: 4, height: 0 }, []) fails :bad_shape
  expect Layout(Shape { width: 1 << 32, height: 1 << 32 }, []) fails :bad_shape
  expect Layout(torus(5, 4), cross(2), 2) fails :too_many_colors(2)
  expect Layout(torus(5, 4), [], 0) fails :too_many_colors(0)
}

test "a layout does without its lines if they'd take it over the limit" {
  plan = Layout(Shape { width: 101, height: 101, depth: 3 }, cross(3))
  masks = plan.lines.sum(whole => whole.is_inner.size)
  expect line.find(plan.stencil, plan.plane_starts, masks).size == 2
  expect line.find(plan.stencil, plan.plane_starts, masks - 1).size == 0
}

// Two colors would do here, as 0 0 1 1 0 0 1 1, but the search doesn't try patterns like that.
test "a refusal says which colorings were tried" {
  message = message_of(() => Layout(Shape { width: 8 }, [Offset { x: -2 }, Offset { x: 2 }], 2))
  expect message.starts_with("no coloring whose colors are each evenly spaced ")
}

fn expect_true_runs(layout: Layout) {
  (shape, offsets) = (layout.shape, layout.offsets)
  for color in 0..layout.color_count() {
    var visited = List<Cell>()
    layout.each_run(color, run => {
      expect run.size > 0 and run.sources.size == offsets.size
      for i in 0..run.size {
        cell = Cell { ..run.first, x: run.first.x + i * run.spacing }
        visited.push(cell)
        expect layout.position_of(cell) == run.start + i
        for k, offset in offsets {
          other = plain.neighbor(shape, cell, offset) else panic("a run reads outside the grid")
          expect layout.position_of(other) == run.sources[k] + i
        }
      }
    })

    expect visited == plain.cells(shape).filter(cell => {
      layout.coloring.color_of(cell) == color and plain.is_inner(shape, cell, offsets)
    })
  }
}

test "runs visit each inner cell once, and lead to its neighbors" (request: Request) {
  expect_true_runs(Layout(request.shape(), request.offsets(), 200))
}

test "runs are right for each mix of wrapped and fixed edges" {
  (wraps_x, wraps_y, wraps_z) = (each(false, true), each(false, true), each(false, true))
  shape = Shape { width: each(12, 13), height: 7, depth: 5, wraps_x, wraps_y, wraps_z }
  lopsided: List<Offset> = [Offset { x: 3, y: -1 }, Offset { x: -2, z: 1 }, Offset { x: 1 }]
  expect_true_runs(Layout(shape, each(cross(3), lopsided)))
}

test "runs are right on a rod with any ends, however often its offset is reflected" {
  shape = Shape { width: each(1..=6), low_x: each(End.all), high_x: each(End.all) }
  for x in -26..=26 { expect_true_runs(Layout(shape, [Offset { x }])) }
}

// At an odd width, the box's planes have rows of different lengths, and so different strides.
test "runs are right over many cycles of rows" {
  wraps = each(false, true)
  shape = Shape { width: each(8, 9), height: 21, depth: 3, wraps_x: wraps, wraps_y: wraps }
  expect_true_runs(Layout(shape, each(cross(2), plain.box(2), plain.box(3))))
}

test "the largest offsets wrap, or leave no cell to update" {
  offsets = [Offset { x: Int.min_value(), y: Int.max_value() }]
  var wrapped = 0, fixed = 0
  for layout in [Layout(torus(5, 3), offsets), Layout(Shape { width: 5, height: 3 }, offsets)] {
    for color in 0..layout.color_count() {
      layout.each_run(color, run => {
        if layout.shape.wraps_x { wrapped += run.size } else { fixed += run.size }
      })
    }
  }

  expect wrapped == 15 and fixed == 0
}

fn runs_of(layout: Layout) -> List<(Int, Int, List<Size>)> {
  var all = List<(Int, Int, List<Size>)>()
  for color in 0..layout.color_count() {
    layout.each_run(color, run => all.push((run.start, run.size, copy run.sources)))
  }

  all
}

test "the runs are the same however few translations the layout keeps" (request: Request) {
  layout = Layout(request.shape(), request.offsets(), 200)
  expect runs_of(layout.with_room(each(1..=3))) == runs_of(layout)
}

test "a row with more runs than a piece holds is only cut between them" {
  rod = Shape { width: 700, height: each(1, 3) }
  shape =
    each(plain.torus(700, rod.height), plain.walled(rod, :cell), Shape { ..rod, low_x: :face })
  gap = each(2, 4)
  offsets = List.filled_by(each(63, 64, 65, 140), k => Offset { x: -1 - gap * k })
  layout = Layout(shape, offsets, 700)
  expect runs_of(layout.with_room(each(1, 5))) == runs_of(layout.with_room(1000))
}

test "the runs are the ones that DESIGN.md shows" {
  plan = Layout(Shape { width: 8, height: 10, wraps_x: true }, cross(2))
  var runs = List<(Size, Size)>()
  plan.each_run(0, run => runs.push((run.start, run.size)))
  expect runs[..8] == [(4, 3), (7, 1), (8, 1), (9, 3), (12, 3), (15, 1), (16, 1), (17, 3)]
  expect plan.plane_bounds(0) == (0, 40)
  expect plan.translation.cycle_size == 2 and plan.translation.strides == [8, 8]
}
