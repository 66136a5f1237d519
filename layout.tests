import ./plain { Request, cross, torus }

fn expect_compact_planes(layout: Layout) {
  cells = plain.cells(layout.shape)
  var next = 0
  for color in 0..layout.coloring.color_count() {
    start = next
    for cell in cells.filter(cell => layout.coloring.color_of(cell) == color) {
      expect layout.position_of(cell) == next
      next += 1
    }

    expect layout.plane_bounds(color) == (start, next)
  }

  expect next == cells.size and layout.cell_count() == cells.size
}

test "a plane is its color's cells in order, with no gaps" (request: Request) {
  expect_compact_planes(Layout(request.shape(), request.offsets(), 200))
}

test "planes are compact when the pattern slides in every direction" {
  expect_compact_planes(Layout(torus(each(4, 7), each(5, 7), each(3, 7)), plain.box(3)))
}

test "a checkerboard of odd size has planes of different sizes" {
  layout = Layout(Shape { width: 5, height: 3 }, cross(2))
  expect layout.plane_bounds(0) == (0, 8) and layout.plane_bounds(1) == (8, 15)
}

test "a request that can't be met is refused" {
  expect Layout(Shape { width: 4, height: 0 }, []) fails :bad_shape
  expect Layout(Shape { width: 1 << 32, height: 1 << 32 }, []) fails :bad_shape
  expect Layout(torus(5, 4), cross(2), 2) fails :too_many_colors(2)
  expect Layout(torus(5, 4), [], 0) fails :too_many_colors(0)
}
