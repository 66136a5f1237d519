import ./axis { End }
import ./plain { Request, box, cross, torus }

fn has_clash(coloring: Coloring, shape: Shape, offsets: [Offset]) -> Bool {
  colors = plain.cells(shape).map(cell => coloring.color_of(cell))
  offsets.any(offset => plain.clashes(shape, colors, offset))
}

fn colors_for(shape: Shape, offsets: [Offset]) -> Int? { find(shape, offsets, 64)?.color_count() }

test "the 5-point stencil gets a checkerboard" {
  shape = Shape { width: 3, height: 3 }
  coloring = find(shape, cross(2), 2) else panic("refused")
  expect plain.cells(shape).map(cell => coloring.color_of(cell)) == [0, 1, 0, 1, 0, 1, 0, 1, 0]
}

test "a checkerboard goes on to the farthest cells" {
  checkerboard = Coloring { period_x: 2, course_slide_x: 1 }
  expect checkerboard.color_of(Cell { x: Int.max_value(), y: -1 }) == 0
  expect checkerboard.color_of(Cell { x: Int.min_value(), y: 1 }) == 1
}

test "the usual stencils get the usual numbers of colors" {
  shape = each(Shape { width: 9, height: 7, depth: 5 }, torus(10, 6, 14))
  expect colors_for(shape, []) == 1
  expect colors_for(shape, cross(each(1..=3))) == 2
  expect colors_for(shape, box(2)) == 4
  expect colors_for(shape, box(3)) == 8
}

test "a wrapped side of odd length takes more colors, or is refused" {
  shape = torus(each(5, 101, 1001), each(8, 101))
  expect colors_for(shape, cross(2)) == 3
  expect find(shape, cross(2), 2) is none
}

test "a cell may read itself" {
  expect colors_for(Shape { width: 5 }, [Offset {}]) == 1
  expect colors_for(torus(5), [Offset { x: 10, y: 1 }]) == 1
}

test "rows stay whole if no offset stays in its row" {
  offsets = [Offset { x: 1, y: 1 }, Offset { x: -1, y: 1 }]
  expect find(Shape { width: 9, height: 9 }, offsets, 9) == Coloring { period_x: 1, period_y: 2 }
}

// Lists the colorings that have this many colors, from the shortest period along x. An axis with
// one cell is given no period or slide.
fn with_colors(count: Int, shape: Shape) -> List<Coloring> {
  (has_rows, has_layers) = (shape.height > 1, shape.depth > 1)
  var all = List<Coloring>()
  for period_x in 1..=count {
    for period_y in 1..=(if has_rows { count } else { 1 }) {
      period_z = count / (period_x * period_y)
      if period_x * period_y * period_z != count or (period_z > 1 and not has_layers) { continue }
      slides = Shape {
        width: if has_layers { period_x } else { 1 },
        height: if has_layers { period_y } else { 1 },
        depth: if has_rows { period_x } else { 1 },
      }

      all.extend(plain.cells(slides).map(slide => Coloring {
        period_x,
        period_y,
        period_z,
        course_slide_x: slide.z,
        storey_slide_x: slide.x,
        storey_slide_y: slide.y,
      }))
    }
  }

  all
}

test "of the colorings with the fewest colors, the one with the shortest period along x is chosen" (
  request: Request,
) {
  (shape, offsets) = (request.shape(), request.offsets())
  found = find(shape, offsets, 200) else panic("refused")
  expect with_colors(found.color_count(), shape)
      .first_where(rival => { not has_clash(rival, shape, offsets) })
    == found
}

test "no cell reads its own color, on any small torus" {
  shape = torus(each(1..=13), each(1..=13))
  offsets = each(cross(2), box(2))
  coloring = find(shape, offsets, 64) else panic("refused")
  expect not has_clash(coloring, shape, offsets)
}

test "no cell reads its own color" (request: Request) {
  (shape, offsets) = (request.shape(), request.offsets())

  // A color for each cell always works, so this can't be refused.
  coloring = find(shape, offsets, plain.cells(shape).size) else panic("refused")
  expect not has_clash(coloring, shape, offsets)
}

// Only the first few of a reflection's jumps are tried, and these rods have many more.
test "a long reflection gets the fewest colors that keep every cell apart" {
  shape = Shape { width: each(19, 20), low_x: each(End.all), high_x: each(End.all) }
  for x in -41..=41 {
    offsets = [Offset { x }]
    found = find(shape, offsets, 64) else panic("refused")
    expect not has_clash(found, shape, offsets)
    for period_x in 1..found.period_x { expect has_clash(Coloring { period_x }, shape, offsets) }
  }
}

// This tries periods and slides that the search leaves out, too.
test "no coloring with fewer colors would do" (request: Request, a: Small, b: Small, c: Small) {
  (shape, offsets) = (request.shape(), request.offsets())
  rival = Coloring {
    period_x: a.0 + 1,
    period_y: b.0 + 1,
    period_z: c.0 + 1,
    course_slide_x: a.1,
    storey_slide_x: b.1,
    storey_slide_y: c.1,
  }

  if not has_clash(rival, shape, offsets) {
    expect find(shape, offsets, rival.color_count()) is not none
  }
}

type Few = Int where 0 <= it <= 4
type Small = (Few, Few)
