// Times each kind of sweep on grids whose ends mirror, beside the same grids wrapped, and checks
// that the built vector code gives the same answers as a plain sweep. With an argument, it makes
// only that many calls of each.
import checkerboard { End, Layout, Offset, Planes, Shape }
import ./common {
  Columns, Disagreement, best_time, cube, nanoseconds_for_each, scattered, sides_of, touching,
  walled, wrapped,
}

const columns = Columns { name_width: 28, width: 9 }

// Where a step of one leads, along an axis that wraps or has two mirrors.
fn inside(position: Int, size: Int, wraps: Bool, low: End, high: End) -> Int {
  if wraps or 0 <= position < size { return position.floor_mod(size) }
  if position < 0 { Int(low == :cell) } else { size - 1 - Int(high == :cell) }
}

fn plain_sweep<T: Plain>(edit values: [T], layout: Layout, rule: fn([T]) -> T) {
  shape = layout.shape
  var neighbors = List<T>()
  for color in 0..layout.color_count() {
    for at in 0..values.size {
      cell = shape.cell_at(at)
      if layout.coloring.color_of(cell) != color { continue }
      neighbors.clear()
      for offset in layout.offsets {
        x = inside(cell.x + offset.x, shape.width, shape.wraps_x, shape.low_x, shape.high_x)
        y = inside(cell.y + offset.y, shape.height, shape.wraps_y, shape.low_y, shape.high_y)
        z = inside(cell.z + offset.z, shape.depth, shape.wraps_z, shape.low_z, shape.high_z)
        neighbors.push(values[(z * shape.height + y) * shape.width + x])
      }

      values[at] = rule(neighbors)
    }
  }
}

// Checks one sweep, and returns the best time of several more, in nanoseconds for each cell.
fn time<T: Plain + Equal>(
  name: Str,
  take planes: Planes<T>,
  expected: [T],
  calls: Int,
  sweep: fn(edit Planes<T>) fails checkerboard.Refusal,
) -> Text {
  sweep(edit planes)
  if planes.join() != expected { fail Disagreement { what: name } }
  nanoseconds_for_each(best_time(calls, () => sweep(edit planes)), expected.size)
}

// Adds the neighbors two at a time. There's an even number of them.
simd fn smooth(edit cells: [F32], count: Int, at: fn(Int) -> [F32]) {
  weight = 1.0 / F32(count)
  cells.fill(0.0)
  for k in 0..count by 2 {
    (a, b) = (at(k), at(k + 1))
    for i in 0..cells.size { cells[i] = cells[i] + weight * a[i] + weight * b[i] }
  }
}

fn time_sweeps(shape: Shape, offsets: [Offset], calls: Int) -> List<Text> {
  (layout, count) = (Layout(shape, offsets), offsets.size)
  var integers = scattered(layout.cell_count())
  var floats = integers.map(value => F32(value))
  (planes, integer_planes) =
    (checkerboard.split(layout, floats), checkerboard.split(layout, integers))
  (weights, ones) = (offsets.map(_ => 1.0 / F32(count)), offsets.map(_ => u32(1)))
  plain_sweep(edit integers, layout, near => {
    i32((2 * near.sum(value => Int(value)) + count).floor_div(2 * count))
  })

  plain_sweep(edit floats, layout, near => {
    var sum: F32 = 0.0
    for k, value in near { sum += weights[k] * value }
    sum
  })

  [
    time("relax", planes, floats, calls, (edit grid) => checkerboard.relax(edit grid, weights)),
    time("average", integer_planes, integers, calls, (edit grid) => {
      checkerboard.average(edit grid, ones)
    }),
    time("sweep", planes, floats, calls, (edit grid) => {
      grid.sweep((edit cells, near) => smooth(edit cells, count, k => near.at(k)))
    }),
    time("update", planes, floats, calls, (edit grid) => {
      for color in 0..grid.layout.color_count() {
        grid.update(color, (edit cells, near) => smooth(edit cells, count, k => near.at(k)))
      }
    }),
  ]
}

fn main() {
  calls = Env.args().first()?.to_int() else 100
  for (shape, most_axes) in [
    (Shape { width: 1024, height: 1024 }, 1),
    (Shape { width: 1025, height: 1025 }, 2),
    (cube(64), 1),
    (cube(129), 1),
    (cube(64), 3),
  ] {
    offsets = touching(shape, most_axes)
    title = "{sides_of(shape)}, {offsets.size + 1} points"
    columns.print_row(title, ["relax", "average", "sweep", "update"])
    columns.print_row("  wrapped", time_sweeps(wrapped(shape), offsets, calls))
    for (low, high) in [(End.face, End.face), (End.cell, End.cell), (End.face, End.cell)] {
      columns.print_row("  {low} and {high}", time_sweeps(walled(shape, low, high), offsets, calls))
    }
  }
}
