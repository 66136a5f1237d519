// Times each kind of sweep on grids whose ends mirror, beside the same grids wrapped, and checks
// that the built vector code gives the same answers as a plain sweep. With an argument, it makes
// only that many calls of each.
import checkerboard { End, Layout, Offset, Planes, Shape }

data Disagreement { what: Text }

// The cells that touch a cell, and differ from it along at most `reach` axes.
fn stencil(shape: Shape, reach: Int) -> List<Offset> {
  var offsets = List<Offset>()
  layers = if shape.depth > 1 { 1 } else { 0 }
  for z in -layers..=layers {
    for y in -1..=1 {
      for x in -1..=1 {
        if 1 <= x.abs() + y.abs() + z.abs() <= reach { offsets.push(Offset { x, y, z }) }
      }
    }
  }

  offsets
}

fn walled(shape: Shape, low: End, high: End) -> Shape {
  Shape { ..shape, low_x: low, high_x: high, low_y: low, high_y: high, low_z: low, high_z: high }
}

// Where a step of one leads, along an axis that wraps or has two mirrors.
fn inside(position: Int, size: Int, wraps: Bool, low: End, high: End) -> Int {
  if wraps or 0 <= position < size { return position.floor_mod(size) }
  if position < 0 { Int(low == :cell) } else { size - 1 - Int(high == :cell) }
}

fn plain_sweep<T: Plain>(edit values: [T], layout: Layout, rule: fn([T]) -> T) {
  shape = layout.shape
  var neighbors = List<T>()
  for color in 0..layout.color_count() {
    for at in 0..values.size {
      cell = shape.cell_at(at)
      if layout.coloring.color_of(cell) != color { continue }
      neighbors.clear()
      for offset in layout.offsets {
        x = inside(cell.x + offset.x, shape.width, shape.wraps_x, shape.low_x, shape.high_x)
        y = inside(cell.y + offset.y, shape.height, shape.wraps_y, shape.low_y, shape.high_y)
        z = inside(cell.z + offset.z, shape.depth, shape.wraps_z, shape.low_z, shape.high_z)
        neighbors.push(values[(z * shape.height + y) * shape.width + x])
      }

      values[at] = rule(neighbors)
    }
  }
}

// Checks one sweep, and returns the best time of several more, in nanoseconds for each cell.
fn time<T: Plain + Equal>(
  name: Str,
  take planes: Planes<T>,
  expected: [T],
  calls: Int,
  sweep: fn(edit Planes<T>) fails checkerboard.Refusal,
) -> Text {
  sweep(edit planes)
  if planes.join() != expected { fail Disagreement { what: name } }
  var best = 1h
  for _ in 0..calls {
    start = Clock.monotonic()
    sweep(edit planes)
    best = min(best, Clock.monotonic() - start)
  }

  (best.float_seconds() * 1e9 / F64(expected.size)).to_fixed(2)
}

// Adds the neighbors two at a time. There's an even number of them.
simd fn smooth(edit cells: [F32], count: Int, at: fn(Int) -> [F32]) {
  weight = 1.0 / F32(count)
  cells.fill(0.0)
  for k in 0..count by 2 {
    (a, b) = (at(k), at(k + 1))
    for i in 0..cells.size { cells[i] = cells[i] + weight * a[i] + weight * b[i] }
  }
}

fn time_sweeps(shape: Shape, offsets: [Offset], calls: Int) -> List<Text> {
  (layout, count) = (Layout(shape, offsets), offsets.size)
  var integers = List.filled_by(layout.cell_count(), at => i32.wrap(at *% at *% 2_654_435_761))
  var floats = integers.map(value => F32(value))
  (planes, integer_planes) =
    (checkerboard.split(layout, floats), checkerboard.split(layout, integers))
  (weights, ones) = (offsets.map(_ => 1.0 / F32(count)), offsets.map(_ => u32(1)))
  plain_sweep(edit integers, layout, near => {
    i32((2 * near.sum(value => Int(value)) + count).floor_div(2 * count))
  })

  plain_sweep(edit floats, layout, near => {
    var sum: F32 = 0.0
    for k, value in near { sum += weights[k] * value }
    sum
  })

  [
    time("relax", planes, floats, calls, (edit grid) => checkerboard.relax(edit grid, weights)),
    time("average", integer_planes, integers, calls, (edit grid) => {
      checkerboard.average(edit grid, ones)
    }),
    time("sweep", planes, floats, calls, (edit grid) => {
      grid.sweep((edit cells, near) => smooth(edit cells, count, k => near.at(k)))
    }),
    time("update", planes, floats, calls, (edit grid) => {
      for color in 0..grid.layout.color_count() {
        grid.update(color, (edit cells, near) => smooth(edit cells, count, k => near.at(k)))
      }
    }),
  ]
}

fn print_row(name: Str, cells: [Text]) {
  Console.print("{name.pad_end(28)}{cells.map(cell => cell.pad_start(9)).join("")}")
}

fn main() {
  calls = Env.args().first()?.to_int() else 100
  for (shape, reach) in [
    (Shape { width: 1024, height: 1024 }, 1),
    (Shape { width: 1025, height: 1025 }, 2),
    (Shape { width: 64, height: 64, depth: 64 }, 1),
    (Shape { width: 129, height: 129, depth: 129 }, 1),
    (Shape { width: 64, height: 64, depth: 64 }, 3),
  ] {
    offsets = stencil(shape, reach)
    title = "{shape.width} x {shape.height} x {shape.depth}, {offsets.size + 1} points"
    print_row(title, ["relax", "average", "sweep", "update"])
    wrapped = Shape { ..shape, wraps_x: true, wraps_y: true, wraps_z: true }
    print_row("  wrapped", time_sweeps(wrapped, offsets, calls))
    for (low, high) in [(End.face, End.face), (End.cell, End.cell), (End.face, End.cell)] {
      print_row("  {low} and {high}", time_sweeps(walled(shape, low, high), offsets, calls))
    }
  }
}
