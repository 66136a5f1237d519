// The grids, stencils, timing and printing that the benchmarks share.
import checkerboard { End, Offset, Shape }

// A benchmark fails with this if the package gives a wrong answer.
pub data Disagreement { what: Text }

// One step each way along x, y and z. A rod takes the first two, and a plate the first four.
pub const cross = [
  Offset { x: -1 },
  Offset { x: 1 },
  Offset { y: -1 },
  Offset { y: 1 },
  Offset { z: -1 },
  Offset { z: 1 },
]

// The cells that touch a cell of a plate or a solid, and differ from it along at most this many
// axes. They're in the grid's order.
pub fn touching(shape: Shape, most_axes: Int) -> List<Offset> {
  var offsets = List<Offset>()
  layers = if shape.depth > 1 { 1 } else { 0 }
  for z in -layers..=layers {
    for y in -1..=1 {
      for x in -1..=1 {
        if 1 <= x.abs() + y.abs() + z.abs() <= most_axes { offsets.push(Offset { x, y, z }) }
      }
    }
  }

  offsets
}

pub fn cube(side: Int) -> Shape { Shape { width: side, height: side, depth: side } }

pub fn wrapped(shape: Shape) -> Shape {
  Shape { ..shape, wraps_x: true, wraps_y: true, wraps_z: true }
}

pub fn walled(shape: Shape, low: End, high: End) -> Shape {
  Shape { ..shape, low_x: low, high_x: high, low_y: low, high_y: high, low_z: low, high_z: high }
}

pub fn sides_of(shape: Shape) -> Text { "{shape.width} x {shape.height} x {shape.depth}" }

// Returns values that are spread over all the i32s.
pub fn scattered(count: Int) -> List<i32> {
  List.filled_by(count, at => i32.wrap(at *% at *% 2_654_435_761))
}

// Returns the shortest time of several calls.
pub fn best_time<E>(calls: Int, work: fn() fails E) -> Duration fails E {
  var best = 1h
  for _ in 0..calls {
    start = Clock.monotonic()
    work()
    best = min(best, Clock.monotonic() - start)
  }

  best
}

pub fn nanoseconds_for_each(time: Duration, cells: Int) -> Text {
  (time.float_seconds() * 1e9 / F64(cells)).to_fixed(2)
}

// The widths of a table's first column, and of each of the others.
pub data Columns { name_width: Size, width: Size }

pub fn Columns.print_row(self, name: Str, cells: [Text], note: Str = "") {
  row = name.pad_end(@name_width) + cells.map(cell => cell.pad_start(@width)).join("")
  Console.print(if note.is_empty() { row } else { "{row}  {note}" })
}
