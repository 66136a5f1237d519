// Times a change of offsets, beside a sweep and beside joining, planning and splitting again. It
// first checks that a changed grid is swept just as one that was split for the new offsets is.
import checkerboard { Layout, Offset, Shape }
import ./common { Columns, Disagreement, best_time, cross, cube, scattered, sides_of }

const columns = Columns { name_width: 22, width: 13 }

fn check(layout: Layout, offsets: [Offset]) {
  values = scattered(layout.cell_count())
  var changed = checkerboard.split(layout, values)
  var fresh = checkerboard.split(Layout(layout.shape, offsets), values)
  changed.set_offsets(offsets)
  weights = List.filled_by(offsets.size, k => u32(k + 1))
  checkerboard.average(edit changed, weights)
  checkerboard.average(edit fresh, weights)
  if changed.join() != fresh.join() { fail Disagreement { what: sides_of(layout.shape) } }
}

// Returns the best time of several, in milliseconds.
fn time(work: fn() fails checkerboard.Refusal | checkerboard.Clash) -> Text {
  (best_time(10, work).float_seconds() * 1e3).to_fixed(3)
}

fn main() {
  columns.print_row("milliseconds", ["set_offsets", "relax", "split again"])
  for shape in [
    Shape { width: 1 << 24 },
    Shape { width: 257, height: 257 },
    Shape { width: 4097, height: 4097 },
    cube(65),
    cube(257),
    Shape { width: 8, height: 1 << 21 },
  ] {
    dimensions = 1 + Int(shape.height > 1) + Int(shape.depth > 1)
    steps = cross[..2 * dimensions]
    layout = Layout(shape, steps)
    check(layout, steps[1..] + [Offset {}, Offset { x: 3 }])

    var planes = checkerboard.split(layout, List.filled(layout.cell_count(), F32(1.0)))
    var turn = 0
    (lists, weights) = ([steps + [Offset {}], steps.list()], steps.map(_ => 1.0 / F32(steps.size)))
    columns.print_row(sides_of(shape), [
      time(() => {
        planes.set_offsets(lists[turn % 2])
        turn += 1
      }),
      time(() => checkerboard.relax(edit planes, weights)),
      time(() => {
        planes = checkerboard.split(Layout(shape, steps), planes.join())
      }),
    ])
  }
}
