// Times a change of offsets, beside a sweep and beside joining, planning and splitting again. It
// first checks that a changed grid is swept just as one that was split for the new offsets is.
import checkerboard { Layout, Offset, Shape }

data Disagreement { shape: Shape }

fn check(layout: Layout, offsets: [Offset]) {
  values = List.filled_by(layout.cell_count(), at => i32.wrap(at *% at *% 2_654_435_761))
  var changed = checkerboard.split(layout, values)
  var fresh = checkerboard.split(Layout(layout.shape, offsets), values)
  changed.set_offsets(offsets)
  weights = List.filled_by(offsets.size, k => u32(k + 1))
  checkerboard.average(edit changed, weights)
  checkerboard.average(edit fresh, weights)
  if changed.join() != fresh.join() { fail Disagreement { shape: layout.shape } }
}

// Returns the best time of several, in milliseconds.
fn time(work: fn() fails checkerboard.Refusal | checkerboard.Clash) -> Text {
  var best = 1h
  for _ in 0..10 {
    start = Clock.monotonic()
    work()
    best = min(best, Clock.monotonic() - start)
  }

  (best.float_seconds() * 1e3).to_fixed(3)
}

fn print_row(name: Str, cells: [Text]) {
  Console.print("{name.pad_end(22)}{cells.map(cell => cell.pad_start(13)).join("")}")
}

fn main() {
  print_row("milliseconds", ["set_offsets", "relax", "split again"])
  for shape in [
    Shape { width: 1 << 24 },
    Shape { width: 257, height: 257 },
    Shape { width: 4097, height: 4097 },
    Shape { width: 65, height: 65, depth: 65 },
    Shape { width: 257, height: 257, depth: 257 },
    Shape { width: 8, height: 1 << 21 },
  ] {
    var cross: List<Offset> = [Offset { x: -1 }, Offset { x: 1 }]
    if shape.height > 1 { cross.extend([Offset { y: -1 }, Offset { y: 1 }]) }
    if shape.depth > 1 { cross.extend([Offset { z: -1 }, Offset { z: 1 }]) }

    layout = Layout(shape, cross)
    check(layout, cross[1..] + [Offset {}, Offset { x: 3 }])

    var planes = checkerboard.split(layout, List.filled(layout.cell_count(), F32(1.0)))
    var turn = 0
    (lists, weights) = ([cross + [Offset {}], cross], cross.map(_ => 1.0 / F32(cross.size)))
    print_row("{shape.width} x {shape.height} x {shape.depth}", [
      time(() => {
        planes.set_offsets(lists[turn % 2])
        turn += 1
      }),
      time(() => checkerboard.relax(edit planes, weights)),
      time(() => {
        planes = checkerboard.split(Layout(shape, cross), planes.join())
      }),
    ])
  }
}
