// Ends that mirror, in cases that were worked out by hand. The generated requests of the other
// tests have mirrors too.
import ./checkerboard { End, Layout, Offset, Shape }
import ./plain { cross, walled }

fn rod(width: Int, low_x: End, high_x: End) -> Shape { Shape { width, low_x, high_x } }

// One integer sweep in two colors, with every weight 1.
fn averaged(shape: Shape, offsets: [Offset], values: [i32]) -> List<i32> {
  plan = Layout(shape, offsets)
  expect plan.color_count() == 2
  var planes = checkerboard.split(plan, values)
  checkerboard.average(edit planes, offsets.map(_ => u32(1)))
  planes.join()
}

// What each cell of a rod reads at one offset, or none if it's a boundary value.
fn reads(shape: Shape, x: Int) -> List<Int?> {
  plan = Layout(shape, [Offset { x }])
  planes = checkerboard.split(plan, List.filled_by(shape.width, at => at))
  var found = List<Int?>.filled(shape.width, none)
  for color in 0..plan.color_count() {
    var unchanged = copy planes
    unchanged.update(color, (edit cells, neighbors) => {
      for i, cell in cells { found[cell] = neighbors.at(0)[i] }
    })
  }

  found
}

test "the cells against a mirror are updated, and those at a fixed end aren't" {
  values: List<i32> = [10, 20, 40, 80, 160]
  expect averaged(rod(5, :face, :face), cross(1), values) == [15, 33, 50, 85, 120]
  expect averaged(rod(5, :cell, :cell), cross(1), values) == [20, 35, 50, 65, 80]
  expect averaged(rod(5, :face, :fixed), cross(1), values) == [15, 33, 50, 105, 160]
  expect averaged(rod(5, :fixed, :cell), cross(1), values) == [10, 30, 50, 65, 80]
}

test "a channel has three walls and a fixed outlet" {
  channel = Shape { width: 3, height: 3, low_x: :face, low_y: :face, high_y: :cell }
  expect averaged(channel, cross(2), [0, 8, 100, 16, 24, 100, 32, 40, 100])
    == [6, 39, 100, 22, 41, 100, 26, 52, 100]
}

test "a pipe wraps along one axis and mirrors along the other" {
  pipe = Shape { width: 4, height: 2, wraps_x: true, low_y: :face, high_y: :face }
  expect averaged(pipe, cross(2), [0, 8, 16, 24, 32, 40, 48, 56])
    == [16, 20, 24, 26, 30, 32, 36, 40]
}

test "a cube wraps along one axis, and has a different mirror along each of the others" {
  wrapped = Shape { width: 2, height: 2, depth: 2, wraps_x: true }
  cube = Shape { ..wrapped, low_y: :face, high_y: :face, low_z: :cell, high_z: :cell }
  expect averaged(cube, cross(3), [0, 12, 24, 36, 48, 60, 72, 84])
    == [24, 32, 41, 44, 40, 44, 56, 55]
}

test "a plate that's read along z is all boundary, unless that axis mirrors" {
  plate = Shape { width: 3, height: 3 }
  values: List<i32> = [6, 6, 6, 6, 60, 6, 6, 6, 6]
  var planes = checkerboard.split(Layout(plate, cross(3)), values)
  checkerboard.average(edit planes, [1; 6])
  expect planes.join() == values
  expect averaged(Shape { ..plate, low_z: :face, high_z: :face }, cross(3), values)
    == [6, 6, 6, 6, 24, 6, 6, 6, 6]
}

test "reads through a mirror count in the coloring" {
  plate = Shape { width: 6, height: 6 }
  diagonals = plain.box(2).filter(offset => offset.x != 0 and offset.y != 0)
  expect Layout(walled(plate, each(End.fixed, End.cell)), diagonals).color_count() == 2
  expect Layout(walled(plate, :face), diagonals).color_count() == 4
  expect Layout(walled(plate, :face), diagonals, 3) fails :too_many_colors(3)
}

test "a reflection that lands past the other end follows that end's rule" {
  expect reads(rod(3, :face, :face), -4) == [2, 2, 1]
  expect Layout(rod(3, :face, :face), [Offset { x: -4 }]).color_count() == 3
  expect reads(rod(3, :cell, :cell), -4) == [0, 1, 2]
  expect Layout(rod(3, :cell, :cell), [Offset { x: -4 }]).color_count() == 1
  expect reads(rod(3, :face, :fixed), -4) == [none, 2, 1]
}

test "the largest offsets are followed through mirrors" {
  expect reads(rod(3, :face, :face), Int.max_value()) == [1, 2, 2]
  expect reads(rod(3, :face, :face), Int.min_value()) == [1, 0, 0]

  (far, mirror) = (each(Int.min_value(), Int.max_value()), each(End.face, End.cell))
  expect reads(rod(1, :cell, mirror), far) == [0]
  expect reads(rod(2, :fixed, mirror), far) == [none, none]
  expect reads(rod(2, mirror, :fixed), far) == [none, none]
}

test "a source whose ends differ is refused" {
  values = [10.0, 20.0, 40.0, 80.0, 160.0]
  var planes = checkerboard.split(Layout(rod(5, :face, :face), cross(1)), values)
  source = checkerboard.split(Layout(rod(5, :cell, :cell), cross(1)), values)
  expect checkerboard.relax_with_source(edit planes, [0.5, 0.5], source) fails :different_layouts
  expect planes.join() == values
}

test "an axis can't both wrap and mirror" {
  (torus, end) = (plain.torus(4, 4, 4), each(End.face, End.cell))
  shape = each(
    Shape { ..torus, low_x: end },
    Shape { ..torus, high_x: end },
    Shape { ..torus, low_y: end },
    Shape { ..torus, high_y: end },
    Shape { ..torus, low_z: end },
    Shape { ..torus, high_z: end },
  )

  expect Layout(shape, cross(3)) fails :bad_shape
}

fn run_count(shape: Shape, offsets: [Offset]) -> Int {
  plan = Layout(shape, offsets)
  var count = 0
  for color in 0..plan.color_count() { plan.each_run(color, _ => count += 1) }
  count
}

test "a usual stencil's runs are as long with mirrors as they are wrapped" {
  (torus, offsets) = (plain.torus(64, 6, 6), each(cross(3), plain.box(3)))
  box = walled(Shape { width: 64, height: 6, depth: 6 }, each(End.face, End.cell))
  expect run_count(box, offsets) == run_count(torus, offsets)
}
