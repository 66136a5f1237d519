// New offsets for a grid that's already split, in cases that were worked out by hand.
import ./checkerboard { Clash, Layout, Offset, Planes, Shape, average, split }
import ./helpers { message_of }
import ./plain { cross }

fn steps(xs: [Int]) -> List<Offset> { xs.map(x => Offset { x }) }

fn rod_layout() -> Layout { Layout(Shape { width: 5 }, steps([-1, 1])) }

fn rod() -> Planes<i32> { split<i32>(rod_layout(), [10, 20, 40, 80, 160]) }

test "a longer list leaves the planes as they were, and takes a weight for each offset" {
  var planes = rod()
  planes.set_offsets(steps([-1, 0, 1]))
  expect planes.plane(0) == [10, 40, 160] and planes.plane(1) == [20, 80]
  average(edit planes, [1, 2, 1])
  expect planes.join() == [10, 24, 45, 91, 160]
}

test "the new list alone decides which cells are boundary values" {
  var planes = rod()
  planes.set_offsets(steps([-1]))
  average(edit planes, [1])
  expect planes.join() == [10, 10, 20, 20, 80]

  planes.set_offsets(steps([1]))
  average(edit planes, [1])
  expect planes.join() == [10, 20, 20, 80, 80]
}

test "a grid keeps its new offsets when it's loaded again" {
  var planes = rod()
  planes.set_offsets(steps([-1]))
  planes.load([1, 2, 3, 4, 5])
  average(edit planes, [1])
  expect planes.join() == [1, 1, 2, 2, 4]
}

test "a grid keeps its colors, though fewer would do" {
  plan = Layout(Shape { width: 7 }, steps([-2, -1, 1, 2]))
  var planes = split<i32>(plan, [10, 20, 40, 80, 160, 320, 640])
  planes.set_offsets(steps([-1, 1]))
  expect plan.color_count() == 3 and planes.layout.color_count() == 3
  average(edit planes, [1, 1])
  expect planes.join() == [10, 25, 63, 100, 210, 425, 640]
}

test "new offsets follow the wraps and the mirrors" {
  pipe = Shape { width: 4, height: 2, wraps_x: true, low_y: :face, high_y: :face }
  var planes = split<i32>(Layout(pipe, cross(2)), [0, 8, 16, 24, 32, 40, 48, 56])
  planes.set_offsets([Offset { x: -1 }, Offset { y: 1 }])
  average(edit planes, [3, 1])
  expect planes.join() == [26, 28, 18, 26, 46, 34, 38, 50]
}

test "a source still fits" {
  plan = rod_layout()
  var planes = split(plan, [8.0, 4.0, 4.0, 4.0, 16.0])
  source = split(plan, [0.0, 1.0, 2.0, 4.0, 0.0])
  planes.set_offsets(steps([-1, 0, 1]))
  checkerboard.relax_with_source(edit planes, [0.75, -0.5, 0.75], source)
  expect planes.join() == [8.0, 9.5, 6.0, 18.5, 16.0]
}

test "other grids of the same layout keep their offsets" {
  (plan, values) = (rod_layout(), rod().join())
  var first = split(plan, values), second = split(plan, values)
  first.set_offsets(steps([-1, 0, 1]))
  expect average(edit first, [1, 1]) fails :wrong_weight_count(_)
  expect first.join() == values and plan.offsets == steps([-1, 1])
  average(edit second, [1, 1])
  expect second.join() == [10, 30, 50, 105, 160]
}

test "a caller's kernel gets the new offsets in their order" {
  var swept = rod()
  swept.set_offsets(steps([1, -1]))
  var updated = copy swept
  swept.sweep((edit cells, batch) => cells.copy_from(batch.at(0)))
  for color in 0..2 {
    updated.update(color, (edit cells, near) => cells.copy_from(near.at(0)))
  }

  expect swept.join() == [10, 80, 80, 160, 160] and updated.join() == swept.join()
}

test "a list by which a cell would read its own color is refused, and the old one stays" {
  var planes = rod()
  expect planes.set_offsets(steps([1, -2, 4])) fails Clash { offset: Offset { x: -2, y: 0, z: 0 } }

  // Every cell would be a boundary value, but those are kept apart too.
  expect planes.set_offsets(steps([5, 2])) fails Clash { offset: Offset { x: 2, .. } }
  expect planes.layout.offsets == steps([-1, 1])
  average(edit planes, [1, 1])
  expect planes.join() == [10, 30, 50, 105, 160]
}

test "a clash across a wrapped edge or through a mirror is refused" {
  // Three colors take turns along the ring, so its last cell has the color of its second.
  var ring = split(Layout(plain.torus(5), steps([1])), [0; 5])
  expect ring.layout.color_count() == 3
  expect ring.set_offsets(steps([2])) fails Clash { .. }

  // The first cell would read the third.
  var walled = split(Layout(Shape { width: 5, low_x: :face }, steps([-1, 1])), [0; 5])
  expect walled.set_offsets(steps([-3])) fails Clash { .. }

  var fixed = rod()
  expect fixed.set_offsets(steps([-3])) succeeds
}

test "an offset that leads only to the cell itself, or out of the grid, is no clash" {
  var ring = split<i32>(Layout(plain.torus(4), steps([1])), [1, 2, 3, 4])
  ring.set_offsets(steps([4, Int.min_value()]))
  average(edit ring, [1, 1])
  expect ring.join() == [1, 2, 3, 4]

  var planes = rod()
  planes.set_offsets(steps([1, each(6, Int.min_value(), Int.max_value())]))
  average(edit planes, [1, 1])
  expect planes.join() == rod().join()
}

test "a clash says which offset it's about" {
  var planes = rod()
  message = message_of(() => planes.set_offsets(steps([2])))
  expect message.starts_with("by the offset (2, 0, 0), a cell would read another of its own ")
}
