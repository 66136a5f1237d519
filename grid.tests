import ./plain { Request }

expect Shape { width: 3, height: 5, depth: 7 }.cell_count() == 105
expect Shape { width: 0 }.cell_count() is none
expect Shape { width: -2, height: -2 }.cell_count() is none
expect Shape { width: 1 << 24, height: 1 << 24 }.cell_count() == max_cells
expect Shape { width: 1 << 24, height: 1 << 24, depth: 2 }.cell_count() is none
expect Shape { width: 1 << 40, height: 1 << 40 }.cell_count() is none

test "the jumps are just the distances between cells and their neighbors" (request: Request) {
  shape = request.shape()
  for offset in request.offsets() {
    distances = plain.cells(shape).filter_map(cell => {
      to = try plain.neighbor(shape, cell, offset)
      Offset { x: to.x - cell.x, y: to.y - cell.y, z: to.z - cell.z }
    })

    jumps = shape.jumps(offset).flat_map(fan => {
      box = Shape { width: fan.x.count, height: fan.y.count, depth: fan.z.count }
      plain.cells(box).map(cell => fan.at(cell.x, cell.y, cell.z))
    })

    expect Set.of(jumps) == Set.of(distances)
  }
}

test "cell_at goes through the cells in the order of a grid's values" (request: Request) {
  for at, cell in plain.cells(request.shape()) { expect request.shape().cell_at(at) == cell }
}

test "an offset can be any Int" {
  expect Axis { size: 5, wraps: true }.jumps(Int.min_value())
    == [Jumps { first: 2, count: 1 }, Jumps { first: -3, count: 1 }]
  expect Axis { size: 5, wraps: false }.jumps(each(Int.min_value(), Int.max_value())) == []
}

test "a jump with a given remainder is found, and is 0 only if no other has it" {
  jumps = Jumps { first: each(-3..=9), count: each(1..=9) }
  all = List.filled_by(jumps.count, i => jumps.first - 2 * i)
  for period in 1..=6 {
    for like in -period..=period {
      matches = all.filter(jump => (jump - like) % period == 0)
      expect jumps.find(like, period)
        == (matches.first_where(jump => jump != 0) else matches.first())
    }
  }
}
