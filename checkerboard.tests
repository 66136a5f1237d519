import random
import tasks
import ./helpers { inner_cells, message_of, numbered, reaching }
import ./plain { Request, cross }

fn expect_round_trip<T: Plain + Equal>(plan: Layout, values: [T]) {
  planes = split(plan, values)
  var classes = List.filled(plan.color_count(), List<T>())
  for at, cell in plain.cells(plan.shape) { classes[plan.coloring.color_of(cell)].push(values[at]) }
  for color, class in classes { expect planes.plane(color) == class }
  expect planes.join() == values

  var reused = values.reversed()
  planes.join_into(edit reused)
  expect reused == values
}

test "a checkerboard splits into its red and black cells" {
  planes = split(Layout(Shape { width: 3, height: 3 }, cross(2)), [1, 2, 3, 4, 5, 6, 7, 8, 9])
  expect planes.plane(0) == [1, 3, 5, 7, 9] and planes.plane(1) == [2, 4, 6, 8]
  expect planes.at(Cell { x: 2, y: 1 }) == 6
}

test "splitting and joining keeps every value" (request: Request) {
  shape = request.shape()
  expect_round_trip(Layout(shape, request.offsets(), 200), numbered(shape))
}

test "a grid whose colors take turns is split as one row" {
  shape = Shape { width: each(5, 17), height: 7, depth: each(1, 3) }
  expect_round_trip(Layout(shape, cross(3)), numbered(shape))
}

test "every shuffle keeps every value, at widths around its blocks" {
  lanes = each(1..=10)
  shape = Shape { width: lanes * each(15, 16, 17, 32, 37) + each(-1, 0, 1), height: 3 }
  plan = Layout(shape, reaching(lanes) + [Offset { y: 1 }])
  expect plan.coloring.period_x == lanes
  expect_round_trip(plan, numbered(shape))
}

test "values can be of any plain type" {
  shape = Shape { width: 67, height: 3 }
  plan = Layout(shape, reaching(each(2, 3)))
  expect_round_trip(plan, numbered(shape).map(n => u8(n)))
  expect_round_trip(plan, numbered(shape).map(n => F64(n) / 3.0))
  expect_round_trip(plan, plain.cells(shape))
}

test "odd floats keep their bits" {
  odd: [F32; 5] = [-0.0, 0.0 / 0.0, F32.infinity(), 1e-44, 0.0]
  values = List.filled_by(41, at => odd[at % 5])
  joined = split(Layout(Shape { width: 41 }, cross(1)), values).join()
  expect joined.map(value => value.bits()) == values.map(value => value.bits())
}

test "planes and grids can be reused, and changed in place" {
  var planes = split(Layout(Shape { width: 5 }, cross(1)), [0, 0, 0, 0, 0]), joined = [0; 5]
  planes.load([1, 2, 3, 4, 5])
  planes.plane(1).fill(7)
  planes.at(Cell { x: 4 }) = 9
  planes.join_into(edit joined)
  expect joined == [1, 7, 3, 7, 9]
}

test "a grid of the wrong size is refused" {
  plan = Layout(Shape { width: 3 }, cross(1))
  var planes = split(plan, [1, 2, 3]), wrong = List.filled(each(0, 2, 4), 0)
  expect split(plan, wrong) fails :wrong_grid_size(Mismatch { expected: 3, .. })
  expect planes.load(wrong) fails :wrong_grid_size(_)
  expect planes.join_into(edit wrong) fails :wrong_grid_size(_)
  expect planes.join() == [1, 2, 3]
}

fn colors(plan: Layout) -> List<Int> {
  plain.cells(plan.shape).map(cell => plan.coloring.color_of(cell))
}

// Any wrong neighbor, or any two in the wrong order, changes this.
fn mix(hash: i32, value: i32) -> i32 { hash *% 31 +% value }

fn expect_plain_update(plan: Layout) {
  var expected = numbered(plan.shape), planes = split(plan, expected)
  seeds = split(plan, numbered(plan.shape))
  for color in 0..plan.color_count() {
    planes.update(color, (edit cells, neighbors) => {
      cells.copy_from(seeds.along(neighbors.run))
      for k in 0..plan.offsets.size {
        for i, value in neighbors.at(k) { cells[i] = mix(cells[i], value) }
      }
    })
  }

  // A boundary cell's result could be thrown away unseen, so this kernel panics on one.
  is_inner = split(plan, inner_cells(plan))
  var swept = split(plan, expected)
  swept.sweep((edit cells, batch) => {
    if batch.along(is_inner).has(false) { panic("given a boundary cell") }
    cells.copy_from(batch.along(seeds))
    for k in 0..batch.offset_count() {
      for i, value in batch.at(k) { cells[i] = mix(cells[i], value) }
    }
  })

  plain.sweep(edit expected, plan.shape, plan.offsets, colors(plan), (at, values) => {
    var hash = i32(at)
    for value in values { hash = mix(hash, value) }
    hash
  })

  expect planes.join() == expected and swept.join() == expected
}

test "a caller's kernel gives what a plain sweep gives" (request: Request) {
  expect_plain_update(Layout(request.shape(), request.offsets(), 200))
}

test "a caller's sweep is right however the planes are cut into parts" (request: Request, cut: u8) {
  expect_plain_update(Layout(request.shape(), request.offsets(), 200).with_part_size(1 + cut % 20))
}

test "a kernel that reads its own cells sees their old values" {
  itself = each(Offset {}, Offset { x: -9, y: 5 })
  expect_plain_update(Layout(plain.torus(9, 5), cross(2) + [itself]))
}

// Sweeps a plate whose first row is hot, by a kernel that can't be given a boundary cell.
fn divided_by_coefficients(width: Int, height: Int) -> List<i32> {
  plan = Layout(Shape { width, height }, cross(2))
  all = plain.cells(plan.shape)
  coefficients = split<i32>(plan, all.map(cell => {
    if 0 < cell.x < width - 1 and 0 < cell.y < height - 1 { 4 } else { 0 }
  }))

  var planes = split<i32>(plan, all.map(cell => if cell.y == 0 { 1024 } else { 0 }))
  planes.sweep((edit cells, batch) => {
    for i, coefficient in batch.along(coefficients) {
      cells[i] = (batch.at(0)[i] + batch.at(1)[i] + batch.at(2)[i] + batch.at(3)[i]) / coefficient
    }
  })

  planes.join()
}

test "a kernel may divide by a coefficient that's 0 on the boundary, at odd sizes too" {
  (width, height) = each((7, 5), (65, 65))
  second = List<i32>.filled_by(width - 2, at => if at % 2 == 0 { 256 } else { 384 })
  third = List<i32>.filled_by(width, x => if x % 2 == 0 { 0 } else { 64 })
  expect divided_by_coefficients(width, height)
    == List<i32>.filled(width, 1024)
      + [0]
      + second
      + [0]
      + third
      + List<i32>.filled(width * (height - 3), 0)
}

test "a kernel may wait and keep totals, and gets its runs in the grid's order" {
  var planes = split(Layout(Shape { width: 5, height: 4 }, cross(2)), List.filled(20, 0))
  var seen = List<(Int, Int, Int)>()
  planes.update(0, (edit cells, neighbors) => {
    _ = tasks.sleep(1ms)
    seen.push((neighbors.run.first.x, neighbors.run.first.y, cells.size))
  })

  expect seen == [(1, 1, 2), (2, 2, 1)]
}

fn noise(shape: Shape, seed: u64) -> List<i32> {
  var rng = random.new(seed)
  numbered(shape).map(_ => i32(rng.below(1 << 32) - (1 << 31)))
}

fn expect_plain_average(plan: Layout, values: [i32], weights: [u32]) {
  var expected = copy values, planes = split(plan, values)
  for _ in 0..2 {
    average(edit planes, weights)
    plain.sweep(edit expected, plan.shape, plan.offsets, colors(plan), (_, neighbors) => {
      plain.rounded_mean(neighbors, weights)
    })

    expect planes.join() == expected
  }
}

test "an integer sweep updates the red cells, and then the black ones from those" {
  var planes = split<i32>(Layout(Shape { width: 5 }, cross(1)), [100, 0, 0, 0, -7])
  planes.at(Cell { x: 1 }) = 41
  average(edit planes, [1, 1])
  expect planes.join() == [100, 61, 21, 7, -7]
}

test "an integer sweep rounds halves up, on both sides of zero" {
  rod = Layout(Shape { width: 3 }, cross(1))
  var below = split<i32>(rod, [-1, 9, -2]), above = split<i32>(rod, [1, 9, 2])
  average(edit below, [1, 1])
  average(edit above, [1, 1])
  expect below.join() == [-1, -1, -2] and above.join() == [1, 2, 2]
}

test "an integer sweep equals a plain sweep" (request: Request, stretch: u8, seed: u64) {
  shape = request.stretched(stretch % 4)
  offsets = request.offsets() + [Offset { x: 1 }]
  var rng = random.new(seed)
  weights = offsets.map(_ => u32(1 + rng.below(9000)))
  expect_plain_average(Layout(shape, offsets, 3000), noise(shape, seed), weights)
}

test "an integer sweep equals a plain sweep, at widths around its blocks" {
  wraps = each(false, true)
  width = 2 * each(4, 8, 16, 32, 64) + each(-1..=4)
  shape = Shape { width, height: 3, wraps_x: wraps, wraps_y: wraps }
  expect_plain_average(Layout(shape, cross(2) + [Offset {}]), noise(shape, 1), [1, 2, 3, 4, 5])
}

// The sums are made to fall on each side of every point where the rounding changes.
test "an integer sweep is exact at the ends of its ranges" {
  total = each(2, 3, 6, 49, 65_521, 65_535, 65_536)
  base = each(-(1 << 31), -70_000, -1, (1 << 31) - 140_000)
  var values = List<i32>()
  for multiple in [0, total / 2, total, total + total / 2] {
    for near in -1..=1 {
      values.extend([i32(base), i32(base + max(multiple + near, 0))])
    }
  }

  values.extend([i32.max_value(), i32.max_value(), i32.min_value(), i32.min_value()])
  plan = Layout(Shape { width: values.size }, [Offset {}, Offset { x: 1 }])
  expect_plain_average(plan, values, [u32(total - 1), 1])
}

test "an integer sweep refuses weights that it can't use" {
  var planes = split<i32>(Layout(Shape { width: 3 }, cross(1)), [1, 9, 3])
  expect average(edit planes, [1]) fails :wrong_weight_count(Mismatch { expected: 2, given: 1 })
  expect average(edit planes, [0, 0]) fails :bad_total_weight(0)
  expect average(edit planes, [65_536, 1]) fails :bad_total_weight(65_537)
  expect average(edit planes, [u32.max_value(), 2]) fails :bad_total_weight(_)
  expect planes.join() == [1, 9, 3]
}

// The sums are added in the same order, so even floats have to agree exactly.
fn expect_plain_relaxation<F: Float>(plan: Layout, convert: fn(F64) -> F) {
  start = noise(plan.shape, 1).map(n => convert(F64(n) / 7e8))
  heat = noise(plan.shape, 2).map(n => convert(F64(n) / 3e9))
  weights = List.filled_by(plan.offsets.size, k => convert(0.3 - F64(k) / 11.0))
  var expected = copy start, planes = split(plan, start)
  for has_source in [true, false] {
    if has_source {
      relax_with_source(edit planes, weights, split(plan, heat))
    } else {
      relax(edit planes, weights)
    }

    plain.sweep(edit expected, plan.shape, plan.offsets, colors(plan), (at, neighbors) => {
      var sum: F = if has_source { heat[at] } else { 0.0 }
      for k, weight in weights { sum += weight * neighbors[k] }
      sum
    })

    expect planes.join() == expected
  }
}

test "a float sweep equals a plain sweep" (request: Request, stretch: u8) {
  shape = request.stretched(stretch % 4)
  expect_plain_relaxation<F32>(Layout(shape, request.offsets(), 3000), x => F32(x))
}

test "a float sweep equals a plain sweep, at widths around its blocks" {
  wraps = each(false, true)
  shape = Shape { width: 2 * each(4, 8, 16, 32, 64) + each(-1..=4), height: 3, wraps_x: wraps }
  plan = Layout(shape, cross(2) + [Offset {}])
  expect_plain_relaxation<F32>(plan, x => F32(x))
  expect_plain_relaxation<F64>(plan, x => x)
}

fn expect_plain_sweeps(plan: Layout) {
  expect_plain_relaxation<F32>(plan, x => F32(x))
  expect_plain_relaxation<F64>(plan, x => x)
  weights = List.filled_by(plan.offsets.size, k => u32(k % 5 + 1))
  expect_plain_average(plan, noise(plan.shape, 3), weights)
}

test "the sweeps are right for each number of offsets, in short runs and long ones" {
  steps = [Offset { x: 1 }, Offset {}, Offset { x: -1, y: 1 }, Offset { y: -1 }, Offset { x: -1 }]
  offsets = List.filled_by(each(1, 2, 3, 4, 5, 6, 7, 8, 9, 10, 11, 19, 20, 29), k => steps[k % 5])
  expect_plain_sweeps(Layout(Shape { width: each(14, 104), height: 4 }, offsets))
}

// At an odd width, the box's planes have rows of different lengths.
test "the sweeps are right over many cycles of rows" {
  wraps = each(false, true)
  shape = Shape { width: each(5, 18, 69, 133), height: 37, wraps_x: wraps, wraps_y: wraps }
  expect_plain_sweeps(Layout(shape, each(cross(2), plain.box(2)) + [Offset {}]))
}

test "the sweeps and a caller's kernel are right with each mix of ends" {
  set_time_limit(120s)
  x = (each(End.all), each(End.all))
  y = (each(End.all), each(End.all))
  shape = plain.with_ends(Shape { width: each(9, 70), height: 5 }, x, y, (:fixed, :fixed))
  plan = Layout(shape, each(cross(2), plain.box(2)))
  expect_plain_sweeps(plan)
  expect_plain_update(plan)
}

test "the sweeps and a caller's kernel are right where long stretches are read backward" {
  set_time_limit(120s)
  ends = each((End.cell, End.cell), (End.face, End.fixed), (End.fixed, End.face))
  shape = plain.with_ends(Shape { width: 41, height: 9, depth: 4 }, ends, ends, ends)
  far = each(Offset { x: -25 }, Offset { x: 37, y: 4 }, Offset { x: -9, y: -6, z: each(-3, 3) })
  plan = Layout(shape, [far, Offset { x: 1 }], 200).with_part_size(each(7, 100, 10_000))
  expect_plain_sweeps(plan)
  expect_plain_update(plan)
}

test "the sweeps are right on a row that's too long for one pass" {
  offsets = List.filled_by(11, k => Offset { x: k % 3 - 1 })
  expect_plain_sweeps(Layout(Shape { width: 8200, wraps_x: true }, offsets))
}

test "the sweeps are right however the planes are cut into parts" (
  request: Request,
  stretch: u8,
  cut: u8,
) {
  shape = request.stretched(stretch % 4)
  offsets = request.offsets() + [Offset { x: 1 }]
  expect_plain_sweeps(Layout(shape, offsets, 3000).with_part_size(1 + cut % 100))
}

type Room = Int where 1 <= it <= 4

test "the sweeps are right however few translations the layout keeps" (
  request: Request,
  stretch: u8,
  room: Room,
  cut: u8,
) {
  shape = request.stretched(stretch % 4)
  offsets = request.offsets() + [Offset { x: 1 }]
  plan = Layout(shape, offsets, 3000).with_room(room).with_part_size(1 + Int(cut))
  expect_plain_sweeps(plan)
  expect_plain_update(plan)
}

test "the sweeps are right where each color is one line" {
  (shape, offsets) = each(
    (Shape { width: 9, height: 7, depth: 7 }, cross(3) + [Offset {}]),
    (Shape { width: 5, height: 121 }, cross(2).repeat(3)),
    (Shape { width: 14, height: 31 }, [Offset { x: -2 }, Offset { x: 1 }, Offset { y: 2 }].list()),
    (Shape { width: 401 }, cross(1)),
  )

  plan = Layout(shape, offsets)
  expect plan.lines.size == plan.color_count()
  in_parts = plan.with_part_size(each(21, 64, 1000))
  expect_plain_sweeps(in_parts)
  expect_plain_update(in_parts)
}

test "the sweeps are right on a line that's longer than its list of inner cells" {
  plan = Layout(Shape { width: 7, height: 2401 }, cross(2)).with_part_size(9000)
  expect plan.lines[0].size > plan.lines[0].is_inner.size
  expect_plain_relaxation<F32>(plan, x => F32(x))
  expect_plain_update(plan)
}

// Changes a grid's offsets to those in the list that its colors keep apart. The whole list has to
// be refused if there are others.
fn expect_change(edit planes: Planes<i32>, offsets: [Offset]) {
  before = copy planes
  (shape, cell_colors) = (before.layout.shape, colors(before.layout))
  if offsets.first_where(offset => plain.clashes(shape, cell_colors, offset)) is some(first) {
    expect planes.set_offsets(offsets) fails Clash { offset } and offset == first
    expect planes == before
  }

  allowed = offsets.filter(offset => not plain.clashes(shape, cell_colors, offset))
  planes.set_offsets(allowed)
  expect planes.layout.offsets == allowed and colors(planes.layout) == cell_colors
  expect planes.values == before.values and planes.join() == before.join()
}

test "after each change of offsets, every kind of sweep equals a plain sweep" (
  request: Request,
  changes: (Request, Request),
  stretch: u8,
  cut: u8,
) {
  set_time_limit(120s)
  shape = request.stretched(stretch % 3)
  plan = Layout(shape, request.offsets(), 3000)
  var planes = split(plan, noise(shape, 1))
  for offsets in [changes.0.offsets(), changes.1.offsets() + [Offset {}]] {
    expect_change(edit planes, offsets)
    changed = if cut % 2 == 0 { planes.layout } else { planes.layout.with_part_size(cut) }
    expect_plain_update(changed)
    if changed.offsets.is_empty() {
      expect_plain_relaxation<F32>(changed, x => F32(x))
    } else {
      expect_plain_sweeps(changed)
    }
  }

  planes.set_offsets(request.offsets())
  expect planes == split(plan, noise(shape, 1))
}

test "a rod with any ends refuses just the offsets that clash, however often they're reflected" {
  rod = Shape { width: each(1, 2, 5, 18), wraps_x: each(false, true) }
  shape = plain.with_ends(rod, (each(End.all), each(End.all)), (:fixed, :fixed), (:fixed, :fixed))
  var planes = split(Layout(shape, reaching(each(1..=3))), numbered(shape))
  for x in -38..=38 { expect_change(edit planes, [Offset { x }]) }
}

test "a change of offsets finds the shortcuts that a new layout would" {
  shape = each(Shape { width: 301, height: 301 }, Shape { width: 301, height: 301, low_x: :cell })
  lists = [cross(2), cross(2) + [Offset {}], [Offset { x: 1 }, Offset { y: 1 }].list()]
  (from, to) = (Layout(shape, lists[each(0..3)]), Layout(shape, lists[each(0..3)]))
  var planes = split(from, List.filled(from.cell_count(), u8(0)))
  planes.set_offsets(to.offsets)
  expect planes.layout == to
}

// The proofs leave out a sweep that panics, so these look for one in the shortcuts.
type Half = Int where 2 <= it <= 20
type UnitStep = Int where -1 <= it <= 1

test "the sweeps don't panic on any line" (
  half: (Half, Half),
  steps: List<(UnitStep, UnitStep)>,
  cut: u8,
) {
  set_time_limit(120s)

  // Each offset leads to the other color of a checkerboard, or to the cell itself.
  offsets = cross(2) + steps.first_items(20).map(((x, y)) => {
    if (x + y) % 2 == 0 { Offset { x: 2 * x, y } } else { Offset { x, y } }
  })

  plan = Layout(Shape { width: 2 * half.0 + 3, height: half.1 + 2 }, offsets)
  expect plan.lines.size == 2
  expect_plain_sweeps(plan.with_part_size(1 + Int(cut)))
  expect_plain_update(plan.with_part_size(1 + Int(cut)))
}

test "the sweeps don't panic on tall grids with many offsets" (
  request: Request,
  half: Half,
  cut: u8,
) {
  set_time_limit(120s)
  shape = Shape {
    ..request.shape(),
    width: 2 * half + request.sides.0,
    height: 5 * request.sides.1,
    depth: 1,
  }

  offsets = (request.offsets() + [Offset { x: 1 }]).repeat(1 + cut % 3)
  plan = Layout(shape, offsets, 3000).with_part_size(1 + 3 * Int(cut))
  expect_plain_sweeps(plan)
  expect_plain_update(plan)
}

test "a sweep changes nothing if an offset reaches past a fixed edge from every cell" {
  shape = Shape { width: 5, height: 3, wraps_x: each(false, true) }
  plan =
    Layout(shape, [Offset { x: 1 }, Offset { y: each(3, -3, Int.max_value(), Int.min_value()) }])
  var planes = split(plan, numbered(shape))
  average(edit planes, [1, 1])
  planes.sweep((edit cells, _) => cells.fill(-1))
  expect planes.join() == numbered(shape)
}

test "the largest offsets sweep as the steps that they wrap to do" {
  (shape, weights) = (plain.torus(5, 3), [u32(1), 2])
  var far = split(
    Layout(shape, [Offset { x: Int.min_value() }, Offset { y: Int.max_value() }]),
    noise(shape, 1),
  )
  var near = split(Layout(shape, [Offset { x: 2 }, Offset { y: 1 }]), noise(shape, 1))
  average(edit far, weights)
  average(edit near, weights)
  expect far.join() == near.join() and far.join() != noise(shape, 1)
}

test "the sweeps are right when there's only one color" {
  shape = Shape { width: each(3, 40), height: 3 }
  expect_plain_sweeps(Layout(shape, [Offset {}, Offset {}]))
  expect_plain_relaxation<F32>(Layout(shape, []), x => F32(x))
}

test "with no offsets, a float sweep leaves just its source, and an integer one is refused" {
  plan = Layout(Shape { width: 3 }, [])
  expect plan.color_count() == 1

  var floats = split<F64>(plan, [1, 2, 3]), integers = split<i32>(plan, [1, 2, 3])
  relax_with_source(edit floats, [], split<F64>(plan, [7, 8, 9]))
  expect floats.join() == [7, 8, 9]
  relax(edit floats, [])
  expect floats.join() == [0, 0, 0]
  expect message_of(() => average(edit integers, []))
    == "the weights add up to 0, which isn't from 1 to 65,536"
  expect integers.join() == [1, 2, 3]
}

test "relaxation solves Poisson's equation" {
  // x² + y² has a Laplacian of 4, on a grid too.
  shape = Shape { width: 9, height: 7 }
  plan = Layout(shape, cross(2))
  exact = plain.cells(shape).map(cell => F64(cell.x * cell.x + cell.y * cell.y))
  var planes = split(plan, exact)
  for cell in plain.cells(shape) {
    if 0 < cell.x < 8 and 0 < cell.y < 6 { planes.at(cell) = 0.0 }
  }

  source = split(plan, exact.map(_ => -1.0))
  for _ in 0..150 { relax_with_source(edit planes, [0.25; 4], source) }
  for at, value in planes.join() { expect (value - exact[at]).abs() < 1e-9 }
}

test "a float sweep refuses weights or a source that don't fit" {
  values = [1.0, 9.0, 3.0, 4.0]
  var planes = split(Layout(Shape { width: 4 }, cross(1)), values)
  expect relax(edit planes, [1.0]) fails :wrong_weight_count(_)
  expect relax_with_source(edit planes, [], copy planes) fails :wrong_weight_count(_)

  other = each(Layout(Shape { width: 2, height: 2 }, cross(1)), Layout(Shape { width: 4 }, []))
  expect relax_with_source(edit planes, [0.5, 0.5], split(other, values)) fails :different_layouts
  expect planes.join() == values
}

test "a refusal says what didn't fit" {
  (rod, ring) = (Layout(Shape { width: 5 }, cross(1)), Layout(plain.torus(5), cross(1)))
  var integers = split<i32>(rod, [0; 5]), floats = split(rod, [0.0; 5])
  expect message_of(() => integers.load([0; 4])) == "the layout has 5 cells, but the grid has 4"
  expect message_of(() => average(edit integers, [1; 3]))
    == "the layout has 2 offsets, but there are 3 weights"
  expect message_of(() => relax_with_source(edit floats, [0.5; 2], split(ring, [0.0; 5])))
    == "the grid and its source weren't split in the same way"
}
