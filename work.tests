// How much work a sweep takes. A test counts CPU time in steps, so these limits are the same on
// every machine.
import tasks
import ./coloring
import ./footprint
import ./checkerboard { End, Layout, Offset, Shape }
import ./plain { Request, cross }

// Splits a grid and sweeps it in both ways, and fails the test if that takes any longer.
fn sweep_within(plan: Layout, time: Duration) {
  expect tasks.isolated(limits: tasks.Limits { cpu: :total(time) }, () => {
    var planes = checkerboard.split(plan, List.filled(plan.cell_count(), F32(1.0)))
    checkerboard.relax(edit planes, plan.offsets.map(_ => F32(0.0)))
    planes.sweep((edit cells, _) => cells.fill(0.0))
  }) succeeds
}

test "a deep grid that has no inner rows is swept quickly" {
  sweep_within(Layout(Shape { width: 8, depth: 100_000 }, cross(3)), 100ms)
}

type Axis = x | y | z

// Each part is one cell, so the limit is passed if a part's work grows with the rest of the grid.
test "a sweep's work is in proportion to its cells, whichever axis is long" (
  request: Request,
  long: Axis,
) {
  small = request.shape()
  (a, b) = (min(small.width, 2), min(small.height, 2))
  shape = match long {
    :x => Shape { ..small, width: 2000, height: a, depth: b }
    :y => Shape { ..small, width: a, height: 2000, depth: b }
    :z => Shape { ..small, width: a, height: b, depth: 2000 }
  }

  plan = Layout(shape, request.offsets(), 3000).with_part_size(1)
  sweep_within(plan, 10us * plan.cell_count())
}

test "a ring whose cells read a thousand others is swept quickly" {
  offsets = List.filled_by(1000, k => Offset { x: 2 * k + 1 })
  sweep_within(Layout(plain.torus(4000), offsets), 200ms)
}

test "a sweep's work is in proportion to its offsets, whichever axis they're along" {
  (long, wraps) = (each(Axis.all), each(false, true))
  (count, is_dense) = (each(30, 100, 300), each(false, true))
  steps = List.filled_by(count, k => if is_dense { k } else { 2 * k + 1 })
  (shape, offsets) = match long {
    :x => (Shape { width: 700, wraps_x: wraps }, steps.map(x => Offset { x }))
    :y => (Shape { width: 1, height: 700, wraps_y: wraps }, steps.map(y => Offset { y }))
    :z => (Shape { width: 1, depth: 700, wraps_z: wraps }, steps.map(z => Offset { z }))
  }

  plan = Layout(shape, offsets, 700).with_part_size(1)
  sweep_within(plan, 1us * plan.cell_count() * count / 2)
}

// From every cell of a side that has 2^16 + 1, this lands in a mirror image.
const far = (1 << 62) + (1 << 16)

test "huge offsets that are reflected along every axis are colored or refused quickly" {
  side = (1 << 16) + 1
  shape = plain.walled(Shape { width: side, height: side, depth: side / 2 }, :cell)
  (odd, even) = (Offset { x: far + 1, y: far, z: far }, Offset { x: far, y: far, z: far })
  expect tasks.isolated(limits: tasks.Limits { cpu: :total(1s) }, () => {
    expect coloring.find(shape, [odd], 16)?.color_count() == 2
    expect coloring.find(shape, [odd, even], 16) is none
  }) succeeds
}

// Returns how many colors a request gets, or none if that's too many. It fails the test if planning
// takes any longer.
fn colors_within(shape: Shape, offsets: [Offset], max_colors: Int, time: Duration) -> Int? {
  tasks.isolated(limits: tasks.Limits { cpu: :total(time) }, () => {
    plan = Layout(shape, offsets, max_colors) catch :too_many_colors(_) { return none }
    plan.color_count()
  })
}

fn mirrored_cube() -> Shape {
  plain.walled(Shape { width: 257, height: 257, depth: 257 }, :cell)
}

test "two far offsets on a mirrored cube are refused within a second" {
  offsets = [Offset { x: 101, y: 100, z: 100 }, Offset { y: 100 }]
  expect colors_within(mirrored_cube(), offsets, 64, 1s) is none
}

test "63 far offsets on a mirrored cube are colored or refused within a second" {
  set_time_limit(120s)
  odd = plain.cells(Shape { width: 5, height: 5, depth: 5 })
    .map(cell => Offset { x: 98 + cell.x, y: 98 + cell.y, z: 98 + cell.z })
    .filter(offset => (offset.x + offset.y + offset.z) % 2 == 1)
  expect odd.size == 62
  expect colors_within(mirrored_cube(), odd + [Offset { y: 100 }], 64, 1s) is none
  expect colors_within(mirrored_cube(), odd + [Offset { y: 60 }], 64, 1s) == 62
}

type Nudge = Int where -2 <= it <= 2
type Mirror = End where it != :fixed

// A step that goes this far, or else stays near.
data Leap { is_far: Bool, past: Nudge }

fn Leap.step(self, distance: Int) -> Int { Int(@is_far) * distance + @past }

test "any mix of near and far offsets between mirrors is planned quickly" (
  leaps: List<(Leap, Leap, Leap)>,
  mirror: Mirror,
  long: Axis,
  half: u8,
) {
  set_time_limit(120s)
  distance = 50 + 2 * (half % 100)

  // A coloring may fail on this one only after many of its reflections.
  (_, straight) = along(long, 257, distance)
  offsets = leaps.first_items(8).map(((x, y, z)) => {
    Offset { x: x.step(distance), y: y.step(distance), z: z.step(distance) }
  })

  shape = plain.walled(mirrored_cube(), mirror)
  _ = colors_within(shape, offsets + [straight], 24, 100ms)
}

fn along(long: Axis, size: Int, step: Int) -> (Shape, Offset) {
  match long {
    :x => (Shape { width: size }, Offset { x: step })
    :y => (Shape { width: 1, height: size }, Offset { y: step })
    :z => (Shape { width: 1, depth: size }, Offset { z: step })
  }
}

test "a long offset on a mirrored rod gets its many colors within 2 seconds" {
  set_time_limit(120s)
  rod = Shape { width: 1_000_000, low_x: :cell, high_x: :cell }
  expect colors_within(rod, [Offset { x: 100_000 }], Int.max_value(), 2s) == 50_001
  expect colors_within(rod, [Offset { x: 300_000 }], Int.max_value(), 2s) == 150_001
}

test "a rod's planning grows with its colors and not their square, along any axis" (
  long: Axis,
  ends: plain.Ends,
  extra: u8,
  is_backward: Bool,
) {
  set_time_limit(120s)
  step = (if is_backward { -1 } else { 1 }) * (20_000 + Int(extra))
  (rod, offset) = along(long, 200_000, step)
  shape = plain.with_ends(rod, ends, ends, ends)
  expect colors_within(shape, [offset], Int.max_value(), 100ms) is not none
}

test "a huge offset adds nothing to a layout's tables, though it's reflected from every cell" {
  (shape, offset) = along(each(Axis.all), (1 << 16) + 1, far + 1)
  tables = Layout(plain.walled(shape, :cell), [offset]).translation
  expect tables.spans.sum(spans => spans.size) + tables.y_zones.size + tables.z_zones.size <= 6
}

test "a rod of a billion cells is planned quickly, whatever its offset" {
  rod = plain.walled(Shape { width: (1 << 30) + 1 }, :cell)
  x = each(1, (1 << 30) + 1, Int.max_value(), Int.min_value() + (1 << 29) + 1)
  expect tasks.isolated(limits: tasks.Limits { cpu: :total(10ms) }, () => {
    expect Layout(rod, [Offset { x }]).color_count() == 2
  }) succeeds
}

test "a sweep's work is in proportion to its cells, though each read is reflected" {
  (shape, offset) = along(each(Axis.all), 4001, 4001)
  plan = Layout(plain.walled(shape, :cell), [offset]).with_part_size(1)
  sweep_within(plan, 10us * plan.cell_count())
}

test "a change of offsets copies neither the cells nor the table of their rows" {
  // Each of those takes 640 kB, so there's no room for a second of either.
  plan = Layout(Shape { width: 4, height: 40_000 }, cross(2))
  values = List.filled(plan.cell_count(), F32(1.0))
  expect tasks.isolated(limits: tasks.Limits { memory: 1_600_000 }, () => {
    var planes = checkerboard.split(plan, values)
    planes.set_offsets(cross(2) + [Offset {}])
  }) succeeds
}

test "a rod of a billion cells takes or refuses a huge offset quickly" {
  rod = plain.walled(Shape { width: (1 << 30) + 1 }, :cell)
  (odd, even) = (Offset { x: (1 << 62) + (1 << 30) + 1 }, Offset { x: (1 << 62) + (1 << 30) })
  expect tasks.isolated(limits: tasks.Limits { cpu: :total(10ms) }, () => {
    var plan = Layout(rod, cross(1))
    expect plan.set_offsets([odd]) succeeds
    expect plan.set_offsets([odd, even]) fails checkerboard.Clash { .. }
  }) succeeds
}

test "a ring of 8,192 cells with 4,096 offsets is planned, split and swept in 200 MB" {
  set_time_limit(120s)
  offsets = List.filled_by(4096, k => Offset { x: 2 * k + 1 })
  values = List.filled_by(8192, at => i32(at))
  expect tasks.isolated(limits: tasks.Limits { memory: 200_000_000 }, () => {
    plan = Layout(Shape { width: 8192, wraps_x: true }, offsets)
    var first = checkerboard.split(plan, values)
    second = checkerboard.split(plan, values)
    checkerboard.average(edit first, offsets.map(_ => u32(1)))
    expect plan.color_count() == 2
    expect first.join() == List<i32>.filled(8192, 4096) and second.join() == values
  }) succeeds
}

// Each offset here meets an edge at a place of its own. With no gap, each needs a color too.
test "memory is in proportion to the cells plus the offsets, along any axis and with any ends" {
  set_time_limit(120s)
  (long, gap, size) = (each(Axis.all), each(1, 2), 2400)
  (rod, _) = along(long, size, 0)
  shape = each(
    rod,
    plain.torus(rod.width, rod.height, rod.depth),
    plain.walled(rod, :cell),
    plain.with_ends(rod, (:fixed, :face), (:fixed, :face), (:fixed, :face)),
  )

  offsets = List.filled_by(800, k => along(long, size, gap * k + 1).1)
  limits = tasks.Limits { memory: 1200 * (size + offsets.size), cpu: :total(2s) }
  expect tasks.isolated(limits: limits, () => {
    plan = Layout(shape, offsets, size)
    var planes = checkerboard.split(plan, List.filled(size, F32(1.0)))
    planes.set_offsets(offsets.reversed())
    checkerboard.relax(edit planes, offsets.map(_ => F32(0.0)))
    planes.sweep((edit cells, _) => cells.fill(0.0))
    planes.update(0, (edit cells, _) => cells.fill(1.0))
    plan.each_run(0, run => expect run.sources.size == offsets.size)
  }) succeeds
}

test "a grid that's narrower than its pattern takes memory in proportion to its cells too" {
  // 401 is a prime, so a box of that many colors has to be one row.
  shape = Shape { width: each(2, 3), height: 2400 }
  offsets = [Offset { x: 1 }] + List.filled_by(400, k => Offset { y: k + 1 })
  expect tasks.isolated(limits: tasks.Limits { memory: 200 * (7200 + offsets.size) }, () => {
    expect Layout(shape, offsets, 401).coloring.period_x == 401
  }) succeeds
}

fn expect_refused_at_once(shape: Shape, offsets: [Offset], max_colors: Int = 64) {
  expect tasks.isolated(limits: tasks.Limits { cpu: :total(1s), memory: 100_000_000 }, () => {
    expect Layout(shape, offsets, max_colors) fails :bad_shape
  }) succeeds
}

test "a shape that's far too large is refused, before it takes time or memory" {
  expect_refused_at_once(Shape { width: 100_000, height: 100_000, depth: 10_000 }, cross(3))
  expect_refused_at_once(Shape { width: 1 << 48 }, cross(1))
}

test "large shapes that fit are still planned" {
  set_time_limit(120s)
  expect Layout(Shape { width: 2049, height: 2049, depth: 2049 }, cross(3)).color_count() == 2
  expect Layout(Shape { width: 65_537, height: 65_537 }, cross(2)).color_count() == 2
  expect Layout(Shape { width: 3, height: 20_000_000 }, cross(2)).color_count() == 2
  expect Layout(Shape { width: 1 << 33 }, cross(1)).color_count() == 2
}

type Excess = rows | lanes | cells | offsets | colors

// Each of these would take at least 4 GB, and for a reason of its own.
test "a request is refused before it takes the memory, whatever makes it too large" (
  excess: Excess,
  long: Axis,
  more: u8,
) {
  set_time_limit(120s)
  times = 1 << (more % 4)
  match excess {
    :rows => {
      (rod, _) = along(if long == :x { :y } else { long }, times << 29, 1)
      expect_refused_at_once(Shape { ..rod, width: 1 + more }, cross(3))
    }
    :lanes => {
      offsets = List.filled_by(64, x => Offset { x })
      expect_refused_at_once(Shape { width: 64 + more, height: times << 23 }, offsets)
    }
    :cells => expect_refused_at_once(Shape { width: 1 << 34, depth: times << 9 }, cross(3))
    :offsets => {
      offsets = List.filled_by(2000, k => Offset { x: 2 * k + 1 })
      expect_refused_at_once(Shape { width: times << 35 }, offsets)
    }
    :colors => {
      (rod, offset) = along(long, 1 << 27, 100_000_000 + 2 * Int(more))
      expect_refused_at_once(plain.walled(rod, :cell), [offset], Int.max_value())
    }
  }
}

type Scale = Int where 0 <= it <= 5

// The slack is for the few translations that any layout keeps.
test "a layout takes no more memory than it's reckoned at" (
  request: Request,
  scales: (Scale, Scale),
  is_wide: Bool,
  repeats: u8,
) {
  set_time_limit(120s)
  small = request.shape()
  shape = Shape {
    ..small,
    width: small.width << (if is_wide { 20 } else { scales.0 }),
    height: small.height << (if is_wide { 0 } else { 2 * scales.1 }),
  }

  offsets = request.offsets().repeat(1 + repeats % 8)
  plan = Layout(shape, offsets, 3000)
  reckoned = 2_000_000_000 - footprint.spare(shape, offsets.size, plan.coloring)
  masks = plan.lines.sum(line => line.is_inner.size)
  expect tasks.isolated(limits: tasks.Limits { memory: reckoned + masks + 100_000 }, () => {
    _ = Layout(shape, offsets, 3000)
  }) succeeds
}
