// How long it takes to plan a layout, or to change its offsets.
import ./checkerboard { End, Layout, Offset, Shape }
import ./coloring
import ./helpers { Direction, far, rod_along, within_limits }
import ./plain { cross }

test "huge offsets that are reflected along every axis are colored or refused quickly" {
  side = (1 << 16) + 1
  shape = plain.walled(Shape { width: side, height: side, depth: side / 2 }, :cell)
  (odd, even) = (Offset { x: far + 1, y: far, z: far }, Offset { x: far, y: far, z: far })
  expect within_limits(time: 1s, () => {
    expect coloring.find(shape, [odd], 16)?.color_count() == 2
    expect coloring.find(shape, [odd, even], 16) is none
  }) succeeds
}

// Returns how many colors a request gets, or none if that's too many. It fails the test if planning
// takes any longer.
fn colors_within(shape: Shape, offsets: [Offset], max_colors: Int, time: Duration) -> Int? {
  within_limits(time: time, () => {
    plan = Layout(shape, offsets, max_colors) catch :too_many_colors(_) { return none }
    plan.color_count()
  })
}

fn mirrored_cube() -> Shape {
  plain.walled(Shape { width: 257, height: 257, depth: 257 }, :cell)
}

test "two far offsets on a mirrored cube are refused within a second" {
  offsets = [Offset { x: 101, y: 100, z: 100 }, Offset { y: 100 }]
  expect colors_within(mirrored_cube(), offsets, 64, 1s) is none
}

test "63 far offsets on a mirrored cube are colored or refused within a second" {
  set_time_limit(120s)
  odd = plain.cells(Shape { width: 5, height: 5, depth: 5 })
    .map(cell => Offset { x: 98 + cell.x, y: 98 + cell.y, z: 98 + cell.z })
    .filter(offset => (offset.x + offset.y + offset.z) % 2 == 1)
  expect odd.size == 62
  expect colors_within(mirrored_cube(), odd + [Offset { y: 100 }], 64, 1s) is none
  expect colors_within(mirrored_cube(), odd + [Offset { y: 60 }], 64, 1s) == 62
}

type Nudge = Int where -2 <= it <= 2
type Mirror = End where it != :fixed

// A step that goes this far, or else stays near.
data Leap { is_far: Bool, past: Nudge }

fn Leap.step(self, distance: Int) -> Int { Int(@is_far) * distance + @past }

test "any mix of near and far offsets between mirrors is planned quickly" (
  leaps: List<(Leap, Leap, Leap)>,
  mirror: Mirror,
  long: Direction,
  half: u8,
) {
  set_time_limit(120s)
  distance = 50 + 2 * (half % 100)

  // A coloring may fail on this one only after many of its reflections.
  (_, straight) = rod_along(long, 257, distance)
  offsets = leaps.first_items(8).map(((x, y, z)) => {
    Offset { x: x.step(distance), y: y.step(distance), z: z.step(distance) }
  })

  shape = plain.walled(mirrored_cube(), mirror)
  _ = colors_within(shape, offsets + [straight], 24, 100ms)
}

test "a long offset on a mirrored rod gets its many colors within 2 seconds" {
  set_time_limit(120s)
  rod = Shape { width: 1_000_000, low_x: :cell, high_x: :cell }
  expect colors_within(rod, [Offset { x: 100_000 }], Int.max_value(), 2s) == 50_001
  expect colors_within(rod, [Offset { x: 300_000 }], Int.max_value(), 2s) == 150_001
}

test "a rod's planning grows with its colors and not their square, along any axis" (
  long: Direction,
  ends: plain.Ends,
  extra: u8,
  is_backward: Bool,
) {
  set_time_limit(120s)
  step = (if is_backward { -1 } else { 1 }) * (20_000 + Int(extra))
  (rod, offset) = rod_along(long, 200_000, step)
  shape = plain.with_ends(rod, ends, ends, ends)
  expect colors_within(shape, [offset], Int.max_value(), 100ms) is not none
}

test "a rod of a billion cells is planned quickly, whatever its offset" {
  rod = plain.walled(Shape { width: (1 << 30) + 1 }, :cell)
  x = each(1, (1 << 30) + 1, Int.max_value(), Int.min_value() + (1 << 29) + 1)
  expect within_limits(time: 10ms, () => {
    expect Layout(rod, [Offset { x }]).color_count() == 2
  }) succeeds
}

test "a rod of a billion cells takes or refuses a huge offset quickly" {
  rod = plain.walled(Shape { width: (1 << 30) + 1 }, :cell)
  (odd, even) = (Offset { x: (1 << 62) + (1 << 30) + 1 }, Offset { x: (1 << 62) + (1 << 30) })
  expect within_limits(time: 10ms, () => {
    var plan = Layout(rod, cross(1))
    expect plan.set_offsets([odd]) succeeds
    expect plan.set_offsets([odd, even]) fails checkerboard.Clash { .. }
  }) succeeds
}
