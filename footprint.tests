// The limit on a layout's size.
import ./grid { Offset }
import ./helpers { Direction, message_of, rod_along, within_limits }
import ./layout { Layout }
import ./plain { Request, cross }

const red_black = Coloring { period_x: 2, course_slide_x: 1 }

test "the limit is the sum that README.md gives" {
  // That's 16,000 for the rows, 1,220 for the cells, 2,304 for the spans and 9,000 for the rest.
  expect spare(Shape { width: 1000, height: 1000 }, 4, red_black) == 2_000_000_000 - 28_524
  expect fits(Shape { width: 3, height: 124_970_000 }, 4, red_black)
  expect not fits(Shape { width: 3, height: 124_971_000 }, 4, red_black)
}

test "the largest shapes and lists are reckoned without overflow" {
  shape = each(Shape { width: 1 << 48 }, Shape { width: 1, height: 1 << 24, depth: 1 << 24 })
  expect not may_fit(shape, each(0, 1 << 40))
  expect not may_fit(Shape { width: each(Int.min_value(), 0, Int.max_value()) }, 0)
}

test "a shape that's too large even with one color is refused for that, and not for its colors" {
  huge = Shape { width: 100_000, height: 100_000, depth: 10_000 }
  expect Layout(huge, cross(3), 1) fails :bad_shape
  expect Layout(Shape { width: 10, height: 10, depth: 10 }, cross(3), 1) fails :too_many_colors(1)
}

test "a refusal of a shape gives the limit on its size" {
  message = message_of(() => Layout(Shape { width: 1 << 48 }, cross(1)))
  expect message.contains("no more than 2 GB")
}

fn expect_refused_at_once(shape: Shape, offsets: [Offset], max_colors: Int = 64) {
  expect within_limits(time: 1s, memory: 100_000_000, () => {
    expect Layout(shape, offsets, max_colors) fails :bad_shape
  }) succeeds
}

test "a shape that's far too large is refused, before it takes time or memory" {
  expect_refused_at_once(Shape { width: 100_000, height: 100_000, depth: 10_000 }, cross(3))
  expect_refused_at_once(Shape { width: 1 << 48 }, cross(1))
}

test "large shapes that fit are still planned" {
  set_time_limit(120s)
  expect Layout(Shape { width: 2049, height: 2049, depth: 2049 }, cross(3)).color_count() == 2
  expect Layout(Shape { width: 65_537, height: 65_537 }, cross(2)).color_count() == 2
  expect Layout(Shape { width: 3, height: 20_000_000 }, cross(2)).color_count() == 2
  expect Layout(Shape { width: 1 << 33 }, cross(1)).color_count() == 2
}

type Excess = rows | lanes | cells | offsets | colors

// Each of these would take at least 4 GB, and for a reason of its own.
test "a request is refused before it takes the memory, whatever makes it too large" (
  excess: Excess,
  long: Direction,
  more: u8,
) {
  set_time_limit(120s)
  times = 1 << (more % 4)
  match excess {
    :rows => {
      (rod, _) = rod_along(if long == :x { :y } else { long }, times << 29, 1)
      expect_refused_at_once(Shape { ..rod, width: 1 + more }, cross(3))
    }
    :lanes => {
      offsets = List.filled_by(64, x => Offset { x })
      expect_refused_at_once(Shape { width: 64 + more, height: times << 23 }, offsets)
    }
    :cells => expect_refused_at_once(Shape { width: 1 << 34, depth: times << 9 }, cross(3))
    :offsets => {
      offsets = List.filled_by(2000, k => Offset { x: 2 * k + 1 })
      expect_refused_at_once(Shape { width: times << 35 }, offsets)
    }
    :colors => {
      (rod, offset) = rod_along(long, 1 << 27, 100_000_000 + 2 * Int(more))
      expect_refused_at_once(plain.walled(rod, :cell), [offset], Int.max_value())
    }
  }
}

type Scale = Int where 0 <= it <= 5

// The slack is for the few translations that any layout keeps.
test "a layout takes no more memory than it's reckoned at" (
  request: Request,
  scales: (Scale, Scale),
  is_wide: Bool,
  repeats: u8,
) {
  set_time_limit(120s)
  small = request.shape()
  shape = Shape {
    ..small,
    width: small.width << (if is_wide { 20 } else { scales.0 }),
    height: small.height << (if is_wide { 0 } else { 2 * scales.1 }),
  }

  offsets = request.offsets().repeat(1 + repeats % 8)
  plan = Layout(shape, offsets, 3000)
  reckoned = 2_000_000_000 - spare(shape, offsets.size, plan.coloring)
  masks = plan.lines.sum(line => line.is_inner.size)
  expect within_limits(memory: reckoned + masks + 100_000, () => {
    _ = Layout(shape, offsets, 3000)
  }) succeeds
}
