// Times the planning of far offsets, long stencils and the largest layouts that the limit allows.
// It fails if one gets the wrong answer, or takes more memory than it's given here.
import checkerboard { Layout, Offset, Shape }
import tasks
import ./common { Disagreement, cross, cube, walled }

type Answer = colors(Int) | too_many_colors | bad_shape

fn plan(shape: Shape, offsets: [Offset], max_colors: Int) -> Answer {
  layout = Layout(shape, offsets, max_colors) catch refusal {
    return if refusal is :bad_shape { :bad_shape } else { :too_many_colors }
  }

  :colors(layout.color_count())
}

fn time(
  name: Str,
  shape: Shape,
  offsets: [Offset],
  expected: Answer,
  megabytes: Int,
  max_colors: Int = 64,
) {
  start = Clock.monotonic()
  limits = tasks.Limits { memory: megabytes * 1_000_000 }
  answer = tasks.isolated(limits: limits, () => plan(shape, offsets, max_colors))
  Console.print(
    "{name.pad_end(36)}{"{(Clock.monotonic() - start).ms()}".pad_start(6)} ms  {answer}"
  )
  if answer != expected { fail Disagreement { what: name } }
}

fn odd_steps(count: Int) -> List<Offset> { List.filled_by(count, k => Offset { x: 2 * k + 1 }) }

fn main() {
  far = List
    .filled_by(125, k => Offset { x: 98 + k % 5, y: 98 + k / 5 % 5, z: 98 + k / 25 })
    .filter(offset => (offset.x + offset.y + offset.z) % 2 == 1)
  box = walled(cube(257), :cell, :cell)
  time("63 far offsets, refused", box, far + [Offset { y: 100 }], :too_many_colors, 10)
  time("63 far offsets", box, far + [Offset { y: 60 }], :colors(62), 10)

  (rod, no_limit) = (walled(Shape { width: 1_000_000 }, :cell, :cell), Int.max_value())
  time("a far offset on a rod", rod, [Offset { x: 300_000 }], :colors(150_001), 200, no_limit)
  time("the farthest", rod, [Offset { x: 999_998 }], :colors(500_001), 500, no_limit)

  ring = Shape { width: 1 << 20, wraps_x: true }
  time("half a million offsets on a ring", ring, odd_steps(1 << 19), :colors(2), 500)

  time("the most rows", Shape { width: 3, height: 124_970_000 }, cross[..4], :colors(2), 2200)
  time("too many rows", Shape { width: 3, height: 124_971_000 }, cross[..4], :bad_shape, 1)
  time("a cube near the limit", cube(7800), cross, :colors(2), 2200)
  time("a rod near the limit", Shape { width: 2_730_000_000_000 }, cross[..2], :colors(2), 2200)
  time("one with 1,300 offsets", Shape { width: 7_900_000_000 }, odd_steps(1300), :colors(2), 2200)
}
