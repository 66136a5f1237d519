// What tests of several kinds share. The slow versions of the package's work are in plain.tests.
import tasks
import ./checkerboard { Layout, Offset, Shape }
import ./plain

pub fn numbered(shape: Shape) -> List<i32> {
  List.filled_by(plain.cells(shape).size, at => i32(at))
}

// Offsets that can only be met by a color for each of this many cells along a row.
pub fn reaching(lanes: Int) -> List<Offset> { List.filled_by(lanes, x => Offset { x }) }

pub fn inner_cells(plan: Layout) -> List<Bool> {
  plain.cells(plan.shape).map(cell => plain.is_inner(plan.shape, cell, plan.offsets))
}

pub type Direction = x | y | z

// Returns a rod that lies in this direction, and an offset along it.
pub fn rod_along(long: Direction, size: Int, step: Int) -> (Shape, Offset) {
  match long {
    :x => (Shape { width: size }, Offset { x: step })
    :y => (Shape { width: 1, height: size }, Offset { y: step })
    :z => (Shape { width: 1, depth: size }, Offset { z: step })
  }
}

// From every cell of a side that has 2^16 + 1, this lands in a mirror image.
pub const far = (1 << 62) + (1 << 16)

// Returns what a user is told when a call is refused.
pub fn message_of<R, E: Shown>(call: fn() -> R fails E) -> Text {
  _ = call() catch refusal { return "{refusal}" }
  panic("not refused")
}

// Does some work, and fails the test if that takes more CPU time or more bytes than it's given. A
// test counts time in steps, so the limits are the same on every machine.
pub fn within_limits<R: Copy + Owned, E: Copy>(
  time: Duration? = none,
  memory: Int = Size.max_items(),
  work: concurrent fn() -> R fails E,
) -> R {
  cpu: tasks.Cpu = if time is some(most) { :total(most) } else { :unset }
  tasks.isolated(limits: tasks.Limits { cpu, memory }, work)
}
