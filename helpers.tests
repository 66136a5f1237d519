// What tests of several kinds share. The slow versions of the package's work are in plain.tests.
import ./checkerboard { Layout, Offset, Shape }
import ./plain

pub fn numbered(shape: Shape) -> List<i32> {
  List.filled_by(plain.cells(shape).size, at => i32(at))
}

// Offsets that can only be met by a color for each of this many cells along a row.
pub fn reaching(lanes: Int) -> List<Offset> { List.filled_by(lanes, x => Offset { x }) }

pub fn inner_cells(plan: Layout) -> List<Bool> {
  plain.cells(plan.shape).map(cell => plain.is_inner(plan.shape, cell, plan.offsets))
}

// Returns what a user is told when a call is refused.
pub fn message_of<R, E: Shown>(call: fn() -> R fails E) -> Text {
  _ = call() catch refusal { return "{refusal}" }
  panic("not refused")
}
