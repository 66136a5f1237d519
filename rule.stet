// What the vector loops of a sample sweep are given.

// How a cell of type T is worked out, by way of a sum of type F. The neighbors are added in the
// order of the offsets.
pub trait Rule<T, F> {
  start(self) -> F uses nothing
  add(self, sum: F, weight: F, value: T) -> F uses nothing
  finish(self, sum: F) -> T uses nothing
}

// All that a sweep reads, apart from the cells that it changes, which begin at position own_start.
pub data Inputs<T: Plain, F: Float, R: Plain> {
  // The planes before and after theirs.
  before: [T],
  after: [T],
  own_start: Size,
  after_start: Size,
  rule: R,
  weights: [F],
  // If there are any, a sum starts from the cell's one, in place of the rule's start.
  source_terms: [F]?,
}

// Returns the cells from a position on. If it's in their own plane, `own` finds them.
pub inline fn Inputs.cells_at(self, start: Int, size: Int, own: fn(Int) -> [T]) -> [T] {
  end = start + size
  if end <= @before.size { return @before[start..end] }
  if start >= @after_start { return @after[start - @after_start..end - @after_start] }
  own(start - @own_start)
}
