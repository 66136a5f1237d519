// Why a step is the same distance from every coordinate between two cuts.
part of stencil

// The first coordinate from which step number k wraps.
spec fn Reach.wraps_at(self, k: Int) -> Int {
  @axis.size - (@steps.get(k) else 0).floor_mod(@axis.size)
}

proof fn Reach.is_even_between_wraps(self, start: Int, end: Int) {
  require every from in start..end { @is_inner(from) }
  require every k in 0..@steps.size { @wraps_at(k) <= start or @wraps_at(k) >= end }
  claim @is_even(start, end)
}

internal proof fn Reach.moves_evenly(self, start: Int, end: Int, a: Int, b: Int) {
  require @is_even(start, end), start <= a < end, start <= b < end
  claim @is_inner(a) and @is_inner(b)
  claim every k in 0..@steps.size { @to(b, k) - b == @to(a, k) - a }
}

internal proof fn Reach.is_even_within(self, start: Int, end: Int, a: Int, b: Int) {
  require @is_even(start, end), start <= a, b <= end
  claim @is_even(a, b)
}

internal proof fn Reach.stays_inside(self, from: Int) {
  require 0 <= from < @axis.size
  claim @is_inner(from)
    == every k in 0..@steps.size { @axis.wraps or 0 <= from + @steps[k] < @axis.size }
  claim every k, step in @steps { @to(from, k) == (from + step).floor_mod(@axis.size) }
  claim every k, step in @steps {
    if 0 <= from + step < @axis.size { @to(from, k) == from + step }
  }
}
