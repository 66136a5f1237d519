// Why a step is the same distance from every coordinate between two cuts.
part of stencil

// The first coordinates from which step number k lands past the cells, and past their image.
spec fn AxisSteps.turns_at(self, k: Int) -> Int { @axis.reflected(@steps.get(k) else 0).0 }
spec fn AxisSteps.turns_back_at(self, k: Int) -> Int { @axis.reflected(@steps.get(k) else 0).1 }

proof fn AxisSteps.is_stretch_between_turns(self, start: Size, end: Size) {
  require every from in start..end { @is_inner(from) }
  require every k in 0..@steps.size { @turns_at(k) <= start or @turns_at(k) >= end }
  require every k in 0..@steps.size { @turns_back_at(k) <= start or @turns_back_at(k) >= end }
  claim @is_stretch(start, end, @is_reversed(start, end))

  if not @is_reversed(start, end) {
    prove every from in start..end {
      every k in 0..@steps.size { @to(from, k) - from == @to(start, k) - start }
    } by {
      @axis.takes_step(from, @steps[k])
      @axis.takes_step(start, @steps[k])
    }
  }
}

internal proof fn AxisSteps.moves_evenly(self, start: Int, end: Int, a: Int, b: Int) {
  require @is_even(start, end), start <= a < end, start <= b < end
  claim @is_inner(a) and @is_inner(b)
  claim every k in 0..@steps.size { @to(b, k) - b == @to(a, k) - a }
}

internal proof fn AxisSteps.is_even_within(self, start: Int, end: Int, a: Int, b: Int) {
  require @is_even(start, end), start <= a, b <= end
  claim @is_even(a, b)
}

internal proof fn AxisSteps.stays_inside(self, from: Int) {
  require 0 <= from < @axis.size
  claim @is_inner(from) == every k in 0..@steps.size { @axis.follow(from + @steps[k]) is not none }
  claim every k, step in @steps { @to(from, k) == (@axis.follow(from + step) else 0) }
  claim every k, step in @steps {
    if 0 <= from + step < @axis.size { @to(from, k) == from + step }
  }
}
