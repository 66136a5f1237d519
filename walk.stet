// The one walk that `each_run`, `update` and `sweep` take through a part's pieces and their runs.
//
// A loop that calls a kernel or a visitor is proved again for each one, in a caller's project too.
// So it only goes over runs, and the loop over pieces is kept apart in `Walk.next`, which is proved
// just once. Nested in one function, they take minutes to prove for each kernel. Even handing the
// kernel to a shared loop, in place of this cursor, takes several times as long.

import ./bands { Bands, wants }
import ./layout { Layout, Run }
import ./parts { Part }
import ./pieces { Piece, are_in_line }

// A cursor over the inner cells of a part, as runs in the grid's order.
internal type Walk {
  internal readonly part: ProofOnly<Part>,
  // The part's pieces, and the number of the one that `bands` is going through.
  all: [Piece],
  number: Size,
  bands: Bands,
  // The first position of the current run, and the one after its last.
  internal readonly start: ProofOnly<Size>,
  internal readonly end: ProofOnly<Size>,
}

// It begins before the first run.
internal inline fn Walk.new(plan: Layout, part: Part, all: [Piece]) -> Walk {
  proved require all.size >= 1, are_in_line(plan, part, all, part.end)
  claim result.is_valid(plan) and result.part == part and result.end == part.start

  Walk {
    part: proof_only(part),
    all,
    number: 0,
    bands: Bands(plan, all[0], 0),
    start: proof_only(part.start),
    end: proof_only(part.start),
  }
}

// Moves on to the next run, or returns false if there are no more.
internal inline fn Walk.next(edit self, plan: Layout) -> Bool {
  proved require @is_valid(plan)
  claim @part == old @part

  // No inner cell is repeated, and none is left out before a run or after the last.
  claim old @end <= @start and every at in old @end..@start { not plan.stencil.updates(at) }
  claim if result { @is_valid(plan) and @has_run() and @start < @end } else { @start == @part.end }

  while not @bands.next(plan) {
    invariant @is_valid(plan) and @part == old @part and @end == old @end
    decreases @all.size - @number

    @number += 1
    if @number == @all.size {
      @start = proof_only(@part.end)
      return false
    }

    @bands = Bands(plan, @all[@number], 0)
  }

  run = @bands.run(plan)
  (@start, @end) = (proof_only(run.start), proof_only(run.start + run.size))
  true
}

// Returns the current run.
internal inline fn Walk.run(self, plan: Layout) -> Run {
  proved require @is_valid(plan), @has_run()
  claim plan.is_true_run(result) and result.start == @start and result.start + result.size == @end

  @bands.run(plan)
}

// This does nothing as the program runs. Its callers have to prove that they didn't stop early.
internal inline fn Walk.check_finished(self) {
  proved require @start == @part.end
}

internal spec fn Walk.cells_left(self) -> Int { @part.end - @end }

// Whether it's in one of the part's pieces, and just the inner cells after `end` are still to come.
internal spec fn Walk.is_valid(self, plan: Layout) -> Bool {
  opaque

  claim if result { @part.start <= @end <= @part.end }

  are_in_line(plan, @part, @all, @part.end)
    and @number < @all.size
    and @bands.is_valid(plan)
    and @bands.part == @all[@number].part
    and @bands.stack_extent == 0
    and @part.start <= @end <= @bands.part.end
    and (every at in @end..@bands.part.start { not plan.stencil.updates(at) })
    and every at: Int {
      @bands.is_pending(plan, at) == (at >= @end and wants(plan.stencil, @bands.part, at))
    }
}

internal spec fn Walk.has_run(self) -> Bool {
  opaque

  @bands.has_current() and every at: Int { @bands.is_current(at) == (@start <= at < @end) }
}
