// Cuts a plane into *pieces* between its runs, if there's no room to translate a whole cycle of
// them at once. That's for `each_run` and `update`. The other sweeps only take a small part at a
// time.

import ./layout { Layout }
import ./parts { Part }
import ./strips { Strip }
import ./tiling
import ./translation { Span }

// A part, and the most runs that any cycle of it has, which says how much room it needs.
internal data Piece { part: Part, most_runs: Size }

const runs_in_piece = 64

// Returns a part as one piece, however many runs it has.
internal inline fn uncut(plan: Layout, part: Part) -> Piece {
  Piece { part, most_runs: plan.translation.most_runs }
}

// Returns a whole plane's pieces, in order. Usually there's just one, and never none.
internal fn of(plan: Layout, whole: Part) -> List<Piece> {
  proved require whole.is_whole(plan.tiling), whole.is_valid(plan.tiling)
  claim result.size >= 1 and are_in_line(plan, whole, result, whole.end)
  claim terminates

  if plan.translation.most_runs <= plan.translation.room { return [uncut(plan, whole)] }
  if whole.start == whole.end { return [uncut(plan, Part { ..whole, last_row: 0 })] }

  (grid, color) = (plan.tiling, whole.color)
  var all = List<Piece>(), start = whole.start, found = strips.first(grid, color, 0)
  proof grid.skips_rows(color, 0, strips.row_of(grid, found))
  while found is some(strip) {
    invariant if found is some(each) { strips.is_strip(grid, color, each) }
    invariant start == whole.start + grid.before_row(color, strips.row_of(grid, found))

    // The pieces so far cover the rows before this strip's.
    invariant are_in_line(plan, whole, all, start)
    decreases grid.row_count() - strips.row_of(grid, found)

    spec row = strip.row
    proof grid.counts_row(color, row)
    end = start + tiling.count_below(grid.width, strip.lane, grid.coloring.period_x)
    add_row(edit all, plan, whole, strip, start, end)
    (start, found) = (end, strips.after(grid, color, strip))
  }

  proof grid.counts_all_rows(color)
  all
}

// Adds the pieces of the strip that's between these positions.
fn add_row(edit all: List<Piece>, plan: Layout, whole: Part, strip: Strip, start: Size, end: Size) {
  spec grid = plan.tiling
  proved require whole.is_whole(grid), strip.row < grid.row_count(), start <= end
  proved require start == whole.start + grid.before_row(whole.color, strip.row)
  proved require end == whole.start + grid.before_row(whole.color, strip.row + 1)
  proved require are_in_line(plan, whole, all, start)
  claim are_in_line(plan, whole, all, end)

  var at = start
  while at < end {
    invariant start <= at <= end and are_in_line(plan, whole, all, at)
    decreases end - at

    (cut, most_runs) = next_cut(plan.translation.spans[strip.lane], at - start, end - start)
    next = start + cut
    if not (at < next <= end) { panic("each piece has some of its strip") }
    part = Part {
      color: whole.color,
      start: at,
      end: next,
      first_row: strip.row,
      last_row: strip.row,
    }

    proof part.is_valid_in_row(grid)
    all.push(Piece { part, most_runs })
    at = next
  }
}

// Returns the cell of a strip that a piece ends before, if it begins at `first`, and how many runs
// it has.
fn next_cut(spans: [Span], first: Size, strip_size: Size) -> (Size, Size) {
  var runs: Size = 0
  for span in spans[spans.partition_point(span => span.first + span.size <= first)..] {
    from = max(span.first, first)
    count = span.runs_in(span.first + span.size - from)
    if runs + count > runs_in_piece { return (from + runs_in_piece - runs, runs_in_piece) }
    runs += count
  }

  (strip_size, runs)
}

// Whether the pieces go from the start of the plane to this position, with no gaps.
internal spec fn are_in_line(plan: Layout, whole: Part, all: [Piece], end: Int) -> Bool {
  reached(whole, all, all.size) == end and every number, piece in all {
    piece.part.is_valid(plan.tiling)
      and piece.part.color == whole.color
      and piece.part.start == reached(whole, all, number)
      and whole.start <= piece.part.start
      and piece.part.end <= end
  }
}

// The position that the first few pieces come up to.
internal spec fn reached(whole: Part, all: [Piece], count: Int) -> Int {
  if 1 <= count <= all.size { all[count - 1].part.end } else { whole.start }
}
