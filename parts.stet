// Shares a plane among cores, in *parts* of equal size.
import ./strips
import ./tiling { Tiling }

// Some positions of a color's plane, and rows that cover them. Rows are counted through the layers.
pub data Part { color: Size, start: Size, end: Size, first_row: Size, last_row: Size }

// For each color, `rows` has the row that each part begins in.
pub type Parts { size: Size, rows: List<List<Size>> } where size > 0

// A part should take a few microseconds. Longer ones aren't given to the same core in each sweep,
// so their cells have to move between caches. These two were found by timing.
const reads_in_part = 80_000
const kernel_call_in_cells = 24

// Returns the size of a part for a sample sweep.
pub fn sample_size(offset_count: Size) -> Size {
  (reads_in_part / (offset_count + 1) + 1).round_up(64)
}

// Returns the size of a part for a caller's kernel, which takes longer for each cell of a short
// run.
pub fn kernel_size(offset_count: Size, run_size: Size) -> Size {
  cells = sample_size(offset_count)
  (cells - cells * kernel_call_in_cells / (run_size + kernel_call_in_cells)).round_up(64)
}

pub fn Parts.new(grid: Tiling, size: Size) -> Parts {
  require size > 0

  // A small grid isn't shared at all.
  if grid.width * grid.height * grid.depth <= 2 * size { return Parts { size, rows: [] } }
  var rows = List<List<Size>>()
  for color in 0..grid.coloring.color_count() { rows.push(first_rows(grid, color, size)) }
  Parts { size, rows }
}

// Returns the row that each of a color's parts begins in.
fn first_rows(grid: Tiling, color: Size, size: Size) -> List<Size> {
  require size > 0
  proved require color < grid.color_count()

  strip_sizes = strips.sizes(grid)
  var firsts = List<Size>(), cells = 0, found = strips.first(grid, color, 0)
  while found is some(strip) {
    invariant if found is some(each) { strips.is_strip(grid, color, each) }
    decreases grid.row_count() - strips.row_of(grid, found)

    cells += strip_sizes[strip.lane]
    while firsts.size * size < cells { firsts.push(strip.row) }
    found = strips.after(grid, color, strip)
  }

  firsts
}

// Calls `visit` on each part of a whole plane with its cells, on several cores if it's large.
pub inline fn Parts.each<T: Plain>(
  self,
  whole: Part,
  edit plane: [T],
  visit: pure fn(Part, edit [T]),
) {
  if plane.size <= 2 * @size { return visit(whole, edit plane) }
  rows = @rows[whole.color]
  plane.parallel_chunks(@size, (at, edit cells) => {
    (number, start) = (at / @size, whole.start + at)
    last_row = rows.get(number + 1) else whole.last_row
    visit(
      Part {
        color: whole.color,
        start,
        end: start + cells.size,
        first_row: rows[number],
        last_row,
      },
      edit cells,
    )
  })
}
