// Shares a plane among cores, in *parts* of equal size.
part proofs/parts

import ./strips
import ./tiling { Tiling }

// Some positions of a color's plane, and rows that cover them. Rows are counted through the layers.
pub data Part { color: Size, start: Size, end: Size, first_row: Size, last_row: Size }

// Whether the part is in its plane, has no cell outside its rows, and has every cell of the rows
// between its first and its last.
pub spec fn Part.is_valid(self, grid: Tiling) -> Bool {
  opaque

  claim if result {
    @color < grid.color_count()
      and grid.plane_start(@color) <= @start <= @end <= grid.plane_start(@color + 1)
      and @first_row <= @last_row < grid.row_count()
  }

  @color < grid.color_count()
    and grid.plane_start(@color) <= @start <= @end <= grid.plane_start(@color + 1)
    and @first_row <= @last_row < grid.row_count()
    and every at in grid.plane_start(@color)..grid.plane_start(@color + 1) {
      if @start <= at < @end {
        @first_row <= grid.row_of(at) <= @last_row
      } else {
        grid.row_of(at) <= @first_row or grid.row_of(at) >= @last_row
      }
    }
}

// For each color, `rows` has the row that each part begins in.
pub type Parts { internal readonly size: Size, rows: List<List<Size>> } where size > 0

// A part should take a few microseconds. Longer ones aren't given to the same core in each sweep,
// so their cells have to move between caches. These two were found by timing.
const reads_in_part = 80_000
const kernel_call_in_cells = 24

// Returns the size of a part for a sample sweep.
pub fn sample_size(offset_count: Size) -> Size {
  (reads_in_part / (offset_count + 1) + 1).round_up(64)
}

// Returns the size of a part for a caller's kernel, which takes longer for each cell of a short
// run.
pub fn kernel_size(offset_count: Size, run_size: Size) -> Size {
  cells = sample_size(offset_count)
  (cells - cells * kernel_call_in_cells / (run_size + kernel_call_in_cells)).round_up(64)
}

pub fn Parts.new(grid: Tiling, plane_starts: [Size], size: Size) -> Parts {
  require size > 0
  claim result.is_valid(grid)

  // A small grid isn't shared at all.
  if grid.width * grid.height * grid.depth <= 2 * size { return Parts { size, rows: [] } }
  strip_sizes = strips.sizes(grid)
  var rows = List<List<Size>>()
  for color in 0..grid.coloring.color_count() {
    count = (plane_starts[color + 1] - plane_starts[color]).ceil_div(size)
    rows.push(first_rows(grid, strip_sizes, color, size, count))
  }

  Parts { size, rows }
}

// Returns the row that each of a color's parts begins in. There are `count` of them.
fn first_rows(
  grid: Tiling,
  strip_sizes: [Size],
  color: Size,
  size: Size,
  count: Size,
) -> List<Size> {
  require size > 0
  proved require color < grid.color_count(), strips.are_sizes(grid, strip_sizes)
  claim are_first_rows(grid, color, size, result)

  var firsts = List<Size>(), cells = 0, found = strips.first(grid, color, 0)
  firsts.reserve(count)
  var next_part = 0
  proof grid.skips_rows(color, 0, strips.row_of(grid, found))
  while found is some(strip) {
    invariant if found is some(each) { strips.is_strip(grid, color, each) }
    invariant cells == grid.before_row(color, strips.row_of(grid, found))
    invariant next_part == firsts.size * size and next_part - size < cells <= next_part
    invariant every number, row in firsts { begins_in(grid, color, number * size, row) }
    decreases grid.row_count() - strips.row_of(grid, found)

    spec (row, before) = (strip.row, cells)
    proof grid.counts_row(color, row)
    cells += strip_sizes[strip.lane]
    while next_part < cells {
      firsts.push(strip.row)
      next_part += size
    }

    found = strips.after(grid, color, strip)
  }

  firsts
}

// Whether a whole plane is large enough to be cut into parts, for several cores.
internal inline fn Parts.shares(self, plane_size: Int) -> Bool { plane_size > 2 * @size }

// Returns the part that begins `at` cells into a whole plane.
internal inline fn Parts.part_at(self, _grid: Tiling, whole: Part, at: Size, size: Size) -> Part {
  require @shares(whole.end - whole.start), at % @size == 0
  require size >= 1, size == min(@size, whole.end - whole.start - at)
  proved require @is_valid(_grid), whole.is_whole(_grid)
  claim result.color == whole.color and result.start == whole.start + at
  claim result.end == result.start + size and result.is_valid(_grid)

  (rows, number, start) = (@rows[whole.color], at / @size, whole.start + at)
  last_row = rows.get(number + 1) else whole.last_row
  part = Part { color: whole.color, start, end: start + size, first_row: rows[number], last_row }
  proof cuts_part(_grid, @size, rows, whole, number, part)
  part
}

pub spec fn Part.is_whole(self, grid: Tiling) -> Bool {
  @color < grid.color_count()
    and @start == grid.plane_start(@color)
    and @end == grid.plane_start(@color + 1)
    and @first_row == 0
    and @last_row == grid.row_count() - 1
}

pub spec fn Parts.is_valid(self, grid: Tiling) -> Bool {
  opaque

  grid.cell_count() <= 2 * @size
    or (@rows.size == grid.color_count()
      and every color, firsts in @rows { are_first_rows(grid, color, @size, firsts) })
}
