// Why each part has the right rows.
part of parts

spec fn are_first_rows(grid: Tiling, color: Int, size: Int, firsts: [Size]) -> Bool {
  opaque

  (firsts.size - 1) * size < grid.before_row(color, grid.row_count())
    and grid.before_row(color, grid.row_count()) <= firsts.size * size
    and every number, row in firsts { begins_in(grid, color, number * size, row) }
}

// Whether a plane's cell number n is in this row.
spec fn begins_in(grid: Tiling, color: Int, n: Int, row: Int) -> Bool {
  0 <= row < grid.row_count() and grid.before_row(color, row) <= n < grid.before_row(color, row + 1)
}

proof fn cuts_part(grid: Tiling, size: Int, firsts: [Size], whole: Part, number: Int, part: Part) {
  require size > 0, are_first_rows(grid, whole.color, size, firsts), whole.is_whole(grid)
  require 0 <= number < firsts.size, part.color == whole.color
  require part.start == whole.start + number * size, part.end == min(part.start + size, whole.end)
  require part.first_row == firsts[number]
  require part.last_row == (firsts.get(number + 1) else whole.last_row)
  claim part.is_valid(grid)

  grid.counts_all_rows(part.color)
  prove begins_in(grid, part.color, number * size, part.first_row)
  prove if number + 1 < firsts.size {
    begins_in(grid, part.color, (number + 1) * size, part.last_row)
  }

  grid.rows_in_order(part.color, part.first_row)
  grid.rows_in_order(part.color, part.first_row + 1)
  grid.rows_in_order(part.color, part.last_row)
  grid.rows_in_order(part.color, part.last_row + 1)
  prove part.start < whole.end and grid.row_of(part.start) == part.first_row
  prove part.first_row <= part.last_row
}

// Any of the cells that a color has in one row make a part.
pub proof fn Part.is_valid_in_row(self, grid: Tiling) {
  spec first = grid.plane_start(@color)

  require @color < grid.color_count(),
    @first_row == @last_row,
    @last_row < grid.row_count(),
    @start <= @end
  require first + grid.before_row(@color, @first_row) <= @start
  require @end <= first + grid.before_row(@color, @first_row + 1)

  claim @is_valid(grid)

  grid.counts_all_rows(@color)
  grid.rows_in_order(@color, @first_row)
  grid.rows_in_order(@color, @first_row + 1)
}
