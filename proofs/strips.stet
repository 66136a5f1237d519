// Why the table of strips is right.
part of strips

// The strips of the lower colors have their starts, and so have this color's before this row.
spec fn is_placed(grid: Tiling, starts: [Size], color: Int, row: Int) -> Bool {
  opaque

  lanes = grid.strips_in_row()
  starts.size == grid.row_count() * lanes and every at, start in starts {
    own = grid.color_in(at / lanes, at % lanes)
    if own < color or (own == color and at / lanes < row) {
      start == grid.strip_start(at / lanes, at % lanes)
    }
  }
}

proof fn places_strip(grid: Tiling, starts: [Size], color: Int, row: Int, start: Size) {
  require 0 <= color < grid.color_count(), 0 <= row < grid.row_count(), grid.has(color, row)
  require is_placed(grid, starts, color, row)
  require start == grid.plane_start(color) + grid.before_row(color, row)
  require grid.lane_of(color, row) < grid.strips_in_row()

  spec at = row * grid.strips_in_row() + grid.lane_of(color, row)
  claim 0 <= at < starts.size and is_placed(grid, starts.with_item_at(at, start), color, row + 1)

  lanes = grid.strips_in_row()
  index_splits(row, grid.lane_of(color, row), lanes)
  mul_monotonic(row + 1, grid.row_count(), lanes)
  grid.where_color_is(color, row, grid.lane_of(color, row))
  prove every other in 0..starts.size {
    if grid.color_in(other / lanes, other % lanes) == color and other / lanes == row { other == at }
  } by {
    grid.where_color_is(color, row, other % lanes)
  }
}

proof fn skips_empty_strip(grid: Tiling, starts: [Size], color: Int, row: Int) {
  require 0 <= color < grid.color_count(), grid.lane_of(color, row) >= grid.strips_in_row()
  require is_placed(grid, starts, color, row)
  claim is_placed(grid, starts, color, row + 1)

  lanes = grid.strips_in_row()
  prove every at in 0..starts.size {
    not (grid.color_in(at / lanes, at % lanes) == color and at / lanes == row)
  } by {
    grid.where_color_is(color, at / lanes, at % lanes)
  }
}

proof fn places_no_strips(grid: Tiling, starts: [Size], color: Int, row: Int, end_row: Int) {
  require 0 <= color < grid.color_count(), grid.lacks(color, row, end_row)
  require is_placed(grid, starts, color, row)
  claim is_placed(grid, starts, color, end_row)

  lanes = grid.strips_in_row()
  prove every at in 0..starts.size {
    if grid.color_in(at / lanes, at % lanes) == color { grid.has(color, at / lanes) }
  } by {
    grid.where_color_is(color, at / lanes, at % lanes)
  }
}

proof fn places_color(grid: Tiling, starts: [Size], color: Int) {
  require is_placed(grid, starts, color, grid.row_count())
  claim is_placed(grid, starts, color + 1, 0)
}

pub proof fn looks_up(grid: Tiling, starts: [Size], row: Int, lane: Int) {
  require are_strip_starts(grid, starts), 0 <= row < grid.row_count()
  require 0 <= lane < grid.strips_in_row()

  spec at = row * grid.strips_in_row() + lane
  claim 0 <= at < starts.size and starts[at] == grid.strip_start(row, lane)
}
