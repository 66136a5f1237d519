// What follows from the definition of a cell's position.
part of tiling

// A cell is in its own color's plane.
pub proof fn Tiling.is_in_own_plane(self, index: Int) {
  require 0 <= index < @cell_count()
  claim @plane_start(@color_at(index)) <= @position(index) < @plane_start(@color_at(index) + 1)
  claim 0 <= @position(index) < @cell_count()

  @plane_size(@color_at(index))
  @count_grows(@color_at(index), index + 1, @cell_count())
}

// Of two cells, the one with the lower color comes first, or else the one with the lower index.
pub proof fn Tiling.keeps_order(self, a: Int, b: Int) {
  require 0 <= a < @cell_count(), 0 <= b < @cell_count()
  require @color_at(a) < @color_at(b) or (@color_at(a) == @color_at(b) and a < b)
  claim @position(a) < @position(b)

  if @color_at(a) == @color_at(b) {
    @count_grows(@color_at(a), a + 1, b)
  } else {
    @is_in_own_plane(a)
    @planes_in_order(@color_at(a) + 1, @color_at(b))
  }
}

// Returns the index of the cell that's stored at a position. There always is one.
pub spec fn Tiling.index_at(self, position: Int) -> Int {
  opaque

  claim if 0 <= position < @cell_count() {
    0 <= result < @cell_count() and @position(result) == position
  } by {
    @has_every_color()
  }

  color = @plane_at(position, @color_count())
  proof @plane_size(color)
  @nth_of_color(color, position - @plane_start(color), @cell_count())
}

pub proof fn Tiling.has_own_position(self, index: Int) {
  require 0 <= index < @cell_count()
  claim @index_at(@position(index)) == index

  @is_in_own_plane(index)
  other = @index_at(@position(index))
  if @color_at(other) < @color_at(index)
      or (@color_at(other) == @color_at(index) and other < index) {
    @keeps_order(other, index)
  } else {
    if other != index { @keeps_order(index, other) }
  }
}

// Searches the planes below `color` for the one that has a position.
spec fn Tiling.plane_at(self, position: Int, color: Int) -> Int {
  opaque

  decreases max(color, 0)
  claim if @plane_start(0) <= position < @plane_start(color) and color >= 0 {
    @plane_start(result) <= position < @plane_start(result + 1)
  }

  if color <= 0 or @plane_start(color - 1) <= position { return color - 1 }
  @plane_at(position, color - 1)
}

// Searches the cells before `index` for the one of this color that comes after n others.
spec fn Tiling.nth_of_color(self, color: Int, n: Int, index: Int) -> Int {
  opaque

  decreases max(index, 0)
  claim if 0 <= n < @count_before(color, index) {
    0 <= result < index and @color_at(result) == color and @count_before(color, result) == n
  }

  if index <= 0 or @count_before(color, index - 1) <= n { return index - 1 }
  @nth_of_color(color, n, index - 1)
}

pub proof fn Tiling.count_grows(self, color: Int, a: Int, b: Int) {
  require 0 <= a <= b
  claim @count_before(color, a) <= @count_before(color, b)
}

pub proof fn Tiling.plane_size(self, color: Int) {
  claim @plane_start(color + 1) == @plane_start(color) + @count_before(color, @cell_count())
}

pub proof fn Tiling.planes_in_order(self, a: Int, b: Int) {
  require a <= b
  decreases b - a
  claim @plane_start(a) <= @plane_start(b)

  if a < b { @planes_in_order(a, b - 1) }
}

pub proof fn Tiling.has_every_color(self) {
  claim @plane_start(0) == 0 and @plane_start(@color_count()) == @cell_count()
}

// A lane's cell number n comes before x if n is below the count.
pub proof fn counts_lane(x: Int, lane: Int, lanes: Int, n: Int) {
  require x >= 0, 0 <= lane < lanes
  claim (n < below(x, lane, lanes)) == (n * lanes + lane < x)
}

pub proof fn counts_next(x: Int, lane: Int, lanes: Int) {
  require x >= 0, 0 <= lane < lanes
  claim below(x + 1, lane, lanes) == below(x, lane, lanes) + Int(x % lanes == lane)
  claim below(x, x % lanes, lanes) == x / lanes and below(0, lane, lanes) == 0
}

pub proof fn Tiling.where_color_is(self, color: Int, row: Int, x: Int) {
  require 0 <= color < @color_count(), x >= 0
  claim (@color_in(row, x) == color)
    == (@has(color, row) and x % @coloring.period_x == @lane_of(color, row))

  @coloring.where_color_is(color, x, row % @height, row / @height)
}

pub proof fn Tiling.color_of_cell(self, row: Int, x: Int) {
  require row >= 0, 0 <= x < @width
  claim @color_at(row * @width + x) == @color_in(row, x)
}

proof fn Tiling.counts_in_row(self, color: Int, row: Int, x: Int) {
  require 0 <= color < @color_count(), row >= 0, 0 <= x <= @width
  decreases x
  claim @count_before(color, row * @width + x)
    == @before_row(color, row)
      + if @has(color, row) { below(x, @lane_of(color, row), @coloring.period_x) } else { 0 }

  counts_next(max(x - 1, 0), @lane_of(color, row), @coloring.period_x)
  if x > 0 {
    @counts_in_row(color, row, x - 1)
    @color_of_cell(row, x - 1)
    @where_color_is(color, row, x - 1)
  }
}

pub proof fn Tiling.counts_row(self, color: Int, row: Int) {
  require 0 <= color < @color_count(), row >= 0
  claim @before_row(color, row + 1)
    == @before_row(color, row)
      + if @has(color, row) { @strip_size(@lane_of(color, row)) } else { 0 }

  @counts_in_row(color, row, @width)
}

pub proof fn Tiling.counts_all_rows(self, color: Int) {
  claim @before_row(color, 0) == 0
  claim @plane_start(color) + @before_row(color, @row_count()) == @plane_start(color + 1)
}

pub proof fn Tiling.skips_rows(self, color: Int, a: Int, b: Int) {
  require 0 <= color < @color_count(), 0 <= a <= b, @lacks(color, a, b)
  decreases b - a
  claim @before_row(color, a) == @before_row(color, b)

  if a < b {
    @skips_rows(color, a, b - 1)
    @counts_row(color, b - 1)
  }
}

// A strip's cells are stored side by side.
pub proof fn Tiling.position_in_strip(self, row: Int, x: Int) {
  require row >= 0, 0 <= x < @width

  spec lanes = @coloring.period_x
  claim @position(row * @width + x) == @strip_start(row, x % lanes) + x / lanes
  claim @color_at(row * @width + x) == @color_in(row, x % lanes)

  color = @color_in(row, x)
  @color_of_cell(row, x)
  @where_color_is(color, row, x)
  @where_color_is(color, row, x % lanes)
  @counts_in_row(color, row, x)
  counts_next(x, 0, lanes)
}

pub proof fn Tiling.row_at(self, color: Int, y: Int, z: Int) {
  require 0 <= y < @height, z >= 0
  claim @has(color, z * @height + y) == @coloring.has_row(color, y, z)
  claim @lane_of(color, z * @height + y) == @coloring.lane_of(color, y, z)
}

pub proof fn Tiling.lacks_rows(self, color: Int, z: Int, start_y: Int, end_y: Int) {
  require z >= 0, 0 <= start_y, end_y <= @height
  require every y in start_y..end_y { not @coloring.has_row(color, y, z) }
  claim @lacks(color, z * @height + start_y, z * @height + end_y)
}

pub proof fn Tiling.lacks_layers(self, color: Int, start_z: Int, end_z: Int) {
  require start_z >= 0, every z in start_z..end_z { not @coloring.has_layer(color, z) }
  claim @lacks(color, start_z * @height, end_z * @height)
}

pub proof fn Tiling.in_plane(self, color: Int, position: Int) {
  require @plane_start(color) <= position < @plane_start(color + 1)
  claim 0 <= position < @cell_count() and @color_at(@index_at(position)) == color

  own = @color_at(@index_at(position))
  if own != color { @planes_in_order(min(own, color) + 1, max(own, color)) }
}

// Returns the planes that a grid is split into.
pub spec fn Tiling.split<T: Exact>(self, values: [T]) -> [T] {
  opaque

  require values.size == @cell_count()
  claim @is_split(values, result) by {
    prove every index in 0..values.size {
      0 <= @position(index) < values.size and @index_at(@position(index)) == index
    } by {
      @is_in_own_plane(index)
      @has_own_position(index)
    }
  }

  range_list(0, values.size).map(position => values[@index_at(position)])
}

proof fn Tiling.rows_carry_on(self) {
  require @coloring.period_y == 1, @coloring.period_z == 1
  require @height == 1 or @coloring.color_at(-@width, 1, 0) == 0
  require @depth == 1 or @coloring.color_at(-@width * @height, 0, 1) == 0
  claim @colors_take_turns()

  prove every index in 0..@cell_count() { @color_at(index) == index % @coloring.period_x } by {
    (x, row) = (index % @width, index / @width)
    (y, z) = (row % @height, row / @height)
    @coloring.carries_on(x, y, z, @width, @width * @height)
  }
}

pub proof fn Tiling.position_by_turns(self, index: Int) {
  require @colors_take_turns(), 0 <= index < @cell_count()

  spec colors = @coloring.period_x
  claim @color_at(index) == index % colors
  claim @position(index) == @plane_start(index % colors) + index / colors

  @counts_by_turns(index % colors, index)
}

pub proof fn Tiling.counts_by_turns(self, color: Int, index: Int) {
  require @colors_take_turns(), 0 <= index <= @cell_count(), 0 <= color < @coloring.period_x
  decreases index
  claim @count_before(color, index) == below(index, color, @coloring.period_x)

  if index > 0 { @counts_by_turns(color, index - 1) }
}

// A plane's positions go through the rows in order.
pub proof fn Tiling.rows_in_order(self, color: Int, row: Int) {
  require 0 <= color < @color_count(), row >= 0

  spec first = @plane_start(color) + @before_row(color, row)
  claim every at in @plane_start(color)..@plane_start(color + 1) {
    (@row_of(at) < row) == (at < first)
  }

  prove every at in @plane_start(color)..@plane_start(color + 1) {
    (@row_of(at) < row) == (at < first)
  } by {
    @in_plane(color, at)
    index = @index_at(at)
    if index < row * @width {
      @count_grows(color, index + 1, row * @width)
    } else {
      @count_grows(color, row * @width, index)
    }
  }
}

pub proof fn Tiling.locates_in_row(self, x: Int, y: Int, z: Int) {
  require @has_cell(x, y, z)

  spec (row, color, lanes) = (z * @height + y, @coloring.color_at(x, y, z), @coloring.period_x)
  claim 0 <= row < @row_count()
  claim @locate(x, y, z) == @strip_start(row, x % lanes) + x / lanes
  claim @locate(x, y, z) == @plane_start(color) + @before_row(color, row) + x / lanes

  index_splits(z, y, @height)
  @position_in_strip(row, x)
}

// Each position has one cell,
pub proof fn Tiling.has_coordinates(self, at: Int) {
  require 0 <= at < @cell_count()

  spec (x, y, z) = (@x_of(at), @y_of(at), @z_of(at))
  claim @has_cell(x, y, z) and @locate(x, y, z) == at and @row_of(at) == z * @height + y
  claim @color_of(at) == @coloring.color_at(x, y, z)
  claim @plane_start(@color_of(at)) <= at < @plane_start(@color_of(at) + 1)

  quotient_bound(@row_of(at), @height, @depth)
}

// and each cell has one position.
pub proof fn Tiling.has_position(self, x: Int, y: Int, z: Int) {
  require @has_cell(x, y, z)

  spec at = @locate(x, y, z)
  claim 0 <= at < @cell_count() and @x_of(at) == x and @y_of(at) == y and @z_of(at) == z
  claim @row_of(at) == z * @height + y and @color_of(at) == @coloring.color_at(x, y, z)
  claim @plane_start(@color_of(at)) <= at < @plane_start(@color_of(at) + 1)

  row = z * @height + y
  index_splits(z, y, @height)
  index_splits(row, x, @width)
  @has_own_position(row * @width + x)
}

pub proof fn Tiling.moves_along(self, x: Int, y: Int, z: Int, n: Int) {
  spec to = x + n * @coloring.period_x

  require @has_cell(x, y, z), n >= 0, to < @width

  claim @has_cell(to, y, z) and @locate(to, y, z) == @locate(x, y, z) + n
  claim to % @coloring.period_x == x % @coloring.period_x
    and to / @coloring.period_x == x / @coloring.period_x + n
  claim @coloring.color_at(to, y, z) == @coloring.color_at(x, y, z)

  (lanes, color) = (@coloring.period_x, @coloring.color_at(x, y, z))
  index_splits(x / lanes + n, x % lanes, lanes)
  @locates_in_row(x, y, z)
  @locates_in_row(to, y, z)
  @coloring.where_color_is(color, x, y, z)
  @coloring.where_color_is(color, to, y, z)
}

// Of two cells of one color in a layer, the one that comes first in the grid is stored first.
pub proof fn Tiling.comes_before(self, a: Int, b: Int) {
  require 0 <= a < @cell_count(), 0 <= b < @cell_count(), @color_of(a) == @color_of(b)
  require @row_of(a) < @row_of(b) or (@row_of(a) == @row_of(b) and @x_of(a) < @x_of(b))
  claim a < b
}

pub proof fn Tiling.compares_planes(self, color: Int, at: Int) {
  require 0 <= at < @cell_count()
  claim (at < @plane_start(color)) == (@color_of(at) < color)
  claim (at >= @plane_start(color + 1)) == (@color_of(at) > color)

  own = @color_of(at)
  if own != color { @planes_in_order(min(own, color) + 1, max(own, color)) }
}
