// A coloring laid over a grid, and the definition of where that puts each cell.
//
// A cell's *index* is its place among the grid's values, and rows are counted through the layers.
part proofs/tiling

import ./coloring { Coloring }
import ./grid { Cell }

type Side = Int where it >= 1

// All that decides where a cell is stored.
pub data Tiling { width: Side, height: Side, depth: Side, coloring: Coloring }
  where coloring.course_slide_x < coloring.period_x

// The planes lie back to back, and each has the cells of its color in the grid's order.
pub spec fn Tiling.position(self, index: Int) -> Int {
  opaque

  @plane_start(@color_at(index)) + @count_before(@color_at(index), index)
}

pub spec fn Tiling.plane_start(self, color: Int) -> Int { @count_lower(color, @cell_count()) }

// Counts the cells before an index that have this color.
pub spec fn Tiling.count_before(self, color: Int, index: Int) -> Int {
  opaque

  claim 0 <= result <= max(index, 0)

  if index <= 0 { return 0 }
  @count_before(color, index - 1) + Int(@color_at(index - 1) == color)
}

// Counts those that have a lower one.
spec fn Tiling.count_lower(self, color: Int, index: Int) -> Int {
  opaque

  claim 0 <= result <= max(index, 0)

  if index <= 0 { return 0 }
  @count_lower(color, index - 1) + Int(@color_at(index - 1) < color)
}

pub spec fn Tiling.color_at(self, index: Int) -> Int {
  opaque

  claim 0 <= result < @color_count()

  @color_in(index / @width, index % @width)
}

pub spec fn Tiling.color_in(self, row: Int, x: Int) -> Int {
  @coloring.color_at(x, row % @height, row / @height)
}

pub spec fn Tiling.color_count(self) -> Int {
  @coloring.period_x * @coloring.period_y * @coloring.period_z
}

pub spec fn Tiling.row_count(self) -> Int { @height * @depth }
pub spec fn Tiling.cell_count(self) -> Int { @row_count() * @width }

// The cell that's stored at a position.
pub spec fn Tiling.color_of(self, position: Int) -> Int { @color_at(@index_at(position)) }
pub spec fn Tiling.row_of(self, position: Int) -> Int { @index_at(position) / @width }

pub spec fn Tiling.x_of(self, position: Int) -> Int {
  opaque

  @index_at(position) % @width
}

pub spec fn Tiling.y_of(self, position: Int) -> Int {
  opaque

  @row_of(position) % @height
}

pub spec fn Tiling.z_of(self, position: Int) -> Int {
  opaque

  @row_of(position) / @height
}

// The position of the cell that has these coordinates.
pub spec fn Tiling.locate(self, x: Int, y: Int, z: Int) -> Int {
  opaque

  @position((z * @height + y) * @width + x)
}

pub spec fn Tiling.has_cell(self, x: Int, y: Int, z: Int) -> Bool {
  0 <= x < @width and 0 <= y < @height and 0 <= z < @depth
}

// Whether the planes have each of the grid's values at its cell's position.
pub spec fn Tiling.is_split<T: Exact>(self, values: [T], planes: [T]) -> Bool {
  values.size == @cell_count()
    and planes.size == values.size
    and every index, value in values { identical(planes.get(@position(index)), value) }
}

// Returns the grid that the planes have.
pub spec fn Tiling.join<T: Exact>(self, planes: [T]) -> [T] {
  opaque

  require planes.size == @cell_count()
  claim @is_split(result, planes)

  prove every index in 0..planes.size { 0 <= @position(index) < planes.size } by {
    @is_in_own_plane(index)
  }

  range_list(0, planes.size).map(index => planes[@position(index)])
}

// Whether the colors simply take turns, all through the grid's values.
pub fn Tiling.takes_turns(self) -> Bool {
  claim if result { @colors_take_turns() }

  found = @coloring.period_y == 1
    and @coloring.period_z == 1
    and (@height == 1 or @coloring.color_of(Cell { x: -@width, y: 1 }) == 0)
    and (@depth == 1 or @coloring.color_of(Cell { x: -@width * @height, z: 1 }) == 0)
  proof if found { @rows_carry_on() }
  found
}

pub spec fn Tiling.colors_take_turns(self) -> Bool {
  opaque

  claim if result { @color_count() == @coloring.period_x }

  @color_count() == @coloring.period_x
    and every index in 0..@cell_count() { @color_at(index) == index % @coloring.period_x }
}

// Positions are worked out a row at a time. The cells of a row whose x leaves the same remainder by
// period_x all have one color. They're called a *strip*, and the remainder is its *lane*.
pub spec fn Tiling.strip_start(self, row: Int, lane: Int) -> Int {
  opaque

  @plane_start(@color_in(row, lane)) + @before_row(@color_in(row, lane), row)
}

// How many lanes have any cells, which is all of them unless the grid is narrower than its pattern.
pub inline fn Tiling.strips_in_row(self) -> Side { min(@coloring.period_x, @width) }

pub spec fn Tiling.before_row(self, color: Int, row: Int) -> Int {
  opaque

  claim result >= 0

  @count_before(color, row * @width)
}

pub spec fn Tiling.has(self, color: Int, row: Int) -> Bool {
  opaque

  @coloring.has_row(color, row % @height, row / @height)
}

pub spec fn Tiling.lane_of(self, color: Int, row: Int) -> Int {
  opaque

  claim 0 <= result < @coloring.period_x

  @coloring.lane_of(color, row % @height, row / @height)
}

pub spec fn Tiling.lacks(self, color: Int, first_row: Int, end_row: Int) -> Bool {
  every row in first_row..end_row { not @has(color, row) }
}

pub spec fn Tiling.strip_size(self, lane: Int) -> Int { below(@width, lane, @coloring.period_x) }

// Counts a lane's cells that come before x.
pub fn count_below(x: Size, lane: Size, lanes: Size) -> Size {
  claim if lane < lanes { result == below(x, lane, lanes) }

  (x + lanes - 1 - lane) / lanes
}

pub spec fn below(x: Int, lane: Int, lanes: Int) -> Int {
  opaque

  require lanes >= 1
  claim if x >= 0 and lane < lanes { result >= 0 }

  (x + lanes - 1 - lane) / lanes
}
