// A grid's shape, and where an offset leads from each of its cells.
part proofs/grid

import ./axis { Axis, End, Jumps, follow, max_cells }

// A grid's values are listed row by row and then layer by layer, so x varies fastest. Along an axis
// that wraps, the last cell is followed by the first. Any other has a low end, at 0, and a high
// one.
pub data Shape {
  width: Int,
  height: Int = 1,
  depth: Int = 1,
  wraps_x: Bool = false,
  wraps_y: Bool = false,
  wraps_z: Bool = false,
  low_x: End = :fixed,
  high_x: End = :fixed,
  low_y: End = :fixed,
  high_y: End = :fixed,
  low_z: End = :fixed,
  high_z: End = :fixed,
}

pub data Cell { x: Int, y: Int = 0, z: Int = 0 }

// Where a neighbor is, relative to the cell that reads it.
pub data Offset { x: Int = 0, y: Int = 0, z: Int = 0 }

// Returns none if a side is less than 1, or if no list could hold the grid.
pub fn Shape.cell_count(self) -> Size? {
  claim (result is not none)
    == (@width >= 1 and @height >= 1 and @depth >= 1 and @width * @height * @depth <= max_cells)
  claim if result is some(count) {
    @width >= 1 and @height >= 1 and @depth >= 1 and count == @width * @height * @depth
  }

  if @width < 1 or @height < 1 or @depth < 1 { return none }
  area = try @width.checked_mul(@height)
  count = try area.checked_mul(@depth)
  if count <= max_cells { count } else { none }
}

// Whether some axis both wraps and mirrors, which no layout allows.
pub fn Shape.wraps_and_mirrors(self) -> Bool {
  (@wraps_x and (@low_x != :fixed or @high_x != :fixed))
    or (@wraps_y and (@low_y != :fixed or @high_y != :fixed))
    or (@wraps_z and (@low_z != :fixed or @high_z != :fixed))
}

pub fn Shape.has(self, cell: Cell) -> Bool {
  0 <= cell.x < @width and 0 <= cell.y < @height and 0 <= cell.z < @depth
}

// Where a cell is among the grid's values.
pub spec fn Shape.index_of(self, cell: Cell) -> Int {
  (cell.z * @height + cell.y) * @width + cell.x
}

internal proof fn Shape.has_index(self, cell: Cell) {
  require @has(cell)

  spec index = @index_of(cell)
  claim 0 <= cell.z * @height + cell.y < @height * @depth and 0 <= index < @height * @depth * @width
  claim index % @width == cell.x and index / @width == cell.z * @height + cell.y
  claim index / @width % @height == cell.y and index / @width / @height == cell.z
}

// Returns the cell that has this index among the grid's values.
pub fn Shape.cell_at(self, index: Size) -> Cell {
  require @cell_count() is some(count) and index < count
  claim @has(result) and @index_of(result) == index

  row = index / @width
  Cell { x: index % @width, y: row % @height, z: row / @height }
}

internal fn Shape.x_axis(self) -> Axis {
  Axis { size: @width, wraps: @wraps_x, low: @low_x, high: @high_x }
}

internal fn Shape.y_axis(self) -> Axis {
  Axis { size: @height, wraps: @wraps_y, low: @low_y, high: @high_y }
}

internal fn Shape.z_axis(self) -> Axis {
  Axis { size: @depth, wraps: @wraps_z, low: @low_z, high: @high_z }
}

// Each jump along x, with each along y and each along z. Without mirrors that's just one, but a
// huge offset that's reflected may have one for every cell, so they aren't listed.
internal data Fan { x: Jumps, y: Jumps, z: Jumps }

// Whether some cell reads itself.
internal fn Fan.has_zero(self) -> Bool { @x.has_zero() and @y.has_zero() and @z.has_zero() }

internal fn Fan.at(self, i: Size, j: Size, k: Size) -> Offset {
  Offset { x: @x.first - 2 * i, y: @y.first - 2 * j, z: @z.first - 2 * k }
}

// Returns every difference between the coordinates of a cell and of its neighbor at this offset.
internal fn Shape.jumps(self, offset: Offset) -> List<Fan> {
  claim every cell: Cell {
    every other: Cell {
      if @reads(cell, offset, other) {
        any fan in result { fan.joins(cell, other) }
      }
    }
  }

  claim every fan in result { @has_jumps(offset, fan) }

  (xs, ys, zs) = (@x_axis().jumps(offset.x), @y_axis().jumps(offset.y), @z_axis().jumps(offset.z))
  fans = combine(xs, ys, zs)
  prove every fan in fans { @has_jumps(offset, fan) } by { @covers_fan(offset, fan) }
  fans
}

fn combine(xs: [Jumps], ys: [Jumps], zs: [Jumps]) -> List<Fan> {
  claim every x in xs {
    every y in ys {
      every z in zs { result.has(Fan { x, y, z }) }
    }
  }

  claim every fan in result { xs.has(fan.x) and ys.has(fan.y) and zs.has(fan.z) }

  var fans = List<Fan>()
  for x in xs {
    for y in ys {
      for z in zs { fans.push(Fan { x, y, z }) }
    }
  }

  fans
}

// Whether both cells are in the grid, and the offset leads from the first to the second.
pub spec fn Shape.reads(self, cell: Cell, offset: Offset, other: Cell) -> Bool {
  @has(cell)
    and @follow_x(cell.x + offset.x) == other.x
    and @follow_y(cell.y + offset.y) == other.y
    and @follow_z(cell.z + offset.z) == other.z
}

// Whether the offset doesn't lead from this cell past an end that's fixed.
pub spec fn Shape.can_read(self, cell: Cell, offset: Offset) -> Bool {
  @follow_x(cell.x + offset.x) is not none
    and @follow_y(cell.y + offset.y) is not none
    and @follow_z(cell.z + offset.z) is not none
}

pub spec fn Shape.follow_x(self, x: Int) -> Int? { follow(x, @width, @wraps_x, @low_x, @high_x) }
pub spec fn Shape.follow_y(self, y: Int) -> Int? { follow(y, @height, @wraps_y, @low_y, @high_y) }
pub spec fn Shape.follow_z(self, z: Int) -> Int? { follow(z, @depth, @wraps_z, @low_z, @high_z) }

internal spec fn is_jump(cell: Cell, jump: Offset, other: Cell) -> Bool {
  jump.x == other.x - cell.x and jump.y == other.y - cell.y and jump.z == other.z - cell.z
}
