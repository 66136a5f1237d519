// A grid's shape, and where an offset leads from each of its cells.

// The most cells that a list can hold.
pub const max_cells = 1 << 48

// A grid's values are listed row by row and then layer by layer, so x varies fastest. Along an axis
// that wraps, the last cell is followed by the first.
pub data Shape {
  width: Int,
  height: Int = 1,
  depth: Int = 1,
  wraps_x: Bool = false,
  wraps_y: Bool = false,
  wraps_z: Bool = false,
}

pub data Cell { x: Int, y: Int = 0, z: Int = 0 }

// Where a neighbor is, relative to the cell that reads it.
pub data Offset { x: Int = 0, y: Int = 0, z: Int = 0 }

// Returns none if a side is less than 1, or if no list could hold the grid.
pub fn Shape.cell_count(self) -> Size? {
  claim (result is not none)
    == (@width >= 1 and @height >= 1 and @depth >= 1 and @width * @height * @depth <= max_cells)
  claim if result is some(count) {
    @width >= 1 and @height >= 1 and @depth >= 1 and count == @width * @height * @depth
  }

  if @width < 1 or @height < 1 or @depth < 1 { return none }
  area = try @width.checked_mul(@height)
  count = try area.checked_mul(@depth)
  if count <= max_cells { count } else { none }
}

pub fn Shape.has(self, cell: Cell) -> Bool {
  0 <= cell.x < @width and 0 <= cell.y < @height and 0 <= cell.z < @depth
}

// Where a cell is among the grid's values.
pub spec fn Shape.index_of(self, cell: Cell) -> Int {
  (cell.z * @height + cell.y) * @width + cell.x
}

internal proof fn Shape.has_index(self, cell: Cell) {
  require @has(cell)

  spec index = @index_of(cell)
  claim 0 <= cell.z * @height + cell.y < @height * @depth and 0 <= index < @height * @depth * @width
  claim index % @width == cell.x and index / @width == cell.z * @height + cell.y
  claim index / @width % @height == cell.y and index / @width / @height == cell.z
}

// Returns the cell that has this index among the grid's values.
pub fn Shape.cell_at(self, index: Size) -> Cell {
  require @cell_count() is some(count) and index < count
  claim @has(result) and @index_of(result) == index

  row = index / @width
  Cell { x: index % @width, y: row % @height, z: row / @height }
}

internal data Axis { size: Int, wraps: Bool } where size >= 1

internal fn Shape.x_axis(self) -> Axis { Axis { size: @width, wraps: @wraps_x } }
internal fn Shape.y_axis(self) -> Axis { Axis { size: @height, wraps: @wraps_y } }
internal fn Shape.z_axis(self) -> Axis { Axis { size: @depth, wraps: @wraps_z } }

// Returns every distance that a step can cover inside the grid. Where the axis wraps there are two:
// one for the cells that stay short of the edge, and one for those that cross it.
internal fn Axis.jumps(self, step: Int) -> List<Int> {
  claim every from in 0..@size {
    every to in 0..@size {
      if leads_to(from, step, to, @size, @wraps) { result.has(to - from) }
    }
  }

  claim every jump in result { @has_jump(step, jump) }

  if not @wraps {
    return if -@size < step < @size { [step] } else { [] }
  }

  forward = step.floor_mod(@size)
  if forward == 0 { [0] } else { [forward, forward - @size] }
}

// Returns the step in 0..size that leads to the same place, from wherever it stays in the grid.
// That lets `Reach.after` treat both kinds of axis alike.
internal fn Axis.forward(self, step: Int) -> Size { step.floor_mod(@size) }

// Returns every difference between the coordinates of a cell and of its neighbor at this offset.
internal fn Shape.jumps(self, offset: Offset) -> List<Offset> {
  claim every cell: Cell {
    every other: Cell {
      if @reads(cell, offset, other) {
        any jump in result { is_jump(cell, jump, other) }
      }
    }
  }

  claim every jump in result { @has_jump(offset, jump) }

  var jumps = List<Offset>()
  for x in @x_axis().jumps(offset.x) {
    for y in @y_axis().jumps(offset.y) {
      for z in @z_axis().jumps(offset.z) { jumps.push(Offset { x, y, z }) }
    }
  }

  jumps
}

// Whether both cells are in the grid, and the offset leads from the first to the second.
pub spec fn Shape.reads(self, cell: Cell, offset: Offset, other: Cell) -> Bool {
  leads_to(cell.x, offset.x, other.x, @width, @wraps_x)
    and leads_to(cell.y, offset.y, other.y, @height, @wraps_y)
    and leads_to(cell.z, offset.z, other.z, @depth, @wraps_z)
}

// Whether the offset doesn't lead from this cell past an edge that's fixed.
pub spec fn Shape.can_read(self, cell: Cell, offset: Offset) -> Bool {
  (@wraps_x or 0 <= cell.x + offset.x < @width)
    and (@wraps_y or 0 <= cell.y + offset.y < @height)
    and (@wraps_z or 0 <= cell.z + offset.z < @depth)
}

spec fn leads_to(from: Int, step: Int, to: Int, size: Int, wraps: Bool) -> Bool {
  0 <= from < size
    and 0 <= to < size
    and to == if wraps { (from + step).floor_mod(size) } else { from + step }
}

internal spec fn is_jump(cell: Cell, jump: Offset, other: Cell) -> Bool {
  jump.x == other.x - cell.x and jump.y == other.y - cell.y and jump.z == other.z - cell.z
}

// Whether the step covers this distance from somewhere, as it then does from the first place it
// can.
spec fn Axis.has_jump(self, step: Int, jump: Int) -> Bool {
  leads_to(max(-jump, 0), step, max(jump, 0), @size, @wraps)
}

internal spec fn Shape.has_jump(self, offset: Offset, jump: Offset) -> Bool {
  leads_to(max(-jump.x, 0), offset.x, max(jump.x, 0), @width, @wraps_x)
    and leads_to(max(-jump.y, 0), offset.y, max(jump.y, 0), @height, @wraps_y)
    and leads_to(max(-jump.z, 0), offset.z, max(jump.z, 0), @depth, @wraps_z)
}
