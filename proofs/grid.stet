// Why each jump of an offset's fans is one that some cell makes.
part of grid

internal spec fn Fan.has(self, jump: Offset) -> Bool {
  @x.has(jump.x) and @y.has(jump.y) and @z.has(jump.z)
}

// Whether it has the jump from one cell to the other.
internal spec fn Fan.joins(self, cell: Cell, other: Cell) -> Bool {
  @x.has(other.x - cell.x) and @y.has(other.y - cell.y) and @z.has(other.z - cell.z)
}

// Whether the offset covers this distance from somewhere.
internal spec fn Shape.has_jump(self, offset: Offset, jump: Offset) -> Bool {
  opaque

  any cell: Cell {
    any other: Cell { @reads(cell, offset, other) and is_jump(cell, jump, other) }
  }
}

internal spec fn Shape.has_jumps(self, offset: Offset, fan: Fan) -> Bool {
  every jump: Offset { not fan.has(jump) or @has_jump(offset, jump) }
}

proof fn Shape.covers_fan(self, offset: Offset, fan: Fan) {
  require 1 <= @width <= max_cells, 1 <= @height <= max_cells, 1 <= @depth <= max_cells
  require @x_axis().covers_all(offset.x, fan.x), @y_axis().covers_all(offset.y, fan.y)
  require @z_axis().covers_all(offset.z, fan.z)
  claim @has_jumps(offset, fan)

  prove every jump: Offset { not fan.has(jump) or @has_jump(offset, jump) } by {
    cell = Cell {
      x: @x_axis().reader(offset.x, fan.x, jump.x),
      y: @y_axis().reader(offset.y, fan.y, jump.y),
      z: @z_axis().reader(offset.z, fan.z, jump.z),
    }

    other = Cell { x: cell.x + jump.x, y: cell.y + jump.y, z: cell.z + jump.z }
    prove @reads(cell, offset, other) and is_jump(cell, jump, other)
  }
}
