// Why a coloring that works at the origin works everywhere.
part of coloring

spec fn has_every_jump(shape: Shape, offsets: [Offset], jumps: [Offset]) -> Bool {
  opaque

  every offset in offsets {
    every cell: Cell {
      every other: Cell {
        if shape.reads(cell, offset, other) and other != cell {
          any jump in jumps { grid.is_jump(cell, jump, other) }
        }
      }
    }
  }
}

proof fn Coloring.is_independent_by(self, shape: Shape, offsets: [Offset], jumps: [Offset]) {
  require has_every_jump(shape, offsets, jumps), every jump in jumps { @tells_apart(jump) }
  claim @is_independent(shape, offsets)
}

spec fn Coloring.tells_apart(self, jump: Offset) -> Bool {
  opaque

  every a: Cell {
    every b: Cell {
      if grid.is_jump(a, jump, b) { @color_at(a.x, a.y, a.z) != @color_at(b.x, b.y, b.z) }
    }
  }
}

proof fn Coloring.origin_speaks_for_all(self, jump: Offset) {
  claim if @color_at(jump.x, jump.y, jump.z) != 0 { @tells_apart(jump) }

  prove every a: Cell {
    every b: Cell {
      if @color_at(a.x, a.y, a.z) == @color_at(b.x, b.y, b.z) {
        @color_at(b.x - a.x, b.y - a.y, b.z - a.z) == 0
      }
    }
  } by {
    @repeats(a, b)
  }
}

// If two cells have the same color, then so have the origin and their difference.
proof fn Coloring.repeats(self, a: Cell, b: Cell) {
  require @color_at(a.x, a.y, a.z) == @color_at(b.x, b.y, b.z)
  claim @color_at(b.x - a.x, b.y - a.y, b.z - a.z) == 0

  (ay, by) = (@unslid_y(a.y, a.z), @unslid_y(b.y, b.z))
  (ax, bx) = (@unslid_x(a.x, a.y, a.z), @unslid_x(b.x, b.y, b.z))
  (a_layer, b_layer) = (a.z.floor_mod(@period_z), b.z.floor_mod(@period_z))
  (a_row, b_row) = (ay.floor_mod(@period_y), by.floor_mod(@period_y))

  // Cells of one color have the same place in their boxes.
  index_splits(a_layer * @period_y + a_row, ax.floor_mod(@period_x), @period_x)
  index_splits(b_layer * @period_y + b_row, bx.floor_mod(@period_x), @period_x)

  // So they're a whole number of storeys apart,
  same_remainder(a.z, b.z, @period_z)

  // and, once the slides are undone, a whole number of courses
  same_remainder(ay, by, @period_y)

  // and of boxes.
  same_remainder(ax, bx, @period_x)
}

proof fn same_remainder(a: Int, b: Int, period: Int) {
  require period >= 1, a.floor_mod(period) == b.floor_mod(period)
  claim (b - a).floor_mod(period) == 0
  claim (b - a).floor_div(period) == b.floor_div(period) - a.floor_div(period)
}
