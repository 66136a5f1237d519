// Why a coloring that works at the origin works everywhere, and which rows have each color.
part of coloring

spec fn has_every_jump(shape: Shape, offsets: [Offset], fans: [Fan]) -> Bool {
  opaque

  every offset in offsets {
    every cell: Cell {
      every other: Cell {
        if shape.reads(cell, offset, other) {
          any fan in fans { fan.joins(cell, other) }
        }
      }
    }
  }
}

proof fn Coloring.is_independent_by(self, shape: Shape, offsets: [Offset], fans: [Fan]) {
  require has_every_jump(shape, offsets, fans), every fan in fans { @tells_all_apart(fan) }
  claim @is_independent(shape, offsets)

  prove every cell: Cell {
    every other: Cell {
      if shape.has(cell)
          and shape.has(other)
          and other != cell
          and any fan in fans { fan.joins(cell, other) } {
        @color_at(cell.x, cell.y, cell.z) != @color_at(other.x, other.y, other.z)
      }
    }
  } by {
    jump = Offset { x: other.x - cell.x, y: other.y - cell.y, z: other.z - cell.z }
    prove @tells_apart(jump) and grid.is_jump(cell, jump, other)
  }
}

spec fn Coloring.tells_all_apart(self, fan: Fan) -> Bool {
  every jump: Offset {
    if fan.has(jump) and jump != Offset {} { @tells_apart(jump) }
  }
}

spec fn Coloring.tells_apart(self, jump: Offset) -> Bool {
  opaque

  every a: Cell {
    every b: Cell {
      if grid.is_jump(a, jump, b) { @color_at(a.x, a.y, a.z) != @color_at(b.x, b.y, b.z) }
    }
  }
}

proof fn Coloring.origin_speaks_for_all(self, jump: Offset) {
  claim if @color_at(jump.x, jump.y, jump.z) != 0 { @tells_apart(jump) }

  prove every a: Cell {
    every b: Cell {
      if @color_at(a.x, a.y, a.z) == @color_at(b.x, b.y, b.z) {
        @color_at(b.x - a.x, b.y - a.y, b.z - a.z) == 0
      }
    }
  } by {
    @repeats(a, b)
  }
}

// If two cells have the same color, then so have the origin and their difference.
proof fn Coloring.repeats(self, a: Cell, b: Cell) {
  require @color_at(a.x, a.y, a.z) == @color_at(b.x, b.y, b.z)
  claim @color_at(b.x - a.x, b.y - a.y, b.z - a.z) == 0

  (ay, by) = (@unslid_y(a.y, a.z), @unslid_y(b.y, b.z))
  (ax, bx) = (@unslid_x(a.x, a.y, a.z), @unslid_x(b.x, b.y, b.z))
  (a_layer, b_layer) = (a.z.floor_mod(@period_z), b.z.floor_mod(@period_z))
  (a_row, b_row) = (ay.floor_mod(@period_y), by.floor_mod(@period_y))

  // Cells of one color have the same place in their boxes.
  index_splits(a_layer * @period_y + a_row, ax.floor_mod(@period_x), @period_x)
  index_splits(b_layer * @period_y + b_row, bx.floor_mod(@period_x), @period_x)

  // So they're a whole number of storeys apart,
  same_remainder(a.z, b.z, @period_z)

  // and, once the slides are undone, a whole number of courses
  same_remainder(ay, by, @period_y)

  // and of boxes.
  same_remainder(ax, bx, @period_x)
}

proof fn same_remainder(a: Int, b: Int, period: Int) {
  require period >= 1, a.floor_mod(period) == b.floor_mod(period)
  claim (b - a).floor_mod(period) == 0
  claim (b - a).floor_div(period) == b.floor_div(period) - a.floor_div(period)
}

internal proof fn Coloring.where_color_is(self, color: Int, x: Int, y: Int, z: Int) {
  require 0 <= color < @period_x * @period_y * @period_z
  claim (@color_at(x, y, z) == color)
    == (@has_row(color, y, z) and x.floor_mod(@period_x) == @lane_of(color, y, z))

  (layer, row) = (z.floor_mod(@period_z), @unslid_y(y, z).floor_mod(@period_y))
  column = @unslid_x(x, y, z).floor_mod(@period_x)
  has_digits(color, layer, row, column, @period_y, @period_x)
  moves_remainder(x, @unslid_x(0, y, z), color, @period_x)
}

proof fn has_digits(n: Int, layer: Int, row: Int, column: Int, height: Int, width: Int) {
  require n >= 0, layer >= 0, 0 <= row < height, 0 <= column < width
  claim (n == (layer * height + row) * width + column)
    == (layer == n / (width * height) and row == n / width % height and column == n % width)

  index_splits(layer * height + row, column, width)
}

proof fn moves_remainder(a: Int, by: Int, b: Int, period: Int) {
  require period >= 1
  claim ((a + by).floor_mod(period) == b.floor_mod(period))
    == (a.floor_mod(period) == (b - by).floor_mod(period))

  remainders_agree(a + by, b, period)
  remainders_agree(a, b - by, period)
}

proof fn remainders_agree(a: Int, b: Int, period: Int) {
  require period >= 1
  claim (a.floor_mod(period) == b.floor_mod(period)) == ((b - a).floor_mod(period) == 0)
}

// This is index_splits, for a quotient of either sign.
internal proof fn splits(quotient: Int, remainder: Int, period: Int) {
  require 0 <= remainder < period
  claim (quotient * period + remainder).floor_div(period) == quotient
  claim (quotient * period + remainder).floor_mod(period) == remainder
}

internal proof fn first_with_remainder(from: Int, remainder: Int, period: Int) {
  require 0 <= remainder < period

  spec first = from + (remainder - from).floor_mod(period)
  claim first.floor_mod(period) == remainder
  claim every n in from..first { n.floor_mod(period) != remainder }
}

// The rows that have a color are period_y apart,
internal proof fn Coloring.rows_are_apart(self, color: Int, y: Int, z: Int) {
  require @has_row(color, y, z)
  claim every near in y - @period_y + 1..y + @period_y { near == y or not @has_row(color, near, z) }
}

// and each is slid along from the last.
internal proof fn Coloring.rows_repeat(self, color: Int, y: Int, z: Int, courses: Int) {
  claim @has_row(color, y + courses * @period_y, z) == @has_row(color, y, z)
  claim @lane_of(color, y + courses * @period_y, z)
    == (@lane_of(color, y, z) + courses * @course_slide_x).floor_mod(@period_x)

  (from, start) = (@unslid_y(y, z), color - @unslid_x(0, y, z))
  prove @unslid_y(y + courses * @period_y, z).floor_div(@period_y)
    == from.floor_div(@period_y) + courses
}

internal proof fn adds_remainder(a: Int, b: Int, period: Int) {
  require period >= 1
  claim (a.floor_mod(period) + b).floor_mod(period) == (a + b).floor_mod(period)
}

internal proof fn Coloring.next_row(self, color: Int, y: Int, z: Int) {
  require @has_row(color, y, z), @course_slide_x < @period_x

  spec slid = @lane_of(color, y, z) + @course_slide_x
  claim @has_row(color, y + @period_y, z)
  claim @lane_of(color, y + @period_y, z) == if slid < @period_x { slid } else { slid - @period_x }
  claim every between in y + 1..y + @period_y { not @has_row(color, between, z) }

  @rows_repeat(color, y, z, 1)
}

// If the pattern carries on from each row and layer into the next, a cell's index gives its color.
internal proof fn Coloring.carries_on(self, x: Int, y: Int, z: Int, width: Int, area: Int) {
  require @period_y == 1, @period_z == 1
  require y == 0 or @color_at(-width, 1, 0) == 0, z == 0 or @color_at(-area, 0, 1) == 0
  claim @color_at(x, y, z) == (x + y * width + z * area).floor_mod(@period_x)

  (by_row, by_layer) = (@unslid_x(-width, 1, 0), @unslid_x(-area, 0, 1))
  index = x + y * width + z * area
  prove @unslid_x(x, y, z) == index + y * by_row + z * by_layer
  adds_multiple(index, y, by_row, @period_x)
  adds_multiple(index + y * by_row, z, by_layer, @period_x)
}

internal proof fn adds_multiple(a: Int, n: Int, step: Int, period: Int) {
  require period >= 1, n == 0 or step.floor_mod(period) == 0
  claim (a + n * step).floor_mod(period) == a.floor_mod(period)
}
