// Why a coloring has a clash just if it misses one of the first few jumps of some fan.
part of coloring

// A coloring that works at the origin works everywhere.

spec fn has_every_jump(shape: Shape, offsets: [Offset], fans: [Fan]) -> Bool {
  opaque

  every offset in offsets {
    every cell: Cell {
      every other: Cell {
        if shape.reads(cell, offset, other) {
          any fan in fans { fan.joins(cell, other) }
        }
      }
    }
  }
}

proof fn Coloring.is_independent_by(self, shape: Shape, offsets: [Offset], fans: [Fan]) {
  require has_every_jump(shape, offsets, fans), every fan in fans { @tells_all_apart(fan) }
  claim @is_independent(shape, offsets)

  prove every cell: Cell {
    every other: Cell {
      if shape.has(cell)
          and shape.has(other)
          and other != cell
          and any fan in fans { fan.joins(cell, other) } {
        @color_at(cell.x, cell.y, cell.z) != @color_at(other.x, other.y, other.z)
      }
    }
  } by {
    jump = Offset { x: other.x - cell.x, y: other.y - cell.y, z: other.z - cell.z }
    prove @tells_apart(jump) and grid.is_jump(cell, jump, other)
  }
}

spec fn Coloring.tells_all_apart(self, fan: Fan) -> Bool {
  every jump: Offset {
    if fan.has(jump) and jump != Offset {} { @tells_apart(jump) }
  }
}

spec fn Coloring.tells_apart(self, jump: Offset) -> Bool {
  opaque

  every a: Cell {
    every b: Cell {
      if grid.is_jump(a, jump, b) { @color_at(a.x, a.y, a.z) != @color_at(b.x, b.y, b.z) }
    }
  }
}

proof fn Coloring.origin_speaks_for_all(self, jump: Offset) {
  claim if @color_at(jump.x, jump.y, jump.z) != 0 { @tells_apart(jump) }

  prove every a: Cell {
    every b: Cell {
      if @color_at(a.x, a.y, a.z) == @color_at(b.x, b.y, b.z) {
        @color_at(b.x - a.x, b.y - a.y, b.z - a.z) == 0
      }
    }
  } by {
    @repeats(a, b)
  }
}

// If two cells have the same color, then so have the origin and their difference.
proof fn Coloring.repeats(self, a: Cell, b: Cell) {
  require @color_at(a.x, a.y, a.z) == @color_at(b.x, b.y, b.z)
  claim @color_at(b.x - a.x, b.y - a.y, b.z - a.z) == 0

  (ay, by) = (@unslid_y(a.y, a.z), @unslid_y(b.y, b.z))
  (ax, bx) = (@unslid_x(a.x, a.y, a.z), @unslid_x(b.x, b.y, b.z))
  (a_layer, b_layer) = (a.z.floor_mod(@period_z), b.z.floor_mod(@period_z))
  (a_row, b_row) = (ay.floor_mod(@period_y), by.floor_mod(@period_y))

  // Cells of one color have the same place in their boxes.
  index_splits(a_layer * @period_y + a_row, ax.floor_mod(@period_x), @period_x)
  index_splits(b_layer * @period_y + b_row, bx.floor_mod(@period_x), @period_x)

  // So they're a whole number of storeys apart,
  remainders.same_remainder(a.z, b.z, @period_z)

  // and, once the slides are undone, a whole number of courses
  remainders.same_remainder(ay, by, @period_y)

  // and of boxes.
  remainders.same_remainder(ax, bx, @period_x)
}

// A jump that's missed is a clash.

spec fn has_only_jumps(shape: Shape, offsets: [Offset], fans: [Fan]) -> Bool {
  every fan in fans {
    every jump: Offset {
      not fan.has(jump) or any offset in offsets { shape.has_jump(offset, jump) }
    }
  }
}

spec fn is_among(fans: [Fan], jump: Offset) -> Bool {
  jump != Offset {} and any fan in fans { fan.has(jump) }
}

spec fn Coloring.misses_one_of(self, fans: [Fan]) -> Bool {
  opaque

  any fan in fans { @misses(fan) }
}

spec fn Coloring.misses(self, fan: Fan) -> Bool {
  any jump: Offset {
    fan.has(jump) and jump != Offset {} and @color_at(jump.x, jump.y, jump.z) == 0
  }
}

// Whether the jump is this many boxes, courses and storeys.
spec fn Coloring.spans(self, jump: Offset, boxes: Int, courses: Int, storeys: Int) -> Bool {
  jump.z == storeys * @period_z
    and jump.y == courses * @period_y + storeys * @storey_slide_y
    and jump.x == boxes * @period_x + courses * @course_slide_x + storeys * @storey_slide_x
}

// Such a jump leads from any cell to another of its color,
proof fn Coloring.comes_back(
  self,
  from: Cell,
  jump: Offset,
  boxes: Int,
  courses: Int,
  storeys: Int,
) {
  require @spans(jump, boxes, courses, storeys)

  spec (x, y, z) = (from.x + jump.x, from.y + jump.y, from.z + jump.z)
  claim @color_at(x, y, z) == @color_at(from.x, from.y, from.z)

  remainders.adds_periods(from.z, storeys, @period_z)
  remainders.adds_periods(@unslid_y(from.y, from.z), courses, @period_y)
  remainders.adds_periods(@unslid_x(from.x, from.y, from.z), boxes, @period_x)
}

// and so is every jump that leads from the origin to its color.
spec fn Coloring.steps_in(self, jump: Offset) -> (Int, Int, Int) {
  opaque

  require @color_at(jump.x, jump.y, jump.z) == 0
  claim @spans(jump, result.0, result.1, result.2)

  (
    @unslid_x(jump.x, jump.y, jump.z).floor_div(@period_x),
    @unslid_y(jump.y, jump.z).floor_div(@period_y),
    jump.z.floor_div(@period_z),
  )
}

proof fn Coloring.clashes(
  self,
  shape: Shape,
  offsets: [Offset],
  jump: Offset,
  boxes: Int,
  courses: Int,
  storeys: Int,
) {
  require jump != Offset {}, any offset in offsets { shape.has_jump(offset, jump) }
  require @spans(jump, boxes, courses, storeys)
  claim not @is_independent(shape, offsets)

  prove every cell: Cell {
    @color_at(cell.x + jump.x, cell.y + jump.y, cell.z + jump.z)
      == @color_at(cell.x, cell.y, cell.z)
  } by {
    @comes_back(cell, jump, boxes, courses, storeys)
  }
}

proof fn Coloring.clashes_by(self, shape: Shape, offsets: [Offset], fans: [Fan]) {
  require has_only_jumps(shape, offsets, fans), @misses_one_of(fans)
  claim not @is_independent(shape, offsets)

  prove every jump: Offset {
    if jump != Offset {}
        and (any offset in offsets { shape.has_jump(offset, jump) })
        and @color_at(jump.x, jump.y, jump.z) == 0 {
      not @is_independent(shape, offsets)
    }
  } by {
    (boxes, courses, storeys) = @steps_in(jump)
    @clashes(shape, offsets, jump, boxes, courses, storeys)
  }
}

// A fan's first few jumps speak for all of them.

// Whether this jump leads to another cell of the same color. A cell may read itself.
spec fn Coloring.is_missed(self, x: Int, y: Int, z: Int) -> Bool {
  (x != 0 or y != 0 or z != 0) and @color_at(x, y, z) == 0
}

spec fn Coloring.allows_first(self, fan: Fan, limit: Int) -> Bool {
  every k in 0..min(fan.z.count, limit) {
    every j in 0..min(fan.y.count, limit) {
      @allows_row(fan.x, fan.y.first - 2 * j, fan.z.first - 2 * k)
    }
  }
}

spec fn Coloring.allows_row(self, jumps: Jumps, y: Int, z: Int) -> Bool {
  opaque

  every x: Int { not (jumps.has(x) and @is_missed(x, y, z)) }
}

// The pattern repeats along every axis after as many cells as it has colors.
proof fn Coloring.repeats_after_count(self, x: Int, y: Int, z: Int, a: Int, b: Int, c: Int) {
  spec count = @period_x * @period_y * @period_z
  claim @color_at(x + a * count, y + b * count, z + c * count) == @color_at(x, y, z)

  (to_x, to_y, to_z) = (x + a * count, y + b * count, z + c * count)
  storeys = c * @period_x * @period_y
  courses = b * @period_x * @period_z - c * @period_x * @storey_slide_y
  boxes = a * @period_y * @period_z
    - c * @period_y * @storey_slide_x
    - (b * @period_z - c * @storey_slide_y) * @course_slide_x
  remainders.adds_periods(z, storeys, @period_z)
  prove @unslid_y(to_y, to_z) == @unslid_y(y, z) + courses * @period_y
  remainders.adds_periods(@unslid_y(y, z), courses, @period_y)
  remainders.adds_periods(@unslid_x(x, y, z), boxes, @period_x)
}

// Returns how many times `count` to go back from jump number i, to come to one of the first
// 2 * count. That one isn't 0 unless it's the very same jump.
spec fn turns_back(first: Int, i: Int, count: Int) -> Int {
  opaque

  require count >= 1, i >= 0
  claim 0 <= i - result * count <= min(i, 2 * count - 1)
  claim first != 2 * (i - result * count) or first == 2 * i

  if i < 2 * count { return 0 }
  if first == 2 * (i % count) { i / count - 1 } else { i / count }
}

proof fn Coloring.first_speak_for_all(self, fan: Fan) {
  spec count = @period_x * @period_y * @period_z

  require @allows_first(fan, 2 * count)

  claim @tells_all_apart(fan)

  prove every jump: Offset {
    if fan.has(jump) and jump != Offset {} { @tells_apart(jump) }
  } by {
    (j, k) = ((fan.y.first - jump.y) / 2, (fan.z.first - jump.z) / 2)
    b = turns_back(fan.y.first, j, count)
    c = turns_back(fan.z.first, k, count)
    (y, z) = (fan.y.first - 2 * (j - b * count), fan.z.first - 2 * (k - c * count))
    prove @allows_row(fan.x, y, z)
    @repeats_after_count(jump.x, jump.y, jump.z, 0, 2 * b, 2 * c)
    @origin_speaks_for_all(jump)
  }
}
