// Why the search passes over no coloring that would do.
//
// The cells that have the origin's color form a lattice, and a coloring fails just if a jump is in
// it. Each coloring has a *normal* one, which the search tries, and which fails on no other jumps.
part of coloring

spec fn are_among(fans: [Fan], jumps: [Offset]) -> Bool {
  every jump in jumps { is_among(fans, jump) }
}

spec fn Coloring.has_colors(self, count: Int) -> Bool { @period_x * @period_y * @period_z == count }

spec fn Coloring.has_box_of(self, other: Coloring) -> Bool {
  @period_x == other.period_x and @period_y == other.period_y and @period_z == other.period_z
}

spec fn Coloring.is_normal(self, shape: Shape) -> Bool {
  @course_slide_x < @period_x
    and @storey_slide_x < @period_x
    and @storey_slide_y < @period_y
    and (shape.height != 1 or (@period_y == 1 and @course_slide_x == 0))
    and (shape.depth != 1 or (@period_z == 1 and @storey_slide_x == 0 and @storey_slide_y == 0))
}

// Whether each normal way to lay the box fails, if its slides come before these.
spec fn all_miss_before(box: Coloring, shape: Shape, fans: [Fan], end: (Int, Int, Int)) -> Bool {
  every coloring: Coloring {
    slides =
      (Int(coloring.course_slide_x), Int(coloring.storey_slide_y), Int(coloring.storey_slide_x))
    if coloring.has_box_of(box) and coloring.is_normal(shape) and slides < end {
      coloring.misses_one_of(fans)
    }
  }
}

// On an axis with one cell, the period is moved to another axis, where it keeps no fewer cells
// apart.
spec fn Coloring.normal(self, shape: Shape) -> Coloring {
  require @period_x * @period_y * @period_z <= 1 << 56

  (x, y, z) = (@period_x, @period_y, @period_z)
  if shape.height == 1 and shape.depth == 1 { return Coloring { period_x: x * y * z } }
  if shape.height == 1 {
    slide = y * @storey_slide_x - @storey_slide_y * @course_slide_x
    return Coloring { period_x: x, period_z: y * z, storey_slide_x: slide.floor_mod(x) }
  }

  if shape.depth == 1 {
    return Coloring { period_x: x, period_y: y * z, course_slide_x: (z * @course_slide_x) % x }
  }

  Coloring {
    ..self,
    course_slide_x: @course_slide_x % x,
    storey_slide_x: (@storey_slide_x - @storey_slide_y / y * @course_slide_x).floor_mod(x),
    storey_slide_y: @storey_slide_y % y,
  }
}

proof fn Coloring.fails_with_normal(self, shape: Shape, offsets: [Offset], jump: Offset) {
  require @period_x * @period_y * @period_z <= 1 << 56
  require jump != Offset {}, any offset in offsets { shape.has_jump(offset, jump) }
  require @normal(shape).color_at(jump.x, jump.y, jump.z) == 0
  claim not @is_independent(shape, offsets)

  (x, y, z) = (@period_x, @period_y, @period_z)
  (boxes, courses, storeys) = @normal(shape).steps_in(jump)
  if shape.height == 1 and shape.depth == 1 {
    @clashes(shape, offsets, jump, boxes * y * z, 0, 0)
  } else if shape.height == 1 {
    whole = (y * @storey_slide_x - @storey_slide_y * @course_slide_x).floor_div(x)
    @clashes(shape, offsets, jump, boxes - storeys * whole, -storeys * @storey_slide_y, storeys * y)
  } else if shape.depth == 1 {
    @clashes(shape, offsets, jump, boxes - courses * (z * @course_slide_x / x), courses * z, 0)
  } else {
    rows = @storey_slide_y / y
    whole = (@storey_slide_x - rows * @course_slide_x).floor_div(x)
    along = boxes - courses * (@course_slide_x / x) - storeys * whole
    @clashes(shape, offsets, jump, along, courses - storeys * rows, storeys)
  }
}

// If every normal coloring with one more color fails, then so does every other with that many.
proof fn rules_out(shape: Shape, offsets: [Offset], fans: [Fan], count: Int) {
  require count <= 1 << 56, has_only_jumps(shape, offsets, fans)
  require needs_more_colors(shape, offsets, count - 1)
  require every coloring: Coloring {
    if coloring.has_colors(count) and coloring.is_normal(shape) { coloring.misses_one_of(fans) }
  }

  claim needs_more_colors(shape, offsets, count)

  prove every rival: Coloring {
    if rival.has_colors(count) { not rival.is_independent(shape, offsets) }
  } by {
    normal = rival.normal(shape)
    prove normal.has_colors(count) and normal.is_normal(shape)
    prove every jump: Offset {
      if jump != Offset {}
          and (any offset in offsets { shape.has_jump(offset, jump) })
          and normal.color_at(jump.x, jump.y, jump.z) == 0 {
        not rival.is_independent(shape, offsets)
      }
    } by {
      rival.fails_with_normal(shape, offsets, jump)
    }
  }
}
