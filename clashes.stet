// The test for a *clash*, which is a cell that reads another of its own color.
//
// A pattern looks the same from every cell, so only the *jumps* from cells to their neighbors
// matter. A coloring *misses* a jump if that leads to another cell of the same color.
part of coloring

// Returns the first offset by which some cell reads another of its own color.
internal fn Coloring.first_clash(self, shape: Shape, offsets: [Offset]) -> Offset? {
  require shape.width >= 1, shape.height >= 1, shape.depth >= 1
  claim (result is none) == @is_independent(shape, offsets)

  for k, offset in offsets {
    // None of the earlier offsets clashes.
    invariant @is_independent(shape, offsets[..k])

    fans = shape.jumps(offset)
    if @missed_jump(fans) is not none {
      proof @clashes_by(shape, offsets, fans)
      return offset
    }

    proof @is_independent_by(shape, [offset], fans)
  }

  none
}

// Returns a jump that leads to another cell of the same color, if the fans have one.
//
// A pattern with n colors repeats after n cells along every axis, so a fan's later rows tell
// nothing new. It takes 2n of them to be sure, since one may be a cell that reads itself. Most
// colorings fail much sooner, so all the fans are tried a little way before any is tried further.
fn Coloring.missed_jump(self, fans: [Fan]) -> Offset? {
  claim if result is some(jump) {
    is_among(fans, jump) and @is_missed(jump.x, jump.y, jump.z)
  } else {
    every fan in fans { @tells_all_apart(fan) }
  }

  for fan in fans {
    jump = fan.at(0, 0, 0)
    if not @separates(jump) and jump != Offset {} { return jump }
  }

  enough = 2 * @color_count()
  var limit = 2
  loop {
    decreases enough - limit

    for fan in fans {
      if @missed_in_first(fan, limit) is some(jump) { return jump }
    }

    if limit == enough {
      prove every fan in fans { @tells_all_apart(fan) } by { @first_speak_for_all(fan) }
      return none
    }

    limit = min(2 * limit, enough)
  }
}

// Tries the first few of a fan's jumps along y and z, each with all of those along x.
fn Coloring.missed_in_first(self, fan: Fan, limit: Int) -> Offset? {
  claim if result is some(jump) {
    fan.has(jump) and @is_missed(jump.x, jump.y, jump.z)
  } else {
    @allows_first(fan, limit)
  }

  for k in 0..min(fan.z.count, limit) {
    for j in 0..min(fan.y.count, limit) {
      first = fan.at(0, j, k)
      if @missed_in_row(fan.x, first.y, first.z) is some(x) { return Offset { ..first, x } }
    }
  }

  none
}

// The origin's color comes at even steps along a row, so the jumps needn't be tried one by one.
inline fn Coloring.missed_in_row(self, jumps: Jumps, y: Int, z: Int) -> Int? {
  claim if result is some(x) {
    jumps.has(x) and @is_missed(x, y, z)
  } else {
    @allows_row(jumps, y, z)
  }

  x = try jumps.find(try @origin_in_row(y, z), @period_x)
  if x == 0 and y == 0 and z == 0 { none } else { x }
}

// Whether any two cells that are this far apart have different colors. The pattern looks the same
// from every cell, so it's enough to ask whether the jump from the origin is whole storeys, courses
// and boxes. The search spends its time here, and that's quicker than color_of.
fn Coloring.separates(self, jump: Offset) -> Bool {
  claim result == (@color_at(jump.x, jump.y, jump.z) != 0)

  x = @origin_in_row(jump.y, jump.z) else return true
  (jump.x - x) % @period_x != 0
}

// Returns an x at which a row has the origin's color, if it has that color at all.
inline fn Coloring.origin_in_row(self, y: Int, z: Int) -> Int? {
  claim every x: Int {
    (@color_at(x, y, z) == 0) == (result is some(at) and (x - at).floor_mod(@period_x) == 0)
  }

  if z % @period_z != 0 { return none }
  storey = z / @period_z
  unslid = y - storey * @storey_slide_y
  if unslid % @period_y != 0 { return none }
  storey * @storey_slide_x + unslid / @period_y * @course_slide_x
}
