// Repeating colorings of a grid, and the search for one in which no cell reads its own color.
part proofs/coloring, proofs/fan, proofs/search

import ./axis { Jumps }
import ./grid { Cell, Fan, Offset, Shape }

pub type Period = Int where it >= 1

// A box with a different color in each cell, which is repeated like the bricks of a wall. Each
// course of boxes is slid along x, and each storey of courses along x and y. A checkerboard is a
// box of 2 by 1 whose courses slide by 1.
//
// This is the Hermite normal form of a lattice. So it can express, in exactly one way, every
// coloring in which each color is a shifted copy of one lattice.
pub data Coloring {
  period_x: Period,
  period_y: Period = 1,
  period_z: Period = 1,
  course_slide_x: Size = 0,
  storey_slide_x: Size = 0,
  storey_slide_y: Size = 0,
}

pub fn Coloring.color_count(self) -> Int { @period_x * @period_y * @period_z }

// Colors are numbered from 0. The pattern goes on beyond the grid in every direction.
pub fn Coloring.color_of(self, cell: Cell) -> Int {
  claim result == @color_at(cell.x, cell.y, cell.z)
  claim 0 <= result < @period_x * @period_y * @period_z

  // A far cell's slides add up to more than an Int holds. Whole periods of courses slide by none.
  storey = i128(cell.z.floor_div(@period_z))
  y = cell.y - storey * @storey_slide_y
  course = y.floor_div(@period_y)
  x = cell.x - storey * @storey_slide_x - course.floor_mod(@period_x) * @course_slide_x
  proof adds_multiple(x, -course.floor_div(@period_x) * @course_slide_x, @period_x, @period_x)
  row_in_box = cell.z.floor_mod(@period_z) * @period_y + Int(y.floor_mod(@period_y))
  prove 0 <= row_in_box < @period_z * @period_y
  prove (row_in_box + 1) * @period_x <= @period_x * @period_y * @period_z
  row_in_box * @period_x + Int(x.floor_mod(@period_x))
}

// Returns the first layer that has this color, from z on.
internal inline fn Coloring.first_layer(self, color: Size, z: Size) -> Size {
  claim result >= z
  claim if color < @period_x * @period_y * @period_z {
    @has_layer(color, result) and every skipped in z..result { not @has_layer(color, skipped) }
  }

  if @period_z == 1 { return z }
  z + (color / (@period_x * @period_y) - z).floor_mod(@period_z)
}

// Returns the first row that has this color, from y on in a layer that has it, and the first place
// in that row that has it.
internal inline fn Coloring.first_row(self, color: Size, y: Size, z: Size) -> (Size, Size) {
  claim y <= result.0 < y + @period_y
  claim if @has_layer(color, z) {
    @has_row(color, result.0, z) and result.1 == @lane_of(color, result.0, z)
  }

  if @period_y == 1 and @period_z == 1 {
    return (
      y,
      (color + z * @storey_slide_x + (y - z * @storey_slide_y) * @course_slide_x).floor_mod(
        @period_x
      ),
    )
  }

  storey = z / @period_z
  slid_y = color / @period_x % @period_y + storey * @storey_slide_y
  course = -(slid_y - y).floor_div(@period_y)
  slide = storey * @storey_slide_x + course * @course_slide_x
  proof splits(course, color / @period_x % @period_y, @period_y)
  (slid_y + course * @period_y, (color + slide).floor_mod(@period_x))
}

// Returns where a color begins in its next row, if it begins at x in this one.
internal inline fn Coloring.next_lane(self, x: Size) -> Size {
  if x + @course_slide_x < @period_x {
    x + @course_slide_x
  } else {
    x + @course_slide_x - @period_x
  }
}

// Whether any two cells that are this far apart have different colors. The pattern looks the same
// from every cell, so it's enough to ask whether the jump from the origin is whole storeys, courses
// and boxes. The search spends its time here, and that's quicker than color_of.
fn Coloring.separates(self, jump: Offset) -> Bool {
  claim result == (@color_at(jump.x, jump.y, jump.z) != 0)

  x = @origin_in_row(jump.y, jump.z) else return true
  (jump.x - x) % @period_x != 0
}

// Returns an x at which a row has the origin's color, if it has that color at all.
inline fn Coloring.origin_in_row(self, y: Int, z: Int) -> Int? {
  claim every x: Int {
    (@color_at(x, y, z) == 0) == (result is some(at) and (x - at).floor_mod(@period_x) == 0)
  }

  if z % @period_z != 0 { return none }
  storey = z / @period_z
  unslid = y - storey * @storey_slide_y
  if unslid % @period_y != 0 { return none }
  storey * @storey_slide_x + unslid / @period_y * @course_slide_x
}

// Returns a coloring with as few colors as possible in which no cell reads another of its own
// color, or none if that takes more than max_colors.
//
// The pattern needn't line up with itself across a wrapped edge. The jump across the edge is only
// one more distance to separate, so a wrapped side of odd length costs few extra colors.
internal fn find(shape: Shape, offsets: [Offset], max_colors: Int) -> Coloring? {
  require shape.width >= 1, shape.height >= 1, shape.depth >= 1
  claim if result is some(coloring) { coloring.is_independent(shape, offsets) }
  claim if result is some(coloring) { coloring.color_count() <= max_colors }
  claim if result is some(coloring) {
    needs_more_colors(shape, offsets, coloring.color_count() - 1)
  } else {
    needs_more_colors(shape, offsets, max_colors)
  }

  fans = jumps_of(shape, offsets)
  var suspects = List<Offset>()
  for tried in 0..max_colors {
    // No coloring of the sizes so far would do, even one that wasn't tried.
    invariant needs_more_colors(shape, offsets, tried) and are_among(fans, suspects)

    count: Size = tried + 1
    if not fans.any(fan => defeats_all(fan, count))
        and first_with_colors(count, shape, fans, edit suspects) is some(coloring) {
      proof coloring.is_independent_by(shape, offsets, fans)
      return coloring
    }

    proof rules_out(shape, offsets, fans, count)
  }

  none
}

// Whether the fan has a jump that's a multiple of `count` along every axis, so that no pattern with
// that many colors separates it. On a rod, that settles each count that's too low.
fn defeats_all(fan: Fan, count: Period) -> Bool {
  claim if result {
    every coloring: Coloring { not coloring.has_colors(count) or coloring.misses(fan) }
  }

  x = fan.x.find(0, count) else return false
  y = fan.y.find(0, count) else return false
  z = fan.z.find(0, count) else return false
  jump = Offset { x, y, z }
  prove every coloring: Coloring {
    if coloring.has_colors(count) { coloring.color_at(jump.x, jump.y, jump.z) == 0 }
  } by {
    coloring.repeats_after_count(0, 0, 0, x / count, y / count, z / count)
  }

  jump != Offset {}
}

// Returns the first offset by which some cell reads another of its own color.
internal fn Coloring.first_clash(self, shape: Shape, offsets: [Offset]) -> Offset? {
  require shape.width >= 1, shape.height >= 1, shape.depth >= 1
  claim (result is none) == @is_independent(shape, offsets)

  for k, offset in offsets {
    // None of the earlier offsets clashes.
    invariant @is_independent(shape, offsets[..k])

    fans = shape.jumps(offset)
    if @missed_jump(fans) is not none {
      proof @clashes_by(shape, offsets, fans)
      return offset
    }

    proof @is_independent_by(shape, [offset], fans)
  }

  none
}

// Returns every difference between the coordinates of a cell and of one that it reads.
fn jumps_of(shape: Shape, offsets: [Offset]) -> List<Fan> {
  require shape.width >= 1, shape.height >= 1, shape.depth >= 1
  claim has_every_jump(shape, offsets, result) and has_only_jumps(shape, offsets, result)

  offsets.flat_map(offset => shape.jumps(offset))
}

// Returns a jump that leads to another cell of the same color, if the fans have one.
//
// A pattern with n colors repeats after n cells along every axis, so a fan's later rows tell
// nothing new. It takes 2n of them to be sure, since one may be a cell that reads itself. Most
// colorings fail much sooner, so all the fans are tried a little way before any is tried further.
fn Coloring.missed_jump(self, fans: [Fan]) -> Offset? {
  claim if result is some(jump) {
    is_among(fans, jump) and @is_missed(jump.x, jump.y, jump.z)
  } else {
    every fan in fans { @tells_all_apart(fan) }
  }

  for fan in fans {
    jump = fan.at(0, 0, 0)
    if not @separates(jump) and jump != Offset {} { return jump }
  }

  enough = 2 * @color_count()
  var reach = 2
  loop {
    decreases enough - reach

    for fan in fans {
      if @missed_in_first(fan, reach) is some(jump) { return jump }
    }

    if reach == enough {
      prove every fan in fans { @tells_all_apart(fan) } by { @first_speak_for_all(fan) }
      return none
    }

    reach = min(2 * reach, enough)
  }
}

// Tries the first few of a fan's jumps along y and z, each with all of those along x.
fn Coloring.missed_in_first(self, fan: Fan, reach: Int) -> Offset? {
  claim if result is some(jump) {
    fan.has(jump) and @is_missed(jump.x, jump.y, jump.z)
  } else {
    @allows_first(fan, reach)
  }

  for k in 0..min(fan.z.count, reach) {
    for j in 0..min(fan.y.count, reach) {
      first = fan.at(0, j, k)
      if @missed_in_row(fan.x, first.y, first.z) is some(x) { return Offset { ..first, x } }
    }
  }

  none
}

// The origin's color comes at even steps along a row, so the jumps needn't be tried one by one.
inline fn Coloring.missed_in_row(self, jumps: Jumps, y: Int, z: Int) -> Int? {
  claim if result is some(x) {
    jumps.has(x) and @is_missed(x, y, z)
  } else {
    @allows_row(jumps, y, z)
  }

  x = try jumps.find(try @origin_in_row(y, z), @period_x)
  if x == 0 and y == 0 and z == 0 { none } else { x }
}

// Returns the first coloring with this many colors that separates all the fans' jumps. Those with
// the shortest period along x come first, since they cut a row into the fewest and longest pieces.
//
// The `suspects` are the jumps that earlier colorings have failed on. Nearly every coloring that
// fails does so on one of those, which is much quicker to find than a jump that's deep in a fan.
fn first_with_colors(
  count: Size,
  shape: Shape,
  fans: [Fan],
  edit suspects: List<Offset>,
) -> Coloring? {
  require count >= 1
  proved require are_among(fans, suspects)
  claim are_among(fans, suspects)
  claim if result is some(coloring) {
    coloring.has_colors(count) and every fan in fans { coloring.tells_all_apart(fan) }
  } else {
    every coloring: Coloring {
      if coloring.has_colors(count) and coloring.is_normal(shape) { coloring.misses_one_of(fans) }
    }
  }

  widths = divisors(count)
  for i, period_x in widths {
    invariant every coloring: Coloring {
      if coloring.has_colors(count)
          and coloring.is_normal(shape)
          and widths[..i].has(coloring.period_x) {
        coloring.misses_one_of(fans)
      }
    }

    heights = divisors(count / period_x)
    for j, period_y in heights {
      invariant every coloring: Coloring {
        if coloring.has_colors(count)
            and coloring.is_normal(shape)
            and coloring.period_x == period_x
            and heights[..j].has(coloring.period_y) {
          coloring.misses_one_of(fans)
        }
      }

      box = Coloring { period_x, period_y, period_z: count / period_x / period_y }
      if first_with_box(box, shape, fans, edit suspects) is some(coloring) { return coloring }
    }

    prove every coloring: Coloring {
      if coloring.has_colors(count) and coloring.period_x == period_x {
        heights.has(coloring.period_y)
      }
    }
  }

  none
}

// Tries each way to lay a box.
fn first_with_box(
  box: Coloring,
  shape: Shape,
  fans: [Fan],
  edit suspects: List<Offset>,
) -> Coloring? {
  proved require are_among(fans, suspects)
  claim are_among(fans, suspects)
  claim if result is some(coloring) {
    coloring.has_box_of(box) and every fan in fans { coloring.tells_all_apart(fan) }
  } else {
    every coloring: Coloring {
      if coloring.has_box_of(box) and coloring.is_normal(shape) { coloring.misses_one_of(fans) }
    }
  }

  // An axis with one cell has nothing to separate, so its period and slides are left alone.
  (period_x, period_y) = (box.period_x, box.period_y)
  if (shape.height == 1 and period_y > 1) or (shape.depth == 1 and box.period_z > 1) { return none }
  course_slides = if shape.height == 1 { 1 } else { period_x }
  (slides_x, slides_y) = if shape.depth == 1 { (1, 1) } else { (period_x, period_y) }
  for course_slide_x in 0..course_slides {
    for storey_slide_y in 0..slides_y {
      for storey_slide_x in 0..slides_x {
        invariant all_miss_before(
          box,
          shape,
          fans,
          (course_slide_x, storey_slide_y, storey_slide_x),
        )

        coloring = Coloring { ..box, course_slide_x, storey_slide_x, storey_slide_y }
        if coloring.separates_all(fans, edit suspects) { return coloring }
      }
    }
  }

  none
}

// If it fails on a new jump, that becomes a suspect.
inline fn Coloring.separates_all(self, fans: [Fan], edit suspects: List<Offset>) -> Bool {
  proved require are_among(fans, suspects)
  claim are_among(fans, suspects)
  claim if result {
    every fan in fans { @tells_all_apart(fan) }
  } else {
    @misses_one_of(fans)
  }

  if not suspects.all(jump => @separates(jump)) { return false }
  suspects.push(@missed_jump(fans) else return true)
  false
}

fn divisors(n: Int) -> List<Period> {
  claim every divisor in 1..=n { n % divisor != 0 or result.has(divisor) }
  claim every divisor in result { divisor <= n and n % divisor == 0 }

  var found = List<Period>()
  for divisor in 1..=n {
    if n % divisor == 0 { found.push(divisor) }
  }

  found
}

// No cell reads another cell of its own color.
pub spec fn Coloring.is_independent(self, shape: Shape, offsets: [Offset]) -> Bool {
  opaque

  every offset in offsets {
    every cell: Cell {
      every other: Cell {
        if shape.reads(cell, offset, other) and other != cell {
          @color_at(cell.x, cell.y, cell.z) != @color_at(other.x, other.y, other.z)
        }
      }
    }
  }
}

// With this many colors or fewer, some cell reads another of its own color in every Coloring.
pub spec fn needs_more_colors(shape: Shape, offsets: [Offset], count: Int) -> Bool {
  every rival: Coloring {
    rival.period_x * rival.period_y * rival.period_z > count
      or not rival.is_independent(shape, offsets)
  }
}

// This is color_of, for coordinates of any size.
pub spec fn Coloring.color_at(self, x: Int, y: Int, z: Int) -> Int {
  opaque

  claim 0 <= result < @period_x * @period_y * @period_z

  (z.floor_mod(@period_z) * @period_y + @unslid_y(y, z).floor_mod(@period_y)) * @period_x
    + @unslid_x(x, y, z).floor_mod(@period_x)
}

// Whether a layer has a color, whether a row has it, and where it first comes in a row that has it.
// The lemma `where_color_is` ties these to color_at.
internal spec fn Coloring.has_layer(self, color: Int, z: Int) -> Bool {
  z.floor_mod(@period_z) == color / (@period_x * @period_y)
}

internal spec fn Coloring.has_row(self, color: Int, y: Int, z: Int) -> Bool {
  opaque

  claim if result { @has_layer(color, z) }

  @has_layer(color, z) and @unslid_y(y, z).floor_mod(@period_y) == color / @period_x % @period_y
}

internal spec fn Coloring.lane_of(self, color: Int, y: Int, z: Int) -> Int {
  opaque

  claim 0 <= result < @period_x

  (color - @unslid_x(0, y, z)).floor_mod(@period_x)
}

spec fn Coloring.unslid_y(self, y: Int, z: Int) -> Int {
  y - z.floor_div(@period_z) * @storey_slide_y
}

spec fn Coloring.unslid_x(self, x: Int, y: Int, z: Int) -> Int {
  x
    - z.floor_div(@period_z) * @storey_slide_x
    - @unslid_y(y, z).floor_div(@period_y) * @course_slide_x
}
