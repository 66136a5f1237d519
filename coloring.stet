// Repeating colorings of a grid, and the search for one in which no cell reads its own color.
part proofs/coloring, proofs/fan, proofs/search

import ./grid { Cell, Fan, Offset, Shape }

pub type Period = Int where it >= 1

// A box with a different color in each cell, which is repeated like the bricks of a wall. Each
// course of boxes is slid along x, and each storey of courses along x and y. A checkerboard is a
// box of 2 by 1 whose courses slide by 1.
//
// This is the Hermite normal form of a lattice. So it can express, in exactly one way, every
// coloring in which each color is a shifted copy of one lattice.
pub data Coloring {
  period_x: Period,
  period_y: Period = 1,
  period_z: Period = 1,
  course_slide_x: Size = 0,
  storey_slide_x: Size = 0,
  storey_slide_y: Size = 0,
}

pub fn Coloring.color_count(self) -> Int { @period_x * @period_y * @period_z }

// Colors are numbered from 0. The pattern goes on beyond the grid in every direction.
pub fn Coloring.color_of(self, cell: Cell) -> Int {
  claim result == @color_at(cell.x, cell.y, cell.z)
  claim 0 <= result < @period_x * @period_y * @period_z

  // A far cell's slides add up to more than an Int holds. Whole periods of courses slide by none.
  storey = i128(cell.z.floor_div(@period_z))
  y = cell.y - storey * @storey_slide_y
  course = y.floor_div(@period_y)
  x = cell.x - storey * @storey_slide_x - course.floor_mod(@period_x) * @course_slide_x
  proof adds_multiple(x, -course.floor_div(@period_x) * @course_slide_x, @period_x, @period_x)
  row_in_box = cell.z.floor_mod(@period_z) * @period_y + Int(y.floor_mod(@period_y))
  prove 0 <= row_in_box < @period_z * @period_y
  prove (row_in_box + 1) * @period_x <= @period_x * @period_y * @period_z
  row_in_box * @period_x + Int(x.floor_mod(@period_x))
}

// Returns the first layer that has this color, from z on.
internal inline fn Coloring.first_layer(self, color: Size, z: Size) -> Size {
  claim result >= z
  claim if color < @period_x * @period_y * @period_z {
    @has_layer(color, result) and every skipped in z..result { not @has_layer(color, skipped) }
  }

  if @period_z == 1 { return z }
  z + (color / (@period_x * @period_y) - z).floor_mod(@period_z)
}

// Returns the first row that has this color, from y on in a layer that has it, and the first place
// in that row that has it.
internal inline fn Coloring.first_row(self, color: Size, y: Size, z: Size) -> (Size, Size) {
  claim y <= result.0 < y + @period_y
  claim if @has_layer(color, z) {
    @has_row(color, result.0, z) and result.1 == @lane_of(color, result.0, z)
  }

  if @period_y == 1 and @period_z == 1 {
    return (
      y,
      (color + z * @storey_slide_x + (y - z * @storey_slide_y) * @course_slide_x).floor_mod(
        @period_x
      ),
    )
  }

  storey = z / @period_z
  slid_y = color / @period_x % @period_y + storey * @storey_slide_y
  course = -(slid_y - y).floor_div(@period_y)
  slide = storey * @storey_slide_x + course * @course_slide_x
  proof splits(course, color / @period_x % @period_y, @period_y)
  (slid_y + course * @period_y, (color + slide).floor_mod(@period_x))
}

// Returns where a color begins in its next row, if it begins at x in this one.
internal inline fn Coloring.next_lane(self, x: Size) -> Size {
  if x + @course_slide_x < @period_x {
    x + @course_slide_x
  } else {
    x + @course_slide_x - @period_x
  }
}

// Whether any two cells that are this far apart have different colors. The pattern looks the same
// from every cell, so it's enough to ask whether the jump from the origin is whole storeys, courses
// and boxes. The search spends its time here, and that's quicker than color_of.
fn Coloring.separates(self, jump: Offset) -> Bool {
  claim result == (@color_at(jump.x, jump.y, jump.z) != 0)
  claim if result { @tells_apart(jump) }

  proof @origin_speaks_for_all(jump)
  if jump.z % @period_z != 0 { return true }
  storey = jump.z / @period_z
  y = jump.y - storey * @storey_slide_y
  if y % @period_y != 0 { return true }
  (jump.x - storey * @storey_slide_x - y / @period_y * @course_slide_x) % @period_x != 0
}

// Returns a coloring with as few colors as possible in which no cell reads another of its own
// color, or none if that takes more than max_colors.
//
// The pattern needn't line up with itself across a wrapped edge. The jump across the edge is only
// one more distance to separate, so a wrapped side of odd length costs few extra colors.
internal fn find(shape: Shape, offsets: [Offset], max_colors: Int) -> Coloring? {
  require shape.width >= 1, shape.height >= 1, shape.depth >= 1
  claim if result is some(coloring) { coloring.is_independent(shape, offsets) }
  claim if result is some(coloring) { coloring.color_count() <= max_colors }
  claim if result is some(coloring) {
    needs_more_colors(shape, offsets, coloring.color_count() - 1)
  } else {
    needs_more_colors(shape, offsets, max_colors)
  }

  jumps = jumps_of(shape, offsets)
  for tried in 0..max_colors {
    // No coloring of the sizes so far would do, even one that wasn't listed.
    invariant needs_more_colors(shape, offsets, tried)

    colorings = with_colors(tried + 1, shape)
    if colorings.first_where(each => each.separates_all(jumps)) is some(coloring) {
      proof coloring.is_independent_by(shape, offsets, jumps)
      return coloring
    }

    proof rules_out(shape, offsets, jumps, tried + 1, colorings)
  }

  none
}

// Returns the first offset by which some cell reads another of its own color.
internal fn Coloring.first_clash(self, shape: Shape, offsets: [Offset]) -> Offset? {
  require shape.width >= 1, shape.height >= 1, shape.depth >= 1
  claim (result is none) == @is_independent(shape, offsets)

  for k, offset in offsets {
    // None of the earlier offsets clashes.
    invariant @is_independent(shape, offsets[..k])

    fans = shape.jumps(offset)
    if not @separates_all(fans) {
      proof @clashes_by(shape, offsets, fans)
      return offset
    }

    proof @is_independent_by(shape, [offset], fans)
  }

  none
}

// Returns every difference between the coordinates of a cell and of one that it reads.
fn jumps_of(shape: Shape, offsets: [Offset]) -> List<Fan> {
  require shape.width >= 1, shape.height >= 1, shape.depth >= 1
  claim has_every_jump(shape, offsets, result) and has_only_jumps(shape, offsets, result)

  offsets.flat_map(offset => shape.jumps(offset))
}

// A pattern with n colors repeats after n cells along every axis, so a fan's later jumps tell
// nothing new. It takes 2n of them to be sure, since one may be a cell that reads itself. Most
// colorings fail much sooner, so all the fans are tried a little way before any is tried further.
fn Coloring.separates_all(self, fans: [Fan]) -> Bool {
  claim if result {
    every fan in fans { @tells_all_apart(fan) }
  } else {
    @misses_one_of(fans)
  }

  if not fans.all(fan => @allows(fan.at(0, 0, 0))) { return false }
  enough = 2 * @color_count()
  var reach = 2
  while fans.all(fan => @separates_first(fan, reach)) {
    decreases enough - reach

    if reach == enough {
      prove every fan in fans { @tells_all_apart(fan) } by { @first_speak_for_all(fan) }
      return true
    }

    reach = min(2 * reach, enough)
  }

  false
}

// Tries the first few of a fan's jumps along each axis.
fn Coloring.separates_first(self, fan: Fan, reach: Int) -> Bool {
  claim if result { @allows_first(fan, reach) } else { @misses(fan) }

  for k in 0..min(fan.z.count, reach) {
    for j in 0..min(fan.y.count, reach) {
      for i in 0..min(fan.x.count, reach) {
        if not @allows(fan.at(i, j, k)) { return false }
      }
    }
  }

  true
}

// A cell may read itself.
inline fn Coloring.allows(self, jump: Offset) -> Bool { @separates(jump) or jump == Offset {} }

// Lists the colorings that have this many colors. Those with the shortest period along x come
// first, since they cut a row into the fewest and longest pieces.
fn with_colors(count: Size, shape: Shape) -> List<Coloring> {
  require count >= 1
  claim every coloring: Coloring {
    if coloring.has_colors(count) and coloring.is_normal(shape) { result.has(coloring) }
  }

  claim every coloring in result { coloring.has_colors(count) }

  var colorings = List<Coloring>()
  widths = divisors(count)
  for i, period_x in widths {
    invariant every coloring in colorings { coloring.has_colors(count) }
    invariant every coloring: Coloring {
      if coloring.has_colors(count)
          and coloring.is_normal(shape)
          and widths[..i].has(coloring.period_x) {
        colorings.has(coloring)
      }
    }

    spec before = colorings
    heights = divisors(count / period_x)
    for j, period_y in heights {
      invariant every coloring in before { colorings.has(coloring) }
      invariant every coloring: Coloring {
        if coloring.has_colors(count)
            and coloring.is_normal(shape)
            and coloring.period_x == period_x
            and heights[..j].has(coloring.period_y) {
          colorings.has(coloring)
        }
      }

      box = Coloring { period_x, period_y, period_z: count / period_x / period_y }
      colorings.extend(with_slides(box, shape))
    }
  }

  colorings
}

// Lists the ways to lay a box.
fn with_slides(box: Coloring, shape: Shape) -> List<Coloring> {
  claim every coloring in result { coloring.has_box_of(box) }
  claim every coloring: Coloring {
    if coloring.has_box_of(box) and coloring.is_normal(shape) { result.has(coloring) }
  }

  // An axis with one cell has nothing to separate, so its period and slides are left alone.
  (period_x, period_y) = (box.period_x, box.period_y)
  if (shape.height == 1 and period_y > 1) or (shape.depth == 1 and box.period_z > 1) { return [] }
  course_slides = if shape.height == 1 { 1 } else { period_x }
  (slides_x, slides_y) = if shape.depth == 1 { (1, 1) } else { (period_x, period_y) }
  var colorings = List<Coloring>()
  for course_slide_x in 0..course_slides {
    for storey_slide_y in 0..slides_y {
      for storey_slide_x in 0..slides_x {
        invariant has_slides_before(
          box,
          shape,
          colorings,
          (course_slide_x, storey_slide_y, storey_slide_x),
        )

        colorings.push(Coloring { ..box, course_slide_x, storey_slide_x, storey_slide_y })
      }
    }
  }

  colorings
}

fn divisors(n: Int) -> List<Period> {
  claim every divisor in 1..=n { n % divisor != 0 or result.has(divisor) }
  claim every divisor in result { divisor <= n and n % divisor == 0 }

  var found = List<Period>()
  for divisor in 1..=n {
    if n % divisor == 0 { found.push(divisor) }
  }

  found
}

// No cell reads another cell of its own color.
pub spec fn Coloring.is_independent(self, shape: Shape, offsets: [Offset]) -> Bool {
  opaque

  every offset in offsets {
    every cell: Cell {
      every other: Cell {
        if shape.reads(cell, offset, other) and other != cell {
          @color_at(cell.x, cell.y, cell.z) != @color_at(other.x, other.y, other.z)
        }
      }
    }
  }
}

// With this many colors or fewer, some cell reads another of its own color in every Coloring.
pub spec fn needs_more_colors(shape: Shape, offsets: [Offset], count: Int) -> Bool {
  every rival: Coloring {
    rival.period_x * rival.period_y * rival.period_z > count
      or not rival.is_independent(shape, offsets)
  }
}

// This is color_of, for coordinates of any size.
pub spec fn Coloring.color_at(self, x: Int, y: Int, z: Int) -> Int {
  opaque

  claim 0 <= result < @period_x * @period_y * @period_z

  (z.floor_mod(@period_z) * @period_y + @unslid_y(y, z).floor_mod(@period_y)) * @period_x
    + @unslid_x(x, y, z).floor_mod(@period_x)
}

// Whether a layer has a color, whether a row has it, and where it first comes in a row that has it.
// The lemma `where_color_is` ties these to color_at.
internal spec fn Coloring.has_layer(self, color: Int, z: Int) -> Bool {
  z.floor_mod(@period_z) == color / (@period_x * @period_y)
}

internal spec fn Coloring.has_row(self, color: Int, y: Int, z: Int) -> Bool {
  opaque

  claim if result { @has_layer(color, z) }

  @has_layer(color, z) and @unslid_y(y, z).floor_mod(@period_y) == color / @period_x % @period_y
}

internal spec fn Coloring.lane_of(self, color: Int, y: Int, z: Int) -> Int {
  opaque

  claim 0 <= result < @period_x

  (color - @unslid_x(0, y, z)).floor_mod(@period_x)
}

spec fn Coloring.unslid_y(self, y: Int, z: Int) -> Int {
  y - z.floor_div(@period_z) * @storey_slide_y
}

spec fn Coloring.unslid_x(self, x: Int, y: Int, z: Int) -> Int {
  x
    - z.floor_div(@period_z) * @storey_slide_x
    - @unslid_y(y, z).floor_div(@period_y) * @course_slide_x
}
