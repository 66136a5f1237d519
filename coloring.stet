// Repeating colorings of a grid, and which cells have each color.
part clashes, search, proofs/coloring, proofs/clashes, proofs/search

import ./axis { Jumps }
import ./grid { Cell, Fan, Offset, Shape }
import ./proofs/remainders

pub type Period = Int where it >= 1

// A box with a different color in each cell, which is repeated like the bricks of a wall. Each
// course of boxes is slid along x, and each storey of courses along x and y. A checkerboard is a
// box of 2 by 1 whose courses slide by 1.
//
// This is the Hermite normal form of a lattice. So it can express, in exactly one way, every
// coloring in which each color is a shifted copy of one lattice.
pub data Coloring {
  period_x: Period,
  period_y: Period = 1,
  period_z: Period = 1,
  course_slide_x: Size = 0,
  storey_slide_x: Size = 0,
  storey_slide_y: Size = 0,
}

pub fn Coloring.color_count(self) -> Int { @period_x * @period_y * @period_z }

// Colors are numbered from 0. The pattern goes on beyond the grid in every direction.
pub fn Coloring.color_of(self, cell: Cell) -> Int {
  claim result == @color_at(cell.x, cell.y, cell.z)
  claim 0 <= result < @period_x * @period_y * @period_z

  // A far cell's slides add up to more than an Int holds. Whole periods of courses slide by none.
  storey = i128(cell.z.floor_div(@period_z))
  y = cell.y - storey * @storey_slide_y
  course = y.floor_div(@period_y)
  x = cell.x - storey * @storey_slide_x - course.floor_mod(@period_x) * @course_slide_x
  proof remainders.adds_periods(x, -course.floor_div(@period_x) * @course_slide_x, @period_x)
  row_in_box = cell.z.floor_mod(@period_z) * @period_y + Int(y.floor_mod(@period_y))
  prove 0 <= row_in_box < @period_z * @period_y
  prove (row_in_box + 1) * @period_x <= @period_x * @period_y * @period_z
  row_in_box * @period_x + Int(x.floor_mod(@period_x))
}

// Returns the first layer that has this color, from z on.
internal inline fn Coloring.first_layer(self, color: Size, z: Size) -> Size {
  claim result >= z
  claim if color < @period_x * @period_y * @period_z {
    @has_layer(color, result) and every skipped in z..result { not @has_layer(color, skipped) }
  }

  if @period_z == 1 { return z }
  z + (color / (@period_x * @period_y) - z).floor_mod(@period_z)
}

// Returns the first row that has this color, from y on in a layer that has it, and the first place
// in that row that has it.
internal inline fn Coloring.first_row(self, color: Size, y: Size, z: Size) -> (Size, Size) {
  claim y <= result.0 < y + @period_y
  claim if @has_layer(color, z) {
    @has_row(color, result.0, z) and result.1 == @lane_of(color, result.0, z)
  }

  if @period_y == 1 and @period_z == 1 {
    return (
      y,
      (color + z * @storey_slide_x + (y - z * @storey_slide_y) * @course_slide_x).floor_mod(
        @period_x
      ),
    )
  }

  storey = z / @period_z
  slid_y = color / @period_x % @period_y + storey * @storey_slide_y
  course = -(slid_y - y).floor_div(@period_y)
  slide = storey * @storey_slide_x + course * @course_slide_x
  proof remainders.splits(course, color / @period_x % @period_y, @period_y)
  (slid_y + course * @period_y, (color + slide).floor_mod(@period_x))
}

// Returns where a color begins in its next row, if it begins at x in this one.
internal inline fn Coloring.next_lane(self, x: Size) -> Size {
  if x + @course_slide_x < @period_x {
    x + @course_slide_x
  } else {
    x + @course_slide_x - @period_x
  }
}

// No cell reads another cell of its own color.
pub spec fn Coloring.is_independent(self, shape: Shape, offsets: [Offset]) -> Bool {
  opaque

  every offset in offsets {
    every cell: Cell {
      every other: Cell {
        if shape.reads(cell, offset, other) and other != cell {
          @color_at(cell.x, cell.y, cell.z) != @color_at(other.x, other.y, other.z)
        }
      }
    }
  }
}

// This is color_of, for coordinates of any size.
pub spec fn Coloring.color_at(self, x: Int, y: Int, z: Int) -> Int {
  opaque

  claim 0 <= result < @period_x * @period_y * @period_z

  (z.floor_mod(@period_z) * @period_y + @unslid_y(y, z).floor_mod(@period_y)) * @period_x
    + @unslid_x(x, y, z).floor_mod(@period_x)
}

// Whether a layer has a color, whether a row has it, and where it first comes in a row that has it.
// The lemma `where_color_is` ties these to color_at.
internal spec fn Coloring.has_layer(self, color: Int, z: Int) -> Bool {
  z.floor_mod(@period_z) == color / (@period_x * @period_y)
}

internal spec fn Coloring.has_row(self, color: Int, y: Int, z: Int) -> Bool {
  opaque

  claim if result { @has_layer(color, z) }

  @has_layer(color, z) and @unslid_y(y, z).floor_mod(@period_y) == color / @period_x % @period_y
}

internal spec fn Coloring.lane_of(self, color: Int, y: Int, z: Int) -> Int {
  opaque

  claim 0 <= result < @period_x

  (color - @unslid_x(0, y, z)).floor_mod(@period_x)
}

spec fn Coloring.unslid_y(self, y: Int, z: Int) -> Int {
  y - z.floor_div(@period_z) * @storey_slide_y
}

spec fn Coloring.unslid_x(self, x: Int, y: Int, z: Int) -> Int {
  x
    - z.floor_div(@period_z) * @storey_slide_x
    - @unslid_y(y, z).floor_div(@period_y) * @course_slide_x
}
