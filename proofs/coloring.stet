// Which rows have each color, and where it comes in them.
part of coloring

internal proof fn Coloring.where_color_is(self, color: Int, x: Int, y: Int, z: Int) {
  require 0 <= color < @period_x * @period_y * @period_z
  claim (@color_at(x, y, z) == color)
    == (@has_row(color, y, z) and x.floor_mod(@period_x) == @lane_of(color, y, z))

  (layer, row) = (z.floor_mod(@period_z), @unslid_y(y, z).floor_mod(@period_y))
  column = @unslid_x(x, y, z).floor_mod(@period_x)
  remainders.has_digits(color, layer, row, column, @period_y, @period_x)
  remainders.moves_remainder(x, @unslid_x(0, y, z), color, @period_x)
}

// The rows that have a color are period_y apart,
internal proof fn Coloring.rows_are_apart(self, color: Int, y: Int, z: Int) {
  require @has_row(color, y, z)
  claim every near in y - @period_y + 1..y + @period_y { near == y or not @has_row(color, near, z) }
}

// and each is slid along from the last.
internal proof fn Coloring.rows_repeat(self, color: Int, y: Int, z: Int, courses: Int) {
  claim @has_row(color, y + courses * @period_y, z) == @has_row(color, y, z)
  claim @lane_of(color, y + courses * @period_y, z)
    == (@lane_of(color, y, z) + courses * @course_slide_x).floor_mod(@period_x)

  (from, start) = (@unslid_y(y, z), color - @unslid_x(0, y, z))
  prove @unslid_y(y + courses * @period_y, z).floor_div(@period_y)
    == from.floor_div(@period_y) + courses
}

internal proof fn Coloring.next_row(self, color: Int, y: Int, z: Int) {
  require @has_row(color, y, z), @course_slide_x < @period_x

  spec slid = @lane_of(color, y, z) + @course_slide_x
  claim @has_row(color, y + @period_y, z)
  claim @lane_of(color, y + @period_y, z) == if slid < @period_x { slid } else { slid - @period_x }
  claim every between in y + 1..y + @period_y { not @has_row(color, between, z) }

  @rows_repeat(color, y, z, 1)
}

// If the pattern carries on from each row and layer into the next, a cell's index gives its color.
internal proof fn Coloring.carries_on(self, x: Int, y: Int, z: Int, width: Int, area: Int) {
  require @period_y == 1, @period_z == 1
  require y == 0 or @color_at(-width, 1, 0) == 0, z == 0 or @color_at(-area, 0, 1) == 0
  claim @color_at(x, y, z) == (x + y * width + z * area).floor_mod(@period_x)

  (by_row, by_layer) = (@unslid_x(-width, 1, 0), @unslid_x(-area, 0, 1))
  index = x + y * width + z * area
  prove @unslid_x(x, y, z) == index + y * by_row + z * by_layer
  remainders.adds_periods(index, y * by_row.floor_div(@period_x), @period_x)
  remainders.adds_periods(index + y * by_row, z * by_layer.floor_div(@period_x), @period_x)
}
