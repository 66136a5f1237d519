// How much memory a layout may take. README.md gives the same sum.

import ./coloring { Coloring }
import ./grid { Shape }

const limit = 2_000_000_000

// What each offset and each color is reckoned at. An offset's fans can take nearly this much.
const bytes_for_item = 1500

// A layout that has more colors than this can't fit, whatever its shape.
internal const most_colors = limit / bytes_for_item

// Returns how many bytes of the limit a layout would leave, which is negative if it's too large.
// That doesn't count the translations that it keeps, which `translation.room_for` limits.
internal fn spare(shape: Shape, offset_count: Size, coloring: Coloring) -> Int {
  require shape.cell_count() is not none

  (rows, lanes) = (shape.height * shape.depth, coloring.period_x)
  strips = 8 * rows * min(lanes, shape.width)

  // Each part takes 16 bytes. A part has fewer cells if there are more offsets, down to 64.
  parts = rows * shape.width * min(offset_count + 1, 1024) / 4096

  // Each offset may cut each lane in two places.
  spans = 128 * min(lanes * (2 * offset_count + 1), shape.width)
  limit - strips - parts - spans - bytes_for_item * (offset_count + coloring.color_count())
}

internal fn fits(shape: Shape, offset_count: Size, coloring: Coloring) -> Bool {
  shape.cell_count() is not none and spare(shape, offset_count, coloring) >= 0
}

// Whether it would fit with just one color. If not, it won't with any more.
internal fn may_fit(shape: Shape, offset_count: Size) -> Bool {
  fits(shape, offset_count, Coloring { period_x: 1 })
}
