// Goes through the strips of each color, and works out where they're stored.
part proofs/strips

import ./tiling { Tiling, count_below }

// In a narrow grid, a strip's lane may be past the end of its row.
pub data Strip { row: Size, y: Size, z: Size, lane: Size }

// Returns a color's first strip, from a layer on.
internal fn first(grid: Tiling, color: Size, from_z: Size) -> Strip? {
  proved require color < grid.color_count(), from_z <= grid.depth
  claim is_next(grid, color, from_z * grid.height, result)

  var next_z = from_z
  loop {
    invariant from_z <= next_z <= grid.depth
    invariant grid.lacks(color, from_z * grid.height, next_z * grid.height)
    decreases grid.depth - next_z

    z = grid.coloring.first_layer(color, next_z)
    proof grid.lacks_layers(color, next_z, min(z, grid.depth))
    if z >= grid.depth { return none }
    (y, lane) = grid.coloring.first_row(color, 0, z)
    proof grid.coloring.rows_are_apart(color, y, z)
    proof grid.lacks_rows(color, z, 0, min(y, grid.height))
    if y < grid.height {
      proof grid.row_at(color, y, z)
      return Strip { row: z * grid.height + y, y, z, lane }
    }

    next_z = z + 1
  }
}

// Returns the next strip of the same color. Within a layer, that takes no division.
internal inline fn after(grid: Tiling, color: Size, strip: Strip) -> Strip? {
  proved require color < grid.color_count(), is_strip(grid, color, strip)
  claim is_next(grid, color, strip.row + 1, result)

  (rows, z) = (grid.coloring.period_y, strip.z)
  y = strip.y + rows
  proof grid.row_at(color, strip.y, z)
  proof grid.coloring.next_row(color, strip.y, z)
  proof grid.lacks_rows(color, z, strip.y + 1, min(y, grid.height))
  if y >= grid.height { return first(grid, color, z + 1) }
  proof grid.row_at(color, y, z)
  Strip { row: strip.row + rows, y, z, lane: grid.coloring.next_lane(strip.lane) }
}

// Returns how many cells a strip of each lane has.
pub fn sizes(grid: Tiling) -> List<Size> {
  claim are_sizes(grid, result)

  lanes = grid.coloring.period_x
  List.filled_by(lanes, lane => count_below(grid.width, lane, lanes))
}

// Returns each plane's first position and then the end of the last, and the first position
// of each strip that has cells, by row and then by lane.
pub fn place(grid: Tiling) -> (List<Size>, List<Size>) {
  claim are_plane_starts(grid, result.0) and are_strip_starts(grid, result.1)

  (lanes, all_sizes) = (grid.strips_in_row(), sizes(grid))
  strip_sizes = all_sizes[..lanes]
  var plane_starts: List<Size> = [0], next: Size = 0
  var strip_starts = List<Size>.filled(grid.height * grid.depth * lanes, 0)
  proof grid.has_every_color()
  for color in 0..grid.coloring.color_count() {
    invariant next == grid.plane_start(color) and plane_starts.size == color + 1
    invariant is_placed(grid, strip_starts, color, 0)

    proof grid.counts_all_rows(color)
    var found = first(grid, color, 0)
    proof grid.skips_rows(color, 0, row_of(grid, found))
    proof places_no_strips(grid, strip_starts, color, 0, row_of(grid, found))
    while found is some(strip) {
      invariant next == grid.plane_start(color) + grid.before_row(color, row_of(grid, found))
      invariant is_placed(grid, strip_starts, color, row_of(grid, found))
      decreases grid.row_count() - row_of(grid, found)

      if strip_sizes.get(strip.lane) is some(size) {
        proof places_strip(grid, strip_starts, color, strip.row, next)
        strip_starts[strip.row * lanes + strip.lane] = next
        next += size
      } else {
        proof skips_empty_strip(grid, strip_starts, color, strip.row)
      }

      spec row = strip.row
      found = after(grid, color, strip)
      proof grid.counts_row(color, row)
      proof grid.skips_rows(color, row + 1, row_of(grid, found))
      proof places_no_strips(grid, strip_starts, color, row + 1, row_of(grid, found))
    }

    proof places_color(grid, strip_starts, color)
    plane_starts.push(next)
  }

  (plane_starts, strip_starts)
}

pub spec fn are_sizes(grid: Tiling, strip_sizes: [Size]) -> Bool {
  strip_sizes.size == grid.coloring.period_x
    and every lane, size in strip_sizes { size == grid.strip_size(lane) }
}

pub spec fn are_plane_starts(grid: Tiling, starts: [Size]) -> Bool {
  starts.size == grid.color_count() + 1
    and every color, start in starts { start == grid.plane_start(color) }
}

pub spec fn are_strip_starts(grid: Tiling, starts: [Size]) -> Bool {
  opaque

  lanes = grid.strips_in_row()
  starts.size == grid.row_count() * lanes
    and every at, start in starts { start == grid.strip_start(at / lanes, at % lanes) }
}

pub spec fn is_strip(grid: Tiling, color: Int, strip: Strip) -> Bool {
  strip.y < grid.height
    and strip.z < grid.depth
    and strip.row == strip.z * grid.height + strip.y
    and strip.row < grid.row_count()
    and grid.has(color, strip.row)
    and strip.lane == grid.lane_of(color, strip.row)
}

// Whether it's the color's first strip from this row on, or none if there's no such strip.
pub spec fn is_next(grid: Tiling, color: Int, row: Int, found: Strip?) -> Bool {
  row <= row_of(grid, found)
    and grid.lacks(color, row, row_of(grid, found))
    and if found is some(strip) { is_strip(grid, color, strip) }
}

pub spec fn row_of(grid: Tiling, found: Strip?) -> Int {
  if found is some(strip) { strip.row } else { grid.row_count() }
}
