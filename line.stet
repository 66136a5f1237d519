// A shortcut for layouts in which the colors simply take turns, all through the grid's values, as
// they do on a checkerboard with odd sides. If nothing wraps, each offset is then the same distance
// in the planes from every cell of a color, and a vector loop needn't stop at the end of a row.
import ./stencil { Stencil }

// All the cells of a color that an update changes, and the boundary cells between them, as if they
// were one run. `is_inner` says which are which. It repeats after `period` cells, so it may stop
// short of the line's end.
pub data Line { start: Size, size: Size, sources: List<Size>, period: Size, is_inner: List<Bool> }

// How far is_inner goes on after its first period, so that a loop seldom has to go back in it.
const overlap = 8192

// Strips that are longer than this gain nothing from a line.
const longest_strip = 256

// A line's boundary cells are summed too, which mustn't cost more than it saves.
const most_boundary_in_strip = 24

// Returns each color's line, or none at all if something wraps or they wouldn't pay.
internal fn find(offsets: Stencil, plane_starts: [Size]) -> List<Line> {
  (shape, colors) = (offsets.tiling, plane_starts.size - 1)
  (width, height) = (shape.width, shape.height)
  [start_x, end_x] = offsets.x.cuts() else return []
  [start_y, end_y] = offsets.y.cuts() else return []
  [start_z, end_z] = offsets.z.cuts() else return []

  // These are indexes among the grid's values.
  first = (start_z * height + start_y) * width + start_x
  end = ((end_z - 1) * height + end_y - 1) * width + end_x
  boundary_in_row = (end - first) / ((end_y - start_y) * (end_z - start_z)) - (end_x - start_x)
  if end - first < colors
      or width / colors > longest_strip
      or boundary_in_row / colors > most_boundary_in_strip {
    return []
  }

  distances = List.filled_by(offsets.x.steps.size, k => {
    (offsets.z.after(start_z, k) * height + offsets.y.after(start_y, k)) * width
      + offsets.x.after(start_x, k)
      - first
  })

  period = if shape.depth == 1 { width } else { width * height }
  List.filled_by(colors, color => {
    index = first + (color - first).floor_mod(colors)
    size = (end - index).ceil_div(colors)
    var x = index % width, y = index / width % height
    is_inner = List.filled_by(min(size, period + overlap), _ => {
      found = start_x <= x < end_x and (shape.depth == 1 or start_y <= y < end_y)
      x += colors
      while x >= width {
        (x, y) = (x - width, if y + 1 == height { 0 } else { y + 1 })
      }

      found
    })

    sources = distances.map(distance => position_of(index + distance, plane_starts))
    Line { start: position_of(index, plane_starts), size, sources, period, is_inner }
  })
}

type PieceSize = Int where it >= 1

pub fn Line.end(self) -> Size { @start + @size }

// Returns which cells are inner ones, for the next piece between two positions. That has at most
// `most` cells, and leaves either none or at least `least`.
pub fn Line.next_piece(self, start: Size, end: Size, least: Size, most: Size) -> [Bool] {
  require @start <= start < end <= @end(), 2 * least <= min(most, overlap)
  claim result.size >= 1

  is_inner = @is_inner[(start - @start) % @period..].first_items(most)
  left = end - start
  size: PieceSize = if left <= is_inner.size { left } else { min(is_inner.size, left - least) }
  is_inner[..size]
}

fn position_of(index: Size, plane_starts: [Size]) -> Size {
  colors = plane_starts.size - 1
  plane_starts[index % colors] + index / colors
}
