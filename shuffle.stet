// Moves a grid's values into strips and back, with vector shuffles.
//
// Everywhere here, `starts` has the position in `planes` of each strip, by row and then by lane.

// How many values of each lane are shuffled at once.
const block = 16

// A shuffle has to be known when the program is built, so each usual number of lanes gets its own
// code.
pub fn deinterleave<T: Plain>(
  grid: [T],
  width: Size,
  lanes: Size,
  starts: [Size],
  edit planes: [T],
) {
  match lanes {
    1 => deinterleave_rows<T, 1>(grid, width, starts, edit planes)
    2 => deinterleave_rows<T, 2>(grid, width, starts, edit planes)
    3 => deinterleave_rows<T, 3>(grid, width, starts, edit planes)
    4 => deinterleave_rows<T, 4>(grid, width, starts, edit planes)
    5 => deinterleave_rows<T, 5>(grid, width, starts, edit planes)
    6 => deinterleave_rows<T, 6>(grid, width, starts, edit planes)
    7 => deinterleave_rows<T, 7>(grid, width, starts, edit planes)
    8 => deinterleave_rows<T, 8>(grid, width, starts, edit planes)
    else => {
      for row in 0..grid.size / width {
        deinterleave_rest(grid.chunk(row, width), 0, starts.chunk(row, lanes), edit planes)
      }
    }
  }
}

simd fn deinterleave_rows<T: Plain, lanes>(
  grid: [T],
  width: Size,
  starts: [Size],
  edit planes: [T],
) {
  groups = vector_groups(width, lanes)
  for number in 0..grid.size / width {
    row = grid.chunk(number, width)
    strips = starts[number * lanes..][..lanes]
    for next in 0..groups by block {
      at = min(next, groups - block)  // The last block overlaps the one before it.
      mixed = row[at * lanes..][..block * lanes]
      var parts = [[mixed[0]; block]; lanes]
      for lane in 0..lanes {
        for k in 0..block { parts[lane][k] = mixed[k * lanes + lane] }
      }

      for lane in 0..lanes {
        edit part = planes[strips[lane] + at..][..block]
        for k in 0..block { part[k] = parts[lane][k] }
      }
    }

    deinterleave_rest(row, groups, strips, edit planes)
  }
}

// Moves the values that are left after the first `done` of each lane.
inline fn deinterleave_rest<T: Plain>(row: [T], done: Size, strips: [Size], edit planes: [T]) {
  for lane, start in strips {
    var at = start + done
    for x in done * strips.size + lane..row.size by strips.size {
      planes[at] = row[x]
      at += 1
    }
  }
}

// Undoes deinterleave.
pub fn interleave<T: Plain>(planes: [T], width: Size, lanes: Size, starts: [Size], edit grid: [T]) {
  match lanes {
    1 => interleave_rows<T, 1>(planes, width, starts, edit grid)
    2 => interleave_rows<T, 2>(planes, width, starts, edit grid)
    3 => interleave_rows<T, 3>(planes, width, starts, edit grid)
    4 => interleave_rows<T, 4>(planes, width, starts, edit grid)
    5 => interleave_rows<T, 5>(planes, width, starts, edit grid)
    6 => interleave_rows<T, 6>(planes, width, starts, edit grid)
    7 => interleave_rows<T, 7>(planes, width, starts, edit grid)
    8 => interleave_rows<T, 8>(planes, width, starts, edit grid)
    else => {
      for row in 0..grid.size / width {
        interleave_rest(planes, 0, starts.chunk(row, lanes), edit grid.chunk(row, width))
      }
    }
  }
}

simd fn interleave_rows<T: Plain, lanes>(planes: [T], width: Size, starts: [Size], edit grid: [T]) {
  groups = vector_groups(width, lanes)
  for number in 0..grid.size / width {
    edit row = grid.chunk(number, width)
    strips = starts[number * lanes..][..lanes]
    for next in 0..groups by block {
      at = min(next, groups - block)  // The last block overlaps the one before it.
      var parts = [[planes[0]; block]; lanes]
      for lane in 0..lanes {
        part = planes[strips[lane] + at..][..block]
        for k in 0..block { parts[lane][k] = part[k] }
      }

      edit mixed = row[at * lanes..][..block * lanes]
      for k in 0..block {
        for lane in 0..lanes { mixed[k * lanes + lane] = parts[lane][k] }
      }
    }

    interleave_rest(planes, groups, strips, edit row)
  }
}

inline fn interleave_rest<T: Plain>(planes: [T], done: Size, strips: [Size], edit row: [T]) {
  for lane, start in strips {
    var at = start + done
    for x in done * strips.size + lane..row.size by strips.size {
      row[x] = planes[at]
      at += 1
    }
  }
}

// How many values of each lane in a row are moved by blocks.
fn vector_groups(width: Size, lanes: Size) -> Size {
  if width / lanes >= block { width / lanes } else { 0 }
}
