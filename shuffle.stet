// Moves a grid's values into strips and back, with vector shuffles.
//
// Everywhere here, `starts` has the position in `planes` of each strip, by row and then by lane.
// `goal` is what the planes should come to hold. The proof shows that each write agrees with it, so
// it doesn't matter that some writes overlap.
part proofs/shuffle

// How many values of each lane are shuffled at once.
const block = 16

// A shuffle has to be known when the program is built, so each usual number of lanes gets its own
// code.
internal fn deinterleave<T: Plain>(
  grid: [T],
  width: Size,
  lanes: Size,
  starts: [Size],
  edit planes: [T],
  goal: ProofOnly<List<T>>,
) {
  proved require has_rows(grid.size, width, lanes, starts), goal.size == planes.size
  proved require is_split(grid, grid.size, width, lanes, starts, goal)
  claim is_split(grid, grid.size, width, lanes, starts, planes)

  match lanes {
    1 => deinterleave_rows<T, 1>(grid, width, starts, edit planes, goal)
    2 => deinterleave_rows<T, 2>(grid, width, starts, edit planes, goal)
    3 => deinterleave_rows<T, 3>(grid, width, starts, edit planes, goal)
    4 => deinterleave_rows<T, 4>(grid, width, starts, edit planes, goal)
    5 => deinterleave_rows<T, 5>(grid, width, starts, edit planes, goal)
    6 => deinterleave_rows<T, 6>(grid, width, starts, edit planes, goal)
    7 => deinterleave_rows<T, 7>(grid, width, starts, edit planes, goal)
    8 => deinterleave_rows<T, 8>(grid, width, starts, edit planes, goal)
    else => {
      for number in 0..grid.size / width {
        invariant is_split(grid, number * width, width, lanes, starts, planes)

        proof takes_row(grid, number, width, lanes, starts, goal)
        deinterleave_rest(
          grid.chunk(number, width),
          0,
          starts.chunk(number, lanes),
          edit planes,
          goal,
        )
      }
    }
  }
}

simd fn deinterleave_rows<T: Plain, lanes>(
  grid: [T],
  width: Size,
  starts: [Size],
  edit planes: [T],
  goal: ProofOnly<List<T>>,
) {
  proved require has_rows(grid.size, width, lanes, starts), goal.size == planes.size
  proved require is_split(grid, grid.size, width, lanes, starts, goal)
  claim is_split(grid, grid.size, width, lanes, starts, planes)

  groups = vector_groups(width, lanes)
  for number in 0..grid.size / width {
    spec before = planes
    proof takes_row(grid, number, width, lanes, starts, goal)
    row = grid.chunk(number, width)
    strips = starts[number * lanes..][..lanes]
    for next in 0..groups by block {
      invariant nears(before, planes, goal) and is_row_split(row, next * lanes, strips, planes)

      at = min(next, groups - block)  // The last block overlaps the one before it.
      deinterleave_block<T, lanes>(row, at, strips, edit planes, goal)
    }

    deinterleave_rest(row, groups, strips, edit planes, goal)
  }
}

inline fn deinterleave_block<T: Plain, lanes>(
  row: [T],
  at: Size,
  strips: [Size],
  edit planes: [T],
  goal: ProofOnly<List<T>>,
) {
  proved require strips.size == lanes, (at + block) * lanes <= row.size, goal.size == planes.size
  proved require is_row_split(row, row.size, strips, goal),
    is_row_split(row, at * lanes, strips, planes)
  claim nears(old planes, planes, goal) and is_row_split(row, (at + block) * lanes, strips, planes)

  mixed = row[at * lanes..][..block * lanes]
  var parts = [[mixed[0]; block]; lanes]
  for lane in 0..lanes {
    invariant every done in 0..lanes {
      every i in 0..block {
        done >= lane or identical(parts[done][i], mixed[i * lanes + done])
      }
    }

    for k in 0..block { parts[lane][k] = mixed[k * lanes + lane] }
  }

  for lane in 0..lanes {
    invariant has_lanes(lane, at, at + block, strips, planes, goal)

    prove every k in 0..block { identical(goal.get(strips[lane] + at + k), parts[lane][k]) } by {
      finds_place(strips, lane, at + k)
    }

    edit part = planes[strips[lane] + at..][..block]
    for k in 0..block { part[k] = parts[lane][k] }
  }
}

// Moves the values that are left after the first `done` of each lane.
inline fn deinterleave_rest<T: Plain>(
  row: [T],
  done: Size,
  strips: [Size],
  edit planes: [T],
  goal: ProofOnly<List<T>>,
) {
  proved require strips.size >= 1, done * strips.size <= row.size, goal.size == planes.size
  proved require is_row_split(row, row.size, strips, goal)
  proved require is_row_split(row, done * strips.size, strips, planes)
  claim nears(old planes, planes, goal) and is_row_split(row, row.size, strips, planes)

  for lane, start in strips {
    var at = start + done
    for x in done * strips.size + lane..row.size by strips.size {
      invariant at >= start + done and x == (at - start) * strips.size + lane
      invariant has_rest(row, done, lane, x, strips, planes)

      proof finds_place(strips, lane, at - start)
      planes[at] = row[x]
      at += 1
    }
  }
}

// Undoes deinterleave.
internal fn interleave<T: Plain>(
  planes: [T],
  width: Size,
  lanes: Size,
  starts: [Size],
  edit grid: [T],
) {
  proved require has_rows(grid.size, width, lanes, starts)
  proved require has_room(grid.size, width, lanes, starts, planes.size)
  claim is_split(grid, grid.size, width, lanes, starts, planes)

  match lanes {
    1 => interleave_rows<T, 1>(planes, width, starts, edit grid)
    2 => interleave_rows<T, 2>(planes, width, starts, edit grid)
    3 => interleave_rows<T, 3>(planes, width, starts, edit grid)
    4 => interleave_rows<T, 4>(planes, width, starts, edit grid)
    5 => interleave_rows<T, 5>(planes, width, starts, edit grid)
    6 => interleave_rows<T, 6>(planes, width, starts, edit grid)
    7 => interleave_rows<T, 7>(planes, width, starts, edit grid)
    8 => interleave_rows<T, 8>(planes, width, starts, edit grid)
    else => {
      for number in 0..grid.size / width {
        proof has_room_for_row(grid.size, number, width, lanes, starts, planes.size)
        interleave_rest(planes, 0, starts.chunk(number, lanes), edit grid.chunk(number, width))
      }
    }
  }
}

simd fn interleave_rows<T: Plain, lanes>(planes: [T], width: Size, starts: [Size], edit grid: [T]) {
  proved require has_rows(grid.size, width, lanes, starts)
  proved require has_room(grid.size, width, lanes, starts, planes.size)
  claim is_split(grid, grid.size, width, lanes, starts, planes)

  groups = vector_groups(width, lanes)
  for number in 0..grid.size / width {
    spec before = grid
    proof has_room_for_row(grid.size, number, width, lanes, starts, planes.size)
    edit row = grid.chunk(number, width)
    strips = starts[number * lanes..][..lanes]
    for next in 0..groups by block {
      at = min(next, groups - block)  // The last block overlaps the one before it.
      interleave_block<T, lanes>(planes, at, strips, edit row)
    }

    interleave_rest(planes, groups, strips, edit row)
    proof joins_row(before, grid, number, width, lanes, starts, planes)
  }
}

inline fn interleave_block<T: Plain, lanes>(planes: [T], at: Size, strips: [Size], edit row: [T]) {
  proved require strips.size == lanes, (at + block) * lanes <= row.size
  proved require row_fits(row.size, strips, planes.size)
  proved require is_row_split(row, at * lanes, strips, planes)
  claim is_row_split(row, (at + block) * lanes, strips, planes)

  var parts = [[planes[0]; block]; lanes]
  for lane in 0..lanes {
    invariant every done in 0..lanes {
      every i in 0..block {
        done >= lane or identical(planes.get(strips[done] + at + i), parts[done][i])
      }
    }

    proof finds_place(strips, lane, at + block - 1)
    part = planes[strips[lane] + at..][..block]
    for k in 0..block { parts[lane][k] = part[k] }
  }

  edit mixed = row[at * lanes..][..block * lanes]
  for k in 0..block {
    for lane in 0..lanes { mixed[k * lanes + lane] = parts[lane][k] }
  }
}

inline fn interleave_rest<T: Plain>(planes: [T], done: Size, strips: [Size], edit row: [T]) {
  proved require strips.size >= 1, done * strips.size <= row.size
  proved require row_fits(row.size, strips, planes.size)
  proved require is_row_split(row, done * strips.size, strips, planes)
  claim is_row_split(row, row.size, strips, planes)

  for lane, start in strips {
    var at = start + done
    for x in done * strips.size + lane..row.size by strips.size {
      invariant at >= start + done and x == (at - start) * strips.size + lane
      invariant has_rest(row, done, lane, x, strips, planes)

      proof finds_place(strips, lane, at - start)
      row[x] = planes[at]
      at += 1
    }
  }
}

// How many values of each lane in a row are moved by blocks.
fn vector_groups(width: Size, lanes: Size) -> Size {
  claim result * lanes <= width and (result == 0 or result >= block)

  if width / lanes >= block { width / lanes } else { 0 }
}

// Whether a grid of this size is whole rows, and there's a start for each strip.
pub spec fn has_rows(size: Int, width: Int, lanes: Int, starts: [Size]) -> Bool {
  width >= 1 and lanes >= 1 and size % width == 0 and starts.size == size / width * lanes
}

// Whether the planes have each of the grid's first `count` values in its place.
pub spec fn is_split<T: Exact>(
  grid: [T],
  count: Int,
  width: Int,
  lanes: Int,
  starts: [Size],
  planes: [T],
) -> Bool {
  require width >= 1, lanes >= 1

  every index in 0..min(count, grid.size) {
    identical(planes.get(place(width, lanes, starts, index)), grid[index])
  }
}

pub spec fn has_room(size: Int, width: Int, lanes: Int, starts: [Size], room: Int) -> Bool {
  require width >= 1, lanes >= 1

  every index in 0..size { 0 <= place(width, lanes, starts, index) < room }
}

pub spec fn place(width: Int, lanes: Int, starts: [Size], index: Int) -> Int {
  opaque

  require width >= 1, lanes >= 1

  x = index % width
  (starts.get(index / width * lanes + x % lanes) else 0) + x / lanes
}
