// Why the shuffles put each value in its place.
part of shuffle

spec fn place_in_row(strips: [Size], x: Int) -> Int {
  opaque

  if strips.size == 0 or x < 0 { 0 } else { strips[x % strips.size] + x / strips.size }
}

spec fn is_row_split<T: Exact>(row: [T], count: Int, strips: [Size], planes: [T]) -> Bool {
  every x in 0..min(count, row.size) { identical(planes.get(place_in_row(strips, x)), row[x]) }
}

spec fn row_fits(width: Int, strips: [Size], room: Int) -> Bool {
  every x in 0..width { 0 <= place_in_row(strips, x) < room }
}

// Whatever agreed with the goal still does.
spec fn nears<T: Exact>(before: [T], after: [T], goal: [T]) -> Bool {
  before.size == goal.size and after.size == goal.size and every at, value in goal {
    not identical(before[at], value) or identical(after[at], value)
  }
}

// The first few lanes agree with the goal, between these two places in their strips.
spec fn has_lanes<T: Exact>(
  count: Int,
  from: Int,
  to: Int,
  strips: [Size],
  planes: [T],
  goal: [T],
) -> Bool {
  every lane in 0..min(count, strips.size) {
    every at in strips[lane] + from..strips[lane] + to { identical(planes.get(at), goal.get(at)) }
  }
}

// The first `done` values of each lane are in place. So are all those of the lanes before `lane`,
// and its own before end_x.
spec fn has_rest<T: Exact>(
  row: [T],
  done: Int,
  lane: Int,
  end_x: Int,
  strips: [Size],
  planes: [T],
) -> Bool {
  require strips.size >= 1

  every x, value in row {
    if x < done * strips.size or x % strips.size < lane or (x % strips.size == lane and x < end_x) {
      identical(planes.get(place_in_row(strips, x)), value)
    }
  }
}

proof fn finds_place(strips: [Size], lane: Int, n: Int) {
  require 0 <= lane < strips.size, n >= 0
  claim n * strips.size >= 0 and place_in_row(strips, n * strips.size + lane) == strips[lane] + n
}

proof fn has_row(size: Int, number: Int, width: Int, lanes: Int, starts: [Size]) {
  require size >= 0, has_rows(size, width, lanes, starts), 0 <= number < size / width
  claim 0 <= number * width and number * width + width <= size
  claim 0 <= number * lanes and number * lanes + lanes <= starts.size
  claim every index in number * width..number * width + width {
    place(width, lanes, starts, index)
      == place_in_row(starts[number * lanes..number * lanes + lanes], index - number * width)
  }
}

proof fn has_room_for_row(
  size: Int,
  number: Int,
  width: Int,
  lanes: Int,
  starts: [Size],
  room: Int,
) {
  require size >= 0, has_rows(size, width, lanes, starts), 0 <= number < size / width
  require has_room(size, width, lanes, starts, room)
  claim 0 <= number * lanes
    and number * lanes + lanes <= starts.size
    and row_fits(width, starts[number * lanes..number * lanes + lanes], room)

  has_row(size, number, width, lanes, starts)
}

spec fn is_split_in_row<T: Exact>(
  grid: [T],
  number: Int,
  width: Int,
  lanes: Int,
  starts: [Size],
  planes: [T],
) -> Bool {
  (first, strip) = (number * width, number * lanes)
  0 <= first <= first + width <= grid.size
    and 0 <= strip <= strip + lanes <= starts.size
    and is_row_split(grid[first..first + width], width, starts[strip..strip + lanes], planes)
}

proof fn takes_row<T: Exact>(
  grid: [T],
  number: Int,
  width: Int,
  lanes: Int,
  starts: [Size],
  planes: [T],
) {
  require has_rows(grid.size, width, lanes, starts), 0 <= number < grid.size / width
  require is_split(grid, grid.size, width, lanes, starts, planes)
  claim is_split_in_row(grid, number, width, lanes, starts, planes)

  has_row(grid.size, number, width, lanes, starts)
}

proof fn joins_row<T: Exact>(
  before: [T],
  grid: [T],
  number: Int,
  width: Int,
  lanes: Int,
  starts: [Size],
  planes: [T],
) {
  require has_rows(grid.size, width, lanes, starts), 0 <= number < grid.size / width
  require is_split_in_row(grid, number, width, lanes, starts, planes), before.size == grid.size
  require every index in 0..number * width { identical(grid[index], before[index]) }
  require is_split(before, number * width, width, lanes, starts, planes)
  claim is_split(grid, number * width + width, width, lanes, starts, planes)
}
