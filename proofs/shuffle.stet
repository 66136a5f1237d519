// Why the shuffles put each value in its place.
part of shuffle

spec fn place_in_row(strips: [Size], x: Int) -> Int {
  opaque

  if strips.size == 0 or x < 0 { 0 } else { strips[x % strips.size] + x / strips.size }
}

spec fn is_row_split<T: Exact>(row: [T], count: Int, strips: [Size], planes: [T]) -> Bool {
  every x in 0..min(count, row.size) { identical(planes.get(place_in_row(strips, x)), row[x]) }
}

spec fn row_fits(width: Int, strips: [Size], room: Int) -> Bool {
  every x in 0..width { 0 <= place_in_row(strips, x) < room }
}

// Whatever agreed with the goal still does.
spec fn nears<T: Exact>(before: [T], after: [T], goal: [T]) -> Bool {
  before.size == goal.size and after.size == goal.size and every at, value in goal {
    not identical(before[at], value) or identical(after[at], value)
  }
}

// The first few lanes agree with the goal, between these two places in their strips.
spec fn has_lanes<T: Exact>(
  count: Int,
  from: Int,
  to: Int,
  strips: [Size],
  planes: [T],
  goal: [T],
) -> Bool {
  every lane in 0..min(count, strips.size) {
    every at in strips[lane] + from..strips[lane] + to { identical(planes.get(at), goal.get(at)) }
  }
}

// The first `done` values of each lane are in place. So are all those of the lanes before `lane`,
// and its own before end_x.
spec fn has_rest<T: Exact>(
  row: [T],
  done: Int,
  lane: Int,
  end_x: Int,
  strips: [Size],
  planes: [T],
) -> Bool {
  require strips.size >= 1

  every x, value in row {
    if x < done * strips.size or x % strips.size < lane or (x % strips.size == lane and x < end_x) {
      identical(planes.get(place_in_row(strips, x)), value)
    }
  }
}

proof fn finds_place(strips: [Size], lane: Int, n: Int) {
  require 0 <= lane < strips.size, n >= 0
  claim n * strips.size >= 0 and place_in_row(strips, n * strips.size + lane) == strips[lane] + n

  index_splits(n, lane, strips.size)
}

proof fn skips_to_next(lane: Int, n: Int, lanes: Int) {
  require 0 <= lane < lanes, n >= 0

  spec from = n * lanes + lane
  claim every x in from + 1..from + lanes { x % lanes != lane }

  prove every x in from + 1..from + lanes { x % lanes != lane } by {
    if x - n * lanes < lanes {
      index_splits(n, x - n * lanes, lanes)
    } else {
      index_splits(n + 1, x - n * lanes - lanes, lanes)
    }
  }
}

proof fn steps_in_lane<T: Exact>(
  row: [T],
  done: Int,
  lane: Int,
  n: Int,
  strips: [Size],
  before: [T],
  planes: [T],
  goal: [T],
) {
  spec x = n * strips.size + lane

  require 0 <= lane < strips.size, n >= 0, 0 <= x < row.size
  require is_row_split(row, row.size, strips, goal), nears(before, planes, goal)
  require has_rest(row, done, lane, x, strips, before)
  require identical(planes.get(place_in_row(strips, x)), row[x])

  claim has_rest(row, done, lane, x + strips.size, strips, planes)

  skips_to_next(lane, n, strips.size)
}

proof fn ends_lane<T: Exact>(row: [T], done: Int, lane: Int, n: Int, strips: [Size], planes: [T]) {
  require 0 <= lane < strips.size, n * strips.size + lane >= row.size
  require has_rest(row, done, lane, n * strips.size + lane, strips, planes)
  claim has_rest(row, done, lane + 1, 0, strips, planes)
}

proof fn splits_more<T: Exact>(
  row: [T],
  from: Int,
  to: Int,
  strips: [Size],
  before: [T],
  planes: [T],
  goal: [T],
) {
  spec lanes = strips.size

  require lanes >= 1, 0 <= from <= to
  require is_row_split(row, row.size, strips, goal), is_row_split(row, from * lanes, strips, before)
  require nears(before, planes, goal), has_lanes(lanes, from, to, strips, planes, goal)

  claim is_row_split(row, to * lanes, strips, planes)

  prove every x in 0..min(to * lanes, row.size) {
    identical(planes.get(place_in_row(strips, x)), row[x])
  } by {
    quotient_bound(x, lanes, from)
    quotient_bound(x, lanes, to)
    prove place_in_row(strips, x) == strips[x % lanes] + x / lanes
  }
}

proof fn has_row(size: Int, number: Int, width: Int, lanes: Int, starts: [Size]) {
  require size >= 0, has_rows(size, width, lanes, starts), 0 <= number < size / width
  claim 0 <= number * width and number * width + width <= size
  claim 0 <= number * lanes and number * lanes + lanes <= starts.size
  claim every index in number * width..number * width + width {
    place(width, lanes, starts, index)
      == place_in_row(starts[number * lanes..number * lanes + lanes], index - number * width)
  }

  mul_monotonic(number + 1, size / width, width)
  mul_monotonic(number + 1, size / width, lanes)
  prove every index in number * width..number * width + width {
    place(width, lanes, starts, index)
      == place_in_row(starts[number * lanes..number * lanes + lanes], index - number * width)
  } by {
    index_splits(number, index - number * width, width)
  }
}

proof fn has_room_for_row(
  size: Int,
  number: Int,
  width: Int,
  lanes: Int,
  starts: [Size],
  room: Int,
) {
  require size >= 0, has_rows(size, width, lanes, starts), 0 <= number < size / width
  require has_room(size, width, lanes, starts, room)
  claim 0 <= number * lanes
    and number * lanes + lanes <= starts.size
    and row_fits(width, starts[number * lanes..number * lanes + lanes], room)

  has_row(size, number, width, lanes, starts)
  strips = starts[number * lanes..number * lanes + lanes]
  prove every x in 0..width {
    place_in_row(strips, x) == place(width, lanes, starts, number * width + x)
  }
}

spec fn is_split_in_row<T: Exact>(
  grid: [T],
  number: Int,
  width: Int,
  lanes: Int,
  starts: [Size],
  planes: [T],
) -> Bool {
  (first, strip) = (number * width, number * lanes)
  0 <= first <= first + width <= grid.size
    and 0 <= strip <= strip + lanes <= starts.size
    and is_row_split(grid[first..first + width], width, starts[strip..strip + lanes], planes)
}

proof fn takes_row<T: Exact>(
  grid: [T],
  number: Int,
  width: Int,
  lanes: Int,
  starts: [Size],
  planes: [T],
) {
  require has_rows(grid.size, width, lanes, starts), 0 <= number < grid.size / width
  require is_split(grid, grid.size, width, lanes, starts, planes)
  claim is_split_in_row(grid, number, width, lanes, starts, planes)

  has_row(grid.size, number, width, lanes, starts)
  strips = starts[number * lanes..number * lanes + lanes]
  prove every x in 0..width {
    place_in_row(strips, x) == place(width, lanes, starts, number * width + x)
  }
}

proof fn splits_row<T: Exact>(
  grid: [T],
  number: Int,
  width: Int,
  lanes: Int,
  starts: [Size],
  before: [T],
  planes: [T],
  goal: [T],
) {
  require has_rows(grid.size, width, lanes, starts), 0 <= number < grid.size / width
  require is_split(grid, grid.size, width, lanes, starts, goal), nears(before, planes, goal)
  require is_split(grid, number * width, width, lanes, starts, before)
  require is_split_in_row(grid, number, width, lanes, starts, planes)
  claim is_split(grid, number * width + width, width, lanes, starts, planes)

  joins_row(grid, grid, number, width, lanes, starts, planes)
}

proof fn joins_row<T: Exact>(
  before: [T],
  grid: [T],
  number: Int,
  width: Int,
  lanes: Int,
  starts: [Size],
  planes: [T],
) {
  require has_rows(grid.size, width, lanes, starts), 0 <= number < grid.size / width
  require is_split_in_row(grid, number, width, lanes, starts, planes), before.size == grid.size
  require every index in 0..number * width { identical(grid[index], before[index]) }
  require is_split(before, number * width, width, lanes, starts, planes)
  claim is_split(grid, number * width + width, width, lanes, starts, planes)

  has_row(grid.size, number, width, lanes, starts)
}
