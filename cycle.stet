// The runs of one cycle of strips, and how far they move on from each cycle to the next.

// The numbers are kept in two flat lists, so that a few vector additions move every run on. A run
// has its `header`, and then a source for each offset.
pub type Cycle {
  // How many rows down each cycle is from the last.
  pub readonly rows: Size,
  run_count: Size = 0,
  width: Size,
  now: List<Size>,
  strides: List<Size>,
} where rows >= 1, width >= header, strides.size == now.size

const header = 4
const vector = 8

// A run of a cycle. Its first cell is at x and y, in the layer that the cycle is in.
pub data Entry { x: Size, y: Size, start: Size, size: Size, sources: [Size] }

// A run and its repeats in the next few cycles, which is `count` runs in all.
pub data Stack {
  start: Size,
  size: Size,
  stride: Size,
  count: Repeat,
  sources: [Size],
  source_strides: [Size],
}

const max_repeats = 16
pub type Repeat = Int where 0 <= it <= max_repeats

pub fn Cycle.new(rows: Size, most_runs: Size, offset_count: Size) -> Cycle {
  require rows >= 1

  width = header + offset_count
  size = (most_runs * width).round_up(vector)
  Cycle { rows, width, now: List.filled(size, 0), strides: List.filled(size, 0) }
}

pub inline fn Cycle.clear(edit self) { @run_count = 0 }

// Adds a run, which moves `stride` positions on in each cycle. `source` returns
// where each offset leads from it, and the stride of that.
pub inline fn Cycle.add(
  edit self,
  x: Size,
  y: Size,
  start: Size,
  size: Size,
  stride: Size,
  source: fn(Size) -> (Size, Size),
) {
  edit now = @now.chunk(@run_count, @width)
  edit strides = @strides.chunk(@run_count, @width)
  (now[0], now[1], now[2], now[3]) = (x, y, start, size)
  (strides[0], strides[1], strides[2], strides[3]) = (0, @rows, stride, 0)
  for k in 0..@width - header { (now[header + k], strides[header + k]) = source(k) }

  @run_count += 1
}

inline fn Cycle.advance(edit self, cycles: Repeat) {
  edit now = @now[..]
  strides = @strides[..]
  for at in 0..(@run_count * @width + vector - 1) / vector {
    edit part = now.chunk(at, vector)
    steps = strides.chunk(at, vector)
    var sums = [0; vector]
    for k in 0..vector { sums[k] = part[k] + cycles * steps[k] }
    for k in 0..vector { part[k] = sums[k] }
  }
}

// Visits the runs in the grid's order, a cycle after another, until they reach this row.
pub inline fn Cycle.each_run(edit self, end_y: Size, visit: fn(Entry)) {
  if @run_count == 0 { return }
  (width, end) = (@width, @run_count * @width)
  for _ in @now[1]..end_y by @rows {
    var rest = @now[..end]
    while rest.size >= width {
      if rest[1] >= end_y { return }
      visit(Entry {
        x: rest[0],
        y: rest[1],
        start: rest[2],
        size: rest[3],
        sources: rest[header..width],
      })

      rest = rest[width..]
    }

    @advance(1)
  }
}

// Visits the same runs as each_run, but in stacks. One that has several runs covers no more than
// about `reach` positions.
pub inline fn Cycle.each_stack(edit self, end_y: Size, reach: Size, visit: fn(Stack)) {
  if @run_count == 0 { return }
  (width, end, rows) = (@width, @run_count * @width, @rows)
  most: Repeat = if @strides[2] * max_repeats <= reach {
    max_repeats
  } else {
    max(reach / @strides[2], 1)
  }

  for y in @now[1]..end_y by most * rows {
    // The runs that begin above cut_y have one more repeat than the others.
    left = end_y - y
    count = if left <= rows { 1 } else { min((left - 1) / rows + 1, most) }
    cut_y = end_y - (count - 1) * rows
    var now = @now[..end], strides = @strides[..end]
    while now.size >= width and (now[1] < cut_y or count > 1) {
      visit(Stack {
        start: now[2],
        size: now[3],
        stride: strides[2],
        count: count - Int(now[1] >= cut_y),
        sources: now[header..width],
        source_strides: strides[header..width],
      })

      (now, strides) = (now[width..], strides[width..])
    }

    if left > most * rows { @advance(most) }
  }
}

// Returns `xs[start..][..size]`, with fewer tests.
pub inline fn window<T>(xs: [T], start: Size, size: Size) -> edit [T] {
  require start + size <= xs.size

  xs[start..start + size]
}
