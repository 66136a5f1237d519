// The runs of one cycle of strips, and how far they move on from each cycle to the next.
part proofs/cycle

// The numbers are kept in two flat lists, so that a few vector additions move every run on. A run
// has its `header`, and then a source for each offset.
//
// It's a cursor too. Each *round* goes through the runs, and takes `repeats` cycles at once.
internal type Cycle {
  // How many rows down each cycle is from the last.
  internal readonly rows: Size,
  internal readonly repeats: Repeat = 1,
  // The row that this round begins at, and the one that the runs end before.
  internal readonly y: Size = 0,
  internal readonly end_y: Size = 0,
  width: Size,
  now: List<Size>,
  strides: List<Size>,
  // How much of each list is in use, and where the run after the current one begins.
  used: Size = 0,
  next: Size = 0,
  // What the lists stand for, how many runs this round has been past, and how many cycles came
  // before it.
  internal readonly towers: ProofOnly<List<Tower>> = proof_only([]),
  internal readonly passed: ProofOnly<Size> = proof_only(0),
  internal readonly turn: ProofOnly<Size> = proof_only(0),
} where rows >= 1, width >= header, strides.size == now.size

const header = 4
const vector = 8

// A run of a cycle. Its first cell is at x and y, in the layer that the cycle is in.
pub data Entry { x: Size, y: Size, start: Size, size: Size, sources: [Size] }

// A run and its repeats in the next few cycles, which is `count` runs in all.
pub data Stack {
  start: Size,
  size: Size,
  stride: Size,
  count: Repeat,
  sources: [Size],
  source_strides: [Size],
}

const max_repeats = 16
pub type Repeat = Int where 0 <= it <= max_repeats

internal fn Cycle.new(rows: Size, most_runs: Size, offset_count: Size) -> Cycle {
  require rows >= 1
  claim result.is_valid() and result.is_new() and result.towers.size == 0 and result.repeats == 1
  claim result.rows == rows and result.offset_count() == offset_count

  width = header + offset_count
  size = (most_runs * width).round_up(vector)
  Cycle { rows, width, now: List.filled(size, 0), strides: List.filled(size, 0) }
}

// Starts again with no runs, for the rows from y up to end_y.
internal inline fn Cycle.clear(edit self, y: Size, end_y: Size) {
  claim @is_valid() and @is_new() and @towers.size == 0 and @y == y and @end_y == end_y
  claim @rows == old @rows and @offset_count() == (old self).offset_count()

  (@y, @end_y, @used, @next, @repeats) = (y, end_y, 0, 0, 1)
  (@towers, @passed, @turn) = (proof_only([]), proof_only(0), proof_only(0))
}

// Adds a run, which moves `stride` positions on in each cycle. `source` returns
// where each offset leads from it, and the stride of that.
internal inline fn Cycle.add(
  edit self,
  x: Size,
  y: Size,
  start: Size,
  size: Size,
  stride: Size,
  source: fn(Size) -> (Size, Size),
) {
  proved require @is_valid(), @is_new(), @y <= y < @y + @rows
  claim @is_valid() and @is_new() and @y == old @y and @end_y == old @end_y and @rows == old @rows
  claim @offset_count() == (old self).offset_count()
  claim @towers.size == old @towers.size + 1 and @towers[..@towers.size - 1] == old @towers
  claim @towers.last() is some(added)
    and (added.x, added.y, added.start, added.size, added.stride) == (x, y, start, size, stride)
    and (added.sources.size, added.strides.size) == (@offset_count(), @offset_count())
    and every k in 0..added.sources.size { (added.sources[k], added.strides[k]) == source(k) }

  edit now = window(edit @now, @used, @width)
  edit strides = window(edit @strides, @used, @width)
  (now[0], now[1], now[2], now[3]) = (x, y, start, size)
  (strides[0], strides[1], strides[2], strides[3]) = (0, @rows, stride, 0)
  for k in 0..@width - header { (now[header + k], strides[header + k]) = source(k) }

  @towers = proof_only(@towers + [@tower_at(@used)])
  @used += @width
  proof @has_added(old self)
}

// Has each stack that has several runs cover no more than about `extent` positions.
internal inline fn Cycle.limit(edit self, extent: Size) {
  proved require @is_valid(), @is_new()
  claim @is_valid() and @is_new() and @is_like(old self) and @y == old @y
  claim extent > 0 or @repeats == 1

  stride = if @used == 0 { 0 } else { @strides[2] }
  @repeats = if extent <= stride {
    1
  } else if stride * max_repeats <= extent {
    max_repeats
  } else {
    max(extent / stride, 1)
  }
}

// Moves on to the next run that's above end_y, or returns false if there are no more.
internal inline fn Cycle.step(edit self) -> Bool {
  proved require @is_valid()
  claim @is_valid() and @is_like(old self) and @repeats == old @repeats
  claim if result { @has_current() and @work_left() < (old self).work_left() }
  claim every at: Int {
    (old self).is_pending(at) == (@is_pending(at) or (result and @is_current(at)))
  }

  claim result or every at: Int { not @is_pending(at) }

  if @used == 0 { return false }
  loop {
    invariant @work_left() <= (old self).work_left()
    decreases (max(@end_y - @y, 0), @used - @next)

    if @next == @used and not @next_round() { return false }
    if @pass_run() { return true }
  }
}

inline fn Cycle.next_round(edit self) -> Bool {
  proved require @is_valid(), @next == @used
  claim @is_valid() and @is_like(old self) and @repeats == old @repeats and @used == old @used
  claim every at: Int { (old self).is_pending(at) == @is_pending(at) }
  claim if result {
    @next == 0 and old @y < @y < @end_y
  } else {
    every at: Int { not @is_pending(at) }
  }

  if @end_y - @y <= @repeats * @rows { return false }

  // Single runs are the usual case, and then this is just an addition.
  if @repeats == 1 { @advance(1) } else { @advance(@repeats) }
  (@y, @next) = (@y + @repeats * @rows, 0)
  (@turn, @passed) = (proof_only(@turn + @repeats), proof_only(0))
  true
}

// Moves past a run, and returns whether it's above end_y.
inline fn Cycle.pass_run(edit self) -> Bool {
  proved require @is_valid(), @next < @used
  claim @is_valid() and @is_like(old self) and @repeats == old @repeats
  claim @used == old @used and @y == old @y and old @next < @next <= @used
  claim result == @has_current()
  claim every at: Int {
    (old self).is_pending(at) == (@is_pending(at) or (result and @is_current(at)))
  }

  is_above = @now[@next + 1] < @end_y
  @next += @width
  @passed = proof_only(@passed + 1)
  is_above
}

inline fn Cycle.advance(edit self, cycles: Repeat) {
  claim identical(self, Cycle { ..old self, now: @now }) and @now.size == old @now.size
  claim every at in 0..min(@used, @now.size) { @now[at] == (old @now)[at] + cycles * @strides[at] }

  edit now = @now[..]
  strides = @strides[..]
  for number in 0..(@used + vector - 1) / vector {
    edit part = now.chunk(number, vector)
    steps = strides.chunk(number, vector)
    var sums = [0; vector]
    for k in 0..vector { sums[k] = part[k] + cycles * steps[k] }
    for k in 0..vector { part[k] = sums[k] }
  }
}

// Returns the current run, without its repeats.
internal inline fn Cycle.entry(self) -> Entry {
  proved require @is_valid(), @has_current()
  claim result.is_from(@current(), @turn)

  now = window(@now, @next - @width, @width)
  Entry { x: now[0], y: now[1], start: now[2], size: now[3], sources: now[header..] }
}

// Returns the current run, with its repeats in this round.
internal inline fn Cycle.stack(self) -> Stack {
  proved require @is_valid(), @has_current()
  claim result.is_from(@current(), @turn, @repeats)

  (now, strides) = (window(@now, @next - @width, @width), window(@strides, @next - @width, @width))
  left = @end_y - now[1]
  count: Repeat = if left > (@repeats - 1) * @rows { @repeats } else { (left - 1) / @rows + 1 }
  Stack {
    start: now[2],
    size: now[3],
    stride: strides[2],
    count,
    sources: now[header..],
    source_strides: strides[header..],
  }
}

// Whether the stack has the cell at this position.
internal spec fn Stack.has(self, at: Int) -> Bool {
  opaque

  claim if result { at >= @start }

  @stride >= 1
    and at >= @start
    and (at - @start) % @stride < @size
    and (at - @start) / @stride < @count
}

// Where it says that the cell's neighbor at offset number k is.
internal spec fn Stack.source(self, at: Int, k: Int) -> Int {
  opaque

  if @stride < 1 { return 0 }
  (run, i) = ((at - @start) / @stride, (at - @start) % @stride)
  (@sources.get(k) else 0) + run * (@source_strides.get(k) else 0) + i
}

// The position that the first few runs come before.
internal spec fn Stack.end_of(self, runs: Int) -> Int { @start + runs * @stride }

internal spec fn Stack.has_one_stride(self) -> Bool {
  every stride in @source_strides { stride == @stride }
}

// Returns `xs[start..][..size]`, with fewer tests.
pub inline fn window<T>(xs: [T], start: Size, size: Size) -> edit [T] {
  require start + size <= xs.size

  xs[start..start + size]
}
