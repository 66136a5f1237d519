// One axis of a grid, and where a step along it leads.
part proofs/axis

import ./proofs/remainders

// The most cells that a list can hold.
pub const max_cells = 1 << 48

// One end of an axis that doesn't wrap. A mirror at the `face` is just outside the last cell, so
// position -1 is cell 0. One at the `cell` runs through the last cell, so position -1 is cell 1.
pub type End = fixed | face | cell

// Returns the cell that a position along an axis stands for, or none if it's past a fixed end. This
// is the definition, which takes one reflection at a time.
pub spec fn follow(position: Int, size: Int, wraps: Bool, low: End, high: End) -> Int? {
  decreases reflections_left(position, size, low, high)
  claim if result is some(cell) { 0 <= cell < size }
  claim if size >= 1 and (wraps or (low != :fixed and high != :fixed)) { result is not none }

  if size < 1 { return none }
  if 0 <= position < size { return position }
  if wraps { return position.floor_mod(size) }
  if size == 1 and low != :fixed and high != :fixed { return 0 }
  mirrored = if position < 0 {
    match low {
      :fixed => return none
      :face => -1 - position
      :cell => -position
    }
  } else {
    match high {
      :fixed => return none
      :face => size - 1 - (position - size)
      :cell => size - 2 - (position - size)
    }
  }

  follow(mirrored, size, wraps, low, high)
}

spec fn reflections_left(position: Int, size: Int, low: End, high: End) -> Int {
  if (if position < 0 { low } else { high }) == :fixed { return 0 }
  max(max(-position, position + 1 - size), 0)
}

internal data Axis { size: Int, wraps: Bool, low: End = :fixed, high: End = :fixed }
  where 1 <= size <= max_cells

internal spec fn Axis.follow(self, position: Int) -> Int? {
  follow(position, @size, @wraps, @low, @high)
}

internal inline fn Axis.mirrors(self) -> Bool { not @wraps and (@low != :fixed or @high != :fixed) }

// Positions repeat after this many. If the axis mirrors, a period goes up through the cells and
// then back down them. A fixed end counts as a mirror at the cell, since nothing is read past it.
internal inline fn Axis.period(self) -> Size {
  if @mirrors() { max(2 * (@size - 1) + @low.repeats() + @high.repeats(), 1) } else { @size }
}

// How many more times the last cell comes, as the positions turn round at this end.
inline fn End.repeats(self) -> Size { Int(self == :face) }

// Returns the step in the first period that leads to the same place, from wherever it can be read.
// That lets `after` treat all kinds of axis alike.
internal inline fn Axis.forward(self, step: Int) -> Size {
  claim result == step.floor_mod(@period())

  // A sweep by a long stencil comes here for each read, so most steps are spared the division.
  period = @period()
  if step < -period or step >= period { return step.floor_mod(period) }
  if step < 0 { step + period } else { step }
}

// Returns where a step leads, from one of its `readers`.
internal inline fn Axis.after(self, from: Size, step: Int) -> Size {
  claim if from < @size and @follow(from + step) is some(to) { result == to }

  proof if from < @size { @takes_step(from, step) }
  (at, period) = (from + @forward(step), @period())
  if at >= period { return at - period }
  if at < @size { at } else { 2 * (@size - 1) + @high.repeats() - at }
}

// Returns the coordinates from which a step goes past no fixed end, as a start and an end.
internal fn Axis.readers(self, step: Int) -> (Size, Size) {
  claim result.0 <= @size and result.1 <= @size
  claim every from in 0..@size {
    (@follow(from + step) is not none) == (result.0 <= from < result.1)
  }

  if @wraps or (@low != :fixed and @high != :fixed) { return (0, @size) }

  // A mirror shows the cells once more, and after them the other end, which is fixed.
  first = if @low == :fixed { 0 } else { 1 - @size - @low.repeats() }
  end = if @high == :fixed { @size } else { 2 * @size - 1 + @high.repeats() }
  if step <= first - @size or step >= end { return (0, 0) }
  (max(first - step, 0), min(end - step, @size))
}

// Returns the coordinates from which a step lands in a mirror image, as a start and an end that may
// be outside the grid. Among those, the cell that's read goes down as its reader goes up. If the
// axis doesn't mirror, both are the first coordinate from which the step wraps.
internal fn Axis.reflected(self, step: Int) -> (Int, Int) {
  forward = @forward(step)
  (@size - forward, @period() - forward)
}

// The distances that a step covers from `count` cells in a row. If there are several, their reads
// are reflected, so each is 2 less than the last.
internal data Jumps { first: Int, count: Size } where count >= 1

internal spec fn Jumps.has(self, jump: Int) -> Bool {
  opaque

  @first - 2 * @count < jump <= @first and (@first - jump) % 2 == 0
}

internal fn Jumps.has_zero(self) -> Bool {
  claim result == @has(0)

  0 <= @first < 2 * @count and @first % 2 == 0
}

// Returns a jump that differs from `like` by a multiple of the period. It's 0 only if no other
// does.
internal fn Jumps.find(self, like: Int, period: Int) -> Int? {
  require period >= 1
  claim if result is some(jump) { @has_like(jump, like, period) }
  claim every jump: Int {
    if @has_like(jump, like, period) { result is some(found) and (found != 0 or jump == 0) }
  }

  // Going down from the highest such number, at least every other one is a jump until they end. So
  // if the first four have none but 0, there are no others.
  highest = @first - (@first - like).floor_mod(period)
  proof @has_like_among_four(like, period)
  var found: Int? = none
  for periods in 0..4 {
    jump = highest - periods * period
    if jump <= @first - 2 * @count { break }
    if (@first - jump) % 2 == 0 {
      if jump != 0 { return jump }
      found = 0
    }
  }

  found
}

internal spec fn Jumps.has_like(self, jump: Int, like: Int, period: Int) -> Bool {
  period >= 1 and @has(jump) and (jump - like).floor_mod(period) == 0
}

// Returns every distance that a step can cover inside the grid. There's one for the cells before
// those whose reads are reflected, one for each of those, and one for the cells after them.
internal fn Axis.jumps(self, step: Int) -> List<Jumps> {
  claim every from in 0..@size {
    if @follow(from + step) is some(to) {
      any jumps in result { jumps.has(to - from) }
    }
  }

  claim every jumps in result { @covers_all(step, jumps) }

  (start, end) = @readers(step)
  (turn, turn_back) = @reflected(step)
  prove every from in start..end { @follow(from + step) == @lands(from, step) } by {
    @takes_step(from, step)
  }

  (first, count) = (max(turn, start), min(turn_back, end) - max(turn, start))
  var all = List<Jumps>()
  if start < min(turn, end) {
    all.push(Jumps { first: @forward(step), count: 1 })
    proof @covers_from(start, step, all[all.size - 1])
  }

  if count > 0 {
    all.push(Jumps { first: @after(first, step) - first, count })
    proof @covers_from(first, step, all[all.size - 1])
  }

  if max(turn_back, start) < end {
    all.push(Jumps { first: @forward(step) - @period(), count: 1 })
    proof @covers_from(end - 1, step, all[all.size - 1])
  }

  all
}
