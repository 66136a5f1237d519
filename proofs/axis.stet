// Why one remainder does the work of any number of reflections.
part of axis

// Whether a position is short of the fixed ends, and of their images.
spec fn Axis.reaches(self, position: Int) -> Bool {
  @wraps
    or (@low != :fixed and @high != :fixed)
    or (position >= (if @low == :fixed { 0 } else { 1 - @size - @low.repeats() })
      and position < (if @high == :fixed { @size } else { 2 * @size - 1 + @high.repeats() }))
}

spec fn Axis.fold(self, position: Int) -> Int {
  at = position.floor_mod(@period())
  if at < @size { at } else { 2 * (@size - 1) + @high.repeats() - at }
}

proof fn Axis.follows(self, position: Int) {
  decreases reflections_left(position, @size, @low, @high)
  claim @follow(position) == if @reaches(position) { @fold(position) } else { none }

  // A position and its image fold to the same cell, and the image takes fewer reflections.
  if not @wraps and not (@size == 1 and @low != :fixed and @high != :fixed) {
    if position < 0 and @low != :fixed {
      image = -@low.repeats() - position
      @follows(image)
    } else if position >= @size and @high != :fixed {
      image = 2 * (@size - 1) + @high.repeats() - position
      @follows(image)
      remainders.negates(position, image, @period())
    }
  }
}

// Where a step leads from a cell, if it goes past no fixed end.
internal spec fn Axis.lands(self, from: Int, step: Int) -> Int {
  at = from + step.floor_mod(@period())
  if at < @size { return at }
  if at < @period() { 2 * (@size - 1) + @high.repeats() - at } else { at - @period() }
}

internal proof fn Axis.takes_step(self, from: Int, step: Int) {
  require 0 <= from < @size
  claim @follow(from + step) == if @reaches(from + step) { @lands(from, step) } else { none }

  @follows(from + step)
}

// Whether the step covers each of these distances from somewhere.
internal spec fn Axis.covers_all(self, step: Int, jumps: Jumps) -> Bool {
  opaque

  every jump: Int {
    if jumps.has(jump) {
      any from in 0..@size { @follow(from + step) == from + jump }
    }
  }
}

proof fn Axis.covers_from(self, start: Int, step: Int, jumps: Jumps) {
  require 0 <= start, start + jumps.count <= @size
  require every from in start..start + jumps.count {
    @follow(from + step) == from + jumps.first - 2 * (from - start)
  }

  claim @covers_all(step, jumps)

  prove every jump: Int {
    if jumps.has(jump) {
      any from in 0..@size { @follow(from + step) == from + jump }
    }
  } by {
    reader = start + (jumps.first - jump) / 2
    prove 0 <= reader < @size and @follow(reader + step) == reader + jump
  }
}

// Returns a coordinate from which the step covers one of them.
internal spec fn Axis.reader(self, step: Int, jumps: Jumps, jump: Int) -> Int {
  opaque

  require @covers_all(step, jumps), jumps.has(jump), Int.min_value() <= jump <= Int.max_value()
  claim 0 <= result < @size and @follow(result + step) == result + jump

  range_list(0, @size).find_where(from => @follow(from + step) == from + jump) else 0
}

// Going down by two periods keeps a jump even or odd, so a later jump means that two of the first
// four are jumps, and they can't both be 0.
proof fn Jumps.has_like_among_four(self, like: Int, period: Int) {
  require period >= 1

  spec highest = @first - (@first - like).floor_mod(period)
  claim every periods in 0..4 { (highest - periods * period - like).floor_mod(period) == 0 }
  claim every jump: Int {
    if @has_like(jump, like, period) {
      any periods in 0..4 {
        @has(highest - periods * period) and (highest != periods * period or jump == 0)
      }
    }
  }

  prove every jump: Int {
    if @has_like(jump, like, period) {
      any periods in 0..4 {
        @has(highest - periods * period) and (highest != periods * period or jump == 0)
      }
    }
  } by {
    n = (highest - jump) / period
    prove n >= 0 and jump == highest - n * period
    if n >= 4 {
      prove @has(highest - n % 2 * period) and @has(highest - (n % 2 + 2) * period)
    }
  }
}
