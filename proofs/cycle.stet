// What a Cycle's lists stand for, and why its cursor leaves no run out.
part of cycle

// A run of the first cycle, and all its repeats above end_y.
internal spec data Tower {
  x: Int,
  y: Int,
  rows: Int,
  end_y: Int,
  start: Int,
  size: Int,
  stride: Int,
  sources: List<Int>,
  strides: List<Int>,
}

// Which repeat a position is in, and how far into it.
internal spec fn Tower.turn_of(self, at: Int) -> Int {
  opaque

  claim result >= 0

  max(at - @start, 0) / max(@stride, 1)
}

internal spec fn Tower.place_of(self, at: Int) -> Int {
  opaque

  claim result >= 0

  max(at - @start, 0) % max(@stride, 1)
}

internal spec fn Tower.has(self, at: Int) -> Bool {
  at >= @start and @place_of(at) < @size and @y + @turn_of(at) * @rows < @end_y
}

// Whether the stack is the tower's repeats from `turn` on, or the first few of those.
internal spec fn Stack.is_from(self, tower: Tower, turn: Int, most: Int) -> Bool {
  @start == tower.start + turn * tower.stride
    and @size == tower.size
    and @stride == tower.stride
    and 1 <= @count <= most
    and tower.y + (turn + @count - 1) * tower.rows < tower.end_y
    and (@count == most or tower.y + (turn + @count) * tower.rows >= tower.end_y)
    and @sources.size == tower.sources.size
    and @source_strides.size == tower.sources.size
    and tower.strides.size == tower.sources.size
    and every k, source in @sources {
      source == tower.sources[k] + turn * tower.strides[k]
        and @source_strides[k] == tower.strides[k]
    }
}

internal spec fn Entry.is_from(self, tower: Tower, turn: Int) -> Bool {
  (@x, @y) == (tower.x, tower.y + turn * tower.rows)
    and (@start, @size) == (tower.start + turn * tower.stride, tower.size)
    and @sources.size == tower.sources.size
    and tower.strides.size == tower.sources.size
    and every k, source in @sources { source == tower.sources[k] + turn * tower.strides[k] }
}

internal spec fn Cycle.offset_count(self) -> Int { @width - header }
internal spec fn Cycle.is_new(self) -> Bool { @passed == 0 and @turn == 0 }

internal spec fn Cycle.work_left(self) -> (Int, Int) {
  (max(@end_y - @y, 0), max(@used - @next, 0))
}

internal spec fn Cycle.is_like(self, other: Cycle) -> Bool {
  @towers == other.towers
    and @rows == other.rows
    and @end_y == other.end_y
    and @width == other.width
}

internal spec fn Cycle.current(self) -> Tower {
  require 1 <= @passed <= @towers.size

  @towers[@passed - 1]
}

internal spec fn Cycle.has_current(self) -> Bool {
  1 <= @passed <= @towers.size and @current().y + @turn * @rows < @end_y
}

internal spec fn Cycle.is_current(self, at: Int) -> Bool {
  opaque

  1 <= @passed <= @towers.size
    and @current().has(at)
    and @turn <= @current().turn_of(at) < @turn + @repeats
}

// Whether the cursor has yet to come to this position.
internal spec fn Cycle.is_pending(self, at: Int) -> Bool {
  opaque

  any j, tower in @towers {
    tower.has(at) and tower.turn_of(at) >= @turn + if j < @passed { @repeats } else { 0 }
  }
}

internal spec fn Cycle.is_valid(self) -> Bool {
  opaque

  claim if result {
    @repeats >= 1 and @turn <= @y and @passed <= @towers.size and @next <= @used
  }

  claim if result { (@used == 0) == (@towers.size == 0) }

  @repeats >= 1
    and @turn <= @y
    and @passed <= @towers.size
    and @used == @towers.size * @width
    and @next == @passed * @width
    and @used <= @now.size
    and every j, tower in @towers { @stores(j * @width, tower) and @is_in_first_cycle(tower) }
}

internal spec fn Cycle.is_in_first_cycle(self, tower: Tower) -> Bool {
  tower.rows == @rows and tower.end_y == @end_y and @y <= tower.y + @turn * @rows < @y + @rows
}

// Whether the numbers from `at` on are the tower's, after `turn` cycles.
spec fn Cycle.stores(self, at: Int, tower: Tower) -> Bool {
  opaque

  0 <= at
    and at + @width <= @now.size
    and (@now[at], @now[at + 1]) == (tower.x, tower.y + @turn * @rows)
    and (@now[at + 2], @now[at + 3]) == (tower.start + @turn * tower.stride, tower.size)
    and (@strides[at], @strides[at + 1]) == (0, @rows)
    and (@strides[at + 2], @strides[at + 3]) == (tower.stride, 0)
    and tower.sources.size == @width - header
    and tower.strides.size == @width - header
    and every k, source in tower.sources {
      @now[at + header + k] == source + @turn * tower.strides[k]
        and @strides[at + header + k] == tower.strides[k]
    }
}

spec fn Cycle.tower_at(self, at: Int) -> Tower {
  require 0 <= at, at + @width <= @now.size

  Tower {
    x: @now[at],
    y: @now[at + 1],
    rows: @rows,
    end_y: @end_y,
    start: @now[at + 2],
    size: @now[at + 3],
    stride: @strides[at + 2],
    sources: @now[at + header..at + @width],
    strides: @strides[at + header..at + @width],
  }
}

proof fn Cycle.has_added(self, before: Cycle) {
  spec at = before.used

  require before.is_valid(), before.is_new(), @used == at + @width, @used <= @now.size
  require identical(self, Cycle {
    ..before,
    now: @now,
    strides: @strides,
    used: @used,
    towers: @towers,
  })

  require @now.size == before.now.size, @towers == before.towers + [@tower_at(at)]
  require every i in 0..at {
    @now[i] == before.now[i] and @strides[i] == before.strides[i]
  }

  require (@strides[at], @strides[at + 1], @strides[at + 3]) == (0, @rows, 0)
  require @y <= @now[at + 1] < @y + @rows

  claim @is_valid()
}

internal proof fn Stack.matches(self, tower: Tower, turn: Int, most: Int, at: Int) {
  spec n = tower.turn_of(at)

  require @is_from(tower, turn, most), turn >= 0, tower.rows >= 1, tower.stride >= 1

  claim @has(at) == (tower.has(at) and turn <= n < turn + most)
  claim every k in 0..@sources.size {
    if @has(at) {
      @source(at, k) == tower.sources[k] + n * tower.strides[k] + tower.place_of(at)
    }
  }

  if at >= @start {
    index_splits(turn + (at - @start) / @stride, (at - @start) % @stride, @stride)
  }
}
