// Which cells an update changes and which ones they read, along each axis and then as positions.
part proofs/stencil

import ./axis { Axis }
import ./coloring
import ./grid { Offset, Shape }
import ./tiling { Tiling }

// The offsets' steps along one axis.
internal data AxisSteps { axis: Axis, steps: List<Int> }

// Whether every step stays in the grid from this coordinate.
internal spec fn AxisSteps.is_inner(self, from: Int) -> Bool {
  opaque

  claim if result { 0 <= from < @axis.size }

  0 <= from < @axis.size and every step in @steps { @axis.follow(from + step) is not none }
}

// Where step number k leads, from a coordinate from which it stays in the grid.
internal spec fn AxisSteps.to(self, from: Int, k: Int) -> Int {
  opaque

  claim 0 <= result < @axis.size

  @axis.follow(from + (@steps.get(k) else 0)) else 0
}

// Whether these coordinates are inner ones, over which each step covers one distance.
internal spec fn AxisSteps.is_even(self, start: Int, end: Int) -> Bool {
  opaque

  every from in start..end {
    @is_inner(from) and every k in 0..@steps.size { @to(from, k) - from == @to(start, k) - start }
  }
}

internal inline fn AxisSteps.after(self, from: Size, k: Size) -> Size {
  claim if @is_inner(from) { result == @to(from, k) }

  @axis.after(from, @steps[k])
}

// Returns the inner coordinates, as a start and an end.
fn AxisSteps.interior(self) -> (Size, Size) {
  claim result.0 <= result.1 <= @axis.size
  claim every from in 0..@axis.size { @is_inner(from) == (result.0 <= from < result.1) }

  var start = 0, end = @axis.size
  for step in @steps {
    readers = @axis.readers(step)
    start = max(start, readers.0)
    end = min(end, readers.1)
  }

  if start < end { (start, end) } else { (0, 0) }
}

// Whether these are several coordinates between two cuts, over which some step is reflected. Its
// distance then differs from each one to the next.
internal fn AxisSteps.is_reversed(self, start: Size, end: Size) -> Bool {
  end - start > 1 and @axis.mirrors() and @steps.any(step => {
    (turn, turn_back) = @axis.reflected(step)
    turn <= start < turn_back
  })
}

// Whether these coordinates are inner ones, and even ones unless they're reversed.
internal spec fn AxisSteps.is_stretch(self, start: Int, end: Int, is_reversed: Bool) -> Bool {
  (every from in start..end { @is_inner(from) }) and (is_reversed or @is_even(start, end))
}

// Returns the ends of the interior, and each place between them where a step begins to wrap, or
// begins or ceases to be reflected.
internal fn AxisSteps.cuts(self) -> List<Size> {
  claim result.size >= 1 and result[result.size - 1] <= @axis.size
  claim every from in 0..@axis.size {
    @is_inner(from) == (result[0] <= from < result[result.size - 1])
  }

  claim every b in 0..result.size {
    every a in 0..b { result[a] < result[b] }
  }

  claim every at in 1..result.size {
    @is_stretch(result[at - 1], result[at], @is_reversed(result[at - 1], result[at]))
  }

  (start, end) = @interior()
  var found: List<Size> = [start, end]
  for k, step in @steps {
    invariant found.has(start) and found.has(end) and every cut in found { start <= cut <= end }
    invariant every j in 0..k {
      if start < @turns_at(j) < end {
        any cut in found { cut == @turns_at(j) }
      }
    }

    invariant every j in 0..k {
      if start < @turns_back_at(j) < end {
        any cut in found { cut == @turns_back_at(j) }
      }
    }

    (turn, turn_back) = @axis.reflected(step)
    if start < turn < end { found.push(turn) }
    if turn < turn_back < end and start < turn_back { found.push(turn_back) }
  }

  found.sort()
  found.dedup()
  prove found[0] == start and found[found.size - 1] == end
  prove every at in 1..found.size {
    @is_stretch(found[at - 1], found[at], @is_reversed(found[at - 1], found[at]))
  } by {
    @is_stretch_between_turns(found[at - 1], found[at])
  }

  found
}

// The offsets, taken apart along the axes of one tiling. It says which cells they let a sweep
// update, and what each of those reads.
internal data Stencil { tiling: Tiling, x: AxisSteps, y: AxisSteps, z: AxisSteps }
  where x.axis.size == tiling.width,
    y.axis.size == tiling.height,
    z.axis.size == tiling.depth,
    y.steps.size == x.steps.size,
    z.steps.size == x.steps.size

internal fn Stencil.new(tiling: Tiling, shape: Shape, offsets: [Offset]) -> Stencil {
  claim result.tiling == tiling and result.describes(shape, offsets)

  Stencil {
    tiling,
    x: AxisSteps { axis: shape.x_axis(), steps: offsets.map(offset => offset.x) },
    y: AxisSteps { axis: shape.y_axis(), steps: offsets.map(offset => offset.y) },
    z: AxisSteps { axis: shape.z_axis(), steps: offsets.map(offset => offset.z) },
  }
}

internal spec fn Stencil.describes(self, shape: Shape, offsets: [Offset]) -> Bool {
  opaque

  claim if result { @offset_count() == offsets.size }

  (@x.axis.size, @y.axis.size, @z.axis.size) == (shape.width, shape.height, shape.depth)
    and (@x.axis.wraps, @y.axis.wraps, @z.axis.wraps)
      == (shape.wraps_x, shape.wraps_y, shape.wraps_z)
    and (@x.axis.low, @y.axis.low, @z.axis.low) == (shape.low_x, shape.low_y, shape.low_z)
    and (@x.axis.high, @y.axis.high, @z.axis.high) == (shape.high_x, shape.high_y, shape.high_z)
    and @offset_count() == offsets.size
    and every k, offset in offsets {
      @x.steps[k] == offset.x and @y.steps[k] == offset.y and @z.steps[k] == offset.z
    }
}

internal spec fn Stencil.offset_count(self) -> Int { @x.steps.size }

// Whether an update changes the cell at this position.
internal spec fn Stencil.updates(self, at: Int) -> Bool {
  opaque

  0 <= at < @tiling.cell_count()
    and @x.is_inner(@tiling.x_of(at))
    and @y.is_inner(@tiling.y_of(at))
    and @z.is_inner(@tiling.z_of(at))
}

// The position that it reads at offset number k.
internal spec fn Stencil.source(self, at: Int, k: Int) -> Int {
  opaque

  @tiling.locate(@x.to(@tiling.x_of(at), k), @y.to(@tiling.y_of(at), k), @z.to(@tiling.z_of(at), k))
}
