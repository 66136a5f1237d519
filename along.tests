// Kernels that read other grids, by `along`.
import sim
import tasks
import ./checkerboard { Batch, Cell, Layout, Offset, Planes, Shape, split }
import ./helpers { inner_cells, numbered, reaching }
import ./plain { Request, cross }

fn rod() -> Layout { Layout(Shape { width: 5 }, cross(1)) }

// Makes each cell of a rod of floats ten times its byte. The bytes are split for these offsets.
fn ten_times_bytes(offsets: [Offset]) -> List<F32> {
  var floats = split<F32>(rod(), [1, 2, 3, 4, 5])
  bytes = split<u8>(Layout(Shape { width: 5 }, offsets), [0, 1, 2, 3, 0])
  floats.sweep((edit cells, batch) => {
    for i, byte in batch.along(bytes) { cells[i] = 10.0 * F32(byte) }
  })

  floats.join()
}

test "a kernel over floats reads bytes that have the same sides and coloring" {
  expect ten_times_bytes(each(cross(1), [Offset { x: 1 }].list())) == [1, 10, 20, 30, 5]
}

test "bytes whose coloring differs stop the sweep" {
  sim.allow_panics(1)
  offsets = [Offset { x: 1 }, Offset { x: 2 }]
  expect Layout(Shape { width: 5 }, offsets).color_count() == 3
  expect tasks.isolated(() => ten_times_bytes(offsets)) fails tasks.StopReport {
    reason: :panic,
    ..,
  }
}

test "a kernel reads a mask of solid cells" {
  plan = Layout(Shape { width: 5, height: 3 }, cross(2))
  var plate = split(plan, List.filled(5, 100.0) + List.filled(10, 0.0))
  solid = split(plan, List.filled_by(15, at => at == 7))
  plate.sweep((edit cells, batch) => {
    for i, is_solid in batch.along(solid) {
      sum = batch.at(0)[i] + batch.at(1)[i] + batch.at(2)[i] + batch.at(3)[i]
      cells[i] = if is_solid { 0.0 } else { sum / 4.0 }
    }
  })

  expect plate.join() == [100, 100, 100, 100, 100, 0, 25, 0, 25, 0, 0, 0, 0, 0, 0]
}

test "a kernel reads two grids of different types at once" {
  plan = Layout(Shape { width: 5, low_x: :face, high_x: :face }, cross(1))
  var pressures = split<F64>(plan, [10, 20, 40, 80, 160])
  all_factors = split<F32>(plan, [0.5, 0.5, 0.25, 0.25, 0.5])
  all_terms = split<i32>(plan, [1, 2, 3, 4, 5])
  pressures.sweep((edit cells, batch) => {
    (factors, terms) = (batch.along(all_factors), batch.along(all_terms))
    for i in 0..cells.size {
      cells[i] = F64(factors[i]) * (batch.at(0)[i] + batch.at(1)[i]) + F64(terms[i])
    }
  })

  expect pressures.join() == [16, 24, 28, 42.25, 125]
}

data Weights { left: i32, right: i32 }

test "a kernel reads a grid of records" {
  var integers = split<i32>(rod(), [10, 20, 40, 80, 160])
  pairs: [(i32, i32); 5] = [(0, 0), (1, 2), (2, 1), (3, 0), (0, 0)]
  records = split(rod(), pairs.map(((left, right)) => Weights { left, right }))
  integers.sweep((edit cells, batch) => {
    for i, weights in batch.along(records) {
      cells[i] = weights.left * batch.at(0)[i] + weights.right * batch.at(1)[i]
    }
  })

  expect integers.join() == [10, 250, 120, 360, 160]
}

type Percent = Int where 0 <= it <= 100
type InTwoColors = Planes<Percent> where it.layout.color_count() == 2
type Borrowed { grid: read Planes<Percent> }

fn add_to(edit cells: [Percent], terms: [Int]) {
  for i, term in terms { cells[i] += term }
}

fn copy_along<V: Plain>(edit cells: [V], batch: Batch<V>, other: Planes<V>) {
  cells.copy_from(batch.along(other))
}

test "a grid is read however it's held, even where a wider type of value is expected" {
  var sums = split<Percent>(rod(), [9; 5])
  other = split<Percent>(rod(), [1, 2, 3, 4, 5])
  (frozen, boxed, borrowed) = (Frozen.of(other), Box.of(other), Borrowed { grid: other })
  refined: InTwoColors = other
  sums.sweep((edit cells, batch) => {
    copy_along(edit cells, batch, other)
    add_to(edit cells, batch.along(other))
    add_to(edit cells, batch.along(frozen))
    add_to(edit cells, batch.along(boxed))
    add_to(edit cells, batch.along(borrowed.grid))
    add_to(edit cells, batch.along(refined))
  })

  expect sums.join() == [9, 12, 18, 24, 9]
}

// Returns a grid in which each cell has been given the other grid's value by `along`, in `update`
// or in `sweep`, or none if that panicked.
fn copied_along(plan: Layout, other: Layout, by_sweep: Bool) -> List<i32>? {
  source = split(other, numbered(other.shape))
  tasks.isolated(() => {
    var planes = split(plan, numbered(plan.shape).map(_ => i32(-1)))
    if by_sweep {
      planes.sweep((edit cells, batch) => cells.copy_from(batch.along(source)))
    } else {
      for color in 0..plan.color_count() {
        planes.update(color, (edit cells, near) => cells.copy_from(source.along(near.run)))
      }
    }

    planes.join()
  }) catch _ {
    return none
  }
}

test "along panics on planes that store a run's first cell in the same place, but not the rest" {
  sim.allow_panics(1)
  row = Shape { width: 12 }
  (plan, other) = each(
    (Layout(row, [Offset { x: 1 }]), Layout(row, [Offset { x: 1 }, Offset { x: 2 }])),
    (Layout(row, []), Layout(row, [Offset { x: 1 }])),
    (Layout(row, []), Layout(Shape { width: 6, height: 2 }, [])),
  )

  expect copied_along(plan, other, each(false, true)) is none
}

test "along takes planes whose offsets and edges differ, if their sides and coloring don't" {
  plan = Layout(Shape { width: 6 }, cross(1))
  other = Layout(plain.torus(6), [Offset { x: 3 }])
  expect copied_along(plan, other, each(false, true)) == [-1, 1, 2, 3, 4, -1]
}

test "along gives the right cells' values or panics, whatever the other layout is" {
  sim.allow_panics(1)
  (shape, other_shape) = (Shape { width: 7, height: 3 }, Shape { width: each(5..=8), height: 3 })
  plan = Layout(shape, each(reaching(1), reaching(2), cross(2), plain.box(2)))
  other = Layout(other_shape, each(reaching(1), reaching(2), reaching(3), cross(2), plain.box(2)))
  if copied_along(plan, other, each(false, true)) is some(copied) {
    for at, cell in plain.cells(shape) {
      is_inner = plain.is_inner(shape, cell, plan.offsets)
      expect copied[at] == if is_inner { plain.index_of(other_shape, cell) } else { -1 }
      expect other_shape.has(cell) or not is_inner
    }
  } else {
    expect shape != other_shape or plan.coloring != other.coloring
  }
}

// Sweeps a grid of optionals, whose type is never the other grid's, and has each cell keep what
// `along` gave it. That has to be the other grid's value at that cell, or else a panic.
fn expect_own_values<U: Plain + Equal>(plan: Layout, other: Layout, value_at: fn(Int) -> U) {
  values = List.filled_by(other.cell_count(), value_at)
  source = split(other, values)
  is_inner = inner_cells(plan)
  fits = plain.cells(other.shape) == plain.cells(plan.shape) and other.coloring == plan.coloring
  should_panic = is_inner.has(true) and not fits
  kept = tasks.isolated(() => {
    var planes = split(plan, List<U?>.filled(is_inner.size, none))
    planes.sweep((edit cells, batch) => {
      for i, value in batch.along(source) { cells[i] = some(value) }
    })

    planes.join()
  }) catch tasks.StopReport { reason: :panic, .. } {
    expect should_panic
    return
  }

  expect not should_panic
  for at, value in kept {
    expect value == if is_inner[at] { some(values[at]) } else { none }
  }
}

type Material = air | metal(F32) | fluid(u8, i128)

test "a sweep reads a grid of any plain type at its own cells, or panics if it doesn't fit" (
  request: Request,
  another: Request,
  cut: u8,
) {
  sim.allow_panics(7)
  plan = Layout(request.shape(), request.offsets(), 200).with_part_size(1 + cut % 20)
  other = match each(0..3) {
    0 => plan
    1 => Layout(request.shape(), another.offsets(), 200)
    else => Layout(another.shape(), request.offsets(), 200)
  }

  expect_own_values(plan, other, at => u8(at))
  expect_own_values(plan, other, at => at * at % 7 < 3)
  expect_own_values(plan, other, at => F64(at) / 3.0)
  expect_own_values(plan, other, at => [u8(at); 3])
  expect_own_values(plan, other, at => Cell { x: at, y: -at })
  expect_own_values(plan, other, at => [Material.air, :metal(F32(at)), :fluid(1, at)][at % 3])
  expect_own_values(plan, other, _ => ())
}
