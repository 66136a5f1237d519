// A kernel that reads other grids in a whole sweep, in cases that were worked out by hand.
import sim
import tasks
import ./checkerboard { Batch, Layout, Offset, Planes, Shape }
import ./plain { cross }

fn rod() -> Layout { Layout(Shape { width: 5 }, cross(1)) }

// Makes each cell of a rod of floats ten times its byte. The bytes are split for these offsets.
fn ten_times_bytes(offsets: [Offset]) -> List<F32> {
  var floats = checkerboard.split<F32>(rod(), [1, 2, 3, 4, 5])
  bytes = checkerboard.split<u8>(Layout(Shape { width: 5 }, offsets), [0, 1, 2, 3, 0])
  floats.sweep((edit cells, batch) => {
    for i, byte in batch.along(bytes) { cells[i] = 10.0 * F32(byte) }
  })

  floats.join()
}

test "a kernel over floats reads bytes that have the same sides and coloring" {
  expect ten_times_bytes(each(cross(1), [Offset { x: 1 }].list())) == [1, 10, 20, 30, 5]
}

test "bytes whose coloring differs stop the sweep" {
  sim.allow_panics(1)
  offsets = [Offset { x: 1 }, Offset { x: 2 }]
  expect Layout(Shape { width: 5 }, offsets).color_count() == 3
  expect tasks.isolated(() => ten_times_bytes(offsets)) fails tasks.StopReport {
    reason: :panic,
    ..,
  }
}

test "a kernel reads a mask of solid cells" {
  plan = Layout(Shape { width: 5, height: 3 }, cross(2))
  var plate = checkerboard.split(plan, List.filled(5, 100.0) + List.filled(10, 0.0))
  solid = checkerboard.split(plan, List.filled_by(15, at => at == 7))
  plate.sweep((edit cells, batch) => {
    for i, is_solid in batch.along(solid) {
      sum = batch.at(0)[i] + batch.at(1)[i] + batch.at(2)[i] + batch.at(3)[i]
      cells[i] = if is_solid { 0.0 } else { sum / 4.0 }
    }
  })

  expect plate.join() == [100, 100, 100, 100, 100, 0, 25, 0, 25, 0, 0, 0, 0, 0, 0]
}

test "a kernel reads two grids of different types at once" {
  plan = Layout(Shape { width: 5, low_x: :face, high_x: :face }, cross(1))
  var pressures = checkerboard.split<F64>(plan, [10, 20, 40, 80, 160])
  all_factors = checkerboard.split<F32>(plan, [0.5, 0.5, 0.25, 0.25, 0.5])
  all_terms = checkerboard.split<i32>(plan, [1, 2, 3, 4, 5])
  pressures.sweep((edit cells, batch) => {
    (factors, terms) = (batch.along(all_factors), batch.along(all_terms))
    for i in 0..cells.size {
      cells[i] = F64(factors[i]) * (batch.at(0)[i] + batch.at(1)[i]) + F64(terms[i])
    }
  })

  expect pressures.join() == [16, 24, 28, 42.25, 125]
}

data Weights { left: i32, right: i32 }

test "a kernel reads a grid of records" {
  var integers = checkerboard.split<i32>(rod(), [10, 20, 40, 80, 160])
  pairs: [(i32, i32); 5] = [(0, 0), (1, 2), (2, 1), (3, 0), (0, 0)]
  records = checkerboard.split(rod(), pairs.map(((left, right)) => Weights { left, right }))
  integers.sweep((edit cells, batch) => {
    for i, weights in batch.along(records) {
      cells[i] = weights.left * batch.at(0)[i] + weights.right * batch.at(1)[i]
    }
  })

  expect integers.join() == [10, 250, 120, 360, 160]
}

type Percent = Int where 0 <= it <= 100
type InTwoColors = Planes<Percent> where it.layout.color_count() == 2
type Borrowed { grid: read Planes<Percent> }

fn add_to(edit cells: [Percent], terms: [Int]) {
  for i, term in terms { cells[i] += term }
}

fn copy_along<V: Plain>(edit cells: [V], batch: Batch<V>, other: Planes<V>) {
  cells.copy_from(batch.along(other))
}

test "a grid is read however it's held, even where a wider type of value is expected" {
  var sums = checkerboard.split<Percent>(rod(), [9; 5])
  other = checkerboard.split<Percent>(rod(), [1, 2, 3, 4, 5])
  (frozen, boxed, borrowed) = (Frozen.of(other), Box.of(other), Borrowed { grid: other })
  refined: InTwoColors = other
  sums.sweep((edit cells, batch) => {
    copy_along(edit cells, batch, other)
    add_to(edit cells, batch.along(other))
    add_to(edit cells, batch.along(frozen))
    add_to(edit cells, batch.along(boxed))
    add_to(edit cells, batch.along(borrowed.grid))
    add_to(edit cells, batch.along(refined))
  })

  expect sums.join() == [9, 12, 18, 24, 9]
}
