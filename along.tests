// A kernel that reads other grids in a whole sweep, in cases that were worked out by hand.
import ./checkerboard { Batch, Layout, Planes, Shape }
import ./plain { cross }

fn rod() -> Layout { Layout(Shape { width: 5 }, cross(1)) }

type Percent = Int where 0 <= it <= 100
type InTwoColors = Planes<Percent> where it.layout.color_count() == 2
type Borrowed { grid: read Planes<Percent> }

fn add_to(edit cells: [Percent], terms: [Int]) {
  for i, term in terms { cells[i] += term }
}

fn copy_along<V: Plain>(edit cells: [V], batch: Batch<V>, other: Planes<V>) {
  cells.copy_from(batch.along(other))
}

test "a grid is read however it's held, even where a wider type of value is expected" {
  var sums = checkerboard.split<Percent>(rod(), [9; 5])
  other = checkerboard.split<Percent>(rod(), [1, 2, 3, 4, 5])
  (frozen, boxed, borrowed) = (Frozen.of(other), Box.of(other), Borrowed { grid: other })
  refined: InTwoColors = other
  sums.sweep((edit cells, batch) => {
    copy_along(edit cells, batch, other)
    add_to(edit cells, batch.along(other))
    add_to(edit cells, batch.along(frozen))
    add_to(edit cells, batch.along(boxed))
    add_to(edit cells, batch.along(borrowed.grid))
    add_to(edit cells, batch.along(refined))
  })

  expect sums.join() == [9, 12, 18, 24, 9]
}
