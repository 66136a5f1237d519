// Times the package beside plain sweeps over the unsplit grid, and checks that the built vector
// code gives the same answers as those. With an argument, it makes only that many calls of each.
import checkerboard { Layout, Offset, Shape }
import ./common { Disagreement, best_time, cross, cube, nanoseconds_for_each, scattered, sides_of }

// Prints the best time of several calls.
fn time<E>(name: Str, shape: Shape, calls: Int, work: fn() fails E) fails E {
  each_cell = nanoseconds_for_each(best_time(calls, work), shape.width * shape.height * shape.depth)
  Console.print("  {name.pad_end(24)}{each_cell} ns a cell")
}

// The red-black loop that a solver would otherwise have, for a grid with fixed edges. The rule gets
// the neighbors in the order of `cross`, and ignores the last two if the grid is flat.
inline fn plain_sweep<T: Plain>(edit values: [T], shape: Shape, rule: fn([T; 6]) -> T) {
  (width, margin) = (shape.width, if shape.depth > 1 { 1 } else { 0 })
  layer = if shape.depth > 1 { width * shape.height } else { width }
  for color in 0..2 {
    for z in margin..shape.depth - margin {
      for y in 1..shape.height - 1 {
        start = (z * shape.height + y) * width
        values.edit_split(start, (edit before, edit rest) => {
          rest.edit_split(width, (edit row, edit after) => {
            (up, down) = (before[start - width..][..width], after[..width])
            (back, front) = (before[start - layer..][..width], after[layer - width..][..width])
            for x in 1 + (1 + y + z + color) % 2..width - 1 by 2 {
              row[x] = rule([row[x - 1], row[x + 1], up[x], down[x], back[x], front[x]])
            }
          })
        })
      }
    }
  }
}

// These two aren't marked `simd`, since that makes the integer one several times slower.
fn plain_relax<n>(edit values: [F32], shape: Shape) {
  plain_sweep(edit values, shape, neighbors => {
    var sum: F32 = 0.0
    for k in 0..n { sum += 1.0 / F32(n) * neighbors[k] }
    sum
  })
}

fn plain_average<n>(edit values: [i32], shape: Shape) {
  plain_sweep(edit values, shape, neighbors => {
    // floor_div would branch on the sign, so the sum is made positive instead.
    var sum = n / 2 + n * (1 << 31)
    for k in 0..n { sum += neighbors[k] }
    i32(sum / n - (1 << 31))
  })
}

fn compare_sweeps<n>(shape: Shape, calls: Int) {
  layout = Layout(shape, cross[..n])
  var integers = scattered(layout.cell_count())
  var floats = integers.map(value => F32(value))
  var integer_planes = checkerboard.split(layout, integers)
  var planes = checkerboard.split(layout, floats)
  var kernel_planes = checkerboard.split(layout, floats)

  time("plain F32 sweep", shape, calls, () => plain_relax<n>(edit floats, shape))
  time("relax", shape, calls, () => checkerboard.relax(edit planes, [1.0 / F32(n); n]))
  if planes.join() != floats { fail Disagreement { what: "relax" } }

  if n == 4 {
    time("update, with own kernel", shape, calls, () => {
      for color in 0..2 { kernel_planes.update(color, five_point) }
    })

    if kernel_planes.join() != floats { fail Disagreement { what: "update" } }
  }

  time("plain i32 sweep", shape, calls, () => plain_average<n>(edit integers, shape))
  time("average", shape, calls, () => checkerboard.average(edit integer_planes, [1; n]))
  if integer_planes.join() != integers { fail Disagreement { what: "average" } }
}

simd fn five_point(edit cells: [F32], neighbors: checkerboard.Neighbors<F32>) {
  (a, b, c, d) = (neighbors.at(0), neighbors.at(1), neighbors.at(2), neighbors.at(3))
  for i in 0..cells.size {
    cells[i] = 0.25 * a[i] + 0.25 * b[i] + 0.25 * c[i] + 0.25 * d[i]
  }
}

fn time_shuffles(shape: Shape, offsets: [Offset], calls: Int) {
  layout = Layout(shape, offsets)
  values = List.filled_by(layout.cell_count(), at => F32(at))
  var planes = checkerboard.split(layout, values), joined = List.filled(values.size, F32(0))
  lanes = layout.coloring.period_x
  time("load, {lanes} lanes", shape, calls, () => planes.load(values))
  time("join_into, {lanes} lanes", shape, calls, () => planes.join_into(edit joined))
  if joined != values { fail Disagreement { what: "join_into" } }
}

fn main() {
  calls = Env.args().first()?.to_int() else 20
  for shape in [
    Shape { width: 257, height: 257 },
    Shape { width: 4097, height: 4097 },
    cube(64),
    cube(257),
  ] {
    Console.print(sides_of(shape))
    if shape.depth == 1 { compare_sweeps<4>(shape, calls) } else { compare_sweeps<6>(shape, calls) }
    time_shuffles(shape, cross, calls)
  }

  Console.print("513 x 257 x 1, with longer stencils")
  for lanes in 3..=9 {
    time_shuffles(
      Shape { width: 513, height: 257 },
      List.filled_by(lanes, x => Offset { x }),
      calls,
    )
  }
}
