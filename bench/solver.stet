// Times whole runs of a solver: it plans a layout, splits a grid and its source, makes 200 sweeps,
// and weaves the grid back after every 20th. It prints a checksum of the results, by which two
// builds can be compared. Arguments choose the grids by number.
import checkerboard { Layout, Offset, Planes, Shape }
import ./common { Columns, Disagreement, cube, touching, wrapped }

const sweep_count = 200
const sweeps_between_joins = 20
const omega = 1.5
const columns = Columns { name_width: 20, width: 9 }

// A coarse grid is swept `repeats` times as often, so that it updates as many cells as the finest.
data Problem { name: Text, shape: Shape, offsets: List<Offset>, repeats: Int }

fn Problem.new(name: Str, shape: Shape, most_axes: Int, repeats: Int = 1) -> Problem {
  Problem { name, shape, offsets: touching(shape, most_axes), repeats }
}

fn level(side: Int) -> Problem {
  Problem("{side}^3, 7 points", cube(side), 1, repeats: 127.pow(3).ceil_div((side - 2).pow(3)))
}

fn problems() -> List<Problem> {
  [
    Problem("2049^2, 5 points", Shape { width: 2049, height: 2049 }, 1),
    Problem("1025^2 wrapped, 9", wrapped(Shape { width: 1025, height: 1025 }), 2),
    level(129),
    level(65),
    level(33),
    level(17),
    Problem("128^3 wrapped, 7", wrapped(cube(128)), 1),
    Problem("65^3 wrapped, 19", wrapped(cube(65)), 2),
    Problem("65^3 wrapped, 27", wrapped(cube(65)), 3),
  ]
}

// Returns a grid of numbers from 0 to 65,535 that look random.
fn noise<T: Plain>(shape: Shape, seed: Int, convert: fn(Int) -> T) -> List<T> {
  List.filled_by(shape.width * shape.height * shape.depth, at => {
    convert((((at +% seed) *% at *% 2_654_435_761) >> 20) & 0xffff)
  })
}

inline fn solve<T: Plain>(
  problem: Problem,
  layout: Layout,
  edit grid: [T],
  sweep: fn(edit Planes<T>) fails checkerboard.Refusal,
) {
  var planes = checkerboard.split(layout, grid)
  for _ in 0..sweep_count / sweeps_between_joins * problem.repeats {
    for _ in 0..sweeps_between_joins { sweep(edit planes) }
    planes.join_into(edit grid)
  }
}

fn over_relax(problem: Problem, edit grid: [F64], heat: [F64]) {
  layout = Layout(problem.shape, problem.offsets + [Offset {}])
  source = checkerboard.split(layout, heat)
  weights = problem.offsets.map(_ => omega / F64(problem.offsets.size)) + [1.0 - omega]
  solve(problem, layout, edit grid, (edit planes) => {
    checkerboard.relax_with_source(edit planes, weights, source)
  })
}

fn relax(problem: Problem, edit grid: [F32]) {
  weights = problem.offsets.map(_ => 1.0 / F32(problem.offsets.size))
  solve(problem, Layout(problem.shape, problem.offsets), edit grid, (edit planes) => {
    checkerboard.relax(edit planes, weights)
  })
}

fn average(problem: Problem, edit grid: [i32]) {
  weights = problem.offsets.map(offset => u32(4 - offset.y.abs() - offset.z.abs()))
  solve(problem, Layout(problem.shape, problem.offsets), edit grid, (edit planes) => {
    checkerboard.average(edit planes, weights)
  })
}

fn update_own_kernel(problem: Problem, edit grid: [F32], heat: [F32]) {
  layout = Layout(problem.shape, problem.offsets)
  source = checkerboard.split(layout, heat)
  solve(problem, layout, edit grid, (edit planes) => {
    for color in 0..layout.color_count() {
      match problem.offsets.size {
        4 => planes.update(color, (edit cells, near) => {
          five_point(edit cells, source.along(near.run), k => near.at(k))
        })
        6 => planes.update(color, (edit cells, near) => {
          seven_point(edit cells, source.along(near.run), k => near.at(k))
        })
        else => planes.update(color, (edit cells, near) => {
          any_stencil(edit cells, source.along(near.run), near.run.sources.size, k => near.at(k))
        })
      }
    }
  })
}

fn sweep_own_kernel(problem: Problem, edit grid: [F32], heat: [F32]) {
  layout = Layout(problem.shape, problem.offsets)
  source = checkerboard.split(layout, heat)
  solve(problem, layout, edit grid, (edit planes) => {
    match problem.offsets.size {
      4 => planes.sweep((edit cells, near) => {
        five_point(edit cells, near.along(source), k => near.at(k))
      })
      6 => planes.sweep((edit cells, near) => {
        seven_point(edit cells, near.along(source), k => near.at(k))
      })
      else => planes.sweep((edit cells, near) => {
        any_stencil(edit cells, near.along(source), near.offset_count(), k => near.at(k))
      })
    }
  })
}

// In these three kernels, `at` returns the cells' neighbors at one of the offsets.
simd fn five_point(edit cells: [F32], heat: [F32], at: fn(Int) -> [F32]) {
  (a, b, c, d) = (at(0), at(1), at(2), at(3))
  for i in 0..cells.size { cells[i] = (heat[i] + a[i] + b[i] + c[i] + d[i]) * 0.25 }
}

simd fn seven_point(edit cells: [F32], heat: [F32], at: fn(Int) -> [F32]) {
  (a, b, c, d, e, f) = (at(0), at(1), at(2), at(3), at(4), at(5))
  for i in 0..cells.size {
    cells[i] = (heat[i] + a[i] + b[i] + c[i] + d[i] + e[i] + f[i]) * (1.0 / 6.0)
  }
}

// Adds the neighbors two at a time. There's an even number of them.
simd fn any_stencil(edit cells: [F32], heat: [F32], count: Int, at: fn(Int) -> [F32]) {
  weight = 1.0 / F32(count)
  cells.copy_from(heat)
  for k in 0..count by 2 {
    (a, b) = (at(k), at(k + 1))
    for i in 0..cells.size { cells[i] += (a[i] + b[i]) * weight }
  }
}

type Tally { times: List<Duration> = [], checksum: u64 = 0 }

// Times one run, but not the making of its grid.
fn Tally.time<T: Plain, E>(
  edit self,
  take grid: List<T>,
  bits: fn(T) -> u64,
  run: fn(edit [T]) fails E,
) fails E {
  start = Clock.monotonic()
  run(edit grid)
  @times.push(Clock.monotonic() - start)
  for value in grid {
    @checksum = (@checksum.rotate_left(5) ^ bits(value)) *% 0x9e37_79b9_7f4a_7c15
  }
}

fn time_runs(problem: Problem) -> Tally {
  shape = problem.shape
  var tally = Tally {}
  wide_heat = noise(shape, 1, n => F64(n - 32_768) / 1e6)
  tally.time(
    noise(shape, 0, F64),
    F64.bits,
    (edit grid) => over_relax(problem, edit grid, wide_heat),
  )
  _ = take wide_heat
  tally.time(noise(shape, 0, F32), bits_of, (edit grid) => relax(problem, edit grid))
  integers = noise(shape, 0, n => i32(n * 65_535 - (1 << 31)))
  tally.time(integers, x => u64.wrap(x), (edit grid) => average(problem, edit grid))

  heat = noise(shape, 1, n => F32(n - 32_768) / 1e6)
  var other = Tally { checksum: tally.checksum }
  tally.time(
    noise(shape, 0, F32),
    bits_of,
    (edit grid) => update_own_kernel(problem, edit grid, heat),
  )
  other.time(
    noise(shape, 0, F32),
    bits_of,
    (edit grid) => sweep_own_kernel(problem, edit grid, heat),
  )
  if other.checksum != tally.checksum { fail Disagreement { what: problem.name } }
  Tally { ..tally, times: tally.times + other.times }
}

fn bits_of(x: F32) -> u64 { x.bits() }

fn in_ms(times: [Duration]) -> List<Text> { times.map(time => "{time.ms()}") }

fn main() {
  chosen = Env.args().filter_map(arg => arg.to_int())
  columns.print_row("milliseconds", ["F64", "F32", "i32", "update", "sweep"], "checksum")
  var totals = [0s; 5]
  for number, problem in problems() {
    if not (chosen.is_empty() or chosen.has(number)) { continue }
    tally = time_runs(problem)
    for k, time in tally.times { totals[k] += time }
    columns.print_row(problem.name, in_ms(tally.times), tally.checksum.hex(16))
  }

  columns.print_row(
    "total",
    in_ms(totals),
    "{totals[..4].sum().ms()} with update, {(totals.sum() - totals[3]).ms()} with sweep",
  )
}
