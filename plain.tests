// Slow and obvious versions of what the package does, written from the spec's words, and small
// requests to compare them on. Nothing here calls the package's code.
import ./grid { Cell, Offset, Shape }

pub type Side = Int where 1 <= it <= 7
pub type Depth = Int where 1 <= it <= 3
pub type Step = Int where -4 <= it <= 4

pub data Request {
  sides: (Side, Side, Depth),
  wraps: (Bool, Bool, Bool),
  steps: List<(Step, Step, Step)>,
}

pub fn Request.shape(self) -> Shape {
  (width, height, depth) = @sides
  (wraps_x, wraps_y, wraps_z) = @wraps
  Shape { width, height, depth, wraps_x, wraps_y, wraps_z }
}

pub fn Request.offsets(self) -> List<Offset> {
  @steps.first_items(6).map(((x, y, z)) => Offset { x, y, z })
}

// Lists the cells in the order of a grid's values.
pub fn cells(shape: Shape) -> List<Cell> {
  var all = List<Cell>()
  for z in 0..shape.depth {
    for y in 0..shape.height {
      for x in 0..shape.width { all.push(Cell { x, y, z }) }
    }
  }

  all
}

fn moved(from: Int, step: Int, size: Int, wraps: Bool) -> Int? {
  to = from + step
  if wraps { to.floor_mod(size) } else if 0 <= to < size { to } else { none }
}

pub fn neighbor(shape: Shape, cell: Cell, offset: Offset) -> Cell? {
  Cell {
    x: try moved(cell.x, offset.x, shape.width, shape.wraps_x),
    y: try moved(cell.y, offset.y, shape.height, shape.wraps_y),
    z: try moved(cell.z, offset.z, shape.depth, shape.wraps_z),
  }
}

// The nearest neighbors along each of the first few axes, as in the 5-point stencil.
pub fn cross(dimensions: Int) -> List<Offset> {
  box(dimensions).filter(offset => offset.x.abs() + offset.y.abs() + offset.z.abs() == 1)
}

// All the cells that touch, as in the 9-point stencil.
pub fn box(dimensions: Int) -> List<Offset> {
  cells(Shape { width: 3, height: 3, depth: 3 })
    .map(cell => Offset { x: cell.x - 1, y: cell.y - 1, z: cell.z - 1 })
    .filter(offset => offset != Offset {})
    .filter(offset => (dimensions >= 2 or offset.y == 0) and (dimensions >= 3 or offset.z == 0))
}

pub fn torus(width: Int, height: Int = 1, depth: Int = 1) -> Shape {
  Shape { width, height, depth, wraps_x: true, wraps_y: true, wraps_z: true }
}

pub fn index_of(shape: Shape, cell: Cell) -> Int {
  (cell.z * shape.height + cell.y) * shape.width + cell.x
}

// Updates a grid in place, one cell at a time, going through the colors in order. `colors` has each
// cell's color, and `rule` gets a cell's index and the values of its neighbors.
pub fn sweep<T: Plain>(
  edit values: [T],
  shape: Shape,
  offsets: [Offset],
  colors: [Int],
  rule: fn(Int, [T]) -> T,
) {
  all = cells(shape)
  for at in List.filled_by(all.size, at => at).sorted_by(at => colors[at]) {
    neighbors = offsets.filter_map(offset => neighbor(shape, all[at], offset))
    if neighbors.size == offsets.size {
      values[at] = rule(at, neighbors.map(cell => values[index_of(shape, cell)]))
    }
  }
}

// To the nearest integer, with halves rounded up.
pub fn rounded_mean(values: [i32], weights: [u32]) -> i32 {
  var sum = 0, total = 0
  for k, weight in weights {
    sum += Int(weight) * Int(values[k])
    total += weight
  }

  i32((2 * sum + total).floor_div(2 * total))
}
