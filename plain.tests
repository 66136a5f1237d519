// Slow and obvious versions of what the package does, written from the spec's words, and small
// requests to compare them on. Nothing here calls the package's code.
import ./axis { End }
import ./grid { Cell, Offset, Shape }

pub type Side = Int where 1 <= it <= 7
pub type Depth = Int where 1 <= it <= 3
pub type Step = Int where -4 <= it <= 4

pub type Ends = (End, End)

pub data Request {
  sides: (Side, Side, Depth),
  wraps: (Bool, Bool, Bool),
  // These are for the axes that don't wrap. Without them, every end is fixed.
  ends: (Ends, Ends, Ends)?,
  steps: List<(Step, Step, Step)>,
}

pub fn Request.shape(self) -> Shape {
  (width, height, depth) = @sides
  (wraps_x, wraps_y, wraps_z) = @wraps
  shape = Shape { width, height, depth, wraps_x, wraps_y, wraps_z }
  (x, y, z) = @ends else return shape
  with_ends(shape, x, y, z)
}

// Returns its shape with longer rows, which reach the vector loops.
pub fn Request.stretched(self, times: Int) -> Shape {
  Shape { ..@shape(), width: @sides.0 + times * 31 }
}

// Sets the low and high ends of each axis that doesn't wrap.
pub fn with_ends(shape: Shape, x: Ends, y: Ends, z: Ends) -> Shape {
  var walled = shape
  if not shape.wraps_x { (walled.low_x, walled.high_x) = x }
  if not shape.wraps_y { (walled.low_y, walled.high_y) = y }
  if not shape.wraps_z { (walled.low_z, walled.high_z) = z }
  walled
}

pub fn walled(shape: Shape, end: End) -> Shape {
  with_ends(shape, (end, end), (end, end), (end, end))
}

pub fn Request.offsets(self) -> List<Offset> {
  @steps.first_items(6).map(((x, y, z)) => Offset { x, y, z })
}

// Lists the cells in the order of a grid's values.
pub fn cells(shape: Shape) -> List<Cell> {
  var all = List<Cell>()
  for z in 0..shape.depth {
    for y in 0..shape.height {
      for x in 0..shape.width { all.push(Cell { x, y, z }) }
    }
  }

  all
}

fn moved(from: Int, step: Int, size: Int, wraps: Bool, low: End, high: End) -> Int? {
  var to = from + step
  if wraps { return to.floor_mod(size) }
  if size == 1 and low != :fixed and high != :fixed { return 0 }
  while to < 0 or to >= size {
    // How far outside it is, counting from 1, and then how far in from that end its image is.
    (end, outside) = if to < 0 { (low, -to) } else { (high, to - size + 1) }
    inside = match end {
      :fixed => return none
      :face => outside - 1
      :cell => outside
    }

    to = if to < 0 { inside } else { size - 1 - inside }
  }

  to
}

pub fn neighbor(shape: Shape, cell: Cell, offset: Offset) -> Cell? {
  Cell {
    x: try moved(cell.x, offset.x, shape.width, shape.wraps_x, shape.low_x, shape.high_x),
    y: try moved(cell.y, offset.y, shape.height, shape.wraps_y, shape.low_y, shape.high_y),
    z: try moved(cell.z, offset.z, shape.depth, shape.wraps_z, shape.low_z, shape.high_z),
  }
}

// Whether a sweep updates this cell, since none of its reads goes past a fixed end.
pub fn is_inner(shape: Shape, cell: Cell, offsets: [Offset]) -> Bool {
  offsets.all(offset => neighbor(shape, cell, offset) is not none)
}

// Whether the offset leads some cell to another of its own color. `colors` has each cell's color.
pub fn clashes(shape: Shape, colors: [Int], offset: Offset) -> Bool {
  cells(shape).any(cell => {
    other = neighbor(shape, cell, offset) else return false
    other != cell and colors[index_of(shape, other)] == colors[index_of(shape, cell)]
  })
}

// The nearest neighbors along each of the first few axes, as in the 5-point stencil.
pub fn cross(dimensions: Int) -> List<Offset> {
  box(dimensions).filter(offset => offset.x.abs() + offset.y.abs() + offset.z.abs() == 1)
}

// All the cells that touch, as in the 9-point stencil.
pub fn box(dimensions: Int) -> List<Offset> {
  cells(Shape { width: 3, height: 3, depth: 3 })
    .map(cell => Offset { x: cell.x - 1, y: cell.y - 1, z: cell.z - 1 })
    .filter(offset => offset != Offset {})
    .filter(offset => (dimensions >= 2 or offset.y == 0) and (dimensions >= 3 or offset.z == 0))
}

pub fn torus(width: Int, height: Int = 1, depth: Int = 1) -> Shape {
  Shape { width, height, depth, wraps_x: true, wraps_y: true, wraps_z: true }
}

pub fn index_of(shape: Shape, cell: Cell) -> Int {
  (cell.z * shape.height + cell.y) * shape.width + cell.x
}

// Updates a grid in place, one cell at a time, going through the colors in order. `colors` has each
// cell's color, and `rule` gets a cell's index and the values of its neighbors.
pub fn sweep<T: Plain>(
  edit values: [T],
  shape: Shape,
  offsets: [Offset],
  colors: [Int],
  rule: fn(Int, [T]) -> T,
) {
  all = cells(shape)
  for at in List.filled_by(all.size, at => at).sorted_by(at => colors[at]) {
    neighbors = offsets.filter_map(offset => neighbor(shape, all[at], offset))
    if neighbors.size == offsets.size {
      values[at] = rule(at, neighbors.map(cell => values[index_of(shape, cell)]))
    }
  }
}

// To the nearest integer, with halves rounded up.
pub fn rounded_mean(values: [i32], weights: [u32]) -> i32 {
  var sum = 0, total = 0
  for k, weight in weights {
    sum += Int(weight) * Int(values[k])
    total += weight
  }

  i32((2 * sum + total).floor_div(2 * total))
}
