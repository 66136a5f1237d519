// Finds the steady temperature of a pipe's wall, and draws it unrolled. Both ends of the pipe are
// kept cold, and it has two heaters, one of them at the seam where the left edge meets the right.
import checkerboard { Cell, Layout, Offset, Shape }

// No checkerboard fits round a pipe whose width is odd, so this one gets a third color.
const pipe = Shape { width: 63, height: 19, wraps_x: true }
const heaters = [Cell { x: 2, y: 6 }, Cell { x: 36, y: 11 }]

// Over-relaxation moves each cell this many times as far as plain Gauss-Seidel would.
const omega = 1.8

const shades = " .:-=+*#%@"

fn main() {
  // The last offset is the cell itself.
  offsets = [Offset { x: -1 }, Offset { x: 1 }, Offset { y: -1 }, Offset { y: 1 }, Offset {}]
  weights = [omega / 4.0, omega / 4.0, omega / 4.0, omega / 4.0, 1.0 - omega]
  layout = Layout(pipe, offsets)

  zeros = List.filled(layout.cell_count(), 0.0)
  var temperature = checkerboard.split(layout, zeros), heat = checkerboard.split(layout, zeros)
  for heater in heaters { heat.at(heater) = omega }
  for _ in 0..200 {
    checkerboard.relax_with_source(edit temperature, weights, heat)
  }

  sizes = List.filled_by(layout.color_count(), color => temperature.plane(color).size)
  Console.print("{layout.color_count()} colors, in planes of {sizes} cells")
  draw(temperature.join())
}

fn draw(temperatures: [F64]) {
  hottest = temperatures.max() else panic("a grid has cells")
  for row in temperatures.chunks(pipe.width) {
    var line = ""
    for value in row {
      shade = ((value / hottest).sqrt() * F64(shades.size)).to_int_clamped(0, shades.size - 1)
      line.add(shades[shade..shade + 1])
    }

    Console.print("|{line}|")
  }
}
