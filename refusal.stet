// Why a request was refused.

pub type Refusal = bad_shape | too_many_colors(Int)

Refusal is Shown {
  fn text(self) -> Text {
    match self {
      :bad_shape => "a grid needs sides of at least 1, and at most 2^48 cells"
      :too_many_colors(limit) => "no repeating coloring keeps every cell from reading its own color within max_colors, which is {limit}"
    }
  }
}
