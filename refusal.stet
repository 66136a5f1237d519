// Why a request was refused.

import ./grid { Offset }

pub type Refusal =
  | bad_shape
  | too_many_colors(Int)
  | wrong_grid_size(Mismatch)
  | wrong_weight_count(Mismatch)
  | bad_total_weight(Int)
  | different_layouts

pub data Mismatch { expected: Size, given: Size }

Refusal is Shown {
  fn text(self) -> Text {
    match self {
      :bad_shape => "a grid needs sides of at least 1, no axis that both wraps and mirrors, and a layout that's reckoned at no more than 2 GB, from its sides, offsets and colors"
      :too_many_colors(limit) => "no coloring whose colors are each evenly spaced keeps every cell from reading its own color within max_colors, which is {limit}"
      :wrong_grid_size(size) =>
        "the layout has {size.expected} cells, but the grid has {size.given}"
      :wrong_weight_count(count) =>
        "the layout has {count.expected} offsets, but there are {count.given} weights"
      :bad_total_weight(total) => "the weights add up to {total}, which isn't from 1 to 65,536"
      :different_layouts => "the grid and its source weren't split in the same way"
    }
  }
}

// A new offset by which some cell would read another of its own color. It isn't a case of Refusal,
// since a new one would break callers' matches.
pub data Clash { offset: Offset }

Clash is Shown {
  fn text(self) -> Text {
    "by the offset ({@offset.x}, {@offset.y}, {@offset.z}), a cell would read another of its own color, so the grid has to be split by a layout that's planned for it"
  }
}
