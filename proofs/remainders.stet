// Plain facts about quotients and remainders, for the other modules' proofs.

// This is index_splits, for a quotient of either sign.
pub proof fn splits(quotient: Int, remainder: Int, period: Int) {
  require 0 <= remainder < period
  claim (quotient * period + remainder).floor_div(period) == quotient
  claim (quotient * period + remainder).floor_mod(period) == remainder
}

pub proof fn adds_periods(a: Int, n: Int, period: Int) {
  require period >= 1
  claim (a + n * period).floor_div(period) == a.floor_div(period) + n
  claim (a + n * period).floor_mod(period) == a.floor_mod(period)
}

pub proof fn same_remainder(a: Int, b: Int, period: Int) {
  require period >= 1, a.floor_mod(period) == b.floor_mod(period)
  claim (b - a).floor_mod(period) == 0
  claim (b - a).floor_div(period) == b.floor_div(period) - a.floor_div(period)
}

pub proof fn moves_remainder(a: Int, by: Int, b: Int, period: Int) {
  require period >= 1
  claim ((a + by).floor_mod(period) == b.floor_mod(period))
    == (a.floor_mod(period) == (b - by).floor_mod(period))

  remainders_agree(a + by, b, period)
  remainders_agree(a, b - by, period)
}

proof fn remainders_agree(a: Int, b: Int, period: Int) {
  require period >= 1
  claim (a.floor_mod(period) == b.floor_mod(period)) == ((b - a).floor_mod(period) == 0)
}

pub proof fn negates(a: Int, b: Int, period: Int) {
  require period >= 1, a + b == 0 or a + b == -1 or a + b == period or a + b == period - 1

  spec at = a.floor_mod(period)
  claim b.floor_mod(period)
    == if a + b == -1 or a + b == period - 1 {
      period - 1 - at
    } else if at == 0 {
      0
    } else {
      period - at
    }
}

pub proof fn has_digits(n: Int, layer: Int, row: Int, column: Int, height: Int, width: Int) {
  require n >= 0, layer >= 0, 0 <= row < height, 0 <= column < width
  claim (n == (layer * height + row) * width + column)
    == (layer == n / (width * height) and row == n / width % height and column == n % width)

  index_splits(layer * height + row, column, width)
}
