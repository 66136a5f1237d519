const red_black = Coloring { period_x: 2, course_slide_x: 1 }

test "the limit is the sum that README.md gives" {
  // That's 16,000 for the rows, 1,220 for the cells, 2,304 for the spans and 9,000 for the rest.
  expect spare(Shape { width: 1000, height: 1000 }, 4, red_black) == 2_000_000_000 - 28_524
  expect fits(Shape { width: 3, height: 124_970_000 }, 4, red_black)
  expect not fits(Shape { width: 3, height: 124_971_000 }, 4, red_black)
}

test "the largest shapes and lists are reckoned without overflow" {
  shape = each(Shape { width: 1 << 48 }, Shape { width: 1, height: 1 << 24, depth: 1 << 24 })
  expect not may_fit(shape, each(0, 1 << 40))
  expect not may_fit(Shape { width: each(Int.min_value(), 0, Int.max_value()) }, 0)
}
