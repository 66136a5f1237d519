// The search for the coloring with the fewest colors that has no clash.
part of coloring

// Returns a coloring with as few colors as possible in which no cell reads another of its own
// color, or none if that takes more than max_colors.
//
// The pattern needn't line up with itself across a wrapped edge. The jump across the edge is only
// one more distance to separate, so a wrapped side of odd length costs few extra colors.
internal fn find(shape: Shape, offsets: [Offset], max_colors: Int) -> Coloring? {
  require shape.width >= 1, shape.height >= 1, shape.depth >= 1
  claim if result is some(coloring) { coloring.is_independent(shape, offsets) }
  claim if result is some(coloring) { coloring.color_count() <= max_colors }
  claim if result is some(coloring) {
    needs_more_colors(shape, offsets, coloring.color_count() - 1)
  } else {
    needs_more_colors(shape, offsets, max_colors)
  }

  fans = jumps_of(shape, offsets)
  var suspects = List<Offset>()
  for tried in 0..max_colors {
    // No coloring of the sizes so far would do, even one that wasn't tried.
    invariant needs_more_colors(shape, offsets, tried) and are_among(fans, suspects)

    count: Size = tried + 1
    if not fans.any(fan => defeats_all(fan, count))
        and first_with_colors(count, shape, fans, edit suspects) is some(coloring) {
      proof coloring.is_independent_by(shape, offsets, fans)
      return coloring
    }

    proof rules_out(shape, offsets, fans, count)
  }

  none
}

// Whether the fan has a jump that's a multiple of `count` along every axis, so that no pattern with
// that many colors separates it. On a rod, that settles each count that's too low.
fn defeats_all(fan: Fan, count: Period) -> Bool {
  claim if result {
    every coloring: Coloring { not coloring.has_colors(count) or coloring.misses(fan) }
  }

  x = fan.x.find(0, count) else return false
  y = fan.y.find(0, count) else return false
  z = fan.z.find(0, count) else return false
  jump = Offset { x, y, z }
  prove every coloring: Coloring {
    if coloring.has_colors(count) { coloring.color_at(jump.x, jump.y, jump.z) == 0 }
  } by {
    coloring.repeats_after_count(0, 0, 0, x / count, y / count, z / count)
  }

  jump != Offset {}
}

// With this many colors or fewer, some cell reads another of its own color in every Coloring.
pub spec fn needs_more_colors(shape: Shape, offsets: [Offset], count: Int) -> Bool {
  every rival: Coloring {
    rival.period_x * rival.period_y * rival.period_z > count
      or not rival.is_independent(shape, offsets)
  }
}

// Returns every difference between the coordinates of a cell and of one that it reads.
fn jumps_of(shape: Shape, offsets: [Offset]) -> List<Fan> {
  require shape.width >= 1, shape.height >= 1, shape.depth >= 1
  claim has_every_jump(shape, offsets, result) and has_only_jumps(shape, offsets, result)

  offsets.flat_map(offset => shape.jumps(offset))
}

// Returns the first coloring with this many colors that separates all the fans' jumps. Those with
// the shortest period along x come first, since they cut a row into the fewest and longest strips.
//
// The `suspects` are the jumps that earlier colorings have failed on. Nearly every coloring that
// fails does so on one of those, which is much quicker to find than a jump that's deep in a fan.
fn first_with_colors(
  count: Size,
  shape: Shape,
  fans: [Fan],
  edit suspects: List<Offset>,
) -> Coloring? {
  require count >= 1
  proved require are_among(fans, suspects)
  claim are_among(fans, suspects)
  claim if result is some(coloring) {
    coloring.has_colors(count) and every fan in fans { coloring.tells_all_apart(fan) }
  } else {
    every coloring: Coloring {
      if coloring.has_colors(count) and coloring.is_normal(shape) { coloring.misses_one_of(fans) }
    }
  }

  widths = divisors(count)
  for i, period_x in widths {
    invariant every coloring: Coloring {
      if coloring.has_colors(count)
          and coloring.is_normal(shape)
          and widths[..i].has(coloring.period_x) {
        coloring.misses_one_of(fans)
      }
    }

    heights = divisors(count / period_x)
    for j, period_y in heights {
      invariant every coloring: Coloring {
        if coloring.has_colors(count)
            and coloring.is_normal(shape)
            and coloring.period_x == period_x
            and heights[..j].has(coloring.period_y) {
          coloring.misses_one_of(fans)
        }
      }

      box = Coloring { period_x, period_y, period_z: count / period_x / period_y }
      if first_with_box(box, shape, fans, edit suspects) is some(coloring) { return coloring }
    }

    prove every coloring: Coloring {
      if coloring.has_colors(count) and coloring.period_x == period_x {
        heights.has(coloring.period_y)
      }
    }
  }

  none
}

// Tries each way to lay a box.
fn first_with_box(
  box: Coloring,
  shape: Shape,
  fans: [Fan],
  edit suspects: List<Offset>,
) -> Coloring? {
  proved require are_among(fans, suspects)
  claim are_among(fans, suspects)
  claim if result is some(coloring) {
    coloring.has_box_of(box) and every fan in fans { coloring.tells_all_apart(fan) }
  } else {
    every coloring: Coloring {
      if coloring.has_box_of(box) and coloring.is_normal(shape) { coloring.misses_one_of(fans) }
    }
  }

  // An axis with one cell has nothing to separate, so its period and slides are left alone.
  (period_x, period_y) = (box.period_x, box.period_y)
  if (shape.height == 1 and period_y > 1) or (shape.depth == 1 and box.period_z > 1) { return none }
  course_slides = if shape.height == 1 { 1 } else { period_x }
  (slides_x, slides_y) = if shape.depth == 1 { (1, 1) } else { (period_x, period_y) }
  for course_slide_x in 0..course_slides {
    for storey_slide_y in 0..slides_y {
      for storey_slide_x in 0..slides_x {
        invariant all_miss_before(
          box,
          shape,
          fans,
          (course_slide_x, storey_slide_y, storey_slide_x),
        )

        coloring = Coloring { ..box, course_slide_x, storey_slide_x, storey_slide_y }
        if coloring.separates_all(fans, edit suspects) { return coloring }
      }
    }
  }

  none
}

// If it fails on a new jump, that becomes a suspect.
inline fn Coloring.separates_all(self, fans: [Fan], edit suspects: List<Offset>) -> Bool {
  proved require are_among(fans, suspects)
  claim are_among(fans, suspects)
  claim if result {
    every fan in fans { @tells_all_apart(fan) }
  } else {
    @misses_one_of(fans)
  }

  if not suspects.all(jump => @separates(jump)) { return false }
  suspects.push(@missed_jump(fans) else return true)
  false
}

fn divisors(n: Int) -> List<Period> {
  claim every divisor in 1..=n { n % divisor != 0 or result.has(divisor) }
  claim every divisor in result { divisor <= n and n % divisor == 0 }

  var found = List<Period>()
  for divisor in 1..=n {
    if n % divisor == 0 { found.push(divisor) }
  }

  found
}
