// Why a coloring that separates the first few of a fan's jumps separates them all.
part of coloring

spec fn Coloring.allows_first(self, fan: Fan, reach: Int) -> Bool {
  every k in 0..min(fan.z.count, reach) {
    every j in 0..min(fan.y.count, reach) {
      every i in 0..min(fan.x.count, reach) { @allows_at(fan, i, j, k) }
    }
  }
}

spec fn Coloring.allows_at(self, fan: Fan, i: Int, j: Int, k: Int) -> Bool {
  (x, y, z) = (fan.x.first - 2 * i, fan.y.first - 2 * j, fan.z.first - 2 * k)
  (x == 0 and y == 0 and z == 0) or @color_at(x, y, z) != 0
}

// The pattern repeats along every axis after as many cells as it has colors.
proof fn Coloring.repeats_after_count(self, x: Int, y: Int, z: Int, a: Int, b: Int, c: Int) {
  spec count = @period_x * @period_y * @period_z
  claim @color_at(x + a * count, y + b * count, z + c * count) == @color_at(x, y, z)

  (to_x, to_y, to_z) = (x + a * count, y + b * count, z + c * count)
  storeys = c * @period_x * @period_y
  courses = b * @period_x * @period_z - c * @period_x * @storey_slide_y
  boxes = a * @period_y * @period_z
    - c * @period_y * @storey_slide_x
    - (b * @period_z - c * @storey_slide_y) * @course_slide_x
  adds_periods(z, storeys, @period_z)
  prove @unslid_y(to_y, to_z) == @unslid_y(y, z) + courses * @period_y
  adds_periods(@unslid_y(y, z), courses, @period_y)
  adds_periods(@unslid_x(x, y, z), boxes, @period_x)
}

// Returns how many times `count` to go back from jump number i, to come to one of the first
// 2 * count. That one isn't 0 unless it's the very same jump.
spec fn turns_back(first: Int, i: Int, count: Int) -> Int {
  opaque

  require count >= 1, i >= 0
  claim 0 <= i - result * count <= min(i, 2 * count - 1)
  claim first != 2 * (i - result * count) or first == 2 * i

  if i < 2 * count { return 0 }
  if first == 2 * (i % count) { i / count - 1 } else { i / count }
}

proof fn Coloring.first_speak_for_all(self, fan: Fan) {
  spec count = @period_x * @period_y * @period_z

  require @allows_first(fan, 2 * count)

  claim @tells_all_apart(fan)

  prove every jump: Offset {
    if fan.has(jump) and jump != Offset {} { @tells_apart(jump) }
  } by {
    (i, j, k) = ((fan.x.first - jump.x) / 2, (fan.y.first - jump.y) / 2, (fan.z.first - jump.z) / 2)
    a = turns_back(fan.x.first, i, count)
    b = turns_back(fan.y.first, j, count)
    c = turns_back(fan.z.first, k, count)
    prove @allows_at(fan, i - a * count, j - b * count, k - c * count)
    @repeats_after_count(jump.x, jump.y, jump.z, 2 * a, 2 * b, 2 * c)
    @origin_speaks_for_all(jump)
  }
}
