// Why a coloring that separates the first few of a fan's jumps separates them all.
part of coloring

// Whether this jump leads to another cell of the same color. A cell may read itself.
spec fn Coloring.is_missed(self, x: Int, y: Int, z: Int) -> Bool {
  (x != 0 or y != 0 or z != 0) and @color_at(x, y, z) == 0
}

spec fn Coloring.allows_first(self, fan: Fan, reach: Int) -> Bool {
  every k in 0..min(fan.z.count, reach) {
    every j in 0..min(fan.y.count, reach) {
      @allows_row(fan.x, fan.y.first - 2 * j, fan.z.first - 2 * k)
    }
  }
}

spec fn Coloring.allows_row(self, jumps: Jumps, y: Int, z: Int) -> Bool {
  opaque

  every x: Int { not (jumps.has(x) and @is_missed(x, y, z)) }
}

// The pattern repeats along every axis after as many cells as it has colors.
proof fn Coloring.repeats_after_count(self, x: Int, y: Int, z: Int, a: Int, b: Int, c: Int) {
  spec count = @period_x * @period_y * @period_z
  claim @color_at(x + a * count, y + b * count, z + c * count) == @color_at(x, y, z)

  (to_x, to_y, to_z) = (x + a * count, y + b * count, z + c * count)
  storeys = c * @period_x * @period_y
  courses = b * @period_x * @period_z - c * @period_x * @storey_slide_y
  boxes = a * @period_y * @period_z
    - c * @period_y * @storey_slide_x
    - (b * @period_z - c * @storey_slide_y) * @course_slide_x
  adds_periods(z, storeys, @period_z)
  prove @unslid_y(to_y, to_z) == @unslid_y(y, z) + courses * @period_y
  adds_periods(@unslid_y(y, z), courses, @period_y)
  adds_periods(@unslid_x(x, y, z), boxes, @period_x)
}

// Returns how many times `count` to go back from jump number i, to come to one of the first
// 2 * count. That one isn't 0 unless it's the very same jump.
spec fn turns_back(first: Int, i: Int, count: Int) -> Int {
  opaque

  require count >= 1, i >= 0
  claim 0 <= i - result * count <= min(i, 2 * count - 1)
  claim first != 2 * (i - result * count) or first == 2 * i

  if i < 2 * count { return 0 }
  if first == 2 * (i % count) { i / count - 1 } else { i / count }
}

proof fn Coloring.first_speak_for_all(self, fan: Fan) {
  spec count = @period_x * @period_y * @period_z

  require @allows_first(fan, 2 * count)

  claim @tells_all_apart(fan)

  prove every jump: Offset {
    if fan.has(jump) and jump != Offset {} { @tells_apart(jump) }
  } by {
    (j, k) = ((fan.y.first - jump.y) / 2, (fan.z.first - jump.z) / 2)
    b = turns_back(fan.y.first, j, count)
    c = turns_back(fan.z.first, k, count)
    (y, z) = (fan.y.first - 2 * (j - b * count), fan.z.first - 2 * (k - c * count))
    prove @allows_row(fan.x, y, z)
    @repeats_after_count(jump.x, jump.y, jump.z, 0, 2 * b, 2 * c)
    @origin_speaks_for_all(jump)
  }
}
