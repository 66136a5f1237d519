// How much work a sweep takes. A test counts CPU time in steps, so these limits are the same on
// every machine.
import tasks
import ./checkerboard { Layout, Shape }
import ./plain { cross }

// Splits a grid and sweeps it in both ways, and fails the test if that takes any longer.
fn sweep_within(plan: Layout, time: Duration) {
  tasks.isolated(limits: tasks.Limits { cpu: :total(time) }, () => {
    var planes = checkerboard.split(plan, List.filled(plan.cell_count(), F32(1.0)))
    checkerboard.relax(edit planes, plan.offsets.map(_ => F32(0.0)))
    planes.sweep((edit cells, _) => cells.fill(0.0))
  })
}

test "a deep grid that has no inner rows is swept quickly" {
  sweep_within(Layout(Shape { width: 8, depth: 100_000 }, cross(3)), 100ms)
}
