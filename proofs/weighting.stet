// Why the vector loops' sums make up a step of a sample sweep.
part of weighting

internal spec fn is_for<T: Plain, F: Float, R: Plain>(
  inputs: Inputs<T, F, R>,
  plan: Layout,
  color: Int,
) -> Bool {
  identical(inputs.stencil, plan.stencil)
    and inputs.weights.size == plan.offsets.size
    and inputs.before.size == plan.tiling.plane_start(color)
    and inputs.after_start == plan.tiling.plane_start(color + 1)
}

// Whether the inner cells among the first `count` have been updated, and no others. The values
// begin at position `start`.
internal spec fn is_next<T: Plain, F: Float, R: Rule<T, F> + Plain>(
  inputs: Inputs<T, F, R>,
  start: Int,
  before: [T],
  after: [T],
  count: Int,
) -> Bool {
  after.size == before.size and every j, value in after {
    identical(
      value,
      if j < count and inputs.stencil.updates(start + j) {
        inputs.next(start + j, before[j])
      } else {
        before[j]
      },
    )
  }
}

// Whether these are the inputs for a color's step.
spec fn Weighting.gives<T: Plain, F: Float, R: Plain>(
  self,
  inputs: Inputs<T, F, R>,
  plan: Layout,
  color: Int,
  planes: [T],
) -> Bool {
  is_for(inputs, plan, color)
    and inputs.before.size <= inputs.after_start <= planes.size
    and planes.size == plan.tiling.cell_count()
    and identical(inputs.before, planes[..inputs.before.size])
    and identical(inputs.after, planes[inputs.after_start..])
    and identical(inputs.rule, @rule)
    and identical(inputs.weights, @weights)
    and identical(inputs.source_terms, @source_terms)
}

proof fn Weighting.has_same_sum<T: Plain, F: Float, R: Rule<T, F> + Plain>(
  self,
  inputs: Inputs<T, F, R>,
  plan: Layout,
  color: Int,
  planes: [T],
  at: Int,
  count: Int,
) {
  require @gives(inputs, plan, color, planes), inputs.before.size <= at < inputs.after_start
  require plan.stencil.updates(at), 0 <= count <= @weights.size
  decreases count
  claim identical(
    inputs.sum(at, planes[at], count),
    @sum(at, neighbors_of(plan, planes, at), count),
  )

  if count > 0 {
    @has_same_sum(inputs, plan, color, planes, at, count - 1)
    plan.reads_apart(color, at, count - 1)
  }
}

internal proof fn Weighting.takes_step<T: Plain, F: Float, R: Rule<T, F> + Plain>(
  self,
  inputs: Inputs<T, F, R>,
  plan: Layout,
  color: Int,
  planes: [T],
  plane: [T],
) {
  spec (start, end) = (inputs.before.size, inputs.after_start)

  require @gives(inputs, plan, color, planes),
    is_next(inputs, start, planes[start..end], plane, plane.size)

  claim identical(plane, @step(plan, planes, color)[start..end])

  prove every j, value in plane { identical(value, @step_at(plan, planes, color, start + j)) } by {
    if plan.stencil.updates(start + j) {
      @has_same_sum(inputs, plan, color, planes, start + j, @weights.size)
    }
  }
}

internal proof fn Weighting.has_stepped<T: Plain, F: Float, R: Rule<T, F> + Plain>(
  self,
  plan: Layout,
  color: Int,
  before: [T],
  after: [T],
) {
  spec (start, end) = (plan.tiling.plane_start(color), plan.tiling.plane_start(color + 1))

  require start <= end <= before.size, after.size == before.size
  require identical(after[start..end], @step(plan, before, color)[start..end])
  require identical(after[..start], before[..start]), identical(after[end..], before[end..])

  claim identical(after, @step(plan, before, color))
}
