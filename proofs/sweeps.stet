// Why a sweep updates each inner cell once, from the neighbors that it had as its color began.
part of sweeps

proof fn has_line<T: Plain, F: Float, R: Plain>(
  inputs: Inputs<T, F, R>,
  plan: Layout,
  color: Int,
  line: Line,
) {
  require is_for(inputs, plan, color), line.is_true(plan.stencil, color)
  claim passes.has_line(inputs, line)

  prove every at in line.start..line.start + line.size {
    every k, source in line.sources {
      not inputs.stencil.updates(at) or inputs.reads_from(line.start, line.size, source, at, k)
    }
  } by {
    plan.line_reads_truly(color, line, at, k)
  }
}

proof fn has_stack<T: Plain, F: Float, R: Plain>(
  inputs: Inputs<T, F, R>,
  plan: Layout,
  part: Part,
  stack: Stack,
) {
  require is_for(inputs, plan, part.color), part.is_valid(plan.tiling), plan.is_true_stack(stack)
  require every at: Int { not stack.has(at) or wants(plan.stencil, part, at) }
  claim inputs.has_stack(stack) and (not plan.translation.has_one_stride or stack.has_one_stride())

  prove every at: Int {
    every k in 0..inputs.weights.size { not stack.has(at) or inputs.has_source(stack, at, k) }
  } by {
    (first, source) = (stack.sources[k], stack.source(at, k))
    plan.reads_apart(part.color, at, k)
    plan.tiling.compares_planes(part.color, first)
    plan.tiling.compares_planes(part.color, source)
  }
}

// Whether the inner cells that the cursor has been past have been updated, and no others.
spec fn has_swept_behind<T: Plain, F: Float, R: Rule<T, F> + Plain>(
  inputs: Inputs<T, F, R>,
  plan: Layout,
  bands: Bands,
  before: [T],
  after: [T],
) -> Bool {
  after.size == before.size
    and (every at: Int {
      not bands.is_pending(plan, at) or wants(plan.stencil, bands.part, at)
    })
    and every j, value in after {
      at = inputs.own_start + j
      identical(
        value,
        if plan.stencil.updates(at) and not bands.is_pending(plan, at) {
          inputs.next(at, before[j])
        } else {
          before[j]
        },
      )
    }
}

proof fn sweeps_stack<T: Plain, F: Float, R: Rule<T, F> + Plain>(
  inputs: Inputs<T, F, R>,
  plan: Layout,
  behind: Bands,
  bands: Bands,
  stack: Stack,
  given: [T],
  before: [T],
  after: [T],
) {
  require bands.part == behind.part, has_swept_behind(inputs, plan, behind, given, before)
  require every at: Int {
    behind.is_pending(plan, at) == (bands.is_pending(plan, at) or stack.has(at))
  }

  require every at: Int { not (bands.is_pending(plan, at) and stack.has(at)) }
  require inputs.has_swept(before, after, stack, stack.end_of(stack.count))
  require 0 <= inputs.own_start + given.size <= 1 << 56
  claim has_swept_behind(inputs, plan, bands, given, after)
}

proof fn sweeps_part<T: Plain, F: Float, R: Rule<T, F> + Plain>(
  plane_inputs: Inputs<T, F, R>,
  inputs: Inputs<T, F, R>,
  before: [T],
  after: [T],
  start: Int,
  end: Int,
) {
  spec first = inputs.own_start

  require identical(inputs, Inputs { ..plane_inputs, own_start: inputs.own_start })
  require inputs.has_swept_between(before, after, start, end)
  require every at in first..first + before.size {
    not inputs.stencil.updates(at) or start <= at < end
  }

  claim is_next(plane_inputs, first, before, after, after.size)
}

proof fn averages_alike(
  plan: Layout,
  weighting: Weighting<i32, F64, Mean>,
  weights: [u32],
  planes: [i32],
) {
  require mean.products_are_exact(), mean.is_weighting(weighting, weights)
  require weights.size == plan.offsets.size, planes.size == plan.tiling.cell_count()

  spec (grid, colors) = (plan.tiling.join(planes), plan.tiling.color_count())
  claim plan.tiling.is_split(
    plain_sweep.average(plan, weights, grid),
    weighting.swept(plan, planes, colors),
  )

  prove every index in 0..planes.size {
    every near: List<i32> {
      near.size != weights.size
        or weighting.apply(plan.tiling.position(index), near)
          == plain_sweep.rounded_mean(weights, near)
    }
  } by {
    mean.is_exact(weighting, weights, plan.tiling.position(index), near)
  }

  plain_sweep.sweeps_alike(
    plan,
    weighting,
    (_, near) => plain_sweep.rounded_mean(weights, near),
    grid,
    planes,
    colors,
  )
}

internal spec fn source_grid<F: Float>(plan: Layout, terms: [F]?) -> [F] {
  if terms is some(planes) and planes.size == plan.tiling.cell_count() {
    plan.tiling.join(planes)
  } else {
    []
  }
}

proof fn relaxes_alike<F: Float>(
  plan: Layout,
  weighting: Weighting<F, F, Sum<F>>,
  weights: [F],
  source: [F],
  planes: [F],
) {
  require weighting.weights.size == plan.offsets.size, planes.size == plan.tiling.cell_count()
  require identical(weighting.rule.zero, 0.0),
    if weighting.source_terms is some(terms) { terms.size == planes.size }
  require identical(weights, weighting.weights),
    identical(source, source_grid(plan, weighting.source_terms))

  spec (grid, colors) = (plan.tiling.join(planes), plan.tiling.color_count())
  claim plan.tiling.is_split(
    plain_sweep.relax(plan, weights, source, grid),
    weighting.swept(plan, planes, colors),
  )

  prove every index in 0..planes.size {
    every near: List<F> {
      near.size != weights.size
        or identical(
          weighting.apply(plan.tiling.position(index), near),
          plain_sweep.relaxed(weights, source, index, near),
        )
    }
  } by {
    sums_alike(
      weighting,
      plan.tiling.position(index),
      source.get(index) else 0.0,
      near,
      weights.size,
    )
  }

  plain_sweep.sweeps_alike(
    plan,
    weighting,
    (index, near) => plain_sweep.relaxed(weights, source, index, near),
    grid,
    planes,
    colors,
  )
}

proof fn sums_alike<F: Float>(
  weighting: Weighting<F, F, Sum<F>>,
  at: Int,
  first: F,
  near: [F],
  count: Int,
) {
  require identical(weighting.sum(at, near, 0), first),
    0 <= count <= near.size,
    near.size == weighting.weights.size
  decreases count
  claim identical(
    weighting.sum(at, near, count),
    plain_sweep.float_sum(first, weighting.weights, near, count),
  )

  if count > 0 { sums_alike(weighting, at, first, near, count - 1) }
}
