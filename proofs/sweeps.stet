// Why the layout's stacks and lines are what the vector loops need.
part of sweeps

spec fn is_for<T: Plain, F: Float, R: Plain>(
  inputs: Inputs<T, F, R>,
  plan: Layout,
  color: Int,
) -> Bool {
  identical(inputs.offsets, plan.stencil)
    and inputs.weights.size == plan.offsets.size
    and inputs.before.size == plan.tiling.plane_start(color)
    and inputs.after_start == plan.tiling.plane_start(color + 1)
}

proof fn has_line<T: Plain, F: Float, R: Plain>(
  inputs: Inputs<T, F, R>,
  plan: Layout,
  color: Int,
  line: Line,
) {
  require is_for(inputs, plan, color), line.is_true(plan.stencil, color)
  claim passes.has_line(inputs, line)

  line.has_every_inner_cell(plan.stencil, color)
  prove every at in line.start..line.start + line.size {
    every k, source in line.sources {
      not inputs.offsets.updates(at) or inputs.reads_from(line.start, line.size, source, at, k)
    }
  } by {
    plan.line_reads_truly(color, line, at, k)
  }
}

proof fn has_stack<T: Plain, F: Float, R: Plain>(
  inputs: Inputs<T, F, R>,
  plan: Layout,
  part: Part,
  stack: Stack,
) {
  require is_for(inputs, plan, part.color), part.is_valid(plan.tiling), plan.is_true_stack(stack)
  require every at: Int { not stack.has(at) or wants(plan.stencil, part, at) }
  claim inputs.has_stack(stack) and (not plan.translation.has_one_stride or stack.has_one_stride())

  prove 1 <= stack.size <= stack.stride and stack.count >= 1
  prove stack.sources.size == plan.offsets.size and stack.source_strides.size == plan.offsets.size

  stack.has_run(0)
  prove stack.has(stack.start)
  prove every at: Int {
    every k in 0..inputs.weights.size { not stack.has(at) or inputs.has_source(stack, at, k) }
  } by {
    (first, source) = (stack.sources[k], stack.source(at, k))
    prove first == stack.source(stack.start, k)
    prove first == plan.stencil.source(stack.start, k)
    prove source == plan.stencil.source(at, k)
      and plan.tiling.color_of(source) == plan.tiling.color_of(first)
    plan.reads_apart(part.color, stack.start, k)
    plan.reads_apart(part.color, at, k)
    plan.tiling.compares_planes(part.color, first)
    plan.tiling.compares_planes(part.color, source)
  }
}
