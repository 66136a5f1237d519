// The weights of a sample sweep, and what they make of the planes.
part proofs/weighting

import ./layout { Layout }
import ./rule { Inputs, Rule, added, finished }

// How a sample sweep works out a cell from the values of its neighbors.
internal data Weighting<T: Plain, F: Float, R: Plain> { rule: R, weights: [F], source_terms: [F]? }

// Returns all that the vector loops read, for the cells from own_start on.
internal inline fn Weighting.inputs(
  self,
  plan: Layout,
  before: [T],
  after: [T],
  own_start: Size,
  after_start: Size,
) -> Inputs<T, F, R> {
  Inputs {
    before,
    after,
    own_start,
    after_start,
    rule: @rule,
    weights: @weights,
    source_terms: @source_terms,
    stencil: plan.stencil,
  }
}

internal spec fn Weighting.apply<T: Plain, F: Float, R: Rule<T, F> + Plain>(
  self,
  at: Int,
  neighbors: [T],
) -> T {
  finished<T, F, R>(@rule, @sum(at, neighbors, @weights.size))
}

internal spec fn Weighting.sum<T: Plain, F: Float, R: Rule<T, F> + Plain>(
  self,
  at: Int,
  neighbors: [T],
  count: Int,
) -> F {
  opaque

  decreases max(count, 0)

  if count <= 0 or count > min(@weights.size, neighbors.size) {
    return if @source_terms is some(terms) and 0 <= at < terms.size {
      terms[at]
    } else {
      @rule.start()
    }
  }

  added<T, F, R>(@rule, @sum(at, neighbors, count - 1), @weights[count - 1], neighbors[count - 1])
}

// The planes after their first few colors have been swept.
internal spec fn Weighting.swept<T: Plain, F: Float, R: Rule<T, F> + Plain>(
  self,
  plan: Layout,
  planes: [T],
  colors: Int,
) -> [T] {
  opaque

  decreases max(colors, 0)
  claim result.size == planes.size

  if colors <= 0 { planes } else { @step(plan, @swept(plan, planes, colors - 1), colors - 1) }
}

// The planes after all the inner cells of one color have been updated at once.
internal spec fn Weighting.step<T: Plain, F: Float, R: Rule<T, F> + Plain>(
  self,
  plan: Layout,
  planes: [T],
  color: Int,
) -> [T] {
  opaque

  claim result.size == planes.size
  claim every at, value in result { identical(value, @step_at(plan, planes, color, at)) }

  range_list(0, planes.size).map(at => @step_at(plan, planes, color, at))
}

internal spec fn Weighting.step_at<T: Plain, F: Float, R: Rule<T, F> + Plain>(
  self,
  plan: Layout,
  planes: [T],
  color: Int,
  at: Int,
) -> T {
  opaque

  require 0 <= at < planes.size

  is_own = plan.tiling.plane_start(color) <= at < plan.tiling.plane_start(color + 1)
  if is_own and plan.stencil.updates(at) {
    @apply(at, neighbors_of(plan, planes, at))
  } else {
    planes[at]
  }
}

internal spec fn neighbors_of<T: Exact>(plan: Layout, planes: [T], at: Int) -> [T] {
  opaque

  require 0 <= at < planes.size
  claim result.size == plan.offsets.size
  claim every k, value in result {
    identical(value, planes.get(plan.stencil.source(at, k)) else planes[at])
  }

  range_list(0, plan.offsets.size).map(k => planes.get(plan.stencil.source(at, k)) else planes[at])
}
