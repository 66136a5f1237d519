# Notes

## Open questions about the spec
- **May a cell read itself?** The spec says both "no cell reads its own color" and "no cell depends on *another* of the same color". We follow the second, since over-relaxation reads the cell's own old value and that orders nothing. So a zero offset is accepted, and so is one that wraps all the way round to the same cell.
- **What happens at an edge that doesn't wrap?** The spec doesn't say. A cell that would read outside the grid is a fixed boundary value: it's stored and read, but never updated.
- **How small is "small"?** At most 64 colors, unless the caller gives another limit.

## Rules that must always hold
1. No cell reads another cell of its own color, even across a wrapped edge. Otherwise the request is refused.
2. Splitting a grid and joining it again gives back every value, at odd sizes too.
3. Each plane holds the cells of one color side by side, with no padding and nothing else.
4. A translated offset leads to the very cell that the offset names in the grid.
5. An integer sweep gives exactly what a plain sweep gives in the same color order.
6. A request that's refused changes nothing.
