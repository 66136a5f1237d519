# Notes

## Open questions about the spec
- **May a cell read itself?** The spec says both "no cell reads its own color" and "no cell depends on *another* of the same color". We follow the second, since over-relaxation reads the cell's own old value and that orders nothing. So a zero offset is accepted, and so is one that wraps all the way round to the same cell.
- **What happens at an edge that doesn't wrap?** The spec doesn't say. A cell that would read outside the grid is a fixed boundary value: it's stored and read, but never updated.
- **How small is "small"?** At most 64 colors, unless the caller gives another limit. The search's time grows with about the fourth power of the colors in 3D, so it would need redoing if hundreds are wanted there.
- **Does any repeating pattern count?** We try only those whose colors are each evenly spaced, since their planes line up for vector loops. So some requests get more colors than an uneven pattern needs, or are refused though one would fit `max_colors`. README.md has examples.
- **Should a shape that's too large for memory be refused?** The spec gives no limit. We plan any shape of up to 2^48 cells, so one such as 1 by 2^40 ends the program for lack of memory. The alternative is a limit on cells that the caller can raise.

## Rules that must always hold
1. No cell reads another cell of its own color, even across a wrapped edge. Otherwise the request is refused.
2. Splitting a grid and joining it again gives back every value, at odd sizes too.
3. Each plane holds the cells of one color side by side, with no padding and nothing else.
4. A translated offset leads to the very cell that the offset names in the grid.
5. An integer sweep gives exactly what a plain sweep gives in the same color order.
6. A request that's refused changes nothing.
7. A sweep updates each inner cell once, and never changes a boundary cell.
8. `along` never gives other cells' values.

## Other rules that a user would notice
- Sweeps go through the colors in order from 0, which is the color of the cell at the origin.
- Of the colorings with the fewest colors, the one with the shortest period along x is chosen.
- Boundary cells are colored by the same rule as the rest, so a caller may update them from the neighbors that they do have.
- An offset can be any Int. If one reaches past a fixed axis from every cell, the grid is all boundary, and a sweep changes nothing.
- A grid with a side of less than 1, or with more than 2^48 cells, is refused.
- The integer sweep rounds halves up, toward positive infinity.
- A float sweep starts from the source term, or 0, and adds the neighbors in the order of the offsets, with no fused multiply-add. So its results are the same on every processor, and on any number of cores.
- `update` gives its kernel the same runs as `each_run`, in the grid's order. `sweep` promises nothing about its batches' sizes or order.
- A source has to have the same shape, edges and coloring as the grid that it's for, or the sweep is refused.
- `along` works on any planes with the same sides and coloring. On others, `Batch.along` panics, and `Planes.along` does unless they store the whole run at the same positions.
