# Notes

## Open questions about the spec
- **Is it acceptable that two rare ways of calling `Batch.along` now need their type written differently?** Programs that built before it took other types were to need no change. No signature was found that takes any type and also keeps these two, and the only other way is a second method with another name.
  - `Batch.along<F32>(batch, other)` doesn't build. `Batch<F32>.along(batch, other)` and `batch.along(other)` do.
  - A grid that's made inside the call itself, from untyped numbers, no longer takes the batch's type. In `batch.along(my_grid_of(0.1))` it has F64s, so the call may not build, or may round differently. `my_grid_of<F32>(0.1)` is as before.

## Rules that must always hold
1. No cell reads another cell of its own color, even across a wrapped edge or through a mirror. Otherwise the request is refused, whether it's for a new layout or for new offsets.
2. Splitting a grid and joining it again gives back every value, at odd sizes too.
3. Each plane holds the cells of one color side by side, with no padding and nothing else.
4. A translated offset leads to the very cell that the offset names in the grid.
5. With any mix of ends, each sample sweep gives exactly what a plain sweep gives in the same color order.
6. A request that's refused changes nothing.
7. A sweep updates each inner cell once, and never changes a boundary cell.
8. `along` never gives other cells' values, whatever the other grid's type.
9. A read past a mirrored end gets the current value of the very cell that it mirrors, never a stale copy.
10. Changing a grid's offsets never moves or alters a value.
11. After such a change, each sample sweep gives exactly what a plain sweep with the new offsets gives in the same color order.
12. A caller's kernel is never asked to work out a boundary cell, whatever the grid's size.

## Other rules that a user would notice
- A cell may read itself, by a zero offset, round a wrapped axis or through a mirror. It gets its value from before its own update.
- Each end of an axis that doesn't wrap is fixed, mirrored at the face or mirrored at the cell. A shape with an axis that both wraps and mirrors is refused as `bad_shape`.
- Each axis is followed by itself. If a reflection lands past the other end, that end's rule applies in turn. On an axis of one cell whose ends both mirror, every position is that cell.
- A cell is a boundary value just when one of its reads, so followed, goes past a fixed end.
- Sweeps go through the colors in order from 0, which is the color of the cell at the origin.
- Of the colorings with the fewest colors, a new layout gets the one with the shortest period along x.
- Boundary cells are colored by the same rule as the rest, so a caller may update them from the neighbors that they do have.
- An offset can be any Int. If one reaches past a fixed end from every cell, the grid is all boundary, and a sweep changes nothing.
- With the default limit of colors, a few dozen offsets are colored or refused within a second, however far they reach into mirrors. With any limit, one offset on a rod of a million cells is planned within 2 seconds. Hundreds of colors in three dimensions, or thousands in two, can take minutes or longer, and tens of thousands of offsets that each need a color take seconds or longer.
- A layout, and each grid that's split by it, takes memory in proportion to the cells plus the offsets, with any ends. Sweeping by a long stencil still takes time for each offset of each cell.
- A request is refused as `bad_shape` if a side is less than 1, or if its layout is reckoned at more than 2 GB by README.md's sum. If it's too large even with one color, that comes before `too_many_colors`. So does needing more colors than could ever fit, which is 1,333,333, if the caller's limit is higher.
- A layout near that limit takes a few seconds to plan, and longer if it has many colors. New offsets for a split grid are never refused for size.
- The integer sweep rounds halves up, toward positive infinity.
- A float sweep starts from the source term, or 0, and adds the neighbors in the order of the offsets, with no fused multiply-add. So its results are the same on every processor, and on any number of cores.
- `update` gives its kernel the same runs as `each_run`, in the grid's order. `sweep` promises nothing about its batches' sizes or order.
- A source has to have the same sides, wraps, ends and coloring as the grid that it's for, or the sweep is refused.
- `along` works on planes of any plain type with the same sides and coloring, and gives their values in their own type. On others, `Batch.along` panics, and `Planes.along` does unless they store the whole run at the same positions.
- A split grid's new offsets replace its old ones, in every kind of sweep and in their own order, and they alone decide its boundary values. It keeps its coloring, even if fewer colors would now do, so the sources and coefficients that fitted it still do. No other grid or layout changes.
- New offsets are refused just when one of them leads some cell, even a boundary cell, to another of its own color. The failure names the first such offset, and the grid isn't split again.
