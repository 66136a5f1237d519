# Notes

## Rules that must always hold
1. No cell reads another cell of its own color, even across a wrapped edge or through a mirror. Otherwise the request is refused, whether it's for a new layout or for new offsets.
2. Splitting a grid and joining it again gives back every value, at odd sizes too.
3. Each plane holds the cells of one color side by side, with no padding and nothing else.
4. A read gets the current value of the very cell that its offset names, never a stale copy, even across a wrapped edge or through a mirror.
5. With any mix of ends, and after any change of offsets, each sample sweep gives exactly what a plain sweep with the grid's current offsets gives in the same color order.
6. A request that's refused changes nothing.
7. A sweep updates each inner cell once. It never changes a boundary cell or asks a caller's kernel to work one out, whatever the grid's size.
8. `along` never gives other cells' values, whatever the other grid's type.
9. Changing a grid's offsets never moves or alters a value.

## Other rules that a user would notice
- Each axis is followed by itself. On an axis of one cell whose ends both mirror, every position is that cell.
- Color 0 is the color of the cell at the origin.
- Boundary cells are kept apart by the same rule as the rest, in a new layout and under new offsets, so a caller may update them from the neighbors that they do have.
- An offset can be any Int.
- With any limit of colors, one offset on a rod of a million cells is planned within 2 seconds.
- If a layout is too large even with one color, the refusal is `bad_shape` and not `too_many_colors`. So it is if the layout needs more colors than could ever fit, which is 1,333,333, and the caller's limit is higher.
- A float sweep starts from the source term, or 0, and adds the neighbors in the order of the offsets, with no fused multiply-add. So its results are the same on every processor.
- On planes whose sides or coloring differ, `Batch.along` always panics, and `Planes.along` does unless they store the whole run at the same positions.
