# Reviews

## 2027-01-09, at dae4f01
No wrong value, lost value or unexpected panic was found. There's one minor bug, in the time that planning takes.

### What was tried
All of it ran in a built program that imports the package.
- About 1.7 million random requests, against a plain sweep that was written for this review. They had up to 2 million cells, every mix of ends, up to 40 offsets, and offsets at the ends of Int. Each had three changes of offsets, and each list was swept by `average`, `relax`, `relax_with_source`, `sweep` and `update`. All matched, as did each `Clash`. A hundred large ones ran on 1 core and on 3 too.
- A wrapped and mirrored grid of 4.3 billion bytes, whose last rows were checked after a sweep.
- Cells that are Bools, variants, optionals, i128s, and large or empty records. A grid as its own source. The limits of the weights, the sides and `max_colors`.
- Times for 26 pairs of a grid and a stencil, each with four kinds of end. They included rods along each axis, thin slabs and up to 2,456 offsets. No call took much over a second.

### Bugs
1. **Minor: with a high `max_colors`, planning one long offset takes minutes.**
   - Input: `Layout(Shape { width: 1000000, low_x: :cell, high_x: :cell }, [Offset { x: 300000 }], Int.max_value())`.
   - Right: an answer about as soon as for `x: 2`, which takes under a millisecond. NOTES.md says that "a huge one is planned as quickly as a small one", and README.md that an offset that reaches far into a mirror "is planned quickly". Its only warning of slow planning is for three dimensions.
   - Seen: 206 s, for 150,001 colors. `x: 30000` took 2 s, and `x: 100000` with a limit of 1,000,000 took 23 s. With the default limit, the request is refused at once.

### Known gaps, for the owner to decide
README.md or NOTES.md names each of these. They're listed since they could hurt a user.
1. **A kernel that works on one grid can panic on a grid that's one cell wider.** Take the 5-point stencil with fixed ends, and an i32 kernel that divides by a coefficient from `batch.along`, which is 0 on the boundary alone. `sweep` works on 6 by 5, and stops with `DivZero` on 7 by 5, where a batch includes boundary cells. So a user's tests at even sizes won't show it.
2. **A shape that's far too large gets the process killed, and isn't refused.** `Layout` for 100,000 by 100,000 by 10,000 ran out of 24 GiB, as did a run that planned a rod of 2^48 cells. README.md's 8 bytes for each row won't screen out a rod: a run that planned rods of 2^40 cells reached 650 MB.
3. **Wide stencils in three dimensions may be refused, or slow to plan.** The 125-point box takes 32 colors on a 256³ torus, but 73 on 257³, so the default limit refuses it there. The 13 by 13 by 13 box took 60 s to get its 343 colors on 64³.
4. **`set_offsets` refuses a list that the grid's colors don't keep apart,** which the ticket doesn't mention. It's the open question in NOTES.md.

### Noticed
- `set_offsets` gains little on a thin slab with odd sides. With the 7-point stencil on 511 by 4001 by 3, it took 2.9 ms, which is 7 sweeps, against 7.7 ms to join, plan and split. At a width of 512 it took 0.08 ms. README.md warns of this only for small grids and short rows.
- No claim says that the values that a kernel reads come from its own grid's planes. Only their positions are proved. In a scratch copy, `sweep` was made to hand over the wrong plane's values: `stet prove --thorough` still passed, and the tests caught it. README.md now says so.
