# Reviews

## 2027-01-09, at dae4f01
No wrong value, lost value or unexpected panic was found. There's one minor bug, in the time that planning takes.

### What was tried
All of it ran in a built program that imports the package.
- About 1.7 million random requests, against a plain sweep that was written for this review. They had up to 2 million cells, every mix of ends, up to 40 offsets, and offsets at the ends of Int. Each had three changes of offsets, and each list was swept by `average`, `relax`, `relax_with_source`, `sweep` and `update`. All matched, as did each `Clash`. A hundred large ones ran on 1 core and on 3 too.
- A wrapped and mirrored grid of 4.3 billion bytes, whose last rows were checked after a sweep.
- Cells that are Bools, variants, optionals, i128s, and large or empty records. A grid as its own source. The limits of the weights, the sides and `max_colors`.
- Times for 26 pairs of a grid and a stencil, each with four kinds of end. They included rods along each axis, thin slabs and up to 2,456 offsets. No call took much over a second.

### Bugs
1. **Minor: with a high `max_colors`, planning one long offset takes minutes.**
   - Input: `Layout(Shape { width: 1000000, low_x: :cell, high_x: :cell }, [Offset { x: 300000 }], Int.max_value())`.
   - Right: an answer about as soon as for `x: 2`, which takes under a millisecond. NOTES.md says that "a huge one is planned as quickly as a small one", and README.md that an offset that reaches far into a mirror "is planned quickly". Its only warning of slow planning is for three dimensions.
   - Seen: 206 s, for 150,001 colors. `x: 30000` took 2 s, and `x: 100000` with a limit of 1,000,000 took 23 s. With the default limit, the request is refused at once.

### Known gaps, for the owner to decide
README.md or NOTES.md names each of these. They're listed since they could hurt a user.
1. **A kernel that works on one grid can panic on a grid that's one cell wider.** Take the 5-point stencil with fixed ends, and an i32 kernel that divides by a coefficient from `batch.along`, which is 0 on the boundary alone. `sweep` works on 6 by 5, and stops with `DivZero` on 7 by 5, where a batch includes boundary cells. So a user's tests at even sizes won't show it.
2. **A shape that's far too large gets the process killed, and isn't refused.** `Layout` for 100,000 by 100,000 by 10,000 ran out of 24 GiB, as did a run that planned a rod of 2^48 cells. README.md's 8 bytes for each row won't screen out a rod: a run that planned rods of 2^40 cells reached 650 MB.
3. **Wide stencils in three dimensions may be refused, or slow to plan.** The 125-point box takes 32 colors on a 256³ torus, but 73 on 257³, so the default limit refuses it there. The 13 by 13 by 13 box took 60 s to get its 343 colors on 64³.
4. **`set_offsets` refuses a list that the grid's colors don't keep apart,** which the ticket doesn't mention. It's the open question in NOTES.md.

### Noticed
- `set_offsets` gains little on a thin slab with odd sides. With the 7-point stencil on 511 by 4001 by 3, it took 2.9 ms, which is 7 sweeps, against 7.7 ms to join, plan and split. At a width of 512 it took 0.08 ms. README.md warns of this only for small grids and short rows.
- No claim says that the values that a kernel reads come from its own grid's planes. Only their positions are proved. In a scratch copy, `sweep` was made to hand over the wrong plane's values: `stet prove --thorough` still passed, and the tests caught it. README.md now says so.

## 2027-01-09, at ff364d9
A second review of the same code, which looked where the first didn't. No wrong value, lost value or unexpected panic was found. There are two minor bugs, in time and memory, and both take unusual stencils. The first review's bug and gaps still stand.

### What was tried
All of it ran in callers that import the package.
- **Extreme values.** 120,000 random requests with NaNs, infinities, negative zeros and subnormals as cells, sources and weights, and with the ends of i32 under weights that add up to as much as 65,536. All five kinds of sweep matched a plain sweep that was written for this review. Floats were compared bit for bit, except that any NaN matched any other in an inner cell.
- **Other builds.** 3,000 such requests gave the same checksum natively, with `--no-avx512`, `--min` and `--dev`, as JavaScript, as Wasm and inside a Python library. ARM, Mac and Windows weren't tried, since their runtimes aren't installed.
- **Several callers at once.** Sweeps of large grids from 8 tasks, from 8 Python threads with small stacks, inside another sweep's kernel, and after a kernel had panicked on all cores.
- **Odd uses.** A layout as a constant, a layout taken from a grid whose offsets had changed, a copy kept for undo, and a `Run` and a `Coloring` made by hand. `along` panicked for each false run. The compiler refuses a kernel that can fail, and a grid's own slices as its weights, offsets or `load`.
- **Costs.** Planning times for 1,900 mirrored cubes with far offsets and the default `max_colors`, and memory for rods and rings with up to 8,192 offsets.

### Bugs
1. **Minor: far offsets on a mirrored cube take seconds or minutes to plan, even with the default `max_colors`.**
   - Input: a 257³ shape whose six ends are all `:cell`, with the offsets (101, 100, 100) and (0, 100, 0). For minutes, replace the first with the 62 offsets that are within 2 of (100, 100, 100) along each axis and whose coordinates have an odd sum.
   - Right: an answer in milliseconds. README.md says that "with the default `max_colors`, a huge offset is planned as quickly as a small one", and NOTES.md says so of any limit. Moved to about (2, 2, 2) and (0, 2, 0), either list takes 2 ms. The 62 far offsets take 1 ms by themselves, and all 63 take under 1 ms on a torus.
   - Seen: the two offsets took 6 s to be refused as `too_many_colors`, and the 63 took 124 s and 129 s. It isn't only refusals: with (0, 60, 0) as the last offset, the 63 took 9 s to get 62 colors. The first review's bug needed a raised limit, and this one doesn't.
2. **Minor: a long stencil on a small ring takes gigabytes, again for each grid that's split.**
   - Input: `Shape { width: 8192, wraps_x: true }` with the 4,096 offsets 1, 3, …, 8191 along x, as a periodic Hilbert transform reads. It takes 2 colors.
   - Right: little more than the offsets and the cells, which are under 1 MB. README.md says that "a layout has 8 bytes for each row, times its period along x", which is 16 bytes here, and tells a user to check only the shape. A rod of 100,000 cells with fixed ends and as many offsets ran in 13 MB or less.
   - Seen: 770 MB for the layout, and as much again for each `Planes`, though its F64s take 64 kB. It grows with the square of the offsets: a ring of 16,384 with 8,192 offsets and two grids took 9.2 GB. A rod with `:cell` ends costs as much as a ring. With 4,096 offsets, `set_offsets` took 1.2 s for the ring's one row, which is 20 sweeps.

### Known gaps, for the owner to decide
README.md or NOTES.md names each of these.
1. **A stencil with more dimensions than its grid sweeps nothing, without a word.** With the six steps along x, y and z on `Shape { width: 5, height: 5 }`, every cell is a boundary value, so `relax` succeeds and changes nothing. A solver that stops when nothing changes would take its first guess for the answer.
2. **`update` is costly for an offset that reaches far into a mirror.** On a rod of 20,000,001 F32s with `:cell` ends, the offset 20,000,001 took 1.2 s and 840 MB, against 8 ms and 150 MB for the offset 1. `sweep` took 0.2 s and no more memory.
