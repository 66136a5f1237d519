# How a sweep finds its cells

A sweep needs *runs*: cells that are stored side by side, and whose neighbors at each offset are
too. This page shows how a grid is cut down to those, and names each step on the way.

Take a grid of 8 by 10 that wraps along x, where each cell reads its four nearest. It gets two
colors. These are the positions of color 0's cells, with a dot for each cell of color 1:

```
x =    0  1  2  3  4  5  6  7    its runs
y = 0  0  .  1  .  2  .  3  .    none, since it's a boundary row
    1  .  4  .  5  .  6  .  7    4 5 6, and 7      } one cycle
    2  8  .  9  . 10  . 11  .    8, and 9 10 11    }
    3  . 12  . 13  . 14  . 15    12 13 14, and 15  } the next, 8 positions on
    4 16  . 17  . 18  . 19  .    16, and 17 18 19  }
    ...
```

## Where the cells are stored
This depends on the coloring alone, so new offsets leave it as it is.

| Name | What it is | In the example | File |
|-|-|-|-|
| plane | All the cells of one color, in the grid's order. | 0 to 39 | tiling.stet |
| position | An index into the planes, laid back to back. | | tiling.stet |
| lane | The remainder of x by `period_x`. | 0 or 1 | tiling.stet |
| strip | A row's cells in one lane, which are all that it has of some color. | 4 5 6 7 | strips.stet |

## What the layout works out from the offsets
Each axis is translated by itself, so the tables stay small.

| Name | What it is | In the example | File |
|-|-|-|-|
| span | A stretch of a lane over which no offset meets an edge of the row. | x = 1, 3, 5, and then 7 | translation.stet |
| zone | The same along y or z. | y = 1 to 8 | translation.stet |
| cycle | The strips that a color goes through until it's back in the same lane. | rows 1 and 2 | cycle.stet |
| stride | How far a position moves on from one cycle to the next. | 8 | translation.stet |
| part | One core's share of a plane, or all of a small one. It may end in mid-row. | 0 to 39 | parts.stet |

A span's or a zone's translation is *kept*, *not kept* for lack of room, or *reversed* by a mirror.
See `Reads` in translation.stet.

## What a sweep works out as it goes

| Name | What it is | In the example | File |
|-|-|-|-|
| band | A part's strips that are in one layer and one zone of y. | rows 1 to 8 | bands.stet |
| run | The cells that a part has of one span, in one strip. A reversed span has a run for each cell. | 4 5 6 | layout.stet |
| stack | A run and its repeats in the next few cycles. | 4 5 6, 12 13 14, ... | cycle.stet |
| piece | A part, or some of it if there's no room to translate a whole cycle at once. | 0 to 39 | pieces.stet |

`Bands` goes through a part a band at a time. It adds up the translations of the spans and the zones
to get the runs of the band's first cycle, and then moves those on by their strides. There are three
ways to use it:

| Call | Takes | Then goes through | And calls |
|-|-|-|-|
| `each_run`, `update` | a whole plane, in pieces | runs, by `Walk` | the visitor or the kernel |
| `sweep` | a part on each core | runs, by `Walk` | the kernel, whose *batch* is a run |
| `average`, `relax` | a part on each core | stacks | blocks.stet for short runs, or passes.stet |

The sample sweeps have one shortcut past all of this. If the colors simply take turns all through the
grid, they go along a part as one *line*, without stopping at the ends of rows. See line.stet.
