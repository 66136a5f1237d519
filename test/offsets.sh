#!/bin/sh
# Changes the offsets of grids of up to 17 million cells, and sweeps them on all cores. The
# benchmark fails if they disagree with grids that were split for the new offsets.
. test/setup/folder.sh
stet build bench/offsets.stet -o "$folder/offsets"
"$folder/offsets"
