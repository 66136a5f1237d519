#!/bin/sh
# Runs each kind of sweep on large mirrored grids, on all cores and at both vector widths. The
# benchmark fails if they disagree with its plain sweep.
. test/setup/folder.sh
for width in "" --no-avx512; do
  stet build bench/walls.stet $width -o "$folder/walls"
  "$folder/walls" 1
done
