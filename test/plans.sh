#!/bin/sh
# Plans far offsets, long stencils and the largest layouts that the limit allows, which take 2 GB.
# The benchmark fails on a wrong answer, or on too much memory.
. test/setup/folder.sh
stet build bench/plans.stet -o "$folder/plans"
"$folder/plans"
