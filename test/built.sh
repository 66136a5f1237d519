#!/bin/sh
# Tests run vector code a lane at a time, so this runs the real instructions, on grids of up to 17
# million cells. The benchmark fails if they disagree with its plain loops.
. test/setup/folder.sh
stet build bench/main.stet -o "$folder/widest"
"$folder/widest" 2
stet build bench/main.stet --no-avx512 -o "$folder/avx2"
"$folder/avx2" 2
