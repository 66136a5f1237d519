#!/bin/sh
# Tests run on one core, so this runs whole solvers on all of them, at both vector widths. The
# checksums came from the earlier sweeps, which took one run at a time on one core.
. test/setup/folder.sh
cat > "$folder/expected" <<END
0527030a64610e7d
75bef2c6a8cef41b
99fc007b4ce04882
73688ce30c479c98
adb0c0945c29844d
99de91a5507d8f02
5f28d3d27473e0a8
d83e22aae19c9004
59afc3f4948af38c
END
for width in "" --no-avx512; do
  stet build bench/solver.stet $width -o "$folder/solver"
  "$folder/solver" > "$folder/printed"
  grep -oE '[0-9a-f]{16}$' "$folder/printed" | diff "$folder/expected" -
done
