#!/bin/sh
# Tests run on one core, so this has a caller's kernel read a large grid of another type on each
# number of cores, at both vector widths. A grid whose coloring differs has to stop the program.
. test/setup/caller.sh
cat > src/main.stet <<END
import local/checkerboard { Batch, Layout, Offset, Planes, Shape }

simd fn copy_bytes(edit cells: [F32], batch: Batch<F32>, other: Planes<u8>) {
  bytes = batch.along(other)
  for i in 0..cells.size { cells[i] = F32(bytes[i]) }
}

fn main() {
  torus = Shape { width: 1025, height: 1025, wraps_x: true, wraps_y: true }
  plan = Layout(torus, [Offset { x: -1 }, Offset { x: 1 }, Offset { y: -1 }, Offset { y: 1 }])
  bytes = List.filled_by(plan.cell_count(), at => u8(at % 251))
  other = checkerboard.split(if Env.args().is_empty() { plan } else { Layout(torus, []) }, bytes)
  var floats = checkerboard.split(plan, List<F32>.filled(bytes.size, -1.0))
  floats.sweep((edit cells, batch) => copy_bytes(edit cells, batch, other))
  Console.print("{floats.join() == bytes.map(byte => F32(byte))}")
}
END
for width in "" --no-avx512; do
  stet build src/main.stet $width -o caller
  for cores in 1 2 3 4; do
    test "$(STET_CORES=$cores ./caller)" = true
    status=0
    STET_CORES=$cores ./caller one-color 2> stopped || status=$?
    test $status = 101
    grep -q '^stopped: Requires at src/main.stet:4$' stopped
  done
done
