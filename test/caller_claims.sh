#!/bin/sh
# A caller's claims about the package are proved in its own project, for its own types and kernels,
# and without our saved searches. This checks that they can be.
. test/setup/caller.sh
cat > src/main.stet <<END
import local/checkerboard { Layout }

pub data Pixel { red: u8, alpha: F32 }

pub fn round_trip(layout: Layout, pixels: [Pixel]) -> List<Pixel> {
  claim if succeeds { identical(result, pixels) }

  checkerboard.split(layout, pixels).join()
}

pub fn shift(layout: Layout, edit planes: checkerboard.Planes<Pixel>) {
  claim terminates

  planes.update(layout.color_count() - 1, (edit cells, near) => cells.copy_from(near.at(0)))
}

pub fn smooth(edit planes: checkerboard.Planes<i32>, weights: [u32]) {
  claim if fails { identical(planes, old planes) }

  checkerboard.average(edit planes, weights)
}

fn main() {}
END
stet prove --fresh
