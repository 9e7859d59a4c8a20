import ./film { Frame }
import ./geometry { Area, Dimensions }
import ./pack_pixels { crop }
import ./sketches { sketch }

const page = ["abcd", "efgh", "ijkl"]
pub const middle = Area { left: 1, top: 1, right: 3, bottom: 3 }
pub const stripe = Area { left: 0, top: 0, right: 2, bottom: 2 }

// The second frame paints two patches that overlap, and the third changes nothing of the first.
pub fn sample() -> Film {
  dots = sketch(["....", "....", "...."])
  Film {
    dimensions: Dimensions { width: 4, height: 3 },
    frames: [
      Frame { base: none, patches: crop(dots, [Area { left: 0, top: 0, right: 3, bottom: 3 }]) },
      Frame { base: 0, patches: crop(sketch(page), [middle]) + crop(dots, [stripe]) },
      Frame { base: 0, patches: [] },
    ],
  }
}

test "each line is drawn over the base's, which stays as it was" {
  (y, painted_over) = each((0, "... "), (1, "..g "), (2, ".jk "))
  scanned = sample()
  expect Scan.of(scanned).lines(y).map(line => line.value)
    == ["... ", painted_over, "... "].map(line => sketch([line]).row(0))
}
