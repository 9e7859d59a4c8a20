// film.tests has the tests of `store`, which compare it with `pack`'s.
import ./pack_pixels
import ./scan { middle, sample, stripe }
import ./sketches { sketch }

test "areas are cropped from what a frame draws, even where they overlap" {
  scanned = sample()
  second = sketch(["... ", "..g ", ".jk "])
  expect crop(Scan.of(scanned), [1, 2], [[middle, stripe], []])
    == [pack_pixels.crop(second, [middle, stripe]), []]
}
