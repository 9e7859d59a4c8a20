import ./pack_pixels
import ./sketches { sketch }

test "a patch is painted where it was cropped from" {
  page = sketch(["abcd", "efgh", "ijkl"])
  patch = pack_pixels.crop(page, [Area { left: 1, top: 1, right: 3, bottom: 3 }])[0]
  (y, painted) = each((1, ".fg."), (2, ".jk."))
  var pixels = sketch(["...."]).row(0)
  patch.paint(edit pixels, y)
  expect pixels == sketch([painted]).row(0)
}

test "setting a row of a copy leaves the original as it was" {
  original = Picture.blank(Dimensions { width: 2, height: 1 })
  var canvas = copy original
  canvas.set_row(0, sketch([" b"]).row(0))
  expect canvas == sketch([" b"]) and original == sketch(["  "])
}
