import ./sketches { sketch }

test "a patch is painted where it was cropped from" {
  patch = sketch(["abcd", "efgh", "ijkl"]).crop(Area { left: 1, top: 1, right: 3, bottom: 3 })
  var canvas = sketch(["....", "....", "...."])
  canvas.paint(patch)
  expect canvas == sketch(["....", ".fg.", ".jk."])
}

test "painting a copy leaves the original as it was" {
  original = Picture.blank(Dimensions { width: 2, height: 1 })
  var canvas = copy original
  canvas.paint(sketch(["ab"]).crop(Area { left: 1, top: 0, right: 2, bottom: 1 }))
  expect canvas == sketch([" b"]) and original == sketch(["  "])
}
