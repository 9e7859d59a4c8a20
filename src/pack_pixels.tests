import ./runs { Color }
import ./sketches { pictures_of, sketch }

fn with_boxes(boxes: [Area]) -> Picture {
  patches = boxes.map(area => {
    row = runs.pack(List.filled(area.width(), Color(0)))
    Patch { area, rows: List.filled(area.height(), row) }
  })

  frames: List<Frame> = [Frame { base: none, patches }]
  pictures_of(Film { dimensions: Dimensions { width: 1920, height: 1080 }, frames })[0]
}

expect changed_areas(sketch(["ab", "cd"]), sketch(["ab", "cd"])).is_empty()

test "changes that are close together share a rectangle" {
  expect changed_areas(sketch(["....", "....", "...."]), sketch(["....", ".x..", "...x"]))
    == [Area { left: 1, top: 1, right: 4, bottom: 3 }]
}

test "a top bar, a side bar and a dialog don't merge into one large rectangle" {
  boxes = [
    Area { left: 0, top: 0, right: 1920, bottom: 60 },
    Area { left: 0, top: 60, right: 200, bottom: 1080 },
    Area { left: 700, top: 400, right: 1200, bottom: 700 },
  ]

  expect changed_areas(with_boxes([]), with_boxes(boxes)) == boxes
}
