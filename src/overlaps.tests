import ./geometry { Coordinate, longest_side }

fn box(left: Coordinate, top: Coordinate, right: Coordinate, bottom: Coordinate) -> Area {
  Area { left, top, right, bottom }
}

test "a neighbor covers nothing, and a rectangle of the same size covers everything" {
  area = box(2, 2, 4, 4)
  expect uncovered_point(area, [box(0, 2, 2, 4), box(2, 0, 4, 2)]) == Point { x: 2, y: 2 }
  expect uncovered_point(area, [area]) is none
}

test "several rectangles can cover the largest screen, or leave one pixel of it" {
  end = longest_side
  screen = box(0, 0, end, end)
  pinwheel = [box(0, 0, 8, 5), box(8, 0, end, 6), box(7, 6, end, end), box(0, 5, 7, end)]
  expect uncovered_point(screen, pinwheel) == Point { x: 7, y: 5 }
  expect uncovered_point(screen, pinwheel + [box(7, 5, 8, 6)]) is none
}
