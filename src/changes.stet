// Gathers the differences between two screens into a few rectangles, a row at a time, for `pack`
// and `trim`.
import ./geometry { Area, Coordinate, covers, longest_side }
import ./runs { Color }

// These trade the number of rectangles against their size. Any values would give a right answer.
const widest_gap = 32  // Changes in a row that are this close share a rectangle.

// A rectangle takes in up to this many unchanged pixels each time it grows.
const most_waste = 1024
const growing_count = 64  // Only the latest rectangles can grow, which keeps the search short.

// The changes in row `y`, as areas that are one pixel high.
pub fn changed_spans(before: [Color], after: [Color], y: Coordinate) -> List<Area> {
  require before.size == after.size <= longest_side and y < longest_side
  claim every span in result { span.right <= after.size and span.bottom == y + 1 }
  claim every x in 0..after.size { covers(result, x, y) or before[x] == after[x] }

  var spans = List<Area>()
  for at in 0..after.size {
    if before[at] == after[at] { continue }
    pixel = Area { left: at, top: y, right: at + 1, bottom: y + 1 }
    if spans.last() is some(last) and at - last.right <= widest_gap {
      spans[spans.size - 1] = last.union(pixel)
    } else {
      spans.push(pixel)
    }
  }

  spans
}

// Takes one row's spans into the rectangles that the rows above it made.
pub fn add_all(edit areas: List<Area>, spans: [Area]) {
  claim every x: Int {
    every y: Int {
      if covers(old areas, x, y) or covers(spans, x, y) { covers(areas, x, y) }
    }
  }

  for span in spans { add(edit areas, span) }
}

// Grows an area to take in the span if that wastes little, and otherwise starts a new one.
fn add(edit areas: List<Area>, span: Area) {
  claim every x: Int {
    every y: Int {
      if covers(old areas, x, y) or span.has(x, y) { covers(areas, x, y) }
    }
  }

  first = max(areas.size - growing_count, 0)
  if areas[first..].find_where(area => waste(area, span) <= most_waste) is some(at) {
    areas[first + at] = areas[first + at].union(span)
  } else {
    areas.push(span)
  }
}

fn waste(area: Area, span: Area) -> Int {
  area.union(span).pixel_count() - area.pixel_count() - span.pixel_count()
}
