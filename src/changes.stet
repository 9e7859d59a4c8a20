// Finds a few rectangles that cover every difference between two pictures.
import parallel
import ./film { Film }
import ./geometry { Area, Coordinate, covers, longest_side }
import ./runs { Color }
import ./scan { Scan }

// These trade the number of rectangles against their size. Any values would give a right answer.
const widest_gap = 32  // Changes in a row that are this close share a rectangle.

// A rectangle takes in up to this many unchanged pixels each time it grows.
const most_waste = 1024
const growing_count = 64  // Only the latest rectangles can grow, which keeps the search short.

// Whether the areas cover all that differs between two frames in line `y`.
pub spec fn covers_changes(areas: [Area], whole: Film, before: Size?, after: Size, y: Int) -> Bool {
  every x in 0..whole.dimensions.width {
    covers(areas, x, y) or whole.color_under(before, x, y) == whole.color_at(after, x, y)
  }
}

// Like `changed_areas`, for each frame of `afters` and the one in its place in `befores`, where
// none is white.
pub fn changed_areas_of_frames(
  scanned: Scan,
  befores: [Size?],
  afters: [Size],
) -> List<List<Area>> {
  require befores.size == afters.size
  claim result.size == afters.size
  claim every at, areas in result {
    (every area in areas { area.is_within(scanned.film.dimensions) })
      and every y in 0..scanned.film.dimensions.height {
        covers_changes(areas, scanned.film, befores[at], afters[at], y)
      }
  }

  blank = runs.white_line(scanned.film.dimensions.width)
  spans = parallel.filled_by(scanned.film.dimensions.height, y => {
    lines = scanned.lines(y)
    List.filled_by(afters.size, at => {
      before = if befores[at] is some(index) { lines[index].value[..] } else { blank[..] }
      after = lines[afters[at]].value[..]
      if before == after { [] } else { changed_spans(before, after, y) }
    })
  })

  parallel.filled_by(afters.size, at => {
    var areas = List<Area>()
    for done, line in spans {
      invariant every area in areas { area.is_within(scanned.film.dimensions) }
      invariant every y in 0..done {
        covers_changes(areas, scanned.film, befores[at], afters[at], y)
      }

      add_all(edit areas, line[at])
    }

    areas
  })
}

// The changes in row `y`, as areas that are one pixel high.
pub fn changed_spans(before: [Color], after: [Color], y: Coordinate) -> List<Area> {
  require before.size == after.size <= longest_side and y < longest_side
  claim every span in result { span.right <= after.size and span.bottom == y + 1 }
  claim every x in 0..after.size { covers(result, x, y) or before[x] == after[x] }

  var spans = List<Area>()
  for at in 0..after.size {
    if before[at] == after[at] { continue }
    pixel = Area { left: at, top: y, right: at + 1, bottom: y + 1 }
    if spans.last() is some(last) and at - last.right <= widest_gap {
      spans[spans.size - 1] = last.union(pixel)
    } else {
      spans.push(pixel)
    }
  }

  spans
}

// Takes one row's spans into the rectangles that the rows above it made.
pub fn add_all(edit areas: List<Area>, spans: [Area]) {
  claim every x: Int {
    every y: Int {
      if covers(old areas, x, y) or covers(spans, x, y) { covers(areas, x, y) }
    }
  }

  for span in spans { add(edit areas, span) }
}

// Grows an area to take in the span if that wastes little, and otherwise starts a new one.
fn add(edit areas: List<Area>, span: Area) {
  claim every x: Int {
    every y: Int {
      if covers(old areas, x, y) or span.has(x, y) { covers(areas, x, y) }
    }
  }

  first = max(areas.size - growing_count, 0)
  if areas[first..].find_where(area => waste(area, span) <= most_waste) is some(at) {
    areas[first + at] = areas[first + at].union(span)
  } else {
    areas.push(span)
  }
}

fn waste(area: Area, span: Area) -> Int {
  area.union(span).pixel_count() - area.pixel_count() - span.pixel_count()
}
