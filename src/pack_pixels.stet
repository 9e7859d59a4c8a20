// How `pack` stores pixels: from whole pictures, a picture at a time. film.stet compares this with
// `trim`'s way, which has to give the same film.
import parallel
import ./bases { Survey }
import ./changes
import ./film { Film, Frame, crops_paint_the_color, draws_by_steps, painted }
import ./geometry { Area, Dimensions, covers, crossings }
import ./picture { Patch, Picture }
import ./runs

// Returns a film that draws these pictures.
pub fn store(dimensions: Dimensions, pictures: [Picture]) -> Film {
  require every picture in pictures { picture.dimensions == dimensions }
  claim result.dimensions == dimensions and result.frames.size == pictures.size
  claim every index, picture in pictures { result.draws(index, picture) }
  claim result.hides_nothing()

  blank = Picture.blank(dimensions)
  chosen = bases.choose(dimensions, pictures.map(picture => survey(picture)))
  frames = parallel.filled_by(pictures.size, index => {
    under = if chosen[index] is some(base) { pictures[base] } else { blank }
    Frame { base: chosen[index], patches: patches_between(under, pictures[index]) }
  })

  stored = Film { dimensions, frames }
  prove every index, picture in pictures { stored.draws(index, picture) } by {
    draws_by_steps(stored, pictures, index)
  }

  stored
}

fn patches_between(under: Picture, wanted: Picture) -> List<Patch> {
  require under.dimensions == wanted.dimensions
  claim every patch in result {
    patch.area.is_within(wanted.dimensions) and wanted.shows(patch)
  }

  claim every x: Int {
    every y: Int {
      painted(result, under.color_at(x, y), x, y) == wanted.color_at(x, y)
    }
  }

  patches = crop(wanted, changed_areas(under, wanted))
  prove every x: Int {
    every y: Int {
      painted(patches, under.color_at(x, y), x, y) == wanted.color_at(x, y)
    }
  } by {
    crops_paint_the_color(patches, wanted.color_at(x, y), under.color_at(x, y), x, y)
  }

  patches
}

fn survey(picture: Picture) -> Survey {
  var whole = Survey.of_lines(picture.dimensions.width, 0, picture.dimensions.height)
  for y, row in picture.rows { whole.add(row.value, y) }

  whole
}

// Returns a few rectangles that cover every difference between the two pictures.
fn changed_areas(before: Picture, after: Picture) -> List<Area> {
  require before.dimensions == after.dimensions
  claim every area in result { area.is_within(after.dimensions) }
  claim every x: Int {
    every y: Int {
      covers(result, x, y) or before.color_at(x, y) == after.color_at(x, y)
    }
  }

  var areas = List<Area>()
  for line in 0..after.dimensions.height {
    invariant every area in areas { area.is_within(after.dimensions) }
    invariant every x: Int {
      every y in 0..line {
        covers(areas, x, y) or before.color_at(x, y) == after.color_at(x, y)
      }
    }

    if before.rows[line] == after.rows[line] { continue }
    changes.add_all(edit areas, changes.changed_spans(before.row(line), after.row(line), line))
  }

  areas
}

// Returns a patch for each area. A row is unpacked only once, however many of them cross it.
pub fn crop(picture: Picture, areas: [Area]) -> List<Patch> {
  require every area in areas { area.is_within(picture.dimensions) }
  claim result.size == areas.size
  claim every at, patch in result { patch.area == areas[at] and picture.shows(patch) }

  crossing = crossings(areas, picture.dimensions.height)
  lines =
    List.filled_by(crossing.size, y => if crossing[y].is_empty() { [] } else { picture.row(y) })
  areas.map(area => {
    rows =
      List.filled_by(area.height(), row => runs.pack(lines[area.top + row][area.left..area.right]))
    Patch { area, rows }
  })
}
