// How `trim` stores pixels: from a film, a line at a time, without ever holding a screen's picture.
// film.stet compares this with `pack`'s way, which has to give the same film.
import parallel
import ./bases { Survey, cell_height }
import ./changes
import ./film { Film, Frame, crops_paint_the_color, keeps_by_steps, painted, white_outside }
import ./geometry { Area, Dimensions, covers, crossings }
import ./picture { Patch }
import ./runs
import ./scan { Scan }

// Returns a film that draws just the kept frames of the whole one. It reuses no stored patch, since
// a patch can hold pixels that a later one covers.
pub fn store(whole: Film, kept: [Size]) -> Film {
  require every index in kept { index < whole.frames.size }
  claim result.dimensions == whole.dimensions and result.frames.size == kept.size
  claim every now, was in kept {
    every x: Int {
      every y: Int { result.color_at(now, x, y) == whole.color_at(was, x, y) }
    }
  }

  claim result.hides_nothing()

  scanned = Scan.of(whole)
  chosen = bases.choose(whole.dimensions, surveys(scanned, kept))
  unders = chosen.map(choice => choice.map(base => kept[base]))
  var patches = crop(scanned, kept, changed_areas(scanned, unders, kept))
  spec cropped = patches
  prove every now, was in kept {
    every x: Int {
      every y: Int {
        painted(cropped[now], whole.color_under(unders[now], x, y), x, y)
          == whole.color_at(was, x, y)
      }
    }
  } by {
    white_outside(whole, was, x, y)
    white_outside(whole, unders[now] else was, x, y)
    crops_paint_the_color(
      cropped[now],
      whole.color_at(was, x, y),
      whole.color_under(unders[now], x, y),
      x,
      y,
    )
  }

  var frames = List<Frame>()
  for now, own in take patches {
    invariant frames.size == now
    invariant every done, frame in frames {
      frame.base == chosen[done] and frame.patches == cropped[done]
    }

    frames.push(Frame { base: chosen[now], patches: own })
  }

  stored = Film { dimensions: whole.dimensions, frames }
  prove every now, was in kept {
    every x: Int {
      every y: Int { stored.color_at(now, x, y) == whole.color_at(was, x, y) }
    }
  } by {
    keeps_by_steps(stored, whole, kept, now)
  }

  stored
}

// Surveys each row of cells by itself, for all the frames at once.
fn surveys(scanned: Scan, frames: [Size]) -> List<Survey> {
  claim result.size == frames.size

  Dimensions { width, height } = scanned.film.dimensions
  bands = parallel.filled_by(height.ceil_div(cell_height), band => {
    (top, bottom) = (band * cell_height, min((band + 1) * cell_height, height))
    var parts = List.filled(frames.size, Survey.of_lines(width, top, bottom))
    for y in top..bottom {
      lines = scanned.lines(y)
      for at, edit part in parts { part.add(runs.pack(lines[frames[at]].value), y) }
    }

    parts
  })

  List.filled_by(frames.size, at => {
    var whole = bands[0][at]
    for parts in bands[1..] { whole.append(parts[at]) }
    whole
  })
}

// Whether the areas cover all that differs between two frames in line `y`.
spec fn covers_changes(areas: [Area], whole: Film, before: Size?, after: Size, y: Int) -> Bool {
  every x in 0..whole.dimensions.width {
    covers(areas, x, y) or whole.color_under(before, x, y) == whole.color_at(after, x, y)
  }
}

// For each frame of `afters`, returns a few rectangles that cover all that differs from the frame
// in the same place in `befores`, where none stands for white.
fn changed_areas(scanned: Scan, befores: [Size?], afters: [Size]) -> List<List<Area>> {
  require befores.size == afters.size
  claim result.size == afters.size
  claim every at, areas in result {
    (every area in areas { area.is_within(scanned.film.dimensions) })
      and every y in 0..scanned.film.dimensions.height {
        covers_changes(areas, scanned.film, befores[at], afters[at], y)
      }
  }

  blank = runs.white_line(scanned.film.dimensions.width)
  spans = parallel.filled_by(scanned.film.dimensions.height, y => {
    lines = scanned.lines(y)
    List.filled_by(afters.size, at => {
      before = if befores[at] is some(index) { lines[index].value[..] } else { blank[..] }
      after = lines[afters[at]].value[..]
      if before == after { [] } else { changes.changed_spans(before, after, y) }
    })
  })

  parallel.filled_by(afters.size, at => {
    var areas = List<Area>()
    for done, line in spans {
      invariant every area in areas { area.is_within(scanned.film.dimensions) }
      invariant every y in 0..done {
        covers_changes(areas, scanned.film, befores[at], afters[at], y)
      }

      changes.add_all(edit areas, line[at])
    }

    areas
  })
}

// For each of the frames, returns what it draws in each of its own list of areas.
fn crop(scanned: Scan, frames: [Size], areas: [List<Area>]) -> List<List<Patch>> {
  require frames.size == areas.size
  claim result.size == frames.size
  claim every now, patches in result {
    patches.size == areas[now].size and every at, patch in patches {
      patch.area == areas[now][at] and scanned.film.shows(frames[now], patch)
    }
  }

  height = scanned.film.dimensions.height
  crossed = parallel.map(areas, own => crossings(own, height))
  pieces = parallel.filled_by(height, y => {
    lines = scanned.lines(y)
    List.filled_by(frames.size, now => crossed[now][y].map(at => {
      area = areas[now][at]
      runs.pack(lines[frames[now]].value[area.left..area.right])
    }))
  })

  parallel.filled_by(frames.size, now => List.filled_by(areas[now].size, at => {
    area = areas[now][at]
    rows = List.filled_by(area.height(), row => {
      y = area.top + row
      pieces[y][now][crossed[now][y].find(at) else panic("an area crosses its own lines")]
    })

    Patch { area, rows }
  }))
}
