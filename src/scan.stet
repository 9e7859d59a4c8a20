// Draws a film one line at a time, for all of its frames together.
//
// A small film can stand for more pictures than fit in memory, but a line of a frame depends only
// on the same line of its base. So lines can be drawn, used and dropped in any order, on any core.
import parallel
import ./film { Film, painted }
import ./geometry { Area, crossing, crossings }
import ./picture { Patch }
import ./runs { Color }

// A frame shares the line with its base unless it paints on it.
pub type Line = Frozen<List<Color>>

// For each frame and each line, `painters` has the positions of the patches that cross it.
pub type Scan { pub readonly film: read Film, painters: List<List<List<Size>>> }
  claim @painters.size == @film.frames.size
  claim every index, frame in @film.frames {
    @painters[index].size == @film.dimensions.height
      and every y, line in @painters[index] { line == painters_of(frame.patches, y) }
  }

spec fn painters_of(patches: [Patch], y: Int) -> [Int] {
  crossing(patches.map(patch => patch.area), patches.size, y)
}

pub fn Scan.of(scanned: Film) -> Scan {
  claim result.film == scanned

  painters = parallel.map(scanned.frames, frame => {
    crossings(frame.patches.map(patch => patch.area), scanned.dimensions.height)
  })

  Scan { film: scanned, painters }
}

// Returns line `y` of each frame.
pub fn Scan.lines(self, y: Size) -> List<Line> {
  require y < @film.dimensions.height
  claim result.size == @film.frames.size
  claim every index, line in result { @film.draws_line(index, y, line.value) }

  blank = Frozen.of(runs.white_line(@film.dimensions.width))
  var lines = List<Line>()
  for index, frame in @film.frames {
    invariant lines.size == index
    invariant every done, line in lines { @film.draws_line(done, y, line.value) }

    under = if frame.base is some(base) { lines[base] } else { blank }
    painters = @painters[index][y]
    if painters.is_empty() {
      prove every x, color in under.value { painted(frame.patches, color, x, y) == color } by {
        others_paint_nothing(frame.patches, frame.patches.size, color, x, y)
      }

      lines.push(under)
    } else {
      lines.push(Frozen.of(with_patches(under.value, frame.patches, painters, y)))
    }
  }

  lines
}

fn with_patches(under: [Color], patches: [Patch], painters: [Size], y: Size) -> List<Color> {
  proved require painters == painters_of(patches, y)
  proved require every patch in patches { patch.area.right <= under.size }
  claim result.size == under.size
  claim every x, color in result { color == painted(patches, under[x], x, y) }

  var pixels = copy under
  for done, at in painters {
    invariant every x, color in pixels {
      color == painted_by(painters[..done], patches, under[x], x, y)
    }

    patches[at].paint(edit pixels, y)
  }

  prove every x, color in pixels { color == painted(patches, under[x], x, y) } by {
    others_paint_nothing(patches, patches.size, under[x], x, y)
  }

  pixels
}

// Like `painted`, with only the patches at these positions.
spec fn painted_by(painters: [Int], patches: [Patch], under: Color, x: Int, y: Int) -> Color {
  last = painters.last() else return under
  patch = patches.get(last) else return under
  patch.color_over(painted_by(painters[..painters.size - 1], patches, under, x, y), x, y)
}

// Of the first `count` patches, only those that cross a line make a difference to it.
proof fn others_paint_nothing(patches: [Patch], count: Int, under: Color, x: Int, y: Int) {
  require 0 <= count <= patches.size
  claim painted_by(crossing(patches.map(patch => patch.area), count, y), patches, under, x, y)
    == painted(patches[..count], under, x, y)
  decreases count

  if count > 0 { others_paint_nothing(patches, count - 1, under, x, y) }
}

// For each of the frames, returns what it draws in each of its own list of areas.
pub fn Scan.crop(self, frames: [Size], areas: [List<Area>]) -> List<List<Patch>> {
  require frames.size == areas.size
  claim result.size == frames.size
  claim every now, patches in result {
    patches.size == areas[now].size and every at, patch in patches {
      patch.area == areas[now][at] and @film.shows(frames[now], patch)
    }
  }

  height = @film.dimensions.height
  crossed = parallel.map(areas, own => crossings(own, height))
  pieces = parallel.filled_by(height, y => {
    lines = @lines(y)
    List.filled_by(frames.size, now => crossed[now][y].map(at => {
      area = areas[now][at]
      runs.pack(lines[frames[now]].value[area.left..area.right])
    }))
  })

  parallel.filled_by(frames.size, now => List.filled_by(areas[now].size, at => {
    area = areas[now][at]
    rows = List.filled_by(area.height(), row => {
      y = area.top + row
      pieces[y][now][crossed[now][y].find(at) else panic("an area crosses its own lines")]
    })

    Patch { area, rows }
  }))
}
