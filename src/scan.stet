// Draws a film one line at a time, for all of its frames together.
//
// A small film can stand for more pictures than fit in memory, but a line of a frame depends only
// on the same line of its base. So lines can be drawn, used and dropped in any order, on any core.
import parallel
import ./film { Film, painted, white_outside }
import ./geometry { crossing, crossings }
import ./picture { Patch, Picture }
import ./runs { Color }

// A frame shares the line with its base unless it paints on it.
pub type Line = Frozen<List<Color>>

// For each frame and each line, `painters` has the positions of the patches that cross it.
pub type Scan { pub readonly film: read Film, painters: List<List<List<Size>>> }
  claim @painters.size == @film.frames.size
  claim every index, frame in @film.frames {
    @painters[index].size == @film.dimensions.height
      and every y, line in @painters[index] { line == painters_of(frame.patches, y) }
  }

spec fn painters_of(patches: [Patch], y: Int) -> [Int] {
  crossing(patches.map(patch => patch.area), patches.size, y)
}

pub fn Scan.of(scanned: Film) -> Scan {
  claim result.film == scanned

  painters = parallel.map(scanned.frames, frame => {
    crossings(frame.patches.map(patch => patch.area), scanned.dimensions.height)
  })

  Scan { film: scanned, painters }
}

// Returns line `y` of each frame.
pub fn Scan.lines(self, y: Size) -> List<Line> {
  require y < @film.dimensions.height
  claim result.size == @film.frames.size
  claim every index, line in result { @film.draws_line(index, y, line.value) }

  blank = Frozen.of(runs.white_line(@film.dimensions.width))
  var lines = List<Line>()
  for index, frame in @film.frames {
    invariant lines.size == index
    invariant every done, line in lines { @film.draws_line(done, y, line.value) }

    under = if frame.base is some(base) { lines[base] } else { blank }
    painters = @painters[index][y]
    if painters.is_empty() {
      prove every x, color in under.value { painted(frame.patches, color, x, y) == color } by {
        others_paint_nothing(frame.patches, frame.patches.size, color, x, y)
      }

      lines.push(under)
    } else {
      lines.push(Frozen.of(with_patches(under.value, frame.patches, painters, y)))
    }
  }

  lines
}

// Returns the picture of one frame. This works out every frame's lines and keeps only that one's,
// so it takes as long for the first frame as for the last.
pub fn Scan.picture_of(self, index: Size) -> Picture {
  require index < @film.frames.size
  claim @film.draws(index, result)

  var picture = Picture.blank(@film.dimensions)
  for line in 0..@film.dimensions.height {
    invariant every y in 0..line {
      every x in 0..@film.dimensions.width { picture.color_at(x, y) == @film.color_at(index, x, y) }
    }

    picture.set_row(line, @lines(line)[index].value)
  }

  prove every x: Int {
    every y: Int { picture.color_at(x, y) == @film.color_at(index, x, y) }
  } by {
    white_outside(@film, index, x, y)
  }

  picture
}

fn with_patches(under: [Color], patches: [Patch], painters: [Size], y: Size) -> List<Color> {
  proved require painters == painters_of(patches, y)
  proved require every patch in patches { patch.area.right <= under.size }
  claim result.size == under.size
  claim every x, color in result { color == painted(patches, under[x], x, y) }

  var pixels = copy under
  for done, at in painters {
    invariant every x, color in pixels {
      color == painted_by(painters[..done], patches, under[x], x, y)
    }

    patches[at].paint(edit pixels, y)
  }

  prove every x, color in pixels { color == painted(patches, under[x], x, y) } by {
    others_paint_nothing(patches, patches.size, under[x], x, y)
  }

  pixels
}

// The color at a point, once just the patches at these positions have been painted over `under`.
spec fn painted_by(painters: [Int], patches: [Patch], under: Color, x: Int, y: Int) -> Color {
  last = painters.last() else return under
  patch = patches.get(last) else return under
  patch.color_over(painted_by(painters[..painters.size - 1], patches, under, x, y), x, y)
}

// Of the first `count` patches, only those that cross a line make a difference to it.
proof fn others_paint_nothing(patches: [Patch], count: Int, under: Color, x: Int, y: Int) {
  require 0 <= count <= patches.size
  claim painted_by(crossing(patches.map(patch => patch.area), count, y), patches, under, x, y)
    == painted(patches[..count], under, x, y)
  decreases count

  if count > 0 { others_paint_nothing(patches, count - 1, under, x, y) }
}
