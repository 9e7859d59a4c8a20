// Draws a film one line at a time, for all of its frames together.
//
// A small film can stand for more pictures than fit in memory, but a line of a frame depends only
// on the same line of its base. So lines can be drawn, used and dropped in any order, on any core.
import parallel
import ./film { Film, painted }
import ./geometry { Area, crossings, lists_crossings }
import ./picture { Patch }
import ./runs { Color }

// A frame shares the line with its base unless it paints on it.
pub type Line = Frozen<List<Color>>

// For each frame and each line, `painters` has the positions of the patches that cross it.
pub type Scan { pub readonly film: read Film, painters: List<List<List<Size>>> }
  claim @painters.size == @film.frames.size
  claim every index, frame in @film.frames {
    @painters[index].size == @film.dimensions.height
      and lists_crossings(@painters[index], frame.patches.map(patch => patch.area))
  }

pub fn Scan.of(scanned: Film) -> Scan {
  claim result.film == scanned

  painters = parallel.map(scanned.frames, frame => {
    crossings(frame.patches.map(patch => patch.area), scanned.dimensions.height)
  })

  Scan { film: scanned, painters }
}

// Returns line `y` of each frame.
pub fn Scan.lines(self, y: Size) -> List<Line> {
  require y < @film.dimensions.height
  claim result.size == @film.frames.size
  claim every index, line in result { @film.draws_line(index, y, line.value) }

  blank = Frozen.of(runs.white_line(@film.dimensions.width))
  var lines = List<Line>()
  for index, frame in @film.frames {
    invariant lines.size == index
    invariant every done, line in lines { @film.draws_line(done, y, line.value) }

    under = if frame.base is some(base) { lines[base] } else { blank }
    painters = @painters[index][y]
    if painters.is_empty() {
      lines.push(under)
    } else {
      lines.push(Frozen.of(with_patches(under.value, frame.patches, painters, y)))
    }
  }

  lines
}

fn with_patches(under: [Color], patches: [Patch], painters: [Size], y: Size) -> List<Color> {
  var pixels = copy under
  for at in painters { patches[at].paint(edit pixels, y) }

  pixels
}

// For each of the frames, returns what it draws in each of its own list of areas.
pub fn Scan.crop(self, frames: [Size], areas: [List<Area>]) -> List<List<Patch>> {
  require frames.size == areas.size

  height = @film.dimensions.height
  crossing = parallel.map(areas, own => crossings(own, height))
  pieces = parallel.filled_by(height, y => {
    lines = @lines(y)
    List.filled_by(frames.size, now => crossing[now][y].map(at => {
      area = areas[now][at]
      runs.pack(lines[frames[now]].value[area.left..area.right])
    }))
  })

  parallel.filled_by(frames.size, now => List.filled_by(areas[now].size, at => {
    area = areas[now][at]
    rows = List.filled_by(area.height(), row => {
      y = area.top + row
      pieces[y][now][crossing[now][y].find(at) else panic("an area crosses its own lines")]
    })

    Patch { area, rows }
  }))
}
