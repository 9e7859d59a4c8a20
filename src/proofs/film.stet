// Why a film that's built a frame at a time draws the pixels that it should.
part of film

// Patches that agree on a point's color paint it, unless none is there and it's different under
// them.
pub proof fn crops_paint_the_color(patches: [Patch], wanted: Color, under: Color, x: Int, y: Int) {
  require every patch in patches { patch.color_over(wanted, x, y) == wanted }
  require under == wanted or any patch in patches { patch.area.has(x, y) }
  claim painted(patches, under, x, y) == wanted
}

// No patch goes past a screen's edge.
pub proof fn white_outside(film: Film, index: Int, x: Int, y: Int) {
  claim (0 <= x < film.dimensions.width and 0 <= y < film.dimensions.height)
    or film.color_at(index, x, y) == runs.white
  decreases index

  if film.frames.get(index) is some(frame)
      and not (0 <= x < film.dimensions.width and 0 <= y < film.dimensions.height) {
    if frame.base is some(base) { white_outside(film, base, x, y) }
    crops_paint_the_color(frame.patches, runs.white, runs.white, x, y)
  }
}

// If each frame turns what its base drew in the whole film into what it drew, it draws the same.
pub proof fn keeps_by_steps(film: Film, whole: Film, kept: [Size], now: Int) {
  require 0 <= now < kept.size and kept.size == film.frames.size
  require every at, frame in film.frames {
    every x: Int {
      every y: Int {
        under = if frame.base is some(base) { whole.color_at(kept[base], x, y) } else { runs.white }
        painted(frame.patches, under, x, y) == whole.color_at(kept[at], x, y)
      }
    }
  }

  claim every x: Int {
    every y: Int { film.color_at(now, x, y) == whole.color_at(kept[now], x, y) }
  }

  decreases now

  if film.frames[now].base is some(base) { keeps_by_steps(film, whole, kept, base) }
}

// If each frame turns its base's picture into its own, the film draws every picture.
pub proof fn draws_by_steps(film: Film, pictures: [Picture], index: Int) {
  require 0 <= index < pictures.size and pictures.size == film.frames.size
  require every at, frame in film.frames {
    every x: Int {
      every y: Int {
        under = if frame.base is some(base) { pictures[base].color_at(x, y) } else { runs.white }
        painted(frame.patches, under, x, y) == pictures[at].color_at(x, y)
      }
    }
  }

  claim every x: Int {
    every y: Int { pictures[index].color_at(x, y) == film.color_at(index, x, y) }
  }

  decreases index

  if film.frames[index].base is some(base) { draws_by_steps(film, pictures, base) }
}
