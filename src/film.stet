// The pixels of a whole demo, as they're stored: a frame for each screen.
part proofs/film

import ./bases
import ./changes
import ./geometry { Dimensions }
import ./picture { Patch, Picture }
import ./runs { Color, expanded }
import ./scan { Scan }

// Patches that are painted, in order, over an earlier frame, or over white if there's no base.
pub data Frame { base: Size?, patches: List<Patch> }

pub data Film { dimensions: Dimensions, frames: List<Frame> }
  where every index, frame in frames {
    (if frame.base is some(base) { base < index })
      and every patch in frame.patches { patch.area.is_within(dimensions) }
  }

// This defines what a screen draws, one pixel at a time.
pub spec fn Film.color_at(self, index: Int, x: Int, y: Int) -> Color {
  decreases index

  frame = @frames.get(index) else return runs.white
  under = if frame.base is some(base) { @color_at(base, x, y) } else { runs.white }
  painted(frame.patches, under, x, y)
}

pub spec fn Film.color_under(self, base: Size?, x: Int, y: Int) -> Color {
  if base is some(index) { @color_at(index, x, y) } else { runs.white }
}

pub spec fn painted(patches: [Patch], under: Color, x: Int, y: Int) -> Color {
  last = patches.last() else return under
  last.color_over(painted(patches[..patches.size - 1], under, x, y), x, y)
}

pub spec fn Film.draws(self, index: Int, picture: Picture) -> Bool {
  picture.dimensions == @dimensions and every x: Int {
    every y: Int { picture.color_at(x, y) == @color_at(index, x, y) }
  }
}

pub spec fn Film.draws_line(self, index: Int, y: Int, line: [Color]) -> Bool {
  line.size == @dimensions.width and every x, color in line { color == @color_at(index, x, y) }
}

// Returns the picture of one frame.
pub fn Film.draw(self, index: Size) -> Picture {
  require index < @frames.size
  claim @draws(index, result)

  scanned = Scan.of(self)
  var picture = Picture.blank(@dimensions)
  for line in 0..@dimensions.height {
    invariant every y in 0..line {
      every x in 0..@dimensions.width { picture.color_at(x, y) == @color_at(index, x, y) }
    }

    picture.set_row(line, scanned.lines(line)[index].value)
  }

  prove every x: Int {
    every y: Int { picture.color_at(x, y) == @color_at(index, x, y) }
  } by {
    white_outside(self, index, x, y)
  }

  picture
}

// Whether every pixel that the patch stores is what the frame draws there.
pub spec fn Film.shows(self, index: Int, patch: Patch) -> Bool {
  every y in patch.area.top..patch.area.bottom {
    every x in patch.area.left..patch.area.right {
      expanded(patch.rows[y - patch.area.top])[x - patch.area.left] == @color_at(index, x, y)
    }
  }
}

// Whether every pixel that a frame stores is what that frame draws there. If so, the film holds
// nothing that a viewer of its screens wouldn't see.
pub spec fn Film.hides_nothing(self) -> Bool {
  every index, frame in @frames {
    every patch in frame.patches { @shows(index, patch) }
  }
}

// Returns the film that `pack_pixels.store` would make of these frames' pictures, without holding
// those. It reuses no stored patch, since a patch can hold pixels that a later one covers.
pub fn Film.keep(self, kept: [Size]) -> Film {
  require every index in kept { index < @frames.size }
  claim result.dimensions == @dimensions and result.frames.size == kept.size
  claim every now, was in kept {
    every x: Int {
      every y: Int { result.color_at(now, x, y) == @color_at(was, x, y) }
    }
  }

  claim result.hides_nothing()

  scanned = Scan.of(self)
  chosen = bases.choose_for_frames(scanned, kept)
  unders = chosen.map(choice => choice.map(base => kept[base]))
  var patches = scanned.crop(kept, changes.changed_areas_of_frames(scanned, unders, kept))
  spec cropped = patches
  prove every now, was in kept {
    every x: Int {
      every y: Int {
        painted(cropped[now], @color_under(unders[now], x, y), x, y) == @color_at(was, x, y)
      }
    }
  } by {
    white_outside(self, was, x, y)
    white_outside(self, unders[now] else was, x, y)
    crops_paint_the_color(cropped[now], @color_at(was, x, y), @color_under(unders[now], x, y), x, y)
  }

  var frames = List<Frame>()
  for now, own in take patches {
    invariant frames.size == now
    invariant every done, frame in frames {
      frame.base == chosen[done] and frame.patches == cropped[done]
    }

    frames.push(Frame { base: chosen[now], patches: own })
  }

  film = Film { dimensions: @dimensions, frames }
  prove every now, was in kept {
    every x: Int {
      every y: Int { film.color_at(now, x, y) == @color_at(was, x, y) }
    }
  } by {
    keeps_by_steps(film, self, kept, now)
  }

  film
}
