// The pixels of a whole demo, as they're stored: a frame for each screen.
//
// scan.stet draws a film. There are two ways to make one, since the commands start from different
// things:
//
// - pack_pixels.stet is `pack`'s. It has every recorded picture, and works on one at a time.
// - trim_pixels.stet is `trim`'s. It has only a film, whose pictures may not fit in memory, so it
//   works on one line at a time, of all the frames together.
//
// Both take the same steps: survey each screen, choose its base, find the areas that changed, and
// crop those. They share the two that make choices, bases.stet and changes.stet, so they make the
// same film of the same screens. film.tests checks one against the other, so keep them apart.
part proofs/film

import ./geometry { Dimensions }
import ./picture { Patch, Picture }
import ./runs { Color, expanded }

// Patches that are painted, in order, over an earlier frame, or over white if there's no base.
pub data Frame { base: Size?, patches: List<Patch> }

pub data Film { dimensions: Dimensions, frames: List<Frame> }
  where every index, frame in frames {
    (if frame.base is some(base) { base < index })
      and every patch in frame.patches { patch.area.is_within(dimensions) }
  }

// This defines what a screen draws, one pixel at a time.
pub spec fn Film.color_at(self, index: Int, x: Int, y: Int) -> Color {
  decreases index

  frame = @frames.get(index) else return runs.white
  under = if frame.base is some(base) { @color_at(base, x, y) } else { runs.white }
  painted(frame.patches, under, x, y)
}

pub spec fn Film.color_under(self, base: Size?, x: Int, y: Int) -> Color {
  if base is some(index) { @color_at(index, x, y) } else { runs.white }
}

pub spec fn painted(patches: [Patch], under: Color, x: Int, y: Int) -> Color {
  last = patches.last() else return under
  last.color_over(painted(patches[..patches.size - 1], under, x, y), x, y)
}

pub spec fn Film.draws(self, index: Int, picture: Picture) -> Bool {
  picture.dimensions == @dimensions and every x: Int {
    every y: Int { picture.color_at(x, y) == @color_at(index, x, y) }
  }
}

pub spec fn Film.draws_line(self, index: Int, y: Int, line: [Color]) -> Bool {
  line.size == @dimensions.width and every x, color in line { color == @color_at(index, x, y) }
}

// Whether every pixel that the patch stores is what the frame draws there.
pub spec fn Film.shows(self, index: Int, patch: Patch) -> Bool {
  every y in patch.area.top..patch.area.bottom {
    every x in patch.area.left..patch.area.right {
      expanded(patch.rows[y - patch.area.top])[x - patch.area.left] == @color_at(index, x, y)
    }
  }
}

// Whether every pixel that a frame stores is what that frame draws there. If so, the film holds
// nothing that a viewer of its screens wouldn't see.
pub spec fn Film.hides_nothing(self) -> Bool {
  every index, frame in @frames {
    every patch in frame.patches { @shows(index, patch) }
  }
}
