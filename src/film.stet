// The pixels of a whole demo, as they're stored: a frame for each screen.
import ./geometry { Dimensions }
import ./picture { Patch, Picture }
import ./runs { Color }

// Patches that are painted, in order, over an earlier frame, or over white if there's no base.
pub data Frame { base: Size?, patches: List<Patch> }

pub data Film { dimensions: Dimensions, frames: List<Frame> }
  where every index, frame in frames {
    (if frame.base is some(base) { base < index })
      and every patch in frame.patches { patch.area.is_within(dimensions) }
  }

// This defines what a screen draws, one pixel at a time.
pub spec fn Film.color_at(self, index: Int, x: Int, y: Int) -> Color {
  decreases index

  frame = @frames.get(index) else return runs.white
  under = if frame.base is some(base) { @color_at(base, x, y) } else { runs.white }
  painted(frame.patches, under, x, y)
}

pub spec fn painted(patches: [Patch], under: Color, x: Int, y: Int) -> Color {
  last = patches.last() else return under
  last.color_over(painted(patches[..patches.size - 1], under, x, y), x, y)
}

pub spec fn Film.draws(self, index: Int, picture: Picture) -> Bool {
  picture.dimensions == @dimensions and every x: Int {
    every y: Int { picture.color_at(x, y) == @color_at(index, x, y) }
  }
}

// Returns the picture of each frame.
pub fn Film.draw(self) -> List<Picture> {
  claim result.size == @frames.size
  claim every index, picture in result { @draws(index, picture) }

  blank = Picture.blank(@dimensions)
  var pictures = List<Picture>()
  for index, frame in @frames {
    invariant pictures.size == index and every done, picture in pictures { @draws(done, picture) }

    under = if frame.base is some(base) { pictures[base] } else { blank }
    pictures.push(with_patches(under, frame.patches))
  }

  pictures
}

fn with_patches(under: Picture, patches: [Patch]) -> Picture {
  require every patch in patches { patch.area.is_within(under.dimensions) }
  claim result.dimensions == under.dimensions
  claim every x: Int {
    every y: Int {
      result.color_at(x, y) == painted(patches, under.color_at(x, y), x, y)
    }
  }

  var canvas = copy under
  for at, patch in patches {
    invariant canvas.dimensions == under.dimensions
    invariant every x: Int {
      every y: Int {
        canvas.color_at(x, y) == painted(patches[..at], under.color_at(x, y), x, y)
      }
    }

    canvas.paint(patch)
  }

  canvas
}
