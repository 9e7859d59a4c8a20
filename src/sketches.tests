// Small pictures for tests, written with a character for each pixel.
import ./film { Film }
import ./geometry { Dimensions }
import ./picture { Picture }
import ./runs { Color }

// What each frame draws.
pub fn pictures_of(drawn: Film) -> List<Picture> {
  List.filled_by(drawn.frames.size, index => drawn.draw(index))
}

// A space is white, and any other character's color is its code.
pub fn sketch(lines: [Str]) -> Picture {
  var result = Picture.blank(Dimensions { width: lines[0].size, height: lines.size })
  for y, line in lines {
    result.set_row(y, line.bytes.map(byte => if byte == ' ' { runs.white } else { Color(byte) }))
  }

  result
}
