// Small pictures for tests, written with a character for each pixel.
import ./film { Film }
import ./geometry { Dimensions }
import ./picture { Picture }
import ./runs { Color }
import ./scan { Scan }

// What each frame draws.
pub fn pictures_of(drawn: Film) -> List<Picture> {
  scanned = Scan.of(drawn)
  List.filled_by(drawn.frames.size, index => scanned.picture_of(index))
}

// A space is white, and any other character's color is its code.
pub fn sketch(lines: [Str]) -> Picture {
  var result = Picture.blank(Dimensions { width: lines[0].size, height: lines.size })
  for y, line in lines {
    result.set_row(y, line.bytes.map(byte => if byte == ' ' { runs.white } else { Color(byte) }))
  }

  result
}
