// Small pictures for tests, written with a character for each pixel.
import ./geometry { Dimensions }
import ./picture { Picture }
import ./runs { Color }

// A space is white, and any other character's color is its code.
pub fn sketch(lines: [Str]) -> Picture {
  var result = Picture.blank(Dimensions { width: lines[0].size, height: lines.size })
  for y, line in lines {
    result.set_row(y, line.bytes.map(byte => if byte == ' ' { runs.white } else { Color(byte) }))
  }

  result
}
