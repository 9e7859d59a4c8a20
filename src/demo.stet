// A whole demo, and its file.
//
//   8 bytes   "CLKDEMO" and the format's version, 1
//   the body  a Demo, in Stet's binary format
//   4 bytes   the CRC-32 of everything before it, least significant byte first
import bytes { Bytes }
import crc
import ./film { Film }
import ./picture { Picture }
import ./tour { Tour }

pub const mark = "CLKDEMO"  // A demo of any version begins with this.
const signature = mark + "\u{1}"
const checksum_size = 4

// Screen `n` of the tour is drawn by frame `n` of the film.
pub data Demo { tour: Tour, film: Film }
  where tour.screens.size == film.frames.size and every screen in tour.screens {
    every button in screen.buttons { button.area.is_within(film.dimensions) }
  }

Demo is Bytes { is_saved = true }

// Whether a screen has this name, and every one that does looks like the picture.
pub spec fn Demo.draws(self, name: Str, drawn: Picture) -> Bool {
  (any screen in @tour.screens { screen.name == name }) and every index, screen in @tour.screens {
    if screen.name == name { @film.draws(index, drawn) }
  }
}

pub table Unreadable | message: Str {
  not_a_demo         | "it isn't a demo of a version that this program reads"
  damaged            | "it's damaged or incomplete"
  malformed          | "its screens or buttons break the format's rules"
  repeated_name      | "two of its screens have the same name"
}

pub fn encode(demo: Demo) -> List<u8> {
  proved require demo.tour.has_distinct_names()
  claim decode(result) == demo

  var file = concat([signature, bytes.encode(demo)])
  file.put_le32(crc.crc32(0, file))
  file
}

pub fn decode(file: [u8]) -> Demo {
  claim if succeeds { result.tour.has_distinct_names() }

  if not file.starts_with(signature) { fail Unreadable.not_a_demo }
  end = file.size - checksum_size
  if end < signature.size or file.le32(end) != crc.crc32(0, file[..end]) { fail Unreadable.damaged }
  demo = bytes.try_decode<Demo>(file[signature.size..end]) else fail Unreadable.malformed
  if demo.tour.repeats_a_name() { fail Unreadable.repeated_name }
  demo
}
