// Pictures as binary PPM (P6) files with 8 bits for each of red, green and blue.
import ./geometry { Dimensions, Side }
import ./picture { Picture }
import ./runs { Color }

pub table Unreadable | message: Str {
  not_ppm            | "it isn't a binary PPM picture (P6)"
  wrong_depth        | "its largest color value isn't 255"
  out_of_range       | "its width and height have to be from 1 to 65,535"
  wrong_length       | "it has too many or too few pixels for its width and height"
}

pub fn encode(picture: Picture) -> List<u8> {
  var file = concat(["P6\n{picture.dimensions.width} {picture.dimensions.height}\n255\n"])
  for y in 0..picture.dimensions.height {
    for color in picture.row(y) { file.extend(color.be_bytes()[1..]) }
  }

  file
}

pub fn decode(file: [u8]) -> Picture {
  var header = Header { rest: file.strip_prefix("P6") else fail Unreadable.not_ppm }
  width = Side.of(header.number()) else fail Unreadable.out_of_range
  height = Side.of(header.number()) else fail Unreadable.out_of_range
  if header.number() != 255 { fail Unreadable.wrong_depth }

  // Just one blank ends the header, since the first pixel may begin with a byte that looks like
  // one.
  if not (header.rest.first() is some(blank) and blank.is_space()) { fail Unreadable.not_ppm }
  samples = header.rest[1..]
  if samples.size != 3 * width * height { fail Unreadable.wrong_length }

  var picture = Picture.blank(Dimensions { width, height })
  for y in 0..height {
    line = samples[3 * width * y..3 * width * (y + 1)]
    picture.set_row(
      y,
      List.filled_by(width, x => color(line[3 * x], line[3 * x + 1], line[3 * x + 2])),
    )
  }

  picture
}

fn color(red: u8, green: u8, blue: u8) -> Color { u32(red) << 16 | u32(green) << 8 | u32(blue) }

type Header { rest: [u8] }

// Reads a number of the header, and the blanks and comments before it.
fn Header.number(edit self) -> Int {
  @rest = @rest.trim_start()
  while @rest.starts_with("#") {
    line_end = @rest.find_where(byte => byte is '\n' | '\r') else fail Unreadable.not_ppm
    @rest = @rest[line_end..].trim_start()
  }

  digit_count = @rest.find_where(byte => not byte.is_digit()) else @rest.size
  number = @rest[..digit_count].to_int() else fail Unreadable.not_ppm
  @rest = @rest[digit_count..]
  number
}
