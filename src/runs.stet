// A row of pixels, compressed as runs of one color.

const color_count = 1 << 24
const longest_run = 256

// Red, green and blue, as 0xRRGGBB.
pub type Color = u32 where it < color_count

// The top byte is the length less one, and the rest is the color. No run is empty, so every color
// that's stored is also drawn.
pub type Run = u32

pub const white: Color = 0xff_ffff

pub fn white_line(width: Size) -> List<Color> { List.filled(width, white) }

pub fn color_of(run: Run) -> Color { run % color_count }
pub fn length_of(run: Run) -> Int { Int(run / color_count) + 1 }

// The pixels that some runs stand for.
pub spec fn expanded(runs: [Run]) -> [Color] {
  claim result.size == runs.sum(run => length_of(run))

  last = runs.last() else return []
  expanded(runs[..runs.size - 1]) + range_list(0, length_of(last)).map(_ => color_of(last))
}

pub fn pixel_count(runs: [Run]) -> Int {
  claim result == expanded(runs).size

  runs.sum(run => length_of(run))
}

pub fn unpack(runs: [Run]) -> List<Color> {
  claim result == expanded(runs)

  var pixels = List<Color>()
  pixels.reserve(pixel_count(runs))
  for run in runs { pixels.grow_by(length_of(run), color_of(run)) }

  pixels
}

// Overwrites the pixels with those that the runs stand for.
pub simd fn unpack_into(edit pixels: [Color], runs: [Run]) {
  proved require pixels.size == expanded(runs).size
  claim pixels == expanded(runs)

  var start = 0
  for run in runs {
    end = start + length_of(run)
    pixels[start..end].fill(color_of(run))
    start = end
  }
}

pub fn pack(pixels: [Color]) -> List<Run> {
  claim expanded(result) == pixels

  var runs = List<Run>(), start = 0
  while start < pixels.size {
    color = pixels[start]
    ahead = pixels[start..].first_items(longest_run)
    length = ahead.find_where(pixel => pixel != color) else ahead.size
    runs.push(u32(length - 1) * color_count + color)
    start += length
  }

  runs
}

expect pack([]).is_empty()
expect pack([7, 7, 7, white]) == [0x0200_0007, 0x00ff_ffff]
expect pack(List.filled(257, white)) == [0xffff_ffff, 0x00ff_ffff]

test "packed pixels unpack as they were" (stretches: List<(u8, Color)>) {
  pixels = stretches.flat_map(((length, color)) => List.filled(2 * Int(length), color))
  expect unpack(pack(pixels)) == pixels
}
