// What a screen looks like, and the rectangles that change one screen into another.
import ./geometry { Area, Dimensions }
import ./runs { Color, Run, expanded }

// A rectangle of pixels, and where it goes.
pub data Patch { area: Area, rows: List<List<Run>> }
  where rows.size == area.height() and every row in rows { runs.pixel_count(row) == area.width() }

// The color at a point of the screen, once the patch has been painted over the color `under`.
pub spec fn Patch.color_over(self, under: Color, x: Int, y: Int) -> Color {
  if @area.has(x, y) { expanded(@rows[y - @area.top])[x - @area.left] } else { under }
}

// Paints the patch's part of line `y` over that line's pixels.
pub fn Patch.paint(self, edit pixels: [Color], y: Size) {
  require @area.top <= y < @area.bottom and @area.right <= pixels.size
  claim every x, color in pixels { color == @color_over((old pixels)[x], x, y) }

  runs.unpack_into(edit pixels[@area.left..@area.right], @rows[y - @area.top])
}

// Rows are compressed, but a photograph's take 4 bytes a pixel. For many screens, see `Scan`.
pub type Picture { pub readonly dimensions: Dimensions, pub readonly rows: List<Frozen<List<Run>>> }
  claim @rows.size == @dimensions.height
  claim every row in @rows { expanded(row.value).size == @dimensions.width }

pub spec fn Picture.color_at(self, x: Int, y: Int) -> Color {
  if 0 <= x < @dimensions.width and 0 <= y < @dimensions.height {
    expanded(@rows[y].value)[x]
  } else {
    runs.white
  }
}

// Whether every pixel that the patch stores is this picture's pixel at that point.
pub spec fn Picture.shows(self, patch: Patch) -> Bool {
  every y in patch.area.top..patch.area.bottom {
    every x in patch.area.left..patch.area.right {
      expanded(patch.rows[y - patch.area.top])[x - patch.area.left] == @color_at(x, y)
    }
  }
}

pub fn Picture.blank(dimensions: Dimensions) -> Picture {
  claim result.dimensions == dimensions
  claim every x: Int {
    every y: Int { result.color_at(x, y) == runs.white }
  }

  row = Frozen.of(runs.pack(runs.white_line(dimensions.width)))
  Picture { dimensions, rows: List.filled(dimensions.height, row) }
}

pub fn Picture.row(self, y: Int) -> List<Color> {
  require 0 <= y < @dimensions.height
  claim result == expanded(@rows[y].value)

  runs.unpack(@rows[y].value)
}

pub fn Picture.set_row(edit self, y: Int, pixels: [Color]) {
  require 0 <= y < @dimensions.height and pixels.size == @dimensions.width
  claim @dimensions == old @dimensions
  claim every x: Int {
    every other: Int {
      @color_at(x, other)
        == if other == y and 0 <= x < pixels.size {
          pixels[x]
        } else {
          (old self).color_at(x, other)
        }
    }
  }

  @rows[y] = Frozen.of(runs.pack(pixels))
}
