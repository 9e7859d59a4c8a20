// Sizes and rectangles, in pixels from a screen's top left corner.

pub const longest_side = 65_535  // A demo's coordinates have 16 bits.

pub type Coordinate = Int where 0 <= it <= longest_side
pub type Side = Int where 1 <= it <= longest_side

pub data Dimensions { width: Side, height: Side }

pub fn Dimensions.label(self) -> Text { "{@width}x{@height}" }

// `right` and `bottom` are just outside the area.
pub data Area { left: Coordinate, top: Coordinate, right: Coordinate, bottom: Coordinate }
  where left < right and top < bottom

pub fn Area.width(self) -> Int { @right - @left }
pub fn Area.height(self) -> Int { @bottom - @top }
pub fn Area.pixel_count(self) -> Int { @width() * @height() }
pub fn Area.label(self) -> Text { "{@width()}x{@height()} at {@left},{@top}" }

pub fn Area.has(self, x: Int, y: Int) -> Bool { @left <= x < @right and @top <= y < @bottom }

pub spec fn covers(areas: [Area], x: Int, y: Int) -> Bool {
  any area in areas { area.has(x, y) }
}

pub fn Area.is_within(self, screen: Dimensions) -> Bool {
  @right <= screen.width and @bottom <= screen.height
}

// The positions of those of the first `count` areas that cross line `y`, in order.
pub spec fn crossing(areas: [Area], count: Int, y: Int) -> [Int] {
  range_list(0, count).filter(at => areas.get(at) is some(area) and area.top <= y < area.bottom)
}

// For each line of a screen, the positions of the areas that cross it.
pub fn crossings(areas: [Area], height: Side) -> List<List<Size>> {
  require every area in areas { area.bottom <= height }
  claim result.size == height and every y, line in result { line == crossing(areas, areas.size, y) }

  var lines = List.filled(height, List<Size>())
  for at, area in areas {
    for y in area.top..area.bottom { lines[y].push(at) }
  }

  lines
}

// The smallest area that has both.
pub fn Area.union(self, other: Area) -> Area {
  Area {
    left: min(@left, other.left),
    top: min(@top, other.top),
    right: max(@right, other.right),
    bottom: max(@bottom, other.bottom),
  }
}
