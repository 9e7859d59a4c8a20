// Finds the survivors that show parts of removed screens, by comparing what they draw in each
// square of a grid.
import arrays
import parallel
import ./film { Film }
import ./geometry { Area, Dimensions }
import ./picture { Picture }
import ./runs { Color }
import ./tour { start }

const side = 8  // of a square, in pixels

// A survivor, and the removed screen with which it shares the most squares. Both are positions in
// the whole demo. `bounds` is the smallest area that holds those squares.
pub data Glimpse { survivor: Size, removed: Size, square_count: Size, bounds: Area }

// One screen's pixels in a square. A smaller square at an edge is filled out by repeating its last
// column and row, which doesn't change whether it's all one color or the same as another.
type Tile = [[Color; side]; side]

// Among the screens' tiles in one square, those that are the same have the same number.
type Look = u32

// A look for each removed screen, and one for each survivor that shares the square with any of
// them.
data Square { area: Area, removed: List<Look>, kept: List<Look?> }

// The most squares come first, and ties are in the order of `kept`.
pub fn find(whole: Film, kept: [Size], removed: [Size]) -> List<Glimpse> {
  pictures = whole.draw()
  rows = parallel.filled_by(whole.dimensions.height.ceil_div(side), row => {
    shared_in_row(pictures, row, kept, removed)
  })

  squares = rows.join([])
  found = parallel.filled_by(kept.size, at => glimpse_of(at, squares, kept, removed))
  found.filter_map(glimpse => glimpse).sorted_by(glimpse => -glimpse.square_count)
}

// The squares in one row of the grid that any survivor shares.
fn shared_in_row(pictures: [Picture], row: Size, kept: [Size], removed: [Size]) -> List<Square> {
  dimensions = pictures[start].dimensions
  tiles = pictures.map(picture => tiles_in_row(picture, row))
  var squares = List<Square>()
  for column, first in tiles[start] {
    var looks = Map<Tile, Look>()
    removed_looks =
      removed.map(screen => looks.get_or_insert(tiles[screen][column], Look(looks.size)))
    kept_looks = kept.map(screen => {
      tile = tiles[screen][column]
      if tile == first or is_plain(tile) { none } else { looks.get(tile) }
    })

    if kept_looks.any(look => look is not none) {
      squares.push(Square {
        area: area_at(dimensions, column, row),
        removed: removed_looks,
        kept: kept_looks,
      })
    }
  }

  squares
}

fn area_at(dimensions: Dimensions, column: Size, row: Size) -> Area {
  (left, top) = (column * side, row * side)
  Area {
    left,
    top,
    right: min(left + side, dimensions.width),
    bottom: min(top + side, dimensions.height),
  }
}

fn tiles_in_row(picture: Picture, row: Size) -> List<Tile> {
  Dimensions { width, height } = picture.dimensions
  lines = List.filled_by(side, y => picture.row(min(row * side + y, height - 1)))
  List.filled_by(width.ceil_div(side), column => {
    arrays.filled_by(y => arrays.filled_by(x => lines[y][min(column * side + x, width - 1)]))
  })
}

fn is_plain(tile: Tile) -> Bool { tile == [[tile[0][0]; side]; side] }

fn glimpse_of(at: Size, squares: [Square], kept: [Size], removed: [Size]) -> Glimpse? {
  var counts = List.filled(removed.size, u32(0))
  for square in squares {
    look = square.kept[at] else continue
    for other, edit count in counts { count += u32(square.removed[other] == look) }
  }

  most = try counts.find_max_by(count => count)
  var bounds: Area? = none
  for square in squares {
    if square.kept[at] == square.removed[most] {
      bounds = square.area.union(bounds else square.area)
    }
  }

  Glimpse {
    survivor: kept[at],
    removed: removed[most],
    square_count: counts[most],
    bounds: try bounds,
  }
}
