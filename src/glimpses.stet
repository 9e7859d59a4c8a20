// Finds the survivors that show parts of banned screens, by comparing what they draw in each
// square of a grid. The report calls those screens "removed", but pruned ones aren't among them.
part proofs/glimpses

import parallel
import ./demo { Demo }
import ./film { Film }
import ./geometry { Area, Dimensions, Side }
import ./runs { Color }
import ./scan { Line, Scan }
import ./tour { start }

const side = 8  // of a square, in pixels

// A survivor, and the banned screen with which it shares the most squares. Both are positions in
// the whole demo. `bounds` is the smallest area that holds those squares.
pub data Glimpse { survivor: Size, banned: Size, square_count: Size, bounds: Area }

// Whether the area is one of the grid's squares.
pub spec fn is_square(area: Area, screen: Dimensions) -> Bool {
  area.left % 8 == 0
    and area.top % 8 == 0
    and area.right == min(area.left + 8, screen.width)
    and area.bottom == min(area.top + 8, screen.height)
}

pub spec fn are_alike(whole: Film, first: Int, second: Int, area: Area) -> Bool {
  every y in area.top..area.bottom {
    every x in area.left..area.right { whole.color_at(first, x, y) == whole.color_at(second, x, y) }
  }
}

pub spec fn is_one_color(whole: Film, screen: Int, area: Area) -> Bool {
  every y in area.top..area.bottom {
    every x in area.left..area.right {
      whole.color_at(screen, x, y) == whole.color_at(screen, area.left, area.top)
    }
  }
}

// This defines when a survivor shares a square with a banned screen.
pub spec fn shares(whole: Film, survivor: Int, banned: Int, area: Area) -> Bool {
  opaque

  is_square(area, whole.dimensions)
    and are_alike(whole, survivor, banned, area)
    and not is_one_color(whole, survivor, area)
    and not are_alike(whole, survivor, start, area)
}

pub spec fn shares_any(whole: Film, survivor: Int, banned: Int) -> Bool {
  any area: Area { shares(whole, survivor, banned, area) }
}

// Whether each survivor that shares a square with one of `banned` has one glimpse, which names
// such a screen, and there are no others.
pub spec fn are_exact(found: [Glimpse], whole: Film, kept: [Size], banned: [Size]) -> Bool {
  (every glimpse in found {
    kept.has(glimpse.survivor)
      and banned.has(glimpse.banned)
      and shares_any(whole, glimpse.survivor, glimpse.banned)
  })
    and found.all_distinct(glimpse => glimpse.survivor)
    and every survivor in kept {
      every source in banned {
        if shares_any(whole, survivor, source) {
          any glimpse in found { glimpse.survivor == survivor }
        }
      }
    }
}

// One screen's pixels in a square. A smaller square at an edge is filled out by repeating its last
// column and row, which doesn't change whether it's all one color or the same as another.
type Tile = [[Color; side]; side]

// Among the screens' tiles in one square, those that are the same have the same number.
type Look = u32

// A look for each banned screen, and one for each survivor that shares the square with any of
// them.
data Square { area: Area, banned: List<Look>, kept: List<Look?> }

// Whether the looks tell just which survivors share the square with which banned screens.
spec fn Square.is_true(self, whole: Film, kept: [Size], banned: [Size]) -> Bool {
  @kept.size == kept.size and @banned.size == banned.size and every at, survivor in kept {
    every other, source in banned {
      (@kept[at] == @banned[other]) == shares(whole, survivor, source, @area)
    }
  }
}

spec fn is_shared(area: Area, whole: Film, kept: [Size], banned: [Size]) -> Bool {
  any survivor in kept {
    any source in banned { shares(whole, survivor, source, area) }
  }
}

// The most squares come first, and ties are in the order of `kept`.
pub fn find(whole: Demo, kept: [Size], banned: [Size]) -> List<Glimpse> {
  proved require whole.tour.is_selection(kept), whole.tour.is_selection(banned)
  claim are_exact(result, whole.film, kept, banned)

  squares = shared_squares(whole.film, kept, banned)
  each_kept = parallel.filled_by(kept.size, at => glimpse_of(at, squares, kept, banned))
  prove every at, entry in each_kept {
    if entry is some(glimpse) { glimpse.survivor == kept[at] }
  }

  prove every entry in each_kept {
    if entry is some(glimpse) {
      banned.has(glimpse.banned) and shares_any(whole.film, glimpse.survivor, glimpse.banned)
    }
  }

  prove every at, entry in each_kept {
    every source in banned {
      if entry is none { not shares_any(whole.film, kept[at], source) }
    }
  }

  found = each_kept.filter_map(entry => entry)
  proof distinct_entries(each_kept, kept)
  prove are_exact(found, whole.film, kept, banned)
  found.sorted_by(glimpse => -glimpse.square_count)
}

// The squares that any survivor shares.
fn shared_squares(whole: Film, kept: [Size], banned: [Size]) -> List<Square> {
  proved require whole.frames.size > 0
  proved require every screen in kept { screen < whole.frames.size }
  proved require every screen in banned { screen < whole.frames.size }
  claim every square in result { square.is_true(whole, kept, banned) }
  claim every area: Area {
    if is_shared(area, whole, kept, banned) {
      any square in result { square.area == area }
    }
  }

  scanned = Scan.of(whole)
  rows = parallel.filled_by(whole.dimensions.height.ceil_div(side), row => {
    shared_in_row(scanned, row, kept, banned)
  })

  prove every area: Area {
    if is_shared(area, whole, kept, banned) {
      area.top / side < rows.size and any square in rows[area.top / side] { square.area == area }
    }
  }

  rows.flat_map(squares => squares)
}

// The squares that any survivor shares in one row of the grid. Only that row of each screen is
// drawn.
fn shared_in_row(scanned: Scan, row: Size, kept: [Size], banned: [Size]) -> List<Square> {
  proved require scanned.film.frames.size > 0
  proved require row * side < scanned.film.dimensions.height
  proved require every screen in kept { screen < scanned.film.frames.size }
  proved require every screen in banned { screen < scanned.film.frames.size }
  claim every square in result { square.is_true(scanned.film, kept, banned) }
  claim every area: Area {
    if area.top == row * side and is_shared(area, scanned.film, kept, banned) {
      any square in result { square.area == area }
    }
  }

  tiles = tiles_in_row(scanned, row)
  var squares = List<Square>()
  for column in 0..scanned.film.dimensions.width.ceil_div(side) {
    invariant every area: Area {
      if area.top == row * side
          and area.left < column * side
          and is_shared(area, scanned.film, kept, banned) {
        any square in squares { square.area == area }
      }
    }

    square = compare(area_at(scanned.film.dimensions, column, row), tiles, column, kept, banned)
    prove every at, survivor in kept {
      every other, source in banned {
        (square.kept[at] == square.banned[other])
          == shares(scanned.film, survivor, source, square.area)
      }
    } by {
      tiles_tell_sharing(
        scanned.film,
        square.area,
        survivor,
        source,
        tiles[survivor][column],
        tiles[source][column],
        tiles[start][column],
      )
    }

    if square.kept.any(look => look is not none) { squares.push(square) }
  }

  squares
}

// Numbers the screens' tiles in one square. `tiles` has a row of them for each screen.
fn compare(area: Area, tiles: [List<Tile>], column: Size, kept: [Size], banned: [Size]) -> Square {
  claim result.area == area and result.kept.size == kept.size and result.banned.size == banned.size
  claim every at, survivor in kept {
    every other, source in banned {
      tile = tiles[survivor][column]
      (result.kept[at] == result.banned[other])
        == (tile == tiles[source][column] and tile != tiles[start][column] and not is_plain(tile))
    }
  }

  var looks = Map<Tile, Look>(), banned_looks = List<Look>()
  for done, screen in banned {
    invariant banned_looks.size == done
    invariant every tile, look in looks { look < looks.size and looks.key_at(look) == tile }
    invariant every other in 0..done {
      looks.get(tiles[banned[other]][column]) == banned_looks[other]
    }

    banned_looks.push(looks.get_or_insert(tiles[screen][column], Look(looks.size)))
  }

  kept_looks = kept.map(screen => {
    tile = tiles[screen][column]
    if tile == tiles[start][column] or is_plain(tile) { none } else { looks.get(tile) }
  })

  Square { area, banned: banned_looks, kept: kept_looks }
}

fn area_at(dimensions: Dimensions, column: Size, row: Size) -> Area {
  (left, top) = (column * side, row * side)
  Area {
    left,
    top,
    right: min(left + side, dimensions.width),
    bottom: min(top + side, dimensions.height),
  }
}

// For each screen, its tiles in one row of the grid.
fn tiles_in_row(scanned: Scan, row: Size) -> List<List<Tile>> {
  proved require row * side < scanned.film.dimensions.height
  claim result.size == scanned.film.frames.size
  claim every screen, tiles in result {
    tiles.size == scanned.film.dimensions.width.ceil_div(side) and every column, tile in tiles {
      every y in 0..side {
        every x in 0..side {
          tile[y][x] == scanned.film.color_at(
            screen,
            min(column * side + x, scanned.film.dimensions.width - 1),
            min(row * side + y, scanned.film.dimensions.height - 1),
          )
        }
      }
    }
  }

  Dimensions { width, height } = scanned.film.dimensions
  lines = List.filled_by(side, y => scanned.lines(min(row * side + y, height - 1)))
  List.filled_by(scanned.film.frames.size, screen => {
    List.filled_by(width.ceil_div(side), column => tile_at(lines, screen, column * side, width))
  })
}

fn tile_at(lines: [List<Line>], screen: Size, left: Size, width: Side) -> Tile {
  proved require lines.size == side
    and every each in lines { screen < each.size and each[screen].value.size == width }
  claim every y in 0..side {
    every x in 0..side {
      result[y][x] == lines[y][screen].value[min(left + x, width - 1)]
    }
  }

  var tile: Tile = [[0; side]; side]
  for y in 0..side {
    line = lines[y][screen].value
    if left + side <= width {
      for x in 0..side { tile[y][x] = line[left + x] }  // This is one quick copy.
    } else {
      for x in 0..side { tile[y][x] = line[min(left + x, width - 1)] }
    }
  }

  tile
}

fn is_plain(tile: Tile) -> Bool { tile == [[tile[0][0]; side]; side] }

// Returns none if the survivor `kept[at]` shares no square.
fn glimpse_of(at: Size, squares: [Square], kept: [Size], banned: [Size]) -> Glimpse? {
  claim match result {
    some(glimpse) => glimpse.survivor == kept[at] and any other, source in banned {
      glimpse.banned == source and any square in squares { square.kept[at] == square.banned[other] }
    }
    none => every square in squares {
      every other in 0..banned.size { square.kept[at] != square.banned[other] }
    }
  }

  proved require at < kept.size and every square in squares {
    square.kept.size == kept.size and square.banned.size == banned.size
  }

  var counts = List.filled(banned.size, u32(0))
  for done, square in squares {
    invariant counts.size == banned.size and every other, count in counts {
      count == squares[..done].count(each => each.kept[at] == each.banned[other])
    }

    look = square.kept[at] else continue
    for other, edit count in counts { count += u32(square.banned[other] == look) }
  }

  most = try counts.find_max_by(count => count)
  var bounds: Area? = none
  for done, square in squares {
    invariant (bounds is none)
      == (squares[..done].count(each => each.kept[at] == each.banned[most]) == 0)

    if square.kept[at] == square.banned[most] {
      bounds = square.area.union(bounds else square.area)
    }
  }

  Glimpse {
    survivor: kept[at],
    banned: banned[most],
    square_count: counts[most],
    bounds: try bounds,
  }
}
