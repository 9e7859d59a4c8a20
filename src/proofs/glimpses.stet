// Why comparing tiles finds just the squares that screens share.
part of glimpses

spec fn is_tile_of(tile: Tile, whole: Film, screen: Int, area: Area) -> Bool {
  every y in 0..side {
    every x in 0..side {
      tile[y][x] == whole.color_at(
        screen,
        min(area.left + x, area.right - 1),
        min(area.top + y, area.bottom - 1),
      )
    }
  }
}

proof fn tiles_tell_sharing(
  whole: Film,
  area: Area,
  survivor: Size,
  source: Size,
  own: Tile,
  other: Tile,
  first: Tile,
) {
  require is_square(area, whole.dimensions)
  require is_tile_of(own, whole, survivor, area),
    is_tile_of(other, whole, source, area),
    is_tile_of(first, whole, start, area)
  claim shares(whole, survivor, source, area)
    == (own == other and own != first and not is_plain(own))

  tiles_tell_likeness(whole, area, survivor, source, own, other)
  tiles_tell_likeness(whole, area, survivor, start, own, first)
  tile_tells_plainness(whole, area, survivor, own)
}

proof fn tiles_tell_likeness(whole: Film, area: Area, a: Size, b: Size, own: Tile, other: Tile) {
  require is_square(area, whole.dimensions)
  require is_tile_of(own, whole, a, area), is_tile_of(other, whole, b, area)
  claim are_alike(whole, a, b, area) == (own == other)

  prove every y in area.top..area.bottom {
    every x in area.left..area.right {
      own[y - area.top][x - area.left] == whole.color_at(a, x, y)
        and other[y - area.top][x - area.left] == whole.color_at(b, x, y)
    }
  }
}

proof fn tile_tells_plainness(whole: Film, area: Area, a: Size, own: Tile) {
  require is_square(area, whole.dimensions)
  require is_tile_of(own, whole, a, area)
  claim is_one_color(whole, a, area) == is_plain(own)

  prove every y in area.top..area.bottom {
    every x in area.left..area.right { own[y - area.top][x - area.left] == whole.color_at(a, x, y) }
  }
}

// No survivor is listed twice, since each has one entry.
proof fn distinct_entries(entries: [Glimpse?], kept: [Size]) {
  require entries.size == kept.size, kept.all_distinct(screen => screen)
  require every at, entry in entries {
    if entry is some(glimpse) { glimpse.survivor == kept[at] }
  }

  claim entries.filter_map(entry => entry).all_distinct(glimpse => glimpse.survivor)
  decreases entries.size

  if entries.size > 0 {
    distinct_entries(entries[..entries.size - 1], kept[..kept.size - 1])
  }
}
