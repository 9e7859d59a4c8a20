import ./geometry { Area }
import ./pack_pixels
import ./sketches { pictures_of, sketch }
import ./trim_pixels

// The part of a one-line sketch from `left` to `right`.
fn patch(line: Str, left: Int, right: Int) -> Patch {
  pack_pixels.crop(sketch([line]), [Area { left, top: 0, right, bottom: 1 }])[0]
}

test "each frame is drawn over its base, and a later patch covers an earlier one" {
  film = Film {
    dimensions: Dimensions { width: 4, height: 1 },
    frames: [
      Frame { base: none, patches: [patch("aaaa", 0, 3)] },
      Frame { base: 0, patches: [patch("bbbb", 1, 4), patch("cccc", 2, 3)] },
      Frame { base: 0, patches: [] },
      Frame { base: 1, patches: [patch("dddd", 0, 1)] },
      Frame { base: none, patches: [] },
    ],
  }

  expect pictures_of(film) == ["aaa ", "abcb", "aaa ", "dbcb", "    "].map(line => sketch([line]))
}

fn stored_colors(film: Film) -> Set<Color> {
  stored = film.frames.flat_map(frame => frame.patches.flat_map(each => each.rows.join([])))
  Set.of(stored.map(run => runs.color_of(run)))
}

test "a survivor of a removed base is drawn the same, without the pixels that it covered" {
  film = Film {
    dimensions: Dimensions { width: 4, height: 1 },
    frames: [
      Frame { base: none, patches: [patch("ab$$", 0, 4)] },
      Frame { base: 0, patches: [patch("  $$", 2, 4), patch("  cd", 2, 4)] },
    ],
  }

  kept = trim_pixels.store(film, [1])
  expect pictures_of(kept) == [sketch(["abcd"])]
  expect stored_colors(film).has('$') and not stored_colors(kept).has('$')
}

test "a survivor is stored as changes to another, and not whole" {
  page = "ab".repeat(100)
  pictures = [page, "$".repeat(200), page[..199] + "c"].map(line => sketch([line]))
  expect trim_pixels.store(pack_pixels.store(pictures[0].dimensions, pictures), [0, 2]).frames[1]
    == Frame { base: 0, patches: [patch("c".repeat(200), 199, 200)] }
}

// A box of one color on a recorded screen. It may start a new screen, over any earlier one.
data Stroke { x: u8, y: u8, width: u8, height: u8, ink: u8, new_screen_over: u8?, is_kept: Bool }

test "any cut draws what a plain canvas does, and stores what its survivors alone would" (
  strokes: List<Stroke>,
) {
  dimensions = Dimensions { width: 300, height: 20 }
  white = List.filled(300 * 20, runs.white)
  var frames: List<Frame> = [Frame { base: none, patches: [] }]
  var canvases: List<List<Color>> = [white], kept = List<Size>()
  for stroke in strokes {
    if stroke.new_screen_over is some(choice) {
      base = Size.of(Int(choice) % (frames.size + 1) - 1)
      if stroke.is_kept { kept.push(frames.size) }
      frames.push(Frame { base, patches: [] })
      canvases.push(if base is some(index) { canvases[index] } else { white })
    }

    (left, top) = (Int(stroke.x), Int(stroke.y) % 20)
    right = min(left + 1 + Int(stroke.width), 300)
    area = Area { left, top, right, bottom: min(top + 1 + Int(stroke.height), 20) }
    row = runs.pack(List.filled(area.width(), Color(stroke.ink)))
    frames[frames.size - 1].patches.push(Patch { area, rows: List.filled(area.height(), row) })
    for y in area.top..area.bottom {
      for x in area.left..area.right { canvases[canvases.size - 1][y * 300 + x] = stroke.ink }
    }
  }

  survivors = kept.map(index => {
    var picture = Picture.blank(dimensions)
    for y in 0..20 { picture.set_row(y, canvases[index][y * 300..(y + 1) * 300]) }
    picture
  })

  trimmed = trim_pixels.store(Film { dimensions, frames }, kept)
  expect pictures_of(trimmed) == survivors
  expect trimmed == pack_pixels.store(dimensions, survivors)
}
