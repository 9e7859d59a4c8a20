import ./geometry { Area }
import ./sketches { sketch }

// The part of a one-line sketch from `left` to `right`.
fn patch(line: Str, left: Int, right: Int) -> Patch {
  sketch([line]).crop(Area { left, top: 0, right, bottom: 1 })
}

test "each frame is drawn over its base, and a later patch covers an earlier one" {
  film = Film {
    dimensions: Dimensions { width: 4, height: 1 },
    frames: [
      Frame { base: none, patches: [patch("aaaa", 0, 3)] },
      Frame { base: 0, patches: [patch("bbbb", 1, 4), patch("cccc", 2, 3)] },
      Frame { base: 0, patches: [] },
      Frame { base: 1, patches: [patch("dddd", 0, 1)] },
      Frame { base: none, patches: [] },
    ],
  }

  expect film.draw() == ["aaa ", "abcb", "aaa ", "dbcb", "    "].map(line => sketch([line]))
}
