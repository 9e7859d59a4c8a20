import ./outlines { outline }

test "the warnings name each dead end and each screen that can't be reached, in order" {
  tangled = outline([
    "a >b @stuck @loop @itself",
    "lost >b",
    "stuck >",
    "b ending",
    "loop >back",
    "back <loop",
    "itself @itself",
    "forgotten",
  ])

  expect warnings(tangled) == """
    Dead ends (4):
      stuck: no way out
      loop: no way to an ending
      back: no way to an ending
      itself: no way out
    Screens that can't be reached (2):
      lost
      forgotten

    """
}

test "a screen that can't be reached is named even if there are no dead ends" {
  expect warnings(outline(["a ending", "b"]))
    == "No dead ends.\nScreens that can't be reached (1):\n  b\n"
}

test "in a long tour with no ending, every screen is named" {
  ring = List.filled_by(1001, at => "{at} >{(at + 1) % 1001}")
  named = List.filled_by(1001, at => "  {at}: no way to an ending\n")
  expect warnings(outline(ring.map(line => line[..]))) == "Dead ends (1,001):\n" + named.join("")
}

test "a covered button isn't a way out" {
  expect warnings(outline(["a ending @b", "b <a^ @"])) == "Dead ends (1):\n  b: no way out\n"
}
