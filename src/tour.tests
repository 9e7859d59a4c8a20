import ./outlines { outline }

test "a tour in which every screen leads on to an ending has no dead ends" {
  whole = outline(["a >b @help", "help <a", "b ending"])
  expect whole.dead_ends().is_empty() and whole.unreachable().is_empty()
}

test "a screen with no way out is a dead end, and so is a loop" {
  expect outline(["a >b @c @d", "b ending", "c > @c", "d >e", "e <d"]).dead_ends() == [2, 3, 4]
}

test "a screen that nobody can get to isn't a dead end" {
  split = outline(["a ending", "b >c", "c"])
  expect split.dead_ends().is_empty() and split.unreachable() == [1, 2]
}

test "an ending that can't be reached doesn't help" {
  expect outline(["a >b", "b <a >", "c ending <b"]).dead_ends() == [0, 1]
}

test "a covered button leads nowhere, even if what covers it is disabled" {
  expect outline(["a @b^ @c", "b", "c"]).unreachable() == [1]
  expect outline(["a @b^ @", "b"]).unreachable() == [1]
  expect outline(["a @b ending", "b <a^ @"]).dead_ends() == [1]
}

test "a button over a larger one leaves both working, and one under it doesn't work" {
  small = Button {
    label: "",
    area: Area { left: 0, top: 0, right: 9, bottom: 8 },
    role: :link,
    target: none,
  }

  large = Button { ..small, area: Area { ..small.area, bottom: 9 } }
  empty = outline(["a"]).screens[0]
  expect Screen { ..empty, buttons: [large, small] }.clickable() == [true, true]
  expect Screen { ..empty, buttons: [small, large] }.clickable() == [false, true]
}

test "a feature has one spelling" {
  expect Feature.of("single-sign-on2") is not none
  expect Feature.of(each("", "Billing", "billing ", "a,b")) is none
}
