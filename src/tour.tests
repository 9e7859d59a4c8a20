import ./outlines { outline }

test "a tour in which every screen leads on to an ending has no dead ends" {
  whole = outline(["a >b @help", "help <a", "b ending"])
  expect whole.dead_ends().is_empty() and whole.unreachable().is_empty()
}

test "a screen with no way out is a dead end, and so is a loop" {
  expect outline(["a >b @c @d", "b ending", "c > @c", "d >e", "e <d"]).dead_ends() == [2, 3, 4]
}

test "a screen that nobody can get to isn't a dead end" {
  split = outline(["a ending", "b >c", "c"])
  expect split.dead_ends().is_empty() and split.unreachable() == [1, 2]
}

test "an ending that can't be reached doesn't help" {
  expect outline(["a >b", "b <a >", "c ending <b"]).dead_ends() == [0, 1]
}

test "a feature has one spelling" {
  expect Feature.of("single-sign-on2") is not none
  expect Feature.of(each("", "Billing", "billing ", "a,b")) is none
}
