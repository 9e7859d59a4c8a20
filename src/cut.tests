import ./outlines { outline }

fn left_of(lines: [Str], features: [Text], drops: [Text] = []) -> Tour {
  apply(outline(lines), Request { features, drops }).tour
}

test "next and back skip removed screens, a link is disabled, and the rest are renumbered" {
  whole = outline(["a >x @x @c", "x #x <a >y", "y #y #ok <x >b", "b #ok <y >c", "c <b > ending"])
  expect apply(whole, Request { features: ["x", "y"] })
    == Cut { tour: outline(["a >b~ @~ @c", "b #ok <a~ >c", "c <b > ending"]), kept: [0, 3, 4] }
}

test "a screen that nothing leads to any more survives" {
  expect left_of(["a @x", "x #x @b", "b <x"], ["x"]) == outline(["a @~", "b <~"])
}

test "a button to a removed screen loses its label even if it's covered, and no other does" {
  expect left_of(["a @x^ >x^ @b^ @ @a", "x #x >b", "b"], ["x"])
    == outline(["a @~^ >b~^ @b^ @ @a", "b"])
}

test "a cut opens no way to a screen that only a covered button led to" {
  expect left_of(["a >x", "x #x >draft^ @a", "draft"], ["x"]) == outline(["a >~", "draft"])
  expect left_of(["a @draft^ @x", "x #x", "draft"], ["x"]).unreachable() == [1]
}

test "a feature that no screen has is refused" {
  expect left_of(["a", "b #billing"], ["billing", "biling", "Billing"]) fails :unknown_features([
    "biling", "Billing",
  ])
}

test "removing the start or a required screen is refused" {
  expect left_of(["a #x >b", "b >c", "c #x required"], ["x"]) fails :removes_required(["a", "c"])
}

test "stranding a required screen is refused, unless a detour still leads there" {
  expect left_of(["a >x", "x #x @b", "b required"], ["x"]) fails :strands_required(["b"])
  expect left_of(["a >x", "x #x >b", "b required"], ["x"]) == outline(["a >b~", "b required"])
}

test "a required screen that was stranded before the cut is refused too" {
  expect left_of(["a >x", "x #x", "b required"], ["x"]) fails :strands_required(["b"])
}

test "a detour takes one branch of a fork, so a required screen on the other is stranded" {
  expect left_of(["a >x", "x #x >b >c", "b", "c required"], ["x"]) fails :strands_required(["c"])
  expect left_of(["a >x", "x #x >b >c", "b required", "c"], ["x"])
    == outline(["a >b~", "b required", "c"])
}

test "a dropped screen goes as if it were cut, and may be cut too, or dropped twice" {
  whole: [Str] = ["a >x @y", "x #x <a >y", "y <x >b", "b <y ending"]
  drops: List<Text> = each(["y"], ["y", "y"], ["y", "x"])
  expect left_of(whole, ["x"], drops) == outline(["a >b~ @~", "b <a~ ending"])
}

test "a drop takes one screen, and leaves the rest of its feature" {
  expect left_of(["a >x", "x #x >y", "y #x"], [], ["x"]) == outline(["a >y~", "y #x"])
}

test "a drop is refused if it names no screen, or removes or strands one that's needed" {
  whole: [Str] = ["a >b", "b #x @c", "c required"]
  expect left_of(whole, [], ["x", "b", "B", "x"]) fails :unknown_screens(["B", "x"])
  expect left_of(whole, [], ["c", "a"]) fails :removes_required(["a", "c"])
  expect left_of(whole, [], ["b"]) fails :strands_required(["c"])
}

// Cuts the feature x.
fn routed(lines: [Str], routes: [(Text, Text)], drops: [Text] = []) -> Tour {
  named = routes.map(((from, to)) => request.Route { from, to })
  apply(outline(lines), Request { features: ["x"], drops, routes: named }).tour
}

test "a route takes each button that led to its screen, of any role and even if it's covered" {
  expect routed(["a @x^ >x <x @x @b", "x #x >b", "b >c @x", "c"], [("x", "c"), ("x", "c")])
    == outline(["a @c~^ >c~ <c~ @c~ @b", "b >c @c~", "c"])
}

test "the buttons of the screen that a route leads to follow the old rules" {
  expect routed(["a >x", "x #x <a >b", "b <x >x @x"], [("x", "b")])
    == outline(["a >b~", "b <a~ >~ @~"])
}

test "a button that only passes through a routed screen follows the old rules" {
  expect routed(["a >y @x @c", "y >x", "x #x >b", "b", "c"], [("x", "c")], ["y"])
    == outline(["a >b~ @c~ @c", "b", "c"])
}

test "a route can save a cut, or get it refused" {
  expect routed(["a >x", "x #x @b", "b required"], [("x", "b")]) == outline(["a >b~", "b required"])
  expect routed(["a >x @c", "x #x >b", "b required", "c"], [("x", "c")]) fails :strands_required([
    "b",
  ])
}

test "a route is refused unless it leads from a banned screen to one survivor that was in reach" {
  whole: [Str] = ["a >x @y @b @draft^ @c", "x #x", "y", "b", "c", "draft"]
  expect routed(whole, [("z", "a"), ("x", "d"), ("y", "d")]) fails :unknown_screens(["d", "z"])
  expect routed(whole, [("b", "a"), ("y", "y")]) fails :routes_from_survivors(["y", "b"])
  expect routed(whole, [("x", "y"), ("y", "x")], ["y"]) fails :routes_to_banned(["x", "y"])
  expect routed(whole, [("x", "x")]) fails :routes_to_banned(["x"])
  expect routed(whole, [("x", "draft")]) fails :routes_to_unreachable(["draft"])
  expect routed(whole, [("x", "b"), ("y", "a"), ("x", "c")], ["y"]) fails :routes_disagree(["x"])
}

type Place = Int where 0 <= it < 5

// This decides what's fair from the whole tour alone, without the detours that the claims use.
test "a cut is made whenever a viewer can still click through to the required screen" (
  nexts: [Place; 5],
  links: [Place; 5],
  is_removed: [Bool; 5],
  required: Place,
) {
  if not is_removed.has(true) or is_removed[start] or is_removed[required] { return }
  lines = List.filled_by(5, at => {
    marks =
      (if is_removed[at] { " #x" } else { "" }) + (if at == required { " required" } else { "" })
    "{at} >{nexts[at]} @{links[at]}{marks}"
  })

  // Only a next button can take a viewer into or through a removed screen.
  var visited = Set.of<Place>([start])
  for _ in 0..5 {
    for at in visited.keys() {
      _ = visited.add(nexts[at])
      if not is_removed[at] and not is_removed[links[at]] { _ = visited.add(links[at]) }
    }
  }

  whole = outline(lines.map(line => line[..]))
  if visited.has(required) {
    expect apply(whole, Request { features: ["x"] }).kept.has(required)
  } else {
    expect apply(whole, Request { features: ["x"] }) fails :strands_required(["{required}"])
  }
}
