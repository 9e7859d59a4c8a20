import ./outlines { outline }
import ./request { Route }

// Cuts the feature x.
fn pruned(lines: [Str], routes: [Route] = []) -> Tour {
  (whole, asked) = (outline(lines), Request { features: ["x"], routes, should_prune: true })
  apply(whole, asked, cut.apply(whole, asked)).tour
}

test "screens that the cut strands are removed, and so are those that were never in reach" {
  expect pruned(["a @x >c", "x #x @b", "b <a @draft", "c <a", "draft >c", "old @old"])
    == outline(["a @~ >c", "c <a"])
}

test "a covered button to a pruned screen is redirected or disabled, and loses its label" {
  expect pruned(["a @draft^ >draft^ @b", "x #x", "draft >b", "b"])
    == outline(["a @~^ >b~^ @b", "b"])
}

test "a covered button's detour goes on through a pruned screen" {
  expect pruned(["a >x^ @c", "x #x >b", "b >c", "c"]) == outline(["a >c~^ @c", "c"])
}

test "a screen that only a route leads to stays" {
  expect pruned(["a @x", "x #x @b @c", "b", "c"], [Route { from: "x", to: "c" }])
    == outline(["a @c~", "c"])
}

test "a route to a pruned screen is left out" {
  expect pruned(["a >y^ @y^ @x @c", "x #x @b", "y #x >c", "b", "c"], [Route { from: "y", to: "b" }])
    == outline(["a >c~^ @~^ @~ @c", "c"])
}
