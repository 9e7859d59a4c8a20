import ./outlines { outline }

// Where the first button of screen `from` goes, once the screens of #x are removed.
fn detour(lines: [Str], from: Size = 0) -> Text {
  whole = outline(lines)
  kept = whole.indexes_where(screen => whole.screens[screen].features.is_empty())
  button = whole.screens[from].buttons[0]
  removed = button.target else panic("the button works")
  landing = Detours.new(whole, kept).around(removed, from, button.role) else return "nowhere"
  whole.screens[landing].name
}

expect detour(["a >x", "x #x <a @c >y", "y #x >b", "b", "c"]) == "b"
expect detour(["a", "x #x >b <a", "y #x <x", "b <y"], from: 3) == "a"
expect detour(["a @x", "x #x >b @b", "b"]) == "nowhere"
expect detour(["a >x", "x #x >y", "y #x >x @b", "b"]) == "nowhere"
expect detour(["a >x", "x #x >a"]) == "nowhere"
expect detour(["a >x", "x #x >a >y", "y #x >b", "b"]) == "b"
expect detour(["a >x", "x #x >y >c", "y #x >b", "b", "c"]) == "c"
expect detour(["a >x", "x #x >c >b", "b", "c"]) == "b"
expect detour(["a >x", "x #x >b^ >c", "b", "c"]) == "c"

type Place = Int where 0 <= it < 6

test "a detour is what a search forward from the removed screen finds" (
  nexts: [List<Place>; 6],
  is_removed: [Bool; 6],
) {
  lines = List.filled_by(6, at => "{at} " + nexts[at].map(to => ">{to}").join(" "))
  whole = outline(lines.map(line => line[..]))
  kept = whole.indexes_where(screen => not is_removed[screen])
  detours = Detours.new(whole, kept)
  for from in kept {
    for removed in whole.indexes_where(screen => is_removed[screen]) {
      var here: List<Place> = [removed], expected: Size? = none
      for _ in 0..6 {
        here = Set.of(here.filter(at => is_removed[at]).flat_map(at => nexts[at])).keys()
        expected = expected else here.filter(at => not is_removed[at] and at != from).min()
      }

      expect detours.around(removed, from, :next) == expected
    }
  }
}
