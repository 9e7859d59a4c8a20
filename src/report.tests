import random
import ./outlines { outline }
import ./pack_pixels
import ./request { Request, Route }
import ./sketches { sketch }

test "the warnings name each dead end and each screen that can't be reached, in order" {
  tangled = outline([
    "a >b @stuck @loop @itself",
    "lost >b",
    "stuck >",
    "b ending",
    "loop >back",
    "back <loop",
    "itself @itself",
    "forgotten",
  ])

  expect warnings(tangled) == """
    Dead ends (4):
      stuck: no way out
      loop: no way to an ending
      back: no way to an ending
      itself: no way out
    Screens that can't be reached (2):
      lost
      forgotten

    """
}

test "a screen that can't be reached is named even if there are no dead ends" {
  expect warnings(outline(["a ending", "b"]))
    == "No dead ends.\nScreens that can't be reached (1):\n  b\n"
}

test "in a long tour with no ending, every screen is named" {
  ring = List.filled_by(1001, at => "{at} >{(at + 1) % 1001}")
  named = List.filled_by(1001, at => "  {at}: no way to an ending\n")
  expect warnings(outline(ring.map(line => line[..]))) == "Dead ends (1,001):\n" + named.join("")
}

test "a covered button isn't a way out" {
  expect warnings(outline(["a ending @b", "b <a^ @"])) == "Dead ends (1):\n  b: no way out\n"
}

// The repairs that are reported of a tour whose screens are all blank.
fn repairs_of(screens: [Str], request: Request) -> Text {
  blanks = screens.map(_ => sketch([" ".repeat(8)]))
  whole = Demo { tour: outline(screens), film: pack_pixels.store(blanks[0].dimensions, blanks) }
  repairs(whole, request, trim.without(whole, request))
}

fn cut_with(routes: [(Text, Text)]) -> Request {
  Request { features: ["x"], routes: routes.map(((from, to)) => Route { from, to }) }
}

test "a route that no button takes is listed once, in the order of the screens that are routed" {
  // The next button only passes through y, and the one button to z is b's own.
  screens: [Str] = ["a >x", "x #x >y", "z #x", "y #x >b", "b @z"]
  expect repairs_of(screens, cut_with([("y", "b"), ("z", "b"), ("y", "b")])).ends_with("""
    Redirected buttons (1):
      a: next "next" led to x, now to b
    Disabled buttons (1):
      b: link "link" led to z
    Unused routes (2):
      z=b
      y=b

    """)
}

test "a route is used even by a covered button, or by one that's out of reach" {
  screens: [Str] = ["a @x^ @b", "x #x", "y #x", "b", "draft @y"]
  expect not repairs_of(screens, cut_with([("x", "b"), ("y", "b")])).contains("Unused")
}

type Fate = kept | cut | dropped | pruned

// A screen with a byte for each pixel.
data Page { rows: List<List<u8>>, fate: Fate }

const glimpses_heading = "Screens that show parts of removed ones"

// The heading and the list of glimpses in a cut's report, if they come right after the removed
// screens. Each screen is named by its position, and each one that's kept has a link to the next.
fn reported_glimpses(pages: [Page]) -> List<Text> {
  var names = List.filled_by(pages.size, at => "{at}"), request = Request {}, latest = 0
  for at, page in pages {
    match page.fate {
      :kept => {
        if at > 0 { names[latest] += " @{at}" }
        latest = at
      }
      :cut => {
        names[at] += " #x"
        request.features = ["x"]
      }
      :dropped => request.drops.push("{at}")
      :pruned => request.should_prune = true
    }
  }

  pictures = pages.map(page => sketch(page.rows.map(row => row.utf8() else panic("it's ASCII"))))
  whole = Demo {
    tour: outline(names.map(name => name[..])),
    film: pack_pixels.store(pictures[0].dimensions, pictures),
  }

  trimmed = trim.without(whole, request)
  printed = of_trim(whole, 0, request, trimmed, 0).trim_suffix(warnings(trimmed.demo.tour))
  rest = printed.lines()[2 + pages.count(page => page.fate is not :kept)..].map(line => Text(line))
  copy rest[..rest.find_where(line => line.starts_with("Rebuilt screens")) else rest.size]
}

fn Page.square(self, left: Int, top: Int) -> List<u8> {
  @rows[top..].first_items(8).flat_map(row => copy row[left..].first_items(8))
}

// The top left corner of each square that the two share.
fn shared_corners(survivor: Page, banned: Page, first: Page) -> List<(Int, Int)> {
  var corners = List<(Int, Int)>()
  for top in 0..first.rows.size by 8 {
    for left in 0..first.rows[0].size by 8 {
      pixels = survivor.square(left, top)
      if Set.of(pixels).size == 1 or pixels == first.square(left, top) { continue }
      if pixels == banned.square(left, top) { corners.push((left, top)) }
    }
  }

  corners
}

// A slow model of the list of glimpses, which compares every survivor with every banned screen.
fn expected_glimpses(pages: [Page]) -> List<Text> {
  var found = List<(Int, Int, Text)>()
  for at, survivor in pages {
    if survivor.fate is not :kept { continue }
    var most = List<(Int, Int)>(), source = 0
    for other, page in pages {
      corners = shared_corners(survivor, page, pages[0])
      if page.fate is :cut | :dropped and corners.size > most.size {
        (most, source) = (corners, other)
      }
    }

    if most.is_empty() { continue }
    (xs, ys) = (most.map(corner => corner.0).sorted(), most.map(corner => corner.1).sorted())
    width = min(xs[xs.size - 1] + 8, survivor.rows[0].size) - xs[0]
    height = min(ys[ys.size - 1] + 8, survivor.rows.size) - ys[0]
    count = if most.size == 1 { "1 square" } else { "{most.size} squares" }
    place = "{width}x{height} at {xs[0]},{ys[0]}"
    found.push((-most.size, at, "  {at}: {count} of {source}, within {place}"))
  }

  if found.is_empty() { return [] }
  ["{glimpses_heading} ({found.size}):"] + found.sorted().map(entry => entry.2)
}

// Each page is an earlier one or a blank, with a few boxes on it. They're then shuffled, so that a
// dialog may come before its page.
fn random_pages(edit rng: random.Rng) -> List<Page> {
  (width, height) = (1 + rng.below(34), 1 + rng.below(26))
  var drawn: List<List<List<u8>>> = [List.filled(height, List.filled(width, u8(' ')))]
  for _ in 0..2 + rng.below(7) {
    var rows = copy drawn[rng.below(drawn.size)]
    for _ in 0..rng.below(4) {
      (left, top) = (rng.below(width), rng.below(height))
      longest = if rng.below(4) == 0 { 1 } else { 34 }
      (right, bottom) = (left + 1 + rng.below(longest), top + 1 + rng.below(longest))
      inks = ["a", "b", "ab", "a b"][rng.below(4)]
      for y in top..min(bottom, height) {
        for x in left..min(right, width) { rows[y][x] = inks[(x + y) % inks.size] }
      }
    }

    drawn.push(rows)
  }

  rng.shuffle(edit drawn)
  var pages = List<Page>()
  for at, rows in drawn {
    pages.push(Page {
      rows,
      fate: if at > 0 and rng.below(3) == 0 { Fate.all[1 + rng.below(3)] } else { :kept },
    })
  }

  pages[1 + rng.below(pages.size - 1)].fate = :cut
  pages
}

test "any cut's report lists just the survivors that share squares with banned screens" (
  seed: u64,
) {
  var rng = random.new(seed)
  for _ in 0..5 {
    pages = random_pages(edit rng)
    expect reported_glimpses(pages) == expected_glimpses(pages)
  }
}

fn one_row(pixels: Str, fate: Fate = :kept) -> Page { Page { rows: [copy pixels.bytes], fate } }

test "a count of 1,000 squares has a comma" {
  page = "ab".repeat(4000)
  expect reported_glimpses([one_row(" ".repeat(8000)), one_row(page), one_row(page, :cut)])
    == ["{glimpses_heading} (1):", "  1: 1,000 squares of 2, within 8000x1 at 0,0"]
}

test "a square is shared even if the two rows are split into runs at different places" {
  // A run has at most 256 pixels, so these are split at 256 and at 259.
  (page, dialog) = ("a".repeat(263) + "b", "ccc" + "a".repeat(260) + "b")
  expect reported_glimpses([one_row(" ".repeat(264)), one_row(page, :cut), one_row(dialog)])
    == ["{glimpses_heading} (1):", "  2: 1 square of 1, within 8x1 at 256,0"]
}

test "a part of a banned screen isn't listed if it's moved, or is on the first screen" {
  page = one_row("abababab        ", :cut)
  expect reported_glimpses([one_row(" ".repeat(16)), page, one_row("        abababab")]).is_empty()
  expect reported_glimpses([one_row("ababababcccccccc"), page, one_row("abababab        ")])
    .is_empty()
}

test "a pruned screen doesn't crowd out a dropped one, and isn't listed itself" {
  (blank, dialog) = (one_row(" ".repeat(24)), "ababababcdcdcdcdefefefef")
  (draft, dropped) = (one_row(dialog, :pruned), one_row(dialog[..8] + " ".repeat(16), :dropped))
  expect reported_glimpses([blank, draft, dropped, one_row(dialog)])
    == ["{glimpses_heading} (1):", "  3: 1 square of 2, within 8x1 at 0,0"]
  expect reported_glimpses([blank, draft, one_row(dialog)]).is_empty()
}
