// Random tours and requests. Each screen is named by its position in the whole tour.
import random
import ./outlines { outline }
import ./pack_pixels
import ./report
import ./request { Route }
import ./sketches { sketch }

// The second screen has the feature x, and so may later ones.
fn random_demo(edit rng: random.Rng) -> Demo {
  size = 3 + rng.below(7)
  var lines = List<Text>(), rows = List<Text>()
  for at in 0..size {
    var line = "{at}"
    if at == 1 or (at > 1 and rng.below(4) == 0) { line += " #x" }
    if rng.below(12) == 0 { line += " required" }
    for _ in 0..1 + rng.below(4) {
      line += " {[">", ">", "<", "@"][rng.below(4)]}{rng.below(size)}"
      if rng.below(4) == 0 { line += "^" }
    }

    lines.push(line)
    rows.push("{rng.below(3)}.".repeat(4) + "{at}.".repeat(4))
  }

  pictures = rows.map(row => sketch([row]))
  Demo {
    tour: outline(lines.map(line => line[..])),
    film: pack_pixels.store(pictures[0].dimensions, pictures),
  }
}

// Most of its routes are allowed.
fn random_request(edit rng: random.Rng, whole: Tour) -> Request {
  size = whole.screens.size
  var asked = Request { features: ["x"], should_prune: rng.below(2) == 0 }
  for _ in 0..rng.below(3) { asked.drops.push("{1 + rng.below(size - 1)}") }
  hidden = whole.unreachable()
  open = whole.indexes_where(at => not asked.bans(whole.screens[at]) and not hidden.has(at))
  for at, screen in whole.screens {
    if asked.bans(screen) and rng.below(2) == 0 {
      asked.routes.push(Route { from: "{at}", to: "{open[rng.below(open.size)]}" })
    }
  }

  while rng.below(8) == 0 {
    asked.routes.push(Route { from: "{rng.below(size + 1)}", to: "{rng.below(size + 1)}" })
  }

  asked
}

fn for_random_trims(seed: u64, check: fn(Demo, Request)) {
  var rng = random.new(seed)
  for _ in 0..10 {
    whole = random_demo(edit rng)
    check(whole, random_request(edit rng, whole.tour))
  }
}

type Outcome = refused(Text) | written(file: List<u8>, printed: Text)

fn outcome(whole: Demo, asked: Request) -> Outcome {
  left = without(whole, asked) catch e { return :refused(report.refusal(e)) }
  :written(demo.encode(left.demo), report.of_trim(whole, 0, asked, left, 0))
}

test "neither the order of the options nor a repeat changes anything" (seed: u64) {
  var rng = random.new(seed)
  for_random_trims(seed, (whole, asked) => {
    var jumbled = Request {
      ..asked,
      drops: asked.drops + asked.drops,
      routes: asked.routes + asked.routes,
    }

    rng.shuffle(edit jumbled.drops)
    rng.shuffle(edit jumbled.routes)
    expect outcome(whole, jumbled) == outcome(whole, asked)
  })
}

test "pruning is the same as dropping what's out of reach, without the routes to that" (seed: u64) {
  for_random_trims(seed, (whole, asked) => {
    pruned = outcome(whole, Request { ..asked, should_prune: true })
    full = without(whole, Request { ..asked, should_prune: false }) catch e {
      expect pruned == :refused(report.refusal(e))
      return
    }

    lost = full.demo.tour.names(full.demo.tour.unreachable())
    routes = asked.routes.filter(route => not lost.has(route.to))
    dropped = without(whole, Request { features: ["x"], drops: asked.drops + lost, routes })
    expect pruned is :written(file, _) and file == demo.encode(dropped.demo)
  })
}

// A slow model of routes, which starts from the cut that has none.
test "a route changes just the buttons that led to its screen, or is listed as unused" (seed: u64) {
  for_random_trims(seed, (whole, asked) => {
    left = without(whole, asked) catch _ { return }
    names = left.demo.tour.screens.map(screen => screen.name)
    drops = whole.tour.screens.map(screen => screen.name).filter(name => not names.has(name))

    // With no screen required, that cut can't be refused.
    lax = Tour {
      screens: whole.tour.screens.map(screen => tour.Screen { ..screen, is_required: false }),
    }

    var screens = cut.apply(lax, Request { drops }).tour.screens, unused = Set.of(asked.routes)
    for route in asked.routes {
      to = names.find(route.to) else continue
      for now, was in left.kept {
        for i, button in whole.tour.screens[was].buttons {
          if now != to and button.target == route.from.to_int() {
            screens[now].buttons[i].target = to
            _ = unused.swap_remove(route)
          }
        }
      }
    }

    expect left.demo.tour.screens.map(screen => screen.buttons)
      == screens.map(screen => screen.buttons)
    items = unused.map(route => "  {route.from}={route.to}\n").sorted()
    printed = report.of_trim(whole, 0, asked, left, 0)
    listed: Str? = printed.trim_suffix(report.warnings(left.demo.tour)).cut_text("Unused routes").1
    expect listed == if items.is_empty() { none } else { " ({items.size}):\n{items.join("")}" }
  })
}
