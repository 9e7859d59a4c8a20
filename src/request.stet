// What's asked of a trim, and the mistakes in that which show before anything is cut.
//
// In all of the code, a screen is:
//
// - banned if the request cuts one of its features, or drops it
// - pruned if it isn't banned, but --prune takes it out because no viewer could get to it
// - removed if it's banned or pruned
// - a survivor otherwise, and `kept` lists the survivors' positions in the whole demo
import ./tour { Screen, Tour, start }

// Sends the buttons that led to one screen to another. Both are names.
pub data Route { from: Text, to: Text }

// Each list may be in any order, and have repeats.
pub data Request {
  features: List<Text> = [],  // to cut
  drops: List<Text> = [],     // the names of more screens to remove
  routes: List<Route> = [],
  should_prune: Bool = false,
}

// Each case has the names of the features or the screens that are at fault.
pub type Refusal =
  | unknown_features(List<Text>)
  | unknown_screens(List<Text>)
  | removes_required(List<Text>)
  | routes_from_survivors(List<Text>)
  | routes_to_banned(List<Text>)
  | routes_to_unreachable(List<Text>)
  | routes_disagree(List<Text>)
  | strands_required(List<Text>)

// Whether the screen is cut or dropped.
pub spec fn is_banned(screen: Screen, request: Request) -> Bool {
  request.drops.has(screen.name) or any feature in screen.features { request.features.has(feature) }
}

pub fn Request.bans(self, screen: Screen) -> Bool {
  claim result == is_banned(screen, self)

  @drops.has(screen.name) or screen.features.any(feature => @features.has(feature))
}

pub spec fn are_known(features: [Text], whole: Tour) -> Bool {
  every feature in features {
    any screen in whole.screens {
      any own in screen.features { own == feature }
    }
  }
}

// Whether the route leads from a banned screen to a survivor that a viewer could already get to.
pub spec fn Route.suits(self, whole: Tour, request: Request) -> Bool {
  (any screen in whole.screens { screen.name == @from and is_banned(screen, request) })
    and any index, screen in whole.screens {
      screen.name == @to and not is_banned(screen, request) and whole.can_reach(index)
    }
}

// Whether each route suits the tour, and none disagrees with another.
pub spec fn Request.routes_suit(self, whole: Tour) -> Bool {
  every route in @routes {
    route.suits(whole, self) and every other in @routes {
      if other.from == route.from { other.to == route.to }
    }
  }
}

pub spec fn is_named(name: Text, whole: Tour) -> Bool {
  any screen in whole.screens { screen.name == name }
}

// Whether all that the request names is in the tour, it spares the start and the required screens,
// and its routes are allowed.
pub spec fn Request.suits(self, whole: Tour) -> Bool {
  are_known(@features, whole)
    and (every name in @drops { is_named(name, whole) })
    and @routes_suit(whole)
    and every index, screen in whole.screens {
      if index == start or screen.is_required { not is_banned(screen, self) }
    }
}

pub fn Request.check(self, whole: Tour) {
  proved require whole.has_distinct_names()
  claim succeeds == @suits(whole)

  // A misspelled name would otherwise leave the feature or the screen in the client's demo.
  unknown = @features.filter(feature => {
    not whole.screens.any(screen => screen.features.any(own => own == feature))
  })

  if not unknown.is_empty() { fail Refusal.unknown_features(unknown) }
  named = @drops + @routes.map(route => route.from) + @routes.map(route => route.to)
  prove if @suits(whole) {
    every name in named { is_named(name, whole) }
  }

  missing = named.filter(name => whole.index_of(name) is none)
  if not missing.is_empty() {
    fail Refusal.unknown_screens(Set.of(missing).keys().sorted())
  }

  lost = whole.indexes_where(index => {
    (index == start or whole.screens[index].is_required) and @bans(whole.screens[index])
  })

  if not lost.is_empty() { fail Refusal.removes_required(whole.names(lost)) }
  if not @routes.is_empty() { @check_routes(whole) }
}

// A refusal names screens in the tour's order, whatever the order of the routes.
fn Request.check_routes(self, whole: Tour) {
  proved require whole.has_distinct_names()
  proved require every route in @routes {
    is_named(route.from, whole) and is_named(route.to, whole)
  }

  claim succeeds == @routes_suit(whole)

  (sources, targets) = (@routes.map(route => route.from), @routes.map(route => route.to))
  kept = whole.screens.filter(screen => sources.has(screen.name) and not @bans(screen))
  if not kept.is_empty() { fail Refusal.routes_from_survivors(names_of(kept)) }

  banned = whole.screens.filter(screen => targets.has(screen.name) and @bans(screen))
  if not banned.is_empty() { fail Refusal.routes_to_banned(names_of(banned)) }

  hidden = whole.unreachable().filter(index => targets.has(whole.screens[index].name))
  if not hidden.is_empty() { fail Refusal.routes_to_unreachable(whole.names(hidden)) }

  disputed = whole.screens.filter(screen => {
    first = @route_from(screen.name)
    @routes.any(route => route.from == screen.name and route != first)
  })

  if not disputed.is_empty() { fail Refusal.routes_disagree(names_of(disputed)) }
}

fn names_of(screens: [Screen]) -> List<Text> { screens.map(screen => screen.name) }

fn Request.route_from(self, name: Str) -> Route? {
  @routes.first_where(route => route.from == name)
}

// The screen to which a route sends the buttons that led to this one.
pub spec fn Request.destination(self, whole: Tour, from: Size) -> Size? {
  source = try whole.screens.get(from)
  route = try @routes.first_where(route => route.from == source.name)
  whole.screens.find_where(screen => screen.name == route.to)
}

// For each screen, where a route sends the buttons that led to it, or none if it has no route.
pub fn Request.destinations(self, whole: Tour) -> List<Size?> {
  claim result.size == whole.screens.size
  claim every from, to in result { to == @destination(whole, from) }

  whole.screens.map(screen => whole.index_of((try @route_from(screen.name)).to))
}

// The destinations are just those that the routes name, in whatever order those are given.
pub proof fn destinations_are_as_named(request: Request, whole: Tour, from: Size, to: Size) {
  require whole.has_distinct_names(), request.suits(whole)
  require from < whole.screens.size, to < whole.screens.size
  claim (request.destination(whole, from) == to)
    == request.routes.has(Route { from: whole.screens[from].name, to: whole.screens[to].name })
  claim if request.destination(whole, from) == to { whole.can_reach(to) }
}
