// Removes the banned screens from a tour, or refuses to.
part proofs/cut

import ./detours { Detours, Paths }
import ./request { Refusal, Request, destinations_are_as_named, is_banned }
import ./tour { Button, Screen, Tour, start }

// The tour that's left. Its screen `n` was screen `kept[n]` of the whole tour.
pub data Cut { tour: Tour, kept: List<Size> } where kept.size == tour.screens.size

// Whether `kept` has each screen that isn't banned, once and in order, and no others.
pub spec fn are_survivors(kept: [Size], whole: Tour, request: Request) -> Bool {
  whole.is_selection(kept)
    and every was, screen in whole.screens { kept.has(was) == (not is_banned(screen, request)) }
}

// Whether a screen is as it was, except that a button to a removed screen has no label, and is
// disabled or leads to a survivor.
pub spec fn is_rerouted(now: Screen, was: Screen, kept: [Size]) -> Bool {
  now == Screen { ..was, buttons: now.buttons }
    and now.buttons.size == was.buttons.size
    and every i, button in now.buttons { is_retargeted(button, was.buttons[i], kept) }
}

pub spec fn is_retargeted(now: Button, was: Button, kept: [Size]) -> Bool {
  led_to_removed = was.target is some(led_to) and not kept.has(led_to)
  label = if led_to_removed { "" } else { was.label }
  now == Button { ..was, label, target: now.target } and match now.target {
    none => not (was.target is some(before) and kept.has(before))
    some(target) => target < kept.size
      and was.target is some(before)
      and (kept[target] == before or not kept.has(before))
  }
}

// Whether each button of screen `from` that led to a removed screen now leads where it should.
pub spec fn are_redirected(
  now: Screen,
  whole: Tour,
  request: Request,
  from: Size,
  kept: [Size],
) -> Bool {
  from < whole.screens.size and every i, was in whole.screens[from].buttons {
    i < now.buttons.size
      and is_redirected(now.buttons[i], was, from, request, Paths { whole, kept, role: was.role })
  }
}

// A route comes first. Without one, a link is disabled, and any other button takes its detour.
pub spec fn is_redirected(
  now: Button,
  was: Button,
  from: Size,
  request: Request,
  paths: Paths,
) -> Bool {
  before = was.target else return true
  if paths.kept.has(before) { return true }
  after = old_target(now, paths.kept)
  if request.destination(paths.whole, before) is some(to) and to != from and paths.kept.has(to) {
    return after == to
  }

  if was.role is :link { after is none } else { paths.is_detour(before, from, after) }
}

// The screen to which a button of the cut tour leads, as a position in the whole one.
pub spec fn old_target(button: Button, kept: [Size]) -> Size? {
  if button.target is some(target) and target < kept.size { kept[target] } else { none }
}

// Whether the screens that the cut keeps are in order, and have the buttons that they should.
pub spec fn Cut.is_rewired(self, whole: Tour, request: Request) -> Bool {
  whole.is_selection(@kept) and every now, was in @kept {
    is_rerouted(@tour.screens[now], whole.screens[was], @kept)
      and are_redirected(@tour.screens[now], whole, request, was, @kept)
  }
}

// Whether the cut leaves just the screens and the buttons that it should, before any pruning.
pub spec fn Cut.is_exact(self, whole: Tour, request: Request) -> Bool {
  are_survivors(@kept, whole, request) and @is_rewired(whole, request)
}

// Whether a viewer of the cut tour can get to this screen of the whole one.
pub spec fn Cut.reaches(self, was: Int) -> Bool {
  any now in 0..@kept.size { @kept[now] == was and @tour.can_reach(now) }
}

// Whether the start is still the start, and a viewer can get from it to every required screen.
pub spec fn Cut.strands_nothing(self, whole: Tour) -> Bool {
  @kept[start] == start and every was, screen in whole.screens {
    if screen.is_required { @reaches(was) }
  }
}

// Whether every click from one survivor to another still works.
pub spec fn Cut.breaks_no_click(self, whole: Tour) -> Bool {
  every from, was_from in @kept {
    every to, was_to in @kept {
      if whole.leads(was_from, was_to) { @tour.leads(from, to) }
    }
  }
}

// Whether a viewer can only get to screens that they could get to before.
pub spec fn Cut.reveals_nothing(self, whole: Tour) -> Bool {
  every now, was in @kept {
    if @tour.can_reach(now) { whole.can_reach(was) }
  }
}

// Whether there's no reason to refuse the request.
pub spec fn is_fair(whole: Tour, request: Request) -> Bool {
  request.suits(whole) and any left: Cut {
    left.is_exact(whole, request) and left.strands_nothing(whole)
  }
}

// Leaves any pruning to the caller, as that has no bearing on a refusal.
pub fn apply(whole: Tour, request: Request) -> Cut {
  proved require whole.has_distinct_names()
  claim succeeds == is_fair(whole, request)
  claim if succeeds { result.is_exact(whole, request) }
  claim if succeeds { result.strands_nothing(whole) }
  claim if succeeds {
    result.breaks_no_click(whole) and result.reveals_nothing(whole)
  }

  request.check(whole)
  kept = whole.indexes_where(index => not request.bans(whole.screens[index]))
  made = Cut { tour: with_only(whole, request, kept), kept }
  prove every other: Cut {
    if other.is_exact(whole, request) { other == made }
  } by {
    exact_cut_is_unique(other, made, whole, request)
  }

  stranded = made.tour.unreachable().filter(index => made.tour.screens[index].is_required)
  if not stranded.is_empty() { fail Refusal.strands_required(made.tour.names(stranded)) }

  prove every now, was in made.kept {
    if whole.screens[was].is_required { made.tour.can_reach(now) }
  }

  prove every was, screen in whole.screens {
    if was == start or screen.is_required { made.kept.has(was) }
  }

  prove made.strands_nothing(whole)
  proof rewired_cut_is_harmless(made, whole, request)
  made
}

pub fn with_only(whole: Tour, request: Request, kept: [Size]) -> Tour {
  require kept.size > 0 and every was in kept { was < whole.screens.size }
  proved require whole.is_selection(kept)
  claim result.screens.size == kept.size
  claim every now, was in kept { is_rerouted(result.screens[now], whole.screens[was], kept) }
  claim every now, was in kept {
    are_redirected(result.screens[now], whole, request, was, kept)
  }

  destinations = request.destinations(whole)
  detours = Detours.new(whole, kept)
  positions = positions_in(kept)
  screens = kept.map(was => {
    screen = whole.screens[was]
    Screen {
      ..screen,
      buttons: screen.buttons.map(
        button => retargeted(button, was, positions, destinations, detours)
      ),
    }
  })

  Tour { screens }
}

fn retargeted(
  button: Button,
  from: Size,
  positions: Map<Size, Size>,
  destinations: [Size?],
  detours: Detours,
) -> Button {
  before = button.target else return button
  if positions.get(before) is some(target) { return Button { ..button, target } }

  routed = destinations[before]
  after = if routed is some(to) and to != from and positions.has(to) {
    routed
  } else {
    detours.around(before, from, button.role)
  }

  target = if after is some(survivor) { positions.get(survivor) } else { none }

  // The label would tell the client what was cut.
  Button { ..button, label: "", target }
}

// Maps each survivor's old position to its new one.
fn positions_in(kept: [Size]) -> Map<Size, Size> {
  claim every was: Size { result.has(was) == kept.has(was) }
  claim every was, now in result { now < kept.size and kept[now] == was }

  var positions = Map<Size, Size>()
  for now, was in kept { positions[was] = now }
  positions
}
