// A demo's screens and the buttons between them, without their pixels.
part proofs/tour

import graph
import ./geometry { Area }
import ./overlaps

pub const start = 0  // A tour starts at its first screen.

// There's one way to spell a feature, so that cutting "billing" can't miss a screen of "Billing".
pub type Feature = Text
  where not it.is_empty() and it.bytes.all(byte => byte is 'a'..='z' | '0'..='9' | '-'),
    "a feature's name has only a to z, 0 to 9 and -"

pub type Role = next | back | link

// A button with no target is disabled.
pub data Button { label: Text, area: Area, role: Role, target: Size? }

pub data Screen {
  name: Text,
  features: List<Feature>,
  is_required: Bool,
  is_ending: Bool,  // The tour may stop here.
  buttons: List<Button>,
}

// A click goes to the last button that has that pixel, even if that one is disabled. So a cut never
// uncovers a button.
pub spec fn Screen.takes_click(self, button: Int, x: Int, y: Int) -> Bool {
  0 <= button < @buttons.size
    and @buttons[button].area.has(x, y)
    and every later in button + 1..@buttons.size { not @buttons[later].area.has(x, y) }
}

pub spec fn Screen.can_click(self, button: Int) -> Bool {
  opaque

  any x: Int {
    any y: Int { @takes_click(button, x, y) }
  }
}

// For each button, whether a viewer can click it.
pub fn Screen.clickable(self) -> List<Bool> {
  claim result.size == @buttons.size
  claim every button, is_clickable in result { is_clickable == @can_click(button) }

  areas = @buttons.map(button => button.area)
  var flags = List<Bool>()
  for button, area in areas {
    uncovered = overlaps.uncovered_point(area, areas[button + 1..])
    prove if uncovered is some(point) { @takes_click(button, point.x, point.y) }
    flags.push(uncovered is not none)
  }

  flags
}

pub data Tour { screens: List<Screen> }
  where screens.size > 0 and every screen in screens {
    every button in screen.buttons {
      if button.target is some(target) { target < screens.size }
    }
  }

// Commands and reports pick out a screen by its name alone.
pub spec fn Tour.has_distinct_names(self) -> Bool { @screens.all_distinct(screen => screen.name) }

pub fn Tour.repeats_a_name(self) -> Bool {
  claim result == (not @has_distinct_names())

  Set.of(@screens.map(screen => screen.name)).size < @screens.size
}

// Whether one click takes a viewer from one screen to the other.
pub spec fn Tour.leads(self, from: Int, to: Int) -> Bool {
  0 <= from < @screens.size and any index, button in @screens[from].buttons {
    button.target == to and @screens[from].can_click(index)
  }
}

// Whether one click on a button that has this role takes a viewer from one screen to the other.
pub spec fn Tour.leads_by(self, role: Role, from: Int, to: Int) -> Bool {
  0 <= from < @screens.size and any index, button in @screens[from].buttons {
    button.role == role and button.target == to and @screens[from].can_click(index)
  }
}

// A number of clicks that, unlike an Int, has no limit.
pub spec data Clicks { count: Int }

// Whether a viewer can get from the start to the screen.
pub spec fn Tour.can_reach(self, screen: Int) -> Bool {
  any clicks: Clicks { @reaches_within(screen, clicks.count) }
}

pub spec fn Tour.reaches_within(self, screen: Int, clicks: Int) -> Bool {
  decreases clicks

  screen == start
    or (clicks > 0 and any from in 0..@screens.size {
      @leads(from, screen) and @reaches_within(from, clicks - 1)
    })
}

// Whether a viewer can get from the screen to an ending.
pub spec fn Tour.can_finish(self, screen: Int) -> Bool {
  any clicks: Clicks { @finishes_within(screen, clicks.count) }
}

pub spec fn Tour.finishes_within(self, screen: Int, clicks: Int) -> Bool {
  decreases clicks

  @ends_at(screen)
    or (clicks > 0
      and any to in 0..@screens.size { @leads(screen, to) and @finishes_within(to, clicks - 1) })
}

pub spec fn Tour.ends_at(self, screen: Int) -> Bool {
  0 <= screen < @screens.size and @screens[screen].is_ending
}

// The screens that a viewer can get to, and from which no clicks lead to an ending, in order.
pub fn Tour.dead_ends(self) -> List<Size> {
  claim result
    == range_list(0, @screens.size).filter(screen => @can_reach(screen) and not @can_finish(screen))

  (reachable, finishing) = (@reachable(), @finishing())
  @indexes_where(screen => reachable.has(screen) and not finishing.has(screen))
}

// The screens that a viewer can't get to, in order.
pub fn Tour.unreachable(self) -> List<Size> {
  claim result == range_list(0, @screens.size).filter(screen => not @can_reach(screen))

  reachable = @reachable()
  @indexes_where(screen => not reachable.has(screen))
}

// Whether these are some of the tour's screens, each once and in order.
pub spec fn Tour.is_selection(self, indexes: [Size]) -> Bool {
  every at, index in indexes {
    index < @screens.size and every earlier in 0..at { indexes[earlier] < index }
  }
}

pub fn Tour.indexes_where(self, passes: fn(Size) -> Bool) -> List<Size> {
  claim result == range_list(0, @screens.size).filter(screen => passes(screen))

  var indexes = List<Size>()
  for screen in 0..@screens.size {
    if passes(screen) { indexes.push(screen) }
  }

  indexes
}

pub fn Tour.index_of(self, name: Str) -> Size? {
  @screens.find_where(screen => screen.name == name)
}

pub fn Tour.names(self, indexes: [Size]) -> List<Text> {
  indexes.map(index => @screens[index].name)
}

fn Tour.reachable(self) -> Set<Size> {
  claim every screen in 0..@screens.size { result.has(screen) == @can_reach(screen) }

  targets = List.filled_by(@screens.size, screen => @targets(screen))
  found = graph.reachable<Size>([start], screen => targets[screen])
  prove every from in found.keys() {
    every to: Size {
      if @leads(from, to) { targets[from].has(to) and found.has(to) }
    }
  }

  proof search_from_start_is_exact(self, found.keys())
  found
}

fn Tour.finishing(self) -> Set<Size> {
  claim every screen in 0..@screens.size { result.has(screen) == @can_finish(screen) }

  sources = @sources()
  endings = @indexes_where(screen => @screens[screen].is_ending)
  found = graph.reachable(endings, screen => sources[screen])
  prove every screen in endings { found.has(screen) }
  prove every screen in 0..@screens.size {
    if @ends_at(screen) { endings.has(screen) }
  }

  prove every to in found.keys() {
    every from: Size {
      if @leads(from, to) {
        to < sources.size and sources[to].has(from) and found.has(from)
      }
    }
  }

  proof search_from_endings_is_exact(self, found.keys())
  found
}

// The screens that are one click from this one.
pub fn Tour.targets(self, screen: Size) -> List<Size> {
  claim every to: Size { result.has(to) == @leads(screen, to) }

  is_clickable = @screens[screen].clickable()
  var targets = List<Size>()
  for index, button in @screens[screen].buttons {
    if is_clickable[index] and button.target is some(to) { targets.push(to) }
  }

  targets
}

// For each screen, those from which one click leads to it.
fn Tour.sources(self) -> List<List<Size>> {
  claim result.size == @screens.size
  claim every to in 0..@screens.size {
    every from: Size { result[to].has(from) == @leads(from, to) }
  }

  var sources = List.filled(@screens.size, List<Size>())
  for screen in 0..@screens.size {
    // The lists have just the clicks from the screens that are done.
    invariant every to in 0..@screens.size {
      every from: Size {
        sources[to].has(from) == (from < screen and @leads(from, to))
      }
    }

    targets = @targets(screen)
    for at, target in targets {
      invariant every to in 0..@screens.size {
        every from: Size {
          sources[to].has(from)
            == if from == screen {
              targets[..at].has(to)
            } else {
              from < screen and @leads(from, to)
            }
        }
      }

      sources[target].push(screen)
    }
  }

  sources
}
