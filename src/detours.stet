// Where a button goes instead, when the screen that it led to is removed.
import ./tour { Role, Tour }

// For each screen, the nearest survivors that buttons of one role lead to from it, passing only
// through removed screens. There are two, in case one is the screen that the viewer came from.
type Landings = List<List<Size>>

pub type Detours { next: Landings, back: Landings }

pub fn Detours.new(whole: Tour, kept: [Size]) -> Detours {
  Detours { next: landings(whole, kept, :next), back: landings(whole, kept, :back) }
}

// Returns none if the button should be disabled.
pub fn Detours.around(self, removed: Size, from: Size, role: Role) -> Size? {
  claim result != from
  claim if role is :link { result is none }

  nearest = match role {
    :next => @next[removed]
    :back => @back[removed]
    :link => return none
  }

  try nearest.first_where(survivor => survivor != from)
}

// Searches backward from all the survivors at once. They start in order, so an earlier one wins a
// tie.
fn landings(whole: Tour, kept: [Size], role: Role) -> Landings {
  survivors = Set.of(kept)
  var removed_sources = List.filled(whole.screens.size, List<Size>())
  for index, screen in whole.screens {
    if survivors.has(index) { continue }
    is_clickable = screen.clickable()
    for at, button in screen.buttons {
      if is_clickable[at] and button.role == role and button.target is some(to) {
        removed_sources[to].push(index)
      }
    }
  }

  var found = List.filled(whole.screens.size, List<Size>()), queue = Deque<(Size, Size)>()
  for survivor in kept { queue.push_back((survivor, survivor)) }
  while queue.pop_front() is some((screen, survivor)) {
    for source in removed_sources[screen] {
      if found[source].size == 2 or found[source].has(survivor) { continue }
      found[source].push(survivor)
      queue.push_back((source, survivor))
    }
  }

  found
}
