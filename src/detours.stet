// Where a button goes instead, when the screen that it led to is removed.
part proofs/detours

import ./tour { Role, Tour }

// The ways through a tour's removed screens, by buttons of one role.
pub spec data Paths { whole: Tour, kept: List<Size>, role: Role }

// Whether `clicks` clicks are enough to get from the screen to the survivor, passing no other.
pub spec fn Paths.joins(self, screen: Size, survivor: Size, clicks: Int) -> Bool {
  decreases clicks

  if @kept.has(screen) { return screen == survivor }
  clicks > 0 and any to in 0..@whole.screens.size {
    @whole.leads_by(@role, screen, to) and @joins(to, survivor, clicks - 1)
  }
}

// Whether a button on `from` that led to `removed` should now lead to `target`. That's the nearest
// survivor other than `from`, or the earliest of several, and it's none only if there isn't one.
pub spec fn Paths.is_detour(self, removed: Size, from: Size, target: Size?) -> Bool {
  opaque

  match target {
    some(survivor) => survivor != from
      and any clicks: Size { @is_nearest(removed, from, survivor, clicks) }
    none => every other: Size {
      every clicks: Size { other == from or not @joins(removed, other, clicks) }
    }
  }
}

pub spec fn Paths.is_nearest(
  self,
  removed: Size,
  from: Size,
  survivor: Size,
  clicks: Size,
) -> Bool {
  @kept.has(survivor) and @joins(removed, survivor, clicks) and every other: Size {
    every more: Size {
      if other != from and @joins(removed, other, more) {
        clicks < more or (clicks == more and survivor <= other)
      }
    }
  }
}

// A survivor, and how far it is from some screen.
data Landing { survivor: Size, clicks: Size }

// A screen's nearest survivors. There are two, in case one is the screen that the viewer came from.
data Nearest { first: Landing? = none, second: Landing? = none }
  where if second is some(later) {
    first is some(earlier) and earlier.survivor != later.survivor
  }

// Returns false if the landing isn't needed, since as good ones came before it.
fn Nearest.add(edit self, landing: Landing) -> Bool {
  match @first {
    none => @first = landing
    some(first) if first.survivor != landing.survivor and @second is none => @second = landing
    else => return false
  }

  true
}

fn Nearest.other_than(self, from: Size) -> Landing? {
  if @first?.survivor == from { @second } else { @first }
}

// Each list has an entry for each screen.
pub type Detours { next: List<Nearest>, back: List<Nearest> }

pub fn Detours.new(whole: Tour, kept: [Size]) -> Detours {
  proved require whole.is_selection(kept)
  claim every removed in 0..whole.screens.size {
    every from: Size {
      every role: Role {
        role is :link
          or kept.has(removed)
          or Paths { whole, kept, role }.is_detour(
            removed,
            from,
            result.around(removed, from, role),
          )
      }
    }
  }

  Detours { next: search(whole, kept, :next), back: search(whole, kept, :back) }
}

// Returns none if the button should be disabled.
pub fn Detours.around(self, removed: Size, from: Size, role: Role) -> Size? {
  claim result != from
  claim if role is :link { result is none }

  nearest = match role {
    :next => @next[removed]
    :back => @back[removed]
    :link => return none
  }

  nearest.other_than(from)?.survivor
}

data Visit { screen: Size, landing: Landing }

// Searches backward from all the survivors at once. They start in order, so an earlier one wins a
// tie.
fn search(whole: Tour, kept: [Size], role: Role) -> List<Nearest> {
  proved require whole.is_selection(kept)
  claim result.size == whole.screens.size
  claim every screen, nearest in result {
    every from: Size {
      kept.has(screen)
        or Paths { whole, kept, role }.is_detour(screen, from, nearest.other_than(from)?.survivor)
    }
  }

  spec paths = Paths { whole, kept, role }
  sources = removed_sources(whole, kept, role)
  var queue =
    kept.map(survivor => Visit { screen: survivor, landing: Landing { survivor, clicks: 0 } })
  var found = List.filled(whole.screens.size, Nearest {}), done = 0
  while done < queue.size {
    // All that's been found is in the queue, which is in order, so no later landing is nearer.
    invariant are_queued(found, queue)
    invariant are_real(queue, paths)
    invariant is_nearest_first(queue)
    invariant done == queue.size or are_within_a_click(queue, queue[done].landing)

    // When the queue runs out, this is why no path has been missed.
    invariant are_passed_on(queue, done, sources, found)

    Visit { screen, landing } = queue[done]
    further = Landing { ..landing, clicks: landing.clicks + 1 }
    for at, source in sources[screen] {
      invariant are_queued(found, queue)
      invariant are_within_a_click(queue, landing)
      invariant are_passed_on(queue, done, sources, found)
      invariant every i in 0..at { found[sources[screen][i]].allows_for(landing) }

      if found[source].add(further) { queue.push(Visit { screen: source, landing: further }) }
    }

    done += 1
  }

  prove every screen, nearest in found {
    every from: Size {
      kept.has(screen) or paths.is_detour(screen, from, nearest.other_than(from)?.survivor)
    }
  } by {
    search_is_exact(paths, sources, queue, found, screen, from)
  }

  found
}

// For each screen, the removed ones from which a button with this role leads to it.
fn removed_sources(whole: Tour, kept: [Size], role: Role) -> List<List<Size>> {
  claim are_sources(result, Paths { whole, kept, role })

  survivors = Set.of(kept)
  var sources = List.filled(whole.screens.size, List<Size>())
  for index, screen in whole.screens {
    invariant every to in 0..sources.size {
      every from: Size {
        sources[to].has(from)
          == (from < index and not kept.has(from) and whole.leads_by(role, from, to))
      }
    }

    if survivors.has(index) { continue }
    is_clickable = screen.clickable()
    spec earlier = sources
    for at, button in screen.buttons {
      invariant every to in 0..sources.size {
        every from: Size {
          sources[to].has(from)
            == (earlier[to].has(from)
              or (from == index and any i in 0..at {
                screen.buttons[i].role == role
                  and screen.buttons[i].target == to
                  and screen.can_click(i)
              }))
        }
      }

      if is_clickable[at] and button.role == role and button.target is some(to) {
        sources[to].push(index)
      }
    }
  }

  sources
}
