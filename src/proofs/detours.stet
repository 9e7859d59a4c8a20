// Why one search from all the survivors finds the nearest of them for every removed screen.
part of detours

spec fn Landing.is_as_near_as(self, survivor: Size, clicks: Int) -> Bool {
  @clicks < clicks or (@clicks == clicks and @survivor <= survivor)
}

// Whether there's nothing to gain from a landing of a screen that's one click on from this one.
spec fn Nearest.allows_for(self, onward: Landing) -> Bool {
  @first is some(first)
    and first.is_as_near_as(onward.survivor, onward.clicks + 1)
    and (first.survivor == onward.survivor
      or (@second is some(second) and second.is_as_near_as(onward.survivor, onward.clicks + 1)))
}

spec fn are_sources(sources: [List<Size>], paths: Paths) -> Bool {
  sources.size == paths.whole.screens.size and every to in 0..sources.size {
    every from: Size {
      sources[to].has(from)
        == (not paths.kept.has(from) and paths.whole.leads_by(paths.role, from, to))
    }
  }
}

spec fn starts_at_survivors(queue: [Visit], kept: [Size]) -> Bool {
  kept.size <= queue.size and every at, survivor in kept {
    queue[at] == Visit { screen: survivor, landing: Landing { survivor, clicks: 0 } }
  }
}

// Each visit stands for a path that a viewer could take.
spec fn are_real(queue: [Visit], paths: Paths) -> Bool {
  every visit in queue {
    visit.screen < paths.whole.screens.size
      and paths.kept.has(visit.landing.survivor)
      and paths.joins(visit.screen, visit.landing.survivor, visit.landing.clicks)
  }
}

spec fn are_queued(found: [Nearest], queue: [Visit]) -> Bool {
  every screen: Size {
    if screen < found.size {
      (if found[screen].first is some(landing) { queue.has(Visit { screen, landing }) })
        and (if found[screen].second is some(landing) { queue.has(Visit { screen, landing }) })
    }
  }
}

spec fn is_nearest_first(queue: [Visit]) -> Bool {
  every at, visit in queue {
    every earlier in 0..at {
      queue[earlier].landing.is_as_near_as(visit.landing.survivor, visit.landing.clicks)
    }
  }
}

spec fn are_within_a_click(queue: [Visit], landing: Landing) -> Bool {
  every visit in queue {
    visit.landing.is_as_near_as(landing.survivor, landing.clicks + 1)
  }
}

// The first `done` visits have been offered to each screen that leads to theirs.
spec fn are_passed_on(queue: [Visit], done: Int, sources: [List<Size>], found: [Nearest]) -> Bool {
  done <= queue.size and every at in 0..done {
    queue[at].screen < sources.size and every source in sources[queue[at].screen] {
      source < found.size and found[source].allows_for(queue[at].landing)
    }
  }
}

proof fn search_is_exact(
  paths: Paths,
  sources: [List<Size>],
  queue: [Visit],
  found: [Nearest],
  screen: Size,
  from: Size,
) {
  require found.size == sources.size, screen < found.size, are_sources(sources, paths)
  require starts_at_survivors(queue, paths.kept), are_real(queue, paths)
  require are_queued(found, queue), are_passed_on(queue, queue.size, sources, found)
  claim paths.kept.has(screen)
    or paths.is_detour(screen, from, found[screen].other_than(from)?.survivor)

  if not paths.kept.has(screen) {
    prove every other: Size {
      every clicks: Size {
        if other != from and paths.joins(screen, other, clicks) {
          found[screen].other_than(from) is some(best) and best.is_as_near_as(other, clicks)
        }
      }
    } by {
      no_path_is_nearer(paths, sources, queue, found, screen, from, other, clicks)
    }
  }
}

proof fn no_path_is_nearer(
  paths: Paths,
  sources: [List<Size>],
  queue: [Visit],
  found: [Nearest],
  screen: Size,
  from: Size,
  other: Size,
  clicks: Size,
) {
  require found.size == sources.size, screen < found.size, are_sources(sources, paths)
  require starts_at_survivors(queue, paths.kept)
  require are_queued(found, queue), are_passed_on(queue, queue.size, sources, found)
  require not paths.kept.has(screen), other != from, paths.joins(screen, other, clicks)
  claim found[screen].other_than(from) is some(best) and best.is_as_near_as(other, clicks)
  decreases clicks

  // The path's second screen has as near a landing, which was passed on to this one.
  prove every to in 0..paths.whole.screens.size {
    if paths.whole.leads_by(paths.role, screen, to) and paths.joins(to, other, clicks - 1) {
      found[screen].other_than(from) is some(best) and best.is_as_near_as(other, clicks)
    }
  } by {
    if not paths.kept.has(to) {
      no_path_is_nearer(paths, sources, queue, found, to, from, other, clicks - 1)
    }
  }
}
