// Why a search finds exactly the screens that clicks lead to, or that lead to an ending.
part of tour

// Each screen is the start, or is one click from an earlier one.
spec fn spreads_from_start(tour: Tour, found: [Size]) -> Bool {
  every at, screen in found {
    screen == start or any earlier in 0..at { tour.leads(found[earlier], screen) }
  }
}

// No button leads out of these screens.
spec fn has_every_target(tour: Tour, found: [Size]) -> Bool {
  found.has(start) and every from in found {
    every to: Size {
      if tour.leads(from, to) { found.has(to) }
    }
  }
}

proof fn search_from_start_is_exact(tour: Tour, found: [Size]) {
  require spreads_from_start(tour, found), has_every_target(tour, found)
  claim every screen in 0..tour.screens.size { found.has(screen) == tour.can_reach(screen) }

  enough = Clicks { count: found.size }
  prove every at, screen in found { tour.reaches_within(screen, enough.count) } by {
    found_is_reached(tour, found, at, found.size)
  }

  prove every screen in 0..tour.screens.size {
    every clicks: Clicks {
      if tour.reaches_within(screen, clicks.count) { found.has(screen) }
    }
  } by {
    reached_is_found(tour, found, screen, clicks.count)
  }
}

proof fn found_is_reached(tour: Tour, found: [Size], at: Int, clicks: Int) {
  require spreads_from_start(tour, found), 0 <= at < found.size, at <= clicks
  claim tour.reaches_within(found[at], clicks)
  decreases at

  prove every earlier in 0..at { tour.reaches_within(found[earlier], clicks - 1) } by {
    found_is_reached(tour, found, earlier, clicks - 1)
  }
}

proof fn reached_is_found(tour: Tour, found: [Size], screen: Size, clicks: Int) {
  require has_every_target(tour, found)
  claim if tour.reaches_within(screen, clicks) { found.has(screen) }
  decreases clicks

  if clicks > 0 {
    prove every from in 0..tour.screens.size {
      if tour.reaches_within(from, clicks - 1) { found.has(from) }
    } by {
      reached_is_found(tour, found, from, clicks - 1)
    }
  }
}

// Each screen is an ending, or has a button to an earlier one.
spec fn spreads_from_endings(tour: Tour, found: [Size]) -> Bool {
  every at, screen in found {
    tour.ends_at(screen) or any earlier in 0..at { tour.leads(screen, found[earlier]) }
  }
}

// No button leads into these screens.
spec fn has_every_source(tour: Tour, found: [Size]) -> Bool {
  every from: Size {
    if tour.ends_at(from) or any to in found { tour.leads(from, to) } { found.has(from) }
  }
}

proof fn search_from_endings_is_exact(tour: Tour, found: [Size]) {
  require spreads_from_endings(tour, found), has_every_source(tour, found)
  claim every screen in 0..tour.screens.size { found.has(screen) == tour.can_finish(screen) }

  enough = Clicks { count: found.size }
  prove every at, screen in found { tour.finishes_within(screen, enough.count) } by {
    found_finishes(tour, found, at, found.size)
  }

  prove every screen in 0..tour.screens.size {
    every clicks: Clicks {
      if tour.finishes_within(screen, clicks.count) { found.has(screen) }
    }
  } by {
    finishing_is_found(tour, found, screen, clicks.count)
  }
}

proof fn found_finishes(tour: Tour, found: [Size], at: Int, clicks: Int) {
  require spreads_from_endings(tour, found), 0 <= at < found.size, at <= clicks
  claim tour.finishes_within(found[at], clicks)
  decreases at

  prove every earlier in 0..at { tour.finishes_within(found[earlier], clicks - 1) } by {
    found_finishes(tour, found, earlier, clicks - 1)
  }
}

proof fn finishing_is_found(tour: Tour, found: [Size], screen: Size, clicks: Int) {
  require has_every_source(tour, found)
  claim if tour.finishes_within(screen, clicks) { found.has(screen) }
  decreases clicks

  if clicks > 0 {
    prove every to in 0..tour.screens.size {
      if tour.finishes_within(to, clicks - 1) { found.has(to) }
    } by {
      finishing_is_found(tour, found, to, clicks - 1)
    }
  }
}

pub proof fn click_extends_reach(tour: Tour, from: Int, to: Int) {
  require tour.can_reach(from), tour.leads(from, to)
  claim tour.can_reach(to)

  prove every clicks: Clicks {
    if tour.reaches_within(from, clicks.count) { tour.can_reach(to) }
  } by {
    one_more = Clicks { count: max(clicks.count, 0) + 1 }
    prove tour.reaches_within(from, one_more.count - 1)
    prove tour.reaches_within(to, one_more.count)
  }
}
