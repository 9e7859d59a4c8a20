// Why cutting again, without the screens that are out of reach, changes nothing for a viewer.
part of prune

// Whether both are cuts of the tour, and `left` keeps just the screens that `full` reaches.
spec fn is_recut(left: Cut, full: Cut, whole: Tour, request: Request) -> Bool {
  left.is_rewired(whole, request)
    and full.is_rewired(whole, request)
    and full.kept[start] == start
    and every was: Size { left.kept.has(was) == full.reaches(was) }
}

// Whether `after` is `before`, with some of its survivors removed too.
spec fn keeps_less(after: Paths, before: Paths) -> Bool {
  after == Paths { ..before, kept: after.kept }
    and every screen in after.kept { before.kept.has(screen) }
}

proof fn path_remains(before: Paths, after: Paths, screen: Size, survivor: Size, clicks: Int) {
  require keeps_less(after, before), after.kept.has(survivor)
  claim if before.joins(screen, survivor, clicks) { after.joins(screen, survivor, clicks) }
  decreases clicks

  if clicks > 0 {
    prove every to in 0..before.whole.screens.size {
      if before.joins(to, survivor, clicks - 1) { after.joins(to, survivor, clicks - 1) }
    } by {
      path_remains(before, after, to, survivor, clicks - 1)
    }
  }
}

// Whether fewer than `clicks` clicks led from the screen to a survivor that's now pruned.
spec fn met_pruned(before: Paths, after: Paths, screen: Size, clicks: Int) -> Bool {
  clicks > 0 and any pruned in before.kept {
    not after.kept.has(pruned) and before.joins(screen, pruned, clicks - 1)
  }
}

// A path that pruning opens is longer than one to the first pruned screen on it.
proof fn new_path_is_longer(
  before: Paths,
  after: Paths,
  screen: Size,
  survivor: Size,
  clicks: Int,
) {
  require keeps_less(after, before), after.joins(screen, survivor, clicks)
  claim before.joins(screen, survivor, clicks) or met_pruned(before, after, screen, clicks)
  decreases clicks

  if not before.kept.has(screen) {
    prove every to in 0..before.whole.screens.size {
      if before.whole.leads_by(before.role, screen, to) and after.joins(to, survivor, clicks - 1) {
        before.joins(screen, survivor, clicks) or met_pruned(before, after, screen, clicks)
      }
    } by {
      new_path_is_longer(before, after, to, survivor, clicks - 1)
    }
  }
}

// No pruned screen was nearer than the old detour's end, so no new path is as near.
proof fn detour_remains(
  before: Paths,
  after: Paths,
  removed: Size,
  from: Size,
  was: Size?,
  now: Size?,
) {
  require keeps_less(after, before), after.kept.has(from)
  require before.is_detour(removed, from, was), after.is_detour(removed, from, now)
  require if was is some(survivor) { after.kept.has(survivor) }
  claim now == was

  if was is some(survivor) {
    prove every clicks: Size {
      if before.joins(removed, survivor, clicks) { after.joins(removed, survivor, clicks) }
    } by {
      path_remains(before, after, removed, survivor, clicks)
    }
  }

  if now is some(survivor) {
    prove every clicks: Size {
      if after.joins(removed, survivor, clicks) {
        before.joins(removed, survivor, clicks) or met_pruned(before, after, removed, clicks)
      }
    } by {
      new_path_is_longer(before, after, removed, survivor, clicks)
    }
  }
}

// A click leads to the same screen after pruning. That screen is in reach in `full`, so it's kept,
// and neither the button's route nor its detour changes.
proof fn click_remains(
  left: Cut,
  full: Cut,
  whole: Tour,
  request: Request,
  now: Size,
  then: Size,
  i: Size,
) {
  require is_recut(left, full, whole, request)
  require now < left.kept.size, then < full.kept.size, left.kept[now] == full.kept[then]
  require i < full.tour.screens[then].buttons.size, full.tour.screens[then].can_click(i)
  claim left.tour.screens[now].can_click(i)
  claim left.tour.screens[now].buttons.get(i) is some(own)
    and cut.old_target(own, left.kept)
      == cut.old_target(full.tour.screens[then].buttons[i], full.kept)

  from = left.kept[now]
  (was, own, button) = (
    whole.screens[from].buttons[i],
    left.tour.screens[now].buttons[i],
    full.tour.screens[then].buttons[i],
  )
  if button.target is some(to) {
    tour.click_extends_reach(full.tour, then, to)
    prove left.kept.has(full.kept[to])
  }

  before = Paths { whole, kept: full.kept, role: was.role }
  after = Paths { whole, kept: left.kept, role: was.role }
  (earlier, later) = (cut.old_target(button, full.kept), cut.old_target(own, left.kept))
  if was.target is some(removed)
      and before.is_detour(removed, from, earlier)
      and after.is_detour(removed, from, later) {
    detour_remains(before, after, removed, from, earlier, later)
  }
}

proof fn pruning_changes_no_click(left: Cut, full: Cut, whole: Tour, request: Request) {
  require is_recut(left, full, whole, request)
  claim clicks_alike(left, full)

  prove every now, was in left.kept {
    every then, same in full.kept {
      every i, button in full.tour.screens[then].buttons {
        if was == same and full.tour.screens[then].can_click(i) {
          left.tour.screens[now].can_click(i)
            and left.tour.screens[now].buttons.get(i) is some(own)
            and cut.old_target(own, left.kept) == cut.old_target(button, full.kept)
        }
      }
    }
  } by {
    click_remains(left, full, whole, request, now, then, i)
  }
}

proof fn all_are_still_reached(left: Cut, full: Cut, whole: Tour, request: Request) {
  require is_recut(left, full, whole, request), clicks_alike(left, full)
  claim every now in 0..left.kept.size { left.tour.can_reach(now) }

  prove every then, was in full.kept {
    every clicks: tour.Clicks {
      if full.tour.reaches_within(then, clicks.count) { left.reaches(was) }
    }
  } by {
    is_still_reached(left, full, whole, request, then, clicks.count)
  }
}

proof fn is_still_reached(
  left: Cut,
  full: Cut,
  whole: Tour,
  request: Request,
  then: Size,
  clicks: Int,
) {
  require is_recut(left, full, whole, request), clicks_alike(left, full), then < full.kept.size
  claim if full.tour.reaches_within(then, clicks) { left.reaches(full.kept[then]) }
  decreases clicks

  if clicks > 0 {
    prove every from in 0..full.kept.size {
      if full.tour.leads(from, then) and full.tour.reaches_within(from, clicks - 1) {
        left.reaches(full.kept[then])
      }
    } by {
      is_still_reached(left, full, whole, request, from, clicks - 1)
      click_is_still_made(left, full, from, then)
    }
  }
}

proof fn click_is_still_made(left: Cut, full: Cut, from: Size, to: Size) {
  require clicks_alike(left, full), from < full.kept.size, to < full.kept.size
  require full.tour.leads(from, to), left.reaches(full.kept[from])
  claim left.reaches(full.kept[to])

  prove every now in 0..left.kept.size {
    every next in 0..left.kept.size {
      if left.tour.can_reach(now) and left.tour.leads(now, next) { left.tour.can_reach(next) }
    }
  } by {
    tour.click_extends_reach(left.tour, now, next)
  }
}
