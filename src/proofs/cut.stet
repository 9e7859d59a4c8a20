// What follows from the rules of a cut.
part of cut

// The rules leave no choice, so a refusal can't be the fault of a poor one.
proof fn exact_cut_is_unique(a: Cut, b: Cut, whole: Tour, request: Request) {
  require a.is_exact(whole, request), b.is_exact(whole, request)
  claim a == b

  selection_is_unique(whole, a.kept, b.kept)
}

proof fn selection_is_unique(whole: Tour, a: [Size], b: [Size]) {
  require whole.is_selection(a), whole.is_selection(b)
  require every screen: Size { a.has(screen) == b.has(screen) }
  claim a == b
  decreases a.size

  if a.size > 0 { selection_is_unique(whole, a[..a.size - 1], b[..b.size - 1]) }
}

pub proof fn rewired_cut_is_harmless(left: Cut, whole: Tour, request: Request) {
  require whole.has_distinct_names(), request.suits(whole)
  require left.is_rewired(whole, request), left.kept[start] == start
  claim left.breaks_no_click(whole)
  claim left.reveals_nothing(whole)

  prove every now, was in left.kept {
    every clicks: tour.Clicks {
      if left.tour.reaches_within(now, clicks.count) { whole.can_reach(was) }
    }
  } by {
    reached_was_reachable(left, whole, request, now, clicks.count)
  }
}

proof fn reached_was_reachable(left: Cut, whole: Tour, request: Request, now: Size, clicks: Int) {
  require whole.has_distinct_names(), request.suits(whole)
  require left.is_rewired(whole, request), left.kept[start] == start, now < left.kept.size
  claim if left.tour.reaches_within(now, clicks) { whole.can_reach(left.kept[now]) }
  decreases clicks

  if clicks > 0 {
    prove every from in 0..left.kept.size {
      if left.tour.leads(from, now) and left.tour.reaches_within(from, clicks - 1) {
        whole.can_reach(left.kept[now])
      }
    } by {
      reached_was_reachable(left, whole, request, from, clicks - 1)
      click_had_a_path(left, whole, request, from, now)
    }
  }
}

proof fn click_had_a_path(left: Cut, whole: Tour, request: Request, from: Size, to: Size) {
  require whole.has_distinct_names(), request.suits(whole)
  require left.is_rewired(whole, request), from < left.kept.size, to < left.kept.size
  require left.tour.leads(from, to), whole.can_reach(left.kept[from])
  claim whole.can_reach(left.kept[to])

  (now, was) = (left.tour.screens[from], whole.screens[left.kept[from]])
  prove every i, button in now.buttons {
    if button.target == to and now.can_click(i) { whole.can_reach(left.kept[to]) }
  } by {
    if was.buttons[i].target is some(before) {
      tour.click_extends_reach(whole, left.kept[from], before)
      destinations_are_as_named(request, whole, before, left.kept[to])
      paths = Paths { whole, kept: left.kept, role: was.buttons[i].role }
      prove every clicks: Size {
        if paths.joins(before, left.kept[to], clicks) { whole.can_reach(left.kept[to]) }
      } by {
        path_extends_reach(paths, before, left.kept[to], clicks)
      }
    }
  }
}

proof fn path_extends_reach(paths: Paths, screen: Size, survivor: Size, clicks: Size) {
  require paths.whole.can_reach(screen), paths.joins(screen, survivor, clicks)
  claim paths.whole.can_reach(survivor)
  decreases clicks

  if not paths.kept.has(screen) {
    prove every to in 0..paths.whole.screens.size {
      if paths.whole.leads_by(paths.role, screen, to) and paths.joins(to, survivor, clicks - 1) {
        paths.whole.can_reach(survivor)
      }
    } by {
      tour.click_extends_reach(paths.whole, screen, to)
      path_extends_reach(paths, to, survivor, clicks - 1)
    }
  }
}
