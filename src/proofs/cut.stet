// What follows from the rules of a cut.
part of cut

// The rules leave no choice, so a refusal can't be the fault of a poor one.
proof fn exact_cut_is_unique(a: Cut, b: Cut, whole: Tour, features: [Text]) {
  require a.is_exact(whole, features), b.is_exact(whole, features)
  claim a == b

  prove every screen: Size { a.kept.has(screen) == b.kept.has(screen) }

  selection_is_unique(whole, a.kept, b.kept)
  prove every now, was in a.kept { a.tour.screens[now] == b.tour.screens[now] } by {
    rerouted_screen_is_unique(a.tour.screens[now], b.tour.screens[now], whole, was, a.kept)
  }
}

proof fn selection_is_unique(whole: Tour, a: [Size], b: [Size]) {
  require whole.is_selection(a), whole.is_selection(b)
  require every screen: Size { a.has(screen) == b.has(screen) }
  claim a == b
  decreases a.size

  prove if a.last() is some(last) { b.has(last) }
  prove if b.last() is some(last) { a.has(last) }

  if a.size > 0 {
    prove a.last() == b.last()
    selection_is_unique(whole, a[..a.size - 1], b[..b.size - 1])
  }
}

proof fn rerouted_screen_is_unique(a: Screen, b: Screen, whole: Tour, from: Size, kept: [Size]) {
  require takes_detours(a, whole, from, kept), is_rerouted(a, whole.screens[from], kept)
  require takes_detours(b, whole, from, kept), is_rerouted(b, whole.screens[from], kept)
  require whole.is_selection(kept)
  claim a == b

  prove every i, was in whole.screens[from].buttons { a.buttons[i] == b.buttons[i] } by {
    retargeted_button_is_unique(a.buttons[i], b.buttons[i], was, from, Routes {
      whole,
      kept,
      role: was.role,
    })
  }
}

proof fn retargeted_button_is_unique(
  a: Button,
  b: Button,
  was: Button,
  from: Size,
  routes: Routes,
) {
  require is_retargeted(a, was, routes.kept), takes_detour(a, was, from, routes)
  require is_retargeted(b, was, routes.kept), takes_detour(b, was, from, routes)
  require routes.whole.is_selection(routes.kept)
  claim a == b
}

proof fn exact_cut_is_harmless(left: Cut, whole: Tour, features: [Text]) {
  require left.is_exact(whole, features), left.kept[start] == start
  claim left.breaks_no_click(whole)
  claim left.reveals_nothing(whole)

  prove every now, was in left.kept {
    every button: Int {
      left.tour.screens[now].can_click(button) == whole.screens[was].can_click(button)
    }
  } by {
    same_buttons_take_clicks(left.tour.screens[now], whole.screens[was], left.kept, button)
  }

  prove every now, was in left.kept {
    every clicks: tour.Clicks {
      if left.tour.reaches_within(now, clicks.count) { whole.can_reach(was) }
    }
  } by {
    reached_was_reachable(left, whole, features, now, clicks.count)
  }
}

proof fn same_buttons_take_clicks(now: Screen, was: Screen, kept: [Size], button: Int) {
  require is_rerouted(now, was, kept)
  claim now.can_click(button) == was.can_click(button)

  prove every x: Int {
    every y: Int {
      now.takes_click(button, x, y) == was.takes_click(button, x, y)
    }
  }
}

proof fn reached_was_reachable(left: Cut, whole: Tour, features: [Text], now: Size, clicks: Int) {
  require left.is_exact(whole, features), left.kept[start] == start, now < left.kept.size
  claim if left.tour.reaches_within(now, clicks) { whole.can_reach(left.kept[now]) }
  decreases clicks

  if clicks > 0 {
    prove every from in 0..left.kept.size {
      if left.tour.leads(from, now) and left.tour.reaches_within(from, clicks - 1) {
        whole.can_reach(left.kept[now])
      }
    } by {
      reached_was_reachable(left, whole, features, from, clicks - 1)
      click_had_a_route(left, whole, features, from, now)
    }
  }
}

proof fn click_had_a_route(left: Cut, whole: Tour, features: [Text], from: Size, to: Size) {
  require left.is_exact(whole, features), from < left.kept.size, to < left.kept.size
  require left.tour.leads(from, to), whole.can_reach(left.kept[from])
  claim whole.can_reach(left.kept[to])

  (now, was) = (left.tour.screens[from], whole.screens[left.kept[from]])
  prove every i, button in now.buttons {
    if button.target == to and now.can_click(i) { whole.can_reach(left.kept[to]) }
  } by {
    same_buttons_take_clicks(now, was, left.kept, i)
    if was.buttons[i].target is some(before) {
      tour.click_extends_reach(whole, left.kept[from], before)
      routes = Routes { whole, kept: left.kept, role: was.buttons[i].role }
      prove every clicks: Size {
        if routes.joins(before, left.kept[to], clicks) { whole.can_reach(left.kept[to]) }
      } by {
        route_extends_reach(routes, before, left.kept[to], clicks)
      }
    }
  }
}

proof fn route_extends_reach(routes: Routes, screen: Size, survivor: Size, clicks: Size) {
  require routes.whole.can_reach(screen), routes.joins(screen, survivor, clicks)
  claim routes.whole.can_reach(survivor)
  decreases clicks

  if not routes.kept.has(screen) {
    prove every to in 0..routes.whole.screens.size {
      if routes.whole.leads_by(routes.role, screen, to) and routes.joins(to, survivor, clicks - 1) {
        routes.whole.can_reach(survivor)
      }
    } by {
      tour.click_extends_reach(routes.whole, screen, to)
      route_extends_reach(routes, to, survivor, clicks - 1)
    }
  }
}
