// Why the rules of a cut leave no choice, so that a refusal can't be the fault of a poor one.
part of cut

proof fn exact_cut_is_unique(a: Cut, b: Cut, whole: Tour, features: [Text]) {
  require a.is_exact(whole, features), b.is_exact(whole, features)
  claim a == b

  prove every screen: Size { a.kept.has(screen) == b.kept.has(screen) }

  selection_is_unique(whole, a.kept, b.kept)
  prove every now, was in a.kept { a.tour.screens[now] == b.tour.screens[now] } by {
    rerouted_screen_is_unique(a.tour.screens[now], b.tour.screens[now], whole, was, a.kept)
  }
}

proof fn selection_is_unique(whole: Tour, a: [Size], b: [Size]) {
  require whole.is_selection(a), whole.is_selection(b)
  require every screen: Size { a.has(screen) == b.has(screen) }
  claim a == b
  decreases a.size

  prove if a.last() is some(last) { b.has(last) }
  prove if b.last() is some(last) { a.has(last) }

  if a.size > 0 {
    prove a.last() == b.last()
    selection_is_unique(whole, a[..a.size - 1], b[..b.size - 1])
  }
}

proof fn rerouted_screen_is_unique(a: Screen, b: Screen, whole: Tour, from: Size, kept: [Size]) {
  require takes_detours(a, whole, from, kept), is_rerouted(a, whole.screens[from], kept)
  require takes_detours(b, whole, from, kept), is_rerouted(b, whole.screens[from], kept)
  require whole.is_selection(kept)
  claim a == b

  prove every i, was in whole.screens[from].buttons { a.buttons[i] == b.buttons[i] } by {
    retargeted_button_is_unique(a.buttons[i], b.buttons[i], was, from, Routes {
      whole,
      kept,
      role: was.role,
    })
  }
}

proof fn retargeted_button_is_unique(
  a: Button,
  b: Button,
  was: Button,
  from: Size,
  routes: Routes,
) {
  require is_retargeted(a, was, routes.kept), takes_detour(a, was, from, routes)
  require is_retargeted(b, was, routes.kept), takes_detour(b, was, from, routes)
  require routes.whole.is_selection(routes.kept)
  claim a == b
}
