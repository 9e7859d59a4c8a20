// Removes the survivors that a viewer can't get to.
part proofs/prune

import ./cut { Cut }
import ./detours { Paths }
import ./request { Request }
import ./tour { Tour, start }

// Whether `left` has just the screens that a viewer can get to in `full`, and still can get to
// each of them, and whether every click on them leads where it does in `full`.
pub spec fn is_pruned(left: Cut, full: Cut) -> Bool {
  (every was: Size { left.kept.has(was) == full.reaches(was) })
    and (every now in 0..left.kept.size { left.tour.can_reach(now) })
    and clicks_alike(left, full)
}

// Whether, on each screen that both keep, a button that can be clicked leads to the same screen.
pub spec fn clicks_alike(left: Cut, full: Cut) -> Bool {
  every now, was in left.kept {
    every then, same in full.kept {
      every i, button in full.tour.screens[then].buttons {
        if was == same and full.tour.screens[then].can_click(i) {
          left.tour.screens[now].can_click(i)
            and left.tour.screens[now].buttons.get(i) is some(own)
            and cut.old_target(own, left.kept) == cut.old_target(button, full.kept)
        }
      }
    }
  }
}

// Cuts the whole tour again, since a covered button may now have a detour through a pruned screen.
pub fn apply(whole: Tour, request: Request, full: Cut) -> Cut {
  proved require whole.has_distinct_names(), request.suits(whole)
  proved require full.is_exact(whole, request), full.strands_nothing(whole)
  claim result.is_rewired(whole, request)
  claim is_pruned(result, full)
  claim result.strands_nothing(whole)
  claim result.breaks_no_click(whole) and result.reveals_nothing(whole)

  pruned = Set.of(full.tour.unreachable().map(now => full.kept[now]))
  kept = whole.indexes_where(was => not request.bans(whole.screens[was]) and not pruned.has(was))
  prove every was: Size { kept.has(was) == full.reaches(was) }
  spec no_clicks = tour.Clicks { count: 0 }
  prove full.tour.reaches_within(start, no_clicks.count) and kept.has(start)
  left = Cut { tour: cut.with_only(whole, request, kept), kept }
  proof pruning_changes_no_click(left, full, whole, request)
  proof all_are_still_reached(left, full, whole, request)
  proof cut.rewired_cut_is_harmless(left, whole, request)
  left
}
