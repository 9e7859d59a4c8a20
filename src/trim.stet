// Cuts features out of a whole demo: its screens, its buttons and its pixels.
import ./cut { Cut }
import ./demo { Demo }
import ./prune
import ./request { Request }
import ./tour { Tour }
import ./trim_pixels

// Screen `n` of the trimmed demo was screen `kept[n]` of the whole one.
pub data Trimmed { demo: Demo, kept: List<Size> }

// Whether the cut tour has just the screens and the buttons that it should.
pub spec fn is_due(left: Cut, whole: Tour, request: Request) -> Bool {
  if not request.should_prune { return left.is_exact(whole, request) }
  left.is_rewired(whole, request) and any full: Cut {
    full.is_exact(whole, request) and prune.is_pruned(left, full)
  }
}

// All that a client's demo has to be, given the whole one and what was asked.
pub spec fn Trimmed.is_faithful(self, whole: Demo, request: Request) -> Bool {
  if @demo.tour.screens.size != @kept.size { return false }
  left = Cut { tour: @demo.tour, kept: @kept }
  is_due(left, whole.tour, request)
    and left.strands_nothing(whole.tour)
    and left.breaks_no_click(whole.tour)
    and left.reveals_nothing(whole.tour)
    and @demo.film.dimensions == whole.film.dimensions
    and @demo.film.hides_nothing()
    and every now, was in @kept {
      every x: Int {
        every y: Int {
          @demo.film.color_at(now, x, y) == whole.film.color_at(was, x, y)
        }
      }
    }
}

pub fn without(whole: Demo, request: Request) -> Trimmed {
  proved require whole.tour.has_distinct_names()
  claim succeeds == cut.is_fair(whole.tour, request)
  claim if succeeds { result.is_faithful(whole, request) }
  claim if succeeds { result.demo.tour.has_distinct_names() }

  full = cut.apply(whole.tour, request)
  left = if request.should_prune { prune.apply(whole.tour, request, full) } else { full }
  film = trim_pixels.store(whole.film, left.kept)
  Trimmed { demo: Demo { tour: left.tour, film }, kept: left.kept }
}
