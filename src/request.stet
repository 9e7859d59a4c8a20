// What's asked of a trim, and the mistakes in that which show before anything is cut.
import ./tour { Screen, Tour, start }

// Each list may be in any order, and have repeats.
pub data Request {
  features: List<Text> = [],  // to cut
  drops: List<Text> = [],     // the names of more screens to remove
}

// Each case has the names of the features or the screens that are at fault.
pub type Refusal =
  | unknown_features(List<Text>)
  | unknown_screens(List<Text>)
  | removes_required(List<Text>)
  | strands_required(List<Text>)

// Whether the screen is cut or dropped.
pub spec fn is_banned(screen: Screen, request: Request) -> Bool {
  request.drops.has(screen.name) or any feature in screen.features { request.features.has(feature) }
}

pub fn Request.bans(self, screen: Screen) -> Bool {
  claim result == is_banned(screen, self)

  @drops.has(screen.name) or screen.features.any(feature => @features.has(feature))
}

pub spec fn are_known(features: [Text], whole: Tour) -> Bool {
  every feature in features {
    any screen in whole.screens {
      any own in screen.features { own == feature }
    }
  }
}

// Whether all that it names is in the tour, and it spares the start and the required screens.
pub spec fn Request.suits(self, whole: Tour) -> Bool {
  are_known(@features, whole)
    and (every name in @drops {
      any screen in whole.screens { screen.name == name }
    })
    and every index, screen in whole.screens {
      if index == start or screen.is_required { not is_banned(screen, self) }
    }
}

pub fn Request.check(self, whole: Tour) {
  claim succeeds == @suits(whole)

  // A misspelled name would otherwise leave the feature or the screen in the client's demo.
  unknown = @features.filter(feature => {
    not whole.screens.any(screen => screen.features.any(own => own == feature))
  })

  if not unknown.is_empty() { fail Refusal.unknown_features(unknown) }
  var missing = @drops.filter(name => whole.index_of(name) is none).sorted()
  missing.dedup()
  if not missing.is_empty() { fail Refusal.unknown_screens(missing) }

  lost = whole.indexes_where(index => {
    (index == start or whole.screens[index].is_required) and @bans(whole.screens[index])
  })

  if not lost.is_empty() { fail Refusal.removes_required(whole.names(lost)) }
}
