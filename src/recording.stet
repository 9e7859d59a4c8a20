// Makes a demo from a recording: a tour.json, and a picture for each screen.
import json { Json }
import ./demo { Demo }
import ./geometry { Area, Coordinate, Dimensions, Side }
import ./pack_pixels
import ./picture { Picture }
import ./tour { Button, Feature, Role, Screen, Tour }

data Recording is Json { screens: List<RecordedScreen> }

data RecordedScreen {
  name: Text,
  picture: Text,
  features: List<Feature> = [],
  required: Bool = false,
  ending: Bool = false,
  buttons: List<RecordedButton> = [],
}

data RecordedButton {
  label: Text,
  role: Role = :link,
  to: Text?,
  x: Coordinate,
  y: Coordinate,
  width: Side,
  height: Side,
}

pub data Mistake { message: Text }

// Whether the tour has the recorded screens and buttons, in order. A cut goes by their features.
spec fn Recording.describes(self, packed: Tour) -> Bool {
  packed.screens.size == @screens.size
    and every index, recorded in @screens { recorded.describes(packed.screens[index], @screens) }
}

spec fn RecordedScreen.describes(self, screen: Screen, screens: [RecordedScreen]) -> Bool {
  screen.name == @name
    and screen.features == @features
    and screen.is_required == @required
    and screen.is_ending == @ending
    and screen.buttons.size == @buttons.size
    and every at, button in @buttons { button.describes(screen.buttons[at], screens) }
}

spec fn RecordedButton.describes(self, button: Button, screens: [RecordedScreen]) -> Bool {
  area = button.area
  button.label == @label
    and button.role == @role
    and (area.left, area.top, area.width(), area.height()) == (@x, @y, @width, @height)
    and match button.target {
      none => @to is none
      some(target) => target < screens.size and @to == screens[target].name
    }
}

// Just the pictures of a recording, which can be read even if the rest has mistakes.
data Album is Json { screens: List<AlbumEntry> }
data AlbumEntry { picture: Text? }

// The pictures that a recording names, or none if it's too broken to tell. `pack` then says why.
pub fn picture_names(source: [u8]) -> List<Text> {
  album = json.decode<Album>(source) catch _ { return [] }
  album.screens.filter_map(screen => screen.picture)
}

// `load` is given each picture's name, as it's written in the recording.
pub fn pack<E>(source: [u8], load: fn(Str) -> Picture fails E) -> Demo {
  claim if succeeds { result.tour.has_distinct_names() }
  claim if succeeds { json.decode_strict<Recording>(source).describes(result.tour) }

  // It's read strictly, since a screen whose "features" was misspelled would survive their cut.
  recording = json.decode_strict<Recording>(source) catch e { fail Mistake { message: "{e}" } }
  if recording.screens.is_empty() { fail Mistake { message: "there are no screens" } }
  positions = positions_by_name(recording.screens)
  pictures = recording.screens.map(screen => load(screen.picture))
  dimensions = pictures[0].dimensions
  for index, picture in pictures {
    if picture.dimensions != dimensions {
      sizes = "its picture is {picture.dimensions.label()}, and the first is {dimensions.label()}"
      fail recording.screens[index].mistake(sizes)
    }
  }

  screens = recording.screens.map(screen => Screen {
    name: screen.name,
    features: screen.features,
    is_required: screen.required,
    is_ending: screen.ending,
    buttons: screen.buttons.map(button => screen.resolve(button, positions, dimensions)),
  })

  Demo { tour: Tour { screens }, film: pack_pixels.store(dimensions, pictures) }
}

spec fn are_positions(positions: Map<Text, Size>, screens: [RecordedScreen]) -> Bool {
  every name, index in positions { index < screens.size and screens[index].name == name }
}

fn positions_by_name(screens: [RecordedScreen]) -> Map<Text, Size> {
  claim succeeds == screens.all_distinct(screen => screen.name)
  claim if succeeds { are_positions(result, screens) }

  var positions = Map<Text, Size>()
  for index, screen in screens {
    invariant every name: Text {
      positions.has(name) == any earlier in 0..index { screens[earlier].name == name }
    }

    if positions.has(screen.name) { fail screen.mistake("another screen has that name") }
    positions[screen.name] = index
  }

  positions
}

fn RecordedScreen.resolve(
  self,
  button: RecordedButton,
  positions: Map<Text, Size>,
  dimensions: Dimensions,
) -> Button {
  claim if succeeds {
    every screens: List<RecordedScreen> {
      if are_positions(positions, screens) { button.describes(result, screens) }
    }
  }

  (right, bottom) = (button.x + button.width, button.y + button.height)
  if right > dimensions.width or bottom > dimensions.height {
    fail @mistake("the button \"{button.label}\" goes past the edge")
  }

  var target: Size? = none
  if button.to is some(name) {
    target = positions.get(name)
      else fail @mistake("the button \"{button.label}\" leads to \"{name}\", which isn't a screen")
  }

  area = Area { left: button.x, top: button.y, right, bottom }
  Button { label: button.label, area, role: button.role, target }
}

fn RecordedScreen.mistake(self, problem: Str) -> Mistake {
  Mistake { message: "screen \"{@name}\": {problem}" }
}
