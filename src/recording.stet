// Makes a demo from a recording: a tour.json, and a picture for each screen.
import json { Json }
import ./demo { Demo }
import ./film { Film }
import ./geometry { Area, Coordinate, Dimensions, Side }
import ./picture { Picture }
import ./tour { Button, Feature, Role, Screen, Tour }

data Recording is Json { screens: List<RecordedScreen> }

data RecordedScreen {
  name: Text,
  picture: Text,
  features: List<Feature> = [],
  required: Bool = false,
  ending: Bool = false,
  buttons: List<RecordedButton> = [],
}

data RecordedButton {
  label: Text,
  role: Role = :link,
  to: Text?,
  x: Coordinate,
  y: Coordinate,
  width: Side,
  height: Side,
}

pub data Mistake { message: Text }

// `load` is given each picture's name, as it's written in the recording.
pub fn pack<E>(source: [u8], load: fn(Str) -> Picture fails E) -> Demo {
  claim if succeeds { result.tour.has_distinct_names() }

  // It's read strictly, since a screen whose "features" was misspelled would survive their cut.
  recording = json.decode_strict<Recording>(source) catch e { fail Mistake { message: "{e}" } }
  if recording.screens.is_empty() { fail Mistake { message: "there are no screens" } }
  positions = positions_by_name(recording.screens)
  pictures = recording.screens.map(screen => load(screen.picture))
  dimensions = pictures[0].dimensions
  for index, picture in pictures {
    if picture.dimensions != dimensions {
      sizes = "its picture is {picture.dimensions.label()}, and the first is {dimensions.label()}"
      fail recording.screens[index].mistake(sizes)
    }
  }

  screens = recording.screens.map(screen => Screen {
    name: screen.name,
    features: screen.features,
    is_required: screen.required,
    is_ending: screen.ending,
    buttons: screen.buttons.map(button => screen.resolve(button, positions, dimensions)),
  })

  Demo { tour: Tour { screens }, film: Film.of(dimensions, pictures) }
}

fn positions_by_name(screens: [RecordedScreen]) -> Map<Text, Size> {
  claim succeeds == screens.all_distinct(screen => screen.name)

  var positions = Map<Text, Size>()
  for index, screen in screens {
    invariant every name: Text {
      positions.has(name) == any earlier in 0..index { screens[earlier].name == name }
    }

    if positions.has(screen.name) { fail screen.mistake("another screen has that name") }
    positions[screen.name] = index
  }

  positions
}

fn RecordedScreen.resolve(
  self,
  button: RecordedButton,
  positions: Map<Text, Size>,
  dimensions: Dimensions,
) -> Button {
  (right, bottom) = (button.x + button.width, button.y + button.height)
  if right > dimensions.width or bottom > dimensions.height {
    fail @mistake("the button \"{button.label}\" goes past the edge")
  }

  var target: Size? = none
  if button.to is some(name) {
    target = positions.get(name)
      else fail @mistake("the button \"{button.label}\" leads to \"{name}\", which isn't a screen")
  }

  area = Area { left: button.x, top: button.y, right, bottom }
  Button { label: button.label, area, role: button.role, target }
}

fn RecordedScreen.mistake(self, problem: Str) -> Mistake {
  Mistake { message: "screen \"{@name}\": {problem}" }
}
