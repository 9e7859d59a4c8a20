// What the commands print.
import printf
import ./demo { Demo }
import ./film { Frame }
import ./tour { Button, Screen, Tour }

pub fn summary(shown: Demo, file_size: Size) -> Text {
  screens = shown.tour.screens.size.with_noun("screen")
  lines(["{screens} of {shown.film.dimensions.label()}, in {file_size.with_noun("byte")}."])
}

pub fn contents(shown: Demo) -> Text {
  var report = ""
  for index, screen in shown.tour.screens {
    storage = storage_of(shown.film.frames[index], shown.tour)
    buttons = screen.buttons.map(button => "{label_of(button)} -> {target_of(button, shown.tour)}")
    report.add(section("{screen.name}{marks_of(screen)}, stored {storage}", buttons))
  }

  report
}

// The dead ends, and the screens that a viewer can't get to.
pub fn warnings(checked: Tour) -> Text {
  dead_ends = checked.dead_ends().map(index => {
    screen = checked.screens[index]
    has_way_out = screen.buttons.any(button => button.target is some(target) and target != index)
    "{screen.name}: {if has_way_out { "no way to an ending" } else { "no way out" }}"
  })

  (if dead_ends.is_empty() { "No dead ends.\n" } else { listing("Dead ends", dead_ends) })
    + listing("Screens that can't be reached", checked.names(checked.unreachable()))
}

fn marks_of(screen: Screen) -> Text {
  var marks = screen.features.map(feature => "#{feature}")
  if screen.is_required { marks.push("required") }
  if screen.is_ending { marks.push("ending") }
  if marks.is_empty() { "" } else { " ({marks.join(", ")})" }
}

fn storage_of(frame: Frame, names: Tour) -> Text {
  base = frame.base else return "whole"
  "as {frame.patches.size.with_noun("rectangle")} over {names.screens[base].name}"
}

fn label_of(button: Button) -> Text { "{button.role.name} \"{button.label}\"" }

fn target_of(button: Button, names: Tour) -> Text {
  names.screens[button.target else return "(disabled)"].name
}

fn listing(title: Str, items: [Text]) -> Text {
  if items.is_empty() { "" } else { section("{title} ({items.size.with_commas()}):", items) }
}

fn section(heading: Str, items: [Text]) -> Text {
  lines([heading]) + lines(items.map(item => "  {item}"))
}

// Names and labels come from a file, so they mustn't be able to control the terminal.
fn lines(texts: [Text]) -> Text {
  texts.map(text => printf.replace_control_chars(text) + "\n").join("")
}
