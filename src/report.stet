// What the commands print.
import printf
import ./cut { Refusal }
import ./demo { Demo }
import ./film { Frame }
import ./tour { Button, Screen, Tour }
import ./trim { Trimmed }

pub fn summary(shown: Demo, file_size: Size) -> Text {
  screens = shown.tour.screens.size.with_noun("screen")
  lines(["{screens} of {shown.film.dimensions.label()}, in {file_size.with_noun("byte")}."])
}

pub fn contents(shown: Demo) -> Text {
  var report = ""
  for index, screen in shown.tour.screens {
    storage = storage_of(shown.film.frames[index], shown.tour)
    is_clickable = screen.clickable()
    buttons = List.filled_by(screen.buttons.size, at => {
      button = screen.buttons[at]
      mark = if is_clickable[at] { "" } else { " (covered)" }
      "{label_of(button)}{mark} -> {target_of(button, shown.tour)}"
    })

    report.add(section("{screen.name}{marks_of(screen)}, stored {storage}", buttons))
  }

  report
}

pub fn refusal(reason: Refusal) -> Text {
  (problem, names) = match reason {
    :unknown_features(names) => ("no screen has these features", names)
    :removes_required(names) => ("the cut would remove these required screens", names)
    :strands_required(names) =>
      ("after the cut, nothing would lead to these required screens", names)
  }

  "{problem}: {names.join(", ")}"
}

pub fn savings(whole: Demo, whole_size: Size, trimmed: Trimmed, trimmed_size: Size) -> Text {
  screens = "{trimmed.kept.size.with_commas()} of {whole.tour.screens.size.with_noun("screen")}"
  comparison = if trimmed_size < whole_size { "down from" } else { "which isn't smaller than" }
  "Kept {screens}, in {trimmed_size.with_noun("byte")}, {comparison} {whole_size.with_commas()}.\n"
}

// The screens that a cut removed or rebuilt, and the buttons that it changed.
pub fn edits(whole: Demo, trimmed: Trimmed) -> Text {
  survivors = Set.of(trimmed.kept)
  (before, after) = (whole.tour, trimmed.demo.tour)
  var rebuilt = List<Text>(), redirected = List<Text>(), disabled = List<Text>()
  for now, was in trimmed.kept {
    screen = after.screens[now]
    if whole.film.frames[was].base is some(base) and not survivors.has(base) {
      storage = storage_of(trimmed.demo.film.frames[now], after)
      rebuilt.push("{screen.name}: was over {before.screens[base].name}, now stored {storage}")
    }

    for index, button in screen.buttons {
      old_target = before.screens[was].buttons[index].target else continue
      if survivors.has(old_target) { continue }
      line = "{screen.name}: {label_of(button)} led to {before.screens[old_target].name}"
      match button.target {
        some(target) => redirected.push("{line}, now to {after.screens[target].name}")
        none => disabled.push(line)
      }
    }
  }

  removed = before.names(before.indexes_where(index => not survivors.has(index)))
  listing("Removed screens", removed)
    + listing("Rebuilt screens, which may still show parts of removed ones", rebuilt)
    + listing("Redirected buttons", redirected)
    + listing("Disabled buttons", disabled)
}

// The dead ends, and the screens that a viewer can't get to.
pub fn warnings(checked: Tour) -> Text {
  dead_ends = checked.dead_ends().map(index => {
    screen = checked.screens[index]
    has_way_out = checked.targets(index).any(target => target != index)
    "{screen.name}: {if has_way_out { "no way to an ending" } else { "no way out" }}"
  })

  (if dead_ends.is_empty() { "No dead ends.\n" } else { listing("Dead ends", dead_ends) })
    + listing("Screens that can't be reached", checked.names(checked.unreachable()))
}

fn marks_of(screen: Screen) -> Text {
  var marks = screen.features.map(feature => "#{feature}")
  if screen.is_required { marks.push("required") }
  if screen.is_ending { marks.push("ending") }
  if marks.is_empty() { "" } else { " ({marks.join(", ")})" }
}

fn storage_of(frame: Frame, names: Tour) -> Text {
  base = frame.base else return "whole"
  "as {frame.patches.size.with_noun("rectangle")} over {names.screens[base].name}"
}

fn label_of(button: Button) -> Text { "{button.role.name} \"{button.label}\"" }

fn target_of(button: Button, names: Tour) -> Text {
  names.screens[button.target else return "(disabled)"].name
}

fn listing(title: Str, items: [Text]) -> Text {
  if items.is_empty() { "" } else { section("{title} ({items.size.with_commas()}):", items) }
}

fn section(heading: Str, items: [Text]) -> Text {
  lines([heading]) + lines(items.map(item => "  {item}"))
}

// Names and labels come from a file, so they mustn't be able to control the terminal.
fn lines(texts: [Text]) -> Text {
  texts.map(text => printf.replace_control_chars(text) + "\n").join("")
}
