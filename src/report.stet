// What the commands print.
import printf
import ./demo { Demo }
import ./film { Frame }
import ./glimpses { Glimpse }
import ./request { Refusal, Request, is_banned }
import ./tour { Button, Screen, Tour }
import ./trim { Trimmed }

pub fn summary(shown: Demo, file_size: Size) -> Text {
  screens = shown.tour.screens.size.with_noun("screen")
  lines(["{screens} of {shown.film.dimensions.label()}, in {file_size.with_noun("byte")}."])
}

pub fn contents(shown: Demo) -> Text {
  var report = List<Text>()
  for index, screen in shown.tour.screens {
    storage = storage_of(shown.film.frames[index], shown.tour)
    is_clickable = screen.clickable()
    buttons = List.filled_by(screen.buttons.size, at => {
      button = screen.buttons[at]
      mark = if is_clickable[at] { "" } else { " (covered)" }
      "{label_of(button)}{mark} -> {target_of(button, shown.tour)}"
    })

    report.append(section("{screen.name}{marks_of(screen)}, stored {storage}", buttons))
  }

  lines(report)
}

pub fn refusal(reason: Refusal) -> Text {
  (problem, names) = match reason {
    :unknown_features(names) => ("no screen has these features", names)
    :unknown_screens(names) => ("no screen has these names", names)
    :removes_required(names) => ("the cut would remove these required screens", names)
    :routes_from_survivors(names) =>
      ("these screens are routed, but neither cut nor dropped", names)
    :routes_to_banned(names) => ("a route leads to these screens, which are cut or dropped", names)
    :routes_to_unreachable(names) =>
      ("a route leads to these screens, which couldn't be reached before", names)
    :routes_disagree(names) => ("these screens are routed to more than one place", names)
    :strands_required(names) =>
      ("after the cut, nothing would lead to these required screens", names)
  }

  "{problem}: {names.join(", ")}"
}

// All that `trim` reports. The sizes are those of the two demos' files.
pub fn of_trim(
  whole: Demo,
  whole_size: Size,
  request: Request,
  trimmed: Trimmed,
  trimmed_size: Size,
) -> Text {
  proved require whole.tour.is_selection(trimmed.kept)
  claim any search_for_glimpses(_, _, _) returned glimpsed {
    result.contains(glimpsed) and lists_glimpses(glimpsed, whole, request, trimmed.kept)
  }

  claim any warnings(_) returned ending {
    result.ends_with(ending) and utf8_chars(ending) == as_printed(due_warnings(trimmed.demo.tour))
  }

  opening = savings(whole, whole_size, trimmed, trimmed_size)
    + removed_screens(whole.tour, request, trimmed.kept)
  glimpsed = search_for_glimpses(whole, request, trimmed.kept)
  text = opening + glimpsed + repairs(whole, request, trimmed) + warnings(trimmed.demo.tour)
  prove appears_at(text, glimpsed, opening.size)
  text
}

fn savings(whole: Demo, whole_size: Size, trimmed: Trimmed, trimmed_size: Size) -> Text {
  screens = "{trimmed.kept.size.with_commas()} of {whole.tour.screens.size.with_noun("screen")}"
  comparison = if trimmed_size < whole_size { "down from" } else { "which isn't smaller than" }
  "Kept {screens}, in {trimmed_size.with_noun("byte")}, {comparison} {whole_size.with_commas()}.\n"
}

fn removed_screens(whole: Tour, request: Request, kept: [Size]) -> Text {
  survivors = Set.of(kept)
  removed = whole.indexes_where(index => not survivors.has(index)).map(index => {
    screen = whole.screens[index]
    screen.name + if request.bans(screen) { "" } else { " (pruned)" }
  })

  lines(listing("Removed screens", removed))
}

// The screens that a cut rebuilt, the buttons that it changed, and the routes that it had no use
// for.
fn repairs(whole: Demo, request: Request, trimmed: Trimmed) -> Text {
  changed = changed_buttons(whole.tour, trimmed)
  redirected = changed.filter(change => change.leads_to is not none)
  disabled = changed.filter(change => change.leads_to is none)
  lines(
    listing("Rebuilt screens", rebuilt_screens(whole, trimmed))
      + listing("Redirected buttons", redirected.map(change => change.line(whole.tour)))
      + listing("Disabled buttons", disabled.map(change => change.line(whole.tour)))
      + listing("Unused routes", unused_routes(whole.tour, request, changed))
  )
}

// A line for each survivor whose base was removed.
fn rebuilt_screens(whole: Demo, trimmed: Trimmed) -> List<Text> {
  (screens, survivors) = (whole.tour.screens, Set.of(trimmed.kept))
  var rebuilt = List<Text>()
  for now, was in trimmed.kept {
    if whole.film.frames[was].base is some(base) and not survivors.has(base) {
      storage = storage_of(trimmed.demo.film.frames[now], trimmed.demo.tour)
      rebuilt.push("{screens[was].name}: was over {screens[base].name}, now stored {storage}")
    }
  }

  rebuilt
}

// A survivor's button that led to a removed screen. All of its numbers are positions in the whole
// tour, and `leads_to` is none if it's now disabled.
data ChangedButton { screen: Size, button: Size, led_to: Size, leads_to: Size? }

fn changed_buttons(whole: Tour, trimmed: Trimmed) -> List<ChangedButton> {
  survivors = Set.of(trimmed.kept)
  var changed = List<ChangedButton>()
  for now, was in trimmed.kept {
    for at, button in trimmed.demo.tour.screens[now].buttons {
      led_to = whole.screens[was].buttons[at].target else continue
      if survivors.has(led_to) { continue }
      leads_to = button.target.map(target => trimmed.kept[target])
      changed.push(ChangedButton { screen: was, button: at, led_to, leads_to })
    }
  }

  changed
}

fn ChangedButton.line(self, whole: Tour) -> Text {
  screen = whole.screens[@screen]
  past = "{screen.name}: {label_of(screen.buttons[@button])} led to {whole.screens[@led_to].name}"
  if @leads_to is some(target) { "{past}, now to {whole.screens[target].name}" } else { past }
}

fn unused_routes(whole: Tour, request: Request, changed: [ChangedButton]) -> List<Text> {
  var unused = request.destinations(whole)
  for change in changed {
    if unused[change.led_to] == change.leads_to { unused[change.led_to] = none }
  }

  var routes = List<Text>()
  for from, destination in unused {
    if destination is some(to) {
      routes.push("{whole.screens[from].name}={whole.screens[to].name}")
    }
  }

  routes
}

// Whether the text lists just the survivors that share a square with a banned screen.
pub spec fn lists_glimpses(text: [u8], whole: Demo, request: Request, kept: [Size]) -> Bool {
  screens = whole.tour.screens
  banned = range_list(0, screens.size).filter(index => is_banned(screens[index], request))
  any found: List<Glimpse> {
    items = found.map(glimpse => due_glimpse_line(glimpse, whole.tour))
    glimpses.are_exact(found, whole.film, kept, banned)
      and utf8_chars(text) == as_printed(listed("Screens that show parts of removed ones", items))
  }
}

pub spec fn due_glimpse_line(glimpse: Glimpse, whole: Tour) -> [u8] {
  count = decimal_with_commas(glimpse.square_count)
    + if glimpse.square_count == 1 { " square" } else { " squares" }
  name_at(whole, glimpse.survivor)
    + ": "
    + count
    + " of "
    + name_at(whole, glimpse.banned)
    + ", within "
    + glimpse.bounds.label()
}

// Lists the survivors that show parts of banned screens. Unlike the rest of the report, this is
// costly, since it draws every screen and compares them square by square.
pub fn search_for_glimpses(whole: Demo, request: Request, kept: [Size]) -> Text {
  proved require whole.tour.is_selection(kept)
  claim lists_glimpses(result, whole, request, kept)

  // A pruned screen needn't be kept from the client, and mustn't crowd out one that has to be.
  banned = whole.tour.indexes_where(index => request.bans(whole.tour.screens[index]))
  found = glimpses.find(whole, kept, banned)
  items = found.map(glimpse => glimpse_line(glimpse, whole.tour))
  lines(listing("Screens that show parts of removed ones", items))
}

fn glimpse_line(glimpse: Glimpse, whole: Tour) -> Text {
  claim result == due_glimpse_line(glimpse, whole)

  squares = "{glimpse.square_count.with_noun("square")} of {whole.screens[glimpse.banned].name}"
  "{whole.screens[glimpse.survivor].name}: {squares}, within {glimpse.bounds.label()}"
}

// The lines that a report has to end with, for this tour.
pub spec fn due_warnings(checked: Tour) -> [[u8]] {
  screens = range_list(0, checked.screens.size)
  dead_ends = screens.filter(screen => checked.can_reach(screen) and not checked.can_finish(screen))
  unreachable = screens.filter(screen => not checked.can_reach(screen))
  (if dead_ends.is_empty() {
    ["No dead ends."]
  } else {
    listed("Dead ends", dead_ends.map(screen => due_dead_end(checked, screen)))
  }) + listed("Screens that can't be reached", unreachable.map(screen => name_at(checked, screen)))
}

pub spec fn due_dead_end(checked: Tour, screen: Int) -> [u8] {
  has_way_out = any other: Size { other != screen and checked.leads(screen, other) }
  name_at(checked, screen) + if has_way_out { ": no way to an ending" } else { ": no way out" }
}

pub spec fn name_at(checked: Tour, index: Int) -> [u8] {
  screen = checked.screens.get(index) else return ""
  screen.name
}

pub spec fn listed(title: [u8], items: [[u8]]) -> [[u8]] {
  if items.is_empty() { return [] }
  [title + " (" + decimal_with_commas(items.size) + "):"] + items.map(item => "  " + item)
}

// The characters of some lines, with U+FFFD for each one that could control the terminal.
pub spec fn as_printed(texts: [[u8]]) -> [Int] {
  texts.flat_map(text => utf8_chars(text).map(code => harmless(code)) + ['\n'])
}

pub spec fn harmless(code: Int) -> Int {
  if u32.of(code) is some(number) and Char.of(number) is some(char) and char.is_unsafe_to_print() {
    0xfffd
  } else {
    code
  }
}

// The dead ends, and the screens that a viewer can't get to.
pub fn warnings(checked: Tour) -> Text {
  claim utf8_chars(result) == as_printed(due_warnings(checked))

  dead_ends = checked.dead_ends().map(index => dead_end(checked, index))
  lines(
    (if dead_ends.is_empty() { ["No dead ends."] } else { listing("Dead ends", dead_ends) })
      + listing("Screens that can't be reached", checked.names(checked.unreachable()))
  )
}

fn dead_end(checked: Tour, index: Size) -> Text {
  claim result == due_dead_end(checked, index)

  has_way_out = checked.targets(index).any(target => target != index)
  "{checked.screens[index].name}: {if has_way_out { "no way to an ending" } else { "no way out" }}"
}

fn marks_of(screen: Screen) -> Text {
  var marks = screen.features.map(feature => "#{feature}")
  if screen.is_required { marks.push("required") }
  if screen.is_ending { marks.push("ending") }
  if marks.is_empty() { "" } else { " ({marks.join(", ")})" }
}

fn storage_of(frame: Frame, names: Tour) -> Text {
  base = frame.base else return "whole"
  "as {frame.patches.size.with_noun("rectangle")} over {names.screens[base].name}"
}

fn label_of(button: Button) -> Text { "{button.role.name} \"{button.label}\"" }

fn target_of(button: Button, names: Tour) -> Text {
  names.screens[button.target else return "(disabled)"].name
}

fn listing(title: Str, items: [Text]) -> List<Text> {
  claim result == listed(title, items)

  if items.is_empty() { [] } else { section("{title} ({items.size.with_commas()}):", items) }
}

fn section(heading: Text, items: [Text]) -> List<Text> { [heading] + items.map(item => "  {item}") }

// Names and labels come from a file, so they mustn't be able to control the terminal.
fn lines(texts: [Text]) -> Text {
  claim utf8_chars(result) == as_printed(texts)

  var joined = ""
  for at, text in texts {
    invariant utf8_chars(joined) == as_printed(texts[..at])

    joined.add(printable(text) + "\n")
  }

  joined
}

fn printable(text: Str) -> Text {
  claim utf8_chars(result) == utf8_chars(text).map(code => harmless(code))

  safe = printf.replace_control_chars(text)
  proof codes_are_chars(text)
  safe
}

proof fn codes_are_chars(text: Str) {
  claim utf8_chars(text) == text.chars.remaining().map(char => Int(char))
  decreases text.size

  if text.decode_char(0) is some((_, size)) { codes_are_chars(text[size..]) }
}
