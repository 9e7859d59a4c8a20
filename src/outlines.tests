// Small tours for tests, written with a line for each screen.
import ./geometry { Area }
import ./tour { Button, Role, Screen, Tour }

// A line is a screen's name and then any of: required, ending, #FEATURE, and buttons to other
// screens, which are >NEXT, <BACK and @LINK. A button that names no screen is disabled. Each
// button has a pixel to itself, but one that ends with ^ is under the next. Its label is
// its role, unless it's marked with ~ for an empty one.
pub fn outline(lines: [Str]) -> Tour {
  names = lines.map(line => line.cut(' ').0)
  screens = lines.map(line => {
    words = line.words().list()
    Screen {
      name: words[0],
      features: words.filter_map(word => word.strip_prefix("#")).map(name => tour.Feature(name)),
      is_required: words.has("required"),
      is_ending: words.has("ending"),
      buttons: buttons(words, names),
    }
  })

  Tour { screens }
}

fn buttons(words: [Str], names: [Str]) -> List<Button> {
  var row = List<Button>(), left = 0
  for word in words {
    role: Role = match word[0] {
      '>' => :next
      '<' => :back
      '@' => :link
      else => continue
    }

    area = Area { left, top: 0, right: left + 1, bottom: 1 }
    row.push(Button {
      label: if word.contains("~") { "" } else { role.name },
      area,
      role,
      target: names.find(word[1..].trim_suffix("^").trim_suffix("~")),
    })

    if not word.ends_with("^") { left += 1 }
  }

  row
}
