// Small tours for tests, written with a line for each screen.
import ./geometry { Area }
import ./tour { Button, Role, Screen, Tour }

// A line is a screen's name and then any of: required, ending, #FEATURE, and buttons to other
// screens, which are >NEXT, <BACK and @LINK. A button that names no screen is disabled.
pub fn outline(lines: [Str]) -> Tour {
  names = lines.map(line => line.cut(' ').0)
  screens = lines.map(line => {
    words = line.words().list()
    Screen {
      name: words[0],
      features: words.filter_map(word => word.strip_prefix("#")).map(name => tour.Feature(name)),
      is_required: words.has("required"),
      is_ending: words.has("ending"),
      buttons: words.filter_map(word => button(word, names)),
    }
  })

  Tour { screens }
}

fn button(word: Str, names: [Str]) -> Button? {
  role: Role = match word[0] {
    '>' => :next
    '<' => :back
    '@' => :link
    else => return none
  }

  area = Area { left: 0, top: 0, right: 1, bottom: 1 }
  Button { label: role.name, area, role, target: names.find(word[1..]) }
}
