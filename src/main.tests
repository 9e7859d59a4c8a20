// These tests run the real main on a simulated machine.
import crc
import file_details
import server/scenarios {
  CommandResult, check_all_or_nothing, check_concurrent, read_file, read_file_bytes, run_command,
  write_file,
}

fn place(x: Int) -> Text { `"y": 0, "width": 1, "height": 1, "x": ` + "{x}" }

// "plans" is a small change to "billing", which also shows a secret, in the color "$$$".
const tour_json = """
  \{"screens": [
    \{"name": "home", "picture": "home.ppm", "buttons": [
      \{"label": "Next", "role": "next", "to": "billing", {place(0)}},
      \{"label": "Help", "to": "help", {place(1)}}]},
    \{"name": "billing", "picture": "billing.ppm", "features": ["billing"], "buttons": [
      \{"label": "Next", "role": "next", "to": "plans", {place(0)}}]},
    \{"name": "plans", "picture": "plans.ppm", "features": ["plans"], "buttons": [
      \{"label": "Back", "role": "back", "to": "billing", {place(0)}},
      \{"label": "Invoices", "to": "billing", {place(1)}},
      \{"label": "Sign up", "to": "done", {place(2)}}]},
    \{"name": "done", "picture": "home.ppm", "required": true, "ending": true},
    \{"name": "help", "picture": "home.ppm", "buttons": [
      \{"label": "Pay", "to": "billing", {place(0)}}]}]}
  """

const home = "P6\n66 1\n255\n" + "hhh".repeat(66)
const billing = "P6\n66 1\n255\n" + "bbb".repeat(64) + "$$$bbb"
const plans = "P6\n66 1\n255\n" + "bbb".repeat(64) + "pppbbb"

// Runs a test's commands on a machine that has the recording, and whole.demo that's made from it.
fn with_demo(scene: fn()) {
  files: [(Str, [u8])] = [
    ("crm/tour.json", tour_json),
    ("crm/home.ppm", home),
    ("crm/billing.ppm", billing),
    ("crm/plans.ppm", plans),
  ]

  scenarios.run(main, autostart: false, files: files, () => {
    expect run_command("pack crm --out whole.demo") == CommandResult {
      stdout: "5 screens of 66x1, in {size_of("whole.demo")} bytes.\nNo dead ends.\n",
    }

    scene()
  })
}

fn bytes_of(path: Str) -> List<u8> { read_file_bytes(path) else panic("{path} wasn't written") }
fn size_of(path: Str) -> Size { bytes_of(path).size }

fn failed(exit_code: Int, message: Str) -> CommandResult {
  CommandResult { exit_code, stderr: "demotrim: {message}\n" }
}

test "show lists the screens and their buttons" with scenarios {
  with_demo(() => {
    listed = """
      5 screens of 66x1, in {size_of("whole.demo")} bytes.
      home, stored whole
        next "Next" -> billing
        link "Help" -> help
      billing (#billing), stored whole
        next "Next" -> plans
      plans (#plans), stored as 1 rectangle over billing
        back "Back" -> billing
        link "Invoices" -> billing
        link "Sign up" -> done
      done (required, ending), stored as 0 rectangles over home
      help, stored as 0 rectangles over done
        link "Pay" -> billing
      No dead ends.

      """
    expect run_command("show whole.demo") == CommandResult { stdout: listed }
  })
}

test "a name can't control the terminal" with scenarios {
  with_demo(() => {
    write_file("crm/tour.json", `{"screens": [{"name": "a\u001b[2J\n", "picture": "home.ppm"}]}`)
    expect run_command("pack crm -o odd.demo").stdout
      .ends_with("Dead ends (1):\n  a\u{fffd}[2J\u{fffd}: no way out\n")
  })
}

test "a name in an error can't control the terminal either" with scenarios {
  with_demo(() => {
    write_file("crm/tour.json", tour_json.replace("done", `done\u001b[2J\n`))
    expect run_command("pack crm -o odd.demo").exit_code == 0
    expect run_command("trim odd.demo -c plans -o x").stderr
      .ends_with(`screens: done\x1b[2J\x0a` + "\n")
  })
}

test "draw writes the picture that was recorded" with scenarios {
  with_demo(() => {
    expect run_command("draw whole.demo plans --out plans.ppm") == CommandResult {}
    expect read_file("plans.ppm") == plans
    expect run_command("draw whole.demo plan -o x") == failed(2, `no screen is named "plan"`)
  })
}

test "pack names the file that's wrong, and writes nothing" with scenarios {
  with_demo(() => {
    write_file("crm/plans.ppm", "GIF89a")
    expect run_command("pack crm -o x")
      == failed(2, "plans.ppm: it isn't a binary PPM picture (P6)")
    write_file("crm/tour.json", tour_json.replace("home.ppm", "../whole.demo"))
    expect run_command("pack crm -o x") == failed(2, "../whole.demo: it has .. as one of its parts")
    write_file("crm/tour.json", `{"screens": []}`)
    expect run_command("pack crm -o x") == failed(2, "tour.json: there are no screens")
    expect read_file_bytes("x") is none
  })
}

test "a picture in the folder is the same picture however its path is spelled" with scenarios {
  spelled: Str = each("./plans.ppm", ".//plans.ppm", "././plans.ppm")
  with_demo(() => {
    write_file("crm/tour.json", tour_json.replace("plans.ppm", spelled))
    expect run_command("pack crm -o again.demo").stderr == ""
    expect bytes_of("again.demo") == bytes_of("whole.demo")
    expect run_command("pack crm -o crm/plans.ppm")
      == failed(2, "--out would overwrite crm/plans.ppm")
  })
}

test "a file that can't be read or written is reported" with scenarios {
  with_demo(() => {
    expect run_command("show x") == failed(2, "x: no such file or folder")
    expect run_command("show crm/home.ppm")
      == failed(2, "crm/home.ppm: it isn't a demo of a version that this program reads")
    expect run_command("pack crm -o no/x") == failed(3, "no/x: no such file or folder")
  })
}

test "a demo with two screens of one name is refused by each command that reads it" with scenarios {
  command: Str =
    each("show twins.demo", "draw twins.demo home -o x", "trim twins.demo -c billing -o x")
  with_demo(() => {
    var forged = bytes_of("whole.demo")[..size_of("whole.demo") - 4].replace("help", "home")
    forged.put_le32(crc.crc32(0, forged))
    write_file("twins.demo", forged)
    expect run_command(command) == failed(2, "twins.demo: two of its screens have the same name")
    expect read_file_bytes("x") is none
  })
}

test "no command overwrites its input" with scenarios {
  with_demo(() => {
    expect run_command("trim whole.demo --cut billing -o crm/../whole.demo")
      == failed(2, "--out would overwrite whole.demo")
    expect run_command("draw whole.demo home -o ./whole.demo")
      == failed(2, "--out would overwrite whole.demo")
    expect run_command("pack crm -o crm/tour.json")
      == failed(2, "--out would overwrite crm/tour.json")
    expect run_command("pack crm -o crm/plans.ppm")
      == failed(2, "--out would overwrite crm/plans.ppm")
  })
}

test "trim reports what it removed, rebuilt, redirected and disabled, and the dead ends"
    with scenarios {
  with_demo(() => {
    result = run_command("trim whole.demo --cut billing --out client.demo")
    reported = """
      Kept 4 of 5 screens, in {size_of("client.demo")} bytes, down from {size_of("whole.demo")}.
      Removed screens (1):
        billing
      Rebuilt screens (1):
        plans: was over billing, now stored whole
      Redirected buttons (1):
        home: next "Next" led to billing, now to plans
      Disabled buttons (3):
        plans: back "Back" led to billing
        plans: link "Invoices" led to billing
        help: link "Pay" led to billing
      Dead ends (1):
        help: no way out

      """
    expect result == CommandResult { stdout: reported }
  })
}

test "trim warns of the demo that it wrote, and show says the same of it" with scenarios {
  warned = """
    Dead ends (2):
      home: no way to an ending
      help: no way out
    Screens that can't be reached (1):
      done

    """
  with_demo(() => {
    write_file("crm/tour.json", tour_json.replace(`"required": true, `, ""))
    expect run_command("pack crm -o whole.demo").exit_code == 0
    for command in ["trim whole.demo -c billing -c plans -o client.demo", "show client.demo"] {
      result = run_command(command)
      expect result.exit_code == 0 and result.stdout.ends_with("\n" + warned)
    }
  })
}

test "a survivor draws as it did, and the file has no trace of the removed screen" with scenarios {
  with_demo(() => {
    expect run_command("trim whole.demo --cut billing --out client.demo").exit_code == 0
    expect run_command("draw client.demo plans --out plans.ppm") == CommandResult {}
    expect read_file("plans.ppm") == plans
    secret: Str = each("$$$", "billing")
    expect bytes_of("whole.demo").contains(secret) and not bytes_of("client.demo").contains(secret)
  })
}

test "the client's demo is the same whatever a removed screen showed or was named" with scenarios {
  other: Text = each(home, plans, "P6\n66 1\n255\n" + "xyz$$$".repeat(33))
  with_demo(() => {
    expect run_command("trim whole.demo -c billing -o first.demo").exit_code == 0
    write_file("crm/payroll.ppm", other)
    write_file("crm/tour.json", tour_json.replace("billing", "payroll"))
    expect run_command("pack crm -o whole.demo").exit_code == 0
    expect run_command("trim whole.demo -c payroll -o second.demo").exit_code == 0
    expect bytes_of("first.demo") == bytes_of("second.demo")
  })
}

test "the client's demo is the same whatever the buttons to a removed screen said" with scenarios {
  other: Text = each("", "Help", "Acme's prices", "é".repeat(200))
  with_demo(() => {
    expect run_command("trim whole.demo -c billing -o first.demo").exit_code == 0
    var reworded = tour_json.replace(
      `"Next", "role": "next", "to": "billing"`,
      `"Pay", "role": "next", "to": "billing"`,
    )
    for label in ["Back", "Invoices", "Pay"] { reworded = reworded.replace(label, other) }
    write_file("crm/tour.json", reworded)
    expect run_command("pack crm -o whole.demo").exit_code == 0
    expect run_command("trim whole.demo -c billing -o second.demo").stdout
      .contains("home: next \"{other}\" led to billing")
    expect bytes_of("first.demo") == bytes_of("second.demo")
  })
}

test "dropping a feature's screen is the same as cutting the feature" with scenarios {
  options: Str =
    each("--drop billing", "--drop billing --drop billing", "--drop billing -c billing")
  with_demo(() => {
    by_feature = run_command("trim whole.demo --cut billing -o first.demo")
    expect run_command("trim whole.demo {options} -o second.demo") == by_feature
    expect bytes_of("first.demo") == bytes_of("second.demo")
  })
}

test "a refused drop names the screen, and writes nothing" with scenarios {
  with_demo(() => {
    expect run_command("trim whole.demo --drop hepl -o x")
      == failed(1, "refused: no screen has these names: hepl")
    expect run_command("trim whole.demo --drop done --drop home -o x")
      == failed(1, "refused: the cut would remove these required screens: home, done")
    expect read_file_bytes("x") is none
  })
}

test "a route is listed with the redirected buttons, and can save a cut" with scenarios {
  with_demo(() => {
    result = run_command("trim whole.demo -c billing -c plans --route billing=done -o client.demo")
    expect result.stdout.lines()[1..] == [
      "Removed screens (2):",
      "  billing",
      "  plans",
      "Redirected buttons (2):",
      `  home: next "Next" led to billing, now to done`,
      `  help: link "Pay" led to billing, now to done`,
      "No dead ends.",
    ]
    expect not bytes_of("client.demo").contains("Pay")
  })
}

test "a refused route names the screen, and writes nothing" with scenarios {
  (routes, problem) = each(
    ("billing=hepl", "no screen has these names: hepl"),
    ("billing=help=home", "no screen has these names: help=home"),
    ("billing=", "no screen has these names: "),
    ("=home", "no screen has these names: "),
    ("help=home", "these screens are routed, but neither cut nor dropped: help"),
    ("billing=billing", "a route leads to these screens, which are cut or dropped: billing"),
    (
      "billing=help --route billing=plans",
      "these screens are routed to more than one place: billing",
    ),
  )
  with_demo(() => {
    expect run_command("trim whole.demo -c billing --route {routes} -o x")
      == failed(1, "refused: {problem}")
    expect read_file_bytes("x") is none
  })
}

test "a route needs an =, and isn't enough by itself" with scenarios {
  options: Str = each("-c billing --route billing", "--route billing=home")
  with_demo(() => {
    expect run_command("trim whole.demo {options} -o x").exit_code == 2
    expect read_file_bytes("x") is none
  })
}

test "a pruned screen is marked in the report, and is as gone as a cut one" with scenarios {
  flags: Str = each("--prune", "--prune --prune")
  with_demo(() => {
    // Then only help leads to billing.
    skipping = tour_json.replace(`"next", "to": "billing"`, `"next", "to": "done"`)
    write_file("crm/tour.json", skipping)
    expect run_command("pack crm -o whole.demo").exit_code == 0
    expect run_command("trim whole.demo --drop help {flags} -o pruned.demo").stdout.lines()[1..5]
      == ["Removed screens (3):", "  billing (pruned)", "  plans (pruned)", "  help"]
    expect run_command("trim whole.demo --drop help -c billing -c plans -o cut.demo").exit_code == 0
    expect bytes_of("pruned.demo") == bytes_of("cut.demo")
    expect not bytes_of("pruned.demo").contains("$$$")
  })
}

test "a refused cut leaves the output as it was" with scenarios {
  with_demo(() => {
    write_file("client.demo", "earlier")
    expect run_command("trim whole.demo -c billing -c plans -o client.demo")
      == failed(1, "refused: after the cut, nothing would lead to these required screens: done")
    expect run_command("trim whole.demo -c billing -c plan -o client.demo")
      == failed(1, "refused: no screen has these features: plan")
    write_file("crm/tour.json", tour_json.replace(`"required"`, `"features": ["x"], "required"`))
    expect run_command("pack crm -o whole.demo").exit_code == 0
    expect run_command("trim whole.demo -c x -o client.demo")
      == failed(1, "refused: the cut would remove these required screens: done")
    expect run_command("trim whole.demo -o client.demo")
      == failed(2, "trim needs at least one --cut, --drop or --prune")
    expect read_file("client.demo") == "earlier"
  })
}

test "a link between two larger ones doesn't keep a required screen in reach" with scenarios {
  wide = `"x": 0, "y": 0, "width": 3, "height": 1`
  buried = """
    \{"screens": [
      \{"name": "home", "picture": "home.ppm", "buttons": [
        \{"label": "Under", "to": "billing", {wide}},
        \{"label": "Sign up", "to": "done", {place(1)}},
        \{"label": "Over", "to": "billing", {wide}}]},
      \{"name": "billing", "picture": "billing.ppm", "features": ["billing"], "buttons": [
        \{"label": "Sign up", "to": "done", {place(0)}}]},
      \{"name": "done", "picture": "home.ppm", "required": true, "ending": true}]}
    """
  with_demo(() => {
    write_file("crm/tour.json", buried)
    expect run_command("pack crm -o whole.demo").exit_code == 0
    expect run_command("show whole.demo").stdout.lines()[2..5] == [
      `  link "Under" (covered) -> billing`,
      `  link "Sign up" (covered) -> done`,
      `  link "Over" -> billing`,
    ]
    expect run_command("trim whole.demo -c billing -o client.demo")
      == failed(1, "refused: after the cut, nothing would lead to these required screens: done")
    expect read_file_bytes("client.demo") is none
  })
}

test "whatever fails, the client's demo is the old one or the new one" with scenarios {
  with_demo(() => {
    write_file("client.demo", bytes_of("whole.demo"))
    check_all_or_nothing("trim whole.demo -c billing -o client.demo", reads: ["show client.demo"])
  })
}

test "a trim and another command at once act as if one ran after the other" with scenarios {
  other: Str = each("pack crm -o client.demo", "show client.demo")
  with_demo(() => check_concurrent("trim whole.demo -c billing -o client.demo", other))
}

test "a demo that grows without its removed base is written, and the report says so"
    with scenarios {
  // Each survivor changes its own stripe of the hub, so over another survivor it takes two stripes.
  stripes = List.filled(4, "aaabbb".repeat(64))
  with_demo(() => {
    var screens: List<Text> = [`{"name": "home", "picture": "home"}`]
    screens.push(`{"name": "hub", "picture": "hub", "features": ["hub"]}`)
    write_file("crm/home", "P6 512 1 255 " + "h".repeat(3 * 512))
    write_file("crm/hub", "P6 512 1 255 " + stripes.join(""))
    for index in 0..stripes.size {
      var changed = copy stripes
      changed[index] = "cccddd".repeat(64)
      write_file("crm/{index}", "P6 512 1 255 " + changed.join(""))
      screens.push("\{\"name\": \"{index}\", \"picture\": \"{index}\"}")
    }

    write_file("crm/tour.json", "\{\"screens\": [{screens.join(", ")}]}")
    expect run_command("pack crm -o whole.demo").exit_code == 0
    result = run_command("trim whole.demo -c hub -o client.demo")
    (before, after) = (size_of("whole.demo").with_commas(), size_of("client.demo").with_commas())
    expect result.exit_code == 0
    expect result.stdout.lines()[0]
      == "Kept 5 of 6 screens, in {after} bytes, which isn't smaller than {before}."
  })
}

// A row of a picture. Each letter stands for 8 pixels, in which its gray alternates with that of
// ".". The next row has them the other way round.
fn checkered(letters: Str, y: Int) -> Text {
  letters.char_list().map(ink => (if y % 2 == 0 { "{ink}." } else { ".{ink}" }).repeat(4)).join("")
}

fn squares(letters: Str) -> List<Text> { List.filled_by(8, y => checkered(letters, y)) }

// Each character is a gray pixel.
fn write_picture(name: Str, rows: [Text]) {
  pixels = rows.join("").bytes.flat_map(gray => List.filled(3, gray))
  write_file("crm/{name}.ppm", concat(["P6\n{rows[0].size} {rows.size}\n255\n", pixels]))
}

fn button_json(label: Str, role: Str, to: Str?, x: Int) -> Text {
  target = if to is some(name) { ", \"to\": \"{name}\"" } else { "" }
  area = "\"x\": {x}, \"y\": 0, \"width\": 4, \"height\": 4"
  "\{\"label\": \"{label}\", \"role\": \"{role}\"{target}, {area}}"
}

fn next_json(to: Str) -> Text { button_json("Next", "next", to, 0) }

// Three dialogs over the billing page. The labels are those of the buttons that lead to billing.
fn record_dialogs(link: Str, next: Str, back: Str) {
  write_file(
    "crm/tour.json",
    """
      \{"screens": [
        \{"name": "home", "picture": "home.ppm", "buttons": [
          {button_json(link, "link", "billing", 8)},
          {button_json("Help", "link", none, 16)},
          {next_json("teaser")}]},
        \{"name": "teaser", "picture": "teaser.ppm", "buttons": [
          {button_json(next, "next", "billing", 0)}]},
        \{"name": "billing", "picture": "billing.ppm", "features": ["billing"], "buttons": [
          {next_json("upgrade")}, {button_json("Back", "back", "teaser", 8)}]},
        \{"name": "upgrade", "picture": "upgrade.ppm", "buttons": [
          {button_json(back, "back", "billing", 8)}, {next_json("confirm")}]},
        \{"name": "confirm", "picture": "confirm.ppm", "buttons": [{next_json("sign-up")}]},
        \{"name": "sign-up", "picture": "home.ppm", "required": true, "ending": true}]}
      """,
  )
  write_picture("home", squares("m..........."))
  write_picture("teaser", squares("mtutututnutu"))
  write_picture("billing", squares("mabcfghinopq"))
  var dialog = squares("mabcfghinddq")
  write_picture("upgrade", dialog)
  dialog[3] = "{dialog[3][..75]}#{dialog[3][76..]}"
  write_picture("confirm", dialog)
}

test "trim names every dialog over a removed page, however it's stored" with scenarios {
  reported = """
    Kept 5 of 6 screens, in 6,862 bytes, down from 7,527.
    Removed screens (1):
      billing
    Screens that show parts of removed ones (3):
      upgrade: 9 squares of billing, within 88x8 at 8,0
      confirm: 9 squares of billing, within 88x8 at 8,0
      teaser: 1 square of billing, within 8x8 at 64,0
    Rebuilt screens (1):
      upgrade: was over billing, now stored whole
    Redirected buttons (2):
      teaser: next "On to billing" led to billing, now to upgrade
      upgrade: back "Back to billing" led to billing, now to teaser
    Disabled buttons (1):
      home: link "Acme's prices" led to billing
    No dead ends.

    """
  with_demo(() => {
    record_dialogs("Acme's prices", "On to billing", "Back to billing")
    expect run_command("pack crm --out whole.demo")
      == CommandResult { stdout: "6 screens of 96x8, in 7,527 bytes.\nNo dead ends.\n" }
    expect run_command("trim whole.demo --cut billing --out client.demo")
      == CommandResult { stdout: reported }
  })
}

test "the dialogs' demo has nothing of the labels that led to billing" with scenarios {
  listed = """
    5 screens of 96x8, in 6,862 bytes.
    home, stored whole
      link "" -> (disabled)
      link "Help" -> (disabled)
      next "Next" -> teaser
    teaser, stored whole
      next "" -> upgrade
    upgrade, stored whole
      back "" -> teaser
      next "Next" -> confirm
    confirm, stored as 1 rectangle over upgrade
      next "Next" -> sign-up
    sign-up (required, ending), stored as 0 rectangles over home
    No dead ends.

    """
  with_demo(() => {
    record_dialogs("Acme's prices", "On to billing", "Back to billing")
    expect run_command("pack crm -o whole.demo").exit_code == 0
    expect run_command("trim whole.demo -c billing -o client.demo").exit_code == 0
    expect run_command("show client.demo") == CommandResult { stdout: listed }
    record_dialogs("Help", "", "Next")
    expect run_command("pack crm -o whole.demo").exit_code == 0
    expect run_command("trim whole.demo -c billing -o reworded.demo").exit_code == 0
    expect bytes_of("reworded.demo") == bytes_of("client.demo")
  })
}

// A picture of 12x9, which has a whole square and three smaller ones.
fn write_ragged(name: Str, top: Str, bottom: Str) {
  write_picture(name, squares(top).map(row => Text(row[..12])) + [Text(bottom)])
}

test "a square at an edge counts, but not one that's plain or differs by a pixel" with scenarios {
  without_billing = """
    Kept 6 of 8 screens, in 1,692 bytes, down from 2,710.
    Removed screens (2):
      plans
      invoice
    Screens that show parts of removed ones (2):
      more: 3 squares of invoice, within 12x9 at 0,0
      edge: 2 squares of plans, within 4x9 at 8,0
    Redirected buttons (1):
      home: next "Next" led to plans, now to edge
    No dead ends.

    """
  without_reports = """
    Kept 7 of 8 screens, in 2,186 bytes, down from 2,710.
    Removed screens (1):
      chart
    Redirected buttons (1):
      more: next "Next" led to chart, now to end
    No dead ends.

    """
  with_demo(() => {
    write_file(
      "crm/tour.json",
      """
        \{"screens": [
          \{"name": "home", "picture": "home.ppm", "buttons": [{next_json("plans")}]},
          \{"name": "plans", "picture": "plans.ppm", "features": ["billing"], "buttons": [
            {next_json("invoice")}]},
          \{"name": "invoice", "picture": "invoice.ppm", "features": ["billing"], "buttons": [
            {next_json("edge")}]},
          \{"name": "edge", "picture": "edge.ppm", "buttons": [{next_json("near")}]},
          \{"name": "near", "picture": "near.ppm", "buttons": [{next_json("more")}]},
          \{"name": "more", "picture": "more.ppm", "buttons": [{next_json("chart")}]},
          \{"name": "chart", "picture": "chart.ppm", "features": ["reports"], "buttons": [
            {next_json("end")}]},
          \{"name": "end", "picture": "home.ppm", "ending": true}]}
        """,
    )
    write_ragged("home", "..", "............")
    write_ragged("plans", "ab", "GGGGGGGGd.d.")
    write_ragged("invoice", "eb", "f.f.f.f.d.d.")
    write_ragged("edge", ".b", "........d.d.")
    write_ragged("more", "e.", "f.f.f.f.d.d.")
    write_ragged("chart", "wx", "y.y.y.y.z.z.")
    almost = List.filled_by(7, y => checkered("a", y) + "....")
    write_picture("near", almost + ["#a.a.a.a....", "GGGGGGGG...."])
    expect run_command("pack crm --out whole.demo")
      == CommandResult { stdout: "8 screens of 12x9, in 2,710 bytes.\nNo dead ends.\n" }
    expect run_command("trim whole.demo --cut billing --out client.demo")
      == CommandResult { stdout: without_billing }
    expect run_command("trim whole.demo --cut reports --out other.demo")
      == CommandResult { stdout: without_reports }
  })
}

// A square of 8x8 pixels for each gray, with a bit for each pixel that has it. The rest are "z".
const glyphs: Map<u8, u64> = Map.of_pairs([
  ('B', 0xe4e6bc6b0cc56ffb),
  ('C', 0xccd5e12f294287bd),
  ('D', 0xa639d8db9a55f7f3),
  ('E', 0x65527bda90077065),
  ('F', 0xe8ba27dbd65d3fd1),
  ('I', 0x607591368fc28021),
  ('J', 0x8dd72b6c2d7e735b),
  ('M', 0x7e837c438369d8b8),
  ('P', 0x4825e903367ab8d1),
  ('Q', 0x8396966e5aab8ced),
  ('S', 0x02251f53703a52cb),
  ('T', 0x2e465deee3455284),
  ('U', 0xa1553f1089bfe7ba),
  ('X', 0xb27076f455dcc34f),
  ('z', 0x0000000000000000),
])

fn write_glyphs(name: Str, grays: Str) {
  rows = List.filled_by(8, y => {
    var row = ""
    for x in 0..8 * grays.size {
      bits = glyphs.get(grays[x / 8]) else panic("it has no glyph")
      row.push(if ((bits >> (63 - 8 * y - x % 8)) & 1) == 1 { grays[x / 8] } else { 'z' })
    }

    row
  })

  write_picture(name, rows)
}

// Only links lead on from billing, and only a covered button leads to draft.
fn with_unfinished_cut(scene: fn()) {
  with_demo(() => {
    write_file(
      "crm/tour.json",
      """
        \{"screens": [
          \{"name": "home", "picture": "home.ppm", "buttons": [
            {button_json("Old tour", "link", "draft", 0)},
            {button_json("Billing", "link", "billing", 8)},
            {next_json("contacts")}]},
          \{"name": "contacts", "picture": "contacts.ppm", "buttons": [
            {button_json("Back", "back", "home", 8)},
            {next_json("billing")}]},
          \{"name": "billing", "picture": "billing.ppm", "features": ["billing"], "buttons": [
            {button_json("Back", "back", "contacts", 8)},
            {button_json("Tax help", "link", "tax-help", 16)},
            {next_json("invoice")}]},
          \{"name": "tax-help", "picture": "tax-help.ppm", "buttons": [
            {button_json("Back", "back", "billing", 8)}]},
          \{"name": "invoice", "picture": "invoice.ppm", "features": ["billing"], "buttons": [
            {button_json("Back", "back", "billing", 8)},
            {button_json("Upgrade", "link", "upgrade", 16)}]},
          \{"name": "upgrade", "picture": "upgrade.ppm", "buttons": [
            {button_json("Back", "back", "invoice", 8)},
            {next_json("plans")}]},
          \{"name": "plans", "picture": "plans.ppm", "buttons": [
            {button_json("Back", "back", "upgrade", 8)},
            {button_json("See billing", "link", "billing", 16)},
            {next_json("sign-up")}]},
          \{"name": "sign-up", "picture": "sign-up.ppm", "required": true, "ending": true},
          \{"name": "draft", "picture": "draft.ppm", "buttons": [
            {next_json("contacts")}]}]}
        """,
    )
    write_glyphs("home", "Mzzz")
    write_glyphs("contacts", "MCDz")
    write_glyphs("billing", "MBEF")
    write_glyphs("tax-help", "MBTT")
    write_glyphs("invoice", "MIJF")
    write_glyphs("upgrade", "MIJU")
    write_glyphs("plans", "MPQU")
    write_glyphs("sign-up", "MzzS")
    write_glyphs("draft", "MCDX")
    expect run_command("pack crm --out whole.demo") == CommandResult {
      stdout: "9 screens of 32x8, in 5,067 bytes.\nNo dead ends.\nScreens that can't be reached (1):\n  draft\n",
    }

    scene()
  })
}

test "a route leads on to the required screen, where only a link did" with scenarios {
  reported = """
    Kept 7 of 9 screens, in 3,714 bytes, down from 5,067.
    Removed screens (2):
      billing
      invoice
    Screens that show parts of removed ones (2):
      upgrade: 2 squares of invoice, within 16x8 at 8,0
      tax-help: 1 square of billing, within 8x8 at 8,0
    Redirected buttons (5):
      home: link "Billing" led to billing, now to upgrade
      contacts: next "Next" led to billing, now to upgrade
      tax-help: back "Back" led to billing, now to upgrade
      upgrade: back "Back" led to invoice, now to contacts
      plans: link "See billing" led to billing, now to upgrade
    No dead ends.
    Screens that can't be reached (2):
      tax-help
      draft

    """
  with_unfinished_cut(() => {
    expect run_command("trim whole.demo --cut billing --route billing=upgrade --out client.demo")
      == CommandResult { stdout: reported }
  })
}

test "a cut is finished by a drop, routes and pruning together" with scenarios {
  reported = """
    Kept 4 of 9 screens, in 1,822 bytes, down from 5,067.
    Removed screens (5):
      billing
      tax-help (pruned)
      invoice
      upgrade
      draft (pruned)
    Screens that show parts of removed ones (1):
      plans: 1 square of upgrade, within 8x8 at 24,0
    Redirected buttons (3):
      home: link "Billing" led to billing, now to plans
      contacts: next "Next" led to billing, now to plans
      plans: back "Back" led to upgrade, now to contacts
    Disabled buttons (2):
      home: link "Old tour" led to draft
      plans: link "See billing" led to billing
    Unused routes (1):
      invoice=home
    No dead ends.

    """
  listed = """
    4 screens of 32x8, in 1,822 bytes.
    home, stored whole
      link "" (covered) -> (disabled)
      link "" -> plans
      next "Next" -> contacts
    contacts, stored whole
      back "Back" -> home
      next "" -> plans
    plans, stored whole
      back "" -> contacts
      link "" -> (disabled)
      next "Next" -> sign-up
    sign-up (required, ending), stored whole
    No dead ends.

    """
  with_unfinished_cut(() => {
    options = "--cut billing --drop upgrade --route billing=plans --route invoice=home --prune"
    expect run_command("trim whole.demo {options} --out client.demo")
      == CommandResult { stdout: reported }
    expect run_command("show client.demo") == CommandResult { stdout: listed }
  })
}

test "pruning or a drop is enough by itself" with scenarios {
  pruned = """
    Kept 8 of 9 screens, in 4,420 bytes, down from 5,067.
    Removed screens (1):
      draft (pruned)
    Disabled buttons (1):
      home: link "Old tour" led to draft
    No dead ends.

    """
  dropped = """
    Kept 8 of 9 screens, in 4,437 bytes, down from 5,067.
    Removed screens (1):
      tax-help
    Screens that show parts of removed ones (1):
      billing: 1 square of tax-help, within 8x8 at 8,0
    Disabled buttons (1):
      billing: link "Tax help" led to tax-help
    No dead ends.
    Screens that can't be reached (1):
      draft

    """
  with_unfinished_cut(() => {
    expect run_command("trim whole.demo --prune --out other.demo")
      == CommandResult { stdout: pruned }
    expect run_command("trim whole.demo --drop tax-help --out other.demo")
      == CommandResult { stdout: dropped }
  })
}

test "a route can't lead to a draft, and pruning can't save a cut" with scenarios {
  with_unfinished_cut(() => {
    routes = "--route billing=plans --route invoice=draft"
    expect run_command("trim whole.demo --cut billing {routes} --out no.demo") == failed(
      1,
      "refused: a route leads to these screens, which couldn't be reached before: draft",
    )
    expect run_command("trim whole.demo --drop upgrade --prune --out no.demo")
      == failed(1, "refused: after the cut, nothing would lead to these required screens: sign-up")
    expect read_file_bytes("no.demo") is none
  })
}

const saving_billing = "trim whole.demo -c billing -o acme.demo --report"

test "--report replaces FILE with what's printed, and changes nothing else" with scenarios {
  file: Str = each("acme.txt", "acme", "crm/acme.demo", "crm/../é.txt")
  older: Text? = each(none, "", "an older report\n".repeat(99))
  with_demo(() => {
    if older is some(text) { write_file(file.trim_prefix("crm/../"), text) }
    plain = run_command("trim whole.demo -c billing -o plain.demo")
    expect plain.exit_code == 0
    expect run_command("{saving_billing} {file}") == plain
    expect read_file(file.trim_prefix("crm/../")) == plain.stdout
    expect bytes_of("acme.demo") == bytes_of("plain.demo")
  })
}

test "the last --report counts" with scenarios {
  first: Str = each("first.txt", "last.txt", "missing/first.txt", "whole.demo")
  with_demo(() => {
    result = run_command("{saving_billing} {first} --report last.txt")
    expect result.exit_code == 0
    expect read_file("last.txt") == result.stdout
    expect read_file("first.txt") is none
  })
}

test "a command that writes no demo saves no report" with scenarios {
  (command, exit_code) = each(
    ("trim whole.demo -c plans -o x", 1),
    ("trim missing.demo -c billing -o x", 2),
    ("trim crm/home.ppm -c billing -o x", 2),
    ("trim whole.demo -c billing -o whole.demo", 2),
    ("trim whole.demo -o x", 2),
    ("trim whole.demo -c billing -o missing/x", 3),
  )
  with_demo(() => {
    write_file("older.txt", "earlier")
    plain = run_command(command)
    expect plain.exit_code == exit_code
    for file in ["older.txt", "new.txt", "missing/new.txt", "whole.demo"] {
      expect run_command("{command} --report {file}") == plain
    }

    expect read_file("older.txt") == "earlier"
    expect read_file("new.txt") is none
  })
}

test "only trim takes --report" with scenarios {
  command: Str = each("show whole.demo", "draw whole.demo home -o x", "pack crm -o x")
  with_demo(() => {
    result = run_command("{command} --report acme.txt")
    expect result.exit_code == 2 and result.stderr.contains("unknown option --report")
    expect read_file("acme.txt") is none
  })
}

test "a report that can't be saved is still printed, and harms neither demo" with scenarios {
  (file, problem) = each(
    ("missing/acme.txt", "no such file or folder"),
    ("crm", "it's a folder"),
    ("whole.demo/acme.txt", "it isn't a folder"),
    ("whole.demo", "--report would overwrite the original demo"),
    ("crm/../whole.demo", "--report would overwrite the original demo"),
    ("acme.demo", "--report would overwrite the client's demo"),
    ("./acme.demo", "--report would overwrite the client's demo"),
  )
  has_older_demo = each(false, true)
  with_demo(() => {
    original = bytes_of("whole.demo")
    if has_older_demo { write_file("acme.demo", original) }
    plain = run_command("trim whole.demo -c billing -o plain.demo")
    expect run_command("{saving_billing} {file}")
      == CommandResult { ..failed(3, "{file}: {problem}"), stdout: plain.stdout }
    expect bytes_of("acme.demo") == bytes_of("plain.demo")
    expect bytes_of("whole.demo") == original
  })
}

test "whatever fails, the report is the old one, or the new one beside the new demo"
    with scenarios {
  with_demo(() => {
    reported = run_command("trim whole.demo -c billing -o plain.demo").stdout
    write_file("acme.demo", "earlier")
    write_file("acme.txt", "earlier")
    var result = CommandResult {}
    simulate(() => { result = run_command("{saving_billing} acme.txt") })

    if result.exit_code == 0 or read_file("acme.txt") != "earlier" {
      expect read_file("acme.txt") == reported
      expect bytes_of("acme.demo") == bytes_of("plain.demo")
    }

    if result.stderr.contains("acme.txt") {
      expect result.exit_code == 3 and result.stdout == reported
      expect bytes_of("acme.demo") == bytes_of("plain.demo")
    }
  })
}

test "two clients' demos and reports can be written at once" with scenarios {
  other = "trim whole.demo --drop help -o zenith.demo --report zenith.txt"
  with_demo(() => check_concurrent("{saving_billing} acme.txt", other))
}

// Each two letters are the grays of a square of 8x8 pixels.
fn write_woven(name: Str, grays: Str) {
  rows = List.filled_by(8, y => {
    weave: Str = if y % 2 == 0 { "01010100" } else { "10101010" }
    var row = ""
    for x in 0..4 * grays.size { row.push(grays[2 * (x / 8) + Int(weave[x % 8] - '0')]) }
    row
  })

  write_picture(name, rows)
}

// The demo that's trimmed for Acme and Zenith. Help shows a square of billing.
fn with_clients(scene: fn()) {
  with_demo(() => {
    write_file(
      "crm/tour.json",
      """
        \{"screens": [
          \{"name": "home", "picture": "home.ppm", "buttons": [
            {button_json("Help", "link", "help", 0)},
            {button_json("Reports", "link", "reports", 8)},
            {button_json("Next", "next", "billing", 16)}]},
          \{"name": "billing", "picture": "billing.ppm", "features": ["billing"], "buttons": [
            {button_json("Back", "back", "home", 0)},
            {button_json("Next", "next", "plans", 16)}]},
          \{"name": "help", "picture": "help.ppm", "buttons": [
            {button_json("See billing", "link", "billing", 8)}]},
          \{"name": "reports", "picture": "reports.ppm", "features": ["reports"], "buttons": [
            {button_json("Back", "back", "home", 0)}]},
          \{"name": "plans", "picture": "plans.ppm", "features": ["plans"], "buttons": [
            {button_json("Back", "back", "billing", 0)},
            {button_json("Buy", "link", "sign-up", 16)}]},
          \{"name": "sign-up", "picture": "sign-up.ppm", "required": true, "ending": true}]}
        """,
    )
    write_woven("home", "abcdef")
    write_woven("billing", "abghij")
    write_woven("help", "abghkl")
    write_woven("reports", "abmnop")
    write_woven("plans", "abqrst")
    write_woven("sign-up", "abuvwx")
    expect run_command("pack crm --out whole.demo")
      == CommandResult { stdout: "6 screens of 24x8, in 4,961 bytes.\nNo dead ends.\n" }
    scene()
  })
}

test "Acme's saved report is that of the latest cut" with scenarios {
  without_billing = """
    Kept 5 of 6 screens, in 4,107 bytes, down from 4,961.
    Removed screens (1):
      billing
    Screens that show parts of removed ones (1):
      help: 1 square of billing, within 8x8 at 8,0
    Redirected buttons (2):
      home: next "Next" led to billing, now to plans
      plans: back "Back" led to billing, now to home
    Disabled buttons (1):
      help: link "See billing" led to billing
    Dead ends (1):
      help: no way out

    """
  without_reports = """
    Kept 5 of 6 screens, in 4,141 bytes, down from 4,961.
    Removed screens (1):
      reports
    Disabled buttons (1):
      home: link "Reports" led to reports
    No dead ends.

    """
  with_clients(() => {
    expect run_command("trim whole.demo --cut billing --out acme.demo --report acme.txt")
      == CommandResult { stdout: without_billing }
    expect read_file("acme.txt") == without_billing
    expect run_command("show acme.txt")
      == failed(2, "acme.txt: it isn't a demo of a version that this program reads")
    expect run_command("trim whole.demo --report acme.txt --cut reports --out acme.demo")
      == CommandResult { stdout: without_reports }
    expect read_file("acme.txt") == without_reports
    expect run_command("trim whole.demo --cut plans --out no.demo --report no.txt")
      == failed(1, "refused: after the cut, nothing would lead to these required screens: sign-up")
    expect run_command("show no.txt") == failed(2, "no.txt: no such file or folder")
  })
}

test "Zenith's demo is written though the report's folder is missing" with scenarios {
  reported = """
    Kept 4 of 6 screens, in 3,305 bytes, down from 4,961.
    Removed screens (2):
      billing
      help
    Redirected buttons (2):
      home: next "Next" led to billing, now to plans
      plans: back "Back" led to billing, now to home
    Disabled buttons (1):
      home: link "Help" led to help
    No dead ends.

    """
  listed = """
    4 screens of 24x8, in 3,305 bytes.
    home, stored whole
      link "" -> (disabled)
      link "Reports" -> reports
      next "" -> plans
    reports (#reports), stored whole
      back "Back" -> home
    plans (#plans), stored whole
      back "" -> home
      link "Buy" -> sign-up
    sign-up (required, ending), stored whole
    No dead ends.

    """
  with_clients(() => {
    options = "--cut billing --drop help --out zenith.demo --report missing/zenith.txt"
    unsaved = failed(3, "missing/zenith.txt: no such file or folder")
    expect run_command("trim whole.demo {options}") == CommandResult { ..unsaved, stdout: reported }
    expect run_command("show zenith.demo") == CommandResult { stdout: listed }
  })
}

// A picture of 16x8, from the grays of its top and bottom halves.
fn write_grainy(name: Str, halves: [Str]) {
  grays = halves.join("")
  write_picture(name, List.filled_by(8, y => Text(grays[16 * y..16 * (y + 1)])))
}

// A master demo, and Acme's, which has no billing. Its report replaces a file that's no demo.
fn with_master_and_acme(scene: fn()) {
  reported = """
    Kept 3 of 4 screens, in 1,720 bytes, down from 2,301.
    Removed screens (1):
      billing
    Redirected buttons (2):
      home: next "Next" led to billing, now to reports
      reports: back "Back" led to billing, now to home
    Disabled buttons (1):
      home: link "Billing" led to billing
    No dead ends.

    """
  with_demo(() => {
    write_file(
      "crm/tour.json",
      """
        \{"screens": [
          \{"name": "home", "picture": "home.ppm", "buttons": [
            {button_json("Billing", "link", "billing", 0)},
            {button_json("Reports", "link", "reports", 4)},
            {button_json("Next", "next", "billing", 8)}]},
          \{"name": "billing", "picture": "billing.ppm", "features": ["billing"], "buttons": [
            {button_json("Back", "back", "home", 0)},
            {button_json("Next", "next", "reports", 8)}]},
          \{"name": "reports", "picture": "reports.ppm", "features": ["reports"], "buttons": [
            {button_json("Back", "back", "billing", 0)},
            {button_json("Next", "next", "sign-up", 8)}]},
          \{"name": "sign-up", "picture": "sign-up.ppm", "required": true, "ending": true,
            "buttons": [{button_json("Back", "back", "reports", 0)}]}]}
        """,
    )
    write_grainy("home", [
      "hfeccafhbfagchgccdabcbgbeddgbedgefadagaghcadgbabddfabcabhdgbgdbc",
      "caaeceabgdcafbfbfhdgdagfagbddhefbeebaagghfdbgdbgffceceaacecbcaaa",
    ])
    write_grainy("billing", [
      "hdgeafechecbebbghcgcehfbaeccbcdadchhgbchebagebebdcbbhhahaafdhdfh",
      "dabaggbbdacbbafhhabfbfahhcghcbfdhcddbbabbbfbahdfbdaedaheabgaehfd",
    ])
    write_grainy("reports", [
      "aeceacfgaebafhdgfhfggdbeehhhhgcfgafbcfaddfcbfhgdfbaghdfbhaedbdaf",
      "abcfcbgggcffedfgcccaeaehgbeechhdcfcfaefacbhcfdcgddgaafhfafghgdbc",
    ])
    write_grainy("sign-up", [
      "bfedhcafdcaadfecfegabgdhhafccdgcgagceghcbheeffadahebdadhbeeedacg",
      "efffcacdbadaehffbbggcadcgfdfgacfeheeggbafdgefhfbgcbbfghaegbgedhc",
    ])
    expect run_command("pack crm --out whole.demo")
      == CommandResult { stdout: "4 screens of 16x8, in 2,301 bytes.\nNo dead ends.\n" }
    write_file("notes.demo", "CLK is the name of our product.\n")
    expect run_command("trim whole.demo --cut billing --out acme.demo --report notes.demo")
      == CommandResult { stdout: reported }
    expect read_file("notes.demo") == reported
    scene()
  })
}

fn spared(file: Str, reported: Str) -> CommandResult {
  CommandResult { ..failed(3, "{file}: --report would overwrite a demo"), stdout: reported }
}

test "trimming Acme's demo again can't put the report over the master" with scenarios {
  reported = """
    Kept 2 of 3 screens, in 1,151 bytes, down from 1,720.
    Removed screens (1):
      reports
    Redirected buttons (2):
      home: next "" led to reports, now to sign-up
      sign-up: back "Back" led to reports, now to home
    Disabled buttons (1):
      home: link "Reports" led to reports
    No dead ends.

    """
  listed = """
    4 screens of 16x8, in 2,301 bytes.
    home, stored whole
      link "Billing" -> billing
      link "Reports" -> reports
      next "Next" -> billing
    billing (#billing), stored whole
      back "Back" -> home
      next "Next" -> reports
    reports (#reports), stored whole
      back "Back" -> billing
      next "Next" -> sign-up
    sign-up (required, ending), stored whole
      back "Back" -> reports
    No dead ends.

    """
  with_master_and_acme(() => {
    expect run_command("trim acme.demo --cut reports --out small.demo --report whole.demo")
      == spared("whole.demo", reported)
    expect run_command("show whole.demo") == CommandResult { stdout: listed }
  })
}

test "swapping --out and --report leaves Acme's demo as it was" with scenarios {
  reported = """
    Kept 3 of 4 screens, in 1,724 bytes, down from 2,301.
    Removed screens (1):
      reports
    Redirected buttons (2):
      billing: next "Next" led to reports, now to sign-up
      sign-up: back "Back" led to reports, now to billing
    Disabled buttons (1):
      home: link "Reports" led to reports
    No dead ends.

    """
  listed = """
    3 screens of 16x8, in 1,720 bytes.
    home, stored whole
      link "" -> (disabled)
      link "Reports" -> reports
      next "" -> reports
    reports (#reports), stored whole
      back "" -> home
      next "Next" -> sign-up
    sign-up (required, ending), stored whole
      back "Back" -> reports
    No dead ends.

    """
  with_master_and_acme(() => {
    expect run_command("trim whole.demo --cut reports --out acme.txt --report acme.demo")
      == spared("acme.demo", reported)
    expect run_command("show acme.demo") == CommandResult { stdout: listed }
  })
}

test "a damaged demo isn't replaced by a report either" with scenarios {
  reported = """
    Kept 2 of 4 screens, in 1,151 bytes, down from 2,301.
    Removed screens (2):
      billing
      reports
    Redirected buttons (2):
      home: next "Next" led to billing, now to sign-up
      sign-up: back "Back" led to reports, now to home
    Disabled buttons (2):
      home: link "Billing" led to billing
      home: link "Reports" led to reports
    No dead ends.

    """
  with_master_and_acme(() => {
    write_file("torn.demo", "CLKDEMO\u{1}and the rest was lost")
    options = "--cut billing --cut reports --out zenith.demo --report torn.demo"
    expect run_command("trim whole.demo {options}") == spared("torn.demo", reported)
    expect run_command("show torn.demo") == failed(2, "torn.demo: it's damaged or incomplete")
  })
}

test "a report replaces FILE unless it begins as a demo does, whatever follows" (rest: List<u8>)
    with scenarios {
  start: Str = each("", "CLKDEM", "clkdemo", " CLKDEMO", "CLKDEMO", "CLKDEMO\u{1}", "CLKDEMO\u{2}")
  older = concat([start, rest])
  with_demo(() => {
    write_file("older", older)
    plain = run_command("trim whole.demo -c billing -o plain.demo")
    result = run_command("{saving_billing} older")
    expect bytes_of("acme.demo") == bytes_of("plain.demo")
    if older.starts_with("CLKDEMO") {
      expect result == spared("older", plain.stdout) and bytes_of("older") == older
    } else {
      expect result == plain and read_file("older") == plain.stdout
    }
  })
}

test "a FILE that can be written but not read may be a demo, so it stays" with scenarios {
  older: Str = each("", "an older report\n", "CLKDEMO")
  with_demo(() => {
    write_file("acme.txt", older)
    file_details.chmod("acme.txt", 0x80)
    plain = run_command("trim whole.demo -c billing -o plain.demo")
    expect run_command("{saving_billing} acme.txt")
      == CommandResult { ..failed(3, "acme.txt: access is denied"), stdout: plain.stdout }
    expect bytes_of("acme.demo") == bytes_of("plain.demo")
    expect read_file("acme.txt") == older
  })
}
