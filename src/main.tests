// These tests run the real main on a simulated machine.
import crc
import file_details
import server/scenarios {
  CommandResult, check_all_or_nothing, check_concurrent, read_file, read_file_bytes, run_command,
  write_file,
}
import ./scenes/recordings {
  Screen, billing, button, clients, dialogs, done, files_of, help, home, master, plans, ppm_of,
  ragged, simple, unfinished,
}

// Runs a test's commands on a machine that has this recording in the folder crm.
fn with_recording(screens: [Screen], scene: fn()) {
  files = files_of(screens)
  scenarios.run(
    main,
    autostart: false,
    files: files.map(((path, contents)) => (path[..], contents[..])),
    scene,
  )
}

// Runs a test's commands on a machine that has the recording, and whole.demo that's made from it.
fn with_demo(screens: [Screen], scene: fn()) {
  with_recording(screens, () => {
    run_well("pack crm --out whole.demo")
    scene()
  })
}

// Runs a command that has to succeed.
fn run_well(command: Str) {
  result = run_command(command)
  expect result == CommandResult { stdout: result.stdout }
}

// Replaces some text wherever it is in the recording's tour.json, which has no spaces of its own.
fn edit_tour(from: Str, to: Str) {
  expect bytes_of("crm/tour.json").contains(from)
  write_file("crm/tour.json", bytes_of("crm/tour.json").replace(from, to))
}

fn bytes_of(path: Str) -> List<u8> { read_file_bytes(path) else panic("{path} wasn't written") }
fn size_of(path: Str) -> Size { bytes_of(path).size }

fn failed(exit_code: Int, message: Str) -> CommandResult {
  CommandResult { exit_code, stderr: "demotrim: {message}\n" }
}

test "pack gives the demo's size and its warnings" with scenarios {
  (screens, size, warning) = each(
    (simple, "5 screens of 66x1, in 407", ""),
    (dialogs, "6 screens of 96x8, in 7,527", ""),
    (ragged, "8 screens of 12x9, in 2,710", ""),
    (unfinished, "9 screens of 32x8, in 5,067", "Screens that can't be reached (1):\n  draft\n"),
    (clients, "6 screens of 24x8, in 4,961", ""),
    (master, "4 screens of 16x8, in 2,301", ""),
  )
  with_recording(screens, () => {
    expect run_command("pack crm --out whole.demo")
      == CommandResult { stdout: "{size} bytes.\nNo dead ends.\n{warning}" }
  })
}

test "show lists the screens and their buttons" with scenarios {
  with_demo(simple, () => {
    listed = """
      5 screens of 66x1, in {size_of("whole.demo")} bytes.
      home, stored whole
        next "Next" -> billing
        link "Help" -> help
      billing (#billing), stored whole
        next "Next" -> plans
      plans (#plans), stored as 1 rectangle over billing
        back "Back" -> billing
        link "Invoices" -> billing
        link "Sign up" -> done
      done (required, ending), stored as 0 rectangles over home
      help, stored as 0 rectangles over done
        link "Pay" -> billing
      No dead ends.

      """
    expect run_command("show whole.demo") == CommandResult { stdout: listed }
  })
}

test "a name can't control the terminal" with scenarios {
  with_recording(simple, () => {
    write_file("crm/tour.json", `{"screens": [{"name": "a\u001b[2J\n", "picture": "home.ppm"}]}`)
    expect run_command("pack crm -o odd.demo").stdout
      .ends_with("Dead ends (1):\n  a\u{fffd}[2J\u{fffd}: no way out\n")
  })
}

test "a name in an error can't control the terminal either" with scenarios {
  with_recording(simple, () => {
    edit_tour("done", `done\u001b[2J\n`)
    run_well("pack crm -o odd.demo")
    expect run_command("trim odd.demo -c plans -o x").stderr
      .ends_with(`screens: done\x1b[2J\x0a` + "\n")
  })
}

test "draw writes the picture that was recorded" with scenarios {
  with_demo(simple, () => {
    expect run_command("draw whole.demo plans --out plans.ppm") == CommandResult {}
    expect bytes_of("plans.ppm") == ppm_of(plans.pixels)
    expect run_command("draw whole.demo plan -o x") == failed(2, `no screen is named "plan"`)
  })
}

test "pack names the file that's wrong, and writes nothing" with scenarios {
  with_recording(simple, () => {
    write_file("crm/plans.ppm", "GIF89a")
    expect run_command("pack crm -o x")
      == failed(2, "plans.ppm: it isn't a binary PPM picture (P6)")
    edit_tour("home.ppm", "../whole.demo")
    expect run_command("pack crm -o x") == failed(2, "../whole.demo: it has .. as one of its parts")
    write_file("crm/tour.json", `{"screens": []}`)
    expect run_command("pack crm -o x") == failed(2, "tour.json: there are no screens")
    expect read_file_bytes("x") is none
  })
}

test "a picture in the folder is the same picture however its path is spelled" with scenarios {
  spelled: Str = each("./plans.ppm", ".//plans.ppm", "././plans.ppm")
  with_demo(simple, () => {
    edit_tour("plans.ppm", spelled)
    expect run_command("pack crm -o again.demo").stderr == ""
    expect bytes_of("again.demo") == bytes_of("whole.demo")
    expect run_command("pack crm -o crm/plans.ppm")
      == failed(2, "--out would overwrite crm/plans.ppm")
  })
}

test "a file that can't be read or written is reported" with scenarios {
  with_demo(simple, () => {
    expect run_command("show x") == failed(2, "x: no such file or folder")
    expect run_command("show crm/home.ppm")
      == failed(2, "crm/home.ppm: it isn't a demo of a version that this program reads")
    expect run_command("pack crm -o no/x") == failed(3, "no/x: no such file or folder")
  })
}

test "a demo with two screens of one name is refused by each command that reads it" with scenarios {
  command: Str =
    each("show twins.demo", "draw twins.demo home -o x", "trim twins.demo -c billing -o x")
  with_demo(simple, () => {
    var forged = bytes_of("whole.demo")[..size_of("whole.demo") - 4].replace("help", "home")
    forged.put_le32(crc.crc32(0, forged))
    write_file("twins.demo", forged)
    expect run_command(command) == failed(2, "twins.demo: two of its screens have the same name")
    expect read_file_bytes("x") is none
  })
}

test "no command overwrites its input" with scenarios {
  with_demo(simple, () => {
    expect run_command("trim whole.demo --cut billing -o crm/../whole.demo")
      == failed(2, "--out would overwrite whole.demo")
    expect run_command("draw whole.demo home -o ./whole.demo")
      == failed(2, "--out would overwrite whole.demo")
    expect run_command("pack crm -o crm/tour.json")
      == failed(2, "--out would overwrite crm/tour.json")
    expect run_command("pack crm -o crm/plans.ppm")
      == failed(2, "--out would overwrite crm/plans.ppm")
  })
}

test "trim reports what it removed, rebuilt, redirected and disabled, and the dead ends"
    with scenarios {
  with_demo(simple, () => {
    result = run_command("trim whole.demo --cut billing --out client.demo")
    reported = """
      Kept 4 of 5 screens, in {size_of("client.demo")} bytes, down from {size_of("whole.demo")}.
      Removed screens (1):
        billing
      Rebuilt screens (1):
        plans: was over billing, now stored whole
      Redirected buttons (1):
        home: next "Next" led to billing, now to plans
      Disabled buttons (3):
        plans: back "Back" led to billing
        plans: link "Invoices" led to billing
        help: link "Pay" led to billing
      Dead ends (1):
        help: no way out

      """
    expect result == CommandResult { stdout: reported }
  })
}

test "trim warns of the demo that it wrote, and show says the same of it" with scenarios {
  warned = """
    Dead ends (2):
      home: no way to an ending
      help: no way out
    Screens that can't be reached (1):
      done

    """
  with_demo([home, billing, plans, Screen { ..done, required: false }, help], () => {
    for command in ["trim whole.demo -c billing -c plans -o client.demo", "show client.demo"] {
      result = run_command(command)
      expect result.exit_code == 0 and result.stdout.ends_with("\n" + warned)
    }
  })
}

test "a survivor draws as it did, and the file has no trace of the removed screen" with scenarios {
  with_demo(simple, () => {
    run_well("trim whole.demo --cut billing --out client.demo")
    expect run_command("draw client.demo plans --out plans.ppm") == CommandResult {}
    expect bytes_of("plans.ppm") == ppm_of(plans.pixels)
    secret: Str = each("$$$", "billing")
    expect bytes_of("whole.demo").contains(secret) and not bytes_of("client.demo").contains(secret)
  })
}

test "the client's demo is the same whatever a removed screen showed or was named" with scenarios {
  other: Text = each(home.pixels, plans.pixels, "x$".repeat(33))
  with_demo(simple, () => {
    run_well("trim whole.demo -c billing -o first.demo")
    write_file("crm/payroll.ppm", ppm_of(other))
    edit_tour("billing", "payroll")
    run_well("pack crm -o whole.demo")
    run_well("trim whole.demo -c payroll -o second.demo")
    expect bytes_of("first.demo") == bytes_of("second.demo")
  })
}

test "the client's demo is the same whatever the buttons to a removed screen said" with scenarios {
  other: Text = each("", "Help", "Acme's prices", "é".repeat(200))
  with_demo(simple, () => {
    run_well("trim whole.demo -c billing -o first.demo")
    edit_tour(`"Next","to":"billing"`, `"Pay","to":"billing"`)
    for label in ["Back", "Invoices", "Pay"] { edit_tour(label, other) }
    run_well("pack crm -o whole.demo")
    expect run_command("trim whole.demo -c billing -o second.demo").stdout
      .contains("home: next \"{other}\" led to billing")
    expect bytes_of("first.demo") == bytes_of("second.demo")
  })
}

test "dropping a feature's screen is the same as cutting the feature" with scenarios {
  options: Str =
    each("--drop billing", "--drop billing --drop billing", "--drop billing -c billing")
  with_demo(simple, () => {
    by_feature = run_command("trim whole.demo --cut billing -o first.demo")
    expect run_command("trim whole.demo {options} -o second.demo") == by_feature
    expect bytes_of("first.demo") == bytes_of("second.demo")
  })
}

test "a refused drop names the screen, and writes nothing" with scenarios {
  with_demo(simple, () => {
    expect run_command("trim whole.demo --drop hepl -o x")
      == failed(1, "refused: no screen has these names: hepl")
    expect run_command("trim whole.demo --drop done --drop home -o x")
      == failed(1, "refused: the cut would remove these required screens: home, done")
    expect read_file_bytes("x") is none
  })
}

test "a route is listed with the redirected buttons, and can save a cut" with scenarios {
  with_demo(simple, () => {
    result = run_command("trim whole.demo -c billing -c plans --route billing=done -o client.demo")
    expect result.stdout.lines()[1..] == [
      "Removed screens (2):",
      "  billing",
      "  plans",
      "Redirected buttons (2):",
      `  home: next "Next" led to billing, now to done`,
      `  help: link "Pay" led to billing, now to done`,
      "No dead ends.",
    ]
    expect not bytes_of("client.demo").contains("Pay")
  })
}

test "a refused route names the screen, and writes nothing" with scenarios {
  (routes, problem) = each(
    ("billing=hepl", "no screen has these names: hepl"),
    ("billing=help=home", "no screen has these names: help=home"),
    ("billing=", "no screen has these names: "),
    ("=home", "no screen has these names: "),
    ("help=home", "these screens are routed, but neither cut nor dropped: help"),
    ("billing=billing", "a route leads to these screens, which are cut or dropped: billing"),
    (
      "billing=help --route billing=plans",
      "these screens are routed to more than one place: billing",
    ),
  )
  with_demo(simple, () => {
    expect run_command("trim whole.demo -c billing --route {routes} -o x")
      == failed(1, "refused: {problem}")
    expect read_file_bytes("x") is none
  })
}

test "a route needs an =, and isn't enough by itself" with scenarios {
  options: Str = each("-c billing --route billing", "--route billing=home")
  with_demo(simple, () => {
    expect run_command("trim whole.demo {options} -o x").exit_code == 2
    expect read_file_bytes("x") is none
  })
}

test "a pruned screen is marked in the report, and is as gone as a cut one" with scenarios {
  flags: Str = each("--prune", "--prune --prune")

  // Then only help leads to billing.
  skipping = Screen {
    ..home,
    buttons: [button("next", "Next", "done", 0), button("link", "Help", "help", 1)],
  }

  with_demo([skipping, billing, plans, done, help], () => {
    expect run_command("trim whole.demo --drop help {flags} -o pruned.demo").stdout.lines()[1..5]
      == ["Removed screens (3):", "  billing (pruned)", "  plans (pruned)", "  help"]
    run_well("trim whole.demo --drop help -c billing -c plans -o cut.demo")
    expect bytes_of("pruned.demo") == bytes_of("cut.demo")
    expect not bytes_of("pruned.demo").contains("$$$")
  })
}

test "a refused cut leaves the output as it was" with scenarios {
  with_demo([home, billing, plans, Screen { ..done, features: ["x"] }, help], () => {
    write_file("client.demo", "earlier")
    expect run_command("trim whole.demo -c billing -c plans -o client.demo")
      == failed(1, "refused: after the cut, nothing would lead to these required screens: done")
    expect run_command("trim whole.demo -c billing -c plan -o client.demo")
      == failed(1, "refused: no screen has these features: plan")
    expect run_command("trim whole.demo -c x -o client.demo")
      == failed(1, "refused: the cut would remove these required screens: done")
    expect run_command("trim whole.demo -o client.demo")
      == failed(2, "trim needs at least one --cut, --drop or --prune")
    expect read_file("client.demo") == "earlier"
  })
}

test "a link between two larger ones doesn't keep a required screen in reach" with scenarios {
  buried = [
    Screen {
      ..home,
      buttons: [
        button("link", "Under", "billing", 0, width: 3),
        button("link", "Sign up", "done", 1),
        button("link", "Over", "billing", 0, width: 3),
      ],
    },
    Screen { ..billing, buttons: [button("link", "Sign up", "done", 0)] },
    done,
  ]

  with_demo(buried, () => {
    expect run_command("show whole.demo").stdout.lines()[2..5] == [
      `  link "Under" (covered) -> billing`,
      `  link "Sign up" (covered) -> done`,
      `  link "Over" -> billing`,
    ]
    expect run_command("trim whole.demo -c billing -o client.demo")
      == failed(1, "refused: after the cut, nothing would lead to these required screens: done")
    expect read_file_bytes("client.demo") is none
  })
}

test "whatever fails, the client's demo is the old one or the new one" with scenarios {
  with_demo(simple, () => {
    write_file("client.demo", bytes_of("whole.demo"))
    check_all_or_nothing("trim whole.demo -c billing -o client.demo", reads: ["show client.demo"])
  })
}

test "a trim and another command at once act as if one ran after the other" with scenarios {
  other: Str = each("pack crm -o client.demo", "show client.demo")
  with_demo(simple, () => check_concurrent("trim whole.demo -c billing -o client.demo", other))
}

test "a demo that grows without its removed base is written, and the report says so"
    with scenarios {
  // Each survivor changes its own stripe of the hub, so over another survivor it takes two stripes.
  stripes = List.filled(4, "ab".repeat(64))
  var screens: List<Screen> = [
    Screen { name: "home", pixels: "h".repeat(512) },
    Screen { name: "hub", pixels: stripes.join(""), features: ["hub"] },
  ]

  for index in 0..stripes.size {
    var changed = copy stripes
    changed[index] = "cd".repeat(64)
    screens.push(Screen { name: "{index}", pixels: changed.join("") })
  }

  with_demo(screens, () => {
    result = run_command("trim whole.demo -c hub -o client.demo")
    (before, after) = (size_of("whole.demo").with_commas(), size_of("client.demo").with_commas())
    expect result.exit_code == 0
    expect result.stdout.lines()[0]
      == "Kept 5 of 6 screens, in {after} bytes, which isn't smaller than {before}."
  })
}

test "trim names every dialog over a removed page, however it's stored" with scenarios {
  reported = """
    Kept 5 of 6 screens, in 6,862 bytes, down from 7,527.
    Removed screens (1):
      billing
    Screens that show parts of removed ones (3):
      upgrade: 9 squares of billing, within 88x8 at 8,0
      confirm: 9 squares of billing, within 88x8 at 8,0
      teaser: 1 square of billing, within 8x8 at 64,0
    Rebuilt screens (1):
      upgrade: was over billing, now stored whole
    Redirected buttons (2):
      teaser: next "On to billing" led to billing, now to upgrade
      upgrade: back "Back to billing" led to billing, now to teaser
    Disabled buttons (1):
      home: link "Acme's prices" led to billing
    No dead ends.

    """
  with_demo(dialogs, () => {
    expect run_command("trim whole.demo --cut billing --out client.demo")
      == CommandResult { stdout: reported }
  })
}

test "the dialogs' demo has nothing of the labels that led to billing" with scenarios {
  listed = """
    5 screens of 96x8, in 6,862 bytes.
    home, stored whole
      link "" -> (disabled)
      link "Help" -> (disabled)
      next "Next" -> teaser
    teaser, stored whole
      next "" -> upgrade
    upgrade, stored whole
      back "" -> teaser
      next "Next" -> confirm
    confirm, stored as 1 rectangle over upgrade
      next "Next" -> sign-up
    sign-up (required, ending), stored as 0 rectangles over home
    No dead ends.

    """
  with_demo(dialogs, () => {
    run_well("trim whole.demo -c billing -o client.demo")
    expect run_command("show client.demo") == CommandResult { stdout: listed }
    edit_tour("Acme's prices", "Help")
    edit_tour("On to billing", "")
    edit_tour("Back to billing", "Next")
    run_well("pack crm -o whole.demo")
    run_well("trim whole.demo -c billing -o reworded.demo")
    expect bytes_of("reworded.demo") == bytes_of("client.demo")
  })
}

test "a square at an edge counts, but not one that's plain or differs by a pixel" with scenarios {
  without_billing = """
    Kept 6 of 8 screens, in 1,692 bytes, down from 2,710.
    Removed screens (2):
      plans
      invoice
    Screens that show parts of removed ones (2):
      more: 3 squares of invoice, within 12x9 at 0,0
      edge: 2 squares of plans, within 4x9 at 8,0
    Redirected buttons (1):
      home: next "Next" led to plans, now to edge
    No dead ends.

    """
  without_reports = """
    Kept 7 of 8 screens, in 2,186 bytes, down from 2,710.
    Removed screens (1):
      chart
    Redirected buttons (1):
      more: next "Next" led to chart, now to end
    No dead ends.

    """
  with_demo(ragged, () => {
    expect run_command("trim whole.demo --cut billing --out client.demo")
      == CommandResult { stdout: without_billing }
    expect run_command("trim whole.demo --cut reports --out other.demo")
      == CommandResult { stdout: without_reports }
  })
}

test "a route leads on to the required screen, where only a link did" with scenarios {
  reported = """
    Kept 7 of 9 screens, in 3,714 bytes, down from 5,067.
    Removed screens (2):
      billing
      invoice
    Screens that show parts of removed ones (2):
      upgrade: 2 squares of invoice, within 16x8 at 8,0
      tax-help: 1 square of billing, within 8x8 at 8,0
    Redirected buttons (5):
      home: link "Billing" led to billing, now to upgrade
      contacts: next "Next" led to billing, now to upgrade
      tax-help: back "Back" led to billing, now to upgrade
      upgrade: back "Back" led to invoice, now to contacts
      plans: link "See billing" led to billing, now to upgrade
    No dead ends.
    Screens that can't be reached (2):
      tax-help
      draft

    """
  with_demo(unfinished, () => {
    expect run_command("trim whole.demo --cut billing --route billing=upgrade --out client.demo")
      == CommandResult { stdout: reported }
  })
}

test "a cut is finished by a drop, routes and pruning together" with scenarios {
  reported = """
    Kept 4 of 9 screens, in 1,822 bytes, down from 5,067.
    Removed screens (5):
      billing
      tax-help (pruned)
      invoice
      upgrade
      draft (pruned)
    Screens that show parts of removed ones (1):
      plans: 1 square of upgrade, within 8x8 at 24,0
    Redirected buttons (3):
      home: link "Billing" led to billing, now to plans
      contacts: next "Next" led to billing, now to plans
      plans: back "Back" led to upgrade, now to contacts
    Disabled buttons (2):
      home: link "Old tour" led to draft
      plans: link "See billing" led to billing
    Unused routes (1):
      invoice=home
    No dead ends.

    """
  listed = """
    4 screens of 32x8, in 1,822 bytes.
    home, stored whole
      link "" (covered) -> (disabled)
      link "" -> plans
      next "Next" -> contacts
    contacts, stored whole
      back "Back" -> home
      next "" -> plans
    plans, stored whole
      back "" -> contacts
      link "" -> (disabled)
      next "Next" -> sign-up
    sign-up (required, ending), stored whole
    No dead ends.

    """
  with_demo(unfinished, () => {
    options = "--cut billing --drop upgrade --route billing=plans --route invoice=home --prune"
    expect run_command("trim whole.demo {options} --out client.demo")
      == CommandResult { stdout: reported }
    expect run_command("show client.demo") == CommandResult { stdout: listed }
  })
}

test "pruning or a drop is enough by itself" with scenarios {
  pruned = """
    Kept 8 of 9 screens, in 4,420 bytes, down from 5,067.
    Removed screens (1):
      draft (pruned)
    Disabled buttons (1):
      home: link "Old tour" led to draft
    No dead ends.

    """
  dropped = """
    Kept 8 of 9 screens, in 4,437 bytes, down from 5,067.
    Removed screens (1):
      tax-help
    Screens that show parts of removed ones (1):
      billing: 1 square of tax-help, within 8x8 at 8,0
    Disabled buttons (1):
      billing: link "Tax help" led to tax-help
    No dead ends.
    Screens that can't be reached (1):
      draft

    """
  with_demo(unfinished, () => {
    expect run_command("trim whole.demo --prune --out other.demo")
      == CommandResult { stdout: pruned }
    expect run_command("trim whole.demo --drop tax-help --out other.demo")
      == CommandResult { stdout: dropped }
  })
}

test "a route can't lead to a draft, and pruning can't save a cut" with scenarios {
  with_demo(unfinished, () => {
    routes = "--route billing=plans --route invoice=draft"
    expect run_command("trim whole.demo --cut billing {routes} --out no.demo") == failed(
      1,
      "refused: a route leads to these screens, which couldn't be reached before: draft",
    )
    expect run_command("trim whole.demo --drop upgrade --prune --out no.demo")
      == failed(1, "refused: after the cut, nothing would lead to these required screens: sign-up")
    expect read_file_bytes("no.demo") is none
  })
}

const saving_billing = "trim whole.demo -c billing -o acme.demo --report"

test "--report replaces FILE with what's printed, and changes nothing else" with scenarios {
  file: Str = each("acme.txt", "acme", "crm/acme.demo", "crm/../é.txt")
  older: Text? = each(none, "", "an older report\n".repeat(99))
  with_demo(simple, () => {
    if older is some(text) { write_file(file.trim_prefix("crm/../"), text) }
    plain = run_command("trim whole.demo -c billing -o plain.demo")
    expect plain.exit_code == 0
    expect run_command("{saving_billing} {file}") == plain
    expect read_file(file.trim_prefix("crm/../")) == plain.stdout
    expect bytes_of("acme.demo") == bytes_of("plain.demo")
  })
}

test "the last --report counts" with scenarios {
  first: Str = each("first.txt", "last.txt", "missing/first.txt", "whole.demo")
  with_demo(simple, () => {
    result = run_command("{saving_billing} {first} --report last.txt")
    expect result.exit_code == 0
    expect read_file("last.txt") == result.stdout
    expect read_file("first.txt") is none
  })
}

test "a command that writes no demo saves no report" with scenarios {
  (command, exit_code) = each(
    ("trim whole.demo -c plans -o x", 1),
    ("trim missing.demo -c billing -o x", 2),
    ("trim crm/home.ppm -c billing -o x", 2),
    ("trim whole.demo -c billing -o whole.demo", 2),
    ("trim whole.demo -o x", 2),
    ("trim whole.demo -c billing -o missing/x", 3),
  )
  with_demo(simple, () => {
    write_file("older.txt", "earlier")
    plain = run_command(command)
    expect plain.exit_code == exit_code
    for file in ["older.txt", "new.txt", "missing/new.txt", "whole.demo"] {
      expect run_command("{command} --report {file}") == plain
    }

    expect read_file("older.txt") == "earlier"
    expect read_file("new.txt") is none
  })
}

test "only trim takes --report" with scenarios {
  command: Str = each("show whole.demo", "draw whole.demo home -o x", "pack crm -o x")
  with_demo(simple, () => {
    result = run_command("{command} --report acme.txt")
    expect result.exit_code == 2 and result.stderr.contains("unknown option --report")
    expect read_file("acme.txt") is none
  })
}

test "a report that can't be saved is still printed, and harms neither demo" with scenarios {
  (file, problem) = each(
    ("missing/acme.txt", "no such file or folder"),
    ("crm", "it's a folder"),
    ("whole.demo/acme.txt", "it isn't a folder"),
    ("whole.demo", "--report would overwrite the original demo"),
    ("crm/../whole.demo", "--report would overwrite the original demo"),
    ("acme.demo", "--report would overwrite the client's demo"),
    ("./acme.demo", "--report would overwrite the client's demo"),
  )
  has_older_demo = each(false, true)
  with_demo(simple, () => {
    original = bytes_of("whole.demo")
    if has_older_demo { write_file("acme.demo", original) }
    plain = run_command("trim whole.demo -c billing -o plain.demo")
    expect run_command("{saving_billing} {file}")
      == CommandResult { ..failed(3, "{file}: {problem}"), stdout: plain.stdout }
    expect bytes_of("acme.demo") == bytes_of("plain.demo")
    expect bytes_of("whole.demo") == original
  })
}

test "whatever fails, the report is the old one, or the new one beside the new demo"
    with scenarios {
  with_demo(simple, () => {
    reported = run_command("trim whole.demo -c billing -o plain.demo").stdout
    write_file("acme.demo", "earlier")
    write_file("acme.txt", "earlier")
    var result = CommandResult {}
    simulate(() => { result = run_command("{saving_billing} acme.txt") })

    if result.exit_code == 0 or read_file("acme.txt") != "earlier" {
      expect read_file("acme.txt") == reported
      expect bytes_of("acme.demo") == bytes_of("plain.demo")
    }

    if result.stderr.contains("acme.txt") {
      expect result.exit_code == 3 and result.stdout == reported
      expect bytes_of("acme.demo") == bytes_of("plain.demo")
    }
  })
}

test "two clients' demos and reports can be written at once" with scenarios {
  other = "trim whole.demo --drop help -o zenith.demo --report zenith.txt"
  with_demo(simple, () => check_concurrent("{saving_billing} acme.txt", other))
}

test "Acme's saved report is that of the latest cut" with scenarios {
  without_billing = """
    Kept 5 of 6 screens, in 4,107 bytes, down from 4,961.
    Removed screens (1):
      billing
    Screens that show parts of removed ones (1):
      help: 1 square of billing, within 8x8 at 8,0
    Redirected buttons (2):
      home: next "Next" led to billing, now to plans
      plans: back "Back" led to billing, now to home
    Disabled buttons (1):
      help: link "See billing" led to billing
    Dead ends (1):
      help: no way out

    """
  without_reports = """
    Kept 5 of 6 screens, in 4,141 bytes, down from 4,961.
    Removed screens (1):
      reports
    Disabled buttons (1):
      home: link "Reports" led to reports
    No dead ends.

    """
  with_demo(clients, () => {
    expect run_command("trim whole.demo --cut billing --out acme.demo --report acme.txt")
      == CommandResult { stdout: without_billing }
    expect read_file("acme.txt") == without_billing
    expect run_command("show acme.txt")
      == failed(2, "acme.txt: it isn't a demo of a version that this program reads")
    expect run_command("trim whole.demo --report acme.txt --cut reports --out acme.demo")
      == CommandResult { stdout: without_reports }
    expect read_file("acme.txt") == without_reports
    expect run_command("trim whole.demo --cut plans --out no.demo --report no.txt")
      == failed(1, "refused: after the cut, nothing would lead to these required screens: sign-up")
    expect run_command("show no.txt") == failed(2, "no.txt: no such file or folder")
  })
}

test "Zenith's demo is written though the report's folder is missing" with scenarios {
  reported = """
    Kept 4 of 6 screens, in 3,305 bytes, down from 4,961.
    Removed screens (2):
      billing
      help
    Redirected buttons (2):
      home: next "Next" led to billing, now to plans
      plans: back "Back" led to billing, now to home
    Disabled buttons (1):
      home: link "Help" led to help
    No dead ends.

    """
  listed = """
    4 screens of 24x8, in 3,305 bytes.
    home, stored whole
      link "" -> (disabled)
      link "Reports" -> reports
      next "" -> plans
    reports (#reports), stored whole
      back "Back" -> home
    plans (#plans), stored whole
      back "" -> home
      link "Buy" -> sign-up
    sign-up (required, ending), stored whole
    No dead ends.

    """
  with_demo(clients, () => {
    options = "--cut billing --drop help --out zenith.demo --report missing/zenith.txt"
    unsaved = failed(3, "missing/zenith.txt: no such file or folder")
    expect run_command("trim whole.demo {options}") == CommandResult { ..unsaved, stdout: reported }
    expect run_command("show zenith.demo") == CommandResult { stdout: listed }
  })
}

test "a report replaces a file that only has a demo's name" with scenarios {
  reported = """
    Kept 3 of 4 screens, in 1,720 bytes, down from 2,301.
    Removed screens (1):
      billing
    Redirected buttons (2):
      home: next "Next" led to billing, now to reports
      reports: back "Back" led to billing, now to home
    Disabled buttons (1):
      home: link "Billing" led to billing
    No dead ends.

    """
  with_demo(master, () => {
    write_file("notes.demo", "CLK is the name of our product.\n")
    expect run_command("trim whole.demo --cut billing --out acme.demo --report notes.demo")
      == CommandResult { stdout: reported }
    expect read_file("notes.demo") == reported
  })
}

fn spared(file: Str, reported: Str) -> CommandResult {
  CommandResult { ..failed(3, "{file}: --report would overwrite a demo"), stdout: reported }
}

test "trimming Acme's demo again can't put the report over the master" with scenarios {
  reported = """
    Kept 2 of 3 screens, in 1,151 bytes, down from 1,720.
    Removed screens (1):
      reports
    Redirected buttons (2):
      home: next "" led to reports, now to sign-up
      sign-up: back "Back" led to reports, now to home
    Disabled buttons (1):
      home: link "Reports" led to reports
    No dead ends.

    """
  listed = """
    4 screens of 16x8, in 2,301 bytes.
    home, stored whole
      link "Billing" -> billing
      link "Reports" -> reports
      next "Next" -> billing
    billing (#billing), stored whole
      back "Back" -> home
      next "Next" -> reports
    reports (#reports), stored whole
      back "Back" -> billing
      next "Next" -> sign-up
    sign-up (required, ending), stored whole
      back "Back" -> reports
    No dead ends.

    """
  with_demo(master, () => {
    run_well("trim whole.demo --cut billing --out acme.demo")
    expect run_command("trim acme.demo --cut reports --out small.demo --report whole.demo")
      == spared("whole.demo", reported)
    expect run_command("show whole.demo") == CommandResult { stdout: listed }
  })
}

test "swapping --out and --report leaves Acme's demo as it was" with scenarios {
  reported = """
    Kept 3 of 4 screens, in 1,724 bytes, down from 2,301.
    Removed screens (1):
      reports
    Redirected buttons (2):
      billing: next "Next" led to reports, now to sign-up
      sign-up: back "Back" led to reports, now to billing
    Disabled buttons (1):
      home: link "Reports" led to reports
    No dead ends.

    """
  listed = """
    3 screens of 16x8, in 1,720 bytes.
    home, stored whole
      link "" -> (disabled)
      link "Reports" -> reports
      next "" -> reports
    reports (#reports), stored whole
      back "" -> home
      next "Next" -> sign-up
    sign-up (required, ending), stored whole
      back "Back" -> reports
    No dead ends.

    """
  with_demo(master, () => {
    run_well("trim whole.demo --cut billing --out acme.demo")
    expect run_command("trim whole.demo --cut reports --out acme.txt --report acme.demo")
      == spared("acme.demo", reported)
    expect run_command("show acme.demo") == CommandResult { stdout: listed }
  })
}

test "a damaged demo isn't replaced by a report either" with scenarios {
  reported = """
    Kept 2 of 4 screens, in 1,151 bytes, down from 2,301.
    Removed screens (2):
      billing
      reports
    Redirected buttons (2):
      home: next "Next" led to billing, now to sign-up
      sign-up: back "Back" led to reports, now to home
    Disabled buttons (2):
      home: link "Billing" led to billing
      home: link "Reports" led to reports
    No dead ends.

    """
  with_demo(master, () => {
    write_file("torn.demo", "CLKDEMO\u{1}and the rest was lost")
    options = "--cut billing --cut reports --out zenith.demo --report torn.demo"
    expect run_command("trim whole.demo {options}") == spared("torn.demo", reported)
    expect run_command("show torn.demo") == failed(2, "torn.demo: it's damaged or incomplete")
  })
}

test "a report replaces FILE unless it begins as a demo does, whatever follows" (rest: List<u8>)
    with scenarios {
  start: Str = each("", "CLKDEM", "clkdemo", " CLKDEMO", "CLKDEMO", "CLKDEMO\u{1}", "CLKDEMO\u{2}")
  older = concat([start, rest])
  with_demo(simple, () => {
    write_file("older", older)
    plain = run_command("trim whole.demo -c billing -o plain.demo")
    result = run_command("{saving_billing} older")
    expect bytes_of("acme.demo") == bytes_of("plain.demo")
    if older.starts_with("CLKDEMO") {
      expect result == spared("older", plain.stdout) and bytes_of("older") == older
    } else {
      expect result == plain and read_file("older") == plain.stdout
    }
  })
}

test "a FILE that can be written but not read may be a demo, so it stays" with scenarios {
  older: Str = each("", "an older report\n", "CLKDEMO")
  with_demo(simple, () => {
    write_file("acme.txt", older)
    file_details.chmod("acme.txt", 0x80)
    plain = run_command("trim whole.demo -c billing -o plain.demo")
    expect run_command("{saving_billing} acme.txt")
      == CommandResult { ..failed(3, "acme.txt: access is denied"), stdout: plain.stdout }
    expect bytes_of("acme.demo") == bytes_of("plain.demo")
    expect read_file("acme.txt") == older
  })
}
