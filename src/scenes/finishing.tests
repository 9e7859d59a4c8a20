// Finishing a cut by hand, with --drop, --route and --prune.
import server/scenarios { CommandResult, read_file_bytes, run_command }
import ../main { bytes_of, failed, run_well, with_demo }
import ./recordings { Screen, billing, button, done, forked, help, home, plans, simple, unfinished }

with scenarios

test "dropping a feature's screen is the same as cutting the feature" {
  options: Str =
    each("--drop billing", "--drop billing --drop billing", "--drop billing -c billing")
  with_demo(simple, () => {
    by_feature = run_command("trim whole.demo --cut billing -o first.demo")
    expect run_command("trim whole.demo {options} -o second.demo") == by_feature
    expect bytes_of("first.demo") == bytes_of("second.demo")
  })
}

test "a refused drop names the screen, and writes nothing" {
  with_demo(simple, () => {
    expect run_command("trim whole.demo --drop hepl -o x")
      == failed(1, "refused: no screen has these names: hepl")
    expect run_command("trim whole.demo --drop done --drop home -o x")
      == failed(1, "refused: the cut would remove these required screens: home, done")
    expect read_file_bytes("x") is none
  })
}

test "a route is listed with the redirected buttons, and can save a cut" {
  with_demo(simple, () => {
    result = run_command("trim whole.demo -c billing -c plans --route billing=done -o client.demo")
    expect result.stdout.lines()[1..] == [
      "Removed screens (2):",
      "  billing",
      "  plans",
      "Redirected buttons (2):",
      `  home: next "Next" led to billing, now to done`,
      `  help: link "Pay" led to billing, now to done`,
      "No dead ends.",
    ]
    expect not bytes_of("client.demo").contains("Pay")
  })
}

test "a route leads on to the required screen, where only a link did" {
  reported = """
    Kept 7 of 9 screens, in 3,714 bytes, down from 5,067.
    Removed screens (2):
      billing
      invoice
    Screens that show parts of removed ones (2):
      upgrade: 2 squares of invoice, within 16x8 at 8,0
      tax-help: 1 square of billing, within 8x8 at 8,0
    Redirected buttons (5):
      home: link "Billing" led to billing, now to upgrade
      contacts: next "Next" led to billing, now to upgrade
      tax-help: back "Back" led to billing, now to upgrade
      upgrade: back "Back" led to invoice, now to contacts
      plans: link "See billing" led to billing, now to upgrade
    No dead ends.
    Screens that can't be reached (2):
      tax-help
      draft

    """
  with_demo(unfinished, () => {
    expect run_command("trim whole.demo --cut billing --route billing=upgrade --out client.demo")
      == CommandResult { stdout: reported }
  })
}

test "a route can pick the other branch of a fork, even if its name has an =" {
  reported = """
    Kept 6 of 7 screens, in 3,578 bytes, down from 4,204.
    Removed screens (1):
      billing
    Redirected buttons (1):
      home: next "Next" led to billing, now to plan=pro
    Dead ends (2):
      help: no way to an ending
      faq: no way to an ending
    Screens that can't be reached (1):
      basic

    """
  with_demo(forked, () => {
    expect run_command("trim whole.demo --cut billing --route billing=plan=pro --out zenith.demo")
      == CommandResult { stdout: reported }
  })
}

test "a refused route names the screen, and writes nothing" {
  (routes, problem) = each(
    ("billing=hepl", "no screen has these names: hepl"),
    ("billing=help=home", "no screen has these names: help=home"),
    ("billing=", "no screen has these names: "),
    ("=home", "no screen has these names: "),
    ("help=home", "these screens are routed, but neither cut nor dropped: help"),
    ("billing=billing", "a route leads to these screens, which are cut or dropped: billing"),
    (
      "billing=help --route billing=plans",
      "these screens are routed to more than one place: billing",
    ),
  )
  with_demo(simple, () => {
    expect run_command("trim whole.demo -c billing --route {routes} -o x")
      == failed(1, "refused: {problem}")
    expect read_file_bytes("x") is none
  })
}

test "a route needs an =, and isn't enough by itself" {
  options: Str = each("-c billing --route billing", "--route billing=home")
  with_demo(simple, () => {
    expect run_command("trim whole.demo {options} -o x").exit_code == 2
    expect read_file_bytes("x") is none
  })
}

test "a route can't lead to a draft, and pruning can't save a cut" {
  with_demo(unfinished, () => {
    routes = "--route billing=plans --route invoice=draft"
    expect run_command("trim whole.demo --cut billing {routes} --out no.demo") == failed(
      1,
      "refused: a route leads to these screens, which couldn't be reached before: draft",
    )
    expect run_command("trim whole.demo --drop upgrade --prune --out no.demo")
      == failed(1, "refused: after the cut, nothing would lead to these required screens: sign-up")
    expect read_file_bytes("no.demo") is none
  })
}

test "a pruned screen is marked in the report, and is as gone as a cut one" {
  flags: Str = each("--prune", "--prune --prune")

  // Then only help leads to billing.
  skipping = Screen {
    ..home,
    buttons: [button("next", "Next", "done", 0), button("link", "Help", "help", 1)],
  }

  with_demo([skipping, billing, plans, done, help], () => {
    expect run_command("trim whole.demo --drop help {flags} -o pruned.demo").stdout.lines()[1..5]
      == ["Removed screens (3):", "  billing (pruned)", "  plans (pruned)", "  help"]
    run_well("trim whole.demo --drop help -c billing -c plans -o cut.demo")
    expect bytes_of("pruned.demo") == bytes_of("cut.demo")
    expect not bytes_of("pruned.demo").contains("$$$")
  })
}

test "pruning or a drop is enough by itself" {
  pruned = """
    Kept 8 of 9 screens, in 4,420 bytes, down from 5,067.
    Removed screens (1):
      draft (pruned)
    Disabled buttons (1):
      home: link "Old tour" led to draft
    No dead ends.

    """
  dropped = """
    Kept 8 of 9 screens, in 4,437 bytes, down from 5,067.
    Removed screens (1):
      tax-help
    Screens that show parts of removed ones (1):
      billing: 1 square of tax-help, within 8x8 at 8,0
    Disabled buttons (1):
      billing: link "Tax help" led to tax-help
    No dead ends.
    Screens that can't be reached (1):
      draft

    """
  with_demo(unfinished, () => {
    expect run_command("trim whole.demo --prune --out other.demo")
      == CommandResult { stdout: pruned }
    expect run_command("trim whole.demo --drop tax-help --out other.demo")
      == CommandResult { stdout: dropped }
  })
}

test "a cut is finished by a drop, routes and pruning together" {
  reported = """
    Kept 4 of 9 screens, in 1,822 bytes, down from 5,067.
    Removed screens (5):
      billing
      tax-help (pruned)
      invoice
      upgrade
      draft (pruned)
    Screens that show parts of removed ones (1):
      plans: 1 square of upgrade, within 8x8 at 24,0
    Redirected buttons (3):
      home: link "Billing" led to billing, now to plans
      contacts: next "Next" led to billing, now to plans
      plans: back "Back" led to upgrade, now to contacts
    Disabled buttons (2):
      home: link "Old tour" led to draft
      plans: link "See billing" led to billing
    Unused routes (1):
      invoice=home
    No dead ends.

    """
  listed = """
    4 screens of 32x8, in 1,822 bytes.
    home, stored whole
      link "" (covered) -> (disabled)
      link "" -> plans
      next "Next" -> contacts
    contacts, stored whole
      back "Back" -> home
      next "" -> plans
    plans, stored whole
      back "" -> contacts
      link "" -> (disabled)
      next "Next" -> sign-up
    sign-up (required, ending), stored whole
    No dead ends.

    """
  with_demo(unfinished, () => {
    options = "--cut billing --drop upgrade --route billing=plans --route invoice=home --prune"
    expect run_command("trim whole.demo {options} --out client.demo")
      == CommandResult { stdout: reported }
    expect run_command("show client.demo") == CommandResult { stdout: listed }
  })
}
