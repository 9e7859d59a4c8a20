// What the client's demo keeps of removed screens, and the warning about survivors that show them.
import server/scenarios { CommandResult, run_command, write_file }
import ../main { bytes_of, edit_tour, run_well, with_demo }
import ./recordings { dialogs, home, plans, ppm_of, ragged, simple }

with scenarios

test "a survivor draws as it did, and the file has no trace of the removed screen" {
  with_demo(simple, () => {
    run_well("trim whole.demo --cut billing --out client.demo")
    expect run_command("draw client.demo plans --out plans.ppm") == CommandResult {}
    expect bytes_of("plans.ppm") == ppm_of(plans.pixels)
    secret: Str = each("$$$", "billing")
    expect bytes_of("whole.demo").contains(secret) and not bytes_of("client.demo").contains(secret)
  })
}

test "the client's demo is the same whatever a removed screen showed or was named" {
  other: Text = each(home.pixels, plans.pixels, "x$".repeat(33))
  with_demo(simple, () => {
    run_well("trim whole.demo -c billing -o first.demo")
    write_file("crm/payroll.ppm", ppm_of(other))
    edit_tour("billing", "payroll")
    run_well("pack crm -o whole.demo")
    run_well("trim whole.demo -c payroll -o second.demo")
    expect bytes_of("first.demo") == bytes_of("second.demo")
  })
}

test "the client's demo is the same whatever the buttons to a removed screen said" {
  other: Text = each("", "Help", "Acme's prices", "é".repeat(200))
  with_demo(simple, () => {
    run_well("trim whole.demo -c billing -o first.demo")
    edit_tour(`"Next","to":"billing"`, `"Pay","to":"billing"`)
    for label in ["Back", "Invoices", "Pay"] { edit_tour(label, other) }
    run_well("pack crm -o whole.demo")
    expect run_command("trim whole.demo -c billing -o second.demo").stdout
      .contains("home: next \"{other}\" led to billing")
    expect bytes_of("first.demo") == bytes_of("second.demo")
  })
}

test "the dialogs' demo has nothing of the labels that led to billing" {
  listed = """
    5 screens of 96x8, in 6,862 bytes.
    home, stored whole
      link "" -> (disabled)
      link "Help" -> (disabled)
      next "Next" -> teaser
    teaser, stored whole
      next "" -> upgrade
    upgrade, stored whole
      back "" -> teaser
      next "Next" -> confirm
    confirm, stored as 1 rectangle over upgrade
      next "Next" -> sign-up
    sign-up (required, ending), stored as 0 rectangles over home
    No dead ends.

    """
  with_demo(dialogs, () => {
    run_well("trim whole.demo -c billing -o client.demo")
    expect run_command("show client.demo") == CommandResult { stdout: listed }
    edit_tour("Acme's prices", "Help")
    edit_tour("On to billing", "")
    edit_tour("Back to billing", "Next")
    run_well("pack crm -o whole.demo")
    run_well("trim whole.demo -c billing -o reworded.demo")
    expect bytes_of("reworded.demo") == bytes_of("client.demo")
  })
}

test "trim names every dialog over a removed page, however it's stored" {
  reported = """
    Kept 5 of 6 screens, in 6,862 bytes, down from 7,527.
    Removed screens (1):
      billing
    Screens that show parts of removed ones (3):
      upgrade: 9 squares of billing, within 88x8 at 8,0
      confirm: 9 squares of billing, within 88x8 at 8,0
      teaser: 1 square of billing, within 8x8 at 64,0
    Rebuilt screens (1):
      upgrade: was over billing, now stored whole
    Redirected buttons (2):
      teaser: next "On to billing" led to billing, now to upgrade
      upgrade: back "Back to billing" led to billing, now to teaser
    Disabled buttons (1):
      home: link "Acme's prices" led to billing
    No dead ends.

    """
  with_demo(dialogs, () => {
    expect run_command("trim whole.demo --cut billing --out client.demo")
      == CommandResult { stdout: reported }
  })
}

test "a square at an edge counts, but not one that's plain or differs by a pixel" {
  without_billing = """
    Kept 6 of 8 screens, in 1,692 bytes, down from 2,710.
    Removed screens (2):
      plans
      invoice
    Screens that show parts of removed ones (2):
      more: 3 squares of invoice, within 12x9 at 0,0
      edge: 2 squares of plans, within 4x9 at 8,0
    Redirected buttons (1):
      home: next "Next" led to plans, now to edge
    No dead ends.

    """
  without_reports = """
    Kept 7 of 8 screens, in 2,186 bytes, down from 2,710.
    Removed screens (1):
      chart
    Redirected buttons (1):
      more: next "Next" led to chart, now to end
    No dead ends.

    """
  with_demo(ragged, () => {
    expect run_command("trim whole.demo --cut billing --out client.demo")
      == CommandResult { stdout: without_billing }
    expect run_command("trim whole.demo --cut reports --out other.demo")
      == CommandResult { stdout: without_reports }
  })
}
