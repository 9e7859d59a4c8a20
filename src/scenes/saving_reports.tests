// Keeping the report, with --report.
import server/scenarios { CommandResult, read_file, run_command, write_file }
import ../main { bytes_of, failed, with_demo }
import ./recordings { clients, simple }

with scenarios

const saving_billing = "trim whole.demo -c billing -o acme.demo --report"

test "--report replaces FILE with what's printed, and changes nothing else" {
  file: Str = each("acme.txt", "acme", "crm/acme.demo", "crm/../é.txt")
  older: Text? = each(none, "", "an older report\n".repeat(99))
  with_demo(simple, () => {
    if older is some(text) { write_file(file.trim_prefix("crm/../"), text) }
    plain = run_command("trim whole.demo -c billing -o plain.demo")
    expect plain.exit_code == 0
    expect run_command("{saving_billing} {file}") == plain
    expect read_file(file.trim_prefix("crm/../")) == plain.stdout
    expect bytes_of("acme.demo") == bytes_of("plain.demo")
  })
}

test "Acme's saved report is that of the latest cut" {
  without_billing = """
    Kept 5 of 6 screens, in 4,107 bytes, down from 4,961.
    Removed screens (1):
      billing
    Screens that show parts of removed ones (1):
      help: 1 square of billing, within 8x8 at 8,0
    Redirected buttons (2):
      home: next "Next" led to billing, now to plans
      plans: back "Back" led to billing, now to home
    Disabled buttons (1):
      help: link "See billing" led to billing
    Dead ends (1):
      help: no way out

    """
  without_reports = """
    Kept 5 of 6 screens, in 4,141 bytes, down from 4,961.
    Removed screens (1):
      reports
    Disabled buttons (1):
      home: link "Reports" led to reports
    No dead ends.

    """
  with_demo(clients, () => {
    expect run_command("trim whole.demo --cut billing --out acme.demo --report acme.txt")
      == CommandResult { stdout: without_billing }
    expect read_file("acme.txt") == without_billing
    expect run_command("show acme.txt")
      == failed(2, "acme.txt: it isn't a demo of a version that this program reads")
    expect run_command("trim whole.demo --report acme.txt --cut reports --out acme.demo")
      == CommandResult { stdout: without_reports }
    expect read_file("acme.txt") == without_reports
    expect run_command("trim whole.demo --cut plans --out no.demo --report no.txt")
      == failed(1, "refused: after the cut, nothing would lead to these required screens: sign-up")
    expect run_command("show no.txt") == failed(2, "no.txt: no such file or folder")
  })
}

test "the last --report counts" {
  first: Str = each("first.txt", "last.txt", "missing/first.txt", "whole.demo")
  with_demo(simple, () => {
    result = run_command("{saving_billing} {first} --report last.txt")
    expect result.exit_code == 0
    expect read_file("last.txt") == result.stdout
    expect read_file("first.txt") is none
  })
}

test "only trim takes --report" {
  command: Str = each("show whole.demo", "draw whole.demo home -o x", "pack crm -o x")
  with_demo(simple, () => {
    result = run_command("{command} --report acme.txt")
    expect result.exit_code == 2 and result.stderr.contains("unknown option --report")
    expect read_file("acme.txt") is none
  })
}

test "a command that writes no demo saves no report" {
  (command, exit_code) = each(
    ("trim whole.demo -c plans -o x", 1),
    ("trim missing.demo -c billing -o x", 2),
    ("trim crm/home.ppm -c billing -o x", 2),
    ("trim whole.demo -c billing -o whole.demo", 2),
    ("trim whole.demo -o x", 2),
    ("trim whole.demo -c billing -o missing/x", 3),
  )
  with_demo(simple, () => {
    write_file("older.txt", "earlier")
    plain = run_command(command)
    expect plain.exit_code == exit_code
    for file in ["older.txt", "new.txt", "missing/new.txt", "whole.demo"] {
      expect run_command("{command} --report {file}") == plain
    }

    expect read_file("older.txt") == "earlier"
    expect read_file("new.txt") is none
  })
}

test "Zenith's demo is written though the report's folder is missing" {
  reported = """
    Kept 4 of 6 screens, in 3,305 bytes, down from 4,961.
    Removed screens (2):
      billing
      help
    Redirected buttons (2):
      home: next "Next" led to billing, now to plans
      plans: back "Back" led to billing, now to home
    Disabled buttons (1):
      home: link "Help" led to help
    No dead ends.

    """
  listed = """
    4 screens of 24x8, in 3,305 bytes.
    home, stored whole
      link "" -> (disabled)
      link "Reports" -> reports
      next "" -> plans
    reports (#reports), stored whole
      back "Back" -> home
    plans (#plans), stored whole
      back "" -> home
      link "Buy" -> sign-up
    sign-up (required, ending), stored whole
    No dead ends.

    """
  with_demo(clients, () => {
    options = "--cut billing --drop help --out zenith.demo --report missing/zenith.txt"
    unsaved = failed(3, "missing/zenith.txt: no such file or folder")
    expect run_command("trim whole.demo {options}") == CommandResult { ..unsaved, stdout: reported }
    expect run_command("show zenith.demo") == CommandResult { stdout: listed }
  })
}
