// The files that a command mustn't overwrite. The scripts in test/ try real links and streams.
import file_details
import server/scenarios { CommandResult, read_file, run_command, write_file }
import ../main { bytes_of, failed, run_well, with_demo }
import ./recordings { forked, master, simple }

with scenarios

fn spared(file: Str, reported: Str) -> CommandResult {
  CommandResult { ..failed(3, "{file}: --report would overwrite a demo"), stdout: reported }
}

test "no command overwrites its input" {
  with_demo(simple, () => {
    expect run_command("trim whole.demo --cut billing -o crm/../whole.demo")
      == failed(2, "--out would overwrite whole.demo")
    expect run_command("trim whole.demo --cut billing --out ./whole.demo")
      == failed(2, "--out would overwrite whole.demo")
    expect run_command("draw whole.demo home -o ./whole.demo")
      == failed(2, "--out would overwrite whole.demo")
    expect run_command("pack crm -o crm/tour.json")
      == failed(2, "--out would overwrite crm/tour.json")
    expect run_command("pack crm -o crm/plans.ppm")
      == failed(2, "--out would overwrite crm/plans.ppm")
  })
}

test "a report that can't be saved is still printed, and harms neither demo" {
  (file, problem) = each(
    ("missing/acme.txt", "no such file or folder"),
    ("crm", "it's a folder"),
    ("whole.demo/acme.txt", "it isn't a folder"),
    ("whole.demo", "--report would overwrite the original demo"),
    ("crm/../whole.demo", "--report would overwrite the original demo"),
    ("acme.demo", "--report would overwrite the client's demo"),
    ("./acme.demo", "--report would overwrite the client's demo"),
  )
  has_older_demo = each(false, true)
  with_demo(simple, () => {
    original = bytes_of("whole.demo")
    if has_older_demo { write_file("acme.demo", original) }
    plain = run_command("trim whole.demo -c billing -o plain.demo")
    expect run_command("trim whole.demo -c billing -o acme.demo --report {file}")
      == CommandResult { ..failed(3, "{file}: {problem}"), stdout: plain.stdout }
    expect bytes_of("acme.demo") == bytes_of("plain.demo")
    expect bytes_of("whole.demo") == original
  })
}

test "one name for --out and --report gets the demo, and the report is only printed" {
  with_demo(forked, () => {
    plain = run_command("trim whole.demo --cut billing --out acme.demo")
    unsaved = failed(3, "both.demo: --report would overwrite the client's demo")
    expect run_command("trim whole.demo --cut billing --out both.demo --report both.demo")
      == CommandResult { ..unsaved, stdout: plain.stdout }
    expect bytes_of("both.demo") == bytes_of("acme.demo")
    expect run_command("draw both.demo basic --out basic.ppm") == CommandResult {}
    expect bytes_of("basic.ppm") == bytes_of("crm/basic.ppm")
  })
}

test "trimming Acme's demo again can't put the report over the master" {
  reported = """
    Kept 2 of 3 screens, in 1,151 bytes, down from 1,720.
    Removed screens (1):
      reports
    Redirected buttons (2):
      home: next "" led to reports, now to sign-up
      sign-up: back "Back" led to reports, now to home
    Disabled buttons (1):
      home: link "Reports" led to reports
    No dead ends.

    """
  listed = """
    4 screens of 16x8, in 2,301 bytes.
    home, stored whole
      link "Billing" -> billing
      link "Reports" -> reports
      next "Next" -> billing
    billing (#billing), stored whole
      back "Back" -> home
      next "Next" -> reports
    reports (#reports), stored whole
      back "Back" -> billing
      next "Next" -> sign-up
    sign-up (required, ending), stored whole
      back "Back" -> reports
    No dead ends.

    """
  with_demo(master, () => {
    run_well("trim whole.demo --cut billing --out acme.demo")
    expect run_command("trim acme.demo --cut reports --out small.demo --report whole.demo")
      == spared("whole.demo", reported)
    expect run_command("show whole.demo") == CommandResult { stdout: listed }
  })
}

test "swapping --out and --report leaves Acme's demo as it was" {
  reported = """
    Kept 3 of 4 screens, in 1,724 bytes, down from 2,301.
    Removed screens (1):
      reports
    Redirected buttons (2):
      billing: next "Next" led to reports, now to sign-up
      sign-up: back "Back" led to reports, now to billing
    Disabled buttons (1):
      home: link "Reports" led to reports
    No dead ends.

    """
  listed = """
    3 screens of 16x8, in 1,720 bytes.
    home, stored whole
      link "" -> (disabled)
      link "Reports" -> reports
      next "" -> reports
    reports (#reports), stored whole
      back "" -> home
      next "Next" -> sign-up
    sign-up (required, ending), stored whole
      back "Back" -> reports
    No dead ends.

    """
  with_demo(master, () => {
    run_well("trim whole.demo --cut billing --out acme.demo")
    expect run_command("trim whole.demo --cut reports --out acme.txt --report acme.demo")
      == spared("acme.demo", reported)
    expect run_command("show acme.demo") == CommandResult { stdout: listed }
  })
}

test "a damaged demo isn't replaced by a report either" {
  reported = """
    Kept 2 of 4 screens, in 1,151 bytes, down from 2,301.
    Removed screens (2):
      billing
      reports
    Redirected buttons (2):
      home: next "Next" led to billing, now to sign-up
      sign-up: back "Back" led to reports, now to home
    Disabled buttons (2):
      home: link "Billing" led to billing
      home: link "Reports" led to reports
    No dead ends.

    """
  with_demo(master, () => {
    write_file("torn.demo", "CLKDEMO\u{1}and the rest was lost")
    options = "--cut billing --cut reports --out zenith.demo --report torn.demo"
    expect run_command("trim whole.demo {options}") == spared("torn.demo", reported)
    expect run_command("show torn.demo") == failed(2, "torn.demo: it's damaged or incomplete")
  })
}

test "a report replaces a file that only has a demo's name" {
  reported = """
    Kept 3 of 4 screens, in 1,720 bytes, down from 2,301.
    Removed screens (1):
      billing
    Redirected buttons (2):
      home: next "Next" led to billing, now to reports
      reports: back "Back" led to billing, now to home
    Disabled buttons (1):
      home: link "Billing" led to billing
    No dead ends.

    """
  with_demo(master, () => {
    write_file("notes.demo", "CLK is the name of our product.\n")
    expect run_command("trim whole.demo --cut billing --out acme.demo --report notes.demo")
      == CommandResult { stdout: reported }
    expect read_file("notes.demo") == reported
  })
}

test "a report replaces FILE unless it begins as a demo does, whatever follows" (rest: List<u8>) {
  start: Str = each("", "CLKDEM", "clkdemo", " CLKDEMO", "CLKDEMO", "CLKDEMO\u{1}", "CLKDEMO\u{2}")
  older = concat([start, rest])
  with_demo(simple, () => {
    write_file("older", older)
    plain = run_command("trim whole.demo -c billing -o plain.demo")
    result = run_command("trim whole.demo -c billing -o acme.demo --report older")
    expect bytes_of("acme.demo") == bytes_of("plain.demo")
    if older.starts_with("CLKDEMO") {
      expect result == spared("older", plain.stdout) and bytes_of("older") == older
    } else {
      expect result == plain and read_file("older") == plain.stdout
    }
  })
}

test "a FILE that can be written but not read may be a demo, so it stays" {
  older: Str = each("", "an older report\n", "CLKDEMO")
  with_demo(simple, () => {
    write_file("acme.txt", older)
    file_details.chmod("acme.txt", 0x80)
    plain = run_command("trim whole.demo -c billing -o plain.demo")
    expect run_command("trim whole.demo -c billing -o acme.demo --report acme.txt")
      == CommandResult { ..failed(3, "acme.txt: access is denied"), stdout: plain.stdout }
    expect bytes_of("acme.demo") == bytes_of("plain.demo")
    expect read_file("acme.txt") == older
  })
}
