// Reading a demo, listing and drawing its screens, and printing their names safely.
import crc
import server/scenarios { CommandResult, read_file_bytes, run_command, write_file }
import ../main { bytes_of, edit_tour, failed, run_well, size_of, with_demo, with_recording }
import ./recordings { plans, ppm_of, simple }

with scenarios

test "show lists the screens and their buttons" {
  with_demo(simple, () => {
    listed = """
      5 screens of 66x1, in {size_of("whole.demo")} bytes.
      home, stored whole
        next "Next" -> billing
        link "Help" -> help
      billing (#billing), stored whole
        next "Next" -> plans
      plans (#plans), stored as 1 rectangle over billing
        back "Back" -> billing
        link "Invoices" -> billing
        link "Sign up" -> done
      done (required, ending), stored as 0 rectangles over home
      help, stored as 0 rectangles over done
        link "Pay" -> billing
      No dead ends.

      """
    expect run_command("show whole.demo") == CommandResult { stdout: listed }
  })
}

test "draw writes the picture that was recorded" {
  with_demo(simple, () => {
    expect run_command("draw whole.demo plans --out plans.ppm") == CommandResult {}
    expect bytes_of("plans.ppm") == ppm_of(plans.pixels)
    expect run_command("draw whole.demo plan -o x") == failed(2, `no screen is named "plan"`)
  })
}

test "a file that can't be read or written is reported" {
  with_demo(simple, () => {
    expect run_command("show x") == failed(2, "x: no such file or folder")
    expect run_command("show crm/home.ppm")
      == failed(2, "crm/home.ppm: it isn't a demo of a version that this program reads")
    expect run_command("pack crm -o no/x") == failed(3, "no/x: no such file or folder")
  })
}

test "a demo with two screens of one name is refused by each command that reads it" {
  command: Str =
    each("show twins.demo", "draw twins.demo home -o x", "trim twins.demo -c billing -o x")
  with_demo(simple, () => {
    var forged = bytes_of("whole.demo")[..size_of("whole.demo") - 4].replace("help", "home")
    forged.put_le32(crc.crc32(0, forged))
    write_file("twins.demo", forged)
    expect run_command(command) == failed(2, "twins.demo: two of its screens have the same name")
    expect read_file_bytes("x") is none
  })
}

test "a name can't control the terminal" {
  with_recording(simple, () => {
    write_file("crm/tour.json", `{"screens": [{"name": "a\u001b[2J\n", "picture": "home.ppm"}]}`)
    expect run_command("pack crm -o odd.demo").stdout
      .ends_with("Dead ends (1):\n  a\u{fffd}[2J\u{fffd}: no way out\n")
  })
}

test "a name in an error can't control the terminal either" {
  with_recording(simple, () => {
    edit_tour("done", `done\u001b[2J\n`)
    run_well("pack crm -o odd.demo")
    expect run_command("trim odd.demo -c plans -o x").stderr
      .ends_with(`screens: done\x1b[2J\x0a` + "\n")
  })
}
