// Packing a recording.
import server/scenarios { CommandResult, read_file_bytes, run_command, write_file }
import ../main { bytes_of, edit_tour, failed, with_demo, with_recording }
import ./recordings { clients, dialogs, forked, master, ragged, simple, unfinished }

with scenarios

test "pack gives the demo's size and its warnings" {
  (screens, size, warning) = each(
    (simple, "5 screens of 66x1, in 407", ""),
    (dialogs, "6 screens of 96x8, in 7,527", ""),
    (ragged, "8 screens of 12x9, in 2,710", ""),
    (unfinished, "9 screens of 32x8, in 5,067", "Screens that can't be reached (1):\n  draft\n"),
    (clients, "6 screens of 24x8, in 4,961", ""),
    (master, "4 screens of 16x8, in 2,301", ""),
  )
  with_recording(screens, () => {
    expect run_command("pack crm --out whole.demo")
      == CommandResult { stdout: "{size} bytes.\nNo dead ends.\n{warning}" }
  })
}

test "pack warns of a recording's dead ends" {
  reported = """
    7 screens of 16x8, in 4,204 bytes.
    Dead ends (2):
      help: no way to an ending
      faq: no way to an ending

    """
  with_recording(forked, () => {
    expect run_command("pack crm --out whole.demo") == CommandResult { stdout: reported }
  })
}

test "pack refuses a misspelled name in tour.json, which would let a screen survive its cut" {
  with_recording(forked, () => {
    edit_tour(`"features":["billing"]`, `"feature":["billing"]`)
    result = run_command("pack crm --out no.demo")
    expect result == CommandResult { exit_code: 2, stderr: result.stderr }
    expect result.stderr.contains("feature isn't allowed here")
    expect read_file_bytes("no.demo") is none
  })
}

test "pack names the file that's wrong, and writes nothing" {
  with_recording(simple, () => {
    write_file("crm/plans.ppm", "GIF89a")
    expect run_command("pack crm -o x")
      == failed(2, "plans.ppm: it isn't a binary PPM picture (P6)")
    edit_tour("home.ppm", "../whole.demo")
    expect run_command("pack crm -o x") == failed(2, "../whole.demo: it has .. as one of its parts")
    write_file("crm/tour.json", `{"screens": []}`)
    expect run_command("pack crm -o x") == failed(2, "tour.json: there are no screens")
    expect read_file_bytes("x") is none
  })
}

test "a picture in the folder is the same picture however its path is spelled" {
  spelled: Str = each("./plans.ppm", ".//plans.ppm", "././plans.ppm")
  with_demo(simple, () => {
    edit_tour("plans.ppm", spelled)
    expect run_command("pack crm -o again.demo").stderr == ""
    expect bytes_of("again.demo") == bytes_of("whole.demo")
    expect run_command("pack crm -o crm/plans.ppm")
      == failed(2, "--out would overwrite crm/plans.ppm")
  })
}
