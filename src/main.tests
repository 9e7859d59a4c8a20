// Helpers for the tests in scenes/, which run the real main on a simulated machine. Each file there
// has one subject, and scenes/recordings.tests has the recordings that they share.
import server/scenarios { CommandResult, read_file_bytes, run_command, write_file }
import ./scenes/recordings { Screen, files_of }

// Runs a test's commands on a machine that has this recording in the folder crm.
pub fn with_recording(screens: [Screen], scene: fn()) {
  files = files_of(screens)
  scenarios.run(
    main,
    autostart: false,
    files: files.map(((path, contents)) => (path[..], contents[..])),
    scene,
  )
}

// Runs a test's commands on a machine that has the recording, and whole.demo that's made from it.
pub fn with_demo(screens: [Screen], scene: fn()) {
  with_recording(screens, () => {
    run_well("pack crm --out whole.demo")
    scene()
  })
}

// Runs a command that has to succeed.
pub fn run_well(command: Str) {
  result = run_command(command)
  expect result == CommandResult { stdout: result.stdout }
}

// Replaces some text wherever it is in the recording's tour.json, which has no spaces of its own.
pub fn edit_tour(from: Str, to: Str) {
  expect bytes_of("crm/tour.json").contains(from)
  write_file("crm/tour.json", bytes_of("crm/tour.json").replace(from, to))
}

pub fn bytes_of(path: Str) -> List<u8> { read_file_bytes(path) else panic("{path} wasn't written") }
pub fn size_of(path: Str) -> Size { bytes_of(path).size }

pub fn failed(exit_code: Int, message: Str) -> CommandResult {
  CommandResult { exit_code, stderr: "demotrim: {message}\n" }
}
