// demotrim: reads the command line and the files, and leaves the rest to the other modules.
import cli
import io
import system
import ./demo { Demo }
import ./picture { Picture }
import ./ppm
import ./recording
import ./report

// Cuts features out of a recorded click-through demo.
data Options { command: Command }

type Command =
  | show(demo: cli.File)  // list a demo's screens, buttons and dead ends
  | draw(demo: cli.File, screen: Text, Output)  // write one screen as a PPM picture
  | pack(folder: cli.File, Output)  // make a demo from a folder's tour.json and pictures

data Output {
  out: cli.File,  // the file to write
}

Options is cli.Cli { command as "COMMAND" }
Output is cli.Cli { out as "-o --out" }

// Each case holds the message for the user.
type Failure = bad_input(Text) | write_failed(Text)

fn main() -> u8 {
  options = cli.read<Options>("demotrim") catch e { return cli.report(e) }
  run(options.command) catch failure {
    return match failure {
      :bad_input(message) => report_error(2, message)
      :write_failed(message) => report_error(3, message)
    }
  }

  0
}

fn report_error(exit_code: u8, message: Str) -> u8 {
  io.report(exit_code, "demotrim: {system.unquoted_line(message)}")
}

fn run(command: Command) {
  match command {
    :show(source) => show(source.path())
    :draw(source, screen, output) => draw(source.path(), screen, output.out.path())
    :pack(folder, output) => pack(folder.path(), output.out.path())
  }
}

fn show(source: Path) {
  file = read(source)
  shown = decode(file, source)
  print(report.summary(shown, file.size) + report.contents(shown) + report.warnings(shown.tour))
}

fn draw(source: Path, name: Str, out: Path) {
  shown = decode(read_apart_from(source, out), source)
  index = shown.tour.screens.find_where(screen => screen.name == name)
    else fail Failure.bad_input("no screen is named \"{name}\"")
  save(out, ppm.encode(shown.film.draw()[index]))
}

fn pack(folder: Path, out: Path) {
  source = read_apart_from("{folder}/tour.json", out)
  packed = recording.pack(
    source,
    name => load_picture(folder, name, out),
  ) catch recording.Mistake(e) {
    fail Failure.bad_input("tour.json: {e.message}")
  }

  file = demo.encode(packed)
  save(out, file)
  print(report.summary(packed, file.size) + report.warnings(packed.tour))
}

fn load_picture(folder: Path, name: Str, out: Path) -> Picture {
  path =
    folder.inside(name) else fail Failure.bad_input("{name}: it isn't a path inside the folder")
  file = read_apart_from(path, out)
  ppm.decode(file) catch e { fail Failure.bad_input("{name}: {e.message}") }
}

fn decode(file: [u8], source: Path) -> Demo {
  demo.decode(file) catch e { fail Failure.bad_input("{source.text()}: {e.message}") }
}

// Reads an input, unless saving `out` would replace it.
fn read_apart_from(source: Path, out: Path) -> List<u8> {
  file = read(source)
  is_output = io.is_same_file(source, out) catch e { fail Failure.write_failed(e.unquoted()) }
  if is_output {
    fail Failure.bad_input("--out would overwrite {source.text()}")
  }

  file
}

fn read(source: Path) -> List<u8> {
  io.read(source) catch e { fail Failure.bad_input(e.unquoted()) }
}

fn save(out: Path, file: [u8]) {
  io.save(out, file) catch e { fail Failure.write_failed(e.unquoted()) }
}

fn print(text: Str) {
  io.with_stdout(add => add(text)) catch e {
    fail Failure.write_failed("the report is incomplete: {e.unquoted()}")
  }
}
