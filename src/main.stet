// demotrim: reads the command line and the files, and leaves the rest to the other modules.
//
// The four commands come first, then their helpers, and last the claims about what no command may
// do to the user's files. The checks in protect.stet make those true.
import cli
import io
import system
import ./cut
import ./demo { Demo }
import ./failure { Failure }
import ./picture { Picture }
import ./ppm
import ./protect { is_ordinary, null_device, standard_error, standard_output }
import ./recording
import ./report
import ./request { Request, Route }
import ./scan { Scan }
import ./trim

// Cuts features out of a recorded click-through demo.
data Options { command: Command }

type Command =
  | trim(demo: cli.File, Trim)  // write a copy of a demo without some features or screens
  | show(demo: cli.File)  // list a demo's screens, buttons and dead ends
  | draw(demo: cli.File, screen: Text, Output)  // write one screen as a PPM picture
  | pack(folder: cli.File, Output)  // make a demo from a folder's tour.json and pictures

data Trim {
  features: List<Text>,  // remove the screens of this feature
  drops: List<Text>,     // remove this screen
  routes: List<Text>,    // send the buttons that led to a removed screen to another
  should_prune: Bool,    // also remove the screens that can't be reached
  out: cli.File,         // the demo to write
  report: cli.File?,     // also save the report in this file
}

fn Trim.request(self) -> Request {
  if @features.is_empty() and @drops.is_empty() and not @should_prune {
    fail Failure.bad_input("trim needs at least one --cut, --drop or --prune")
  }

  routes = @routes.map(route => {
    (from, rest) = route.cut('=')
    Route { from, to: rest else fail Failure.bad_input("--route takes OLD=NEW") }
  })

  Request { features: @features, drops: @drops, routes, should_prune: @should_prune }
}

data Output {
  out: cli.File,  // the file to write
}

Options is cli.Cli { command as "COMMAND" }

Trim is cli.Cli {
  features as "-c --cut FEATURE",
  drops as "--drop SCREEN",
  routes as "--route OLD=NEW",
  should_prune as "--prune",
  out as "-o --out",
  report as "--report FILE"
}

Output is cli.Cli { out as "-o --out" }

fn main() -> u8 {
  options = cli.read<Options>("demotrim") catch e { return cli.report(e) }
  run(options.command) catch failure {
    return match failure {
      :refused(message) => report_error(1, "refused: {message}")
      :bad_input(message) => report_error(2, message)
      :write_failed(message) => report_error(3, message)
      :stderr_is_input => 2
    }
  }

  0
}

fn report_error(exit_code: u8, message: Str) -> u8 {
  io.report(exit_code, "demotrim: {system.unquoted_line(message)}")
}

fn run(command: Command) {
  match command {
    :trim(source, options) => run_trim(source.path(), options)
    :show(source) => show(source.path())
    :draw(source, screen, output) => draw(source.path(), screen, output.out.path())
    :pack(folder, output) => pack(folder.path(), output.out.path())
  }
}

fn run_trim(source: Path, options: Trim) {
  // The streams are checked early, since a mistake in the options is reported before any reading.
  report_file = options.report?.path()
  inputs = protect.ordinary_files(trim_inputs(source, report_file))
  for input in inputs { protect.from_stderr(input) }
  for input in inputs { protect.from_stdout(input) }

  trim_file(source, options.request(), options.out.path(), report_file)
}

fn trim_file(source: Path, request: Request, out: Path, report_file: Path?) {
  // First a faithful trim of the demo that was read is saved. Only if that works is the report.
  claim before io.save(target, saved, _) {
    if io.save called {
      io.save(out, _, _) returned _ and report_file is some(path) and identical(target, path)
    } else {
      identical(target, out) and any io.read(path, _) returned contents {
        any trim.without(_, _) returned left {
          identical(path, source)
            and left.is_faithful(demo.decode(contents), request)
            and saved == demo.encode(left.demo)
        }
      }
    }
  }

  // The whole report is worked out before anything is saved, so Ctrl-C can't find it half done.
  claim before io.save(_, _, _) { report.of_trim returned _ }
  claim report.of_trim.calls.size <= 1
  claim if succeeds {
    any report.of_trim(_, _, _, _, _) returned text { io.printed() == text }
  }

  // No whole picture is made, since a small file can stand for more of those than fit in memory.
  claim never uses Picture.blank

  claim io.save.calls.size <= 2
  claim if succeeds { io.save(out, _, _) returned _ }

  claim if succeeds { has_warned_of_saved_demo(out) }

  // Exactly what's printed gets to the report's file, by a save or by the printing itself.
  claim if succeeds and report_file is some(path) {
    io.printed() is some(printed)
      and (has_saved(path, printed) or io.is_same_file(path, standard_output) returned true)
  }

  // Once the demo is written, nothing keeps its report from being printed.
  claim after io.save(_, _, _) returned _ { io.with_stdout called }

  // The report lists just the survivors that show parts of banned screens.
  claim if succeeds {
    io.printed() is some(printed) and any io.read(path, _) returned contents {
      any trim.without(_, _) returned left {
        any report.search_for_glimpses(_, _, _) returned text {
          identical(path, source)
            and left.is_faithful(demo.decode(contents), request)
            and report.lists_glimpses(text, demo.decode(contents), request, left.kept)
            and printed.contains(text)
        }
      }
    }
  }

  // Only an unfair cut is refused, and then nothing is written.
  claim if fails Failure.refused(_) {
    io.save never called and any io.read(path, _) returned contents {
      identical(path, source) and not cut.is_fair(demo.decode(contents).tour, request)
    }
  }

  protect.new_demo_from_stdout(out)
  original = protect_and_read(source, out)
  whole = decode(original, source)
  trimmed = trim.without(whole, request) catch e { fail Failure.refused(report.refusal(e)) }
  file = demo.encode(trimmed.demo)
  text = report.of_trim(whole, original.size, request, trimmed, file.size)
  prove any report.search_for_glimpses(_, _, _) returned glimpsed {
    text.contains(glimpsed)
      and report.lists_glimpses(glimpsed, demo.decode(original), request, trimmed.kept)
  }

  save(out, file)
  deliver_report(text, report_file, source, out)
}

fn show(source: Path) {
  claim if succeeds {
    any io.read(path, _) returned contents {
      identical(path, source) and has_warned_of(demo.decode(contents))
    }
  }

  file = protect_and_read(source, out: none)
  shown = decode(file, source)
  print(report.summary(shown, file.size) + report.contents(shown) + report.warnings(shown.tour))
}

fn draw(source: Path, name: Str, out: Path) {
  // All that's saved is the picture of the one screen that has this name.
  claim before io.save(_, saved, _) {
    any io.read(path, _) returned contents {
      any ppm.encode(drawn) returned file {
        identical(path, source) and demo.decode(contents).draws(name, drawn) and saved == file
      }
    }
  }

  claim if succeeds { io.save(out, _, _) returned _ }

  shown = decode(protect_and_read(source, out), source)
  index = shown.tour.index_of(name) else fail Failure.bad_input("no screen is named \"{name}\"")
  save(out, ppm.encode(Scan.of(shown.film).picture_of(index)))
}

fn pack(folder: Path, out: Path) {
  claim if succeeds { has_warned_of_saved_demo(out) }
  claim io.save.calls.size <= 1

  source = protect_and_read_tour(folder, out)
  packed = recording.pack(
    source,
    name => load_picture(folder, name, out),
  ) catch recording.Mistake(e) {
    fail Failure.bad_input("tour.json: {e.message}")
  }

  file = demo.encode(packed)
  save(out, file)
  print(report.summary(packed, file.size) + report.warnings(packed.tour))
}

// The report's file is read to see if it's a demo. One that is has to stay as it was.
fn trim_inputs(source: Path, report_file: Path?) -> List<Path> {
  path = report_file else return [source]

  // `save_report` meets this failure again, and reports it.
  has_demo = protect.is_demo(path) catch _ { false }
  if has_demo { [source, path] } else { [source] }
}

// Prints the report, even if it can't be saved.
fn deliver_report(text: Str, report_file: Path?, source: Path, out: Path) {
  claim if succeeds { io.printed() == text }
  claim every io.save(_, saved, _) returned _ { saved == text }
  claim if fails { fails Failure.write_failed(_) }

  // Saving comes first, since a reader that stops early, such as `head`, ends the program.
  if report_file is some(path) {
    save_report(path, text, source, out) catch failure {
      print(text)
      fail failure
    }
  }

  print(text)
}

fn save_report(path: Path, text: Str, source: Path, out: Path) {
  protect.demos_from_report_file(path, source, out)

  // If it's standard output, printing fills it, and saving too could put the report there twice.
  if not protect.is_same_file(path, standard_output) {
    save(path, text)
  } else if has_contents(path) {
    fail Failure.write_failed("{path.text()}: it's standard output too, so it can't be replaced")
  }
}

fn has_contents(path: Path) -> Bool {
  found = io.stat(path) catch e { fail Failure.write_failed(e.unquoted()) }
  found is some(stat) and stat.kind is :file and stat.size > 0
}

// Reads an input, unless a message, the report or saving `out` would change it.
fn protect_and_read(input: Path, out: Path?) -> List<u8> {
  protect.from_stderr(input)
  file = read(input)
  protect.from_stdout(input)
  if out is some(path) { protect.from_out(input, path) }
  file
}

// Reads tour.json, and checks the streams early against the pictures that it names, since a mistake
// may be reported before they're all read. tour.json's own last two checks can fail with a message,
// so they wait until that's known to harm no picture.
fn protect_and_read_tour(folder: Path, out: Path) -> List<u8> {
  tour_file: Path = "{folder}/tour.json"
  protect.from_stderr(tour_file)
  source = read(tour_file)

  pictures = protect.ordinary_files(picture_paths(folder, source))
  for path in pictures { protect.from_stderr(path) }
  protect.from_stdout(tour_file)
  for path in pictures { protect.from_stdout(path) }

  protect.new_demo_from_stdout(out)
  protect.from_out(tour_file, out)
  source
}

// A name that leads out of the folder is left for `load_picture` to refuse.
fn picture_paths(folder: Path, source: [u8]) -> List<Path> {
  recording.picture_names(source).filter_map(name => folder.resolve_inside(name) catch _ { none })
}

fn load_picture(folder: Path, name: Str, out: Path) -> Picture {
  path = folder.resolve_inside(name) catch e { fail Failure.bad_input("{name}: {e}") }
  file = protect_and_read(path, out)
  ppm.decode(file) catch e { fail Failure.bad_input("{name}: {e.message}") }
}

fn decode(file: [u8], source: Path) -> Demo {
  demo.decode(file) catch e { fail Failure.bad_input("{source.text()}: {e.message}") }
}

fn read(source: Path) -> List<u8> {
  io.read(source) catch e { fail Failure.bad_input(e.unquoted()) }
}

fn save(out: Path, file: [u8]) {
  io.save(out, file) catch e { fail Failure.write_failed(e.unquoted()) }
}

fn print(text: Str) {
  io.with_stdout(add => add(text)) catch e {
    fail Failure.write_failed("the report is incomplete: {e.unquoted()}")
  }
}

// Whether what's been printed ends with this demo's dead ends and unreachable screens.
spec fn has_warned_of(checked: Demo) -> Bool {
  io.printed() is some(printed) and any report.warnings(_) returned text {
    printed.ends_with(text)
      and utf8_chars(text) == report.as_printed(report.due_warnings(checked.tour))
  }
}

spec fn has_saved(out: Path, file: [u8]) -> Bool {
  any io.save(path, saved, _) returned _ { identical(path, out) and saved == file }
}

spec fn has_warned_of_saved_demo(out: Path) -> Bool {
  any demo.encode(written) returned file { has_warned_of(written) and has_saved(out, file) }
}

// Nothing is written until the output is known to be none of the files that were read.
claim before io.save(out, _, _) {
  every io.read(source, _) returned _ { io.is_same_file(source, out) returned false }
}

// No file that was saved is saved over, as the client's demo would be by its report. That's asked
// once the file exists, since a missing file is never the same as another.
claim before io.save(later, _, _) {
  after io.save(earlier, _, _) returned _ {
    io.is_same_file(earlier, later) returned false
      or io.is_same_file(later, null_device) returned true
  }
}

spec fn is_seen_to_be_no_demo(path: Path) -> Bool {
  is_ordinary(path) returned false or every contents: List<u8> {
    if io.holds(path.display(), contents) { not contents.starts_with("CLKDEMO") }
  }
}

// Nothing replaces a demo but the demo or the picture that --out asks for.
claim before io.save(target, saved, _) {
  (any demo.encode(_) returned file { saved == file })
    or (any ppm.encode(_) returned file { saved == file })
    or is_seen_to_be_no_demo(target)
}

// A report is never printed into a file that was saved, unless both are thrown away.
claim before io.with_stdout(_) {
  every io.save(out, _, _) returned _ {
    io.is_same_file(out, standard_output) returned false
      or io.is_same_file(out, null_device) returned true
  }
}

// Whether the stream is known to be none of the ordinary files that were read.
spec fn misses_inputs(stream: Path) -> Bool {
  every io.read(source, _) returned _ {
    io.is_same_file(source, stream) returned false or is_ordinary(source) returned false
  }
}

// Neither a report nor a message is printed into an input, and if one would be, nothing is saved.
claim before io.with_stdout(_) { misses_inputs(standard_output) }
claim before io.report(_, _) { misses_inputs(standard_error) }
claim before io.save(_, _, _) { misses_inputs(standard_output) }
claim before io.save(_, _, _) { misses_inputs(standard_error) }

claim before io.save(_, _, _) { io.with_stdout never called }

claim never uses files except [files.read, io.save]
claim never uses Stdout except [cli.read, cli.report, io.with_stdout]
claim never uses Log except [cli.report, io.report]
claim never uses Stderr except [cli.report]
