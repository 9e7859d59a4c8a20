// The checks that keep a command from harming the user's files. Each fails if one kind of harm
// would be done, and none calls another.
//
// An input is checked against three things, in this order:
//
//   1. `from_stderr`, before anything that could fail with a message, even reading the input
//   2. `from_stdout`
//   3. `from_out`, if the command has an --out
//
// Those are made as each input is read, and the proofs rely on them. But a command can stop at a
// mistake before it has read every input, and that message mustn't go into the others. So `trim`
// and `pack` also check both streams early, as soon as they know their inputs' names. That can't
// replace the later check, since it leaves out a path that can't be looked up yet.
import io
import ./demo
import ./failure { Failure }

pub const standard_output: Path = "/dev/stdout"
pub const standard_error: Path = "/dev/stderr"
pub const null_device: Path = "/dev/null"

pub fn from_stderr(input: Path) {
  if is_printed_into(input, standard_error) { fail Failure.stderr_is_input }
}

pub fn from_stdout(input: Path) {
  if is_printed_into(input, standard_output) {
    fail Failure.bad_input("{input.text()}: standard output would be printed into it")
  }
}

pub fn from_out(input: Path, out: Path) {
  if is_same_file(input, out) {
    fail Failure.bad_input("--out would overwrite {input.text()}")
  }
}

// The printed report would damage the new demo, and would tell the client what was removed.
pub fn new_demo_from_stdout(out: Path) {
  if is_same_file(out, standard_output) and not is_same_file(out, null_device) {
    fail Failure.bad_input("--out can't be standard output, where the report is printed")
  }
}

// The client's demo has to be saved by now, as a missing file is never the same as another.
pub fn demos_from_report_file(report_file: Path, source: Path, out: Path) {
  if is_same_file(source, report_file) {
    fail Failure.write_failed("{report_file.text()}: --report would overwrite the original demo")
  }

  if is_same_file(out, report_file) and not is_same_file(report_file, null_device) {
    fail Failure.write_failed("{report_file.text()}: --report would overwrite the client's demo")
  }

  has_demo = is_demo(report_file) catch e { fail Failure.write_failed(e.unquoted()) }
  if has_demo {
    fail Failure.write_failed("{report_file.text()}: --report would overwrite a demo")
  }
}

// The paths that an early check can judge. One that can't be looked up is left for the reading to
// report.
pub fn ordinary_files(paths: [Path]) -> List<Path> {
  paths.filter(path => is_ordinary(path) catch _ { false })
}

// Only an ordinary file counts, since printing does no harm to a terminal or a pipe that's read.
fn is_printed_into(input: Path, stream: Path) -> Bool {
  (is_ordinary(input) and io.is_same_file(input, stream)) catch e {
    fail Failure.bad_input(e.unquoted())
  }
}

pub fn is_same_file(first: Path, second: Path) -> Bool {
  io.is_same_file(first, second) catch e { fail Failure.write_failed(e.unquoted()) }
}

// Even a damaged demo counts. Only an ordinary file is read, since a pipe would lose those bytes.
pub fn is_demo(path: Path) -> Bool {
  is_ordinary(path) and io.open(path).read_exact(0, demo.mark.size) == demo.mark.bytes
}

pub fn is_ordinary(path: Path) -> Bool { io.stat(path) is some(stat) and stat.kind is :file }
