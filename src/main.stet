// The flatnet command. Only this module reads or writes anything.

import cli
import io
import json
import scan
import system
import ./drawing
import ./findings
import ./list_json
import ./names
import ./netlist { Netlist }

// Turns a circuit drawing into one flat list of parts and connected pins.
data Options {
  drawing: cli.FileOrDash,         // the exported drawing, or - for standard input
  out: cli.File?,                  // write the list here, and not to standard output
  max_name: names.MaxLength = 32,  // the longest name that the layout tool accepts
  quiet: Bool,                     // don't repeat the warnings and renames on standard error
}

Options is cli.Cli {
  drawing as "DRAWING", out as "-o --out FILE", quiet as "-q --quiet"
}

// Why a run stopped, with the message for the user.
type Stop = refused(LogLine) | unreadable(LogLine) | unwritable(LogLine)

fn main() -> u8 {
  options = cli.read<Options>("flatnet") catch e { return cli.report(e) }
  run(options) catch stop {
    return match stop {
      :refused(message) => io.report(1, "flatnet: {message}")
      :unreadable(message) => io.report(2, "flatnet: {message}")
      :unwritable(message) => io.report(3, "flatnet: the list may not have been written: {message}")
    }
  }

  0
}

fn run(options: Options) {
  source = read_drawing(options) catch io.Error(e) { fail Stop.unreadable("{e}") }
  list = convert(source, options.max_name)
  io.save_or_print(options.out?.path(), add => add(list_json.encode(list))) catch e {
    fail Stop.unwritable("{e}")
  }

  if not options.quiet { report(list) }
}

fn read_drawing(options: Options) -> List<u8> {
  source = io.reader_or_stdin(options.drawing.path()).read_all()
  if options.out is some(out) and is_the_drawing(out.path(), options.drawing.path(), source) {
    fail Stop.unreadable("--out is the drawing itself")
  }

  source
}

// A pipe doesn't say which file it comes from, so a file with the same bytes counts too.
fn is_the_drawing(file: Path, input: Path?, source: [u8]) -> Bool {
  if input is some(path) and io.is_same_file(path, file) { return true }

  stat = io.stat(file) else return false
  stat.kind == :file
    and not source.is_empty()
    and stat.size == source.size
    and io.read(file) == source
}

fn convert(source: [u8], max_length: names.MaxLength) -> Netlist {
  Netlist.of(drawing.parse(source), max_length) catch e {
    fail match e {
      json.Error(bad) => Stop.refused(describe(bad, source))
      findings.Problem(problem) => Stop.refused("{problem}")
      names.OutOfNames(shortage) => Stop.refused("{shortage}")
    }
  }
}

// The error's own text hides the names of sheets and parts, which the user needs to find the place.
fn describe(bad: json.Error, source: [u8]) -> LogLine {
  if bad.path.is_empty() { return "{bad}" }

  offset = bad.offset else return "{bad.path}: {bad.reason}"
  "line {scan.position(source.utf8_lossy(), offset).line}: {bad.path}: {bad.reason}"
}

fn report(list: Netlist) {
  for warning in list.warnings { Log.line("warning: {warning}") }
  for rename in list.renamed { Log.line("{rename}") }

  parts = list.parts.size.with_noun("part", "parts")
  groups = list.groups.size.with_noun("group", "groups")
  unconnected = list.unconnected.size.with_noun("unconnected pin", "unconnected pins")
  marked = list.unconnected.count(pin => pin.no_connect == true)
  on_purpose = if marked > 0 { " ({marked} on purpose)" } else { "" }
  Log.line(system.unquoted_line("{parts}, {groups}, {unconnected}{on_purpose}"))
}
