// glasscut [NOTATION]
//
// Prints the glass cutting sizes for a window that's described in one line.
import cli
import io
import system
import ./layout { Layout, lay_out }
import ./notation { parse }
import ./problem { Problem }
import ./proofs/nesting { has_nested_sash, no_sash_is_nested }
import ./proofs/spots { spots_are_in_line }
import ./report { report }
import ./window { Step }

// Prints the glass cutting sizes for a window, in millimeters. For example:
//
//   glasscut '1800x1200 frame=60 mullion=40 transom=40 rebate=12 clearance=3 [500 | 2* [300 -- *] | *]'
//
// | is a mullion and -- is a transom. 500 is a fixed size, and * and 2* are shares of the rest.
//
// Braces put an opening sash wherever a division may stand, and {[* -- *]} is a divided one:
//
//   glasscut '1200x1200 frame=60 mullion=40 rebate=12 clearance=3 sash=48r10c2 gap=2 [* | * {}]'
//
// sash is the profile of its members, and gap is the room around it. bottomrail replaces sash for
// the bottom member, and bar is the profile of every | and -- in a sash.
//
// step rounds each cut size to the nearest multiple of it, and down from halfway:
//
//   glasscut '1800x1200 frame=60 mullion=40 rebate=12 clearance=3 step=5 [* | * | *]'
//
// No other figure is rounded. It's an error if rounded glass wouldn't go in, or wouldn't be held.
data Options {
  // the window, in quotes. Without it, standard input is read to its end (Ctrl-D)
  notation: cli.AnyText?,
}

Options is cli.Cli { notation as "NOTATION" }

// `cli.read` would print the help by itself, and choose its own exit code if that was lost.
fn read_options() -> Options {
  cli.parse<Options>("glasscut", Env.args().map(word => word[..]))
}

// Whether `line` is all of `input`, but for a byte-order mark at its start and white space at its
// end. A byte that isn't UTF-8 becomes U+FFFD, which the parser then points to.
spec fn is_all_of(line: [u8], input: [u8]) -> Bool {
  text = input.utf8_lossy()
  start = if appears_at(text, "\u{feff}", 0) { 3 } else { 0 }
  appears_at(text, line, start)
    and (line.size == 0 or not is_white(line[line.size - 1]))
    and every i in start + line.size..text.size { is_white(text[i]) }
}

spec fn is_white(byte: u8) -> Bool { ascii_set(" \t\r\n\u{c}").has(byte) }

fn read_line(options: Options) -> Text {
  claim if options.notation is some(given) {
    succeeds
      and io.read_stdin never called
      and is_all_of(result, system.raw_name_bytes(given.text()))
  } else if succeeds {
    io.read_stdin.calls.size == 1
      and any io.read_stdin(_) returned input { is_all_of(result, input) }
  } else {
    io.read_stdin failed _
  }

  bytes = if options.notation is some(given) {
    system.raw_name_bytes(given.text())
  } else {
    io.read_stdin()
  }

  bytes.utf8_lossy().trim_prefix("\u{feff}").trim_end()
}

// All that the report needs of a line: where the openings are, and how their glass is rounded.
data Plan { layout: Layout, step: Step? }

fn lay_out_line(line: Str) -> Plan {
  claim if fails problem { problem.span.is_in(line) }
  claim if succeeds { not has_nested_sash(result.layout) }
  claim if succeeds and result.step is some(step) { step.span.is_in(line) }

  window = parse(line)
  proof spots_are_in_line(line, window)
  layout = lay_out(window)
  proof no_sash_is_nested(line, window, layout)
  Plan { layout, step: window.step }
}

fn report_line(line: Str) -> Text {
  claim if fails problem { problem.span.is_in(line) }

  plan = lay_out_line(line)
  report(plan.layout, plan.step)
}

spec fn mistake_in(line: Str) -> Problem? {
  _ = report(lay_out(parse(line)), parse(line).step) catch problem { return problem }
  none
}

fn main() -> u8 {
  // This is the only way to print, so the claims on its failure cover all output that's lost.
  claim never uses Stdout except [io.write_stdout]

  // Apart from the help, nothing goes to standard output unless the whole line has been parsed and
  // laid out.
  claim before io.write_stdout(_) {
    read_options failed cli.Error { reason: :help, .. } or (parse returned _ and lay_out returned _)
  }

  // What goes there is the report for the line that was read, once.
  claim before io.write_stdout(text) {
    read_options failed _
      or (last read_line(_) returned line
        and text == report(lay_out(parse(line)), parse(line).step))
  }

  claim io.write_stdout.calls.size <= 1

  // The line is read unless the arguments are wrong or ask for help.
  claim read_line called or read_options failed _
  claim before read_line(options) { read_options returned options }
  claim if read_line failed _ { result == 2 }

  // A possible window is always printed, and the exit code says whether that worked.
  claim after read_line(_) returned line {
    if mistake_in(line) is none { io.write_stdout called }
  }

  claim if io.write_stdout returned _ { result == 0 }
  claim if io.write_stdout failed _ { result == 3 }

  // A mistake is always shown, with exit code 1.
  claim after read_line(_) returned line {
    if mistake_in(line) is some(problem) {
      result == 1
        and any io.print_error(text) returned _ { text == "glasscut: {problem.describe(line)}" }
    }
  }

  options = read_options() catch e {
    if e.reason is not :help { return io.report(2, "glasscut: {e} (see --help)") }
    return print(e.help.map(line => "{line}\n").join(""), "the help")
  }

  line = read_line(options) catch e { return io.report(2, "glasscut: {e}") }
  text = report_line(line) catch problem {
    io.print_error("glasscut: {problem.describe(line)}")
    return 1
  }

  print(text, "the cutting list")
}

// Returns the exit code.
fn print(text: Str, what: LogLine) -> u8 {
  io.write_stdout(text) catch e { return io.report(3, "glasscut: {what} is incomplete: {e}") }
  0
}
