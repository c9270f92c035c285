// glasscut [NOTATION]
//
// Prints the glass cutting sizes for a window that's described in one line.
import cli
import io
import system
import ./layout { lay_out }
import ./notation { parse }
import ./report { report }

// Prints the glass cutting sizes for a window, in millimeters. For example:
//
//   glasscut '1800x1200 frame=60 mullion=40 transom=40 rebate=12 clearance=3 [500 | 2* [300 -- *] | *]'
//
// | is a mullion and -- is a transom. 500 is a fixed size, and * and 2* are shares of the rest.
data Options {
  // the window, in quotes. Without it, one line is read from standard input
  notation: cli.AnyText?,
}

Options is cli.Cli { notation as "NOTATION" }

// A byte that isn't UTF-8 becomes U+FFFD, which the parser then points to.
fn read_line(options: Options) -> Text {
  bytes = if options.notation is some(given) {
    system.raw_name_bytes(given.text())
  } else {
    io.read_stdin()
  }

  bytes.utf8_lossy().trim_prefix("\u{feff}").trim_end()
}

fn main() -> u8 {
  // Apart from the help, nothing goes to standard output unless the whole line has been parsed and
  // laid out.
  claim before io.write_stdout(_) { parse returned _ and lay_out returned _ }
  claim never uses Stdout except [io.write_stdout, cli.read, cli.report]

  options = cli.read<Options>("glasscut") catch e { return cli.report(e) }
  line = read_line(options) catch e { return io.report(2, "glasscut: {e}") }
  layout = lay_out(parse(line)) catch problem {
    io.print_error("glasscut: {problem.describe(line)}")
    return 1
  }

  io.write_stdout(report(layout)) catch e {
    return io.report(3, "glasscut: the cutting list is incomplete: {e}")
  }

  0
}
