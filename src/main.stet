// The command: it reads a circle's description, and prints a report.
import cli
import io
import ./circle

// Finds how many tokens keep a babysitting circle willing both to sit and to go out.
data Options {
  file: cli.FileOrDash,  // the circle's families, in JSON, or - for standard input
}

Options is cli.Cli { file as "CIRCLE" }

const exit_bad_input: u8 = 2
const exit_lost_output: u8 = 3

fn read_circle(file: cli.FileOrDash) -> circle.Circle {
  circle.parse(io.reader_or_stdin(file.path()).read_all())
}

fn main() -> u8 {
  options = cli.read<Options>("sitters") catch e { return cli.report(e) }
  described = read_circle(options.file) catch e { return io.report(exit_bad_input, "sitters: {e}") }
  io.write_stdout("{described.families().with_noun("family", "families")}\n") catch e {
    return io.report(exit_lost_output, "sitters: the report is incomplete: {e}")
  }

  0
}
