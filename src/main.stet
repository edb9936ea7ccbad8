import cli
import io
import system
import ./analysis { Verdict }
import ./drawing
import ./field { Field }
import ./report

// Works out whether a runaway goat can be fenced in. Draw the field with . for an open cell, # for
// a fence and G for the goat. Put a space between cells, and shift every other row by one space.
// The exit code is 0 for winnable, 1 for unwinnable, 2 for bad input and 3 for undecided.
data Options {
  file: cli.FileOrDash?,
  zones: Bool,                       // draw the cells that each of the goat's escapes depends on
  max_positions: Size = 20_000_000,  // give up after searching N positions
}

Options is cli.Cli { file as "FILE" }

const bad_input_code: u8 = 2

table exit_code(verdict: Verdict) -> u8 {
  :winnable   => 0
  :unwinnable => 1
  :undecided  => 3
}

type BadInput { message: Text }

fn read_field(file: cli.FileOrDash?) -> Field {
  bytes = io.reader_or_stdin(file?.path()).read_all() catch e { fail BadInput { message: "{e}" } }
  drawing.parse(bytes.utf8_lossy()) catch e {
    message: Text = match e {
      :no_goat => "the field has no goat: draw it as G"
      :mistake(line, character, problem) => "line {line}, character {character}: {problem.message}"
    }

    fail BadInput { message }
  }
}

fn main() -> u8 {
  options = cli.read<Options>("goat") catch e { return cli.report(e) }
  field = read_field(options.file) catch e {
    return io.report(bad_input_code, "goat: {system.unquoted_line(e.message)}")
  }

  request = report.Request { max_positions: options.max_positions, shows_zones: options.zones }
  solved = report.solve(field, request)
  Console.print(solved.text)
  exit_code(solved.verdict)
}
