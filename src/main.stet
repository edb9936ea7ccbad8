import cli
import io
import system
import ./drawing
import ./field { Field }

// Works out whether a runaway goat can be fenced in. Draw the field with . for an open cell, # for
// a fence and G for the goat. Put a space between cells, and shift every other row by one space.
data Options { file: cli.FileOrDash? }

Options is cli.Cli { file as "FILE" }

const bad_input_code: u8 = 2

type BadInput { message: Text }

fn read_field(file: cli.FileOrDash?) -> Field {
  bytes = io.reader_or_stdin(file?.path()).read_all() catch e { fail BadInput { message: "{e}" } }
  drawing.parse(bytes.utf8_lossy()) catch e {
    message: Text = match e {
      :no_goat => "the field has no goat: draw it as G"
      :mistake(line, character, problem) => "line {line}, character {character}: {problem.message}"
    }

    fail BadInput { message }
  }
}

fn main() -> u8 {
  options = cli.read<Options>("goat") catch e { return cli.report(e) }
  field = read_field(options.file) catch e {
    return io.report(bad_input_code, "goat: {system.unquoted_line(e.message)}")
  }

  Console.print(drawing.draw(field, _ => '.').trim_end())
  0
}
