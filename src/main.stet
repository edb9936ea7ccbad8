import cli
import io
import system
import ./analysis { Verdict }
import ./budget { Budget }
import ./drawing
import ./field { Field }
import ./game { FenceCount, Game }
import ./report
import ./rules { is_winnable }
import ./solution { Request }
import ./unique { Uniqueness }

// Works out whether a runaway goat can be fenced in. Draw the field with . for an open cell, # for
// a fence and G for the goat. Put a space between cells, and shift every other row by one space.
// The exit code is 0 for winnable, 1 for unwinnable, 2 for bad input and 3 for undecided.
// With --unique, it's 0 if just one fence wins, and 4 if several do.
data Options {
  file: cli.FileOrDash?,
  play: List<Text>,  // first make these moves, a fence and a step in turn, as in e3,c5
  fences: FenceCount?,  // give the player only N fences, counting those of --play
  par: Bool,  // find the fewest fences that are sure to pen the goat, and show the best play
  zones: Bool,  // draw the cells that each of the goat's escapes depends on
  unique: Bool,  // in place of the report, say in one line whether just one fence wins
  max_positions: Size = 5_000_000,  // give up after searching N positions
}
  where not par or fences is none, "--fences and --par can't be used together",
    not (unique and zones), "--unique and --zones can't be used together"

Options is cli.Cli { file as "FILE", play as "--play MOVES" }

const bad_input_code: u8 = 2

table exit_code(verdict: Verdict) -> u8 {
  :winnable   => 0
  :unwinnable => 1
  :undecided  => 3
}

table unique_exit_code(verdict: Uniqueness) -> u8 {
  :unique     => 0
  :unwinnable => 1
  :undecided  => 3
  :not_unique => 4
}

type BadInput { message: Text }

fn read_field(file: cli.FileOrDash?) -> Field {
  bytes = io.reader_or_stdin(file?.path()).read_all() catch e { fail BadInput { message: "{e}" } }
  drawing.parse(bytes.utf8_lossy()) catch e {
    message: Text = match e {
      :no_goat => "the field has no goat: draw it as G"
      :mistake(line, character, problem) => "line {line}, character {character}: {problem.message}"
    }

    fail BadInput { message }
  }
}

// Takes the value of each `--play`.
fn split_moves(lists: [Text]) -> List<Text> {
  lists.join(" ").replace(",", " ").words().map(move => copy move)
}

fn play_moves(take field: Field, allowance: FenceCount?, moves: [Text]) -> Game {
  // The referee is given each move in turn, and has to accept them all.
  claim before Game.play(game, cell) {
    made = Game.play.calls.size
    made < moves.size and drawing.cell_named(game.field, moves[made]) == cell
  }

  claim if succeeds {
    Game.play.calls.size == moves.size and Game.play never failed
  }

  // Nothing else changes the game.
  claim before Game.play(game, _) { is_latest(game, Game { field: old field, allowance }) }
  claim if succeeds { is_latest(result, Game { field: old field, allowance }) }

  var game = Game { field, allowance }
  for index, move in moves {
    place = "move {index + 1}, {move}"
    cell = drawing.cell_named(game.field, move)
      else fail BadInput { message: "{place}: the field has no such cell" }
    game.play(cell) catch e { fail BadInput { message: "{place}: {e.message}" } }
  }

  game
}

// This is the game as the referee's last move left it, or as it began if there's been none.
spec fn is_latest(game: Game, start: Game) -> Bool {
  (Game.play never called and identical(game, start))
    or (last Game.play(played, _) returned _ and identical(game, played))
}

fn main() -> u8 {
  // The exit code and what's printed both come from the one report, or with `--unique` the one
  // finding, on the game after `--play`.
  claim report.solve.calls.size + unique.judge.calls.size <= 1
  claim before report.solve(game, _) { last play_moves returned played and identical(game, played) }
  claim every report.solve(game, _) returned solved {
    match solved.verdict {
      :winnable => result == 0 and is_winnable(game.field, game.turn, game.fences_left())
      :unwinnable => result == 1 and not is_winnable(game.field, game.turn, game.fences_left())
      :undecided => result == 3
    }
  }

  claim before unique.judge(game, _) { last play_moves returned played and identical(game, played) }

  claim every unique.judge returned finding {
    match finding.verdict {
      :unique => result == 0
      :unwinnable => result == 1
      :undecided => result == 3
      :not_unique => result == 4
    }
  }

  claim if unique.judge failed _ { result == 2 and Console.print never called }
  claim if result == 4 { unique.judge returned _ }
  claim if result == 1 or result == 3 { report.solve returned _ or unique.judge returned _ }
  claim if result == 0 {
    report.solve returned _ or unique.judge returned _ or cli.read failed _  // As for --help.
  }

  claim after report.solve returned solved {
    any Console.print(text) returned _ { text == solved.text }
  }

  claim after unique.judge returned finding {
    any Console.print(text) returned _ { text == finding.text }
  }

  // The options are passed on as they were given, and only the report or the finding has a budget.
  claim before play_moves(_, allowance, moves) {
    last cli.read<Options> returned options
      and allowance == options.fences
      and moves == split_moves(options.play)
  }

  claim before report.solve(_, request) {
    last cli.read<Options> returned options
      and not options.unique
      and request.max_positions == options.max_positions
      and request.shows_zones == options.zones
      and request.finds_par == options.par
  }

  claim before unique.judge(_, request) {
    last cli.read<Options> returned options
      and options.unique
      and request.max_positions == options.max_positions
      and request.finds_par == options.par
  }

  claim never uses Budget.new except [report.solve, unique.judge]

  options = cli.read<Options>("goat") catch e { return cli.report(e) }
  game = play_moves(read_field(options.file), options.fences, split_moves(options.play)) catch e {
    return io.report(bad_input_code, "goat: {system.unquoted_line(e.message)}")
  }

  request = Request {
    max_positions: options.max_positions,
    shows_zones: options.zones,
    finds_par: options.par,
  }

  if options.unique {
    finding = unique.judge(game, request) catch e {
      return io.report(bad_input_code, "goat: --unique has no fence to choose, since {e.message}")
    }

    Console.print(finding.text)
    return unique_exit_code(finding.verdict)
  }

  solved = report.solve(game, request)
  Console.print(solved.text)
  exit_code(solved.verdict)
}
