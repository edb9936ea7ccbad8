// Runs the command with --play.
import random
import server/scenarios { CommandResult, run_command }
import ../game { Game }
import ../grid { Cell }
import ../main { refusal, with_tool }
import ../printed { drawing_of, name_of }
import ../report
import ../samples { centered, legal_fences, plenty }
import ../solution { Request }

test "--play makes moves before the search" with scenarios {
  with_tool(() => {
    expect run_command("level --play c2").stdout.contains("gets away by stepping to c3")
    expect run_command("level --play c2,c3").stdout.contains("it has escaped")
    expect run_command("level --play c2,a1")
      == refusal("move 2, a1: the goat can only step to a neighbor")
    expect run_command("level --play c2,c3,a1") == refusal("move 3, a1: the game is over by then")
    expect run_command("level --play z9") == refusal("move 1, z9: the field has no such cell")
  })
}

test "a goat that has stepped to the edge has escaped" with scenarios {
  with_tool(() => {
    stdout = """
      unwinnable: the goat is on the edge, so it has escaped

         a b c
      1  . # #
      2   # . #
      3  . # G

      """
    expect run_command("level --play c2,c3") == CommandResult { exit_code: 1, stdout }
  })
}

test "a second --play goes on from the first" with scenarios {
  with_tool(() => {
    stdout = """
      winnable: the goat can be penned, starting with 1 of the 28 fences

         a b c d e f g
      1     . . . .
      2    . . # . .
      3   # # . . # .
      4  . . . . . . .
      5   . # G . . .
      6    . * # # #
      7     . . . .

      Winning fences (*): c6

      A sample game, with each fence and the goat's step after it:
        c6,c4 b4,c3 c2,d3 e2,e4 f4,e5 f5

         a b c d e f g
      1     . . . .
      2    . # # # .
      3   # # . . # .
      4  . # . . . # .
      5   . # . . G #
      6    . # # # #
      7     . . . .

      Searched 13 positions, and had to try 3 of the 28 fences.

      """
    expect run_command("paddock --play e3 --play c5") == CommandResult { stdout }
    expect run_command("paddock --play e3,c5 --play c6 --play g4")
      == refusal("move 4, g4: the goat can only step to a neighbor")
  })
}

// Picks a legal move, in a game that isn't over.
fn pick_move(game: Game, edit rng: random.Rng) -> Cell {
  field = game.field
  cells =
    legal_fences(field).filter(cell => game.turn == :player or field.goat.neighbors().has(cell))
  rng.choice(cells) else panic("a goat that isn't penned has an open neighbor")
}

// Writes the moves in any of the ways that an author might, with one --play or several.
fn play_options(moves: [Cell], edit rng: random.Rng) -> Text {
  separators = [",", " ", "' --play '", ",' --play='", "' --play '' --play '"]
  var lists = ""
  for move in moves {
    lists.add("{separators[rng.below(separators.size)]}{name_of(move)}")
  }

  "--play '{lists}{separators[rng.below(separators.size)]}'"
}

test "however --play is split up, each move is made in order, or refused by its number" (seed: u64)
    with scenarios {
  with_tool(() => {
    field = centered(seed, 7, 30)
    var game = Game { field }, moves = List<Cell>(), rng = random.new(seed)
    while not game.field.is_penned() and not game.field.has_escaped() and moves.size < 12 {
      wrong = game.field.goat
      expect run_command(play_options(moves + [wrong], edit rng), input: drawing_of(field))
        == refusal("move {moves.size + 1}, {name_of(wrong)}: the goat is on that cell")

      move = pick_move(game, edit rng)
      game.play(move)
      moves.push(move)
      solved = report.solve(game, Request { max_positions: plenty })
      exit_code: u8 = match solved.verdict {
        :winnable => 0
        :unwinnable => 1
        :undecided => 3
      }

      expect run_command(play_options(moves, edit rng), input: drawing_of(field))
        == CommandResult { exit_code, stdout: "{solved.text}\n" }
    }
  })
}

test "a move after the game is over is refused, whichever side won" with scenarios {
  with_tool(() => {
    var escapes = 0, pens = 0
    for seed in 0..40 {
      field = centered(u64(seed), 5, 20 + seed)
      var game = Game { field }, moves = List<Cell>(), rng = random.new(u64(seed))
      while not game.field.is_penned() and not game.field.has_escaped() {
        move = pick_move(game, edit rng)
        game.play(move)
        moves.push(move)
      }

      if game.field.has_escaped() { escapes += 1 } else { pens += 1 }
      for (late, why) in [
        ("a1", "the game is over by then"),
        ("z9", "the field has no such cell"),
      ] {
        expect run_command("{play_options(moves, edit rng)},{late}", input: drawing_of(field))
          == refusal("move {moves.size + 1}, {late}: {why}")
      }
    }

    expect escapes >= 10 and pens >= 10
  })
}
