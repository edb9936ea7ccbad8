// Runs the command with --max-positions.
import server/scenarios { CommandResult, run_command }
import ../game { Game }
import ../grid { Cell }
import ../main { with_tool }
import ../printed { drawing_of, first_marks, name_of, positions_in }
import ../samples { centered, legal_fences, paddock }
import ../solver { Solver }

test "with no positions to search, every fence is undecided" with scenarios {
  with_tool(() => {
    stdout = """
      undecided: the search didn't finish

         a b c d e f g
      1     ? ? ? ?
      2    ? ? # ? ?
      3   # # ? ? ? ?
      4  ? ? ? G ? ? ?
      5   ? # ? ? ? ?
      6    ? ? # # #
      7     ? ? ? ?

      Still undecided (?): 29 fences. The search reached its limit, which --max-positions can raise.

      Searched 0 positions, and had to try 0 of the 29 fences.

      """
    expect run_command("paddock --max-positions 0") == CommandResult { exit_code: 3, stdout }
  })
}

test "--max-positions stops the search after just that many" with scenarios {
  with_tool(() => {
    stdout = """
      winnable: the goat can be penned, starting with at least 1 of the 29 fences

         a b c d e f g
      1     . . . .
      2    . . # . ?
      3   # # . . * .
      4  . . . G . . .
      5   . # . . . .
      6    . . # # #
      7     . . . .

      Winning fences (*): e3

      Still undecided (?): 1 fence. The search reached its limit, which --max-positions can raise.

      There's no sample game, since the search reached its limit.

      Searched 12 positions, and had to try 3 of the 29 fences.

      """
    expect run_command("paddock --max-positions 12") == CommandResult { stdout }
  })
}

test "whatever the limit, the exit code and the words match the marks" with scenarios {
  with_tool(() => {
    field = centered(u64(each(0..6)), 7, 20)
    fences = legal_fences(field)
    full = run_command("", input: drawing_of(field))
    full_marks = first_marks(full.stdout, field)
    for limit in 0..30 {
      ran = run_command("--max-positions {limit}", input: drawing_of(field))
      (lines, marks) = (ran.stdout.lines(), first_marks(ran.stdout, field))
      unknown = fences.count(fence => marks[fence] == '?')
      wins = fences.filter(fence => marks[fence] == '*')
      expect wins.all(fence => full_marks[fence] == '*')
      expect ran.exit_code == if wins.size > 0 { 0 } else if unknown > 0 { 3 } else { 1 }
      expect ran.exit_code == 3 or ran.exit_code == full.exit_code
      expect lines[0].contains("at least") == (wins.size > 0 and unknown > 0)
      expect ran.stdout.contains("(?): {unknown.with_noun("fence", "fences")}.") == (unknown > 0)
    }
  })
}

// The larger fields take several windows, and the winnable ones a sample game.
test "a run searches what it needs or what it's allowed, and says if it was stopped"
    with scenarios {
  with_tool(() => {
    input = drawing_of(centered(u64(each(0..4)), each(7, 13, 17), 20))
    needed = positions_in(run_command("", input: input).stdout)
    for limit in [0, 1, needed / 3, needed / 2, needed - 1, needed, needed + 1] {
      output = run_command("--max-positions {limit}", input: input).stdout
      expect positions_in(output) == min(limit, needed)
      expect output.contains("reached its limit") == (limit < needed)
    }
  })
}

test "the limit is just as exact with --fences" with scenarios {
  with_tool(() => {
    (input, fences) = (drawing_of(centered(u64(each(0..3)), each(7, 13), 35)), each(3, 10))
    needed = positions_in(run_command("--fences {fences}", input: input).stdout)
    for limit in [0, 1, needed / 3, needed / 2, needed - 1, needed, needed + 1] {
      output = run_command("--fences {fences} --max-positions {limit}", input: input).stdout
      expect positions_in(output) == min(limit, needed)
      expect output.contains("reached its limit") == (limit < needed)
    }
  })
}

// This report has no count, so the solver is asked how many positions it takes.
test "the limit is just as exact with the goat to move" with scenarios {
  with_tool(() => {
    var game = Game { field: paddock() }
    fence = each(Cell { row: 2, x: 9 }, Cell { row: 4, x: 5 })
    game.play(fence)
    var solver = Solver(game.field, 1000)
    _ = solver.reply(none)
    for limit in 0..=solver.budget.spent {
      ran = run_command("paddock --play {name_of(fence)} --max-positions {limit}")
      expect (ran.exit_code == 3) == (limit < solver.budget.spent)
      expect ran.stdout.contains("reached its limit") == (limit < solver.budget.spent)
    }
  })
}
