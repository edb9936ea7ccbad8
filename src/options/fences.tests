// Runs the command with --fences.
import server/scenarios { CommandResult, run_command }
import ../main { refusal, with_tool }

test "an allowance has to be a whole number of 0 or more" with scenarios {
  with_tool(() => {
    ran = run_command("level --fences {each("-1", "2.5", "seven", "''", "")}")
    expect ran.exit_code == 2 and ran.stdout == "" and ran.stderr.contains("--fences")
  })
}

test "every report of --fences says how many are left" with scenarios {
  with_tool(() => {
    for (args, start) in [
      (
        "paddock --fences 7",
        "winnable: the goat can be penned, starting with 1 of the 29 fences\nFences left: 7 of 7",
      ),
      (
        "paddock --fences 6",
        "unwinnable: the goat has an answer to every fence\nFences left: 6 of 6",
      ),
      (
        "level --fences 5 --play c2,c3",
        "unwinnable: the goat is on the edge, so it has escaped\nFences left: 4 of 5",
      ),
      (
        "yard --fences 7 --max-positions 9",
        "undecided: the search didn't finish\nFences left: 7 of 7",
      ),
      (
        "yard --fences 7 --max-positions 9 --play d1",
        "undecided: the search didn't finish\nFences left: 6 of 7",
      ),
    ] {
      expect run_command(args).stdout.starts_with("{start}\n\n")
    }
  })
}

test "a goat that's to move holds out against one fence too few" with scenarios {
  with_tool(() => {
    stdout = """
      unwinnable: the goat holds out by stepping to d3
      Fences left: 5 of 6

         a b c d e f g
      1     # . # .
      2    # # . . .
      3   # # . . . .
      4  # . . G . # .
      5   # # . # . #
      6    . # . . #
      7     . . . .

      """
    expect run_command("yard --fences 6 --play d1") == CommandResult { exit_code: 1, stdout }
  })
}

test "a goat that's to move is penned with enough fences" with scenarios {
  with_tool(() => {
    stdout = """
      winnable: the goat can be penned, wherever it steps
      Fences left: 6 of 7

         a b c d e f g
      1     # . # .
      2    # # . . .
      3   # # . . . .
      4  # . . G . # .
      5   # # . # . #
      6    . # . . #
      7     . . . .

      """
    expect run_command("yard --fences 7 --play d1") == CommandResult { stdout }
  })
}

test "the last fence may pen the goat" with scenarios {
  with_tool(() => {
    stdout = """
      winnable: the goat is penned
      Fences left: 0 of 5

         a b c d e f g
      1     # . . .
      2    # # # . .
      3   # # . # # .
      4  # . G # . # .
      5   # # # # . #
      6    . # . . #
      7     . . . .

      """
    expect run_command("yard --fences 5 --play d3,e4,e3,d4,d2,c3,d4,c4,c5")
      == CommandResult { stdout }
  })
}

test "the game is over when the fences have run out" with scenarios {
  with_tool(() => {
    stdout = """
      unwinnable: the fences have run out
      Fences left: 0 of 2

         a b c d e f g
      1     # . . .
      2    # # . . .
      3   # # . # # .
      4  # . . . G # .
      5   # # . # . #
      6    . # . . #
      7     . . . .

      """
    expect run_command("yard --fences 2 --play d3,e4,e3") == CommandResult { exit_code: 1, stdout }
    expect run_command("yard --fences 2 --play d3,e4,e3,d4")
      == refusal("move 4, d4: the game is over by then")
    expect run_command("yard --fences 0").stdout
      .starts_with("unwinnable: the fences have run out\nFences left: 0 of 0\n\n")
  })
}

test "with one fence, the goat holds out along whichever path is left" with scenarios {
  with_tool(() => {
    input = """
       # # # # # #
      . . . G . . .
       # # # # # #
      """
    stdout = """
      unwinnable: the goat has an answer to every fence
      Fences left: 1 of 1

         a b c d e f g
      1   # # # # # #
      2  1 1 1 G 4 4 4
      3   # # # # # #

      The goat's answers, by the number on the cell that's fenced:
        1: step to e2 (3 fences)
        4: step to c2 (3 fences)

      A step to c2 holds out as long as this zone (o) is open:

         a b c d e f g
      1   # # # # # #
      2  o o o G . . .
      3   # # # # # #

      A step to e2 holds out as long as this zone (o) is open:

         a b c d e f g
      1   # # # # # #
      2  . . . G o o o
      3   # # # # # #

      Searched 4 positions, and had to try 1 of the 6 fences.

      """
    expect run_command("--fences 1 --zones", input: input) == CommandResult { exit_code: 1, stdout }
  })
}

test "an allowance that covers every open cell only changes the report's words" with scenarios {
  with_tool(() => {
    (file, fences) = (each("paddock", "level"), each(29, 30, Int.max_value()))
    plain_run = run_command("{file} --zones")
    (first, some(rest)) =
      plain_run.stdout.replace("escapes", "holds out").cut('\n') else panic("one line")
    expect run_command("{file} --zones --fences {fences}")
      == CommandResult { ..plain_run, stdout: "{first}\nFences left: {fences} of {fences}\n{rest}" }
  })
}

test "every fence wins a walled level, if enough are left to close its openings" with scenarios {
  with_tool(() => {
    args = "wall --fences {each(11, 20, 89)} --max-positions 10000"
    expect run_command("{args} --unique")
      == CommandResult { exit_code: 4, stdout: "not unique: 90 fences win\n" }
    expect run_command(args).stdout.contains("(*): any\n\nA sample game")
    expect run_command("{args} --play f2").stdout
      .starts_with("winnable: the goat can be penned, wherever it steps")
  })
}

test "the sample game of a walled level closes its openings" with scenarios {
  with_tool(() => {
    stdout = """
      winnable: the goat can be penned, starting with 90 of the 90 fences
      Fences left: 11 of 11

          a b c d e f g h i j k
       1  # # * # # # * # # # *
       2   # * * * * * * * * * #
       3  * * * * * * * * * * #
       4   # * * * * * * * * * #
       5  # * * * * * * * * * *
       6   # * * * * G * * * * #
       7  * * * * * * * * * * #
       8   # * * * * * * * * * #
       9  # * * * * * * * * * *
      10   # * * * * * * * * * #
      11  # * # # # * # # # * #

      Winning fences (*): any

      A sample game, with each fence and the goat's step after it:
        g1,g5 k5,f4 c1,g3 k1,f3 a3,e3 a7,d4 b11,d5 f11,e5 k9,f5 j11

          a b c d e f g h i j k
       1  # # # # # # # # # # #
       2   # . . . . . . . . . #
       3  # . . . . . . . . . #
       4   # . . . . . . . . . #
       5  # . . . . G . . . . #
       6   # . . . . . . . . . #
       7  # . . . . . . . . . #
       8   # . . . . . . . . . #
       9  # . . . . . . . . . #
      10   # . . . . . . . . . #
      11  # # # # # # # # # # #

      Searched 669 positions, and had to try 0 of the 90 fences.

      """
    expect run_command("wall --fences 11") == CommandResult { stdout }
  })
}
