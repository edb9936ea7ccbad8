// These tests run the real main on a simulated machine.
import random
import server/scenarios { CommandResult, run_command }
import ./grid { Cell }
import ./plain
import ./printed { Marks, drawing_of, first_marks, name_of, positions_in }
import ./samples { centered, legal_fences, paddock, paddock_drawing, plenty }
import ./solver { Solver }
import ./window { Window }

const level = ". # #\n # G .\n. # .\n"  // The goat is beside two exits.
const wall: Str = embed "../levels/wall.txt"
const yard = """
     # . . .
    # # . . .
   # # . . . .
  # . . G . # .
   # # . # . #
    . # . . #
     . . . .
  """
const pasture = """
     . # # .
    . . . # .
   . # # # # .
  # . . G . . #
   # # # . # .
    # # . . .
     # . . .
  """

fn with_tool(scene: fn()) {
  scenarios.run(
    main,
    autostart: false,
    files: [("level", level), ("paddock", paddock_drawing), ("wall", wall), ("yard", yard)],
    scene,
  )
}

fn refusal(message: Str) -> CommandResult {
  CommandResult { exit_code: 2, stderr: "goat: {message}\n" }
}

test "the field comes from a file or from standard input" with scenarios {
  with_tool(() => {
    expect run_command("level").stdout.contains("2   # G 2\n")
    expect run_command("", input: level) == run_command("level")
    expect run_command("-", input: level) == run_command("level")
  })
}

test "the exit code gives the verdict" with scenarios {
  with_tool(() => {
    expect run_command("", input: " # . #\n# G . #\n # # #").exit_code == 0
    expect run_command("level").exit_code == 1
    expect run_command("level --max-positions 0").exit_code == 3
    expect run_command("level --zones").stdout.contains("this zone (o)")
  })
}

test "--play makes moves before the search" with scenarios {
  with_tool(() => {
    expect run_command("level --play c2").stdout.contains("gets away by stepping to c3")
    expect run_command("level --play c2,c3").stdout.contains("it has escaped")
    expect run_command("level --play c2,a1")
      == refusal("move 2, a1: the goat can only step to a neighbor")
    expect run_command("level --play c2,c3,a1") == refusal("move 3, a1: the game is over by then")
    expect run_command("level --play z9") == refusal("move 1, z9: the field has no such cell")
  })
}

test "a goat that has stepped to the edge has escaped" with scenarios {
  with_tool(() => {
    stdout = """
      unwinnable: the goat is on the edge, so it has escaped

         a b c
      1  . # #
      2   # . #
      3  . # G

      """
    expect run_command("level --play c2,c3") == CommandResult { exit_code: 1, stdout }
  })
}

test "a drawing may have comments, blank lines and gaps, and a move capitals" with scenarios {
  with_tool(() => {
    input = """
      // A pond at the east end.
          # # # #
         # . . . #

        # . . . . #
       # . G . .   #  // the pond
        # . . . . #
         # . . . #
          # # # #
      """
    stdout = """
      winnable: the goat can be penned, starting with 16 of the 16 fences

         a b c d e f g
      1     # # # #
      2    # * * * #
      3   # * * * * #
      4  # * * G #   #
      5   # * * * * #
      6    # * * * #
      7     # # # #

      Winning fences (*): any

      A sample game, with each fence and the goat's step after it:
        e3,d5 e5

         a b c d e f g
      1     # # # #
      2    # . . . #
      3   # . . . # #
      4  # . . . #   #
      5   # . . G # #
      6    # . . . #
      7     # # # #

      Searched 3 positions, and had to try 0 of the 16 fences.

      """
    expect run_command("--play 'E4 D4'", input: input) == CommandResult { stdout }
  })
}

test "a second --play goes on from the first" with scenarios {
  with_tool(() => {
    stdout = """
      winnable: the goat can be penned, starting with 1 of the 28 fences

         a b c d e f g
      1     . . . .
      2    . . # . .
      3   # # . . # .
      4  . . . . . . .
      5   . # G . . .
      6    . * # # #
      7     . . . .

      Winning fences (*): c6

      A sample game, with each fence and the goat's step after it:
        c6,c4 b4,c3 c2,d3 e2,e4 f4,e5 f5

         a b c d e f g
      1     . . . .
      2    . # # # .
      3   # # . . # .
      4  . # . . . # .
      5   . # . . G #
      6    . # # # #
      7     . . . .

      Searched 13 positions, and had to try 3 of the 28 fences.

      """
    expect run_command("paddock --play e3 --play c5") == CommandResult { stdout }
    expect run_command("paddock --play e3,c5 --play c6 --play g4")
      == refusal("move 4, g4: the goat can only step to a neighbor")
  })
}

test "with no positions to search, every fence is undecided" with scenarios {
  with_tool(() => {
    stdout = """
      undecided: the search didn't finish

         a b c d e f g
      1     ? ? ? ?
      2    ? ? # ? ?
      3   # # ? ? ? ?
      4  ? ? ? G ? ? ?
      5   ? # ? ? ? ?
      6    ? ? # # #
      7     ? ? ? ?

      Still undecided (?): 29 fences. The search reached its limit, which --max-positions can raise.

      Searched 0 positions, and had to try 0 of the 29 fences.

      """
    expect run_command("paddock --max-positions 0") == CommandResult { exit_code: 3, stdout }
  })
}

test "--max-positions stops the search after just that many" with scenarios {
  with_tool(() => {
    stdout = """
      winnable: the goat can be penned, starting with at least 1 of the 29 fences

         a b c d e f g
      1     . . . .
      2    . . # . ?
      3   # # . . * .
      4  . . . G . . .
      5   . # . . . .
      6    . . # # #
      7     . . . .

      Winning fences (*): e3

      Still undecided (?): 1 fence. The search reached its limit, which --max-positions can raise.

      There's no sample game, since the search reached its limit.

      Searched 12 positions, and had to try 3 of the 29 fences.

      """
    expect run_command("paddock --max-positions 12") == CommandResult { stdout }
  })
}

test "any other option that's repeated takes its last value" with scenarios {
  with_tool(() => {
    expect run_command("level --max-positions 9 --max-positions 0").exit_code == 3
    expect run_command("level --max-positions 0 --max-positions 9").exit_code == 1
    expect run_command("level --zones --zones") == run_command("level --zones")
  })
}

test "bad input is refused" with scenarios {
  with_tool(() => {
    expect run_command("missing") == refusal("\"missing\": no such file or folder")
    expect run_command("", input: ". .") == refusal("the field has no goat: draw it as G")
    expect run_command("", input: "G G")
      == refusal("line 1, character 3: there's more than one goat")
    expect run_command("", input: "// Two goats.\n . . .\n. G G .\n . . .\n")
      == refusal("line 3, character 5: there's more than one goat")
  })
}

test "a first row that has lost its indent is read just as it's drawn" with scenarios {
  with_tool(() => {
    input = """
      . # # . .
         . . . . . .
        . . . . . . .
       . # . . . # . #
      . . . . G # # . .
       . . . # . # . .
        . . . # # . #
         . . . . # .
          . . . # .
      """
    expect run_command("--unique", input: input).stdout == "unwinnable: no fence wins\n"
    expect run_command("--unique", input: "    {input}").stdout == "not unique: 17 fences win\n"
  })
}

test "a goat that's to move holds out against one fence too few" with scenarios {
  with_tool(() => {
    stdout = """
      unwinnable: the goat holds out by stepping to d3
      Fences left: 5 of 6

         a b c d e f g
      1     # . # .
      2    # # . . .
      3   # # . . . .
      4  # . . G . # .
      5   # # . # . #
      6    . # . . #
      7     . . . .

      """
    expect run_command("yard --fences 6 --play d1") == CommandResult { exit_code: 1, stdout }
  })
}

test "a goat that's to move is penned with enough fences" with scenarios {
  with_tool(() => {
    stdout = """
      winnable: the goat can be penned, wherever it steps
      Fences left: 6 of 7

         a b c d e f g
      1     # . # .
      2    # # . . .
      3   # # . . . .
      4  # . . G . # .
      5   # # . # . #
      6    . # . . #
      7     . . . .

      """
    expect run_command("yard --fences 7 --play d1") == CommandResult { stdout }
  })
}

test "the last fence may pen the goat" with scenarios {
  with_tool(() => {
    stdout = """
      winnable: the goat is penned
      Fences left: 0 of 5

         a b c d e f g
      1     # . . .
      2    # # # . .
      3   # # . # # .
      4  # . G # . # .
      5   # # # # . #
      6    . # . . #
      7     . . . .

      """
    expect run_command("yard --fences 5 --play d3,e4,e3,d4,d2,c3,d4,c4,c5")
      == CommandResult { stdout }
  })
}

test "the game is over when the fences have run out" with scenarios {
  with_tool(() => {
    stdout = """
      unwinnable: the fences have run out
      Fences left: 0 of 2

         a b c d e f g
      1     # . . .
      2    # # . . .
      3   # # . # # .
      4  # . . . G # .
      5   # # . # . #
      6    . # . . #
      7     . . . .

      """
    expect run_command("yard --fences 2 --play d3,e4,e3") == CommandResult { exit_code: 1, stdout }
    expect run_command("yard --fences 2 --play d3,e4,e3,d4")
      == refusal("move 4, d4: the game is over by then")
    expect run_command("yard --fences 0").stdout
      .starts_with("unwinnable: the fences have run out\nFences left: 0 of 0\n\n")
  })
}

test "every report of --fences says how many are left" with scenarios {
  with_tool(() => {
    for (args, start) in [
      (
        "paddock --fences 7",
        "winnable: the goat can be penned, starting with 1 of the 29 fences\nFences left: 7 of 7",
      ),
      (
        "paddock --fences 6",
        "unwinnable: the goat has an answer to every fence\nFences left: 6 of 6",
      ),
      (
        "level --fences 5 --play c2,c3",
        "unwinnable: the goat is on the edge, so it has escaped\nFences left: 4 of 5",
      ),
      (
        "yard --fences 7 --max-positions 9",
        "undecided: the search didn't finish\nFences left: 7 of 7",
      ),
      (
        "yard --fences 7 --max-positions 9 --play d1",
        "undecided: the search didn't finish\nFences left: 6 of 7",
      ),
    ] {
      expect run_command(args).stdout.starts_with("{start}\n\n")
    }
  })
}

test "with one fence, the goat holds out along whichever path is left" with scenarios {
  with_tool(() => {
    input = """
       # # # # # #
      . . . G . . .
       # # # # # #
      """
    stdout = """
      unwinnable: the goat has an answer to every fence
      Fences left: 1 of 1

         a b c d e f g
      1   # # # # # #
      2  1 1 1 G 4 4 4
      3   # # # # # #

      The goat's answers, by the number on the cell that's fenced:
        1: step to e2 (3 fences)
        4: step to c2 (3 fences)

      A step to c2 holds out as long as this zone (o) is open:

         a b c d e f g
      1   # # # # # #
      2  o o o G . . .
      3   # # # # # #

      A step to e2 holds out as long as this zone (o) is open:

         a b c d e f g
      1   # # # # # #
      2  . . . G o o o
      3   # # # # # #

      Searched 4 positions, and had to try 1 of the 6 fences.

      """
    expect run_command("--fences 1 --zones", input: input) == CommandResult { exit_code: 1, stdout }
  })
}

test "an allowance that covers every open cell only changes the report's words" with scenarios {
  with_tool(() => {
    (file, fences) = (each("paddock", "level"), each(29, 30, Int.max_value()))
    plain_run = run_command("{file} --zones")
    (first, some(rest)) =
      plain_run.stdout.replace("escapes", "holds out").cut('\n') else panic("one line")
    expect run_command("{file} --zones --fences {fences}")
      == CommandResult { ..plain_run, stdout: "{first}\nFences left: {fences} of {fences}\n{rest}" }
  })
}

test "every fence wins a walled level, if enough are left to close its openings" with scenarios {
  with_tool(() => {
    args = "wall --fences {each(11, 20, 89)} --max-positions 10000"
    expect run_command("{args} --unique")
      == CommandResult { exit_code: 4, stdout: "not unique: 90 fences win\n" }
    expect run_command(args).stdout.contains("(*): any\n\nA sample game")
    expect run_command("{args} --play f2").stdout
      .starts_with("winnable: the goat can be penned, wherever it steps")
  })
}

test "the sample game of a walled level closes its openings" with scenarios {
  with_tool(() => {
    stdout = """
      winnable: the goat can be penned, starting with 90 of the 90 fences
      Fences left: 11 of 11

          a b c d e f g h i j k
       1  # # * # # # * # # # *
       2   # * * * * * * * * * #
       3  * * * * * * * * * * #
       4   # * * * * * * * * * #
       5  # * * * * * * * * * *
       6   # * * * * G * * * * #
       7  * * * * * * * * * * #
       8   # * * * * * * * * * #
       9  # * * * * * * * * * *
      10   # * * * * * * * * * #
      11  # * # # # * # # # * #

      Winning fences (*): any

      A sample game, with each fence and the goat's step after it:
        g1,g5 k5,f4 c1,g3 k1,f3 a3,e3 a7,d4 b11,d5 f11,e5 k9,f5 j11

          a b c d e f g h i j k
       1  # # # # # # # # # # #
       2   # . . . . . . . . . #
       3  # . . . . . . . . . #
       4   # . . . . . . . . . #
       5  # . . . . G . . . . #
       6   # . . . . . . . . . #
       7  # . . . . . . . . . #
       8   # . . . . . . . . . #
       9  # . . . . . . . . . #
      10   # . . . . . . . . . #
      11  # # # # # # # # # # #

      Searched 669 positions, and had to try 0 of the 90 fences.

      """
    expect run_command("wall --fences 11") == CommandResult { stdout }
  })
}

test "an allowance has to be a whole number of 0 or more" with scenarios {
  with_tool(() => {
    ran = run_command("level --fences {each("-1", "2.5", "seven", "''", "")}")
    expect ran.exit_code == 2 and ran.stdout == "" and ran.stderr.contains("--fences")
  })
}

test "--par shows the best play of both sides" with scenarios {
  with_tool(() => {
    stdout = """
      winnable: par is 7

         a b c d e f g
      1     . . . .
      2    . . # . .
      3   # # . . * .
      4  . . . G . . .
      5   . # . . . .
      6    . . # # #
      7     . . . .

      Winning fences (*): e3

      A sample game, with each fence and the goat's step after it:
        e3,c3 c2,d3 e2,c3 b4,d3 e4,c3 d4,d3 c3

         a b c d e f g
      1     . . . .
      2    . # # # .
      3   # # # G # .
      4  . # . # # . .
      5   . # . . . .
      6    . . # # #
      7     . . . .

      """
    expect run_command("paddock --par") == CommandResult { stdout }
  })
}

test "--par lists every fence that keeps to par" with scenarios {
  with_tool(() => {
    input = """
      . . # # . . . . . . .
       . . . . . . . # . . .
      . # . . . . . . # # #
       # # # # . # # # . . .
      . . # . . . . # . . .
       . . # . . G # . . . .
      . . # # . . # . . . .
       . . # . . . # . . . .
      # . . # # . . # . . #
       . . . . # . . . . . .
      . . . # . . . . . . #

      """
    stdout = """
      winnable: par is 3

          a b c d e f g h i j k
       1  . . # # . . . . . . .
       2   . . . . . . . # . . .
       3  . # . . . . . . # # #
       4   # # # # * # # # . . .
       5  . . # . . . . # . . .
       6   . . # . . G # . . . .
       7  . . # # . * # . . . .
       8   . . # . * * # . . . .
       9  # . . # # * * # . . #
      10   . . . . # * * . . . .
      11  . . . # . . . . . . #

      Winning fences (*): e4 f7 e8 f8 f9 g9 f10 g10

      A sample game, with each fence and the goat's step after it:
        e4,f5 e7,e5 f7

          a b c d e f g h i j k
       1  . . # # . . . . . . .
       2   . . . . . . . # . . .
       3  . # . . . . . . # # #
       4   # # # # # # # # . . .
       5  . . # . G . . # . . .
       6   . . # . . . # . . . .
       7  . . # # # # # . . . .
       8   . . # . . . # . . . .
       9  # . . # # . . # . . #
      10   . . . . # . . . . . .
      11  . . . # . . . . . . #

      """
    expect run_command("--par", input: input) == CommandResult { stdout }
  })
}

test "par counts the fences of --play" with scenarios {
  with_tool(() => {
    stdout = """
      winnable: par is 7

         a b c d e f g
      1     # . # .
      2    # # . . *
      3   # # . G . .
      4  # . . . . # .
      5   # # . # . #
      6    . # . . #
      7     . . . .

      Winning fences (*): f2

      A sample game, with each fence and the goat's step after it:
        f2,d2 c1,e2 e1,d2 e3,e2 d3,d2 c3

         a b c d e f g
      1     # # # #
      2    # # G . #
      3   # # # # # .
      4  # . . . . # .
      5   # # . # . #
      6    . # . . #
      7     . . . .

      """
    expect run_command("yard --par --play d1,d3") == CommandResult { stdout }
  })
}

test "with the goat to move or penned, --par has just the bare map" with scenarios {
  with_tool(() => {
    for (moves, par) in [("d1", 7), ("d3,e4,e3,d4,d2,c3,d4,c4,c5", 5)] {
      (_, some(map)) = run_command("yard --fences {par} --play {moves}").stdout.cut_text("\n\n")
        else panic("no map")
      expect run_command("yard --par --play {moves}")
        == CommandResult { stdout: "winnable: par is {par}\n\n{map}" }
    }

    expect run_command("--par", input: " # #\n# G #\n # #").stdout
      .starts_with("winnable: par is 0\n\n")
  })
}

test "--par leaves the report on an unwinnable level as it is" with scenarios {
  with_tool(() => {
    args = "level {each("", "--play c2", "--play c2,c3")} {each("", "--zones")}"
    expect run_command("{args} --par") == run_command(args)
  })
}

test "--par has the zones of --fences at par" with scenarios {
  with_tool(() => {
    zones = ["--par", "--fences 7"].map(option => {
      paragraphs = run_command("paddock --zones {option}").stdout.trim_end().split_text("\n\n")
      paragraphs
        .filter(paragraph => paragraph.contains("(o)") or paragraph.contains(" o "))
        .join("\n")
    })

    expect zones[0] == zones[1] and zones[0].contains("holds out as long as this zone (o) is open")
  })
}

test "as the limit rises, --par gives higher bounds, then par, and then the rest" with scenarios {
  with_tool(() => {
    full = run_command("paddock --par")
    var stages = List<Text>(), limit = 0
    loop {
      ran = run_command("paddock --par --max-positions {limit}")
      if ran == full { break }
      headline = ran.stdout.lines()[0]
      expect ran.exit_code == if headline == "winnable: par is 7" { 0 } else { 3 }
      expect ran.stdout.contains("reached its limit") and not ran.stdout.contains("Searched")
      expect ran.exit_code == 0 or ran.stdout.split_text("\n\n").size == 3
      stages.push(if ran.stdout.contains("(?)") { "{headline}?" } else { headline })
      limit += 1
    }

    stages.dedup()
    expect stages
      == List.filled_by(7, i => "undecided: par is at least {i + 1}")
        + ["winnable: par is 7?", "winnable: par is 7"]
    expect run_command("paddock --par --play e3 --max-positions 0").stdout
      .starts_with("undecided: par is at least 2\n")
  })
}

test "a bound on par counts the fences of --play" with scenarios {
  with_tool(() => {
    stdout = """
      undecided: par is at least 2

         a b c d e f g
      1     . . . .
      2    . . # . .
      3   # # . . # .
      4  . . . G . . .
      5   . # . . . .
      6    . . # # #
      7     . . . .

      The search reached its limit, which --max-positions can raise.

      """
    expect run_command("paddock --par --play e3 --max-positions 0")
      == CommandResult { exit_code: 3, stdout }
  })
}

test "--fences and --par can't both be given" with scenarios {
  with_tool(() => {
    ran = run_command("level --par --fences 3")
    expect ran.exit_code == 2 and ran.stdout == "" and ran.stderr.contains("can't be used together")
  })
}

test "--unique prints one line, and the exit code says how many fences win" with scenarios {
  with_tool(() => {
    for (args, exit_code, line) in [
      ("paddock --unique", 0, "unique: only e3 wins"),
      ("--unique", 4, "not unique: 7 fences win"),
      ("--unique --par", 0, "unique: only d5 wins at par 3"),
      ("--unique --fences 4", 4, "not unique: 3 fences win"),
      ("--unique --fences 2", 1, "unwinnable: no fence wins"),
      ("paddock --unique --play e3,c5 --par", 0, "unique: only c6 wins at par 7"),
      ("paddock --unique --play e3,c5 --fences 7", 0, "unique: only c6 wins"),
      ("paddock --unique --play e3,c5 --fences 6", 1, "unwinnable: no fence wins"),
      ("level --unique --par", 1, "unwinnable: no fence wins"),
      ("paddock --unique --max-positions 0", 3, "undecided: the search didn't finish"),
      ("paddock --unique --max-positions 12", 3, "undecided: e3 wins, but 1 other fence might too"),
      ("paddock --unique --play e3,c5 --par --max-positions 0", 3, "undecided: par is at least 2"),
    ] {
      expect run_command(args, input: pasture)
        == CommandResult { exit_code: u8(exit_code), stdout: "{line}\n" }
    }
  })
}

test "--unique is refused if there's no fence to choose" with scenarios {
  with_tool(() => {
    expect run_command("paddock --unique --play e3")
      == refusal("--unique has no fence to choose, since --play ends on a fence")

    args = each(
      "level --play c2,c3",
      "yard --play d3,e4,e3,d4,d2,c3,d4,c4,c5",
      "yard --fences 2 --play d3,e4,e3",
      "yard --fences 0",
    )
    expect run_command("{args} --unique")
      == refusal("--unique has no fence to choose, since the game is over")
  })
}

test "--unique and --zones can't both be given" with scenarios {
  with_tool(() => {
    expect run_command("--unique --zones", input: pasture)
      == refusal("--unique and --zones can't be used together (see --help)")
  })
}

fn check_wins(lines: [Str], marks: Marks, fences: [Cell], winning: [Cell]) {
  expect lines[0]
    == "winnable: the goat can be penned, starting with {winning.size} of the {fences.size} fences"
  for fence in fences {
    expect marks[fence] == if winning.has(fence) { '*' } else { '.' }
  }

  names = if winning == fences { "any" } else { winning.map(cell => name_of(cell)).join(" ") }
  expect lines.has("Winning fences (*): {names}")
}

fn check_answers(lines: [Str], marks: Marks, fences: [Cell], window: Window<11>) {
  expect lines[0] == "unwinnable: the goat has an answer to every fence"

  var search = plain.Search.new(window.exits)
  for fence in fences {
    mark = marks[fence]
    count = fences.count(other => marks[other] == mark).with_noun("fence", "fences")
    [step] = window.cell_at(window.goat)
        .neighbors()
        .filter(cell => lines.has("  {Char(mark)}: step to {name_of(cell)} ({count})"))
      else panic("a number on the map has no line in the legend")
    (some(fenced), some(goat)) = (window.bit_of(fence), window.bit_of(step)) else panic("no bit")
    open = window.open.minus(fenced)
    expect open.has(goat)
    expect window.exits.has(goat) or search.player_turn(goat, open.minus(goat)) is not none
  }
}

test "the headline, marks, lists and exit code all agree with the plain search" with scenarios {
  with_tool(() => {
    var by_exit_code = [0; 2]
    for seed in 0..60 {
      field = centered(u64(seed), 7 + seed % 3, 10 + seed % 4 * 6)
      window = Window<11>(field)
      var search = plain.Search.new(window.exits)
      winning = search.winning_fences(window.goat, window.open).map(bit => window.cell_at(bit))
      fences = legal_fences(field)

      ran = run_command("", input: drawing_of(field))
      expect ran.exit_code == Int(winning.is_empty())
      by_exit_code[ran.exit_code] += 1
      (lines, marks) = (ran.stdout.lines(), first_marks(ran.stdout, field))
      if winning.is_empty() {
        check_answers(lines, marks, fences, window)
      } else {
        check_wins(lines, marks, fences, winning)
      }
    }

    expect by_exit_code.all(count => count >= 10)
  })
}

test "whatever the limit, the exit code and the words match the marks" with scenarios {
  with_tool(() => {
    field = centered(u64(each(0..6)), 7, 20)
    fences = legal_fences(field)
    full = run_command("", input: drawing_of(field))
    full_marks = first_marks(full.stdout, field)
    for limit in 0..30 {
      ran = run_command("--max-positions {limit}", input: drawing_of(field))
      (lines, marks) = (ran.stdout.lines(), first_marks(ran.stdout, field))
      unknown = fences.count(fence => marks[fence] == '?')
      wins = fences.filter(fence => marks[fence] == '*')
      expect wins.all(fence => full_marks[fence] == '*')
      expect ran.exit_code == if wins.size > 0 { 0 } else if unknown > 0 { 3 } else { 1 }
      expect ran.exit_code == 3 or ran.exit_code == full.exit_code
      expect lines[0].contains("at least") == (wins.size > 0 and unknown > 0)
      expect ran.stdout.contains("(?): {unknown.with_noun("fence", "fences")}.") == (unknown > 0)
    }
  })
}

// Works out what --unique should say, from the marks and the first line of the report.
fn unique_by_report(report: Str, field: Field) -> CommandResult {
  (lines, marks, fences) = (report.lines(), first_marks(report, field), legal_fences(field))
  wins = fences.filter(fence => marks[fence] == '*')
  unknown = fences.count(fence => marks[fence] == '?')
  ending = if lines[0].strip_prefix("winnable: par is ") is some(par) {
    " at par {par}"
  } else {
    ""
  }

  if lines[0].starts_with("undecided") {
    return CommandResult { exit_code: 3, stdout: "{lines[0]}\n" }
  }

  if wins.is_empty() {
    return CommandResult { exit_code: 1, stdout: "unwinnable: no fence wins\n" }
  }

  if wins.size > 1 {
    count = if unknown > 0 { "at least {wins.size}" } else { "{wins.size}" }
    return CommandResult { exit_code: 4, stdout: "not unique: {count} fences win{ending}\n" }
  }

  win = "{name_of(wins[0])} wins{ending}"
  if unknown == 0 { return CommandResult { stdout: "unique: only {win}\n" } }
  others = unknown.with_noun("other fence", "other fences")
  CommandResult { exit_code: 3, stdout: "undecided: {win}, but {others} might too\n" }
}

test "whatever the limit, --unique goes by the report's marks" with scenarios {
  with_tool(() => {
    option = each("", "--par", "--fences 7")
    drafts = List.filled_by(10, seed => centered(u64(seed), 7, 35))
    var lines = ""
    for field in drafts + [paddock(), drawing.parse(level)] {
      for limit in List.filled_by(30, i => i) + [50, 100, 200, plenty] {
        (args, input) = ("{option} --max-positions {limit}", drawing_of(field))
        ran = run_command("{args} --unique", input: input)
        expect ran == unique_by_report(run_command(args, input: input).stdout, field)
        lines.add(ran.stdout)
      }
    }

    for kind in ["unique: only", "unique: at least", "might too", "no fence"] {
      expect lines.contains(kind)
    }
  })
}

// The larger fields take several windows, and the winnable ones a sample game.
test "a run searches what it needs or what it's allowed, and says if it was stopped"
    with scenarios {
  with_tool(() => {
    input = drawing_of(centered(u64(each(0..4)), each(7, 13, 17), 20))
    needed = positions_in(run_command("", input: input).stdout)
    for limit in [0, 1, needed / 3, needed / 2, needed - 1, needed, needed + 1] {
      output = run_command("--max-positions {limit}", input: input).stdout
      expect positions_in(output) == min(limit, needed)
      expect output.contains("reached its limit") == (limit < needed)
    }
  })
}

test "the limit is just as exact with --fences" with scenarios {
  with_tool(() => {
    (input, fences) = (drawing_of(centered(u64(each(0..3)), each(7, 13), 35)), each(3, 10))
    needed = positions_in(run_command("--fences {fences}", input: input).stdout)
    for limit in [0, 1, needed / 3, needed / 2, needed - 1, needed, needed + 1] {
      output = run_command("--fences {fences} --max-positions {limit}", input: input).stdout
      expect positions_in(output) == min(limit, needed)
      expect output.contains("reached its limit") == (limit < needed)
    }
  })
}

// This report has no count, so the solver is asked how many positions it takes.
test "the limit is just as exact with the goat to move" with scenarios {
  with_tool(() => {
    var game = Game { field: paddock() }
    fence = each(Cell { row: 2, x: 9 }, Cell { row: 4, x: 5 })
    game.play(fence)
    var solver = Solver(game.field, 1000)
    _ = solver.reply(none)
    for limit in 0..=solver.budget.spent {
      ran = run_command("paddock --play {name_of(fence)} --max-positions {limit}")
      expect (ran.exit_code == 3) == (limit < solver.budget.spent)
      expect ran.stdout.contains("reached its limit") == (limit < solver.budget.spent)
    }
  })
}

// Picks a legal move, in a game that isn't over.
fn pick_move(game: Game, edit rng: random.Rng) -> Cell {
  field = game.field
  cells =
    legal_fences(field).filter(cell => game.turn == :player or field.goat.neighbors().has(cell))
  rng.choice(cells) else panic("a goat that isn't penned has an open neighbor")
}

// Writes the moves in any of the ways that an author might, with one --play or several.
fn play_options(moves: [Cell], edit rng: random.Rng) -> Text {
  separators = [",", " ", "' --play '", ",' --play='", "' --play '' --play '"]
  var lists = ""
  for move in moves {
    lists.add("{separators[rng.below(separators.size)]}{name_of(move)}")
  }

  "--play '{lists}{separators[rng.below(separators.size)]}'"
}

test "however --play is split up, each move is made in order, or refused by its number" (seed: u64)
    with scenarios {
  with_tool(() => {
    field = centered(seed, 7, 30)
    var game = Game { field }, moves = List<Cell>(), rng = random.new(seed)
    while not game.field.is_penned() and not game.field.has_escaped() and moves.size < 12 {
      wrong = game.field.goat
      expect run_command(play_options(moves + [wrong], edit rng), input: drawing_of(field))
        == refusal("move {moves.size + 1}, {name_of(wrong)}: the goat is on that cell")

      move = pick_move(game, edit rng)
      game.play(move)
      moves.push(move)
      solved = report.solve(game, report.Request { max_positions: plenty })
      expect run_command(play_options(moves, edit rng), input: drawing_of(field))
        == CommandResult { exit_code: exit_code(solved.verdict), stdout: "{solved.text}\n" }
    }
  })
}

test "a move after the game is over is refused, whichever side won" with scenarios {
  with_tool(() => {
    var escapes = 0, pens = 0
    for seed in 0..40 {
      field = centered(u64(seed), 5, 20 + seed)
      var game = Game { field }, moves = List<Cell>(), rng = random.new(u64(seed))
      while not game.field.is_penned() and not game.field.has_escaped() {
        move = pick_move(game, edit rng)
        game.play(move)
        moves.push(move)
      }

      if game.field.has_escaped() { escapes += 1 } else { pens += 1 }
      for (late, why) in [
        ("a1", "the game is over by then"),
        ("z9", "the field has no such cell"),
      ] {
        expect run_command("{play_options(moves, edit rng)},{late}", input: drawing_of(field))
          == refusal("move {moves.size + 1}, {late}: {why}")
      }
    }

    expect escapes >= 10 and pens >= 10
  })
}
