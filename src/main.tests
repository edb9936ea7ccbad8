// Runs the real main on a simulated machine. These tests are of its input and its plain report.
// Each option has its own in options/, apart from --zones, whose tests are in zones.tests.
import server/scenarios { CommandResult, run_command }
import ./grid { Cell }
import ./plain
import ./printed { Marks, drawing_of, first_marks, name_of }
import ./samples { centered, legal_fences, paddock_drawing }
import ./window { Window }

pub const level = ". # #\n # G .\n. # .\n"  // The goat is beside two exits.
const wall: Str = embed "../levels/wall.txt"
const yard = """
     # . . .
    # # . . .
   # # . . . .
  # . . G . # .
   # # . # . #
    . # . . #
     . . . .
  """

pub fn with_tool(scene: fn()) {
  scenarios.run(
    main,
    autostart: false,
    files: [("level", level), ("paddock", paddock_drawing), ("wall", wall), ("yard", yard)],
    scene,
  )
}

pub fn refusal(message: Str) -> CommandResult {
  CommandResult { exit_code: 2, stderr: "goat: {message}\n" }
}

test "the field comes from a file or from standard input" with scenarios {
  with_tool(() => {
    expect run_command("level").stdout.contains("2   # G 2\n")
    expect run_command("", input: level) == run_command("level")
    expect run_command("-", input: level) == run_command("level")
  })
}

test "a drawing may have comments, blank lines and gaps, and a move capitals" with scenarios {
  with_tool(() => {
    input = """
      // A pond at the east end.
          # # # #
         # . . . #

        # . . . . #
       # . G . .   #  // the pond
        # . . . . #
         # . . . #
          # # # #
      """
    stdout = """
      winnable: the goat can be penned, starting with 16 of the 16 fences

         a b c d e f g
      1     # # # #
      2    # * * * #
      3   # * * * * #
      4  # * * G #   #
      5   # * * * * #
      6    # * * * #
      7     # # # #

      Winning fences (*): any

      A sample game, with each fence and the goat's step after it:
        e3,d5 e5

         a b c d e f g
      1     # # # #
      2    # . . . #
      3   # . . . # #
      4  # . . . #   #
      5   # . . G # #
      6    # . . . #
      7     # # # #

      Searched 3 positions, and had to try 0 of the 16 fences.

      """
    expect run_command("--play 'E4 D4'", input: input) == CommandResult { stdout }
  })
}

test "a first row that has lost its indent is read just as it's drawn" with scenarios {
  with_tool(() => {
    input = """
      . # # . .
         . . . . . .
        . . . . . . .
       . # . . . # . #
      . . . . G # # . .
       . . . # . # . .
        . . . # # . #
         . . . . # .
          . . . # .
      """
    expect run_command("--unique", input: input).stdout == "unwinnable: no fence wins\n"
    expect run_command("--unique", input: "    {input}").stdout == "not unique: 17 fences win\n"
  })
}

test "bad input is refused" with scenarios {
  with_tool(() => {
    expect run_command("missing") == refusal("\"missing\": no such file or folder")
    expect run_command("", input: ". .") == refusal("the field has no goat: draw it as G")
    expect run_command("", input: "G G")
      == refusal("line 1, character 3: there's more than one goat")
    expect run_command("", input: "// Two goats.\n . . .\n. G G .\n . . .\n")
      == refusal("line 3, character 5: there's more than one goat")
  })
}

test "any option but --play that's repeated takes its last value" with scenarios {
  with_tool(() => {
    expect run_command("level --max-positions 9 --max-positions 0").exit_code == 3
    expect run_command("level --max-positions 0 --max-positions 9").exit_code == 1
    expect run_command("level --zones --zones") == run_command("level --zones")
  })
}

test "the exit code gives the verdict" with scenarios {
  with_tool(() => {
    expect run_command("", input: " # . #\n# G . #\n # # #").exit_code == 0
    expect run_command("level").exit_code == 1
    expect run_command("level --max-positions 0").exit_code == 3
    expect run_command("level --zones").stdout.contains("this zone (o)")
  })
}

fn check_wins(lines: [Str], marks: Marks, fences: [Cell], winning: [Cell]) {
  expect lines[0]
    == "winnable: the goat can be penned, starting with {winning.size} of the {fences.size} fences"
  for fence in fences {
    expect marks[fence] == if winning.has(fence) { '*' } else { '.' }
  }

  names = if winning == fences { "any" } else { winning.map(cell => name_of(cell)).join(" ") }
  expect lines.has("Winning fences (*): {names}")
}

fn check_answers(lines: [Str], marks: Marks, fences: [Cell], window: Window<11>) {
  expect lines[0] == "unwinnable: the goat has an answer to every fence"

  var search = plain.Search.new(window.exits)
  for fence in fences {
    mark = marks[fence]
    count = fences.count(other => marks[other] == mark).with_noun("fence", "fences")
    [step] = window.cell_at(window.goat)
        .neighbors()
        .filter(cell => lines.has("  {Char(mark)}: step to {name_of(cell)} ({count})"))
      else panic("a number on the map has no line in the legend")
    (some(fenced), some(goat)) = (window.bit_of(fence), window.bit_of(step)) else panic("no bit")
    open = window.open.minus(fenced)
    expect open.has(goat)
    expect window.exits.has(goat) or search.player_turn(goat, open.minus(goat)) is not none
  }
}

test "the headline, marks, lists and exit code all agree with the plain search" with scenarios {
  with_tool(() => {
    var by_exit_code = [0; 2]
    for seed in 0..60 {
      field = centered(u64(seed), 7 + seed % 3, 10 + seed % 4 * 6)
      window = Window<11>(field)
      var search = plain.Search.new(window.exits)
      winning = search.winning_fences(window.goat, window.open).map(bit => window.cell_at(bit))
      fences = legal_fences(field)

      ran = run_command("", input: drawing_of(field))
      expect ran.exit_code == Int(winning.is_empty())
      by_exit_code[ran.exit_code] += 1
      (lines, marks) = (ran.stdout.lines(), first_marks(ran.stdout, field))
      if winning.is_empty() {
        check_answers(lines, marks, fences, window)
      } else {
        check_wins(lines, marks, fences, winning)
      }
    }

    expect by_exit_code.all(count => count >= 10)
  })
}
