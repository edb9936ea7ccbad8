// Runs the command with --par.
import server/scenarios { CommandResult, run_command }
import ../main { with_tool }

test "--par shows the best play of both sides" with scenarios {
  with_tool(() => {
    stdout = """
      winnable: par is 7

         a b c d e f g
      1     . . . .
      2    . . # . .
      3   # # . . * .
      4  . . . G . . .
      5   . # . . . .
      6    . . # # #
      7     . . . .

      Winning fences (*): e3

      A sample game, with each fence and the goat's step after it:
        e3,c3 c2,d3 e2,c3 b4,d3 e4,c3 d4,d3 c3

         a b c d e f g
      1     . . . .
      2    . # # # .
      3   # # # G # .
      4  . # . # # . .
      5   . # . . . .
      6    . . # # #
      7     . . . .

      """
    expect run_command("paddock --par") == CommandResult { stdout }
  })
}

test "--par lists every fence that keeps to par" with scenarios {
  with_tool(() => {
    input = """
      . . # # . . . . . . .
       . . . . . . . # . . .
      . # . . . . . . # # #
       # # # # . # # # . . .
      . . # . . . . # . . .
       . . # . . G # . . . .
      . . # # . . # . . . .
       . . # . . . # . . . .
      # . . # # . . # . . #
       . . . . # . . . . . .
      . . . # . . . . . . #

      """
    stdout = """
      winnable: par is 3

          a b c d e f g h i j k
       1  . . # # . . . . . . .
       2   . . . . . . . # . . .
       3  . # . . . . . . # # #
       4   # # # # * # # # . . .
       5  . . # . . . . # . . .
       6   . . # . . G # . . . .
       7  . . # # . * # . . . .
       8   . . # . * * # . . . .
       9  # . . # # * * # . . #
      10   . . . . # * * . . . .
      11  . . . # . . . . . . #

      Winning fences (*): e4 f7 e8 f8 f9 g9 f10 g10

      A sample game, with each fence and the goat's step after it:
        e4,f5 e7,e5 f7

          a b c d e f g h i j k
       1  . . # # . . . . . . .
       2   . . . . . . . # . . .
       3  . # . . . . . . # # #
       4   # # # # # # # # . . .
       5  . . # . G . . # . . .
       6   . . # . . . # . . . .
       7  . . # # # # # . . . .
       8   . . # . . . # . . . .
       9  # . . # # . . # . . #
      10   . . . . # . . . . . .
      11  . . . # . . . . . . #

      """
    expect run_command("--par", input: input) == CommandResult { stdout }
  })
}

test "par counts the fences of --play" with scenarios {
  with_tool(() => {
    stdout = """
      winnable: par is 7

         a b c d e f g
      1     # . # .
      2    # # . . *
      3   # # . G . .
      4  # . . . . # .
      5   # # . # . #
      6    . # . . #
      7     . . . .

      Winning fences (*): f2

      A sample game, with each fence and the goat's step after it:
        f2,d2 c1,e2 e1,d2 e3,e2 d3,d2 c3

         a b c d e f g
      1     # # # #
      2    # # G . #
      3   # # # # # .
      4  # . . . . # .
      5   # # . # . #
      6    . # . . #
      7     . . . .

      """
    expect run_command("yard --par --play d1,d3") == CommandResult { stdout }
  })
}

test "with the goat to move or penned, --par has just the bare map" with scenarios {
  with_tool(() => {
    for (moves, par) in [("d1", 7), ("d3,e4,e3,d4,d2,c3,d4,c4,c5", 5)] {
      (_, some(map)) = run_command("yard --fences {par} --play {moves}").stdout.cut_text("\n\n")
        else panic("no map")
      expect run_command("yard --par --play {moves}")
        == CommandResult { stdout: "winnable: par is {par}\n\n{map}" }
    }

    expect run_command("--par", input: " # #\n# G #\n # #").stdout
      .starts_with("winnable: par is 0\n\n")
  })
}

test "--par leaves the report on an unwinnable level as it is" with scenarios {
  with_tool(() => {
    args = "level {each("", "--play c2", "--play c2,c3")} {each("", "--zones")}"
    expect run_command("{args} --par") == run_command(args)
  })
}

test "--par has the zones of --fences at par" with scenarios {
  with_tool(() => {
    zones = ["--par", "--fences 7"].map(option => {
      paragraphs = run_command("paddock --zones {option}").stdout.trim_end().split_text("\n\n")
      paragraphs
        .filter(paragraph => paragraph.contains("(o)") or paragraph.contains(" o "))
        .join("\n")
    })

    expect zones[0] == zones[1] and zones[0].contains("holds out as long as this zone (o) is open")
  })
}

test "as the limit rises, --par gives higher bounds, then par, and then the rest" with scenarios {
  with_tool(() => {
    full = run_command("paddock --par")
    var stages = List<Text>(), limit = 0
    loop {
      ran = run_command("paddock --par --max-positions {limit}")
      if ran == full { break }
      headline = ran.stdout.lines()[0]
      expect ran.exit_code == if headline == "winnable: par is 7" { 0 } else { 3 }
      expect ran.stdout.contains("reached its limit") and not ran.stdout.contains("Searched")
      expect ran.exit_code == 0 or ran.stdout.split_text("\n\n").size == 3
      stages.push(if ran.stdout.contains("(?)") { "{headline}?" } else { headline })
      limit += 1
    }

    stages.dedup()
    expect stages
      == List.filled_by(7, i => "undecided: par is at least {i + 1}")
        + ["winnable: par is 7?", "winnable: par is 7"]
    expect run_command("paddock --par --play e3 --max-positions 0").stdout
      .starts_with("undecided: par is at least 2\n")
  })
}

test "a bound on par counts the fences of --play" with scenarios {
  with_tool(() => {
    stdout = """
      undecided: par is at least 2

         a b c d e f g
      1     . . . .
      2    . . # . .
      3   # # . . # .
      4  . . . G . . .
      5   . # . . . .
      6    . . # # #
      7     . . . .

      The search reached its limit, which --max-positions can raise.

      """
    expect run_command("paddock --par --play e3 --max-positions 0")
      == CommandResult { exit_code: 3, stdout }
  })
}

test "--fences and --par can't both be given" with scenarios {
  with_tool(() => {
    ran = run_command("level --par --fences 3")
    expect ran.exit_code == 2 and ran.stdout == "" and ran.stderr.contains("can't be used together")
  })
}
