// Runs the command with --unique.
import server/scenarios { CommandResult, run_command }
import ../drawing
import ../field { Field }
import ../main { level, refusal, with_tool }
import ../printed { drawing_of, first_marks, name_of }
import ../samples { centered, legal_fences, paddock, plenty }

const pasture = """
     . # # .
    . . . # .
   . # # # # .
  # . . G . . #
   # # # . # .
    # # . . .
     # . . .
  """

test "--unique prints one line, and the exit code says how many fences win" with scenarios {
  with_tool(() => {
    for (args, exit_code, line) in [
      ("paddock --unique", 0, "unique: only e3 wins"),
      ("--unique", 4, "not unique: 7 fences win"),
      ("--unique --par", 0, "unique: only d5 wins at par 3"),
      ("--unique --fences 4", 4, "not unique: 3 fences win"),
      ("--unique --fences 2", 1, "unwinnable: no fence wins"),
      ("paddock --unique --play e3,c5 --par", 0, "unique: only c6 wins at par 7"),
      ("paddock --unique --play e3,c5 --fences 7", 0, "unique: only c6 wins"),
      ("paddock --unique --play e3,c5 --fences 6", 1, "unwinnable: no fence wins"),
      ("level --unique --par", 1, "unwinnable: no fence wins"),
      ("paddock --unique --max-positions 0", 3, "undecided: the search didn't finish"),
      ("paddock --unique --max-positions 12", 3, "undecided: e3 wins, but 1 other fence might too"),
      ("paddock --unique --play e3,c5 --par --max-positions 0", 3, "undecided: par is at least 2"),
    ] {
      expect run_command(args, input: pasture)
        == CommandResult { exit_code: u8(exit_code), stdout: "{line}\n" }
    }
  })
}

test "--unique is refused if there's no fence to choose" with scenarios {
  with_tool(() => {
    expect run_command("paddock --unique --play e3")
      == refusal("--unique has no fence to choose, since --play ends on a fence")

    args = each(
      "level --play c2,c3",
      "yard --play d3,e4,e3,d4,d2,c3,d4,c4,c5",
      "yard --fences 2 --play d3,e4,e3",
      "yard --fences 0",
    )
    expect run_command("{args} --unique")
      == refusal("--unique has no fence to choose, since the game is over")
  })
}

test "--unique and --zones can't both be given" with scenarios {
  with_tool(() => {
    expect run_command("--unique --zones", input: pasture)
      == refusal("--unique and --zones can't be used together (see --help)")
  })
}

// Works out what --unique should say, from the marks and the first line of the report.
fn unique_by_report(report: Str, field: Field) -> CommandResult {
  (lines, marks, fences) = (report.lines(), first_marks(report, field), legal_fences(field))
  wins = fences.filter(fence => marks[fence] == '*')
  unknown = fences.count(fence => marks[fence] == '?')
  ending = if lines[0].strip_prefix("winnable: par is ") is some(par) {
    " at par {par}"
  } else {
    ""
  }

  if lines[0].starts_with("undecided") {
    return CommandResult { exit_code: 3, stdout: "{lines[0]}\n" }
  }

  if wins.is_empty() {
    return CommandResult { exit_code: 1, stdout: "unwinnable: no fence wins\n" }
  }

  if wins.size > 1 {
    count = if unknown > 0 { "at least {wins.size}" } else { "{wins.size}" }
    return CommandResult { exit_code: 4, stdout: "not unique: {count} fences win{ending}\n" }
  }

  win = "{name_of(wins[0])} wins{ending}"
  if unknown == 0 { return CommandResult { stdout: "unique: only {win}\n" } }
  others = unknown.with_noun("other fence", "other fences")
  CommandResult { exit_code: 3, stdout: "undecided: {win}, but {others} might too\n" }
}

test "whatever the limit, --unique goes by the report's marks" with scenarios {
  with_tool(() => {
    option = each("", "--par", "--fences 7")
    drafts = List.filled_by(10, seed => centered(u64(seed), 7, 35))
    var lines = ""
    for field in drafts + [paddock(), drawing.parse(level)] {
      for limit in List.filled_by(30, i => i) + [50, 100, 200, plenty] {
        (args, input) = ("{option} --max-positions {limit}", drawing_of(field))
        ran = run_command("{args} --unique", input: input)
        expect ran == unique_by_report(run_command(args, input: input).stdout, field)
        lines.add(ran.stdout)
      }
    }

    for kind in ["unique: only", "unique: at least", "might too", "no fence"] {
      expect lines.contains(kind)
    }
  })
}
