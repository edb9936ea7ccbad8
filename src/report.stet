// Puts a level's verdict into words and maps.
import ./analysis { Analysis, Outcome, Verdict }
import ./drawing { draw, name }
import ./field { Field }
import ./grid { Cell }
import ./game { Game }
import ./search { OutOfBudget }
import ./solver { Answer, Solver, widest_window }

// The text begins with the verdict's name.
pub data Report { verdict: Verdict, text: Text }

pub data Request { max_positions: Size, shows_zones: Bool = false }

pub fn solve(game: Game, request: Request) -> Report {
  field = game.field
  if field.has_escaped() {
    return report(:unwinnable, "the goat is on the edge, so it has escaped", [bare_map(field)])
  }

  if field.is_penned() {
    return report(:winnable, "the goat is penned", [bare_map(field)])
  }

  var solver = Solver(field, request.max_positions)
  match game.turn {
    :player => player_to_move(field, edit solver, request)
    :goat => goat_to_move(field, edit solver, request)
  }
}

fn player_to_move(field: Field, edit solver: Solver, request: Request) -> Report {
  found = analysis.analyze(field, edit solver)
  var sections = if found.verdict() == :winnable {
    winning_fences(field, found)
  } else {
    goat_answers(field, found)
  }

  undecided = fences_with(found, :undecided).size
  if undecided > 0 {
    sections.push("Still undecided (?): {undecided.with_noun("fence", "fences")}. {why(solver)}")
  }

  if found.verdict() == :winnable { sections.append(sample_game(field, edit solver)) }
  if request.shows_zones {
    sections.append(found.answers.map(answer => zone_map(field, answer)))
  }

  sections.push(effort(found, solver))
  report(found.verdict(), summary(found), sections)
}

fn goat_to_move(field: Field, edit solver: Solver, request: Request) -> Report {
  reply = solver.reply(none) catch OutOfBudget(_) { return unfinished(field, solver) }
  match reply {
    :escapes(answer) => {
      map = if request.shows_zones { zone_map(field, answer) } else { bare_map(field) }
      report(:unwinnable, "the goat gets away by stepping to {name(answer.step)}", [map])
    }
    :loses => report(:winnable, "the goat can be penned, wherever it steps", [bare_map(field)])
    :leaves_window(_) => unfinished(field, solver)
  }
}

fn unfinished(field: Field, solver: Solver) -> Report {
  report(:undecided, "the search didn't finish", [bare_map(field), why(solver)])
}

fn report(verdict: Verdict, headline: Str, sections: [Text]) -> Report {
  Report { verdict, text: "{verdict.name}: {headline}\n\n{sections.join("\n\n")}" }
}

fn summary(found: Analysis) -> Text {
  match found.verdict() {
    :winnable => {
      at_least = if fences_with(found, :undecided).is_empty() { "" } else { "at least " }
      wins = fences_with(found, :wins).size.with_commas()
      "the goat can be penned, starting with {at_least}{wins} of the {fence_count(found)}"
    }
    :unwinnable => "the goat has an answer to every fence"
    :undecided => "the search didn't finish"
  }
}

fn winning_fences(field: Field, found: Analysis) -> List<Text> {
  map = draw(field, cell => match outcome_at(found, cell) {
    :wins => '*'
    :answered(_) => '.'
    :undecided => '?'
  })

  winning = fences_with(found, :wins)
  if winning.size == found.outcomes.size { return [map, "Winning fences (*): any"] }
  [map, "Winning fences (*): {winning.map(cell => name(cell)).join(" ")}"]
}

fn sample_game(field: Field, edit solver: Solver) -> List<Text> {
  planned = solver.play_out() catch OutOfBudget(_) {
    return ["There's no sample game, since the search reached its limit."]
  }

  var game = Game { field }
  moves = game.play_until_penned(planned else panic("a winnable level has a winning fence"))
  turns = moves.chunks(2).map(turn => turn.map(cell => name(cell)).join(","))
  [
    "A sample game, with each fence and the goat's step after it:\n  {turns.join(" ")}",
    bare_map(game.field),
  ]
}

// Each open cell shows the number of the step that answers a fence there.
fn goat_answers(field: Field, found: Analysis) -> List<Text> {
  neighbors = field.goat.neighbors()
  map = draw(field, cell => {
    step = step_after(found, cell) else return '?'
    u8('1' + (neighbors.find(step) else panic("the goat only steps to a neighbor")))
  })

  var lines = List<Text>()
  for direction, step in neighbors {
    count = found.outcomes.count((fence, _) => step_after(found, fence) == step)
    if count > 0 {
      lines.push("  {direction + 1}: step to {name(step)} ({count.with_noun("fence", "fences")})")
    }
  }

  if lines.is_empty() { return [map] }
  [map, "The goat's answers, by the number on the cell that's fenced:\n{lines.join("\n")}"]
}

fn zone_map(field: Field, answer: Answer) -> Text {
  map = draw(field, cell => if answer.zone.has(cell) { 'o' } else { '.' })
  "A step to {name(answer.step)} escapes as long as this zone (o) is open:\n\n{map}"
}

fn bare_map(field: Field) -> Text { draw(field, _ => '.') }

fn why(solver: Solver) -> Text {
  if solver.budget.spent == solver.budget.limit {
    return "The search reached its limit, which --max-positions can raise."
  }

  "The goat can run out of the {widest_window} by {widest_window} cells that are searched."
}

fn effort(found: Analysis, solver: Solver) -> Text {
  positions = solver.budget.spent.with_noun("position", "positions")
  "Searched {positions}, and had to try {found.searched.size} of the {fence_count(found)}."
}

fn fence_count(found: Analysis) -> Text { found.outcomes.size.with_noun("fence", "fences") }

fn fences_with(found: Analysis, wanted: Outcome) -> List<Cell> {
  found.outcomes.filter_map((fence, outcome) => if outcome == wanted { fence } else { none })
}

fn step_after(found: Analysis, fence: Cell) -> Cell? {
  if outcome_at(found, fence) is :answered(index) { found.answers[index].step } else { none }
}

fn outcome_at(found: Analysis, fence: Cell) -> Outcome {
  found.outcomes.get(fence) else panic("every open cell has an outcome")
}
