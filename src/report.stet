// Puts a level's verdict into words and maps.
import ./allowance { analyze_within, play_out_within, reply_within }
import ./analysis { Analysis, Counts, Verdict, is_settled, verdict_is_true }
import ./budget { Budget, OutOfBudget }
import ./counted_playout { Goat, OutOfSight }
import ./drawing { add_name, name }
import ./field { Field, is_within }
import ./game { FenceCount, Game, Turn }
import ./grid { Cell }
import ./maps { answer_map, bare_map, winning_map, zone_map }
import ./par { analyze_at_par, fences_needed }
import ./rules {
  is_in_play, is_winnable, more_fences_help, none_is_too_few, one_fewer, open_cells,
  shut_in_is_penned,
}
import ./solver { Answer, Solver, answer_saves_the_goat, widest_window }

pub type Report { pub readonly verdict: Verdict, pub readonly text: Text }
  claim @text.starts_with("{@verdict.name}: ")

// Only an undecided verdict says nothing about the game.
pub spec fn is_true(verdict: Verdict, field: Field, turn: Turn, left: FenceCount?) -> Bool {
  match verdict {
    :winnable => is_winnable(field, turn, left)
    :unwinnable => not is_winnable(field, turn, left)
    :undecided => true
  }
}

// `--fences` with this number would be winnable.
spec fn is_enough(game: Game, total: FenceCount) -> Bool {
  total >= game.placed and is_winnable(game.field, game.turn, total - game.placed)
}

spec fn needs_at_least(game: Game, total: FenceCount) -> Bool {
  every fewer in 0..total { not is_enough(game, fewer) }
}

// The first line gives par exactly, or else a bound that doesn't overstate it.
spec fn states_par(shown: Report, game: Game) -> Bool {
  match shown.verdict {
    :winnable => any total: FenceCount {
      shown.text.starts_with("winnable: par is {total}\n")
        and is_enough(game, total)
        and needs_at_least(game, total)
    }
    :undecided => any total: FenceCount {
      shown.text.starts_with("undecided: par is at least {total}\n") and needs_at_least(game, total)
    }
    :unwinnable => true
  }
}

// The report draws the zone of each answer to a fence, unless it only gives a bound on par.
spec fn shows_every_answer(shown: Report, field: Field) -> Bool {
  (every analyze_within(_, _, _) returned found { shows_zones(shown, field, found) })
    and every analyze_at_par(_, _) returned found {
      shown.verdict == :undecided or shows_zones(shown, field, found)
    }
}

spec fn shows_zones(shown: Report, field: Field, found: Analysis) -> Bool {
  every answer in found.answers {
    shown.text.contains(zone_section(field, answer, found.spare))
  }
}

// If the goat is to move and gets away, the report draws its zone.
spec fn shows_the_escape(shown: Report, field: Field) -> Bool {
  (every reply_within(left, _) returned reply {
    if reply is :escapes(answer) { shown.text.contains(zone_section(field, answer, left)) }
  })
    and every fences_needed(_) returned needed {
      if needed is :too_many(answer) { shown.text.contains(zone_section(field, answer, none)) }
    }
}

pub data Request { max_positions: Size, shows_zones: Bool = false, finds_par: Bool = false }

pub fn solve(game: Game, request: Request) -> Report {
  require not request.finds_par or game.allowance is none
  require game.field.is_open(game.field.goat)
  claim is_true(result.verdict, game.field, game.turn, game.fences_left())
  claim if request.finds_par { states_par(result, game) }
  claim if request.shows_zones {
    shows_every_answer(result, game.field) and shows_the_escape(result, game.field)
  }

  // All of the searching comes out of one budget.
  claim Budget.new.calls.size <= 1
  claim before Budget.new(limit) { limit == request.max_positions }

  field = game.field

  // The referee's test is the one that the rules mean.
  proof shut_in_is_penned(field)
  match game.ending() {
    some(:escaped) => return report(
      game,
      :unwinnable,
      "the goat is on the edge, so it has escaped",
      [bare_map(field)],
    )
    some(:penned) if request.finds_par => return par_report(game, 0, [bare_map(field)])
    some(:penned) => return report(game, :winnable, "the goat is penned", [bare_map(field)])
    some(:out_of_fences) => {
      proof none_is_too_few(field)
      return report(game, :unwinnable, "the fences have run out", [bare_map(field)])
    }
    none => {}
  }

  var solver = Solver(field, request.max_positions)
  match game.turn {
    :player if request.finds_par => par_with_player_to_move(game, edit solver, request)
    :goat if request.finds_par => par_with_goat_to_move(game, edit solver, request)
    :player => player_to_move(game, edit solver, request)
    :goat => goat_to_move(game, edit solver, request)
  }
}

fn player_to_move(game: Game, edit solver: Solver, request: Request) -> Report {
  proved require identical(solver.field, game.field)
    and is_in_play(game.field)
    and game.fences_left() != 0
  claim is_true(result.verdict, game.field, :player, game.fences_left())
  claim if request.shows_zones { shows_every_answer(result, game.field) }
  claim if result.verdict == :undecided {
    solver.budget.is_spent() or not is_within(game.field, widest_window)
  }

  found = analyze_within(game.field, game.fences_left(), edit solver)
  fence_report(game, found, edit solver, request)
}

fn par_with_player_to_move(game: Game, edit solver: Solver, request: Request) -> Report {
  proved require identical(solver.field, game.field) and is_in_play(game.field)
  proved require game.turn == :player and game.allowance is none
  claim is_true(result.verdict, game.field, :player, none) and states_par(result, game)
  claim if request.shows_zones { shows_every_answer(result, game.field) }
  claim if result.verdict == :undecided {
    solver.budget.is_spent() or not is_within(game.field, widest_window)
  }

  found = analyze_at_par(game.field, edit solver)
  spare = found.spare else return fence_report(game, found, edit solver, request)
  if found.verdict() == :undecided { return unfinished_par(game, spare + 1, solver) }
  proof verdict_is_true(found, game.field, spare + 1)
  par_report(game, spare + 1, fence_sections(game.field, found, :stubborn, edit solver, request))
}

fn fence_report(game: Game, found: Analysis, edit solver: Solver, request: Request) -> Report {
  proved require found.is_sound(game.field) and is_in_play(game.field)
  proved require game.fences_left() != 0 and found.spare == one_fewer(game.fences_left())
  claim result.verdict == found.verdict()
    and is_true(result.verdict, game.field, :player, game.fences_left())
  claim if request.shows_zones { shows_zones(result, game.field, found) }
  claim if result.verdict == :undecided { solver.budget.is_spent() == old solver.budget.is_spent() }

  proof verdict_is_true(found, game.field, game.fences_left())
  (verdict, counts) = (found.verdict(), found.counts())
  var sections = fence_sections(game.field, found, :hasty, edit solver, request)
  positions = solver.budget.spent.with_noun("position", "positions")
  sections.push(
    "Searched {positions}, and had to try {found.searched.size} of the {fences(counts.fences)}."
  )

  report(game, verdict, summary(verdict, counts), sections)
}

fn fence_sections(
  field: Field,
  found: Analysis,
  goat: Goat,
  edit solver: Solver,
  request: Request,
) -> List<Text> {
  proved require found.is_right(field)
  claim if request.shows_zones {
    every answer in found.answers { result.has(zone_section(field, answer, found.spare)) }
  }

  claim result.size > 0
  claim if found.verdict() != :winnable { identical(solver.budget, old solver.budget) }

  (verdict, counts) = (found.verdict(), found.counts())
  var sections = if verdict == :winnable {
    winning_fences(field, found, counts)
  } else {
    goat_answers(field, found)
  }

  if counts.undecided > 0 {
    sections.push("Still undecided (?): {fences(counts.undecided)}. {why(solver)}")
  }

  if verdict == :winnable {
    sections.append(sample_game(field, found.spare.map(spare => spare + 1), goat, edit solver))
  }

  if request.shows_zones {
    sections.append(found.answers.map(answer => zone_section(field, answer, found.spare)))
  }

  sections
}

fn goat_to_move(game: Game, edit solver: Solver, request: Request) -> Report {
  proved require identical(solver.field, game.field)
    and is_in_play(game.field)
    and game.fences_left() != 0
  claim is_true(result.verdict, game.field, :goat, game.fences_left())
  claim if request.shows_zones { shows_the_escape(result, game.field) }
  claim if result.verdict == :undecided {
    solver.budget.is_spent() or not is_within(game.field, widest_window)
  }

  (field, left) = (game.field, game.fences_left())
  reply = reply_within(left, edit solver) catch OutOfBudget(_) { return unfinished(game, solver) }
  match reply {
    :escapes(answer) => step_report(game, answer, request)
    :loses =>
      report(game, :winnable, "the goat can be penned, wherever it steps", [bare_map(field)])
    :leaves_window(_) => unfinished(game, solver)
  }
}

fn par_with_goat_to_move(game: Game, edit solver: Solver, request: Request) -> Report {
  proved require identical(solver.field, game.field) and is_in_play(game.field)
  proved require game.turn == :goat and game.allowance is none
  claim is_true(result.verdict, game.field, :goat, none) and states_par(result, game)
  claim if request.shows_zones { shows_the_escape(result, game.field) }
  claim if result.verdict == :undecided {
    solver.budget.is_spent() or not is_within(game.field, widest_window)
  }

  match fences_needed(edit solver) {
    :exactly(more) => par_report(game, more, [bare_map(game.field)])
    :at_least(more) => unfinished_par(game, more, solver)
    :too_many(answer) => step_report(game, answer, request)
  }
}

fn step_report(game: Game, answer: Answer, request: Request) -> Report {
  proved require is_in_play(game.field) and answer.escapes(game.field, game.fences_left())
  claim result.verdict == :unwinnable and not is_winnable(game.field, :goat, game.fences_left())
  claim if request.shows_zones {
    result.text.contains(zone_section(game.field, answer, game.fences_left()))
  }

  (field, left) = (game.field, game.fences_left())
  map = if request.shows_zones { zone_section(field, answer, left) } else { bare_map(field) }
  verb = if left is none { "gets away" } else { "holds out" }
  report(game, :unwinnable, "the goat {verb} by stepping to {name(answer.step)}", [map])
}

// Par also counts the fences that have been played.
fn par_report(game: Game, more: FenceCount, sections: [Text]) -> Report {
  proved require is_winnable(game.field, game.turn, more) and is_needed(game, more)
  claim result.verdict == :winnable and is_winnable(game.field, game.turn, none)
  claim if sections.size > 0 { states_par(result, game) }
  claim every section in sections { result.text.contains(section) }

  total = game.placed + more
  proof more_fences_help(game.field, game.turn, game.field.goat, open_cells(game.field), more, none)
  proof fewer_are_too_few(game, more, total)
  report(game, :winnable, "par is {total}", sections)
}

fn unfinished_par(game: Game, more: FenceCount, solver: Solver) -> Report {
  proved require is_needed(game, more)
  claim result.verdict == :undecided and states_par(result, game)

  total = game.placed + more
  proof fewer_are_too_few(game, more, total)
  report(game, :undecided, "par is at least {total}", [bare_map(game.field), why(solver)])
}

spec fn is_needed(game: Game, more: FenceCount) -> Bool {
  more == 0 or not is_winnable(game.field, game.turn, more - 1)
}

proof fn fewer_are_too_few(game: Game, more: FenceCount, total: FenceCount) {
  require is_needed(game, more), total == game.placed + more
  claim needs_at_least(game, total)

  prove every fewer in game.placed..total { not is_enough(game, fewer) } by {
    more_fences_help(
      game.field,
      game.turn,
      game.field.goat,
      open_cells(game.field),
      fewer - game.placed,
      more - 1,
    )
  }
}

fn unfinished(game: Game, solver: Solver) -> Report {
  report(game, :undecided, "the search didn't finish", [bare_map(game.field), why(solver)])
}

fn report(game: Game, verdict: Verdict, headline: Str, sections: [Text]) -> Report {
  claim result.verdict == verdict
  claim if sections.size > 0 { result.text.starts_with("{verdict.name}: {headline}\n") }
  claim every section in sections { result.text.contains(section) }

  var text = "{verdict.name}: {headline}"
  if game.allowance is some(total) { text.add("\nFences left: {total - game.placed} of {total}") }
  for at, section in sections {
    invariant (at == 0 and text == "{verdict.name}: {headline}")
      or text.starts_with("{verdict.name}: {headline}\n")

    text.add("\n\n{section}")
  }

  Report { verdict, text }
}

fn summary(verdict: Verdict, counts: Counts) -> Text {
  match verdict {
    :winnable => {
      at_least = if counts.undecided == 0 { "" } else { "at least " }
      wins = counts.wins.with_commas()
      "the goat can be penned, starting with {at_least}{wins} of the {fences(counts.fences)}"
    }
    :unwinnable => "the goat has an answer to every fence"
    :undecided => "the search didn't finish"
  }
}

fn winning_fences(field: Field, found: Analysis, counts: Counts) -> List<Text> {
  proved require found.is_right(field)

  map = winning_map(field, found)
  var list = "Winning fences (*):"
  if counts.wins == counts.fences { return [map, "{list} any"] }
  found.outcomes.for_each((fence, outcome) => {
    if outcome == :wins {
      list.push(' ')
      add_name(edit list, fence)
    }
  })

  [map, list]
}

fn sample_game(field: Field, left: FenceCount?, goat: Goat, edit solver: Solver) -> List<Text> {
  planned = play_out_within(left, goat, edit solver) catch e {
    reason: Text = match e {
      OutOfBudget(_) => "the search reached its limit"
      OutOfSight(_) => "the goat can run out of the cells that are searched"
    }

    return ["There's no sample game, since {reason}."]
  }

  moves = planned else panic("a winnable level has a winning fence")
  var game = Game { field, allowance: left }
  game.replay_win(moves)
  if goat == :stubborn and game.fences_left() != 0 { panic("the best game ends short of par") }
  var turns = "A sample game, with each fence and the goat's step after it:\n "
  for i, move in moves {
    turns.push(if i % 2 == 0 { ' ' } else { ',' })
    add_name(edit turns, move)
  }

  [turns, bare_map(game.field)]
}

fn goat_answers(field: Field, found: Analysis) -> List<Text> {
  proved require found.is_right(field)

  map = answer_map(field, found)
  var uses = List.filled(found.answers.size, 0), lines = List<Text>()
  found.outcomes.for_each((_, outcome) => if outcome is :answered(index) { uses[index] += 1 })
  for direction, step in field.goat.neighbors() {
    var count = 0
    for index, answer in found.answers {
      if answer.step == step { count += uses[index] }
    }

    if count > 0 {
      lines.push("  {direction + 1}: step to {name(step)} ({fences(count)})")
    }
  }

  if lines.is_empty() { return [map] }
  [map, "The goat's answers, by the number on the cell that's fenced:\n{lines.join("\n")}"]
}

fn zone_section(field: Field, answer: Answer, left: FenceCount?) -> Text {
  map = zone_map(field, answer)
  verb = if left is none { "escapes" } else { "holds out" }
  "A step to {name(answer.step)} {verb} as long as this zone (o) is open:\n\n{map}"
}

fn why(solver: Solver) -> Text {
  if solver.budget.spent == solver.budget.limit {
    return "The search reached its limit, which --max-positions can raise."
  }

  "The goat can run out of the {widest_window} by {widest_window} cells that are searched."
}

fn fences(count: Size) -> Text { count.with_noun("fence", "fences") }
