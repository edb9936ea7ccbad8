// Puts a level's solution into words and maps.
import ./analysis { Analysis, Counts, Verdict }
import ./budget { Budget }
import ./drawing { add_name, name }
import ./field { Field }
import ./game { Ending, FenceCount, Game }
import ./maps { answer_map, bare_map, winning_map, zone_map }
import ./par { is_enough, needs_at_least }
import ./solution { Request, SampleGame, Solution, is_true }
import ./solver { Answer, widest_window }

pub type Report { pub readonly verdict: Verdict, pub readonly text: Text }
  claim @text.starts_with("{@verdict.name}: ")

pub fn solve(game: Game, request: Request) -> Report {
  require not request.finds_par or game.allowance is none
  require game.field.is_open(game.field.goat)
  claim is_true(result.verdict, game.field, game.turn, game.fences_left())
  claim if request.finds_par { states_par(result, game) }
  claim every solution.find returned solved {
    result.verdict == solved.verdict
      and if request.shows_zones { shows_every_zone(result, solved, game) }
  }

  // All of the searching comes out of one budget.
  claim Budget.new.calls.size <= 1
  claim before Budget.new(limit) { limit == request.max_positions }

  solved = solution.find(game, request, plays_sample_game: true)
  report(game, solved.verdict, headline_of(solved, game), sections_of(solved, game, request))
}

// The first line gives par exactly, or else a bound that doesn't overstate it.
spec fn states_par(shown: Report, game: Game) -> Bool {
  match shown.verdict {
    :winnable => any total: FenceCount {
      shown.text.starts_with("winnable: par is {total}\n")
        and is_enough(game, total)
        and needs_at_least(game, total)
    }
    :undecided => any total: FenceCount {
      shown.text.starts_with("undecided: par is at least {total}\n") and needs_at_least(game, total)
    }
    :unwinnable => true
  }
}

// The report draws the zone of each answer to a fence, unless it only gives a bound on par. If the
// goat is to move and gets away, it draws that zone.
spec fn shows_every_zone(shown: Report, solved: Solution, game: Game) -> Bool {
  match solved.detail {
    :fences(found) => (solved.par is not none and solved.verdict == :undecided)
      or every answer in found.answers {
        shown.text.contains(zone_section(game.field, answer, found.spare))
      }
    :escape(answer) => shown.text.contains(zone_section(game.field, answer, game.fences_left()))
    :over(_) | :no_escape => true
  }
}

fn report(game: Game, verdict: Verdict, headline: Str, sections: [Text]) -> Report {
  claim result.verdict == verdict
  claim if sections.size > 0 { result.text.starts_with("{verdict.name}: {headline}\n") }
  claim every section in sections { result.text.contains(section) }

  var text = "{verdict.name}: {headline}"
  if game.allowance is some(total) { text.add("\nFences left: {total - game.placed} of {total}") }
  for at, section in sections {
    invariant (at == 0 and text == "{verdict.name}: {headline}")
      or text.starts_with("{verdict.name}: {headline}\n")

    text.add("\n\n{section}")
  }

  Report { verdict, text }
}

fn headline_of(solved: Solution, game: Game) -> Text {
  if solved.verdict == :undecided { return undecided_headline(solved.par) }
  if solved.par is some(total) { return "par is {total}" }
  match solved.detail {
    :over(ending) => ending_headline(ending)
    :fences(_) if solved.verdict == :unwinnable => "the goat has an answer to every fence"
    :fences(found) => {
      counts = found.counts()
      at_least = if counts.undecided == 0 { "" } else { "at least " }
      wins = counts.wins.with_commas()
      "the goat can be penned, starting with {at_least}{wins} of the {fences(counts.fences)}"
    }
    :escape(answer) => {
      verb = if game.allowance is none { "gets away" } else { "holds out" }
      "the goat {verb} by stepping to {name(answer.step)}"
    }
    :no_escape => "the goat can be penned, wherever it steps"
  }
}

pub fn undecided_headline(least_par: FenceCount?) -> Text {
  if least_par is some(total) { "par is at least {total}" } else { "the search didn't finish" }
}

table ending_headline(ending: Ending) -> Str {
  :escaped       => "the goat is on the edge, so it has escaped"
  :penned        => "the goat is penned"
  :out_of_fences => "the fences have run out"
}

fn sections_of(solved: Solution, game: Game, request: Request) -> List<Text> {
  proved require solved.is_right(game, request)

  field = game.field
  match solved.detail {
    :fences(found) if solved.par is none or solved.verdict == :winnable =>
      fence_sections(solved, field, found, request)
    :escape(answer) if request.shows_zones => [zone_section(field, answer, game.fences_left())]
    _ if solved.verdict == :undecided => [bare_map(field), why_undecided(solved)]
    else => [bare_map(field)]
  }
}

fn fence_sections(solved: Solution, field: Field, found: Analysis, request: Request) -> List<Text> {
  proved require found.is_right(field)
  claim if request.shows_zones {
    every answer in found.answers { result.has(zone_section(field, answer, found.spare)) }
  }

  claim result.size > 0

  counts = found.counts()
  var sections = if solved.verdict == :winnable {
    winning_fences(field, found, counts)
  } else {
    goat_answers(field, found)
  }

  if counts.undecided > 0 {
    sections.push("Still undecided (?): {fences(counts.undecided)}. {why_undecided(solved)}")
  }

  if solved.sample_game is some(sample) { sections.append(sample_sections(sample)) }
  if request.shows_zones {
    sections.append(found.answers.map(answer => zone_section(field, answer, found.spare)))
  }

  if solved.par is none {
    positions = solved.positions.with_noun("position", "positions")
    sections.push(
      "Searched {positions}, and had to try {found.searched.size} of the {fences(counts.fences)}."
    )
  }

  sections
}

fn winning_fences(field: Field, found: Analysis, counts: Counts) -> List<Text> {
  proved require found.is_right(field)

  map = winning_map(field, found)
  var list = "Winning fences (*):"
  if counts.wins == counts.fences { return [map, "{list} any"] }
  found.outcomes.for_each((fence, outcome) => {
    if outcome == :wins {
      list.push(' ')
      add_name(edit list, fence)
    }
  })

  [map, list]
}

fn sample_sections(sample: SampleGame) -> List<Text> {
  match sample {
    :played(moves, end) => {
      var turns = "A sample game, with each fence and the goat's step after it:\n "
      for i, move in moves {
        turns.push(if i % 2 == 0 { ' ' } else { ',' })
        add_name(edit turns, move)
      }

      [turns, bare_map(end)]
    }
    :out_of_budget => ["There's no sample game, since the search reached its limit."]
    :out_of_sight => [
      "There's no sample game, since the goat can run out of the cells that are searched.",
    ]
  }
}

fn goat_answers(field: Field, found: Analysis) -> List<Text> {
  proved require found.is_right(field)

  map = answer_map(field, found)
  var uses = List.filled(found.answers.size, 0), lines = List<Text>()
  found.outcomes.for_each((_, outcome) => if outcome is :answered(index) { uses[index] += 1 })
  for direction, step in field.goat.neighbors() {
    var count = 0
    for index, answer in found.answers {
      if answer.step == step { count += uses[index] }
    }

    if count > 0 {
      lines.push("  {direction + 1}: step to {name(step)} ({fences(count)})")
    }
  }

  if lines.is_empty() { return [map] }
  [map, "The goat's answers, by the number on the cell that's fenced:\n{lines.join("\n")}"]
}

fn zone_section(field: Field, answer: Answer, left: FenceCount?) -> Text {
  map = zone_map(field, answer)
  verb = if left is none { "escapes" } else { "holds out" }
  "A step to {name(answer.step)} {verb} as long as this zone (o) is open:\n\n{map}"
}

fn why_undecided(solved: Solution) -> Text {
  if solved.reached_limit {
    return "The search reached its limit, which --max-positions can raise."
  }

  "The goat can run out of the {widest_window} by {widest_window} cells that are searched."
}

fn fences(count: Size) -> Text { count.with_noun("fence", "fences") }
