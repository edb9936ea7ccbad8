import ./drawing { parse }
import ./field { Field }
import ./game { Turn }
import ./model
import ./samples { lane, legal_fences, open_field, paddock, plenty, unpenned_clearings, with_fence }

fn finding_of(game: Game, max_positions: Size, finds_par: Bool) -> Finding {
  judge(game, Request { max_positions, finds_par })
}

// Tries every fence on the model, and words the answer as README.md's table does.
fn modeled(field: Field, allowance: Int?, ending: Str) -> (Uniqueness, Text) {
  wins = legal_fences(field)
    .filter(cell => model.goat_loses(with_fence(field, cell), allowance.map(count => count - 1)))
  match wins.size {
    0 => (:unwinnable, "unwinnable: no fence wins")
    1 => (:unique, "unique: only {name(wins[0])} wins{ending}")
    else => (:not_unique, "not unique: {wins.size} fences win{ending}")
  }
}

test "the line is the model's, with or without a limit on the fences" {
  allowance: Int? = each(none, some(2), some(4), some(9))
  var verdicts = Set<Uniqueness>()
  for field in unpenned_clearings(60, 6) {
    finding = finding_of(Game { field, allowance }, plenty, false)
    expect (finding.verdict, finding.text) == modeled(field, allowance, "")
    verdicts.add(finding.verdict)
  }

  expect verdicts.size == 3
}

test "the line is the model's at par, which counts the fences that were played" {
  var verdicts = Set<Uniqueness>()
  for index, field in unpenned_clearings(60, 6) {
    (placed, fewest) = (index % 3, model.fewest_fences(field, :player))
    ending = if fewest is some(more) { " at par {placed + more}" } else { "" }
    finding = finding_of(Game { field, placed }, plenty, true)
    expect (finding.verdict, finding.text) == modeled(field, fewest, ending)
    verdicts.add(finding.verdict)
  }

  expect verdicts.size == 3
}

test "a search that's cut short is undecided, or else has the full search's verdict" {
  finds_par = each(false, true)
  var misleading = 0
  for field in unpenned_clearings(60, 6) {
    full = finding_of(Game { field }, plenty, finds_par)
    for limit in 0..40 {
      finding = finding_of(Game { field }, limit, finds_par)
      expect finding.verdict == :undecided or finding.verdict == full.verdict
      expect finding.verdict is :undecided | :not_unique or finding == full
      misleading += Int(finding.text.ends_with("might too") and full.verdict == :not_unique)
    }
  }

  // These had found just one of several winning fences.
  expect misleading > 0
}

test "one winning fence isn't called unique until the others are settled" {
  game = Game { field: paddock() }
  expect finding_of(game, 0, false).text == "undecided: the search didn't finish"
  expect finding_of(game, 14, false).text == "undecided: e3 wins, but 1 other fence might too"
  expect finding_of(game, 15, false).text == "unique: only e3 wins"
  expect finding_of(game, 0, true).text == "undecided: par is at least 1"
}

test "a fence that depends on cells out of sight leaves it undecided" {
  expect finding_of(Game { field: lane(40, true) }, plenty, false).verdict == :undecided

  var field = open_field(60, 60)
  for cell in field.goat.neighbors()[1..] { field = with_fence(field, cell) }
  expect finding_of(Game { field }, plenty, true).text
    == "undecided: af31 wins at par 1, but 3,593 other fences might too"
}

test "there has to be a fence to choose" {
  field = paddock()
  expect finding_of(Game { field, turn: :goat }, plenty, each(false, true)) fails :goat_to_move

  turn = each(Turn.all)
  for over in [parse("G ."), parse(" # #\n# G #\n # #")] {
    expect finding_of(Game { field: over, turn }, plenty, each(false, true)) fails :game_over
  }

  expect finding_of(Game { field, turn, allowance: 2, placed: 2 }, plenty, false) fails :game_over
}
