// Says in one line whether just one fence wins.
import ./analysis { Analysis, Counts, is_settled }
import ./budget { Budget }
import ./drawing { name }
import ./field { Field, is_unfenced, is_within }
import ./game { FenceCount, Game }
import ./grid { Cell }
import ./report { undecided_headline }
import ./rules { fence_wins, is_in_play, is_winnable, one_fewer, shut_in_is_penned }
import ./solution { Request }
import ./solver { widest_window }

pub type Uniqueness = unique | not_unique | unwinnable | undecided

pub type Finding { pub readonly verdict: Uniqueness, pub readonly text: Text }

pub table NoChoice | message: LogLine {
  game_over        | "the game is over"
  goat_to_move     | "--play ends on a fence"
}

spec fn is_a_win(field: Field, fence: Cell, spare: FenceCount?) -> Bool {
  is_unfenced(field, fence) and fence != field.goat and fence_wins(field, fence, spare)
}

// The line is true for a player who has the spare fences after the next one.
spec fn is_true(finding: Finding, field: Field, spare: FenceCount?) -> Bool {
  match finding.verdict {
    :unique => any fence: Cell {
      finding.text.starts_with("unique: only {name(fence)} wins")
        and every other: Cell { is_a_win(field, other, spare) == (other == fence) }
    }
    :not_unique => finding.text.starts_with("not unique: ") and any one: Cell {
      is_a_win(field, one, spare)
        and any other: Cell { other != one and is_a_win(field, other, spare) }
    }
    :unwinnable => finding.text == "unwinnable: no fence wins"
      and every fence: Cell { not is_a_win(field, fence, spare) }
    :undecided => finding.text == "undecided: the search didn't finish"
      or finding.text.starts_with("undecided: par is at least ")
      or any fence: Cell {
        is_a_win(field, fence, spare) and finding.text.starts_with("undecided: {name(fence)} wins")
      }
  }
}

// The line is about the fences that keep to par. It gives par exactly, or else a bound that doesn't
// overstate it.
spec fn is_true_at_par(finding: Finding, game: Game) -> Bool {
  if finding.verdict == :unwinnable { return is_true(finding, game.field, none) }
  any spare: FenceCount {
    is_true(finding, game.field, spare)
      and not is_winnable(game.field, :player, spare)
      and gives_par(finding, game.field, spare, game.placed + spare + 1)
  }
}

spec fn gives_par(finding: Finding, field: Field, spare: FenceCount?, total: Int) -> Bool {
  if finding.verdict != :undecided { return finding.text.ends_with(" at par {total}") }
  finding.text == "undecided: par is at least {total}" or any fence: Cell {
    is_a_win(field, fence, spare)
      and finding.text.starts_with("undecided: {name(fence)} wins at par {total},")
  }
}

// Makes the same search as the report does, and leaves out the sample game.
pub fn judge(game: Game, request: Request) -> Finding {
  require not request.finds_par or game.allowance is none
  require game.field.is_open(game.field.goat)
  claim succeeds == (game.turn == :player and is_in_play(game.field) and game.fences_left() != 0)
  claim if succeeds and request.finds_par { is_true_at_par(result, game) }
  claim if succeeds and not request.finds_par {
    is_true(result, game.field, one_fewer(game.fences_left()))
  }

  claim if succeeds and result.verdict == :undecided and is_within(game.field, widest_window) {
    every solution.find returned solved { solved.reached_limit }
  }

  // All of the searching comes out of one budget.
  claim Budget.new.calls.size <= 1
  claim before Budget.new(limit) { limit == request.max_positions }

  if game.turn == :goat and game.ending() is none { fail NoChoice.goat_to_move }
  solved = solution.find(game, request, plays_sample_game: false)
  :fences(found) = solved.detail else fail NoChoice.game_over
  describe(found, solved.par)
}

// An undecided fence might win, so it rules out both "unique" and "unwinnable".
fn describe(found: Analysis, par: FenceCount?) -> Finding {
  claim every field: Field {
    if found.is_sound(field) { is_true(result, field, found.spare) }
  }

  claim (result.verdict == :unwinnable) == (found.verdict() == :unwinnable)
  claim if is_settled(found) { result.verdict != :undecided }
  claim every field: Field {
    if found.is_sound(field) and par is some(total) and result.verdict != :unwinnable {
      gives_par(result, field, found.spare, total)
    }
  }

  Counts { wins, undecided, .. } = found.counts()
  at_par = if par is some(total) { " at par {total}" } else { "" }
  if wins > 1 {
    at_least = if undecided == 0 { "" } else { "at least " }
    text = "not unique: {at_least}{wins.with_commas()} fences win{at_par}"
    return Finding { verdict: :not_unique, text }
  }

  match found.outcomes.find(:wins) {
    some(fence) if undecided == 0 => Finding {
      verdict: :unique,
      text: "unique: only {name(fence)} wins{at_par}",
    }
    some(fence) => {
      others = undecided.with_noun("other fence", "other fences")
      text = "undecided: {name(fence)} wins{at_par}, but {others} might too"
      Finding { verdict: :undecided, text }
    }
    none if undecided == 0 => Finding { verdict: :unwinnable, text: "unwinnable: no fence wins" }
    none => Finding { verdict: :undecided, text: "undecided: {undecided_headline(par)}" }
  }
}
