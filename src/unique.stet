// Says in one line whether just one fence wins.
import ./allowance { analyze_within }
import ./analysis { Analysis }
import ./budget { Budget }
import ./drawing { name }
import ./game { FenceCount, Game }
import ./par { analyze_at_par }
import ./solver { Solver }

pub type Uniqueness = unique | not_unique | unwinnable | undecided

pub type Finding { pub readonly verdict: Uniqueness, pub readonly text: Text }

pub table NoChoice | message: LogLine {
  game_over        | "the game is over"
  goat_to_move     | "--play ends on a fence"
}

// Makes the same search as the report does, and leaves out the sample game.
pub fn judge(game: Game, max_positions: Size, finds_par: Bool) -> Finding {
  require not finds_par or game.allowance is none

  // All of the searching comes out of one budget.
  claim Budget.new.calls.size <= 1
  claim before Budget.new(limit) { limit == max_positions }

  field = game.field
  if field.has_escaped() or field.is_penned() or game.fences_left() == 0 { fail NoChoice.game_over }

  if game.turn == :goat { fail NoChoice.goat_to_move }
  var solver = Solver(field, max_positions)
  if not finds_par {
    return describe(analyze_within(field, game.fences_left(), edit solver), none)
  }

  // Par also counts the fences that have been played.
  found = analyze_at_par(field, edit solver)
  describe(found, found.spare.map(spare => game.placed + spare + 1))
}

// An undecided fence might win, so it rules out both "unique" and "unwinnable".
fn describe(found: Analysis, par: FenceCount?) -> Finding {
  wins = found.outcomes.find_all(:wins)
  undecided = found.outcomes.find_all(:undecided).size
  at_par = if par is some(total) { " at par {total}" } else { "" }
  match wins {
    [] if undecided == 0 => Finding { verdict: :unwinnable, text: "unwinnable: no fence wins" }
    [] => {
      known = if par is some(total) {
        "par is at least {total}"
      } else {
        "the search didn't finish"
      }

      Finding { verdict: :undecided, text: "undecided: {known}" }
    }
    [fence] if undecided == 0 => Finding {
      verdict: :unique,
      text: "unique: only {name(fence)} wins{at_par}",
    }
    [fence] => {
      others = undecided.with_noun("other fence", "other fences")
      text = "undecided: {name(fence)} wins{at_par}, but {others} might too"
      Finding { verdict: :undecided, text }
    }
    else => {
      at_least = if undecided == 0 { "" } else { "at least " }
      text = "not unique: {at_least}{wins.size.with_commas()} fences win{at_par}"
      Finding { verdict: :not_unique, text }
    }
  }
}
