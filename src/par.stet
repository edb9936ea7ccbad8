// Finds the fewest fences that are sure to pen the goat from here on, by trying each number in
// turn.
import ./allowance { next_round }
import ./analysis { Analysis, analyze, is_settled, verdict_is_true }
import ./budget { OutOfBudget }
import ./field { Field, is_within }
import ./game { FenceCount, Game }
import ./rules { is_in_play, is_winnable, more_fences_help, none_is_too_few, open_cells }
import ./solver { Answer, Solver, answer_saves_the_goat, widest_window }

// With the player to move, returns the analysis for the first number of fences that isn't known to
// be too few. If no number is enough, it's the analysis with no limit.
pub fn analyze_at_par(field: Field, edit solver: Solver) -> Analysis {
  proved require identical(solver.field, field) and is_in_play(field)
  claim result.is_sound(field) and identical(solver.field, field)
  claim match result.spare {
    none => result.verdict() == :unwinnable
    some(spare) => result.verdict() != :unwinnable and not is_winnable(field, :player, spare)
  }

  claim if is_within(field, widest_window) and not solver.budget.is_spent() { is_settled(result) }

  unlimited = analyze(field, edit solver, stops_at_a_win: true)
  if unlimited.verdict() == :unwinnable { return unlimited }
  var found = Analysis(field, 0), count = 1
  loop {
    invariant not is_winnable(field, :player, count - 1)

    next_round(field, edit found, count, unlimited.answers, edit solver)
    if found.verdict() != :unwinnable { return found }

    // Every fence is answered, so this many are too few.
    proof verdict_is_true(found, field, count)
    count += 1
  }
}

pub type Needed = exactly(FenceCount) | at_least(FenceCount) | too_many(Answer)

// With the goat to move, says how many more fences are needed.
pub fn fences_needed(edit solver: Solver) -> Needed {
  spec field = old solver.field
  proved require is_in_play(field)
  claim match result {
    :exactly(count) =>
      count > 0 and is_winnable(field, :goat, count) and not is_winnable(field, :goat, count - 1)
    :at_least(count) => count > 0 and not is_winnable(field, :goat, count - 1)
    :too_many(answer) => answer.escapes(field, none)
  }

  claim if result is :at_least(_) {
    solver.budget.is_spent() or not is_within(field, widest_window)
  }

  proof none_is_too_few(field)
  unlimited = solver.reply(none) catch OutOfBudget(_) { return :at_least(1) }
  if unlimited is :escapes(answer) { return :too_many(answer) }
  var count = 1
  loop {
    // Fewer fences have been shown not to be enough.
    invariant not is_winnable(field, :goat, count - 1)

    reply = solver.reply(none, count) catch OutOfBudget(_) { return :at_least(count) }
    match reply {
      :escapes(answer) => {
        proof answer_saves_the_goat(field, answer, count)
        count += 1
      }
      :loses => return :exactly(count)
      :leaves_window(_) => return :at_least(count)
    }
  }
}

// Par also counts the fences that have been played, so this adds those to some more. One fewer than
// those more has to be too few.
pub fn with_played(game: Game, more: FenceCount) -> FenceCount {
  proved require more == 0 or not is_winnable(game.field, game.turn, more - 1)
  claim result == game.placed + more and needs_at_least(game, result)
  claim if is_winnable(game.field, game.turn, more) {
    is_enough(game, result) and is_winnable(game.field, game.turn, none)
  }

  spec (goat, open) = (game.field.goat, open_cells(game.field))
  proof more_fences_help(game.field, game.turn, goat, open, more, none)
  total = game.placed + more
  prove every fewer in game.placed..total { not is_enough(game, fewer) } by {
    more_fences_help(game.field, game.turn, goat, open, fewer - game.placed, more - 1)
  }

  total
}

// `--fences` with this number would be winnable.
pub spec fn is_enough(game: Game, total: FenceCount) -> Bool {
  total >= game.placed and is_winnable(game.field, game.turn, total - game.placed)
}

pub spec fn needs_at_least(game: Game, total: FenceCount) -> Bool {
  every fewer in 0..total { not is_enough(game, fewer) }
}
