// Finds the fewest fences that are sure to pen the goat from here on, by trying each number in
// turn.
import ./allowance { next_round }
import ./analysis { Analysis, analyze, is_settled, verdict_is_true }
import ./budget { OutOfBudget }
import ./field { Field, is_within }
import ./game { FenceCount }
import ./rules { is_in_play, is_winnable, none_is_too_few }
import ./solver { Answer, Solver, answer_saves_the_goat, widest_window }

// With the player to move, returns the analysis for the first number of fences that isn't known to
// be too few. If no number is enough, it's the analysis with no limit.
pub fn analyze_at_par(field: Field, edit solver: Solver) -> Analysis {
  proved require identical(solver.field, field) and is_in_play(field)
  claim result.is_sound(field) and identical(solver.field, field)
  claim match result.spare {
    none => result.verdict() == :unwinnable
    some(spare) => result.verdict() != :unwinnable and not is_winnable(field, :player, spare)
  }

  claim if is_within(field, widest_window) and not solver.budget.is_spent() { is_settled(result) }

  unlimited = analyze(field, edit solver, stops_at_a_win: true)
  if unlimited.verdict() == :unwinnable { return unlimited }
  var found = Analysis(field, 0), count = 1
  loop {
    invariant not is_winnable(field, :player, count - 1)

    next_round(field, edit found, count, unlimited.answers, edit solver)
    if found.verdict() != :unwinnable { return found }

    // Every fence is answered, so this many are too few.
    proof verdict_is_true(found, field, count)
    count += 1
  }
}

pub type Needed = exactly(FenceCount) | at_least(FenceCount) | too_many(Answer)

// With the goat to move, says how many more fences are needed.
pub fn fences_needed(edit solver: Solver) -> Needed {
  spec field = old solver.field
  proved require is_in_play(field)
  claim match result {
    :exactly(count) =>
      count > 0 and is_winnable(field, :goat, count) and not is_winnable(field, :goat, count - 1)
    :at_least(count) => count > 0 and not is_winnable(field, :goat, count - 1)
    :too_many(answer) => answer.escapes(field, none)
  }

  claim if result is :at_least(_) {
    solver.budget.is_spent() or not is_within(field, widest_window)
  }

  proof none_is_too_few(field)
  unlimited = solver.reply(none) catch OutOfBudget(_) { return :at_least(1) }
  if unlimited is :escapes(answer) { return :too_many(answer) }
  var count = 1
  loop {
    // Fewer fences have been shown not to be enough.
    invariant not is_winnable(field, :goat, count - 1)

    reply = solver.reply(none, count) catch OutOfBudget(_) { return :at_least(count) }
    match reply {
      :escapes(answer) => {
        proof answer_saves_the_goat(field, answer, count)
        count += 1
      }
      :loses => return :exactly(count)
      :leaves_window(_) => return :at_least(count)
    }
  }
}
