// Finds the fewest fences that are sure to pen the goat from here on, by trying each number in
// turn.
import ./allowance { next_round }
import ./analysis { Analysis, analyze }
import ./budget { OutOfBudget }
import ./field { Field }
import ./game { FenceCount }
import ./solver { Answer, Solver }

// With the player to move, returns the analysis for the first number of fences that isn't known to
// be too few. If no number is enough, it's the analysis with no limit.
pub fn analyze_at_par(field: Field, edit solver: Solver) -> Analysis {
  unlimited = analyze(field, edit solver, stops_at_a_win: true)
  if unlimited.verdict() == :unwinnable { return unlimited }
  var found = Analysis(field, 0), count = 1
  loop {
    next_round(field, edit found, count, unlimited.answers, edit solver)
    if found.verdict() != :unwinnable { return found }
    count += 1
  }
}

pub type Needed = exactly(FenceCount) | at_least(FenceCount) | too_many(Answer)

// With the goat to move, says how many more fences are needed.
pub fn fences_needed(edit solver: Solver) -> Needed {
  unlimited = solver.reply(none) catch OutOfBudget(_) { return :at_least(1) }
  if unlimited is :escapes(answer) { return :too_many(answer) }
  var count = 1
  loop {
    reply = solver.reply(none, count) catch OutOfBudget(_) { return :at_least(count) }
    match reply {
      :escapes(_) => count += 1
      :loses => return :exactly(count)
      :leaves_window(_) => return :at_least(count)
    }
  }
}
