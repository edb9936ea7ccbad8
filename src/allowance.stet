// Settles a level for a player who has only so many fences left.
//
// Each number of fences is tried in turn. A win with fewer is a win with more, and takes far less
// search. It's also how par is found, so `--par` and `--fences` at par give the same answers.
import ./analysis { Analysis, analyze }
import ./field { Field }
import ./game { FenceCount }
import ./solver { Answer, Reply, Solver, widest_window }

// Up to this many fences are quick to settle, which the game with no limit may not be on a large
// field. Beyond that it's the other way round, so that game's escapes are used.
const few_fences = 8

// No window has more cells than this, so a win in one never takes more fences.
const most_rounds = widest_window * widest_window

// An allowance that covers every open cell is no limit at all.
pub fn is_ample(field: Field, left: FenceCount) -> Bool { left >= field.open_count() - 1 }

// With the player to move, works out what comes of each fence.
pub fn analyze_within(field: Field, left: FenceCount?, edit solver: Solver) -> Analysis {
  require left != 0

  count = left else return analyze(field, edit solver)
  var found = Analysis(field, 0), escapes = List<Answer>()
  if count > few_fences or is_ample(field, count) {
    unlimited = analyze(field, edit solver, stops_at_a_win: not is_ample(field, count))
    if unlimited.verdict() == :unwinnable or is_ample(field, count) {
      return Analysis { ..unlimited, spare: count - 1 }
    }

    (found.searched, escapes) = (unlimited.searched, unlimited.answers)
  }

  for fewer in 1..min(count, most_rounds) {
    spent = solver.budget.spent
    next_round(field, edit found, fewer, escapes, edit solver)
    if solver.budget.spent == spent { break }  // It had nothing left to search, or no budget.
  }

  next_round(field, edit found, count, escapes, edit solver)
  found
}

pub inline fn next_round(
  field: Field,
  edit found: Analysis,
  count: FenceCount,
  escapes: [Answer],
  edit solver: Solver,
) {
  found.retry(field, count - 1, if count > few_fences { escapes } else { [] }, edit solver)
}

// With the goat to move, says whether it holds out.
pub fn reply_within(left: FenceCount?, edit solver: Solver) -> Reply {
  count = left else return solver.reply(none)
  if count > few_fences or is_ample(solver.field, count) {
    unlimited = solver.reply(none)
    if unlimited is :escapes(_) or is_ample(solver.field, count) { return unlimited }
  }

  for fewer in 1..min(count, most_rounds) {
    if solver.reply(none, fewer) is :loses { return :loses }
  }

  solver.reply(none, count)
}
