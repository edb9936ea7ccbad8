// Settles a level for a player who has only so many fences left.
//
// Each number of fences is tried in turn. A win with fewer is a win with more, and takes far less
// search. It's also how par is found, so `--par` and `--fences` at par give the same answers.
import ./analysis { Analysis, analyze, is_settled }
import ./field { Field, is_within }
import ./game { FenceCount }
import ./rules { ample_is_enough, is_winnable, more_fences_help, one_fewer, open_cells }
import ./solver { Answer, Reply, Solver, escape_holds_out, widest_window }

// Up to this many fences are quick to settle, which the game with no limit may not be on a large
// field. Beyond that it's the other way round, so that game's escapes are used.
const few_fences = 8

// No window has more cells than this, so a win in one never takes more fences.
const most_rounds = widest_window * widest_window

// An allowance that covers every open cell is no limit at all.
pub fn is_ample(field: Field, left: FenceCount) -> Bool {
  claim if result { left >= open_cells(field).size() - 1 }

  left >= field.open_count() - 1
}

// With the player to move, works out what comes of each fence.
pub fn analyze_within(field: Field, left: FenceCount?, edit solver: Solver) -> Analysis {
  require left != 0
  proved require identical(solver.field, field)
  claim result.is_sound(field)
    and result.spare == one_fewer(left)
    and identical(solver.field, field)
  claim if is_within(field, widest_window) and not solver.budget.is_spent() { is_settled(result) }

  count = left else return analyze(field, edit solver)
  var found = Analysis(field, 0), escapes = List<Answer>()
  if count > few_fences or is_ample(field, count) {
    var unlimited = analyze(field, edit solver, stops_at_a_win: not is_ample(field, count))
    if unlimited.verdict() == :unwinnable or is_ample(field, count) {
      unlimited.limit_to(field, count - 1)
      return unlimited
    }

    (found.searched, escapes) = (unlimited.searched, unlimited.answers)
  }

  for fewer in 1..min(count, most_rounds) {
    spent = solver.budget.spent
    next_round(field, edit found, fewer, escapes, edit solver)
    if solver.budget.spent == spent { break }  // It had nothing left to search, or no budget.
  }

  next_round(field, edit found, count, escapes, edit solver)
  found
}

pub inline fn next_round(
  field: Field,
  edit found: Analysis,
  count: FenceCount,
  escapes: [Answer],
  edit solver: Solver,
) {
  found.retry(field, count - 1, if count > few_fences { escapes } else { [] }, edit solver)
}

// With the goat to move, says whether it holds out.
pub fn reply_within(left: FenceCount?, edit solver: Solver) -> Reply {
  spec field = old solver.field
  require solver.field.is_open(solver.field.goat)
  claim if succeeds and result is :escapes(answer) { answer.escapes(field, left) }
  claim if succeeds and result is :loses { is_winnable(field, :goat, left) }
  claim if succeeds and is_within(field, widest_window) { result is not :leaves_window(_) }
  claim if fails { solver.budget.is_spent() }

  count = left else return solver.reply(none)
  if count > few_fences or is_ample(solver.field, count) {
    unlimited = solver.reply(none)
    proof if unlimited is :escapes(answer) { escape_holds_out(field, answer, count) }
    proof if is_ample(field, count) {
      ample_is_enough(field, :goat, field.goat, open_cells(field), count)
    }

    if unlimited is :escapes(_) or is_ample(solver.field, count) { return unlimited }
  }

  for fewer in 1..min(count, most_rounds) {
    proof more_fences_help(field, :goat, field.goat, open_cells(field), fewer, count)
    if solver.reply(none, fewer) is :loses { return :loses }
  }

  solver.reply(none, count)
}
