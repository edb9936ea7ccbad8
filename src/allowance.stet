// Settles a level for a player who has only so many fences left.
//
// Each number of fences is tried in turn. A win with fewer is a win with more, and takes far less
// search. It's also how par is found, so `--par` and `--fences` at par give the same answers.
//
// That doesn't reach far beyond eight fences. So where there's one for each open edge cell, the
// fences that win by shutting the edge are found first, and then there may be nothing to count.
import ./analysis { Analysis, analyze, is_settled }
import ./budget { OutOfBudget }
import ./field { Field, is_within }
import ./game { FenceCount }
import ./grid { Cell }
import ./rules { ample_is_enough, fence_wins, is_winnable, more_fences_help, one_fewer, open_cells }
import ./solver { Answer, Reply, Solver, escape_holds_out, widest_window }

// Up to this many fences are quick to settle, which the game with no limit may not be on a large
// field. Beyond that it's the other way round, so that game's escapes are used.
const few_fences = 8

// No window has more cells than this, so a win in one never takes more fences.
const most_rounds = widest_window * widest_window

// An allowance that covers every open cell is no limit at all.
pub fn is_ample(field: Field, left: FenceCount) -> Bool {
  claim if result { left >= open_cells(field).size() - 1 }

  left >= field.open_count() - 1
}

// On a larger field, the search that only fences the edge could use up the budget by itself.
const most_cells_for_edge = 11 * 11

// There's a fence for every open edge cell, on a field that's small enough to try that.
fn covers_edge(field: Field, left: FenceCount) -> Bool {
  field.open_count() <= most_cells_for_edge
    and left >= field.ground.find_all(:open).count(cell => field.is_edge(cell))
}

// With the player to move, a few fences are counted one by one anyway, for the shortest win.
pub fn is_for_edge(field: Field, left: FenceCount) -> Bool {
  left > few_fences and not is_ample(field, left) and covers_edge(field, left)
}

// With the player to move, works out what comes of each fence.
pub fn analyze_within(field: Field, left: FenceCount?, edit solver: Solver) -> Analysis {
  require left != 0
  proved require identical(solver.field, field)
  claim result.is_sound(field)
    and result.spare == one_fewer(left)
    and identical(solver.field, field)
  claim if is_within(field, widest_window) and not solver.budget.is_spent() { is_settled(result) }

  count = left else return analyze(field, edit solver)
  var found = Analysis(field, 0), escapes = List<Answer>(), edge_wins = List<Cell>()
  if count > few_fences or is_ample(field, count) {
    (has_ample, tries_edge) = (is_ample(field, count), is_for_edge(field, count))
    var unlimited = analyze(field, edit solver, stops_at_a_win: not (has_ample or tries_edge))
    if tries_edge {
      edge_wins = wins_at_edge(unlimited.outcomes.find_all(:wins), count - 1, edit solver)
    }

    if has_ample or unlimited.is_answered_apart_from(edge_wins) {
      unlimited.limit_to(field, count - 1)
      return unlimited
    }

    (found.searched, escapes) = (unlimited.searched, unlimited.answers)
  }

  for fewer in 1..min(count, most_rounds) {
    spent = solver.budget.spent
    next_round(field, edit found, fewer, escapes, edit solver)
    if solver.budget.spent == spent { break }  // It had nothing left to search, or no budget.
  }

  next_round(field, edit found, count, escapes, edit solver)
  found.add_wins(field, edge_wins)
  found
}

// Returns those of the fences after which the spare ones can shut the edge, as far as the budget
// lasts.
fn wins_at_edge(fences: [Cell], spare: FenceCount, edit solver: Solver) -> List<Cell> {
  spec field = old solver.field
  claim every fence in result { fence_wins(field, fence, spare) }
  claim identical(solver.field, field)

  var wins = List<Cell>()
  if fences.is_empty() { return wins }
  needs_no_fence = solver.wins_at_edge(none, spare) catch OutOfBudget(_) { return wins }
  if needs_no_fence { return copy fences }
  for fence in fences {
    does_win = solver.wins_at_edge(fence, spare) catch OutOfBudget(_) { break }
    if does_win { wins.push(fence) }
  }

  wins
}

pub inline fn next_round(
  field: Field,
  edit found: Analysis,
  count: FenceCount,
  escapes: [Answer],
  edit solver: Solver,
) {
  found.retry(field, count - 1, if count > few_fences { escapes } else { [] }, edit solver)
}

// With the goat to move, says whether it holds out.
pub fn reply_within(left: FenceCount?, edit solver: Solver) -> Reply {
  spec field = old solver.field
  require solver.field.is_open(solver.field.goat)
  claim if succeeds and result is :escapes(answer) { answer.escapes(field, left) }
  claim if succeeds and result is :loses { is_winnable(field, :goat, left) }
  claim if succeeds and is_within(field, widest_window) { result is not :leaves_window(_) }
  claim if fails { solver.budget.is_spent() }

  count = left else return solver.reply(none)
  if count > few_fences or is_ample(solver.field, count) {
    unlimited = solver.reply(none)
    proof if unlimited is :escapes(answer) { escape_holds_out(field, answer, count) }
    proof if is_ample(field, count) {
      ample_is_enough(field, :goat, field.goat, open_cells(field), count)
    }

    if unlimited is :escapes(_) or is_ample(solver.field, count) { return unlimited }
  }

  if covers_edge(solver.field, count) and solver.wins_at_edge(none, count) { return :loses }
  for fewer in 1..min(count, most_rounds) {
    proof more_fences_help(field, :goat, field.goat, open_cells(field), fewer, count)
    if solver.reply(none, fewer) is :loses { return :loses }
  }

  solver.reply(none, count)
}
