// Chooses the searches for a player who has only so many fences left, and makes them.
//
// There are three to choose from:
// - The game with no limit is usually quick, and its escapes hold against any allowance.
// - The edge search finds the wins that shut every open edge cell, however long the goat stalls.
// - Counting tries one fence, then two and so on, since a win with fewer is a win with more and
//   takes far less search. It can settle any allowance, but is slow far beyond eight fences.
//
// par.stet counts in the same way, so `--par` and `--fences` at par agree on which fences win.
// Their zones may differ if that allowance is `ample` or `many_for_edge`, since `--par` always
// counts.
import ./analysis { Analysis, analyze, is_settled }
import ./budget { OutOfBudget }
import ./counted_playout { Goat }
import ./field { Field, is_within }
import ./game { FenceCount }
import ./grid { Cell }
import ./rules { ample_is_enough, fence_wins, is_winnable, more_fences_help, one_fewer, open_cells }
import ./solver { Answer, Reply, Solver, escape_holds_out, widest_window }

// An allowance's kind decides which searches are made. They're made from left to right, until one
// settles the question.
//
//                 No limit   Edge                         Counting
//   ample         yes        no                           no
//   few           no         no                           yes
//   few_for_edge  no         only with the goat to move   yes
//   many          yes        no                           yes
//   many_for_edge yes        yes                          yes
//
// With the player to move, a few fences are counted in any case, so that the sample game is the
// shortest win. A goat that's to move has no sample game, so any win will do.
type Kind =
  | ample         // There's a fence for every open cell, which is no limit at all.
  | few           // There are at most `few_fences`.
  | few_for_edge  // The same, and they're enough to shut the edge.
  | many
  | many_for_edge

// Up to this many fences are quick to count, whereas the game with no limit may be slow on a large
// field. Beyond that it's the other way round.
const few_fences = 8

// On a larger field, the edge search could use up the budget by itself.
const most_cells_for_edge = 11 * 11

// No window has more cells than this, so a win in one never takes more fences.
const most_rounds = widest_window * widest_window

fn kind_of(field: Field, left: FenceCount) -> Kind {
  claim if result == :ample { left >= open_cells(field).size() - 1 }

  open = field.open_count()
  if left >= open - 1 { return :ample }
  covers_edge = open <= most_cells_for_edge
    and left >= field.ground.find_all(:open).count(cell => field.is_edge(cell))
  if left <= few_fences {
    return if covers_edge { :few_for_edge } else { :few }
  }

  if covers_edge { :many_for_edge } else { :many }
}

// With the player to move, works out what comes of each fence.
pub fn analyze_within(field: Field, left: FenceCount?, edit solver: Solver) -> Analysis {
  require left != 0
  proved require identical(solver.field, field)
  claim result.is_sound(field)
    and result.spare == one_fewer(left)
    and identical(solver.field, field)
  claim if is_within(field, widest_window) and not solver.budget.is_spent() { is_settled(result) }

  count = left else return analyze(field, edit solver)
  match kind_of(field, count) {
    :ample => analyze(field, edit solver).limited_to(field, count - 1)
    :few | :few_for_edge => count_up(field, count, Analysis(field, 0), [], edit solver)
    :many => {
      // One win is enough to show that the fences have to be counted.
      unlimited = analyze(field, edit solver, stops_at_a_win: true)
      count_the_rest(field, count, unlimited, [], edit solver)
    }
    :many_for_edge => {
      unlimited = analyze(field, edit solver)
      edge_wins = wins_at_edge(unlimited.outcomes.find_all(:wins), count - 1, edit solver)
      count_the_rest(field, count, unlimited, edge_wins, edit solver)
    }
  }
}

// With the goat to move, says whether it holds out.
pub fn reply_within(left: FenceCount?, edit solver: Solver) -> Reply {
  spec field = old solver.field
  require solver.field.is_open(solver.field.goat)
  claim if succeeds and result is :escapes(answer) { answer.escapes(field, left) }
  claim if succeeds and result is :loses { is_winnable(field, :goat, left) }
  claim if succeeds and is_within(field, widest_window) { result is not :leaves_window(_) }
  claim if fails { solver.budget.is_spent() }

  count = left else return solver.reply(none)
  kind = kind_of(solver.field, count)
  if kind is :ample | :many | :many_for_edge {
    unlimited = solver.reply(none)
    proof if unlimited is :escapes(answer) { escape_holds_out(field, answer, count) }
    proof if kind == :ample {
      ample_is_enough(field, :goat, field.goat, open_cells(field), count)
    }

    if kind == :ample or unlimited is :escapes(_) { return unlimited }
  }

  if kind is :few_for_edge | :many_for_edge and solver.wins_at_edge(none, count) { return :loses }
  for fewer in 1..min(count, most_rounds) {
    proof more_fences_help(field, :goat, field.goat, open_cells(field), fewer, count)
    if solver.reply(none, fewer) is :loses { return :loses }
  }

  solver.reply(none, count)
}

// With the player to move, plays a sample game by the search that found the win. Only counting can
// give the best play, which a stubborn goat calls for.
pub fn play_out_within(left: FenceCount?, goat: Goat, edit solver: Solver) -> List<Cell>? {
  count = left else return solver.play_out()
  if goat == :stubborn { return solver.play_out(count, goat) }
  match kind_of(solver.field, count) {
    :ample => solver.play_out()
    :many_for_edge => solver.play_out_at_edge(count) else solver.play_out(count, goat)
    :few | :few_for_edge | :many => solver.play_out(count, goat)
  }
}

// Counts the fences, unless each is already answered with no limit or known to win at the edge.
fn count_the_rest(
  field: Field,
  count: FenceCount,
  take unlimited: Analysis,
  edge_wins: [Cell],
  edit solver: Solver,
) -> Analysis {
  proved require count > 0 and identical(solver.field, field)
  proved require unlimited.is_sound(field) and unlimited.spare is none
  proved require every fence in edge_wins { fence_wins(field, fence, count - 1) }
  claim result.is_sound(field) and result.spare == count - 1 and identical(solver.field, field)
  claim if is_within(field, widest_window) and not solver.budget.is_spent() { is_settled(result) }

  if unlimited.is_answered_apart_from(edge_wins) { return unlimited.limited_to(field, count - 1) }
  start = Analysis { ..Analysis(field, 0), searched: unlimited.searched }
  var found = count_up(field, count, start, unlimited.answers, edit solver)
  found.add_wins(field, edge_wins)
  found
}

// The escapes are from the game with no limit.
fn count_up(
  field: Field,
  count: FenceCount,
  take start: Analysis,
  escapes: [Answer],
  edit solver: Solver,
) -> Analysis {
  proved require count > 0 and identical(solver.field, field)
  proved require start.is_sound(field) and start.spare == 0
  proved require every answer in escapes { answer.escapes(field, none) }
  claim result.is_sound(field) and result.spare == count - 1 and identical(solver.field, field)
  claim if is_within(field, widest_window) and not solver.budget.is_spent() { is_settled(result) }

  var found = start
  for fewer in 1..min(count, most_rounds) {
    spent = solver.budget.spent
    next_round(field, edit found, fewer, escapes, edit solver)
    if solver.budget.spent == spent { break }  // It had nothing left to search, or no budget.
  }

  next_round(field, edit found, count, escapes, edit solver)
  found
}

// Asks again with this many fences. The first few rounds leave out the escapes, so that they go the
// same way whether or not the game with no limit was searched.
pub inline fn next_round(
  field: Field,
  edit found: Analysis,
  count: FenceCount,
  escapes: [Answer],
  edit solver: Solver,
) {
  found.retry(field, count - 1, if count > few_fences { escapes } else { [] }, edit solver)
}

// Returns those of the fences after which the spare ones can shut the edge, as far as the budget
// lasts.
fn wins_at_edge(fences: [Cell], spare: FenceCount, edit solver: Solver) -> List<Cell> {
  spec field = old solver.field
  claim every fence in result { fence_wins(field, fence, spare) }
  claim identical(solver.field, field)

  var wins = List<Cell>()
  if fences.is_empty() { return wins }
  needs_no_fence = solver.wins_at_edge(none, spare) catch OutOfBudget(_) { return wins }
  if needs_no_fence { return copy fences }
  for fence in fences {
    does_win = solver.wins_at_edge(fence, spare) catch OutOfBudget(_) { break }
    if does_win { wins.push(fence) }
  }

  wins
}
