// Picks the search that a request calls for, and gathers what it finds. report.stet and unique.stet
// only put that into words.
import ./allowance { analyze_within, play_out_within, reply_within }
import ./analysis { Analysis, Verdict, is_settled, verdict_is_true }
import ./budget { Budget, OutOfBudget }
import ./counted_playout { Goat, OutOfSight }
import ./field { Field, is_within }
import ./game { Ending, FenceCount, Game, Turn }
import ./grid { Cell }
import ./par { analyze_at_par, fences_needed, is_enough, needs_at_least, with_played }
import ./rules { is_in_play, is_winnable, none_is_too_few, one_fewer, shut_in_is_penned }
import ./solver { Answer, Solver, answer_saves_the_goat, widest_window }

pub data Request { max_positions: Size, shows_zones: Bool = false, finds_par: Bool = false }

pub data Solution {
  verdict: Verdict,
  detail: Detail,
  // If par was asked for, it's exact on a winnable level, and a lower bound on an undecided one.
  par: FenceCount? = none,
  // Anything that's undecided is so for this reason, or else because the goat can run out of sight.
  reached_limit: Bool = false,
  sample_game: SampleGame? = none,
  // These include the sample game's.
  positions: Size = 0,
}

pub type Detail =
  | over(Ending)
  | fences(Analysis)  // The player is to move.
  | escape(Answer)    // The goat is to move, and gets away or holds out.
  | no_escape         // The goat is to move, and no escape was found.

pub type SampleGame = played(moves: List<Cell>, end: Field) | out_of_budget | out_of_sight

pub fn find(game: Game, request: Request, plays_sample_game: Bool) -> Solution {
  require not request.finds_par or game.allowance is none
  require game.field.is_open(game.field.goat)
  claim result.is_right(game, request) and result.keeps_every_answer()
  claim if is_within(game.field, widest_window) { result.is_complete() or result.reached_limit }

  // All of the searching comes out of one budget.
  claim Budget.new.calls.size <= 1
  claim before Budget.new(limit) { limit == request.max_positions }

  // The referee's test is the one that the rules mean.
  proof shut_in_is_penned(game.field)
  if game.ending() is some(ending) {
    proof if ending == :out_of_fences { none_is_too_few(game.field) }
    return finished(game, ending, request)
  }

  var solver = Solver(game.field, request.max_positions)
  var solution = search(game, request, edit solver)
  solution.reached_limit = solver.budget.spent == solver.budget.limit
  if plays_sample_game and solution.verdict == :winnable and solution.detail is :fences(found) {
    goat: Goat = if request.finds_par { :stubborn } else { :hasty }
    solution.sample_game = sample_game(found.spare.map(spare => spare + 1), goat, edit solver)
  }

  solution.positions = solver.budget.spent
  solution
}

fn finished(game: Game, ending: Ending, request: Request) -> Solution {
  proved require not goes_on(game)
  proved require is_winnable(game.field, game.turn, game.fences_left()) == (ending == :penned)
  proved require ending != :penned or is_winnable(game.field, game.turn, 0)
  proved require not request.finds_par or game.allowance is none
  claim result.is_right(game, request) and result.is_complete()

  if ending != :penned {
    return Solution { verdict: :unwinnable, detail: :over(ending) }
  }

  par = if request.finds_par { with_played(game, 0) } else { none }
  Solution { verdict: :winnable, detail: :over(ending), par }
}

fn search(game: Game, request: Request, edit solver: Solver) -> Solution {
  proved require is_ready(game, solver)
  proved require not request.finds_par or game.allowance is none
  claim result.is_right(game, request) and result.keeps_every_answer()
  claim if is_within(game.field, widest_window) { result.is_complete() or solver.budget.is_spent() }

  match game.turn {
    :player if request.finds_par => par_with_player_to_move(game, edit solver)
    :goat if request.finds_par => par_with_goat_to_move(game, edit solver)
    :player => player_to_move(game, edit solver)
    :goat => goat_to_move(game, edit solver)
  }
}

fn player_to_move(game: Game, edit solver: Solver) -> Solution {
  proved require is_ready(game, solver)

  found = analyze_within(game.field, game.fences_left(), edit solver)

  // The fences' outcomes add up to the level's verdict.
  proof verdict_is_true(found, game.field, game.fences_left())
  Solution { verdict: found.verdict(), detail: :fences(found) }
}

fn par_with_player_to_move(game: Game, edit solver: Solver) -> Solution {
  proved require is_ready(game, solver) and game.turn == :player

  found = analyze_at_par(game.field, edit solver)
  more = found.spare.map(spare => spare + 1)
  proof verdict_is_true(found, game.field, more)
  par = if more is some(count) { with_played(game, count) } else { none }
  Solution { verdict: found.verdict(), detail: :fences(found), par }
}

fn goat_to_move(game: Game, edit solver: Solver) -> Solution {
  proved require is_ready(game, solver)

  undecided = Solution { verdict: :undecided, detail: :no_escape }
  reply = reply_within(game.fences_left(), edit solver) catch OutOfBudget(_) { return undecided }
  match reply {
    :escapes(answer) => escaped(game, answer)
    :loses => Solution { verdict: :winnable, detail: :no_escape }
    :leaves_window(_) => undecided
  }
}

fn par_with_goat_to_move(game: Game, edit solver: Solver) -> Solution {
  proved require is_ready(game, solver) and game.turn == :goat and game.allowance is none

  match fences_needed(edit solver) {
    :too_many(answer) => escaped(game, answer)
    :exactly(more) => Solution {
      verdict: :winnable,
      detail: :no_escape,
      par: with_played(game, more),
    }
    :at_least(more) => Solution {
      verdict: :undecided,
      detail: :no_escape,
      par: with_played(game, more),
    }
  }
}

// Only the proof reads `_game`.
fn escaped(_game: Game, answer: Answer) -> Solution {
  proved require is_in_play(_game.field) and answer.escapes(_game.field, _game.fences_left())

  proof answer_saves_the_goat(_game.field, answer, _game.fences_left())
  Solution { verdict: :unwinnable, detail: :escape(answer) }
}

// The referee replays the game, so one that breaks the rules or doesn't win is never shown.
fn sample_game(left: FenceCount?, goat: Goat, edit solver: Solver) -> SampleGame {
  planned = play_out_within(left, goat, edit solver) catch e {
    return match e {
      OutOfBudget(_) => :out_of_budget
      OutOfSight(_) => :out_of_sight
    }
  }

  moves = planned else panic("a winnable level has a winning fence")
  var game = Game { field: copy solver.field, allowance: left }
  game.replay_win(moves)
  if goat == :stubborn and game.fences_left() != 0 { panic("the best game ends short of par") }
  :played(moves, take game.field)
}

spec fn goes_on(game: Game) -> Bool { is_in_play(game.field) and game.fences_left() != 0 }

spec fn is_ready(game: Game, solver: Solver) -> Bool {
  goes_on(game) and identical(solver.field, game.field)
}

// Only an undecided verdict says nothing about the game.
pub spec fn is_true(verdict: Verdict, field: Field, turn: Turn, left: FenceCount?) -> Bool {
  match verdict {
    :winnable => is_winnable(field, turn, left)
    :unwinnable => not is_winnable(field, turn, left)
    :undecided => true
  }
}

pub spec fn Solution.is_right(self, game: Game, request: Request) -> Bool {
  is_true(@verdict, game.field, game.turn, game.fences_left())
    and @has_right_par(game, request)
    and @has_right_detail(game)
}

spec fn Solution.has_right_par(self, game: Game, request: Request) -> Bool {
  (@par is not none) == (request.finds_par and @verdict != :unwinnable)
    and if @par is some(total) {
      needs_at_least(game, total) and (@verdict == :undecided or is_enough(game, total))
    }
}

spec fn Solution.has_right_detail(self, game: Game) -> Bool {
  match @detail {
    :over(_) => not goes_on(game)
    :fences(found) => goes_on(game)
      and game.turn == :player
      and found.is_sound(game.field)
      and found.verdict() == @verdict
      and match @par {
        none => found.spare == one_fewer(game.fences_left())
        some(total) => found.spare is some(spare)
          and total == game.placed + spare + 1
          and not is_winnable(game.field, :player, spare)
      }
    :escape(answer) => goes_on(game)
      and game.turn == :goat
      and @verdict == :unwinnable
      and answer.escapes(game.field, game.fences_left())
    :no_escape => goes_on(game) and game.turn == :goat and @verdict != :unwinnable
  }
}

// Neither the verdict nor any fence is undecided.
pub spec fn Solution.is_complete(self) -> Bool {
  @verdict != :undecided and if @detail is :fences(found) { is_settled(found) }
}

// The detail is what the search returned, so none of the goat's answers is lost on the way.
spec fn Solution.keeps_every_answer(self) -> Bool {
  (every analyze_within(_, _, _) returned found { identical(@detail, :fences(found)) })
    and (every analyze_at_par(_, _) returned found { identical(@detail, :fences(found)) })
    and (every reply_within(_, _) returned reply {
      if reply is :escapes(answer) { @detail == :escape(answer) }
    })
    and every fences_needed(_) returned needed {
      if needed is :too_many(answer) { @detail == :escape(answer) }
    }
}
