// Works out what comes of each fence that the player could put down next.
import ./budget { OutOfBudget }
import ./field { Field, is_unfenced, is_within }
import ./game { FenceCount }
import ./grid { Cell, Grid, Patch }
import ./rules {
  ample_is_enough, fence_wins, is_in_play, is_winnable, more_fences_help, one_fewer, open_cells,
  step_escapes, way_out_leads_back,
}
import ./solver { Answer, Attempt, Solver, escape_holds_out, is_lost, widest_window }

pub type Verdict = winnable | unwinnable | undecided

// An answered fence holds the position of its answer in `Analysis.answers`. There's at most one
// answer for each cell of each attempt's window.
pub type Outcome = not_a_fence | wins | answered(u16) | undecided

// `searched` has the fences that got a search of their own. `spare` is how many more the player has
// after the first, or none if there's no limit.
pub data Analysis {
  outcomes: Grid<Outcome>,
  answers: List<Answer> = [],
  searched: List<Cell> = [],
  spare: FenceCount? = none,
}

pub fn Analysis.new(field: Field, spare: FenceCount?) -> Analysis {
  require field.is_open(field.goat)
  claim result.is_sound(field) and result.spare == spare and result.answers.is_empty()
  claim every cell: Cell { result.outcome(cell) != :wins }

  outcomes =
    field.ground.map(ground => if ground == :open { Outcome.undecided } else { :not_a_fence })
  var analysis = Analysis { outcomes, spare }
  analysis.outcomes.set(field.goat, :not_a_fence)
  analysis
}

pub inline fn Analysis.outcome(self, cell: Cell) -> Outcome {
  @outcomes.get(cell) else :not_a_fence
}

pub fn Analysis.verdict(self) -> Verdict {
  claim (result == :winnable) == any cell: Cell { @outcome(cell) == :wins }
  claim (result == :unwinnable)
    == every cell: Cell { @outcome(cell) is :not_a_fence | :answered(_) }

  if @outcomes.find(:wins) is some(fence) {
    prove @outcome(fence) == :wins
    return :winnable
  }

  if @outcomes.find(:undecided) is none { :unwinnable } else { :undecided }
}

// How many fences there are, and how many have each outcome.
pub data Counts { fences: Size = 0, wins: Size = 0, undecided: Size = 0 }

pub fn Analysis.counts(self) -> Counts {
  // These decide whether a report says "at least" or "any", and whether a win is unique.
  claim (result.undecided == 0) == is_settled(self)
  claim result.wins < result.fences or every cell: Cell { @outcome(cell) is :wins | :not_a_fence }
  claim (result.wins > 0) == any cell: Cell { @outcome(cell) == :wins }
  claim (result.wins > 1) == any one: Cell {
    @outcome(one) == :wins and any other: Cell { other != one and @outcome(other) == :wins }
  }

  var counts = Counts {}
  spec var wins: [Cell] = []
  for row, line in @outcomes.rows {
    for x, outcome in line {
      invariant counts_up_to(self, counts, wins, row, x)

      spec wins = if outcome == :wins { wins + [Cell { row, x }] } else { wins }
      counts.fences += Int(outcome != :not_a_fence)
      counts.wins += Int(outcome == :wins)
      counts.undecided += Int(outcome == :undecided)
    }
  }

  counts
}

pub fn Analysis.is_answered_apart_from(self, fences: [Cell]) -> Bool {
  claim if result {
    is_settled(self) and every cell: Cell { @outcome(cell) != :wins or fences.has(cell) }
  }

  @outcomes.find(:undecided) is none and @outcomes.find_all(:wins).all(win => fences.has(win))
}

// Every fence starts out undecided, and stays so if the solver's budget ends before its turn. With
// `stops_at_a_win`, it opens no wider window once the level is known to be winnable.
pub fn analyze(field: Field, edit solver: Solver, stops_at_a_win: Bool = false) -> Analysis {
  proved require identical(solver.field, field)

  claim result.is_sound(field) and result.spare is none and identical(solver.field, field)

  // On a field that the widest window takes in, only the budget leaves a fence undecided.
  claim if is_within(field, widest_window) and not solver.budget.is_spent() {
    is_settled(result) or (stops_at_a_win and any fence: Cell { result.outcome(fence) == :wins })
  }

  var analysis = Analysis(field, none)
  analysis.settle(field, stops_at_a_win, edit solver)
  analysis
}

// Asks again with at least as many spare fences, so each win still stands. The escapes have to work
// against any number of fences.
pub fn Analysis.retry(
  edit self,
  field: Field,
  spare: FenceCount,
  escapes: [Answer],
  edit solver: Solver,
) {
  proved require identical(solver.field, field) and @is_sound(field)
  proved require @spare is some(before) and before <= spare
  proved require every answer in escapes { answer.escapes(field, none) }
  claim @is_sound(field) and @spare == spare and identical(solver.field, field)
  claim if is_within(field, widest_window) and not solver.budget.is_spent() { is_settled(self) }

  proof wins_still_stand(self, field, spare)
  @outcomes =
    @outcomes.map(outcome => if outcome is :answered(_) { Outcome.undecided } else { outcome })
  (@answers, @spare) = ([], spare)
  for answer in escapes {
    invariant @spare == spare and @is_underway(field)

    proof escape_holds_out(field, answer, spare)
    @answer_outside(answer)
  }

  @settle(field, false, edit solver)
}

// Takes the outcomes of the game with no limit for those with one, which has to make no difference.
pub fn Analysis.limited_to(take self, _field: Field, spare: FenceCount) -> Analysis {
  proved require @is_sound(_field) and @spare is none
  proved require spare >= open_cells(_field).size() - 2 or every fence: Cell {
    if @outcome(fence) == :wins { fence_wins(_field, fence, spare) }
  }

  claim result.is_sound(_field)
    and result.spare == spare
    and identical(result.outcomes, old @outcomes)

  prove every answer in @answers { answer.escapes(_field, spare) } by {
    escape_holds_out(_field, answer, spare)
  }

  prove every fence: Cell {
    if @outcome(fence) == :wins { fence_wins(_field, fence, spare) }
  } by {
    if spare >= open_cells(_field).size() - 2 {
      ample_is_enough(_field, :goat, _field.goat, open_cells(_field).without(fence), spare)
    }
  }

  @spare = spare
  proof outcomes_are_right(self, _field)
  self
}

// Takes in wins that were found by another search.
pub fn Analysis.add_wins(edit self, _field: Field, fences: [Cell]) {
  proved require @is_sound(_field) and every fence in fences { fence_wins(_field, fence, @spare) }
  claim @is_sound(_field) and @spare == old @spare
  claim if is_settled(old self) { is_settled(self) }

  for fence in fences {
    if @outcome(fence) == :undecided { @outcomes.set(fence, :wins) }
  }
}

fn Analysis.settle(edit self, field: Field, stops_at_a_win: Bool, edit solver: Solver) {
  proved require identical(solver.field, field) and @is_underway(field)
  claim @is_sound(field) and @spare == old @spare and identical(solver.field, field)
  claim if is_within(field, widest_window) and not solver.budget.is_spent() {
    is_settled(self) or (stops_at_a_win and any fence: Cell { @outcome(fence) == :wins })
  }

  // Every fence gets its turn in a window before any goes on to the next. Otherwise one hard
  // question could use up the budget, on a level that's easily won.
  for tried, attempt in Attempt.all {
    invariant if tried > Int(Attempt.large) and is_within(field, widest_window) { is_settled(self) }

    if @outcomes.find(:undecided) is none { break }
    if stops_at_a_win and @outcomes.find(:wins) is not none { break }
    if not solver.is_worth_trying(attempt, @spare) { continue }
    @settle_fences(field.goat, attempt, edit solver) catch OutOfBudget(_) { break }
  }

  proof outcomes_are_right(self, field)
}

// No fence is overlooked, and each outcome is right, whether or not its fence was searched, and
// whatever the budget. Each answered fence is outside its answer's zone, and no answer is repeated.
pub spec fn Analysis.is_sound(self, field: Field) -> Bool {
  @has_every_fence(field) and @is_right(field) and answers_fit(self) and answers_differ(@answers)
}

spec fn Analysis.has_every_fence(self, field: Field) -> Bool {
  is_unfenced(field, field.goat) and every cell: Cell {
    (@outcome(cell) != :not_a_fence) == (is_unfenced(field, cell) and cell != field.goat)
  }
}

spec fn Analysis.is_underway(self, field: Field) -> Bool {
  @has_every_fence(field)
    and rests_on_replies(self, field)
    and answers_fit(self)
    and answers_differ(@answers)
}

pub spec fn Analysis.is_right(self, field: Field) -> Bool {
  (every answer in @answers { answer.escapes(field, @spare) }) and every fence: Cell {
    match @outcome(fence) {
      :wins => fence_wins(field, fence, @spare)
      :answered(index) => index < @answers.size
        and step_escapes(field, fence, @answers[index].step, @spare)
        and not fence_wins(field, fence, @spare)
      :undecided => true
      :not_a_fence => not is_unfenced(field, fence) or fence == field.goat
    }
  }
}

fn Analysis.settle_fences(edit self, goat: Cell, attempt: Attempt, edit solver: Solver) {
  spec field = old solver.field
  proved require answers_fit(self), rests_on_replies(self, field)
  claim answers_fit(self), has_same_fences(self, old self)
  claim if answers_differ(old @answers) { answers_differ(@answers) }
  claim identical(solver.field, field), rests_on_replies(self, field), @spare == old @spare
  claim if fails { solver.budget.is_spent() }
  claim if succeeds and attempt == :large and is_within(field, widest_window) { is_settled(self) }

  // Letting the goat move first settles most fences, since one outside the zone is as bad as none.
  zone = match solver.reply_in(attempt, none, @spare) {
    :loses => return @settle_outside(Patch(goat), :wins)
    :escapes(answer) => {
      @answer_outside(answer)
      answer.zone
    }
    :leaves_window(cells) => cells
  }

  // The nearest fence is tried first, since it tends to leave the most different zone.
  var untried = zone.cells().into_filtered(fence => @outcome(fence) == :undecided)
  untried.sort_by(cell => -distance(cell, goat))
  while untried.last() is some(fence) {
    invariant if attempt == :large and is_within(field, widest_window) {
      every cell: Cell {
        if @outcome(cell) == :undecided { untried.has(cell) }
      }
    }

    // A zone has only open cells, so each of these cases takes `fence` off the list.
    match solver.reply_in(attempt, fence, @spare) {
      :loses => {
        @outcomes.set(fence, :wins)
        _ = untried.pop()
      }
      :escapes(answer) => @answer_outside_zone(answer, edit untried)
      :leaves_window(cells) => untried.retain(cell => cells.has(cell))
    }

    @searched.push_unique(fence)
  }
}

inline fn Analysis.answer_outside(edit self, answer: Answer) {
  index = @add_answer(answer)
  @settle_outside(answer.zone, :answered(index))
}

// Gives this outcome to every undecided fence that's outside the zone.
fn Analysis.settle_outside(edit self, zone: Patch, outcome: Outcome) {
  claim every cell: Cell {
    @outcome(cell) == settled((old self).outcome(cell), zone.holds(cell), outcome)
  }

  claim identical(@answers, old @answers)

  for row in 0..@outcomes.rows.size { settle_row(edit @outcomes.rows[row], row, zone, outcome) }
}

inline fn settle_row(edit line: List<Outcome>, row: Size, zone: Patch, outcome: Outcome) {
  claim line.size == old line.size
  claim every x in 0..line.size {
    line[x] == settled((old line)[x], zone.holds(Cell { row, x }), outcome)
  }

  for x, edit each_outcome in line {
    if each_outcome == :undecided and not zone.has(Cell { row, x }) { each_outcome = outcome }
  }
}

spec fn settled(before: Outcome, is_kept: Bool, outcome: Outcome) -> Outcome {
  if before == :undecided and not is_kept { outcome } else { before }
}

// Returns the answer's position. A later attempt often finds the same escape, which is kept once.
fn Analysis.add_answer(edit self, answer: Answer) -> u16 {
  claim result < @answers.size and is_same_escape(@answers[result], answer)
  claim identical(@answers, with_answer(old @answers, answer))
  claim identical(@outcomes, old @outcomes)

  // `==` won't do for zones, since it also compares the corners of their windows.
  cells = answer.zone.cells()
  for index, known in @answers {
    if known.step != answer.step or not known.zone.has_all(cells) { continue }
    if answer.zone.has_all(known.zone.cells()) { return u16(index) }
  }

  @answers.push(answer)
  u16(@answers.size - 1)
}

fn Analysis.answer_outside_zone(edit self, answer: Answer, edit untried: List<Cell>) {
  proved require answers_fit(self), every cell in untried { @outcome(cell) != :not_a_fence }
  claim answers_fit(self), has_same_fences(self, old self)
  claim every cell in untried { @outcome(cell) != :not_a_fence }
  claim identical(@answers, with_answer(old @answers, answer))
  claim every cell: Cell {
    if @outcome(cell) == :undecided {
      (old self).outcome(cell) == :undecided and (untried.has(cell) or not (old untried).has(cell))
    }
  }

  claim every cell: Cell {
    if @outcome(cell) == :wins { (old self).outcome(cell) == :wins }
  }

  index = @add_answer(answer)
  for fence in untried {
    if not answer.zone.has(fence) { @outcomes.set(fence, :answered(index)) }
  }

  untried.retain(fence => answer.zone.has(fence))
}

// The counts take in every place that comes before this one in reading order.
spec fn counts_up_to(found: Analysis, counts: Counts, wins: [Cell], row: Int, x: Int) -> Bool {
  counts.wins == wins.size <= counts.fences
    and (wins.size < 2 or wins[0] != wins[1])
    and (counts.undecided == 0 or not is_settled(found))
    and every cell: Cell {
      is_seen = cell.row < row or (cell.row == row and cell.x < x)
      wins.has(cell) == (is_seen and found.outcome(cell) == :wins)
        and if is_seen {
          (counts.undecided > 0 or found.outcome(cell) != :undecided)
            and (counts.wins < counts.fences or found.outcome(cell) is :wins | :not_a_fence)
        }
    }
}

// A fence is only given an answer whose zone it leaves open.
spec fn answers_fit(analysis: Analysis) -> Bool {
  every fence: Cell {
    if analysis.outcome(fence) is :answered(index) {
      index < analysis.answers.size and not analysis.answers[index].zone.holds(fence)
    }
  }
}

spec fn answers_differ(answers: [Answer]) -> Bool {
  every i in 0..answers.size {
    every j in 0..i { not is_same_escape(answers[j], answers[i]) }
  }
}

spec fn with_answer(answers: [Answer], answer: Answer) -> [Answer] {
  if any known in answers { is_same_escape(known, answer) } { answers } else { answers + [answer] }
}

spec fn is_same_escape(a: Answer, b: Answer) -> Bool {
  a.step == b.step and every cell: Cell { a.zone.holds(cell) == b.zone.holds(cell) }
}

spec fn rests_on_replies(analysis: Analysis, field: Field) -> Bool {
  (every answer in analysis.answers { answer.escapes(field, analysis.spare) })
    and every fence: Cell {
      if analysis.outcome(fence) == :wins {
        fence_wins(field, fence, analysis.spare)
          or is_lost(field, none, analysis.spare)
          or is_lost(field, fence, analysis.spare)
      }
    }
}

proof fn outcomes_are_right(analysis: Analysis, field: Field) {
  require analysis.is_underway(field)
  claim analysis.is_right(field)

  prove every fence: Cell {
    if analysis.outcome(fence) is :answered(index) {
      step_escapes(field, fence, analysis.answers[index].step, analysis.spare)
        and not fence_wins(field, fence, analysis.spare)
    }
  } by {
    if analysis.outcome(fence) is :answered(at) {
      way_out_leads_back(
        field,
        field.goat,
        analysis.answers[at].step,
        open_cells(field).without(fence),
        analysis.spare,
      )
    }
  }
}

proof fn wins_still_stand(analysis: Analysis, field: Field, spare: FenceCount) {
  require analysis.is_right(field), analysis.spare is some(before) and before <= spare
  claim every fence: Cell {
    if analysis.outcome(fence) == :wins { fence_wins(field, fence, spare) }
  } by {
    more_fences_help(
      field,
      :goat,
      field.goat,
      open_cells(field).without(fence),
      analysis.spare else 0,
      spare,
    )
  }
}

pub spec fn is_settled(analysis: Analysis) -> Bool {
  every cell: Cell { analysis.outcome(cell) != :undecided }
}

spec fn has_same_fences(a: Analysis, b: Analysis) -> Bool {
  every cell: Cell {
    (a.outcome(cell) == :not_a_fence) == (b.outcome(cell) == :not_a_fence)
  }
}

// Counts the steps between two cells, on a field with no fences.
fn distance(a: Cell, b: Cell) -> Int {
  (rows, across) = ((a.row - b.row).abs(), (a.x - b.x).abs())
  max(rows, (rows + across) / 2)
}

pub proof fn verdict_is_true(analysis: Analysis, field: Field, left: FenceCount?) {
  require analysis.is_sound(field), is_in_play(field), left != 0, analysis.spare == one_fewer(left)
  claim if any fence: Cell { analysis.outcome(fence) == :wins } {
    is_winnable(field, :player, left)
  }

  claim if every fence: Cell { analysis.outcome(fence) is :not_a_fence | :answered(_) } {
    not is_winnable(field, :player, left)
  }
}
