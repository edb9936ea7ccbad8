// Works out what comes of each fence that the player could put down next.
import ./field { Field, is_unfenced }
import ./grid { Cell, Grid, Patch }
import ./search { OutOfBudget }
import ./solver { Answer, Solver, WindowSize }

pub type Verdict = winnable | unwinnable | undecided

// An answered fence holds the position of its answer in `Analysis.answers`. There's at most one
// answer for each cell of each window.
pub type Outcome = not_a_fence | wins | answered(u16) | undecided

// `searched` has the fences that got a search of their own.
pub data Analysis { outcomes: Grid<Outcome>, answers: List<Answer> = [], searched: List<Cell> = [] }

pub inline fn Analysis.outcome(self, cell: Cell) -> Outcome {
  @outcomes.get(cell) else :not_a_fence
}

pub fn Analysis.verdict(self) -> Verdict {
  claim (result == :winnable) == any cell: Cell { @outcome(cell) == :wins }
  claim (result == :unwinnable)
    == every cell: Cell { @outcome(cell) is :not_a_fence | :answered(_) }

  if @outcomes.find(:wins) is some(fence) {
    prove @outcome(fence) == :wins
    return :winnable
  }

  if @outcomes.find(:undecided) is none { :unwinnable } else { :undecided }
}

// Every fence starts out undecided, and stays so if the solver's budget ends before its turn.
pub fn analyze(field: Field, edit solver: Solver) -> Analysis {
  // No fence is overlooked.
  claim every cell: Cell {
    (result.outcome(cell) != :not_a_fence) == (is_unfenced(field, cell) and cell != field.goat)
  }

  claim answers_fit(result)

  outcomes =
    field.ground.map(ground => if ground == :open { Outcome.undecided } else { :not_a_fence })
  var analysis = Analysis { outcomes }
  analysis.outcomes.set(field.goat, :not_a_fence)

  // Every fence gets its turn in a window before any goes on to the next. Otherwise one hard
  // question could use up the budget, on a level that's easily won.
  for size in WindowSize.all {
    if analysis.outcomes.find(:undecided) is none { break }
    analysis.settle_fences(field.goat, size, edit solver) catch OutOfBudget(_) { break }
  }

  analysis
}

fn Analysis.settle_fences(edit self, goat: Cell, size: WindowSize, edit solver: Solver) {
  proved require answers_fit(self)
  claim answers_fit(self), has_same_fences(self, old self)

  // Letting the goat move first settles most fences, since one outside the zone is as bad as none.
  zone = match solver.reply_in(size, none) {
    :loses => return @settle_outside(Patch(goat), :wins)
    :escapes(answer) => {
      @answers.push(answer)
      @settle_outside(answer.zone, :answered(u16(@answers.size - 1)))
      answer.zone
    }
    :leaves_window(cells) => cells
  }

  // The nearest fence is tried first, since it tends to leave the most different zone.
  var untried = zone.cells().into_filtered(fence => @outcome(fence) == :undecided)
  untried.sort_by(cell => -distance(cell, goat))
  while untried.last() is some(fence) {
    invariant answers_fit(self) and has_same_fences(self, old self)
    invariant every cell in untried { @outcome(cell) != :not_a_fence }

    // A zone has only open cells, so each of these cases takes `fence` off the list.
    match solver.reply_in(size, fence) {
      :loses => {
        @outcomes.set(fence, :wins)
        _ = untried.pop()
      }
      :escapes(answer) => @answer_outside_zone(answer, edit untried)
      :leaves_window(cells) => untried.retain(cell => cells.has(cell))
    }

    @searched.push_unique(fence)
  }
}

// Gives this outcome to every undecided fence that's outside the zone.
fn Analysis.settle_outside(edit self, zone: Patch, outcome: Outcome) {
  for row in 0..@outcomes.rows.size {
    for x, edit each_outcome in @outcomes.rows[row] {
      if each_outcome == :undecided and not zone.has(Cell { row, x }) { each_outcome = outcome }
    }
  }
}

fn Analysis.answer_outside_zone(edit self, take answer: Answer, edit untried: List<Cell>) {
  proved require answers_fit(self), every cell in untried { @outcome(cell) != :not_a_fence }
  claim answers_fit(self), has_same_fences(self, old self)
  claim every cell in untried { @outcome(cell) != :not_a_fence }

  for fence in untried {
    if not answer.zone.has(fence) { @outcomes.set(fence, :answered(u16(@answers.size))) }
  }

  untried.retain(fence => answer.zone.has(fence))
  @answers.push(answer)
}

// A fence is only given an answer whose zone it leaves open.
spec fn answers_fit(analysis: Analysis) -> Bool {
  every fence: Cell {
    if analysis.outcome(fence) is :answered(index) {
      index < analysis.answers.size and not analysis.answers[index].zone.holds(fence)
    }
  }
}

spec fn has_same_fences(a: Analysis, b: Analysis) -> Bool {
  every cell: Cell {
    (a.outcome(cell) == :not_a_fence) == (b.outcome(cell) == :not_a_fence)
  }
}

// Counts the steps between two cells, on a field with no fences.
fn distance(a: Cell, b: Cell) -> Int {
  (rows, across) = ((a.row - b.row).abs(), (a.x - b.x).abs())
  max(rows, (rows + across) / 2)
}
