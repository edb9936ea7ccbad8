// Works out what comes of each fence that the player could put down next.
import ./field { Field, is_unfenced }
import ./grid { Cell }
import ./search { OutOfBudget }
import ./solver { Answer, Solver, WindowSize }

pub type Verdict = winnable | unwinnable | undecided

// An answered fence holds the position of its answer in `Analysis.answers`.
pub type Outcome = wins | answered(Size) | undecided

// `outcomes` is in reading order. `searched` has the fences that got a search of their own.
pub data Analysis {
  outcomes: Map<Cell, Outcome>,
  answers: List<Answer> = [],
  searched: Set<Cell> = Set(),
}

pub fn Analysis.verdict(self) -> Verdict {
  claim (result == :winnable) == any _, outcome in @outcomes { outcome == :wins }
  claim (result == :unwinnable) == every _, outcome in @outcomes { outcome is :answered(_) }

  if @outcomes.any((_, outcome) => outcome == :wins) { return :winnable }
  if @outcomes.any((_, outcome) => outcome == :undecided) { :undecided } else { :unwinnable }
}

// Every fence starts out undecided, and stays so if the solver's budget ends before its turn.
pub fn analyze(field: Field, edit solver: Solver) -> Analysis {
  // No fence is overlooked.
  claim every cell: Cell {
    result.outcomes.has(cell) == (is_unfenced(field, cell) and cell != field.goat)
  }

  claim answers_fit(result)

  var analysis = Analysis { outcomes: Map() }
  for row, line in field.ground.rows {
    for x, ground in line {
      cell = Cell { row, x }
      if ground == :open and cell != field.goat { analysis.outcomes[cell] = :undecided }
    }
  }

  // Every fence gets its turn in a window before any goes on to the next. Otherwise one hard
  // question could use up the budget, on a level that's easily won.
  for size in WindowSize.all {
    analysis.settle_fences(field.goat, size, edit solver) catch OutOfBudget(_) { break }
  }

  analysis
}

fn Analysis.settle_fences(edit self, goat: Cell, size: WindowSize, edit solver: Solver) {
  proved require answers_fit(self)
  claim answers_fit(self), has_same_fences(self, old self)

  var untried = @outcomes.keys().filter(fence => @outcomes.get(fence) == :undecided)
  if untried.is_empty() { return }

  // Letting the goat move first settles most fences, since one outside the zone is as bad as none.
  match solver.reply_in(size, none) {
    :loses => for fence in replace(edit untried, []) { @outcomes[fence] = :wins }
    :escapes(answer) => @answer_outside_zone(answer, edit untried)
    :leaves_window(zone) => untried.retain(cell => zone.has(cell))
  }

  // The nearest fence is tried first, since it tends to leave the most different zone.
  untried.sort_by(cell => -distance(cell, goat))
  while untried.last() is some(fence) {
    invariant answers_fit(self) and has_same_fences(self, old self)
    invariant every cell in untried { @outcomes.has(cell) }

    // A zone has only open cells, so each of these cases takes `fence` off the list.
    match solver.reply_in(size, fence) {
      :loses => {
        @outcomes[fence] = :wins
        _ = untried.pop()
      }
      :escapes(answer) => @answer_outside_zone(answer, edit untried)
      :leaves_window(zone) => untried.retain(cell => zone.has(cell))
    }

    @searched.add(fence)
  }
}

fn Analysis.answer_outside_zone(edit self, take answer: Answer, edit untried: List<Cell>) {
  proved require answers_fit(self), every cell in untried { @outcomes.has(cell) }
  claim answers_fit(self), has_same_fences(self, old self)
  claim every cell in untried { @outcomes.has(cell) }

  for fence in untried {
    if not answer.zone.has(fence) { @outcomes[fence] = :answered(@answers.size) }
  }

  untried.retain(fence => answer.zone.has(fence))
  @answers.push(answer)
}

// A fence is only given an answer whose zone it leaves open.
spec fn answers_fit(analysis: Analysis) -> Bool {
  every fence, outcome in analysis.outcomes {
    if outcome is :answered(index) {
      index < analysis.answers.size and not analysis.answers[index].zone.has(fence)
    }
  }
}

spec fn has_same_fences(a: Analysis, b: Analysis) -> Bool {
  every cell: Cell { a.outcomes.has(cell) == b.outcomes.has(cell) }
}

// Counts the steps between two cells, on a field with no fences.
fn distance(a: Cell, b: Cell) -> Int {
  (rows, across) = ((a.row - b.row).abs(), (a.x - b.x).abs())
  max(rows, (rows + across) / 2)
}
