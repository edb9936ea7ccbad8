// Takes the solver at its word, and plays its advice against every move that the other side has.
// Only the referee says who has won. Unlike the plain search, this assumes nothing about where the
// goat goes, and unlike the model, it isn't limited to a dozen or so open cells.
import ./field { Field }
import ./game { Game }
import ./grid { Cell }
import ./samples { analysis_of, centered, outcomes_of, paddock, plenty, scattered }
import ./solver { Solver }

// The positions that have been played out, each as the goat's cell and then all that it can reach.
type Seen = Set<List<Cell>>

fn reachable(field: Field) -> List<Cell> {
  var reached: List<Cell> = [field.goat], done = 0
  while reached.get(done) is some(cell) {
    for next in cell.neighbors() {
      if field.is_open(next) and not field.is_edge(cell) { reached.push_unique(next) }
    }

    done += 1
  }

  reached
}

fn after(game: Game, move: Cell) -> Game {
  var next = copy game
  next.play(move)
  next
}

// The goat is to move, and is said to lose.
fn try_every_step(game: Game, edit seen: Seen) {
  if game.field.is_penned() { return }
  for step in game.field.goat.neighbors().filter(cell => game.field.is_open(cell)) {
    next = after(game, step)
    expect not next.field.has_escaped()
    if not seen.add(reachable(next.field)) { continue }

    var solver = Solver(next.field, plenty)
    moves = solver.play_out() else panic("the player has no winning fence left")
    try_every_step(after(next, moves[0]), edit seen)
  }
}

// The player is to move, and is said to lose. A fence that's in no zone would waste the turn, and
// there are too many of those to play out.
fn try_fences(game: Game, edit seen: Seen) {
  if game.field.has_escaped() or not seen.add(reachable(game.field)) { return }
  found = analysis_of(game.field)
  for fence, outcome in outcomes_of(found) {
    :answered(index) = outcome else panic("the goat has no answer left")
    if not found.answers.any(answer => answer.zone.has(fence)) { continue }
    try_fences(after(after(game, fence), found.answers[index].step), edit seen)
  }
}

test "the sample level's winning fence pens the goat, wherever it wanders" {
  var game = Game { field: paddock() }, seen: Seen = Set()
  game.play(Cell { row: 2, x: 9 })
  try_every_step(game, edit seen)
  expect seen.size > 100
}

// A field on which every fence wins is no close call, and one with more cells has too many games.
test "a winning fence pens the goat, wherever it wanders" {
  var positions = 0
  for seed in 0..40 {
    var game = Game { field: scattered(u64(seed), 7, 20, 45) }, seen: Seen = Set()
    found = analysis_of(game.field)
    fence = found.outcomes.find(:wins) else continue
    if found.answers.is_empty() or outcomes_of(found).size > 32 { continue }
    try_every_step(after(game, fence), edit seen)
    positions += seen.size
  }

  expect positions > 1000
}

test "the goat's answers get it out, whichever of its zones the player fences" {
  var positions = 0
  for seed in 0..20 {
    var game = Game { field: centered(u64(seed), 7, 15) }, seen: Seen = Set()
    if analysis_of(game.field).verdict() == :unwinnable { try_fences(game, edit seen) }
    positions += seen.size
  }

  expect positions > 1000
}
