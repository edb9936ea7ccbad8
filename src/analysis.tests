import random
import ./drawing { name, parse }
import ./game { Game }
import ./model
import ./samples {
  analysis_of, cells_of, lane, open_field, outcomes_of, paddock, plenty, scattered, with_fence,
  with_gaps, with_goat, with_only,
}

fn Analysis.fences(self, wanted: Outcome) -> List<Text> {
  outcomes_of(self).filter_map((cell, outcome) => if outcome == wanted { name(cell) } else { none })
}

test "one exit beside the goat has to be fenced, and two can't be" {
  expect analysis_of(parse(" # . #\n# G . #\n # # #")).fences(:wins) == ["b1"]
  expect analysis_of(parse(" . . #\n# G . #\n # # #")).verdict() == :unwinnable
}

test "the goat escapes from the open 11 by 11 field, and not from 15 by 15" {
  classic = analysis_of(open_field(11, 11))
  expect classic.verdict() == :unwinnable and outcomes_of(classic).size == 120
  expect classic.searched.size < 30
  expect analysis_of(open_field(15, 15)).verdict() == :winnable
}

test "the counts leave out the goat's cell and the fences that are drawn" {
  expect analysis_of(paddock()).counts() == Counts { fences: 29, wins: 1 }
  expect analysis_of(paddock(), limit: 12).counts() == Counts { fences: 29, wins: 1, undecided: 1 }
}

test "an answer is only merged with one that has the same step and cells, from any window" {
  (a, b) = (Cell { row: 3, x: 5 }, Cell { row: 3, x: 7 })
  var analysis = Analysis { outcomes: Grid { rows: [] } }, positions = List<u16>()
  for corner in [Cell { row: 0, x: 0 }, Cell { row: 2, x: 1 }] {
    var zone = Patch(corner)
    zone.add(a)
    positions.push(analysis.add_answer(Answer { step: a, zone }))
    zone.add(b)
    for step in [a, b] { positions.push(analysis.add_answer(Answer { step, zone })) }
  }

  expect positions == [0, 1, 2, 0, 1, 2] and analysis.answers.size == 3
}

// The fields are cut down to a zone and a few more cells, so that they're close calls.
test "each fence's outcome, and each of the goat's answers, agrees with the model" {
  var winnable = 0, unwinnable = 0
  for seed in 0..1500 {
    whole = scattered(u64(seed), 7, 10, 50)
    var open = Set<Cell>()
    for answer in analysis_of(whole).answers.first_items(2) { open.extend(answer.zone.cells()) }
    if not (6 <= open.size <= 12) { continue }

    field = with_only(whole, open)
    analysis = analysis_of(field)
    expect Set.of(outcomes_of(analysis).keys()) == open
    expect analysis.verdict() == if model.player_wins(field) { :winnable } else { :unwinnable }
    for fence, outcome in outcomes_of(analysis) { check_outcome(field, analysis, fence, outcome) }
    if analysis.verdict() == :winnable { winnable += 1 } else { unwinnable += 1 }
  }

  expect winnable >= 30 and unwinnable >= 30
}

fn check_outcome(field: Field, analysis: Analysis, fence: Cell, outcome: Outcome) {
  fenced = with_fence(field, fence)
  if outcome is :answered(index) {
    step = analysis.answers[index].step
    expect field.goat.neighbors().has(step) and fenced.is_open(step)
    expect not model.player_wins(with_goat(fenced, step))
  } else {
    expect outcome == :wins and model.goat_loses(fenced)
  }
}

test "a skipped fence has the same outcome as when it's searched afresh" (seed: u64) {
  field = scattered(seed, 8, 10, 30)
  for fence, outcome in outcomes_of(analysis_of(field)) {
    var solver = Solver(with_fence(field, fence), plenty)
    expect outcome != :undecided and (outcome == :wins) == (solver.reply(none) == :loses)
  }
}

test "mirroring a field mirrors its winning fences" (seed: u64) {
  field = scattered(seed, 12, 12, 12)
  var flipped = with_goat(field, mirrored(field, field.goat))
  for edit line in flipped.ground.rows {
    line.grow_to(field.width, :outside)
    line.reverse()
  }

  image = analysis_of(flipped)
  for fence, outcome in outcomes_of(analysis_of(field)) {
    expect (outcome == :wins) == (image.outcome(mirrored(field, fence)) == :wins)
  }
}

fn mirrored(field: Field, cell: Cell) -> Cell { Cell { ..cell, x: field.width - 1 - cell.x } }

test "a smaller budget only turns outcomes into undecided" (seed: u64, max_positions: u8) {
  field = scattered(seed, 9, 10, 40)
  (full, cut_short) = (analysis_of(field), analysis_of(field, limit: max_positions))
  expect cut_short.verdict() == :undecided or cut_short.verdict() == full.verdict()
  expect outcomes_of(cut_short).size == outcomes_of(full).size
  for fence, outcome in outcomes_of(cut_short) {
    expect outcome == :undecided or full.outcome(fence) == outcome
  }
}

test "an easy win is found, though it's hard to tell who wins if the goat moves first" {
  set_time_limit(120s)
  field = with_goat(open_field(31, 31), Cell { row: 25, x: 45 })
  expect analysis_of(field, limit: 100_000).verdict() == :winnable
}

test "an easy escape is found, though it's hard to tell where the goat's other steps lead" {
  gaps = [Cell { row: 9, x: 13 }, Cell { row: 10, x: 20 }, Cell { row: 15, x: 13 }]
  field = with_goat(with_gaps(open_field(21, 12), gaps), Cell { row: 6, x: 14 })
  expect analysis_of(field, limit: 10_000).verdict() == :unwinnable
}

// After a fence on the edge, one ladder ends in a corner and the other runs out of the window.
test "an escape that stays in the widest window is found, though another leaves it" {
  field = with_goat(open_field(35, 33), Cell { row: 2, x: each(24, 26, 38, 40) })
  expect analysis_of(field).verdict() == :unwinnable
}

test "a search that can't finish is undecided" {
  expect analysis_of(open_field(11, 11), limit: each(0, 1, 300)).verdict() == :undecided

  too_long = analysis_of(lane(40, each(true, false)))
  expect too_long.verdict() == :undecided and too_long.fences(:undecided) == ["c1"]
}

// Whole games, refereed by the plain rules. Whichever side should win follows the analysis, and the
// other plays at random, though mostly near the goat or toward the edge so as to put up a fight.
test "following the analysis wins the game" (seed: u64) {
  var game = Game { field: scattered(seed, 9, 12, 45) }, rng = random.new(seed)
  verdict = analysis_of(game.field).verdict()
  while not game.field.is_penned() and not game.field.has_escaped() {
    analysis = analysis_of(game.field)
    expect analysis.verdict() == verdict
    fence = pick_fence(game.field.goat, analysis, edit rng)
    game.play(fence)
    if game.field.is_penned() { break }
    if analysis.outcome(fence) is :answered(index) {
      game.play(analysis.answers[index].step)
    } else {
      game.play(pick_step(game.field, edit rng))
    }
  }

  expect verdict == if game.field.is_penned() { :winnable } else { :unwinnable }
}

fn pick_fence(goat: Cell, analysis: Analysis, edit rng: random.Rng) -> Cell {
  winning = outcomes_of(analysis).keys().filter(fence => analysis.outcome(fence) == :wins)
  if rng.choice(winning) is some(fence) { return fence }
  nearest = outcomes_of(analysis).keys().sorted_by(fence => distance(fence, goat))
  rng.choice(nearest.first_items(12)) else panic("a goat that isn't penned has an open neighbor")
}

fn pick_step(field: Field, edit rng: random.Rng) -> Cell {
  exits = cells_of(field).keys().filter(cell => field.is_edge(cell) and field.is_open(cell))
  steps = field.goat.neighbors()
    .filter(cell => field.is_open(cell))
    .sorted_by(step => exits.map(exit => distance(step, exit)).min() else panic("no exit is open"))
  choices = if field.is_edge(steps[0]) { 1 } else { min(2, steps.size) }
  steps[rng.below(choices)]
}
