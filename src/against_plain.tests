// Compares the whole solver with the plain search, which sees the whole field at once.
import random
import ./drawing { parse }
import ./field { Field }
import ./grid { Cell }
import ./plain
import ./samples {
  analysis_of, cells_of, centered, open_field, outcomes_of, paddock, plenty, scattered, with_gaps,
  with_goat,
}
import ./solver { Solver }
import ./window { Window }

fn check_fences<side>(field: Field) {
  window = Window<side>(field)
  expect window.false_exits.is_empty()

  var search = plain.Search.new(window.exits)
  winning = search.winning_fences(window.goat, window.open).map(bit => window.cell_at(bit))
  for fence, outcome in outcomes_of(analysis_of(field)) {
    expect outcome != :undecided and (outcome == :wins) == winning.has(fence)
  }
}

// The sample game is played in the first window that has a win.
fn check_game(field: Field) {
  var solver = Solver(field, plenty)
  expect solver.play_out()
    == (plain.play_out<11>(field) else plain.play_out<15>(field) else plain.play_out<31>(field))
}

test "the sample levels" {
  field = each(paddock(), open_field(11, 11))
  check_fences<11>(field)
  check_game(field)
}

test "draft levels, with the goat in the middle" {
  for seed in 0..12 {
    field = centered(u64(seed), 11, 8)
    check_fences<11>(field)
    check_game(field)
  }
}

test "generated fields" (seed: u64) {
  field = scattered(seed, 8 + Int(seed % 8), 15, 40)
  check_fences<15>(field)
  check_game(field)
}

test "fields that need the widest window" {
  for seed in 0..12 {
    field = scattered(u64(seed), 16 + seed, 22, 30)
    check_fences<31>(field)
    check_game(field)
  }
}

test "fields that just fit, and just don't fit, on the bitboards between the windows' sizes" {
  field = scattered(each(1, 2, 3), each(13, 14, 22, 23), 20, 30)
  check_fences<31>(field)
  check_game(field)
}

// Returns how many fences the goat can answer without leaving this window.
fn check_near_answers<side>(field: Field) -> Int {
  window = Window<side>(field)
  var search = plain.Search.new(window.exits), answered = 0
  found = analysis_of(field)
  for fence, outcome in outcomes_of(found) {
    open = if window.bit_of(fence) is some(bit) { window.open.minus(bit) } else { window.open }
    if search.escape(window.goat, open.without(window.false_exits)) is none { continue }
    :answered(index) = outcome else panic("an escape was missed")
    expect found.answers[index].zone.cells().all(cell => window.bit_of(cell) is not none)
    answered += 1
  }

  answered
}

// A search in a wider window can take millions of positions more, and so end up undecided.
test "a fence is answered from the narrowest window that has an escape" {
  var answered = 0
  for seed in 0..120 {
    whole = scattered(u64(seed), 16 + seed % 8, 8, 8)
    var rng = random.new(u64(seed))
    far = cells_of(whole)
      .keys()
      .filter(cell => { cell != whole.goat and not whole.goat.neighbors().has(cell) })

    field = with_gaps(whole, far.filter(_ => rng.below(100) < seed % 3))
    answered += check_near_answers<11>(field) + check_near_answers<15>(field)
  }

  expect answered > 10_000
}

// Compares each fence with the plain search on the widest window, with its rim open and then shut.
// Returns how many fences are answered, undecided and winning.
fn check_wide(field: Field) -> (Int, Int, Int) {
  window = Window<31>(field)
  expect not window.false_exits.is_empty()

  var search = plain.Search.new(window.exits)
  var answered = 0, undecided = 0, wins = 0
  for fence, outcome in outcomes_of(analysis_of(field)) {
    open = if window.bit_of(fence) is some(bit) { window.open.minus(bit) } else { window.open }
    if search.escape(window.goat, open.without(window.false_exits)) is not none {
      expect outcome is :answered(_)
      answered += 1
    } else if search.escape(window.goat, open) is not none {
      expect outcome == :undecided
      undecided += 1
    } else {
      expect outcome == :wins
      wins += 1
    }
  }

  (answered, undecided, wins)
}

// The goat runs along the top edge, forcing a fence at each step. Whether it gets out depends on
// what's at the end, which may be out of sight.
test "on a wider field, an escape counts just if the goat can make it inside the widest window" {
  var total = (0, 0, 0)
  for seed in 0..40 {
    var field = with_goat(open_field(9, 40), Cell { row: 2, x: 22 + 2 * (seed % 5) })
    var rng = random.new(u64(seed))
    for cell in cells_of(field) {
      percent = if cell.row > 1 { 25 * (1 + seed % 3) } else { 5 * (seed % 2) }
      if cell != field.goat and rng.below(100) < percent { field.ground.set(cell, :fenced) }
    }

    (answered, undecided, wins) = check_wide(field)
    total = (total.0 + answered, total.1 + undecided, total.2 + wins)
  }

  expect total.0 > 0 and total.1 > 0 and total.2 > 0
}

test "a fence that's undecided with the rim shut doesn't keep the others from being answered" {
  field = parse("""
    . . . . . . . . . . . . . . . . . . . . . . . . . . . . . . . . . . . . . . .
     . . . . . . . . . . . . . . . . . . . . . . . . . . . . . . . . . . . . . . .
    . # . . . # # . . . . . # . # . . . . . . . . . # . # # . . . . . . # . . . .
     # . # # . . . . . . . # . . . # . . # # . # . . G . . . . . # . # . # # . . .
    . # . # . # . # . . . . . # . # . . . . . # # . # # . # # . . . . . . # . . .
    """)
  expect check_wide(field) == (152, 8, 0)
}
