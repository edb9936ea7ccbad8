import ./analysis { Outcome }
import ./drawing { name, parse }
import ./grid { Cell }
import ./model
import ./samples {
  analysis_of, centered, clearing, open_edge_cells, open_field, outcomes_of, plenty, scattered,
  walled, with_fence, with_goat, with_only,
}

fn reply_of(field: Field, left: FenceCount, max_positions: Size = plenty) -> Reply {
  var solver = Solver(field, max_positions)
  reply_within(left, edit solver)
}

// The model plays on from the step, with nothing open but the zone and the cell that the goat left.
fn check_answer(field: Field, answer: Answer, left: FenceCount) {
  zone = answer.zone.cells()
  expect field.goat.neighbors().has(answer.step) and zone.has(answer.step)
  expect zone.all(cell => field.is_open(cell) and cell != field.goat)
  expect not model.player_wins(with_goat(with_only(field, Set.of(zone)), answer.step), left)
}

test "each fence's outcome, and each of the goat's answers, agrees with the model" {
  var short_by_one = 0
  for seed in 0..60 {
    field = clearing(u64(seed), 6 + seed % 6)
    for left in [1, 2, 3, 4, 5, 9, 40] {
      found = analysis_of(field, left)
      for answer in found.answers { check_answer(field, answer, left - 1) }
      for fence, outcome in outcomes_of(found) {
        expect (outcome == :wins) == model.goat_loses(with_fence(field, fence), left - 1)
        expect outcome == :wins
          or (outcome is :answered(index) and not found.answers[index].zone.has(fence))
      }

      short_by_one += Int(found.verdict() == :unwinnable and model.player_wins(field, left + 1))
    }
  }

  expect short_by_one >= 30
}

test "with the goat to move, its reply agrees with the model" {
  for seed in 0..60 {
    field = clearing(u64(seed), 6 + seed % 6)
    for left in [1, 2, 3, 4, 5, 9, 40] {
      match reply_of(field, left) {
        :escapes(answer) => check_answer(field, answer, left)
        :loses => expect model.goat_loses(field, left)
        :leaves_window(_) => panic("the field fits in the smallest window")
      }
    }
  }
}

test "a fence that wins with fewer still wins with more, and with no limit" (seed: u64) {
  field = centered(seed, 7 + Int(seed % 8), 35)
  var earlier = List<Cell>()
  for left in [some(1), some(2), some(3), some(4), some(5), none] {
    outcomes = outcomes_of(analysis_of(field, left))
    expect earlier.all(fence => outcomes[fence] == :wins)
    earlier = outcomes.keys().filter(fence => outcomes[fence] == :wins)
  }
}

test "a smaller budget only turns outcomes into undecided" (seed: u64, max_positions: u8) {
  (field, left) = (clearing(seed, 12), 1 + Int(seed % 11))
  (full, cut_short) = (analysis_of(field, left), analysis_of(field, left, max_positions))
  for fence, outcome in outcomes_of(cut_short) {
    expect outcome == :undecided or (outcome == :wins) == (full.outcome(fence) == :wins)
    if outcome is :answered(index) { check_answer(field, cut_short.answers[index], left - 1) }
  }
}

test "a level that's unwinnable anyway is quick, however many fences there are" {
  expect analysis_of(open_field(11, 11), each(9, 20, 119, 1_000_000), 1000).verdict() == :unwinnable
}

test "an allowance that covers every open cell is as quick as none" (seed: u64) {
  field = scattered(seed, 11, 10, 30)
  var solver = Solver(field, plenty)
  unlimited = analyze(field, edit solver)
  ample = analysis_of(field, outcomes_of(unlimited).size, solver.budget.spent)
  expect ample.outcomes == unlimited.outcomes
}

// The limit is far too low to count the fences one by one.
test "a fence wins if the edge can then be shut, and the allowance covers both" {
  set_time_limit(120s)
  var wins = 0, others = 0
  for seed in 0..16 {
    field = walled(u64(seed), 7 + seed % 5, 9 + seed % 2)
    (edge, left) = (open_edge_cells(field), open_edge_cells(field).size + [0, 1, 1, 10][seed % 4])
    outcomes = outcomes_of(analysis_of(field, left, 10_000))
    for at, fence in outcomes.keys() {
      is_sampled = at % 25 == seed or fence == edge[0] or field.goat.neighbors()[..2].has(fence)
      if not is_sampled or left < edge.size + Int(not edge.has(fence)) { continue }
      if model.goat_loses_at_edge(with_fence(field, fence)) {
        expect outcomes[fence] == :wins
        expect reply_of(with_fence(field, fence), left - 1, 10_000) is :loses
        wins += 1
      } else {
        others += 1
      }
    }
  }

  expect wins >= 30 and others >= 5
}

// Every fence wins with no limit, but most need more fences inland, which takes long to count.
test "the wins at the edge are kept if the limit is reached on the other fences" {
  field = parse("""
    # # # . # # # . # . #
     # . . . . . . . . . #
    . . . . . . . . . # #
     . . . . # . . . . . #
    # . . . . . . . . . #
     # . # . . . . # . . .
    # . . . . . . . . . #
     # . G # . . . . . # .
    # . . . . . . . . . #
     . . # . . # . . # . #
    # . . . # # # # . # #
    """)
  found = analysis_of(field, 13, 2000)
  expect found.outcomes.find_all(:wins).map(fence => name(fence))
    == ["c9", "a10", "b10", "b11", "c11"]
  expect found.outcomes.find_all(:undecided).size == 78
}

test "eight fences are settled well within the default limit, on 11 by 11" {
  seed = each(0..8)
  found = analysis_of(centered(u64(seed), 11, 4 * seed), 8, 200_000)
  expect found.outcomes.find(Outcome.undecided) is none
}
