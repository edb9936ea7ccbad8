import ./drawing { name, parse }
import ./model
import ./samples {
  cells_of, clearing, lane, legal_fences, open_field, sample_game, with_fence, with_goat,
}

test "spare fences aren't used" {
  expect sample_game(parse(" # # # #\n# G . . .\n # # # #"), each(1, 5)) is some(["c2"])
}

test "there's a game within the allowance just if the model can win with it" {
  var games = 0
  for seed in 0..80 {
    field = clearing(u64(seed), 6 + seed % 7)
    for fences in 1..6 {
      has_game = sample_game(field, fences) is not none
      expect has_game == model.player_wins(field, fences)
      games += Int(has_game)
    }
  }

  expect games >= 100
}

test "a game may need any of the windows" {
  length = each(8, 10, 12, 19, 28)
  expect sample_game(lane(length, false), length + 1) is some(moves)
    and moves.size == 2 * length + 1
}

// Plays by the rule for par's sample game in NOTES.md, and asks the model about every move.
fn best_game(start: Field, par: Int) -> List<Text> {
  var field = copy start, moves = List<Text>()
  for left in reverse 0..par {
    fence = legal_fences(field).first_where(cell => model.goat_loses(with_fence(field, cell), left))
      else panic("no fence keeps to par")
    field = with_fence(field, fence)
    moves.push(name(fence))
    if left == 0 { break }
    field.goat = cells_of(field)
        .keys()
        .filter(cell => field.is_open(cell) and field.goat.neighbors().has(cell))
        .min_by(step => -(model.fewest_fences(with_goat(field, step), :player) else panic("lost")))
      else panic("the goat has no step")
    moves.push(name(field.goat))
  }

  moves
}

test "against a stubborn goat, each side makes the first of its best moves" {
  var differs = 0
  for seed in 0..120 {
    field = clearing(u64(seed), 6 + seed % 8)
    par = model.fewest_fences(field, :player) else continue
    expect sample_game(field, par, :stubborn) == best_game(field, par)
    differs += Int(sample_game(field, par, :stubborn) != sample_game(field, par, :hasty))
  }

  expect differs >= 10
}

test "best play isn't guessed at, if the edge is out of sight" {
  var field = open_field(60, 60)
  for cell in field.goat.neighbors()[1..] { field = with_fence(field, cell) }
  expect sample_game(field, 1, :hasty) is some([_])
  expect sample_game(field, 1, :stubborn) fails OutOfSight {}
}
