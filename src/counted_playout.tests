import ./drawing { name, parse }
import ./game { Game }
import ./model
import ./samples { clearing, lane }
import ./solver { Solver }

// The referee refuses any move once the fences have run out.
fn sample_game(field: Field, fences: FenceCount) -> List<Text>? {
  var solver = Solver(field, 5_000_000), game = Game { field, allowance: fences }
  moves = try solver.play_out_within(fences)
  game.replay_win(moves)
  moves.map(cell => name(cell))
}

test "spare fences aren't used" {
  expect sample_game(parse(" # # # #\n# G . . .\n # # # #"), each(1, 5)) is some(["c2"])
}

test "there's a game within the allowance just if the model can win with it" {
  var games = 0
  for seed in 0..80 {
    field = clearing(u64(seed), 6 + seed % 7)
    for fences in 1..6 {
      has_game = sample_game(field, fences) is not none
      expect has_game == model.player_wins(field, fences)
      games += Int(has_game)
    }
  }

  expect games >= 100
}

test "a game may need any of the windows" {
  length = each(8, 10, 12, 19, 28)
  expect sample_game(lane(length, false), length + 1) is some(moves)
    and moves.size == 2 * length + 1
}
