import ./drawing { name, parse }
import ./samples { legal_fences, open_edge_cells, refereed, walled }
import ./solver { Solver }

test "the player shuts the nearest opening first, and none that the goat can't reach" {
  field = parse("# # # # # # # # .\n . . G . . . # #\n# # # # # # . # #")
  var solver = Solver(field, 100_000)
  expect solver.play_out_at_edge(9) is some(moves)
    and refereed(field, 9, moves) == ["a2", "d2", "g3"]
}

test "there's a game just if some first fence wins at the edge" {
  var first_inland = 0, games = 0
  for seed in 0..200 {
    field = walled(u64(seed), 7, 6 + seed % 10)
    if field.is_penned() { continue }
    fences = open_edge_cells(field).size + Int(seed % 3 > 0)
    var solver = Solver(field, 100_000)
    has_win = legal_fences(field).any(fence => solver.wins_at_edge(fence, fences - 1))
    var fresh = Solver(field, 100_000)
    game = fresh.play_out_at_edge(fences)
    expect (game is not none) == has_win
    moves = game else continue
    _ = refereed(field, fences, moves)
    for at in 2..moves.size by 2 { expect field.is_edge(moves[at]) }
    first_inland += Int(not field.is_edge(moves[0]))
    games += 1
  }

  expect games >= 50 and first_inland >= 3
}
