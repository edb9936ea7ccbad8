import ./drawing { cell_named, name, parse }

const picture = """
  . # # # #
   # G . . .
  . # # # .
  """

fn after(moves: Str, allowance: FenceCount? = none) -> Game {
  var game = Game { field: parse(picture), allowance }
  for move in moves.words() {
    game.play(cell_named(game.field, move) else panic("no such cell"))
  }

  game
}

test "the sides take turns" {
  expect after("a1").turn == :goat and after("a1 c2").turn == :player
  expect name(after("a1 c2 a3 b2").field.goat) == "b2"
}

test "nobody moves once the goat is penned or out" {
  expect after("d2").field.is_penned() and after("a1 c2 b2 d2 e2 e3").field.has_escaped()
  expect after("d2 c2") fails :game_over
  expect after("a1 c2 b2 d2 e2 e3 a3") fails :game_over
}

test "only the fences that are played come out of the allowance" {
  expect after("", 3).fences_left() == 3 and after("a1 c2", 3).fences_left() == 2
  expect after("a1 c2 a3").placed == 2 and after("a1 c2 a3").fences_left() is none
}

test "the last fence may pen the goat, and nobody moves after it" {
  expect after("a1 c2 d2", 2).field.is_penned()
  expect after("a1", 0) fails :game_over
  expect after("a1 c2", 1) fails :game_over
}

test "a game ends when the goat is out or penned, or else when the fences run out" {
  expect after("a1 c2").ending() is none and after("a1 c2 b2 d2 e2 e3").ending() == :escaped
  expect after("d2", 1).ending() == :penned and after("a1", 1).ending() == :out_of_fences
}

test "an illegal move is refused" {
  expect after("b1") fails :not_open
  expect after("b2") fails :goat_is_there
  expect after("a1 b2") fails :goat_is_there
  expect after("a1 d2") fails :too_far
  expect after("a1 c2 b2 b2") fails :not_open
}

test "a won game is replayed to its end" {
  var game = after("")
  game.replay_win(["a1", "c2", "d2"].filter_map(move => cell_named(game.field, move)))
  expect game == after("a1 c2 d2")
}
