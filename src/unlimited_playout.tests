import ./drawing { name, parse }
import ./field { Field }
import ./game { Game }
import ./grid { Cell }
import ./samples {
  cells_in, cells_of, lane, open_field, plenty, sample_game, scattered, with_gaps, with_goat,
}
import ./solver { Solver }
import ./window { Window }

test "a fence that pens the goat at once is chosen, though others win too" {
  expect sample_game(parse(" # # # #\n# G . . .\n # . # #\n# # # #")) is some([_])
}

test "there's no game if the goat gets away" { expect sample_game(lane(3, true)) is none }

test "a goat that starts penned needs no moves" {
  expect sample_game(scattered(88764416299030, 13, 20, 50)) is some([])
}

test "a game may need the widest window" {
  expect sample_game(lane(20, false)) is some(moves) and moves.size > 30
}

// From h10, the edge is seven steps away to the west or the south, and farther any other way.
test "the goat heads for the field's edge, and not for the rim of the window" {
  field = with_goat(open_field(17, 17), Cell { row: 9, x: 15 })
  expect sample_game(field) is some([_, "g10" | "h11" | "i11", ..])
}

test "a sample game is legal, and ends with the goat penned" (seed: u64) {
  var game = Game { field: scattered(seed, 13, 20, 50) }, solver = Solver(game.field, plenty)
  moves = solver.play_out() else return
  for move in moves { game.play(move) }
  expect game.field.is_penned()
}

// Works inward from the whole edge, and knows nothing of windows.
fn steps_to_edge(field: Field) -> Int {
  var reached = cells_of(field).filter(cell => field.is_open(cell) and field.is_edge(cell))
  var steps = 0, done = 0
  while not reached.has(field.goat) {
    ring = reached.keys()[done..]
    if ring.is_empty() { panic("the goat is penned") }
    for cell in ring {
      reached.extend(cell.neighbors().filter(next => field.is_open(next)))
    }

    (steps, done) = (steps + 1, done + ring.size)
  }

  steps
}

test "on a field of any size, each of the goat's steps brings it one nearer to the edge" {
  var steps = 0
  for seed in 0..60 {
    whole = scattered(u64(seed), 7 + seed % 30, 15 + seed % 4 * 5, 40)
    gap = Cell { row: 4, x: 2 * (seed % 7) }
    var game = Game { field: if gap == whole.goat { whole } else { with_gaps(whole, [gap]) } }
    if game.field.has_escaped() { continue }

    var solver = Solver(copy game.field, plenty)
    for move in solver.play_out() else [] {
      before = copy game
      game.play(move)
      if before.turn == :goat {
        expect steps_to_edge(game.field) == steps_to_edge(before.field) - 1
        steps += 1
      }
    }
  }

  expect steps > 200
}

test "the flood finds a route just when the goat isn't penned" (seed: u64) {
  field = scattered(seed, 11, 45, 70)
  window = Window<11>(field)
  var router = Router { exits: window.exits, around: mask.neighbor_table<11>() }
  var route = cells_in(window, router.shortest_route(window.goat, window.open))
  expect route.is_empty() == field.is_penned()

  var here = field.goat
  while not route.is_empty() {
    [step] = here.neighbors().filter(cell => route.has(cell)) else panic("a route has one way on")
    expect not field.is_edge(here) and field.is_open(step)
    _ = route.swap_remove(step)
    here = step
  }

  expect field.is_penned() or field.is_edge(here)
}
