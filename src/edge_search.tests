import ./drawing { parse }
import ./field { Field }
import ./model
import ./samples { clearing, open_edge_cells, open_field, walled, with_fence }
import ./window { Window }

fn wins_on(field: Field, left: FenceCount, max_positions: Size = 100_000) -> Bool {
  window = Window<11>(field)
  var search = EdgeSearch(window.goat, window.open, window.exits), budget = Budget(max_positions)
  search.wins(window.goat, window.open.plus(window.goat), left, edit budget)
}

test "it needs a fence for each open exit" {
  field = parse("# # # # # # #\n . . . G . . .\n# # # # # # #")
  expect wins_on(field, 2) and not wins_on(field, 1)
}

test "a goat that's beside an exit isn't stopped, and one that has none is" {
  expect not wins_on(parse(" # . #\n# G . #\n # # #"), 9)
  expect wins_on(parse(" # # #\n# G . #\n # # #"), 0)
}

// The one search is asked about each fence, so what it remembers of one mustn't spoil the next.
test "after any first fence, it wins just if the model does" {
  var counts = [0; 2]
  for seed in 0..40 {
    field = walled(u64(seed), 6 + seed % 2, 5 + seed % 5)
    window = Window<11>(field)
    var search = EdgeSearch(window.goat, window.open, window.exits), budget = Budget(100_000)
    window.open.for_each(fence => {
      wins = search.wins(window.goat, window.open.minus(fence).plus(window.goat), 9, edit budget)
      expect wins == model.goat_loses_at_edge(with_fence(field, window.cell_at(fence)))
      counts[Int(wins)] += 1
    })
  }

  expect counts.all(count => count >= 200)
}

test "each of its wins is one by the rules, with a fence for each open exit" {
  var wins = 0
  for seed in 0..150 {
    field = clearing(u64(seed), 7 + seed % 7)
    left = open_edge_cells(field).size
    if not wins_on(field, left) { continue }
    expect model.goat_loses(field, left)
    wins += 1
  }

  expect wins >= 10
}

test "a search that runs out of positions has no answer" {
  expect wins_on(open_field(11, 11), 40, 20) fails _
}
