test "a grid has nothing beyond the ends of its rows" {
  grid = Grid { rows: [[1, 2], [3]] }
  expect grid.get(Cell { row: 0, x: 1 }) == 2 and grid.find(3) == Cell { row: 1, x: 0 }
  (row, x) = each((-1, 0), (0, -1), (0, 2), (1, 1), (2, 0))
  expect grid.get(Cell { row, x }) is none
}

test "every place with a value is found, in reading order" {
  grid = Grid { rows: [[1, 2, 1], [], [1]] }
  expect grid.find_all(1) == [Cell { row: 0, x: 0 }, Cell { row: 0, x: 2 }, Cell { row: 2, x: 0 }]
  expect grid.find_all(3).is_empty()
}

test "a patch agrees with the built-in Set" (places: List<(u8, u8)>) {
  corner = Cell { row: 5, x: 7 }
  var patch = Patch(corner), cells = Set<Cell>()
  for (row, x) in places {
    cell = Cell { row: corner.row + row % 32, x: corner.x + x % 64 }
    patch.add(cell)
    cells.add(cell)
  }

  expect patch.cells() == cells.keys().sorted_by(cell => (cell.row, cell.x))
  for row in 0..40 {
    for x in 0..75 {
      expect patch.has(Cell { row, x }) == cells.has(Cell { row, x })
    }
  }
}
