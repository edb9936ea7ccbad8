import ./drawing { parse }
import ./samples { cells_in, cells_of, legal_fences, open_field, scattered }

test "a field that fits is copied whole" (seed: u64) {
  field = scattered(seed, 11, 20, 20)
  window = Window<11>(field)
  expect window.cell_at(window.goat) == field.goat and window.false_exits.is_empty()
  expect cells_in(window, window.exits) == cells_of(field).filter(cell => field.is_edge(cell))
  expect cells_in(window, window.open) == Set.of(legal_fences(field))
}

test "a field fits whichever of its rows are shifted" {
  rows = " " + ". ".repeat(11) + "\n" + ". ".repeat(11) + "\n"
  window = Window<11>(parse(rows.repeat(5) + " " + ". ".repeat(10) + "G"))
  expect window.open.count() == 120 and window.exits.count() == 40
  expect window.false_exits.is_empty()
}

test "the rim of a window on a larger field is made of false exits" {
  window = Window<11>(open_field(20, 20))
  expect window.false_exits.count() == 40 and window.exits == window.false_exits
  expect window.bit_of(Cell { row: 0, x: 0 }) is none
}

test "from any cell that isn't an exit, the shifts lead to its neighbors" (seed: u64) {
  field = scattered(seed, 14, 0, 0)
  window = Window<11>(field)
  expect not window.exits.has(window.goat)
  window.open.plus(window.goat).without(window.exits).for_each(bit => {
    expect cells_in(window, Mask<11>.of(bit).neighbors()) == Set.of(window.cell_at(bit).neighbors())
  })
}

test "a space between two cells has no bit" {
  field = open_field(5, 5)
  window = Window<11>(field)
  expect window.bit_of(field.goat) == window.goat
  expect window.bit_of(Cell { ..field.goat, x: field.goat.x + each(-1, 1) }) is none
}
