import ./drawing { name, parse }
import ./samples { cells_in }
import ./window { Window }

// Returns the names of the useful steps, and of all the useful cells.
fn prospects_in(picture: Str) -> (Text, Text) {
  window = Window<11>(parse(picture))
  cells = useful_cells(window.goat, window.open, window.exits)
  steps = cells.within(Mask<11>.of(window.goat).neighbors())
  (names(window, steps), names(window, cells))
}

fn names(window: Window<11>, cells: Mask<11>) -> Text {
  cells_in(window, cells).map(cell => name(cell)).join(" ")
}

test "a corridor is no use, since one fence shuts it" {
  expect prospects_in(" # # # #\n# G . . .\n # # # #") == ("", "")
}

test "a step with two exits ahead is kept, and a dead end isn't" {
  expect prospects_in(" # # # # .\n# . G . . .\n # # # # #") == ("", "")
  expect prospects_in(" # # # .\n# . G . .\n # # # #") == ("d2", "d1 d2 e2")
}

test "an exit beside the goat is kept, and doesn't count for another step" {
  expect prospects_in(" # . .\n# G . .\n # # #") == ("b1 c2", "b1 c1 c2 d2")
  expect prospects_in(" # . #\n# G . .\n # # #") == ("b1", "b1")
}
