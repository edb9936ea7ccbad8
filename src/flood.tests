import ./drawing { name, parse }
import ./window { Window }

// Returns the names of the steps in order, and of the cells in reading order.
fn prospects_in(picture: Str) -> (Text, Text) {
  window = Window<11>(parse(picture))
  found = prospects(window.goat, window.open, window.exits)
  steps = List.filled_by(found.steps.size, i => name(window.cell_at(found.steps.at(i))))
  (steps.join(" "), window.cells_of(found.cells).map(cell => name(cell)).join(" "))
}

test "a corridor is no use, since one fence shuts it" {
  expect prospects_in(" # # # #\n# G . . .\n # # # #") == ("", "")
}

test "a step with two exits ahead is kept, and a dead end isn't" {
  expect prospects_in(" # # # # .\n# . G . . .\n # # # # #") == ("", "")
  expect prospects_in(" # # # .\n# . G . .\n # # # #") == ("d2", "d1 d2 e2")
}

test "an exit beside the goat comes first, and doesn't count for another step" {
  expect prospects_in(" # . .\n# G . .\n # # #") == ("b1 c2", "b1 c1 c2 d2")
  expect prospects_in(" # . #\n# G . .\n # # #") == ("b1", "b1")
}

test "the step that's nearest to an exit comes first" {
  picture = """
    # . . # # # #
     # . . . . # #
    # # . . . . #
     # # # G . . #
    # # # . # # #
     # # . . # # #
    """
  expect prospects_in(picture).0 == "d5"
  expect prospects_in(picture.replace("# . . # # # #", ". . . . . . .")).0 == "d5 d3 e3"
}

test "promoting a step keeps the others in order" {
  var steps = Steps { bits: [1, 2, 3, 4, 0, 0], size: 4 }
  steps.promote(2)
  expect steps.bits[..4] == [3, 1, 2, 4]
}
