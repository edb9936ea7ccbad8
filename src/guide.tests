import ./drawing { name, parse }
import ./window { Window }

fn steps_in(picture: Str, heading: Direction) -> Text {
  window = Window<11>(parse(picture))
  viable = flood.viable(window.open, window.exits)
  guide = Guide(window.goat, window.open, window.exits)
  var steps = guide.steps_onward(window.goat, heading, viable), names = List<Text>()
  while steps.pop_front() is some(direction) {
    names.push(name(window.cell_at(window.goat + mask.offset<11>(direction))))
  }

  names.join(" ")
}

test "only viable steps are listed, and the nearest to an exit comes first" {
  picture = """
    # . . # # # #
     # . . . . # #
    # # . . . . #
     # # # G . . #
    # # # . # # #
     # # . . # # #
    """
  expect steps_in(picture, 2) == "d5" and steps_in(picture, 5) == ""
  expect steps_in(picture.replace("# . . # # # #", ". . . . . . ."), 5) == "e3 d3"
  expect steps_in(" # . .\n# G . .\n # # #", 0) == "b1 c2"
}
