import ./drawing { parse }

test "a ring of fences pens the goat, however much room is inside" {
  expect parse(" # #\n# G #\n # #").is_penned()
  expect parse(" # # #\n# G . #\n # # #").is_penned()
}

test "one gap is a way out, in any direction" {
  ring = parse(" # #\n# G #\n # #")
  var field = copy ring
  field.ground.set(ring.goat.neighbors()[each(0..6)], :open)
  expect not field.is_penned() and not field.has_escaped()
}

test "a way out may begin by leading away from the exit" {
  winding = """
    # # # # #
     # . . . #
    # . # # . #
     # G # . #
    # # # . #
    """
  expect not parse(winding).is_penned()
  expect parse(winding.replace("# . . . #", "# . # . #")).is_penned()
}

test "a goat on the edge has escaped, even with fences all around it" {
  field = parse("G #\n # #")
  expect field.has_escaped() and not field.is_penned()
}
