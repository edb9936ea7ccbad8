import ./samples { cells_of, fences_of }

const hexagon = """
  // A comment, and then a blank line.

      . . #
     . . . .  // Another comment.
    # . G . .
     . . . .
      . . .
  """

test "a drawing is read, and drawn again with its names" {
  field = parse(hexagon)
  expect cells_of(field).size == 19 and name(field.goat) == "c3"
  expect fences_of(field).map(cell => name(cell)) == ["d1", "a3"]
  expect draw(field, _ => '.') == """
       a b c d e
    1    . . #
    2   . . . .
    3  # . G . .
    4   . . . .
    5    . . .
    """
}

test "the edge is the cells that lack a neighbor, even beside a hole" {
  field = parse(hexagon)
  expect cells_of(field).count(cell => field.is_edge(cell)) == 12

  ring = parse(hexagon.replace("G .", "G  "))
  expect ring.is_edge(ring.goat)
}

test "line endings and indentation make no difference" {
  expect parse("   . G\r\n  . #\r\n") == parse(" . G\n. #")
}

test "a mistake is reported with its place" {
  expect parse("") fails :no_goat
  expect parse(". .\n . #") fails :no_goat
  expect parse("\n. G x") fails :mistake(2, 5, :unknown_symbol)
  expect parse("\t. G") fails :mistake(1, 1, :unknown_symbol)
  expect parse(".G") fails :mistake(1, 2, :out_of_line)
  expect parse(". G\n. .") fails :mistake(2, 1, :out_of_line)
  expect parse(". G\n G .") fails :mistake(2, 2, :second_goat)
}

test "columns after z have longer names" {
  expect [0, 25, 26, 701, 702].map(column => name(Cell { row: 0, x: 2 * column }))
    == ["a1", "z1", "aa1", "zz1", "aaa1"]
  lines = draw(parse(". ".repeat(27) + "G"), _ => '.')
  expect lines.lines().map(line => line.last_bytes(5)) == ["  a a", "z a b", ". . G"]
}

test "every cell is found by its name, and nothing else is" {
  field = parse(hexagon)
  for cell in cells_of(field) { expect cell_named(field, name(cell).upper_ascii()) == cell }
  wrong = each("", "c", "3", "a1", "c0", "c6", "c3x", "é3", "c99999999999999999999")
  expect cell_named(field, wrong) is none
}

type Symbol = open | fence | goat | space | newline

test "any text is either refused or drawn" (symbols: List<Symbol>) {
  field = parse(
    symbols.map(symbol => [". ", "# ", "G ", " ", "\n"][Int(symbol)]).join("")
  ) catch _ {
    return
  }

  expect draw(field, _ => '.').count(".") == symbols.count(symbol => symbol == :open)
}
