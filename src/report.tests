import ./drawing { parse }
import ./game { Turn }
import ./grid { Cell }
import ./samples { lane, open_field, paddock, plenty, with_fence }

const usual = Request { max_positions: plenty }
const with_zones = Request { ..usual, shows_zones: true }
const small_hexagon = """
    . . .
   . . . .
  . . G . .
   . # # .
    . . .
  """

fn solve_field(field: Field, request: Request) -> Report { solve(Game { field }, request) }

test "a winnable level lists its winning fences" {
  expect solve_field(paddock(), usual).text == """
    winnable: the goat can be penned, starting with 1 of the 29 fences

       a b c d e f g
    1     . . . .
    2    . . # . .
    3   # # . . * .
    4  . . . G . . .
    5   . # . . . .
    6    . . # # #
    7     . . . .

    Winning fences (*): e3

    A sample game, with each fence and the goat's step after it:
      e3,c3 c2,d3 e2,e4 f4,e5 f5,d5 c5,d4 b4

       a b c d e f g
    1     . . . .
    2    . # # # .
    3   # # . . # .
    4  . # . G . # .
    5   . # # . . #
    6    . . # # #
    7     . . . .

    Searched 22 positions, and had to try 4 of the 29 fences.
    """
}

test "an unwinnable level shows the goat's answers, and their zones if asked" {
  field = parse(". # #\n # G .\n. # .")
  expect solve_field(field, with_zones).text == """
    unwinnable: the goat has an answer to every fence

       a b c
    1  1 # #
    2   # G 2
    3  1 # 1

    The goat's answers, by the number on the cell that's fenced:
      1: step to c2 (3 fences)
      2: step to c3 (1 fence)

    A step to c2 escapes as long as this zone (o) is open:

       a b c
    1  . # #
    2   # G o
    3  . # .

    A step to c3 escapes as long as this zone (o) is open:

       a b c
    1  . # #
    2   # G .
    3  . # o

    Searched 2 positions, and had to try 1 of the 4 fences.
    """
}

test "an escape that two windows both find is shown once" {
  field = parse("""
    . # # . . . # . . . # #
     . . . . . . G # . . # .
    # . . # . . . . . . . #
     . . # . . # . # . . . .
    """)
  expect solve_field(field, with_zones).text == """
    unwinnable: the goat has an answer to every fence

       a b c d e f g h i j k l
    1  6 # # 6 6 6 # 4 6 6 # #
    2   6 6 6 6 6 6 G # 6 6 # 6
    3  # 6 6 # 6 6 6 6 6 6 6 #
    4   6 6 # 6 6 # 6 # 6 6 6 6

    The goat's answers, by the number on the cell that's fenced:
      4: step to f2 (1 fence)
      6: step to h1 (33 fences)

    A step to h1 escapes as long as this zone (o) is open:

       a b c d e f g h i j k l
    1  . # # . . . # o . . # #
    2   . . . . . . G # . . # .
    3  # . . # . . . . . . . #
    4   . . # . . # . # . . . .

    A step to f2 escapes as long as this zone (o) is open:

       a b c d e f g h i j k l
    1  . # # . o o # . . . # #
    2   . . . . o o G # . . # .
    3  # . . # o . . . . . . #
    4   . . # o o # . # . . . .

    Searched 13 positions, and had to try 1 of the 34 fences.
    """
}

test "a step is shown with each of its zones" {
  expect solve_field(parse(small_hexagon), with_zones).text == """
    unwinnable: the goat has an answer to every fence

       a b c d e
    1    6 6 5
    2   5 6 5 5
    3  5 5 G 5 5
    4   5 # # 5
    5    5 5 5

    The goat's answers, by the number on the cell that's fenced:
      5: step to b2 (13 fences)
      6: step to c2 (3 fences)

    A step to b2 escapes as long as this zone (o) is open:

       a b c d e
    1    o o .
    2   . o . .
    3  . . G . .
    4   . # # .
    5    . . .

    A step to c2 escapes as long as this zone (o) is open:

       a b c d e
    1    . o o
    2   . . o .
    3  . . G . .
    4   . # # .
    5    . . .

    A step to c2 escapes as long as this zone (o) is open:

       a b c d e
    1    . . o
    2   . . o o
    3  . . G . .
    4   . # # .
    5    . . .

    Searched 6 positions, and had to try 2 of the 16 fences.
    """
}

test "a winnable level shows the zones that answer its other fences, after the sample game" {
  field = paddock()
  (before, some(last_line)) = solve_field(field, usual).text.cut_last('\n') else panic("one line")
  zones = """
    A step to d3 escapes as long as this zone (o) is open:

       a b c d e f g
    1     . . o o
    2    . . # o o
    3   # # . o o o
    4  . . . G . . .
    5   . # . . . .
    6    . . # # #
    7     . . . .

    A step to e4 escapes as long as this zone (o) is open:

       a b c d e f g
    1     . . . .
    2    . . # . o
    3   # # . . o o
    4  . . . G o o o
    5   . # . . . o
    6    . . # # #
    7     . . . .

    A step to e4 escapes as long as this zone (o) is open:

       a b c d e f g
    1     . . o o
    2    . . # o o
    3   # # . . o .
    4  . . . G o o o
    5   . # . . . o
    6    . . # # #
    7     . . . .

    A step to e4 escapes as long as this zone (o) is open:

       a b c d e f g
    1     . . o o
    2    . . # o .
    3   # # . . o o
    4  . . . G o o o
    5   . # . . . o
    6    . . # # #
    7     . . . .
    """
  expect solve_field(field, with_zones).text == "{before}\n{zones}\n\n{last_line}"
}

test "a goat that's to move and gets away has its zone shown" {
  var game = Game { field: parse(small_hexagon) }
  game.play(Cell { row: 1, x: 5 })
  expect solve(game, with_zones).text == """
    unwinnable: the goat gets away by stepping to b3

    A step to b3 escapes as long as this zone (o) is open:

       a b c d e
    1    . . .
    2   o . # .
    3  o o G . .
    4   . # # .
    5    . . .
    """
}

test "a game that's over needs no search" {
  request = Request { max_positions: 0 }
  expect solve_field(parse(" # #\n# G #\n # #"), request).text
    .starts_with("winnable: the goat is penned\n")
  expect solve_field(parse("G"), request).text.starts_with("unwinnable: the goat is on the edge")
}

test "a goat that can't win is only called penned once its last path is shut" {
  text = solve_field(parse(" # # # #\n# G . . .\n # # # #"), usual).text
  expect text.starts_with("winnable: the goat can be penned") and text.contains("(*): any\n")
}

test "an undecided level says why" {
  cut_short = solve_field(open_field(11, 11), Request { max_positions: 100 })
  expect cut_short.verdict == :undecided and cut_short.text.starts_with("undecided: ")
  expect cut_short.text.contains("(?): 120 fences. The search reached its limit")
  expect solve_field(lane(40, true), usual).text
    .contains("(?): 1 fence. The goat can run out of the 31 by")
}

test "a list of winning fences that's unfinished says so" {
  text = solve_field(paddock(), Request { max_positions: 12 }).text
  expect text.starts_with("winnable: the goat can be penned, starting with at least 1 of")
  expect text.contains("Still undecided") and text.contains("There's no sample game")
}

test "with the goat to move, the verdict is about its next step" {
  game = Game { field: parse(" # . #\n# G . #\n # # #"), turn: :goat }
  expect solve(game, usual).text.starts_with("unwinnable: the goat gets away by stepping to b1\n")
  expect solve(game, Request { max_positions: 0 }).verdict == :undecided
  expect solve(Game { field: parse(" # # # #\n# G . . .\n # # # #"), turn: :goat }, usual).verdict
    == :winnable

  too_long = with_fence(lane(40, true), Cell { row: 0, x: 4 })
  expect solve(Game { field: too_long, turn: :goat }, usual).verdict == :undecided
}

test "par may be known though its best play depends on an edge that's out of sight" {
  var field = open_field(60, 60)
  for cell in field.goat.neighbors()[1..] { field = with_fence(field, cell) }
  text = solve_field(field, Request { ..usual, finds_par: true }).text
  expect text.starts_with("winnable: par is 1\n\n") and text.contains("Still undecided (?)")
  expect text.ends_with(
    "no sample game, since the goat can run out of the cells that are searched."
  )
}

test "a limited game has its zones shown as holding out, with either side to move" {
  for turn in Turn.all {
    text = solve(Game { field: paddock(), turn, allowance: 3 }, with_zones).text
    expect text.contains("holds out as long as this zone (o) is open")
    expect not text.contains("escapes") and not text.contains("gets away")
  }
}
