// Reads and draws fields, and names their cells.
import ./field { Cell, Field }

const letters = ascii_set_where(c => c is 'a'..='z')

pub table Problem | message: Str {
  unknown_symbol  | "draw an open cell as ., a fence as # and the goat as G, with spaces between"
  out_of_line     | "put a space between cells, and shift each row one character from the row above"
  second_goat     | "there's more than one goat"
}

// Lines and characters are counted from 1.
pub type DrawingError = no_goat | mistake(line: Int, character: Int, Problem)

// Reads a drawing. It skips blank lines, and comments that begin with //.
pub fn parse(drawing: Str) -> Field {
  var marks = List<(Cell, u8)>(), height = 0, goat: Cell? = none
  for index, line in drawing.lines() {
    content = line.cut_text("//").0
    if content.is_blank() { continue }
    for x, symbol in content.bytes {
      if symbol == ' ' { continue }
      cell = Cell { row: height, x }
      if problem_with(cell, symbol, marks.first()?.0, goat) is some(problem) {
        fail DrawingError.mistake(index + 1, x + 1, problem)
      }

      if symbol == 'G' { goat = cell }
      marks.push((cell, symbol))
    }

    height += 1
  }

  without_margin(marks, height, goat else fail DrawingError.no_goat)
}

fn problem_with(cell: Cell, symbol: u8, first: Cell?, goat: Cell?) -> Problem? {
  if symbol is not '.' | '#' | 'G' { return :unknown_symbol }
  if first is some(start) and (cell.row + cell.x - start.x) % 2 != 0 { return :out_of_line }
  if symbol == 'G' and goat is not none { return :second_goat }
  none
}

// Moves the cells left, so that indenting a whole drawing doesn't change their names.
fn without_margin(marks: [(Cell, u8)], height: Size, goat: Cell) -> Field {
  var left = goat.x, right = goat.x
  for (cell, _) in marks { (left, right) = (min(left, cell.x), max(right, cell.x)) }

  var cells = Set<Cell>(), fences = Set<Cell>()
  for (drawn, symbol) in marks {
    cell = Cell { ..drawn, x: drawn.x - left }
    cells.add(cell)
    if symbol == '#' { fences.add(cell) }
  }

  Field { height, width: right - left + 1, cells, fences, goat: Cell { ..goat, x: goat.x - left } }
}

// Names a cell as a spreadsheet would, such as f6.
pub fn name(cell: Cell) -> Text { "{column_name(cell.x / 2)}{cell.row + 1}" }

// Finds the cell that has this name, in upper or lower case.
pub fn cell_named(field: Field, wanted: Str) -> Cell? {
  lower = wanted.lower_ascii()
  number = try lower[lower.skip(0, letters)..].parse_digits(10)
  row = try Size.of(number)
  for x in 0..field.width {
    cell = Cell { row: row - 1, x }
    if field.cells.has(cell) and name(cell) == lower { return cell }
  }

  none
}

fn column_name(column: Size) -> Text {
  letter = Char(u8('a' + column % 26))
  if column < 26 { "{letter}" } else { "{column_name(column / 26 - 1)}{letter}" }
}

// Draws the field with the names of its rows and columns. `mark` gives each open cell's symbol.
pub fn draw(field: Field, mark: fn(Cell) -> u8) -> Text {
  margin = "{field.height}".size
  var lines = column_headings(field.width.ceil_div(2)).map(line => " ".repeat(margin + 2) + line)
  first_row = lines.size
  for row in 0..field.height { lines.push("{row + 1}".pad_start(margin)) }
  for cell in field.cells {
    edit line = lines[first_row + cell.row]
    line.add(" ".repeat(margin + 2 + cell.x - line.size))
    symbol = if cell == field.goat { 'G' } else if field.is_open(cell) { mark(cell) } else { '#' }
    line.push(symbol)
  }

  lines.join("\n")
}

// A name of several letters is written downward, so that it fits above its column.
fn column_headings(columns: Size) -> List<Text> {
  depth = column_name(columns - 1).size
  names = List.filled_by(columns, column => column_name(column).pad_start(depth))
  List.filled_by(depth, level => names.map(each => "{Char(each[level])}").join(" "))
}
