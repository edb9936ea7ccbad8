// Reads and draws fields, and names their cells.
import ./field { Field, Ground }
import ./grid { Cell, Grid }

const letters = ascii_set_where(c => c is 'a'..='z')

pub table Problem | message: Str {
  unknown_symbol  | "draw an open cell as ., a fence as # and the goat as G, with spaces between"
  out_of_line     | "put a space between cells, and shift each row one character from the row above"
  second_goat     | "there's more than one goat"
}

// Lines and characters are counted from 1.
pub type DrawingError = no_goat | mistake(line: Int, character: Int, Problem)

// Reads a drawing. It skips blank lines, and comments that begin with //.
pub fn parse(drawing: Str) -> Field {
  var rows = List<List<Ground>>(), first: Cell? = none, goat: Cell? = none
  var left = drawing.size, right = 0
  for index, line in drawing.lines() {
    content = line.cut_text("//").0
    if content.is_blank() { continue }
    var row = List.filled(content.size, Ground.outside)
    for x, symbol in content.bytes {
      if symbol == ' ' { continue }
      cell = Cell { row: rows.size, x }
      if problem_with(cell, symbol, first, goat) is some(problem) {
        fail DrawingError.mistake(index + 1, x + 1, problem)
      }

      if first is none { first = cell }
      if symbol == 'G' { goat = cell }
      row[x] = if symbol == '#' { :fenced } else { :open }
      (left, right) = (min(left, x), max(right, x))
    }

    row.truncate(content.trim_end().size)
    rows.push(row)
  }

  // The cells are moved left, so that indenting a whole drawing doesn't change their names.
  drawn = goat else fail DrawingError.no_goat
  for edit row in rows { row.remove_range(0, left) }
  Field {
    width: right - left + 1,
    ground: Grid { rows },
    goat: Cell { ..drawn, x: drawn.x - left },
  }
}

inline fn problem_with(cell: Cell, symbol: u8, first: Cell?, goat: Cell?) -> Problem? {
  if symbol is not '.' | '#' | 'G' { return :unknown_symbol }
  if first is some(start) and (cell.row + cell.x - start.x) % 2 != 0 { return :out_of_line }
  if symbol == 'G' and goat is not none { return :second_goat }
  none
}

// Names a cell as a spreadsheet would, such as f6.
pub fn name(cell: Cell) -> Text {
  var text = ""
  add_name(edit text, cell)
  text
}

pub fn add_name(edit text: Text, cell: Cell) {
  add_column_name(edit text, cell.x / 2)
  text.add_int(cell.row + 1)
}

// Finds the cell that has this name, in upper or lower case.
pub fn cell_named(field: Field, wanted: Str) -> Cell? {
  lower = wanted.lower_ascii()
  number = try lower[lower.skip(0, letters)..].parse_digits(10)
  row = try Size.of(number)
  for x in 0..field.width {
    cell = Cell { row: row - 1, x }
    if field.has(cell) and name(cell) == lower { return cell }
  }

  none
}

fn add_column_name(edit text: Text, column: Size) {
  if column >= 26 { add_column_name(edit text, column / 26 - 1) }
  text.push(u8('a' + column % 26))
}

// Draws the field with the names of its rows and columns. `mark` gives each open cell's symbol.
pub fn draw(field: Field, mark: fn(Cell) -> u8) -> Text {
  claim every cell: Cell {
    if field.ground.get(cell) is some(ground) {
      symbol_at(result, field, cell) == symbol_for(field, cell, ground, mark)
    }
  }

  margin = "{field.height()}".size
  var text = column_headings(field.width.ceil_div(2), margin + 2)
  spec top = text.size
  for row, line in field.ground.rows {
    invariant text.size == top + size_of_rows(field, row)
      and is_drawn_up_to(text, top, field, mark, row, 0)

    text.add("\n{"{row + 1}".pad_start(margin)}  ")
    for x, ground in line {
      invariant text.size == top + place_of(field, Cell { row, x })
        and is_drawn_up_to(text, top, field, mark, row, x)

      cell = Cell { row, x }
      text.push(match ground {
        :outside => ' '
        :fenced => '#'
        :open => if cell == field.goat { 'G' } else { mark(cell) }
      })
    }
  }

  text
}

// Reads a cell's symbol off a map, whose rows come last.
pub spec fn symbol_at(map: [u8], field: Field, cell: Cell) -> u8? {
  opaque

  map.get(map.size - size_of_rows(field, field.ground.rows.size) + place_of(field, cell))
}

spec fn symbol_for(field: Field, cell: Cell, ground: Ground, mark: fn(Cell) -> u8) -> u8 {
  if ground == :outside {
    ' '
  } else if ground == :fenced {
    '#'
  } else if cell == field.goat {
    'G'
  } else {
    mark(cell)
  }
}

spec fn place_of(field: Field, cell: Cell) -> Int {
  size_of_rows(field, cell.row) + size_of_label(field, cell.row) + cell.x
}

spec fn size_of_rows(field: Field, rows: Int) -> Int {
  claim result >= 0

  if not (0 < rows <= field.ground.rows.size) { return 0 }
  size_of_rows(field, rows - 1) + size_of_label(field, rows - 1) + field.ground.rows[rows - 1].size
}

// A line break, the row's number and two spaces.
spec fn size_of_label(field: Field, row: Int) -> Int {
  max(signed_decimal(row + 1).size, signed_decimal(field.ground.rows.size).size) + 3
}

spec fn is_drawn_up_to(
  text: [u8],
  top: Int,
  field: Field,
  mark: fn(Cell) -> u8,
  row: Int,
  x: Int,
) -> Bool {
  every cell: Cell {
    if field.ground.get(cell) is some(ground)
        and (cell.row < row or (cell.row == row and cell.x < x)) {
      text.get(top + place_of(field, cell)) == symbol_for(field, cell, ground, mark)
    }
  }
}

// A name of several letters is written downward, so that it fits above its column.
fn column_headings(columns: Size, indent: Size) -> Text {
  var heading = "", text = ""
  add_column_name(edit heading, columns - 1)
  for from_end in reverse 1..=heading.size {
    text.add(" ".repeat(indent - 1))
    for column in 0..columns {
      heading.clear()
      add_column_name(edit heading, column)
      text.push(' ')
      text.push(if from_end <= heading.size { heading[heading.size - from_end] } else { ' ' })
    }

    if from_end > 1 { text.push('\n') }
  }

  text
}
