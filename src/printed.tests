// Writes the command's input and reads its output as an author would. So that the tests don't share
// its mistakes, this uses none of the code that reads drawings, names cells or draws maps.
import ./field { Field }
import ./grid { Cell }
import ./samples { cells_of }

pub fn drawing_of(field: Field) -> Text {
  var text = ""
  for row, line in field.ground.rows {
    for x, ground in line {
      text.add(if Cell { row, x } == field.goat { "G" } else { [" ", ".", "#"][Int(ground)] })
    }

    text.add("\n")
  }

  text
}

pub fn name_of(cell: Cell) -> Text { "{Char(u8('a' + cell.x / 2))}{cell.row + 1}" }

pub type Marks = Map<Cell, u8>

// A map has a line of column names, and then each row after its number and two spaces.
pub fn marks_on(map: Str, field: Field) -> Marks {
  (lines, margin) = (map.lines(), "{field.height()}  ".size)
  expect lines.size == 1 + field.height()
  Map.of(cells_of(field).keys(), cell => (cell, lines[1 + cell.row][margin + cell.x]))
}

// A report's first map is the paragraph after its verdict.
pub fn first_marks(report: Str, field: Field) -> Marks {
  marks_on(report.split_text("\n\n").list()[1], field)
}

pub fn positions_in(output: Str) -> Int {
  (_, some(rest)) = output.cut_text("\nSearched ") else panic("the report has no count")
  rest.cut(' ').0.replace(",", "").to_int() else panic("the count isn't a number")
}
