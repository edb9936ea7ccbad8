// Fields for the tests of several modules.
import random
import ./drawing
import ./field { Cell, Field }

// An open field whose second row is shifted right. The goat is in the middle.
pub fn open_field(rows: Size, columns: Size) -> Field {
  var cells = Set<Cell>()
  for row in 0..rows {
    for column in 0..columns { cells.add(Cell { row, x: 2 * column + row % 2 }) }
  }

  goat = Cell { row: rows / 2, x: columns / 2 * 2 + rows / 2 % 2 }
  Field { height: rows, width: 2 * columns, cells, fences: Set(), goat }
}

// Puts the goat on any inland cell, and fences about the given percentages of the others.
pub fn scattered(seed: u64, side: Size, inland_percent: Int, edge_percent: Int) -> Field {
  var rng = random.new(seed), field = open_field(side, side)
  inland = field.cells.keys().filter(cell => not field.is_edge(cell))
  field.goat = inland[rng.below(inland.size)]
  for cell in field.cells.keys() {
    percent = if field.is_edge(cell) { edge_percent } else { inland_percent }
    if cell != field.goat and rng.below(100) < percent { field.fences.add(cell) }
  }

  field
}

pub fn with_fence(field: Field, cell: Cell) -> Field {
  Field { ..field, fences: field.fences.union(Set.of([cell])) }
}

pub fn with_goat(field: Field, cell: Cell) -> Field { Field { ..field, goat: cell } }

// Fences everything but the goat's cell and the given ones.
pub fn with_only(field: Field, open: Set<Cell>) -> Field {
  Field { ..field, fences: field.cells.filter(cell => cell != field.goat and not open.has(cell)) }
}

// A lane along the top edge, in which each step threatens a new exit, and so forces the next fence.
// The goat starts at the left, and gets out if the far end is open.
pub fn lane(length: Size, is_open_at_end: Bool) -> Field {
  top = "# # " + ". ".repeat(length + 1)
  middle = " # G " + ". ".repeat(length) + if is_open_at_end { "." } else { "#" }
  drawing.parse([top, middle, "# ".repeat(length + 3)].join("\n"))
}
