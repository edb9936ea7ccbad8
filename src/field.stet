// The field and the rules of the game, written plainly. Nothing here has to be fast.

// A cell's place in the author's drawing. `x` counts characters, so it's 2 more for the next cell
// in a row, and 1 more or less for the cells that touch it in the rows above and below.
pub data Cell { row: Int, x: Int }

pub fn Cell.neighbors(self) -> [Cell; 6] {
  [
    Cell { row: @row, x: @x + 2 },
    Cell { row: @row + 1, x: @x + 1 },
    Cell { row: @row + 1, x: @x - 1 },
    Cell { row: @row, x: @x - 2 },
    Cell { row: @row - 1, x: @x - 1 },
    Cell { row: @row - 1, x: @x + 1 },
  ]
}

// Every cell has a row in 0..height and an x in 0..width. `cells` is in reading order, and includes
// the fenced cells and the goat's.
pub data Field { height: Size, width: Size, cells: Set<Cell>, fences: Set<Cell>, goat: Cell }

pub fn Field.is_open(self, cell: Cell) -> Bool { @cells.has(cell) and not @fences.has(cell) }

pub fn Field.is_edge(self, cell: Cell) -> Bool {
  cell.neighbors().any(neighbor => not @cells.has(neighbor))
}
