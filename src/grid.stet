// A value for each place in a drawing.

// A cell's place in the author's drawing. `x` counts characters, so it's 2 more for the next cell
// in a row, and 1 more or less for the cells that touch it in the rows above and below.
pub data Cell { row: Int, x: Int }

pub inline fn Cell.neighbors(self) -> [Cell; 6] {
  [
    Cell { row: @row, x: @x + 2 },
    Cell { row: @row + 1, x: @x + 1 },
    Cell { row: @row + 1, x: @x - 1 },
    Cell { row: @row, x: @x - 2 },
    Cell { row: @row - 1, x: @x - 1 },
    Cell { row: @row - 1, x: @x + 1 },
  ]
}

// Each row is only as long as its line of the drawing.
pub data Grid<T> { rows: List<List<T>> }

pub inline fn Grid.get<T: Plain>(self, cell: Cell) -> T? {
  if 0 <= cell.row < @rows.size and 0 <= cell.x < @rows[cell.row].size {
    @rows[cell.row][cell.x]
  } else {
    none
  }
}

pub inline fn Grid.set<T: Plain + Equal>(edit self, cell: Cell, value: T) {
  require @get(cell) is not none
  claim every other: Cell {
    @get(other) == if other == cell { value } else { old @get(other) }
  }

  @rows[cell.row][cell.x] = value
}
