// Places in a drawing, and sets of them or values for them.

// A cell's place in the author's drawing. `x` counts characters, so it's 2 more for the next cell
// in a row, and 1 more or less for the cells that touch it in the rows above and below.
pub data Cell { row: Int, x: Int }

pub inline fn Cell.neighbors(self) -> [Cell; 6] {
  [
    Cell { row: @row, x: @x + 2 },
    Cell { row: @row + 1, x: @x + 1 },
    Cell { row: @row + 1, x: @x - 1 },
    Cell { row: @row, x: @x - 2 },
    Cell { row: @row - 1, x: @x - 1 },
    Cell { row: @row - 1, x: @x + 1 },
  ]
}

// Each row is only as long as its line of the drawing.
pub data Grid<T> { rows: List<List<T>> }

pub inline fn Grid.get<T: Plain>(self, cell: Cell) -> T? {
  if 0 <= cell.row < @rows.size and 0 <= cell.x < @rows[cell.row].size {
    @rows[cell.row][cell.x]
  } else {
    none
  }
}

pub inline fn Grid.set<T: Plain + Equal>(edit self, cell: Cell, value: T) {
  require @get(cell) is not none
  claim every other: Cell {
    @get(other) == if other == cell { value } else { old @get(other) }
  }

  @rows[cell.row][cell.x] = value
}

pub fn Grid.find<T: Plain + Equal>(self, wanted: T) -> Cell? {
  claim if result is some(found) { @get(found) == wanted }
  claim if result is none {
    every cell: Cell { @get(cell) != wanted }
  }

  for row, line in @rows {
    if line.find(wanted) is some(x) { return Cell { row, x } }
  }

  none
}

// Lists them in reading order.
pub fn Grid.find_all<T: Plain + Equal>(self, wanted: T) -> List<Cell> {
  claim every cell: Cell { result.has(cell) == (@get(cell) == wanted) }
  claim every i in 1..result.size { result[i - 1] != result[i] }

  var cells = List<Cell>()
  for row, line in @rows {
    for x, value in line {
      invariant every cell: Cell {
        cells.has(cell)
          == ((cell.row < row or (cell.row == row and cell.x < x)) and @get(cell) == wanted)
      }

      if value == wanted { cells.push(Cell { row, x }) }
    }
  }

  cells
}

pub inline fn Grid.map<T: Plain, U: Plain>(self, f: fn(T) -> U) -> Grid<U> {
  Grid { rows: @rows.map(line => line.map(f)) }
}

// Visits every place, in reading order.
pub inline fn Grid.for_each<T: Plain>(self, visit: fn(Cell, T)) {
  for row, line in @rows {
    for x, value in line { visit(Cell { row, x }, value) }
  }
}

// A set of cells that all lie in a small square, such as a window.
pub type Patch { corner: Cell, rows: [u64; 32] } where corner.row >= 0 and corner.x >= 0

pub spec fn Patch.holds(self, cell: Cell) -> Bool {
  opaque

  0 <= cell.row - @corner.row < 32 and has_bit(@rows[cell.row - @corner.row], cell.x - @corner.x)
}

pub fn Patch.new(corner: Cell) -> Patch {
  claim every cell: Cell { not result.holds(cell) }

  Patch { corner, rows: [0; 32] }
}

pub inline fn Patch.add(edit self, cell: Cell) {
  claim every other: Cell { @holds(other) == (other == cell or (old self).holds(other)) }

  @rows[cell.row - @corner.row] |= u64(1) << (cell.x - @corner.x)
}

pub inline fn Patch.has(self, cell: Cell) -> Bool {
  claim result == @holds(cell)

  (row, x) = (cell.row - @corner.row, cell.x - @corner.x)
  0 <= row < 32 and 0 <= x < 64 and (@rows[row] >> x) & 1 == 1
}

// Lists them in reading order.
pub fn Patch.cells(self) -> List<Cell> {
  claim every cell: Cell { result.has(cell) == @holds(cell) }

  var cells = List<Cell>()
  for row, word in @rows {
    var rest = word
    while rest != 0 {
      invariant every cell: Cell {
        if @holds(cell) and cell.row - @corner.row <= row {
          cells.has(cell) or (cell.row - @corner.row == row and has_bit(rest, cell.x - @corner.x))
        }
      }

      cells.push(Cell { row: @corner.row + row, x: @corner.x + rest.trailing_zeros() })
      rest &= rest - 1
    }
  }

  cells
}

pub fn Patch.has_all(self, cells: [Cell]) -> Bool {
  claim result == every cell in cells { @holds(cell) }

  cells.all(cell => @has(cell))
}
