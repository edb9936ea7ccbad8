// Lays the part of a field that's around the goat onto a bitboard.
import ./field { Cell, Field }
import ./mask { Mask }

pub type Window<side> {
  // The place in the drawing of the window's top left corner.
  corner: Cell,
  cells_by_bit: Map<Int, Cell>,
  pub readonly goat: Size,
  // The cells that have no fence, apart from the goat's.
  pub readonly open: Mask<side>,
  // The cells that are on the field's edge or the window's rim.
  pub readonly exits: Mask<side>,
  // The exits that aren't on the field's edge. There are none if the whole field fits.
  pub readonly false_exits: Mask<side>,
}

// Centers the window on the goat, as far as it can without hanging over the drawing's sides.
pub fn Window.new<side>(field: Field) -> Window<side> {
  corner = Cell {
    row: (field.goat.row - side / 2).clamp(0, max(field.height - side, 0)),
    x: (field.goat.x - side + 1).clamp(0, max(field.width - 2 * side, 0)),
  }

  empty = Mask<side>.empty()
  goat = bit_from<side>(corner, field.goat) else panic("the window is placed over the goat")
  var window = Window {
    corner,
    cells_by_bit: Map(),
    goat,
    open: empty,
    exits: empty,
    false_exits: empty,
  }

  for row in 0..side {
    for x in 0..2 * side {
      cell = Cell { row: corner.row + row, x: corner.x + x }
      if field.cells.has(cell) { window.add(field, cell, mask.bit_at<side>(row, x)) }
    }
  }

  window
}

fn Window.add<side>(edit self, field: Field, cell: Cell, bit: Size) {
  @cells_by_bit[bit] = cell
  if field.is_open(cell) and cell != field.goat { @open = @open.plus(bit) }
  if field.is_edge(cell) {
    @exits = @exits.plus(bit)
  } else if cell.neighbors().any(neighbor => @bit_of(neighbor) is none) {
    @exits = @exits.plus(bit)
    @false_exits = @false_exits.plus(bit)
  }
}

// Returns none for a cell that's outside the window.
pub fn Window.bit_of<side>(self, cell: Cell) -> Size? { bit_from<side>(@corner, cell) }

fn bit_from<side>(corner: Cell, cell: Cell) -> Size? {
  (row, x) = (cell.row - corner.row, cell.x - corner.x)
  if 0 <= row < side and 0 <= x < 2 * side { mask.bit_at<side>(row, x) } else { none }
}

pub fn Window.cell_at<side>(self, bit: Size) -> Cell {
  @cells_by_bit.get(bit) else panic("the search left the field")
}

pub fn Window.cells_of<side>(self, cells: Mask<side>) -> Set<Cell> {
  var found = Set<Cell>()
  cells.for_each(bit => { found.add(@cell_at(bit)) })
  found
}
