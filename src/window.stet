// Lays the part of a field that's around the goat onto a bitboard.
import ./field { Field }
import ./grid { Cell, Patch }
import ./mask { Mask, has_rim }

pub type Window<side> {
  // The place in the drawing of the window's top left corner.
  corner: Cell,
  // Whether a cell's row and x, counted from the corner, add up to an even or an odd number.
  parity: Int,
  pub readonly goat: Size,
  // The cells that have no fence, apart from the goat's.
  pub readonly open: Mask<side>,
  // The cells that are on the field's edge or the window's rim.
  pub readonly exits: Mask<side>,
  // The exits that aren't on the field's edge. There are none if the whole field fits.
  pub readonly false_exits: Mask<side>,
}

// Centers the window on the goat, as far as it can without hanging over the drawing's sides.
pub fn Window.new<side>(field: Field) -> Window<side> {
  require field.has(field.goat)
  claim has_rim(result.open, result.exits) and mask.is_placed(result.goat, result.exits)

  corner = Cell {
    row: (field.goat.row - side / 2).clamp(0, max(field.height() - side, 0)),
    x: (field.goat.x - side + 1).clamp(0, max(field.width - 2 * side, 0)),
  }

  empty = Mask<side>.empty()
  goat = bit_from<side>(corner, field.goat) else panic("the window is placed over the goat")
  parity = (field.goat.row - corner.row + field.goat.x - corner.x) % 2
  var window = Window { corner, parity, goat, open: empty, exits: empty, false_exits: empty }

  for row in 0..side {
    invariant window.goat == goat and window.parity == parity and has_rim(window.open, window.exits)
    invariant if row == side and field.goat.row - corner.row == side - 1 {
      window.exits.holds(goat)
    }

    for x in (row + window.parity) % 2..2 * side by 2 {
      invariant window.goat == goat
        and window.parity == parity
        and has_rim(window.open, window.exits)
      invariant if row == side - 1
          and field.goat.row - corner.row == row
          and x > field.goat.x - corner.x {
        window.exits.holds(goat)
      }

      cell = Cell { row: corner.row + row, x: corner.x + x }
      is_on_rim = not (0 < row < side - 1 and 2 <= x < 2 * side - 2)
      if field.has(cell) {
        window.add(field, cell, mask.bit_at<side>(row, x), is_on_rim)
      }
    }
  }

  window
}

inline fn Window.add<side>(edit self, field: Field, cell: Cell, bit: Size, is_on_rim: Bool) {
  if field.is_open(cell) and cell != field.goat { @open = @open.plus(bit) }
  if field.is_edge(cell) {
    @exits = @exits.plus(bit)
  } else if is_on_rim {
    @exits = @exits.plus(bit)
    @false_exits = @false_exits.plus(bit)
  }
}

// Returns none for a cell that's outside the window.
pub fn Window.bit_of<side>(self, cell: Cell) -> Size? { bit_from<side>(@corner, cell) }

fn bit_from<side>(corner: Cell, cell: Cell) -> Size? {
  (row, x) = (cell.row - corner.row, cell.x - corner.x)
  if 0 <= row < side and 0 <= x < 2 * side { mask.bit_at<side>(row, x) } else { none }
}

pub fn Window.cell_at<side>(self, bit: Size) -> Cell {
  // This undoes `mask.bit_at`.
  place = 2 * bit + @parity
  Cell { row: @corner.row + place / (2 * side + 1), x: @corner.x + place % (2 * side + 1) }
}

pub fn Window.patch_of<side>(self, cells: Mask<side>) -> Patch {
  var found = Patch(@corner)
  cells.for_each(bit => found.add(@cell_at(bit)))
  found
}
