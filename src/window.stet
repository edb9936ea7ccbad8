// Lays the part of a field that's around the goat onto a bitboard.
part proofs/window, proofs/window_stall

import ./chase { Cells, answers_a_pass, board_of, leaves_for_good }
import ./field { Field, is_drawn, is_inland, is_unfenced, is_within, touches }
import ./game { FenceCount }
import ./grid { Cell, Patch }
import ./mask { Mask, has_rim }
import ./rules {
  can_be_penned, edge_is_a_way_out, enclosure_shuts_in, has_a_fence, is_shut_in, way_out_leads_back,
}
import ./stall { can_stall, holds_out, is_sealed, sealed_in }

pub type Window<side> {
  // The place in the drawing of the window's top left corner.
  corner: Cell,
  // Whether a cell's row and x, counted from the corner, add up to an even or an odd number.
  parity: Int,
  pub readonly goat: Size,
  // The cells that have no fence, apart from the goat's.
  pub readonly open: Mask<side>,
  // The cells that are on the field's edge or the window's rim.
  pub readonly exits: Mask<side>,
  // The exits that aren't on the field's edge. There are none if the whole field fits.
  pub readonly false_exits: Mask<side>,
}
  claim 0 <= @corner.row <= 1 << 56 and 0 <= @corner.x <= 1 << 56 and 0 <= @parity < 2

// Centers the window on the goat, as far as it can without hanging over the drawing's sides.
pub fn Window.new<side>(field: Field) -> Window<side> {
  require field.has(field.goat)
  claim result.shows(field)
  claim if is_within(field, side) { result.false_exits.holds_none() }
  claim has_rim(result.open, result.exits) and mask.is_placed(result.goat, result.exits)

  corner = Cell {
    row: (field.goat.row - side / 2).clamp(0, max(field.height() - side, 0)),
    x: (field.goat.x - side + 1).clamp(0, max(field.width - 2 * side, 0)),
  }

  parity = (field.goat.row - corner.row + field.goat.x - corner.x) % 2
  goat = mask.bit_at<side>(field.goat.row - corner.row, field.goat.x - corner.x)
  empty = Mask<side>.empty()
  var window = Window { corner, parity, goat, open: empty, exits: empty, false_exits: empty }
  for row in 0..side {
    invariant window.shows_up_to(field, (2 * side + 1) * row)

    for x in (row + parity) % 2..2 * side by 2 {
      invariant window.shows_up_to(field, (2 * side + 1) * row + x)

      cell = Cell { row: corner.row + row, x: corner.x + x }
      is_on_rim = not (0 < row < side - 1 and 2 <= x < 2 * side - 2)
      bit = mask.bit_at<side>(row, x)
      prove window.has_cell(bit) and window.cell(bit) == cell and window.is_rim(bit) == is_on_rim
      if field.has(cell) { window.add(field, cell, bit, is_on_rim) }
    }
  }

  proof if is_within(field, side) { rim_is_edge(window, field) }
  window
}

inline fn Window.add<side>(edit self, field: Field, cell: Cell, bit: Size, is_on_rim: Bool) {
  if field.is_open(cell) and cell != field.goat { @open = @open.plus(bit) }
  if field.is_edge(cell) {
    @exits = @exits.plus(bit)
  } else if is_on_rim {
    @exits = @exits.plus(bit)
    @false_exits = @false_exits.plus(bit)
  }
}

// Returns none for a place that's outside the window, or between its cells.
pub fn Window.bit_of<side>(self, cell: Cell) -> Size? {
  claim every bit: Int { (result == bit) == (@has_cell(bit) and @cell(bit) == cell) }

  (row, x) = (cell.row - @corner.row, cell.x - @corner.x)
  is_inside = 0 <= row < side and 0 <= x < 2 * side and (row + x) % 2 == @parity
  if is_inside { mask.bit_at<side>(row, x) } else { none }
}

pub fn Window.open_after<side>(self, fence: Cell?) -> Mask<side> {
  proved require every bit: Int {
    if @open.holds(bit) { @has_cell(bit) }
  }

  claim every bit: Int {
    result.holds(bit) == (@open.holds(bit) and @cell(bit) != fence)
  }

  if fence is some(cell) and @bit_of(cell) is some(bit) { return @open.minus(bit) }
  @open
}

pub fn Window.cell_at<side>(self, bit: Size) -> Cell {
  claim if @has_cell(bit) { result == @cell(bit) }

  // This undoes `mask.bit_at`.
  place = 2 * bit + @parity
  Cell { row: @corner.row + place / (2 * side + 1), x: @corner.x + place % (2 * side + 1) }
}

pub fn Window.patch_of<side>(self, cells: Mask<side>) -> Patch {
  proved require every bit: Int {
    if cells.holds(bit) { @has_cell(bit) }
  }

  claim every cell: Cell {
    result.holds(cell) == any bit: Int { cells.holds(bit) and @cell(bit) == cell }
  }

  var found = Patch(@corner), rest = cells
  while rest.first() is some(next) {
    invariant cells.holds_all(rest)
    invariant every cell: Cell {
      found.holds(cell) == any bit: Int {
        cells.holds(bit) and not rest.holds(bit) and @cell(bit) == cell
      }
    }

    found.add(@cell_at(next))
    rest = rest.minus(next)
  }

  found
}

// Each bit says just what the field says of its cell.
pub spec fn Window.shows<side>(self, field: Field) -> Bool {
  @has_cell(@goat)
    and @cell(@goat) == field.goat
    and is_drawn(field, field.goat)
    and @shows_up_to(field, (2 * side + 1) * side)
}

spec fn Window.shows_up_to<side>(self, field: Field, end: Int) -> Bool {
  every bit: Int {
    cell = @cell(bit)
    is_shown = @has_cell(bit) and @place(bit) < end and is_drawn(field, cell)
    @open.holds(bit) == (is_shown and is_unfenced(field, cell) and cell != field.goat)
      and @exits.holds(bit) == (is_shown and (@is_rim(bit) or not is_inland(field, cell)))
      and @false_exits.holds(bit) == (is_shown and @is_rim(bit) and is_inland(field, cell))
  }
}

// Counts characters from the corner, in reading order, with one extra at the end of each row.
spec fn Window.place<side>(self, bit: Int) -> Int { 2 * bit + @parity }

pub spec fn Window.has_cell<side>(self, bit: Int) -> Bool {
  0 <= bit and @place(bit) / (2 * side + 1) < side and @place(bit) % (2 * side + 1) < 2 * side
}

pub spec fn Window.cell<side>(self, bit: Int) -> Cell {
  if not @has_cell(bit) { return @corner }
  Cell {
    row: @corner.row + @place(bit) / (2 * side + 1),
    x: @corner.x + @place(bit) % (2 * side + 1),
  }
}

spec fn Window.is_rim<side>(self, bit: Int) -> Bool {
  (row, x) = (@place(bit) / (2 * side + 1), @place(bit) % (2 * side + 1))
  row == 0 or row == side - 1 or x < 2 or x >= 2 * side - 2
}
