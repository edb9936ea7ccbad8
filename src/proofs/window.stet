// Why the game on a window's bitboard tells us who wins on the field.
part of window

// Returns -1 for a cell that the window doesn't have.
pub spec fn Window.bit<side>(self, cell: Cell) -> Int {
  opaque

  claim -1 <= result < 1024
  claim every bit: Int {
    if @has_cell(bit) { (@cell(bit) == cell) == (result == bit) }
  }

  claim result == -1 or @has_cell(result)

  (row, x) = (cell.row - @corner.row, cell.x - @corner.x)
  if 0 <= row < side and 0 <= x < 2 * side and (row + x) % 2 == @parity {
    row * side + (row + x) / 2
  } else {
    -1
  }
}

// Off the rim, a step on the bitboard is a step on the field, and the other way round.
pub proof fn step_is_on_field<side>(window: Window<side>, field: Field, from: Int, to: Int) {
  require window.shows(field), window.has_cell(from), is_drawn(field, window.cell(from))
  require not window.exits.holds(from), board_of(window.exits).touches(from, to)
  claim window.has_cell(to) and touches(window.cell(from), window.cell(to))
  claim is_drawn(field, window.cell(to))
}

proof fn step_is_on_board<side>(window: Window<side>, field: Field, from: Int, to: Cell) {
  require window.shows(field), window.has_cell(from), is_drawn(field, window.cell(from))
  require not window.exits.holds(from), touches(window.cell(from), to)
  claim window.has_cell(window.bit(to))
    and window.cell(window.bit(to)) == to
    and is_drawn(field, to)
  claim board_of(window.exits).touches(from, window.bit(to))
}

// The zone's cells are open on the field, and any exits among them are real.
pub spec fn Window.is_real<side>(self, zone: Cells, open: SpecSet<Cell>) -> Bool {
  every bit: Int {
    if zone.has(bit) {
      @has_cell(bit) and not @false_exits.holds(bit) and open.has(@cell(bit))
    }
  }
}

// An escape on the bitboard that needs no false exit is an escape on the field.
pub proof fn escape_is_real<side>(
  window: Window<side>,
  field: Field,
  goat: Int,
  zone: Cells,
  open: SpecSet<Cell>,
) {
  require window.shows(field), window.has_cell(goat), is_drawn(field, window.cell(goat))
  require not window.false_exits.holds(goat), window.is_real(zone, open)
  require board_of(window.exits).escapes(goat, zone)
  decreases (zone.size(), 1)
  claim not can_be_penned(field, :player, window.cell(goat), open, none)

  if window.exits.holds(goat) { return }

  // The goat isn't shut in already, since it has an answer to a pass.
  answers_a_pass(board_of(window.exits), goat, zone)
  answer_is_real(window, field, goat, zone, open)
  prove every fence: Cell {
    not can_be_penned(field, :goat, window.cell(goat), open.without(fence), none)
  } by {
    answer_is_real(window, field, goat, zone.without(window.bit(fence)), open.without(fence))
  }
}

proof fn answer_is_real<side>(
  window: Window<side>,
  field: Field,
  goat: Int,
  zone: Cells,
  open: SpecSet<Cell>,
) {
  require window.shows(field), window.has_cell(goat), is_drawn(field, window.cell(goat))
  require not window.exits.holds(goat), window.is_real(zone, open)
  require board_of(window.exits).has_answer(goat, zone)
  decreases (zone.size(), 0)
  claim not is_shut_in(field, window.cell(goat), open)
    and not can_be_penned(field, :goat, window.cell(goat), open, none)

  step = board_of(window.exits).answer(goat, zone)
  step_is_on_field(window, field, goat, step)
  escape_is_real(window, field, step, zone.without(step), open)
  way_out_leads_back(field, window.cell(goat), window.cell(step), open, none)
}

// Apart from the goat's, each of the window's cells that's open on the field is among the bits.
pub spec fn Window.covers<side>(self, bits: Cells, goat: Int, open: SpecSet<Cell>) -> Bool {
  every bit: Int {
    if @has_cell(bit) and bit != goat and open.has(@cell(bit)) { bits.has(bit) }
  }
}

// An escape on the field is one on the bitboard, where the rim only gives the goat more ways out.
proof fn escape_is_shown<side>(
  window: Window<side>,
  field: Field,
  goat: Int,
  bits: Cells,
  open: SpecSet<Cell>,
) {
  require window.shows(field), window.has_cell(goat), is_drawn(field, window.cell(goat))
  require window.covers(bits, goat, open),
    not can_be_penned(field, :player, window.cell(goat), open, none)
  decreases (open.size(), 0)
  claim board_of(window.exits).escapes(goat, bits)

  if window.exits.holds(goat) { return }
  here = window.cell(goat)
  has_a_fence(field, here, open)
  spare = open.keys().first_where(cell => cell != here) else here
  prove every bit: Int { board_of(window.exits).has_answer(goat, bits.without(bit)) } by {
    is_legal = window.has_cell(bit) and bit != goat and open.has(window.cell(bit))
    fence = if is_legal { window.cell(bit) } else { spare }
    answer_is_shown(window, field, goat, bits.without(bit), open.without(fence))
  }
}

pub proof fn answer_is_shown<side>(
  window: Window<side>,
  field: Field,
  goat: Int,
  bits: Cells,
  open: SpecSet<Cell>,
) {
  require window.shows(field), window.has_cell(goat), is_drawn(field, window.cell(goat))
  require not window.exits.holds(goat), window.covers(bits, goat, open)
  decreases (open.size(), 1)
  claim can_be_penned(field, :goat, window.cell(goat), open, none)
    or board_of(window.exits).has_answer(goat, bits)

  (board, here) = (board_of(window.exits), window.cell(goat))
  prove every step: Cell {
    if touches(here, step)
        and open.has(step)
        and not can_be_penned(field, :player, step, open, none) {
      board.has_answer(goat, bits)
    }
  } by {
    step_is_on_board(window, field, goat, step)
    escape_is_shown(
      window,
      field,
      window.bit(step),
      bits.with_key(goat).without(window.bit(step)),
      open,
    )
    leaves_for_good(board, goat, bits)
  }
}

proof fn rim_is_edge<side>(window: Window<side>, field: Field) {
  require window.shows(field), is_within(field, side), window.corner == Cell { row: 0, x: 0 }
  claim window.false_exits.holds_none()

  prove every bit: Int { not window.false_exits.holds(bit) } by {
    Cell { row, x } = window.cell(bit)
    prove not (is_drawn(field, Cell { row, x: x - 2 })
      and is_drawn(field, Cell { row, x: x + 2 })
      and is_drawn(field, Cell { row: row - 1, x: x + 1 })
      and is_drawn(field, Cell { row: row + 1, x: x + 1 }))
  }
}
