// Why the search's result in a window is the right reply on the field.
part of solver

spec fn is_real_escape<side>(window: Window<side>, escape: Escape<side>) -> Bool {
  board = board_of(window.exits)
  not window.exits.holds(window.goat)
    and board.touches(window.goat, escape.step)
    and is_zone(board, escape.step, escape.zone.set())
    and every bit: Int {
      if escape.zone.holds(bit) { window.open.holds(bit) and not window.false_exits.holds(bit) }
    }
}

proof fn escapes_on_field<side>(
  window: Window<side>,
  field: Field,
  escape: Escape<side>,
  answer: Answer,
) {
  require window.shows(field),
    is_real_escape(window, escape),
    answer.step == window.cell(escape.step)
  require every cell: Cell {
    answer.zone.holds(cell) == any bit: Int { escape.zone.holds(bit) and window.cell(bit) == cell }
  }

  claim answer.escapes(field, none)

  prove every open: SpecSet<Cell> {
    if every cell: Cell { not answer.zone.holds(cell) or open.has(cell) } {
      not can_be_penned(field, :player, answer.step, open, none)
    }
  } by {
    escape_is_real(window, field, escape.step, escape.zone.set(), open)
  }
}

proof fn loses_on_field<side>(window: Window<side>, field: Field, fence: Cell?, bits: Mask<side>) {
  require window.shows(field), not window.exits.holds(window.goat)
  require every bit: Int {
    bits.holds(bit) == (window.open.holds(bit) and window.cell(bit) != fence)
  }

  require not board_of(window.exits).has_answer(window.goat, bits.set())
  claim is_lost(field, fence, none)

  prove every open: SpecSet<Cell> {
    if every cell: Cell {
      not open.has(cell) or (is_unfenced(field, cell) and cell != fence)
    } {
      can_be_penned(field, :goat, field.goat, open, none)
    }
  } by {
    answer_is_shown(window, field, window.goat, bits.set(), open)
  }
}
