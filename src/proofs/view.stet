// Why the search's result in a window is the right reply on the field.
part of view

// The zone, with the cell that the goat steps from if the fences are limited, is enough for it.
spec fn is_escape<side>(window: Window<side>, escape: Escape<side>, left: FenceCount?) -> Bool {
  board = board_of(window.exits)
  not window.exits.holds(window.goat)
    and board.touches(window.goat, escape.step)
    and escape.zone.holds(escape.step)
    and match left {
      none => is_zone(board, escape.step, escape.zone.set())
      some(count) => holds_out(board, escape.step, escape.zone.set().with_key(window.goat), count)
    }
}

spec fn has_no_escape<side>(window: Window<side>, open: Mask<side>, left: FenceCount?) -> Bool {
  board = board_of(window.exits)
  not window.exits.holds(window.goat) and match left {
    none => not board.has_answer(window.goat, open.set())
    some(count) => not can_stall(board, window.goat, open.set().with_key(window.goat), count)
  }
}

spec fn is_real_escape<side>(
  window: Window<side>,
  escape: Escape<side>,
  left: FenceCount?,
) -> Bool {
  is_escape(window, escape, left) and every bit: Int {
    if escape.zone.holds(bit) { window.open.holds(bit) and not window.false_exits.holds(bit) }
  }
}

proof fn escapes_on_field<side>(
  window: Window<side>,
  field: Field,
  escape: Escape<side>,
  answer: Answer,
  left: FenceCount?,
) {
  require window.shows(field),
    is_real_escape(window, escape, left),
    answer.step == window.cell(escape.step)
  require every cell: Cell {
    answer.zone.holds(cell) == any bit: Int { escape.zone.holds(bit) and window.cell(bit) == cell }
  }

  claim answer.escapes(field, left)

  prove every open: SpecSet<Cell> {
    if (every cell: Cell { not answer.zone.holds(cell) or open.has(cell) })
        and (left is none or open.has(field.goat)) {
      not can_be_penned(field, :player, answer.step, open, left)
    }
  } by {
    match left {
      none => escape_is_real(window, field, escape.step, escape.zone.set(), open)
      some(count) => holdout_is_real(
        window,
        field,
        escape.step,
        escape.zone.set().with_key(window.goat),
        open,
        count,
      )
    }
  }
}

proof fn loses_on_field<side>(
  window: Window<side>,
  field: Field,
  fence: Cell?,
  bits: Mask<side>,
  left: FenceCount?,
) {
  require window.shows(field)
  require every bit: Int {
    bits.holds(bit) == (window.open.holds(bit) and window.cell(bit) != fence)
  }

  require has_no_escape(window, bits, left)
  claim is_lost(field, fence, left)

  prove every open: SpecSet<Cell> {
    if every cell: Cell {
      not open.has(cell) or (is_unfenced(field, cell) and cell != fence)
    } {
      can_be_penned(field, :goat, field.goat, open, left)
    }
  } by {
    match left {
      none => answer_is_shown(window, field, window.goat, bits.set(), open)
      some(count) =>
        stall_is_shown(window, field, window.goat, bits.set().with_key(window.goat), open, count)
    }
  }
}
