// Why the game with limited fences, on a window's bitboard, tells us who wins on the field.
part of window

// A goat that holds out on the bitboard, and needs no false exit, holds out on the field.
pub proof fn holdout_is_real<side>(
  window: Window<side>,
  field: Field,
  goat: Int,
  zone: Cells,
  open: SpecSet<Cell>,
  left: FenceCount,
) {
  require window.shows(field), window.has_cell(goat), is_drawn(field, window.cell(goat))
  require not window.false_exits.holds(goat), window.is_real(zone, open)
  require holds_out(board_of(window.exits), goat, zone, left)
  decreases (left, 0)
  claim not can_be_penned(field, :player, window.cell(goat), open, left)

  if window.exits.holds(goat) { return }
  if is_shut_in(field, window.cell(goat), open) {
    shut_in_loses(window, field, goat, zone, open, left)
  }

  if left == 0 { return }
  prove every fence: Cell {
    if fence != window.cell(goat) {
      not can_be_penned(field, :goat, window.cell(goat), open.without(fence), left - 1)
    }
  } by {
    stall_is_real(
      window,
      field,
      goat,
      zone.without(window.bit(fence)),
      open.without(fence),
      left - 1,
    )
  }
}

proof fn stall_is_real<side>(
  window: Window<side>,
  field: Field,
  goat: Int,
  zone: Cells,
  open: SpecSet<Cell>,
  left: FenceCount,
) {
  require window.shows(field), window.has_cell(goat), is_drawn(field, window.cell(goat))
  require not window.exits.holds(goat), window.is_real(zone, open)
  require can_stall(board_of(window.exits), goat, zone, left)
  decreases (left, 1)
  claim not can_be_penned(field, :goat, window.cell(goat), open, left)

  board = board_of(window.exits)
  prove every step: Int {
    if board.touches(goat, step) and zone.has(step) and holds_out(board, step, zone, left) {
      not can_be_penned(field, :goat, window.cell(goat), open, left)
    }
  } by {
    holdout_is_real(window, field, step, zone, open, left)
    way_out_leads_back(field, window.cell(goat), window.cell(step), open, left)
  }
}

// The cells on which the goat would be shut in make a sealed region.
proof fn shut_in_loses<side>(
  window: Window<side>,
  field: Field,
  goat: Int,
  zone: Cells,
  open: SpecSet<Cell>,
  left: FenceCount,
) {
  require window.shows(field), window.has_cell(goat), is_drawn(field, window.cell(goat))
  require not window.false_exits.holds(goat), window.is_real(zone, open)
  require is_shut_in(field, window.cell(goat), open)
  claim not holds_out(board_of(window.exits), goat, zone, left)

  board = board_of(window.exits)
  region = zone.with_key(goat)
    .filter(bit => is_drawn(field, window.cell(bit)) and is_shut_in(field, window.cell(bit), open))
  prove every from: Int {
    if region.has(from) { not window.exits.holds(from) }
  } by {
    edge_is_a_way_out(field, window.cell(from), open)
  }

  prove every from: Int {
    every to: Int {
      if region.has(from) and board.touches(from, to) and zone.has(to) { region.has(to) }
    }
  } by {
    way_out_leads_back(field, window.cell(from), window.cell(to), open, 0)
  }

  sealed_in(board, goat, region, zone, left)
}

// Each of the window's cells that's open on the field is among the bits.
pub spec fn Window.covers_all<side>(self, bits: Cells, open: SpecSet<Cell>) -> Bool {
  every bit: Int {
    if @has_cell(bit) and open.has(@cell(bit)) { bits.has(bit) }
  }
}

// A goat that holds out on the field does so on the bitboard, where it has the rim too.
proof fn holdout_is_shown<side>(
  window: Window<side>,
  field: Field,
  goat: Int,
  bits: Cells,
  open: SpecSet<Cell>,
  left: FenceCount,
) {
  require window.shows(field), window.has_cell(goat), is_drawn(field, window.cell(goat))
  require window.covers_all(bits, open),
    not can_be_penned(field, :player, window.cell(goat), open, left)
  decreases (left, 0)
  claim holds_out(board_of(window.exits), goat, bits, left)

  if window.exits.holds(goat) { return }
  (board, here) = (board_of(window.exits), window.cell(goat))
  if left == 0 {
    prove every region: Cells {
      if region.has(goat) and is_sealed(board, region, bits) { is_shut_in(field, here, open) }
    } by {
      sealed_is_shut_in(window, field, goat, region, bits, open)
    }

    return
  }

  has_a_fence(field, here, open)
  spare = open.keys().first_where(cell => cell != here) else here
  prove every bit: Int {
    if bit != goat { can_stall(board, goat, bits.without(bit), left - 1) }
  } by {
    is_legal = window.has_cell(bit) and open.has(window.cell(bit))
    fence = if is_legal { window.cell(bit) } else { spare }
    stall_is_shown(window, field, goat, bits.without(bit), open.without(fence), left - 1)
  }
}

pub proof fn stall_is_shown<side>(
  window: Window<side>,
  field: Field,
  goat: Int,
  bits: Cells,
  open: SpecSet<Cell>,
  left: FenceCount,
) {
  require window.shows(field), window.has_cell(goat), is_drawn(field, window.cell(goat))
  require not window.exits.holds(goat), window.covers_all(bits, open)
  decreases (left, 1)
  claim can_be_penned(field, :goat, window.cell(goat), open, left)
    or can_stall(board_of(window.exits), goat, bits, left)

  prove every step: Cell {
    if touches(window.cell(goat), step)
        and open.has(step)
        and not can_be_penned(field, :player, step, open, left) {
      can_stall(board_of(window.exits), goat, bits, left)
    }
  } by {
    step_is_on_board(window, field, goat, step)
    holdout_is_shown(window, field, window.bit(step), bits, open, left)
  }
}

proof fn sealed_is_shut_in<side>(
  window: Window<side>,
  field: Field,
  goat: Int,
  region: Cells,
  bits: Cells,
  open: SpecSet<Cell>,
) {
  require window.shows(field), window.has_cell(goat), is_drawn(field, window.cell(goat))
  require window.covers_all(bits, open),
    region.has(goat),
    is_sealed(board_of(window.exits), region, bits)
  claim is_shut_in(field, window.cell(goat), open)

  inside = open.with_key(window.cell(goat)).filter(cell => {
    is_drawn(field, cell) and window.bit(cell) != -1 and region.has(window.bit(cell))
  })

  prove every from: Cell {
    every to: Cell {
      if inside.has(from) and touches(from, to) and open.has(to) { inside.has(to) }
    }
  } by {
    step_is_on_board(window, field, window.bit(from), to)
  }

  prove every cell: Cell {
    if inside.has(cell) { is_inland(field, cell) }
  }

  // The region's cells make an enclosure on the field.
  enclosure_shuts_in(field, window.cell(goat), open, inside)
}
