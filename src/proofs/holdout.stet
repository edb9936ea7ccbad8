// Why each zone is enough for the goat to hold out, and each pen for the player.
part of holdout

spec fn is_true_of<side>(
  known: Known<side>,
  unfenced: Mask<side>,
  exits: Mask<side>,
  goat: Int,
  left: FenceCount,
) -> Bool {
  (every zone in known.zones.zones { is_zone(exits, goat, zone, left) })
    and every pen in known.pens { is_pen(unfenced, exits, goat, pen, left) }
}

// With just the pen closed, the player wins against a goat that has just stepped to this cell.
spec fn is_pen<side>(
  unfenced: Mask<side>,
  exits: Mask<side>,
  goat: Int,
  pen: Mask<side>,
  left: FenceCount,
) -> Bool {
  not holds_out(board_of(exits), goat, unfenced.set().difference(pen.set()), left)
}

// The same, with the goat to move.
spec fn Holdout.stops_every_step<side>(self, goat: Int, pen: Mask<side>, left: FenceCount) -> Bool {
  not can_stall(board_of(@exits), goat, @unfenced.set().difference(pen.set()), left)
}

spec fn is_closed<side>(pen: Mask<side>, open: Mask<side>) -> Bool {
  every cell: Int { not (pen.holds(cell) and open.holds(cell)) }
}

spec fn Holdout.is_true<side>(self, found: Result<side>, left: FenceCount) -> Bool {
  if found.holds_out {
    is_zone(@exits, found.cell, found.cells, left)
  } else {
    is_pen(@unfenced, @exits, found.cell, found.cells, left)
  }
}

spec fn Result.fits<side>(self, open: Mask<side>) -> Bool {
  if @holds_out { open.holds_all(@cells) } else { is_closed(@cells, open) }
}

// A pen with more cells stops all the steps that it did before.
proof fn pen_grows<side>(
  unfenced: Mask<side>,
  exits: Mask<side>,
  less: Mask<side>,
  more: Mask<side>,
  left: FenceCount,
) {
  require more.holds_all(less)
  claim every step: Int {
    if is_pen(unfenced, exits, step, less, left) { is_pen(unfenced, exits, step, more, left) }
  } by {
    room_helps(
      board_of(exits),
      step,
      unfenced.set().difference(more.set()),
      unfenced.set().difference(less.set()),
      left,
    )
  }
}

// The player puts down the one cell of the pen that may still be open.
proof fn fence_pens<side>(
  search: Holdout<side>,
  goat: Int,
  fence: Int,
  with_fence: Mask<side>,
  pen: Mask<side>,
  left: FenceCount,
) {
  require left > 0, fence != goat, not search.exits.holds(goat)
  require search.stops_every_step(goat, with_fence, left - 1)
  require every cell: Int {
    if with_fence.holds(cell) { pen.holds(cell) or cell == fence }
  }

  claim is_pen(search.unfenced, search.exits, goat, pen, left)

  all = search.unfenced.set()
  room_helps_stall(
    board_of(search.exits),
    goat,
    all.difference(pen.set()).without(fence),
    all.difference(with_fence.set()),
    left - 1,
  )
}

// Whichever cell is fenced, the cover has a step's zone that does without it.
proof fn cover_holds_out<side>(
  exits: Mask<side>,
  goat: Int,
  answers: [Escape<side>],
  cover: Mask<side>,
  left: FenceCount,
) {
  require left > 0, every answer in answers { is_answer(exits, goat, answer, left - 1) }
  require every fence: Int { fence == goat or does_without(answers, cover, fence) }
  claim holds_out(board_of(exits), goat, cover.set(), left)

  board = board_of(exits)
  prove every fence: Int {
    every answer in answers {
      if cover.holds_all(answer.zone) and not answer.zone.holds(fence) {
        can_stall(board, goat, cover.set().without(fence), left - 1)
      }
    }
  } by {
    room_helps(board, answer.step, answer.zone.set(), cover.set().without(fence), left - 1)
  }
}

spec fn does_without<side>(answers: [Escape<side>], cover: Mask<side>, fence: Int) -> Bool {
  any answer in answers {
    cover.holds_all(answer.zone) and not answer.zone.holds(fence)
  }
}

// With just the pen closed, these cells are in a region that has no way out.
spec fn Holdout.seals_in<side>(self, cells: Mask<side>, pen: Mask<side>) -> Bool {
  any region: Cells {
    region.has_all(cells.set())
      and is_sealed(board_of(@exits), region, @unfenced.set().difference(pen.set()))
  }
}

proof fn is_flooded_in<side>(
  search: Holdout<side>,
  goat: Int,
  cells: Mask<side>,
  pen: Mask<side>,
  left: FenceCount,
) {
  require cells.holds(goat), search.seals_in(cells, pen)
  claim is_pen(search.unfenced, search.exits, goat, pen, left)

  (board, open) = (board_of(search.exits), search.unfenced.set().difference(pen.set()))
  prove every region: Cells {
    if region.has(goat) and is_sealed(board, region, open) {
      not holds_out(board, goat, open, left)
    }
  } by {
    sealed_in(board, goat, region, open, left)
  }
}
