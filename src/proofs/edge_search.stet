// Why a plan in which every position has its fence is a win for the player.
part of edge_search

// The plan has the goat on this cell, with at least these cells open.
spec fn covers<side>(positions: [Position<side>], goat: Int, open: Cells) -> Bool {
  any position in positions { position.goat == goat and position.open.set().has_all(open) }
}

spec fn covers_steps<side>(
  positions: [Position<side>],
  board: Board,
  goat: Int,
  open: Cells,
) -> Bool {
  every step: Int {
    if board.touches(goat, step) and open.has(step) { covers(positions, step, open) }
  }
}

// No exit is open, or else there's one to fence after which every step is covered.
spec fn has_its_fence<side>(
  positions: [Position<side>],
  board: Board,
  position: Position<side>,
) -> Bool {
  open = position.open.set()
  not board.exits.has(position.goat)
    and ((every exit: Int { not (board.exits.has(exit) and open.has(exit)) }) or any fence: Int {
      board.exits.has(fence) and covers_steps(positions, board, position.goat, open.without(fence))
    })
}

spec fn extends<side>(after: [Position<side>], before: [Position<side>]) -> Bool {
  after.size >= before.size and every at in 0..before.size { after[at] == before[at] }
}

// Adding positions undoes nothing.
proof fn plan_grows<side>(before: [Position<side>], after: [Position<side>], board: Board) {
  require extends(after, before)
  claim every goat: Int {
    every open: Cells {
      if covers_steps(before, board, goat, open) { covers_steps(after, board, goat, open) }
    }
  }

  claim every position in before {
    if has_its_fence(before, board, position) { has_its_fence(after, board, position) }
  }
}

// There's a fence left for each of `gates`, which has all of the open exits.
spec fn can_shut(board: Board, open: Cells, gates: Cells, left: Int) -> Bool {
  gates.size() <= left and every exit: Int {
    if board.exits.has(exit) and open.has(exit) { gates.has(exit) }
  }
}

// Each turn shuts an exit, so the plan can't go round in a circle for ever.
proof fn plan_wins<side>(
  positions: [Position<side>],
  board: Board,
  position: Position<side>,
  open: Cells,
  gates: Cells,
  left: FenceCount,
) {
  require every other in positions { has_its_fence(positions, board, other) }
  require has_its_fence(positions, board, position), position.open.set().has_all(open)
  require can_shut(board, open, gates, left)
  decreases (left, 0)
  claim not holds_out(board, position.goat, open, left)

  goat = position.goat
  exit = open.keys().first_where(cell => board.exits.has(cell)) else {
    sealed_in(board, goat, open.with_key(goat), open, left)
    return
  }

  prove every fence: Int {
    if board.exits.has(fence)
        and covers_steps(positions, board, goat, position.open.set().without(fence)) {
      not holds_out(board, goat, open, left)
    }
  } by {
    // If the plan's fence is down already, any other exit will do.
    shut = if open.has(fence) { fence } else { exit }
    plan_stops_steps(
      positions,
      board,
      goat,
      position.open.set().without(fence),
      open.without(shut),
      gates.without(shut),
      left - 1,
    )
  }
}

proof fn plan_stops_steps<side>(
  positions: [Position<side>],
  board: Board,
  goat: Int,
  planned: Cells,
  open: Cells,
  gates: Cells,
  left: FenceCount,
) {
  require every other in positions { has_its_fence(positions, board, other) }
  require covers_steps(positions, board, goat, planned), planned.has_all(open)
  require can_shut(board, open, gates, left)
  decreases (left, 1)
  claim not can_stall(board, goat, open, left)

  prove every position in positions {
    if position.open.set().has_all(planned) { not holds_out(board, position.goat, open, left) }
  } by {
    plan_wins(positions, board, position, open, gates, left)
  }
}
