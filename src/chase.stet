// The game on a bitboard, in the terms that the search's claims use. None of this is compiled.
//
// It's the field's game with two changes that make it easier to reason about: the player may pass,
// by fencing a cell that isn't open, and each cell closes as the goat steps onto it. Neither
// changes who wins, as proofs/window.stet shows.
import ./mask { Mask }

// Cells go by their bits.
pub type Cells = SpecSet<Int>

pub spec data Board { side: Int, exits: Cells }

pub spec fn board_of<side>(exits: Mask<side>) -> Board { Board { side, exits: exits.set() } }

pub spec fn Board.touches(self, a: Int, b: Int) -> Bool {
  (a - b).abs() == 1 or (a - b).abs() == @side or (a - b).abs() == @side + 1
}

// With the player to move, the goat gets away whichever cell is fenced.
pub spec fn Board.escapes(self, goat: Int, open: Cells) -> Bool {
  opaque

  decreases (open.size(), 1)

  @exits.has(goat) or every fence: Int { @has_answer(goat, open.without(fence)) }
}

// With the goat to move, it has a step that gets away.
pub spec fn Board.has_answer(self, goat: Int, open: Cells) -> Bool {
  opaque

  decreases (open.size(), 0)

  any step: Int {
    @touches(goat, step) and open.has(step) and @escapes(step, open.without(step))
  }
}

// Names such a step.
pub spec fn Board.answer(self, goat: Int, open: Cells) -> Int {
  opaque

  claim if @has_answer(goat, open) {
    @touches(goat, result) and open.has(result) and @escapes(result, open.without(result))
  }

  open.keys().first_where(step => @touches(goat, step) and @escapes(step, open.without(step)))
    else 0
}

// The cells that are neither on nor beside the goat's.
pub spec fn Board.beyond(self, goat: Int, open: Cells) -> Cells {
  opaque

  claim every cell: Int {
    result.has(cell) == (open.has(cell) and cell != goat and not @touches(goat, cell))
  }

  claim result.size() <= open.size()

  open.filter(cell => cell != goat and not @touches(goat, cell))
}

// A goat that gets away has a step after which it never needs to come back beside where it was.
pub spec fn Board.direct_answer(self, goat: Int, open: Cells) -> Int {
  opaque

  claim if @has_answer(goat, open) and not @exits.has(goat) {
    @touches(goat, result)
      and open.has(result)
      and @escapes(result, @beyond(goat, open))
      and @beyond(goat, open).size() < open.size()
  } by {
    goes_directly(self, goat, open)
  }

  open.keys().first_where(step => @touches(goat, step) and @escapes(step, @beyond(goat, open)))
    else 0
}

// More open cells never hurt the goat, which is why a fence outside a zone needs no search.
pub proof fn room_helps(board: Board, goat: Int, less: Cells, more: Cells) {
  require more.has_all(less)
  decreases (less.size(), 1)
  claim if board.escapes(goat, less) { board.escapes(goat, more) }

  prove every fence: Int {
    if board.has_answer(goat, less.without(fence)) { board.has_answer(goat, more.without(fence)) }
  } by {
    room_helps_answer(board, goat, less.without(fence), more.without(fence))
  }
}

pub proof fn room_helps_answer(board: Board, goat: Int, less: Cells, more: Cells) {
  require more.has_all(less)
  decreases (less.size(), 0)
  claim if board.has_answer(goat, less) { board.has_answer(goat, more) }

  if board.has_answer(goat, less) {
    step = board.answer(goat, less)
    room_helps(board, step, less.without(step), more.without(step))
  }
}

// The player gains nothing by passing.
pub proof fn answers_a_pass(board: Board, goat: Int, open: Cells) {
  claim if board.escapes(goat, open) and not board.exits.has(goat) { board.has_answer(goat, open) }

  room_helps_answer(board, goat, open.without(0), open)
}

// A zone that lies in the open cells gives the goat an answer.
pub proof fn steps_into(board: Board, goat: Int, step: Int, zone: Cells, open: Cells) {
  require board.touches(goat, step), open.has(step), board.escapes(step, zone), open.has_all(zone)
  claim board.has_answer(goat, open)

  // The zone's escape works in all the open cells, and doesn't need the step's own.
  room_helps(board, step, zone, open)
  never_returns(board, step, open)
}

// The goat's own cell is no use to it.
pub proof fn never_returns(board: Board, goat: Int, open: Cells) {
  claim if board.escapes(goat, open) { board.escapes(goat, open.without(goat)) }

  if board.escapes(goat, open) and not board.escapes(goat, open.without(goat)) {
    avoids_losing_cells(board, goat, open, open.without(goat))
  }
}

// An escape can do without the cells on which the goat would lose.
proof fn avoids_losing_cells(board: Board, goat: Int, open: Cells, kept: Cells) {
  require board.escapes(goat, open)
  require every cell: Int {
    if open.has(cell) and not kept.has(cell) { not board.escapes(cell, open.without(cell)) }
  }

  decreases open.size()
  claim board.escapes(goat, kept)

  if board.exits.has(goat) { return }
  prove every fence: Int { board.has_answer(goat, kept.without(fence)) } by {
    step = board.answer(goat, open.without(fence))
    rest = open.without(fence).without(step)
    room_helps(board, step, rest, open.without(step))
    prove every cell: Int {
      if rest.has(cell) and not kept.has(cell) { not board.escapes(cell, rest.without(cell)) }
    } by {
      room_helps(board, cell, rest.without(cell), open.without(cell))
    }

    avoids_losing_cells(board, step, rest, kept.without(fence).without(step))
  }
}

// Closes the goat's answers one at a time. The last one that's left can't need the others.
proof fn goes_directly(board: Board, goat: Int, open: Cells) {
  decreases open.size()
  claim if board.has_answer(goat, open) and not board.exits.has(goat) {
    any step: Int {
      board.touches(goat, step) and open.has(step) and board.escapes(step, board.beyond(goat, open))
    }
  }

  claim if board.has_answer(goat, open) { board.beyond(goat, open).size() < open.size() }

  if not board.has_answer(goat, open) { return }
  first = board.answer(goat, open)
  rest = open.without(first)
  prove rest.has_all(board.beyond(goat, open))
  if board.exits.has(goat) { return }
  if board.has_answer(goat, rest) {
    goes_directly(board, goat, rest)
  } else {
    answers_a_pass(board, goat, rest.without(goat))
    room_helps_answer(board, goat, rest.without(goat), rest)
    avoids_losing_cells(board, first, rest, board.beyond(goat, open))
  }
}

// Nor does it help the goat that its cell stays open behind it.
pub proof fn leaves_for_good(board: Board, goat: Int, open: Cells) {
  require board.side > 0, not board.exits.has(goat), board.has_answer(goat, open.with_key(goat))
  claim board.has_answer(goat, open)

  step = board.direct_answer(goat, open.with_key(goat))
  steps_into(board, goat, step, board.beyond(goat, open.with_key(goat)), open)
}
