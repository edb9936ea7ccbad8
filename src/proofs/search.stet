// Why each zone is enough for the goat, and each pen for the player.
part of search

// What a search keeps.

spec fn owns_shelves<side>(store: Store<side>, known: [Known]) -> Bool {
  every at in 0..known.size {
    store.owns(known[at].zones, at / 6) and store.owns(known[at].pens, -1 - at)
  }
}

// Zones are labeled by their cell, and pens by -1 less their arrival's index.
spec fn remembers_truly<side>(store: Store<side>, unfenced: Mask<side>, exits: Mask<side>) -> Bool {
  opaque

  every label: Int {
    every cells: Cells {
      if store.remembers(label, cells) { is_true(unfenced, exits, label, cells) }
    }
  }
}

spec fn is_true<side>(unfenced: Mask<side>, exits: Mask<side>, label: Int, cells: Cells) -> Bool {
  if label >= 0 { return is_zone(board_of(exits), label, cells) }
  (goat, heading) = ((-1 - label) / 6, (-1 - label) % 6)
  is_pen(unfenced, exits, goat - mask.offset<side>(heading), goat, cells)
}

spec fn lists_steps<side>(known: [Known], viable: Arrivals<side>) -> Bool {
  every at in 0..known.size {
    if known[at].has_listed_steps { has_viable_steps(known[at].steps, viable, at / 6, at % 6) }
  }
}

spec fn has_viable_steps<side>(
  steps: Directions,
  viable: Arrivals<side>,
  goat: Int,
  heading: Int,
) -> Bool {
  opaque

  every d in 0..6 {
    if is_onward(heading, d) and viable[d].holds(goat + mask.offset<side>(d)) {
      steps.items().has(d)
    }
  }
}

proof fn learns_zone<side>(
  before: Store<side>,
  after: Store<side>,
  unfenced: Mask<side>,
  exits: Mask<side>,
  goat: Size,
  zone: Mask<side>,
) {
  require remembers_truly(before, unfenced, exits), only_learns(before, after, goat, zone)
  require is_zone(board_of(exits), goat, zone.set()),
    has_rim(unfenced, exits),
    unfenced.holds_all(zone)
  claim remembers_truly(after, unfenced, exits)

  prove every cells: Cells {
    if after.remembers(goat, cells) and not before.remembers(goat, cells) {
      is_zone(board_of(exits), goat, cells)
    }
  } by {
    room_helps(board_of(exits), goat, zone.set(), cells)
  }
}

proof fn learns_pen<side>(
  before: Store<side>,
  after: Store<side>,
  unfenced: Mask<side>,
  exits: Mask<side>,
  goat: Arrival,
  pen: Mask<side>,
) {
  spec label = -1 - goat.index()

  require remembers_truly(before, unfenced, exits), only_learns(before, after, label, pen)
  require is_pen(unfenced, exits, goat.origin<side>(), goat.cell, pen.set()),
    has_rim(unfenced, exits)

  claim remembers_truly(after, unfenced, exits)

  prove every cells: Cells {
    if after.remembers(label, cells) and not before.remembers(label, cells) {
      is_true(unfenced, exits, label, cells)
    }
  } by {
    pen_grows(unfenced, exits, goat.origin<side>(), goat.cell, pen.set(), cells)
  }
}

// The state of a turn.

// The cells are unfenced, and none is on or beside the one that the goat came from.
spec fn Search.is_ahead<side>(self, from: Int, cells: Mask<side>) -> Bool {
  every cell: Int {
    if cells.holds(cell) {
      @unfenced.holds(cell) and cell != from and not @board().touches(from, cell)
    }
  }
}

spec fn Search.is_won<side>(self, goat: Arrival, open: Mask<side>) -> Bool {
  @unfenced.holds(goat.cell)
    and @unfenced.holds_all(open)
    and not @board().escapes(goat.cell, open.set())
}

spec fn Search.are_steps<side>(self, goat: Int, steps: [Arrival], open: Mask<side>) -> Bool {
  every step in steps { step.origin<side>() == goat and open.holds(step.cell) }
}

// If the step in this direction is viable, it's in `viable_steps`, and in `steps` too if it's open.
spec fn Search.accounts_for<side>(
  self,
  goat: Arrival,
  d: Direction,
  steps: [Arrival],
  viable_steps: Mask<side>,
  open: Mask<side>,
) -> Bool {
  cell = goat.cell + mask.offset<side>(d)
  if is_onward(goat.direction, d) and @viable[d].holds(cell) {
    viable_steps.holds(cell) and (not open.holds(cell) or any step in steps { step.cell == cell })
  }
}

spec fn Search.has_every_step<side>(
  self,
  steps: Steps<side>,
  goat: Arrival,
  open: Mask<side>,
) -> Bool {
  steps.count <= 3
    and @are_steps(goat.cell, steps.arrivals[..steps.count], open)
    and every d in 0..6 {
      @accounts_for(goat, d, steps.arrivals[..steps.count], steps.cells, open)
    }
}

// The player is to move, and these are the goat's steps.
spec fn Search.is_turn<side>(self, goat: Arrival, steps: Steps<side>, open: Mask<side>) -> Bool {
  not @exits.holds(goat.cell)
    and @is_ahead(goat.origin<side>(), open)
    and @has_every_step(steps, goat, open)
}

spec fn answers_all_but<side>(
  board: Board,
  goat: Int,
  open: Mask<side>,
  candidates: Mask<side>,
) -> Bool {
  every fence: Int {
    if open.holds(fence) and not candidates.holds(fence) {
      board.has_answer(goat, open.set().without(fence))
    }
  }
}

// The pen stops each step that isn't fenced, and the fence is the only open cell that it needs.
spec fn Search.pens_each<side>(
  self,
  steps: [Arrival],
  pen: Mask<side>,
  beyond: Mask<side>,
  fence: Mask<side>,
) -> Bool {
  (every step in steps { fence.holds(step.cell) or @pens(step, pen) }) and every cell: Int {
    if pen.holds(cell) and beyond.holds(cell) { fence.holds(cell) }
  }
}

// Pens.

proof fn pen_grows<side>(
  unfenced: Mask<side>,
  exits: Mask<side>,
  from: Int,
  goat: Int,
  less: Cells,
  more: Cells,
) {
  require every cell: Int {
    if less.has(cell) and unfenced.holds(cell) { more.has(cell) }
  }

  claim if is_pen(unfenced, exits, from, goat, less) { is_pen(unfenced, exits, from, goat, more) }

  board = board_of(exits)
  room_helps(
    board,
    goat,
    board.beyond(from, unfenced.set().difference(more)),
    board.beyond(from, unfenced.set().difference(less)),
  )
}

proof fn joins_pens<side>(
  search: Search<side>,
  steps: [Arrival],
  a: Mask<side>,
  b: Mask<side>,
  both: Mask<side>,
) {
  require both.holds_all(a), both.holds_all(b)
  claim every step in steps {
    if search.pens(step, a) or search.pens(step, b) { search.pens(step, both) }
  } by {
    pen_grows(search.unfenced, search.exits, step.origin<side>(), step.cell, a.set(), both.set())

    // And likewise for the other.
    pen_grows(search.unfenced, search.exits, step.origin<side>(), step.cell, b.set(), both.set())
  }
}

// A pen wins any position in which it's closed.
proof fn pen_holds<side>(search: Search<side>, goat: Arrival, pen: Mask<side>, open: Mask<side>) {
  require search.pens(goat, pen), search.is_ahead(goat.origin<side>(), open)
  require every cell: Int { not (pen.holds(cell) and open.holds(cell)) }
  claim not search.board().escapes(goat.cell, open.set())

  board = search.board()
  room_helps(
    board,
    goat.cell,
    open.set(),
    board.beyond(goat.origin<side>(), search.unfenced.set().difference(pen.set())),
  )
}

proof fn needs_two_steps(board: Board, goat: Int, open: Cells) {
  spec first = board.answer(goat, open)
  spec second = board.answer(goat, open.without(first))
  claim if board.escapes(goat, open) and not board.exits.has(goat) {
    first != second
      and open.has(first)
      and open.has(second)
      and board.touches(goat, first)
      and board.touches(goat, second)
  }

  answers_a_pass(board, goat, open)
}

// If one fence leaves every viable step closed or penned, then those cells and pens make a pen.
proof fn fence_pens<side>(
  search: Search<side>,
  goat: Arrival,
  onward: Steps<side>,
  open: Mask<side>,
  fence: Int,
  pens: Mask<side>,
  pen: Mask<side>,
) {
  spec board = search.board()

  require search.is_turn(goat, onward, open)
  require every step in onward.arrivals[..onward.count] {
    step.cell == fence or search.pens(step, pens)
  }

  require every cell: Int {
    if pens.holds(cell) {
      pen.holds(cell) or cell == fence or board.touches(goat.cell, cell)
    }
  }

  require every cell: Int {
    if onward.cells.holds(cell) and not open.holds(cell) { pen.holds(cell) or cell == fence }
  }

  require every cell: Int { not (pen.holds(cell) and open.holds(cell)) }

  claim search.pens(goat, pen) and not board.escapes(goat.cell, open.set())

  widest = board.beyond(goat.origin<side>(), search.unfenced.set().difference(pen.set()))
  if board.escapes(goat.cell, widest) {
    prove board.has_answer(goat.cell, widest.without(fence))
    cell = board.direct_answer(goat.cell, widest.without(fence))
    rest = board.beyond(goat.cell, widest.without(fence))
    d = direction_of<side>(goat.cell, cell)
    room_helps(board, cell, rest, board.beyond(goat.cell, search.unfenced.set()))
    prove is_onward(goat.direction, d) and search.viable[d].holds(cell)
    prove search.accounts_for(goat, d, onward.arrivals[..onward.count], onward.cells, open)
    room_helps(
      board,
      cell,
      rest,
      board.beyond(goat.cell, search.unfenced.set().difference(pens.set())),
    )
  }

  pen_holds(search, goat, pen, open)
}

// A goat can't leave some cells if each step out of them is closed.
proof fn stays_inside(board: Board, goat: Int, open: Cells, inside: Cells, kept: Cells) {
  require board.escapes(goat, open), inside.has(goat)
  require every from: Int {
    every to: Int {
      if inside.has(from)
          and not board.exits.has(from)
          and board.touches(from, to)
          and open.has(to) {
        inside.has(to)
      }
    }
  }

  require every cell: Int {
    if open.has(cell) and inside.has(cell) { kept.has(cell) }
  }

  decreases open.size()
  claim board.escapes(goat, kept)

  if board.exits.has(goat) { return }
  prove every fence: Int { board.has_answer(goat, kept.without(fence)) } by {
    step = board.answer(goat, open.without(fence))
    stays_inside(
      board,
      step,
      open.without(fence).without(step),
      inside,
      kept.without(fence).without(step),
    )
  }
}

proof fn border_pens<side>(search: Search<side>, goat: Arrival, open: Mask<side>, pen: Mask<side>) {
  spec board = search.board()

  require search.is_won(goat, open)
  require every from: Int {
    every to: Int {
      if (open.holds(from) or from == goat.cell)
          and not search.exits.holds(from)
          and board.touches(from, to)
          and search.unfenced.holds(to) {
        open.holds(to) or to == goat.cell or pen.holds(to)
      }
    }
  }

  claim search.pens(goat, pen)

  widest = board.beyond(goat.origin<side>(), search.unfenced.set().difference(pen.set()))
  if board.escapes(goat.cell, widest) {
    stays_inside(board, goat.cell, widest, open.set().with_key(goat.cell), open.set())
  }
}

// Zones.

proof fn rules_out_fences<side>(
  search: Search<side>,
  goat: Int,
  steps: [Arrival],
  zones: [Shelf],
  open: Mask<side>,
  candidates: Mask<side>,
) {
  require search.are_steps(goat, steps, open), zones.size == steps.size
  require every i in 0..steps.size { search.store.owns(zones[i], steps[i].cell) }
  require every fence: Int {
    if open.holds(fence) and not candidates.holds(fence) {
      search.store.rules_out(zones, open, fence)
    }
  }

  claim answers_all_but(search.board(), goat, open, candidates)

  prove every fence: Int {
    every i in 0..steps.size {
      if search.store.remembers(steps[i].cell, open.set().without(fence)) {
        search.board().has_answer(goat, open.set().without(fence))
      }
    }
  } by {
    rest = open.set().without(fence)
    steps_into(search.board(), goat, steps[i].cell, rest, rest)
  }
}

// A step's zone answers each fence that's outside it.
proof fn zone_answers<side>(
  board: Board,
  goat: Int,
  steps: [Arrival],
  open: Mask<side>,
  zone: Mask<side>,
) {
  require board.side == side, open.holds_all(zone)
  require any step in steps {
    step.origin<side>() == goat and is_zone(board, step.cell, zone.set())
  }

  claim answers_all_but(board, goat, open, zone)

  prove every fence: Int {
    every step in steps {
      if not zone.holds(fence)
          and step.origin<side>() == goat
          and is_zone(board, step.cell, zone.set()) {
        board.has_answer(goat, open.set().without(fence))
      }
    }
  } by {
    steps_into(board, goat, step.cell, zone.set(), open.set().without(fence))
  }
}

// After a step's zone, only the candidates inside it are left. If there are none, the goat escapes.
proof fn zone_narrows<side>(
  board: Board,
  goat: Int,
  steps: [Arrival],
  open: Mask<side>,
  candidates: Mask<side>,
  zone: Mask<side>,
) {
  spec left = candidates.within(zone)

  require board.side == side, open.holds_all(zone), answers_all_but(board, goat, open, candidates)
  require steps.size > 0, open.holds(steps[0].cell)
  require any step in steps {
    step.origin<side>() == goat and is_zone(board, step.cell, zone.set())
  }

  claim answers_all_but(board, goat, open, left)
  claim if left.holds_none() { board.escapes(goat, open.set()) }

  zone_answers(board, goat, steps, open, zone)

  // With no candidate left, every fence has an answer.
  answers_every_fence(board, goat, steps[0].cell, open, left)
}

// A pass is answered just as a fence on any open cell is.
proof fn answers_every_fence<side>(
  board: Board,
  goat: Int,
  some_cell: Int,
  open: Mask<side>,
  candidates: Mask<side>,
) {
  require open.holds(some_cell), answers_all_but(board, goat, open, candidates)
  claim if candidates.holds_none() { board.escapes(goat, open.set()) }

  if not candidates.holds_none() { return }
  prove every fence: Int { board.has_answer(goat, open.set().without(fence)) } by {
    if not open.holds(fence) {
      room_helps_answer(board, goat, open.set().without(some_cell), open.set().without(fence))
    }
  }
}

// Whichever cell is fenced, the cover has a step's zone that does without it.
proof fn cover_escapes<side>(search: Search<side>, goat: Size, cover: Mask<side>) {
  require goat < search.around.size
  require every fence: Int {
    search.store.does_without(search.around[goat].set(), cover, fence)
  }

  claim search.board().escapes(goat, cover.set())

  prove every fence: Int { search.board().has_answer(goat, cover.set().without(fence)) } by {
    rest = cover.set().without(fence)
    prove every step: Int {
      if search.around[goat].holds(step) and search.store.remembers(step, rest) {
        search.board().has_answer(goat, rest)
      }
    } by {
      steps_into(search.board(), goat, step, rest, rest)
    }
  }
}
