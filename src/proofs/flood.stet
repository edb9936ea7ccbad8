// Why a flood keeps every cell that an escape needs.
part of flood

spec fn is_way_on<side>(
  arrivals: Arrivals<side>,
  open: Mask<side>,
  cell: Int,
  d: Direction,
) -> Bool {
  open.holds(cell + offset<side>(d)) and arrivals[d].holds(cell + offset<side>(d))
}

spec fn is_fork<side>(
  arrivals: Arrivals<side>,
  open: Mask<side>,
  cell: Int,
  heading: Direction,
) -> Bool {
  left = is_way_on(arrivals, open, cell, left_of(heading))
  ahead = is_way_on(arrivals, open, cell, heading)
  right = is_way_on(arrivals, open, cell, right_of(heading))
  (left and ahead) or (left and right) or (ahead and right)
}

// The flood from the exits has nothing left to add.
spec fn has_every_fork<side>(
  arrivals: Arrivals<side>,
  open: Mask<side>,
  exits: Mask<side>,
) -> Bool {
  every d in 0..6 {
    arrivals[d].holds_all(exits) and every cell: Int {
      if is_bit<side>(cell) and is_fork(arrivals, open, cell, d) { arrivals[d].holds(cell) }
    }
  }
}

spec fn is_among<side>(cells: Mask<side>, a: Mask<side>, b: Mask<side>) -> Bool {
  every cell: Int {
    if cells.holds(cell) { a.holds(cell) or b.holds(cell) }
  }
}

// `next` has each viable step in this direction that follows on from what has been reached.
spec fn has_next_steps<side>(
  next: Mask<side>,
  reached: Arrivals<side>,
  viable_arrivals: Arrivals<side>,
  exits: Mask<side>,
  d: Direction,
) -> Bool {
  every cell: Int {
    from = cell - offset<side>(d)
    if viable_arrivals[d].holds(cell)
        and not exits.holds(from)
        and (reached[left_of(d)].holds(from)
          or reached[d].holds(from)
          or reached[right_of(d)].holds(from)) {
      next.holds(cell)
    }
  }
}

// None of the cells is on or beside the one that the goat came from.
spec fn lies_ahead<side>(cells: Cells, exits: Mask<side>, goat: Int, heading: Direction) -> Bool {
  from = goat - offset<side>(heading)
  every cell: Int {
    if cells.has(cell) { cell != from and not board_of(exits).touches(from, cell) }
  }
}

// If the player fences the goat's best step, it has to have a second.
proof fn escape_is_viable<side>(
  arrivals: Arrivals<side>,
  open: Mask<side>,
  exits: Mask<side>,
  goat: Int,
  heading: Direction,
  zone: Cells,
) {
  require has_every_fork(arrivals, open, exits), is_bit<side>(goat)
  require open.set().has_all(zone), lies_ahead(zone, exits, goat, heading)
  require board_of(exits).escapes(goat, zone)
  decreases zone.size()
  claim arrivals[heading].holds(goat)

  if exits.holds(goat) { return }
  board = board_of(exits)
  answers_a_pass(board, goat, zone)
  first = board.direct_answer(goat, zone)
  second = board.direct_answer(goat, zone.without(first))
  prove board.has_answer(goat, zone.without(first))
  (a, b) = (direction_of<side>(goat, first), direction_of<side>(goat, second))
  escape_is_viable(arrivals, open, exits, first, a, board.beyond(goat, zone))
  escape_is_viable(arrivals, open, exits, second, b, board.beyond(goat, zone.without(first)))
  prove is_onward(heading, a) and is_onward(heading, b) and a != b
  prove is_way_on(arrivals, open, goat, a) and is_way_on(arrivals, open, goat, b)

  // Two ways on make a fork, and the flood has every fork.
  prove is_fork(arrivals, open, goat, heading)
}

proof fn finds_every_escape<side>(arrivals: Arrivals<side>, open: Mask<side>, exits: Mask<side>) {
  require has_every_fork(arrivals, open, exits)
  claim keeps_every_escape(arrivals, open, exits)

  board = board_of(exits)
  prove every d in 0..6 {
    every cell: Int {
      if open.holds(cell)
          and board.escapes(cell, board.beyond(cell - offset<side>(d), open.set())) {
        arrivals[d].holds(cell)
      }
    }
  } by {
    escape_is_viable(
      arrivals,
      open,
      exits,
      cell,
      d,
      board.beyond(cell - offset<side>(d), open.set()),
    )
  }
}

// What `useful_cells` works out.
spec data Floods<side> {
  exits: Mask<side>,
  beyond: Mask<side>,
  flooded: Arrivals<side>,
  viable: Arrivals<side>,
  reached: Arrivals<side>,
  cells: Mask<side>,
}

spec fn Floods.are_finished<side>(self) -> Bool {
  has_every_fork(@flooded, @beyond, @exits) and every d in 0..6 {
    has_next_steps(@reached[d], @reached, @viable, @exits, d)
      and @cells.holds_all(@reached[d])
      and every cell: Int {
        if @flooded[d].holds(cell) and @beyond.holds(cell) { @viable[d].holds(cell) }
      }
  }
}

// From an arrival that was reached, each step of a direct escape is reached too.
proof fn escape_is_reached<side>(
  floods: Floods<side>,
  goat: Int,
  heading: Direction,
  zone: Cells,
  kept: Cells,
) {
  require floods.are_finished(), floods.reached[heading].holds(goat)
  require floods.beyond.set().has_all(zone), lies_ahead(zone, floods.exits, goat, heading)
  require every cell: Int {
    if zone.has(cell) and floods.cells.holds(cell) { kept.has(cell) }
  }

  require board_of(floods.exits).escapes(goat, zone)
  decreases zone.size()
  claim board_of(floods.exits).escapes(goat, kept)

  if floods.exits.holds(goat) { return }
  board = board_of(floods.exits)
  prove every fence: Int { board.has_answer(goat, kept.without(fence)) } by {
    prove board.has_answer(goat, zone.without(fence))
    step = board.direct_answer(goat, zone.without(fence))
    rest = board.beyond(goat, zone.without(fence))
    d = direction_of<side>(goat, step)
    escape_is_viable(floods.flooded, floods.beyond, floods.exits, step, d, rest)
    prove is_onward(heading, d)
    escape_is_reached(floods, step, d, rest, kept.without(fence).without(step))
  }
}

spec fn Floods.start_at<side>(self, goat: Int, open: Mask<side>) -> Bool {
  not @exits.holds(goat)
    and @beyond.set().has_all(board_of(@exits).beyond(goat, open.set()))
    and every d in 0..6 {
      step = goat + offset<side>(d)
      if open.holds(step) and @flooded[d].holds(step) { @reached[d].holds(step) }
    }
}

proof fn answer_is_reached<side>(
  floods: Floods<side>,
  goat: Int,
  open: Mask<side>,
  zone: Cells,
  kept: Cells,
) {
  require floods.are_finished(), floods.start_at(goat, open), open.set().has_all(zone)
  require every cell: Int {
    if zone.has(cell) and floods.cells.holds(cell) { kept.has(cell) }
  }

  claim if board_of(floods.exits).has_answer(goat, zone) {
    board_of(floods.exits).has_answer(goat, kept)
  }

  board = board_of(floods.exits)
  if not board.has_answer(goat, zone) { return }
  step = board.direct_answer(goat, zone)
  d = direction_of<side>(goat, step)
  escape_is_viable(floods.flooded, floods.beyond, floods.exits, step, d, board.beyond(goat, zone))
  escape_is_reached(floods, step, d, board.beyond(goat, zone), kept.without(step))
}

proof fn keeps_useful_cells<side>(floods: Floods<side>, goat: Int, open: Mask<side>) {
  spec board = board_of(floods.exits)

  require floods.are_finished(), floods.start_at(goat, open)

  claim if board.has_answer(goat, open.set()) { board.has_answer(goat, floods.cells.set()) }
  claim if board.escapes(goat, open.set()) { board.escapes(goat, floods.cells.set()) }

  answer_is_reached(floods, goat, open, open.set(), floods.cells.set())

  // The same goes after any fence.
  prove every fence: Int {
    if board.has_answer(goat, open.set().without(fence)) {
      board.has_answer(goat, floods.cells.set().without(fence))
    }
  } by {
    answer_is_reached(
      floods,
      goat,
      open,
      open.set().without(fence),
      floods.cells.set().without(fence),
    )
  }
}
