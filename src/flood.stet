// Floods that find the cells that could be part of an escape.
//
// A goat that's escaping as fast as it can never steps next to a cell that it stood on earlier,
// since it could have gone there directly, when there were fewer fences. So from each cell it goes
// straight on, or one sixth of a turn to either side. And at least two of those three have to be
// good, or the player just fences the one. The floods forget where the player has fenced along the
// way, so they may keep a cell that's no use, but they never drop one that's needed.
part proofs/flood

import cpu/simd512
import ./chase { Cells, answers_a_pass, board_of }
import ./mask { Direction, Mask, is_bit, offset }

// A set of cells for each direction in which the goat can arrive at them.
pub type Arrivals<side> = [Mask<side>; 6]

// Returns the arrivals at open cells that keep two ways forward all the way to an exit.
pub simd fn viable<side>(open: Mask<side>, exits: Mask<side>) -> Arrivals<side> {
  claim keeps_every_escape(result, open, exits)

  var arrivals = flood_from_exits(open, exits)
  spec flooded = arrivals
  for direction in 0..6 { arrivals[direction] = arrivals[direction].within(open) }
  proof finds_every_escape(flooded, open, exits)
  arrivals
}

// Returns the cells that the goat could use. Fencing the others wouldn't change who wins.
pub simd fn useful_cells<side>(goat: Size, open: Mask<side>, exits: Mask<side>) -> Mask<side> {
  spec board = board_of(exits)
  require not exits.has(goat)
  claim open.holds_all(result)
  claim if board.has_answer(goat, open.set()) { board.has_answer(goat, result.set()) }
  claim if board.escapes(goat, open.set()) { board.escapes(goat, result.set()) }

  simd512.enable()
  here = Mask<side>.of(goat)
  beyond = open.without(here.grown())
  var arrivals = flood_from_exits(beyond, exits), reached = [Mask<side>.empty(); 6]
  spec flooded = arrivals
  for direction in 0..6 {
    invariant every d in direction..6 { arrivals[d] == flooded[d] }
    invariant every d in 0..direction {
      every cell: Int {
        arrivals[d].holds(cell) == (flooded[d].holds(cell) and beyond.holds(cell))
          and reached[d].holds(cell)
            == (cell == goat + offset<side>(d) and open.holds(cell) and flooded[d].holds(cell))
      }
    }

    reached[direction] = here.stepped(direction).within(open).within(arrivals[direction])
    arrivals[direction] = arrivals[direction].within(beyond)
  }

  useful = flood_from_goat(reached, arrivals, exits)
  cells = union_of(useful)
  proof keeps_useful_cells(
    Floods { exits, beyond, flooded, viable: arrivals, reached: useful, cells },
    goat,
    open,
  )
  cells
}

// Finds the arrivals, at any cell, that keep two ways forward through `open`.
inline fn flood_from_exits<side>(open: Mask<side>, exits: Mask<side>) -> Arrivals<side> {
  claim has_every_fork(result, open, exits)

  var arrivals = [exits; 6]
  loop {
    invariant every d in 0..6 { arrivals[d].holds_all(exits) }

    spec before = arrivals
    var leads_on = [Mask<side>.empty(); 6], added = Mask<side>.empty()
    for direction in 0..6 {
      invariant every d in 0..direction {
        every cell: Int {
          leads_on[d].holds(cell) == (is_bit<side>(cell) and is_way_on(before, open, cell, d))
        }
      }

      leads_on[direction] = arrivals[direction].within(open).stepped((direction + 3) % 6)
    }

    for direction in 0..6 {
      invariant every d in 0..6 {
        arrivals[d].holds_all(before[d]) and every cell: Int {
          if arrivals[d].holds(cell) { before[d].holds(cell) or added.holds(cell) }
        }
      }

      invariant every d in 0..direction {
        every cell: Int {
          if is_bit<side>(cell) and is_fork(before, open, cell, d) { arrivals[d].holds(cell) }
        }
      }

      forks =
        two_of(leads_on[left_of(direction)], leads_on[direction], leads_on[right_of(direction)])
      added = added.union(forks.without(arrivals[direction]))
      arrivals[direction] = arrivals[direction].union(forks)
    }

    if added.within(open).is_empty() { return arrivals }
  }
}

// Returns the arrivals that the goat can get to from `start`, by viable ones alone.
inline fn flood_from_goat<side>(
  start: Arrivals<side>,
  viable_arrivals: Arrivals<side>,
  exits: Mask<side>,
) -> Arrivals<side> {
  claim every d in 0..6 {
    result[d].holds_all(start[d]) and is_among(result[d], start[d], viable_arrivals[d])
  }

  claim every d in 0..6 { has_next_steps(result[d], result, viable_arrivals, exits, d) }

  var reached = start
  loop {
    invariant every d in 0..6 {
      reached[d].holds_all(start[d]) and is_among(reached[d], start[d], viable_arrivals[d])
    }

    // Each direction starts from the last pass's cells, so that it needn't wait for the others.
    before = reached
    var added = Mask<side>.empty()
    for direction in 0..6 {
      invariant every d in 0..6 {
        reached[d].holds_all(start[d]) and is_among(reached[d], start[d], viable_arrivals[d])
      }

      invariant every d in 0..6 { is_among(reached[d], before[d], added) }
      invariant every d in 0..direction {
        has_next_steps(reached[d], before, viable_arrivals, exits, d)
      }

      from = before[left_of(direction)].union(before[direction]).union(before[right_of(direction)])
      next = from.without(exits).stepped(direction).within(viable_arrivals[direction])
      added = added.union(next.without(reached[direction]))
      reached[direction] = reached[direction].union(next)
    }

    if added.is_empty() { return reached }
  }
}

inline fn union_of<side>(arrivals: Arrivals<side>) -> Mask<side> {
  claim every cell: Int {
    result.holds(cell) == any d in 0..6 { arrivals[d].holds(cell) }
  }

  var cells = Mask<side>.empty()
  for arrived in arrivals { cells = cells.union(arrived) }
  cells
}

inline fn two_of<side>(a: Mask<side>, b: Mask<side>, c: Mask<side>) -> Mask<side> {
  a.within(b).union(c.within(a.union(b)))
}

pub inline fn left_of(direction: Direction) -> Direction { (direction + 5) % 6 }

pub inline fn right_of(direction: Direction) -> Direction { (direction + 1) % 6 }

// Straight on, or one sixth of a turn to either side.
pub spec fn is_onward(heading: Int, direction: Int) -> Bool {
  direction == heading or (direction - heading).abs() == 1 or (direction - heading).abs() == 5
}

// Has each arrival at an open cell from which the goat escapes without turning back.
pub spec fn keeps_every_escape<side>(
  arrivals: Arrivals<side>,
  open: Mask<side>,
  exits: Mask<side>,
) -> Bool {
  every d in 0..6 {
    every cell: Int {
      if open.holds(cell)
          and board_of(exits)
            .escapes(cell, board_of(exits).beyond(cell - offset<side>(d), open.set())) {
        arrivals[d].holds(cell)
      }
    }
  }
}

// The direction of a step between cells that touch.
pub spec fn direction_of<side>(from: Int, to: Int) -> Direction {
  claim if (from - to).abs() == 1 or (from - to).abs() == side or (from - to).abs() == side + 1 {
    to == from + offset<side>(result)
  }

  if to == from + 1 {
    0
  } else if to == from + side + 1 {
    1
  } else if to == from + side {
    2
  } else if to == from - 1 {
    3
  } else if to == from - side - 1 {
    4
  } else {
    5
  }
}
