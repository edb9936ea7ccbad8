// Floods that find the cells that could be part of an escape.
//
// A goat that's escaping as fast as it can never steps next to a cell that it stood on earlier,
// since it could have gone there directly, when there were fewer fences. So from each cell it goes
// straight on, or one sixth of a turn to either side. And at least two of those three have to be
// good, or the player just fences the one. The floods forget where the player has fenced along the
// way, so they may keep a cell that's no use, but they never drop one that's needed.
import cpu/simd512
import ./mask { Direction, Mask }

// A set of cells for each direction in which the goat can arrive at them.
pub type Arrivals<side> = [Mask<side>; 6]

// Returns the arrivals at open cells that keep two ways forward all the way to an exit.
pub simd fn viable<side>(open: Mask<side>, exits: Mask<side>) -> Arrivals<side> {
  var arrivals = flood_from_exits(open, exits)
  for direction in 0..6 { arrivals[direction] = arrivals[direction].within(open) }
  arrivals
}

// Returns the cells that the goat could use. Fencing the others wouldn't change who wins.
pub simd fn useful_cells<side>(goat: Size, open: Mask<side>, exits: Mask<side>) -> Mask<side> {
  simd512.enable()
  here = Mask<side>.of(goat)
  beyond = open.without(here.grown())
  var arrivals = flood_from_exits(beyond, exits), reached = [Mask<side>.empty(); 6]
  for direction in 0..6 {
    reached[direction] = here.stepped(direction).within(open).within(arrivals[direction])
    arrivals[direction] = arrivals[direction].within(beyond)
  }

  flood_from_goat(reached, arrivals, exits)
}

// Finds the arrivals, at any cell, that keep two ways forward through `open`.
inline fn flood_from_exits<side>(open: Mask<side>, exits: Mask<side>) -> Arrivals<side> {
  var arrivals = [exits; 6]
  loop {
    var leads_on = [Mask<side>.empty(); 6], added = Mask<side>.empty()
    for direction in 0..6 {
      leads_on[direction] = arrivals[direction].within(open).stepped((direction + 3) % 6)
    }

    for direction in 0..6 {
      forks =
        two_of(leads_on[left_of(direction)], leads_on[direction], leads_on[right_of(direction)])
      added = added.union(forks.without(arrivals[direction]))
      arrivals[direction] = arrivals[direction].union(forks)
    }

    if added.within(open).is_empty() { return arrivals }
  }
}

// Returns the cells that the goat can get to from `start`, by viable arrivals alone.
inline fn flood_from_goat<side>(
  start: Arrivals<side>,
  viable_arrivals: Arrivals<side>,
  exits: Mask<side>,
) -> Mask<side> {
  var reached = start, cells = Mask<side>.empty()
  loop {
    // Each direction starts from the last pass's cells, so that it needn't wait for the others.
    before = reached
    var added = Mask<side>.empty()
    for direction in 0..6 {
      from = before[left_of(direction)].union(before[direction]).union(before[right_of(direction)])
      next = from.without(exits).stepped(direction).within(viable_arrivals[direction])
      added = added.union(next.without(reached[direction]))
      reached[direction] = reached[direction].union(next)
    }

    if added.is_empty() { break }
  }

  for arrived in reached { cells = cells.union(arrived) }
  cells
}

inline fn two_of<side>(a: Mask<side>, b: Mask<side>, c: Mask<side>) -> Mask<side> {
  a.within(b).union(c.within(a.union(b)))
}

pub inline fn left_of(direction: Direction) -> Direction { (direction + 5) % 6 }

pub inline fn right_of(direction: Direction) -> Direction { (direction + 1) % 6 }

// Straight on, or one sixth of a turn to either side.
pub spec fn is_onward(heading: Int, direction: Int) -> Bool {
  direction == heading or (direction - heading).abs() == 1 or (direction - heading).abs() == 5
}
