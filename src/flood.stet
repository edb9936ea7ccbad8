// Floods that find the cells that could be part of an escape.
//
// A goat that's escaping as fast as it can never steps next to a cell that it stood on earlier,
// since it could have gone there directly, when there were fewer fences. So from each cell it goes
// straight on, or one sixth of a turn to either side. And at least two of those three have to be
// good, or the player just fences the one. The floods forget where the player has fenced along the
// way, so they may keep a cell that's no use, but they never drop one that's needed.
import ./mask { Direction, Mask }

// Some of the goat's neighbors, as bits, with the most promising first.
pub type Steps { bits: [u16; 6] = [0; 6], pub readonly size: Size = 0 } where size <= 6

pub inline fn Steps.at(self, index: Size) -> Size { @bits[index] }

inline fn Steps.push(edit self, bit: Size) {
  @bits[@size] = u16(bit)
  @size += 1
}

pub inline fn Steps.promote(edit self, index: Size) {
  for i in reverse 0..index { @bits.swap(i, i + 1) }
}

// A set of cells for each direction in which the goat can arrive at them.
type Arrivals<side> = [Mask<side>; 6]

// Leaving out the other steps, and fencing the other cells, wouldn't change who wins.
pub data Prospects<side> { steps: Steps, cells: Mask<side> }

pub simd fn prospects<side>(goat: Size, open: Mask<side>, exits: Mask<side>) -> Prospects<side> {
  around = Mask<side>.of(goat).neighbors()
  (steps, viable) = flood_from_exits(goat, open, open.without(around), exits)
  var arrivals = [Mask<side>.empty(); 6]
  for direction in 0..6 {
    bit = goat + mask.offset<side>(direction)
    if steps.bits[..steps.size].has(u16(bit)) { arrivals[direction] = Mask<side>.of(bit) }
  }

  Prospects { steps, cells: flood_from_goat(arrivals, viable, exits) }
}

// Finds the arrivals in `beyond` that keep two ways forward all the way to an exit. The steps that
// do so too are listed in the order that the flood reaches them, which is nearest to an exit first.
inline fn flood_from_exits<side>(
  goat: Size,
  open: Mask<side>,
  beyond: Mask<side>,
  exits: Mask<side>,
) -> (Steps, Arrivals<side>) {
  var steps = Steps {}, unlisted = open.without(exits), viable = [beyond.within(exits); 6]
  for direction in 0..6 {
    bit = goat + mask.offset<side>(direction)
    if open.within(exits).has(bit) { steps.push(bit) }
  }

  loop {
    var leads_on = [Mask<side>.empty(); 6], added = Mask<side>.empty()
    for direction in 0..6 {
      leads_on[direction] = viable[direction].stepped((direction + 3) % 6)
    }

    for direction in 0..6 {
      forks =
        two_of(leads_on[left_of(direction)], leads_on[direction], leads_on[right_of(direction)])
      bit = goat + mask.offset<side>(direction)
      if forks.within(unlisted).has(bit) {
        steps.push(bit)
        unlisted = unlisted.minus(bit)
      }

      added = added.union(forks.within(beyond).without(viable[direction]))
      viable[direction] = viable[direction].union(forks.within(beyond))
    }

    if added.is_empty() { return (steps, viable) }
  }
}

// Returns the cells that the goat can get to from `start`, by viable arrivals alone.
inline fn flood_from_goat<side>(
  start: Arrivals<side>,
  viable: Arrivals<side>,
  exits: Mask<side>,
) -> Mask<side> {
  var reached = start, cells = Mask<side>.empty()
  loop {
    var added = Mask<side>.empty()
    for direction in 0..6 {
      from =
        reached[left_of(direction)].union(reached[direction]).union(reached[right_of(direction)])
      next = from.without(exits).stepped(direction).within(viable[direction])
      added = added.union(next.without(reached[direction]))
      reached[direction] = reached[direction].union(next)
    }

    if added.is_empty() { break }
  }

  for arrived in reached { cells = cells.union(arrived) }
  cells
}

inline fn two_of<side>(a: Mask<side>, b: Mask<side>, c: Mask<side>) -> Mask<side> {
  a.within(b).union(c.within(a.union(b)))
}

inline fn left_of(direction: Direction) -> Direction { (direction + 5) % 6 }

inline fn right_of(direction: Direction) -> Direction { (direction + 1) % 6 }
