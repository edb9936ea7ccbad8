// Bitboards: sets of cells, with one bit for each cell of a square that's `side` cells across.
//
// Every second row starts one bit late. That makes up for the stagger of the rows, so a step in a
// given direction is the same shift from every cell. A step off the square's rim lands on a wrong
// cell or on none, so callers treat the rim as the edge, and never step from it.

// Directions are numbered clockwise from east, in the order of `Cell.neighbors`.
pub type Direction = Int where 0 <= it < 6

// An 11 by 11 square takes two words, 15 by 15 takes four, and 31 by 31 takes sixteen. The count is
// even, since the compiler only keeps whole vectors in registers.
pub data Mask<side> { words: [u64; (side * side + side / 2 + 127) / 128 * 2] }

// Every cell's bit is below this.
pub inline fn bit_count<side>() -> Size { side * side + side / 2 }

// Returns the bit for a place in the square. As in a drawing, `x` counts half cells.
pub fn bit_at<side>(row: Int, x: Int) -> Int {
  require 0 <= row < side, 0 <= x < 2 * side

  row * side + (row + x) / 2
}

// Returns what a step adds to a cell's bit.
pub inline fn offset<side>(direction: Direction) -> Int {
  [1, side + 1, side, -1, -side - 1, -side][direction]
}

pub inline fn Mask.empty<side>() -> Mask<side> {
  Mask { words: [0; (side * side + side / 2 + 127) / 128 * 2] }
}

// This has the bits that belong to no cell, too.
pub inline fn Mask.full<side>() -> Mask<side> { Mask<side>.empty().complement() }

// Every word is worked out, since writing to just one would keep the mask out of registers.
pub inline fn Mask.of<side>(bit: Size) -> Mask<side> {
  require bit < 64 * Mask<side>.empty().words.size

  var words = Mask<side>.empty().words
  for i in 0..words.size {
    words[i] = if i == bit / 64 { u64(1) << (bit % 64) } else { 0 }
  }

  Mask { words }
}

pub inline fn Mask.has<side>(self, bit: Size) -> Bool { (@words[bit / 64] >> (bit % 64)) & 1 == 1 }

pub inline fn Mask.plus<side>(self, bit: Size) -> Mask<side> { @union(Mask<side>.of(bit)) }

pub inline fn Mask.minus<side>(self, bit: Size) -> Mask<side> { @without(Mask<side>.of(bit)) }

pub inline fn Mask.union<side>(self, other: Mask<side>) -> Mask<side> {
  @combined(other, (a, b) => a | b)
}

pub inline fn Mask.within<side>(self, other: Mask<side>) -> Mask<side> {
  @combined(other, (a, b) => a & b)
}

pub inline fn Mask.without<side>(self, other: Mask<side>) -> Mask<side> {
  @combined(other, (a, b) => a & ~b)
}

// The result also has the bits that belong to no cell.
pub inline fn Mask.complement<side>(self) -> Mask<side> { @combined(self, (a, _) => ~a) }

inline fn Mask.combined<side>(self, other: Mask<side>, combine: fn(u64, u64) -> u64) -> Mask<side> {
  var words = @words
  for i in 0..words.size { words[i] = combine(words[i], other.words[i]) }
  Mask { words }
}

// Written this way, it's one vector comparison.
pub inline fn Mask.is_empty<side>(self) -> Bool {
  var in_use: u32 = 0
  for i in 0..@words.size {
    in_use |= if @words[i] != 0 { u32(1) << i } else { 0 }
  }

  in_use == 0
}

pub inline fn Mask.is_subset_of<side>(self, other: Mask<side>) -> Bool {
  @without(other).is_empty()
}

pub inline fn Mask.count<side>(self) -> Int { @words.sum(word => word.count_ones()) }

pub inline fn Mask.first<side>(self) -> Size? {
  for i, word in @words {
    if word != 0 { return 64 * i + word.trailing_zeros() }
  }

  none
}

pub inline fn Mask.for_each<side>(self, visit: fn(Size)) {
  for i, word in @words {
    var rest = word
    while rest != 0 {
      visit(64 * i + rest.trailing_zeros())
      rest &= rest - 1  // This clears the lowest bit that's set.
    }
  }
}

// Moves every cell one step.
pub inline fn Mask.stepped<side>(self, direction: Direction) -> Mask<side> {
  claim every bit in 0..64 * @words.size {
    holds(result, bit) == holds(self, bit - offset<side>(direction))
  }

  distance = offset<side>(direction).abs()
  var words = @words
  for i in 0..words.size {
    words[i] = if direction < 3 {
      (@words[i] <<% distance) | (if i > 0 { @words[i - 1] >> (64 - distance) } else { 0 })
    } else {
      (@words[i] >> distance)
        | (if i + 1 < words.size { @words[i + 1] <<% (64 - distance) } else { 0 })
    }
  }

  Mask { words }
}

// Returns these cells and all that touch them. These mustn't be on the rim. Three steps that are
// a third of a turn apart add up to nothing, and any two of them add up to one of the other steps.
pub inline fn Mask.grown<side>(self) -> Mask<side> {
  east = @union(@stepped(0))
  southwest = east.union(east.stepped(2))
  southwest.union(southwest.stepped(4))
}

// Returns every cell that touches one of these.
pub inline fn Mask.neighbors<side>(self) -> Mask<side> {
  var touched = Mask<side>.empty()
  for direction in 0..6 { touched = touched.union(@stepped(direction)) }
  touched
}

spec fn holds<side>(cells: Mask<side>, bit: Int) -> Bool {
  0 <= bit < 64 * cells.words.size and (cells.words[bit / 64] >> (bit % 64)) & 1 == 1
}
