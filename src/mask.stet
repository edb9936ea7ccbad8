// Bitboards: sets of cells, with one bit for each cell of a square that's `side` cells across.
//
// Every second row starts one bit late. That makes up for the stagger of the rows, so a step in a
// given direction is the same shift from every cell. A step off the square's rim lands on a wrong
// cell or on none, so callers treat the rim as the edge, and never step from it.

// Directions are numbered clockwise from east, in the order of `Cell.neighbors`.
pub type Direction = Int where 0 <= it < 6

// The words have room for `bit_count`, whose formula is repeated since a size can't call a
// function. An 11 by 11 square takes two words, 15 by 15 takes four, and 31 by 31 takes sixteen.
// The count is even, since the compiler only keeps whole vectors in registers.
pub data Mask<side> { words: [u64; (side * side + side / 2 + 127) / 128 * 2] }

// Every cell's bit is below this. There's a bit for each cell, and a spare one every two rows.
pub inline fn bit_count<side>() -> Size { side * side + side / 2 }

// No mask has more bits than this, which is the sixteen words of the widest.
const most_bits = 1024

// The array's size comes from the type that's expected, so that its formula needn't be repeated.
pub inline fn filled<T: Plain, size>(item: T) -> [T; size] { [item; size] }

// Returns the bit for a place in the square. As in a drawing, `x` counts half cells.
pub fn bit_at<side>(row: Int, x: Int) -> Int {
  require 0 <= row < side, 0 <= x < 2 * side

  row * side + (row + x) / 2
}

// Returns what a step adds to a cell's bit.
pub inline fn offset<side>(direction: Direction) -> Int {
  [1, side + 1, side, -1, -side - 1, -side][direction]
}

pub inline fn Mask.empty<side>() -> Mask<side> {
  claim result.holds_none()

  Mask<side> { words: filled(0) }
}

// This has the bits that belong to no cell, too.
pub inline fn Mask.full<side>() -> Mask<side> {
  claim every bit: Int { result.holds(bit) == is_bit<side>(bit) }

  Mask<side>.empty().complement()
}

// Every word is worked out, since writing to just one would keep the mask out of registers.
pub inline fn Mask.of<side>(bit: Size) -> Mask<side> {
  require bit < 64 * Mask<side>.empty().words.size
  claim every other: Int { result.holds(other) == (other == bit) }

  var words = Mask<side>.empty().words
  for i in 0..words.size {
    words[i] = if i == bit / 64 { u64(1) << (bit % 64) } else { 0 }
  }

  Mask { words }
}

pub inline fn Mask.has<side>(self, bit: Size) -> Bool {
  claim result == @holds(bit)

  (@words[bit / 64] >> (bit % 64)) & 1 == 1
}

pub inline fn Mask.plus<side>(self, bit: Size) -> Mask<side> {
  claim every other: Int { result.holds(other) == (@holds(other) or other == bit) }

  @union(Mask<side>.of(bit))
}

pub inline fn Mask.minus<side>(self, bit: Size) -> Mask<side> {
  claim every other: Int { result.holds(other) == (@holds(other) and other != bit) }

  @without(Mask<side>.of(bit))
}

pub inline fn Mask.union<side>(self, other: Mask<side>) -> Mask<side> {
  claim every bit: Int { result.holds(bit) == (@holds(bit) or other.holds(bit)) }

  @combined(other, (a, b) => a | b)
}

pub inline fn Mask.within<side>(self, other: Mask<side>) -> Mask<side> {
  claim every bit: Int { result.holds(bit) == (@holds(bit) and other.holds(bit)) }

  @combined(other, (a, b) => a & b)
}

pub inline fn Mask.without<side>(self, other: Mask<side>) -> Mask<side> {
  claim every bit: Int { result.holds(bit) == (@holds(bit) and not other.holds(bit)) }

  @combined(other, (a, b) => a & ~b)
}

// The result also has the bits that belong to no cell.
pub inline fn Mask.complement<side>(self) -> Mask<side> {
  claim every bit: Int { result.holds(bit) == (is_bit<side>(bit) and not @holds(bit)) }

  @combined(self, (a, _) => ~a)
}

inline fn Mask.combined<side>(self, other: Mask<side>, combine: fn(u64, u64) -> u64) -> Mask<side> {
  var words = @words
  for i in 0..words.size { words[i] = combine(words[i], other.words[i]) }
  Mask { words }
}

// Written this way, it's one vector comparison.
pub inline fn Mask.is_empty<side>(self) -> Bool {
  claim result == @holds_none()

  var in_use: u32 = 0
  for i in 0..@words.size {
    in_use |= if @words[i] != 0 { u32(1) << i } else { 0 }
  }

  in_use == 0
}

pub inline fn Mask.is_subset_of<side>(self, other: Mask<side>) -> Bool {
  claim result == other.holds_all(self)

  @without(other).is_empty()
}

pub inline fn Mask.count<side>(self) -> Int {
  claim if result < 2 { @holds_one_at_most() } by { counts_both(self) }

  @words.sum(word => word.count_ones())
}

pub inline fn Mask.first<side>(self) -> Size? {
  claim if result is some(bit) { @holds(bit) }
  claim if result is none { @holds_none() }

  for i, word in @words {
    if word != 0 { return 64 * i + word.trailing_zeros() }
  }

  none
}

pub inline fn Mask.for_each<side>(self, visit: fn(Size)) {
  for i, word in @words {
    var rest = word
    while rest != 0 {
      visit(64 * i + rest.trailing_zeros())
      rest &= rest - 1  // This clears the lowest bit that's set.
    }
  }
}

// Returns the first of the cells that cost the least.
pub inline fn Mask.min_by<side>(self, cost: fn(Size) -> u32) -> Size {
  claim if not @holds_none() { @holds(result) }

  // Each cell's bit is packed below its cost, so that one `min` picks both, with no branch.
  var best = Int.max_value()
  for i, word in @words {
    invariant if best == Int.max_value() {
      every k in 0..i { @words[k] == 0 }
    } else {
      0 <= best and @holds(best % most_bits)
    }

    var rest = word
    while rest != 0 {
      invariant rest & ~word == 0
      invariant if best == Int.max_value() {
        rest == word and every k in 0..i { @words[k] == 0 }
      } else {
        0 <= best and @holds(best % most_bits)
      }

      bit = 64 * i + rest.trailing_zeros()
      best = min(best, Int(cost(bit)) * most_bits + bit)
      rest &= rest - 1
    }
  }

  best % most_bits
}

// Moves every cell one step.
pub inline fn Mask.stepped<side>(self, direction: Direction) -> Mask<side> {
  claim every bit: Int {
    result.holds(bit) == (is_bit<side>(bit) and @holds(bit - offset<side>(direction)))
  }

  distance = offset<side>(direction).abs()
  var words = @words
  for i in 0..words.size {
    words[i] = if direction < 3 {
      (@words[i] <<% distance) | (if i > 0 { @words[i - 1] >> (64 - distance) } else { 0 })
    } else {
      (@words[i] >> distance)
        | (if i + 1 < words.size { @words[i + 1] <<% (64 - distance) } else { 0 })
    }
  }

  Mask { words }
}

// Returns these cells and all that touch them. These mustn't be on the rim. Three steps that are
// a third of a turn apart add up to nothing, and any two of them add up to one of the other steps.
pub inline fn Mask.grown<side>(self) -> Mask<side> {
  claim every bit: Int {
    if result.holds(bit) { @holds(bit) or @is_beside(bit) }
  }

  claim every from: Int {
    if @holds(from) and is_bit<side>(from + side) {
      result.holds(from) and every direction in 0..6 {
        if is_bit<side>(from + offset<side>(direction)) {
          result.holds(from + offset<side>(direction))
        }
      }
    }
  }

  east = @union(@stepped(0))
  southwest = east.union(east.stepped(2))
  southwest.union(southwest.stepped(4))
}

// Returns every cell that touches one of these.
pub inline fn Mask.neighbors<side>(self) -> Mask<side> {
  claim every bit: Int { result.holds(bit) == (is_bit<side>(bit) and @is_beside(bit)) }

  var touched = Mask<side>.empty()
  for direction in 0..6 { touched = touched.union(@stepped(direction)) }
  touched
}

// Lists the neighbors of each cell. A search reads this at every position, so for speed each one
// owns its table. Few runs set up two searches on the same bitboard.
pub fn neighbor_table<side>() -> List<Mask<side>> {
  claim result.size == bit_count<side>() and lists_neighbors(result)

  List.filled_by(bit_count<side>(), bit => Mask<side>.of(bit).neighbors())
}

pub spec fn lists_neighbors<side>(around: [Mask<side>]) -> Bool {
  every at in 0..around.size {
    every cell: Int {
      around[at].holds(cell)
        == (is_bit<side>(cell)
          and ((at - cell).abs() == 1
            or (at - cell).abs() == side
            or (at - cell).abs() == side + 1))
    }
  }
}

// The bit is in one of a mask's words. The size is spelled out again so that the claims, which all
// rest on this, don't depend on the code that they check.
pub spec fn is_bit<side>(bit: Int) -> Bool { 0 <= bit < (side * side + side / 2 + 127) / 128 * 128 }

// The claims see a mask only through this.
pub spec fn Mask.holds<side>(self, bit: Int) -> Bool {
  opaque

  claim if result { is_bit<side>(bit) }

  is_bit<side>(bit) and has_bit(@words[bit / 64], bit % 64)
}

pub spec fn Mask.set<side>(self) -> SpecSet<Int> {
  opaque

  claim every bit: Int { result.has(bit) == @holds(bit) }

  SpecSet.of(range_list(0, 64 * @words.size).filter(bit => @holds(bit)))
}

pub spec fn Mask.holds_none<side>(self) -> Bool {
  every bit: Int { not @holds(bit) }
}

pub spec fn Mask.holds_all<side>(self, other: Mask<side>) -> Bool {
  every bit: Int {
    if other.holds(bit) { @holds(bit) }
  }
}

pub spec fn Mask.holds_one_at_most<side>(self) -> Bool {
  every a: Int {
    every b: Int {
      if @holds(a) and @holds(b) { a == b }
    }
  }
}

pub spec fn Mask.is_beside<side>(self, bit: Int) -> Bool {
  @holds(bit - 1)
    or @holds(bit + 1)
    or @holds(bit - side)
    or @holds(bit + side)
    or @holds(bit - side - 1)
    or @holds(bit + side + 1)
}

// The cell is on the bitboard, and unless it's an exit, a step from it doesn't fall off the end.
pub spec fn is_placed<side>(cell: Int, exits: Mask<side>) -> Bool {
  cell < bit_count<side>() and (exits.holds(cell) or cell + side < bit_count<side>())
}

pub spec fn has_rim<side>(cells: Mask<side>, exits: Mask<side>) -> Bool {
  every cell: Int {
    if cells.holds(cell) { is_placed(cell, exits) }
  }
}

proof fn counts_both<side>(cells: Mask<side>) {
  claim if cells.words.sum(word => word.count_ones()) < 2 { cells.holds_one_at_most() }

  prove every a: Int {
    every b: Int {
      if cells.holds(a) and cells.holds(b) and a != b {
        cells.words.sum(word => word.count_ones()) >= 2
      }
    }
  } by {
    counts_bits(cells.words[a / 64], a % 64, b % 64)
    counts_bits(cells.words[b / 64], b % 64, a % 64)
  }
}

proof fn counts_bits(word: u64, a: Int, b: Int) {
  require 0 <= a < 64, 0 <= b < 64
  claim if has_bit(word, a) { word.count_ones() >= 1 } by bits
  claim if has_bit(word, a) and has_bit(word, b) and a != b { word.count_ones() >= 2 } by bits
}
