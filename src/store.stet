// Keeps many short lists of masks in one pool, laid out to be searched with vectors.
import ./mask { Mask }

// A row has the same word from each of eight masks, or from four on the smallest bitboard, whose
// lists are seldom longer.
type Row<side> = [u64; min(8, side / 12 * 4 + 4)]

// A lane that has no mask yet has every bit set. As a zone it never fits, and as a pen it's true.
type Block<side> = [Row<side>; (side * side + side / 2 + 63) / 64]

inline fn row_of<side>(word: u64) -> Row<side> { [word; min(8, side / 12 * 4 + 4)] }

inline fn block_of<side>(word: u64) -> Block<side> {
  [row_of<side>(word); (side * side + side / 2 + 63) / 64]
}

inline fn lanes<side>() -> Size { row_of<side>(0).size }

// Leads from a block to the one that was filled before it, or to block 0 if there's none.
type Link { older: u32, length: u32 }

// One of a store's lists. `latest` is where its newest mask is, counting each lane of each block.
pub type Shelf { latest: u32 }

pub inline fn Shelf.new() -> Shelf { Shelf { latest: 0 } }

pub type Store<side> { max_length: Size, blocks: List<Block<side>>, links: List<Link> }

// A shelf that has `capacity` masks forgets its oldest block of them to make room.
pub fn Store.new<side>(capacity: Size) -> Store<side> {
  require capacity >= 2 * lanes<side>()

  // Memory costs nothing until it's touched, whereas growing a small list touches it twice.
  var blocks = List<Block<side>>(), links = List<Link>()
  blocks.reserve(4096)
  links.reserve(4096)
  blocks.push(block_of<side>(u64.max_value()))
  links.push(Link { older: 0, length: 0 })
  Store { max_length: capacity / lanes<side>(), blocks, links }
}

pub inline fn Store.add<side>(edit self, edit shelf: Shelf, cells: Mask<side>) {
  var slot = Int(shelf.latest) + 1
  if slot == 1 or slot % lanes<side>() == 0 {
    slot = lanes<side>() * @add_block(shelf.latest / u32(lanes<side>()))
  }

  edit block = @blocks[slot / lanes<side>()]
  for i in 0..block.size { block[i][slot % lanes<side>()] = cells.words[i] }
  shelf.latest = u32(slot)
}

inline fn Store.add_block<side>(edit self, latest: u32) -> Size {
  length = @links[latest].length
  if length >= @max_length { return @reuse_oldest(latest) }
  @blocks.push(block_of<side>(u64.max_value()))
  @links.push(Link { older: latest, length: length + 1 })
  @links.size - 1
}

fn Store.reuse_oldest<side>(edit self, latest: u32) -> Size {
  var kept = latest
  for _ in 2..@max_length { kept = @links[kept].older }
  oldest = replace(edit @links[kept].older, 0)
  @links[oldest] = Link { older: latest, length: @links[latest].length }
  @blocks[oldest] = block_of<side>(u64.max_value())
  oldest
}

// Visits each of the shelf's masks that lies within `cells`, until `visit` returns true.
pub inline fn Store.visit_within<side>(
  self,
  shelf: Shelf,
  cells: Mask<side>,
  visit: fn(Mask<side>) -> Bool,
) {
  var at = shelf.latest / u32(lanes<side>())
  while at != 0 {
    block = @blocks[at]
    var fits = lanes_of_zero<side>(outside<side>(block, cells))
    while fits != 0 {
      lane = fits.trailing_zeros() % lanes<side>()
      var found = Mask<side>.empty()
      for i in 0..block.size { found.words[i] = block[i][lane] }
      if visit(found) { return }
      fits &= fits - 1
    }

    at = @links[at].older
  }
}

pub inline fn Store.one_within<side>(self, shelf: Shelf, cells: Mask<side>) -> Mask<side>? {
  var one: Mask<side>? = none
  @visit_within(shelf, cells, found => {
    one = found
    true
  })

  one
}

// Returns those of `cells` that are in every mask, on any of the shelves, that lies within them.
pub inline fn Store.common_within<side>(self, shelves: [Shelf], cells: Mask<side>) -> Mask<side> {
  var left_out = block_of<side>(0)
  for shelf in shelves {
    var at = shelf.latest / u32(lanes<side>())
    while at != 0 {
      block = @blocks[at]
      strays = outside<side>(block, cells)
      for i in 0..block.size {
        for k in 0..lanes<side>() {
          left_out[i][k] = if strays[k] == 0 {
            left_out[i][k] | ~block[i][k]
          } else {
            left_out[i][k]
          }
        }
      }

      at = @links[at].older
    }
  }

  cells.without(merged<side>(left_out))
}

// The cells that some mask shares with a set, if it shares just one, and if it shares one or two.
pub data Overlaps<side> { single: Mask<side>, double: Mask<side> }

// Returns none if one of the shelf's masks shares nothing with `cells`.
pub inline fn Store.small_overlaps<side>(self, shelf: Shelf, cells: Mask<side>) -> Overlaps<side>? {
  var single = block_of<side>(0), double = block_of<side>(0)
  var at = shelf.latest / u32(lanes<side>())
  while at != 0 {
    block = @blocks[at]
    var counts = row_of<side>(0)
    for i in 0..block.size {
      for k in 0..lanes<side>() {
        counts[k] += u64((block[i][k] & cells.words[i]).count_ones())
      }
    }

    if lanes_of_zero<side>(counts) != 0 { return none }
    for i in 0..block.size {
      for k in 0..lanes<side>() {
        single[i][k] = if counts[k] <= 1 { single[i][k] | block[i][k] } else { single[i][k] }
        double[i][k] = if counts[k] <= 2 { double[i][k] | block[i][k] } else { double[i][k] }
      }
    }

    at = @links[at].older
  }

  Overlaps {
    single: merged<side>(single).within(cells),
    double: merged<side>(double).within(cells),
  }
}

// A lane of the result is 0 just if its mask lies within `cells`.
inline fn outside<side>(block: Block<side>, cells: Mask<side>) -> Row<side> {
  var strays = row_of<side>(0)
  for i in 0..block.size {
    for k in 0..lanes<side>() { strays[k] |= block[i][k] & ~cells.words[i] }
  }

  strays
}

inline fn lanes_of_zero<side>(row: Row<side>) -> u32 {
  var found: u32 = 0
  for k in 0..row.size {
    found |= if row[k] == 0 { u32(1) << k } else { 0 }
  }

  found
}

// Returns the union of a block's masks.
inline fn merged<side>(block: Block<side>) -> Mask<side> {
  var cells = Mask<side>.empty()
  for i in 0..block.size {
    var word: u64 = 0
    for k in 0..lanes<side>() { word |= block[i][k] }
    cells.words[i] = word
  }

  cells
}
