// Keeps many short lists of masks in one pool, laid out to be searched with vectors.
import ./mask { Mask }

// A row has the same word from each of eight masks, or from four on the smallest bitboard, whose
// lists are seldom longer.
type Row<side> = [u64; min(8, side / 12 * 4 + 4)]

// A lane that has no mask yet has every bit set. As a zone it never fits, and as a pen it's true.
type Block<side> = [Row<side>; (side * side + side / 2 + 63) / 64]

inline fn row_of<side>(word: u64) -> Row<side> { [word; min(8, side / 12 * 4 + 4)] }

inline fn block_of<side>(word: u64) -> Block<side> {
  [row_of<side>(word); (side * side + side / 2 + 63) / 64]
}

inline fn lanes<side>() -> Size { row_of<side>(0).size }

// Leads from a block to the one that was filled before it, or to block 0 if there's none.
type Link { older: u32, length: u32 }

// One of a store's lists. `latest` is where its newest mask is, counting each lane of each block.
pub type Shelf { latest: u32 }

pub inline fn Shelf.new() -> Shelf { Shelf { latest: 0 } }

inline fn Shelf.block<side>(self) -> u32 { @latest / u32(lanes<side>()) }

pub type Store<side> { max_length: Size, blocks: List<Block<side>>, links: List<Link> }

// A shelf that has `capacity` masks forgets a block of them to make room.
pub fn Store.new<side>(capacity: Size) -> Store<side> {
  require capacity >= 2 * lanes<side>()

  // Memory costs nothing until it's touched, whereas growing a small list touches it twice.
  var blocks = List<Block<side>>(), links = List<Link>()
  blocks.reserve(4096)
  links.reserve(4096)
  blocks.push(block_of<side>(u64.max_value()))
  links.push(Link { older: 0, length: 0 })
  Store { max_length: capacity / lanes<side>(), blocks, links }
}

pub inline fn Store.add<side>(edit self, edit shelf: Shelf, cells: Mask<side>) {
  if side > 11 and @replace_larger(shelf, cells) { return }
  var slot = Int(shelf.latest) + 1
  if slot == 1 or slot % lanes<side>() == 0 {
    slot = lanes<side>() * @add_block(shelf.block<side>())
  }

  edit block = @blocks[slot / lanes<side>()]
  for i in 0..block.size { block[i][slot % lanes<side>()] = cells.words[i] }
  shelf.latest = u32(slot)
}

// A mask fits wherever one with more cells does, so it can take that one's place. Looking for it is
// only worthwhile among the newest masks, on shelves that tend to be long.
inline fn Store.replace_larger<side>(edit self, shelf: Shelf, cells: Mask<side>) -> Bool {
  if shelf.latest == 0 { return false }
  edit block = @blocks[shelf.block<side>()]
  larger = lanes_of_zero<side>(left_out_of<side>(block, cells))
  lane = larger.trailing_zeros()
  if lane > shelf.latest % u32(lanes<side>()) { return false }
  for i in 0..block.size { block[i][lane] = cells.words[i] }
  true
}

inline fn Store.add_block<side>(edit self, latest: u32) -> Size {
  length = @links[latest].length
  if length >= @max_length { return @reuse_block(latest) }
  @blocks.push(block_of<side>(u64.max_value()))
  @links.push(Link { older: latest, length: length + 1 })
  @links.size - 1
}

// The oldest masks tend to be the most general, so the block is taken from the middle of the shelf.
fn Store.reuse_block<side>(edit self, latest: u32) -> Size {
  var newer = latest
  for _ in 1..@max_length / 2 { newer = @links[newer].older }
  reused = @links[newer].older
  @links[newer].older = @links[reused].older
  @links[reused] = Link { older: latest, length: @links[latest].length }
  @blocks[reused] = block_of<side>(u64.max_value())
  reused
}

// Returns one of the shelf's masks that lies within `cells`.
pub inline fn Store.one_within<side>(self, shelf: Shelf, cells: Mask<side>) -> Mask<side>? {
  var at = shelf.block<side>()
  while at != 0 {
    fits = lanes_of_zero<side>(outside<side>(@blocks[at], cells))
    if fits != 0 { return mask_in<side>(@blocks[at], fits.trailing_zeros()) }
    at = @links[at].older
  }

  none
}

// The blocks in which some masks were found. Once it's full, it ignores any more.
pub type Finds { blocks: [u32; 32], count: Int } where 0 <= count < 32

pub inline fn Finds.new() -> Finds { Finds { blocks: [0; 32], count: 0 } }

inline fn Finds.is_full(self) -> Bool { @count == 31 }

inline fn Finds.add_if(edit self, block: u32, is_found: Bool) {
  @blocks[@count] = block
  @count += Int(is_found & (not @is_full()))
}

pub inline fn Finds.add_latest<side>(edit self, shelf: Shelf) { @add_if(shelf.block<side>(), true) }

// Finds the masks on the shelves that lie within `cells`, and returns the cells that they all have.
pub inline fn Store.common_within<side>(
  self,
  shelves: [Shelf],
  cells: Mask<side>,
  edit finds: Finds,
) -> Mask<side> {
  var left_out = block_of<side>(0)
  for shelf in shelves {
    var at = shelf.block<side>()
    while at != 0 {
      block = @blocks[at]
      strays = outside<side>(block, cells)
      for i in 0..block.size {
        for k in 0..lanes<side>() {
          left_out[i][k] = if strays[k] == 0 {
            left_out[i][k] | ~block[i][k]
          } else {
            left_out[i][k]
          }
        }
      }

      finds.add_if(at, lanes_of_zero<side>(strays) != 0)
      at = @links[at].older
    }
  }

  cells.without(merged<side>(left_out))
}

// Picks masks that lie within `cells` until no cell is common to all, and returns their union. Each
// pick is the smallest that leaves fewer in common. Returns none if those that were found won't do.
pub inline fn Store.small_cover<side>(self, finds: Finds, cells: Mask<side>) -> Mask<side>? {
  var cover = Mask<side>.empty(), common = cells
  loop {
    var best = row_of<side>(u64.max_value())
    for at in finds.blocks[..finds.count] {
      block = @blocks[at]
      strays = outside<side>(block, cells)
      sizes = counts_within<side>(block, Mask<side>.full())
      dropped = left_out_of<side>(block, common)
      for k in 0..lanes<side>() {
        key = (sizes[k] << 40) | (u64(at) * 8 + u64(k))
        best[k] = if (strays[k] == 0) & (dropped[k] != 0) { min(best[k], key) } else { best[k] }
      }
    }

    var least = u64.max_value()
    for k in 0..lanes<side>() { least = min(least, best[k]) }
    if least == u64.max_value() { return none }
    picked = mask_in<side>(@blocks[Int(least % (1 << 40) / 8)], Int(least % 8))
    (cover, common) = (cover.union(picked), common.within(picked))
    if common.is_empty() { return cover }
  }
}

// The cells that some mask shares with a set, if it shares just one, and if it shares one or two.
pub data Overlaps<side> { single: Mask<side>, double: Mask<side> }

// Returns none if one of the shelf's masks shares nothing with `cells`.
pub inline fn Store.small_overlaps<side>(self, shelf: Shelf, cells: Mask<side>) -> Overlaps<side>? {
  var single = block_of<side>(0), double = block_of<side>(0)
  var at = shelf.block<side>()
  while at != 0 {
    block = @blocks[at]
    var counts = row_of<side>(0)
    for i in 0..block.size {
      for k in 0..lanes<side>() {
        counts[k] += u64((block[i][k] & cells.words[i]).count_ones())
      }
    }

    if lanes_of_zero<side>(counts) != 0 { return none }
    for i in 0..block.size {
      for k in 0..lanes<side>() {
        single[i][k] = if counts[k] <= 1 { single[i][k] | block[i][k] } else { single[i][k] }
        double[i][k] = if counts[k] <= 2 { double[i][k] | block[i][k] } else { double[i][k] }
      }
    }

    at = @links[at].older
  }

  Overlaps {
    single: merged<side>(single).within(cells),
    double: merged<side>(double).within(cells),
  }
}

inline fn mask_in<side>(block: Block<side>, lane: Size) -> Mask<side> {
  var cells = Mask<side>.empty()
  for i in 0..block.size { cells.words[i] = block[i][lane] }
  cells
}

inline fn counts_within<side>(block: Block<side>, cells: Mask<side>) -> Row<side> {
  var counts = row_of<side>(0)
  for k in 0..lanes<side>() {
    var count = 0
    for i in 0..block.size { count += (block[i][k] & cells.words[i]).count_ones() }
    counts[k] = u64(count)
  }

  counts
}

// A lane of the result is 0 just if its mask lies within `cells`.
inline fn outside<side>(block: Block<side>, cells: Mask<side>) -> Row<side> {
  var strays = row_of<side>(0)
  for i in 0..block.size {
    for k in 0..lanes<side>() { strays[k] |= block[i][k] & ~cells.words[i] }
  }

  strays
}

// A lane of the result is 0 just if its mask has all of `cells`.
inline fn left_out_of<side>(block: Block<side>, cells: Mask<side>) -> Row<side> {
  var missing = row_of<side>(0)
  for i in 0..block.size {
    for k in 0..lanes<side>() { missing[k] |= cells.words[i] & ~block[i][k] }
  }

  missing
}

inline fn lanes_of_zero<side>(row: Row<side>) -> u32 {
  var found: u32 = 0
  for k in 0..row.size {
    found |= if row[k] == 0 { u32(1) << k } else { 0 }
  }

  found
}

// Returns the union of a block's masks.
inline fn merged<side>(block: Block<side>) -> Mask<side> {
  var cells = Mask<side>.empty()
  for i in 0..block.size {
    var word: u64 = 0
    for k in 0..lanes<side>() { word |= block[i][k] }
    cells.words[i] = word
  }

  cells
}
