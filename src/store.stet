// Keeps many short lists of masks in one pool, laid out to be searched with vectors.
//
// For the proofs, each shelf has a label that says what its masks are about. The claims say that a
// lookup only finds what was added under that label. That it finds all of it is only tested.
part proofs/store

import ./mask { Mask, bit_count, filled }

const most_lanes = 8  // This many words fill the widest vector.

// A row has the same word from each of eight masks, or from four on the smallest bitboard, whose
// lists are seldom longer. A size can't test `side` with an `if`, so this uses `side / 12`, which
// is 0 just for that bitboard.
type Row<side> = [u64; min(most_lanes, side / 12 * 4 + 4)]

// A block has a row for each word that `bit_count` reaches. Unlike a mask, it needn't round those
// up to pairs. A lane that has no mask yet has every bit set. As a zone it never fits, and as a pen
// it's true.
type Block<side> = [Row<side>; (side * side + side / 2 + 63) / 64]

inline fn row_of<side>(word: u64) -> Row<side> { filled(word) }

inline fn block_of<side>(word: u64) -> Block<side> { filled(row_of<side>(word)) }

inline fn lanes<side>() -> Size { row_of<side>(0).size }

// Leads from a block to the one that was filled before it, or to block 0 if there's none.
type Link { older: u32, length: u32 }

// One of a store's lists. `latest` is where its newest mask is, counting each lane of each block.
pub type Shelf { latest: u32 }

pub inline fn Shelf.new() -> Shelf { Shelf { latest: 0 } }

inline fn Shelf.block<side>(self) -> u32 { @latest / u32(lanes<side>()) }

pub type Store<side> {
  max_length: Size,
  // What `max_length` becomes once many blocks have been forgotten, and how many have so far.
  later_length: Size,
  forgotten: Size = 0,
  blocks: List<Block<side>>,
  links: List<Link>,
  labels: ProofOnly<List<Int>>,
}
  // A shelf's blocks all have its label.
  claim @blocks.size > 0 and @links.size == @blocks.size and @labels.size == @blocks.size
  claim @links[0].older == 0
  claim every at in 1..@links.size { is_labeled(@labels, @links[at].older, @labels[at]) }

spec fn is_labeled(labels: [Int], block: Int, label: Int) -> Bool {
  block == 0 or (0 < block < labels.size and labels[block] == label)
}

// The shelf is empty, or was filled under this label.
pub spec fn Store.owns<side>(self, shelf: Shelf, label: Int) -> Bool {
  shelf.latest == 0
    or (shelf.latest >= lanes<side>() and is_labeled(@labels, shelf.latest / lanes<side>(), label))
}

spec fn Store.label_at<side>(self, block: Int) -> Int? {
  if block == 0 { none } else { @labels.get(block) }
}

// An empty shelf has none.
pub spec fn Store.label_of<side>(self, shelf: Shelf) -> Int? {
  @label_at(shelf.latest / lanes<side>())
}

// Every shelf that the earlier store owned is still owned.
pub spec fn Store.grew_from<side>(self, earlier: Store<side>) -> Bool {
  @labels.size >= earlier.labels.size
    and every at in 0..earlier.labels.size { @labels[at] == earlier.labels[at] }
}

// Some mask with this label lies within the cells.
pub spec fn Store.remembers<side>(self, label: Int, cells: SpecSet<Int>) -> Bool {
  opaque

  any at in 1..@blocks.size {
    @labels[at] == label and has_lane_in<side>(@blocks[at], cells)
  }
}

// An ordinary draft is settled before this many blocks are forgotten.
const many_blocks = 10_000

// A shelf that has `capacity` masks forgets a block of them to make room. Once that has happened
// many times, the shelves may grow `growth` times as long.
pub fn Store.new<side>(capacity: Size, growth: Size = 1) -> Store<side> {
  require capacity >= 2 * lanes<side>(), growth >= 1
  claim every label: Int {
    every cells: SpecSet<Int> { not result.remembers(label, cells) }
  }

  // Memory costs nothing until it's touched, whereas growing a small list touches it twice.
  var blocks = List<Block<side>>(), links = List<Link>()
  blocks.reserve(4096)
  links.reserve(4096)
  blocks.push(block_of<side>(u64.max_value()))
  links.push(Link { older: 0, length: 0 })
  max_length = capacity / lanes<side>()
  Store { max_length, later_length: growth * max_length, blocks, links, labels: proof_only([0]) }
}

pub inline fn Store.add<side>(
  edit self,
  edit shelf: Shelf,
  cells: Mask<side>,
  label: ProofOnly<Int>,
) {
  proved require @owns(shelf, label)
  claim @owns(shelf, label) and @grew_from(old self) and only_learns(old self, self, label, cells)

  if side > 11 and @replace_larger(shelf, cells) { return }
  var slot = Int(shelf.latest) + 1
  if slot == 1 or slot % lanes<side>() == 0 {
    slot = lanes<side>() * @add_block(shelf.block<side>(), label)
  }

  write_lane<side>(edit @blocks[slot / lanes<side>()], slot % lanes<side>(), cells)
  shelf.latest = u32(slot)
}

// A mask fits wherever one with more cells does, so it can take that one's place. Looking for it is
// only worthwhile among the newest masks, on shelves that tend to be long.
inline fn Store.replace_larger<side>(edit self, shelf: Shelf, cells: Mask<side>) -> Bool {
  if shelf.latest == 0 { return false }
  edit block = @blocks[shelf.block<side>()]
  larger = lanes_of_zero<side>(left_out_of<side>(block, cells))
  lane = larger.trailing_zeros()
  if lane > shelf.latest % u32(lanes<side>()) { return false }
  write_lane<side>(edit block, lane, cells)
  true
}

// The store has learned nothing but this mask, under this label.
pub spec fn only_learns<side>(
  before: Store<side>,
  after: Store<side>,
  label: Int,
  added: Mask<side>,
) -> Bool {
  every other: Int {
    every cells: SpecSet<Int> {
      if after.remembers(other, cells) {
        before.remembers(other, cells)
          or (other == label and every bit in 0..bit_count<side>() {
            if added.holds(bit) { cells.has(bit) }
          })
      }
    }
  }
}

inline fn Store.add_block<side>(edit self, latest: u32, label: ProofOnly<Int>) -> Size {
  proved require is_labeled(@labels, latest, label)
  claim @grew_from(old self)
    and result != 0
    and is_labeled(@labels, result, label)
    and is_blank<side>(@blocks[result])
  claim every at in 0..@blocks.size {
    at == result or (at < old @blocks.size and @blocks[at] == (old @blocks)[at])
  }

  length = @links[latest].length
  if length >= @max_length { return @reuse_block(latest) }
  @blocks.push(block_of<side>(u64.max_value()))
  @links.push(Link { older: latest, length: length + 1 })
  @labels = proof_only(@labels + [label])
  @links.size - 1
}

// The oldest masks tend to be the most general, so the block is taken from the middle of the shelf.
fn Store.reuse_block<side>(edit self, latest: u32) -> Size {
  proved require latest < @blocks.size
  claim latest != 0
  claim @labels == old @labels
    and result != 0
    and is_labeled(@labels, result, @labels[latest])
    and is_blank<side>(@blocks[result])
  claim every at in 0..@blocks.size { at == result or @blocks[at] == (old @blocks)[at] }

  var newer = latest
  for _ in 1..@max_length / 2 { newer = @links[newer].older }
  reused = @links[newer].older
  if reused == 0 { panic("a full shelf has as many blocks as its length says") }
  @links[newer].older = @links[reused].older
  @links[reused] = Link { older: latest, length: @links[latest].length }
  @blocks[reused] = block_of<side>(u64.max_value())
  @forgotten += 1
  if @forgotten == many_blocks { @max_length = @later_length }
  reused
}

// Returns one of the shelf's masks that lies within `cells`.
pub inline fn Store.one_within<side>(self, shelf: Shelf, cells: Mask<side>) -> Mask<side>? {
  claim if result is some(found) {
    cells.holds_all(found) and @label_of(shelf) is some(label) and @remembers(label, found.set())
  }

  var at = shelf.block<side>()
  while at != 0 {
    invariant at == 0 or @label_at(at) == @label_of(shelf)

    fits = lanes_of_zero<side>(outside<side>(@blocks[at], cells))
    if fits != 0 { return mask_in<side>(@blocks[at], fits.trailing_zeros()) }
    at = @links[at].older
  }

  none
}

// The blocks in which some masks were found. Once it's full, it ignores any more. The last slot is
// spare, so that `add_if` can always write, and needs no branch.
pub type Finds { blocks: [u32; 32], count: Int } where 0 <= count < 32

// Every block that was found has one of these labels.
pub spec fn Store.labels_all<side>(self, finds: Finds, labels: SpecSet<Int>) -> Bool {
  every i in 0..finds.count {
    @label_at(finds.blocks[i]) is some(label) and labels.has(label)
  }
}

pub inline fn Finds.new() -> Finds { Finds { blocks: [0; 32], count: 0 } }

inline fn Finds.is_full(self) -> Bool { @count == 31 }

inline fn Finds.add_if(edit self, block: u32, is_found: Bool) {
  @blocks[@count] = block
  @count += Int(is_found & (not @is_full()))
}

pub inline fn Finds.add_latest<side>(edit self, shelf: Shelf) {
  @add_if(shelf.block<side>(), shelf.latest != 0)
}

// Finds the masks on the shelves that lie within `cells`, and returns the cells that they all have.
pub inline fn Store.common_within<side>(
  self,
  shelves: [Shelf],
  cells: Mask<side>,
  edit finds: Finds,
) -> Mask<side> {
  claim cells.holds_all(result)
  claim every bit: Int {
    if cells.holds(bit) and not result.holds(bit) { @rules_out(shelves, cells, bit) }
  }

  claim every labels: SpecSet<Int> {
    if @labels_all(old finds, labels) and @are_labeled(shelves, labels) {
      @labels_all(finds, labels)
    }
  }

  var left_out = block_of<side>(0)
  for shelf in shelves {
    invariant every bit: Int {
      every k in 0..lanes<side>() {
        if lane_holds<side>(left_out, k, bit) { @rules_out(shelves, cells, bit) }
      }
    }

    invariant every labels: SpecSet<Int> {
      if @labels_all(old finds, labels) and @are_labeled(shelves, labels) {
        @labels_all(finds, labels)
      }
    }

    var at = shelf.block<side>()
    while at != 0 {
      invariant at == 0 or @label_at(at) == @label_of(shelf)
      invariant every bit: Int {
        every k in 0..lanes<side>() {
          if lane_holds<side>(left_out, k, bit) { @rules_out(shelves, cells, bit) }
        }
      }

      block = @blocks[at]
      strays = outside<side>(block, cells)
      add_left_out<side>(edit left_out, block, strays)
      prove every bit: Int {
        every k in 0..lanes<side>() {
          if strays[k] == 0 and not lane_holds<side>(block, k, bit) {
            @rules_out(shelves, cells, bit)
          }
        }
      } by {
        remembers_lane(self, at, k, cells.set().without(bit))
      }

      finds.add_if(at, lanes_of_zero<side>(strays) != 0)
      at = @links[at].older
    }
  }

  cells.without(merged<side>(left_out))
}

// One of the shelves has a mask that lies within the cells, and does without this one.
pub spec fn Store.rules_out<side>(self, shelves: [Shelf], cells: Mask<side>, bit: Int) -> Bool {
  any shelf in shelves {
    @label_of(shelf) is some(label) and @remembers(label, cells.set().without(bit))
  }
}

pub spec fn Store.are_labeled<side>(self, shelves: [Shelf], labels: SpecSet<Int>) -> Bool {
  every shelf in shelves {
    if @label_of(shelf) is some(label) { labels.has(label) }
  }
}

// For each lane that has no strays, adds the cells that its mask lacks.
inline fn add_left_out<side>(edit left_out: Block<side>, block: Block<side>, strays: Row<side>) {
  claim every bit: Int {
    every k in 0..lanes<side>() {
      if lane_holds<side>(left_out, k, bit) {
        lane_holds<side>(old left_out, k, bit)
          or (strays[k] == 0 and not lane_holds<side>(block, k, bit))
      }
    }
  }

  for i in 0..block.size {
    for k in 0..lanes<side>() {
      left_out[i][k] = if strays[k] == 0 { left_out[i][k] | ~block[i][k] } else { left_out[i][k] }
    }
  }
}

// Picks masks that lie within `cells` until no cell is common to all, and returns their union. Each
// pick is the smallest that leaves fewer in common. Returns none if those that were found won't do.
pub inline fn Store.small_cover<side>(self, finds: Finds, cells: Mask<side>) -> Mask<side>? {
  claim if result is some(found) {
    cells.holds_all(found) and every labels: SpecSet<Int> {
      every bit: Int {
        if @labels_all(finds, labels) { @does_without(labels, found, bit) }
      }
    }
  }

  var cover = Mask<side>.empty(), common = cells
  loop {
    invariant cells.holds_all(cover)
    invariant every labels: SpecSet<Int> {
      every bit: Int {
        if @labels_all(finds, labels) and cells.holds(bit) and not common.holds(bit) {
          @does_without(labels, cover, bit)
        }
      }
    }

    (at, lane) = try @smallest_lacking(finds, cells, common)
    picked = mask_in<side>(@blocks[at], lane)
    spec before = cover
    (cover, common) = (cover.union(picked), common.within(picked))
    prove every labels: SpecSet<Int> {
      every bit: Int {
        if @labels_all(finds, labels)
            and (@does_without(labels, before, bit) or not picked.holds(bit)) {
          @does_without(labels, cover, bit)
        }
      }
    } by {
      remembers_lane(self, at, lane, cover.set().without(bit))
      remembers_in_more(self, before.set().without(bit), cover.set().without(bit))
    }

    if common.is_empty() { return cover }
  }
}

// Under one of the labels, there's a mask that lies within the cover and does without this cell.
pub spec fn Store.does_without<side>(
  self,
  labels: SpecSet<Int>,
  cover: Mask<side>,
  bit: Int,
) -> Bool {
  any label: Int {
    labels.has(label) and @remembers(label, cover.set().without(bit))
  }
}

// A key has a mask's size above this many bits, which hold its block and lane. So the least key is
// the smallest mask's, and finding it takes a vector `min` and no branch.
const place_bits = 40

// Returns the block and lane of the smallest mask within `cells` that lacks some of `common`.
inline fn Store.smallest_lacking<side>(
  self,
  finds: Finds,
  cells: Mask<side>,
  common: Mask<side>,
) -> (Size, Size)? {
  claim if result is some((block, lane)) { @is_find(finds, cells, block, lane) }

  var best = row_of<side>(u64.max_value())
  for at in finds.blocks[..finds.count] {
    invariant every k in 0..lanes<side>() { @is_key(finds, cells, best[k]) }

    block = @blocks[at]
    strays = outside<side>(block, cells)
    sizes = counts_within<side>(block, Mask<side>.full())
    dropped = left_out_of<side>(block, common)
    for k in 0..lanes<side>() {
      key = (sizes[k] << place_bits) | (u64(at) * most_lanes + u64(k))
      prove key % (1 << place_bits) == at * most_lanes + k
      prove if strays[k] == 0 { @is_key(finds, cells, key) }
      best[k] = if (strays[k] == 0) & (dropped[k] != 0) { min(best[k], key) } else { best[k] }
    }
  }

  var least = u64.max_value()
  for k in 0..lanes<side>() { least = min(least, best[k]) }
  if least == u64.max_value() { return none }
  (Int(least % (1 << place_bits) / most_lanes), Int(least % most_lanes))
}

// The cells that some mask shares with a set, if it shares just one, and if it shares one or two.
pub data Overlaps<side> { single: Mask<side>, double: Mask<side> }

// Returns none if one of the shelf's masks shares nothing with `cells`.
pub inline fn Store.small_overlaps<side>(self, shelf: Shelf, cells: Mask<side>) -> Overlaps<side>? {
  var single = block_of<side>(0), double = block_of<side>(0)
  var at = shelf.block<side>()
  while at != 0 {
    block = @blocks[at]
    var counts = row_of<side>(0)
    for i in 0..block.size {
      for k in 0..lanes<side>() {
        counts[k] += u64((block[i][k] & cells.words[i]).count_ones())
      }
    }

    if lanes_of_zero<side>(counts) != 0 { return none }
    for i in 0..block.size {
      for k in 0..lanes<side>() {
        single[i][k] = if counts[k] <= 1 { single[i][k] | block[i][k] } else { single[i][k] }
        double[i][k] = if counts[k] <= 2 { double[i][k] | block[i][k] } else { double[i][k] }
      }
    }

    at = @links[at].older
  }

  Overlaps {
    single: merged<side>(single).within(cells),
    double: merged<side>(double).within(cells),
  }
}

inline fn write_lane<side>(edit block: Block<side>, lane: Size, cells: Mask<side>) {
  claim every k in 0..lanes<side>() {
    every bit: Int {
      if k != lane {
        lane_holds<side>(block, k, bit) == lane_holds<side>(old block, k, bit)
      }
    }
  }

  claim every bit in 0..bit_count<side>() { lane_holds<side>(block, lane, bit) == cells.holds(bit) }

  for i in 0..block.size { block[i][lane] = cells.words[i] }
}

inline fn mask_in<side>(block: Block<side>, lane: Size) -> Mask<side> {
  claim every bit: Int { result.holds(bit) == lane_holds<side>(block, lane, bit) }

  var cells = Mask<side>.empty()
  for i in 0..block.size { cells.words[i] = block[i][lane] }
  cells
}

inline fn counts_within<side>(block: Block<side>, cells: Mask<side>) -> Row<side> {
  var counts = row_of<side>(0)
  for k in 0..lanes<side>() {
    var count = 0
    for i in 0..block.size { count += (block[i][k] & cells.words[i]).count_ones() }
    counts[k] = u64(count)
  }

  counts
}

// A lane of the result is 0 just if its mask lies within `cells`.
inline fn outside<side>(block: Block<side>, cells: Mask<side>) -> Row<side> {
  claim every k in 0..lanes<side>() {
    if result[k] == 0 {
      every bit: Int {
        if lane_holds<side>(block, k, bit) { cells.holds(bit) }
      }
    }
  }

  var strays = row_of<side>(0)
  for i in 0..block.size {
    invariant every k in 0..lanes<side>() {
      if strays[k] == 0 {
        every j in 0..i { block[j][k] & ~cells.words[j] == 0 }
      }
    }

    for k in 0..lanes<side>() { strays[k] |= block[i][k] & ~cells.words[i] }
  }

  strays
}

// A lane of the result is 0 just if its mask has all of `cells`.
inline fn left_out_of<side>(block: Block<side>, cells: Mask<side>) -> Row<side> {
  var missing = row_of<side>(0)
  for i in 0..block.size {
    for k in 0..lanes<side>() { missing[k] |= cells.words[i] & ~block[i][k] }
  }

  missing
}

inline fn lanes_of_zero<side>(row: Row<side>) -> u32 {
  claim every k in 0..64 { has_bit(result, k) == (k < row.size and row[k] == 0) }

  var found: u32 = 0
  for k in 0..row.size {
    found |= if row[k] == 0 { u32(1) << k } else { 0 }
  }

  found
}

// Returns the union of a block's masks.
inline fn merged<side>(block: Block<side>) -> Mask<side> {
  claim every bit: Int {
    result.holds(bit) == any k in 0..lanes<side>() { lane_holds<side>(block, k, bit) }
  }

  var cells = Mask<side>.empty()
  for i in 0..block.size {
    invariant every j in 0..i {
      every b in 0..64 {
        has_bit(cells.words[j], b) == any k in 0..lanes<side>() { has_bit(block[j][k], b) }
      }
    }

    invariant every j in i..cells.words.size { cells.words[j] == 0 }

    var word: u64 = 0
    for k in 0..lanes<side>() {
      invariant every b in 0..64 {
        has_bit(word, b) == any done in 0..k { has_bit(block[i][done], b) }
      }

      word |= block[i][k]
    }

    cells.words[i] = word
  }

  cells
}
