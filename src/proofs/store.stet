// What the lanes of a block hold.
part of store

spec fn lane_holds<side>(block: Block<side>, lane: Int, bit: Int) -> Bool {
  opaque

  0 <= lane < lanes<side>()
    and 0 <= bit < 64 * block.size
    and has_bit(block[bit / 64][lane], bit % 64)
}

spec fn lane_lies_in<side>(block: Block<side>, lane: Int, cells: SpecSet<Int>) -> Bool {
  every bit: Int {
    if lane_holds<side>(block, lane, bit) { cells.has(bit) }
  }
}

spec fn has_lane_in<side>(block: Block<side>, cells: SpecSet<Int>) -> Bool {
  any lane in 0..lanes<side>() { lane_lies_in<side>(block, lane, cells) }
}

spec fn is_blank<side>(block: Block<side>) -> Bool {
  every lane in 0..lanes<side>() {
    every bit in 0..bit_count<side>() { lane_holds<side>(block, lane, bit) }
  }
}

spec fn Store.is_find<side>(self, finds: Finds, cells: Mask<side>, at: Int, lane: Int) -> Bool {
  (any i in 0..finds.count { finds.blocks[i] == at })
    and 0 <= at < @blocks.size
    and 0 <= lane < lanes<side>()
    and lane_lies_in<side>(@blocks[at], lane, cells.set())
}

spec fn Store.is_key<side>(self, finds: Finds, cells: Mask<side>, key: u64) -> Bool {
  opaque

  key == u64.max_value()
    or @is_find(finds, cells, key % (1 << place_bits) / most_lanes, key % most_lanes)
}

proof fn remembers_lane<side>(store: Store<side>, at: Int, lane: Int, cells: SpecSet<Int>) {
  require 0 <= lane < lanes<side>()
  claim if store.label_at(at) is some(label) and lane_lies_in<side>(store.blocks[at], lane, cells) {
    store.remembers(label, cells)
  }
}

proof fn remembers_in_more<side>(store: Store<side>, less: SpecSet<Int>, more: SpecSet<Int>) {
  require more.has_all(less)
  claim every label: Int {
    if store.remembers(label, less) { store.remembers(label, more) }
  }
}
