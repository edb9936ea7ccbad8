fn mask_of<side>(bits: [u8]) -> Mask<side> {
  var cells = Mask<side>.empty()
  for bit in bits {
    cells = cells.plus(Int(bit % 12) * (mask.bit_count<side>() / 12))
  }

  cells
}

fn common_to<side>(masks: [Mask<side>], cells: Mask<side>) -> Mask<side> {
  var common = cells
  for each_mask in masks {
    if each_mask.is_subset_of(cells) { common = common.within(each_mask) }
  }

  common
}

// Two shelves are filled in turn, so that their blocks are mixed up in the pool.
fn check_lookups<side>(lists: [List<u8>], wanted: [u8]) {
  (added, cells) = (lists.map(bits => mask_of<side>(bits)), mask_of<side>(wanted))
  var store = Store<side>(1 << 20), shelf = Shelf(), other = Shelf()
  var single = Mask<side>.empty(), double = single
  for each_mask in added {
    store.add(edit shelf, each_mask, proof_only(0))
    store.add(edit other, cells, proof_only(1))
    overlap = each_mask.within(cells)
    if overlap.count() <= 1 { single = single.union(overlap) }
    if overlap.count() <= 2 { double = double.union(overlap) }
  }

  inside = added.filter(it => it.is_subset_of(cells))
  match store.one_within(shelf, cells) {
    some(found) => expect inside.has(found)
    none => expect inside.is_empty()
  }

  var finds = Finds(), common = common_to(inside, cells)
  expect store.common_within([other, shelf], cells, edit finds) == common
  match store.small_cover(finds, cells) {
    some(cover) => expect common_to(inside, cover).is_empty() and cover.is_subset_of(cells)
    none => expect not common.is_empty() or cells.is_empty() or finds.is_full()
  }

  // An empty lane counts as a mask that has every cell.
  if cells.count() > 2 {
    has_apart = added.any(it => it.within(cells).is_empty())
    overlaps = store.small_overlaps(shelf, cells)
    expect (overlaps is none) == has_apart

    // On larger bitboards, a mask may have given way to a smaller one.
    if overlaps is some(found) {
      expect found.single == single and found.double.is_subset_of(double)
      expect single.is_subset_of(found.double) and (side > 11 or found.double == double)
    }
  }
}

test "lookups agree with a loop over a list" (lists: List<List<u8>>, wanted: List<u8>) {
  for some_lists in [lists, lists.filter(bits => bits.size > 2)] {
    check_lookups<11>(some_lists, wanted)
    check_lookups<13>(some_lists, wanted)
    check_lookups<31>(some_lists, wanted)
  }
}

test "a full shelf keeps its oldest and newest masks, and takes no more memory" {
  var store = Store<31>(32), shelf = Shelf()
  for bit in 0..100 { store.add(edit shelf, Mask<31>.of(bit), proof_only(0)) }
  for bit in 0..100 {
    expect (store.one_within(shelf, Mask<31>.of(bit)) is none) == (8 <= bit < 80)
  }

  expect store.blocks.size == 5
}

test "once it has forgotten many blocks, a store keeps longer shelves, but no longer than it may" {
  var store = Store<11>(8, 4), shelf = Shelf()
  for count in 0..4 * many_blocks + 100 {
    if count == 4 * many_blocks { expect store.blocks.size == 1 + 2 }
    store.add(edit shelf, Mask<11>.of(count % 100), proof_only(0))
  }

  expect store.blocks.size == 1 + 8
  expect store.one_within(shelf, Mask<11>.of(each(88..100))) is not none
}

test "a cover leaves out a mask that isn't needed" {
  var store = Store<11>(32), shelf = Shelf(), finds = Finds()
  for zone in [mask_of<11>([1, 2, 9, 10]), mask_of<11>([1, 2]), mask_of<11>([3])] {
    store.add(edit shelf, zone, proof_only(0))
  }

  open = mask_of<11>([1, 2, 3, 9, 10])
  expect store.common_within([shelf], open, edit finds).is_empty()
  expect store.small_cover(finds, open) == mask_of<11>([1, 2, 3])
}
