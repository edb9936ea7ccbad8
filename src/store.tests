fn mask_of<side>(bits: [u8]) -> Mask<side> {
  var cells = Mask<side>.empty()
  for bit in bits {
    cells = cells.plus(Int(bit % 12) * (mask.bit_count<side>() / 12))
  }

  cells
}

fn Store.all_within<side>(self, shelf: Shelf, cells: Mask<side>) -> List<Mask<side>> {
  var all_found = List<Mask<side>>()
  @visit_within(shelf, cells, found => {
    all_found.push(found)
    false
  })

  all_found
}

// Two shelves are filled in turn, so that their blocks are mixed up in the pool.
fn check_lookups<side>(lists: [List<u8>], wanted: [u8]) {
  (added, cells) = (lists.map(bits => mask_of<side>(bits)), mask_of<side>(wanted))
  var store = Store<side>(1 << 20), shelf = Shelf(), other = Shelf()
  var common = cells, single = Mask<side>.empty(), double = single
  for each_mask in added {
    store.add(edit shelf, each_mask)
    store.add(edit other, cells)
    overlap = each_mask.within(cells)
    if overlap == each_mask { common = common.within(each_mask) }
    if overlap.count() <= 1 { single = single.union(overlap) }
    if overlap.count() <= 2 { double = double.union(overlap) }
  }

  (found, inside) = (store.all_within(shelf, cells), added.filter(it => it.is_subset_of(cells)))
  expect found.size == inside.size and inside.all(it => found.has(it))
  expect store.one_within(shelf, cells) == found.first()
  expect store.common_within([other, shelf], cells) == common

  // An empty lane counts as a mask that has every cell.
  if cells.count() > 2 {
    has_apart = added.any(it => it.within(cells).is_empty())
    expect store.small_overlaps(shelf, cells)
      == if has_apart { none } else { Overlaps { single, double } }
  }
}

test "lookups agree with a loop over a list" (lists: List<List<u8>>, wanted: List<u8>) {
  for some_lists in [lists, lists.filter(bits => bits.size > 2)] {
    check_lookups<11>(some_lists, wanted)
    check_lookups<13>(some_lists, wanted)
    check_lookups<31>(some_lists, wanted)
  }
}

test "a full shelf forgets its oldest masks, and takes no more memory" {
  var store = Store<31>(32), shelf = Shelf()
  for bit in 0..100 { store.add(edit shelf, Mask<31>.of(bit)) }
  kept = store.all_within(shelf, Mask<31>.full().minus(999)).filter_map(it => it.first())
  expect kept.sorted() == List.filled_by(28, i => 72 + i) and store.blocks.size == 5
}
