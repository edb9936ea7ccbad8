import random

fn random_cells<side>(count: Size, edit rng: random.Rng) -> Mask<side> {
  var cells = Mask<side>.empty()
  for _ in 0..count { cells = cells.plus(rng.below(bit_count<side>())) }
  cells
}

// Asks after each zone that's added, so every length of list is tried.
fn check_lookups<side>(count: Size, capacity: Size) {
  var rng = random.new(1), list = ZoneList<side>(), kept = List<Mask<side>>()
  for _ in 0..count {
    zone = random_cells<side>(bit_count<side>() / 4, edit rng)
    list.add(zone, capacity)
    if kept.size == capacity { kept = kept.split_off(capacity / 2) }
    kept.push(zone)

    closed = random_cells<side>(rng.below(8), edit rng)
    var fences = List<Size>(), found = List<Mask<side>>()
    closed.for_each(fence => fences.push(fence))
    list.for_each_within(closed.complement(), fences, fitting => found.push(fitting))
    expect found == kept.filter(known => known.within(closed).is_empty())
  }
}

test "a lookup finds just the zones that have none of the fences" {
  check_lookups<11>(1100, 2048)
  check_lookups<22>(600, 2048)
}

test "a full list forgets its older half, and still finds the rest" {
  check_lookups<11>(700, each(40, 100, 600))
}
