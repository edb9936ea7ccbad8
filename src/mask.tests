import ./grid { Cell }

fn Mask.bits<side>(self) -> List<Int> {
  var bits = List<Int>()
  @for_each(bit => bits.push(bit))
  bits
}

// A square's cells have either even or odd values of row + x.
fn check_square<side>(parity: Int) {
  var used = Set<Int>()
  for row in 0..side {
    for x in (row + parity) % 2..2 * side by 2 {
      bit = bit_at<side>(row, x)
      expect used.add(bit) and Mask<side>.of(bit).bits() == [bit]
      if row == 0 or row == side - 1 or x < 2 or x >= 2 * side - 2 { continue }
      neighbors = Cell { row, x }.neighbors().map(cell => bit_at<side>(cell.row, cell.x))
      expect Mask<side>.of(bit).neighbors().bits() == neighbors.sorted()
      expect Mask<side>.of(bit).grown() == Mask<side>.of(bit).neighbors().plus(bit)
      for direction in 0..6 {
        expect Mask<side>.of(bit).stepped(direction).bits() == [neighbors[direction]]
      }
    }
  }
}

test "each cell has its own bit, and shifts take it to its neighbors" {
  parity = each(0, 1)
  check_square<11>(parity)
  check_square<13>(parity)
  check_square<15>(parity)
  check_square<22>(parity)
  check_square<31>(parity)
}

fn mask_of(bits: [u8]) -> Mask<15> {
  var mask = Mask<15>.empty()
  for bit in bits { mask = mask.plus(bit) }
  mask
}

test "a mask agrees with the built-in Set" (left: List<u8>, right: List<u8>, bit: u8) {
  (a, b) = (mask_of(left), mask_of(right))
  (set_a, set_b) = (Set.of(left.map(n => Int(n))), Set.of(right.map(n => Int(n))))
  expect a.union(b).bits() == set_a.union(set_b).keys().sorted()
  expect a.within(b).bits() == set_a.intersection(set_b).keys().sorted()
  expect a.without(b).bits() == set_a.difference(set_b).keys().sorted()
  expect a.is_subset_of(b) == set_b.has_all(set_a) and a.is_subset_of(a.union(b))
  expect a.count() == set_a.size and a.is_empty() == set_a.is_empty()
  expect a.first() == set_a.keys().min()
  expect a.has(bit) == set_a.has(bit) and not a.plus(bit).minus(bit).has(bit)
}
