// Guesses which moves to try first. Its choices change how long a search takes, but not who wins.
import ./flood { Arrivals, is_onward, left_of, right_of }
import ./mask { Direction, Mask, bit_count }

// Up to six directions in order, with three bits for each, below a leading 1.
pub type Directions { packed: u32 }
  claim is_packed(@packed) and unpacked(@packed).size <= 6

pub spec fn Directions.items(self) -> [Int] { unpacked(@packed) }

spec fn unpacked(packed: Int) -> [Int] {
  if packed < 8 { [] } else { [packed % 8] + unpacked(packed / 8) }
}

spec fn is_packed(packed: Int) -> Bool {
  if packed < 8 { packed == 1 } else { packed % 8 < 6 and is_packed(packed / 8) }
}

pub inline fn Directions.new() -> Directions {
  claim result.items() == []

  Directions { packed: 1 }
}

pub inline fn Directions.push_front(edit self, direction: Direction) {
  proved require @items().size < 6
  claim @items() == [direction] + old @items()

  @packed = 8 * @packed + u32(direction)
}

pub inline fn Directions.pop_front(edit self) -> Direction? {
  claim if result is some(taken) { old @items() == [taken] + @items() }
  claim if result is none { old @items() == [] and @items() == [] }

  if @packed == 1 { return none }
  first = @packed % 8
  @packed /= 8
  Int(first)
}

// The fences that are known to stop one of the goat's steps, and those that would with one more.
pub data Hints<side> { sure: Mask<side>, likely: Mask<side> }

// Every fence stops a step that loses anyway.
pub inline fn Hints.for_lost_step<side>() -> Hints<side> {
  Hints { sure: Mask<side>.full(), likely: Mask<side>.empty() }
}

// No distance is as large as this, so `first * outweighs_distance + distance` goes by `first`, and
// only uses the distance to break a tie.
const outweighs_distance = 32

pub type Guide<side> {
  // Where the goat stood when the level began.
  start: Size,
  // How many steps each cell is from an open exit.
  depths: List<u16>,
  // Roughly how far apart two cells are, by the difference between their bits.
  distances: List<u8>,
}
  // This keeps a step's rank from being negative, which would drop it from the list.
  claim every distance in @distances { distance <= side }

pub fn Guide.new<side>(start: Size, open: Mask<side>, exits: Mask<side>) -> Guide<side> {
  var depths = List.filled(bit_count<side>(), u16(0))
  var ring = exits.within(open), unreached = open.without(exits), depth: u16 = 0
  while not ring.is_empty() {
    ring = ring.neighbors().within(unreached)
    unreached = unreached.without(ring)
    depth += 1
    ring.for_each(bit => { depths[bit] = depth })
  }

  var distances = List.filled(2 * bit_count<side>(), u8(side))
  for rows in -(side / 2)..=side / 2 {
    for along in -(side / 2)..=side / 2 {
      steps = max(max(rows.abs(), along.abs()), (rows - along).abs())
      distances[bit_count<side>() + rows * side + along] = u8(steps)
    }
  }

  Guide { start, depths, distances }
}

inline fn Guide.distance<side>(self, a: Size, b: Size) -> Int {
  @distances[bit_count<side>() + a - b]
}

// Lists the viable steps for a goat that arrived in this direction, nearest to an exit first. Of
// two that are as near, the first is the one that's further from where the goat started.
pub inline fn Guide.steps_onward<side>(
  self,
  goat: Size,
  heading: Direction,
  viable: Arrivals<side>,
) -> Directions {
  claim every direction in 0..6 {
    result.items().has(direction)
      == (is_onward(heading, direction)
        and viable[direction].holds(goat + mask.offset<side>(direction)))
  }

  claim result.items().size <= 3

  // A step is packed into one key, so that `min` and `max` can sort the three with no branch. From
  // the top, it has the rank, two bits of `i` to break ties, and three bits for the direction. A
  // step that isn't viable is -1.
  var keys = [-1; 3], steps = Directions()
  for i, direction in [heading, left_of(heading), right_of(heading)] {
    cell = goat + mask.offset<side>(direction)
    rank = outweighs_distance * Int(@depths[cell]) + side - @distance(cell, @start)
    if viable[direction].has(cell) { keys[i] = (4 * rank + i) * 8 + direction }
  }

  (low, high) = (min(keys[0], keys[1]), max(keys[0], keys[1]))
  sorted = [max(high, keys[2]), max(low, min(high, keys[2])), min(low, keys[2])]
  for at, key in sorted {
    invariant steps.items().size <= at
    invariant every direction in 0..6 {
      steps.items().has(direction)
        == any k in 0..at { sorted[k] >= 0 and sorted[k] % 8 == direction }
    }

    if key >= 0 { steps.push_front(key % 8) }
  }

  steps
}

// Lists all six directions, starting with those that have many exits close by.
pub fn first_steps<side>(goat: Size, open: Mask<side>, exits: Mask<side>) -> [Direction; 6] {
  claim every direction in 0..6 { result.has(direction) }

  var directions: [Direction; 6] = [0, 1, 2, 3, 4, 5], pull = [0; 6]

  // The exits within each of eight distances are counted. Each count weighs eight times as much as
  // the next, so the nearer exits matter most.
  for direction in directions {
    var reached = Mask<side>.of(goat + mask.offset<side>(direction))
    for _ in 0..8 {
      reached = reached.union(reached.without(exits).grown().within(open))
      pull[direction] = 8 * pull[direction] + reached.within(exits).count()
    }
  }

  directions.sort_by(direction => -pull[direction])
  directions
}

// Numbers the cells, starting with those from which a random walk is likeliest to get out soon.
// Heading for them keeps the zones small when the goat only has to hold out.
pub fn ranks_by_exits<side>(open: Mask<side>, exits: Mask<side>) -> List<u16> {
  var chances = List.filled_by(bit_count<side>(), bit => {
    if open.has(bit) and exits.has(bit) { 1.0 } else { 0.0 }
  })

  // A few passes for each row let the chances spread across the board. Dividing the six neighbors'
  // total by 7 loses a little at each step, which favors the short walks.
  for _ in 0..4 * side {
    open.without(exits).for_each(bit => {
      var total = 0.0
      for direction in 0..6 { total += chances[bit + mask.offset<side>(direction)] }
      chances[bit] = total / 7.0
    })
  }

  var ranks = List.filled(chances.size, u16(0))
  for rank, bit in List.filled_by(chances.size, bit => bit).sorted_by(bit => -chances[bit]) {
    ranks[bit] = u16(rank)
  }

  ranks
}

// Picks one of the candidates: by choice one that's known to stop every step, or else many of them,
// and then the nearest. The result is empty if every step loses anyway.
pub inline fn Guide.pick_fence<side>(
  self,
  goat: Size,
  candidates: Mask<side>,
  steps: [Hints<side>],
) -> Mask<side> {
  claim result.holds_one_at_most()
  claim if not candidates.holds_none() {
    candidates.holds_all(result)
      and result.holds_none()
        == every hints in steps { hints.likely.holds_none() or hints.sure.holds_none() }
  }

  var stops_all = Mask<side>.full(), sure = Mask<side>.empty()
  var twice_sure = sure, likely = sure, twice_likely = sure
  for at, hints in steps {
    invariant sure.holds_none()
      == every done in steps[..at] { done.likely.holds_none() or done.sure.holds_none() }

    if hints.likely.is_empty() { continue }
    stops_all = stops_all.within(hints.sure)
    (twice_sure, sure) = (twice_sure.union(sure.within(hints.sure)), sure.union(hints.sure))
    twice_likely = twice_likely.union(likely.within(hints.likely))
    likely = likely.union(hints.likely)
  }

  if sure.is_empty() { return sure }
  var choices = candidates
  for preferred in [stops_all, twice_sure, sure, twice_likely, likely] {
    invariant candidates.holds_all(choices) and choices.holds_none() == candidates.holds_none()

    if not choices.within(preferred).is_empty() { choices = choices.within(preferred) }
  }

  Mask<side>.of(
    choices.min_by(bit => u32(outweighs_distance * @distance(bit, goat) + @distance(bit, @start)))
  )
}
