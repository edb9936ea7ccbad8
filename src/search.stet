// Searches both sides' choices, on a bitboard.
//
// Each escape comes with a zone: some open cells that are enough for it, even if every other cell
// were fenced. More open cells never hurt the goat. So a fence outside the zone fails in the same
// way and needs no search, and the zone settles any later position in which it's still open.
//
// Each win for the player comes with a pen: some closed cells that are enough for it, even if the
// rest of the level were as it began. It settles any later position in which they're closed. Where
// just one or two of them are open, it suggests a fence.
//
// The goat never needs to come back beside a cell that it has left, as flood.stet explains. So
// those cells count as closed, and it has at most three steps, which depend on how it arrived.
import cpu/simd512
import ./flood { Arrivals, left_of, right_of }
import ./guide { Directions, Guide, Hints }
import ./mask { Direction, Mask, bit_count }
import ./store { Finds, Shelf, Store }

// The zone includes the step, but not the cell that the goat steps from.
pub data Escape<side> { step: Size, zone: Mask<side> }

pub data Budget { limit: Size, spent: Size = 0 }

// A search that runs out fails with this, so it has no result to return or remember.
pub type OutOfBudget {}

inline fn Budget.spend(edit self) {
  if @spent >= @limit { fail OutOfBudget {} }
  @spent += 1
}

// The goat has just stepped to this cell, and it's the player's move.
type Arrival { cell: u16 = 0, direction: u8 = 0 } where direction < 6

inline fn Arrival.from<side>(cell: Size, direction: Direction) -> Arrival {
  Arrival { cell: u16(cell + mask.offset<side>(direction)), direction: u8(direction) }
}

inline fn Arrival.index(self) -> Size { 6 * Int(@cell) + @direction }

// What's known about one arrival. Its zones include its cell.
type Known {
  zones: Shelf = Shelf(),
  pens: Shelf = Shelf(),
  steps: Directions = Directions(),
  has_listed_steps: Bool = false,
  // Set while its pens are large, which means that they lean on the goat's trail.
  is_wandering: Bool = false,
}

// `cells` is the zone if the goat escapes, and otherwise the pen.
data Result<side> { escapes: Bool, cells: Mask<side> }

pub type Search<side> {
  pub readonly exits: Mask<side>,
  // The cells that had no fence when the level began.
  unfenced: Mask<side>,
  // Any other arrival loses, even with no more fences.
  viable: Arrivals<side>,
  guide: Guide<side>,
  // The neighbors of each cell.
  pub readonly around: List<Mask<side>>,
  known: List<Known>,
  store: Store<side>,
  // The order in which `escape` tries the steps from `last_goat`.
  first_steps: [Direction; 6],
  last_goat: Size,
}
  claim owns_shelves(@store, @known)

// A goat with room to wander leaves trails that are all different, so a pen that needs this many
// cells seldom fits again unless a flood shows what else is as good as closed. On a small bitboard,
// that flood seldom saves what it costs.
inline fn large_pen<side>() -> Size {
  if side < 15 { 40 } else { 10 }
}

// The search can then be asked about any position that has at least these fences. Keeping more
// zones and pens for an arrival saves few positions, and each lookup reads them all.
pub fn Search.new<side>(
  goat: Size,
  open: Mask<side>,
  exits: Mask<side>,
  results_per_arrival: Size = 128,
) -> Search<side> {
  unfenced = open.plus(goat)
  var known = List.filled(6 * bit_count<side>(), Known {})
  var store = Store<side>(if side <= 15 { results_per_arrival } else { results_per_arrival / 2 })

  // An exit is a zone by itself.
  exits.within(open).for_each(exit => {
    invariant owns_shelves(store, known)

    var zones = Shelf()
    store.add(edit zones, Mask<side>.of(exit), zones_label(exit))
    for direction in 0..6 {
      invariant owns_shelves(store, known)

      known[6 * exit + direction].zones = zones
    }
  })

  Search {
    exits,
    unfenced,
    viable: flood.viable(unfenced, exits),
    guide: Guide(goat, unfenced, exits),
    around: List.filled_by(bit_count<side>(), bit => Mask<side>.of(bit).neighbors()),
    known,
    store,
    first_steps: guide.first_steps(goat, unfenced, exits),
    last_goat: goat,
  }
}

// With the goat to move, returns a step after which it can't be stopped, or none if the player can
// pen it whatever it does.
pub simd fn Search.escape<side>(
  edit self,
  goat: Size,
  open: Mask<side>,
  edit budget: Budget,
) -> Escape<side>? {
  require not @exits.has(goat), not open.has(goat), open.is_subset_of(@unfenced)

  simd512.enable()
  budget.spend()
  if @around[goat].within(open).within(@exits).first() is some(exit) {
    return Escape { step: exit, zone: Mask<side>.of(exit) }
  }

  if goat != @last_goat {
    (@first_steps, @last_goat) = (guide.first_steps(goat, @unfenced, @exits), goat)
  }

  for direction in @first_steps {
    step = Arrival.from<side>(goat, direction)
    if @store.one_within(@known[step.index()].zones, open) is some(zone) {
      return Escape { step: step.cell, zone }
    }
  }

  useful = flood.useful_cells(goat, open, @exits)
  beyond = useful.without(@around[goat])
  for i in 0..6 {
    step = Arrival.from<side>(goat, @first_steps[i])
    if not useful.has(step.cell) or @known_pen(step, beyond) is not none { continue }
    result = @player_turn(step, beyond, edit budget)
    if result.escapes {
      // A step that works is likely to answer the player's next try too.
      for k in reverse 0..i { @first_steps.swap(k, k + 1) }
      return Escape { step: step.cell, zone: result.cells }
    }
  }

  none
}

// With the player to move, returns the fences that no remembered escape rules out.
pub inline fn Search.candidates<side>(self, goat: Size, open: Mask<side>) -> Mask<side> {
  var zones = [Shelf(); 6], finds = Finds()
  for direction in 0..6 {
    zones[direction] = @known[Arrival.from<side>(goat, direction).index()].zones
  }

  @store.common_within(zones, open, edit finds)
}

inline fn Search.known_pen<side>(self, arrival: Arrival, open: Mask<side>) -> Mask<side>? {
  @store.one_within(@known[arrival.index()].pens, open.complement())
}

// Nothing on or beside the cell that the goat came from is in `all_open`.
simd fn Search.player_turn<side>(
  edit self,
  goat: Arrival,
  all_open: Mask<side>,
  edit budget: Budget,
) -> Result<side> {
  simd512.enable()
  budget.spend()
  around = @around[goat.cell]
  var open = all_open
  if @known[goat.index()].is_wandering {
    open = flood.useful_cells(goat.cell, all_open, @exits)
    if open.within(around).count() < 2 { return @penned(goat, @border(goat, all_open)) }
    if @known_pen(goat, open) is some(pen) { return @penned_in(goat, all_open, pen) }
  }

  var steps = [Arrival {}; 3], zones = [Shelf(); 3], count = 0, viable_steps = Mask<side>.empty()
  var directions = @steps_onward(goat)
  while directions.pop_front() is some(direction) {
    step = Arrival.from<side>(goat.cell, direction)
    (steps[count], zones[count]) = (step, @known[step.index()].zones)
    count += Int(open.has(step.cell))
    viable_steps = viable_steps.plus(step.cell)
  }

  // If the goat has just one step, the player fences that.
  if count < 2 {
    return @penned_in(goat, all_open, viable_steps.without(open))
  }

  // Only a fence that's in every zone so far can win.
  var finds = Finds(), candidates = @store.common_within(zones[..count], open, edit finds)
  if candidates.is_empty() { return @escaped(goat, finds, open) }

  beyond = open.without(around)

  // With no choice of fence there's no need for hints, and these make it look up each step's pens.
  has_choice = candidates.count() > 1
  var hints = [Hints<side>.for_lost_step(); 3]
  if has_choice {
    for i, step in steps[..count] { hints[i] = @hints_for(step, beyond) }
  }

  loop {
    fence = if has_choice {
      @guide.pick_fence(goat.cell, candidates, hints[..count])
    } else {
      candidates
    }

    reply = @goat_turn(steps[..count], edit hints, edit finds, beyond, fence, edit budget)
    if not reply.escapes {
      pen = reply.cells.without(around).union(viable_steps.without(open)).without(fence)
      return @penned_in(goat, all_open, pen)
    }

    candidates = candidates.within(reply.cells)
    if candidates.is_empty() { return @escaped(goat, finds, open) }
  }
}

inline fn Search.hints_for<side>(self, step: Arrival, open: Mask<side>) -> Hints<side> {
  lacking =
    @store.small_overlaps(@known[step.index()].pens, open) else return Hints<side>.for_lost_step()
  Hints { sure: lacking.single.plus(step.cell), likely: lacking.double.plus(step.cell) }
}

// Returns the zone of a step that escapes after the fence, or else the union of the steps' pens.
inline fn Search.goat_turn<side>(
  edit self,
  steps: [Arrival],
  edit hints: [Hints<side>; 3],
  edit finds: Finds,
  beyond: Mask<side>,
  fence: Mask<side>,
  edit budget: Budget,
) -> Result<side> {
  open = beyond.without(fence)
  var pens = Mask<side>.empty()
  for i, step in steps {
    if not fence.within(Mask<side>.of(step.cell)).is_empty() { continue }
    if fence.is_subset_of(hints[i].sure) and @known_pen(step, open) is some(pen) {
      pens = pens.union(pen)
      continue
    }

    result = @player_turn(step, open, edit budget)
    if result.escapes {
      finds.add_latest<side>(@known[step.index()].zones)
      return result
    }

    pens = pens.union(result.cells)
    hints[i] = if result.cells.within(beyond).is_empty() {
      Hints<side>.for_lost_step()
    } else {
      Hints { sure: hints[i].sure.union(fence), likely: hints[i].likely.union(fence) }
    }
  }

  Result { escapes: false, cells: pens }
}

inline fn Search.steps_onward<side>(edit self, goat: Arrival) -> Directions {
  edit known = @known[goat.index()]
  if not known.has_listed_steps {
    known.steps = @guide.steps_onward(goat.cell, goat.direction, @viable)
    known.has_listed_steps = true
  }

  known.steps
}

// Returns the closed cells that keep the goat to the open ones. They're a pen for any won position.
inline fn Search.border<side>(self, goat: Arrival, open: Mask<side>) -> Mask<side> {
  inside = open.plus(goat.cell)
  inside.without(@exits).grown().within(@unfenced).without(inside)
}

// After a flood, a pen may have cells that are open but useless. The caller can't rely on those.
inline fn Search.penned_in<side>(
  edit self,
  goat: Arrival,
  open: Mask<side>,
  pen: Mask<side>,
) -> Result<side> {
  @penned(goat, if pen.within(open).is_empty() { pen } else { @border(goat, open) })
}

inline fn Search.penned<side>(edit self, goat: Arrival, pen: Mask<side>) -> Result<side> {
  edit known = @known[goat.index()]
  @store.add(edit known.pens, pen, pens_label(goat.index()))
  known.is_wandering = pen.count() >= large_pen<side>()
  Result { escapes: false, cells: pen }
}

// Every fence has been answered, so this puts a zone together from those of the steps.
inline fn Search.escaped<side>(
  edit self,
  goat: Arrival,
  finds: Finds,
  open: Mask<side>,
) -> Result<side> {
  // If one of the answers has been forgotten since, all the open cells will do as the zone.
  zone = (@store.small_cover(finds, open) else open).plus(goat.cell)
  @store.add(edit @known[goat.index()].zones, zone, zones_label(goat.cell))

  // A zone that doesn't use the step to one side also serves a goat that faces the other side.
  (left, right) = (left_of(goat.direction), right_of(goat.direction))
  for (unused, facing) in [(left, right), (right, left)] {
    if not zone.has(Arrival.from<side>(goat.cell, unused).cell) {
      @store.add(
        edit @known[Arrival { ..goat, direction: u8(facing) }.index()].zones,
        zone,
        zones_label(goat.cell),
      )
    }
  }

  Result { escapes: true, cells: zone }
}

inline fn zones_label(cell: Size) -> ProofOnly<Int> { proof_only(cell) }

inline fn pens_label(arrival: Size) -> ProofOnly<Int> { proof_only(-1 - arrival) }

spec fn owns_shelves<side>(store: Store<side>, known: [Known]) -> Bool {
  every at in 0..known.size {
    store.owns(known[at].zones, at / 6) and store.owns(known[at].pens, -1 - at)
  }
}
