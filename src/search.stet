// Searches both sides' choices, on a bitboard.
//
// Each escape comes with a zone: some open cells that are enough for it, even if every other cell
// were fenced. More open cells never hurt the goat. So a fence outside the zone fails in the same
// way and needs no search, and the zone settles any later position in which it's still open.
//
// Each win for the player comes with a pen: some closed cells that are enough for it, even if the
// rest of the level were as it began. It settles any later position in which they're closed. Where
// just one or two of them are open, it suggests a fence.
//
// The goat never needs to come back beside a cell that it has left, as flood.stet explains. So
// those cells count as closed, and it has at most three steps, which depend on how it arrived.
part proofs/search

import cpu/simd512
import ./budget { Budget }
import ./chase { Board, Cells, answers_a_pass, board_of, room_helps, room_helps_answer, steps_into }
import ./flood { Arrivals, direction_of, is_onward, keeps_every_escape, left_of, right_of }
import ./guide { Directions, Guide, Hints }
import ./mask { Direction, Mask, bit_count, has_rim, lists_neighbors }
import ./store { Finds, Shelf, Store, only_learns }

// The zone includes the step, but not the cell that the goat steps from.
pub data Escape<side> { step: Size, zone: Mask<side> }

// The goat has just stepped to this cell, and it's the player's move.
type Arrival { cell: u16 = 0, direction: u8 = 0 } where direction < 6

inline fn Arrival.from<side>(cell: Size, direction: Direction) -> Arrival {
  Arrival { cell: u16(cell + mask.offset<side>(direction)), direction: u8(direction) }
}

spec fn Arrival.origin<side>(self) -> Int { @cell - mask.offset<side>(@direction) }

inline fn Arrival.index(self) -> Size { 6 * Int(@cell) + @direction }

// What's known about one arrival. Its zones include its cell.
type Known {
  zones: Shelf = Shelf(),
  pens: Shelf = Shelf(),
  steps: Directions = Directions(),
  has_listed_steps: Bool = false,
  // Set while its pens are large, which means that they lean on the goat's trail.
  is_wandering: Bool = false,
}

// The viable steps from an arrival. `cells` has them all. The first `count` of `arrivals` are the
// ones that are open, and each has its shelf of zones at the same place in `zones`.
type Steps<side> { cells: Mask<side>, arrivals: [Arrival; 3], zones: [Shelf; 3], count: Size }

// `cells` is the zone if the goat escapes, and otherwise the pen.
data Result<side> { escapes: Bool, cells: Mask<side> }

pub type Search<side> {
  pub readonly exits: Mask<side>,
  // The cells that had no fence when the level began.
  pub readonly unfenced: Mask<side>,
  // Any other arrival loses, even with no more fences.
  viable: Arrivals<side>,
  guide: Guide<side>,
  // The neighbors of each cell.
  pub readonly around: List<Mask<side>>,
  known: List<Known>,
  store: Store<side>,
  // The order in which `escape` tries the steps from `last_goat`.
  first_steps: [Direction; 6],
  last_goat: Size,
}
  // Every zone and pen that it remembers is true, even after a search that was cut short.
  claim owns_shelves(@store, @known) and remembers_truly(@store, @unfenced, @exits)
  claim has_rim(@unfenced, @exits) and keeps_every_escape(@viable, @unfenced, @exits)
  claim lists_neighbors(@around) and lists_steps(@known, @viable)
  claim every direction in 0..6 { @first_steps.has(direction) }
  claim every method { @is_same_level(old self) }

pub spec fn Search.is_same_level<side>(self, before: Search<side>) -> Bool {
  @exits == before.exits
    and @unfenced == before.unfenced
    and identical(@around, before.around)
    and @viable == before.viable
    and @store.grew_from(before.store)
}

pub spec fn Search.board<side>(self) -> Board { board_of(@exits) }

// The zone is enough for a goat that has just stepped to this cell.
pub spec fn is_zone(board: Board, goat: Int, zone: Cells) -> Bool {
  zone.has(goat) and board.escapes(goat, zone)
}

// With just the pen closed, a goat that came from this cell can't escape without turning back.
spec fn is_pen<side>(
  unfenced: Mask<side>,
  exits: Mask<side>,
  from: Int,
  goat: Int,
  pen: Cells,
) -> Bool {
  opaque

  not board_of(exits).escapes(goat, board_of(exits).beyond(from, unfenced.set().difference(pen)))
}

spec fn Search.is_right<side>(self, found: Result<side>, goat: Arrival, open: Mask<side>) -> Bool {
  if found.escapes {
    is_zone(@board(), goat.cell, found.cells.set()) and every cell: Int {
      if found.cells.holds(cell) { open.holds(cell) or cell == goat.cell }
    }
  } else {
    @pens(goat, found.cells)
      and every cell: Int { not (found.cells.holds(cell) and open.holds(cell)) }
  }
}

spec fn Search.pens<side>(self, goat: Arrival, pen: Mask<side>) -> Bool {
  is_pen(@unfenced, @exits, goat.origin<side>(), goat.cell, pen.set())
}

// A goat with room to wander leaves trails that are all different, so a pen that needs this many
// cells seldom fits again unless a flood shows what else is as good as closed. On a small bitboard,
// that flood seldom saves what it costs.
inline fn large_pen<side>() -> Size {
  if side < 15 { 40 } else { 10 }
}

// Shelves start short, since each lookup reads a whole one, and an ordinary draft seldom misses
// what they forget. But where the goat only just gets away, each first fence needs the same zones
// and pens, and forgetting them repeats the search for every one. So a search that has forgotten
// many may keep this many times more, which comes to 1,024 on any bitboard. On a field of over 13
// across, the longer lookups cost more than that saves.
inline fn shelf_growth<side>(open: Mask<side>) -> Size {
  if open.count() >= 13 * 13 { 1 } else if side <= 15 { 8 } else { 16 }
}

// The search can then be asked about any position that has at least these fences.
// `results_per_arrival` is how long its shelves start out. It's halved on the larger bitboards,
// whose masks take longer to read.
pub fn Search.new<side>(
  goat: Size,
  open: Mask<side>,
  exits: Mask<side>,
  results_per_arrival: Size = 128,
) -> Search<side> {
  proved require has_rim(open, exits) and mask.is_placed(goat, exits)
  claim result.exits == exits
  claim every cell: Int {
    result.unfenced.holds(cell) == (open.holds(cell) or cell == goat)
  }

  unfenced = open.plus(goat)
  var known = List.filled(6 * bit_count<side>(), Known {})
  capacity = if side <= 15 { results_per_arrival } else { results_per_arrival / 2 }
  var store = Store<side>(capacity, shelf_growth(open))

  // An exit is a zone by itself.
  var unlisted = exits.within(open)
  while unlisted.first() is some(exit) {
    invariant owns_shelves(store, known) and remembers_truly(store, unfenced, exits)
    invariant exits.holds_all(unlisted) and open.holds_all(unlisted)

    var zones = Shelf()
    spec before = store
    zone = Mask<side>.of(exit)
    store.add(edit zones, zone, zones_label(exit))
    proof learns_zone(before, store, unfenced, exits, exit, zone)
    unlisted = unlisted.minus(exit)
    for direction in 0..6 { known[6 * exit + direction].zones = zones }
  }

  Search {
    exits,
    unfenced,
    viable: flood.viable(unfenced, exits),
    guide: Guide(goat, unfenced, exits),
    around: mask.neighbor_table<side>(),
    known,
    store,
    first_steps: guide.first_steps(goat, unfenced, exits),
    last_goat: goat,
  }
}

// With the goat to move, returns a step after which it can't be stopped, or none if the player can
// pen it whatever it does.
pub simd fn Search.escape<side>(
  edit self,
  goat: Size,
  open: Mask<side>,
  edit budget: Budget,
) -> Escape<side>? {
  require not @exits.has(goat),
    @unfenced.has(goat),
    not open.has(goat),
    open.is_subset_of(@unfenced)

  // The zone is open, and is enough for the goat to escape whatever the player does.
  claim if succeeds and result is some(found) {
    @board().touches(goat, found.step)
      and open.holds_all(found.zone)
      and is_zone(@board(), found.step, found.zone.set())
  }

  // No escape is missed.
  claim if succeeds and result is none { not @board().has_answer(goat, open.set()) }
  claim if fails { budget.is_spent() }

  simd512.enable()
  budget.spend()
  if @around[goat].within(open).within(@exits).first() is some(exit) {
    return Escape { step: exit, zone: Mask<side>.of(exit) }
  }

  if goat != @last_goat {
    (@first_steps, @last_goat) = (guide.first_steps(goat, @unfenced, @exits), goat)
  }

  for direction in @first_steps {
    step = Arrival.from<side>(goat, direction)
    if @store.one_within(@known[step.index()].zones, open) is some(zone) {
      return Escape { step: step.cell, zone }
    }
  }

  useful = flood.useful_cells(goat, open, @exits)
  beyond = useful.without(@around[goat])
  spec best = @board().direct_answer(goat, useful.set())
  spec can_escape = @board().has_answer(goat, useful.set())
  proof room_helps(@board(), best, @board().beyond(goat, useful.set()), beyond.set())
  order = copy @first_steps
  for i, direction in order {
    invariant if can_escape { not order[..i].has(direction_of<side>(goat, best)) }

    step = Arrival.from<side>(goat, direction)
    if not useful.has(step.cell) or @known_pen(step, beyond) is not none { continue }
    result = @player_turn(step, beyond, edit budget)
    if result.escapes {
      // A step that works is likely to answer the player's next try too.
      for k in reverse 0..i { @first_steps.swap(k, k + 1) }
      return Escape { step: step.cell, zone: result.cells }
    }
  }

  none
}

// With the player to move, returns the fences that no remembered escape rules out.
pub inline fn Search.candidates<side>(self, goat: Size, open: Mask<side>) -> Mask<side> {
  var zones = [Shelf(); 6], finds = Finds()
  for direction in 0..6 {
    zones[direction] = @known[Arrival.from<side>(goat, direction).index()].zones
  }

  @store.common_within(zones, open, edit finds)
}

inline fn Search.known_pen<side>(self, arrival: Arrival, open: Mask<side>) -> Mask<side>? {
  proved require @is_ahead(arrival.origin<side>(), open)
  claim if result is some(found) {
    @is_right(Result { escapes: false, cells: found }, arrival, open)
      and not @board().escapes(arrival.cell, open.set())
  }

  pen = try @store.one_within(@known[arrival.index()].pens, open.complement())
  proof pen_holds(self, arrival, pen, open)
  pen
}

// Nothing on or beside the cell that the goat came from is in `all_open`. A step onto an exit never
// gets here, since the exit's own zone leaves the player no other fence to try.
simd fn Search.player_turn<side>(
  edit self,
  goat: Arrival,
  all_open: Mask<side>,
  edit budget: Budget,
) -> Result<side> {
  require not @exits.has(goat.cell)
  proved require @unfenced.holds(goat.cell) and @is_ahead(goat.origin<side>(), all_open)
  claim if succeeds { @is_right(result, goat, all_open) }
  claim if succeeds and not result.escapes { not @board().escapes(goat.cell, all_open.set()) }
  claim if fails { budget.is_spent() }

  simd512.enable()
  budget.spend()
  around = @around[goat.cell]
  var open = all_open
  if @known[goat.index()].is_wandering {
    open = flood.useful_cells(goat.cell, all_open, @exits)
    proof needs_two_steps(@board(), goat.cell, open.set())
    if open.within(around).count() < 2 { return @penned(goat, @border(goat, all_open)) }
    if @known_pen(goat, open) is some(pen) { return @penned_in(goat, all_open, pen) }
  }

  steps = @steps_from(goat, open)
  if steps.count < 2 {
    return @penned_in(goat, all_open, @pen_of_one_step(goat, steps, open))
  }

  // Only a fence that's in every zone so far can win.
  var finds = Finds(), candidates = @unanswered_fences(goat, steps, open, edit finds)
  if candidates.is_empty() { return @escaped(goat, finds, open) }

  // With no choice of fence there's no need for hints, and these make it look up each step's pens.
  (arrivals, beyond) = (steps.arrivals[..steps.count], open.without(around))
  has_choice = candidates.count() > 1
  var hints = [Hints<side>.for_lost_step(); 3]
  if has_choice {
    for i, step in arrivals { hints[i] = @hints_for(step, beyond) }
  }

  loop {
    invariant @is_same_level(old self) and @store.labels_all(finds, around.set())
    invariant has_choice or candidates.holds_one_at_most()
    invariant answers_all_but(@board(), goat.cell, open, candidates)

    fence = if has_choice {
      @guide.pick_fence(goat.cell, candidates, hints[..steps.count])
    } else {
      candidates
    }

    reply = @goat_turn(goat.cell, arrivals, edit hints, edit finds, beyond, fence, edit budget)
    if not reply.escapes {
      return @penned_in(goat, all_open, @pen_with_fence(goat, steps, open, fence, reply.cells))
    }

    proof zone_narrows(@board(), goat.cell, arrivals, open, candidates, reply.cells)
    candidates = candidates.within(reply.cells)
    if candidates.is_empty() { return @escaped(goat, finds, open) }
  }
}

inline fn Search.steps_from<side>(edit self, goat: Arrival, open: Mask<side>) -> Steps<side> {
  claim @has_every_step(result, goat, open) and identical(@store, old @store)
  claim every i in 0..result.count { @store.owns(result.zones[i], result.arrivals[i].cell) }

  var arrivals = [Arrival {}; 3], zones = [Shelf(); 3], count = 0, cells = Mask<side>.empty()
  var directions = @steps_onward(goat)
  while directions.pop_front() is some(direction) {
    invariant every d in 0..6 {
      directions.items().has(d) or @accounts_for(goat, d, arrivals[..count], cells, open)
    }

    // A closed step is written too, and then overwritten, which saves a branch.
    step = Arrival.from<side>(goat.cell, direction)
    (arrivals[count], zones[count]) = (step, @known[step.index()].zones)
    count += Int(open.has(step.cell))
    cells = cells.plus(step.cell)
  }

  Steps { cells, arrivals, zones, count }
}

// Returns the fences that none of the steps' remembered zones answers. `finds` gets those zones.
inline fn Search.unanswered_fences<side>(
  self,
  goat: Arrival,
  steps: Steps<side>,
  open: Mask<side>,
  edit finds: Finds,
) -> Mask<side> {
  proved require @has_every_step(steps, goat, open) and steps.count > 0
  proved require every i in 0..steps.count { @store.owns(steps.zones[i], steps.arrivals[i].cell) }
  proved require goat.cell < @around.size and @store.labels_all(finds, @around[goat.cell].set())
  claim @store.labels_all(finds, @around[goat.cell].set())
  claim answers_all_but(@board(), goat.cell, open, result)
  claim if result.holds_none() { @board().escapes(goat.cell, open.set()) }

  zones = steps.zones[..steps.count]
  fences = @store.common_within(zones, open, edit finds)
  proof rules_out_fences(self, goat.cell, steps.arrivals[..steps.count], zones, open, fences)
  proof answers_every_fence(@board(), goat.cell, steps.arrivals[0].cell, open, fences)
  fences
}

// If the goat has just one open step, the player fences that. So the closed ones make a pen.
inline fn Search.pen_of_one_step<side>(
  self,
  goat: Arrival,
  steps: Steps<side>,
  open: Mask<side>,
) -> Mask<side> {
  proved require @is_turn(goat, steps, open) and steps.count < 2
  claim @pens(goat, result) and not @board().escapes(goat.cell, open.set())

  pen = steps.cells.without(open)
  proof fence_pens(self, goat, steps, open, steps.arrivals[0].cell, pen, pen)
  pen
}

// After the fence, each open step runs into one of `step_pens`. So those and the closed steps make
// a pen. It can leave out the fence, and the cells beside the goat, to which it never comes back.
inline fn Search.pen_with_fence<side>(
  self,
  goat: Arrival,
  steps: Steps<side>,
  open: Mask<side>,
  fence: Mask<side>,
  step_pens: Mask<side>,
) -> Mask<side> {
  proved require @is_turn(goat, steps, open) and goat.cell < @around.size
  proved require fence.holds_one_at_most()
  proved require @pens_each(
    steps.arrivals[..steps.count],
    step_pens,
    open.without(@around[goat.cell]),
    fence,
  )
  claim @pens(goat, result) and not @board().escapes(goat.cell, open.set())

  pen = step_pens.without(@around[goat.cell]).union(steps.cells.without(open)).without(fence)
  proof fence_pens(self, goat, steps, open, fence.set().keys().first() else -1, step_pens, pen)
  pen
}

inline fn Search.hints_for<side>(self, step: Arrival, open: Mask<side>) -> Hints<side> {
  lacking =
    @store.small_overlaps(@known[step.index()].pens, open) else return Hints<side>.for_lost_step()
  Hints { sure: lacking.single.plus(step.cell), likely: lacking.double.plus(step.cell) }
}

// Returns the zone of a step that escapes after the fence, or else the union of the steps' pens.
// Only the claims read `_goat`, the cell that the steps are from.
inline fn Search.goat_turn<side>(
  edit self,
  _goat: Size,
  steps: [Arrival],
  edit hints: [Hints<side>; 3],
  edit finds: Finds,
  beyond: Mask<side>,
  fence: Mask<side>,
  edit budget: Budget,
) -> Result<side> {
  proved require @are_steps(_goat, steps, @unfenced) and @is_ahead(_goat, beyond)
  proved require _goat < @around.size and @store.labels_all(finds, @around[_goat].set())
  claim @store.labels_all(finds, @around[_goat].set())
  claim if succeeds and result.escapes {
    any step in steps { @is_right(result, step, beyond) }
  }

  claim if succeeds and not result.escapes { @pens_each(steps, result.cells, beyond, fence) }
  claim if fails { budget.is_spent() }

  open = beyond.without(fence)
  var pens = Mask<side>.empty()
  for i, step in steps {
    invariant @is_same_level(old self) and @store.labels_all(finds, @around[_goat].set())
    invariant @pens_each(steps[..i], pens, beyond, fence)

    if not fence.within(Mask<side>.of(step.cell)).is_empty() { continue }
    if fence.is_subset_of(hints[i].sure) and @known_pen(step, open) is some(pen) {
      proof joins_pens(self, steps[..i + 1], pens, pen, pens.union(pen))
      pens = pens.union(pen)
      continue
    }

    result = @player_turn(step, open, edit budget)
    if result.escapes {
      finds.add_latest<side>(@known[step.index()].zones)
      return result
    }

    proof joins_pens(self, steps[..i + 1], pens, result.cells, pens.union(result.cells))
    pens = pens.union(result.cells)
    hints[i] = if result.cells.within(beyond).is_empty() {
      Hints<side>.for_lost_step()
    } else {
      Hints { sure: hints[i].sure.union(fence), likely: hints[i].likely.union(fence) }
    }
  }

  Result { escapes: false, cells: pens }
}

inline fn Search.steps_onward<side>(edit self, goat: Arrival) -> Directions {
  claim identical(@store, old @store)
  claim has_viable_steps(result, @viable, goat.cell, goat.direction)

  edit known = @known[goat.index()]
  if not known.has_listed_steps {
    known.steps = @guide.steps_onward(goat.cell, goat.direction, @viable)
    known.has_listed_steps = true
  }

  known.steps
}

// Returns the closed cells that keep the goat to the open ones. They're a pen for any won position.
inline fn Search.border<side>(self, goat: Arrival, open: Mask<side>) -> Mask<side> {
  proved require @is_won(goat, open)
  claim @is_right(Result { escapes: false, cells: result }, goat, open)

  inside = open.plus(goat.cell)
  pen = inside.without(@exits).grown().within(@unfenced).without(inside)
  proof border_pens(self, goat, open, pen)
  pen
}

// After a flood, a pen may have cells that are open but useless. The caller can't rely on those.
inline fn Search.penned_in<side>(
  edit self,
  goat: Arrival,
  open: Mask<side>,
  pen: Mask<side>,
) -> Result<side> {
  proved require @is_won(goat, open) and @pens(goat, pen)
  claim not result.escapes and @is_right(result, goat, open)

  @penned(goat, if pen.within(open).is_empty() { pen } else { @border(goat, open) })
}

inline fn Search.penned<side>(edit self, goat: Arrival, pen: Mask<side>) -> Result<side> {
  proved require @pens(goat, pen)
  claim not result.escapes and result.cells == pen

  edit known = @known[goat.index()]
  @store.add(edit known.pens, pen, pens_label(goat.index()))
  proof learns_pen(old @store, @store, @unfenced, @exits, goat, pen)
  known.is_wandering = pen.count() >= large_pen<side>()
  Result { escapes: false, cells: pen }
}

// Every fence has been answered, so this puts a zone together from those of the steps.
inline fn Search.escaped<side>(
  edit self,
  goat: Arrival,
  finds: Finds,
  open: Mask<side>,
) -> Result<side> {
  proved require @unfenced.holds(goat.cell)
    and @unfenced.holds_all(open)
    and @board().escapes(goat.cell, open.set())
  proved require goat.cell < @around.size and @store.labels_all(finds, @around[goat.cell].set())
  claim result.escapes and @is_right(result, goat, open)

  // If one of the answers has been forgotten since, all the open cells will do as the zone.
  cover = @store.small_cover(finds, open)
  zone = (cover else open).plus(goat.cell)
  proof if cover is some(found) { cover_escapes(self, goat.cell, found) }
  @remember_zone(goat, zone)

  // A zone that doesn't use the step to one side also serves a goat that faces the other side.
  (left, right) = (left_of(goat.direction), right_of(goat.direction))
  for (unused, facing) in [(left, right), (right, left)] {
    if not zone.has(Arrival.from<side>(goat.cell, unused).cell) {
      @remember_zone(Arrival { ..goat, direction: u8(facing) }, zone)
    }
  }

  Result { escapes: true, cells: zone }
}

inline fn Search.remember_zone<side>(edit self, goat: Arrival, zone: Mask<side>) {
  proved require is_zone(@board(), goat.cell, zone.set()) and @unfenced.holds_all(zone)

  @store.add(edit @known[goat.index()].zones, zone, zones_label(goat.cell))
  proof learns_zone(old @store, @store, @unfenced, @exits, goat.cell, zone)
}

// A zone holds however the goat arrived at its cell, and a pen only for the one arrival.
inline fn zones_label(cell: Size) -> ProofOnly<Int> { proof_only(cell) }

inline fn pens_label(arrival: Size) -> ProofOnly<Int> { proof_only(-1 - arrival) }
