// Looks for a win in which the player fences nothing but exits, on a bitboard.
//
// Such a win takes at most one fence for each open exit, however long the goat stalls. So unlike
// holdout.stet, this needn't count the fences, or follow a game to its end. It's enough to reach a
// position that's no better for the goat than one that has its fence already.
//
// Its wins are proved. That it finds every such win is only tested.
part proofs/edge_search

import cpu/simd512
import ./budget { Budget }
import ./chase { Board, Cells, board_of }
import ./game { FenceCount }
import ./guide { Guide, Hints }
import ./mask { Mask, bit_count, lists_neighbors }
import ./stall { can_stall, holds_out, sealed_in }

// The player is to move. `open` includes the goat's cell. `parent` is where the position before
// this one is in the plan.
type Position<side> { goat: Size, open: Mask<side>, parent: Size? }

// The positions are given their fences in the order that they were added. So those with the most
// open cells come first, and stand in for the most others.
type Plan<side> { positions: List<Position<side>>, by_goat: List<List<Size>> }

fn Plan.new<side>() -> Plan<side> {
  Plan { positions: [], by_goat: List.filled(bit_count<side>(), List<Size>()) }
}

// Adds the position, unless there's one with the same goat and at least these cells open.
inline fn Plan.cover<side>(edit self, position: Position<side>) {
  claim extends(@positions, old @positions)
  claim covers(@positions, position.goat, position.open.set())

  for at in @by_goat[position.goat] {
    known = @positions[at]
    if known.goat == position.goat and position.open.is_subset_of(known.open) { return }
  }

  @by_goat[position.goat].push(@positions.size)
  @positions.push(position)
}

// A fence stops the step if it leads to a position that's covered already.
inline fn Plan.hints_for<side>(self, step: Size, open: Mask<side>) -> Hints<side> {
  var sure = Mask<side>.of(step)
  for at in @by_goat[step] {
    lacking = open.without(@positions[at].open)
    if lacking.is_empty() { return Hints<side>.for_lost_step() }
    if lacking.count() == 1 { sure = sure.union(lacking) }
  }

  Hints { sure, likely: sure }
}

pub type EdgeSearch<side> {
  pub readonly exits: Mask<side>,
  guide: Guide<side>,
  // The neighbors of each cell.
  around: List<Mask<side>>,
  // For each cell, zones in which a goat that has just stepped there beats any fences on exits.
  zones: List<List<Mask<side>>>,
}
  claim lists_neighbors(@around)
  claim every method { @exits == old @exits }

pub fn EdgeSearch.new<side>(goat: Size, open: Mask<side>, exits: Mask<side>) -> EdgeSearch<side> {
  claim result.exits == exits

  EdgeSearch {
    exits,
    guide: Guide(goat, open.plus(goat), exits),
    around: mask.neighbor_table<side>(),
    zones: List.filled_by(bit_count<side>(), bit => {
      if exits.has(bit) { [Mask<side>.of(bit)] } else { List<Mask<side>>() }
    }),
  }
}

// With the goat to move, says whether there's a fence left for each open exit, and each can be shut
// before the goat gets to it. `open` includes the goat's cell.
pub simd fn EdgeSearch.wins<side>(
  edit self,
  goat: Size,
  open: Mask<side>,
  left: FenceCount,
  edit budget: Budget,
) -> Bool {
  require not @exits.has(goat)
  claim if succeeds and result { not can_stall(board_of(@exits), goat, open.set(), left) }
  claim if fails { budget.is_spent() }

  simd512.enable()
  gates = open.within(@exits)
  if size_of(gates) > left { return false }

  // Each plan that fails leaves a new zone, so the next one doesn't make the same mistake.
  loop {
    budget.spend()
    if @has_escape(goat, open) { return false }
    plan = @try_plan(goat, open, edit budget) else continue
    proof plan_stops_steps(
      plan.positions,
      board_of(@exits),
      goat,
      open.set(),
      open.set(),
      gates.set(),
      left,
    )
    return true
  }
}

// Unlike `Mask.count`, this is proved to count the cells.
fn size_of<side>(cells: Mask<side>) -> Size {
  claim result == cells.set().size()

  var rest = cells, size = 0
  while rest.first() is some(cell) {
    invariant size + rest.set().size() == cells.set().size()

    prove rest.minus(cell).set() == rest.set().without(cell)
    rest = rest.minus(cell)
    size += 1
  }

  size
}

inline fn EdgeSearch.has_escape<side>(self, goat: Size, open: Mask<side>) -> Bool {
  var is_found = false
  @around[goat].within(open).for_each(step => {
    is_found = is_found or @zones[step].any(zone => zone.is_subset_of(open))
  })

  is_found
}

// Gives each position a fence, until every step from each of them is covered. Returns none if the
// goat gets away from one.
inline fn EdgeSearch.try_plan<side>(
  edit self,
  goat: Size,
  open: Mask<side>,
  edit budget: Budget,
) -> Plan<side>? {
  spec board = board_of(old @exits)
  claim if succeeds and result is some(found) {
    covers_steps(found.positions, board, goat, open.set())
      and every position in found.positions { has_its_fence(found.positions, board, position) }
  }

  claim if fails { budget.is_spent() }

  var plan = Plan<side>(), done = 0
  @cover_steps(edit plan, goat, open, none)
  while done < plan.positions.size {
    invariant covers_steps(plan.positions, board, goat, open.set())
    invariant every at in 0..done { has_its_fence(plan.positions, board, plan.positions[at]) }

    budget.spend()
    position = copy plan.positions[done]
    if @exits.has(position.goat) { panic("an exit beside the goat is the only candidate") }
    if not position.open.within(@exits).is_empty() {
      fence = @fence_for(position, plan) else {
        @learn_from(plan, position.parent, edit budget)
        return none
      }

      spec before = plan.positions
      @cover_steps(edit plan, position.goat, position.open.minus(fence), done)
      proof plan_grows(before, plan.positions, board)
      prove covers_steps(plan.positions, board, position.goat, position.open.set().without(fence))
    }

    done += 1
  }

  plan
}

inline fn EdgeSearch.cover_steps<side>(
  self,
  edit plan: Plan<side>,
  goat: Size,
  open: Mask<side>,
  parent: Size?,
) {
  claim extends(plan.positions, old plan.positions)
  claim covers_steps(plan.positions, board_of(@exits), goat, open.set())

  var steps = @around[goat].within(open)
  while steps.first() is some(step) {
    invariant every cell: Int {
      if @around[goat].holds(cell) and open.holds(cell) {
        steps.holds(cell) or covers(plan.positions, cell, open.set())
      }
    }

    plan.cover(Position { goat: step, open, parent })
    steps = steps.minus(step)
  }
}

// Picks an open exit that's in every zone that the goat can step into. If there's none, the goat
// gets away, and the zones that show this make up a new one.
inline fn EdgeSearch.fence_for<side>(
  edit self,
  position: Position<side>,
  plan: Plan<side>,
) -> Size? {
  claim if result is some(fence) { @exits.holds(fence) }

  (goat, open) = (position.goat, position.open)
  var candidates = open.within(@exits), joined = Mask<side>.of(goat), hints = List<Hints<side>>()
  @around[goat].within(open).for_each(step => {
    invariant @exits.holds_all(candidates)

    hints.push(plan.hints_for(step, open))
    for zone in @zones[step] {
      if zone.is_subset_of(open) and not candidates.is_subset_of(zone) {
        (candidates, joined) = (candidates.within(zone), joined.union(zone))
      }
    }
  })

  if candidates.is_empty() {
    @zones[goat].push(joined)
    return none
  }

  @guide.pick_fence(goat, candidates, hints).first() else candidates.first()
}

// The goat got away after this position, so it may get away from the position itself, and from
// those before. Finding that out here is far cheaper than a new plan for each of their fences.
simd fn EdgeSearch.learn_from<side>(edit self, plan: Plan<side>, at: Size?, edit budget: Budget) {
  claim if fails { budget.is_spent() }

  simd512.enable()
  position = plan.positions[at else return]
  behind = position.parent.map(parent => @around[plan.positions[parent].goat])
  if @outruns(position, behind else Mask<side>.empty(), plan, edit budget) {
    @learn_from(plan, position.parent, edit budget)
  }
}

// Says whether the goat gets away by always taking its likeliest step that doesn't lead back.
simd fn EdgeSearch.outruns<side>(
  edit self,
  position: Position<side>,
  behind: Mask<side>,
  plan: Plan<side>,
  edit budget: Budget,
) -> Bool {
  claim if fails { budget.is_spent() }

  simd512.enable()
  budget.spend()
  if position.open.within(@exits).is_empty() { return false }
  while @fence_for(position, plan) is some(fence) {
    (goat, open) = (position.goat, position.open.minus(fence))
    step = guide.first_steps(goat, open, @exits)
        .map(direction => goat + mask.offset<side>(direction))
        .first_where(cell => open.without(behind).has(cell))
      else return false
    next = Position { goat: step, open, parent: none }
    if not @outruns(next, behind.union(@around[goat]), plan, edit budget) { return false }
  }

  true
}
