// Searches the game in which the player's fences are limited, on a bitboard.
//
// The goat only has to keep a way out until they're gone, so it may stall and turn back. That rules
// out search.stet's floods, and every open neighbor is a step. Zones and pens still work, but each
// is for one cell and one number of fences. A zone for none is just a path to an exit.
part proofs/holdout

import cpu/simd512
import ./budget { Budget }
import ./chase { Cells, board_of }
import ./game { FenceCount }
import ./guide { Guide, Hints }
import ./mask { Mask, bit_count, has_rim, lists_neighbors }
import ./search { Escape }
import ./stall {
  can_stall, has_way_out, holds_out, is_sealed, room_helps, room_helps_stall, sealed_in,
}
import ./zone_list { ZoneList }

// What's known of a goat that has just stepped to some cell, with some number of fences to come.
type Known<side> { zones: ZoneList<side> = ZoneList<side>(), pens: List<Mask<side>> = [] }

// `cells` is the zone if the goat holds out on `cell`, and otherwise the pen.
data Result<side> { holds_out: Bool, cell: Size, cells: Mask<side> }

// Against fewer fences than this, the goat holds out soonest by keeping clear of pens, above all
// inside a wall. Against more, heading for the exits can take a twentieth of the positions.
const many_fences = 8

// The goat's own cell counts as open in all of these methods, since it can come back to it.
pub type Holdout<side> {
  pub readonly exits: Mask<side>,
  // The cells that had no fence when the level began.
  pub readonly unfenced: Mask<side>,
  guide: Guide<side>,
  // The order in which to try the steps, unless the goat is wary of pens.
  ranks: List<u16>,
  is_wary: Bool = false,
  // The neighbors of each cell.
  around: List<Mask<side>>,
  // By the goat's cell and the number of fences left.
  known: Map<(Size, FenceCount), Known<side>>,
}
  // Every zone and pen that it remembers is true, even after a search that was cut short.
  claim every key, known in @known { is_true_of(known, @unfenced, @exits, key.0, key.1) }
  claim has_rim(@unfenced, @exits) and lists_neighbors(@around)
  claim every method { @is_same_level(old self) }

spec fn Holdout.is_same_level<side>(self, before: Holdout<side>) -> Bool {
  @exits == before.exits and @unfenced == before.unfenced
}

// The zone is enough for a goat that has just stepped to this cell.
pub spec fn is_zone<side>(
  exits: Mask<side>,
  goat: Int,
  zone: Mask<side>,
  left: FenceCount,
) -> Bool {
  zone.holds(goat) and holds_out(board_of(exits), goat, zone.set(), left)
}

pub spec fn is_answer<side>(
  exits: Mask<side>,
  goat: Int,
  answer: Escape<side>,
  left: FenceCount,
) -> Bool {
  board_of(exits).touches(goat, answer.step) and is_zone(exits, answer.step, answer.zone, left)
}

// The search can then be asked about any position that has at least these fences.
pub fn Holdout.new<side>(goat: Size, open: Mask<side>, exits: Mask<side>) -> Holdout<side> {
  proved require has_rim(open, exits) and mask.is_placed(goat, exits)
  claim result.exits == exits
  claim every cell: Int {
    result.unfenced.holds(cell) == (open.holds(cell) or cell == goat)
  }

  unfenced = open.plus(goat)
  Holdout {
    exits,
    unfenced,
    guide: Guide(goat, unfenced, exits),
    ranks: guide.ranks_by_exits(unfenced, exits),
    around: mask.neighbor_table<side>(),
    known: Map(),
  }
}

// With the goat to move, returns a step after which the fences left aren't sure to pen it.
pub simd fn Holdout.answer<side>(
  edit self,
  goat: Size,
  open: Mask<side>,
  left: FenceCount,
  edit budget: Budget,
) -> Escape<side>? {
  require not @exits.has(goat), open.has(goat)

  // The zone is open, and is enough for the goat to hold out whatever the player does.
  claim if succeeds and result is some(found) {
    is_answer(@exits, goat, found, left) and open.holds_all(found.zone)
  }

  // No answer is missed.
  claim if succeeds and result is none { not can_stall(board_of(@exits), goat, open.set(), left) }
  claim if fails { budget.is_spent() }

  simd512.enable()
  if not open.is_subset_of(@unfenced) { panic("a fence is never taken away") }
  budget.spend()
  if @known_answers(goat, open, left).min_by(known => known.zone.count()) is some(smallest) {
    return smallest
  }

  @is_wary = left < many_fences
  reply = @goat_turn(goat, open, left, edit budget)
  if reply.holds_out { return Escape { step: reply.cell, zone: reply.cells } }
  proof room_helps_stall(
    board_of(@exits),
    goat,
    open.set(),
    @unfenced.set().difference(reply.cells.set()),
    left,
  )
  none
}

// Lists the remembered zones of the goat's steps that are still open.
inline fn Holdout.known_answers<side>(
  self,
  goat: Size,
  open: Mask<side>,
  left: FenceCount,
) -> List<Escape<side>> {
  claim every answer in result {
    is_answer(@exits, goat, answer, left) and open.holds_all(answer.zone)
  }

  var answers = List<Escape<side>>(), steps = @around[goat].within(open), fences = List<Size>()
  @unfenced.without(open).for_each(fence => fences.push(fence))
  while steps.first() is some(step) {
    invariant @around[goat].holds_all(steps)

    steps = steps.minus(step)
    known = @known.get((step, left)) else continue
    known.zones.for_each_within(open, fences, zone => {
      invariant every answer in answers {
        is_answer(@exits, goat, answer, left) and open.holds_all(answer.zone)
      }

      answers.push(Escape { step, zone })
    })
  }

  answers
}

inline fn Holdout.goat_turn<side>(
  edit self,
  goat: Size,
  open: Mask<side>,
  left: FenceCount,
  edit budget: Budget,
) -> Result<side> {
  proved require @unfenced.holds_all(open)
  claim if succeeds { result.fits(open) }
  claim if succeeds and result.holds_out {
    board_of(@exits).touches(goat, result.cell) and @is_true(result, left)
  }

  claim if succeeds and not result.holds_out { @stops_every_step(goat, result.cells, left) }
  claim if fails { budget.is_spent() }

  around = copy @around[goat]
  var steps = around.within(open), pen = around.within(@unfenced).without(open)
  while not steps.is_empty() {
    invariant @is_same_level(old self)
      and around.holds_all(steps)
      and open.holds_all(steps)
      and is_closed(pen, open)
    invariant every cell: Int {
      if around.holds(cell) and @unfenced.holds(cell) {
        steps.holds(cell) or pen.holds(cell) or is_pen(@unfenced, @exits, cell, pen, left)
      }
    }

    step = steps.min_by(cell => @cost_of(cell, open, left))
    steps = steps.minus(step)
    needed = @known_pen(step, open, left) else {
      found = @player_turn(step, open, left, edit budget)
      @remember(found, left)
      if found.holds_out { return found }
      found.cells
    }

    proof pen_grows(@unfenced, @exits, pen, pen.union(needed), left)
    proof pen_grows(@unfenced, @exits, needed, pen.union(needed), left)
    pen = pen.union(needed)
  }

  Result { holds_out: false, cell: goat, cells: pen }
}

// Returns what it costs to try a step. A wary goat starts where the fewest pens are close to shut.
// Each cell that a pen still lacks makes it a quarter as much of a threat, down to none at six.
// The ranks are all below `bit_count`, so they only break ties.
inline fn Holdout.cost_of<side>(self, step: Size, open: Mask<side>, left: FenceCount) -> u32 {
  if not @is_wary { return @ranks[step] }
  known = @known.get((step, left)) else return @ranks[step]
  threat = known.pens.sum(pen => 1024 >> (2 * min(pen.within(open).count(), 6)))
  u32(threat * bit_count<side>() + @ranks[step])
}

inline fn Holdout.known_pen<side>(
  self,
  goat: Size,
  open: Mask<side>,
  left: FenceCount,
) -> Mask<side>? {
  claim if result is some(found) {
    is_pen(@unfenced, @exits, goat, found, left) and is_closed(found, open)
  }

  known = try @known.get((goat, left))
  known.pens.first_where(pen => pen.within(open).is_empty())
}

simd fn Holdout.player_turn<side>(
  edit self,
  goat: Size,
  open: Mask<side>,
  left: FenceCount,
  edit budget: Budget,
) -> Result<side> {
  proved require @unfenced.holds_all(open) and open.holds(goat)
  claim if succeeds {
    result.cell == goat and @is_true(result, left) and result.fits(open)
  }

  claim if fails { budget.is_spent() }

  simd512.enable()
  budget.spend()
  here = Mask<side>.of(goat)
  route = @way_out(here, here, open)
  proof if not route.holds_out { is_flooded_in(self, goat, here, route.cells, left) }
  if not route.holds_out or left == 0 or @exits.has(goat) { return Result { ..route, cell: goat } }

  // Only a fence that's in every zone so far can win.
  var answers = @known_answers(goat, open, left - 1), candidates = open.minus(goat)
  for answer in answers { candidates = candidates.within(answer.zone) }

  while not candidates.is_empty() {
    invariant @is_same_level(old self) and not candidates.holds(goat)
    invariant every answer in answers {
      is_answer(@exits, goat, answer, left - 1) and open.holds_all(answer.zone)
    }

    fence = @pick_fence(goat, open, left - 1, candidates)
    reply = @goat_turn(goat, open.minus(fence), left - 1, edit budget)
    if not reply.holds_out {
      pen = reply.cells.minus(fence)
      proof fence_pens(self, goat, fence, reply.cells, pen, left)
      return Result { holds_out: false, cell: goat, cells: pen }
    }

    answers.push(Escape { step: reply.cell, zone: reply.cells })
    candidates = candidates.within(reply.cells)
  }

  zone = small_cover(goat, answers)
  proof cover_holds_out(@exits, goat, answers, zone, left)
  Result { holds_out: true, cell: goat, cells: zone }
}

// Floods outward from the latest ring of the cells that were reached. Returns a shortest path from
// that ring to an exit, or else the closed cells that stopped the flood.
simd fn Holdout.way_out<side>(
  self,
  ring: Mask<side>,
  reached: Mask<side>,
  open: Mask<side>,
) -> Result<side> {
  proved require @unfenced.holds_all(open) and open.holds_all(reached) and reached.holds_all(ring)
  proved require every cell: Int {
    if reached.holds(cell) and @exits.holds(cell) { ring.holds(cell) }
  }

  claim result.fits(open)
  claim if result.holds_out {
    ring.holds(result.cell)
      and result.cells.holds(result.cell)
      and has_way_out(board_of(@exits), result.cell, result.cells.set())
  }

  claim if not result.holds_out { @seals_in(reached, result.cells) }

  simd512.enable()
  if ring.within(@exits).first() is some(exit) {
    return Result { holds_out: true, cell: exit, cells: Mask<side>.of(exit) }
  }

  beside = reached.grown().within(@unfenced).without(reached)
  next = beside.within(open)
  if next.is_empty() {
    prove is_sealed(board_of(@exits), reached.set(), @unfenced.set().difference(beside.set()))
    return Result { holds_out: false, cell: 0, cells: beside }
  }

  rest = @way_out(next, reached.union(next), open)
  if not rest.holds_out { return rest }
  cell = ring.within(@around[rest.cell]).first() else panic("each ring touches the one before it")
  Result { holds_out: true, cell, cells: rest.cells.plus(cell) }
}

// A pen that lacks just one or two cells suggests a fence.
inline fn Holdout.pick_fence<side>(
  self,
  goat: Size,
  open: Mask<side>,
  left: FenceCount,
  candidates: Mask<side>,
) -> Size {
  proved require not candidates.holds_none()
  claim candidates.holds(result)

  var hints = List<Hints<side>>()
  if candidates.count() > 1 {
    @around[goat].within(open).for_each(step => hints.push(@hints_for(step, open, left)))
  }

  @guide.pick_fence(goat, candidates, hints).first()
    else candidates.first()
    else panic("there's a candidate")
}

inline fn Holdout.hints_for<side>(
  self,
  step: Size,
  open: Mask<side>,
  left: FenceCount,
) -> Hints<side> {
  var hints = Hints { sure: Mask<side>.of(step), likely: Mask<side>.of(step) }
  known = @known.get((step, left)) else return hints
  for pen in known.pens {
    lacking = pen.within(open)
    if lacking.count() > 2 { continue }
    if lacking.is_empty() { return Hints<side>.for_lost_step() }
    if lacking.count() == 1 { hints.sure = hints.sure.union(lacking) }
    hints.likely = hints.likely.union(lacking)
  }

  hints
}

// Every fence has been answered, so this joins zones until the goat's is the only cell that they
// all need. Each pick adds the fewest cells for the fences that it answers.
inline fn small_cover<side>(goat: Size, answers: [Escape<side>]) -> Mask<side> {
  claim every fence: Int { fence == goat or does_without(answers, result, fence) }
  claim every cell: Int {
    if result.holds(cell) {
      cell == goat or any answer in answers { answer.zone.holds(cell) }
    }
  }

  claim result.holds(goat)

  smallest = answers.min_by(answer => answer.zone.count()) else panic("a fence was answered")
  var cover = smallest.zone.plus(goat), common = smallest.zone.minus(goat)
  while not common.is_empty() {
    invariant every fence: Int {
      fence == goat or common.holds(fence) or does_without(answers, cover, fence)
    }

    // The least cost for its gain is found by cross-multiplying. The 1 in a cost makes zones that
    // add no cell compare by their gains, and the 8 keeps that 1 small beside the cost of a cell.
    var best: Size? = none, best_cost = 1, best_gain = 0
    for at, answer in answers {
      (cost, gain) =
        (8 * answer.zone.without(cover).count() + 1, common.without(answer.zone).count())
      if cost * best_gain < best_cost * gain { (best, best_cost, best_gain) = (at, cost, gain) }
    }

    picked = answers[best else panic("each fence is outside some zone")].zone
    (cover, common) = (cover.union(picked), common.within(picked))
  }

  cover
}

// A search takes fewer positions the more it keeps, but each lookup reads all of a cell's pens.
inline fn pens_per_cell<side>() -> Size {
  if side <= 22 { 1024 } else { 256 }
}

// A goat that stalls inside a wall needs thousands of zones for a cell, and each one that's
// forgotten has to be found again. So these are only limited to save memory.
inline fn zones_per_cell<side>() -> Size {
  if side <= 22 { 8192 } else { 512 }
}

inline fn Holdout.remember<side>(edit self, found: Result<side>, left: FenceCount) {
  proved require @is_true(found, left)

  edit known = @known.get_or_insert((found.cell, left), Known {})
  if found.holds_out { return known.zones.add(found.cells, zones_per_cell<side>()) }
  if known.pens.size == pens_per_cell<side>() { known.pens.remove_range(0, known.pens.size / 2) }
  known.pens.push(found.cells)
}
