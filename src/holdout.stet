// Searches the game in which the player's fences are limited, on a bitboard.
//
// The goat only has to keep a way out until they're gone, so it may stall and turn back. That rules
// out search.stet's floods, and every open neighbor is a step. Zones and pens still work, but each
// is for one cell and one number of fences. A zone for none is just a path to an exit.
import cpu/simd512
import ./budget { Budget }
import ./guide { Guide, Hints }
import ./mask { Mask, bit_count }
import ./search { Escape }

// What's known of a goat that has just stepped to some cell, with some number of fences to come.
type Known<side> { zones: List<Mask<side>> = [], pens: List<Mask<side>> = [] }

// `cells` is the zone if the goat holds out on `cell`, and otherwise the pen.
data Result<side> { holds_out: Bool, cell: Size, cells: Mask<side> }

// The goat's own cell counts as open in all of these methods, since it can come back to it.
pub type Holdout<side> {
  pub readonly exits: Mask<side>,
  // The cells that had no fence when the level began.
  pub readonly unfenced: Mask<side>,
  guide: Guide<side>,
  // The order in which to try the steps.
  ranks: List<u16>,
  // The neighbors of each cell.
  around: List<Mask<side>>,
  // By the goat's cell and the number of fences left.
  known: Map<(Size, Int), Known<side>>,
}

// The search can then be asked about any position that has at least these fences.
pub fn Holdout.new<side>(goat: Size, open: Mask<side>, exits: Mask<side>) -> Holdout<side> {
  unfenced = open.plus(goat)
  Holdout {
    exits,
    unfenced,
    guide: Guide(goat, unfenced, exits),
    ranks: guide.ranks_by_exits(unfenced, exits),
    around: List.filled_by(bit_count<side>(), bit => Mask<side>.of(bit).neighbors()),
    known: Map(),
  }
}

// With the goat to move, returns a step after which the fences left aren't sure to pen it.
pub simd fn Holdout.answer<side>(
  edit self,
  goat: Size,
  open: Mask<side>,
  left: Int,
  edit budget: Budget,
) -> Escape<side>? {
  require not @exits.has(goat), open.has(goat), open.is_subset_of(@unfenced), left >= 0

  simd512.enable()
  budget.spend()
  if @known_answers(goat, open, left).min_by(known => known.zone.count()) is some(smallest) {
    return smallest
  }

  found = @goat_turn(goat, open, left, edit budget)
  if found.holds_out { Escape { step: found.cell, zone: found.cells } } else { none }
}

// Lists the remembered zones of the goat's steps that are still open.
inline fn Holdout.known_answers<side>(
  self,
  goat: Size,
  open: Mask<side>,
  left: Int,
) -> List<Escape<side>> {
  var answers = List<Escape<side>>(), steps = @around[goat].within(open)
  while steps.first() is some(step) {
    steps = steps.minus(step)
    known = @known.get((step, left)) else continue
    for zone in known.zones {
      if zone.is_subset_of(open) { answers.push(Escape { step, zone }) }
    }
  }

  answers
}

inline fn Holdout.goat_turn<side>(
  edit self,
  goat: Size,
  open: Mask<side>,
  left: Int,
  edit budget: Budget,
) -> Result<side> {
  var steps = @around[goat].within(open), pen = @around[goat].within(@unfenced).without(open)
  while not steps.is_empty() {
    step = steps.min_by(cell => @ranks[cell])
    steps = steps.minus(step)
    if @known_pen(step, open, left) is some(known) {
      pen = pen.union(known)
      continue
    }

    found = @player_turn(step, open, left, edit budget)
    @remember(found, left)
    if found.holds_out { return found }
    pen = pen.union(found.cells)
  }

  Result { holds_out: false, cell: goat, cells: pen }
}

inline fn Holdout.known_pen<side>(self, goat: Size, open: Mask<side>, left: Int) -> Mask<side>? {
  known = try @known.get((goat, left))
  known.pens.first_where(pen => pen.within(open).is_empty())
}

simd fn Holdout.player_turn<side>(
  edit self,
  goat: Size,
  open: Mask<side>,
  left: Int,
  edit budget: Budget,
) -> Result<side> {
  simd512.enable()
  budget.spend()
  here = Mask<side>.of(goat)
  route = @way_out(here, here, open)
  if not route.holds_out or left == 0 or @exits.has(goat) { return Result { ..route, cell: goat } }

  // Only a fence that's in every zone so far can win.
  var answers = @known_answers(goat, open, left - 1), candidates = open.minus(goat)
  for answer in answers { candidates = candidates.within(answer.zone) }
  while not candidates.is_empty() {
    fence = @pick_fence(goat, open, left - 1, candidates)
    reply = @goat_turn(goat, open.minus(fence), left - 1, edit budget)
    if not reply.holds_out { return Result { ..reply, cells: reply.cells.minus(fence) } }
    answers.push(Escape { step: reply.cell, zone: reply.cells })
    candidates = candidates.within(reply.cells)
  }

  Result { holds_out: true, cell: goat, cells: small_cover(goat, answers) }
}

// Floods outward from the latest ring of the cells that were reached. Returns a shortest path from
// that ring to an exit, or else the closed cells that stopped the flood.
simd fn Holdout.way_out<side>(
  self,
  ring: Mask<side>,
  reached: Mask<side>,
  open: Mask<side>,
) -> Result<side> {
  simd512.enable()
  if ring.within(@exits).first() is some(exit) {
    return Result { holds_out: true, cell: exit, cells: Mask<side>.of(exit) }
  }

  beside = reached.grown().within(@unfenced).without(reached)
  next = beside.within(open)
  if next.is_empty() { return Result { holds_out: false, cell: 0, cells: beside } }
  rest = @way_out(next, reached.union(next), open)
  if not rest.holds_out { return rest }
  cell = ring.within(@around[rest.cell]).first() else panic("each ring touches the one before it")
  Result { holds_out: true, cell, cells: rest.cells.plus(cell) }
}

// A pen that lacks just one or two cells suggests a fence.
inline fn Holdout.pick_fence<side>(
  self,
  goat: Size,
  open: Mask<side>,
  left: Int,
  candidates: Mask<side>,
) -> Size {
  var hints = List<Hints<side>>()
  if candidates.count() > 1 {
    @around[goat].within(open).for_each(step => hints.push(@hints_for(step, open, left)))
  }

  @guide.pick_fence(goat, candidates, hints).first()
    else candidates.first()
    else panic("there's a candidate")
}

inline fn Holdout.hints_for<side>(self, step: Size, open: Mask<side>, left: Int) -> Hints<side> {
  var hints = Hints { sure: Mask<side>.of(step), likely: Mask<side>.of(step) }
  known = @known.get((step, left)) else return hints
  for pen in known.pens {
    lacking = pen.within(open)
    if lacking.count() > 2 { continue }
    if lacking.is_empty() { return Hints<side>.for_lost_step() }
    if lacking.count() == 1 { hints.sure = hints.sure.union(lacking) }
    hints.likely = hints.likely.union(lacking)
  }

  hints
}

// Every fence has been answered, so this joins zones until the goat's is the only cell that they
// all need. Each pick adds the fewest cells for the fences that it answers.
inline fn small_cover<side>(goat: Size, answers: [Escape<side>]) -> Mask<side> {
  smallest = answers.min_by(answer => answer.zone.count()) else panic("a fence was answered")
  var cover = smallest.zone.plus(goat), common = smallest.zone.minus(goat)
  while not common.is_empty() {
    var best: Size? = none, best_cost = 1, best_gain = 0
    for at, answer in answers {
      (cost, gain) =
        (8 * answer.zone.without(cover).count() + 1, common.without(answer.zone).count())
      if cost * best_gain < best_cost * gain { (best, best_cost, best_gain) = (at, cost, gain) }
    }

    picked = answers[best else panic("each fence is outside some zone")].zone
    (cover, common) = (cover.union(picked), common.within(picked))
  }

  cover
}

// A search takes fewer positions the more it keeps, but each lookup reads them all.
inline fn results_per_cell<side>() -> Size {
  if side <= 22 { 1024 } else { 256 }
}

inline fn Holdout.remember<side>(edit self, found: Result<side>, left: Int) {
  edit known = @known.get_or_insert((found.cell, left), Known {})
  edit results = if found.holds_out { known.zones } else { known.pens }
  if results.size == results_per_cell<side>() { results.remove_range(0, results.size / 2) }
  results.push(found.cells)
}
