// Searches both sides' choices, on a bitboard.
//
// Each escape comes with a zone: some open cells that are enough for it, even if every other cell
// were fenced. More open cells never hurt the goat. So a fence outside the zone fails in the same
// way and needs no search, and the zone settles any later position in which it's still open.
import ./flood { Steps }
import ./mask { Mask }

// How many results of each kind are kept for each of the goat's cells. Keeping more saves very few
// positions, and every lookup reads them all.
const results_per_cell = 256

// The zone includes the step, but not the cell that the goat steps from.
pub data Escape<side> { step: Size, zone: Mask<side> }

pub data Budget { limit: Size, spent: Size = 0 }

// A search that runs out fails with this, so it has no result to return or remember.
pub type OutOfBudget {}

inline fn Budget.spend(edit self) {
  if @spent >= @limit { fail OutOfBudget {} }
  @spent += 1
}

// What's known about positions with the goat on one cell and the player to move. The most recently
// used come first.
type Known<side> {
  // The goat escapes if all of one of these is open.
  zones: List<Mask<side>> = [],
  // The player wins if nothing outside one of these is open.
  pens: List<Mask<side>> = [],
}

pub type Search<side> {
  pub readonly exits: Mask<side>,
  around: List<Mask<side>>,
  known: List<Known<side>>,
}

pub fn Search.new<side>(exits: Mask<side>) -> Search<side> {
  bit_count = mask.bit_at<side>(side - 1, 2 * side - 1) + 1
  Search {
    exits,
    around: List.filled_by(bit_count, bit => Mask<side>.of(bit).neighbors()),
    known: List.filled_by(bit_count, _ => Known<side> {}),
  }
}

// With the goat to move, returns a step after which it can't be stopped, or none if the player can
// pen it whatever it does.
pub fn Search.escape<side>(
  edit self,
  goat: Size,
  open: Mask<side>,
  edit budget: Budget,
) -> Escape<side>? {
  require not @exits.has(goat), not open.has(goat)

  budget.spend()
  if @around[goat].within(open).within(@exits).first() is some(exit) {
    return Escape { step: exit, zone: Mask<side>.of(exit) }
  }

  var prospects = flood.prospects(goat, open, @exits)
  @goat_turn(goat, prospects.cells, edit prospects.steps, edit budget)
}

// No exit is open beside the goat. The step that works is moved to the front of `steps`, since it's
// likely to answer the player's next try too.
inline fn Search.goat_turn<side>(
  edit self,
  goat: Size,
  open: Mask<side>,
  edit steps: Steps,
  edit budget: Budget,
) -> Escape<side>? {
  // The goat never needs to come back beside this cell, as flood.stet explains.
  beyond = open.without(@around[goat])
  for i in 0..steps.size {
    step = steps.at(i)
    if not open.has(step) { continue }
    if recall(edit @known[step].zones, zone => zone.is_subset_of(beyond)) is some(zone) {
      return Escape { step, zone: zone.plus(step) }
    }
  }

  for i in 0..steps.size {
    step = steps.at(i)
    if open.has(step) and @player_turn(step, beyond, edit budget) is some(zone) {
      steps.promote(i)
      return Escape { step, zone: zone.plus(step) }
    }
  }

  none
}

// Returns a zone in which the goat escapes from every fence, or none if some fence wins.
simd fn Search.player_turn<side>(
  edit self,
  goat: Size,
  open: Mask<side>,
  edit budget: Budget,
) -> Mask<side>? {
  budget.spend()
  threats = @around[goat].within(open).within(@exits)
  if threats.first() is some(one) and threats.minus(one).first() is some(another) {
    return Mask<side>.of(one).plus(another)
  }

  var prospects = flood.prospects(goat, open, @exits)
  cells = prospects.cells
  if prospects.steps.size < 2 { return none }
  if recall(edit @known[goat].pens, pen => cells.is_subset_of(pen)) is not none { return none }

  // An exit beside the goat is a zone by itself. Only a fence that's in every zone so far can win.
  var zone = threats, candidates = if threats.is_empty() { cells } else { threats }
  while @most_central(candidates) is some(fence) {
    escape = @goat_turn(goat, cells.minus(fence), edit prospects.steps, edit budget) else {
      remember(edit @known[goat].pens, open)
      return none
    }

    candidates = candidates.within(escape.zone)
    zone = zone.union(escape.zone)
  }

  remember(edit @known[goat].zones, zone)
  zone
}

// Picks the cell that touches most of the others, as a fence there tends to break the most routes.
inline fn Search.most_central<side>(self, candidates: Mask<side>) -> Size? {
  var best: Size? = none, most_touched = -1
  candidates.for_each(bit => {
    touched = @around[bit].within(candidates).count()
    if touched > most_touched { (best, most_touched) = (bit, touched) }
  })

  best
}

inline fn recall<side>(
  edit results: List<Mask<side>>,
  fits: fn(Mask<side>) -> Bool,
) -> Mask<side>? {
  at = try results.find_where(fits)
  found = results[at]
  results.copy_items(0, 1, at)
  results[0] = found
  found
}

fn remember<side>(edit results: List<Mask<side>>, result: Mask<side>) {
  results.truncate(results_per_cell - 1)
  results.insert(0, result)
}
