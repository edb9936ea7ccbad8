// Plays a won game to its end on a bitboard, against a goat that always takes a shortest route.
import ./mask { Mask }
import ./search { Budget, Search }

// Returns fences and steps in turn, ending with the fence that pens the goat. Returns none if no
// fence wins.
pub fn play_out<side>(
  edit search: Search<side>,
  start: Size,
  start_open: Mask<side>,
  edit budget: Budget,
) -> List<Size>? {
  var goat = start, open = start_open
  var fence = try best_fence(edit search, goat, open, edit budget), moves = List<Size>()
  loop {
    moves.push(fence)
    open = open.minus(fence)
    [step, ..] = shortest_route(goat, open, search.exits) else return moves
    moves.push(step)
    (goat, open) = (step, open.minus(step).plus(goat))
    fence = best_fence(edit search, goat, open, edit budget) else panic("a won game stays won")
  }
}

// Of the fences that win, picks one that looks like it ends the game soon.
fn best_fence<side>(
  edit search: Search<side>,
  goat: Size,
  open: Mask<side>,
  edit budget: Budget,
) -> Size? {
  var ranked = List<((Int, Int), Size)>(), candidates = open
  open.for_each(fence => ranked.push((freedom(goat, open.minus(fence), search.exits), fence)))
  ranked.sort()
  for (_, fence) in ranked {
    if not candidates.has(fence) { continue }
    escape = search.escape(goat, open.minus(fence), edit budget) else return fence
    candidates = candidates.within(escape.zone)
  }

  none
}

// Each separate route will need a fence of its own, so fewer are better for the player. So are
// longer ones, which is why their total length is negated.
fn freedom<side>(goat: Size, open: Mask<side>, exits: Mask<side>) -> (Int, Int) {
  var unused = open, routes = 0, length = 0
  loop {
    route = shortest_route(goat, unused, exits)
    if route.is_empty() { return (routes, -length) }
    for bit in route { unused = unused.minus(bit) }
    routes += 1
    length += route.size
  }
}

// Returns the goat's steps to a nearest exit, or an empty list if it has no way out.
fn shortest_route<side>(goat: Size, open: Mask<side>, exits: Mask<side>) -> List<Size> {
  var rings = List<Mask<side>>(), ring = Mask<side>.of(goat), unreached = open
  while ring.within(exits).is_empty() {
    ring = ring.neighbors().within(unreached)
    if ring.is_empty() { return [] }
    unreached = unreached.without(ring)
    rings.push(ring)
  }

  // Walk back from the exit, one ring at a time.
  var route = List<Size>(), wanted = exits
  for each_ring in reverse rings {
    bit = each_ring.within(wanted).first() else panic("each ring touches the one before it")
    route.push(bit)
    wanted = Mask<side>.of(bit).neighbors()
  }

  route.reverse()
  route
}
