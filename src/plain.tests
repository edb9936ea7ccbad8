// A plain search and sample game, to compare the fast ones with. This search floods every position
// afresh, and its pens are whole positions. Unlike the model, it can settle a real level.
import ./field { Field }
import ./grid { Cell }
import ./mask { Mask }
import ./window { Window }

// For each of the goat's cells, with the player to move: the goat escapes if all of some zone is
// open, and the player wins if nothing outside some pen is.
pub type Search<side> {
  exits: Mask<side>,
  zones: List<List<Mask<side>>>,
  pens: List<List<Mask<side>>>,
}

pub fn Search.new<side>(exits: Mask<side>) -> Search<side> {
  nothing = List.filled(side * side + side, List<Mask<side>>())
  Search { exits, zones: nothing, pens: nothing }
}

// With the goat to move, returns the zone of an escape, or none if the player can pen it.
pub fn Search.escape<side>(edit self, goat: Size, open: Mask<side>) -> Mask<side>? {
  if around<side>(goat).within(open).within(@exits).first() is some(exit) {
    return Mask<side>.of(exit)
  }

  var (steps, cells) = prospects(goat, open, @exits)
  @goat_turn(goat, cells, edit steps)
}

// Returns the fences that win, in reading order.
pub fn Search.winning_fences<side>(edit self, goat: Size, open: Mask<side>) -> List<Size> {
  var winning = List<Size>()
  open.for_each(fence => {
    if @escape(goat, open.minus(fence)) is none { winning.push(fence) }
  })

  winning
}

fn Search.goat_turn<side>(
  edit self,
  goat: Size,
  open: Mask<side>,
  edit steps: List<Size>,
) -> Mask<side>? {
  beyond = open.without(around<side>(goat))
  for step in steps {
    if open.has(step)
        and @zones[step].first_where(zone => zone.is_subset_of(beyond)) is some(zone) {
      return zone.plus(step)
    }
  }

  for i in 0..steps.size {
    step = steps[i]
    if open.has(step) and @player_turn(step, beyond) is some(zone) {
      steps[..i + 1].rotate_right(1)
      return zone.plus(step)
    }
  }

  none
}

// The same, with the player to move.
pub fn Search.player_turn<side>(edit self, goat: Size, open: Mask<side>) -> Mask<side>? {
  threats = around<side>(goat).within(open).within(@exits)
  if threats.count() > 1 { return threats }

  var (steps, cells) = prospects(goat, open, @exits)
  if steps.size < 2 or @pens[goat].any(pen => cells.is_subset_of(pen)) { return none }

  var zone = threats, candidates = if threats.is_empty() { cells } else { threats }
  while most_central(candidates) is some(fence) {
    needed = @goat_turn(goat, cells.minus(fence), edit steps) else {
      @pens[goat].push(open)
      return none
    }

    (candidates, zone) = (candidates.within(needed), zone.union(needed))
  }

  @zones[goat].push(zone)
  zone
}

fn most_central<side>(candidates: Mask<side>) -> Size? {
  var best: Size? = none, most_touched = -1
  candidates.for_each(bit => {
    touched = around<side>(bit).within(candidates).count()
    if touched > most_touched { (best, most_touched) = (bit, touched) }
  })

  best
}

// Returns the steps and the cells from which the goat keeps two ways forward all the way out.
fn prospects<side>(goat: Size, open: Mask<side>, exits: Mask<side>) -> (List<Size>, Mask<side>) {
  beyond = open.without(around<side>(goat))
  var steps = List<Size>(), viable = [beyond.within(exits); 6], reached = [Mask<side>.empty(); 6]
  loop {
    before = viable
    for direction in 0..6 {
      (left, right) = ((direction + 5) % 6, (direction + 1) % 6)
      a = before[left].stepped((left + 3) % 6)
      b = before[direction].stepped((direction + 3) % 6)
      c = before[right].stepped((right + 3) % 6)
      leads_out = a.within(b).union(c.within(a.union(b))).union(exits)
      viable[direction] = leads_out.within(beyond)
      step = goat + mask.offset<side>(direction)
      if leads_out.within(open).has(step) {
        steps.push_unique(step)
        reached[direction] = Mask<side>.of(step)
      }
    }

    if viable == before { return (steps, reachable(reached, viable, exits)) }
  }
}

fn reachable<side>(
  start: [Mask<side>; 6],
  viable: [Mask<side>; 6],
  exits: Mask<side>,
) -> Mask<side> {
  var reached = start, cells = Mask<side>.empty()
  loop {
    before = reached
    for direction in 0..6 {
      from = before[(direction + 5) % 6].union(before[direction]).union(before[(direction + 1) % 6])
      next = from.without(exits).stepped(direction).within(viable[direction])
      reached[direction] = reached[direction].union(next)
      cells = cells.union(reached[direction])
    }

    if reached == before { return cells }
  }
}

// Returns fences and steps in turn, until the goat is penned, or none if no fence wins in a window
// of this size. The goat sees the whole field, which has to fit on the widest bitboard.
pub fn play_out<side>(start: Field) -> List<Cell>? {
  if start.is_penned() { return [] }
  window = Window<side>(start)
  var search = Search.new(window.exits), field = copy start, moves = List<Cell>()
  var goat = window.goat, open = window.open
  loop {
    var ranked = List<((Int, Int), Size)>()
    open.for_each(fence => ranked.push((freedom(goat, open.minus(fence), window.exits), fence)))
    ranked.sort()
    (_, fence) = try ranked.first_where(each => search.escape(goat, open.minus(each.1)) is none)
    moves.push(window.cell_at(fence))
    field.ground.set(window.cell_at(fence), :fenced)

    whole = Window<31>(field)
    expect whole.false_exits.is_empty()
    [first, ..] = shortest_route(whole.goat, whole.open, whole.exits) else return moves
    field.goat = whole.cell_at(first)
    moves.push(field.goat)
    step = window.bit_of(field.goat) else panic("the goat has left the window")
    (goat, open) = (step, open.minus(fence).minus(step).plus(goat))
  }
}

fn freedom<side>(goat: Size, open: Mask<side>, exits: Mask<side>) -> (Int, Int) {
  var unused = open, routes = 0, length = 0
  loop {
    route = shortest_route(goat, unused, exits)
    if route.is_empty() { return (routes, -length) }
    for bit in route { unused = unused.minus(bit) }
    (routes, length) = (routes + 1, length + route.size)
  }
}

fn shortest_route<side>(goat: Size, open: Mask<side>, exits: Mask<side>) -> List<Size> {
  var rings = List<Mask<side>>(), ring = Mask<side>.of(goat), unreached = open
  while ring.within(exits).is_empty() {
    ring = ring.neighbors().within(unreached)
    if ring.is_empty() { return [] }
    unreached = unreached.without(ring)
    rings.push(ring)
  }

  var route = List<Size>(), wanted = exits
  for each_ring in reverse rings {
    bit = each_ring.within(wanted).first() else panic("each ring touches the one before it")
    route.insert(0, bit)
    wanted = around<side>(bit)
  }

  route
}

fn around<side>(bit: Size) -> Mask<side> { Mask<side>.of(bit).neighbors() }
