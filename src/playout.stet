// Plays a won game to its end, against a goat that always takes a shortest route. The player only
// looks at a window, but the goat sees the whole field.
import cpu/simd512
import ./budget { Budget }
import ./field { Field }
import ./grid { Cell }
import ./mask { Mask }
import ./search { Search }
import ./window { Window }

// Returns fences and steps in turn, ending with the fence that pens the goat. Returns none if no
// fence wins in this window.
pub fn play_out<side>(
  start: Field,
  window: Window<side>,
  edit search: Search<side>,
  edit budget: Budget,
) -> List<Cell>? {
  claim search.exits == old search.exits

  var router = Router { exits: search.exits, around: search.around }
  var goat = window.goat, open = window.open, moves = List<Cell>()
  var fence = try best_fence(edit search, edit router, goat, open, edit budget)
  var field = copy start
  loop {
    moves.push(window.cell_at(fence))
    field.ground.set(window.cell_at(fence), :fenced)
    field.goat = step_toward_edge(field) else return moves
    moves.push(field.goat)
    step = window.bit_of(field.goat) else panic("a goat that loses in a window stays inside it")
    (goat, open) = (step, open.minus(fence).minus(step).plus(goat))
    fence = best_fence(edit search, edit router, goat, open, edit budget)
      else panic("a won game stays won")
  }
}

// Returns the first step on the goat's way to a nearest edge cell, or none if it's penned.
pub fn step_toward_edge(field: Field) -> Cell? {
  require not field.has_escaped()

  // The rings have the cells at each distance from the goat. They're fenced as they're reached.
  var rings = List<List<Cell>>(), ring: List<Cell> = [field.goat], unreached = copy field.ground
  unreached.set(field.goat, :fenced)
  loop {
    var next = List<Cell>()
    for cell in ring {
      for neighbor in cell.neighbors() {
        if unreached.get(neighbor) == :open {
          unreached.set(neighbor, :fenced)
          next.push(neighbor)
        }
      }
    }

    if next.is_empty() { return none }
    if first_cell(next, cell => field.is_edge(cell)) is some(exit) { return walk_back(exit, rings) }
    rings.push(next)
    ring = next
  }
}

fn walk_back(exit: Cell, rings: [List<Cell>]) -> Cell {
  var here = exit
  for ring in reverse rings {
    around = here.neighbors()
    here =
      first_cell(ring, cell => around.has(cell)) else panic("each ring touches the one before it")
  }

  here
}

// In reading order.
inline fn first_cell(cells: [Cell], is_wanted: fn(Cell) -> Bool) -> Cell? {
  cells.filter(is_wanted).min_by(cell => (cell.row, cell.x))
}

// Of the fences that win, picks one that looks like it ends the game soon.
simd fn best_fence<side>(
  edit search: Search<side>,
  edit router: Router<side>,
  goat: Size,
  open: Mask<side>,
  edit budget: Budget,
) -> Size? {
  claim search.exits == old search.exits

  simd512.enable()
  var candidates = search.candidates(goat, open)

  // A fence only changes the route that it's on, and those that are found after that one. So all
  // the fences that are on none of them leave the same freedom.
  var ranked = List<(Int, Mask<side>)>(), unused = open, so_far = 0
  while candidates.count() > 1 {
    route = router.shortest_route(goat, unused)
    if route.is_empty() { break }
    route.within(candidates).for_each(fence => {
      ranked.push((so_far + router.freedom(goat, unused.minus(fence)), Mask<side>.of(fence)))
    })

    (unused, so_far) = (unused.without(route), so_far + worth(route))
  }

  ranked.push((so_far, unused))
  while least_freeing(ranked, candidates) is some(fence) {
    escape = search.escape(goat, open.minus(fence), edit budget) else return fence
    candidates = candidates.within(escape.zone)
  }

  none
}

// Of the candidates that leave the least freedom, returns the first in reading order.
inline fn least_freeing<side>(ranked: [(Int, Mask<side>)], candidates: Mask<side>) -> Size? {
  var least = Int.max_value(), best = Mask<side>.empty()
  for (freedom, fences) in ranked {
    if freedom > least or fences.within(candidates).is_empty() { continue }
    best = if freedom == least { best.union(fences) } else { fences }
    least = freedom
  }

  best.within(candidates).first()
}

// Each separate route will need a fence of its own, so fewer are better for the player. So are
// longer ones, but no length makes up for another route.
inline fn worth<side>(route: Mask<side>) -> Int { mask.bit_count<side>() - route.count() }

// `rings` is scratch space, for the cells at each distance from the goat.
type Router<side> { exits: Mask<side>, around: List<Mask<side>>, rings: List<Mask<side>> = [] }

inline fn Router.freedom<side>(edit self, goat: Size, open: Mask<side>) -> Int {
  var unused = open, total = 0
  while not @around[goat].within(unused).is_empty() {
    route = @shortest_route(goat, unused)
    if route.is_empty() { break }
    (unused, total) = (unused.without(route), total + worth(route))
  }

  total
}

// Returns the cells on the goat's way to a nearest exit. There are none if it has no way out.
inline fn Router.shortest_route<side>(edit self, goat: Size, open: Mask<side>) -> Mask<side> {
  @rings.clear()
  var ring = Mask<side>.of(goat), unreached = open
  while ring.within(@exits).is_empty() {
    ring = ring.grown().within(unreached)
    if ring.is_empty() { return ring }
    unreached = unreached.without(ring)
    @rings.push(ring)
  }

  // Walk back from the exit, one ring at a time.
  var route = Mask<side>.empty(), wanted = @exits
  for each_ring in reverse @rings {
    bit = each_ring.within(wanted).first() else panic("each ring touches the one before it")
    route = route.plus(bit)
    wanted = @around[bit]
  }

  route
}
